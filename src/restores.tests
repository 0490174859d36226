// Scenes in which the server's data is put back to a copy, while stations follow their feeds.
import json { Json }
import random
import server/scenarios { TestClient, checkpoint, kill, main_host, move_clock, send_sigterm, start }
import ./scenes {
  ask, at, desk, last_revision, new_station, poll, set_up_maya, speech_at, with_server,
}

with scenarios

// The server's files, by their paths.
type Backup = Map<Text, List<u8>>

fn copy_files() -> Backup { main_host().edit_disk(disk => copy disk.files) }

fn stop_and_copy() -> Backup {
  send_sigterm()
  backup = copy_files()
  start([])
  backup
}

fn restore(backup: Backup) {
  send_sigterm()
  for name in copy_files().keys() { scenarios.remove_file(name) }
  for name, contents in backup { scenarios.write_file(name, contents) }
  start([])
}

fn is_refused_at_once(station: TestClient, after: Int) -> Bool {
  since = checkpoint().at
  reply = station.get("/requests?after={after}&wait=25")
  reply.status() == 409
    and reply.text_at("error") == "unknown_revision"
    and checkpoint().at - since < 1_000
}

// WXYZ read revision `before` ahead of the copy, and `after` once the desk had moved its cue.
data Copied { wxyz: TestClient, backup: Backup, before: Int, after: Int }

fn book_copy_and_interrupt() -> Copied {
  expect desk().put("/reporters/maya", `{}`).status() == 201
  expect desk().put("/lines/sat-1", `{}`).status() == 201
  wxyz = new_station("wxyz")
  _ = ask(wxyz, "20:00:00", "20:10:00", "exclusive")
  before = last_revision(wxyz)
  backup = stop_and_copy()

  _ = speech_at("20:00:00", 120)
  news = poll(wxyz, before)
  expect news.text_at("requests.0.cue.start") == at("20:02:15")
  Copied { wxyz, backup, before, after: news.int_at("revision") }
}

test "after a restore, a revision from after the copy is refused, and an earlier one works" {
  with_server(() => {
    Copied { wxyz, backup, before, after } = book_copy_and_interrupt()
    restore(backup)
    _ = speech_at("20:00:00", 300)
    expect is_refused_at_once(wxyz, after)
    for reply in [poll(wxyz, before), wxyz.get("/requests")] {
      expect reply.text_at("requests.0.cue.start") == at("20:05:15")
    }
  })
}

test "it stays refused through later changes and restarts" {
  with_server(() => {
    Copied { wxyz, backup, after, .. } = book_copy_and_interrupt()
    restore(backup)
    for time in ["21:00:00", "22:00:00"] { _ = ask(wxyz, time, time, "exclusive") }
    expect is_refused_at_once(wxyz, after)
    start([])
    expect is_refused_at_once(wxyz, after)
  })
}

test "after a kill, it still works" {
  with_server(() => {
    Copied { wxyz, after, .. } = book_copy_and_interrupt()
    kill()
    start([])
    asked = ["21:00:00", "22:00:00"].map(time => ask(wxyz, time, time, "exclusive").body)
    expect poll(wxyz, after).json_at("requests") == "[{asked.join(",")}]"
  })
}

data Listed { id: Text, cue: json.Tree }
data Feed is Json { revision: Int, requests: List<Listed> }

// Each request's cue, by its id.
type Cues = Map<Text, json.Tree>

// Returns the revision that the cues are then at.
fn catch_up(station: TestClient, after: Int, edit cues: Cues) -> Int {
  feed = json.decode<Feed>(poll(station, after).body)
  for Listed { id, cue } in feed.requests { cues[id] = cue }
  feed.revision
}

// What a station knew at a revision that it was given. `step` is the one that made the revision.
data Seen { station: Size, revision: Int, cues: Cues, step: Int }

// `steps` are those whose changes the files have.
data History { backup: Backup, steps: Set<Int> }

test "through any copies and restores, each revision brings its station up to date or is refused" {
  set_time_limit(120s)
  var rng = random.new(each(0..10))
  with_server(() => {
    set_up_maya()
    stations = ["wxyz", "kabc"].map(name => new_station(name))
    var steps = Set<Int>(), seen = List<Seen>()
    var copies: List<History> = [History { backup: copy_files(), steps }]
    for step in 0..30 {
      before = stations.map(station => last_revision(station))
      kind = rng.below(10)
      match kind {
        0 => copies.push(History { backup: stop_and_copy(), steps })
        1 => copies.push(History { backup: copy_files(), steps })
        2 => {
          kill()
          start([])
        }
        3 | 4 => {
          history = copies[rng.below(copies.size)]
          move_clock(Duration.from_seconds(-100 * rng.below(2)))
          restore(history.backup)
          steps = history.steps
        }
        5 | 6 => _ = speech_at("20:00:00", 1 + rng.below(300))
        else => _ = ask(stations[rng.below(2)], "20:00:00", "20:10:00", "exclusive")
      }

      steps.add(step)
      for n, station in stations {
        var cues = Cues()
        revision = catch_up(station, 0, edit cues)
        if kind > 4 and revision != before[n] {
          expect before[n] < revision < 1 << 53
          seen.push(Seen { station: n, revision, cues, step })
        }

        for was in seen.filter(each => each.station == n) {
          var known = copy was.cues
          expect if steps.has(was.step) {
            catch_up(station, was.revision, edit known) == revision and known == cues
          } else {
            is_refused_at_once(station, was.revision)
          }
        }
      }
    }
  })
}
