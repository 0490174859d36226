// Has the desk interrupt the heaviest nights that we know of, on the built server in PROGRAM. Each
// has 10,000 requests, which would take minutes to send, so this writes them straight to the store.
//
// They all wait behind a speech. The desk calls that off, so that they're planned at once, and then
// takes the night's first hours again. With the argument `busy`, it plays one night, on which that
// has to wait for other changes. With `clusters`, it plays two that would take it past a minute.
// With `flexible`, it plays them all with requests that can spare one second, and then all but one.
import error
import exec
import io
import json
import settings
import tasks
import web
import server/rules
import server/saved_state { Tx }
import server/store
import /src/interruption { Interruption, Scope }
import /src/night { Entry, Night }
import /src/resources { Line, Reporter }
import /src/shot { Ask, Format, Range, Shot }
import /src/state {
  InterruptionIndexes, RevisionIndexes, ShotIndexes, ShotKey, Station, StationIndexes,
}
import /src/times

// The server's tables without its rules, which would take the requests only one at a time.
// Leave stet's warning about these types as it is. Once `stet accept` has recorded them for this
// file, the server takes them for a later release's, and won't open the data.
type Tables {
  reporters: store.Table<Text, Reporter> = store.Table(),
  lines: store.Table<Text, Line> = store.Table(),
  stations: store.Table<Text, Station, store.InMemory, StationIndexes> = store.Table(),
  shots: store.Table<ShotKey, Shot, store.InMemory, ShotIndexes> = store.Table(),
  revisions: store.Table<ShotKey, Int, store.InMemory, RevisionIndexes> = store.Table(),
  interruptions: store.Table<Text, Interruption, store.InMemory, InterruptionIndexes> =
    store.Table(),
}

Tables is store.Tables

Tables is saved_state.Stored {
  fn rules(_before: Tables, _after: Tables, edit _tx: Tx) {}
}

// Names that are as long as they may be, and differ only at the end, are the slowest to compare.
fn name(n: Int) -> Text { n.zero_pad(40) }

type Plan { opens: Int, night: Night = Night { reporters: Map(), lines: Map() } }

fn Plan.set_up(edit self, reporters: Int, needs: Reporter, lines: Int, line_switch: Int) {
  for n in 0..reporters { @night.reporters[name(n)] = needs }
  for n in 0..lines { @night.lines[name(n)] = Line { switch_seconds: line_switch } }
}

fn Plan.ask(
  edit self,
  reporter: Int,
  from: Int,
  width: Int,
  seconds: Int,
  format: Format,
  spare_seconds: Size = 0,
) {
  n = @night.entries.size
  range = Range { earliest: @opens + from, latest: @opens + from + width }
  shot = Shot(Ask { reporter: name(reporter), range, seconds, format, spare_seconds })
  @night.entries.push(Entry { station: name(n % 100), id: n.zero_pad(32), shot })
}

fn Plan.interrupt(edit self, from: Int, seconds: Int, take scope: Scope) {
  @night.interruptions.push(Interruption {
    reason: "a result",
    start: @opens + from,
    end: @opens + from + seconds,
    scope,
  })
}

// `unbooked` is how many may be left waiting once the speech is called off.
table Shape                 | unbooked: Int {
  short_of_rest             | 1_666
  sharing_short_of_rest     | 0
  slow_lines                | 1_666
  lines_in_pieces           | 10_000
  one_long_queue            | 961
  all_share                 | 0
  many_scopes               | 0
  out_of_step               | 5_002
  handfuls_in_pieces        | 9_750
  out_of_step_on_many_lines | 9_002
  short_of_lines            | 1_111
  short_of_slow_lines       | 1_666
  many_lines_short_of_rest  | 1_666
  ever_shorter              | 0
  leaving_for_longer        | 0
}

fn plan_of(shape: Shape, opens: Int) -> Plan {
  var plan = Plan { opens }
  match shape {
    // Handfuls that would fit, if the reporter needed no rest.
    :short_of_rest | :sharing_short_of_rest => {
      plan.set_up(1, Reporter { switch_seconds: 0, stretch_seconds: 320, rest_seconds: 300 }, 1, 0)
      for n in 0..10_000 {
        plan.ask(
          0,
          n / 6 * 2_000,
          400,
          60,
          if shape is :short_of_rest { :exclusive } else { :shared },
        )
      }
    }
    // Handfuls that would fit, if they had a sixth line.
    :slow_lines => {
      plan.set_up(1, Reporter { switch_seconds: 0, rest_seconds: 0 }, 5, 0)
      for n in 0..5 { plan.night.lines[name(n)] = Line { switch_seconds: 600 - n } }
      for n in 0..10_000 { plan.ask(0, n / 6 * 2_000, 400, 60, :exclusive) }
    }
    // Each line comes free 997 times, and never for long enough.
    :lines_in_pieces => {
      plan.set_up(50, Reporter {}, 50, 0)
      for n in 0..998 {
        plan.interrupt(100 * n, 50, :only([], plan.night.lines.keys()))
      }

      for n in 0..10_000 { plan.ask(n % 50, 0, 99_000, 60, :shared) }
    }
    // There's time for half of them, and each could go anywhere in it.
    :one_long_queue => {
      plan.set_up(
        1,
        Reporter { switch_seconds: 1, stretch_seconds: 14_400, rest_seconds: 2 },
        50,
        3,
      )
      for n in 0..10_000 {
        plan.ask(0, 0, 10_000, 1, if n % 5 == 0 { :exclusive } else { :shared })
      }
    }
    // Every report is compared with every name in every interruption.
    :many_scopes => {
      plan.set_up(50, Reporter { switch_seconds: 0, rest_seconds: 0 }, 50, 0)
      others = List.filled_by(49, n => name(n + 1))
      for _ in 0..998 { plan.interrupt(0, 30_000, :only(others, others)) }
      for _ in 0..10_000 { plan.ask(0, 0, 20_000, 1, :exclusive) }
    }
    // Whenever the first reporter is free, two others have both lines.
    :out_of_step => {
      plan.set_up(
        3,
        Reporter { switch_seconds: 0, stretch_seconds: 14_400, rest_seconds: 7_200 },
        2,
        0,
      )
      for n in 0..4_998 { plan.ask(n % 3, n / 3 * 2 + min(n % 3, 1), 0, 1, :exclusive) }
      for _ in 0..5_002 { plan.ask(0, 0, 3_331, 1, :exclusive) }
    }
    // The same, but it's the desk that has the lines.
    :out_of_step_on_many_lines => {
      plan.set_up(1, Reporter { switch_seconds: 0, rest_seconds: 0 }, 50, 0)
      for n in 0..998 {
        plan.interrupt(2 * n + 1, 1, :only([], plan.night.lines.keys()))
        plan.ask(0, 2 * n, 0, 1, :exclusive)
      }

      for _ in 998..10_000 { plan.ask(0, 0, 1_995, 1, :exclusive) }
    }
    // The lines come free for long enough six times, and a stretch reaches only five of those.
    :handfuls_in_pieces => {
      plan.set_up(
        50,
        Reporter { switch_seconds: 0, stretch_seconds: 1_700, rest_seconds: 7_200 },
        50,
        0,
      )
      for n in 0..995 {
        plan.interrupt(2 + 2 * n + n / 199, 1, :only([], plan.night.lines.keys()))
      }

      for n in 0..10_000 { plan.ask(n % 50, 0, 1_996, 2, :exclusive) }
    }
    // Six reporters would fit on the line if there were a little more time. Then three more fit
    // only in one order, which shows that the limit on work isn't reached.
    :short_of_lines => {
      plan.set_up(6, Reporter {}, 1, 10)
      for n in 0..1_111 {
        for reporter in 0..6 { plan.ask(reporter, n * 2_000, 340, 60, :exclusive) }
        plan.ask(0, n * 2_000 + 1_120, 30, 60, :exclusive)
        plan.ask(1, n * 2_000 + 1_060, 30, 45, :exclusive)
        plan.ask(2, n * 2_000 + 1_000, 120, 60, :exclusive)
      }
    }
    // Six reporters would fit if they had a sixth line, and no two lines are alike.
    :short_of_slow_lines => {
      plan.set_up(6, Reporter {}, 5, 0)
      for n in 0..5 {
        plan.night.lines[name(n)] = Line { switch_seconds: 400 - 10 * n }
      }

      for n in 0..10_000 {
        plan.ask(n % 6, n / 6 * 2_000 + n % 6, 400, 60 + n % 6, :exclusive)
      }
    }
    // One of two reporters would need no rest, and there are fifty lines to try.
    :many_lines_short_of_rest => {
      plan.set_up(2, Reporter { switch_seconds: 0, stretch_seconds: 260, rest_seconds: 600 }, 50, 0)
      for n in 0..50 { plan.night.lines[name(n)] = Line { switch_seconds: 50 + n } }
      for n in 0..10_000 {
        plan.ask(if n % 6 == 0 { 1 } else { 0 }, n / 6 * 2_000, 400, 60, :exclusive)
      }
    }
    // Each of a report's hundred stations needs it to end sooner than the one before.
    :ever_shorter => {
      plan.set_up(1, Reporter { stretch_seconds: 3_600 }, 1, 0)
      for n in 0..10_000 {
        seconds = 3_600 - n % 100 * 36
        plan.ask(0, n / 100 * 4_000, 0, seconds, :shared, spare_seconds: seconds - 1)
      }
    }
    // The last station cuts a report to a second, and 98 others then leave it for the next.
    :leaving_for_longer => {
      plan.set_up(1, Reporter { stretch_seconds: 3_600 }, 1, 0)
      for from in 0..800_000 by 8_000 {
        plan.ask(0, from + 4_000, 0, 3_600, :shared)
        for _ in 0..98 {
          plan.ask(0, from, 4_000, 3_600, :shared, spare_seconds: 3_599)
        }

        plan.ask(0, from, 0, 1, :shared)
      }
    }
    // Every station is in every report, and all are within one switch of each other.
    :all_share => {
      plan.set_up(50, Reporter { switch_seconds: 600 }, 50, 600)
      for n in 0..10_000 {
        plan.ask(n / 100 % 50, n / 100 % 50 + n / 5_000 * 601, 0, 1, :shared)
      }
    }
  }

  plan
}

fn save(night: Night, speech: Interruption) {
  database = saved_state.Database<Tables>.new()
  with saved_state.Store = database.open() {
    database.upkeep().run(() => {
      database.change(rules.no_caller(), (tables, _) => {
        for key, needs in night.reporters { tables.reporters.put(key, needs) }
        for key, needs in night.lines { tables.lines.put(key, needs) }
        for n, interruption in night.interruptions { tables.interruptions.put("{n}", interruption) }
        tables.interruptions.put("speech", speech)
        for Entry { station, id, shot } in night.entries { tables.shots.put((station, id), shot) }
      })
    })
  }
}

fn as_desk(method: Str, body: Str) -> web.Request {
  web.Request {
    method,
    headers: [("authorization", "Bearer [REDACTED]")],
    credential_headers: web.allow_credential_headers(),
    body: if body.is_empty() { :empty } else { :json(body) },
  }
}

// Fails unless the call is accepted.
fn call(server: web.Client, method: Str, path: Url, body: Str = "") -> web.Response {
  began = Clock.monotonic()
  response = server.request(path, as_desk(method, body))
  Console.print("  {method} {Str(path)}: {(Clock.monotonic() - began).ms()} ms")
  response
}

fn play(
  shape: Shape,
  program: exec.Command,
  server: web.Client,
  changes_ahead: Size = 0,
  spare: Size = 0,
) {
  Console.print(shape.name)
  opens = times.second_of(Clock.now()) + 7_200
  var night = plan_of(shape, opens).night
  for edit entry in night.entries {
    Ask { seconds, spare_seconds, .. } = copy entry.shot.ask
    entry.shot.set_length(seconds, max(spare_seconds, min(spare, seconds - 1)))
  }

  save(night, Interruption {
    reason: "a speech",
    start: opens,
    end: opens + 100 * times.day,
    scope: :everyone,
  })

  options = exec.Start {
    error: :inherit,
    settings: [exec.EnvVar { name: "DESK_TOKENS", value: "dana:[REDACTED]" }],
  }

  :started(child) = exec.start(program, options) else fail error.other("the server didn't start")
  for _ in 0..600 {
    if server.send("/healthz", web.Request {}) is :response(_) { break }
    _ = tasks.sleep(100ms)
  }

  _ = call(server, "DELETE", "/interruptions/speech")
  unbooked = call(server, "GET", "/rundown").json().at("unbooked").items().count()
  if unbooked > shape.unbooked { fail error.other("{unbooked} were left waiting") }

  // Behind other changes, it leaves the crowd as it is, so that its own replan is heavy too.
  start = if changes_ahead > 0 { opens + 10_000 } else { opens }
  result = json.object()
    .put("reason", "a result")
    .put("start", times.timestamp(start))
    .put("seconds", 5_000)
    .finish()
  _ = tasks.all(
    // Each of these replans the whole night. They may time out.
    () => tasks.map_index(
      changes_ahead,
      _ => server.send("/lines/{name(0)}", as_desk("PUT", `{"switch_seconds":0}`)),
    ),
    () => {
      if changes_ahead > 0 { _ = tasks.sleep(500ms) }
      call(server, "POST", "/interruptions", result)
    },
  )
  _ = exec.stop(child, :term, 20s)
  io.remove_tree("data")
}

fn main() {
  program = settings.program("PROGRAM") else fail error.other("PROGRAM isn't set")
  url = settings.url("URL") else fail error.other("URL isn't set")
  server = web.Client { site: web.site(url), timeout: 120s }
  if Env.args().any(word => word == "busy") {
    return play(:out_of_step, program, server, changes_ahead: 12)
  }

  if Env.args().any(word => word == "flexible") {
    for spare in [1, 3_599] {
      for shape in Shape.all { play(shape, program, server, spare: spare) }
    }

    return
  }

  wants_clusters = Env.args().any(word => word == "clusters")
  for shape in Shape.all {
    is_slow_cluster = shape is :short_of_slow_lines | :many_lines_short_of_rest
    if is_slow_cluster == wants_clusters { play(shape, program, server) }
  }
}
