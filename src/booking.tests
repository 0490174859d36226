// Scenes in which a handful of stations compete for reporters and lines with the default times.
import json
import time { Timestamp }
import server/scenarios { Reply, TestClient }
import ./scenes {
  at, desk, last_revision, move_range, new_station, path, poll, reread, speech_at, wanted,
  with_server,
}
import ./times

with scenarios

// `revision` is the station's, just after it asked.
data Asked { station: TestClient, reply: Reply, revision: Int }

fn send(station: TestClient, body: Str) -> Asked {
  reply = station.post("/requests", body)
  Asked { station, reply, revision: last_revision(station) }
}

fn with_one_reporter(scene: fn()) {
  with_server(() => {
    expect desk().put("/reporters/maya", `{}`).status() == 201
    expect desk().put("/lines/sat-1", `{}`).status() == 201
    scene()
  })
}

// Each request comes from a station of its own.
fn send_in_turn(bodies: [Text]) -> List<Asked> {
  var asked = List<Asked>()
  for n, body in bodies { asked.push(send(new_station("station-{n}"), body)) }
  asked
}

fn ask_in_turn(requests: [(Str, Str, Int, Str)]) -> List<Asked> {
  send_in_turn(requests.map(((earliest, latest, seconds, format)) => {
    wanted("maya", earliest, latest, seconds, format)
  }))
}

fn ask_a_b_and_c(format: Str, c_from: Str = "20:00:00", c_seconds: Int = 60) -> List<Asked> {
  ask_in_turn([
    ("20:02:00", "20:02:30", 60, format),
    ("20:01:00", "20:01:30", 45, format),
    (c_from, "20:02:00", c_seconds, format),
  ])
}

// Returns each request's start as it is now, with * if it's shared, or else its status.
fn cues(asked: [Asked]) -> Text {
  asked
    .map(Asked { station, reply, .. } => {
      now = reread(station, reply)
      if now.text_at("status") != "booked" { return now.text_at("status") }

      mark = if now.json_at("cue.shared") == "true" { "*" } else { "" }
      "{now.text_at("cue.start")[11..19]}{mark}"
    })
    .join(" ")
}

// Counts each request's revisions, including its first. They don't skip while the server is up.
fn revisions(asked: [Asked]) -> List<Int> {
  asked.map(each => 1 + last_revision(each.station) - each.revision)
}

test "three requests that fit in only one order each get a report" {
  format = each("exclusive", "shared")
  with_one_reporter(() => {
    expect cues(ask_a_b_and_c(format)) == "20:02:15 20:01:15 20:00:00"
  })
}

test "three shared requests aren't merged when moving is enough" {
  with_one_reporter(() => {
    asked = ask_in_turn([
      ("20:00:30", "20:01:30", 60, "shared"),
      ("20:00:00", "20:02:00", 60, "shared"),
      ("20:01:45", "20:02:45", 60, "shared"),
    ])
    expect cues(asked) == "20:01:15 20:00:00 20:02:30"
  })
}

test "a request fits with no second to spare, and one that's a second longer changes nothing" {
  (c_seconds, expected, expected_revisions) = each(
    (75, "20:02:30 20:01:30 20:00:00", [2, 2, 1]),
    (76, "20:02:00 20:01:00 waiting", [1, 1, 1]),
  )
  with_one_reporter(() => {
    asked = ask_a_b_and_c("exclusive", c_seconds: c_seconds)
    expect cues(asked) == expected and revisions(asked) == expected_revisions
  })
}

test "six requests are all booked, with the one merge that it takes" {
  with_one_reporter(() => {
    asked = ask_in_turn([
      ("20:01:45", "20:02:45", 60, "shared"),
      ("20:01:15", "20:06:15", 90, "shared"),
      ("20:02:30", "20:04:30", 60, "exclusive"),
      ("20:00:15", "20:01:15", 60, "shared"),
      ("20:01:15", "20:06:15", 60, "shared"),
      ("20:03:15", "20:03:45", 60, "exclusive"),
    ])
    expect not cues(asked).contains("waiting") and cues(asked).count("*") == 2
  })
}

test "room that's found for a request goes to an identical one that was waiting first" {
  with_one_reporter(() => {
    asked = ask_in_turn([
      ("20:02:00", "20:03:00", 60, "shared"),
      ("20:02:30", "20:12:30", 90, "exclusive"),
      ("20:03:30", "20:08:30", 60, "shared"),
      ("20:03:00", "20:05:00", 60, "shared"),
      ("20:04:00", "20:05:00", 120, "exclusive"),
      ("20:02:30", "20:12:30", 90, "exclusive"),
      ("20:00:30", "20:10:30", 180, "exclusive"),
      ("20:00:00", "20:02:00", 60, "shared"),
      ("20:00:30", "20:10:30", 180, "exclusive"),
    ])
    expect not cues(asked[..8]).contains("waiting") and cues(asked[8..]) == "waiting"
    expect poll(asked[6].station, asked[6].revision).text_at("requests.0.status") == "booked"
  })
}

test "a displaced station is rebooked by moving two others, whose feeds show it" {
  with_one_reporter(() => {
    asked = ask_a_b_and_c("exclusive", c_from: "19:55:00")
    expect cues(asked) == "20:02:00 20:01:00 19:55:00"

    body = `{"reason":"a speech","start":"2027-03-01T19:55:00Z","seconds":285}`
    speech = desk().post("/interruptions", body)
    expect speech.int_at("displaced.size") == 1
    expect speech.text_at("displaced.0.request.cue.start") == at("20:00:00")
    for n, start in ["20:02:15", "20:01:15"] {
      expect poll(asked[n].station, asked[n].revision).text_at("requests.0.cue.start") == at(start)
    }
  })
}

test "a handful gets the time of a long report that's displaced near its end" {
  with_one_reporter(() => {
    long = wanted("maya", "20:00:00", "20:00:00", 1_000, "exclusive")
    expect new_station("long").post("/requests", long).text_at("status") == "booked"
    asked = ask_a_b_and_c("exclusive")

    body = `{"reason":"a result","start":"2027-03-01T20:16:00Z","seconds":10}`
    expect desk().post("/interruptions", body).int_at("displaced.size") == 1
    expect cues(asked) == "20:02:15 20:01:15 20:00:00"
  })
}

type Freeing = cancel | new_range | displacing(Text) | shortening | calling_off

test "however twenty minutes are freed, a handful is served at either end of them" {
  freeing: Freeing = each(
    :cancel,
    :new_range,
    :displacing("19:59:00"),
    :displacing("20:18:50"),
    :shortening,
    :calling_off,
  )
  (first, second, third) = each(("20:00", "20:01", "20:02"), ("20:15", "20:16", "20:17"))
  with_one_reporter(() => {
    long = new_station("long")
    blocker = if freeing is :shortening | :calling_off {
      speech_at("19:59:00", 1_200)
    } else {
      long.post("/requests", wanted("maya", "19:59:00", "19:59:00", 1_200, "exclusive"))
    }

    asked = ask_in_turn([
      ("{third}:00", "{third}:30", 60, "exclusive"),
      ("{second}:00", "{second}:30", 45, "exclusive"),
      ("{first}:00", "{third}:00", 60, "exclusive"),
    ])
    expect cues(asked) == "waiting waiting waiting"

    _ = match freeing {
      :cancel => long.delete(path(blocker))
      :new_range => move_range(long, blocker, "22:00:00", "22:00:00")
      :displacing(start) => speech_at(start, 10)
      :shortening => desk().patch("/interruptions/{blocker.text_at("id")}", `{"seconds":10}`)
      :calling_off => desk().delete("/interruptions/{blocker.text_at("id")}")
    }

    expect cues(asked) == "{third}:15 {second}:15 {first}:00"
  })
}

// Maya's stretch may last twenty minutes, so the first report decides when she has to rest.
test "a cancel that starts the reporter's stretch later makes room at the far end of it" {
  with_one_reporter(() => {
    asked = ask_in_turn([
      ("20:00:00", "20:00:00", 60, "exclusive"),
      ("20:01:15", "20:01:15", 1_000, "exclusive"),
      ("20:18:10", "20:19:45", 60, "exclusive"),
      ("20:18:10", "20:18:10", 60, "exclusive"),
    ])
    expect cues(asked) == "20:00:00 20:01:15 20:18:10 waiting"

    _ = asked[0].station.delete(path(asked[0].reply))
    expect cues(asked) == "canceled 20:01:15 20:19:25 20:18:10"
  })
}

test "a handful gets the line that's freed when a report is moved for someone else" {
  with_one_reporter(() => {
    expect desk().put("/reporters/omar", `{}`).status() == 201
    ktop = new_station("ktop")
    long = ktop.post("/requests", wanted("omar", "19:50:00", "21:00:00", 630, "exclusive"))

    // The last two make it a crowd, or else the long report would be moved for the handful at once.
    for start in ["20:04:50", "20:50:00", "20:55:00"] {
      _ = ktop.post("/requests", wanted("omar", start, start, 60, "exclusive"))
    }

    asked = ask_a_b_and_c("exclusive")
    expect cues(asked) == "20:02:00 20:01:00 waiting"

    _ = new_station("wxyz")
      .post("/requests", wanted("omar", "19:50:00", "19:50:00", 60, "exclusive"))
    expect reread(ktop, long).text_at("cue.start") == at("20:06:05")
    expect cues(asked) == "20:02:15 20:01:15 20:00:00"
  })
}

// The last request needs the first one's time, which needs the second's, which needs the third's.
test "a competitor's chance to move is noticed, even if five other cues are nearer than its own" {
  with_one_reporter(() => {
    expect speech_at("20:05:00", 3_600).status() == 201
    brief = new_station("brief")
    for start in ["20:00:36", "20:00:52", "20:01:08", "20:01:24"] {
      _ = brief.post("/requests", wanted("maya", start, start, 1, "exclusive"))
    }

    asked = ask_in_turn([
      ("20:00:40", "20:02:55", 60, "exclusive"),
      ("20:04:00", "20:04:00", 60, "exclusive"),
      ("21:05:15", "21:05:15", 60, "exclusive"),
      ("20:01:40", "20:01:40", 60, "exclusive"),
    ])
    _ = move_range(asked[1].station, asked[1].reply, "20:02:50", "21:05:15")
    expect cues(asked) == "20:01:40 20:04:00 21:05:15 waiting"

    _ = asked[2].station.delete(path(asked[2].reply))
    expect cues(asked) == "20:02:55 21:05:15 canceled 20:01:40"
  })
}

// If the first report moved to 20:00:00, Maya's rest would fall due at a worse time.
test "a request is booked by moving its one competitor, although others nearby could move too" {
  with_one_reporter(() => {
    var asked = ask_in_turn([
      ("20:05:00", "20:05:00", 600, "exclusive"),
      ("20:15:00", "20:15:15", 485, "exclusive"),
      ("20:23:20", "20:28:35", 700, "exclusive"),
    ])
    _ = move_range(asked[0].station, asked[0].reply, "20:00:00", "20:05:00")
    expect cues(asked) == "20:05:00 20:15:15 20:26:20"

    asked.push(send(new_station("wxyz"), wanted("maya", "20:24:10", "20:26:20", 120, "exclusive")))
    expect cues(asked) == "20:05:00 20:15:15 20:28:35 20:26:20"
  })
}

fn after_nine(minutes: Int) -> Text {
  "{times.timestamp(times.round_down(Timestamp.parse(at("21:00:00"))) + 60 * minutes)}"
}

test "a handful is served on a night that's busy later, and those cues stay as they are" {
  with_one_reporter(() => {
    others = List.filled_by(10, n => new_station("other-{n}"))
    for n in 0..100 {
      body = json.object()
        .put("reporter", "maya")
        .put("earliest_start", after_nine(2 * n))
        .put("latest_start", after_nine(2 * n + 5))
        .put("seconds", 60)
        .put("format", "shared")
      expect others[n % 10].post("/requests", body.finish()).text_at("status") == "booked"
    }

    feeds = others.map(station => station.get("/requests").body)
    expect cues(ask_a_b_and_c("exclusive")) == "20:02:15 20:01:15 20:00:00"
    expect others.map(station => station.get("/requests").body) == feeds
  })
}

fn with_three_reporters(scene: fn()) {
  with_one_reporter(() => {
    for name in ["omar", "tess"] { expect desk().put("/reporters/{name}", `{}`).status() == 201 }
    scene()
  })
}

fn ask_for_all_three(tess_from: Str = "20:00:00") -> List<Asked> {
  send_in_turn([
    wanted("maya", "20:02:00", "20:02:30", 60, "exclusive"),
    wanted("omar", "20:01:00", "20:01:30", 45, "exclusive"),
    wanted("tess", tess_from, "20:02:00", 60, "exclusive"),
  ])
}

test "three reporters take turns on one line, and if there's no room, no cue changes" {
  (tess_from, expected, expected_revisions) = each(
    ("20:00:00", "20:02:05 20:01:10 20:00:00", [2, 2, 1]),
    ("20:00:30", "20:02:00 20:01:00 waiting", [1, 1, 1]),
  )
  with_three_reporters(() => {
    asked = ask_for_all_three(tess_from)
    expect cues(asked) == expected and revisions(asked) == expected_revisions
  })
}

test "four requests fit on two lines, if some change their lines" {
  with_three_reporters(() => {
    expect desk().put("/lines/sat-2", `{}`).status() == 201
    asked = send_in_turn([
      wanted("maya", "20:01:30", "20:02:00", 60, "exclusive"),
      wanted("maya", "20:00:00", "20:02:00", 45, "exclusive"),
      wanted("omar", "20:00:00", "20:00:00", 60, "exclusive"),
      wanted("tess", "20:00:30", "20:01:00", 45, "exclusive"),
    ])
    expect cues(asked) == "20:01:30 20:00:00 20:00:00 20:00:55"
  })
}

test "shared requests aren't merged when moving another reporter's report is enough" {
  with_three_reporters(() => {
    asked = send_in_turn([
      wanted("tess", "20:03:00", "20:04:00", 45, "exclusive"),
      wanted("maya", "20:01:45", "20:02:45", 60, "shared"),
      wanted("maya", "20:00:00", "20:01:00", 60, "shared"),
      wanted("maya", "20:01:30", "20:03:30", 60, "shared"),
    ])
    expect cues(asked) == "20:03:55 20:02:45 20:00:00 20:01:30"
  })
}

test "three reporters take turns on a line that's freed later" {
  with_three_reporters(() => {
    speech = speech_at("19:59:00", 1_200)
    asked = ask_for_all_three()
    expect desk().delete("/interruptions/{speech.text_at("id")}").status() == 204
    expect cues(asked) == "20:02:05 20:01:10 20:00:00"
  })
}

test "reports that are clear of a handful don't count, though they're in a reporter's stretch" {
  with_three_reporters(() => {
    other = new_station("other")
    for start in ["20:03:45", "20:05:00", "20:06:15", "20:07:30"] {
      expect other.post("/requests", wanted("maya", start, start, 60, "exclusive")).status() == 201
    }

    expect cues(ask_for_all_three()) == "20:02:05 20:01:10 20:00:00"
  })
}
