// Scenes in which producers would take less than they ask for. Each has Maya, Omar, one line and
// the default times.
import json
import server/scenarios { Reply, TestClient, kill, start }
import ./scenes {
  at, desk, last_revision, new_station, path, poll, reread, speech_at, wait_until, with_server,
}

with scenarios

data Asked { station: TestClient, reply: Reply }

fn with_one_line(scene: fn()) {
  with_server(() => {
    for name in ["maya", "omar"] { expect desk().put("/reporters/{name}", `{}`).status() == 201 }
    expect desk().put("/lines/sat-1", `{}`).status() == 201
    scene()
  })
}

// Turns "60-90" or "60" into a body's fields.
fn length_fields(length: Str) -> Text {
  match length.cut('-') {
    (least, some(most)) => "\"min_seconds\":{least},\"seconds\":{most}"
    (only, none) => "\"seconds\":{only}"
  }
}

// `range` is "20:00:00-20:01:15", or one exact start.
fn ask(
  name: Str,
  length: Str,
  range: Str,
  format: Str = "exclusive",
  reporter: Str = "maya",
) -> Asked {
  (earliest, latest) = range.cut('-')
  others = json.object()
    .put("reporter", reporter)
    .put("earliest_start", at(earliest))
    .put("latest_start", at(latest else earliest))
    .put("format", format)
    .finish()
  station = new_station(name)
  Asked { station, reply: station.post("/requests", "\{{length_fields(length)},{others[1..]}") }
}

fn Asked.now(self) -> Reply { reread(@station, @reply) }

fn Asked.set_length(self, length: Str) -> Reply {
  @station.put("{path(@reply)}/length", "\{{length_fields(length)}}")
}

fn Asked.cancel(self) { expect @station.delete(path(@reply)).status() == 200 }

fn times_at(reply: Reply, field: Str) -> Text {
  "{reply.text_at("{field}.start")[11..19]}-{reply.text_at("{field}.end")[11..19]}"
}

// Returns the request's status, its cue with * if that's shared, and its cut reports.
fn Asked.shown(self) -> Text {
  now = @now()
  var text = now.text_at("status")
  if now.json_at("cue") != "null" {
    text.add(" {times_at(now, "cue")}{if now.json_at("cue.shared") == "true" { "*" } else { "" }}")
  }

  for n in 0..now.int_at("cut_short.size") { text.add(" cut {times_at(now, "cut_short.{n}")}") }
  text
}

fn call_off(interruption: Reply) {
  expect desk().delete("/interruptions/{interruption.text_at("id")}").status() == 204
}

fn restart() {
  kill()
  start([])
}

test "every view of a request shows its minimum, which is its whole length unless it's given" {
  (length, expected) = each(("60-90", 60), ("1-90", 1), ("90-90", 90), ("90", 90), ("null-90", 90))
  with_one_line(() => {
    wxyz = ask("wxyz", length, "20:00:00")
    expect (wxyz.reply.int_at("min_seconds"), wxyz.reply.int_at("seconds")) == (expected, 90)
    expect wxyz.now().body == wxyz.reply.body
    expect wxyz.station.get("/requests").json_at("requests.0") == wxyz.reply.body

    speech = speech_at("20:00:00", 60)
    expect speech.int_at("displaced.0.request.min_seconds") == expected
    expect desk().get("/rundown").int_at("unbooked.0.request.min_seconds") == expected
  })
}

test "a minimum is a whole number from 1 to the length, and doesn't excuse one that's too long" {
  with_one_line(() => {
    wxyz = ask("wxyz", "90", "20:00:00")
    for n, length in ["0-100", "101-100", "1.5-100", "3601-100"] {
      for refused in [ask("s{n}", length, "20:00:00").reply, wxyz.set_length(length)] {
        expect refused.status() == 400 and refused.text_at("field") == "min_seconds"
      }
    }

    for refused in [ask("kabc", "60-1201", "20:00:00").reply, wxyz.set_length("60-1201")] {
      expect refused.status() == 409 and refused.text_at("error") == "too_long"
    }

    expect wxyz.now().body == wxyz.reply.body
  })
}

test "a cut serves each station whose minimum it reaches, and is judged again when it moves" {
  with_one_line(() => {
    wxyz = ask("wxyz", "300-600", "20:00:00-20:09:00", "shared")
    kabc = ask("kabc", "500-600", "20:00:00-20:09:00", "shared")
    expect [wxyz, kabc].all(each => each.shown() == "booked 20:00:00-20:10:00*")

    wait_until("20:00:05")
    _ = speech_at("20:06:00", 60)
    after_first = ("on_air cut 20:00:00-20:06:00", "on_air 20:07:15-20:17:15 cut 20:00:00-20:06:00")
    expect (wxyz.shown(), kabc.shown()) == after_first
    expect desk().get("/rundown").int_at("unbooked.size") == 0

    second = speech_at("20:04:00", 30)
    expect [wxyz, kabc].all(
      each => each.shown() == "on_air 20:07:15-20:17:15* cut 20:00:00-20:04:00"
    )

    wait_until("20:01:00")
    call_off(second)
    expect (wxyz.shown(), kabc.shown()) == after_first

    wait_until("20:06:00")
    for _ in 0..2 {
      expect wxyz.shown() == "aired cut 20:00:00-20:06:00"
      expect kabc.shown() == "booked 20:07:15-20:17:15 cut 20:00:00-20:06:00"
      expect wxyz.station.delete(path(wxyz.reply)).text_at("error") == "already_started"
      restart()
    }
  })
}

test "exactly its minimum serves a station, which still gets its ending back" {
  (cut, expected) = each(
    ("20:04:59", "on_air 20:06:14-20:16:14 cut 20:00:00-20:04:59"),
    ("20:05:00", "on_air cut 20:00:00-20:05:00"),
  )
  with_one_line(() => {
    wxyz = ask("wxyz", "300-600", "20:00:00-20:30:00")
    wait_until("20:00:05")
    speech = speech_at(cut, 60)
    expect wxyz.shown() == expected
    call_off(speech)
    expect wxyz.shown() == "on_air 20:00:00-20:10:00"
  })
}

test "a firm rebooking goes when the cut moves past the minimum" {
  with_one_line(() => {
    wxyz = ask("wxyz", "60-90", "20:00:00-20:30:00")
    wait_until("20:00:05")
    (first, _) = (speech_at("20:00:59", 1), speech_at("20:01:00", 1))
    expect wxyz.shown() == "on_air 20:01:16-20:02:46 cut 20:00:00-20:00:59"
    wait_until("20:00:58")
    call_off(first)
    expect wxyz.shown() == "on_air cut 20:00:00-20:01:00"
  })
}

test "a request shares at its whole length before it takes a shorter report of its own" {
  with_one_line(() => {
    wxyz = ask("wxyz", "60-90", "20:00:00", "shared")
    kabc = ask("kabc", "60-90", "20:00:00-20:01:15", "shared")
    expect [wxyz, kabc].all(each => each.shown() == "booked 20:00:00-20:01:30*")
  })
}

test "a request takes a gap that's too short for all of it, and nobody else's cue changes" {
  with_one_line(() => {
    others = [ask("wxyz", "30-60", "20:00:00"), ask("kabc", "30-60", "20:02:20")]
    ktop = ask("ktop", "45-90", "20:01:00-20:01:30")
    expect ktop.shown() == "booked 20:01:15-20:02:05"
    expect others.all(each => each.now().body == each.reply.body)
    expect desk().get("/rundown").json_at("reports.1.cut_short") == "false"

    others[1].cancel()
    expect ktop.shown() == "booked 20:01:15-20:02:45"
  })
}

test "a shorter cue is the longest that there is, in free time or in a report as it stands" {
  (host, expected) = each(("50", "booked 20:01:05-20:02:05"), ("60", "booked 20:00:00-20:01:00*"))
  with_one_line(() => {
    _ = ask("wxyz", host, "20:00:00", "shared")
    _ = ask("kabc", "60", "20:02:20")
    expect ask("ktop", "1-90", "20:00:00-20:01:30", "shared").shown() == expected
  })
}

test "others are moved for a shorter cue only if need be, and then as far as helps" {
  (length, expected, kabc_expected) = each(
    ("30-90", "booked 20:00:00-20:00:30", "booked 20:00:45-20:01:45"),
    ("31-90", "booked 20:00:00-20:01:15", "booked 20:01:30-20:02:30"),
  )
  with_one_line(() => {
    kabc = ask("kabc", "60", "20:00:45-20:01:30")
    expect ask("wxyz", length, "20:00:00").shown() == expected and kabc.shown() == kabc_expected
  })
}

test "calling off gives a report on air the length that it was booked for, and no more" {
  with_one_line(() => {
    wxyz = ask("wxyz", "300-600", "20:00:00")
    kabc = ask("kabc", "60", "20:08:15")
    expect wxyz.shown() == "booked 20:00:00-20:08:00"
    wait_until("20:00:05")
    kabc.cancel()
    speech = speech_at("20:02:00", 60)
    expect wxyz.shown() == "on_air cut 20:00:00-20:02:00"

    restart()
    call_off(speech)
    expect wxyz.shown() == "on_air 20:00:00-20:08:00"
  })
}

test "a displaced request is rebooked short, and grows when the interruption is called off" {
  with_one_line(() => {
    wxyz = ask("wxyz", "60-90", "20:00:00")
    wait_until("19:30:00")
    speech = speech_at("20:01:10", 300)
    expect speech.int_at("displaced.size") == 1 and wxyz.shown() == "booked 20:00:00-20:01:10"
    call_off(speech)
    expect wxyz.shown() == "booked 20:00:00-20:01:30"
  })
}

test "a shared report ends sooner to let stations in, and later again when they leave" {
  with_one_line(() => {
    wxyz = ask("wxyz", "60-90", "20:00:00", "shared")
    expect wxyz.shown() == "booked 20:00:00-20:01:30"
    seen = last_revision(wxyz.station)
    kabc = ask("kabc", "45-75", "20:00:00", "shared")
    expect [wxyz, kabc].all(each => each.shown() == "booked 20:00:00-20:01:15*")
    expect poll(wxyz.station, seen).text_at("requests.0.cue.end") == at("20:01:15")

    ktop = ask("ktop", "60", "20:00:00", "shared")
    expect [wxyz, kabc, ktop].all(each => each.shown() == "booked 20:00:00-20:01:00*")
    rundown = desk().get("/rundown")
    expect rundown.int_at("reports.size") == 1 and rundown.json_at("reports.0.cut_short") == "false"

    kxan = ask("kxan", "30-50", "20:00:00", "shared")
    expect kxan.shown() == "waiting"
    expect desk().get("/rundown").json_at("reports") == rundown.json_at("reports")

    ktop.cancel()
    expect [wxyz, kabc].all(each => each.shown() == "booked 20:00:00-20:01:15*")
    wxyz.cancel()
    for _ in 0..2 {
      expect [kabc, kxan].all(each => each.shown() == "booked 20:00:00-20:00:50*")
      restart()
    }
  })
}

test "a report is shortened for an exclusive request, which then has all the time that's free" {
  with_one_line(() => {
    wxyz = ask("wxyz", "60-90", "20:00:00", "shared")
    kabc = ask("kabc", "60-90", "20:00:00-20:01:15")
    expect (wxyz.shown(), kabc.shown()) == ("booked 20:00:00-20:01:00", "booked 20:01:15-20:02:45")
  })
}

test "only those who are in the way are shortened, and no more than they have to be" {
  with_one_line(() => {
    (wxyz, kabc) = (ask("wxyz", "30-60", "20:00:00"), ask("kabc", "30-60", "20:02:20"))
    expect ask("ktop", "55-90", "20:01:00-20:01:30").shown() == "booked 20:01:10-20:02:05"
    expect wxyz.shown() == "booked 20:00:00-20:00:55" and kabc.now().body == kabc.reply.body
  })
}

test "a station gets back what wasn't needed, when that takes moving another reporter's report" {
  with_one_line(() => {
    wxyz = ask("wxyz", "60-120", "20:01:00-20:02:00")
    kabc = ask("kabc", "60-300", "20:00:00-20:05:00", reporter: "omar")
    ktop = ask("ktop", "240", "20:03:00-20:04:00", reporter: "omar")
    expect [kabc, wxyz, ktop].map(each => each.shown())
      == ["booked 20:00:00-20:01:50", "booked 20:02:00-20:03:50", "booked 20:04:00-20:08:00"]
  })
}

test "two who have to give up an odd number of seconds give up no more" {
  with_one_line(() => {
    wxyz = ask("wxyz", "30-180", "20:00:00-20:02:30", reporter: "omar")
    kabc = ask("kabc", "180-210", "20:00:30-20:03:30", reporter: "omar")
    expect ask("ktop", "60", "20:03:00-20:06:00").shown() == "booked 20:06:00-20:07:00"
    expect (wxyz.shown(), kabc.shown()) is ("booked 20:00:00-20:02:33", "booked 20:02:48-20:05:50")
      | ("booked 20:00:00-20:02:32", "booked 20:02:47-20:05:50")
  })
}

test "freed time goes to one who waits before one who is short" {
  with_one_line(() => {
    wxyz = ask("wxyz", "60-120", "20:00:00")
    kabc = ask("kabc", "60", "20:01:15")
    ktop = ask("ktop", "30", "20:01:45")
    expect (wxyz.shown(), ktop.shown()) == ("booked 20:00:00-20:01:00", "waiting")
    kabc.cancel()
    expect (wxyz.shown(), ktop.shown()) == ("booked 20:00:00-20:01:30", "booked 20:01:45-20:02:15")
    ktop.cancel()
    expect wxyz.shown() == "booked 20:00:00-20:02:00"
  })
}

test "a report is moved to give another its whole length back" {
  with_one_line(() => {
    wxyz = ask("wxyz", "60-90", "20:00:00")
    kabc = ask("kabc", "60", "20:01:15-20:02:00")
    ktop = ask("ktop", "60", "20:02:30")
    expect [wxyz, kabc, ktop].map(each => each.shown())
      == ["booked 20:00:00-20:01:00", "booked 20:01:15-20:02:15", "booked 20:02:30-20:03:30"]
    ktop.cancel()
    expect (wxyz.shown(), kabc.shown()) == ("booked 20:00:00-20:01:30", "booked 20:01:45-20:02:45")
  })
}

test "a firm cue isn't shortened for anyone" {
  (now, expected, kabc_expected) = each(
    ("19:59:30", "booked 20:00:00-20:01:00", "booked 20:01:15-20:02:15"),
    ("19:59:40", "booked 20:00:00-20:01:30", "waiting"),
  )
  with_one_line(() => {
    wxyz = ask("wxyz", "60-90", "20:00:00", "shared")
    wait_until(now)
    expect ask("kabc", "60", "20:01:15").shown() == kabc_expected and wxyz.shown() == expected
  })
}

test "a new length keeps a cue that it allows, shortens one that's too long, and else waits" {
  with_one_line(() => {
    (wxyz, kabc) = (ask("wxyz", "90", "20:00:00"), ask("kabc", "60", "20:01:45"))
    for (length, least, expected) in [
      ("60-120", 60, "booked 20:00:00-20:01:30"),
      ("45", 45, "booked 20:00:00-20:00:45"),
      ("100", 100, "waiting"),
    ] {
      reply = wxyz.set_length(length)
      expect reply.body == wxyz.now().body and reply.int_at("min_seconds") == least
      expect wxyz.shown() == expected and kabc.now().body == kabc.reply.body
    }

    expect Asked { ..wxyz, station: kabc.station }.set_length("60").status() == 404
    wxyz.cancel()
    expect wxyz.set_length("60").text_at("error") == "canceled"
  })
}

test "a request that's now too short for its shared report leaves it, and is booked afresh" {
  (length, expected) = each(("60-90", "booked 20:00:00-20:01:00*"), ("90", "waiting"))
  with_one_line(() => {
    wxyz = ask("wxyz", length, "20:00:00", "shared")
    kabc = ask("kabc", "90", "20:00:00", "shared")
    _ = kabc.set_length("60")
    expect kabc.shown() == expected and wxyz.now().text_at("status") == "booked"
  })
}

test "a request with a new length keeps its place in the queue" {
  with_one_line(() => {
    asked = ["wxyz", "kabc", "ktop"].map(name => ask(name, "60", "20:00:00"))
    _ = asked[1].set_length("90")
    asked[0].cancel()
    expect (asked[1].shown(), asked[2].shown()) == ("booked 20:00:00-20:01:30", "waiting")
  })
}

test "a firm cue doesn't grow, and its station can't set a new length" {
  with_one_line(() => {
    wxyz = ask("wxyz", "60-90", "20:00:00", "shared")
    kabc = ask("kabc", "60", "20:00:00", "shared")
    wait_until("19:59:30")
    expect wxyz.set_length("60-90").status() == 200

    wait_until("19:59:40")
    kabc.cancel()
    expect wxyz.shown() == "booked 20:00:00-20:01:00"
    for (now, error) in [("19:59:41", "too_late"), ("20:00:00", "already_started")] {
      wait_until(now)
      refused = wxyz.set_length("45")
      expect refused.status() == 409 and refused.text_at("error") == error
    }
  })
}

test "a minimum that's lowered after a cut doesn't make that report enough" {
  with_one_line(() => {
    wxyz = ask("wxyz", "600", "20:00:00-20:30:00")
    wait_until("20:00:05")
    _ = speech_at("20:05:00", 60)
    wait_until("20:05:00")
    _ = wxyz.set_length("100-200")
    expect wxyz.shown() == "booked 20:06:15-20:09:35 cut 20:00:00-20:05:00"

    wait_until("20:06:15")
    _ = speech_at("20:08:00", 60)
    _ = speech_at("20:07:00", 60)
    expect wxyz.shown() == "on_air 20:09:15-20:12:35 cut 20:00:00-20:05:00 cut 20:06:15-20:07:00"
  })
}

test "an interruption over the end of a firm cue takes just that end, and for good" {
  (range, scope) = each(
    ("20:00:00", ""),
    ("20:00:00", `,"reporters":["maya"]`),
    ("20:00:00", `,"lines":["sat-1"]`),
    ("20:00:00-20:20:00", ""),
  )
  with_one_line(() => {
    wxyz = ask("wxyz", "60-600", range)
    seen = last_revision(wxyz.station)
    wait_until("19:59:50")
    body = `{"reason":"a result","start":"2027-03-01T20:09:00Z","seconds":60` + scope + "}"
    result = desk().post("/interruptions", body)
    shortened = wxyz.now()
    expect wxyz.shown() == "booked 20:00:00-20:09:00" and shortened.text_at("cue.line") == "sat-1"
    expect result.int_at("displaced.size") == 1 and shortened.json_at("displaced") == "true"
    expect result.json_at("displaced.0.request") == shortened.body
    expect poll(wxyz.station, seen).json_at("requests.0") == shortened.body

    wait_until("19:59:55")
    call_off(result)
    expect wxyz.now().body == shortened.body
  })
}

test "a firm cue stays only if it has its start and its minimum" {
  (start, expected) =
    each(("20:01:00", "booked 20:00:00-20:01:00"), ("20:00:59", "missed"), ("20:00:00", "missed"))
  with_one_line(() => {
    wxyz = ask("wxyz", "60-600", "20:00:00")
    wait_until("19:59:50")
    expect speech_at(start, 60).int_at("displaced.size") == 1 and wxyz.shown() == expected
  })
}

test "that's judged for each station of a shared report" {
  (length, expected) = each(
    ("570-600", ("booked 20:00:00-20:09:00", "missed")),
    ("540-600", ("booked 20:00:00-20:09:00*", "booked 20:00:00-20:09:00*")),
  )
  with_one_line(() => {
    (wxyz, kabc) =
      (ask("wxyz", "60-600", "20:00:00", "shared"), ask("kabc", length, "20:00:00", "shared"))
    wait_until("19:59:50")
    expect speech_at("20:09:00", 60).int_at("displaced.size") == 2
    expect (wxyz.shown(), kabc.shown()) == expected
  })
}

test "a cue that isn't firm yet is rebooked whole, and one that has begun is cut" {
  (now, expected) = each(
    ("19:59:30", "booked 20:10:15-20:20:15"),
    ("19:59:31", "booked 20:00:00-20:09:00"),
    ("19:59:59", "booked 20:00:00-20:09:00"),
    ("20:00:00", "on_air cut 20:00:00-20:09:00"),
  )
  with_one_line(() => {
    wxyz = ask("wxyz", "60-600", "20:00:00-20:20:00")
    wait_until(now)
    _ = speech_at("20:09:00", 60)
    expect wxyz.shown() == expected
  })
}

test "a firm cue that has lost its end doesn't get it back on air, after a later cut is called off" {
  with_one_line(() => {
    wxyz = ask("wxyz", "60-600", "20:00:00")
    wait_until("19:59:50")
    call_off(speech_at("20:09:00", 60))
    wait_until("20:00:05")
    call_off(speech_at("20:05:00", 60))
    expect wxyz.shown() == "on_air 20:00:00-20:09:00"
  })
}
