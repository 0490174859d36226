// Scenes in which the desk schedules an interruption over a report that's on air. Everyone has the
// default times.
import server/scenarios { Reply, TestClient, kill, move_clock, start }
import ./scenes {
  at, desk, move_range, new_station, path, reread, speech_at, wait_until, wanted, with_server,
}

with scenarios

data Asked { station: TestClient, reply: Reply }

fn with_one_line(scene: fn()) {
  with_server(() => {
    expect desk().put("/reporters/maya", `{}`).status() == 201
    expect desk().put("/lines/sat-1", `{}`).status() == 201
    scene()
  })
}

fn ask_as(name: Str, body: Str) -> Asked {
  station = new_station(name)
  Asked { station, reply: station.post("/requests", body) }
}

// Asks for ten minutes with Maya, from 20:00:00.
fn ask_for_eight(name: Str, latest: Str = "20:00:00", format: Str = "exclusive") -> Asked {
  ask_as(name, wanted("maya", "20:00:00", latest, 600, format))
}

fn times_at(reply: Reply, field: Str) -> Text {
  "{reply.text_at("{field}.start")[11..19]}-{reply.text_at("{field}.end")[11..19]}"
}

// Returns the request's status, its cue if it has one, and its cut reports.
fn Asked.shown(self) -> Text {
  now = reread(@station, @reply)
  var text = now.text_at("status")
  if now.json_at("cue") != "null" { text.add(" {times_at(now, "cue")}") }
  for n in 0..now.int_at("cut_short.size") { text.add(" cut {times_at(now, "cut_short.{n}")}") }
  text
}

// This ends one that has begun.
fn call_off(interruption: Reply) {
  expect desk().delete("/interruptions/{interruption.text_at("id")}").status() == 204
}

test "a report is on air until the interruption starts, and ending that restores nothing" {
  with_one_line(() => {
    wxyz = ask_for_eight("wxyz")
    wait_until("20:00:05")
    speech = speech_at("20:09:00", 300)
    expect speech.text_at("displaced.0.request.status") == "on_air"
    expect wxyz.shown() == "on_air cut 20:00:00-20:09:00"
    expect desk().get("/rundown").text_at("unbooked.0.request.status") == "on_air"

    wait_until("20:08:59")
    expect wxyz.shown() == "on_air cut 20:00:00-20:09:00"
    for refused in [
      move_range(wxyz.station, wxyz.reply, "21:00:00", "21:00:00"),
      wxyz.station.delete(path(wxyz.reply)),
      wxyz.station.put("{path(wxyz.reply)}/consent", ""),
    ] {
      expect refused.status() == 409 and refused.text_at("error") == "already_started"
    }

    wait_until("20:09:00")
    expect wxyz.shown() == "missed cut 20:00:00-20:09:00"
    expect move_range(wxyz.station, wxyz.reply, "21:00:00", "21:00:00").status() == 200

    wait_until("20:09:10")
    call_off(speech)
    expect wxyz.shown() == "booked 21:00:00-21:10:00 cut 20:00:00-20:09:00"
  })
}

test "a request that's on air until it's cut is rebooked as soon as there's room" {
  with_one_line(() => {
    wxyz = ask_for_eight("wxyz", latest: "20:15:00")
    kabc = ask_as("kabc", wanted("maya", "20:20:00", "20:20:00", 60, "exclusive"))
    wait_until("20:00:05")
    _ = speech_at("20:09:00", 300)
    expect wxyz.shown() == "on_air cut 20:00:00-20:09:00"

    _ = kabc.station.delete(path(kabc.reply))
    expect wxyz.shown() == "on_air 20:14:15-20:24:15 cut 20:00:00-20:09:00"
    expect desk().get("/rundown").int_at("unbooked.size") == 0
  })
}

test "calling the interruption off gives a shared report its ending back, for each station" {
  with_one_line(() => {
    stations = ["wxyz", "kabc"].map(name => ask_for_eight(name, format: "shared"))
    wait_until("20:00:05")
    speech = speech_at("20:09:00", 300)
    seen = stations.map(each => each.station.get("/requests").int_at("revision"))
    wait_until("20:01:00")
    call_off(speech)

    for _ in 0..2 {
      for n, asked in stations {
        expect asked.shown() == "on_air 20:00:00-20:10:00"
        now = reread(asked.station, asked.reply)
        expect now.json_at("cue.shared") == "true" and now.json_at("displaced") == "true"
        expect asked.station.get("/requests?after={seen[n]}").json_at("requests.0") == now.body
      }

      rundown = desk().get("/rundown")
      expect rundown.int_at("reports.size") == 1 and rundown.int_at("unbooked.size") == 0
      expect times_at(rundown, "reports.0") == "20:00:00-20:10:00"
      expect rundown.json_at("reports.0.stations") == `["kabc","wxyz"]`
      expect rundown.json_at("reports.0.cut_short") == "false"
      kill()
      start([])
    }

    wait_until("20:10:00")
    expect stations.all(asked => asked.shown() == "aired 20:00:00-20:10:00")
  })
}

test "a report that gets its ending back loses its rebooking, and other cues stay" {
  with_one_line(() => {
    wxyz = ask_for_eight("wxyz", latest: "20:30:00")
    wait_until("20:00:05")
    speech = speech_at("20:09:00", 300)
    expect wxyz.shown() == "on_air 20:14:15-20:24:15 cut 20:00:00-20:09:00"
    kabc = ask_as("kabc", wanted("maya", "20:15:00", "20:15:00", 60, "exclusive"))
    expect wxyz.shown() == "on_air 20:16:15-20:26:15 cut 20:00:00-20:09:00"

    wait_until("20:01:00")
    call_off(speech)
    expect wxyz.shown() == "on_air 20:00:00-20:10:00" and kabc.shown() == "booked 20:15:00-20:16:00"
    expect desk().get("/rundown").int_at("reports.size") == 2
  })
}

test "a report that another interruption still takes runs until that one" {
  (latest, rebooking) = each(("20:00:00", ""), ("20:30:00", " 20:13:15-20:23:15"))
  with_one_line(() => {
    wxyz = ask_for_eight("wxyz", latest)
    wait_until("20:00:05")
    (first, second) = (speech_at("20:05:00", 60), speech_at("20:08:00", 300))
    expect wxyz.shown() == "on_air{rebooking} cut 20:00:00-20:05:00"

    call_off(first)
    expect wxyz.shown() == "on_air{rebooking} cut 20:00:00-20:08:00"
    call_off(second)
    expect wxyz.shown() == "on_air 20:00:00-20:10:00"
  })
}

test "a report stays cut if its time has gone to another request" {
  (kabc_latest, is_canceled) = (each("20:07:00", "21:00:00"), each(false, true))
  with_one_line(() => {
    wxyz = ask_for_eight("wxyz")
    wait_until("20:00:05")
    speech = speech_at("20:05:00", 60)
    kabc = ask_as("kabc", wanted("maya", "20:07:00", kabc_latest, 60, "exclusive"))
    wait_until("20:01:00")
    call_off(speech)
    expect kabc.shown() == "booked 20:07:00-20:08:00"

    // Nor does it help to call off an interruption that didn't take it.
    if is_canceled { _ = kabc.station.delete(path(kabc.reply)) }
    call_off(speech_at("20:10:00", 60))
    expect wxyz.shown() == "on_air cut 20:00:00-20:05:00"
    wait_until("20:05:00")
    expect wxyz.shown() == "missed cut 20:00:00-20:05:00"
  })
}

test "a report gets its ending before anyone who waits, until the second that it's cut" {
  (now, expected, kabc_expected) = each(
    ("20:04:59", "on_air 20:00:00-20:10:00", "waiting"),
    ("20:05:00", "missed cut 20:00:00-20:05:00", "booked 20:06:00-20:07:00"),
  )
  with_one_line(() => {
    wxyz = ask_for_eight("wxyz")
    kabc = ask_as("kabc", wanted("maya", "20:06:00", "20:06:00", 60, "exclusive"))
    wait_until("20:00:05")
    speech = speech_at("20:05:00", 600)
    wait_until(now)
    call_off(speech)
    expect wxyz.shown() == expected and kabc.shown() == kabc_expected
  })
}

test "a firm rebooking goes too, and a station that shared it keeps its cue" {
  now = each("20:01:00", "20:09:54")
  with_one_line(() => {
    expect desk().put("/reporters/maya", `{"stretch_seconds":3600}`).status() == 200
    wxyz = ask_for_eight("wxyz", latest: "20:10:15", format: "shared")
    kabc = ask_as("kabc", wanted("maya", "20:10:15", "20:10:15", 600, "shared"))
    wait_until("20:00:05")
    speech = speech_at("20:09:55", 5)
    expect wxyz.shown() == "on_air 20:10:15-20:20:15 cut 20:00:00-20:09:55"

    wait_until(now)
    call_off(speech)
    expect wxyz.shown() == "on_air 20:00:00-20:10:00" and kabc.shown() == "booked 20:10:15-20:20:15"
    expect reread(kabc.station, kabc.reply).json_at("cue.shared") == "false"
  })
}

test "a report stays cut if its ending would cost the reporter their rest" {
  (kabc_start, expected) =
    each(("20:12:59", "on_air cut 20:00:00-20:05:00"), ("20:13:00", "on_air 20:00:00-20:10:00"))
  with_one_line(() => {
    wxyz = ask_for_eight("wxyz")
    wait_until("20:00:05")
    speech = speech_at("20:05:00", 60)
    _ = ask_as("kabc", wanted("maya", kabc_start, kabc_start, 600, "exclusive"))
    call_off(speech)
    expect wxyz.shown() == expected
  })
}

test "or if its reporter or its station is needed too soon on another line" {
  (reporter, start, has_room) = each(
    ("maya", "20:10:14", false),
    ("maya", "20:10:15", true),
    ("omar", "20:09:59", false),
    ("omar", "20:10:00", true),
  )
  with_one_line(() => {
    expect desk().put("/reporters/omar", `{}`).status() == 201
    expect desk().put("/lines/sat-2", `{}`).status() == 201
    wxyz = ask_for_eight("wxyz")
    wait_until("20:00:05")
    body = `{"reason":"rain","start":"2027-03-01T20:05:00Z","seconds":600,"lines":["sat-1"]}`
    rain = desk().post("/interruptions", body)
    station = if reporter == "maya" { new_station("kabc") } else { wxyz.station }
    other = station.post("/requests", wanted(reporter, start, start, 60, "exclusive"))

    call_off(rain)
    expect wxyz.shown()
      == if has_room { "on_air 20:00:00-20:10:00" } else { "on_air cut 20:00:00-20:05:00" }
    expect other.text_at("cue.line") == "sat-2" and reread(station, other).body == other.body
  })
}

// Omar's range ends sooner, so he's rebooked first, on the line that Maya has now.
test "two reports that were rebooked on each other's lines both get their endings, or neither" {
  is_blocked = each(false, true)
  with_one_line(() => {
    expect desk().put("/reporters/omar", `{}`).status() == 201
    expect desk().put("/lines/sat-2", `{}`).status() == 201
    wxyz = ask_for_eight("wxyz", latest: "20:30:00")
    kabc = ask_as("kabc", wanted("omar", "20:00:00", "20:20:00", 600, "exclusive"))
    wait_until("20:00:05")
    speech = speech_at("20:05:00", 60)
    expect reread(kabc.station, kabc.reply).text_at("cue.line") == wxyz.reply.text_at("cue.line")
    if is_blocked {
      _ = ask_as("ktop", wanted("omar", "20:06:15", "20:06:15", 1, "exclusive"))
    }

    before = (wxyz.shown(), kabc.shown())
    call_off(speech)
    whole = "on_air 20:00:00-20:10:00"
    expect (wxyz.shown(), kabc.shown()) == if is_blocked { before } else { (whole, whole) }
  })
}

test "a handful gets the time of a rebooking that goes, however far off it was" {
  with_one_line(() => {
    wxyz = ask_for_eight("wxyz", latest: "21:00:00")
    wait_until("20:00:05")
    _ = speech_at("20:11:00", 2_925)
    speech = speech_at("20:09:00", 60)
    expect wxyz.shown() == "on_air 21:00:00-21:10:00 cut 20:00:00-20:09:00"
    handful = [
      ask_as("a", wanted("maya", "21:02:00", "21:02:30", 60, "exclusive")),
      ask_as("b", wanted("maya", "21:01:00", "21:01:30", 45, "exclusive")),
      ask_as("c", wanted("maya", "21:00:00", "21:02:00", 60, "exclusive")),
    ]

    call_off(speech)
    expect handful.all(asked => asked.shown().starts_with("booked"))
  })
}

test "a handful gets the time that's freed when a second interruption moves a cut" {
  (reporter, needs) =
    each(("omar", `{"stretch_seconds":600,"rest_seconds":120}`), ("maya", `{"rest_seconds":0}`))
  with_one_line(() => {
    _ = desk().put("/reporters/{reporter}", needs)
    _ = ask_as("wxyz", wanted("maya", "20:00:00", "20:00:00", 1_200, "exclusive"))
    wait_until("20:00:01")
    _ = speech_at("20:19:00", 30)
    kabc = ask_as("kabc", wanted(reporter, "20:15:00", "20:20:00", 60, "exclusive"))
    ktop = ask_as("ktop", wanted(reporter, "20:20:00", "20:20:00", 60, "exclusive"))
    expect (kabc.shown(), ktop.shown()) == ("booked 20:19:45-20:20:45", "waiting")

    _ = speech_at("20:01:00", 30)
    expect (kabc.shown(), ktop.shown()) == ("booked 20:15:00-20:16:00", "booked 20:20:00-20:21:00")
  })
}

test "a report stays cut if its request was changed before the clock was put back" {
  (is_canceled, expected) = each(
    (true, "canceled cut 20:00:00-20:05:00"),
    (false, "on_air 21:00:00-21:10:00 cut 20:00:00-20:05:00"),
  )
  with_one_line(() => {
    wxyz = ask_for_eight("wxyz")
    wait_until("20:00:05")
    speech = speech_at("20:05:00", 60)
    wait_until("20:05:00")
    _ = if is_canceled {
      wxyz.station.delete(path(wxyz.reply))
    } else {
      move_range(wxyz.station, wxyz.reply, "21:00:00", "21:00:00")
    }

    move_clock(-2m)
    call_off(speech)
    expect wxyz.shown() == expected
  })
}
