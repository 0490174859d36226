// Scenes in which the desk schedules an interruption over a report that's on air. Everyone has the
// default times.
import server/scenarios { Reply, TestClient }
import ./scenes {
  at, desk, move_range, new_station, path, reread, speech_at, wait_until, wanted, with_server,
}

with scenarios

data Asked { station: TestClient, reply: Reply }

fn with_one_line(scene: fn()) {
  with_server(() => {
    expect desk().put("/reporters/maya", `{}`).status() == 201
    expect desk().put("/lines/sat-1", `{}`).status() == 201
    scene()
  })
}

fn ask_as(name: Str, body: Str) -> Asked {
  station = new_station(name)
  Asked { station, reply: station.post("/requests", body) }
}

// Asks for ten minutes with Maya, from 20:00:00.
fn ask_for_eight(name: Str, latest: Str = "20:00:00", format: Str = "exclusive") -> Asked {
  ask_as(name, wanted("maya", "20:00:00", latest, 600, format))
}

fn times_at(reply: Reply, field: Str) -> Text {
  "{reply.text_at("{field}.start")[11..19]}-{reply.text_at("{field}.end")[11..19]}"
}

// Returns the request's status, its cue if it has one, and its cut reports.
fn Asked.shown(self) -> Text {
  now = reread(@station, @reply)
  var text = now.text_at("status")
  if now.json_at("cue") != "null" { text.add(" {times_at(now, "cue")}") }
  for n in 0..now.int_at("cut_short.size") { text.add(" cut {times_at(now, "cut_short.{n}")}") }
  text
}

test "a report is on air until the interruption starts, and ending that restores nothing" {
  with_one_line(() => {
    wxyz = ask_for_eight("wxyz")
    wait_until("20:00:05")
    speech = speech_at("20:09:00", 300)
    expect speech.text_at("displaced.0.request.status") == "on_air"
    expect wxyz.shown() == "on_air cut 20:00:00-20:09:00"
    expect desk().get("/rundown").text_at("unbooked.0.request.status") == "on_air"

    wait_until("20:08:59")
    expect wxyz.shown() == "on_air cut 20:00:00-20:09:00"
    for refused in [
      move_range(wxyz.station, wxyz.reply, "21:00:00", "21:00:00"),
      wxyz.station.delete(path(wxyz.reply)),
      wxyz.station.put("{path(wxyz.reply)}/consent", ""),
    ] {
      expect refused.status() == 409 and refused.text_at("error") == "already_started"
    }

    wait_until("20:09:00")
    expect wxyz.shown() == "missed cut 20:00:00-20:09:00"
    expect move_range(wxyz.station, wxyz.reply, "21:00:00", "21:00:00").status() == 200

    wait_until("20:09:10")
    expect desk().delete("/interruptions/{speech.text_at("id")}").status() == 204
    expect wxyz.shown() == "booked 21:00:00-21:10:00 cut 20:00:00-20:09:00"
  })
}

test "a request that's on air until it's cut is rebooked as soon as there's room" {
  with_one_line(() => {
    wxyz = ask_for_eight("wxyz", latest: "20:15:00")
    kabc = ask_as("kabc", wanted("maya", "20:20:00", "20:20:00", 60, "exclusive"))
    wait_until("20:00:05")
    _ = speech_at("20:09:00", 300)
    expect wxyz.shown() == "on_air cut 20:00:00-20:09:00"

    _ = kabc.station.delete(path(kabc.reply))
    expect wxyz.shown() == "on_air 20:14:15-20:24:15 cut 20:00:00-20:09:00"
    expect desk().get("/rundown").int_at("unbooked.size") == 0
  })
}
