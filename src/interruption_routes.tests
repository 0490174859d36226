import server/scenarios { move_clock, wait }
import ./scenes { ask, at, desk, move_range, new_station, reread, set_up_maya, with_server }

with scenarios

test "a result cuts the report that's on air, and the desk is told who was rebooked" {
  with_server(() => {
    set_up_maya()
    (wxyz, kabc) = (new_station("wxyz"), new_station("kabc"))
    first = ask(wxyz, "09:01:00", "09:10:00", "exclusive")
    second = ask(kabc, "09:01:00", "09:03:00", "exclusive")

    wait(90s)
    result = desk().post("/interruptions", `{"reason":"Ohio is called","seconds":120}`)
    expect result.status() == 201 and result.text_at("end") == at("09:03:30")
    expect result.int_at("displaced.size") == 2

    rebooked = reread(wxyz, first)
    expect result.json_at("displaced.0.request") == rebooked.body
    expect rebooked.text_at("cut_short.0.end") == at("09:01:30")
    expect rebooked.text_at("cue.start") == at("09:03:40")
      and rebooked.json_at("displaced") == "true"
    expect not rebooked.contains("Ohio")

    // Its range ends during the interruption, so it has to offer another.
    expect reread(kabc, second).text_at("status") == "waiting"
    wait(90s)
    expect reread(kabc, second).text_at("status") == "missed"
    expect move_range(kabc, second, "09:01:00", "09:10:00").text_at("cue.start") == at("09:04:50")
  })
}

test "a speech that overruns displaces more, and one that ends early gives its time back" {
  with_server(() => {
    set_up_maya()
    wxyz = new_station("wxyz")
    asked = ask(wxyz, "09:03:00", "09:06:00", "exclusive")
    speech = desk().post("/interruptions", `{"reason":"a concession","seconds":120}`)
    path = "/interruptions/{speech.text_at("id")}"
    expect speech.int_at("displaced.size") == 0

    expect desk().patch(path, `{"seconds":240}`).text_at("displaced.0.request.cue.start")
      == at("09:04:10")
    expect desk().patch(path, `{"seconds":600}`).text_at("displaced.0.request.status") == "waiting"

    wait(5m)
    expect desk().patch(path, `{"seconds":60}`).text_at("error") == "too_late"
    expect desk().delete(path).status() == 204
    expect reread(wxyz, asked).text_at("cue.start") == at("09:05:30")
    expect desk().get("/interruptions").text_at("0.end") == at("09:05:00")
    expect desk().patch(path, `{"seconds":900}`).text_at("error") == "already_over"
  })
}

test "an interruption that's called off before it starts leaves nothing behind" {
  with_server(() => {
    set_up_maya()
    wxyz = new_station("wxyz")
    body = `{"reason":"rain","start":"2027-03-01T10:00:00Z","seconds":600,"lines":["sat-1"]}`
    id = desk().post("/interruptions", body).text_at("id")
    asked = ask(wxyz, "10:00:00", "10:05:00", "exclusive")
    expect asked.text_at("status") == "waiting"

    expect desk().delete("/interruptions/{id}").status() == 204
    expect reread(wxyz, asked).text_at("cue.start") == at("10:00:00")
    expect desk().get("/interruptions").body == "[]"
  })
}

test "an interruption starts no sooner than now, and has to take something that exists" {
  with_server(() => {
    set_up_maya()
    late = `{"reason":"a","start":"2027-03-01T08:59:00Z","seconds":120}`
    expect new_station("wxyz").post("/interruptions", late).status() == 403
    expect desk().post("/interruptions", late.replace("120", "60")).text_at("error") == "too_late"

    begun = desk().post("/interruptions", late)
    expect begun.text_at("start") == at("09:00:00") and begun.text_at("end") == at("09:01:00")

    for scope in [`"reporters":["omar"]}`, `"lines":["sat-9"]}`, `"reporters":[]}`] {
      expect desk().post("/interruptions", `{"reason":"a","seconds":60,` + scope).status() == 400
    }
  })
}

test "a shared report is cut for all its stations, which are then rebooked" {
  with_server(() => {
    set_up_maya()
    stations = ["wxyz", "kabc"].map(name => new_station(name))
    asked = stations.map(station => ask(station, "09:01:00", "09:01:00", "shared"))
    for n, station in stations { _ = move_range(station, asked[n], "09:01:00", "09:02:00") }

    wait(70s)
    _ = desk().post("/interruptions", `{"reason":"a result","seconds":20,"reporters":["maya"]}`)
    for n, station in stations {
      rebooked = reread(station, asked[n])
      expect rebooked.text_at("cut_short.0.end") == at("09:01:10")
      expect rebooked.text_at("cue.start") == at("09:01:40")
        and rebooked.json_at("cue.shared") == "true"
    }
  })
}

test "the desk can interrupt again after a fast clock is put back to before a cut report" {
  with_server(() => {
    set_up_maya()
    (wxyz, kabc) = (new_station("wxyz"), new_station("kabc"))
    _ = ask(wxyz, "09:05:00", "09:05:00", "exclusive")
    later = ask(kabc, "09:05:00", "09:10:00", "exclusive")
    wait(330s)
    expect desk().post("/interruptions", `{"reason":"Ohio","seconds":10}`).status() == 201

    move_clock(-2m)
    speech = `{"reason":"a speech","start":"2027-03-01T09:06:00Z","seconds":600}`
    expect desk().post("/interruptions", speech).status() == 201
    expect reread(kabc, later).text_at("status") == "waiting"
  })
}
