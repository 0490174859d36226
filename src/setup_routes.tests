import server/scenarios { anonymous, kill, move_clock, start, wait }
import ./scenes {
  ask, at, desk, holder_of_key, new_station, path, reread, set_up_maya, with_server,
}

with scenarios

test "the desk adds a reporter, who outlasts a crash" {
  with_server(() => {
    added = desk().put("/reporters/maya", `{"switch_seconds":10}`)
    expect added.status() == 201
    expect added.body == `{"switch_seconds":10,"stretch_seconds":1200,"rest_seconds":180}`

    kill()
    start([])
    expect desk().put("/reporters/maya", `{}`).status() == 200
  })
}

test "a reporter needs the desk's token, a plain name and times that are in range" {
  with_server(() => {
    expect anonymous().put("/reporters/maya", `{}`).status() == 401
    expect desk().put("/reporters/Maya", `{}`).status() == 404
    expect desk().put("/reporters/maya", `{"switch_seconds":-1}`).status() == 400
  })
}

test "reporters and lines are listed by name" {
  with_server(() => {
    expect desk().put("/reporters/maya", `{"rest_seconds":60}`).status() == 201
    expect desk().put("/lines/sat-2", `{"switch_seconds":30}`).status() == 201
    expect desk().put("/lines/sat-1", `{}`).status() == 201
    expect desk().get("/reporters").int_at("maya.rest_seconds") == 60
    expect desk().get("/lines").body
      == `{"sat-1":{"switch_seconds":10},"sat-2":{"switch_seconds":30}}`
  })
}

test "there are at most 50 reporters and 50 lines" {
  with_server(() => {
    list = each("/reporters", "/lines")
    for n in 0..50 { expect desk().put("{list}/n{n}", `{}`).status() == 201 }
    expect desk().put("{list}/one-more", `{}`).status() == 409
  })
}

test "a station's key signs it in until the desk replaces it" {
  with_server(() => {
    first = new_station("wxyz")
    expect first.get("/reporters").status() == 200
    expect desk().post("/stations", `{"name":"wxyz"}`).status() == 409

    second = holder_of_key(desk().post("/stations/wxyz/key", ""))
    expect first.get("/reporters").status() == 401
    expect second.get("/reporters").status() == 200
    expect desk().get("/stations").body == `["wxyz"]`
    expect desk().post("/stations/kabc/key", "").status() == 404
  })
}

test "a station can't set up the night" {
  with_server(() => {
    station = new_station("wxyz")
    expect station.put("/reporters/maya", `{}`).status() == 403
    expect station.put("/lines/sat-1", `{}`).status() == 403
    expect station.post("/stations", `{"name":"kabc"}`).status() == 403
    expect station.post("/stations/wxyz/key", "").status() == 403
  })
}

test "a new line books those who were waiting for one" {
  with_server(() => {
    _ = desk().put("/reporters/maya", `{}`)
    wxyz = new_station("wxyz")
    asked = ask(wxyz, "10:00:00", "10:05:00", "exclusive")
    expect asked.text_at("status") == "waiting"
    _ = desk().put("/lines/sat-1", `{}`)
    expect reread(wxyz, asked).text_at("cue.start") == at("10:00:00")
  })
}

test "new times for a reporter or a line are refused if the bookings don't allow them" {
  with_server(() => {
    set_up_maya()
    wxyz = new_station("wxyz")
    for _ in 0..2 { _ = ask(wxyz, "10:00:00", "10:05:00", "exclusive") }
    expect desk().put("/reporters/maya", `{"switch_seconds":11}`).text_at("error")
      == "schedule_conflict"
    expect desk().put("/lines/sat-1", `{"switch_seconds":11}`).text_at("error")
      == "schedule_conflict"
    expect desk().put("/lines/sat-1", `{"switch_seconds":10}`).status() == 200
    expect desk().get("/reporters").int_at("maya.switch_seconds") == 10
  })
}

test "there are at most 100 stations" {
  with_server(() => {
    for n in 0..100 { _ = new_station("s{n}") }
    expect desk().post("/stations", `{"name":"one-more"}`).status() == 409
  })
}

test "a report that was cut over a day ago doesn't stand in the way of a change" {
  with_server(() => {
    set_up_maya()
    wxyz = new_station("wxyz")
    asked = ask(wxyz, "09:01:00", "09:01:00", "exclusive")
    wait(110s)
    _ = desk().post("/interruptions", `{"reason":"a result","seconds":60}`)
    expect reread(wxyz, asked).text_at("cut_short.0.end") == at("09:01:50")

    move_clock(25h)
    expect desk().put("/reporters/maya", `{"stretch_seconds":40}`).status() == 200
    range = `{"earliest_start":"2027-03-02T20:00:00Z","latest_start":"2027-03-02T20:10:00Z"}`
    expect wxyz.put("{path(asked)}/range", range).status() == 200
    expect desk().put("/reporters/maya", `{"stretch_seconds":30}`).status() == 200
  })
}
