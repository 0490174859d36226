import server/scenarios { wait }
import ./scenes { ask, at, desk, new_station, set_up_maya, with_server }

with scenarios

test "the rundown has each report once, with its stations, and those who are unbooked" {
  with_server(() => {
    set_up_maya()
    (wxyz, kabc) = (new_station("wxyz"), new_station("kabc"))
    _ = ask(wxyz, "09:05:00", "09:05:00", "exclusive")
    _ = ask(kabc, "09:05:00", "09:05:00", "shared")
    for station in [wxyz, kabc] { _ = ask(station, "09:01:00", "09:01:00", "shared") }

    rundown = desk().get("/rundown")
    expect rundown.int_at("reports.size") == 2 and rundown.int_at("unbooked.size") == 1
    expect rundown.json_at("reports.0.stations") == `["kabc","wxyz"]`
    expect rundown.text_at("reports.1.start") == at("09:05:00")
    expect rundown.text_at("unbooked.0.station") == "kabc"
    expect wxyz.get("/rundown").status() == 403

    _ = desk().put("/reporters/omar", `{}`)
    expect desk().get("/rundown?reporter=maya").body == rundown.body
    expect desk().get("/rundown?reporter=omar").body == `{"reports":[],"unbooked":[]}`
    expect desk().get("/rundown?reporter=nobody").status() == 400
  })
}

test "the rundown leaves out what's over, unless it's asked to start earlier" {
  with_server(() => {
    set_up_maya()
    _ = ask(new_station("wxyz"), "09:01:00", "09:01:00", "exclusive")
    wait(80s)
    _ = desk().post("/interruptions", `{"reason":"a result","seconds":60}`)
    expect desk().get("/rundown").body == `{"reports":[],"unbooked":[]}`

    whole = desk().get("/rundown?from={at("09:00:00")}")
    expect whole.text_at("reports.0.end") == at("09:01:20")
      and whole.json_at("reports.0.cut_short") == "true"
    expect whole.text_at("unbooked.0.request.status") == "missed"
  })
}
