import server/scenarios
import ./scenes {
  ask, at, desk, move_range, new_station, path, reread, set_up_maya, wanted, with_server,
}

with scenarios

test "a request is kept for its own station alone" {
  with_server(() => {
    set_up_maya()
    (wxyz, kabc) = (new_station("wxyz"), new_station("kabc"))
    asked = ask(wxyz, "10:00:00", "10:05:00", "exclusive")
    expect asked.status() == 201
    expect reread(wxyz, asked).body == asked.body
    expect reread(kabc, asked).status() == 404
    expect ask(desk(), "10:00:00", "10:05:00", "exclusive").status() == 403
  })
}

test "a range is rounded inward to whole seconds" {
  with_server(() => {
    set_up_maya()
    asked = ask(new_station("wxyz"), "10:00:00.1", "10:05:00.9", "shared")
    expect asked.text_at("earliest_start") == at("10:00:01")
    expect asked.text_at("latest_start") == at("10:05:00")
  })
}

test "a request that could never be booked is refused" {
  with_server(() => {
    set_up_maya()
    wxyz = new_station("wxyz")
    expect ask(wxyz, "10:05:00", "10:00:00", "shared").text_at("error") == "empty_range"
    expect ask(wxyz, "10:00:00.1", "10:00:00.9", "shared").text_at("error") == "empty_range"
    expect ask(wxyz, "08:00:00", "09:00:29", "shared").text_at("error") == "too_late"
    expect ask(wxyz, "10:00:00", "10:05:00", "either").status() == 400

    usual = wanted("maya", "10:00:00", "10:05:00", 60, "shared")
    expect wxyz.post("/requests", usual.replace("maya", "omar")).text_at("field") == "reporter"
    expect wxyz.post("/requests", usual.replace(":60", ":0")).text_at("field") == "seconds"
    expect wxyz.post("/requests", usual.replace(":60", ":1201")).text_at("error") == "too_long"
    expect wxyz.post("/requests", usual.replace("2027", "9999")).text_at("field")
      == "earliest_start"
    expect wxyz.post("/requests", usual.replace("2027", "0001")).text_at("field")
      == "earliest_start"
  })
}

test "a request gets a cue, goes on air and has then aired" {
  with_server(() => {
    set_up_maya()
    wxyz = new_station("wxyz")
    asked = ask(wxyz, "09:01:00", "09:05:00", "exclusive")
    expect asked.text_at("status") == "booked"
    expect asked.json_at("cue")
      == `{"start":"2027-03-01T09:01:00Z","end":"2027-03-01T09:02:00Z","line":"sat-1","shared":false}`

    scenarios.wait(90s)
    expect reread(wxyz, asked).text_at("status") == "on_air"
    scenarios.wait(60s)
    expect reread(wxyz, asked).text_at("status") == "aired"
  })
}

test "a canceled booking goes to the station that has waited longest" {
  with_server(() => {
    set_up_maya()
    stations = ["wxyz", "kabc", "ktop"].map(name => new_station(name))
    asked = stations.map(station => ask(station, "10:00:00", "10:00:30", "exclusive"))
    expect asked.map(reply => reply.text_at("status")) == ["booked", "waiting", "waiting"]

    expect stations[1].delete(path(asked[0])).status() == 404
    expect stations[0].delete(path(asked[0])).text_at("status") == "canceled"
    expect reread(stations[1], asked[1]).text_at("cue.start") == at("10:00:00")
    expect reread(stations[2], asked[2]).text_at("status") == "waiting"
  })
}

test "a station can drop out until the report starts, and the last one left isn't sharing" {
  with_server(() => {
    set_up_maya()
    (wxyz, kabc) = (new_station("wxyz"), new_station("kabc"))
    first = ask(wxyz, "09:01:00", "09:01:00", "shared")
    second = ask(kabc, "09:01:00", "09:01:00", "shared")
    expect reread(wxyz, first).json_at("cue.shared") == "true"

    scenarios.wait(50s)
    expect kabc.delete(path(second)).status() == 200
    expect reread(wxyz, first).json_at("cue.shared") == "false"
    expect reread(wxyz, first).text_at("cue.start") == at("09:01:00")

    scenarios.wait(20s)
    expect wxyz.delete(path(first)).text_at("error") == "already_started"
  })
}

test "an exclusive request is merged only while its own station consents" {
  with_server(() => {
    set_up_maya()
    (wxyz, kabc) = (new_station("wxyz"), new_station("kabc"))
    first = ask(wxyz, "10:00:00", "10:00:30", "shared")
    second = ask(kabc, "10:00:20", "10:00:40", "exclusive")
    consent = "{path(second)}/consent"

    expect kabc.get("{path(second)}/offer").text_at("cue.start") == at("10:00:20")
    expect wxyz.put(consent, "").status() == 404
    expect desk().put(consent, "").status() == 403
    expect reread(kabc, second).text_at("status") == "waiting"
    expect reread(wxyz, first).body == first.body

    merged = kabc.put(consent, "")
    expect merged.text_at("cue.start") == at("10:00:20") and merged.json_at("cue.shared") == "true"
    expect reread(wxyz, first).json_at("cue") == merged.json_at("cue")

    expect kabc.delete(consent).text_at("status") == "waiting"
    expect reread(wxyz, first).json_at("cue.shared") == "false"
    expect wxyz.delete("{path(first)}/consent").text_at("error") == "not_exclusive"
  })
}

test "two exclusive requests are merged only when both have consented" {
  with_server(() => {
    set_up_maya()
    (wxyz, kabc) = (new_station("wxyz"), new_station("kabc"))
    first = ask(wxyz, "10:00:00", "10:00:30", "exclusive")
    second = ask(kabc, "10:00:00", "10:00:30", "exclusive")
    expect kabc.get("{path(second)}/offer").body == `{"cue":null}`
    expect kabc.put("{path(second)}/consent", "").text_at("status") == "waiting"
    expect wxyz.put("{path(first)}/consent", "").json_at("cue.shared") == "true"
    expect reread(kabc, second).text_at("status") == "booked"
  })
}

test "a new range books a waiting request, and keeps a cue that's still within it" {
  with_server(() => {
    set_up_maya()
    (wxyz, kabc) = (new_station("wxyz"), new_station("kabc"))
    first = ask(wxyz, "10:00:00", "10:00:00", "exclusive")
    second = ask(kabc, "10:00:00", "10:00:00", "exclusive")
    expect move_range(kabc, second, "10:00:00", "10:05:00").text_at("cue.start") == at("10:01:10")
    expect move_range(kabc, second, "09:30:00", "10:05:00").text_at("cue.start") == at("10:01:10")
    expect move_range(wxyz, first, "11:00:00", "11:05:00").text_at("cue.start") == at("11:00:00")

    expect wxyz.delete(path(first)).status() == 200
    expect move_range(wxyz, first, "11:00:00", "11:05:00").text_at("error") == "canceled"
  })
}

test "a station has at most 100 requests, not counting those that are canceled or a day old" {
  with_server(() => {
    set_up_maya()
    (wxyz, kabc) = (new_station("wxyz"), new_station("kabc"))
    asked = List.filled_by(100, _ => ask(wxyz, "10:00:00", "10:10:00", "shared"))
    expect asked.all(reply => reply.status() == 201)
    expect ask(wxyz, "10:00:00", "10:10:00", "shared").status() == 409
    expect ask(kabc, "10:00:00", "10:10:00", "shared").status() == 201

    expect wxyz.delete(path(asked[0])).status() == 200
    expect ask(wxyz, "10:00:00", "10:10:00", "shared").status() == 201

    runoff = wanted("maya", "20:00:00", "20:10:00", 60, "shared").replace("03-01", "03-02")
    expect wxyz.post("/requests", runoff).status() == 409
    scenarios.move_clock(26h)
    expect wxyz.post("/requests", runoff).text_at("status") == "booked"
    expect reread(wxyz, asked[1]).text_at("status") == "aired"
  })
}
