// Helpers for the tests that run the real server on a simulated network, disk and clock.
import json
import time
import server/scenarios { Reply, TestClient, as_user }
import ./main

const desk_token = "a-long-token-for-the-desk"

pub fn with_server(scene: fn()) {
  scenarios.run(main.main, settings: ["DESK_TOKENS=dana:{desk_token}"], scene)
}

pub fn desk() -> TestClient {
  as_user("desk").with_header("authorization", "Bearer {desk_token}")
}

// Returns the client that signs in with the key in this reply.
pub fn holder_of_key(reply: Reply) -> TestClient {
  as_user(reply.text_at("name")).with_header("authorization", "Bearer {reply.text_at("key")}")
}

pub fn new_station(name: Str) -> TestClient {
  holder_of_key(desk().post("/stations", json.object().put("name", name).finish()))
}

// Adds the reporter Maya, who needs 10 seconds to switch, and one line.
pub fn set_up_maya() {
  expect desk().put("/reporters/maya", `{"switch_seconds":10}`).status() == 201
  expect desk().put("/lines/sat-1", `{"switch_seconds":5}`).status() == 201
}

// A scene begins just after 09:00:00 on this day.
pub fn at(time_of_day: Str) -> Text { "2027-03-01T{time_of_day}Z" }

pub fn wait_until(time_of_day: Str) {
  then = time.parse(at(time_of_day)) else panic("that is no time of day")
  scenarios.wait(then - Clock.now() + 1ms)  // A wait is rounded down to whole milliseconds.
}

pub fn wanted(reporter: Str, earliest: Str, latest: Str, seconds: Int, format: Str) -> Text {
  json.object()
    .put("reporter", reporter)
    .put("earliest_start", at(earliest))
    .put("latest_start", at(latest))
    .put("seconds", seconds)
    .put("format", format)
    .finish()
}

// Asks for a minute with Maya.
pub fn ask(station: TestClient, earliest: Str, latest: Str, format: Str) -> Reply {
  station.post("/requests", wanted("maya", earliest, latest, 60, format))
}

// The path of the request that this reply showed.
pub fn path(reply: Reply) -> Text { "/requests/{reply.text_at("id")}" }

pub fn reread(station: TestClient, reply: Reply) -> Reply { station.get(path(reply)) }

pub fn last_revision(station: TestClient) -> Int { station.get("/requests").int_at("revision") }

pub fn poll(station: TestClient, after: Int) -> Reply { station.get("/requests?after={after}") }

pub fn move_range(station: TestClient, reply: Reply, earliest: Str, latest: Str) -> Reply {
  range = json.object().put("earliest_start", at(earliest)).put("latest_start", at(latest))
  station.put("{path(reply)}/range", range.finish())
}

pub fn speech_at(start: Str, seconds: Int) -> Reply {
  body = json.object().put("reason", "a speech").put("start", at(start)).put("seconds", seconds)
  desk().post("/interruptions", body.finish())
}
