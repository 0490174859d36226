// Helpers for the tests that run the real server on a simulated network, disk and clock.
import json
import server/scenarios { Reply, TestClient, as_user }
import ./main

const desk_token = "a-long-token-for-the-desk"

pub fn with_server(scene: fn()) {
  scenarios.run(main.main, settings: ["DESK_TOKENS=dana:{desk_token}"], scene)
}

pub fn desk() -> TestClient {
  as_user("desk").with_header("authorization", "Bearer {desk_token}")
}

// Returns the client that signs in with the key in this reply.
pub fn holder_of_key(reply: Reply) -> TestClient {
  as_user(reply.text_at("name")).with_header("authorization", "Bearer {reply.text_at("key")}")
}

pub fn new_station(name: Str) -> TestClient {
  holder_of_key(desk().post("/stations", json.object().put("name", name).finish()))
}
