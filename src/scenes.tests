// Helpers for the tests that run the real server on a simulated network, disk and clock.
import server/scenarios { TestClient, as_user }
import ./main

const desk_token = "a-long-token-for-the-desk"

pub fn with_server(scene: fn()) {
  scenarios.run(main.main, settings: ["DESK_TOKENS=dana:{desk_token}"], scene)
}

pub fn desk() -> TestClient {
  as_user("desk").with_header("authorization", "Bearer {desk_token}")
}
