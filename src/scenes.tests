// Helpers for the tests that run the real server on a simulated network, disk and clock.
import server/scenarios { TestClient, as_user }
import ./main

pub const operator_token = "the-operator's-token"

pub fn with_server(scene: fn()) {
  scenarios.run(main.main, settings: ["OPERATOR_TOKEN={operator_token}"], scene)
}

pub fn operator() -> TestClient {
  as_user("operator").with_header("authorization", "Bearer {operator_token}")
}

// Issues a new key, which ends any that the sponsor had.
pub fn sponsor(name: Str) -> TestClient {
  as_user(name).with_login(operator().post("/sponsors/{name}/key", ""), token_at: "key")
}
