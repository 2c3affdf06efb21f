// Helpers for the tests that run the real server beside an empty database, on a simulated network
// and clock. The clock starts just after 2027-03-01T09:00Z.
import json
import server/db { Schema }
import server/scenarios { Reply, TestClient, as_user }
import server/test_db
import ./database
import ./main

const admin_token: Str = "the admin's token for tests"

pub fn with_server(scene: fn()) {
  test_db.run(main.main, database.Migrations.steps, settings: ["ADMIN_TOKEN={admin_token}"], scene)
}

fn with_token(name: Str, token: Str) -> TestClient {
  as_user(name).with_header("authorization", "Bearer {token}")
}

pub fn admin() -> TestClient { with_token("admin", admin_token) }

pub fn new_account(name: Str, role: Str) -> TestClient {
  body = json.object().put("name", name).put("role", role).finish()
  id = admin().post("/accounts", body).int_at("id")
  with_token(name, admin().post("/accounts/{id}/token", "").text_at("token"))
}

pub fn new_track(client: TestClient, name: Str, to_m: Int = 20_000, speed: Int = 160) -> Reply {
  body = json.object().put("name", name).put("from_m", 0).put("to_m", to_m).put("line_speed", speed)
  client.post("/tracks", body.finish())
}
