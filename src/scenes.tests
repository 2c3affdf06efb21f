// Helpers for the tests that run the real server beside an empty database, on a simulated network
// and clock. The clock starts just after 2027-03-01T09:00Z.
import json
import sql
import server/db { Schema }
import server/scenarios { Reply, TestClient, as_user, move_clock }
import server/test_db
import ./database
import ./main
import ./warnings { Warning }

const admin_token: Str = "the admin's token for tests"

pub fn with_server(scene: fn()) {
  test_db.run(main.main, database.Migrations.steps, settings: ["ADMIN_TOKEN={admin_token}"], scene)
}

// Has the usual braking table, and track 1, from 0 to 20,000 m at 160 km/h. The scene gets a
// controller and an engineer.
pub fn with_railway(scene: fn(TestClient, TestClient)) {
  with_server(() => {
    (controller, engineer) = (new_account("cal", "controller"), new_account("eve", "engineer"))
    expect put_table(controller).status() == 200
    expect new_track(controller, "Main").status() == 201
    scene(controller, engineer)
  })
}

// Like `with_railway`, but it's noon, and the table has a row from 60 to 20.
pub fn with_railway_at_noon(scene: fn(TestClient, TestClient)) {
  with_railway((controller, engineer) => {
    move_clock(3h)
    rows = [(160, 100, 1000), (160, 60, 1700), (160, 20, 1800), (160, 0, 2000), (60, 20, 500)]
    expect put_table(controller, rows).status() == 200
    scene(controller, engineer)
  })
}

// Runs a statement on the scene's database, as another program might.
pub fn execute(statement: Sql) {
  with db.Pool = db.new_pool(), db.Db = test_db.of_scene() {
    db.transaction(tx => tx.execute(db.unchecked(statement)))
  }
}

pub fn with_token(name: Str, token: Str) -> TestClient {
  as_user(name).with_header("authorization", "Bearer {token}")
}

pub fn admin() -> TestClient { with_token("admin", admin_token) }

pub fn new_account(name: Str, role: Str, by: TestClient = admin()) -> TestClient {
  body = json.object().put("name", name).put("role", role).finish()
  id = by.post("/accounts", body).int_at("id")
  with_token(name, by.post("/accounts/{id}/token", "").text_at("token"))
}

const usual_table: List<(Int, Int, Int)> = [
  (160, 100, 1200),
  (160, 60, 1700),
  (160, 0, 2000),
  (100, 60, 500),
  (100, 0, 800),
  (60, 0, 300),
]

pub fn put_table(client: TestClient, rows: [(Int, Int, Int)] = usual_table) -> Reply {
  written = rows.map(((from, to, distance)) => {
    json.object().put("from_speed", from).put("to_speed", to).put("distance_m", distance).finish()
  })

  client.put("/braking-table", "\{\"rows\":[{written.join(",")}]}")
}

pub fn new_track(client: TestClient, name: Str, to_m: Int = 20_000, speed: Int = 160) -> Reply {
  body = json.object().put("name", name).put("from_m", 0).put("to_m", to_m).put("line_speed", speed)
  client.post("/tracks", body.finish())
}

pub data Terms is json.Json {
  direction: Text = "increasing",
  from_m: Int = 5000,
  to_m: Int = 6000,
  speed: Int = 60,
  starts_at: Text = "2027-03-01T00:00:00Z",
  ends_at: Text? = none,
  job: Text = "Renew cables",
}

pub fn send_proposal(client: TestClient, terms: Terms = Terms {}, track: Int = 1) -> Reply {
  client.post("/tracks/{track}/restrictions", json.encode(terms))
}

// Proposes a restriction on track 1, approves it and returns its id.
pub fn impose(controller: TestClient, engineer: TestClient, terms: Terms = Terms {}) -> Int {
  id = send_proposal(engineer, terms).int_at("id")
  expect controller.post("/restrictions/{id}/approve", "").status() == 200
  id
}

pub data Times is json.Json { starts_at: Text, ends_at: Text? = none }

pub fn send_repeat(client: TestClient, id: Int, shifts: List<Times>) -> Reply {
  client.post("/restrictions/{id}/repeat", json.object().put("shifts", shifts).finish())
}

// Returns the warnings in a field of a reply, each as "sign's post>drop's post:speed".
pub fn warnings_in(reply: Reply, field: Str) -> Text {
  json.decode<List<Warning>>(reply.json_at(field))
    .map(sign => "{sign.at_m}>{sign.drop_m}:{sign.speed}")
    .join(" ")
}
