// Helpers for the tests that run the real server beside an empty database, on a simulated network
// and clock. The clock starts just after 2027-03-01T09:00Z.
import json
import sql
import server/db { Schema }
import server/scenarios { Reply, TestClient, as_user, checkpoint, day, move_clock }
import server/test_db
import ./changes { Changes }
import ./database
import ./holds { Hold }
import ./main
import ./signs { Warning }

// ## Scenes

const admin_token: Str = "the admin's token for tests"

pub fn with_server(scene: fn()) {
  test_db.run(main.main, database.Migrations.steps, settings: ["ADMIN_TOKEN={admin_token}"], scene)
}

// Has the usual braking table, and track 1, from 0 to 20,000 m at 160 km/h. The scene gets a
// controller and an engineer.
pub fn with_railway(scene: fn(TestClient, TestClient)) {
  with_server(() => {
    (controller, engineer) = (new_account("cal", "controller"), new_account("eve", "engineer"))
    expect put_table(controller).status() == 200
    expect new_track(controller, "Main").status() == 201
    scene(controller, engineer)
  })
}

// Like `with_railway`, but it's noon, and the table has a row from 60 to 20.
pub fn with_railway_at_noon(scene: fn(TestClient, TestClient)) {
  with_railway((controller, engineer) => {
    move_clock(3h)
    rows = [(160, 100, 1000), (160, 60, 1700), (160, 20, 1800), (160, 0, 2000), (60, 20, 500)]
    expect put_table(controller, rows).status() == 200
    scene(controller, engineer)
  })
}

// Like `with_railway_at_noon`, but on the 7th.
pub fn with_railway_on_the_7th(scene: fn(TestClient, TestClient)) {
  with_railway_at_noon((controller, engineer) => {
    move_clock(day * 6)
    scene(controller, engineer)
  })
}

// Runs a statement on the scene's database, as another program might.
pub fn execute(statement: Sql) {
  with db.Pool = db.new_pool(), db.Db = test_db.of_scene() {
    db.transaction(tx => tx.execute(db.unchecked(statement)))
  }
}

// ## Times

pub fn now() -> Moment { Moment.from_ms(checkpoint().at) }

// Returns a time in March 2027, as a reply would write it. So `at(8, "22:00")` is late on the 8th.
pub fn at(date: Int, clock: Str) -> Text { "2027-03-{date.zero_pad(2)}T{clock}:00.000Z" }

pub data Times is json.Json { starts_at: Text, ends_at: Text? = none }

pub fn hours(date: Int, from: Str, until: Str) -> Times {
  Times { starts_at: at(date, from), ends_at: at(date, until) }
}

pub fn night_shift(date: Int) -> Times {
  Times { starts_at: at(date, "22:00"), ends_at: at(date + 1, "05:00") }
}

// ## Requests

pub fn with_token(name: Str, token: Str) -> TestClient {
  as_user(name).with_header("authorization", "Bearer {token}")
}

pub fn admin() -> TestClient { with_token("admin", admin_token) }

pub fn new_account(name: Str, role: Str, by: TestClient = admin()) -> TestClient {
  body = json.object().put("name", name).put("role", role).finish()
  id = by.post("/accounts", body).int_at("id")
  with_token(name, by.post("/accounts/{id}/token", "").text_at("token"))
}

const usual_table: List<(Int, Int, Int)> = [
  (160, 100, 1200),
  (160, 60, 1700),
  (160, 0, 2000),
  (100, 60, 500),
  (100, 0, 800),
  (60, 0, 300),
]

pub fn put_table(client: TestClient, rows: [(Int, Int, Int)] = usual_table) -> Reply {
  written = rows.map(((from, to, distance)) => {
    json.object().put("from_speed", from).put("to_speed", to).put("distance_m", distance).finish()
  })

  client.put("/braking-table", "\{\"rows\":[{written.join(",")}]}")
}

pub fn new_track(client: TestClient, name: Str, to_m: Int = 20_000, speed: Int = 160) -> Reply {
  body = json.object().put("name", name).put("from_m", 0).put("to_m", to_m).put("line_speed", speed)
  client.post("/tracks", body.finish())
}

pub data Terms is json.Json {
  direction: Text = "increasing",
  from_m: Int = 5000,
  to_m: Int = 6000,
  speed: Int = 60,
  starts_at: Text = "2027-03-01T00:00:00Z",
  ends_at: Text? = none,
  job: Text = "Renew cables",
}

pub fn shift(from_m: Int, to_m: Int, speed: Int, starts_at: Text, ends_at: Text? = none) -> Terms {
  Terms { from_m, to_m, speed, starts_at, ends_at }
}

pub fn send_proposal(client: TestClient, terms: Terms = Terms {}, track: Int = 1) -> Reply {
  client.post("/tracks/{track}/restrictions", json.encode(terms))
}

pub fn decide(client: TestClient, id: Int, verb: Str) -> Reply {
  reply = client.post("/restrictions/{id}/{verb}", "")
  expect reply.status() == 200
  reply
}

// Proposes a restriction on track 1, approves it and returns its id.
pub fn impose(controller: TestClient, engineer: TestClient, terms: Terms = Terms {}) -> Int {
  id = send_proposal(engineer, terms).int_at("id")
  _ = decide(controller, id, "approve")
  id
}

pub fn send_repeat(client: TestClient, id: Int, shifts: List<Times>) -> Reply {
  client.post("/restrictions/{id}/repeat", json.object().put("shifts", shifts).finish())
}

pub fn send_issue(client: TestClient, night: Str = "2027-03-01", track: Int = 1) -> Reply {
  client.post("/tracks/{track}/nights/{night}/issue", "")
}

// Like `send_issue`, but it has to succeed.
pub fn issue_night(controller: TestClient, night: Str = "2027-03-01", track: Int = 1) -> Reply {
  reply = send_issue(controller, night, track)
  expect reply.status() == 201
  reply
}

pub fn preview_night(client: TestClient, night: Str, track: Int = 1) -> Reply {
  client.get("/tracks/{track}/nights/{night}")
}

// With no time, it asks about now.
pub fn get_signs(client: TestClient, when: Str = "") -> Reply {
  client.get("/tracks/1/signs?at={when}")
}

// Stores a list for the night of the 1st, as another build might.
pub fn store_plan(track: Int, number: Int, plan: Str, by: Int = 2) {
  execute(
    "insert into sign_list values ({track}, {number}, '2027-03-01', {by}, now(), {plan}::text::jsonb)"
  )
}

// Stores a list with only the parts that the database's rules read.
pub fn store_list(track: Int, number: Int, changes: Changes, signs: List<Warning>, by: Int = 2) {
  store_plan(track, number, json.object().put("changes", changes).put("signs", signs).finish(), by)
}

// ## Replies as text

pub fn refusal(reply: Reply) -> Text { "{reply.status()} {reply.text_at("code")}" }

// Every test writes a sign in this form, as in "3300>5000:60".
pub fn sign_text(sign: Warning) -> Text { "{sign.at_m}>{sign.drop_m}:{sign.speed}" }

pub fn warnings_in(reply: Reply, field: Str) -> Text {
  json.decode<List<Warning>>(reply.json_at(field)).map(sign_text).join(" ")
}

// Returns a plan's work, as "+sign" to install, "old to new" to change and "-sign" to remove.
pub fn work_in(reply: Reply) -> Text {
  work = json.decode<Changes>(reply.json_at("plan.changes"))
  installs = work.install.map(sign => "+{sign_text(sign)}")
  changed = work.change.map(one => "{sign_text(one.from)} to {sign_text(one.to)}")
  (installs + changed + work.remove.map(sign => "-{sign_text(sign)}")).join(", ")
}

// Returns each of a plan's holds, as "sign until time".
pub fn holds_in(reply: Reply) -> List<Text> {
  json.decode<List<Hold>>(reply.json_at("plan.holds"))
    .map(hold => "{sign_text(hold.sign)} until {hold.until}")
}

// ## What's unwarned

pub fn unwarned_at(client: TestClient, when: Str = "") -> Text {
  warnings_in(get_signs(client, when), "unwarned")
}

pub fn unwarned_on_approving(controller: TestClient, engineer: TestClient, terms: Terms) -> Text {
  id = send_proposal(engineer, terms).int_at("id")
  warnings_in(decide(controller, id, "approve"), "unwarned")
}

// Repeats restriction 1, and returns what each copy names.
pub fn unwarned_on_repeating(controller: TestClient, shifts: List<Times>) -> List<Text> {
  reply = send_repeat(controller, 1, shifts)
  List.filled_by(shifts.size, n => warnings_in(reply, "restrictions.{n}.unwarned"))
}
