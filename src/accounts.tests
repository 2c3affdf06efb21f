import server/db { Schema }
import server/scenarios { TestClient, anonymous, start }
import server/test_db
import ./database
import ./main
import ./scenes { execute, new_account, new_track, admin, put_table, with_server, with_token }

with scenarios

test "only an admin hands out tokens, and a new token ends the last one" {
  with_server(() => {
    cal = new_account("cal", "controller")
    _ = put_table(cal)
    expect new_track(cal, "Main").status() == 201 and new_track(anonymous(), "Loop").status() == 401
    expect cal.post("/accounts/2/token", "").status() == 403
    expect admin().post("/accounts/2/token", "").status() == 201
    expect new_track(cal, "Loop").status() == 401
  })
}

test "asking for a token twice with one key gives two, and only the second works" {
  with_server(() => {
    _ = new_account("cy", "crew")
    retrying = admin().with_header("idempotency-key", "k")
    tokens = List.filled_by(2, _ => retrying.post("/accounts/2/token", "").text_at("token"))
    expect tokens.map(token => with_token("cy", token).get("/tracks").status()) == [401, 200]
  })
}

test "only an admin lists the accounts, in pages and with nothing of their tokens" {
  with_server(() => {
    others = [new_account("Cal", "controller"), new_account("Eve", "engineer")]
    first = admin().get("/accounts?limit=2")
    expect first.json_at("items")
      == `[{"id":1,"name":"admin","role":"admin"},{"id":2,"name":"Cal","role":"controller"}]`
    expect admin().get("/accounts?limit=2&after={first.text_at("next")}").body
      == `{"items":[{"id":3,"name":"Eve","role":"engineer"}]}`

    for other in others[..] + [new_account("Cy", "crew")] {
      expect other.get("/accounts").status() == 403
    }

    expect anonymous().get("/accounts").status() == 401
    expect new_account("Ada", "admin").get("/accounts").int_at("items.size") == 5
  })
}

test "the first admin can't be given a token, since that wouldn't end ADMIN_TOKEN" {
  with_server(() => {
    expect admin().post("/accounts/1/token", "").status() == 409
    expect admin().get("/tracks").status() == 200
  })
}

test "an upgrade ends a token that was stored for the first admin, and no other" {
  test_db.run(
    main.main,
    database.Migrations.steps[..19],  // Those before end_first_admins_token.
    settings: ["ADMIN_TOKEN=a token that nobody uses"],
    inserts: [
      "insert into account (name, role) values ('Ada', 'admin')",
      "update account set token_hash = sha256(('token ' || id)::bytea)",
    ],
    () => {
      expect with_token("first", "token 1").get("/tracks").status() == 401
      expect with_token("ada", "token 2").get("/tracks").status() == 200
    },
  )
}

type Small = Int where 0 <= it <= 8
type Step = add(Role) | new_token(account: Small) | new_setting
type Steps = List<Step> where it.size <= 8

test "only the newest of an account's tokens works, however each was made" (steps: Steps) {
  set_time_limit(120s)
  with_server(() => {
    // Every token that each account has had, oldest first. Account 1 is at the front.
    var held: List<List<TestClient>> = [[admin()]]
    for turn, step in steps {
      first_admin = copy held[0][held[0].size - 1]
      match step {
        :add(role) => held.push([new_account("user {turn}", role.name, by: first_admin)])
        :new_token(account) => {
          at = account % held.size
          reply = first_admin.post("/accounts/{at + 1}/token", "")
          if at == 0 and reply.status() == 409 { continue }
          held[at].push(with_token("user {turn}", reply.text_at("token")))
        }
        :new_setting => {
          token = "the admin's token from turn {turn}"
          start(["ADMIN_TOKEN={token}"])
          held[0].push(with_token("user {turn}", token))
        }
      }

      for clients in held {
        for age, client in clients.reversed() {
          expect client.get("/tracks").status() == if age == 0 { 200 } else { 401 }
        }
      }
    }
  })
}

test "the database refuses to change an account's role" {
  with_server(() => {
    _ = new_account("eve", "engineer")
    expect execute("update account set role = 'controller' where id = 2") fails _
    execute("update account set name = 'Eve' where id = 2")
  })
}
