import server/scenarios { anonymous }
import ./scenes { execute, new_account, new_track, admin, put_table, with_server }

with scenarios

test "only an admin hands out tokens, and a new token ends the last one" {
  with_server(() => {
    cal = new_account("cal", "controller")
    _ = put_table(cal)
    expect new_track(cal, "Main").status() == 201 and new_track(anonymous(), "Loop").status() == 401
    expect cal.post("/accounts/2/token", "").status() == 403
    expect admin().post("/accounts/2/token", "").status() == 201
    expect new_track(cal, "Loop").status() == 401
  })
}

test "the first admin can't be given a token, since that wouldn't end ADMIN_TOKEN" {
  with_server(() => {
    expect admin().post("/accounts/1/token", "").status() == 409
    expect admin().get("/tracks").status() == 200
  })
}

test "the database refuses to change an account's role" {
  with_server(() => {
    _ = new_account("eve", "engineer")
    expect execute("update account set role = 'controller' where id = 2") fails _
    execute("update account set name = 'Eve' where id = 2")
  })
}
