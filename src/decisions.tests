import tasks
import server/scenarios { move_clock }
import ./scenes {
  Terms, at, decide, execute, impose, new_account, now, refusal, send_proposal, with_railway,
  with_railway_on_the_7th,
}

with scenarios

test "only a controller approves, rejects and lifts" {
  with_railway((cal, eve) => {
    _ = send_proposal(eve)
    _ = send_proposal(eve)
    for (path, status) in [
      ("1/approve", "approved"),
      ("1/lift", "lifted"),
      ("2/reject", "rejected"),
    ] {
      expect eve.post("/restrictions/{path}", "").status() == 403
      expect cal.post("/restrictions/{path}", "").text_at("status") == status
    }

    lifted = eve.get("/restrictions/1")
    expect lifted.int_at("approved_by") == 2 and lifted.int_at("closed_by") == 2
    expect cal.post("/restrictions/3/approve", "").status() == 404
  })
}

test "an engineer withdraws only their own proposal" {
  with_railway((cal, eve) => {
    _ = send_proposal(eve)
    for other in [cal, new_account("ed", "engineer")] {
      expect other.post("/restrictions/1/withdraw", "").status() == 403
    }

    expect eve.post("/restrictions/1/withdraw", "").text_at("status") == "withdrawn"
  })
}

test "each decision is only taken from the status before it" {
  with_railway((cal, eve) => {
    decisions = [(cal, "approve"), (cal, "reject"), (eve, "withdraw"), (cal, "lift")]
    for (earlier, refused) in [
      ("", "lift"),
      ("approve", "approve reject withdraw"),
      ("reject", "approve reject withdraw lift"),
      ("withdraw", "approve reject withdraw lift"),
      ("approve lift", "approve reject withdraw lift"),
    ] {
      id = send_proposal(eve).int_at("id")
      for (client, verb) in decisions.filter(((_, name)) => earlier.contains(name)) {
        expect client.post("/restrictions/{id}/{verb}", "").status() == 200
      }

      for (client, verb) in decisions.filter(((_, name)) => refused.contains(name)) {
        expect client.post("/restrictions/{id}/{verb}", "").text_at("code") == "wrong_status"
      }
    }
  })
}

test "a restriction whose dates have passed can't be approved or lifted" {
  with_railway((cal, eve) => {
    terms = Terms { ends_at: "2027-03-01T10:00:00Z" }
    (imposed, waiting) = (impose(cal, eve, terms), send_proposal(eve, terms).int_at("id"))
    move_clock(1h)
    expect cal.post("/restrictions/{imposed}/lift", "").text_at("code") == "already_over"
    expect cal.post("/restrictions/{waiting}/approve", "").text_at("code") == "already_over"
  })
}

test "a proposal whose dates have passed can still be rejected or withdrawn" {
  with_railway_on_the_7th((cal, eve) => {
    for _ in 0..2 { _ = send_proposal(eve, Terms { ends_at: at(7, "13:00") }) }
    move_clock(2h)
    expect decide(cal, 1, "reject").text_at("status") == "rejected"
    expect decide(eve, 2, "withdraw").text_at("status") == "withdrawn"
  })
}

test "a withdrawal is refused for its status before its engineer" {
  with_railway_on_the_7th((cal, eve) => {
    _ = decide(cal, send_proposal(eve).int_at("id"), "reject")
    expect refusal(new_account("ed", "engineer").post("/restrictions/1/withdraw", ""))
      == "409 wrong_status"
  })
}

test "when an approval races a withdrawal, only one of them happens" {
  with_railway((cal, eve) => {
    _ = send_proposal(eve)
    (approval, withdrawal) = simulate(
      only: [],
      () => tasks.all(
        () => cal.post("/restrictions/1/approve", "").status(),
        () => eve.post("/restrictions/1/withdraw", "").status(),
      ),
    )
    status = cal.get("/restrictions/1").text_at("status")
    expect (approval, withdrawal) == if status == "approved" { (200, 409) } else { (409, 200) }
  })
}

test "when two controllers lift one restriction, it's lifted once and its twin is untouched" {
  with_railway((cal, eve) => {
    (id, twin) = (impose(cal, eve), impose(cal, eve))
    (controllers, before) =
      ([cal, new_account("cat", "controller")], eve.get("/restrictions/{twin}"))
    replies = simulate(
      only: [],
      () => tasks.map_index(2, at => controllers[at].post("/restrictions/{id}/lift", "")),
    )
    expect replies.map(reply => reply.status()).sorted() == [200, 409]
    lifted = eve.get("/restrictions/{id}").body.trim_suffix("}")
    unwarned = eve.get("/tracks/1/signs").json_at("unwarned")
    expect replies.any(reply => reply.body == "{lifted},\"unwarned\":{unwarned}}")
    expect eve.get("/restrictions/{twin}").body == before.body
  })
}

test "the database refuses to rewrite what was approved" {
  with_railway((cal, eve) => {
    _ = impose(cal, eve)
    before = cal.get("/restrictions/1").body
    expect execute(
      "update restriction set speed = 100, status = 'lifted', closed_by = 2, closed_at = now()"
    ) fails _
    expect execute("update restriction set status = 'proposed', approved_at = null") fails _
    expect execute("update restriction set approved_at = now() + interval '1 day'") fails _
    expect execute("delete from restriction") fails _
    expect cal.get("/restrictions/1").body == before
    execute("update restriction set status = 'lifted', closed_by = 2, closed_at = now()")
  })
}
