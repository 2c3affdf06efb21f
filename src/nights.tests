import tasks
import server/scenarios { Reply, TestClient, becomes_true, day, kill, move_clock, start }
import ./scenes {
  Terms, impose, issue_night, new_track, preview_night, put_table, send_issue, warnings_in,
  with_railway, with_railway_at_noon, with_railway_on_the_7th, work_in,
}

with scenarios

fn plan_in(reply: Reply) -> Plan { json.decode<Plan>(reply.json_at("plan")) }

test "a sign is installed, changed and removed as the restrictions come and go" {
  with_railway((cal, eve) => {
    _ = impose(cal, eve, Terms { speed: 100, ends_at: "2027-03-05T06:00:00Z" })
    _ = impose(cal, eve, Terms {
      starts_at: "2027-03-04T06:00:00Z",
      ends_at: "2027-03-05T00:00:00Z",
    })

    for date, work in ["+3800>5000:100", "", "3800>5000:100 to 3300>5000:60", "-3300>5000:60", ""] {
      expect work_in(issue_night(cal, "2027-03-0{date + 1}")) == work
      move_clock(day)
    }
  })
}

test "only a controller issues a list, and only for the night that ends next" {
  with_railway((cal, eve) => {
    expect send_issue(eve).status() == 403 and send_issue(cal, track: 2).status() == 404
    for night in ["2027-02-28", "2027-03-02", "9999-12-31"] {
      expect send_issue(cal, night).text_at("code") == "not_tonight"
    }

    move_clock(20h)
    expect send_issue(cal).text_at("plan.morning") == "2027-03-02T06:00:00.000Z"
    move_clock(1h)
    expect send_issue(cal).status() == 409
  })
}

test "a list makes up for missed nights, late decisions and a new table" {
  with_railway((cal, eve) => {
    first = impose(cal, eve)
    expect work_in(issue_night(cal)) == "+3300>5000:60"
    _ = impose(cal, eve, Terms { from_m: 9000, to_m: 9500, ends_at: "2027-03-03T00:00:00Z" })
    expect work_in(issue_night(cal)) == "+7300>9000:60"
    _ = put_table(cal, [(160, 0, 2500)])
    move_clock(day * 4)
    expect work_in(issue_night(cal, "2027-03-05")) == "3300>5000:60 to 2500>5000:60, -7300>9000:60"
    _ = cal.post("/restrictions/{first}/lift", "")
    _ = new_track(cal, "Loop")
    expect work_in(issue_night(cal, "2027-03-05", track: 2)) == ""
    expect work_in(issue_night(cal, "2027-03-05")) == "-2500>5000:60"
  })
}

test "a list flags crowding, and names the restrictions that start or end during the day" {
  with_railway((cal, eve) => {
    (morning, next_morning) = ("2027-03-02T06:00:00Z", "2027-03-03T06:00:00Z")
    whole = impose(cal, eve, Terms { starts_at: morning, ends_at: next_morning })
    _ = impose(cal, eve, Terms { starts_at: next_morning })
    _ = impose(cal, eve, Terms { ends_at: morning })
    brief =
      impose(cal, eve, Terms { starts_at: "2027-03-02T10:00:00Z", ends_at: "2027-03-02T15:00:00Z" })
    _ = impose(cal, eve, Terms { from_m: 5400, speed: 40 })
    list = issue_night(cal)
    plan = plan_in(list)
    expect plan.starting_that_day == [whole, brief] and plan.ending_that_day == [whole, brief]
    expect work_in(list) == "+3300>5000:60, +5100>5400:40" and plan.flags.crowded.is_empty()
    _ = impose(cal, eve, Terms { from_m: 5500, speed: 20 })
    expect warnings_in(issue_night(cal), "plan.flags.crowded") == "5100>5400:40 5200>5500:20"
  })
}

test "a start at the morning is in the day that it opens, and an end in the day that it closes" {
  with_railway_at_noon((cal, eve) => {
    early = Terms { starts_at: "2027-03-02T06:00:00Z", ends_at: "2027-03-02T14:00:00Z" }
    late = Terms { starts_at: "2027-03-02T22:00:00Z", ends_at: "2027-03-03T06:00:00Z" }
    both: List<Int> = [
      impose(cal, eve, early),
      impose(cal, eve, Terms { ..late, from_m: 9000, to_m: 9500 }),
    ]
    plan = plan_in(send_issue(cal))
    expect (plan.starting_that_day, plan.ending_that_day) == (both, both)
    for date in [2, 3] {
      later = plan_in(preview_night(eve, "2027-03-0{date}"))
      expect later.starting_that_day.is_empty() and later.ending_that_day.is_empty()
    }
  })
}

test "warnings out of order are flagged in the signs, the preview and the list" {
  with_railway_at_noon((cal, eve) => {
    for terms in [
      Terms { speed: 100 },
      Terms { from_m: 5100, to_m: 5500, speed: 20 },
      Terms { direction: "decreasing", from_m: 14_000, to_m: 15_000, speed: 100 },
      Terms { direction: "decreasing", from_m: 14_500, to_m: 14_900, speed: 20 },
    ] {
      _ = impose(cal, eve, terms)
    }

    all = "4000>5000:100 3300>5100:20 16700>14900:20 16000>15000:100"
    for (reply, part) in [
      (eve.get("/tracks/1/signs"), ""),
      (preview_night(eve, "2027-03-01"), "plan."),
      (send_issue(cal), "plan."),
      (eve.get("/tracks/1/lists/1"), "plan."),
    ] {
      expect warnings_in(reply, "{part}signs") == all
      expect warnings_in(reply, "{part}flags.out_of_order") == all
      expect warnings_in(reply, "{part}flags.crowded") == ""
    }
  })
}

test "two warnings at one post are crowded, and not out of order" {
  with_railway_at_noon((cal, eve) => {
    _ = impose(cal, eve, Terms { speed: 100 })
    _ = impose(cal, eve, Terms { from_m: 5800, to_m: 5900, speed: 20 })
    reply = eve.get("/tracks/1/signs")
    expect warnings_in(reply, "flags.crowded") == "4000>5000:100 4000>5800:20"
    expect warnings_in(reply, "flags.out_of_order") == ""
  })
}

test "the morning is set by the server's settings" {
  with_railway((cal, _) => {
    kill()
    start(["TIME_ZONE=Asia/Tokyo", "MORNING=04:30"])
    expect send_issue(cal).text_at("plan.morning") == "2027-03-01T19:30:00.000Z"
  })
}

test "a list that's sent twice with one key is issued once" {
  with_railway_on_the_7th((cal, eve) => {
    retrying = cal.with_header("idempotency-key", "k")
    first = issue_night(retrying, "2027-03-07")
    expect issue_night(retrying, "2027-03-07").body == first.body
    expect eve.get("/tracks/1/lists").int_at("items.size") == 1
  })
}

test "when two lists are issued at once, the second starts from the first" {
  with_railway((cal, eve) => {
    _ = impose(cal, eve)
    replies = simulate(only: [], () => tasks.map_index(2, _ => send_issue(cal)))
    lists = replies.map(reply => (reply.int_at("number"), work_in(reply)))
    expect lists.sorted() == [(1, "+3300>5000:60"), (2, "")]
  })
}

test "a preview shows a night's work without issuing it" {
  with_railway((cal, eve) => {
    _ = impose(cal, eve, Terms { ends_at: "2027-03-04T00:00:00Z" })
    for date, work in ["+3300>5000:60", "", "-3300>5000:60", ""] {
      expect work_in(preview_night(eve, "2027-03-0{date + 1}")) == work
    }

    expect plan_in(preview_night(eve, "2027-03-01")) == plan_in(send_issue(cal))
    expect work_in(preview_night(eve, "2027-03-01")) == ""
    expect preview_night(eve, "2027-02-28").text_at("code") == "night_over"
    expect preview_night(eve, "9999-12-29").status() == 200
    expect preview_night(eve, "9999-12-30").status() == 400
  })
}

test "whatever fails while a list is issued, the lists hold each change once" {
  set_time_limit(5m)
  with_railway((cal, eve) => {
    _ = impose(cal, eve)
    _ = simulate(() => send_issue(cal))
    expect becomes_true(1m, () => send_issue(cal).end is :status(201))
    last = eve.get("/tracks/1/lists").int_at("items.0.number")
    for number in 1..=last {
      expect work_in(eve.get("/tracks/1/lists/{number}"))
        == if number == 1 { "+3300>5000:60" } else { "" }
    }
  })
}
