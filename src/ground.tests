import tasks
import server/scenarios { TestClient, day, move_clock, start }
import ./scenes {
  Terms, at, decide, holds_in, impose, issue_night, new_track, send_proposal, shift, unwarned_at,
  unwarned_on_approving, warnings_in, with_railway_at_noon, with_railway_on_the_7th, work_in,
}

with scenarios

test "a shift that's approved after its day's morning is unwarned throughout" {
  with_railway_at_noon((cal, eve) => {
    terms = Terms { starts_at: "2027-03-01T22:00:00Z", ends_at: "2027-03-02T05:00:00Z" }
    expect unwarned_on_approving(cal, eve, terms) == "3300>5000:60"
    expect unwarned_at(eve, "2027-03-01T23:00:00Z") == "3300>5000:60"
    expect unwarned_at(eve, "2027-03-01T21:00:00Z") == ""
    expect unwarned_at(eve, "2027-03-02T05:00:00Z") == ""
  })
}

test "a morning that's still to come goes by its preview, until it has a list" {
  with_railway_at_noon((cal, eve) => {
    (morning, next_morning) = ("2027-03-02T06:00:00Z", "2027-03-03T06:00:00Z")
    _ = impose(cal, eve, Terms { starts_at: morning })
    expect unwarned_at(eve, morning) == ""
    _ = issue_night(cal)
    _ = impose(cal, eve, Terms { starts_at: morning, from_m: 9000, to_m: 9500 })
    expect unwarned_at(eve, morning) == "7300>9000:60" and unwarned_at(eve, next_morning) == ""
    _ = issue_night(cal)
    expect unwarned_at(eve, morning) == ""
  })
}

test "a morning that has come goes by its own track's last list up to then, however old" {
  with_railway_at_noon((cal, eve) => {
    _ = new_track(cal, "Loop")
    _ = impose(cal, eve)
    _ = issue_night(cal, track: 2)
    move_clock(day)
    expect unwarned_at(eve) == "3300>5000:60"
    _ = issue_night(cal, "2027-03-02")
    _ = issue_night(cal, "2027-03-02", track: 2)
    _ = impose(cal, eve, Terms { from_m: 9000, to_m: 9500 })
    move_clock(day * 3)
    expect unwarned_at(eve) == "7300>9000:60"
    expect unwarned_at(eve, "2027-03-03T05:59:59.999Z") == "3300>5000:60 7300>9000:60"
  })
}

test "the ground changes at the morning that the settings give, up to the first and last times" {
  with_railway_at_noon((cal, eve) => {
    _ = impose(cal, eve)
    (zone, just_before, morning) = each(
      ("Pacific/Kiritimati", "2027-03-01T15:59:59.999Z", "2027-03-01T16:00:00Z"),
      ("Pacific/Pago_Pago", "2027-03-01T16:59:59.999Z", "2027-03-01T17:00:00Z"),
    )

    start(["TIME_ZONE={zone}"])
    expect unwarned_at(eve, just_before) == "3300>5000:60" and unwarned_at(eve, morning) == ""
    expect unwarned_at(eve, "0001-01-01T00:00:00Z") == ""
    expect unwarned_at(eve, "9999-12-31T23:59:59.999Z") == ""
  })
}

test "a morning that has a list doesn't go by its preview when an earlier night is issued after it" {
  with_railway_at_noon((cal, eve) => {
    start(["MORNING=11:30"])
    _ = issue_night(cal)
    start(["MORNING=12:30"])
    terms = Terms { starts_at: "2027-03-03T02:00:00Z", ends_at: "2027-03-03T04:00:00Z" }
    expect unwarned_on_approving(cal, eve, terms) == "3300>5000:60"
    _ = issue_night(cal, "2027-02-28")
    expect unwarned_at(eve, terms.starts_at) == "3300>5000:60"
    expect unwarned_on_approving(cal, eve, Terms { ..terms, from_m: 9000, to_m: 9500 })
      == "3300>5000:60 7300>9000:60"
  })
}

test "an approval from tomorrow's morning is only unwarned if tonight's list came before it" {
  is_issued = each(false, true)
  with_railway_at_noon((cal, eve) => {
    morning = "2027-03-02T06:00:00Z"
    if is_issued { _ = issue_night(cal) }
    expect unwarned_on_approving(cal, eve, Terms { starts_at: morning })
      == if is_issued { "3300>5000:60" } else { "" }
    _ = issue_night(cal)
    expect unwarned_at(eve, morning) == ""
  })
}

test "lifting an outer restriction leaves an inner one unwarned until the morning" {
  with_railway_at_noon((cal, eve) => {
    outer = impose(cal, eve, Terms { from_m: 3000, to_m: 7000 })
    _ = impose(cal, eve, Terms { to_m: 5500, speed: 20 })
    _ = issue_night(cal)
    move_clock(day)
    expect warnings_in(eve.get("/tracks/1/lists/1"), "plan.signs") == "1300>3000:60 4500>5000:20"
    expect warnings_in(cal.post("/restrictions/{outer}/lift", ""), "unwarned") == "3200>5000:20"
    _ = issue_night(cal, "2027-03-02")
    expect unwarned_at(eve, "2027-03-03T05:59:59Z") == "3200>5000:20"
    expect unwarned_at(eve, "2027-03-03T06:00:00Z") == ""
  })
}

test "canceling an outer shift leaves an inner one unwarned until the night is issued again" {
  with_railway_on_the_7th((cal, eve) => {
    (from, until) = (at(8, "08:00"), at(8, "16:00"))
    outer = impose(cal, eve, shift(3000, 7000, 60, from, until))
    inner = impose(cal, eve, shift(5000, 5500, 20, from, until))
    expect send_proposal(eve, shift(9000, 9500, 60, from, until)).status() == 201
    _ = issue_night(cal, "2027-03-07")
    expect warnings_in(decide(cal, outer, "lift"), "unwarned") == ""
    expect unwarned_at(eve, at(8, "09:00")) == "3200>5000:20"

    second = issue_night(cal, "2027-03-07")
    expect work_in(second) == "4500>5000:20 to 3200>5000:20, -1300>3000:60"
    expect holds_in(second).is_empty() and unwarned_at(eve, at(8, "09:00")) == ""

    // Neither the canceled shift nor the proposal starts or ends.
    for field in ["starting_that_day", "ending_that_day"] {
      expect second.json_at("plan.{field}") == "[{inner}]"
    }
  })
}

test "a lifted restriction's slower and earlier sign serves the one that's left" {
  with_railway_at_noon((cal, eve) => {
    _ = impose(cal, eve)
    slower = impose(cal, eve, Terms { to_m: 5500, speed: 20 })
    _ = issue_night(cal)
    move_clock(day)
    expect warnings_in(eve.get("/tracks/1/lists/1"), "plan.signs") == "3200>5000:20"
    expect warnings_in(cal.post("/restrictions/{slower}/lift", ""), "unwarned") == ""
    expect warnings_in(eve.get("/tracks/1/signs"), "signs") == "3300>5000:60"
  })
}

test "a repeated approval names what the first did, though a list has come since" {
  with_railway_at_noon((cal, eve) => {
    _ = issue_night(cal)
    _ = send_proposal(eve, Terms { starts_at: "2027-03-02T06:00:00Z" })
    retrying = cal.with_header("idempotency-key", "k")
    first = retrying.post("/restrictions/1/approve", "")
    _ = issue_night(cal)
    expect warnings_in(first, "unwarned") == "3300>5000:60"
    expect retrying.post("/restrictions/1/approve", "").body == first.body
  })
}

test "when an approval races tonight's list, the list has the sign or the approval says it hasn't" {
  with_railway_at_noon((cal, eve) => {
    _ = send_proposal(eve, Terms { starts_at: "2027-03-02T06:00:00Z" })
    (approval, list) = simulate(
      only: [],
      () => tasks.all(() => cal.post("/restrictions/1/approve", ""), () => issue_night(cal)),
    )
    expect [warnings_in(approval, "unwarned"), warnings_in(list, "plan.signs")].sorted()
      == ["", "3300>5000:60"]
  })
}

test "when two outer twins are lifted at once, the later answer names the inner one's warning" {
  with_railway_at_noon((cal, eve) => {
    twins = List.filled_by(2, _ => impose(cal, eve, Terms { from_m: 3000, to_m: 7000 }))
    _ = impose(cal, eve, Terms { to_m: 5500, speed: 20 })
    _ = issue_night(cal)
    move_clock(day)
    replies = simulate(
      only: [],
      () => tasks.map_index(2, at => cal.post("/restrictions/{twins[at]}/lift", "")),
    )
    expect replies.map(reply => warnings_in(reply, "unwarned")).sorted() == ["", "3200>5000:20"]
  })
}
