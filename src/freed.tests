import tasks
import server/scenarios { TestClient, day, move_clock, start }
import ./scenes {
  Terms, Times, at, holds_in, hours, impose, issue_night, night_shift, send_proposal, store_list,
  unwarned_at, unwarned_on_approving, unwarned_on_repeating, warnings_in, with_railway_at_noon,
  with_railway_on_the_7th, work_in,
}

with scenarios

// It's noon on the 8th. Restriction 1 runs from 08:00 until 16:00, and last night's list signed it.
fn with_day_job(scene: fn(TestClient, TestClient)) {
  with_railway_on_the_7th((cal, eve) => {
    _ = impose(cal, eve, Terms { starts_at: at(8, "08:00"), ends_at: at(8, "16:00") })
    expect warnings_in(issue_night(cal, "2027-03-07"), "plan.signs") == "3300>5000:60"
    move_clock(day)
    scene(cal, eve)
  })
}

test "a sign that a list has let go isn't counted on again before the morning" {
  ends = each("05:00", "07:00")
  with_day_job((cal, eve) => {
    move_clock(5h)
    first = issue_night(cal, "2027-03-08")
    expect warnings_in(first, "plan.changes.remove") == "3300>5000:60"
    expect holds_in(first) == ["3300>5000:60 until {at(8, "16:00")}"]

    move_clock(6h)
    expect unwarned_on_repeating(cal, [hours(9, "00:00", ends)]) == ["3300>5000:60"]
    expect unwarned_at(eve, at(9, "01:00")) == "3300>5000:60"

    second = issue_night(cal, "2027-03-08")
    expect unwarned_at(eve, at(9, "01:00")) == "3300>5000:60"
    expect unwarned_at(eve, at(8, "10:00")) == ""
    if ends == "05:00" {
      expect work_in(second) == ""
      expect holds_in(second) == ["3300>5000:60 until {at(9, "05:00")}"]
    } else {
      expect warnings_in(second, "plan.changes.install") == "3300>5000:60"
      expect unwarned_at(eve, at(9, "05:59")) == "3300>5000:60"
      expect unwarned_at(eve, at(9, "06:00")) == ""
    }
  })
}

test "a second list only saves a sign if it comes before the first one's hold ends" {
  (delay, unwarned) = each((30m, ""), (61m, "3300>5000:60"))
  with_day_job((cal, eve) => {
    expect holds_in(issue_night(cal, "2027-03-08")) == ["3300>5000:60 until {at(8, "16:00")}"]
    move_clock(3h)
    expect unwarned_on_repeating(cal, [hours(8, "16:00", "18:00")]) == ["3300>5000:60"]
    move_clock(delay)
    expect holds_in(issue_night(cal, "2027-03-08")) == ["3300>5000:60 until {at(8, "18:00")}"]
    expect unwarned_at(eve, at(8, "17:00")) == unwarned
  })
}

test "once a sign may have been changed, both the old one and the new have to serve" {
  is_slower = each(true, false)
  with_day_job((cal, eve) => {
    speed = if is_slower { 20 } else { 100 }
    _ = impose(cal, eve, Terms { speed, starts_at: at(9, "08:00") })
    move_clock(5h)
    list = issue_night(cal, "2027-03-08")
    expect list.int_at("plan.changes.change.0.from.at_m") == 3300
    move_clock(6h)
    unwarned = unwarned_on_repeating(cal, [hours(9, "00:00", "05:00")])
    if is_slower {
      expect warnings_in(list, "plan.signs") == "3200>5000:20"
      expect holds_in(list).is_empty() and unwarned == [""]
    } else {
      expect warnings_in(list, "plan.signs") == "4000>5000:100"
      expect holds_in(list) == ["3300>5000:60 until {at(8, "16:00")}"]
        and unwarned == ["3300>5000:60"]
    }
  })
}

test "when an overrun races the list that removes its sign, it's held or the copy says it isn't" {
  with_day_job((cal, _) => {
    (unwarned, list) = simulate(
      only: [],
      () => tasks.all(
        () => unwarned_on_repeating(cal, [hours(8, "16:00", "18:00")]),
        () => issue_night(cal, "2027-03-08"),
      ),
    )
    expect holds_in(list)
      == ["3300>5000:60 until {at(8, if unwarned == [""] { "18:00" } else { "16:00" })}"]
  })
}

test "approvals, liftings and each copy of a repeat allow for a sign that may be down" {
  with_day_job((cal, eve) => {
    _ = issue_night(cal, "2027-03-08")
    shifts: List<Times> = [night_shift(11), hours(8, "16:00", "20:00"), hours(8, "15:59", "16:00")]
    expect unwarned_on_repeating(cal, shifts) == ["", "3300>5000:60", ""]

    move_clock(5h)
    id = send_proposal(eve).int_at("id")
    for verb in ["approve", "lift"] {
      expect warnings_in(cal.post("/restrictions/{id}/{verb}", ""), "unwarned") == "3300>5000:60"
    }
  })
}

test "a drop stays freed when MORNING brings an earlier night back, even if that's issued" {
  with_railway_at_noon((cal, eve) => {
    _ = impose(cal, eve, Terms { ends_at: "2027-03-02T12:00:00Z" })
    _ = issue_night(cal)
    move_clock(day)
    _ = issue_night(cal, "2027-03-02")
    start(["MORNING=13:00"])
    expect unwarned_on_approving(cal, eve, Terms {}) == "3300>5000:60"
    _ = issue_night(cal)
    expect warnings_in(eve.get("/tracks/1/lists/3"), "plan.changes.install") == "3300>5000:60"
    expect unwarned_at(eve, "2027-03-03T12:59:59.999Z") == "3300>5000:60"
    expect unwarned_at(eve, "2027-03-03T13:00:00Z") == ""
  })
}

test "a list from before holds frees its drops as it's issued" {
  with_railway_at_noon((cal, eve) => {
    move_clock(-day)
    _ = impose(cal, eve, Terms { ends_at: "2027-03-01T16:00:00Z" })
    signs = json.decode<List<Warning>>(issue_night(cal, "2027-02-28").json_at("plan.signs"))
    move_clock(day)
    store_list(1, 2, Changes { install: [], change: [], remove: signs }, [])
    for (hour, unwarned) in [(11, ""), (13, "3300>5000:60")] {
      expect unwarned_at(eve, at(1, "{hour}:00")) == unwarned
    }
  })
}
