import tasks
import time
import server/scenarios { Reply, TestClient, becomes_true, checkpoint, day, move_clock }
import ./scenes {
  Terms, Times, admin, at, decide, execute, holds_in, hours, impose, new_account, new_track,
  night_shift, now, preview_night, refusal, send_proposal, send_repeat, unwarned_on_repeating,
  warnings_in, with_railway_on_the_7th,
}

with scenarios

// It's noon on the 7th, and the engineer has proposed restriction 1, for the shift of the 8th.
fn with_original(scene: fn(TestClient, TestClient)) {
  with_railway_on_the_7th((cal, eve) => {
    cables = Terms { starts_at: at(8, "22:00"), ends_at: at(9, "05:00"), job: "Cables" }
    expect send_proposal(eve, cables).int_at("id") == 1
    scene(cal, eve)
  })
}

fn copies_in(reply: Reply) -> List<Restriction> {
  expect reply.status() == 201
  json.decode<List<Restriction>>(reply.json_at("restrictions"))
}

fn stored(client: TestClient, id: Int) -> Restriction {
  json.decode<Restriction>(client.get("/restrictions/{id}").body)
}

fn listed(client: TestClient) -> List<Restriction> {
  json.decode<List<Restriction>>(
    client.get("/tracks/1/restrictions?direction=increasing").json_at("items")
  )
}

fn speeds_at(client: TestClient, when: Str) -> List<Int> {
  reply = client.get("/tracks/1/profile?direction=increasing&at={when}")
  List.filled_by(reply.int_at("stretches.size"), n => reply.int_at("stretches.{n}.speed"))
}

// Adds proposals for the other direction, which `listed` leaves out.
fn take_places(count: Int) {
  execute("""
    insert into restriction (track_id, direction, from_m, to_m, speed, starts_at, job, proposed_by)
    select 1, 'decreasing', n, n + 1, 40, now(), 'Job', 3 from generate_series(1, {count}) n
    """)
}

test "an engineer repeats a proposal, and each copy is approved by itself" {
  with_original((cal, eve) => {
    original = stored(eve, 1)
    reply = send_repeat(eve, 1, [night_shift(10), night_shift(9)])
    expect copies_in(reply).map(one => "{one.id} {one.status} {one.job} {one.starts_at}")
      == ["2 proposed Cables {at(10, "22:00")}", "3 proposed Cables {at(9, "22:00")}"]
    expect not reply.contains("unwarned") and listed(eve) == [original] + copies_in(reply)

    signs = "/tracks/1/signs?at={at(9, "23:00")}"
    expect warnings_in(eve.get(signs), "signs") == ""
    _ = decide(cal, 3, "approve")
    expect warnings_in(eve.get(signs), "signs") == "3300>5000:60"
    expect stored(eve, 1) == original and stored(eve, 2) == copies_in(reply)[0]
  })
}

test "a controller's copy of a proposal has its terms, and is still its engineer's" {
  with_original((cal, eve) => {
    _ = new_track(cal, "Loop")
    terms = Terms { direction: "decreasing", from_m: 7, to_m: 90, speed: 35, job: "Points" }
    original = stored(eve, send_proposal(eve, terms, track: 2).int_at("id"))
    (starts_at, ends_at) =
      (time.parse(at(9, "22:00")) else panic("it's a time"), time.parse(at(10, "05:00")))
    copies = copies_in(send_repeat(cal, 2, List.filled(31, night_shift(9))))
    expect copies.map(one => one.id.value) == List.filled_by(31, n => n + 3)
    expect copies.all(one => one == Restriction { ..original, id: one.id, starts_at, ends_at })
    _ = decide(eve, 3, "withdraw")
    expect stored(eve, 2) == original
  })
}

test "a controller's copies of an approved restriction are approved, and outlast it" {
  with_original((cal, eve) => {
    _ = decide(cal, 1, "approve")
    (cat, original) = (new_account("cat", "controller"), stored(eve, 1))
    move_clock(1h)
    sent = now()
    reply = send_repeat(cat, 1, [night_shift(9), night_shift(10)])
    for n, one in copies_in(reply) {
      expect one.status == :approved and one.approved_by == 4 and one.proposed_by == 3
      expect one.approved_at is some(approval) and sent <= approval <= now()
      expect reply.json_at("restrictions.{n}.unwarned") == "[]"
    }

    expect listed(eve) == [original] + copies_in(reply)
    for night in ["08", "09"] {
      expect preview_night(eve, "2027-03-{night}").json_at("plan.changes")
        == `{"install":[],"change":[],"remove":[]}`
    }

    last = preview_night(eve, "2027-03-10")
    expect warnings_in(last, "plan.changes.remove") == "3300>5000:60"
    expect holds_in(last) == ["3300>5000:60 until {at(11, "05:00")}"]
    _ = decide(cal, 1, "lift")
    expect listed(eve)[1..] == copies_in(reply)
  })
}

test "an engineer's copy of an approved restriction waits for a controller" {
  with_original((cal, eve) => {
    _ = decide(cal, 1, "approve")
    reply = send_repeat(eve, 1, [night_shift(9)])
    expect copies_in(reply).map(one => one.status) == [:proposed]
    expect not reply.contains("approved") and not reply.contains("unwarned")
    expect speeds_at(eve, at(9, "23:00")) == [160]
    _ = decide(cal, 2, "approve")
    expect speeds_at(eve, at(9, "23:00")) == [160, 60, 160]
  })
}

test "a copy that has already started is only in force from the repeat" {
  with_original((cal, eve) => {
    _ = decide(cal, 1, "approve")
    reply = send_repeat(cal, 1, [hours(7, "08:00", "16:00")])
    expect warnings_in(reply, "restrictions.0.unwarned") == "3300>5000:60"
    expect speeds_at(eve, at(7, "11:00")) == [160]
    expect speeds_at(eve, at(7, "13:00")) == [160, 60, 160]
  })
}

test "each copy names what's unwarned when it comes into force" {
  with_original((cal, eve) => {
    _ = decide(cal, 1, "approve")
    _ = impose(cal, eve, Terms { from_m: 9000, to_m: 9500, starts_at: at(7, "15:00") })
    shifts: List<Times> = [hours(7, "15:00", "16:00"), night_shift(9), hours(7, "14:00", "16:00")]
    expect unwarned_on_repeating(cal, shifts) == ["3300>5000:60 7300>9000:60", "", "3300>5000:60"]
  })
}

test "a restriction that's over can be repeated, and a copy with no end lasts until it's lifted" {
  with_original((cal, eve) => {
    _ = decide(cal, 1, "approve")
    original = stored(eve, 1)
    move_clock(day * 3)
    copies = copies_in(send_repeat(cal, 1, [Times { starts_at: at(11, "22:00") }]))
    expect copies.map(one => one.status) == [:approved] and copies[0].ends_at is none
    expect speeds_at(eve, "9999-01-01T00:00:00Z") == [160, 60, 160]
    _ = decide(cal, 2, "lift")
    expect speeds_at(eve, "9999-01-01T00:00:00Z") == [160] and stored(eve, 1) == original
  })
}

test "a repeat that's refused adds nothing, and its first bad shift says why" {
  with_original((_, eve) => {
    (over, empty) = (hours(7, "08:00", "10:00"), hours(9, "08:00", "08:00"))
    expect refusal(send_repeat(eve, 1, [night_shift(9), over])) == "400 already_over"
    expect refusal(send_repeat(eve, 1, [over, empty])) == "400 already_over"
    expect refusal(send_repeat(eve, 1, [empty, over])) == "400 no_duration"
    for count in [0, 32] {
      expect send_repeat(eve, 1, List.filled(count, night_shift(9))).status() == 400
    }

    for outside in [
      Times { starts_at: "0001-01-01T00:00:00+01:00" },
      Times { ..night_shift(9), ends_at: "9999-12-31T23:59:59-05:00" },
    ] {
      expect send_repeat(eve, 1, [night_shift(9), outside]).status() == 400
    }

    take_places(1998)
    expect refusal(send_repeat(eve, 1, [night_shift(9), night_shift(10)])) == "409 track_full"
    expect listed(eve).size == 1
    expect send_repeat(eve, 1, [night_shift(9)]).status() == 201 and listed(eve).size == 2
  })
}

test "only its engineer or a controller repeats a restriction, and not once it's closed" {
  with_original((cal, eve) => {
    others = [new_account("ed", "engineer"), new_account("cy", "crew"), admin()]
    for other in others {
      expect send_repeat(other, 1, [night_shift(9)]).status() == 403
      expect send_repeat(other, 1, []).status() == 403
    }

    expect send_repeat(cal, 2, [night_shift(9)]).status() == 404
    for (client, verbs) in [(cal, "reject"), (eve, "withdraw"), (cal, "approve lift")] {
      id = send_proposal(eve).int_at("id")
      for verb in verbs.words() { _ = decide(client, id, verb) }
      expect refusal(send_repeat(cal, id, [night_shift(9)])) == "409 wrong_status"
      expect send_repeat(others[0], id, [night_shift(9)]).status() == 403
    }

    expect listed(eve).size == 4
  })
}

test "a repeat is refused for its query, its id, its body, its status and its times, in that order" {
  with_original((cal, _) => {
    _ = decide(cal, 1, "reject")
    unread = cal.post("/restrictions/99/repeat?x=1", `{"shifts":[]}`)
    expect unread.status() == 400 and unread.text_at("field") == "x"
    expect send_repeat(cal, 99, []).status() == 404
    expect send_repeat(cal, 1, []).status() == 400
    expect refusal(send_repeat(cal, 1, [hours(7, "08:00", "10:00")])) == "409 wrong_status"
  })
}

test "when two repeats race for a track's last places, one gets all that it asked for" {
  with_original((cal, eve) => {
    take_places(1996)
    (clients, shifts) = ([cal, eve], List.filled(2, night_shift(9)))
    statuses =
      simulate(only: [], () => tasks.map_index(2, n => send_repeat(clients[n], 1, shifts).status()))
    expect statuses.sorted() == [201, 409] and listed(eve).size == 3
  })
}

test "whatever fails during a repeat, it makes all of its copies or none, and a retry makes them once" {
  set_time_limit(5m)
  with_original((_, eve) => {
    (original, retrying) = (stored(eve, 1), eve.with_header("idempotency-key", "k"))
    shifts: List<Times> = [night_shift(9), night_shift(10), night_shift(11)]
    _ = simulate(() => send_repeat(retrying, 1, shifts))
    expect becomes_true(1m, () => eve.get("/restrictions/1").end is :status(200))
    expect listed(eve).size is 1 | 4
    expect becomes_true(1m, () => send_repeat(retrying, 1, shifts).end is :status(201))
    expect listed(eve) == [original] + copies_in(send_repeat(retrying, 1, shifts))
  })
}
