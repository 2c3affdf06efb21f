// Tests of the whole service.
import json { Json }
import time
import server/access_test { Customer }
import server/scenarios { TestClient, checkpoint, move_clock }
import ./scenes {
  Terms, admin, impose, new_account, new_track, put_table, send_proposal, with_railway, with_server,
}

with scenarios

// ## A plain model
// It's written from the spec's words, and uses none of the service's code. Its track is 60 m long,
// with a line speed of 10, and a train takes 4 m to lose each km/h.

type Small = Int where 0 <= it <= 8

type Step =
  | impose(
    is_increasing: Bool,
    start: Small,
    length: Small,
    speed: Small,
    delay: Small,
    lasts: Small,
  )
  | lift(Small)
  | pass(Small)
  | issue

data Known {
  id: Int,
  direction: Text,
  from_m: Int,
  to_m: Int,
  speed: Int,
  starts: Moment,
  ends: Moment,
}

data Sign is Json { direction: Text, at_m: Int, drop_m: Int, speed: Int }
data Swap is Json { from: Sign, to: Sign }
data Work is Json { install: List<Sign>, change: List<Swap>, remove: List<Sign> }

fn model_limit(known: [Known], direction: Str, at: Moment, meter: Int) -> Int {
  known
      .filter(
        one => one.direction == direction
          and one.starts <= at < one.ends
          and one.from_m <= meter < one.to_m
      )
      .map(one => one.speed)
      .min()
    else 10
}

fn model_signs(known: [Known], at: Moment) -> Set<Sign> {
  var signs = Set<Sign>()
  for (direction, way) in [("increasing", 1), ("decreasing", -1)] {
    for post in 0..=60 {
      // The limit on the meter just past the post, and then on each of those that lead up to it.
      limits = List.filled_by(
        41,
        back => model_limit(known, direction, at, min(post - back * way, post - back * way + way)),
      )
      speed = limits[0]
      if speed >= limits[1] { continue }

      var lead = 4
      while limits[1..=lead].any(limit => 4 * (limit - speed) > lead) { lead += 4 }
      signs.add(Sign { direction, at_m: post - lead * way, drop_m: post, speed })
    }
  }

  signs
}

fn add_model_track(controller: TestClient) {
  var rows: List<(Int, Int, Int)> = [(160, 0, 2000)]
  for from in 1..=10 {
    for to in 0..from { rows.push((from, to, 4 * (from - to))) }
  }

  expect put_table(controller, rows).status() == 200
  expect new_track(controller, "Model", to_m: 60, speed: 10).int_at("id") == 2
}

type Steps = List<Step> where it.size <= 20

test "a crew that follows the lists always has the signs that the model requires" (steps: Steps) {
  set_time_limit(120s)
  with_railway((cal, eve) => {
    add_model_track(cal)
    var known = List<Known>(), standing = Set<Sign>()
    for step in steps + [Step.issue] {
      now = Moment.from_ms(checkpoint().at).round_down(1h)
      match step {
        :impose(is_increasing, start, length, slower, delay, lasts) => {
          direction = if is_increasing { "increasing" } else { "decreasing" }
          (from_m, to_m, speed) = (start * 3, start * 3 + 1 + length * 4, 9 - slower)
          starts = now + 7h * delay
          ends = starts + 21h * (lasts + 1)
          terms = Terms { direction, from_m, to_m, speed, starts_at: "{starts}", ends_at: "{ends}" }
          id = send_proposal(eve, terms, track: 2).int_at("id")
          expect cal.post("/restrictions/{id}/approve", "").status() == 200
          known.push(Known { id, direction, from_m, to_m, speed, starts, ends })
        }
        :lift(which) => if not known.is_empty() {
          one = known.remove(which % known.size)
          expect cal.post("/restrictions/{one.id}/lift", "").status()
            == if now < one.ends { 200 } else { 409 }
        }
        :pass(turns) => move_clock(7h * turns)
        :issue => {
          night = time.date(now - 6h)
          list = cal.post("/tracks/2/nights/{night}/issue", "")
          work = json.decode<Work>(list.json_at("plan.changes"))
          for sign in work.remove + work.change.map(one => one.from) {
            expect standing.swap_remove(sign)
          }

          for sign in work.install + work.change.map(one => one.to) { expect standing.add(sign) }
          expect standing == model_signs(known, night.start_of_day() + 30h)
        }
      }
    }
  })
}

// ## Roles

fn set_up_staff(name: Str) -> Customer {
  (cal, eve) =
    (new_account("{name} controls", "controller"), new_account("{name} proposes", "engineer"))
  cy = new_account("{name} installs", "crew")
  _ = put_table(cal)
  track = new_track(cal, name).int_at("id")
  for verb in ["approve", "approve", "reject", "withdraw", "", ""] {
    id = send_proposal(eve, Terms { job: name }, track).int_at("id")
    if not verb.is_empty() {
      _ = (if verb == "withdraw" { eve } else { cal }).post("/restrictions/{id}/{verb}", "")
    }
  }

  _ = cal.post("/tracks/{track}/nights/2027-03-01/issue", "")
  _ = cy.get("/tracks/{track}/nights/2027-03-02")
  Customer {
    people: [cal, eve, cy],
    staff: [admin()],
    staff_only: ["/accounts/*"],
    refused: [
      (cy, "POST PUT PATCH DELETE /*"),
      (eve, "POST PUT PATCH DELETE /* except /tracks/:id/restrictions /restrictions/:id/withdraw"),
    ],
  }
}

// This finds each route by itself, including any that's added later.
test "no route lets a stranger in, or a role write what it shouldn't" {
  set_time_limit(5m)
  access_test.run(with_server, set_up_staff, [:shared("/*")])
}
