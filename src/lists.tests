import server/scenarios { day, move_clock }
import ./changes { Change }
import ./scenes {
  Terms, execute, impose, issue_night, new_track, send_issue, store_list, store_plan, with_railway,
  with_railway_at_noon, work_in,
}

with scenarios

test "an issued list reads the same ever after, and lists come newest first" {
  with_railway((cal, eve) => {
    id = impose(cal, eve)
    first = send_issue(cal)
    _ = cal.post("/restrictions/{id}/lift", "")
    move_clock(day)
    _ = send_issue(cal, "2027-03-02")
    expect eve.get("/tracks/1/lists/1").body == first.body
    expect eve.get("/tracks/1/lists").int_at("items.0.number") == 2
    expect eve.get("/tracks/1/lists?night=2027-03-01").int_at("items.0.number") == 1
    expect eve.get("/tracks/1/lists?night=2027-02-28").int_at("items.size") == 0
    expect eve.get("/tracks/1/lists?night=0000-01-01").status() == 400  // Postgres has no year 0.
    expect eve.get("/tracks/1/lists/3").status() == 404
      and eve.get("/tracks/2/lists").status() == 404
  })
}

test "a list from before out_of_order, reasons and holds reads as it was issued, and the next follows on from it" {
  with_railway_at_noon((cal, eve) => {
    first = `{"direction":"increasing","at_m":4000,"drop_m":5000,"speed":100}`
    second = `{"direction":"increasing","at_m":3300,"drop_m":5100,"speed":20}`
    plan = [
      `{"morning":"2027-03-02T06:00:00.000Z","changes":{"install":[SIGNS],"change":[],"remove":[]}`,
      `"signs":[SIGNS],"flags":{"crowded":[],"off_track":[]}`,
      `"starting_that_day":[],"ending_that_day":[]}`,
    ].join(",").replace("SIGNS", "{first},{second}")
    store_plan(1, 1, plan)
    expect eve.get("/tracks/1/lists/1").json_at("plan") == plan

    _ = impose(cal, eve, Terms { speed: 100 })
    next = send_issue(cal)
    expect work_in(next) == "-3300>5100:20" and next.json_at("plan.flags.out_of_order") == "[]"
    expect next.int_at("plan.reasons.size") == 1 and next.json_at("plan.holds") == "[]"
  })
}

test "the database refuses to alter or drop an issued list" {
  with_railway((cal, _) => {
    expect send_issue(cal).status() == 201
    expect execute("update sign_list set number = 2") fails _
    expect execute("delete from sign_list") fails _
  })
}

test "the database refuses a list that doesn't lead from the last one's signs to its own" {
  with_railway((cal, _) => {
    _ = new_track(cal, "Loop")
    sign = Warning { direction: :increasing, at_m: 3300, drop_m: 5000, speed: 60 }
    (slower, other) = (Warning { ..sign, speed: 40 }, Warning { ..sign, direction: :decreasing })
    nothing = Changes { install: [], change: [], remove: [] }
    store_list(1, 1, Changes { ..nothing, install: [sign] }, [sign])

    wrong: List<(Int, Int, Changes, List<Warning>)> = [
      (1, 2, nothing, []),
      (1, 2, nothing, [slower]),
      (1, 2, Changes { ..nothing, install: [sign] }, [sign]),
      (1, 2, Changes { ..nothing, remove: [other] }, [sign]),
      (1, 2, Changes { ..nothing, remove: [sign, sign] }, []),
      (1, 2, Changes { ..nothing, change: [Change { from: slower, to: sign }] }, [slower]),
      (1, 3, nothing, []),
      (1, 0, nothing, []),
      (2, 1, nothing, [sign]),
      (2, 2, nothing, []),
    ]

    for (track, number, list, signs) in wrong {
      expect store_list(track, number, list, signs) fails _
    }

    work = Changes { install: [other], change: [Change { from: sign, to: slower }], remove: [] }
    store_list(1, 2, work, [slower, other])
    store_list(1, 3, Changes { ..nothing, remove: [other, slower] }, [])
  })
}

test "the database refuses a list that drops a sign and has no changes" {
  with_railway((cal, eve) => {
    _ = impose(cal, eve)
    expect work_in(issue_night(cal)) == "+3300>5000:60"
    expect store_plan(1, 2, `{"signs":[]}`) fails _
  })
}

type Part = absent | null | empty | one_sign

fn Part.count(self) -> Int {
  if self == :one_sign { 1 } else { 0 }
}

// Returns a JSON object whose parts hold `item` or nothing, and then the members in `more`.
fn object_of(parts: [(Str, Part, Str)], more: [Text] = []) -> Text {
  members = parts.filter_map(((name, part, item)) => match part {
    :absent => none
    :null => some("\"{name}\":null")
    :empty => some("\"{name}\":[]")
    :one_sign => some("\"{name}\":[{item}]")
  })

  "\{{(members + more).join(",")}}"
}

test "the database keeps a list exactly when it has every part and they add up" {
  set_time_limit(120s)
  (install, change) = (each(Part.all), each(Part.all))
  with_railway((_, _) => {
    sign = Warning { direction: :increasing, at_m: 3300, drop_m: 5000, speed: 60 }
    (item, swap) = (json.encode(sign), json.encode(Change { from: sign, to: sign }))
    var stored = 0, standing = 0
    for remove in Part.all {
      for signs in Part.all {
        work = object_of([
          ("install", install, item),
          ("change", change, swap),
          ("remove", remove, item),
        ])
        plan = object_of([("signs", signs, item)], more: ["\"changes\":{work}"])
        is_whole = [install, change, remove, signs].all(part => part is :empty | :one_sign)
        if is_whole and standing + install.count() - remove.count() == signs.count() {
          store_plan(1, stored + 1, plan)
          stored += 1
          standing = signs.count()
        } else {
          expect store_plan(1, stored + 1, plan) fails _
        }
      }
    }
  })
}

test "the database refuses a list in the name of anyone but a controller" {
  with_railway((_, _) => {
    nothing = Changes { install: [], change: [], remove: [] }
    for by in [1, 3] { expect store_list(1, 1, nothing, [], by) fails _ }
    store_list(1, 1, nothing, [], by: 2)
  })
}
