// Takes the whole service and the plain model in src/model.tests through the same steps, and
// compares their answers. Posts, speeds and times are drawn from so few that restrictions often
// overlap, touch or tie.
import json { Json }
import random { Rng }
import time
import server/scenarios { TestClient, checkpoint, move_clock, start }
import ./model { Job, Line, Marks, Night, Part, Sign, Table }
import ./scenes {
  Terms, Times, decide, impose, issue_night, new_account, now, preview_night, put_table,
  send_proposal, send_repeat, with_server,
}

with scenarios

type Small = Int where 0 <= it <= 8
type Which = main_line | branch
type Verb = approve | lift | reject | withdraw

data Draft {
  track: Which,
  is_increasing: Bool,
  start: Small,
  length: Small,
  slower: Small,
  delay: Small,
  lasts: Small,    // At 8, it has no end.
  is_shift: Bool,  // Whether it lasts for hours, and not days.
}

// Its shifts begin 7 hours apart, from now or from the end of the original.
data Again { track: Which, back: Small, is_by_controller: Bool, count: Small, lasts: Small }

type Step =
  | impose(Draft)
  | propose(Draft, then: Verb?)
  | decide(Verb, Which, back: Small)
  | lift(Which, back: Small)
  | repeat(Again)
  | replace_table(rate: Small, gap: Small)
  | pass(Small)
  | pass_hours(Small)
  | move_mornings(Small)
  | issue(Which)
  | look(Which, when: Small?)
  | look_around(Which)
  | preview(Which, later: Small)

// The service's two clients, and what the model says that it holds.
type Railway { cal: TestClient, eve: TestClient, lines: List<Line>, table: Table = [] }

// The tracks share some of their posts, so that one's restrictions would show on the other.
fn open_railway() -> Railway {
  var railway = Railway {
    cal: new_account("cal", "controller"),
    eve: new_account("eve", "engineer"),
    lines: [
      Line { id: 1, from_m: 0, to_m: 60, speed: 10, spacing: 7 },
      Line { id: 2, from_m: 17, to_m: 50, speed: 8, spacing: 4 },
    ],
  }

  railway.replace_table(4, 1)
  for line in railway.lines {
    ends = json.object().put("name", "{line.id}").put("from_m", line.from_m).put("to_m", line.to_m)
    body = ends.put("line_speed", line.speed).put("sign_spacing_m", line.spacing).finish()
    expect railway.cal.post("/tracks", body).int_at("id") == line.id
  }

  railway
}

// A train takes `rate` meters to lose each km/h, and the table's speeds are `gap` apart.
fn Railway.replace_table(edit self, rate: Int, gap: Int) {
  var rows: Table = []
  for from in gap..=12 by gap {
    for to in 0..from by gap { rows.push((from, to, rate * (from - to))) }
  }

  can_stop = rows.any(((from, to, _)) => to == 0 and @lines.all(line => line.speed <= from))
  expect put_table(@cal, rows).status() == if can_stop { 200 } else { 409 }
  if can_stop { @table = rows }
}

// Restarts the server with its mornings some hours from this one, so that tonight often changes.
fn Railway.move_mornings(edit self, hours: Int) {
  hour = (now().seconds() / 3600 + hours) % 24
  start(["MORNING={hour.zero_pad(2)}:00"])
  for edit line in @lines { line.move_mornings(1h * hour) }
}

fn Railway.propose(edit self, draft: Draft, then: Verb?) {
  edit line = @lines[Int(draft.track)]
  direction = if draft.is_increasing { "increasing" } else { "decreasing" }
  from_m = line.from_m + draft.start * 3
  to_m = min(from_m + 1 + draft.length * 5, line.to_m)
  speed = max(line.speed - 1 - draft.slower, 1)
  starts = now().round_down(1h) + 7h * draft.delay
  unit = if draft.is_shift { 2h } else { 21h }
  ends: Moment? = if draft.lasts == 8 { none } else { starts + unit * (draft.lasts + 1) }
  (ends_at, name) = (ends.map(end => "{end}"), "Job {line.jobs.size}")
  terms = Terms { direction, from_m, to_m, speed, starts_at: "{starts}", ends_at, job: name }
  id = send_proposal(@eve, terms, line.id).int_at("id")
  line.jobs.push(Job { id, direction, from_m, to_m, speed, starts, ends, name })
  if then is some(verb) { @decide(verb, draft.track, 0) }
}

// Decides on the track's newest restriction, or on one that's `back` places before it.
fn Railway.decide(edit self, verb: Verb, track: Which, back: Int) {
  edit line = @lines[Int(track)]
  if line.jobs.is_empty() { return }

  edit job = line.jobs[line.jobs.size - 1 - back % line.jobs.size]
  sent = now()
  is_allowed = job.decide(verb.name, sent)
  client = if verb == :withdraw { @eve } else { @cal }
  reply = client.post("/restrictions/{job.id}/{verb}", "")
  expect reply.status() == if is_allowed { 200 } else { 409 }
  if is_allowed and verb is :approve | :lift {
    // A hold can show a decision's time to the millisecond, and that's some time during the call.
    made = time.parse(reply.text_at(if verb == :lift { "closed_at" } else { "approved_at" }))
    expect made is some(when) and sent <= when <= now()
    if verb == :lift { job.lifted = made } else { job.approved = made }

    at = if verb == :approve and job.starts > now() { job.starts } else { now() }
    expect json.decode<List<Sign>>(reply.json_at("unwarned")).sorted()
      == line.unwarned(@table, at, now())
  }
}

fn Railway.repeat(edit self, again: Again) {
  edit line = @lines[Int(again.track)]
  if line.jobs.is_empty() { return }

  original = line.jobs[line.jobs.size - 1 - again.back % line.jobs.size]
  (sent, hour) = (now(), now().round_down(1h))
  copies = List.filled_by(1 + again.count % 3, n => {
    starts = max(original.ends else hour, hour) + 7h * n
    ends: Moment? = if again.lasts == 8 { none } else { starts + 1h * (again.lasts + 1) }
    Job { ..original, starts, ends }
  })

  shifts =
    copies.map(job => Times { starts_at: "{job.starts}", ends_at: job.ends.map(end => "{end}") })
  reply = send_repeat(if again.is_by_controller { @cal } else { @eve }, original.id, shifts)
  status = original.status_of_copies(again.is_by_controller) else {
    expect reply.status() == 409
    return
  }

  approved = if status == "approved" {
    time.parse(reply.text_at("restrictions.0.approved_at"))
  } else {
    none
  }

  if approved is some(when) { expect sent <= when <= now() }
  for n, job in copies {
    line.jobs.push(Job { ..job, id: reply.int_at("restrictions.{n}.id"), status, approved })
  }

  if approved is none { return }
  for n, job in copies {
    expect json.decode<List<Sign>>(reply.json_at("restrictions.{n}.unwarned")).sorted()
      == line.unwarned(@table, max(job.starts, now()), now())
  }
}

data Listed is Json { id: Int, status: Text }

// A decision changes its own restriction, and no other on either track.
fn Railway.check_statuses(self) {
  for line in @lines {
    listed = @eve.get("/tracks/{line.id}/restrictions").json_at("items")
    expect json.decode<List<Listed>>(listed)
      == line.jobs.map(job => Listed { id: job.id, status: job.status })
  }
}

fn Railway.issue(edit self, track: Which) {
  edit line = @lines[Int(track)]
  morning = line.last_morning(now()) + 24h
  list = issue_night(@cal, "{time.date(morning - 24h)}", line.id)
  plan = json.decode<Night>(list.json_at("plan"))
  expect plan.sorted() == line.night(@table, morning, line.standing)

  expect plan.reasons.map(reason => reason.sign) == plan.signs

  line.carry_out(plan, json.decode<Moment>(list.json_at("issued_at")))
  expect line.standing == line.signs_for_day(@table, morning)
  expect @eve.get("/tracks/{line.id}/lists/{line.lists.size}").body == list.body

  // No moment of the list's day has an unwarned drop. If MORNING has brought this night back,
  // though, a later night's list may already have freed one.
  is_overtaken = line.lists.any(other => other.morning > morning)
  for at in line.times_of_day(morning) {
    named = json.decode<List<Sign>>(@eve.get("/tracks/{line.id}/signs?at={at}").json_at("unwarned"))
    expect named.sorted() == if is_overtaken { line.unwarned(@table, at, now()) } else { [] }
  }
}

fn Railway.preview(self, track: Which, later: Int) {
  line = @lines[Int(track)]
  morning = line.last_morning(now()) + 24h * (later + 1)

  // Only tonight's plan goes by the lists, even if a later night already has one.
  expected = if later == 0 {
    line.night(@table, morning, line.standing)
  } else {
    Line { ..line, lists: [] }.night(@table, morning, line.signs_for_day(@table, morning - 24h))
  }

  reply = preview_night(@eve, "{time.date(morning - 24h)}", line.id)
  expect json.decode<Night>(reply.json_at("plan")).sorted() == expected
}

// Reads the track as it is now, or at a whole hour of the past or the future.
fn Railway.look(self, track: Which, when: Small?) {
  line = @lines[Int(track)]
  at = when.map(turn => now().round_down(1h) + 7h * (turn - 3))
  asked = at.map(moment => "{moment}") else ""
  for direction in ["increasing", "decreasing"] {
    reply = @eve.get("/tracks/{line.id}/profile?direction={direction}&at={asked}")
    expect json.decode<List<Part>>(reply.json_at("stretches"))
      == line.profile(direction, at else now())
  }

  (reply, signs) =
    (@eve.get("/tracks/{line.id}/signs?at={asked}"), line.signs(@table, at else now()))
  expect json.decode<List<Sign>>(reply.json_at("signs")).sorted() == signs
  expect json.decode<Marks>(reply.json_at("flags")).sorted() == line.marks(signs)
  expect json.decode<List<Sign>>(reply.json_at("unwarned")).sorted()
    == line.unwarned(@table, at else now(), now())
}

// Asks what's unwarned at each time within a day of now that a job starts, a list is issued or a
// hold ends, and just before it.
fn Railway.look_around(self, track: Which) {
  line = @lines[Int(track)]
  turns = line.jobs.map(job => job.starts)
    + line.lists.flat_map(list => [list.issued, list.morning] + list.holds.map(hold => hold.until))
  for turn in Set.of(turns.filter(one => now() - 24h < one < now() + 24h)) {
    for at in [turn - 1ms, turn] {
      reply = @eve.get("/tracks/{line.id}/signs?at={at}")
      expect json.decode<List<Sign>>(reply.json_at("unwarned")).sorted()
        == line.unwarned(@table, at, now())
    }
  }
}

fn Railway.follow(edit self, step: Step) {
  match step {
    :impose(draft) => @propose(draft, :approve)
    :propose(draft, then) => @propose(draft, then)
    :decide(verb, track, back) => @decide(verb, track, back)
    :lift(track, back) => @decide(:lift, track, back)
    :repeat(again) => @repeat(again)
    :replace_table(rate, gap) => @replace_table(1 + rate, 1 + gap)
    :pass(turns) => move_clock(7h * turns)
    :pass_hours(hours) => move_clock(1h * hours)
    :move_mornings(hours) => @move_mornings(hours - 4)
    :issue(track) => @issue(track)
    :look(track, when) => @look(track, when)
    :look_around(track) => @look_around(track)
    :preview(track, later) => @preview(track, later % 4)
  }

  if step is :decide(_, _, _) | :lift(_, _) | :repeat(_) { @check_statuses() }
}

fn compare_with_model(steps: [Step]) {
  with_server(() => {
    var railway = open_railway()
    for step in steps { railway.follow(step) }
    railway.check_statuses()
    for track in Which.all {
      railway.look(track, none)
      railway.preview(track, 1)
      railway.issue(track)
    }
  })
}

type Steps = List<Step> where it.size <= 20

test "a crew that follows the lists always has the signs that the model requires" (steps: Steps) {
  set_time_limit(120s)
  compare_with_model(steps)
}

fn any_step(edit rng: Rng) -> Step {
  [a, b, c, d, e] = List.filled_by(5, _ => rng.below(9)) else panic("there are five")
  (track, verb) = (Which.all[rng.below(2)], Verb.all[rng.below(4)])
  (is_increasing, is_shift) = (rng.chance(0.5), rng.chance(0.5))
  draft = Draft {
    track,
    is_increasing,
    start: a,
    length: b,
    slower: c,
    delay: d,
    lasts: e,
    is_shift,
  }

  match rng.below(18) {
    0..=3 => :impose(draft)
    4 => :propose(draft, none)
    5 => :propose(draft, verb)
    6 => :decide(verb, track, a)
    7 => :lift(track, a)
    8 => :replace_table(a, b)
    9 => :pass(a / 2)
    10..=11 => :issue(track)
    12 => :preview(track, a)
    13 => :look(track, none)
    14..=15 => :look(track, a)
    else => :repeat(Again { track, back: a / 3, is_by_controller: b < 6, count: c, lasts: d })
  }
}

// Drawn lists of steps are mostly short, and seldom crowd a track or change a sign.
test "the service agrees with the model through busy weeks" {
  set_time_limit(120s)
  var rng = random.new(each(1, 2, 3, 4, 5, 6))
  compare_with_model(List.filled_by(180, _ => any_step(edit rng)))
}

// Short shifts keep coming and going at three drops, and each night is issued several times.
fn any_late_step(edit rng: Rng) -> Step {
  [a, b, c, d] = List.filled_by(4, _ => rng.below(9)) else panic("there are four")
  track = Which.main_line
  match rng.below(16) {
    0..=2 => :impose(Draft {
      track,
      is_increasing: true,
      start: a % 3 * 3,
      length: b,
      slower: c,
      delay: d / 2,
      lasts: a / 3,
      is_shift: true,
    })
    3 => :repeat(Again { track, back: a, is_by_controller: true, count: b, lasts: c / 2 })
    4 => :lift(track, a / 3)
    5 => :replace_table(a, b / 3)
    6..=10 => :pass_hours(a)
    11..=14 => :issue(track)
    else => :look_around(track)
  }
}

test "whenever a crew comes, what it may leave without a sign is named, and nothing else is" {
  set_time_limit(120s)
  var rng = random.new(each(1, 2, 3, 4, 5, 6))
  compare_with_model(List.filled_by(120, _ => any_late_step(edit rng)))
}

test "the service agrees with the model whatever order the nights are issued in" {
  set_time_limit(120s)
  var rng = random.new(each(1, 2, 3, 4, 5, 6))
  compare_with_model(List.filled_by(120, _ => {
    if rng.chance(0.25) { :move_mornings(rng.below(9)) } else { any_late_step(edit rng) }
  }))
}
