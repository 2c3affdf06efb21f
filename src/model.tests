// A plain model of the service. It's written from the words of SPEC.md and NOTES.md, goes meter by
// meter, and uses none of the service's code.
import json { Json }

// Each row is the speed to brake from, the speed to brake to, and the distance that takes.
pub type Table = List<(Int, Int, Int)>

pub data Job {
  id: Int,
  direction: Text,
  from_m: Int,
  to_m: Int,
  speed: Int,
  starts: Moment,
  ends: Moment?,
  name: Text,
  status: Text = "proposed",
  approved: Moment? = none,
  lifted: Moment? = none,
}

fn Job.has_ended(self, at: Moment) -> Bool { @ends is some(end) and end <= at }

fn Job.holds(self, at: Moment) -> Bool {
  if @has_ended(at) or (@lifted is some(lifting) and lifting <= at) { return false }
  @starts <= at and @approved is some(approval) and approval <= at
}

// Takes a decision if it's allowed, and says whether it was.
pub fn Job.decide(edit self, verb: Str, now: Moment) -> Bool {
  if @status != (if verb == "lift" { "approved" } else { "proposed" }) { return false }
  match verb {
    "approve" if not @has_ended(now) => {
      @status = "approved"
      @approved = now
    }
    "lift" if not @has_ended(now) => {
      @status = "lifted"
      @lifted = now
    }
    "reject" => @status = "rejected"
    "withdraw" => @status = "withdrawn"
    else => return false
  }

  true
}

// Returns the status that its copies get, or none if it can't be repeated.
pub fn Job.status_of_copies(self, is_by_controller: Bool) -> Text? {
  if @status != "proposed" and @status != "approved" { return none }
  if is_by_controller { @status } else { "proposed" }
}

pub data Sign is Json, Ordered { direction: Text, at_m: Int, drop_m: Int, speed: Int }

pub data Line {
  id: Int,
  from_m: Int,
  to_m: Int,
  speed: Int,
  spacing: Int,
  jobs: List<Job> = [],
  standing: List<Sign> = [],  // The signs that the crew has left up.
  lists: List<Sheet> = [],
  mornings: Duration = 6h,  // How long after midnight in UTC each night ends.
}

// An issued list, with the signs that it removed or changed.
pub data Sheet {
  morning: Moment,
  issued: Moment,
  signs: List<Sign>,
  taken_down: List<Sign>,
  holds: List<Kept>,
}

// Returns the limit on each meter of the track, from its lowest post up.
fn Line.limits(self, direction: Str, at: Moment) -> List<Int> {
  var limits = List.filled(@to_m - @from_m, @speed)
  for job in @jobs {
    if job.direction != direction or not job.holds(at) { continue }
    for meter in job.from_m..job.to_m {
      limits[meter - @from_m] = min(limits[meter - @from_m], job.speed)
    }
  }

  limits
}

pub fn Line.signs(self, table: Table, at: Moment) -> List<Sign> {
  var signs = List<Sign>()
  for (direction, way) in [("increasing", 1), ("decreasing", -1)] {
    // The limits in the order that a train meets them, and the post where it comes onto the track.
    painted = @limits(direction, at)
    (met, entry) = if way == 1 { (painted, @from_m) } else { (painted.reversed(), @to_m) }
    for run, speed in met {
      if speed >= (met.get(run - 1) else @speed) { continue }

      var lead = Int.max_value()
      for (from, to, distance) in table {
        fastest = if distance > run { @speed } else { met[run - distance..run].max() else 0 }
        if fastest <= from and to <= speed { lead = min(lead, distance) }
      }

      drop_m = entry + run * way
      signs.push(Sign { direction, at_m: drop_m - lead * way, drop_m, speed })
    }
  }

  signs.sorted()
}

// Returns each time in the 24 hours from a morning at which a job may have come or gone, in order.
pub fn Line.times_of_day(self, morning: Moment) -> List<Moment> {
  times = @jobs.flat_map(job => [
    job.starts,
    job.ends else morning,
    job.approved else morning,
    job.lifted else morning,
  ])
  Set.of([morning] + times.filter(at => is_in_day(at, morning))).keys().sorted()
}

fn Sign.lead(self) -> Int { (@drop_m - @at_m).abs() }

fn Sign.shares_drop(self, other: Sign) -> Bool {
  @direction == other.direction and @drop_m == other.drop_m
}

fn Sign.shares_any_drop(self, others: [Sign]) -> Bool { others.any(other => @shares_drop(other)) }

pub fn Line.signs_for_day(self, table: Table, morning: Moment) -> List<Sign> {
  needed = @times_of_day(morning).flat_map(at => @signs(table, at))
  signs = needed.map(one => {
    alike = needed.filter(other => other.shares_drop(one))
    slowest = alike.min_by(other => other.speed) else panic("it's like itself")
    farthest = alike.max_by(other => other.lead()) else panic("it's like itself")
    Sign { ..farthest, speed: slowest.speed }
  })

  Set.of(signs).keys().sorted()
}

pub data Why is Json, Ordered { id: Int, job: Text, speed: Int, from: Moment, until: Moment }
pub data Explained is Json, Ordered { sign: Sign, restrictions: List<Why> }

fn Line.explain(self, table: Table, morning: Moment, signs: [Sign]) -> List<Explained> {
  times = @times_of_day(morning)
  needed = times.map(at => (at, @signs(table, at)))
  signs.map(sign => {
    restrictions = @jobs.filter_map(job => {
      entry = if job.direction == "increasing" { job.from_m } else { job.to_m }
      makes_it = job.direction == sign.direction
        and entry == sign.drop_m
        and needed.any(((at, warnings)) => {
          job.holds(at) and warnings.any(one => one.shares_drop(sign) and one.speed == job.speed)
        })

      if not makes_it { return none }

      from = times.first_where(at => job.holds(at)) else panic("it holds at some time")
      until = times.first_where(at => at > from and not job.holds(at)) else (morning + 24h)
      some(Why { id: job.id, job: job.name, speed: job.speed, from, until })
    })

    Explained { sign, restrictions }
  })
}

fn Sign.serves(self, needed: Sign) -> Bool {
  @shares_drop(needed) and @speed <= needed.speed and @lead() >= needed.lead()
}

pub data Kept is Json { sign: Sign, until: Moment, caution_from: Moment? = none }

// Goes through the day before a morning, and puts off each old sign's work while its drop needs
// more than the new signs give, unless the work leaves one that's as good.
fn Line.hold(self, table: Table, morning: Moment, before: [Sign], after: [Sign]) -> List<Kept> {
  times = @times_of_day(morning - 24h)
  weakened = before.filter(one => not after.any(sign => sign.serves(one)))
  var kept = Map<Sign, Kept>()
  for i, at in times {
    for needed in @signs(table, at).filter(one => not after.any(sign => sign.serves(one))) {
      for sign in weakened.filter(one => one.shares_drop(needed)) {
        edit hold = kept.get_or_insert(sign, Kept { sign, until: at })
        hold.until = times.get(i + 1) else morning
        if hold.caution_from is none and not sign.serves(needed) { hold.caution_from = at }
      }
    }
  }

  kept.values().sorted_by(hold => hold.sign)
}

pub data Swap is Json, Ordered { from: Sign, to: Sign }
pub data Work is Json { install: List<Sign>, change: List<Swap>, remove: List<Sign> }

// The service promises no order, so its answers are sorted. That keeps an item that's there twice.
fn Work.sorted(self) -> Work {
  Work { install: @install.sorted(), change: @change.sorted(), remove: @remove.sorted() }
}

fn work(before: [Sign], after: [Sign]) -> Work {
  var list = Work { install: [], change: [], remove: [] }
  var needed = Map.of(after, sign => ((copy sign.direction, sign.drop_m), copy sign))
  for from in before {
    match needed.swap_remove((from.direction, from.drop_m)) {
      none => list.remove.push(from)
      some(to) => if to != from { list.change.push(Swap { from, to }) }
    }
  }

  list.install = needed.values()
  list.sorted()
}

// Does each item of a list once, and fails the test at one that a crew couldn't do.
pub fn Line.carry_out(edit self, plan: Night, issued: Moment) {
  var standing = Set.of(@standing)
  list = plan.changes
  taken_down = list.remove + list.change.map(one => one.from)
  for sign in taken_down { expect standing.swap_remove(sign) }
  for sign in list.install + list.change.map(one => one.to) { expect standing.add(sign) }
  @standing = standing.keys().sorted()
  @lists.push(Sheet {
    morning: plan.morning,
    issued,
    signs: @standing,
    taken_down,
    holds: plan.holds,
  })
}

// A list stays with its night, and so is due at the new time.
pub fn Line.move_mornings(edit self, to: Duration) {
  for edit list in @lists { list.morning += to - @mornings }
  @mornings = to
}

pub fn Line.last_morning(self, at: Moment) -> Moment {
  (at - @mornings).round_down(24h) + @mornings
}

fn Line.on_the_ground(self, table: Table, at: Moment, now: Moment) -> List<Sign> {
  morning = @last_morning(at)
  if morning > now and @lists.all(list => list.morning != morning) {
    return @signs_for_day(table, morning)
  }

  var left = List<Sign>()
  for list in @lists {
    if list.morning <= morning { left = list.signs }
  }

  left
}

// A crew comes, reads the lists that a night has so far, and removes or changes every sign that the
// newest one's holds allow. Returns what it leaves.
fn Line.visit(self, found: [Sign], morning: Moment, when: Moment) -> List<Sign> {
  in_hand = @lists.filter(list => list.morning == morning and list.issued <= when)
  newest = in_hand.last() else return found
  held = newest.holds.filter(hold => when < hold.until).map(hold => hold.sign)
  due = in_hand.flat_map(list => list.taken_down).filter(sign => not sign.shares_any_drop(held))
  found.filter(sign => not sign.shares_any_drop(due))
    + newest.signs.filter(sign => sign.shares_any_drop(due))
}

// Returns the warnings that would go unserved if no crew had come yet, or if one had come at the
// worst time for them.
pub fn Line.unwarned(self, table: Table, at: Moment, now: Moment) -> List<Sign> {
  found = @on_the_ground(table, at, now)
  var possible: List<List<Sign>> = [found]
  for list in @lists.filter(one => at < one.morning) {
    for when in [list.issued] + list.holds.map(hold => hold.until) {
      if when <= at { possible.push(@visit(found, list.morning, when)) }
    }
  }

  @signs(table, at)
    .filter(needed => possible.any(signs => not signs.any(sign => sign.serves(needed))))
}

pub data Part is Json { from_m: Int, to_m: Int, speed: Int }

pub fn Line.profile(self, direction: Str, at: Moment) -> List<Part> {
  var parts = List<Part>()
  for offset, speed in @limits(direction, at) {
    meter = @from_m + offset
    if parts.last()?.speed == speed {
      parts[parts.size - 1].to_m += 1
    } else {
      parts.push(Part { from_m: meter, to_m: meter + 1, speed })
    }
  }

  parts
}

pub data Marks is Json { crowded: List<Sign>, off_track: List<Sign>, out_of_order: List<Sign> }

pub fn Marks.sorted(self) -> Marks {
  Marks {
    crowded: @crowded.sorted(),
    off_track: @off_track.sorted(),
    out_of_order: @out_of_order.sorted(),
  }
}

// How far a train that the sign faces has come from post 0, when it's at a post.
fn Sign.run_to(self, post: Int) -> Int {
  if @direction == "increasing" { post } else { -post }
}

pub fn Line.marks(self, signs: [Sign]) -> Marks {
  var paired = Set<Sign>()
  for first in signs {
    for second in signs.filter(other => other.direction == first.direction) {
      is_passed_first = first.run_to(first.at_m) < second.run_to(second.at_m)
      if is_passed_first and first.run_to(first.drop_m) > second.run_to(second.drop_m) {
        paired.extend([first, second])
      }
    }
  }

  Marks {
    // Each sign is near itself, so it takes two.
    crowded: signs.filter(sign => {
      near = signs.filter(other => (other.at_m - sign.at_m).abs() < @spacing)
      near.count(other => other.direction == sign.direction) >= 2
    }),
    off_track: signs.filter(sign => sign.at_m.clamp(@from_m, @to_m) != sign.at_m),
    out_of_order: signs.filter(sign => paired.has(sign)),
  }
}

pub data Night is Json {
  morning: Moment,
  changes: Work,
  signs: List<Sign>,
  flags: Marks,
  starting_that_day: List<Int>,
  ending_that_day: List<Int>,
  reasons: List<Explained>,
  holds: List<Kept>,
}

pub fn Night.sorted(self) -> Night {
  Night {
    ..self,
    changes: @changes.sorted(),
    signs: @signs.sorted(),
    flags: @flags.sorted(),
    reasons: @reasons.sorted(),
    holds: @holds.sorted_by(hold => hold.sign),
  }
}

// Returns the plan for a night that's still to end, given the signs that stand when it begins.
pub fn Line.night(self, table: Table, morning: Moment, before: [Sign]) -> Night {
  signs = @signs_for_day(table, morning)
  approved = @jobs.filter(job => job.status == "approved")
  earlier = @lists.filter(list => list.morning == morning).flat_map(list => list.taken_down)
  Night {
    morning,
    changes: work(before, signs),
    flags: @marks(signs),
    reasons: @explain(table, morning, signs),
    holds: @hold(table, morning, before + earlier, signs),
    signs,
    starting_that_day: approved.filter(job => is_in_day(job.starts, morning)).map(job => job.id),
    ending_that_day: approved
      .filter(job => is_in_day(job.ends.map(end => end - 1us), morning))
      .map(job => job.id),
  }
}

fn is_in_day(at: Moment?, morning: Moment) -> Bool {
  at is some(moment) and morning <= moment < morning + 24h
}
