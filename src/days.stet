// The signs that protect a whole day, from one morning until just before the next.
import json { Json }
import server/row_ids { Id }
import ./access { Restrictions }
import ./braking_table { Braking }
import ./changes { Changes, may_stand }
import ./distance_lookup { DistanceLookup }
import ./restriction { Restriction }
import ./signs { Signs, Warning, are_unserved, drop_of, is_same_drop, is_served, serves }
import ./speeds { Stretch }
import ./spells { Spells }
import ./units { Speed }
import ./warnings

// A track's restrictions and the braking table, from one moment until just before another.
pub data Day {
  line: Stretch,
  restrictions: List<Restriction>,
  table: List<Braking>,
  from: Moment,
  until: Moment,
} where from <= until

spec fn Day.needs(self, warning: Warning, at: Moment) -> Bool {
  @from <= at < @until and warnings.is_needed(warning, @line, @restrictions, @table, at)
}

// The signs serve every warning of the day, and none is slower or farther out than some moment
// needs.
pub spec fn Day.requires(self, signs: [Warning]) -> Bool {
  opaque
  (every warning: Warning, at: Moment {
    if @needs(warning, at) { is_served(warning, signs) }
  })
    and every sign in signs {
      (any warning: Warning, at: Moment {
        @needs(warning, at) and drop_of(warning) == drop_of(sign) and warning.speed == sign.speed
      })
        and any warning: Warning, at: Moment {
          @needs(warning, at) and drop_of(warning) == drop_of(sign) and warning.at_m == sign.at_m
        }
    }
}

// A restriction starts in the day that has its first moment, and ends in the one that has its last.
// Every moment is in just one day, so none is missed or named twice.
pub spec fn Day.has_starts_and_ends(self, starting: [Int], ending: [Int]) -> Bool {
  starts = @restrictions.filter(one => @from <= one.starts_at < @until)
  ends = @restrictions.filter(
    one => one.ends_at is some(end) and @from.micros() <= end.micros() - 1 < @until.micros()
  )
  starting == starts.map(one => one.id.value) and ending == ends.map(one => one.id.value)
}

// No restriction comes or goes from one moment of the day until just before a later one.
spec fn Day.is_steady(self, from: Moment, until: Moment) -> Bool {
  @from <= from < until <= @until and every one in @restrictions {
    every at: Moment {
      if from <= at < until { one.is_in_force(at) == one.is_in_force(from) }
    }
  }
}

// Returns the day's two ends, and each time between them when a restriction comes or goes, in
// order.
fn Day.turns(self) -> List<Moment> {
  claim result.size > 0 and result[0] == @from and result[result.size - 1] == @until
  claim every next in 1..result.size { @is_steady(result[next - 1], result[next]) }

  var turns: List<Moment> = [@from, @until]
  for done, one in @restrictions {
    invariant turns.has(@from) and turns.has(@until)
    invariant every turn in turns { @from <= turn <= @until }
    invariant every other in @restrictions[..done] {
      (from, until) = other.in_force_within(@from, @until)
      if from < until { turns.has(from) and turns.has(until) }
    }

    (from, until) = one.in_force_within(@from, @until)
    if from < until { turns.extend([from, until]) }
  }

  turns.sort()
  turns.dedup()
  turns
}

fn Day.warnings_throughout(
  self,
  table: DistanceLookup,
  from: Moment,
  until: Moment,
) -> List<Warning> {
  proved require @is_steady(from, until) and table.rows == @table
  claim every warning: Warning, at: Moment {
    if from <= at < until { result.has(warning) == @needs(warning, at) }
  }

  prove every warning: Warning, at: Moment {
    if from <= at < until { @needs(warning, at) == @needs(warning, from) }
  } by {
    warnings.needs_are_alike(warning, @line, @restrictions, @table, at, from)
  }

  warnings.warnings_at(@line, @restrictions, table, :increasing, from)
    + warnings.warnings_at(@line, @restrictions, table, :decreasing, from)
}

// Every warning that a day needs, and when.
pub type Needs { pub readonly day: Day, spells: Spells }
  claim every warning: Warning, at: Moment { @spells.has(warning, at) == @day.needs(warning, at) }

pub fn Needs.new(take day: Day) -> Needs {
  claim result.day == old day

  table = DistanceLookup(day.table, day.line.speed, day.restrictions.map(one => one.speed))
  turns = day.turns()
  var found = Spells()
  for next in 1..turns.size {
    invariant every warning: Warning, at: Moment {
      found.has(warning, at) == (day.needs(warning, at) and at < turns[next - 1])
    }

    (from, until) = (turns[next - 1], turns[next])
    found.add_all(day.warnings_throughout(table, from, until), from, until)
  }

  Needs { day, spells: found }
}

// Returns a sign for each drop of the day, in the same order as one moment's warnings.
pub fn Needs.signs(self) -> Signs {
  claim @day.requires(result)

  @spells.strictest()
}

// A restriction that makes a sign's drop, and when in the day it's in force.
pub data Cause is Json {
  id: Id<Restrictions>,
  job: Text,
  speed: Speed,
  from: Moment,
  until: Moment,
}

pub data Reason is Json { sign: Warning, restrictions: List<Cause> }

// At some moment it's in force, a train enters it at the sign's drop, and a warning is needed there
// at its speed.
spec fn Day.makes_drop(self, one: Restriction, sign: Warning) -> Bool {
  one.direction == sign.direction
    and sign.drop_m == (if one.direction == :increasing { one.from_m } else { one.to_m })
    and any warning: Warning, at: Moment {
      one.is_in_force(at)
        and @needs(warning, at)
        and drop_of(warning) == drop_of(sign)
        and warning.speed == one.speed
    }
}

spec fn Day.is_cause(self, cause: Cause, one: Restriction) -> Bool {
  (cause.id == one.id and cause.job == one.job and cause.speed == one.speed) and every at: Moment {
    (cause.from <= at < cause.until) == (@from <= at < @until and one.is_in_force(at))
  }
}

// Each sign has a reason, in their order, with exactly the restrictions that make its drop.
pub spec fn Day.explains(self, signs: [Warning], reasons: [Reason]) -> Bool {
  reasons.size == signs.size and every i, reason in reasons {
    reason.sign == signs[i] and @are_causes(reason.restrictions, reason.sign)
  }
}

spec fn Day.are_causes(self, causes: [Cause], sign: Warning) -> Bool {
  makers = @restrictions.filter(one => @makes_drop(one, sign))
  causes.size == makers.size and every i, cause in causes { @is_cause(cause, makers[i]) }
}

pub fn Needs.reasons(self, signs: [Warning]) -> List<Reason> {
  claim @day.explains(signs, result)

  signs.map(sign => Reason { sign, restrictions: @causes_of(sign) })
}

fn Needs.causes_of(self, sign: Warning) -> List<Cause> {
  claim @day.are_causes(result, sign)

  @day.restrictions.filter(one => @makes_drop(one, sign)).map(one => {
    (from, until) = one.in_force_within(@day.from, @day.until)
    Cause { id: one.id, job: one.job, speed: one.speed, from, until }
  })
}

fn Needs.makes_drop(self, one: Restriction, sign: Warning) -> Bool {
  claim result == @day.makes_drop(one, sign)

  if one.entry_m() != sign.drop_m or one.direction != sign.direction { return false }

  @spells.at_drop(sign).any(spell => {
    (from, until) = one.in_force_within(spell.from, spell.until)
    spell.warning.speed == one.speed and from < until
  })
}

// An old sign that has to stay as it is until a time. If it's too close or too fast for a warning
// that it's held for, drivers need a caution as well, and `caution_from` is when that first
// happens.
pub data Hold is Json { sign: Warning, until: Moment, caution_from: Moment? = none }

// The moment needs a warning at a sign's drop, and the new signs don't serve it.
spec fn Day.lacks(self, warning: Warning, old_sign: Warning, signs: [Warning], at: Moment) -> Bool {
  @needs(warning, at) and drop_of(warning) == drop_of(old_sign) and not is_served(warning, signs)
}

// Even a weak sign is better than none, but not than one that's as slow and as far out.
spec fn Day.relies_on(self, old_sign: Warning, signs: [Warning], at: Moment) -> Bool {
  not is_served(old_sign, signs) and any warning: Warning { @lacks(warning, old_sign, signs, at) }
}

spec fn Day.needs_caution(self, old_sign: Warning, signs: [Warning], at: Moment) -> Bool {
  any warning: Warning {
    @lacks(warning, old_sign, signs, at) and not is_served(warning, [old_sign])
  }
}

// A hold has the first moment that needs a caution, and has none if no moment does.
spec fn Day.dates_caution(self, hold: Hold, signs: [Warning]) -> Bool {
  (every at: Moment {
    if @needs_caution(hold.sign, signs, at) { hold.caution_from is some(first) and first <= at }
  }) and if hold.caution_from is some(first) { @needs_caution(hold.sign, signs, first) }
}

// Each sign that may be standing is held for every moment that relies on it, and no longer.
pub spec fn Day.are_holds(
  self,
  holds: [Hold],
  previous: [Warning],
  earlier: [Changes],
  signs: [Warning],
) -> Bool {
  (every sign: Warning, at: Moment {
    if may_stand(sign, previous, earlier) and @relies_on(sign, signs, at) {
      any hold in holds { hold.sign == sign and at < hold.until }
    }
  })
    and every hold in holds {
      may_stand(hold.sign, previous, earlier)
        and not signs.has(hold.sign)
        and hold.until <= @until
        and @relies_on(hold.sign, signs, hold.until - 1us)
        and @dates_caution(hold, signs)
    }
}

// Returns the holds for the night that ends this day, whose list leads from `previous` to `signs`.
// `earlier` has the changes of the lists that the night already has.
pub fn Needs.holds(self, previous: [Warning], earlier: [Changes], signs: [Warning]) -> List<Hold> {
  claim @day.are_holds(result, previous, earlier, signs)

  changes.old_signs(previous, earlier).filter_map(sign => @hold(sign, signs))
}

// A sign that stays is among `signs`, so it's never held.
fn Needs.hold(self, sign: Warning, signs: [Warning]) -> Hold? {
  claim every at: Moment {
    if @day.relies_on(sign, signs, at) { result is some(hold) and at < hold.until }
  }

  claim if result is some(hold) {
    hold.sign == sign and hold.until <= @day.until and @day.relies_on(sign, signs, hold.until - 1us)
  }

  claim if result is some(hold) { @day.dates_caution(hold, signs) }

  new = signs.filter(other => is_same_drop(other, sign))
  if new.any(other => serves(other, sign)) { return none }

  relying =
    @spells.at_drop(sign).filter(spell => not new.any(other => serves(other, spell.warning)))
  last = try relying.max_by(spell => spell.until)
  prove @spells.has(last.warning, last.until - 1us)

  beyond_it = relying.filter(spell => not serves(sign, spell.warning))
  prove every spell in beyond_it { @spells.has(spell.warning, spell.from) }
  Hold { sign, until: last.until, caution_from: beyond_it.min_by(spell => spell.from)?.from }
}

// With a day's signs on the ground, none of its moments has an unwarned drop.
pub proof fn no_moment_is_unwarned(
  day: Day,
  signs: [Warning],
  at: Moment,
  needed: [Warning],
  unwarned: [Warning],
) {
  require day.requires(signs) and day.from <= at < day.until
  require warnings.are_required(needed, day.line, day.restrictions, day.table, at)
  require are_unserved(unwarned, needed, signs)
  claim unwarned.is_empty()

  prove every warning in needed { day.needs(warning, at) }
}

// Whichever of the night's work a crew has done by a moment, if it has left each sign that the
// newest list still holds, then a warning that the signs it found served is served by those that
// stand. It may have found signs that an earlier list took down, as when a shift has been extended
// since.
pub proof fn a_crew_takes_no_warning_away(
  day: Day,
  previous: [Warning],
  earlier: [Changes],
  signs: [Warning],
  holds: [Hold],
  found: [Warning],
  standing: [Warning],
  at: Moment,
  needed: Warning,
) {
  require day.are_holds(holds, previous, earlier, signs)
  require every sign in found { may_stand(sign, previous, earlier) }
  require every hold in holds {
    if at < hold.until and found.has(hold.sign) { standing.has(hold.sign) }
  }

  require every sign in found {
    standing.has(sign) or every new in signs {
      if drop_of(new) == drop_of(sign) { standing.has(new) }
    }
  }

  claim if day.needs(needed, at) and is_served(needed, found) { is_served(needed, standing) }

  // Nor is a drop that needs a warning left bare, however weak the sign that it had.
  claim if day.needs(needed, at) and (any sign in found { drop_of(sign) == drop_of(needed) }) {
    any sign in standing { drop_of(sign) == drop_of(needed) }
  }
}
