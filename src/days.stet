// The signs that protect a whole day, from one morning until just before the next.
import json { Json }
import server/row_ids { Id }
import ./access { Restrictions }
import ./brakes { Brakes }
import ./braking { Braking }
import ./changes { Signs, is_same_drop }
import ./ground { is_served, serves }
import ./restriction { Restriction }
import ./speeds { Stretch }
import ./units { Direction, Speed }
import ./warnings { Warning }

// A track's restrictions and the braking table, from one moment until just before another.
pub data Day {
  line: Stretch,
  restrictions: List<Restriction>,
  table: List<Braking>,
  from: Moment,
  until: Moment,
}

spec fn Day.needs(self, warning: Warning, at: Moment) -> Bool {
  @from <= at < @until and warnings.is_needed(warning, @line, @restrictions, @table, at)
}

// The signs serve every warning of the day, and none is slower or farther out than some moment
// needs.
pub spec fn Day.requires(self, signs: [Warning]) -> Bool {
  (every warning: Warning, at: Moment {
    if @needs(warning, at) { is_served(warning, signs) }
  })
    and every sign in signs {
      (any warning: Warning, at: Moment {
        @needs(warning, at) and is_same_drop(warning, sign) and warning.speed == sign.speed
      })
        and any warning: Warning, at: Moment {
          @needs(warning, at) and is_same_drop(warning, sign) and warning.at_m == sign.at_m
        }
    }
}

// Returns the day's two ends, and each time between them when a restriction comes or goes, in
// order.
fn Day.turns(self) -> List<Moment> {
  var turns: List<Moment> = [@from, @until]
  for one in @restrictions {
    for turn in [one.starts_at, one.approved_at, one.ends_at, one.closed_at] {
      if turn is some(at) and @from < at < @until { turns.push(at) }
    }
  }

  turns.sort()
  turns.dedup()
  turns
}

// A warning, and a time throughout which it's needed.
data Spell { warning: Warning, from: Moment, until: Moment }

// Every warning that a day needs, and when. They're kept by their direction and drop.
pub type Needs { pub readonly day: Day, spells: Map<(Direction, Int), List<Spell>> }

pub fn Needs.new(take day: Day) -> Needs {
  table = Brakes(day.table, day.line.speed, day.restrictions.map(one => one.speed))
  turns = day.turns()
  var spells = Map<(Direction, Int), List<Spell>>()
  for next in 1..turns.size {
    (from, until) = (turns[next - 1], turns[next])
    for direction in Direction.all {
      for warning in warnings.warnings_at(day.line, day.restrictions, table, direction, from) {
        edit of_drop = spells.get_or_insert((direction, warning.drop_m), [])
        if edit of_drop.last() is some(last) and last.warning == warning and last.until == from {
          last.until = until
        } else {
          of_drop.push(Spell { warning, from, until })
        }
      }
    }
  }

  Needs { day, spells }
}

// Returns a sign for each drop of the day, in the same order as one moment's warnings.
pub fn Needs.signs(self) -> Signs {
  claim @day.requires(result)

  @spells
    .map((_, spells) => strictest(spells))
    .sorted_by(sign => (Int(sign.direction), sign.drop_m))
}

// The lowest speed and the farthest post may come from different moments.
fn strictest(spells: [Spell]) -> Warning {
  var sign = spells[0].warning
  for spell in spells {
    sign.speed = min(sign.speed, spell.warning.speed)
    sign.at_m = match sign.direction {
      :increasing => min(sign.at_m, spell.warning.at_m)
      :decreasing => max(sign.at_m, spell.warning.at_m)
    }
  }

  sign
}

// A restriction that makes a sign's drop, and when in the day it's in force.
pub data Cause is Json {
  id: Id<Restrictions>,
  job: Text,
  speed: Speed,
  from: Moment,
  until: Moment,
}

pub data Reason is Json { sign: Warning, restrictions: List<Cause> }

// At some moment it's in force, a train enters it at the sign's drop, and a warning is needed there
// at its speed.
spec fn Day.makes_drop(self, one: Restriction, sign: Warning) -> Bool {
  one.direction == sign.direction
    and sign.drop_m == (if one.direction == :increasing { one.from_m } else { one.to_m })
    and any warning: Warning, at: Moment {
      one.is_in_force(at)
        and @needs(warning, at)
        and is_same_drop(warning, sign)
        and warning.speed == one.speed
    }
}

spec fn Day.is_cause(self, cause: Cause, one: Restriction) -> Bool {
  (cause.id == one.id and cause.job == one.job and cause.speed == one.speed) and every at: Moment {
    (cause.from <= at < cause.until) == (@from <= at < @until and one.is_in_force(at))
  }
}

// Each sign has a reason, in their order, with exactly the restrictions that make its drop.
pub spec fn Day.explains(self, signs: [Warning], reasons: [Reason]) -> Bool {
  reasons.size == signs.size and every i, reason in reasons {
    reason.sign == signs[i] and @are_causes(reason.restrictions, reason.sign)
  }
}

spec fn Day.are_causes(self, causes: [Cause], sign: Warning) -> Bool {
  makers = @restrictions.filter(one => @makes_drop(one, sign))
  causes.size == makers.size and every i, cause in causes { @is_cause(cause, makers[i]) }
}

pub fn Needs.reasons(self, signs: [Warning]) -> List<Reason> {
  claim @day.explains(signs, result)

  signs.map(sign => Reason { sign, restrictions: @causes_of(sign) })
}

fn Needs.causes_of(self, sign: Warning) -> List<Cause> {
  claim @day.are_causes(result, sign)

  @day.restrictions.filter(one => @makes_drop(one, sign)).map(one => {
    (from, until) = one.in_force_within(@day.from, @day.until)
    Cause { id: one.id, job: one.job, speed: one.speed, from, until }
  })
}

fn Needs.makes_drop(self, one: Restriction, sign: Warning) -> Bool {
  claim result == @day.makes_drop(one, sign)

  if one.entry_m() != sign.drop_m or one.direction != sign.direction { return false }

  spells = @spells.get((sign.direction, sign.drop_m)) else return false
  spells.any(spell => {
    (from, until) = one.in_force_within(spell.from, spell.until)
    spell.warning.speed == one.speed and from < until
  })
}

// An old sign that has to stay as it is until a time.
pub data Hold is Json { sign: Warning, until: Moment }

// The moment needs a warning that the old sign serves and the new signs don't.
spec fn Day.relies_on(self, old_sign: Warning, signs: [Warning], at: Moment) -> Bool {
  any warning: Warning {
    @needs(warning, at) and is_served(warning, [old_sign]) and not is_served(warning, signs)
  }
}

// A previous sign is held for every moment that relies on it, and no longer.
pub spec fn Day.are_holds(self, holds: [Hold], previous: [Warning], signs: [Warning]) -> Bool {
  (every sign in previous {
    every at: Moment {
      if @relies_on(sign, signs, at) {
        any hold in holds { hold.sign == sign and at < hold.until }
      }
    }
  })
    and every hold in holds {
      previous.has(hold.sign)
        and hold.until <= @until
        and @relies_on(hold.sign, signs, hold.until - 1us)
    }
}

// Returns the holds for the night that ends this day, whose list leads from `previous` to `signs`.
pub fn Needs.holds(self, previous: [Warning], signs: [Warning]) -> List<Hold> {
  claim @day.are_holds(result, previous, signs)

  previous.filter_map(sign => @hold(sign, signs))
}

// A sign that stays is among `signs`, so it's never held.
fn Needs.hold(self, sign: Warning, signs: [Warning]) -> Hold? {
  spells = try @spells.get((sign.direction, sign.drop_m))
  new = signs.filter(other => is_same_drop(other, sign))
  relying = spells.filter(
    spell => serves(sign, spell.warning) and not new.any(other => serves(other, spell.warning))
  )
  last = try relying.max_by(spell => spell.until)
  Hold { sign, until: last.until }
}
