// The warnings that a whole day needs, and the signs that serve them all. A day runs from one
// morning until just before the next.
import ./braking_table { Braking }
import ./distance_lookup { DistanceLookup }
import ./restriction { Restriction }
import ./signs { Signs, Warning, are_unserved, drop_of, is_served }
import ./speeds { Stretch }
import ./spells { Spells }
import ./warnings

// A track's restrictions and the braking table, from one moment until just before another.
pub data Day {
  line: Stretch,
  restrictions: List<Restriction>,
  table: List<Braking>,
  from: Moment,
  until: Moment,
} where from <= until

pub spec fn Day.needs(self, warning: Warning, at: Moment) -> Bool {
  @from <= at < @until and warnings.is_needed(warning, @line, @restrictions, @table, at)
}

// The signs serve every warning of the day, and none is slower or farther out than some moment
// needs.
pub spec fn Day.requires(self, signs: [Warning]) -> Bool {
  opaque
  (every warning: Warning, at: Moment {
    if @needs(warning, at) { is_served(warning, signs) }
  })
    and every sign in signs {
      (any warning: Warning, at: Moment {
        @needs(warning, at) and drop_of(warning) == drop_of(sign) and warning.speed == sign.speed
      })
        and any warning: Warning, at: Moment {
          @needs(warning, at) and drop_of(warning) == drop_of(sign) and warning.at_m == sign.at_m
        }
    }
}

// No restriction comes or goes from one moment of the day until just before a later one.
spec fn Day.is_steady(self, from: Moment, until: Moment) -> Bool {
  @from <= from < until <= @until and every one in @restrictions {
    every at: Moment {
      if from <= at < until { one.is_in_force(at) == one.is_in_force(from) }
    }
  }
}

// Returns the day's two ends, and each time between them when a restriction comes or goes, in
// order.
fn Day.turns(self) -> List<Moment> {
  claim result.size > 0 and result[0] == @from and result[result.size - 1] == @until
  claim every next in 1..result.size { @is_steady(result[next - 1], result[next]) }

  var turns: List<Moment> = [@from, @until]
  for done, one in @restrictions {
    invariant turns.has(@from) and turns.has(@until)
    invariant every turn in turns { @from <= turn <= @until }
    invariant every other in @restrictions[..done] {
      (from, until) = other.in_force_within(@from, @until)
      if from < until { turns.has(from) and turns.has(until) }
    }

    (from, until) = one.in_force_within(@from, @until)
    if from < until { turns.extend([from, until]) }
  }

  turns.sort()
  turns.dedup()
  turns
}

fn Day.warnings_throughout(
  self,
  table: DistanceLookup,
  from: Moment,
  until: Moment,
) -> List<Warning> {
  proved require @is_steady(from, until) and table.rows == @table
  claim every warning: Warning, at: Moment {
    if from <= at < until { result.has(warning) == @needs(warning, at) }
  }

  prove every warning: Warning, at: Moment {
    if from <= at < until { @needs(warning, at) == @needs(warning, from) }
  } by {
    warnings.needs_are_alike(warning, @line, @restrictions, @table, at, from)
  }

  warnings.warnings_at(@line, @restrictions, table, :increasing, from)
    + warnings.warnings_at(@line, @restrictions, table, :decreasing, from)
}

// Every warning that a day needs, and when.
pub type Needs { pub readonly day: Day, pub readonly spells: Spells }
  claim every warning: Warning, at: Moment { @spells.has(warning, at) == @day.needs(warning, at) }

pub fn Needs.new(take day: Day) -> Needs {
  claim result.day == old day

  table = DistanceLookup(day.table, day.line.speed, day.restrictions.map(one => one.speed))
  turns = day.turns()
  var found = Spells()
  for next in 1..turns.size {
    invariant every warning: Warning, at: Moment {
      found.has(warning, at) == (day.needs(warning, at) and at < turns[next - 1])
    }

    (from, until) = (turns[next - 1], turns[next])
    found.add_all(day.warnings_throughout(table, from, until), from, until)
  }

  Needs { day, spells: found }
}

// Returns a sign for each drop of the day, in the same order as one moment's warnings.
pub fn Needs.signs(self) -> Signs {
  claim @day.requires(result)

  @spells.strictest()
}

// With a day's signs on the ground, none of its moments has an unwarned drop.
pub proof fn no_moment_is_unwarned(
  day: Day,
  signs: [Warning],
  at: Moment,
  needed: [Warning],
  unwarned: [Warning],
) {
  require day.requires(signs) and day.from <= at < day.until
  require warnings.are_required(needed, day.line, day.restrictions, day.table, at)
  require are_unserved(unwarned, needed, signs)
  claim unwarned.is_empty()

  prove every warning in needed { day.needs(warning, at) }
}
