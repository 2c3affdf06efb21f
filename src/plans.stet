// Makes a night's plan, from the signs that it starts with and the two days around its morning.
import json { Json }
import ./changes { Changes }
import ./days { Day, Needs }
import ./flags { Flags }
import ./holds { Hold, are_holds, holds_for }
import ./reasons { Reason, are_reasons, reasons_for }
import ./signs { Signs, Warning }
import ./tracks { Track }

pub data Plan is Json {
  morning: Moment,
  changes: Changes,
  signs: Signs,  // What stands once the changes are made.
  flags: Flags,

  // The ids of restrictions that start or end in the day. A start at a morning is in the day that
  // it opens, and an end in the day that it closes.
  starting_that_day: List<Int>,
  ending_that_day: List<Int>,

  // These are only none in a list that was issued before there were such things.
  reasons: List<Reason>? = none,
  holds: List<Hold>? = none,
}

// A restriction starts in the day that has its first moment, and ends in the one that has its last.
// Every moment is in just one day, so none is missed or named twice.
spec fn are_starts_and_ends(day: Day, starting: [Int], ending: [Int]) -> Bool {
  starts = day.restrictions.filter(one => day.from <= one.starts_at < day.until)
  ends = day.restrictions.filter(
    one => one.ends_at is some(end) and day.from.micros() <= end.micros() - 1 < day.until.micros()
  )
  starting == starts.map(one => one.id.value) and ending == ends.map(one => one.id.value)
}

// A plan's signs are those that its day requires, its changes lead to them from the previous signs,
// and its flags and reasons are theirs. Its holds go by the day before.
pub spec fn Plan.fits(
  self,
  track: Track,
  previous: [Warning],
  earlier: [Changes],
  day_before: Day,
  day: Day,
) -> Bool {
  opaque
  @morning == day.from
    and day.requires(@signs)
    and are_starts_and_ends(day, @starting_that_day, @ending_that_day)
    and @changes.are_between(previous, @signs)
    and @flags.are_for(@signs, track.line(), track.sign_spacing_m)
    and (@reasons is some(reasons) and are_reasons(day, @signs, reasons))
    and (@holds is some(holds) and are_holds(day_before, holds, previous, earlier, @signs))
}

// `earlier` has the changes of the lists that the night already has.
pub fn plan_night(
  track: Track,
  previous: Signs,
  earlier: [Changes],
  day_before: Needs,
  needs: Needs,
) -> Plan {
  claim result.fits(track, previous, earlier, day_before.day, needs.day)

  // `loading.restrictions_during` has already left out proposals and canceled restrictions.
  (morning, next_morning, that_day) = (needs.day.from, needs.day.until, needs.day.restrictions)
  signs = needs.signs()
  Plan {
    morning,
    changes: changes.between(previous, signs),
    signs,
    flags: flags.flag(signs, track.line(), track.sign_spacing_m),
    starting_that_day: that_day
      .filter(one => morning <= one.starts_at < next_morning)
      .map(one => one.id.value),
    ending_that_day: that_day
      .filter(one => one.ends_at is some(end) and morning < end <= next_morning)
      .map(one => one.id.value),
    reasons: reasons_for(needs, signs),
    holds: holds_for(day_before, previous, earlier, signs),
  }
}
