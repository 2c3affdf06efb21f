// A temporary speed restriction, and when it's in force.
import json { Json }
import sql { Row }
import server/row_ids { Id }
import ./access { Restrictions }
import ./speeds { Stretch }
import ./units { Direction, Post, Speed }

pub type Status = proposed | approved | rejected | withdrawn | lifted
pub Status is Json
pub Status is Row

pub data Restriction is Json, Row {
  id: Id<Restrictions>,
  track_id: Int,
  direction: Direction,
  from_m: Post,  // This is the lower post, in either direction.
  to_m: Post,
  speed: Speed,
  starts_at: Moment,
  ends_at: Moment?,  // With none, it lasts until it's lifted.
  job: Text,
  status: Status,
  proposed_by: Int,
  approved_by: Int?,
  approved_at: Moment?,
  closed_by: Int?,  // Who rejected, withdrew or lifted it.
  closed_at: Moment?,
} where from_m < to_m

// Returns when it comes into force, or none if it hasn't been approved. It may be canceled before
// then.
pub fn Restriction.in_force_from(self) -> Moment? { max(@starts_at, try @approved_at) }

// An approval or a lifting only counts from when it's made, so neither changes an earlier moment.
pub fn Restriction.is_in_force(self, at: Moment) -> Bool {
  claim result
    == (@approved_at is some(approval)
      and approval <= at
      and @starts_at <= at
      and not (@ends_at is some(end) and end <= at)
      and not (@closed_at is some(lifting) and lifting <= at))

  since = @in_force_from() else return false
  since <= at and [@ends_at, @closed_at].all(stop => stop is not some(until) or at < until)
}

// Returns the part of a span in which it's in force, which is empty if there's none.
pub fn Restriction.in_force_within(self, from: Moment, until: Moment) -> (Moment, Moment) {
  claim every at: Moment {
    (result.0 <= at < result.1) == (from <= at < until and @is_in_force(at))
  }

  since = @in_force_from() else return (from, from)
  (max(from, since), min(until, min(@ends_at else until, @closed_at else until)))
}

// The post at which a train enters it.
pub fn Restriction.entry_m(self) -> Post {
  match @direction {
    :increasing => @from_m
    :decreasing => @to_m
  }
}

pub fn Restriction.lifted(self, controller_id: Int, when: Moment) -> Restriction {
  // It ends at once, and is as it was at every earlier moment.
  claim every at: Moment {
    if @closed_at is none { result.is_in_force(at) == (@is_in_force(at) and at < when) }
  }

  claim self
    == Restriction { ..result, status: @status, closed_by: @closed_by, closed_at: @closed_at }

  Restriction { ..self, status: :lifted, closed_by: controller_id, closed_at: when }
}

pub spec fn Restriction.applies(self, direction: Direction, at: Moment, meter: Int) -> Bool {
  @direction == direction and @is_in_force(at) and @from_m <= meter < @to_m
}

// The lowest applicable limit on one meter of a track, at one moment.
pub spec fn lowest(
  line_speed: Int,
  all: [Restriction],
  direction: Direction,
  at: Moment,
  meter: Int,
) -> Int {
  claim result <= line_speed
  claim every one in all {
    if one.applies(direction, at, meter) { result <= one.speed }
  }

  claim result == line_speed
    or any one in all { one.applies(direction, at, meter) and result == one.speed }

  last = all.last() else return line_speed
  others = lowest(line_speed, all[..all.size - 1], direction, at, meter)
  if last.applies(direction, at, meter) { min(others, last.speed) } else { others }
}

// The stretches run from one end of the line to the other, and give each meter its lowest limit.
pub spec fn is_profile(
  stretches: [Stretch],
  line: Stretch,
  all: [Restriction],
  direction: Direction,
  at: Moment,
) -> Bool {
  stretches.size > 0
    and speeds.is_chain(stretches)
    and stretches[0].from_m == line.from_m
    and stretches[stretches.size - 1].to_m == line.to_m
    and (every meter in line.from_m..line.to_m {
      any stretch in stretches { stretch.covers(meter) }
    })
    and every stretch in stretches {
      every meter in stretch.from_m..stretch.to_m {
        stretch.speed == lowest(line.speed, all, direction, at, meter)
      }
    }
}

// Returns the speed profile of one direction of a track at one moment, from its lowest post up.
pub fn profile_at(
  line: Stretch,
  all: [Restriction],
  direction: Direction,
  at: Moment,
) -> List<Stretch> {
  claim is_profile(result, line, all, direction, at)

  var limits = List<Stretch>()
  for done, one in all {
    invariant every meter in line.from_m..line.to_m {
      speeds.governing(line.speed, limits, meter)
        == lowest(line.speed, all[..done], direction, at, meter)
    }

    if one.direction == direction and one.is_in_force(at) {
      limits.push(Stretch { from_m: one.from_m, to_m: one.to_m, speed: one.speed })
    }
  }

  speeds.profile(line, limits)
}

// The restrictions that are loaded for a span of time. This is the condition in the SQL of
// `loading.restrictions_during`, and a test compares the two.
pub fn Restriction.is_loaded_for(self, first: Moment, last: Moment) -> Bool {
  @approved_at is some(approval)
    and approval <= last
    and @starts_at <= last
    and not (@ends_at is some(end) and end <= first)
    and not (@closed_at is some(closing) and closing <= first)
}

// At any moment of the span, the rows that are loaded give each meter the limit that all of the
// track's rows would. Profiles and signs depend on nothing else about them.
pub proof fn loading_misses_nothing(
  line_speed: Int,
  stored: [Restriction],
  loaded: [Restriction],
  first: Moment,
  last: Moment,
  direction: Direction,
  at: Moment,
  meter: Int,
) {
  require first <= at <= last
  require every one in loaded { stored.has(one) }
  require every one in stored {
    if one.is_loaded_for(first, last) { loaded.has(one) }
  }

  claim lowest(line_speed, loaded, direction, at, meter)
    == lowest(line_speed, stored, direction, at, meter)
}

// When one restriction is lifted, each of the others still holds on all of its meters, and no
// meter outside the lifted one changes speed.
pub proof fn lifting_spares_the_others(
  line_speed: Int,
  all: [Restriction],
  index: Int,
  controller_id: Int,
  when: Moment,
  direction: Direction,
  at: Moment,
  meter: Int,
) {
  require 0 <= index < all.size

  spec after = all.with_item_at(index, all[index].lifted(controller_id, when))
  spec speed_after = lowest(line_speed, after, direction, at, meter)
  claim every place, other in all {
    if place != index and other.applies(direction, at, meter) { speed_after <= other.speed }
  }

  claim if not (all[index].from_m <= meter < all[index].to_m) {
    speed_after == lowest(line_speed, all, direction, at, meter)
  }
}
