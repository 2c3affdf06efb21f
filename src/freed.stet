// The drops that a night's lists have freed. A crew may remove or change their signs at any time
// before the morning, and nobody tells us when it has.
import json { AsText, Json }
import sql { Row }
import time { Date }
import ./changes { Changes }
import ./holds { Hold }
import ./signs { Drop, Warning, drop_of, is_served, unserved }

// What a plan tells a crew. One from before there were holds kept no sign up.
pub data Orders is Json { changes: Changes, signs: List<Warning>, holds: List<Hold> = [] }

// A list that's issued but not yet due, so its work may or may not have been done.
pub data PendingList is Row { night: Date, issued_at: Moment, orders: AsText<Orders> }

// The list is for that night, and removes or changes a sign at the drop.
spec fn PendingList.has_work(self, night: Date, drop: Drop) -> Bool {
  opaque
  @night == night and any sign: Warning {
    @orders.value.changes.takes_down(sign) and drop_of(sign) == drop
  }
}

spec fn has_work(lists: [PendingList], night: Date, drop: Drop) -> Bool {
  any list in lists { list.has_work(night, drop) }
}

fn PendingList.work(self) -> List<(Date, Drop)> {
  claim every night: Date, drop: Drop { result.has((night, drop)) == @has_work(night, drop) }

  @orders.value.changes.taken_down().map(sign => (@night, sign.drop()))
}

// A crew may do a list's work on a drop at this time. The list is its night's newest, and its holds
// there have ended.
spec fn may_work(lists: [PendingList], index: Int, drop: Drop, when: Moment) -> Bool {
  list = lists.get(index) else return false
  next = lists[index + 1..].first_where(later => later.night == list.night)
  list.issued_at <= when
    and not (next is some(newer) and newer.issued_at < when)
    and every hold in list.orders.value.holds {
      if drop_of(hold.sign) == drop { hold.until <= when }
    }
}

// By this moment, the list has freed the warning's drop, and its signs don't serve the warning.
spec fn may_leave_unserved(lists: [PendingList], index: Int, needed: Warning, at: Moment) -> Bool {
  list = lists.get(index) else return false
  has_work(lists[..index + 1], list.night, drop_of(needed))
    and (any when: Moment { when <= at and may_work(lists, index, drop_of(needed), when) })
    and not is_served(needed, list.orders.value.signs)
}

// `ended` is the last night to have ended by the moment.
pub spec fn may_be_left_unserved(
  needed: Warning,
  lists: [PendingList],
  ended: Date,
  at: Moment,
) -> Bool {
  opaque
  any index, list in lists {
    ended.is_before(list.night) and may_leave_unserved(lists, index, needed, at)
  }
}

// Returns those of a moment's warnings that a crew may have left with no sign that serves them.
pub fn left_unserved(
  needed: [Warning],
  lists: [PendingList],
  ended: Date,
  at: Moment,
) -> Set<Warning> {
  claim every warning in needed {
    result.has(warning) == may_be_left_unserved(warning, lists, ended, at)
  }

  var found = Set<Warning>(), work = Set<(Date, Drop)>()
  for index, list in lists {
    invariant every night: Date, drop: Drop {
      if ended.is_before(night) {
        work.has((night, drop)) == has_work(lists[..index], night, drop)
      }
    }

    invariant every warning in needed {
      found.has(warning) == any done in 0..index {
        ended.is_before(lists[done].night) and may_leave_unserved(lists, done, warning, at)
      }
    }

    if not ended.is_before(list.night) { continue }

    work.extend(list.work())
    found.extend(left_unserved_by(lists, index, needed, work, at))
  }

  found
}

// `work` has each night's drops where a sign is removed or changed, up to and including this list.
fn left_unserved_by(
  lists: [PendingList],
  index: Size,
  needed: [Warning],
  work: Set<(Date, Drop)>,
  at: Moment,
) -> List<Warning> {
  proved require index < lists.size and every drop: Drop {
    work.has((lists[index].night, drop)) == has_work(lists[..index + 1], lists[index].night, drop)
  }

  claim every warning in needed {
    result.has(warning) == may_leave_unserved(lists, index, warning, at)
  }

  list = lists[index]
  orders = list.orders.value

  // Holds only run out, so the last time that a crew could go by this list is the worst.
  next = lists[index + 1..].first_where(later => later.night == list.night)
  latest = min(at, next?.issued_at else at)
  if latest < list.issued_at { return [] }

  held = Set.of(orders.holds.filter(hold => latest < hold.until).map(hold => hold.sign.drop()))
  prove every drop: Drop { held.has(drop) != may_work(lists, index, drop, latest) }
  freed = needed.filter(one => work.has((list.night, one.drop())) and not held.has(one.drop()))
  unserved(freed, orders.signs)
}
