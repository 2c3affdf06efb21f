// Says why each of a day's signs is there, by naming the restrictions that make its drop.
import json { Json }
import server/row_ids { Id }
import ./access { Restrictions }
import ./days { Day, Needs }
import ./restriction { Restriction }
import ./signs { Warning, drop_of }
import ./units { Speed }

// A restriction that makes a sign's drop, and when in the day it's in force.
pub data Cause is Json {
  id: Id<Restrictions>,
  job: Text,
  speed: Speed,
  from: Moment,
  until: Moment,
}

pub data Reason is Json { sign: Warning, restrictions: List<Cause> }

// At some moment it's in force, a train enters it at the sign's drop, and a warning is needed there
// at its speed.
spec fn makes_drop(day: Day, one: Restriction, sign: Warning) -> Bool {
  one.direction == sign.direction
    and sign.drop_m == (if one.direction == :increasing { one.from_m } else { one.to_m })
    and any warning: Warning, at: Moment {
      one.is_in_force(at)
        and day.needs(warning, at)
        and drop_of(warning) == drop_of(sign)
        and warning.speed == one.speed
    }
}

spec fn is_cause(day: Day, cause: Cause, one: Restriction) -> Bool {
  (cause.id == one.id and cause.job == one.job and cause.speed == one.speed) and every at: Moment {
    (cause.from <= at < cause.until) == (day.from <= at < day.until and one.is_in_force(at))
  }
}

// Each sign has a reason, in their order, with exactly the restrictions that make its drop.
pub spec fn are_reasons(day: Day, signs: [Warning], reasons: [Reason]) -> Bool {
  reasons.size == signs.size and every i, reason in reasons {
    reason.sign == signs[i] and are_causes(day, reason.restrictions, reason.sign)
  }
}

spec fn are_causes(day: Day, causes: [Cause], sign: Warning) -> Bool {
  makers = day.restrictions.filter(one => makes_drop(day, one, sign))
  causes.size == makers.size and every i, cause in causes { is_cause(day, cause, makers[i]) }
}

pub fn reasons_for(needs: Needs, signs: [Warning]) -> List<Reason> {
  claim are_reasons(needs.day, signs, result)

  signs.map(sign => Reason { sign, restrictions: causes_of(needs, sign) })
}

fn causes_of(needs: Needs, sign: Warning) -> List<Cause> {
  claim are_causes(needs.day, result, sign)

  needs.day.restrictions.filter(one => is_reason_for(needs, one, sign)).map(one => {
    (from, until) = one.in_force_within(needs.day.from, needs.day.until)
    Cause { id: one.id, job: one.job, speed: one.speed, from, until }
  })
}

fn is_reason_for(needs: Needs, one: Restriction, sign: Warning) -> Bool {
  claim result == makes_drop(needs.day, one, sign)

  if one.entry_m() != sign.drop_m or one.direction != sign.direction { return false }

  needs.spells.at_drop(sign).any(spell => {
    (from, until) = one.in_force_within(spell.from, spell.until)
    spell.warning.speed == one.speed and from < until
  })
}
