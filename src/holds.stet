// Works out which old signs a crew has to leave up, and until when, because the day that's ending
// still needs a warning at their drops.
import json { Json }
import ./changes { Changes, may_stand }
import ./days { Day, Needs }
import ./signs { Warning, drop_of, is_same_drop, is_served, serves }

// An old sign that has to stay as it is until a time. If it's too close or too fast for a warning
// that it's held for, drivers need a caution as well, and `caution_from` is when that first
// happens.
pub data Hold is Json { sign: Warning, until: Moment, caution_from: Moment? = none }

// The moment needs a warning at a sign's drop, and the new signs don't serve it.
spec fn lacks(day: Day, warning: Warning, old_sign: Warning, signs: [Warning], at: Moment) -> Bool {
  day.needs(warning, at) and drop_of(warning) == drop_of(old_sign) and not is_served(warning, signs)
}

// Even a weak sign is better than none, but not than one that's as slow and as far out.
spec fn relies_on(day: Day, old_sign: Warning, signs: [Warning], at: Moment) -> Bool {
  not is_served(old_sign, signs)
    and any warning: Warning { lacks(day, warning, old_sign, signs, at) }
}

spec fn needs_caution(day: Day, old_sign: Warning, signs: [Warning], at: Moment) -> Bool {
  any warning: Warning {
    lacks(day, warning, old_sign, signs, at) and not is_served(warning, [old_sign])
  }
}

// A hold has the first moment that needs a caution, and has none if no moment does.
spec fn dates_caution(day: Day, hold: Hold, signs: [Warning]) -> Bool {
  (every at: Moment {
    if needs_caution(day, hold.sign, signs, at) { hold.caution_from is some(first) and first <= at }
  }) and if hold.caution_from is some(first) { needs_caution(day, hold.sign, signs, first) }
}

// Each sign that may be standing is held for every moment that relies on it, and no longer.
pub spec fn are_holds(
  day: Day,
  holds: [Hold],
  previous: [Warning],
  earlier: [Changes],
  signs: [Warning],
) -> Bool {
  (every sign: Warning, at: Moment {
    if may_stand(sign, previous, earlier) and relies_on(day, sign, signs, at) {
      any hold in holds { hold.sign == sign and at < hold.until }
    }
  })
    and every hold in holds {
      may_stand(hold.sign, previous, earlier)
        and not signs.has(hold.sign)
        and hold.until <= day.until
        and relies_on(day, hold.sign, signs, hold.until - 1us)
        and dates_caution(day, hold, signs)
    }
}

// Returns the holds for the night that ends this day, whose list leads from `previous` to `signs`.
// `earlier` has the changes of the lists that the night already has.
pub fn holds_for(
  needs: Needs,
  previous: [Warning],
  earlier: [Changes],
  signs: [Warning],
) -> List<Hold> {
  claim are_holds(needs.day, result, previous, earlier, signs)

  changes.old_signs(previous, earlier).filter_map(sign => hold_for(needs, sign, signs))
}

// A sign that stays is among `signs`, so it's never held.
fn hold_for(needs: Needs, sign: Warning, signs: [Warning]) -> Hold? {
  claim every at: Moment {
    if relies_on(needs.day, sign, signs, at) { result is some(hold) and at < hold.until }
  }

  claim if result is some(hold) {
    hold.sign == sign
      and hold.until <= needs.day.until
      and relies_on(needs.day, sign, signs, hold.until - 1us)
  }

  claim if result is some(hold) { dates_caution(needs.day, hold, signs) }

  new = signs.filter(other => is_same_drop(other, sign))
  if new.any(other => serves(other, sign)) { return none }

  relying =
    needs.spells.at_drop(sign).filter(spell => not new.any(other => serves(other, spell.warning)))
  last = try relying.max_by(spell => spell.until)
  prove needs.spells.has(last.warning, last.until - 1us)

  beyond_it = relying.filter(spell => not serves(sign, spell.warning))
  prove every spell in beyond_it { needs.spells.has(spell.warning, spell.from) }
  Hold { sign, until: last.until, caution_from: beyond_it.min_by(spell => spell.from)?.from }
}

// Whichever of the night's work a crew has done by a moment, if it has left each sign that the
// newest list still holds, then a warning that the signs it found served is served by those that
// stand. It may have found signs that an earlier list took down, as when a shift has been extended
// since.
pub proof fn a_crew_takes_no_warning_away(
  day: Day,
  previous: [Warning],
  earlier: [Changes],
  signs: [Warning],
  holds: [Hold],
  found: [Warning],
  standing: [Warning],
  at: Moment,
  needed: Warning,
) {
  require are_holds(day, holds, previous, earlier, signs)
  require every sign in found { may_stand(sign, previous, earlier) }
  require every hold in holds {
    if at < hold.until and found.has(hold.sign) { standing.has(hold.sign) }
  }

  require every sign in found {
    standing.has(sign) or every new in signs {
      if drop_of(new) == drop_of(sign) { standing.has(new) }
    }
  }

  claim if day.needs(needed, at) and is_served(needed, found) { is_served(needed, standing) }

  // Nor is a drop that needs a warning left bare, however weak the sign that it had.
  claim if day.needs(needed, at) and (any sign in found { drop_of(sign) == drop_of(needed) }) {
    any sign in standing { drop_of(sign) == drop_of(needed) }
  }
}
