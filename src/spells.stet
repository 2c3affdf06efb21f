// Keeps warnings by their drop, with the times at which each is needed.
import ./signs { Drop, Signs, Warning, drop_of, is_served }

// A warning that's needed from one moment until just before another.
pub data Spell { warning: Warning, from: Moment, until: Moment } where from < until

pub type Spells { by_drop: Map<Drop, List<Spell>> }
  claim every drop, spells in @by_drop {
    spells.size > 0 and every spell in spells { drop_of(spell.warning) == drop }
  }

spec fn is_in(spells: [Spell], warning: Warning, at: Moment) -> Bool {
  any spell in spells { spell.warning == warning and spell.from <= at < spell.until }
}

pub spec fn Spells.has(self, warning: Warning, at: Moment) -> Bool {
  @by_drop.get(drop_of(warning)) is some(spells) and is_in(spells, warning, at)
}

pub fn Spells.new() -> Spells {
  claim every warning: Warning, at: Moment { not result.has(warning, at) }

  Spells { by_drop: Map() }
}

pub fn Spells.add_all(edit self, needed: [Warning], from: Moment, until: Moment) {
  require from < until
  claim every warning: Warning, at: Moment {
    @has(warning, at)
      == ((old self).has(warning, at) or (needed.has(warning) and from <= at < until))
  }

  for one in needed { @add(Spell { warning: one, from, until }) }
}

fn Spells.add(edit self, new: Spell) {
  claim every warning: Warning, at: Moment {
    @has(warning, at)
      == ((old self).has(warning, at) or (warning == new.warning and new.from <= at < new.until))
  }

  join(edit @by_drop.get_or_insert(new.warning.drop(), []), new)
}

// Most warnings go on from one turn of the day to the next, so this keeps the lists short.
fn join(edit spells: List<Spell>, new: Spell) {
  claim spells.size > 0
  claim every spell in spells { spell.warning == new.warning or (old spells).has(spell) }
  claim every warning: Warning, at: Moment {
    is_in(spells, warning, at)
      == (is_in(old spells, warning, at) or (warning == new.warning and new.from <= at < new.until))
  }

  if edit spells.last() is some(last) and last.warning == new.warning and last.until == new.from {
    last.until = new.until
  } else {
    spells.push(new)
  }
}

// Returns the spells of all the warnings for a sign's drop.
pub fn Spells.at_drop(self, sign: Warning) -> [Spell] {
  claim every spell in result { drop_of(spell.warning) == drop_of(sign) }
  claim every spell in result {
    every at: Moment {
      if spell.from <= at < spell.until { @has(spell.warning, at) }
    }
  }

  claim every warning: Warning, at: Moment {
    if drop_of(warning) == drop_of(sign) and @has(warning, at) {
      any spell in result { spell.warning == warning and spell.from <= at < spell.until }
    }
  }

  @by_drop.get(sign.drop()) else []
}

spec fn Spells.account_for(self, sign: Warning) -> Bool {
  (any warning: Warning, at: Moment {
    @has(warning, at) and drop_of(warning) == drop_of(sign) and warning.speed == sign.speed
  })
    and any warning: Warning, at: Moment {
      @has(warning, at) and drop_of(warning) == drop_of(sign) and warning.at_m == sign.at_m
    }
}

// Returns one sign for each drop, in the same order as one moment's warnings.
pub fn Spells.strictest(self) -> Signs {
  claim every warning: Warning, at: Moment {
    if @has(warning, at) { is_served(warning, result) }
  }

  claim every sign in result { @account_for(sign) }

  var signs = List<Warning>()
  for _, spells in @by_drop {
    // Each sign so far takes its speed and its post from warnings that are needed.
    invariant every sign in signs { @account_for(sign) }

    prove every spell in spells { @has(spell.warning, spell.from) }
    signs.push(strictest_of(spells))
  }

  signs.sorted_by(sign => (Int(sign.direction), sign.drop_m))
}

// The lowest speed and the farthest post may come from different moments.
fn strictest_of(spells: [Spell]) -> Warning {
  proved require spells.size > 0
    and every spell in spells { drop_of(spell.warning) == drop_of(spells[0].warning) }
  claim every spell in spells {
    drop_of(spell.warning) == drop_of(result)
      and result.speed <= spell.warning.speed
      and result.lead() >= spell.warning.lead()
  }

  claim any spell in spells { spell.warning.speed == result.speed }
  claim any spell in spells { spell.warning.at_m == result.at_m }

  slowest = spells.min_by(spell => spell.warning.speed) else never
  farthest = match slowest.warning.direction {
    :increasing => spells.min_by(spell => spell.warning.at_m) else never
    :decreasing => spells.max_by(spell => spell.warning.at_m) else never
  }

  Warning { ..farthest.warning, speed: slowest.warning.speed }
}
