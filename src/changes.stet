// Works out what a crew has to do to turn one set of signs into another.
import json { Json }
import ./signs { Drop, Signs, Warning, drop_of, is_same_drop }

// The sign for a drop has to show another speed, or stand at another post, or both.
pub data Change is Json { from: Warning, to: Warning }

pub data Changes is Json { install: List<Warning>, change: List<Change>, remove: List<Warning> }

spec fn Changes.puts_up(self, sign: Warning) -> Bool {
  @install.has(sign) or any change in @change { change.to == sign }
}

pub spec fn Changes.takes_down(self, sign: Warning) -> Bool {
  @remove.has(sign) or any change in @change { change.from == sign }
}

// Returns the signs that are removed, and then those that are changed.
pub fn Changes.taken_down(self) -> List<Warning> {
  claim every sign: Warning { result.has(sign) == @takes_down(sign) }

  @remove + @change.map(change => change.from)
}

// Applying the changes to the previous signs gives exactly the required ones.
spec fn Changes.lead_to(self, previous: [Warning], required: [Warning]) -> Bool {
  every sign: Warning {
    required.has(sign) == (@puts_up(sign) or (previous.has(sign) and not @takes_down(sign)))
  }
}

// No crew is sent to a sign that isn't there, or to one that's already right.
spec fn Changes.are_all_needed(self, previous: [Warning], required: [Warning]) -> Bool {
  (every sign: Warning {
    if @takes_down(sign) { previous.has(sign) and not required.has(sign) }
  })
    and every sign: Warning {
      if @puts_up(sign) { not previous.has(sign) }
    }
}

// A change stays with its drop, and no drop has two items. So nothing is listed twice, and a sign
// that could be changed is never removed and installed.
spec fn Changes.have_one_item_per_drop(self) -> Bool {
  (every change in @change { drop_of(change.from) == drop_of(change.to) })
    and every drop: Drop { @items_for(drop) <= 1 }
}

spec fn Changes.items_for(self, drop: Drop) -> Int {
  @install.count(sign => drop_of(sign) == drop)
    + @change.count(change => drop_of(change.from) == drop)
    + @remove.count(sign => drop_of(sign) == drop)
}

pub spec fn Changes.are_between(self, previous: [Warning], required: [Warning]) -> Bool {
  @lead_to(previous, required) and @are_all_needed(previous, required) and @have_one_item_per_drop()
}

pub fn between(previous: Signs, required: Signs) -> Changes {
  claim result.are_between(previous, required)

  var changes = Changes { install: [], change: [], remove: [] }
  for done, sign in previous {
    invariant every one: Warning {
      changes.takes_down(one) == (previous[..done].has(one) and not required.has(one))
    }

    invariant every one: Warning {
      changes.puts_up(one)
        == (required.has(one)
          and previous[..done].any(other => other != one and is_same_drop(one, other)))
    }

    invariant changes.install.is_empty() and changes.have_one_item_per_drop()
    invariant every drop: Drop {
      if changes.items_for(drop) > 0 { previous[..done].any(other => drop_of(other) == drop) }
    }

    match required.first_where(other => is_same_drop(sign, other)) {
      none => changes.remove.push(sign)
      some(to) => if to != sign { changes.change.push(Change { from: sign, to }) }
    }
  }

  changes.install = required.filter(sign => not previous.any(other => is_same_drop(sign, other)))
  changes
}

// A crew may not yet have done the work of the night's earlier lists. So a sign may be standing if
// the last of them left it, or if any of them removed or changed it.
pub spec fn may_stand(sign: Warning, previous: [Warning], earlier: [Changes]) -> Bool {
  previous.has(sign) or any list in earlier { list.takes_down(sign) }
}

// However often a night is issued, it loses sight of no sign that stood when it began.
pub proof fn no_list_forgets_a_sign(
  sign: Warning,
  previous: [Warning],
  earlier: [Changes],
  list: Changes,
  left: [Warning],
) {
  require list.are_between(previous, left) and may_stand(sign, previous, earlier)
  claim may_stand(sign, left, earlier + [list])
}

// Returns the signs that a plan may have to hold, each once and in the order of its holds.
pub fn old_signs(previous: [Warning], earlier: [Changes]) -> List<Warning> {
  claim every sign: Warning { result.has(sign) == may_stand(sign, previous, earlier) }

  Set.of(previous + earlier.flat_map(list => list.taken_down())).keys()
}
