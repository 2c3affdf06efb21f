// Works out what a crew has to do to turn one set of signs into another.
import json { Json }
import ./warnings { Warning }

// A sign is known by the drop that it warns of, since two signs can stand at one post.
fn is_same_drop(sign: Warning, other: Warning) -> Bool {
  sign.drop_m == other.drop_m and sign.direction == other.direction
}

pub type Signs = List<Warning>
  where every i in 0..it.size {
    every j in 0..i { not is_same_drop(it[i], it[j]) }
  }

// The sign for a drop has to show another speed, or stand at another post, or both.
pub data Change is Json { from: Warning, to: Warning }

pub data Changes is Json { install: List<Warning>, change: List<Change>, remove: List<Warning> }

spec fn Changes.puts_up(self, sign: Warning) -> Bool {
  @install.has(sign) or any change in @change { change.to == sign }
}

spec fn Changes.takes_down(self, sign: Warning) -> Bool {
  @remove.has(sign) or any change in @change { change.from == sign }
}

pub fn between(previous: Signs, required: Signs) -> Changes {
  // Applying the changes to the previous signs gives exactly the required ones.
  claim every sign: Warning {
    required.has(sign)
      == (result.puts_up(sign) or (previous.has(sign) and not result.takes_down(sign)))
  }

  // No crew is sent to a sign that isn't there, or to one that's already right.
  claim every sign: Warning {
    if result.takes_down(sign) { previous.has(sign) and not required.has(sign) }
  }

  claim every sign: Warning {
    if result.puts_up(sign) { not previous.has(sign) }
  }

  var changes = Changes { install: [], change: [], remove: [] }
  for done, sign in previous {
    invariant every one: Warning {
      changes.takes_down(one) == (previous[..done].has(one) and not required.has(one))
    }

    invariant every one: Warning {
      changes.puts_up(one)
        == (required.has(one)
          and previous[..done].any(other => other != one and is_same_drop(one, other)))
    }

    match required.first_where(other => is_same_drop(sign, other)) {
      none => changes.remove.push(sign)
      some(to) => if to != sign { changes.change.push(Change { from: sign, to }) }
    }
  }

  changes.install = required.filter(sign => not previous.any(other => is_same_drop(sign, other)))
  changes
}
