// Solves linear equations as they come, by Gauss-Jordan elimination, and remembers which lines each
// result follows from.
import ./linear { Linear, Unknown, World }
import ./ratio { Ratio }

pub data Contradiction {}

// A value, and the lines that give it.
pub data Derived { value: Linear, lines: Set<Int> }

// Each solved unknown is given in terms of earlier unknowns that are still free.
pub type Equations { solved: Map<Unknown, Derived> }
  claim every _, derived in @solved { is_free_of(derived.value, @solved) }

spec fn is_free_of(value: Linear, solved: Map<Unknown, Derived>) -> Bool {
  every unknown: Unknown {
    if value.terms.has(unknown) { not solved.has(unknown) }
  }
}

// Says that all the equations so far are true of these values of the unknowns.
pub spec fn Equations.hold_in(self, world: World) -> Bool {
  every unknown, derived in @solved { world.value(unknown) == derived.value.at(world) }
}

pub fn Equations.new() -> Equations {
  claim every world: World { result.hold_in(world) }

  Equations { solved: Map() }
}

// Rewrites a value in terms of the free unknowns. If none is left, the equations force it.
pub fn Equations.derive(self, value: Linear) -> Derived {
  claim every world: World {
    if @hold_in(world) { result.value.at(world) == value.at(world) }
  }

  claim is_free_of(result.value, @solved)

  var derived = Derived { value: copy value, lines: Set() }
  for unknown, _ in value.terms {
    invariant every other: Unknown {
      if derived.value.terms.has(other) and @solved.has(other) { _rest.has(other) }
    }

    if @solved.get(unknown) is some(known) { derived.substitute(unknown, known) }
  }

  derived
}

pub fn Equations.resolve(self, value: Linear) -> Linear {
  claim every world: World {
    if @hold_in(world) { result.at(world) == value.at(world) }
  }

  @derive(value).value
}

// Adds the equation `zero = 0`, which follows from `lines`.
pub fn Equations.add(edit self, zero: Linear, lines: Set<Int>) {
  // It rules out just the values that break the equation, and fails only if that's all of them.
  claim every world: World {
    ((old self).hold_in(world) and zero.at(world) == Ratio.zero()) == (succeeds and @hold_in(world))
  }

  equation = @derive(zero)
  latest = equation.value.terms.keys().max() else {
    if not equation.value.is_zero() { fail Contradiction {} }
    return
  }

  found = Derived { value: equation.value.solved_for(latest), lines: equation.lines.union(lines) }
  for _, edit other in @solved {
    invariant every unknown: Unknown { @solved.has(unknown) == (old @solved).has(unknown) }
    invariant every unknown, now in @solved {
      (old @solved).get(unknown) is some(was)
        and if _rest.has(unknown) {
          identical(now, was)
        } else {
          is_free_of(now.value, old @solved)
            and not now.value.terms.has(latest)
            and every world: World {
              if world.value(latest) == found.value.at(world) {
                now.value.at(world) == was.value.at(world)
              }
            }
        }
    }

    if other.value.terms.has(latest) { other.substitute(latest, found) }
  }

  spec updated = @solved
  spec value = found.value
  @solved[latest] = found
  prove not (old @solved).has(latest)
  prove every world: World {
    if @hold_in(world) { (old self).hold_in(world) }
  } by {
    prove world.value(latest) == value.at(world)
    prove every unknown, was in old @solved { world.value(unknown) == was.value.at(world) } by {
      prove updated.get(unknown) is some(now)
        and identical(@solved.get(unknown), some(now))
        and world.value(unknown) == now.value.at(world)
    }
  }

  prove every world: World {
    if @hold_in(world) { world.value(latest) == value.at(world) }
  }
}

pub fn Derived.citing(take self, lines: Set<Int>) -> Derived {
  Derived { value: @value, lines: @lines.union(lines) }
}

fn Derived.substitute(edit self, unknown: Unknown, known: Derived) {
  @value.substitute(unknown, known.value)
  @lines.add_all(known.lines)
}
