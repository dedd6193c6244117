// Solves linear equations as they come, by Gauss-Jordan elimination, and remembers which lines each
// result follows from.
import ./linear { Linear, Unknown }

pub data Contradiction {}

// A value, and the lines that give it.
pub data Derived { value: Linear, lines: Set<Int> }

// Each solved unknown is given in terms of earlier unknowns that are still free.
pub type Equations { solved: Map<Unknown, Derived> }

pub fn Equations.new() -> Equations { Equations { solved: Map() } }

// Rewrites a value in terms of the free unknowns. If none is left, the equations force it.
pub fn Equations.derive(self, value: Linear) -> Derived {
  var derived = Derived { value: copy value, lines: Set() }
  for unknown, _ in value.terms {
    if @solved.get(unknown) is some(known) { derived.substitute(unknown, known) }
  }

  derived
}

pub fn Equations.resolve(self, value: Linear) -> Linear { @derive(value).value }

// Adds the equation `zero = 0`, which follows from `lines`.
pub fn Equations.add(edit self, zero: Linear, lines: Set<Int>) {
  equation = @derive(zero)
  latest = equation.value.terms.keys().max() else {
    if not equation.value.is_zero() { fail Contradiction {} }
    return
  }

  found = Derived { value: equation.value.solved_for(latest), lines: equation.lines.union(lines) }
  for _, edit other in @solved {
    if other.value.terms.has(latest) { other.substitute(latest, found) }
  }

  @solved[latest] = found
}

fn Derived.substitute(edit self, unknown: Unknown, known: Derived) {
  @value.substitute(unknown, known.value)
  @lines.add_all(known.lines)
}
