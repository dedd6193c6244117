// Works out what the documents force the unknowns to be.
import ./equations { Contradiction, Equations }
import ./linear { Linear }
import ./puzzle { Factors, Puzzle }

// `lines` can't all be true.
pub data Conflict { lines: List<Int> }

pub data Solution { equations: Equations, conflicts: List<Conflict> = [] }

pub fn solve(puzzle: Puzzle) -> Solution {
  lines = puzzle.lines()
  equations = settle(puzzle, Set.of(lines)) catch Contradiction {} {
    return Solution { equations: Equations.new(), conflicts: [Conflict { lines }] }
  }

  Solution { equations }
}

// Uses what these lines say, and no others.
fn settle(puzzle: Puzzle, lines: Set<Int>) -> Equations {
  var equations = Equations.new()
  for fact in puzzle.facts {
    if fact is :equation(line, zero) and lines.has(line) { equations.add(zero, Set.of([line])) }
  }

  unfold_products(puzzle, edit equations)
  equations
}

// Once a factor is known, its product is a linear equation too, which may give another's factor.
fn unfold_products(puzzle: Puzzle, edit equations: Equations) {
  var unfolded = Set<Int>()
  loop {
    before = unfolded.size
    for at, fact in puzzle.facts {
      :product(factors, value) = fact else continue
      if not unfolded.has(at) and unfold(factors, value, edit equations) { unfolded.add(at) }
    }

    if unfolded.size == before { return }
  }
}

// Returns false if both factors are still unknown.
fn unfold(factors: Factors, value: Linear, edit equations: Equations) -> Bool {
  for (one, other) in [(factors.fraction, factors.base), (factors.base, factors.fraction)] {
    derived = equations.derive(one)
    known = derived.value.known() else continue
    equations.add(value.minus(other.times(known)), derived.lines)
    return true
  }

  false
}
