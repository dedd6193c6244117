// Tells which values depend on an illegible fraction of an unknown share. The solver only keeps
// such a product between bounds, so it can't tell whether what's said of one can be true.
import ./equations { Contradiction, Equations }
import ./linear { Linear, Unknown }
import ./puzzle { Puzzle }

pub type Unsolved {
  // Each amount that's a known fraction of another. The statements' own equations are left out,
  // since they'd hide a product behind the value that's stated for it.
  multiples: Equations = Equations.new(),
  // The products whose factors are both unknown, and each unknown fraction of what depends on one.
  amounts: Set<Unknown> = Set(),
}

// `forced` has all that the documents force.
pub fn Unsolved.new(puzzle: Puzzle, forced: Equations) -> Unsolved {
  var unsolved = Unsolved {}
  for unknown, origin in puzzle.origins {
    :product(factors) = origin else continue
    if is_open(factors.fraction, forced) and is_open(factors.base, forced) {
      unsolved.amounts.add(unknown)
    }
  }

  // The rest can take as long as solving did.
  if unsolved.amounts.is_empty() { return unsolved }
  for fact in puzzle.facts {
    :product(factors, value) = fact else continue
    fraction = forced.resolve(factors.fraction).known() else continue
    zero = value.minus(factors.base.times(fraction))
    unsolved.multiples.add(zero, Set()) catch Contradiction {} {
      panic("the forced equations have this one too")
    }
  }

  for unknown, origin in puzzle.origins {
    :product(factors) = origin else continue
    if is_open(factors.fraction, forced) and unsolved.affects(factors.base) {
      unsolved.amounts.add(unknown)
    }
  }

  unsolved
}

fn is_open(value: Linear, forced: Equations) -> Bool { forced.resolve(value).known() is none }

pub fn Unsolved.affects(self, value: Linear) -> Bool {
  @multiples.resolve(value).terms.any((unknown, _) => @amounts.has(unknown))
}
