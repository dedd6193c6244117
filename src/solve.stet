// Works out what the documents force the unknowns to be.
import ./equations { Contradiction, Derived, Equations }
import ./fraction { Fraction }
import ./linear { Linear, Unknown }
import ./puzzle { Factors, Puzzle }
import ./region { Region }

// `lines` can't all be true. `impossible` has any fractions that they'd put outside 0 to 1, and
// `set_aside` all the lines that went unused because of it.
pub data Conflict { lines: List<Int>, impossible: List<(Unknown, Fraction)>, set_aside: List<Int> }

// The region is over the unknowns that the equations leave free. It has every point that fits the
// documents. While a product is unsolved, it may have some that don't.
pub data Solution { equations: Equations, region: Region, conflicts: List<Conflict> = [] }

// There's no telling which line of a conflict is wrong, and the others about the same unknowns
// would only take sides. So none of them is used.
pub fn solve(puzzle: Puzzle) -> Solution {
  var lines = puzzle.lines(), conflicts = List<Conflict>()
  loop {
    if attempt(puzzle, lines) is some(solution) { return Solution { ..solution, conflicts } }
    culprits = find_culprits(puzzle, lines)
    related = puzzle.lines_related_to(culprits)
    conflicts.push(Conflict {
      lines: culprits,
      impossible: impossible_fractions(puzzle, culprits),
      set_aside: lines.filter(line => related.has(line)),
    })

    lines.retain(line => not related.has(line))
  }
}

fn attempt(puzzle: Puzzle, lines: [Int]) -> Solution? {
  settle(puzzle, Set.of(lines)) catch Contradiction {} { none }
}

// Narrows lines that contradict each other to a few that still do, and keeps them in order.
fn find_culprits(puzzle: Puzzle, lines: [Int]) -> List<Int> {
  var culprits = List<Int>(), suspects = lines.size
  while attempt(puzzle, culprits) is not none {
    // The culprits so far contradict the first `suspects` lines, but not the first `cleared`.
    var cleared = 0
    while suspects - cleared > 1 {
      middle = (cleared + suspects) / 2
      if attempt(puzzle, copy lines[..middle] + copy culprits) is none {
        suspects = middle
      } else {
        cleared = middle
      }
    }

    suspects = cleared
    culprits.insert(0, lines[cleared])
  }

  if culprits.is_empty() { panic("only a line can be wrong") }
  culprits
}

fn impossible_fractions(puzzle: Puzzle, lines: [Int]) -> List<(Unknown, Fraction)> {
  // Equations that contradict each other give no values at all.
  equations = equate(puzzle, Set.of(lines)) catch Contradiction {} { return [] }
  var found = List<(Unknown, Fraction)>()
  for unknown, origin in puzzle.origins {
    value = equations.resolve(Linear.unknown(unknown)).known() else continue
    is_outside = value.is_negative() or value.exceeds(Fraction.one())
    if is_outside and origin.factors is none { found.push((unknown, value)) }
  }

  found
}

fn equate(puzzle: Puzzle, lines: Set<Int>) -> Equations {
  var equations = Equations.new()
  for fact in puzzle.facts {
    if fact is :equation(line, zero) and lines.has(line) { equations.add(zero, Set.of([line])) }
  }

  unfold_products(puzzle, edit equations)
  equations
}

// Uses what these lines say, and no others.
fn settle(puzzle: Puzzle, lines: Set<Int>) -> Solution {
  var equations = equate(puzzle, lines)
  loop {
    var bounds = bound(puzzle, lines, equations)

    // A limit with no room to spare is an equation. So x + y = 0 forces both to be 0.
    var tight = List<Linear>(), reasons = Set<Int>()
    for limit in bounds.limits {
      if limit.value.known() is none and not bounds.region.can_be_positive(limit.value) {
        tight.push(limit.value)
        reasons.add_all(limit.lines)
      }
    }

    if tight.is_empty() { return Solution { equations, region: bounds.region } }
    for zero in tight { equations.add(zero, reasons) }
    unfold_products(puzzle, edit equations)
  }
}

// The region is where none of the limits is negative.
type Bounds { region: Region = Region.new(), limits: List<Derived> = [] }

fn Bounds.restrict(edit self, take limit: Derived) {
  @region.restrict(limit.value)
  @limits.push(limit)
}

fn bound(puzzle: Puzzle, lines: Set<Int>, equations: Equations) -> Bounds {
  var bounds = Bounds {}
  for fact in puzzle.facts {
    match fact {
      :fraction(fraction) => {
        bounds.restrict(equations.derive(fraction))
        bounds.restrict(equations.derive(Linear.one().minus(fraction)))
      }
      :product(factors, value) => bounds.enclose_product(equations, factors, value)
      :limit(line, not_negative) => if lines.has(line) {
        var limit = equations.derive(not_negative)
        limit.lines.add(line)
        bounds.restrict(limit)
      }
      :equation(_, _) => {}
    }
  }

  bounds
}

// Keeps an unsolved product between two linear bounds. With the fraction f from `low` to `high` and
// the base b no less than `least`, neither (f - low) × (b - least) nor (high - f) × (b - least) is
// negative, and both are linear in f, b and their product. For a base that's never negative, this
// says at least that a fraction of it is from nothing to all of it.
fn Bounds.enclose_product(edit self, equations: Equations, factors: Factors, product: Linear) {
  fraction = equations.resolve(factors.fraction)
  base = equations.resolve(factors.base)
  if fraction.known() is not none or base.known() is not none { return }

  low = @floor(fraction)
  high = Fraction.one().minus(@floor(Linear.one().minus(fraction)))
  least = @floor(base)
  spare = factors.base.minus(Linear.of(least))
  fraction_of_spare = product.minus(factors.fraction.times(least))
  @restrict(equations.derive(fraction_of_spare.minus(spare.times(low))))
  @restrict(equations.derive(spare.times(high).minus(fraction_of_spare)))
}

// Returns the lowest that the value can be, or 0 if that's lower. A tighter bound would gain
// little, and its long numbers would spread to every row.
fn Bounds.floor(edit self, value: Linear) -> Fraction {
  if @region.can_be_negative(value) { @region.lowest(value) } else { Fraction.zero() }
}

// Once a factor is known, its product is a linear equation too, which may give another's factor.
fn unfold_products(puzzle: Puzzle, edit equations: Equations) {
  var unfolded = Set<Int>()
  loop {
    before = unfolded.size
    for at, fact in puzzle.facts {
      :product(factors, value) = fact else continue
      if not unfolded.has(at) and unfold(factors, value, edit equations) { unfolded.add(at) }
    }

    if unfolded.size == before { return }
  }
}

// Returns false if both factors are still unknown.
fn unfold(factors: Factors, value: Linear, edit equations: Equations) -> Bool {
  for (one, other) in [(factors.fraction, factors.base), (factors.base, factors.fraction)] {
    derived = equations.derive(one)
    known = derived.value.known() else continue
    equations.add(value.minus(other.times(known)), derived.lines)
    return true
  }

  false
}
