// Works out what the documents force the unknowns to be.
part proofs/solve

import ./equations { Contradiction, Derived, Equations }
import ./fraction { Fraction }
import ./linear { Linear, Unknown, World }
import ./puzzle { Factors, Puzzle }
import ./ratio { Ratio }
import ./region { Region }
import ./scout { Scout }

// `lines` can't all be true. `impossible` has any fractions that they'd put outside 0 to 1, and
// `set_aside` all the lines that went unused because of it.
pub data Conflict { lines: List<Int>, impossible: List<(Unknown, Fraction)>, set_aside: List<Int> }

// The region is over the unknowns that the equations leave free. It has every point that fits the
// documents. While a product is unsolved, it may have some that don't.
pub data Solution { equations: Equations, region: Region, conflicts: List<Conflict> = [] }

pub spec fn Solution.has(self, world: World) -> Bool {
  @equations.hold_in(world) and @region.has(world)
}

pub spec fn is_set_aside(line: Int, conflicts: [Conflict]) -> Bool {
  any conflict in conflicts { conflict.set_aside.has(line) }
}

// Says that the facts are true of these values, but for those of the lines that were set aside.
pub spec fn is_answer(world: World, puzzle: Puzzle, conflicts: [Conflict]) -> Bool {
  every fact in puzzle.facts {
    fact.is_true(world) or (fact.line() is some(line) and is_set_aside(line, conflicts))
  }
}

pub spec fn contradict(lines: [Int], puzzle: Puzzle) -> Bool {
  every world: World { not puzzle.fits(world, lines) }
}

// There's no telling which line of a conflict is wrong, and the others about the same unknowns
// would only take sides. So none of them is used.
pub fn solve(puzzle: Puzzle) -> Solution {
  // No answer is ruled out. So an unknown that has one value here has that value in every answer.
  claim every world: World {
    if is_answer(world, puzzle, result.conflicts) { result.has(world) }
  }

  claim every conflict in result.conflicts { contradict(conflict.lines, puzzle) }

  var lines = puzzle.lines(), conflicts = List<Conflict>()
  loop {
    invariant every line in lines { not is_set_aside(line, conflicts) }

    if attempt(puzzle, lines) is some(solution) { return Solution { ..solution, conflicts } }
    culprits = find_culprits(puzzle, lines)
    related = puzzle.lines_related_to(culprits)
    conflicts.push(Conflict {
      lines: culprits,
      impossible: impossible_fractions(puzzle, culprits),
      set_aside: lines.filter(line => related.has(line)),
    })

    lines.retain(line => not related.has(line))
  }
}

fn attempt(puzzle: Puzzle, lines: [Int]) -> Solution? {
  claim every world: World {
    if puzzle.fits(world, lines) { result is some(solution) and solution.has(world) }
  }

  settle(puzzle, Set.of(lines)) catch Contradiction {} { none }
}

// Narrows lines that contradict each other to a few that still do, and keeps them in order.
//
// That takes a question for each culprit at least, and an attempt can take seconds. So the scout is
// asked first. When it finds values that fit, it's right, but when it finds none, it may be wrong.
fn find_culprits(puzzle: Puzzle, lines: [Int]) -> List<Int> {
  claim contradict(result, puzzle)

  // The quick way takes the scout's word that there are none, and one attempt checks the result.
  var scout = Scout(puzzle)
  quick = narrow(lines, asked => match scout.search(puzzle, Set.of(asked)) {
    :fits => false
    :none_found => true
    :unsure => attempt(puzzle, asked) is none
  })

  if are_culprits(puzzle, quick) { return quick }

  // The sure way makes an attempt whenever the scout has found no values that fit.
  sure = narrow(
    lines,
    asked => scout.search(puzzle, Set.of(asked)) is not :fits and attempt(puzzle, asked) is none,
  )
  if not are_culprits(puzzle, sure) { panic("an attempt has already failed on those lines") }
  sure
}

fn are_culprits(puzzle: Puzzle, lines: [Int]) -> Bool {
  claim if result { contradict(lines, puzzle) }

  if lines.is_empty() { panic("only a line can be wrong") }
  attempt(puzzle, lines) is none
}

// Returns the earliest of the lines that clash, with none to spare.
fn narrow(lines: [Int], clash: fn([Int]) -> Bool) -> List<Int> {
  var culprits = List<Int>(), suspects = lines.size
  loop {
    // The culprits so far clash with the first `suspects` lines, but not with the first `cleared`.
    // The next is often close to the last, so it steps back a little at first.
    var cleared = -1, stride = 1
    while suspects - cleared > 1 {
      middle = max((cleared + suspects) / 2, suspects - stride)
      stride *= 2
      if clash(copy lines[..middle] + copy culprits) { suspects = middle } else { cleared = middle }
    }

    if suspects == 0 { return culprits }
    suspects = cleared
    culprits.insert(0, lines[cleared])
  }
}

fn impossible_fractions(puzzle: Puzzle, lines: [Int]) -> List<(Unknown, Fraction)> {
  // Equations that contradict each other give no values at all.
  equations = equate(puzzle, Set.of(lines)) catch Contradiction {} { return [] }
  var found = List<(Unknown, Fraction)>()
  for unknown, origin in puzzle.origins {
    value = equations.resolve(Linear.unknown(unknown)).known() else continue
    is_outside = value.is_negative() or value.exceeds(Fraction.one())
    if is_outside and origin is :fraction(_) { found.push((unknown, value)) }
  }

  found
}

fn equate(puzzle: Puzzle, lines: Set<Int>) -> Equations {
  claim every world: World {
    if fits(puzzle, world, lines) { succeeds and result.hold_in(world) }
  }

  var equations = Equations.new()
  for fact in puzzle.facts {
    invariant every world: World {
      if fits(puzzle, world, lines) { equations.hold_in(world) }
    }

    if fact is :equation(line, zero) and lines.has(line) { equations.add(zero, Set.of([line])) }
  }

  unfold_products(puzzle, edit equations)
  equations
}

// Uses what these lines say, and no others.
fn settle(puzzle: Puzzle, lines: Set<Int>) -> Solution {
  claim every world: World {
    if fits(puzzle, world, lines) { succeeds and result.has(world) }
  }

  var equations = equate(puzzle, lines)
  loop {
    invariant every world: World {
      if fits(puzzle, world, lines) { equations.hold_in(world) }
    }

    var bounds = bound(puzzle, lines, equations)

    // A limit with no room to spare is an equation. So x + y = 0 forces both to be 0.
    var tight = List<Derived>()
    for limit in bounds.limits {
      invariant every world: World {
        if fits(puzzle, world, lines) {
          bounds.region.has(world) and every zero in tight { zero.value.at(world).top == 0 }
        }
      }

      if limit.value.known() is none and not bounds.region.can_be_positive(limit.value) {
        ceiling = bounds.region.supports(limit.value.times(Fraction.whole(-1)))
        tight.push(limit.citing(bounds.lines_of(ceiling)))
      }
    }

    if tight.is_empty() { return Solution { equations, region: bounds.region } }
    for zero in tight {
      invariant every world: World {
        if fits(puzzle, world, lines) { equations.hold_in(world) }
      }

      equations.add(zero.value, zero.lines)
    }

    unfold_products(puzzle, edit equations)
  }
}

// The region is where none of the limits is negative.
type Bounds { region: Region = Region.new(), limits: List<Derived> = [] }

spec fn Bounds.has(self, world: World) -> Bool {
  @region.has(world) and every limit in @limits { limit.value.at(world).top >= 0 }
}

fn Bounds.restrict(edit self, take limit: Derived) {
  claim every world: World {
    if (old self).has(world) and limit.value.at(world).top >= 0 { succeeds and @has(world) }
  }

  @region.restrict(limit.value)
  @limits.push(limit)
}

fn bound(puzzle: Puzzle, lines: Set<Int>, equations: Equations) -> Bounds {
  claim every world: World {
    if fits(puzzle, world, lines) and equations.hold_in(world) { succeeds and result.has(world) }
  }

  var bounds = Bounds {}, loose = Set<Int>()
  for at, fact in puzzle.facts {
    invariant every world: World {
      if fits(puzzle, world, lines) and equations.hold_in(world) { bounds.has(world) }
    }

    match fact {
      :fraction(fraction) => {
        bounds.restrict(equations.derive(fraction))
        bounds.restrict(equations.derive(Linear.one().minus(fraction)))
      }
      :product(factors, value) => {
        is_loose = bounds.enclose_product(equations, factors, value)
        if is_loose { loose.add(at) }
      }
      :limit(line, not_negative) => if lines.has(line) {
        bounds.restrict(equations.derive(not_negative).citing(Set.of([line])))
      }
      :equation(_, _) => {}
    }
  }

  bounds.tighten(puzzle, equations, loose)
  bounds
}

// `loose` has the positions of the products whose base could be negative, by the facts before them.
// A later fact may rule that out, and then the product is enclosed again, which may do so for
// another.
fn Bounds.tighten(edit self, puzzle: Puzzle, equations: Equations, loose: Set<Int>) {
  claim every world: World {
    if (old self).has(world) and equations.hold_in(world) and multiplies(puzzle, world) {
      succeeds and @has(world)
    }
  }

  var waiting = copy loose
  while not waiting.is_empty() {
    before = waiting.size
    for at, fact in puzzle.facts {
      :product(factors, value) = fact else continue
      if waiting.has(at) and not @region.can_be_negative(equations.resolve(factors.base)) {
        _ = @enclose_product(equations, factors, value)
        waiting.swap_remove(at)
      }
    }

    if waiting.size == before { return }
  }
}

// Keeps an unsolved product between two linear bounds. With the fraction f from `low` to `high` and
// the base b no less than `least`, neither (f - low) × (b - least) nor (high - f) × (b - least) is
// negative, and both are linear in f, b and their product. For a base that's never negative, this
// says at least that a fraction of it is from nothing to all of it. Returns true if the bounds are
// looser than that, since the base can be negative.
fn Bounds.enclose_product(
  edit self,
  equations: Equations,
  factors: Factors,
  product: Linear,
) -> Bool {
  claim every world: World {
    if (old self).has(world)
        and equations.hold_in(world)
        and product.at(world) == factors.at(world) {
      succeeds and @has(world)
    }
  }

  Derived { value: fraction, lines: fraction_lines } = equations.derive(factors.fraction)
  Derived { value: base, lines: base_lines } = equations.derive(factors.base)
  if fraction.known() is not none or base.known() is not none { return false }

  (low, low_lines) = @floor(fraction)
  (slack, high_lines) = @floor(Linear.one().minus(fraction))
  high = Fraction.one().minus(slack)
  (least, least_lines) = @floor(base)
  spare = factors.base.minus(Linear.of(least))
  fraction_of_spare = product.minus(factors.fraction.times(least))
  above_low = fraction_of_spare.minus(spare.times(low))
  below_high = spare.times(high).minus(fraction_of_spare)
  prove every world: World {
    if (old self).has(world)
        and equations.hold_in(world)
        and product.at(world) == factors.at(world) {
      above_low.at(world).top >= 0 and below_high.at(world).top >= 0
    }
  } by {
    product_is_enclosed(
      fraction.at(world),
      base.at(world),
      low.value(),
      slack.value(),
      least.value(),
    )
  }

  lines = fraction_lines.union(base_lines).union(least_lines)
  @restrict(equations.derive(above_low).citing(low_lines.union(lines)))
  @restrict(equations.derive(below_high).citing(high_lines.union(lines)))
  least.is_negative()
}

// Returns the lowest that the value can be, or 0 if that's lower, and the lines that say so. A
// tighter bound would gain little, and its long numbers would spread to every row.
fn Bounds.floor(edit self, value: Linear) -> (Fraction, Set<Int>) {
  claim every world: World {
    if (old self).has(world) {
      @has(world) and not result.0.value().exceeds(value.at(world))
    }
  }

  floor = if @region.can_be_negative(value) { @region.lowest(value) } else { Fraction.zero() }
  supports = @region.supports(value)
  (floor, @lines_of(supports))
}

// Returns the lines that the limits at these positions follow from.
fn Bounds.lines_of(self, positions: [Int]) -> Set<Int> {
  var lines = Set<Int>()
  for at in positions { lines.add_all(@limits[at].lines) }
  lines
}

// Once a factor is known, its product is a linear equation too, which may give another's factor.
fn unfold_products(puzzle: Puzzle, edit equations: Equations) {
  claim every world: World {
    if multiplies(puzzle, world) and (old equations).hold_in(world) {
      succeeds and equations.hold_in(world)
    }
  }

  var unfolded = Set<Int>()
  loop {
    invariant every world: World {
      if multiplies(puzzle, world) and (old equations).hold_in(world) { equations.hold_in(world) }
    }

    before = unfolded.size
    for at, fact in puzzle.facts {
      :product(factors, value) = fact else continue
      if not unfolded.has(at) and unfold(factors, value, edit equations) { unfolded.add(at) }
    }

    if unfolded.size == before { return }
  }
}

// Returns false if both factors are still unknown.
fn unfold(factors: Factors, value: Linear, edit equations: Equations) -> Bool {
  claim every world: World {
    if value.at(world) == factors.at(world) and (old equations).hold_in(world) {
      succeeds and equations.hold_in(world)
    }
  }

  for (one, other) in [(factors.fraction, factors.base), (factors.base, factors.fraction)] {
    derived = equations.derive(one)
    known = derived.value.known() else continue
    equations.add(value.minus(other.times(known)), derived.lines)
    return true
  }

  false
}
