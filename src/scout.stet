// Looks for values of the unknowns that fit some of a puzzle's lines. It's for asking about many
// sets of lines that are nearly alike, since each search starts where the last one ended.
//
// It takes each product to be from nothing to all of its base, and chooses the fraction afterward.
// That's exact if no share is negative and no fraction has two uses. Values are checked against
// the facts before they count, but a search that finds none proves nothing.
import ./equations { Contradiction }
import ./fraction { Fraction }
import ./linear { Linear, Unknown }
import ./puzzle { Fact, Puzzle }
import ./region { Region }

pub type Answer = fits | none_found | unsure

// A line says that `value` is zero, or if it isn't exact, that it's not negative. `miss` is an
// unknown that's at least as much as the value is off by. It's only brought in once that happens.
type Demand { line: Int, value: Linear, is_exact: Bool, miss: Unknown? = none }

// The region has a point for any lines, true or not. Those that fit have all their misses at zero.
pub type Scout { region: Region = Region.new(), demands: List<Demand> = [], next_miss: Unknown }

pub fn Scout.new(puzzle: Puzzle) -> Scout {
  var scout = Scout { next_miss: puzzle.origins.size }
  for unknown, origin in puzzle.origins {
    value = Linear.unknown(unknown)
    base = if origin is :product(factors) { factors.base } else { Linear.one() }
    sign = Fraction.whole(if scout.region.can_be_positive(base) { 1 } else { -1 })
    bring_in(edit scout.region, value.times(sign), base.minus(value).times(sign))
  }

  for at, fact in puzzle.facts {
    (:equation(line, value) | :limit(line, value)) = fact else continue
    demand = Demand { line, value, is_exact: fact is :equation(_, _) }
    scout.demands.push(demand)

    // What a list says of the fraction that it leaves over holds for that amount too.
    for later in puzzle.facts[at..] {
      if later is :product(factors, amount) and factors.fraction == value {
        scout.demands.push(Demand { ..demand, value: amount })
      }
    }
  }

  scout
}

// Adds a new unknown's two bounds.
fn bring_in(edit region: Region, first: Linear, second: Linear) {
  for bound in [first, second] {
    region.restrict(bound) catch Contradiction {} { panic("some value is within both bounds") }
  }
}

// `puzzle` is the one that the scout was made for.
pub fn Scout.search(edit self, puzzle: Puzzle, lines: Set<Int>) -> Answer {
  if not @meet_demands(lines) { return :none_found }
  var values = List.filled_by(puzzle.origins.size, at => @region.at_corner(Linear.unknown(at)))
  for product, origin in puzzle.origins {
    :product(factors) = origin else continue
    base = value_at(factors.base, values)
    if base.is_zero() { continue }
    for fraction, _ in factors.fraction.terms { values[fraction] = values[product].over(base) }
  }

  if puzzle.facts.all(fact => is_met(fact, values, lines)) { :fits } else { :unsure }
}

// Moves to a corner that meets these lines' demands. Returns false if there's none.
fn Scout.meet_demands(edit self, lines: Set<Int>) -> Bool {
  var misses = Linear.zero()
  for demand in @demands {
    if lines.has(demand.line) and demand.miss is some(miss) {
      misses.add_term(miss, Fraction.one())
    }
  }

  if not reaches_zero(edit @region, misses) { return false }
  loop {
    before = @next_miss
    for edit demand in @demands {
      if not lines.has(demand.line) or demand.miss is not none { continue }
      now = @region.at_corner(demand.value)
      if now.is_zero() or (now.is_positive() and not demand.is_exact) { continue }
      miss = Linear.unknown(@next_miss)
      demand.miss = @next_miss
      @next_miss += 1
      off_by = demand.value.times(Fraction.whole(if now.is_negative() { -1 } else { 1 }))
      bring_in(
        edit @region,
        miss.minus(off_by),
        if demand.is_exact { miss.plus(off_by) } else { miss },
      )
      misses = misses.plus(miss)
      if not reaches_zero(edit @region, misses) { return false }
    }

    if @next_miss == before { return true }
  }
}

fn reaches_zero(edit region: Region, misses: Linear) -> Bool {
  region.at_corner(misses).is_zero() or region.lowest(misses).is_zero()
}

// Says that the fact is true of these values, or is of some other line.
fn is_met(fact: Fact, values: [Fraction], lines: Set<Int>) -> Bool {
  match fact {
    :fraction(fraction) => {
      value = value_at(fraction, values)
      not value.is_negative() and not value.exceeds(Fraction.one())
    }
    :product(factors, value) => value_at(value, values)
      == value_at(factors.base, values).times(value_at(factors.fraction, values))
    :equation(line, zero) => not lines.has(line) or value_at(zero, values).is_zero()
    :limit(line, value) => not lines.has(line) or not value_at(value, values).is_negative()
  }
}

fn value_at(sum: Linear, values: [Fraction]) -> Fraction {
  var total = sum.constant
  for unknown, multiple in sum.terms { total = total.plus(multiple.times(values[unknown])) }
  total
}
