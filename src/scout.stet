// Looks for values of the unknowns that fit some of a puzzle's lines. It's for asking about many
// sets of lines that are nearly alike, since each search starts where the last one ended.
//
// It takes each product to be from nothing to all of its base, and chooses the fraction afterward.
// That's exact if no share is negative and no fraction has two uses. Values are checked against
// the facts before they count, but a search that finds none proves nothing.
import ./equations { Contradiction }
import ./fraction { Fraction }
import ./linear { Linear, Unknown }
import ./puzzle { Fact, Puzzle }
import ./region { Region }

pub type Answer = fits | none_found | unsure

// A line says that `value` is zero, or if it isn't exact, that it's not negative. `miss` is an
// unknown that's at least as much as the value is off by. It's only brought in once that happens.
type Demand { line: Int, value: Linear, is_exact: Bool, miss: Unknown? = none }

// The region has a point for any lines, true or not. Those that fit have all their misses at zero.
pub type Scout { region: Region = Region.new(), demands: List<Demand> = [], next_miss: Unknown }

pub fn Scout.new(puzzle: Puzzle) -> Scout {
  var scout = Scout { next_miss: puzzle.origins.size }
  for unknown, origin in puzzle.origins {
    base = if origin is :product(factors) { factors.base } else { Linear.one() }
    keep_within(edit scout.region, Linear.unknown(unknown), base)
  }

  for at, fact in puzzle.facts {
    (:equation(line, value) | :limit(line, value)) = fact else continue
    demand = Demand { line, value, is_exact: fact is :equation(_, _) }
    scout.demands.push(demand)

    // What a list says of the fraction that it leaves over holds for that amount too.
    for later in puzzle.facts[at..] {
      if later is :product(factors, amount) and factors.fraction == value {
        scout.demands.push(Demand { ..demand, value: amount })
      }
    }
  }

  scout
}

// Brings in an unknown that's from nothing to all of `base`. A base that can't be positive is a
// deficit, and a part of that lies between it and 0. Taking the bounds the usual way round would
// then force the deficit to be 0, or leave the region with no point at all.
fn keep_within(edit region: Region, unknown: Linear, base: Linear) {
  if region.can_be_positive(base) {
    bring_in(edit region, unknown, base.minus(unknown))
  } else {
    bring_in(edit region, Linear.zero().minus(unknown), unknown.minus(base))
  }
}

// Adds a new unknown's two bounds.
fn bring_in(edit region: Region, first: Linear, second: Linear) {
  for bound in [first, second] {
    region.restrict(bound) catch Contradiction {} { panic("some value is within both bounds") }
  }
}

// `puzzle` is the one that the scout was made for.
pub fn Scout.search(edit self, puzzle: Puzzle, lines: Set<Int>) -> Answer {
  if not @meet_demands(lines) { return :none_found }
  var values = List.filled_by(puzzle.origins.size, at => @region.at_corner(Linear.unknown(at)))
  for product, origin in puzzle.origins {
    :product(factors) = origin else continue
    base = value_at(factors.base, values)
    if base.is_zero() { continue }
    for fraction, _ in factors.fraction.terms { values[fraction] = values[product].over(base) }
  }

  if puzzle.facts.all(fact => is_met(fact, values, lines)) { :fits } else { :unsure }
}

// Moves to a corner that meets these lines' demands. Returns false if there's none.
//
// It first brings the misses that they already have down to zero. Any demand that's still off then
// gets a miss too, and so on. Most never need one, which keeps the region small.
fn Scout.meet_demands(edit self, lines: Set<Int>) -> Bool {
  var misses = @total_miss(lines), at = 0
  while reaches_zero(edit @region, misses) {
    at = @find_unmet(lines, at) else return true
    misses = misses.plus(@add_miss(at))
  }

  false
}

fn Scout.total_miss(self, lines: Set<Int>) -> Linear {
  var total = Linear.zero()
  for demand in @demands {
    if lines.has(demand.line) and demand.miss is some(miss) { total.add_term(miss, Fraction.one()) }
  }

  total
}

// Returns the position of a demand of these lines that has no miss, and is off at this corner. It
// goes once round from `start`, since those before that have just been looked at.
fn Scout.find_unmet(self, lines: Set<Int>, start: Int) -> Int? {
  for offset in 0..@demands.size {
    at = (start + offset) % @demands.size
    demand = @demands[at]
    if not lines.has(demand.line) or demand.miss is not none { continue }
    now = @region.at_corner(demand.value)
    if now.is_negative() or (now.is_positive() and demand.is_exact) { return at }
  }

  none
}

// Gives a demand its miss, and returns that. The miss starts on its first bound, so that one is
// what the demand is off by now, and the corner stays where it is.
fn Scout.add_miss(edit self, at: Int) -> Linear {
  edit demand = @demands[at]
  demand.miss = @next_miss
  miss = Linear.unknown(@next_miss)
  @next_miss += 1
  is_short = @region.at_corner(demand.value).is_negative()
  off_by = demand.value.times(Fraction.whole(if is_short { -1 } else { 1 }))
  bring_in(edit @region, miss.minus(off_by), if demand.is_exact { miss.plus(off_by) } else { miss })
  miss
}

fn reaches_zero(edit region: Region, misses: Linear) -> Bool {
  region.at_corner(misses).is_zero() or region.lowest(misses).is_zero()
}

// Says that the fact is true of these values, or is of some other line.
fn is_met(fact: Fact, values: [Fraction], lines: Set<Int>) -> Bool {
  match fact {
    :fraction(fraction) => {
      value = value_at(fraction, values)
      not value.is_negative() and not value.exceeds(Fraction.one())
    }
    :product(factors, value) => value_at(value, values)
      == value_at(factors.base, values).times(value_at(factors.fraction, values))
    :equation(line, zero) => not lines.has(line) or value_at(zero, values).is_zero()
    :limit(line, value) => not lines.has(line) or not value_at(value, values).is_negative()
  }
}

fn value_at(sum: Linear, values: [Fraction]) -> Fraction {
  var total = sum.constant
  for unknown, multiple in sum.terms { total = total.plus(multiple.times(values[unknown])) }
  total
}
