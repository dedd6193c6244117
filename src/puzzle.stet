// The unknowns that illegible fractions bring in, and what the documents say about them.
part proofs/puzzle

import graph
import ./deeds { Written }
import ./glossary { Glossary, Term, View }
import ./linear { Linear, Unknown, World }
import ./meaning { Reading }
import ./ratio { Ratio }

// Where an unknown comes from. Most are illegible fractions. But an illegible fraction of an
// unknown amount isn't linear, so that product is an unknown of its own.
pub type Origin = fraction(name: Text) | product(Factors)
pub data Factors { fraction: Linear, base: Linear }

// A fact with a line is what that line of the documents says, and may be wrong. Each unknown first
// appears in its own `fraction` or `product`.
pub type Fact =
  | fraction(Linear)  // It's from 0 to 1.
  | product(Factors, value: Linear)
  | equation(line: Int, zero: Linear)
  | limit(line: Int, not_negative: Linear)

pub spec fn Factors.at(self, world: World) -> Ratio { @base.at(world).times(@fraction.at(world)) }

pub spec fn Fact.is_true(self, world: World) -> Bool {
  match self {
    :fraction(fraction) => fraction.at(world).is_proper()
    :product(factors, value) => value.at(world) == factors.at(world)
    :equation(_, zero) => zero.at(world) == Ratio.zero()
    :limit(_, not_negative) => not_negative.at(world).top >= 0
  }
}

pub spec fn Fact.line(self) -> Int? {
  if self is :equation(line, _) | :limit(line, _) { line } else { none }
}

// A reading of the illegible fractions, and values for the unknowns that stand for them.
pub spec data Guess { reading: Reading, world: World }

// Says that each unknown has the value of what it stands for.
spec fn stands_for(origins: [Origin], guess: Guess) -> Bool {
  guess.reading.is_proper()
    and every unknown, origin in origins { guess.world.value(unknown) == value_of(origin, guess) }
}

spec fn value_of(origin: Origin, guess: Guess) -> Ratio {
  match origin {
    :fraction(name) => guess.reading.illegible(name)
    :product(factors) => factors.at(guess.world)
  }
}

pub type Puzzle {
  pub readonly origins: List<Origin> = [],  // Indexed by Unknown.
  pub readonly facts: List<Fact> = [],
  pub readonly by_name: Map<Text, Unknown> = Map(),
  pub readonly glossary: Glossary = Glossary.new(),
}
  claim every name, unknown in @by_name {
    @origins.get(unknown) is some(:fraction(found)) and found == name
  }
  claim are_in_order(@origins)
  // A fact with no line is true however the fractions are read.
  claim every guess: Guess {
    if stands_for(@origins, guess) {
      every fact in @facts { fact.line() is not none or fact.is_true(guess.world) }
    }
  }

pub spec fn Puzzle.admits(self, guess: Guess) -> Bool { stands_for(@origins, guess) }

// Returns the reading, with the values that it gives to the unknowns.
pub spec fn Puzzle.guess(self, reading: Reading) -> Guess {
  opaque

  claim identical(result.reading, reading)
  claim if reading.is_proper() { @admits(result) }

  proof world_stands_for(@origins, reading)

  Guess { reading, world: world_of(@origins, reading) }
}

// Says that a fact of this line is false in the world.
pub spec fn Puzzle.denies(self, line: Int, world: World) -> Bool {
  any fact in @facts { fact.line() == line and not fact.is_true(world) }
}

// Says that the earlier puzzle's unknowns still stand for the same things.
pub spec fn Puzzle.extends(self, earlier: Puzzle) -> Bool {
  every guess: Guess {
    if @admits(guess) { earlier.admits(guess) }
  }
}

// Says that no line says more than it did in the earlier puzzle.
pub spec fn Puzzle.says_no_more(self, earlier: Puzzle) -> Bool {
  every line: Int {
    every world: World {
      if @denies(line, world) { earlier.denies(line, world) }
    }
  }
}

// Says that the facts are true of these values, but for those of lines other than `lines`.
pub spec fn Puzzle.fits(self, world: World, lines: [Int]) -> Bool {
  every fact in @facts {
    fact.is_true(world) or (fact.line() is some(line) and not lines.has(line))
  }
}

pub fn Puzzle.new() -> Puzzle {
  claim result.facts.is_empty()

  Puzzle {}
}

// A name that's used again stands for the same fraction.
pub fn Puzzle.fraction(edit self, line: Int, written: Written) -> Linear {
  claim @extends(old self) and @says_no_more(old self)
  claim every guess: Guess {
    if @admits(guess) { result.at(guess.world) == guess.reading.value(written) }
  }

  claim match written {
    :legible(fraction) => result.terms.is_empty() and result.constant == fraction
    :illegible(_) => result.constant.value() == Ratio.zero()
  }

  match written {
    :legible(fraction) => Linear.of(fraction)
    :illegible(name) => {
      @mention(line, name)
      if @by_name.get(name) is some(unknown) { return Linear.unknown(unknown) }
      fraction = @add_unknown(:fraction(name))
      @by_name[name] = @origins.size - 1
      @add(:fraction(fraction))
      fraction
    }
  }
}

// The same factors give the same unknown, so what's said of one such amount holds for them all.
pub fn Puzzle.multiply(edit self, line: Int, factors: Factors) -> Linear {
  claim @extends(old self) and @says_no_more(old self)
  claim every guess: Guess {
    if @admits(guess) { result.at(guess.world) == factors.at(guess.world) }
  }

  if factors.product() is some(product) { return product }
  if @find_product(factors) is some(unknown) {
    @glossary.mention(line, :product(unknown))
    return Linear.unknown(unknown)
  }

  product = @add_unknown(:product(factors))
  @glossary.mention(line, :product(@origins.size - 1))
  @add(:product(factors, product))
  product
}

fn Puzzle.find_product(self, factors: Factors) -> Unknown? {
  claim if result is some(unknown) {
    @origins.get(unknown) is some(:product(found))
      and every world: World { found.at(world) == factors.at(world) }
  }

  for unknown, origin in @origins {
    if origin is :product(earlier) and earlier == factors {
      proof linear.equal_everywhere(earlier.fraction, factors.fraction)
      proof linear.equal_everywhere(earlier.base, factors.base)
      return unknown
    }
  }

  none
}

// Gets ready for the entries to be gone through again. The unknowns and facts stay.
pub fn Puzzle.turn_to(edit self, view: View) {
  claim @extends(old self) and identical(@facts, old @facts)

  @glossary.turn_to(view)
}

pub fn Puzzle.add(edit self, take fact: Fact) {
  proved require every guess: Guess {
    if @admits(guess) { fact.line() is not none or fact.is_true(guess.world) }
  }

  claim identical(@origins, old @origins)
  claim every line: Int {
    every world: World {
      @denies(line, world)
        == ((old self).denies(line, world) or (fact.line() == line and not fact.is_true(world)))
    }
  }

  @facts.push(fact)
}

// Notes that the line has this illegible fraction, without bringing in its unknown.
pub fn Puzzle.mention(edit self, line: Int, name: Str) { @glossary.mention(line, :fraction(name)) }

pub fn Puzzle.term(self, unknown: Unknown) -> Term {
  if @origins[unknown] is :fraction(name) { :fraction(name) } else { :product(unknown) }
}

// Returns the lines that say something about an unknown, in order of date.
pub fn Puzzle.lines(self) -> List<Int> {
  @facts.filter_map(fact => if fact is :equation(line, _) | :limit(line, _) { line } else { none })
}

// Returns these lines, and all that share an unknown with one, directly or through other lines.
pub fn Puzzle.lines_related_to(self, lines: [Int]) -> Set<Int> {
  var groups = graph.UnionFind.new(), mentioned = Set<Unknown>(), an_unknown = Map<Int, Unknown>()
  for fact in @facts {
    (:equation(line, value) | :limit(line, value)) = fact else continue
    for unknown, _ in value.terms {
      _ = groups.union(an_unknown.get_or_insert(line, unknown), unknown)
      mentioned.add(unknown)
    }
  }

  // A line that mentions a product is about its factors too, which are always earlier unknowns.
  for product, origin in reverse @origins {
    :product(factors) = origin else continue
    if not mentioned.has(product) { continue }
    for unknown in factors.fraction.terms.keys() + factors.base.terms.keys() {
      _ = groups.union(product, unknown)
      mentioned.add(unknown)
    }
  }

  wanted = Set.of(lines.map(line => groups.find(an_unknown[line])))
  Set.of(@lines().filter(line => wanted.has(groups.find(an_unknown[line]))))
}

fn Puzzle.add_unknown(edit self, take origin: Origin) -> Linear {
  claim identical(@origins, old @origins + [origin]) and identical(@facts, old @facts)
  claim @extends(old self)
  claim result.constant.value() == Ratio.zero()
  claim every guess: Guess {
    if @admits(guess) { result.at(guess.world) == value_of(origin, guess) }
  }

  if not origin.is_before(@origins.size) { panic("a product comes after its factors") }
  @origins.push(origin)
  Linear.unknown(@origins.size - 1)
}

// Says that any factors have only unknowns that are below `end`.
fn Origin.is_before(self, end: Int) -> Bool {
  claim result == is_before(self, end)

  :product(factors) = self else return true
  factors.fraction.terms.all((unknown, _) => unknown < end)
    and factors.base.terms.all((unknown, _) => unknown < end)
}

// Returns none if the product isn't linear.
pub fn Factors.product(self) -> Linear? {
  claim if result is some(product) {
    every world: World { product.at(world) == @at(world) }
  }

  if @fraction.known() is some(fraction) { return @base.times(fraction) }
  @fraction.times(try @base.known())
}
