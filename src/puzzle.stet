// The unknowns that illegible fractions bring in, and what the documents say about them.
import graph
import ./deeds { Written }
import ./linear { Linear, Unknown, World }
import ./ratio { Ratio }

// Where an unknown comes from. Most are illegible fractions. But an illegible fraction of an
// unknown amount isn't linear, so that product is an unknown of its own, and has `factors`.
pub data Origin { name: Text, line: Int, factors: Factors? }
pub data Factors { fraction: Linear, base: Linear }

// A fact with a line is what that line of the documents says, and may be wrong. Each unknown first
// appears in its own `fraction` or `product`.
pub type Fact =
  | fraction(Linear)  // It's from 0 to 1.
  | product(Factors, value: Linear)
  | equation(line: Int, zero: Linear)
  | limit(line: Int, not_negative: Linear)

pub spec fn Factors.at(self, world: World) -> Ratio { @base.at(world).times(@fraction.at(world)) }

pub spec fn Fact.is_true(self, world: World) -> Bool {
  match self {
    :fraction(fraction) => fraction.at(world).is_proper()
    :product(factors, value) => value.at(world) == factors.at(world)
    :equation(_, zero) => zero.at(world) == Ratio.zero()
    :limit(_, not_negative) => not_negative.at(world).top >= 0
  }
}

pub spec fn Fact.line(self) -> Int? {
  if self is :equation(line, _) | :limit(line, _) { line } else { none }
}

pub type Puzzle {
  pub readonly origins: List<Origin> = [],  // Indexed by Unknown.
  pub readonly facts: List<Fact> = [],
  by_name: Map<Text, Unknown> = Map(),
}

// Says that the facts are true of these values, but for those of lines other than `lines`.
pub spec fn Puzzle.fits(self, world: World, lines: [Int]) -> Bool {
  every fact in @facts {
    fact.is_true(world) or (fact.line() is some(line) and not lines.has(line))
  }
}

pub fn Puzzle.new() -> Puzzle { Puzzle {} }

// A name that's used again stands for the same fraction.
pub fn Puzzle.fraction(edit self, line: Int, written: Written) -> Linear {
  match written {
    :legible(fraction) => Linear.of(fraction)
    :illegible(name) => {
      if @by_name.get(name) is some(unknown) { return Linear.unknown(unknown) }
      @by_name[name] = @origins.size
      fraction = @add_unknown(Origin { name, line, factors: none })
      @add(:fraction(fraction))
      fraction
    }
  }
}

pub fn Puzzle.multiply(edit self, line: Int, factors: Factors) -> Linear {
  if factors.product() is some(product) { return product }
  product = @add_unknown(Origin { name: "amount({line})", line, factors })
  @add(:product(factors, product))
  product
}

pub fn Puzzle.add(edit self, take fact: Fact) { @facts.push(fact) }

// Returns the lines that say something about an unknown, in order of date.
pub fn Puzzle.lines(self) -> List<Int> {
  @facts.filter_map(fact => if fact is :equation(line, _) | :limit(line, _) { line } else { none })
}

// Returns these lines, and all that share an unknown with one, directly or through other lines.
pub fn Puzzle.lines_related_to(self, lines: [Int]) -> Set<Int> {
  var groups = graph.UnionFind.new(), mentioned = Set<Unknown>(), an_unknown = Map<Int, Unknown>()
  for fact in @facts {
    (:equation(line, value) | :limit(line, value)) = fact else continue
    for unknown, _ in value.terms {
      _ = groups.union(an_unknown.get_or_insert(line, unknown), unknown)
      mentioned.add(unknown)
    }
  }

  // A line that mentions a product is about its factors too, which are always earlier unknowns.
  for product, origin in reverse @origins {
    factors = origin.factors else continue
    if not mentioned.has(product) { continue }
    for unknown in factors.fraction.terms.keys() + factors.base.terms.keys() {
      _ = groups.union(product, unknown)
      mentioned.add(unknown)
    }
  }

  wanted = Set.of(lines.map(line => groups.find(an_unknown[line])))
  Set.of(@lines().filter(line => wanted.has(groups.find(an_unknown[line]))))
}

fn Puzzle.add_unknown(edit self, take origin: Origin) -> Linear {
  @origins.push(origin)
  Linear.unknown(@origins.size - 1)
}

// Returns none if the product isn't linear.
pub fn Factors.product(self) -> Linear? {
  if @fraction.known() is some(fraction) { return @base.times(fraction) }
  @fraction.times(try @base.known())
}
