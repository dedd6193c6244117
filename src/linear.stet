// Sums such as 1/2 - 1/3 × ?x: a known fraction, plus a multiple of each of some unknowns.
part proofs/linear

import ./fraction { Fraction }
import ./ratio { Ratio }

// Unknowns are numbered in the order in which the documents bring them in.
pub type Unknown = Int

pub const first_unknown: Unknown = Int.min_value()
pub const past_unknowns: i128 = i128(Int.max_value()) + 1

// A value for every unknown. A claim about every world holds whatever the unknowns turn out to be.
pub spec data World { values: SpecMap<Unknown, Ratio> }

pub spec fn World.value(self, unknown: Unknown) -> Ratio { @values.get(unknown) else Ratio.zero() }

// No term is zero, so `==` compares values, and a sum with no terms is fully known.
pub type Linear { pub readonly constant: Fraction, pub readonly terms: Map<Unknown, Fraction> }
  claim every _, coefficient in @terms { coefficient.top() != 0 }

pub spec fn Linear.coefficient(self, unknown: Unknown) -> Ratio {
  if @terms.get(unknown) is some(coefficient) { coefficient.value() } else { Ratio.zero() }
}

// The constant, plus each unknown's value times its coefficient.
pub spec fn Linear.at(self, world: World) -> Ratio {
  opaque

  @constant.value().plus(@terms_at(world, past_unknowns))
}

pub fn Linear.of(take constant: Fraction) -> Linear {
  claim result.terms.is_empty() and result.constant == constant

  Linear { constant, terms: Map() }
}

pub fn Linear.zero() -> Linear { Linear.of(Fraction.zero()) }
pub fn Linear.one() -> Linear { Linear.of(Fraction.one()) }

pub fn Linear.unknown(unknown: Unknown) -> Linear {
  claim every world: World { result.at(world) == world.value(unknown) }
  claim result.constant.value() == Ratio.zero()
  claim every other: Unknown { result.terms.has(other) == (other == unknown) }

  var sum = Linear.zero()
  spec empty = sum
  sum.add_term(unknown, Fraction.one())
  proof term_removed(empty, sum, unknown)
  sum
}

// Returns the value, unless it depends on an unknown.
pub fn Linear.known(self) -> Fraction? {
  claim (result is none) == (not @terms.is_empty())
  claim if result is some(value) {
    value == @constant and every world: World { @at(world) == value.value() }
  }

  if @terms.is_empty() { @constant } else { none }
}

pub fn Linear.is_zero(self) -> Bool { @terms.is_empty() and @constant.is_zero() }

pub fn Linear.add_term(edit self, unknown: Unknown, coefficient: Fraction) {
  claim @constant == old @constant
  claim @coefficient(unknown) == (old self).coefficient(unknown).plus(coefficient.value())
  claim every other: Unknown {
    other == unknown or @coefficient(other) == (old self).coefficient(other)
  }

  sum = if @terms.get(unknown) is some(had) { had.plus(coefficient) } else { coefficient }
  if sum.is_zero() { @terms.swap_remove(unknown) } else { @terms[unknown] = sum }
}

pub fn Linear.add_multiple(edit self, other: Linear, factor: Fraction) {
  claim is_combination(self, old self, other, factor.value())
  claim every world: World {
    @at(world) == (old self).at(world).plus(other.at(world).times(factor.value()))
  }

  @constant = @constant.plus(other.constant.times(factor))
  spec constant = @constant
  for unknown, coefficient in other.terms {
    invariant @constant == constant
    invariant every each: Unknown {
      @coefficient(each)
        == if _rest.has(each) {
          (old self).coefficient(each)
        } else {
          (old self).coefficient(each).plus(other.coefficient(each).times(factor.value()))
        }
    }

    @add_term(unknown, coefficient.times(factor))
  }

  proof combines(self, old self, other, factor.value())
}

pub fn Linear.plus(take self, other: Linear) -> Linear {
  claim every world: World { result.at(world) == @at(world).plus(other.at(world)) }

  var sum = self
  sum.add_multiple(other, Fraction.one())
  sum
}

pub fn Linear.minus(take self, other: Linear) -> Linear {
  claim every world: World { result.at(world) == @at(world).minus(other.at(world)) }
  claim result.constant.value() == @constant.value().minus(other.constant.value())
  claim every unknown: Unknown {
    if result.terms.has(unknown) { @terms.has(unknown) or other.terms.has(unknown) }
  }

  var difference = self
  difference.add_multiple(other, Fraction.whole(-1))
  difference
}

pub fn Linear.times(self, factor: Fraction) -> Linear {
  claim every world: World { result.at(world) == @at(world).times(factor.value()) }
  claim every unknown: Unknown {
    result.coefficient(unknown) == @coefficient(unknown).times(factor.value())
  }

  var product = Linear.zero()
  product.add_multiple(self, factor)
  product
}

// Puts `value` in the place of `unknown`.
pub fn Linear.substitute(edit self, unknown: Unknown, value: Linear) {
  claim every world: World {
    if world.value(unknown) == value.at(world) { @at(world) == (old self).at(world) }
  }

  claim every other: Unknown {
    if @terms.has(other) {
      value.terms.has(other) or (other != unknown and (old @terms).has(other))
    }
  }

  coefficient = @terms.swap_remove(unknown) else return
  proof term_removed(self, old self, unknown)
  @add_multiple(value, coefficient)
}

// Returns what `unknown` has to be for this sum to be zero.
pub fn Linear.solved_for(self, unknown: Unknown) -> Linear {
  require @terms.has(unknown)
  claim every other: Unknown {
    result.terms.has(other) == (other != unknown and @terms.has(other))
  }

  claim every world: World {
    (@at(world) == Ratio.zero()) == (world.value(unknown) == result.at(world))
  }

  var others = @times(Fraction.whole(-1).over(@terms[unknown]))
  spec scaled = others
  others.terms.swap_remove(unknown)
  proof term_removed(others, scaled, unknown)
  prove every world: World {
    (scaled.at(world).top == 0) == (world.value(unknown) == others.at(world))
  } by {
    ratio.difference(others.at(world), world.value(unknown))
  }

  prove every world: World { (@at(world) == Ratio.zero()) == (scaled.at(world).top == 0) } by {
    ratio.zero_is_unique(@at(world))
  }

  others
}

// `name` says what an unknown is called.
pub fn Linear.describe(self, name: fn(Unknown) -> Text) -> Text {
  var text = if @constant.is_zero() and not @terms.is_empty() { "" } else { "{@constant}" }
  for unknown in @terms.keys().sorted() {
    coefficient = @terms[unknown]
    if coefficient.is_negative() {
      text.add(if text.is_empty() { "-" } else { " - " })
    } else if not text.is_empty() {
      text.add(" + ")
    }

    size = if coefficient.is_negative() { coefficient.negated() } else { coefficient }
    if size != Fraction.one() { text.add("{size} × ") }
    text.add(name(unknown))
  }

  text
}
