// Sums such as 1/2 - 1/3 × ?x: a known fraction, plus a multiple of each of some unknowns.
import ./fraction { Fraction }

// Unknowns are numbered in the order in which the documents bring them in.
pub type Unknown = Int

// No term is zero, so `==` compares values, and a sum with no terms is fully known.
pub type Linear { pub readonly constant: Fraction, pub readonly terms: Map<Unknown, Fraction> }

pub fn Linear.of(take constant: Fraction) -> Linear { Linear { constant, terms: Map() } }
pub fn Linear.zero() -> Linear { Linear.of(Fraction.zero()) }
pub fn Linear.one() -> Linear { Linear.of(Fraction.one()) }

pub fn Linear.unknown(unknown: Unknown) -> Linear {
  Linear { constant: Fraction.zero(), terms: Map.of_pairs([(unknown, Fraction.one())]) }
}

// Returns the value, unless it depends on an unknown.
pub fn Linear.known(self) -> Fraction? {
  if @terms.is_empty() { @constant } else { none }
}

pub fn Linear.is_zero(self) -> Bool { @terms.is_empty() and @constant.is_zero() }

pub fn Linear.add_term(edit self, unknown: Unknown, coefficient: Fraction) {
  sum = if @terms.get(unknown) is some(had) { had.plus(coefficient) } else { coefficient }
  if sum.is_zero() { @terms.swap_remove(unknown) } else { @terms[unknown] = sum }
}

pub fn Linear.add_multiple(edit self, other: Linear, factor: Fraction) {
  @constant = @constant.plus(other.constant.times(factor))
  for unknown, coefficient in other.terms { @add_term(unknown, coefficient.times(factor)) }
}

pub fn Linear.plus(take self, other: Linear) -> Linear {
  var sum = self
  sum.add_multiple(other, Fraction.one())
  sum
}

pub fn Linear.minus(take self, other: Linear) -> Linear {
  var difference = self
  difference.add_multiple(other, Fraction.whole(-1))
  difference
}

pub fn Linear.times(self, factor: Fraction) -> Linear {
  var product = Linear.zero()
  product.add_multiple(self, factor)
  product
}

// Puts `value` in the place of `unknown`.
pub fn Linear.substitute(edit self, unknown: Unknown, value: Linear) {
  if @terms.swap_remove(unknown) is some(coefficient) { @add_multiple(value, coefficient) }
}

// Returns what `unknown` has to be for this sum to be zero.
pub fn Linear.solved_for(self, unknown: Unknown) -> Linear {
  require @terms.has(unknown)

  var others = @times(Fraction.whole(-1).over(@terms[unknown]))
  others.terms.swap_remove(unknown)
  others
}

// `name` says what an unknown is called.
pub fn Linear.describe(self, name: fn(Unknown) -> Text) -> Text {
  var text = if @constant.is_zero() and not @terms.is_empty() { "" } else { "{@constant}" }
  for unknown in @terms.keys().sorted() {
    coefficient = @terms[unknown]
    if coefficient.is_negative() {
      text.add(if text.is_empty() { "-" } else { " - " })
    } else if not text.is_empty() {
      text.add(" + ")
    }

    size = if coefficient.is_negative() { coefficient.negated() } else { coefficient }
    if size != Fraction.one() { text.add("{size} × ") }
    text.add(name(unknown))
  }

  text
}
