// Exact fractions of any size. A century of divisions soon outgrows 64 bits.
import big { Integer }
import ./ratio { Ratio }

// A fraction is kept in lowest terms, so `==` compares values.
pub type Fraction { pub readonly numerator: Integer, pub readonly denominator: Integer }
  claim @denominator.value() > 0

pub spec fn Fraction.top(self) -> Int { @numerator.value() }
pub spec fn Fraction.bottom(self) -> Int { @denominator.value() }

pub spec fn Fraction.value(self) -> Ratio {
  opaque

  claim (result.top > 0) == (@top() > 0) and (result.top < 0) == (@top() < 0)

  Ratio.of(@top(), @bottom())
}

// Says that the fraction has the value top / bottom.
pub spec fn Fraction.equals(self, top: Int, bottom: Int) -> Bool {
  @top() * bottom == top * @bottom()
}

pub fn Fraction.whole(number: Int) -> Fraction {
  claim result.top() == number and result.bottom() == 1
  claim result.value() == Ratio.whole(number) by { ratio.of_parts(Ratio.whole(number)) }

  Fraction { numerator: Integer.from_int(number), denominator: Integer.from_int(1) }
}

pub fn Fraction.zero() -> Fraction { Fraction.whole(0) }
pub fn Fraction.one() -> Fraction { Fraction.whole(1) }

pub fn Fraction.of(numerator: Integer, denominator: Integer) -> Fraction {
  require not denominator.is_zero()
  claim result.equals(numerator.value(), denominator.value())
  claim if denominator.value() > 0 {
    result.value() == Ratio.of(numerator.value(), denominator.value())
  } by {
    ratio.of_equal(result.top(), result.bottom(), numerator.value(), denominator.value())
  }

  common = numerator.magnitude.gcd(denominator.magnitude).to_integer()
  divisor = if denominator.negative { common.neg() } else { common }
  Fraction {
    numerator: divide_exactly(numerator, divisor),
    denominator: divide_exactly(denominator, divisor),
  }
}

// Reads digits, or digits over digits, as in 3/8.
pub fn Fraction.parse(text: Str) -> Fraction? {
  (above, below) = text.cut('/')
  numerator = try parse_digits(above)
  denominator = try parse_digits(below else "1")
  if denominator.is_zero() { return none }
  Fraction.of(numerator, denominator)
}

fn parse_digits(digits: Str) -> Integer? {
  (try big.Nat.parse_decimal(digits, digits.size)).to_integer()
}

pub fn Fraction.plus(self, other: Fraction) -> Fraction {
  claim result.equals(@top() * other.bottom() + other.top() * @bottom(), @bottom() * other.bottom())
  claim result.value() == @value().plus(other.value()) by {
    ratio.of_sum(@top(), @bottom(), other.top(), other.bottom())
  }

  Fraction.of(
    @numerator.mul(other.denominator).add(other.numerator.mul(@denominator)),
    @denominator.mul(other.denominator),
  )
}

pub fn Fraction.minus(self, other: Fraction) -> Fraction {
  claim result.equals(@top() * other.bottom() - other.top() * @bottom(), @bottom() * other.bottom())
  claim result.value() == @value().minus(other.value())

  @plus(other.negated())
}

pub fn Fraction.times(self, other: Fraction) -> Fraction {
  claim result.equals(@top() * other.top(), @bottom() * other.bottom())
  claim result.value() == @value().times(other.value()) by {
    ratio.of_product(@top(), @bottom(), other.top(), other.bottom())
  }

  Fraction.of(@numerator.mul(other.numerator), @denominator.mul(other.denominator))
}

pub fn Fraction.over(self, other: Fraction) -> Fraction {
  require not other.is_zero()
  claim result.equals(@top() * other.bottom(), @bottom() * other.top())
  claim if other.top() > 0 {
    result.value() == Ratio.of(@top() * other.bottom(), @bottom() * other.top())
  }

  claim result.value().times(other.value()) == @value() by {
    ratio.of_product(result.top(), result.bottom(), other.top(), other.bottom())
    ratio.of_equal(result.top() * other.top(), result.bottom() * other.bottom(), @top(), @bottom())
  }

  Fraction.of(@numerator.mul(other.denominator), @denominator.mul(other.numerator))
}

pub fn Fraction.negated(self) -> Fraction {
  claim result.top() == -@top() and result.bottom() == @bottom()
  claim result.value() == @value().negated() by { ratio.of_negated(@top(), @bottom()) }

  Fraction { numerator: @numerator.neg(), denominator: @denominator }
}

pub fn Fraction.is_zero(self) -> Bool {
  claim result == (@top() == 0)
  claim result == (@value() == Ratio.zero())

  @numerator.is_zero()
}

pub fn Fraction.is_negative(self) -> Bool {
  claim result == (@top() < 0)

  @numerator.compare(Integer.from_int(0)) < 0
}

pub fn Fraction.is_positive(self) -> Bool {
  claim result == (@top() > 0)

  @numerator.compare(Integer.from_int(0)) > 0
}

pub fn Fraction.exceeds(self, other: Fraction) -> Bool {
  claim result == (@top() * other.bottom() > other.top() * @bottom())
  claim result == @value().exceeds(other.value()) by {
    ratio.of_difference(@top(), @bottom(), other.top(), other.bottom())
  }

  @numerator.mul(other.denominator).compare(other.numerator.mul(@denominator)) > 0
}

pub Fraction is Shown {
  fn text(self) -> Text {
    if @denominator.to_int() == 1 { "{@numerator}" } else { "{@numerator}/{@denominator}" }
  }
}

// Returns the least multiple of `denominator` over which the fraction can be written too.
pub fn Fraction.common_denominator(self, denominator: Integer) -> Integer {
  denominator.mul(Fraction.of(denominator, @denominator).denominator)
}

// Returns the fraction's numerator when it's written over a multiple of its own denominator.
pub fn Fraction.numerator_over(self, denominator: Integer) -> Integer {
  claim @equals(result.value(), denominator.value())

  @numerator.mul(divide_exactly(denominator, @denominator))
}

fn divide_exactly(number: Integer, divisor: Integer) -> Integer {
  claim divisor.value() != 0 and result.value() * divisor.value() == number.value()

  division = number.div_rem_truncated(divisor) else panic("a divisor isn't zero")
  if not division.remainder.is_zero() { panic("a factor leaves no remainder") }
  division.quotient
}
