// The laws of arithmetic. Those with an `about` are used without being cited.
part of ratio

spec fn gcd(a: Int, b: Int) -> Int {
  opaque

  decreases max(b, 0)
  claim if b > 0 or a > 0 { result > 0 }

  if b <= 0 { a } else { gcd(b, a.floor_mod(b)) }
}

spec fn lowest_terms(a: Int, b: Int) -> (Int, Int) {
  decreases max(b, 0)
  claim if b >= 0 { result.0 * gcd(a, b) == a and result.1 * gcd(a, b) == b }

  if b <= 0 { return (1, 0) }
  (top, bottom) = lowest_terms(b, a.floor_mod(b))
  (a.floor_div(b) * top + bottom, top)
}

proof fn gcd_scales(a: Int, b: Int, factor: Int) {
  require b >= 0, factor > 0
  decreases b
  claim gcd(factor * a, factor * b) == factor * gcd(a, b)

  if b > 0 { gcd_scales(b, a.floor_mod(b), factor) }
}

proof fn equal_across(a: Int, b: Int, c: Int, d: Int, e: Int, f: Int) {
  require d > 0, a * d == c * b, c * f == e * d
  claim a * f == e * b
}

proof fn is_unique(a: Ratio, top: Int, bottom: Int) {
  require bottom > 0, a.top * bottom == top * a.bottom
  claim a == Ratio.of(top, bottom)

  b = Ratio.of(top, bottom)
  equal_across(a.top, a.bottom, top, bottom, b.top, b.bottom)
  gcd_scales(a.top, a.bottom, b.bottom)
  gcd_scales(b.top, b.bottom, a.bottom)
}

pub proof fn of_parts(a: Ratio) { claim a == Ratio.of(a.top, a.bottom) }

pub proof fn of_equal(a: Int, b: Int, c: Int, d: Int) {
  require b > 0, d > 0, a * d == c * b
  claim Ratio.of(a, b) == Ratio.of(c, d)

  left = Ratio.of(a, b)
  is_unique(left, c, d)
}

pub proof fn of_sum(a: Int, b: Int, c: Int, d: Int) {
  require b > 0, d > 0
  claim Ratio.of(a, b).plus(Ratio.of(c, d)) == Ratio.of(a * d + c * b, b * d)

  x = Ratio.of(a, b)
  y = Ratio.of(c, d)
  of_equal(x.top * y.bottom + y.top * x.bottom, x.bottom * y.bottom, a * d + c * b, b * d)
}

pub proof fn of_product(a: Int, b: Int, c: Int, d: Int) {
  require b > 0, d > 0
  claim Ratio.of(a, b).times(Ratio.of(c, d)) == Ratio.of(a * c, b * d)

  x = Ratio.of(a, b)
  y = Ratio.of(c, d)
  of_equal(x.top * y.top, x.bottom * y.bottom, a * c, b * d)
}

pub proof fn zero_is_unique(a: Ratio) { claim (a.top == 0) == (a == Ratio.zero()) }

proof fn sum_basics(a: Ratio, b: Ratio) {
  about a.plus(b)
  claim a.plus(b) == b.plus(a)
  claim if b.top == 0 { a.plus(b) == a }
  claim if a.top >= 0 and b.top >= 0 { a.plus(b).top >= 0 }
  claim if a.top <= 0 and b.top <= 0 { a.plus(b).top <= 0 }
  claim if a.top > 0 and b.top >= 0 { a.plus(b).top > 0 }
  claim if a.top < 0 and b.top <= 0 { a.plus(b).top < 0 }
}

proof fn product_basics(a: Ratio, b: Ratio) {
  about a.times(b)
  claim a.times(b) == b.times(a)
  claim if b == Ratio.one() { a.times(b) == a }
  claim if b.top == 0 { a.times(b) == Ratio.zero() }
  claim (a.times(b).top > 0) == ((a.top > 0 and b.top > 0) or (a.top < 0 and b.top < 0))
  claim (a.times(b).top < 0) == ((a.top > 0 and b.top < 0) or (a.top < 0 and b.top > 0))
}

pub proof fn sum_regroups(a: Ratio, b: Ratio, c: Ratio) {
  claim a.plus(b).plus(c) == a.plus(b.plus(c))

  of_parts(c)
  of_sum(a.top * b.bottom + b.top * a.bottom, a.bottom * b.bottom, c.top, c.bottom)
  of_sum(a.top, a.bottom, b.top * c.bottom + c.top * b.bottom, b.bottom * c.bottom)
}

pub proof fn product_regroups(a: Ratio, b: Ratio, c: Ratio) {
  claim a.times(b).times(c) == a.times(b.times(c))

  of_parts(c)
  of_product(a.top * b.top, a.bottom * b.bottom, c.top, c.bottom)
  of_product(a.top, a.bottom, b.top * c.top, b.bottom * c.bottom)
}

pub proof fn distributes(a: Ratio, b: Ratio, c: Ratio) {
  claim a.plus(b).times(c) == a.times(c).plus(b.times(c))

  of_parts(c)
  top = a.top * b.bottom + b.top * a.bottom
  of_product(top, a.bottom * b.bottom, c.top, c.bottom)
  of_sum(a.top * c.top, a.bottom * c.bottom, b.top * c.top, b.bottom * c.bottom)
  of_equal(
    top * c.top,
    a.bottom * b.bottom * c.bottom,
    a.top * c.top * (b.bottom * c.bottom) + b.top * c.top * (a.bottom * c.bottom),
    a.bottom * c.bottom * (b.bottom * c.bottom),
  )
}

pub proof fn of_negated(a: Int, b: Int) {
  require b > 0
  claim Ratio.of(a, b).negated() == Ratio.of(-a, b)

  of_product(a, b, -1, 1)
}

pub proof fn of_difference(a: Int, b: Int, c: Int, d: Int) {
  require b > 0, d > 0
  claim Ratio.of(a, b).minus(Ratio.of(c, d)) == Ratio.of(a * d - c * b, b * d)

  of_negated(c, d)
  of_sum(a, b, -c, d)
}

pub proof fn cancels(a: Ratio) {
  claim a.minus(a) == Ratio.zero()
  claim a.negated().negated() == a

  of_parts(a)
  zero_is_unique(a.minus(a))
  of_negated(a.top, a.bottom)
}

pub proof fn sums_interchange(a: Ratio, b: Ratio, c: Ratio, d: Ratio) {
  claim a.plus(b).plus(c.plus(d)) == a.plus(c).plus(b.plus(d))

  sum_regroups(a, b, c.plus(d))
  sum_regroups(b, c, d)
}

pub proof fn difference(a: Ratio, b: Ratio) {
  claim a.minus(b).plus(b) == a and a.plus(b).minus(b) == a
  claim a.minus(b).negated() == b.minus(a)
  claim (a.minus(b).top == 0) == (a == b)

  cancels(b)
  sum_regroups(a, b.negated(), b)
  distributes(a, b.negated(), Ratio.whole(-1))
}

proof fn difference_basics(a: Ratio, b: Ratio) {
  about a.minus(b)
  claim (a.minus(b).top == 0) == (a == b)
  claim if a == b { a.minus(b) == Ratio.zero() }
  claim (a.minus(b).top > 0) == (b.minus(a).top < 0)
  claim (a.minus(b).top < 0) == (b.minus(a).top > 0)

  difference(a, b)
}

pub proof fn difference_distributes(a: Ratio, b: Ratio, c: Ratio) {
  claim a.minus(b).times(c) == a.times(c).minus(b.times(c))

  distributes(a, b.negated(), c)
  product_regroups(Ratio.whole(-1), b, c)
}

pub proof fn differences_commute(a: Ratio, b: Ratio, c: Ratio) {
  claim a.minus(b).minus(c) == a.minus(c).minus(b)
  claim a.minus(b).minus(c) == a.minus(b.plus(c))

  sum_regroups(a, b.negated(), c.negated())
  sum_regroups(a, c.negated(), b.negated())
  distributes(b, c, Ratio.whole(-1))
}

pub proof fn sum_grows(values: [Ratio], value: Ratio) {
  claim sum(values + [value]) == sum(values).plus(value)
}

proof fn sum_without_one(values: [Ratio], at: Int) {
  require 0 <= at < values.size
  decreases values.size
  claim sum(values) == sum(values.without(at)).plus(values[at])

  last = values.size - 1
  if at < last {
    sum_without_one(values[..last], at)
    others = values[..last].without(at)
    sum_regroups(sum(others), values[at], values[last])
  }
}

pub proof fn sum_in_any_order(a: [Ratio], b: [Ratio]) {
  require is_permutation(a, b)
  decreases a.size
  claim sum(a) == sum(b)

  if a.last() is some(last) {
    if b.find(last) is some(at) {
      sum_without_one(a, a.size - 1)
      sum_in_any_order(a.without(a.size - 1), b.without(at))
    }
  }
}

pub proof fn twice_subtracted(a: Ratio, b: Ratio) {
  claim a.minus(a.minus(b)) == b

  difference(a, b)
  difference(b, a)
}
