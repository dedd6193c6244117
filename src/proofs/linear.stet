// How a sum's value follows from its coefficients.
part of linear

// Adds up the terms of the unknowns below `end`.
pub spec fn Linear.terms_at(self, world: World, end: Int) -> Ratio {
  opaque

  decreases max(end - first_unknown, 0)

  if end <= first_unknown { return Ratio.zero() }
  @terms_at(world, end - 1).plus(@coefficient(end - 1).times(world.value(end - 1)))
}

// Says that one sum is another plus a multiple of a third.
spec fn is_combination(sum: Linear, base: Linear, other: Linear, factor: Ratio) -> Bool {
  sum.constant.value() == base.constant.value().plus(other.constant.value().times(factor))
    and every unknown: Unknown {
      sum.coefficient(unknown)
        == base.coefficient(unknown).plus(other.coefficient(unknown).times(factor))
    }
}

// (a + b × factor) + (c + d × factor) × x is (a + c × x) + (b + d × x) × factor.
pub proof fn term_combines(a: Ratio, b: Ratio, c: Ratio, d: Ratio, factor: Ratio, x: Ratio) {
  claim a.plus(b.times(factor)).plus(c.plus(d.times(factor)).times(x))
    == a.plus(c.times(x)).plus(b.plus(d.times(x)).times(factor))

  ratio.distributes(c, d.times(factor), x)
  ratio.distributes(b, d.times(x), factor)
  ratio.product_regroups(d, factor, x)
  ratio.sums_interchange(a, b.times(factor), c.times(x), d.times(x).times(factor))
}

proof fn terms_combine(
  sum: Linear,
  base: Linear,
  other: Linear,
  factor: Ratio,
  world: World,
  end: Int,
) {
  require is_combination(sum, base, other, factor), end <= past_unknowns
  decreases max(end - first_unknown, 0)
  claim sum.terms_at(world, end)
    == base.terms_at(world, end).plus(other.terms_at(world, end).times(factor))

  if end > first_unknown {
    last = end - 1
    terms_combine(sum, base, other, factor, world, last)
    term_combines(
      base.terms_at(world, last),
      other.terms_at(world, last),
      base.coefficient(last),
      other.coefficient(last),
      factor,
      world.value(last),
    )
  }
}

proof fn combines(sum: Linear, base: Linear, other: Linear, factor: Ratio) {
  require is_combination(sum, base, other, factor)
  claim every world: World {
    sum.at(world) == base.at(world).plus(other.at(world).times(factor))
  } by {
    terms_combine(sum, base, other, factor, world, past_unknowns)
    term_combines(
      base.constant.value(),
      other.constant.value(),
      base.terms_at(world, past_unknowns),
      other.terms_at(world, past_unknowns),
      factor,
      Ratio.one(),
    )
  }
}

// Two sums that differ in one coefficient at most differ by that term.
proof fn terms_differ(
  sum: Linear,
  base: Linear,
  unknown: Unknown,
  change: Ratio,
  world: World,
  end: Int,
) {
  require first_unknown <= unknown, end <= past_unknowns
  require sum.coefficient(unknown) == base.coefficient(unknown).plus(change)
  require every other: Unknown {
    other == unknown or sum.coefficient(other) == base.coefficient(other)
  }

  decreases max(end - first_unknown, 0)
  claim sum.terms_at(world, end)
    == if unknown < end {
      base.terms_at(world, end).plus(change.times(world.value(unknown)))
    } else {
      base.terms_at(world, end)
    }

  if end > first_unknown {
    last = end - 1
    terms_differ(sum, base, unknown, change, world, last)
    earlier = base.terms_at(world, last)
    term = base.coefficient(last).times(world.value(last))
    extra = change.times(world.value(unknown))
    ratio.distributes(base.coefficient(unknown), change, world.value(unknown))
    ratio.sum_regroups(earlier, term, extra)
    ratio.sum_regroups(earlier, extra, term)
  }
}

proof fn term_removed(rest: Linear, sum: Linear, unknown: Unknown) {
  require first_unknown <= unknown < past_unknowns
  require rest.constant.value() == sum.constant.value(), not rest.terms.has(unknown)
  require every other: Unknown {
    other == unknown or rest.coefficient(other) == sum.coefficient(other)
  }

  claim every world: World {
    sum.at(world) == rest.at(world).plus(sum.coefficient(unknown).times(world.value(unknown)))
  } by {
    terms_differ(sum, rest, unknown, sum.coefficient(unknown), world, past_unknowns)
    ratio.sum_regroups(
      rest.constant.value(),
      rest.terms_at(world, past_unknowns),
      sum.coefficient(unknown).times(world.value(unknown)),
    )
  }
}

proof fn no_terms(sum: Linear, world: World, end: Int) {
  require sum.terms.is_empty()
  decreases max(end - first_unknown, 0)
  claim sum.terms_at(world, end) == Ratio.zero()

  if end > first_unknown { no_terms(sum, world, end - 1) }
}

proof fn known_value(sum: Linear, world: World) {
  about sum.at(world)
  claim if sum.terms.is_empty() { sum.at(world) == sum.constant.value() }

  if sum.terms.is_empty() { no_terms(sum, world, past_unknowns) }
}

proof fn terms_agree(sum: Linear, one: World, other: World, end: Int) {
  require every unknown, _ in sum.terms { one.value(unknown) == other.value(unknown) }
  decreases max(end - first_unknown, 0)
  claim sum.terms_at(one, end) == sum.terms_at(other, end)

  if end > first_unknown { terms_agree(sum, one, other, end - 1) }
}

// A sum depends only on the unknowns that it has.
pub proof fn agrees(sum: Linear, one: World, other: World) {
  require every unknown, _ in sum.terms { one.value(unknown) == other.value(unknown) }
  claim sum.at(one) == sum.at(other)

  // The two sums agree term by term.
  terms_agree(sum, one, other, past_unknowns)
}

proof fn terms_fall(sum: Linear, world: World, end: Int) {
  require every unknown, slope in sum.terms { slope.top() <= 0 and world.value(unknown).top >= 0 }
  decreases max(end - first_unknown, 0)
  claim sum.terms_at(world, end).top <= 0

  if end > first_unknown { terms_fall(sum, world, end - 1) }
}

// A sum with no positive term is at most its constant.
pub proof fn falls(sum: Linear, world: World) {
  require every unknown, slope in sum.terms { slope.top() <= 0 and world.value(unknown).top >= 0 }
  claim not sum.at(world).exceeds(sum.constant.value())
  claim if sum.constant.top() <= 0 { sum.at(world).top <= 0 }
  claim if sum.constant.top() < 0 { sum.at(world).top < 0 }

  terms_fall(sum, world, past_unknowns)
  ratio.difference(sum.terms_at(world, past_unknowns), sum.constant.value())
}

pub proof fn equal_everywhere(sum: Linear, other: Linear) {
  require sum == other
  claim every world: World { sum.at(world) == other.at(world) }

  combines(sum, other, other, Ratio.zero())
}
