// The rational numbers, as claims speak of them. None of this is compiled.
part proofs/ratio

// It's in lowest terms, so `==` compares values, and `top` has its sign.
pub spec type Ratio { pub readonly top: Int, pub readonly bottom: Int }
  claim @bottom > 0 and gcd(@top, @bottom) == 1

pub spec fn Ratio.of(top: Int, bottom: Int) -> Ratio {
  opaque

  require bottom > 0
  claim result.top * bottom == top * result.bottom
  claim (result.top > 0) == (top > 0) and (result.top < 0) == (top < 0)

  (least_top, least_bottom) = lowest_terms(top, bottom)
  proof gcd_scales(least_top, least_bottom, gcd(top, bottom))
  Ratio { top: least_top, bottom: least_bottom }
}

pub spec fn Ratio.whole(number: Int) -> Ratio {
  proof { unfold gcd(number, 1) 2 }

  Ratio { top: number, bottom: 1 }
}

pub spec fn Ratio.zero() -> Ratio { Ratio.whole(0) }
pub spec fn Ratio.one() -> Ratio { Ratio.whole(1) }

pub spec fn Ratio.plus(self, other: Ratio) -> Ratio {
  opaque

  Ratio.of(@top * other.bottom + other.top * @bottom, @bottom * other.bottom)
}

pub spec fn Ratio.times(self, other: Ratio) -> Ratio {
  opaque

  Ratio.of(@top * other.top, @bottom * other.bottom)
}

pub spec fn Ratio.negated(self) -> Ratio { @times(Ratio.whole(-1)) }
pub spec fn Ratio.minus(self, other: Ratio) -> Ratio { @plus(other.negated()) }
pub spec fn Ratio.exceeds(self, other: Ratio) -> Bool { @minus(other).top > 0 }

// Says that it's from 0 to 1.
pub spec fn Ratio.is_proper(self) -> Bool { @top >= 0 and Ratio.one().minus(self).top >= 0 }

pub spec fn sum(values: [Ratio]) -> Ratio {
  opaque

  claim if values.is_empty() { result == Ratio.zero() }

  last = values.last() else return Ratio.zero()
  sum(values[..values.size - 1]).plus(last)
}
