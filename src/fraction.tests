fn ratio(top: Int, bottom: Int) -> Fraction {
  Fraction.of(Integer.from_int(top), Integer.from_int(bottom))
}

test "a fraction is read, and printed in lowest terms" {
  for (written, printed) in [("6/8", "3/4"), ("0/5", "0"), ("4/2", "2"), ("1", "1")] {
    expect Fraction.parse(written)?.text() == printed
  }

  expect ratio(2, -4).text() == "-1/2"
}

test "what isn't a fraction is refused" {
  expect Fraction.parse(each("", "1/0", "1/", "/2", "-1/2", "+1", "0.5", "1/2/3", "half")) is none
}

test "equal values are equal" (top: i16, bottom: i16, factor: i16) {
  if bottom == 0 or factor == 0 { return }
  expect ratio(Int(top) * factor, Int(bottom) * factor) == ratio(top, bottom)
}

test "arithmetic stays exact far beyond 64 bits" {
  var share = Fraction.one(), given = Fraction.zero()
  for _ in 0..100 {
    part = share.times(ratio(1, 7))
    given = given.plus(part)
    share = share.minus(part)
  }

  expect share.denominator == Integer.from_int(7).pow(100)
  expect share.plus(given) == Fraction.one()
  expect given.exceeds(share) and not share.exceeds(share)
  expect share.over(share) == Fraction.one()
}

test "fractions are put over their least common denominator" {
  twelve = ratio(5, 6).common_denominator(Integer.from_int(4))
  expect twelve.to_int() == 12
  expect ratio(5, 6).numerator_over(twelve).to_int() == 10
}
