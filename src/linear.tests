fn ratio(text: Str) -> Fraction { Fraction.parse(text) else panic("a fraction") }
fn shown(sum: Linear) -> Text { sum.describe(unknown => "?{unknown}") }

test "terms that cancel leave a known value" {
  x = Linear.unknown(0)
  rest = Linear.one().minus(x)
  expect rest.known() is none
  expect rest.plus(x) == Linear.one()
  expect rest.times(Fraction.zero()).is_zero()
}

test "a sum is printed with its unknowns in order" {
  x = Linear.unknown(0)
  y = Linear.unknown(1)
  expect shown(Linear.zero()) == "0"
  expect shown(y.minus(x)) == "-?0 + ?1"
  expect shown(Linear.of(ratio("1/2")).minus(x.times(ratio("2/3")))) == "1/2 - 2/3 × ?0"
}
