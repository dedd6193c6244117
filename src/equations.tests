import ./fraction { Fraction }

// Returns a × x + b × y - total.
fn equation(a: Int, b: Int, total: Int) -> Linear {
  Linear.unknown(0)
    .times(Fraction.whole(a))
    .plus(Linear.unknown(1).times(Fraction.whole(b)))
    .minus(Linear.of(Fraction.whole(total)))
}

type Small = Int where -3 <= it <= 3

test "two equations give what Cramer's rule does, or else nothing false" (
  a: Small,
  b: Small,
  c: Small,
  d: Small,
  x: Small,
  y: Small,
) {
  var equations = Equations.new()
  equations.add(equation(a, b, a * x + b * y), Set.of([1]))
  equations.add(equation(c, d, c * x + d * y), Set.of([2]))
  found_x = equations.resolve(Linear.unknown(0)).known()
  found_y = equations.resolve(Linear.unknown(1)).known()
  is_regular = a * d != b * c
  forces_x = is_regular or (b == 0 and d == 0 and (a != 0 or c != 0))
  forces_y = is_regular or (a == 0 and c == 0 and (b != 0 or d != 0))
  expect found_x == if forces_x { some(Fraction.whole(x)) } else { none }
  expect found_y == if forces_y { some(Fraction.whole(y)) } else { none }
}

test "a result names the lines that it follows from, and a contradiction is refused" {
  var equations = Equations.new()
  equations.add(equation(1, 1, 3), Set.of([10]))
  equations.add(equation(2, 2, 6), Set.of([20]))
  equations.add(equation(1, 0, 1), Set.of([30]))
  expect equations.derive(Linear.unknown(0)).lines == Set.of([30])
  expect equations.derive(Linear.unknown(1)).lines == Set.of([10, 30])
  expect equations.add(equation(0, 1, 1), Set.of([40])) fails Contradiction {}
}
