type Small = Int where -3 <= it <= 3

// Stands for a × x + b × y + c.
data Plane { a: Small, b: Small, c: Small }

fn Plane.linear(self) -> Linear {
  Linear.of(Fraction.whole(@c))
    .plus(Linear.unknown(0).times(Fraction.whole(@a)))
    .plus(Linear.unknown(1).times(Fraction.whole(@b)))
}

const square: List<Plane> = [
  Plane { a: 1, b: 0, c: 0 },
  Plane { a: -1, b: 0, c: 1 },
  Plane { a: 0, b: 1, c: 0 },
  Plane { a: 0, b: -1, c: 1 },
]

// The slow way: try each point where two edges cross, and keep those that are within every edge.
fn values_at_corners(edges: [Plane], goal: Plane) -> List<Fraction> {
  var values = List<Fraction>()
  for p in edges {
    for q in edges {
      scale = p.a * q.b - q.a * p.b
      x = p.b * q.c - q.b * p.c
      y = q.a * p.c - p.a * q.c
      if scale > 0 and edges.all(edge => edge.a * x + edge.b * y + edge.c * scale >= 0) {
        value = goal.a * x + goal.b * y + goal.c * scale
        values.push(Fraction.whole(value).over(Fraction.whole(scale)))
      }
    }
  }

  values
}

test "a range runs from the lowest corner to the highest" (cuts: List<(Plane, Plane)>) {
  var region = Region.new(), edges = copy square
  for edge in square { region.restrict(edge.linear()) }
  for (cut, goal) in cuts {
    values = values_at_corners(copy edges + [cut], goal)
    if values.is_empty() {
      expect region.restrict(cut.linear()) fails Contradiction {}
      continue
    }

    edges.push(cut)
    region.restrict(cut.linear())
    expect region.can_be_positive(goal.linear()) == values.any(value => value.is_positive())
    expect region.can_be_negative(goal.linear()) == values.any(value => value.is_negative())
    range = region.range(goal.linear())
    expect values.has(range.low) and values.has(range.high)
    expect not values.any(value => range.low.exceeds(value) or value.exceeds(range.high))
  }
}
