// Why the top of a climb bounds a value throughout the region.
part of region

spec fn has_no_slack(value: Linear) -> Bool {
  every unknown, _ in value.terms { unknown >= 0 }
}

// Says that each slack is the amount that its inequality holds by.
spec fn has_slacks(world: World, limits: [Linear]) -> Bool {
  every at, limit in limits { world.value(-at - 1) == limit.at(world) }
}

spec fn hold_in(rows: Map<Unknown, Linear>, world: World) -> Bool {
  every unknown, row in rows { world.value(unknown) == row.at(world) }
}

// Says that `row` is another way to write `value`.
spec fn is_same(row: Linear, value: Linear, limits: [Linear]) -> Bool {
  every world: World {
    if has_slacks(world, limits) { row.at(world) == value.at(world) }
  }
}

// Says that the goal has only slacks, and that raising one can't raise it.
spec fn is_summit(goal: Linear, slack_count: Int) -> Bool {
  every slack, slope in goal.terms { -slack_count <= slack < 0 and slope.top() <= 0 }
}

spec fn with_slacks(world: World, limits: [Linear]) -> World {
  opaque

  require limits.size <= Int.max_value()
  claim every unknown: Unknown {
    if unknown >= 0 { result.value(unknown) == world.value(unknown) }
  }

  claim every at, limit in limits { result.value(-at - 1) == limit.at(world) }

  last = limits.last() else return world
  earlier = with_slacks(world, limits[..limits.size - 1])
  World { values: earlier.values.with_entry(-limits.size, last.at(world)) }
}

proof fn is_at_most(limits: [Linear], value: Linear, top: Linear) {
  require limits.size <= Int.max_value(), every limit in limits { has_no_slack(limit) }
  require has_no_slack(value), is_same(top, value, limits), is_summit(top, limits.size)
  claim every world: World {
    if meets(world, limits) {
      not value.at(world).exceeds(top.constant.value())
        and (top.constant.top() > 0 or value.at(world).top <= 0)
        and (top.constant.top() >= 0 or value.at(world).top < 0)
    }
  } by {
    full = with_slacks(world, limits)
    prove every limit in limits { limit.at(full) == limit.at(world) }

    linear.agrees(value, full, world)

    linear.falls(top, full)
  }
}
