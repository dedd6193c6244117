// Why every reading gives the unknowns values: a product's factors come before it.
part of puzzle

spec fn is_before(origin: Origin, end: Int) -> Bool {
  :product(factors) = origin else return true
  (every unknown, _ in factors.fraction.terms { unknown < end })
    and every unknown, _ in factors.base.terms { unknown < end }
}

spec fn are_in_order(origins: [Origin]) -> Bool {
  every unknown, origin in origins { is_before(origin, unknown) }
}

spec fn world_of(origins: [Origin], reading: Reading) -> World {
  opaque

  require origins.size <= Int.max_value()

  last = origins.last() else return World { values: SpecMap<Unknown, Ratio>() }
  world = world_of(origins[..origins.size - 1], reading)
  World {
    values: world.values.with_entry(origins.size - 1, value_of(last, Guess { reading, world })),
  }
}

proof fn world_stands_for(origins: [Origin], reading: Reading) {
  require origins.size <= Int.max_value(), are_in_order(origins)
  decreases origins.size

  spec world = world_of(origins, reading)
  claim every unknown, origin in origins {
    world.value(unknown) == value_of(origin, Guess { reading, world })
  } by {
    last = origins.size - 1
    earlier = world_of(origins[..last], reading)
    world_stands_for(origins[..last], reading)
    if origin is :product(factors) {
      linear.agrees(factors.fraction, world, earlier)
      linear.agrees(factors.base, world, earlier)
    }
  }
}
