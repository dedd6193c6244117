// How a person's share follows from the columns.
part of ledger

spec fn Column.value(self, person: Person) -> Ratio { Ratio.of(@top(person), @bottom()) }

spec fn Ledger.coefficient(self, person: Person, unknown: Unknown) -> Ratio {
  if @multiples.get(unknown) is some(column) { column.value(person) } else { Ratio.zero() }
}

// Adds up the person's multiples of the unknowns below `end`.
spec fn Ledger.terms_at(self, person: Person, world: World, end: Int) -> Ratio {
  opaque

  decreases max(end - first_unknown, 0)

  if end <= first_unknown { return Ratio.zero() }
  @terms_at(person, world, end - 1).plus(@coefficient(person, end - 1).times(world.value(end - 1)))
}

proof fn terms_match(ledger: Ledger, person: Person, share: Linear, world: World, end: Int) {
  require every unknown: Unknown {
    share.coefficient(unknown) == ledger.coefficient(person, unknown)
  }

  require end <= past_unknowns
  decreases max(end - first_unknown, 0)
  claim share.terms_at(world, end) == ledger.terms_at(person, world, end)

  if end > first_unknown { terms_match(ledger, person, share, world, end - 1) }
}

proof fn share_matches(ledger: Ledger, person: Person, share: Linear) {
  require every unknown: Unknown {
    share.coefficient(unknown) == ledger.coefficient(person, unknown)
  }

  require share.constant.value() == ledger.known.value(person)
  claim every world: World { share.at(world) == ledger.holding(person, world) } by {
    terms_match(ledger, person, share, world, past_unknowns)
  }
}

proof fn terms_are_zero(ledger: Ledger, person: Person, world: World, end: Int) {
  require ledger.multiples.is_empty()
  decreases max(end - first_unknown, 0)
  claim ledger.terms_at(person, world, end) == Ratio.zero()

  if end > first_unknown { terms_are_zero(ledger, person, world, end - 1) }
}

proof fn value_gained(was: Column, now: Column, person: Person, times: Int, amount: Fraction) {
  require gained(was, now, person, times, amount)
  claim now.value(person) == was.value(person).plus(amount.value().times(Ratio.whole(times)))

  ratio.of_parts(Ratio.whole(times))
  ratio.of_product(amount.top(), amount.bottom(), times, 1)
  ratio.of_sum(was.top(person), was.bottom(), amount.top() * times, amount.bottom())
  ratio.of_equal(
    now.top(person),
    now.bottom(),
    was.top(person) * amount.bottom() + amount.top() * times * was.bottom(),
    was.bottom() * amount.bottom(),
  )
}

proof fn value_moved(
  was: Column?,
  now: Column,
  giver: Person,
  receiver: Person,
  amount: Fraction,
  person: Person,
) {
  require has_moved(was, some(now), giver, receiver, amount)

  spec change = amount.value().times(Ratio.whole(direction(person, giver, receiver)))
  claim now.value(person)
    == if was is some(before) { before.value(person).plus(change) } else { change }

  times = direction(person, giver, receiver)
  if was is some(before) {
    value_gained(before, now, person, times, amount)
  } else {
    ratio.of_parts(Ratio.whole(times))
    ratio.of_product(amount.top(), amount.bottom(), times, 1)
    ratio.of_equal(now.top(person), now.bottom(), amount.top() * times, amount.bottom())
  }
}

spec fn terms_gained(
  was: Ledger,
  now: Ledger,
  person: Person,
  amount: Linear,
  times: Ratio,
) -> Bool {
  every unknown: Unknown {
    now.coefficient(person, unknown)
      == was.coefficient(person, unknown).plus(amount.coefficient(unknown).times(times))
  }
}

proof fn terms_move(
  was: Ledger,
  now: Ledger,
  person: Person,
  amount: Linear,
  times: Ratio,
  world: World,
  end: Int,
) {
  require terms_gained(was, now, person, amount, times), end <= past_unknowns
  decreases max(end - first_unknown, 0)
  claim now.terms_at(person, world, end)
    == was.terms_at(person, world, end).plus(amount.terms_at(world, end).times(times))

  if end > first_unknown {
    last = end - 1
    terms_move(was, now, person, amount, times, world, last)
    linear.term_combines(
      was.terms_at(person, world, last),
      amount.terms_at(world, last),
      was.coefficient(person, last),
      amount.coefficient(last),
      times,
      world.value(last),
    )
  }
}

spec fn multiples_moved(
  was: Ledger,
  now: Ledger,
  giver: Person,
  receiver: Person,
  amount: Linear,
) -> Bool {
  every unknown: Unknown {
    if amount.terms.get(unknown) is some(coefficient) {
      has_moved(
        was.multiples.get(unknown),
        now.multiples.get(unknown),
        giver,
        receiver,
        coefficient,
      )
    } else {
      identical(now.multiples.get(unknown), was.multiples.get(unknown))
    }
  }
}

proof fn holding_moves(
  was: Ledger,
  now: Ledger,
  giver: Person,
  receiver: Person,
  amount: Linear,
  person: Person,
  world: World,
) {
  require gained(was.known, now.known, person, direction(person, giver, receiver), amount.constant)
  require multiples_moved(was, now, giver, receiver, amount)
  claim now.holding(person, world)
    == was.holding(person, world).plus(gain(person, giver, receiver, amount.at(world)))

  times = Ratio.whole(direction(person, giver, receiver))
  prove every unknown: Unknown {
    now.coefficient(person, unknown)
      == was.coefficient(person, unknown).plus(amount.coefficient(unknown).times(times))
  } by {
    if amount.terms.get(unknown) is some(coefficient)
        and now.multiples.get(unknown) is some(column) {
      value_moved(was.multiples.get(unknown), column, giver, receiver, coefficient, person)
    }
  }

  value_gained(was.known, now.known, person, direction(person, giver, receiver), amount.constant)
  terms_move(was, now, person, amount, times, world, past_unknowns)
  linear.term_combines(
    was.known.value(person),
    amount.constant.value(),
    was.terms_at(person, world, past_unknowns),
    amount.terms_at(world, past_unknowns),
    times,
    Ratio.one(),
  )
}

proof fn all_move(
  was: Ledger,
  now: Ledger,
  giver: Person,
  receiver: Person,
  amount: Linear,
  world: World,
) {
  require every person: Person {
    gained(was.known, now.known, person, direction(person, giver, receiver), amount.constant)
  }

  require multiples_moved(was, now, giver, receiver, amount)
  claim every person: Person {
    now.holding(person, world)
      == was.holding(person, world).plus(gain(person, giver, receiver, amount.at(world)))
  } by {
    holding_moves(was, now, giver, receiver, amount, person, world)
  }
}

proof fn total_moves(
  was: Ledger,
  now: Ledger,
  giver: Person,
  receiver: Person,
  amount: Ratio,
  world: World,
  count: Int,
) {
  require is_move(was, now, giver, receiver, amount, world), giver >= 0, receiver >= 0
  require 0 <= count <= Int.max_value()
  decreases count

  spec net = (if receiver < count { 1 } else { 0 }) - (if giver < count { 1 } else { 0 })
  claim now.total(count, world) == was.total(count, world).plus(amount.times(Ratio.whole(net)))

  if count > 0 {
    last = count - 1
    total_moves(was, now, giver, receiver, amount, world, last)
    earlier = amount.times(Ratio.whole(net - direction(last, giver, receiver)))
    ratio.cancels(amount)
    ratio.sums_interchange(
      was.total(last, world),
      earlier,
      was.holding(last, world),
      gain(last, giver, receiver, amount),
    )
  }
}

proof fn total_of_one(ledger: Ledger, owner: Person, world: World, count: Int) {
  require every person: Person {
    ledger.holding(person, world) == if person == owner { Ratio.one() } else { Ratio.zero() }
  }

  require owner >= 0, 0 <= count <= Int.max_value()
  decreases count
  claim ledger.total(count, world) == if owner < count { Ratio.one() } else { Ratio.zero() }

  if count > 0 { total_of_one(ledger, owner, world, count - 1) }
}

proof fn keeps_total(was: Ledger, now: Ledger, giver: Person, receiver: Person, amount: Linear) {
  require was.totals_one()
  require every world: World { is_move(was, now, giver, receiver, amount.at(world), world) }
  require now.known.numerators.has(giver), now.known.numerators.has(receiver)
  require every person: Person {
    if was.known.numerators.has(person) { now.known.numerators.has(person) }
  }

  claim now.totals_one()

  prove every count: Size {
    every world: World {
      if now.names_only(count) { now.total(count, world) == Ratio.one() }
    }
  } by {
    total_moves(was, now, giver, receiver, amount.at(world), world, count)
  }
}

proof fn opens(ledger: Ledger, owner: Person) {
  require ledger.multiples.is_empty(),
    ledger.known.bottom() == 1,
    ledger.known.numerators.has(owner)
  require every person: Person {
    ledger.known.top(person) == if person == owner { 1 } else { 0 }
  }

  claim every person: Person {
    every world: World {
      ledger.holding(person, world) == if person == owner { Ratio.one() } else { Ratio.zero() }
    }
  }

  claim ledger.totals_one()

  prove every person: Person {
    every world: World {
      ledger.holding(person, world) == if person == owner { Ratio.one() } else { Ratio.zero() }
    }
  } by {
    terms_are_zero(ledger, person, world, past_unknowns)
  }

  prove every count: Size {
    every world: World {
      if ledger.names_only(count) { ledger.total(count, world) == Ratio.one() }
    }
  } by {
    total_of_one(ledger, owner, world, count)
  }
}
