// Who holds what. A share can only be moved, so the shares always total exactly one.
part proofs/ledger

import big { Integer }
import ./fraction { Fraction }
import ./linear { Linear, Unknown, World, first_unknown, past_unknowns }
import ./ratio { Ratio }

// People are numbered from 0, in the order in which they're first named.
pub type Person = Int

// One fraction for each person, all over the same denominator.
type Column { denominator: Integer, numerators: Map<Person, Integer> }
  claim @denominator.value() > 0

spec fn Column.bottom(self) -> Int { @denominator.value() }
spec fn Column.total(self) -> Int { @numerators.values().sum(numerator => numerator.value()) }

spec fn Column.top(self, person: Person) -> Int {
  if @numerators.get(person) is some(numerator) { numerator.value() } else { 0 }
}

// Says that the person's fraction is what it was, plus `times` the amount.
spec fn gained(was: Column, now: Column, person: Person, times: Int, amount: Fraction) -> Bool {
  (now.top(person) * was.bottom() - was.top(person) * now.bottom()) * amount.bottom()
    == times * amount.top() * was.bottom() * now.bottom()
}

// 1 for the receiver, -1 for the giver, and 0 for anyone else or for someone who is both.
spec fn direction(person: Person, giver: Person, receiver: Person) -> Int {
  (if person == receiver { 1 } else { 0 }) - (if person == giver { 1 } else { 0 })
}

fn Column.empty() -> Column {
  Column { denominator: Integer.from_int(1), numerators: Map() }
}

fn Column.get(self, person: Person) -> Fraction {
  claim result.equals(@top(person), @bottom())
  claim result.value() == @value(person) by {
    ratio.of_equal(result.top(), result.bottom(), @top(person), @bottom())
  }

  numerator = @numerators.get(person) else return Fraction.zero()
  Fraction.of(numerator, @denominator)
}

fn Column.expand(edit self, factor: Integer) {
  proved require factor.value() > 0
  claim @bottom() == (old self).bottom() * factor.value()
  claim @total() == (old self).total() * factor.value()
  claim every person: Person { @top(person) == (old self).top(person) * factor.value() }
  claim every person: Person { @numerators.has(person) == (old @numerators).has(person) }

  if factor.to_int() == 1 { return }
  @denominator = @denominator.mul(factor)
  spec was = @numerators.values()
  for _, edit numerator in @numerators { numerator = numerator.mul(factor) }
  spec now = @numerators.values()
  prove now.size == was.size
    and every at in 0..now.size { now[at].value() == factor.value() * was[at].value() }
  proof scaled_total(was, now, factor.value())
}

fn Column.add(edit self, person: Person, change: Integer) {
  claim @bottom() == (old self).bottom()
  claim @total() == (old self).total() + change.value()
  claim every other: Person {
    @numerators.has(other) == (other == person or (old @numerators).has(other))
  }

  claim every other: Person {
    @top(other) == (old self).top(other) + if other == person { change.value() } else { 0 }
  }

  @numerators[person] = if @numerators.get(person) is some(had) { had.add(change) } else { change }
}

fn Column.move(edit self, giver: Person, receiver: Person, amount: Fraction) {
  claim @total() * (old self).bottom() == (old self).total() * @bottom()
  claim every person: Person {
    @numerators.has(person)
      == ((old @numerators).has(person) or person == giver or person == receiver)
  }

  claim every person: Person {
    gained(old self, self, person, direction(person, giver, receiver), amount)
  }

  factor = Fraction.of(@denominator, amount.denominator).denominator
  @expand(factor)
  moved = amount.numerator_over(@denominator)
  @add(giver, moved.neg())
  @add(receiver, moved)
  prove every person: Person {
    gained(old self, self, person, direction(person, giver, receiver), amount)
  } by {
    gain_after_expanding(
      old self,
      self,
      person,
      direction(person, giver, receiver),
      amount,
      factor.value(),
      moved.value(),
    )
  }
}

proof fn scaled_total(was: [Integer], now: [Integer], factor: Int) {
  require now.size == was.size
  require every at in 0..now.size { now[at].value() == factor * was[at].value() }
  claim now.sum(numerator => numerator.value()) == factor * was.sum(numerator => numerator.value())
}

proof fn gain_after_expanding(
  was: Column,
  now: Column,
  person: Person,
  times: Int,
  amount: Fraction,
  factor: Int,
  moved: Int,
) {
  require now.bottom() == was.bottom() * factor
  require now.top(person) == was.top(person) * factor + times * moved
  require amount.equals(moved, now.bottom())
  claim gained(was, now, person, times, amount)
}

// A person's share is their fraction in `known`, plus their multiple of each unknown.
pub type Ledger { known: Column, multiples: Map<Unknown, Column> }
  // The known parts total one and each unknown cancels out, so the shares total one whatever the
  // unknowns turn out to be.
  claim @known.total() == @known.bottom()
  claim every _, column in @multiples { column.total() == 0 }

// The person's share, for these values of the unknowns.
pub spec fn Ledger.holding(self, person: Person, world: World) -> Ratio {
  opaque

  @known.value(person).plus(@terms_at(person, world, past_unknowns))
}

// Adds up the shares of the first `count` people.
pub spec fn Ledger.total(self, count: Int, world: World) -> Ratio {
  opaque

  if count <= 0 { return Ratio.zero() }
  @total(count - 1, world).plus(@holding(count - 1, world))
}

// Says that only the first `count` people have ever held, given or received anything.
pub fn Ledger.is_among(self, count: Int) -> Bool {
  claim result == @names_only(count)

  @known.numerators.all((person, _) => 0 <= person < count)
}

pub spec fn Ledger.names_only(self, count: Int) -> Bool {
  every person: Person {
    if @known.numerators.has(person) { 0 <= person < count }
  }
}

// Says that the shares of any range of people that leaves nobody out total one.
pub spec fn Ledger.totals_one(self) -> Bool {
  every count: Size {
    every world: World {
      if @names_only(count) { @total(count, world) == Ratio.one() }
    }
  }
}

pub spec fn gain(person: Person, giver: Person, receiver: Person, amount: Ratio) -> Ratio {
  amount.times(Ratio.whole(direction(person, giver, receiver)))
}

// Says that `amount` has gone from the giver to the receiver, and that nothing else has changed.
pub spec fn is_move(
  was: Ledger,
  now: Ledger,
  giver: Person,
  receiver: Person,
  amount: Ratio,
  world: World,
) -> Bool {
  every person: Person {
    now.holding(person, world)
      == was.holding(person, world).plus(gain(person, giver, receiver, amount))
  }
}

pub fn Ledger.new(first_owner: Person) -> Ledger {
  claim every person: Person {
    every world: World {
      result.holding(person, world)
        == if person == first_owner { Ratio.one() } else { Ratio.zero() }
    }
  }

  claim result.totals_one()

  var known = Column.empty()
  known.add(first_owner, Integer.from_int(1))
  ledger = Ledger { known, multiples: Map() }
  proof opens(ledger, first_owner)
  ledger
}

// Says that `amount` has gone from the giver to the receiver in a column that may be new.
spec fn has_moved(
  was: Column?,
  now: Column?,
  giver: Person,
  receiver: Person,
  amount: Fraction,
) -> Bool {
  now is some(after) and every person: Person {
    if was is some(before) {
      gained(before, after, person, direction(person, giver, receiver), amount)
    } else {
      after.top(person) * amount.bottom()
        == direction(person, giver, receiver) * amount.top() * after.bottom()
    }
  }
}

// Moves the whole amount, even if the giver holds less.
pub fn Ledger.move(edit self, giver: Person, receiver: Person, amount: Linear) {
  claim every person: Person {
    gained(old @known, @known, person, direction(person, giver, receiver), amount.constant)
  }

  claim every unknown, coefficient in amount.terms {
    has_moved((old @multiples).get(unknown), @multiples.get(unknown), giver, receiver, coefficient)
  }

  claim every unknown: Unknown {
    amount.terms.has(unknown) or identical(@multiples.get(unknown), (old @multiples).get(unknown))
  }

  claim every world: World {
    is_move(old self, self, giver, receiver, amount.at(world), world)
  }

  claim if (old self).totals_one() { @totals_one() }

  @known.move(giver, receiver, amount.constant)
  spec known = @known
  for unknown, coefficient in amount.terms {
    invariant identical(@known, known)
    invariant every other: Unknown {
      if amount.terms.get(other) is some(moved) and not _rest.has(other) {
        has_moved((old @multiples).get(other), @multiples.get(other), giver, receiver, moved)
      } else {
        identical(@multiples.get(other), (old @multiples).get(other))
      }
    }

    @move_multiple(unknown, giver, receiver, coefficient)
  }

  prove every world: World {
    is_move(old self, self, giver, receiver, amount.at(world), world)
  } by {
    all_move(old self, self, giver, receiver, amount, world)
  }

  proof if (old self).totals_one() { keeps_total(old self, self, giver, receiver, amount) }
}

fn Ledger.move_multiple(
  edit self,
  unknown: Unknown,
  giver: Person,
  receiver: Person,
  amount: Fraction,
) {
  claim has_moved((old @multiples).get(unknown), @multiples.get(unknown), giver, receiver, amount)
  claim every other: Unknown {
    other == unknown or identical(@multiples.get(other), (old @multiples).get(other))
  }

  claim identical(@known, old @known)

  @multiples.get_or_insert(unknown, Column.empty()).move(giver, receiver, amount)
}

pub fn Ledger.share(self, person: Person) -> Linear {
  claim result.constant.equals(@known.top(person), @known.bottom())
  claim every world: World { result.at(world) == @holding(person, world) }

  var share = Linear.of(@known.get(person))
  spec constant = share.constant
  for unknown, column in @multiples {
    invariant share.constant == constant
    invariant every each: Unknown {
      share.coefficient(each)
        == if _rest.has(each) { Ratio.zero() } else { @coefficient(person, each) }
    }

    proof ratio.zero_is_unique(column.value(person))
    if column.numerators.has(person) { share.add_term(unknown, column.get(person)) }
  }

  proof share_matches(self, person, share)
  share
}
