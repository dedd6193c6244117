// The present owners, with their shares over a common denominator.
import big { Integer }
import ./fraction { Fraction }
import ./ledger { Ledger, Person }
import ./linear { Linear, World }
import ./naming
import ./ratio { Ratio }

// `numerator` is the share times the common denominator.
pub data Owner { person: Person, share: Linear, numerator: Linear }
pub data Owners { denominator: Integer, rows: List<Owner> }

spec fn shares_at(rows: [Owner], world: World) -> [Ratio] { rows.map(row => row.share.at(world)) }

// Says that the listed shares total one, whatever the unknowns are.
pub spec fn Owners.total_one(self) -> Bool {
  every world: World { ratio.sum(shares_at(@rows, world)) == Ratio.one() }
}

pub spec fn Owners.are_over_denominator(self) -> Bool {
  @denominator.value() > 0 and every row in @rows {
    every world: World {
      row.numerator.at(world) == row.share.at(world).times(Ratio.whole(@denominator.value()))
    }
  }
}

pub spec fn lists(rows: [Owner], person: Person) -> Bool {
  any row in rows { row.person == person }
}

// Says that each row has its person's share, and that those with no row have none.
pub spec fn are_holdings(rows: [Owner], ledger: Ledger, count: Int) -> Bool {
  (every row in rows {
    every world: World { row.share.at(world) == ledger.holding(row.person, world) }
  })
    and every person in 0..count {
      lists(rows, person) or every world: World { ledger.holding(person, world) == Ratio.zero() }
    }
}

// Lists everyone whose share isn't zero, by name.
pub fn list(ledger: Ledger, names: [Text]) -> Owners {
  require ledger.is_among(names.size)
  claim if ledger.totals_one() { result.total_one() }
  claim are_holdings(result.rows, ledger, names.size)
  claim result.rows.all_distinct(row => row.person)
  claim result.are_over_denominator()

  unsorted = holders(ledger, names.size)
  denominator = common_denominator(unsorted)
  scale = Fraction.of(denominator, Integer.from_int(1))
  proof ratio.of_parts(Ratio.whole(denominator.value()))
  var rows = unsorted.map(owner => Owner { ..owner, numerator: owner.share.times(scale) })
  spec scaled = rows
  prove every at, owner in unsorted {
    scaled[at].person == owner.person and identical(scaled[at].share, owner.share)
  }

  prove are_holdings(scaled, ledger, names.size)
  rows.sort_by(owner => naming.sort_key(names[owner.person]))
  prove every world: World {
    ratio.sum(shares_at(rows, world)) == ledger.total(names.size, world)
  } by {
    prove shares_at(scaled, world) == shares_at(unsorted, world)
    permutation_map(rows, scaled, row => row.share.at(world))
    ratio.sum_in_any_order(shares_at(rows, world), shares_at(scaled, world))
  }

  Owners { denominator, rows }
}

// Returns the owners among the first `count` people, over a denominator of one.
fn holders(ledger: Ledger, count: Size) -> List<Owner> {
  claim every world: World {
    ratio.sum(shares_at(result, world)) == ledger.total(count, world)
  }

  claim are_holdings(result, ledger, count)
  claim result.all_distinct(row => row.person)

  var rows = List<Owner>()
  for person in 0..count {
    invariant every world: World {
      ratio.sum(shares_at(rows, world)) == ledger.total(person, world)
    }

    invariant rows.all_distinct(row => row.person), every row in rows { row.person < person }

    share = ledger.share(person)
    spec earlier = rows
    if not share.is_zero() { rows.push(Owner { person, share, numerator: share }) }
    prove every world: World {
      ratio.sum(shares_at(rows, world)) == ledger.total(person + 1, world)
    } by {
      unfold ledger.total(person + 1, world)
      ratio.sum_grows(shares_at(earlier, world), ledger.holding(person, world))
    }
  }

  rows
}

fn common_denominator(rows: [Owner]) -> Integer {
  claim result.value() > 0

  var denominator = Integer.from_int(1)
  for row in rows {
    invariant denominator.value() > 0

    denominator = row.share.constant.common_denominator(denominator)
    for _, coefficient in row.share.terms {
      denominator = coefficient.common_denominator(denominator)
    }
  }

  denominator
}

pub fn Owners.total(self) -> Linear {
  claim if @total_one() and @are_over_denominator() {
    every world: World { result.at(world) == Ratio.whole(@denominator.value()) }
  }

  spec scale = Ratio.whole(@denominator.value())
  var total = Linear.zero()
  for at, owner in @rows {
    invariant if @are_over_denominator() {
      every world: World {
        total.at(world) == ratio.sum(shares_at(@rows[..at], world)).times(scale)
      }
    }

    total = total.plus(owner.numerator)
    prove every world: World {
      ratio.sum(shares_at(@rows[..at + 1], world)).times(scale)
        == ratio.sum(shares_at(@rows[..at], world))
          .times(scale)
          .plus(owner.share.at(world).times(scale))
    } by {
      ratio.sum_grows(shares_at(@rows[..at], world), owner.share.at(world))
      ratio.distributes(ratio.sum(shares_at(@rows[..at], world)), owner.share.at(world), scale)
    }
  }

  total
}
