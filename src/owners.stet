// The present owners, with their shares over a common denominator.
import big { Integer }
import unicode
import ./fraction { Fraction }
import ./ledger { Ledger, Person }
import ./linear { Linear }

// `numerator` is the share times the common denominator.
pub data Owner { person: Person, share: Linear, numerator: Linear }
pub data Owners { denominator: Integer, rows: List<Owner> }

// Lists everyone whose share isn't zero, by name.
pub fn list(ledger: Ledger, names: [Text]) -> Owners {
  var shares = List<(Person, Linear)>(), denominator = Integer.from_int(1)
  for person in 0..names.size {
    share = ledger.share(person)
    if share.is_zero() { continue }
    denominator = share.constant.common_denominator(denominator)
    for _, coefficient in share.terms { denominator = coefficient.common_denominator(denominator) }
    shares.push((person, share))
  }

  scale = Fraction.of(denominator, Integer.from_int(1))
  var rows = shares.map(((person, share)) => Owner { person, share, numerator: share.times(scale) })
  rows.sort_by(owner => unicode.nfd(unicode.name_key(names[owner.person])))
  Owners { denominator, rows }
}

pub fn Owners.total(self) -> Linear {
  var total = Linear.zero()
  for owner in @rows { total = total.plus(owner.numerator) }
  total
}
