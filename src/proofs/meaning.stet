// Why a deed's gifts add up.
part of meaning

pub proof fn totals_grow(parts: [Part], at: Int, reading: Reading) {
  require 0 <= at < parts.size
  claim written_total(parts[..at + 1], reading)
    == written_total(parts[..at], reading).plus(written_fraction(parts[at], reading))
}

pub proof fn legible_total_grows(parts: [Part], at: Int) {
  require 0 <= at < parts.size
  claim legible_total(parts[..at + 1])
    == legible_total(parts[..at]).plus(legible_fraction(parts[at]))
}

// The fraction that the first `count` parts take.
spec fn taken(parts: [Part], count: Int, reading: Reading) -> Ratio {
  opaque

  require 0 <= count <= parts.size

  written_total(parts[..count], reading)
    .plus(rest_each(parts, reading).times(Ratio.of(rest_takers(parts[..count]), 1)))
}

proof fn taken_grows(parts: [Part], at: Int, reading: Reading) {
  require 0 <= at < parts.size
  claim taken(parts, at + 1, reading)
    == taken(parts, at, reading).plus(fraction_of(parts[at], parts, reading))

  totals_grow(parts, at, reading)
  takers = rest_takers(parts[..at])
  more = if parts[at].fraction is none { 1 } else { 0 }
  rest = rest_each(parts, reading)
  ratio.of_sum(takers, 1, more, 1)
  ratio.of_parts(Ratio.whole(more))
  ratio.distributes(Ratio.of(takers, 1), Ratio.whole(more), rest)
  ratio.sums_interchange(
    written_total(parts[..at], reading),
    written_fraction(parts[at], reading),
    rest.times(Ratio.of(takers, 1)),
    rest.times(Ratio.whole(more)),
  )
}

proof fn all_is_taken(parts: [Part], reading: Reading) {
  require totals_one(parts, reading)
  claim taken(parts, parts.size, reading) == Ratio.one()

  takers = rest_takers(parts)
  if takers > 0 {
    ratio.product_regroups(
      Ratio.one().minus(written_total(parts, reading)),
      Ratio.of(1, takers),
      Ratio.of(takers, 1),
    )
    ratio.of_product(1, takers, takers, 1)
    ratio.of_equal(takers, takers, 1, 1)
    ratio.of_parts(Ratio.one())
    ratio.difference(Ratio.one(), written_total(parts, reading))
  }
}

proof fn first_gifts_add_up(amount: Ratio, parts: [Part], count: Int, reading: Reading) {
  require 0 <= count <= parts.size, branches_total_one(parts, count, reading)
  claim received(none, amount, parts, count, reading) == amount.times(taken(parts, count, reading))

  if count == 0 {} else {
    first_gifts_add_up(amount, parts, count - 1, reading)
    fraction = fraction_of(parts[count - 1], parts, reading)
    taken_grows(parts, count - 1, reading)
    ratio.distributes(taken(parts, count - 1, reading), fraction, amount)
    if parts[count - 1].taker is :branch(_, inner) {
      first_gifts_add_up(amount.times(fraction), inner, inner.size, reading)
      all_is_taken(inner, reading)
    }
  }
}

// Rulings.

pub spec fn has_no_ruling(entries: [Entry], from: Int, end: Int) -> Bool {
  every at, entry in entries {
    if from <= at < end { entry.act is not :ruling(_) }
  }
}

proof fn same_ruling(entries: [Entry], from: Int, count: Int, end: Int) {
  require 0 <= from, 0 <= count <= end <= entries.size, has_no_ruling(entries, count, end)
  decreases max(end - from, 0)
  claim every citation: Text {
    identical(ruling_on(citation, entries, from, count), ruling_on(citation, entries, from, end))
  }

  if from < end { same_ruling(entries, from + 1, count, end) }
}

pub proof fn ruled_alike(entries: [Entry], count: Int, end: Int) {
  require 0 <= count <= end <= entries.size, has_no_ruling(entries, count, end)
  claim identical(as_ruled(entries, count), as_ruled(entries, end))

  same_ruling(entries, 0, count, end)
}

pub proof fn stays_false(entries: [Entry], count: Int, reading: Reading) {
  require 0 <= count <= entries.size
  decreases entries.size - count
  claim every line: Int {
    if is_false(line, entries, count, reading) { is_false(line, entries, entries.size, reading) }
  }

  if count < entries.size { stays_false(entries, count + 1, reading) }
}
