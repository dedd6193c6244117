// Why a deed's gifts add up.
part of meaning

pub proof fn totals_grow(parts: [Part], at: Int, reading: Reading) {
  require 0 <= at < parts.size
  claim written_total(parts[..at + 1], reading)
    == written_total(parts[..at], reading).plus(written_fraction(parts[at], reading))
}

pub proof fn legible_total_grows(parts: [Part], at: Int) {
  require 0 <= at < parts.size
  claim legible_total(parts[..at + 1])
    == legible_total(parts[..at]).plus(legible_fraction(parts[at]))
}

// The fraction that the first `count` parts take.
spec fn taken(parts: [Part], count: Int, reading: Reading) -> Ratio {
  opaque

  require 0 <= count <= parts.size

  written_total(parts[..count], reading)
    .plus(rest_each(parts, reading).times(Ratio.of(rest_takers(parts[..count]), 1)))
}

proof fn taken_grows(parts: [Part], at: Int, reading: Reading) {
  require 0 <= at < parts.size
  claim taken(parts, at + 1, reading)
    == taken(parts, at, reading).plus(fraction_of(parts[at], parts, reading))

  totals_grow(parts, at, reading)
  takers = rest_takers(parts[..at])
  more = if parts[at].fraction is none { 1 } else { 0 }
  rest = rest_each(parts, reading)
  ratio.of_sum(takers, 1, more, 1)
  ratio.of_parts(Ratio.whole(more))
  ratio.distributes(Ratio.of(takers, 1), Ratio.whole(more), rest)
  ratio.sums_interchange(
    written_total(parts[..at], reading),
    written_fraction(parts[at], reading),
    rest.times(Ratio.of(takers, 1)),
    rest.times(Ratio.whole(more)),
  )
}

proof fn all_is_taken(parts: [Part], reading: Reading) {
  require totals_one(parts, reading)
  claim taken(parts, parts.size, reading) == Ratio.one()

  takers = rest_takers(parts)
  if takers > 0 {
    ratio.product_regroups(
      Ratio.one().minus(written_total(parts, reading)),
      Ratio.of(1, takers),
      Ratio.of(takers, 1),
    )
    ratio.of_product(1, takers, takers, 1)
    ratio.of_equal(takers, takers, 1, 1)
    ratio.of_parts(Ratio.one())
    ratio.difference(Ratio.one(), written_total(parts, reading))
  }
}

proof fn first_gifts_add_up(amount: Ratio, parts: [Part], count: Int, reading: Reading) {
  require 0 <= count <= parts.size, branches_total_one(parts, count, reading)
  claim received(none, amount, parts, count, reading) == amount.times(taken(parts, count, reading))

  if count == 0 {} else {
    first_gifts_add_up(amount, parts, count - 1, reading)
    fraction = fraction_of(parts[count - 1], parts, reading)
    taken_grows(parts, count - 1, reading)
    ratio.distributes(taken(parts, count - 1, reading), fraction, amount)
    if parts[count - 1].taker is :branch(_, inner) {
      first_gifts_add_up(amount.times(fraction), inner, inner.size, reading)
      all_is_taken(inner, reading)
    }
  }
}

// Rulings.

pub spec fn has_no_ruling(entries: [Entry], from: Int, end: Int) -> Bool {
  every at, entry in entries {
    if from <= at < end { entry.act is not :ruling(_) }
  }
}

proof fn same_ruling(entries: [Entry], from: Int, count: Int, end: Int) {
  require 0 <= from, 0 <= count <= end <= entries.size, has_no_ruling(entries, count, end)
  decreases max(end - from, 0)
  claim every citation: Text {
    identical(ruling_on(citation, entries, from, count), ruling_on(citation, entries, from, end))
  }

  if from < end { same_ruling(entries, from + 1, count, end) }
}

pub proof fn ruled_alike(entries: [Entry], count: Int, end: Int) {
  require 0 <= count <= end <= entries.size, has_no_ruling(entries, count, end)
  claim identical(as_ruled(entries, count), as_ruled(entries, end))

  same_ruling(entries, 0, count, end)
}

pub proof fn stays_false(entries: [Entry], count: Int, reading: Reading) {
  require 0 <= count <= entries.size
  decreases entries.size - count
  claim every line: Int {
    if is_false(line, entries, count, reading) { is_false(line, entries, entries.size, reading) }
  }

  if count < entries.size { stays_false(entries, count + 1, reading) }
}

proof fn is_listed(citation: Text, entries: [Entry], from: Int, end: Int) {
  require 0 <= from, 0 <= end <= entries.size
  decreases max(end - from, 0)
  claim if ruling_on(citation, entries, from, end) is some(ruling) {
    ruling.citation == citation
      and any entry in entries[..end] { entry.act is :ruling(listed) and identical(listed, ruling) }
  }

  if from < end { is_listed(citation, entries, from + 1, end) }
}

// Says that the first `count` entries of both are the same.
spec fn begin_alike(entries: [Entry], others: [Entry], count: Int) -> Bool {
  0 <= count <= entries.size
    and count <= others.size
    and every at in 0..count { identical(entries[at], others[at]) }
}

proof fn later_rulings_are_ignored(entries: [Entry], others: [Entry], from: Int, count: Int) {
  require begin_alike(entries, others, count), 0 <= from
  decreases max(count - from, 0)
  claim every citation: Text {
    identical(ruling_on(citation, entries, from, count), ruling_on(citation, others, from, count))
  }

  if from < count { later_rulings_are_ignored(entries, others, from + 1, count) }
}

proof fn later_entries_are_ignored(
  entries: [Entry],
  others: [Entry],
  count: Int,
  reading: Reading,
) {
  require begin_alike(entries, others, count)
  decreases count
  claim every person: Person {
    holding(person, entries, count, reading) == holding(person, others, count, reading)
  }

  if count > 0 {
    later_entries_are_ignored(entries, others, count - 1, reading)
  }
}

spec fn adds_ruling_on_transfer(entries: [Entry], longer: [Entry]) -> Bool {
  longer.size == entries.size + 1
    and begin_alike(entries, longer, entries.size)
    and is_on_transfer(longer[entries.size], entries)
}

proof fn other_rulings_stand(entries: [Entry], longer: [Entry], citation: Text, from: Int) {
  require adds_ruling_on_transfer(entries, longer), 0 <= from <= entries.size
  require longer[entries.size].act is :ruling(added) and added.citation != citation
  decreases entries.size - from
  claim identical(
    ruling_on(citation, longer, from, longer.size),
    ruling_on(citation, entries, from, entries.size),
  )

  if from < entries.size {
    other_rulings_stand(entries, longer, citation, from + 1)
    if entries[from].act is :ruling(_) {
      other_rulings_stand(entries, longer, entries[from].source, from + 1)
    }
  }
}

proof fn lines_stand(entries: [Entry], longer: [Entry], line: Int, count: Int, reading: Reading) {
  require adds_ruling_on_transfer(entries, longer), 0 <= count <= entries.size
  decreases count
  claim is_false(line, longer, count, reading) == is_false(line, entries, count, reading)

  if count > 0 {
    at = count - 1
    lines_stand(entries, longer, line, at, reading)
    if entries[at].act is :statement(_, _) {
      other_rulings_stand(entries, longer, entries[at].source, 0)
      later_rulings_are_ignored(entries, longer, 0, at)
      later_entries_are_ignored(as_ruled(entries, at), as_ruled(longer, at), at, reading)
    }
  }
}
