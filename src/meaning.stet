// What the deeds mean, for claims to be written in. It has no unknowns to solve and no ledger:
// given a value for each illegible fraction, it just works out the shares. None of this is
// compiled.
part proofs/meaning

import time
import ./deeds { Entry, Part, Portion, Ruling, Transfer, Written, unassigned }
import ./ledger { Person }
import ./ratio { Ratio }

// One way to read the illegible fractions, by their names.
pub spec data Reading { fractions: SpecMap<Text, Ratio> }

pub spec fn Reading.illegible(self, name: Text) -> Ratio { @fractions.get(name) else Ratio.zero() }

pub spec fn Reading.is_proper(self) -> Bool {
  every _, value in @fractions { value.is_proper() }
}

pub spec fn Reading.value(self, written: Written) -> Ratio {
  match written {
    :legible(fraction) => fraction.value()
    :illegible(name) => @illegible(name)
  }
}

pub spec fn written_fraction(part: Part, reading: Reading) -> Ratio {
  if part.fraction is some(written) { reading.value(written) } else { Ratio.zero() }
}

pub spec fn legible_fraction(part: Part) -> Ratio {
  if part.fraction is some(:legible(fraction)) { fraction.value() } else { Ratio.zero() }
}

pub spec fn written_total(parts: [Part], reading: Reading) -> Ratio {
  ratio.sum(parts.map(part => written_fraction(part, reading)))
}

pub spec fn legible_total(parts: [Part]) -> Ratio {
  ratio.sum(parts.map(part => legible_fraction(part)))
}

pub spec fn is_overdrawn(parts: [Part]) -> Bool { legible_total(parts).exceeds(Ratio.one()) }
pub spec fn rest_takers(parts: [Part]) -> Int { parts.count(part => part.fraction is none) }

// What each part with no fraction takes.
pub spec fn rest_each(parts: [Part], reading: Reading) -> Ratio {
  if is_overdrawn(parts) or rest_takers(parts) <= 0 { return Ratio.zero() }
  Ratio.one().minus(written_total(parts, reading)).times(Ratio.of(1, rest_takers(parts)))
}

pub spec fn fraction_of(part: Part, parts: [Part], reading: Reading) -> Ratio {
  if part.fraction is some(written) { reading.value(written) } else { rest_each(parts, reading) }
}

// The amount if it goes to `who`, which is none to count everyone.
pub spec fn share_for(who: Person?, receiver: Person, amount: Ratio) -> Ratio {
  if who is none or who == receiver { amount } else { Ratio.zero() }
}

// What `who` receives by the first `count` parts and their branches, when `amount` is divided.
pub spec fn received(
  who: Person?,
  amount: Ratio,
  parts: [Part],
  count: Int,
  reading: Reading,
) -> Ratio {
  opaque

  if count <= 0 or count > parts.size { return Ratio.zero() }
  part = parts[count - 1]
  cut = amount.times(fraction_of(part, parts, reading))
  received(who, amount, parts, count - 1, reading).plus(match part.taker {
    :person(receiver) => share_for(who, receiver, cut)
    :branch(_, inner) => received(who, cut, inner, inner.size, reading)
  })
}

// The ruling that's in force on the entry with this citation, among the entries from `from` up to
// `end`. A later one on the same entry comes first, and one that's itself ruled on doesn't count.
pub spec fn ruling_on(citation: Text, entries: [Entry], from: Int, end: Int) -> Ruling? {
  opaque

  decreases max(end - from, 0)

  if not 0 <= from < end <= entries.size { return none }
  if ruling_on(citation, entries, from + 1, end) is some(later) { return later }
  :ruling(ruling) = entries[from].act else return none
  is_void = ruling_on(entries[from].source, entries, from + 1, end) is not none
  if ruling.citation == citation and not is_void { ruling } else { none }
}

// A transfer is as it's written, unless a ruling cuts it or takes its place.
pub spec fn under(ruling: Ruling?, entry: Entry) -> Entry {
  :transfer(transfer) = entry.act else return entry
  found = ruling else return entry
  portion = found.cut else return Entry { ..entry, act: :ruling(found) }
  Entry { ..entry, act: :transfer(Transfer { ..transfer, portion }) }
}

// The entries, as the rulings among the first `count` leave them.
pub spec fn as_ruled(entries: [Entry], count: Int) -> [Entry] {
  opaque

  claim result.size == entries.size
  claim every at, entry in entries {
    identical(result[at], under(ruling_on(entry.source, entries, 0, count), entry))
  }

  entries.map(entry => under(ruling_on(entry.source, entries, 0, count), entry))
}

// A portion as a fraction of the whole, after the first `count` entries.
pub spec fn named(portion: Portion, entries: [Entry], count: Int, reading: Reading) -> Ratio {
  decreases (max(count, 0), 1)

  match portion.base {
    :whole => reading.value(portion.fraction)
    :share_of(owner) =>
      holding(owner, entries, count, reading).times(reading.value(portion.fraction))
  }
}

// The person's share after the first `count` entries.
pub spec fn holding(person: Person, entries: [Entry], count: Int, reading: Reading) -> Ratio {
  opaque

  decreases (max(count, 0), 0)

  if count <= 0 or count > entries.size {
    return if person == unassigned { Ratio.one() } else { Ratio.zero() }
  }

  had = holding(person, entries, count - 1, reading)
  :transfer(transfer) = entries[count - 1].act else return had
  amount = named(transfer.portion, entries, count - 1, reading)
  gained = received(person, amount, transfer.parts, transfer.parts.size, reading)
  given = received(none, amount, transfer.parts, transfer.parts.size, reading)
  had.plus(gained.minus(share_for(person, transfer.giver, given)))
}

// Says that none of the first `count` entries is after the day, and that all the others are if the
// entries are in order. With no day, there are no others.
pub spec fn is_end_of(day: time.Date?, entries: [Entry], count: Int) -> Bool {
  last = day else return count == entries.size
  0 <= count <= entries.size and every at, entry in entries {
    if at < count { entry.date <= last } else if are_in_order(entries) { entry.date > last }
  }
}

spec fn are_in_order(entries: [Entry]) -> Bool {
  every at, entry in entries {
    every earlier in entries[..at] { earlier.date <= entry.date }
  }
}

// Says that this entry names or hands out more than its giver holds.
pub spec fn is_too_large(entries: [Entry], at: Int, reading: Reading) -> Bool {
  entry = entries.get(at) else return false
  :transfer(transfer) = entry.act else return false
  held = holding(transfer.giver, entries, at, reading)
  amount = named(transfer.portion, entries, at, reading)
  amount.exceeds(held)
    or received(none, amount, transfer.parts, transfer.parts.size, reading).exceeds(held)
}

pub spec fn has_illegible(parts: [Part]) -> Bool {
  any part in parts { part.fraction is some(:illegible(_)) }
}

// A list with an illegible part is taken to add up, unless its legible parts already don't.
pub spec fn is_misread(parts: [Part], reading: Reading) -> Bool {
  rest = Ratio.one().minus(written_total(parts, reading))
  has_illegible(parts)
    and not is_overdrawn(parts)
    and if rest_takers(parts) > 0 { rest.top < 0 } else { rest.top != 0 }
}

// Says that one of the first `count` parts is or has a branch on `line` whose list is misread.
pub spec fn has_misread_branch(line: Int, parts: [Part], count: Int, reading: Reading) -> Bool {
  opaque

  if count <= 0 or count > parts.size { return false }
  if has_misread_branch(line, parts, count - 1, reading) { return true }
  part = parts[count - 1]
  :branch(_, inner) = part.taker else return false
  (part.line == line and is_misread(inner, reading))
    or has_misread_branch(line, inner, inner.size, reading)
}

// Says that one of the first `count` parts goes to the person, or has a branch with one that does.
pub spec fn is_receiver(person: Person, parts: [Part], count: Int) -> Bool {
  if count <= 0 or count > parts.size { return false }
  is_receiver(person, parts, count - 1) or match parts[count - 1].taker {
    :person(receiver) => receiver == person
    :branch(_, inner) => is_receiver(person, inner, inner.size)
  }
}

// Says that the person gives or receives in some deed, of any date.
pub spec fn is_party(person: Person, entries: [Entry]) -> Bool {
  any entry in entries {
    entry.act is :transfer(transfer)
      and (transfer.giver == person or is_receiver(person, transfer.parts, transfer.parts.size))
  }
}

// The first person in a statement whom no deed names.
pub spec fn stranger(holder: Person, portion: Portion, entries: [Entry]) -> Person? {
  if not is_party(holder, entries) { return holder }
  if portion.base is :share_of(owner) and not is_party(owner, entries) { owner } else { none }
}

// Says that the reading makes a line of the first `count` entries false. A statement is about the
// shares with just the rulings before it. One that's void or names a stranger says nothing, so it
// rules out no reading. A transfer's lists count even if it's void.
pub spec fn is_false(line: Int, entries: [Entry], count: Int, reading: Reading) -> Bool {
  opaque

  if count <= 0 or count > entries.size { return false }
  if is_false(line, entries, count - 1, reading) { return true }
  entry = entries[count - 1]
  then = as_ruled(entries, count - 1)
  match entry.act {
    :statement(holder, portion) => entry.line == line
      and stranger(holder, portion, entries) is none
      and ruling_on(entry.source, entries, 0, entries.size) is none
      and named(portion, then, count - 1, reading) != holding(holder, then, count - 1, reading)
    :transfer(transfer) => (entry.line == line and is_misread(transfer.parts, reading))
      or has_misread_branch(line, transfer.parts, transfer.parts.size, reading)
    :ruling(_) => false
  }
}

pub spec fn totals_one(parts: [Part], reading: Reading) -> Bool {
  if rest_takers(parts) > 0 {
    not is_overdrawn(parts)
  } else {
    written_total(parts, reading) == Ratio.one()
  }
}

// Says that every list in the branches of the first `count` parts totals one.
pub spec fn branches_total_one(parts: [Part], count: Int, reading: Reading) -> Bool {
  if count <= 0 or count > parts.size { return true }
  if not branches_total_one(parts, count - 1, reading) { return false }
  :branch(_, inner) = parts[count - 1].taker else return true
  totals_one(inner, reading) and branches_total_one(inner, inner.size, reading)
}

// If each list totals one, then the gifts add up to just what's divided, however they branch.
pub proof fn gifts_add_up(amount: Ratio, parts: [Part], reading: Reading) {
  require totals_one(parts, reading), branches_total_one(parts, parts.size, reading)
  claim received(none, amount, parts, parts.size, reading) == amount

  first_gifts_add_up(amount, parts, parts.size, reading)
  all_is_taken(parts, reading)
}

// No transfer is changed or dropped, except by a ruling among the first `count` entries that cites
// it and is in force. A cut changes only its portion.
pub proof fn carried_as_written(entries: [Entry], count: Int, at: Int, written: Transfer) {
  require 0 <= at < count <= entries.size
  require entries[at].act is :transfer(transfer) and identical(transfer, written)

  spec carried = as_ruled(entries, count)[at]
  spec in_force = ruling_on(entries[at].source, entries, 0, count)
  claim identical(carried, entries[at])
    or (in_force is some(ruling)
      and ruling.citation == entries[at].source
      and any entry in entries[..count] {
        entry.act is :ruling(listed) and identical(listed, ruling)
      })

  claim if carried.act is :transfer(cut) {
    cut.giver == written.giver and identical(cut.parts, written.parts)
  }

  is_listed(entries[at].source, entries, 0, count)
}

// In any reading, a day's shares are those of a file with no later entries at all. So no later
// transfer or ruling moves one.
pub proof fn later_entries_move_nothing(entries: [Entry], count: Int, reading: Reading) {
  require 0 <= count <= entries.size
  claim every person: Person {
    holding(person, as_ruled(entries, count), count, reading)
      == holding(person, as_ruled(entries[..count], count), count, reading)
  }

  later_rulings_are_ignored(entries, entries[..count], 0, count)
  later_entries_are_ignored(
    as_ruled(entries, count),
    as_ruled(entries[..count], count),
    count,
    reading,
  )
}

// One more ruling on a transfer makes no line true or false that wasn't, however the illegible
// fractions are read.
pub proof fn statements_stand(entries: [Entry], added: Entry, line: Int, reading: Reading) {
  require is_on_transfer(added, entries)
  claim is_false(line, entries + [added], entries.size + 1, reading)
    == is_false(line, entries, entries.size, reading)

  lines_stand(entries, entries + [added], line, entries.size, reading)
}

// Says that it's a ruling, and that only transfers have the citation that it rules on.
pub spec fn is_on_transfer(added: Entry, entries: [Entry]) -> Bool {
  added.act is :ruling(ruling)
    and every entry in entries { entry.source != ruling.citation or entry.act is :transfer(_) }
}
