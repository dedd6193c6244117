// Why the history follows the entries, one after another.
part of replay

proof fn statement_is_faithful(
  was: History,
  now: History,
  entries: [Entry],
  at: Int,
  holder: Person,
  portion: Portion,
  guess: Guess,
) {
  require 0 <= at < entries.size
  require entries[at].act is :statement(who, what) and who == holder and identical(what, portion)
  require meaning.stranger(holder, portion, entries) is none
  require meaning.ruling_on(entries[at].source, entries, 0, entries.size) is none
  require history.has_shares(was.ledger, meaning.as_ruled(entries, at), at, guess)
  require is_faithful(was.puzzle, entries, guess)
  require history.is_statement(was, now, entries[at].line, holder, portion, guess)
  claim is_faithful(now.puzzle, entries, guess)

  meaning.stays_false(entries, at + 1, guess.reading)
}

proof fn lists_are_faithful(
  was: Puzzle,
  now: Puzzle,
  entries: [Entry],
  at: Int,
  transfer: Transfer,
  guess: Guess,
) {
  require 0 <= at < entries.size
  require entries[at].act is :transfer(written) and identical(written, transfer)
  require is_faithful(was, entries, guess)
  require says_lists(now, was, entries[at].line, transfer.parts, transfer.parts.size, guess)
  claim is_faithful(now, entries, guess)

  meaning.stays_false(entries, at + 1, guess.reading)
}

proof fn follows_other(was: History, now: History, entries: [Entry], at: Int, guess: Guess) {
  require 0 <= at < entries.size, entries[at].act is not :transfer(_)
  require was.follows(entries, at, guess)
  require identical(now.ledger, was.ledger), identical(now.steps, was.steps)
  claim now.follows(entries, at + 1, guess)
}

proof fn follows_transfer(
  was: History,
  now: History,
  entries: [Entry],
  at: Int,
  transfer: Transfer,
  guess: Guess,
) {
  require 0 <= at < entries.size
  require entries[at].act is :transfer(written) and identical(written, transfer)
  require was.follows(entries, at, guess)
  require history.is_transfer(was, now, entries[at].line, transfer, guess)
  claim now.follows(entries, at + 1, guess)

  step = now.steps[now.steps.size - 1]
  prove step.works_out(entries, at, guess)
  prove every person: Person {
    now.ledger.holding(person, guess.world)
      == meaning.holding(person, entries, at + 1, guess.reading)
  }
}
