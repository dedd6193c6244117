// Goes through the entries, as the rulings and the day asked for have them.
//
// A statement is checked against the shares as they stood on its own date, and a ruling changes
// those from the date of the deed that it's on. So the entries are carried several times, all with
// the same unknowns: once for each run of statements between rulings, and last for the day itself.
part proofs/replay

import ./deeds { Deeds, Entry, Portion, Transfer }
import ./glossary { View }
import ./history { History }
import ./ledger { Person }
import ./lists { says_lists }
import ./meaning
import ./puzzle { Guess, Puzzle }
import ./rulings { InForce }

// Says that the puzzle has no fact that the entries don't state.
pub spec fn is_faithful(puzzle: Puzzle, entries: [Entry], guess: Guess) -> Bool {
  every line: Int {
    if puzzle.denies(line, guess.world) {
      meaning.is_false(line, entries, entries.size, guess.reading)
    }
  }
}

// Returns the shares after the first `count` entries, and what the whole file says of the unknowns.
pub fn trace(deeds: Deeds, count: Int) -> History {
  require 0 <= count <= deeds.entries.size
  claim every guess: Guess {
    if result.puzzle.admits(guess) {
      result.follows(meaning.as_ruled(deeds.entries, count), count, guess)
        and is_faithful(result.puzzle, deeds.entries, guess)
    }
  }

  file = File {
    entries: deeds.entries,
    parties: deeds.parties(),
    in_force: rulings.in_force(deeds.entries, deeds.entries.size),
  }

  Plan { for_statements, for_day } = file.plan(count)
  var past = History.new()
  for pass in for_statements { carry(edit past, file, pass) }

  carry(edit past, file, for_day)
  look_ahead(edit past, file, count)
  past
}

// The entries, and what it takes all of them to tell.
type File { entries: [Entry], parties: Set<Person>, in_force: InForce }
  claim every person: Person { @parties.has(person) == meaning.is_party(person, @entries) }
  claim rulings.are_in_force(@in_force, @entries, 0, @entries.size)

// Says that it's a statement that isn't void, and names no stranger.
fn File.uses(self, entry: Entry) -> Bool {
  entry.act is :statement(holder, portion)
    and not @in_force.has(entry.source)
    and find_stranger(holder, portion, @parties) is none
}

// Returns the first person in a statement who isn't one of the parties.
fn find_stranger(holder: Person, portion: Portion, parties: Set<Person>) -> Person? {
  if not parties.has(holder) { return holder }
  if portion.base is :share_of(owner) and not parties.has(owner) { owner } else { none }
}

// Planning the passes.

// One time through the entries. It carries the first `end`, with just the rulings among them, and
// checks the statements from `checks_from` on.
type Pass { view: View, checks_from: Int, end: Int }

// Says that the statements that the pass checks come after all the rulings that it has.
spec fn Pass.is_sound(self, entries: [Entry]) -> Bool {
  0 <= @end <= entries.size and meaning.has_no_ruling(entries, @checks_from, @end)
}

// The oldest statements go first, because the order of the facts can change a range.
type Plan { for_statements: List<Pass>, for_day: Pass }

// `count` entries have taken effect by the end of the day.
fn File.plan(self, count: Int) -> Plan {
  require 0 <= count <= @entries.size
  claim every pass in result.for_statements { pass.is_sound(@entries) }
  claim result.for_day.is_sound(@entries) and result.for_day.end == count

  var for_statements = List<Pass>(), for_day = Pass { view: :day, checks_from: count, end: count }
  for run in @runs() {
    view = @view_of(run, count)
    if view is :day {
      for_day.checks_from = run.start
    } else {
      for_statements.push(Pass { view, checks_from: run.start, end: run.end })
    }
  }

  Plan { for_statements, for_day }
}

// Some entries with no ruling among them. `start` is just after a ruling or at the opening, and
// `end` is just after the last statement that's used before the next ruling.
type Run { start: Int, end: Int }

spec fn Run.is_in(self, entries: [Entry]) -> Bool {
  0 <= @start < @end <= entries.size and meaning.has_no_ruling(entries, @start, @end)
}

fn File.runs(self) -> List<Run> {
  claim every run in result { run.is_in(@entries) }

  var runs = List<Run>(), start = 0
  for at, entry in @entries {
    invariant 0 <= start <= at, meaning.has_no_ruling(@entries, start, at)

    if entry.act is :ruling(_) { start = at + 1 }
    if not @uses(entry) { continue }
    if runs.last()?.start == start { _ = runs.pop() }
    runs.push(Run { start, end: at + 1 })
  }

  runs
}

// A run that's over by the day, and that no ruling follows, sees the shares as the day does. So it
// needs no pass of its own.
fn File.view_of(self, run: Run, count: Int) -> View {
  proved require run.is_in(@entries)
  claim if result is :day { meaning.has_no_ruling(@entries, run.start, count) }

  next = @entries[run.end..].first_where(entry => entry.act is :ruling(_))
  if next is some(ruling) { return :before_ruling(ruling.line) }
  if run.start > count { return :after_ruling(@entries[run.start - 1].line) }
  if run.end > count { :past_day } else { :day }
}

// Making the passes.

// Starts again from the opening, and keeps only what the earlier passes found out.
fn carry(edit past: History, file: File, pass: Pass) {
  spec ruled = meaning.as_ruled(file.entries, pass.end)

  proved require pass.is_sound(file.entries)
  proved require every guess: Guess {
    if past.puzzle.admits(guess) { is_faithful(past.puzzle, file.entries, guess) }
  }

  claim every guess: Guess {
    if past.puzzle.admits(guess) {
      past.follows(ruled, pass.end, guess) and is_faithful(past.puzzle, file.entries, guess)
    }
  }

  past.rewind()
  past.turn_to(pass.view)
  in_force = rulings.in_force(file.entries, pass.end)
  for at in 0..pass.end {
    invariant every guess: Guess {
      if past.puzzle.admits(guess) {
        past.follows(ruled, at, guess) and is_faithful(past.puzzle, file.entries, guess)
      }
    }

    spec was = past
    entry = file.entries[at]
    is_checked = at >= pass.checks_from and file.uses(entry)
    match entry.act {
      :transfer(written) => if in_force.get(entry.source) is some(ruling) {
        past.transfer_as_ruled(entry, written, ruling)
      } else {
        past.transfer(entry, written, cut_by: none)
      }
      :statement(holder, portion) => if is_checked {
        past.state(entry.line, holder, portion)
      } else {
        skip_statement(edit past, file, entry, holder, portion)
      }
      :ruling(_) => {}
    }

    prove every guess: Guess {
      if past.puzzle.admits(guess) { past.follows(ruled, at + 1, guess) }
    } by {
      if ruled[at].act is :transfer(transfer) {
        follows_transfer(was, past, ruled, at, transfer, guess)
      } else {
        follows_other(was, past, ruled, at, guess)
      }
    }

    prove every guess: Guess {
      if past.puzzle.admits(guess) { is_faithful(past.puzzle, file.entries, guess) }
    } by {
      if entry.act is :transfer(written) {
        lists_are_faithful(was.puzzle, past.puzzle, file.entries, at, written, guess)
      } else if entry.act is :statement(holder, portion) and is_checked {
        meaning.ruled_alike(file.entries, at, pass.end)
        statement_is_faithful(was, past, file.entries, at, holder, portion, guess)
      }
    }
  }
}

// Takes in the entries from `from` on, and moves nothing. Their lists are still taken to add up,
// and their statements have been checked already.
fn look_ahead(edit past: History, file: File, from: Int) {
  claim past.only_puzzles(old past)
  claim every guess: Guess {
    if past.puzzle.admits(guess) and is_faithful(old past.puzzle, file.entries, guess) {
      is_faithful(past.puzzle, file.entries, guess)
    }
  }

  past.turn_to(:later)
  for at in from..file.entries.size {
    invariant every guess: Guess {
      if past.puzzle.admits(guess) and is_faithful(old past.puzzle, file.entries, guess) {
        is_faithful(past.puzzle, file.entries, guess)
      }
    }

    spec was = past.puzzle
    entry = file.entries[at]
    match entry.act {
      :transfer(written) => past.skip_transfer(entry.line, written)
      :statement(holder, portion) => skip_statement(edit past, file, entry, holder, portion)
      :ruling(_) => {}
    }

    prove every guess: Guess {
      if past.puzzle.admits(guess) and is_faithful(old past.puzzle, file.entries, guess) {
        is_faithful(past.puzzle, file.entries, guess)
      }
    } by {
      if entry.act is :transfer(written) {
        lists_are_faithful(was, past.puzzle, file.entries, at, written, guess)
      }
    }
  }
}

// A void statement isn't flagged, even if it names a stranger.
fn skip_statement(edit past: History, file: File, entry: Entry, holder: Person, portion: Portion) {
  is_void = file.in_force.has(entry.source)
  stranger = if is_void { none } else { find_stranger(holder, portion, file.parties) }
  past.skip_statement(entry.line, portion, stranger)
}
