// The shares so far, and how one transfer or statement adds to them. replay.stet says which entries
// are taken, and in what order.
part filling, proofs/filling, proofs/history

import time
import ./deeds { Base, Entry, Portion, Ruling, Transfer, unassigned }
import ./equations { Equations }
import ./glossary { View }
import ./ledger { Ledger, Person }
import ./linear { Linear, World }
import ./lists { Division, Gift, Handout, received, says_lists }
import ./meaning
import ./puzzle { Factors, Guess, Puzzle }
import ./ratio { Ratio }

// A transfer, worked out. `held` is what its giver had just before and `named` is what the deed
// says it transfers, both as fractions of the whole. `fraction` is its portion's.
pub data Step {
  line: Int,
  date: time.Date,
  source: Text,
  transfer: Transfer,
  held: Linear,
  fraction: Linear,
  named: Linear,
  cut_by: CutBy?,
  gifts: List<Gift>,
  divisions: List<Division>,
}

// The ruling on `line` has given a step its portion. `written` is what the deed itself names.
pub data CutBy { line: Int, written: Linear }

// Says that the step has the giver's true share, the amount that the deed names, and the gifts that
// its lists direct.
pub spec fn Step.works_out(self, entries: [Entry], at: Int, guess: Guess) -> Bool {
  opaque

  entry = entries.get(at) else return false
  :transfer(transfer) = entry.act else return false
  amount = meaning.named(transfer.portion, entries, at, guess.reading)
  @line == entry.line
    and @transfer.giver == transfer.giver
    and @held.at(guess.world) == meaning.holding(transfer.giver, entries, at, guess.reading)
    and @named.at(guess.world) == amount
    and every who: Person? {
      received(who, @gifts, guess.world)
        == meaning.received(who, amount, transfer.parts, transfer.parts.size, guess.reading)
    }
}

// This differs from `named` if a list totals more or less than one.
pub fn Step.given(self) -> Linear {
  claim every world: World { result.at(world) == received(none, @gifts, world) }

  var total = Linear.zero()
  for at, gift in @gifts {
    invariant every world: World { total.at(world) == received(none, @gifts[..at], world) }

    total = total.plus(gift.amount)
  }

  total
}

// What a document says that someone holds, beside what the transfers up to then give them.
pub data Statement { line: Int, holder: Person, stated: Linear, held: Linear }

// A statement that isn't used, since no deed names `stranger`.
pub data Unused { line: Int, stranger: Person }

pub type History {
  pub readonly ledger: Ledger,
  pub readonly puzzle: Puzzle = Puzzle.new(),
  pub readonly steps: List<Step> = [],
  pub readonly statements: List<Statement> = [],
  pub readonly unused: List<Unused> = [],
}
  claim @ledger.totals_one()
  // Every gift of every step has been moved, and nothing else has.
  claim every person: Person {
    every world: World {
      @ledger.holding(person, world) == after(@steps, person, world)
    }
  }

// The person's share after these steps.
spec fn after(steps: [Step], person: Person, world: World) -> Ratio {
  opaque

  claim if steps.is_empty() {
    result == if person == unassigned { Ratio.one() } else { Ratio.zero() }
  }

  last = steps.last() else return if person == unassigned { Ratio.one() } else { Ratio.zero() }
  after(steps[..steps.size - 1], person, world)
    .plus(change(person, last.transfer.giver, last.gifts, world))
}

spec fn change(person: Person, giver: Person, gifts: [Gift], world: World) -> Ratio {
  received(person, gifts, world)
    .minus(meaning.share_for(person, giver, received(none, gifts, world)))
}

// Says that the ledger has the true shares after the first `count` entries, and that each transfer
// among those has its step.
pub spec fn History.follows(self, entries: [Entry], count: Int, guess: Guess) -> Bool {
  has_shares(@ledger, entries, count, guess) and has_steps(@steps, entries, count, guess)
}

pub spec fn has_shares(ledger: Ledger, entries: [Entry], count: Int, guess: Guess) -> Bool {
  every person: Person {
    ledger.holding(person, guess.world) == meaning.holding(person, entries, count, guess.reading)
  }
}

pub spec fn has_steps(steps: [Step], entries: [Entry], count: Int, guess: Guess) -> Bool {
  steps.size == transfer_count(entries, count) and every at, entry in entries {
    if at < count and entry.act is :transfer(_) {
      steps.get(transfer_count(entries, at)) is some(step) and step.works_out(entries, at, guess)
    }
  }
}

pub spec fn transfer_count(entries: [Entry], count: Int) -> Int {
  if count <= 0 or count > entries.size { return 0 }
  transfer_count(entries, count - 1) + if entries[count - 1].act is :transfer(_) { 1 } else { 0 }
}

pub fn History.new() -> History {
  claim result.puzzle.facts.is_empty()

  History { ledger: Ledger.new(unassigned) }
}

// Goes back to before the opening, but keeps the unknowns and what's been stated.
pub fn History.rewind(edit self) {
  claim @steps.is_empty() and identical(@puzzle, old @puzzle)

  @ledger = Ledger.new(unassigned)
  @steps = []
  @unused = []
}

// The entries from now on are taken in this view.
pub fn History.turn_to(edit self, view: View) {
  claim @only_puzzles(old self) and identical(@puzzle.facts, old @puzzle.facts)

  @puzzle.turn_to(view)
}

// Returns the dated line of the entry that has a statement or a list on this line. A void or later
// transfer has no step, and is in no chain, so each of its lists stands for itself.
pub fn History.entry_line(self, line: Int) -> Int {
  @steps.first_where(step => step.divisions.any(division => division.line == line))?.line else line
}

pub fn History.state(edit self, line: Int, holder: Person, portion: Portion) {
  claim @puzzle.extends(old @puzzle)
  claim every guess: Guess {
    if @puzzle.admits(guess) { is_statement(old self, self, line, holder, portion, guess) }
  }

  stated = @amount(line, @puzzle.fraction(line, portion.fraction), portion.base)
  held = @ledger.share(holder)
  gap = stated.minus(held)
  if gap.known() is none { @puzzle.add(:equation(line, gap)) }
  @statements.push(Statement { line, holder, stated, held })
}

// For a statement that isn't used, or has been checked already. Its fraction is listed, but brings
// in no unknown, since even their order can change a range.
pub fn History.skip_statement(edit self, line: Int, portion: Portion, stranger: Person?) {
  claim @only_puzzles(old self) and identical(@puzzle.facts, old @puzzle.facts)

  if portion.fraction is :illegible(name) { @puzzle.mention(line, name) }
  if stranger is some(person) { @unused.push(Unused { line, stranger: person }) }
}

// A void or later transfer moves nothing. But its fractions are listed, and its lists are still
// taken to add up.
pub fn History.skip_transfer(edit self, line: Int, transfer: Transfer) {
  claim @only_puzzles(old self)
  claim every guess: Guess {
    if @puzzle.admits(guess) {
      says_lists(@puzzle, old @puzzle, line, transfer.parts, transfer.parts.size, guess)
    }
  }

  _ = @puzzle.fraction(line, transfer.portion.fraction)
  lists.add_up(edit @puzzle, line, transfer.parts)
}

// `ruling` is the one that's in force on this transfer.
pub fn History.transfer_as_ruled(edit self, entry: Entry, written: Transfer, ruling: Ruling) {
  claim @puzzle.extends(old @puzzle)
  claim every guess: Guess {
    if @puzzle.admits(guess) {
      says_lists(@puzzle, old @puzzle, entry.line, written.parts, written.parts.size, guess)
        and if ruling.cut is some(portion) {
          is_transfer(old self, self, entry.line, Transfer { ..written, portion }, guess)
        } else {
          @only_puzzles(old self)
        }
    }
  }

  portion = ruling.cut else {
    @skip_transfer(entry.line, written)
    return
  }

  fraction = @puzzle.fraction(entry.line, written.portion.fraction)
  cut_by = CutBy { line: ruling.line, written: @amount(entry.line, fraction, written.portion.base) }
  @transfer(entry, Transfer { ..written, portion }, cut_by)
}

pub fn History.transfer(edit self, entry: Entry, transfer: Transfer, take cut_by: CutBy?) {
  claim @puzzle.extends(old @puzzle)
  claim every guess: Guess {
    if @puzzle.admits(guess) { is_transfer(old self, self, entry.line, transfer, guess) }
  }

  fraction = @puzzle.fraction(entry.line, transfer.portion.fraction)
  named = @amount(entry.line, fraction, transfer.portion.base)
  Handout { gifts, divisions } =
    lists.divide(edit @puzzle, @ledger, entry.line, transfer.parts, named)
  @record(Step {
    line: entry.line,
    date: entry.date,
    source: entry.source,
    transfer,
    held: @ledger.share(transfer.giver),
    fraction,
    named,
    cut_by,
    gifts,
    divisions,
  })
}

fn History.record(edit self, take step: Step) {
  claim identical(@steps, old @steps + [step]) and identical(@puzzle, old @puzzle)

  for at, gift in step.gifts {
    // The gifts so far have been moved, and nothing else has.
    invariant has_given(old @ledger, @ledger, step.transfer.giver, step.gifts[..at])

    spec was = @ledger
    @ledger.move(step.transfer.giver, gift.receiver, gift.amount)
    proof gives_one_more(old @ledger, was, @ledger, step.transfer.giver, step.gifts, at)
  }

  proof one_more_step(@steps, step)
  @steps.push(step)
}

// Returns a portion as a fraction of the whole.
fn History.amount(edit self, line: Int, fraction: Linear, base: Base) -> Linear {
  claim @only_puzzles(old self) and @puzzle.says_no_more(old @puzzle)
  claim every guess: Guess {
    if @puzzle.admits(guess) {
      result.at(guess.world) == base_at(base, @ledger, guess.world).times(fraction.at(guess.world))
    }
  }

  match base {
    :whole => fraction
    :share_of(owner) => @puzzle.multiply(line, Factors { fraction, base: @ledger.share(owner) })
  }
}
