// Puts the fractions that have been solved into the history's steps.
part of history

// Returns the history with what's been solved filled in. The steps go through a new ledger, so that
// the shares that are printed come from one.
pub fn History.filled_in(take self, equations: Equations) -> History {
  claim identical(result.puzzle, @puzzle)
  claim every world: World {
    if equations.hold_in(world) { are_alike(result.steps, @steps, world) }
  }

  var filled = History {
    ledger: Ledger.new(unassigned),
    puzzle: @puzzle,
    statements: @statements,
    unused: @unused,
  }

  for step in take @steps { filled.record(step.filled_in(equations)) }

  filled
}

// Says that the steps have the same givers and amounts, for these values of the unknowns.
pub spec fn are_alike(steps: [Step], others: [Step], world: World) -> Bool {
  steps.size == others.size and every at, step in steps { step.is_like(others[at], world) }
}

pub spec fn Step.is_like(self, other: Step, world: World) -> Bool {
  opaque

  @line == other.line
    and @transfer.giver == other.transfer.giver
    and @held.at(world) == other.held.at(world)
    and @named.at(world) == other.named.at(world)
    and every who: Person? {
      received(who, @gifts, world) == received(who, other.gifts, world)
    }
}

// So filling in changes no share, and no step.
pub proof fn still_follows(
  filled: History,
  was: History,
  entries: [Entry],
  count: Int,
  guess: Guess,
) {
  require are_alike(filled.steps, was.steps, guess.world), was.follows(entries, count, guess)
  claim filled.follows(entries, count, guess)

  prove every person: Person {
    after(filled.steps, person, guess.world) == after(was.steps, person, guess.world)
  } by {
    end_alike(filled.steps, was.steps, person, guess.world)
  }
}

fn Step.filled_in(take self, equations: Equations) -> Step {
  claim every world: World {
    if equations.hold_in(world) { result.is_like(self, world) }
  }

  spec was = self
  var step = self
  step.held = equations.resolve(step.held)
  step.fraction = equations.resolve(step.fraction)
  step.named = equations.resolve(step.named)
  if edit step.cut_by is some(cut_by) { cut_by.written = equations.resolve(cut_by.written) }
  for edit division in step.divisions { division.total = equations.resolve(division.total) }
  for edit gift in step.gifts { fill_in_gift(edit gift, equations) }
  prove every world: World {
    if equations.hold_in(world) { step.is_like(was, world) }
  } by {
    gifts_are_alike(step.gifts, was.gifts, world)
  }

  step
}

fn fill_in_gift(edit gift: Gift, equations: Equations) {
  claim gift.receiver == old gift.receiver
  claim every world: World {
    if equations.hold_in(world) { gift.amount.at(world) == (old gift.amount).at(world) }
  }

  gift.amount = equations.resolve(gift.amount)
  gift.had = equations.resolve(gift.had)
  for edit turn in gift.route { turn.fraction = equations.resolve(turn.fraction) }
}
