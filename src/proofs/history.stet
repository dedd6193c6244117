// What each of the history's steps does, and how those add up to what the deeds mean.
part of history

pub spec fn History.only_puzzles(self, was: History) -> Bool {
  identical(@ledger, was.ledger) and identical(@steps, was.steps) and @puzzle.extends(was.puzzle)
}

spec fn base_at(base: Base, ledger: Ledger, world: World) -> Ratio {
  match base {
    :whole => Ratio.one()
    :share_of(owner) => ledger.holding(owner, world)
  }
}

spec fn portion_at(portion: Portion, ledger: Ledger, guess: Guess) -> Ratio {
  base_at(portion.base, ledger, guess.world).times(guess.reading.value(portion.fraction))
}

// Moving the gifts.

spec fn has_given(was: Ledger, now: Ledger, giver: Person, gifts: [Gift]) -> Bool {
  every person: Person {
    every world: World {
      now.holding(person, world)
        == was.holding(person, world).plus(change(person, giver, gifts, world))
    }
  }
}

proof fn gives_one_more(
  first: Ledger,
  was: Ledger,
  now: Ledger,
  giver: Person,
  gifts: [Gift],
  at: Int,
) {
  require 0 <= at < gifts.size, has_given(first, was, giver, gifts[..at])
  require every world: World {
    ledger.is_move(was, now, giver, gifts[at].receiver, gifts[at].amount.at(world), world)
  }

  claim every person: Person {
    every world: World {
      now.holding(person, world)
        == first.holding(person, world).plus(change(person, giver, gifts[..at + 1], world))
    }
  } by {
    gift = gifts[at]
    amount = gift.amount.at(world)
    lists.one_more_gift(gifts[..at], gift, gifts[..at + 1])
    gained = meaning.share_for(person, gift.receiver, amount)
    lost = meaning.share_for(person, giver, amount)
    had_lost = meaning.share_for(person, giver, received(none, gifts[..at], world))
    prove ledger.gain(person, giver, gift.receiver, amount) == gained.minus(lost)
    ratio.distributes(had_lost, lost, Ratio.whole(-1))
    ratio.sums_interchange(
      received(person, gifts[..at], world),
      gained,
      had_lost.negated(),
      lost.negated(),
    )
    ratio.sum_regroups(
      first.holding(person, world),
      change(person, giver, gifts[..at], world),
      gained.minus(lost),
    )
  }
}

proof fn one_more_step(steps: [Step], step: Step) {
  claim every person: Person {
    every world: World {
      after(steps + [step], person, world)
        == after(steps, person, world).plus(change(person, step.transfer.giver, step.gifts, world))
    }
  }
}

// Taking in one entry.

pub spec fn is_statement(
  was: History,
  now: History,
  head: Int,
  holder: Person,
  portion: Portion,
  guess: Guess,
) -> Bool {
  identical(now.ledger, was.ledger) and identical(now.steps, was.steps) and every line: Int {
    if now.puzzle.denies(line, guess.world) {
      was.puzzle.denies(line, guess.world)
        or (line == head
          and portion_at(portion, was.ledger, guess) != was.ledger.holding(holder, guess.world))
    }
  }
}

pub spec fn is_transfer(
  was: History,
  now: History,
  line: Int,
  transfer: Transfer,
  guess: Guess,
) -> Bool {
  step = now.steps.last() else return false
  amount = portion_at(transfer.portion, was.ledger, guess)
  identical(now.steps, was.steps + [step])
    and step.line == line
    and step.transfer.giver == transfer.giver
    and step.held.at(guess.world) == was.ledger.holding(transfer.giver, guess.world)
    and step.named.at(guess.world) == amount
    and lists.has_gifts(step.gifts, [], amount, transfer.parts, transfer.parts.size, guess)
    and says_lists(now.puzzle, was.puzzle, line, transfer.parts, transfer.parts.size, guess)
}
