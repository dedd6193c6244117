// Divides an amount as a deed's lists direct, and records what they say of their illegible parts.
part proofs/lists

import ./deeds { Part }
import ./fraction { Fraction }
import ./ledger { Ledger, Person }
import ./linear { Linear, Unknown, World }
import ./meaning
import ./puzzle { Fact, Factors, Guess, Puzzle }
import ./ratio { Ratio }

// What one person receives and what they had before, as fractions of the whole. `route` leads from
// the transfer's portion down to them.
pub data Gift { receiver: Person, amount: Linear, had: Linear, route: List<Turn> }

// The fraction that one part takes. `branch` is none if the part is a person.
pub data Turn { fraction: Linear, branch: Text? }

// The list of parts below `line`. `total` adds up their fractions, and `legible` just those that
// can be read.
pub data Division { line: Int, total: Linear, legible: Fraction, shares_rest: Bool }

pub fn Division.is_overdrawn(self) -> Bool { @legible.exceeds(Fraction.one()) }

// What these gifts give to `who`, which is none to count everyone.
pub spec fn received(who: Person?, gifts: [Gift], world: World) -> Ratio {
  opaque

  claim if gifts.is_empty() { result == Ratio.zero() }

  last = gifts.last() else return Ratio.zero()
  received(who, gifts[..gifts.size - 1], world)
    .plus(meaning.share_for(who, last.receiver, last.amount.at(world)))
}

// What a list says, whatever it divides.

fn total_up(edit puzzle: Puzzle, line: Int, parts: [Part]) -> Division {
  claim only_grows(puzzle, old puzzle) and result.is_of(line, parts)
  claim every guess: Guess {
    if puzzle.admits(guess) {
      result.total.at(guess.world) == meaning.written_total(parts, guess.reading)
        and if result.is_false_in(guess.world) { meaning.is_misread(parts, guess.reading) }
    }
  }

  var total = Linear.zero()
  for at, part in parts {
    invariant only_grows(puzzle, old puzzle) and has_legible_total(total, parts[..at])
    invariant every guess: Guess {
      if puzzle.admits(guess) {
        total.at(guess.world) == meaning.written_total(parts[..at], guess.reading)
      }
    }

    if part.fraction is some(written) { total = total.plus(puzzle.fraction(part.line, written)) }
    proof meaning.legible_total_grows(parts, at)
  }

  shares_rest = parts.any(part => part.fraction is none)
  Division { line, legible: total.constant, total, shares_rest }
}

// The fraction that the written parts leave.
fn Division.left(self) -> Linear { Linear.one().minus(@total) }

// A list with an illegible part is taken to add up, unless its legible parts already don't. If
// nobody takes the rest, that means that its parts are all that there is.
fn Division.fact(self) -> Fact? {
  claim if result is some(fact) {
    fact.line() == @line and every world: World { fact.is_true(world) or @is_false_in(world) }
  }

  proof if @total.terms.keys().first() is some(unknown) { prove @total.terms.has(unknown) }
  if @is_overdrawn() or @total.known() is not none { return none }
  if @shares_rest { :limit(@line, @left()) } else { :equation(@line, @left()) }
}

// Records what a list and its branches say. It's for a void or later transfer, which divides
// nothing.
pub fn add_up(edit puzzle: Puzzle, line: Int, parts: [Part]) {
  claim puzzle.extends(old puzzle)
  claim every guess: Guess {
    if puzzle.admits(guess) {
      says_lists(puzzle, old puzzle, line, parts, parts.size, guess)
    }
  }

  division = total_up(edit puzzle, line, parts)
  if division.fact() is some(fact) and not puzzle.facts.has(fact) { puzzle.add(fact) }
  for at, part in parts {
    invariant every guess: Guess {
      if puzzle.admits(guess) { says_lists(puzzle, old puzzle, line, parts, at, guess) }
    }

    spec before = puzzle
    if part.taker is :branch(_, inner) { add_up(edit puzzle, part.line, inner) }
    prove every guess: Guess {
      if puzzle.admits(guess) { says_lists(puzzle, old puzzle, line, parts, at + 1, guess) }
    } by {
      one_more_list(old puzzle, before, puzzle, line, parts, at, guess)
    }
  }
}

// Dividing an amount.

// A deed's gifts and its lists, in the order in which they're written.
pub data Handout { gifts: List<Gift> = [], divisions: List<Division> = [] }

// Also records what the lists say. The ledger has the shares from just before the deed.
pub fn divide(
  edit puzzle: Puzzle,
  ledger: Ledger,
  line: Int,
  parts: [Part],
  amount: Linear,
) -> Handout {
  claim puzzle.extends(old puzzle)
  claim every guess: Guess {
    if puzzle.admits(guess) {
      has_gifts(result.gifts, [], amount.at(guess.world), parts, parts.size, guess)
        and says_lists(puzzle, old puzzle, line, parts, parts.size, guess)
    }
  }

  var handout = Handout {}
  handout.add_list(edit puzzle, ledger, line, parts, amount, [])
  handout
}

fn Handout.add_list(
  edit self,
  edit puzzle: Puzzle,
  ledger: Ledger,
  line: Int,
  parts: [Part],
  amount: Linear,
  route: List<Turn>,
) {
  claim puzzle.extends(old puzzle)
  claim every guess: Guess {
    if puzzle.admits(guess) {
      has_gifts(@gifts, old @gifts, amount.at(guess.world), parts, parts.size, guess)
        and says_lists(puzzle, old puzzle, line, parts, parts.size, guess)
    }
  }

  (division, slices) = slice_up(edit puzzle, line, parts, amount)
  spec sliced = puzzle
  @divisions.push(division)
  for at, part in parts {
    invariant every guess: Guess {
      if puzzle.admits(guess) {
        has_gifts(@gifts, old @gifts, amount.at(guess.world), parts, at, guess)
          and says_lists(puzzle, old puzzle, line, parts, at, guess)
      }
    }

    spec gifts = @gifts
    spec before = puzzle
    slice = slices[at]
    branch: Text? = if part.taker is :branch(label, _) { label } else { none }
    longer = copy route + [Turn { fraction: slice.fraction, branch }]
    match part.taker {
      :person(receiver) => @gifts.push(Gift {
        receiver,
        amount: slice.amount,
        had: ledger.share(receiver),
        route: longer,
      })
      :branch(_, inner) => @add_list(edit puzzle, ledger, part.line, inner, slice.amount, longer)
    }

    prove every guess: Guess {
      if puzzle.admits(guess) {
        has_gifts(@gifts, old @gifts, amount.at(guess.world), parts, at + 1, guess)
      }
    } by {
      prove before.admits(guess) and sliced.admits(guess)
      if part.taker is :person(_) { one_more_gift(gifts, @gifts[gifts.size], @gifts) }
      one_more_part(old @gifts, gifts, @gifts, amount.at(guess.world), parts, at, guess)
    }

    prove every guess: Guess {
      if puzzle.admits(guess) { says_lists(puzzle, old puzzle, line, parts, at + 1, guess) }
    } by {
      one_more_list(old puzzle, before, puzzle, line, parts, at, guess)
    }
  }
}

// What one part takes, as a fraction of what's divided and as a fraction of the whole.
type Slice { fraction: Linear, amount: Linear }

// Returns one list's total, and a slice for each of its parts.
fn slice_up(
  edit puzzle: Puzzle,
  line: Int,
  parts: [Part],
  amount: Linear,
) -> (Division, List<Slice>) {
  claim puzzle.extends(old puzzle) and result.1.size == parts.size
  claim every guess: Guess {
    if puzzle.admits(guess) {
      says_lists(puzzle, old puzzle, line, parts, 0, guess) and every at, part in parts {
        result.1[at].is_part(meaning.fraction_of(part, parts, guess.reading), amount, guess.world)
      }
    }
  }

  (written, left) = written_slices(edit puzzle, parts, amount)
  division = total_up(edit puzzle, line, parts)
  rest = Slice { fraction: division.left(), amount: left }
  if division.fact() is some(fact) { record_with_rest(edit puzzle, fact, rest, amount) }
  each = rest.shared_in(parts, division)
  prove every guess: Guess {
    if puzzle.admits(guess) {
      each.is_part(meaning.rest_each(parts, guess.reading), amount, guess.world)
    }
  } by {
    if meaning.rest_takers(parts) > 0 {
      ratio.product_regroups(
        amount.at(guess.world),
        rest.fraction.at(guess.world),
        Ratio.of(1, meaning.rest_takers(parts)),
      )
    }
  }

  (division, written.map(slice => slice else each))
}

// Returns the slices of the parts that have a fraction, and how much of the amount those leave.
// Each gets the fraction that's written, even if those don't total one.
fn written_slices(edit puzzle: Puzzle, parts: [Part], amount: Linear) -> (List<Slice?>, Linear) {
  claim only_grows(puzzle, old puzzle) and line_up(result.0, parts)
  claim every guess: Guess {
    if puzzle.admits(guess) { are_written(result.0, result.1, parts, amount, guess) }
  }

  var written = List<Slice?>(), left = amount
  for at, part in parts {
    invariant only_grows(puzzle, old puzzle) and line_up(written, parts[..at])
    invariant every guess: Guess {
      if puzzle.admits(guess) { are_written(written, left, parts[..at], amount, guess) }
    }

    slice = written_slice(edit puzzle, part, amount)
    if slice is some(taken) { left = left.minus(taken.amount) }
    written.push(slice)
    prove every guess: Guess {
      if puzzle.admits(guess) {
        left.at(guess.world) == amount.at(guess.world).times(rest_of(parts[..at + 1], guess))
      }
    } by {
      rest_shrinks(parts, at, amount.at(guess.world), guess)
    }
  }

  (written, left)
}

fn written_slice(edit puzzle: Puzzle, part: Part, amount: Linear) -> Slice? {
  fraction = puzzle.fraction(part.line, try part.fraction)
  Slice { fraction, amount: puzzle.multiply(part.line, Factors { fraction, base: amount }) }
}

// Records a list's fact, and after it that the rest is its fraction of the amount. A list is
// divided again after a ruling, perhaps with another amount, and then only that product is new.
fn record_with_rest(edit puzzle: Puzzle, fact: Fact, rest: Slice, amount: Linear) {
  proved require fact.line() is not none
  proved require every guess: Guess {
    if puzzle.admits(guess) {
      rest.is_part(rest.fraction.at(guess.world), amount, guess.world)
    }
  }

  claim identical(puzzle.origins, old puzzle.origins)
  claim every guess: Guess {
    every line: Int {
      if puzzle.denies(line, guess.world) {
        (old puzzle).denies(line, guess.world)
          or (fact.line() == line and not fact.is_true(guess.world))
      }
    }
  }

  product = Fact.product(Factors { fraction: rest.fraction, base: amount }, rest.amount)
  is_new = not puzzle.facts.has(fact)
  if is_new { puzzle.add(fact) }
  if is_new or not puzzle.facts.has(product) { puzzle.add(product) }
}

// Returns what each part with no fraction gets of this rest, which is nothing if the list is
// overdrawn.
fn Slice.shared_in(self, parts: [Part], division: Division) -> Slice {
  takers = parts.count(part => part.fraction is none)
  each = if takers == 0 or division.is_overdrawn() {
    Fraction.zero()
  } else {
    Fraction.one().over(Fraction.whole(takers))
  }

  Slice { fraction: @fraction.times(each), amount: @amount.times(each) }
}
