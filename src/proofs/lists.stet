// Why a deed's slices and gifts are what its lists direct, and its facts are what they say.
part of lists

// Says that the puzzle has only gained unknowns, and facts that no line is to blame for.
spec fn only_grows(puzzle: Puzzle, earlier: Puzzle) -> Bool {
  puzzle.extends(earlier) and puzzle.says_no_more(earlier)
}

// Adding up one list.

// Says that the total's constant is that of the legible parts, and that it has no unknown unless
// some part is illegible.
spec fn has_legible_total(total: Linear, parts: [Part]) -> Bool {
  total.constant.value() == meaning.legible_total(parts)
    and (meaning.has_illegible(parts) or every unknown: Unknown { not total.terms.has(unknown) })
}

spec fn Division.is_of(self, line: Int, parts: [Part]) -> Bool {
  @line == line
    and has_legible_total(@total, parts)
    and @legible == @total.constant
    and @shares_rest == (meaning.rest_takers(parts) > 0)
}

// Says that the list has an unknown and isn't overdrawn, and that these values don't add up.
spec fn Division.is_false_in(self, world: World) -> Bool {
  left = Ratio.one().minus(@total.at(world))
  (any unknown: Unknown { @total.terms.has(unknown) })
    and not @legible.value().exceeds(Ratio.one())
    and if @shares_rest { left.top < 0 } else { left.top != 0 }
}

// Slicing up one list.

spec fn Slice.is_part(self, fraction: Ratio, amount: Linear, world: World) -> Bool {
  @fraction.at(world) == fraction and @amount.at(world) == amount.at(world).times(fraction)
}

spec fn rest_of(parts: [Part], guess: Guess) -> Ratio {
  Ratio.one().minus(meaning.written_total(parts, guess.reading))
}

spec fn line_up(written: [Slice?], parts: [Part]) -> Bool {
  written.size == parts.size
    and every at, part in parts { (written[at] is none) == (part.fraction is none) }
}

spec fn are_written(
  written: [Slice?],
  left: Linear,
  parts: [Part],
  amount: Linear,
  guess: Guess,
) -> Bool {
  left.at(guess.world) == amount.at(guess.world).times(rest_of(parts, guess))
    and every at, part in parts {
      if written.get(at) is some(some(slice)) {
        slice.is_part(meaning.written_fraction(part, guess.reading), amount, guess.world)
      }
    }
}

proof fn rest_shrinks(parts: [Part], at: Int, amount: Ratio, guess: Guess) {
  require 0 <= at < parts.size

  spec fraction = meaning.written_fraction(parts[at], guess.reading)
  claim rest_of(parts[..at + 1], guess) == rest_of(parts[..at], guess).minus(fraction)
  claim amount.times(rest_of(parts[..at + 1], guess))
    == amount.times(rest_of(parts[..at], guess)).minus(amount.times(fraction))

  meaning.totals_grow(parts, at, guess.reading)
  ratio.differences_commute(
    Ratio.one(),
    meaning.written_total(parts[..at], guess.reading),
    fraction,
  )
  ratio.difference_distributes(rest_of(parts[..at], guess), fraction, amount)
}

// Dividing among branches.

// Says that `gifts` gives what `earlier` does, and what the first `count` parts direct.
pub spec fn has_gifts(
  gifts: [Gift],
  earlier: [Gift],
  amount: Ratio,
  parts: [Part],
  count: Int,
  guess: Guess,
) -> Bool {
  every who: Person? {
    received(who, gifts, guess.world) == received(who, earlier, guess.world)
      .plus(meaning.received(who, amount, parts, count, guess.reading))
  }
}

// Says that any new fact is stated by the list on `head`, or by its first `count` parts' branches.
pub spec fn says_lists(
  puzzle: Puzzle,
  earlier: Puzzle,
  head: Int,
  parts: [Part],
  count: Int,
  guess: Guess,
) -> Bool {
  every line: Int {
    if puzzle.denies(line, guess.world) {
      earlier.denies(line, guess.world)
        or (line == head and meaning.is_misread(parts, guess.reading))
        or meaning.has_misread_branch(line, parts, count, guess.reading)
    }
  }
}

pub proof fn one_more_gift(gifts: [Gift], gift: Gift, longer: [Gift]) {
  require identical(longer, gifts + [gift])
  claim every who: Person? {
    every world: World {
      received(who, longer, world) == received(who, gifts, world)
        .plus(meaning.share_for(who, gift.receiver, gift.amount.at(world)))
    }
  }
}

proof fn one_more_part(
  first: [Gift],
  gifts: [Gift],
  longer: [Gift],
  amount: Ratio,
  parts: [Part],
  at: Int,
  guess: Guess,
) {
  require 0 <= at < parts.size, has_gifts(gifts, first, amount, parts, at, guess)

  spec slice = amount.times(meaning.fraction_of(parts[at], parts, guess.reading))

  require match parts[at].taker {
    :person(receiver) => every who: Person? {
      received(who, longer, guess.world)
        == received(who, gifts, guess.world).plus(meaning.share_for(who, receiver, slice))
    }
    :branch(_, inner) => has_gifts(longer, gifts, slice, inner, inner.size, guess)
  }

  claim every who: Person? {
    received(who, longer, guess.world) == received(who, first, guess.world)
      .plus(meaning.received(who, amount, parts, at + 1, guess.reading))
  } by {
    more = match parts[at].taker {
      :person(receiver) => meaning.share_for(who, receiver, slice)
      :branch(_, inner) => meaning.received(who, slice, inner, inner.size, guess.reading)
    }

    ratio.sum_regroups(
      received(who, first, guess.world),
      meaning.received(who, amount, parts, at, guess.reading),
      more,
    )
  }
}

proof fn one_more_list(
  first: Puzzle,
  was: Puzzle,
  now: Puzzle,
  head: Int,
  parts: [Part],
  at: Int,
  guess: Guess,
) {
  require 0 <= at < parts.size, says_lists(was, first, head, parts, at, guess)
  require match parts[at].taker {
    :person(_) => identical(now, was)
    :branch(_, inner) => says_lists(now, was, parts[at].line, inner, inner.size, guess)
  }

  claim says_lists(now, first, head, parts, at + 1, guess)
}
