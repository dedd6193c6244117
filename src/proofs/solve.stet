// What the solver's steps are proved with.
part of solve

// `Puzzle.fits`, for a set of lines.
spec fn fits(puzzle: Puzzle, world: World, lines: Set<Int>) -> Bool {
  every fact in puzzle.facts {
    fact.is_true(world) or (fact.line() is some(line) and not lines.has(line))
  }
}

spec fn multiplies(puzzle: Puzzle, world: World) -> Bool {
  every fact in puzzle.facts {
    if fact is :product(_, _) { fact.is_true(world) }
  }
}

proof fn product_is_enclosed(fraction: Ratio, base: Ratio, low: Ratio, slack: Ratio, least: Ratio) {
  require not low.exceeds(fraction), not slack.exceeds(Ratio.one().minus(fraction))
  require not least.exceeds(base)

  spec spare = base.minus(least)
  spec fraction_of_spare = base.times(fraction).minus(fraction.times(least))
  claim fraction_of_spare.minus(spare.times(low)).top >= 0
  claim spare.times(Ratio.one().minus(slack)).minus(fraction_of_spare).top >= 0

  ratio.difference_distributes(base, least, fraction)
  ratio.difference_distributes(fraction, low, spare)
  ratio.difference_distributes(Ratio.one().minus(slack), fraction, spare)
  ratio.differences_commute(Ratio.one(), slack, fraction)
}
