// How the claims of the history, the solver, the flags and the owners fit together.
part of findings

spec fn is_range_of(range: Range, value: Linear, region: Region) -> Bool {
  every world: World {
    if region.has(world) { range.has(value.at(world)) }
  }
}

spec fn have_ranges(titles: [Title], present: Owners, region: Region) -> Bool {
  titles.size == present.rows.size
    and every at, title in titles { is_range_of(title.range, present.rows[at].share, region) }
}

spec fn are_outcomes(unknowns: [Outcome], solution: Solution) -> Bool {
  every unknown, outcome in unknowns {
    every world: World {
      if solution.has(world) {
        outcome.derived.value.at(world) == world.value(unknown)
          and outcome.range.has(world.value(unknown))
      }
    }
  }
}

spec fn Findings.are_faithful(self) -> Bool {
  every guess: Guess {
    if @history.puzzle.admits(guess) { replay.is_faithful(@history.puzzle, @deeds.entries, guess) }
  }
}

spec fn Findings.are_founded(self, solution: Solution) -> Bool {
  every flag in @flags { flag.problem.is_founded(solution.region, solution.conflicts) }
}

proof fn is_answer(found: Findings, solution: Solution, guess: Guess) {
  require found.are_faithful(), found.are_founded(solution)
  require found.allow(guess.reading), found.history.puzzle.admits(guess)
  claim solve.is_answer(guess.world, found.history.puzzle, solution.conflicts)
}

proof fn all_match(found: Findings, traced: History, solution: Solution) {
  spec entries = found.ruled()

  require found.count <= entries.size
  require identical(found.history.puzzle, traced.puzzle),
    found.are_faithful(),
    found.are_founded(solution)
  require every guess: Guess {
    if traced.puzzle.admits(guess) { traced.follows(entries, found.count, guess) }
  }

  require every world: World {
    if solve.is_answer(world, traced.puzzle, solution.conflicts) { solution.has(world) }
  }

  require every world: World {
    if solution.has(world) { history.are_alike(found.history.steps, traced.steps, world) }
  }

  require every step in found.history.steps {
    every world: World {
      if solution.has(world) and flags.is_too_large(step, world) {
        flags.is_flagged(step, found.flags)
      }
    }
  }

  require owners.are_holdings(found.owners.rows, found.history.ledger, found.deeds.names.size)
  require have_ranges(found.titles, found.owners, solution.region)
  require found.unknowns.size == traced.puzzle.origins.size, are_outcomes(found.unknowns, solution)

  claim every reading: Reading {
    guess = found.history.puzzle.guess(reading)
    if found.allow(reading) {
      found.fractions_match(guess)
        and found.shares_match(guess)
        and found.flags_match(guess)
        and found.history.follows(entries, found.count, guess)
    }
  } by {
    chosen = found.history.puzzle.guess(reading)
    is_answer(found, solution, chosen)
    history.still_follows(found.history, traced, entries, found.count, chosen)
  }
}

proof fn conflicts_are_real(found: Findings, solution: Solution) {
  spec entries = found.deeds.entries

  require found.are_faithful(), found.are_founded(solution)
  require every conflict in solution.conflicts {
    solve.contradict(conflict.lines, found.history.puzzle)
  }

  claim every reading: Reading {
    every flag in found.flags {
      if reading.is_proper() and flag.problem is :conflict(conflict) {
        any line in conflict.lines { meaning.is_false(line, entries, entries.size, reading) }
      }
    }
  } by {
    guess = found.history.puzzle.guess(reading)
    if flag.problem is :conflict(blamed) {
      prove not found.history.puzzle.fits(guess.world, blamed.lines)
    }
  }
}
