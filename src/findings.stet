// Puts together all that the report tells.
part proofs/findings

import time
import ./chain { Link }
import ./deeds { Deeds, Entry }
import ./equations { Derived, Equations }
import ./flags { Flag }
import ./history { History }
import ./linear { Linear, World }
import ./meaning { Reading }
import ./owners { Owners }
import ./puzzle { Guess }
import ./ratio { Ratio }
import ./region { Range, Region }
import ./replay
import ./rulings { InForce }
import ./solve { Solution }

pub data Findings {
  deeds: Deeds,
  day: time.Date?,    // The day asked for, if any.
  count: Size,        // How many entries have taken effect by then.
  in_force: InForce,  // After the last entry.
  in_force_on_day: InForce,
  history: History,
  equations: Equations,
  flags: List<Flag>,
  flagged_lines: Set<Int>,  // The dated lines of the flagged entries.
  owners: Owners,
  titles: List<Title>,      // One for each of the owners' rows.
  unknowns: List<Outcome>,  // Indexed by Unknown.
}

pub data Title { range: Range, chain: List<Link> }
pub data Outcome { derived: Derived, range: Range }

// Says that the reading makes no line false, but for those that went unused: one that a flagged
// conflict set aside, or one that says nothing about an unknown.
pub spec fn Findings.allow(self, reading: Reading) -> Bool {
  reading.is_proper() and every fact in @history.puzzle.facts {
    if fact.line() is some(line)
        and meaning.is_false(line, @deeds.entries, @deeds.entries.size, reading) {
      any flag in @flags {
        flag.problem is :conflict(conflict) and conflict.set_aside.has(line)
      }
    }
  }
}

// The entries as ruled on the day.
spec fn Findings.ruled(self) -> [Entry] { meaning.as_ruled(@deeds.entries, @count) }

// What's found of each illegible fraction is true of the reading.
spec fn Findings.fractions_match(self, guess: Guess) -> Bool {
  @unknowns.size == @history.puzzle.origins.size
    and every unknown, origin in @history.puzzle.origins {
      if origin is :fraction(name) {
        outcome = @unknowns[unknown]
        value = guess.reading.illegible(name)
        outcome.derived.value.at(guess.world) == value and outcome.range.has(value)
      }
    }
}

// Each owner has the share that the deeds give them, and nobody else has any.
spec fn Findings.shares_match(self, guess: Guess) -> Bool {
  entries = @ruled()
  @titles.size == @owners.rows.size
    and (every at, row in @owners.rows {
      share = meaning.holding(row.person, entries, @count, guess.reading)
      row.share.at(guess.world) == share and @titles[at].range.has(share)
    })
    and every person in 0..@deeds.names.size {
      owners.lists(@owners.rows, person)
        or meaning.holding(person, entries, @count, guess.reading) == Ratio.zero()
    }
}

// Each deed so far that's too large has a flag on its line, with its giver's share and its own
// size.
spec fn Findings.flags_match(self, guess: Guess) -> Bool {
  entries = @ruled()
  every at in 0..@count {
    if meaning.is_too_large(entries, at, guess.reading) {
      @history.steps.get(history.transfer_count(entries, at)) is some(step)
        and step.works_out(entries, at, guess)
        and flags.is_flagged(step, @flags)
    }
  }
}

spec fn have_chains(titles: [Title], present: Owners, past: History, flagged: Set<Int>) -> Bool {
  every at, title in titles {
    present.rows.get(at) is some(row)
      and chain.is_unbroken(title.chain, 0, row.person, past.steps, flagged)
  }
}

// Finds the owners at the end of the day, or with no day after the last entry.
pub fn examine(take deeds: Deeds, day: time.Date? = none) -> Findings {
  claim identical(result.deeds, deeds) and result.day == day
  claim meaning.is_end_of(day, deeds.entries, result.count)
  claim rulings.are_in_force(result.in_force, deeds.entries, 0, deeds.entries.size)
  claim rulings.are_in_force(result.in_force_on_day, deeds.entries, 0, result.count)
  claim result.owners.total_one() and result.owners.are_over_denominator()

  claim have_chains(result.titles, result.owners, result.history, result.flagged_lines)
  claim every flag in result.flags { result.flagged_lines.has(flag.entry_line) }

  // A fraction is filled in only if it has that value in every reading that the documents allow.
  claim every reading: Reading {
    every unknown, origin in result.history.puzzle.origins {
      if result.allow(reading)
          and origin is :fraction(name)
          and result.unknowns.get(unknown) is some(outcome)
          and outcome.derived.value.terms.is_empty() {
        reading.illegible(name) == outcome.derived.value.constant.value()
      }
    }
  }

  claim every reading: Reading {
    guess = result.history.puzzle.guess(reading)
    if result.allow(reading) {
      result.fractions_match(guess)
        and result.shares_match(guess)
        and result.flags_match(guess)
        and result.history.follows(result.ruled(), result.count, guess)
    }
  }

  // No line is blamed for a conflict unless the lines of that conflict can't all be true.
  claim every reading: Reading {
    every flag in result.flags {
      if reading.is_proper() and flag.problem is :conflict(conflict) {
        any line in conflict.lines {
          meaning.is_false(line, deeds.entries, deeds.entries.size, reading)
        }
      }
    }
  }

  count = deeds.count_through(day)
  unsolved = replay.trace(deeds, count)
  var solution = solve.solve(unsolved.puzzle)
  spec traced = unsolved
  spec solved = solution
  filled = unsolved.filled_in(solution.equations)
  found = flags.find(filled, edit solution)
  flagged_lines = Set.of(found.map(flag => flag.entry_line))
  present = owners.list(filled.ledger, deeds.names)
  titles = find_titles(present, filled, flagged_lines, edit solution.region)
  unknowns = outcomes(filled.puzzle.origins.size, edit solution)
  in_force = rulings.in_force(deeds.entries, deeds.entries.size)
  in_force_on_day = rulings.in_force(deeds.entries, count)
  findings = Findings {
    deeds,
    day,
    count,
    in_force,
    in_force_on_day,
    history: filled,
    equations: solution.equations,
    flags: found,
    flagged_lines,
    owners: present,
    titles,
    unknowns,
  }

  proof all_match(findings, traced, solved)
  proof conflicts_are_real(findings, solved)
  findings
}

fn find_titles(
  present: Owners,
  past: History,
  flagged_lines: Set<Int>,
  edit region: Region,
) -> List<Title> {
  claim have_ranges(result, present, old region)
  claim have_chains(result, present, past, flagged_lines)
  claim identical(region.limits, old region.limits)

  var titles = List<Title>()
  for owner in present.rows {
    titles.push(Title {
      range: region.range(owner.share),
      chain: chain.of_title(owner.person, past.steps, flagged_lines),
    })
  }

  titles
}

fn outcomes(count: Size, edit solution: Solution) -> List<Outcome> {
  claim result.size == count and are_outcomes(result, old solution)

  var unknowns = List<Outcome>()
  for unknown in 0..count {
    derived = solution.equations.derive(Linear.unknown(unknown))
    unknowns.push(Outcome { range: solution.region.range(derived.value), derived })
  }

  unknowns
}
