// Puts together all that the report tells.
import ./chain { Link }
import ./deeds { Deeds }
import ./equations { Derived, Equations }
import ./flags { Flag }
import ./history { History }
import ./linear { Linear }
import ./owners { Owners }
import ./region { Range }
import ./solve

pub data Findings {
  deeds: Deeds,
  history: History,
  equations: Equations,
  flags: List<Flag>,
  flagged_lines: Set<Int>,  // The dated lines of the flagged entries.
  owners: Owners,
  titles: List<Title>,      // One for each of the owners' rows.
  unknowns: List<Outcome>,  // Indexed by Unknown.
}

pub data Title { range: Range, chain: List<Link> }
pub data Outcome { derived: Derived, range: Range }

pub fn examine(take deeds: Deeds) -> Findings {
  unsolved = history.trace(deeds)
  var solution = solve.solve(unsolved.puzzle)
  filled = unsolved.filled_in(solution.equations)
  found = flags.find(filled, edit solution)
  flagged_lines = Set.of(found.map(flag => flag.entry_line))
  present = owners.list(filled.ledger, deeds.names)
  titles = present.rows.map(owner => Title {
    range: solution.region.range(owner.share),
    chain: chain.of_title(owner.person, filled.steps, flagged_lines),
  })

  var unknowns = List<Outcome>()
  for unknown in 0..filled.puzzle.origins.size {
    derived = solution.equations.derive(Linear.unknown(unknown))
    unknowns.push(Outcome { range: solution.region.range(derived.value), derived })
  }

  Findings {
    deeds,
    history: filled,
    equations: solution.equations,
    flags: found,
    flagged_lines,
    owners: present,
    titles,
    unknowns,
  }
}
