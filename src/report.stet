// Words the results for the notary.
import unicode
import ./chain { Link }
import ./deeds { Deeds }
import ./flags { Flag, Problem }
import ./history { Gift, History, Step }
import ./linear { Linear, Unknown }
import ./owners { Owners }
import ./solve { Conflict, Solution }

pub data Report { text: Text, has_flags: Bool }

// All that the report tells. `chains` has one for each of the owners' rows.
type Findings {
  deeds: read Deeds,
  history: History,
  solution: Solution,
  flags: List<Flag>,
  flagged_lines: Set<Int>,
  owners: Owners,
  chains: List<List<Link>>,
}

pub fn write(deeds: Deeds) -> Report {
  findings = examine(deeds)
  sections = [
    findings.flags_section(),
    findings.owners_section(),
    findings.unknowns_section(),
    findings.chains_section(),
  ]
  Report {
    text: sections.filter(section => not section.is_empty()).join("\n"),
    has_flags: not findings.flags.is_empty(),
  }
}

fn examine(deeds: Deeds) -> Findings {
  unsolved = history.trace(deeds)
  solution = solve.solve(unsolved.puzzle)
  traced = unsolved.filled_in(solution.equations)
  found = flags.find(traced, solution)
  flagged_lines = Set.of(found.map(flag => flag.entry_line))
  present = owners.list(traced.ledger, deeds.names)
  chains = present.rows.map(owner => chain.of_title(owner.person, traced.steps, flagged_lines))
  Findings {
    deeds,
    history: traced,
    solution,
    flags: found,
    flagged_lines,
    owners: present,
    chains,
  }
}

fn Findings.flags_section(self) -> Text {
  if @flags.is_empty() { return "" }
  var text = "FLAGGED\n"
  for flag in @flags {
    text.add("  line {flag.line}: {@problem_text(flag.problem)}\n")
  }

  text
}

fn Findings.problem_text(self, problem: Problem) -> Text {
  match problem {
    :too_large(giver, held, given) =>
      "{@deeds.names[giver]} transfers {@show(given)} of the whole but holds {@show(held)}, "
        + "which is {@show(given.minus(held))} too much."
    :doubtful(giver, held, given) =>
      "{@deeds.names[giver]} transfers {@show(given)} of the whole and holds {@show(held)}. "
        + "Whether that's too much depends on what's illegible."
    :empty_handed(giver, held) =>
      "{@deeds.names[giver]} holds {@show(held)}, and so has nothing to transfer."
    :overdivided(total) => "The parts total {total}, which is more than there is to divide."
    :underdivided(total) => "The parts total only {total}. The remainder stays with the giver."
    :no_rest => "The parts leave nothing for those who share the rest."
    :misstated(holder, stated, held) => "{@deeds.names[holder]} is said to hold {@show(stated)}, "
      + "but the transfers give {@show(held)}."
    :conflict(conflict) => "What's said on {line_list(conflict.lines)} can't all be true."
  }
}

fn Findings.owners_section(self) -> Text {
  var rows = List<List<Text>>()
  for at, owner in @owners.rows {
    over_common = "{@factor(owner.numerator)}/{@owners.denominator}"
    lowest = @show(owner.share)
    rows.push([
      @deeds.names[owner.person],
      over_common,
      if lowest == over_common { "" } else { "= {lowest}" },
      @cloud(@chains[at]),
    ])
  }

  rows.push(["Total", "{@show(@owners.total())}/{@owners.denominator}"])
  last = @deeds.entries.last() else panic("there's an opening")
  "OWNERS ON {last.date}\n{indented("  ", unicode.format_table(rows, [:left, :right]))}"
}

// Names the flagged entries in a chain of title.
fn Findings.cloud(self, links: [Link]) -> Text {
  var lines = links.map(link => @history.steps[link.step].line)
  lines.retain(line => @flagged_lines.has(line))
  lines.dedup()
  if lines.is_empty() { "" } else { "rests on flagged {line_list(lines)}" }
}

fn Findings.unknowns_section(self) -> Text {
  var rows = List<List<Text>>()
  for unknown, origin in @history.puzzle.origins {
    if @meaning(unknown) is some(meaning) {
      rows.push(["line {origin.line}", origin.name, meaning])
    }
  }

  if rows.is_empty() { return "" }
  "ILLEGIBLE FRACTIONS\n{indented("  ", unicode.format_table(rows, []))}"
}

// Returns none for a product that no longer appears in any share.
fn Findings.meaning(self, unknown: Unknown) -> Text? {
  equations = @solution.equations
  derived = equations.derive(Linear.unknown(unknown))
  is_free = derived.value == Linear.unknown(unknown)
  if @history.puzzle.origins[unknown].factors is some(factors) {
    if not is_free { return none }
    return "stands for {@factor(equations.resolve(factors.fraction))} × {@factor(equations.resolve(factors.base))}"
  }

  if is_free { return "is unknown" }
  lines = line_list(derived.lines.keys().sorted())
  if derived.value.known() is some(value) { return "is {value}, forced by {lines}" }
  "is unknown, but equals {@show(derived.value)} by {lines}"
}

fn Findings.chains_section(self) -> Text {
  var text = "CHAINS OF TITLE\n"
  for at, owner in @owners.rows {
    if at > 0 { text.add("\n") }
    text.add("  {@deeds.names[owner.person]} holds {@show(owner.share)}\n")
    rows = @chains[at].map(link => @link_row(link))
    text.add(indented("    ", unicode.format_table(rows, [])))
  }

  text
}

fn Findings.link_row(self, link: Link) -> List<Text> {
  step = @history.steps[link.step]
  gift = step.gifts[link.gift]
  receiver = @deeds.names[gift.receiver]
  var text = if step.transfer.verb is :grants {
    "{receiver} starts with {@show(gift.amount)}"
  } else {
    "{@deeds.names[step.transfer.giver]} {step.transfer.verb.name} {@show(gift.amount)} to {receiver}"
  }

  text.add(@working(step, gift))
  if not step.source.is_empty() { text.add("  [{step.source}]") }
  if @flagged_lines.has(step.line) { text.add("  FLAGGED") }
  ["{step.date}", "line {step.line}", text]
}

// Shows how a gift's amount comes about, as in ": Anna's 1/2 × 1/3 (Emil's children) × 1/4".
fn Findings.working(self, step: Step, gift: Gift) -> Text {
  portion = step.transfer.portion
  var factors = List<Text>()
  if portion.base is :share_of(owner) {
    factors.push("{@deeds.names[owner]}'s {@factor(step.held)}")
  }

  if step.fraction != Linear.one() { factors.push(@factor(step.fraction)) }
  for turn in gift.route {
    if turn.branch is some(label) {
      factors.push("{@factor(turn.fraction)} ({label})")
    } else if turn.fraction != Linear.one() {
      factors.push(@factor(turn.fraction))
    }
  }

  if factors.is_empty() or factors == [@factor(gift.amount)] {
    ""
  } else {
    ": {factors.join(" × ")}"
  }
}

fn Findings.show(self, value: Linear) -> Text {
  value.describe(unknown => @history.puzzle.origins[unknown].name)
}

// Shows a value that's to be multiplied or divided.
fn Findings.factor(self, value: Linear) -> Text {
  text = @show(value)
  if text.has(' ') { "({text})" } else { text }
}

fn line_list(lines: [Int]) -> Text {
  "{if lines.size == 1 { "line" } else { "lines" }} {lines.map(line => "{line}").join(", ")}"
}

fn indented(indent: Str, text: Str) -> Text {
  text.lines().map(line => "{indent}{line}\n").join("")
}
