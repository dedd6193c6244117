// Words the results for the notary.
import unicode
import ./chain { Link }
import ./deeds
import ./findings { Findings, Title }
import ./flags { Problem }
import ./glossary { Term }
import ./history { Gift, Step }
import ./ledger { Person }
import ./linear { Linear, Unknown }
import ./owners { Owner }
import ./region { Range }
import ./rulings
import ./solve { Conflict }

pub fn write(found: Findings) -> Text {
  var sections: List<Text> = [
    flags_section(found),
    rulings_section(found),
    owners_section(found),
    chains_section(found),
  ]
  unknowns = unknowns_section(found, sections)
  sections.insert(sections.size - 1, unknowns)
  sections.filter(section => not section.is_empty()).join("\n")
}

fn flags_section(found: Findings) -> Text {
  if found.flags.is_empty() { return "" }
  var text = "FLAGGED\n"
  for flag in found.flags {
    text.add("  line {flag.line}: {problem_text(found, flag.problem)}\n")
  }

  text
}

fn problem_text(found: Findings, problem: Problem) -> Text {
  match problem {
    :too_large(giver, held, given) => {
      excess = show(found, given.minus(held))
      "{transfers(found, giver, given)} but holds {show(found, held)}, which is {excess} too much."
    }
    :doubtful(giver, held, given) =>
      "{transfers(found, giver, given)} and holds {show(found, held)}. "
        + "Whether that's too much depends on what's illegible."
    :empty_handed(giver, held) =>
      "{found.deeds.names[giver]} holds {show(found, held)}, and so has nothing to transfer."
    :overdivided(total) =>
      "The parts total {show(found, total)}, which is more than there is to divide."
    :underdivided(total) => "The parts total only {total}. The remainder stays with the giver."
    :no_rest => "The parts leave nothing for those who share the rest."
    :misstated(holder, stated, held) =>
      "{found.deeds.names[holder]} is said to hold {show(found, stated)}, "
        + "but the transfers give {show(found, held)}."
    :stranger(person) => "No deed names {found.deeds.names[person]}, so this statement isn't used."
    :unchecked => "This couldn't be checked in full, "
      + "since it depends on an illegible fraction of an unknown share."
    :conflict(conflict) => conflict_text(found, conflict)
    :enlarged(line) => "The ruling on line {line} gives more than this deed names."
    :gives_nothing(name) => "{name} can only be 0, so this gives nothing."
  }
}

fn transfers(found: Findings, giver: Person, given: Linear) -> Text {
  "{found.deeds.names[giver]} transfers {show(found, given)} of the whole"
}

fn conflict_text(found: Findings, conflict: Conflict) -> Text {
  var text = if conflict.lines.size == 1 {
    "This fits no values of the illegible fractions."
  } else {
    "This contradicts {line_list(conflict.lines[..conflict.lines.size - 1])}."
  }

  for (unknown, value) in conflict.impossible {
    text.add(" {name_of(found, unknown)} would have to be {value}.")
  }

  text + " Nothing is filled in from {line_list(conflict.set_aside)}."
}

// A ruling that bears on a transfer counts from its own date. One that bears on a statement counts
// whatever the day, as the statement does.
fn rulings_section(found: Findings) -> Text {
  if found.in_force.is_empty() { return "" }
  cited_lines = Map.of(found.deeds.entries, entry => (entry.source, entry.line))
  var amounts = Map<Int, Text>()  // By the line of each cut that's in force.
  for step in found.history.steps {
    cut_by = step.cut_by else continue
    amounts[cut_by.line] = " from {show(found, cut_by.written)} to {show(found, step.named)}"
  }

  on_transfers = rulings.transfer_citations(found.deeds.entries)
  var rows = List<List<Text>>()
  for at, entry in found.deeds.entries {
    :ruling(ruling) = entry.act else continue
    is_on_transfer = on_transfers.has(ruling.citation)
    if is_on_transfer and at >= found.count { continue }
    in_force = if is_on_transfer { found.in_force_on_day } else { found.in_force }
    verb = if ruling.cut is none { "voids" } else { "cuts" }
    var text = "{verb} line {cited_lines[ruling.citation]}"
    if amounts.get(ruling.line) is some(from_to) { text.add(from_to) }
    if not entry.source.is_empty() { text.add("  [{entry.source}]") }
    if in_force.get(ruling.citation) != ruling { text.add("  NOT IN FORCE") }
    rows.push(["{entry.date}", "line {entry.line}", text])
  }

  if rows.is_empty() { return "" }
  "RULINGS\n{indented("  ", unicode.format_table(rows, []))}"
}

fn owners_section(found: Findings) -> Text {
  var rows = List<List<Text>>()
  for at, owner in found.owners.rows { rows.push(owner_row(found, owner, found.titles[at])) }
  rows.push(["Total", "{show(found, found.owners.total())}/{found.owners.denominator}"])
  last = found.deeds.entries.last() else panic("there's an opening")
  day = found.day else last.date
  "OWNERS ON {day}\n{indented("  ", unicode.format_table(rows, [:left, :right]))}"
}

// An unresolved share is spelled out in the last column, since a long one would stretch the table.
fn owner_row(found: Findings, owner: Owner, title: Title) -> List<Text> {
  denominator = found.owners.denominator
  over_common = "{factor(found, owner.numerator)}/{denominator}"
  lowest = show(found, owner.share)
  is_known = owner.share.known() is not none
  var remarks = List<Text>()
  if not is_known {
    remarks.push("= {over_common}, {range_text(title.range)}")
  } else if lowest != over_common {
    remarks.push("= {lowest}")
  }

  if cloud(found, title.chain) is some(remark) { remarks.push(remark) }
  column = if is_known { over_common } else { "?/{denominator}" }
  [found.deeds.names[owner.person], column, remarks.join("  ")]
}

// Names the flagged entries in a chain of title.
fn cloud(found: Findings, links: [Link]) -> Text? {
  var lines = links.map(link => found.history.steps[link.step].line)
  lines.retain(line => found.flagged_lines.has(line))
  lines.dedup()
  if lines.is_empty() { none } else { "rests on flagged {line_list(lines)}" }
}

fn unknowns_section(found: Findings, other_sections: [Text]) -> Text {
  puzzle = found.history.puzzle
  glossary = puzzle.glossary
  var rows = List<List<Text>>()
  for term in glossary.of_day {
    text = explanation(found, term) else continue
    rows.push(["line {glossary.line(term)}", glossary.name(term), text])
  }

  var used = Set<Text>()
  for section in other_sections { add_fraction_names(edit used, section) }
  for row in rows { add_fraction_names(edit used, row[2]) }

  // A later fraction, or a product that the day's shares don't have, is only explained if the
  // report uses it. The row for one can only use earlier ones.
  present_count = rows.size
  for unknown in reverse 0..puzzle.origins.size {
    term = puzzle.term(unknown)
    if glossary.is_of_day(term) { continue }
    name = glossary.name(term)
    text = explanation(found, term) else continue
    is_used = if term is :fraction(_) {
      used.has(name)
    } else {
      rows.any(row => row[2].contains(name))
        or other_sections.any(section => section.contains(name))
    }

    if is_used {
      rows.insert(present_count, ["line {glossary.line(term)}", name, text])
      add_fraction_names(edit used, text)
    }
  }

  if rows.is_empty() { return "" }
  "ILLEGIBLE FRACTIONS\n{indented("  ", unicode.format_table(rows, []))}"
}

// Adds the illegible fractions that some of the report prints. Only a citation can have a question
// mark that isn't one's, and no fraction follows a citation on its line.
fn add_fraction_names(edit names: Set<Text>, text: Str) {
  for line in text.lines() {
    for rest in line.cut('[').0.split('?').list()[1..] {
      names.add("?{unicode.split_prefix_where(rest, deeds.is_label_char).0}")
    }
  }
}

// Returns none for a product that no longer appears in any share.
fn explanation(found: Findings, term: Term) -> Text? {
  unknown = match term {
    :product(product) => product
    // A fraction has no unknown if only unused statements have it.
    :fraction(name) =>
      found.history.puzzle.by_name.get(name) else return "is unknown, between 0 and 1"
  }

  outcome = found.unknowns[unknown]
  derived = outcome.derived
  is_free = derived.value == Linear.unknown(unknown)
  if found.history.puzzle.origins[unknown] is :product(factors) {
    if not is_free { return none }
    fraction = factor(found, found.equations.resolve(factors.fraction))
    return "stands for {fraction} × {factor(found, found.equations.resolve(factors.base))}"
  }

  if is_free { return "is unknown, {range_text(outcome.range)}" }
  lines = line_list(derived.lines.keys().sorted())
  if derived.value.known() is some(value) { return "is {value}, forced by {lines}" }
  "is unknown, {range_text(outcome.range)}, and equals {show(found, derived.value)} by {lines}"
}

fn chains_section(found: Findings) -> Text {
  var text = "CHAINS OF TITLE\n"
  for at, owner in found.owners.rows {
    if at > 0 { text.add("\n") }
    text.add("  {found.deeds.names[owner.person]} holds {show(found, owner.share)}\n")
    rows = found.titles[at].chain.map(link => link_row(found, link))
    text.add(indented("    ", unicode.format_table(rows, [])))
  }

  text
}

fn link_row(found: Findings, link: Link) -> List<Text> {
  step = found.history.steps[link.step]
  gift = step.gifts[link.gift]
  receiver = found.deeds.names[gift.receiver]
  amount = show(found, gift.amount)
  var text = if step.transfer.verb is :grants {
    "{receiver} starts with {amount}"
  } else {
    "{found.deeds.names[step.transfer.giver]} {step.transfer.verb.name} {amount} to {receiver}"
  }

  text.add(working(found, step, gift))
  if not step.source.is_empty() { text.add("  [{step.source}]") }
  if step.cut_by is some(cut_by) { text.add("  CUT by line {cut_by.line}") }
  if found.flagged_lines.has(step.line) { text.add("  FLAGGED") }
  ["{step.date}", "line {step.line}", text]
}

// Shows how a gift's amount comes about, as in ": Anna's 1/2 × 1/3 (Emil's children) × 1/4".
fn working(found: Findings, step: Step, gift: Gift) -> Text {
  portion = step.transfer.portion
  var factors = List<Text>()
  if portion.base is :share_of(owner) {
    factors.push("{found.deeds.names[owner]}'s {factor(found, step.held)}")
  }

  if step.fraction != Linear.one() { factors.push(factor(found, step.fraction)) }
  for turn in gift.route {
    if turn.branch is some(label) {
      factors.push("{factor(found, turn.fraction)} ({label})")
    } else if turn.fraction != Linear.one() {
      factors.push(factor(found, turn.fraction))
    }
  }

  if factors.is_empty() or factors == [factor(found, gift.amount)] {
    ""
  } else {
    ": {factors.join(" × ")}"
  }
}

fn name_of(found: Findings, unknown: Unknown) -> Text {
  found.history.puzzle.glossary.name(found.history.puzzle.term(unknown))
}

fn show(found: Findings, value: Linear) -> Text {
  value.describe(unknown => name_of(found, unknown))
}

// Shows a value that's to be multiplied or divided.
fn factor(found: Findings, value: Linear) -> Text {
  text = show(found, value)
  if text.has(' ') { "({text})" } else { text }
}

fn range_text(range: Range) -> Text { "between {range.low} and {range.high}" }

fn line_list(lines: [Int]) -> Text {
  "{if lines.size == 1 { "line" } else { "lines" }} {lines.map(line => "{line}").join(", ")}"
}

fn indented(indent: Str, text: Str) -> Text {
  text.lines().map(line => "{indent}{line}\n").join("")
}
