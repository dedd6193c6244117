// Words the results for the notary.
import unicode
import ./chain { Link }
import ./findings { Findings, Title }
import ./flags { Problem }
import ./glossary { Term }
import ./history { Step }
import ./ledger { Person }
import ./linear { Linear, Unknown }
import ./lists { Gift }
import ./owners { Owner }
import ./region { Range }
import ./rulings
import ./solve { Conflict }

pub fn write(found: Findings) -> Text {
  var writer = Writer(found)
  flagged = writer.flags_section()
  ruled = writer.rulings_section()
  owned = writer.owners_section()
  chains = writer.chains_section()

  // This is written last, since it explains what the others use.
  unknowns = writer.unknowns_section()
  var sections: List<Text> = [flagged, ruled, owned, unknowns, chains]
  sections.retain(section => not section.is_empty())
  sections.join("\n")
}

// Keeps track of which unknowns the report uses. So each goes in by `name` or `show`, and the
// notary's own words by `quote`.
type Writer {
  found: read Findings,
  names: List<Text>,     // Indexed by Unknown.
  is_named: List<Bool>,  // Indexed by Unknown.
  quotes_with_amounts: Set<Text> = Set(),
}

fn Writer.new(found: Findings) -> Writer {
  puzzle = found.history.puzzle
  names = List.filled_by(puzzle.origins.size, unknown => puzzle.glossary.name(puzzle.term(unknown)))
  Writer { found, is_named: List.filled(names.size, false), names }
}

fn Writer.name(edit self, unknown: Unknown) -> Text {
  @is_named[unknown] = true
  @names[unknown]
}

fn Writer.show(edit self, value: Linear) -> Text { value.describe(unknown => @name(unknown)) }

// Shows a value that's to be multiplied or divided.
fn Writer.factor(edit self, value: Linear) -> Text {
  text = @show(value)
  if text.has(' ') { "({text})" } else { text }
}

fn Writer.quote(edit self, words: Str) -> Str {
  from words

  if words.has('(') and words.contains("amount(") { @quotes_with_amounts.add(words) }
  words
}

fn Writer.person(edit self, person: Person) -> Str {
  from self

  @quote(@found.deeds.names[person])
}

// A citation or a name that spells an amount uses it too, but one that spells a fraction doesn't.
fn Writer.has_used(self, unknown: Unknown) -> Bool {
  @is_named[unknown]
    or (@found.history.puzzle.origins[unknown] is :product(_)
      and @quotes_with_amounts.any(words => words.contains(@names[unknown])))
}

fn Writer.flags_section(edit self) -> Text {
  if @found.flags.is_empty() { return "" }
  var text = "FLAGGED\n"
  for flag in @found.flags {
    text.add("  line {flag.line}: {@problem_text(flag.problem)}\n")
  }

  text
}

fn Writer.problem_text(edit self, problem: Problem) -> Text {
  match problem {
    :too_large(giver, held, given) => {
      excess = @show(given.minus(held))
      "{@transfers(giver, given)} but holds {@show(held)}, which is {excess} too much."
    }
    :doubtful(giver, held, given) => "{@transfers(giver, given)} and holds {@show(held)}. "
      + "Whether that's too much depends on what's illegible."
    :empty_handed(giver, held) =>
      "{@person(giver)} holds {@show(held)}, and so has nothing to transfer."
    :overdivided(total) => "The parts total {@show(total)}, which is more than there is to divide."
    :underdivided(total) => "The parts total only {total}. The remainder stays with the giver."
    :no_rest => "The parts leave nothing for those who share the rest."
    :misstated(holder, stated, held) => "{@person(holder)} is said to hold {@show(stated)}, "
      + "but the transfers give {@show(held)}."
    :stranger(person) => "No deed names {@person(person)}, so this statement isn't used."
    :unchecked => "This couldn't be checked in full, "
      + "since it depends on an illegible fraction of an unknown share."
    :conflict(conflict) => @conflict_text(conflict)
    :enlarged(line) => "The ruling on line {line} gives more than this deed names."
    :gives_nothing(name) => "{name} can only be 0, so this gives nothing."
  }
}

fn Writer.transfers(edit self, giver: Person, given: Linear) -> Text {
  "{@person(giver)} transfers {@show(given)} of the whole"
}

fn Writer.conflict_text(edit self, conflict: Conflict) -> Text {
  var text = if conflict.lines.size == 1 {
    "This fits no values of the illegible fractions."
  } else {
    "This contradicts {line_list(conflict.lines[..conflict.lines.size - 1])}."
  }

  for (unknown, value) in conflict.impossible {
    text.add(" {@name(unknown)} would have to be {value}.")
  }

  text + " Nothing is filled in from {line_list(conflict.set_aside)}."
}

// A ruling that bears on a transfer counts from its own date. One that bears on a statement counts
// whatever the day, as the statement does.
fn Writer.rulings_section(edit self) -> Text {
  if @found.in_force.is_empty() { return "" }
  cited_lines = Map.of(@found.deeds.entries, entry => (entry.source, entry.line))
  var amounts = Map<Int, Text>()  // By the line of each cut that's in force.
  for step in @found.history.steps {
    cut_by = step.cut_by else continue
    amounts[cut_by.line] = " from {@show(cut_by.written)} to {@show(step.named)}"
  }

  on_transfers = rulings.transfer_citations(@found.deeds.entries)
  var rows = List<List<Text>>()
  for at, entry in @found.deeds.entries {
    :ruling(ruling) = entry.act else continue
    is_on_transfer = on_transfers.has(ruling.citation)
    if is_on_transfer and at >= @found.count { continue }
    in_force = if is_on_transfer { @found.in_force_on_day } else { @found.in_force }
    verb = if ruling.cut is none { "voids" } else { "cuts" }
    var text = "{verb} line {cited_lines[ruling.citation]}"
    if amounts.get(ruling.line) is some(from_to) { text.add(from_to) }
    if not entry.source.is_empty() { text.add("  [{@quote(entry.source)}]") }
    if in_force.get(ruling.citation) != ruling { text.add("  NOT IN FORCE") }
    rows.push(["{entry.date}", "line {entry.line}", text])
  }

  if rows.is_empty() { return "" }
  "RULINGS\n{indented("  ", unicode.format_table(rows, []))}"
}

fn Writer.owners_section(edit self) -> Text {
  var rows = List<List<Text>>()
  for at, owner in @found.owners.rows { rows.push(@owner_row(owner, @found.titles[at])) }
  rows.push(["Total", "{@show(@found.owners.total())}/{@found.owners.denominator}"])
  last = @found.deeds.entries.last() else panic("there's an opening")
  day = @found.day else last.date
  "OWNERS ON {day}\n{indented("  ", unicode.format_table(rows, [:left, :right]))}"
}

// An unresolved share is spelled out in the last column, since a long one would stretch the table.
fn Writer.owner_row(edit self, owner: Owner, title: Title) -> List<Text> {
  denominator = @found.owners.denominator
  over_common = "{@factor(owner.numerator)}/{denominator}"
  lowest = @show(owner.share)
  is_known = owner.share.known() is not none
  var remarks = List<Text>()
  if not is_known {
    remarks.push("= {over_common}, {range_text(title.range)}")
  } else if lowest != over_common {
    remarks.push("= {lowest}")
  }

  if @cloud(title.chain) is some(remark) { remarks.push(remark) }
  column = if is_known { over_common } else { "?/{denominator}" }
  [@person(owner.person), column, remarks.join("  ")]
}

// Names the flagged entries in a chain of title.
fn Writer.cloud(self, links: [Link]) -> Text? {
  var lines = links.map(link => @found.history.steps[link.step].line)
  lines.retain(line => @found.flagged_lines.has(line))
  lines.dedup()
  if lines.is_empty() { none } else { "rests on flagged {line_list(lines)}" }
}

// Lists all of the day's own fractions and products, and then the others that the report uses.
fn Writer.unknowns_section(edit self) -> Text {
  puzzle = @found.history.puzzle
  own = puzzle.glossary.of_day.filter_map(term => @unknown_row(term))

  // An unknown's row can only use earlier ones, so going backward finds all that are used.
  var others = List<List<Text>>()
  for unknown in reverse 0..puzzle.origins.size {
    term = puzzle.term(unknown)
    if puzzle.glossary.is_of_day(term) or not @has_used(unknown) { continue }
    if @unknown_row(term) is some(row) { others.push(row) }
  }

  rows = own + others.reversed()
  if rows.is_empty() { return "" }
  "ILLEGIBLE FRACTIONS\n{indented("  ", unicode.format_table(rows, []))}"
}

fn Writer.unknown_row(edit self, term: Term) -> List<Text>? {
  glossary = @found.history.puzzle.glossary
  text = try @explanation(term)
  ["line {glossary.line(term)}", glossary.name(term), text]
}

// Returns none for a product that no longer appears in any share.
fn Writer.explanation(edit self, term: Term) -> Text? {
  unknown = match term {
    :product(product) => product
    // A fraction has no unknown if only unused statements have it.
    :fraction(name) =>
      @found.history.puzzle.by_name.get(name) else return "is unknown, between 0 and 1"
  }

  outcome = @found.unknowns[unknown]
  derived = outcome.derived
  is_free = derived.value == Linear.unknown(unknown)
  if @found.history.puzzle.origins[unknown] is :product(factors) {
    if not is_free { return none }
    fraction = @factor(@found.equations.resolve(factors.fraction))
    return "stands for {fraction} × {@factor(@found.equations.resolve(factors.base))}"
  }

  if is_free { return "is unknown, {range_text(outcome.range)}" }
  lines = line_list(derived.lines.keys().sorted())
  if derived.value.known() is some(value) { return "is {value}, forced by {lines}" }
  "is unknown, {range_text(outcome.range)}, and equals {@show(derived.value)} by {lines}"
}

fn Writer.chains_section(edit self) -> Text {
  var text = "CHAINS OF TITLE\n"
  for at, owner in @found.owners.rows {
    if at > 0 { text.add("\n") }
    text.add("  {@person(owner.person)} holds {@show(owner.share)}\n")
    rows = @found.titles[at].chain.map(link => @link_row(link))
    text.add(indented("    ", unicode.format_table(rows, [])))
  }

  text
}

fn Writer.link_row(edit self, link: Link) -> List<Text> {
  step = @found.history.steps[link.step]
  gift = step.gifts[link.gift]
  receiver = @person(gift.receiver)
  amount = @show(gift.amount)
  var text = if step.transfer.verb is :grants {
    "{receiver} starts with {amount}"
  } else {
    "{@person(step.transfer.giver)} {step.transfer.verb.name} {amount} to {receiver}"
  }

  text.add(@working(step, gift))
  if not step.source.is_empty() { text.add("  [{@quote(step.source)}]") }
  if step.cut_by is some(cut_by) { text.add("  CUT by line {cut_by.line}") }
  if @found.flagged_lines.has(step.line) { text.add("  FLAGGED") }
  ["{step.date}", "line {step.line}", text]
}

// Shows how a gift's amount comes about, as in ": Anna's 1/2 × 1/3 (Emil's children) × 1/4".
fn Writer.working(edit self, step: Step, gift: Gift) -> Text {
  portion = step.transfer.portion
  var factors = List<Text>()
  if portion.base is :share_of(owner) { factors.push("{@person(owner)}'s {@factor(step.held)}") }

  one = Linear.one()
  if step.fraction != one { factors.push(@factor(step.fraction)) }
  for turn in gift.route {
    if turn.branch is some(label) {
      factors.push("{@factor(turn.fraction)} {@quote("({label})")}")
    } else if turn.fraction != one {
      factors.push(@factor(turn.fraction))
    }
  }

  if factors.is_empty() or factors == [@factor(gift.amount)] {
    ""
  } else {
    ": {factors.join(" × ")}"
  }
}

fn range_text(range: Range) -> Text { "between {range.low} and {range.high}" }

fn line_list(lines: [Int]) -> Text {
  "{if lines.size == 1 { "line" } else { "lines" }} {lines.map(line => "{line}").join(", ")}"
}

fn indented(indent: Str, text: Str) -> Text {
  text.lines().map(line => "{indent}{line}\n").join("")
}
