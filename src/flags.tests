import ./findings { Findings }
import ./helpers { rows_under }
import ./stories { Length, Played, Story, labels, names }

// The flags that NOTES.md asks for, when every fraction is known.
fn plain_flags(played: Played, values: [Fraction]) -> List<Text> {
  var flags = played.false_lines.map(line => "{line} misstated")
  for (line, person) in played.strangers { flags.push("{line} names {names[person]}") }
  for deed in played.deeds {
    who = "{deed.line} {names[deed.giver]} with {deed.held()}"
    if deed.size().is_positive() and deed.size().exceeds(deed.held()) {
      flags.push("{who} transfers {deed.size()}")
    } else if not deed.held().is_positive() {
      flags.push("{who} has nothing")
    }

    if deed.cut is some((line, written)) and deed.named.exceeds(written) {
      flags.push("{deed.line} enlarged by {line}")
    }

    for (line, label) in deed.blots {
      if values[label].is_zero() { flags.push("{line} {labels[label]} gives nothing") }
    }

    for split in deed.splits {
      if split.legible.exceeds(Fraction.one()) {
        flags.push("{split.line} over {split.total}")
      } else if split.total == Fraction.one() {
        if split.shares_rest { flags.push("{split.line} no rest") }
      } else if not split.shares_rest {
        flags.push("{split.line} under {split.total}")
      }
    }
  }

  flags.sorted()
}

fn shown(value: Linear) -> Text { value.describe(unknown => "?{unknown}") }

fn described(flag: Flag, people: [Text]) -> Text {
  problem = match flag.problem {
    :too_large(giver, held, given) => "{people[giver]} with {shown(held)} transfers {shown(given)}"
    :empty_handed(giver, held) => "{people[giver]} with {shown(held)} has nothing"
    :doubtful(_, _, _) => "doubtful"
    :overdivided(total) => "over {shown(total)}"
    :underdivided(total) => "under {total}"
    :no_rest => "no rest"
    :misstated(_, _, _) => "misstated"
    :stranger(person) => "names {people[person]}"
    :unchecked => "unchecked"
    :conflict(_) => "conflict"
    :enlarged(line) => "enlarged by {line}"
    :gives_nothing(name) => "{name} gives nothing"
  }

  "{flag.line} {problem}"
}

// What's filled in has to fit every statement that isn't flagged, even if some were lies.
test "once every fraction is known, the flags are just the plain model's" (
  seed: u64,
  length: Length,
) {
  story = stories.story(
    seed,
    length,
    label_count: each(0..=2),
    has_rulings: each(false, true),
    has_day: each(false, true),
  )
  found = story.examined()
  values = stories.filled_in(found) else return
  expect found.flags.map(flag => described(flag, found.deeds.names)).sorted()
    == plain_flags(story.play(values), values)
}

// Returns the flags that the report's own list of fractions calls for, whatever is still unknown.
fn expected_zeros(story: Story, found: Findings) -> List<Text> {
  fractions = rows_under("ILLEGIBLE", found)
  story.play(story.truth).deeds
    .flat_map(deed => deed.blots)
    .filter(((_, label)) => fractions.any(row => row.contains(" {labels[label]} is 0, ")))
    .sorted()
    .map(((line, label)) => "line {line}: {labels[label]} can only be 0, so this gives nothing.")
}

test "just the lines carried with a fraction filled in as 0 say so, after their other flags" (
  seed: u64,
  length: Length,
) {
  story = stories.story(
    seed,
    length,
    label_count: each(1, 3),
    has_rulings: each(false, true),
    has_day: each(false, true),
  )
  found = story.examined()
  rows = rows_under("FLAGGED", found)
  expect rows.filter(row => row.contains("can only be 0")) == expected_zeros(story, found)
  for at, row in rows {
    if not row.contains("can only be 0") { continue }
    line = found.flags[at].line
    expect found.flagged_lines.has(stories.dated_line(line))
    expect found.flags[at + 1..].all(later => later.line > line)
  }
}

test "a 0 is flagged in a cut deed's list, but not in its portion, or a void or later deed" {
  lines = """
    1900-01-01 the whole belongs to
      1 to Anna
      ?x to Bert
    1910-01-01 Anna sells ?x of her share to  [Deed]
      Carl
      ?x to the Roths:
        ?x to Dora
        Emil
    """
  (ruling, day, flagged) = each(
    ("", "1930-01-01", "3 4 6 7"),
    ("", "1905-01-01", "3"),
    ("1920-01-01 ruling voids [Deed]", "1930-01-01", "3"),
    ("1920-01-01 ruling voids [Deed]", "1915-01-01", "3 4 6 7"),
    ("1920-01-01 ruling cuts [Deed] to 0 of her share", "1930-01-01", "3 6 7"),
  )
  found = Story { lines: [lines, ruling], papers: [], truth: [], day }.examined()
  expect rows_under("FLAGGED", found)
    == flagged.words().map(line => "line {line}: ?x can only be 0, so this gives nothing.")
}

test "flags are in order of line, and each marks the entry that it's in" (
  seed: u64,
  length: Length,
) {
  found = stories.story(seed, length, label_count: 3).examined()
  lines = found.flags.map(flag => flag.line)
  expect lines.is_sorted()
  expect found.flagged_lines == Set.of(lines.map(line => stories.dated_line(line)))
}

test "every flag is printed, with a transfer's own amounts" (seed: u64, length: Length) {
  found = stories.story(seed, length, label_count: each(0, 3)).examined()
  rows = rows_under("FLAGGED", found)
  expect rows.size == found.flags.size
  for at, flag in found.flags {
    expect rows[at].starts_with("line {flag.line}: ")
    :too_large(giver, held, given) = flag.problem else continue
    if held.known() is some(holding) and given.known() is some(amount) {
      expect rows[at]
        == "line {flag.line}: {found.deeds.names[giver]} transfers {amount} of the whole "
          + "but holds {holding}, which is {amount.minus(holding)} too much."
    }
  }
}

// Returns what's said of each illegible fraction, without the line that first has it.
fn fractions_said(story: Story) -> List<Text> {
  rows_under("ILLEGIBLE", story.examined()).map(row => row.words().list()[2..].join(" ")).sorted()
}

// The statement comes at any date, so it may be the first to have a fraction that a deed has too.
test "a statement that names a stranger changes nothing but its own flag" (
  seed: u64,
  length: Length,
  choice: u16,
) {
  set_time_limit(120s)
  story = stories.story(seed, length, label_count: 3)
  who = 1 + Int(choice) % 5
  person = names[who]
  label = labels[Int(choice) / 5 % 3]
  year = 1901 + Int(choice) / 15 % 5
  line = (1 + Int(choice) / 75 % (length + 1)) * stories.lines_per_entry
  (statement, stranger) = each(
    ("Karl holds nothing", "Karl"),
    ("Karl holds {label} of the whole", "Karl"),
    ("Karl holds {label} of {person}'s share", "Karl"),
    ("Karl holds 1/2 of Ana's share", "Karl"),
    ("{person}'s children holds 1/2 of the whole", "{person}'s children"),
    ("{person} holds {label} of Ana's share", if story.is_stranger(who) { person } else { "Ana" }),
  )

  var added = copy story
  added.lines[line - 1] = "{year}-01-01 {statement}"
  (before, after) = (story.examined(), added.examined())
  flags = rows_under("FLAGGED", before)
    + ["line {line}: No deed names {stranger}, so this statement isn't used."]
  expect rows_under("FLAGGED", after).sorted() == flags.sorted()
  for heading in ["OWNERS", "CHAINS"] {
    expect rows_under(heading, after) == rows_under(heading, before)
  }

  var fractions = fractions_said(story)
  if statement.contains(label) and not story.lines.any(text => text.contains(label)) {
    fractions.push("{label} is unknown, between 0 and 1")
  }

  expect fractions_said(added) == fractions.sorted()
}
