// Tries every reading of a story's illegible fractions in quarters, and checks that what the
// program says holds for all the readings that fit the documents. A value that's filled in when a
// second one would fit fails here, as does a line that's blamed when it could be true.
import random
import ./findings { Findings }
import ./flags { Flag }
import ./helpers { evaluate, is_within, rows_under, unknowns_in }
import ./parse
import ./region { Range }
import ./replay
import ./stories { Deed, Length, Played, Story, labels, names, ratio }

fn readings(label_count: Int) -> List<List<Fraction>> {
  var all: List<List<Fraction>> = [[]]
  for _ in 0..label_count {
    all = all.flat_map(start => List.filled_by(5, count => copy start + [ratio(count, 4)]))
  }

  all
}

fn check_blame(found: Findings, played: Played) {
  for flag in found.flags {
    if flag.problem is :misstated(_, _, _) { expect played.false_lines.has(flag.line) }
    if flag.problem is :conflict(conflict) {
      expect conflict.lines.any(line => played.false_lines.has(line))
      expect conflict.lines.all(line => conflict.set_aside.has(line))
    }
  }
}

// The lines that the report gives for a value are enough to force it.
fn check_citations(found: Findings, played: Played, values: [Fraction]) {
  for unknown, outcome in found.unknowns {
    if not outcome.derived.lines.any(line => played.false_lines.has(line)) {
      expect evaluate(outcome.derived.value, values) == values[unknown]
    }
  }
}

fn is_excused(line: Int, flags: [Flag]) -> Bool {
  flags.any(flag => match flag.problem {
    :misstated(_, _, _) => flag.line == line
    :conflict(conflict) => conflict.set_aside.has(line)
    else => false
  })
}

fn check_shares(found: Findings, played: Played, values: [Fraction]) {
  for unknown, outcome in found.unknowns {
    expect evaluate(outcome.derived.value, values) == values[unknown]
    expect is_within(values[unknown], outcome.range)
  }

  var listed = List.filled(names.size, Fraction.zero())
  for at, owner in found.owners.rows {
    who = names.find(found.deeds.names[owner.person]) else panic("a name")
    listed[who] = evaluate(owner.share, values)
    expect is_within(listed[who], found.titles[at].range)
  }

  expect listed == played.shares
}

fn check_transfer(found: Findings, deed: Deed, values: [Fraction]) {
  var is_flagged = false
  for flag in found.flags.filter(each => each.line == deed.line) {
    (:too_large(giver, held, _) | :doubtful(giver, held, _) | :empty_handed(giver, held)) =
      flag.problem else continue
    is_flagged = true
    expect found.deeds.names[giver] == names[deed.giver] and evaluate(held, values) == deed.held()
    if flag.problem is :too_large(_, _, given) {
      expect [deed.named, deed.given()].has(evaluate(given, values))
      expect evaluate(given, values).exceeds(deed.held())
    }
  }

  if deed.size().exceeds(deed.held()) { expect is_flagged }
}

// The total that's printed for a list is that of all its parts.
fn check_totals(found: Findings, deed: Deed, values: [Fraction]) {
  for flag in found.flags.filter(each => each.entry_line == deed.line) {
    total = match flag.problem {
      :overdivided(total) => total
      :underdivided(total) => Linear.of(total)
      else => continue
    }

    expect deed.splits.any(
      split => split.line == flag.line and split.total == evaluate(total, values)
    )
  }
}

// A cut that's said to give more does so.
fn check_cut(found: Findings, deed: Deed) {
  for flag in found.flags.filter(each => each.line == deed.line) {
    :enlarged(ruling_line) = flag.problem else continue
    expect deed.cut is some((line, written)) and line == ruling_line and deed.named.exceeds(written)
  }
}

test "what's said is true of every reading that fits the documents" (seed: u64, length: Length) {
  set_time_limit(120s)
  label_count = each(1..=3)
  check_readings(stories.story(seed, length, label_count), label_count)
}

test "what's said is true of every reading, whatever is ruled" (seed: u64, length: Length) {
  set_time_limit(120s)
  label_count = each(1..=2)
  check_readings(stories.story(seed, length, label_count, has_rulings: true), label_count)
}

test "what's said of a day is true of every reading" (seed: u64, length: Length) {
  set_time_limit(120s)
  label_count = each(1..=2)
  story = stories.story(seed, length, label_count, has_rulings: each(false, true), has_day: true)
  check_readings(story, label_count)
}

fn check_readings(story: Story, label_count: Int) {
  found = story.examined()
  for reading in readings(label_count) {
    played = story.play(reading)
    values = unknowns_in(found, name => reading[labels.find(name) else panic("a label")])
    check_blame(found, played)
    check_citations(found, played, values)
    if played.false_lines.all(line => is_excused(line, found.flags)) {
      check_shares(found, played, values)
      for deed in played.deeds {
        check_transfer(found, deed, values)
        check_totals(found, deed, values)
        check_cut(found, deed)
      }
    }
  }
}

// This keeps a change to the stories from leaving the other tests with nothing to check.
test "the stories have fractions that are forced and open, and lines that conflict" {
  var forced = 0, open = 0, products = 0, conflicts = 0, misstated = 0
  for seed in 0..100 {
    found = stories.story(u64(seed), 6, label_count: 2).examined()
    forced += found.unknowns.count(outcome => outcome.derived.value.known() is not none)
    open += found.unknowns.count(outcome => outcome.derived.value.known() is none)
    products += found.history.puzzle.origins.count(origin => origin is :product(_))
    conflicts += found.flags.count(flag => flag.problem is :conflict(_))
    misstated += found.flags.count(flag => flag.problem is :misstated(_, _, _))
  }

  expect [forced, open, products, conflicts, misstated].all(count => count >= 5)
}

test "the report prints a value for just the fractions that are forced" (
  seed: u64,
  length: Length,
) {
  found = stories.story(seed, length, label_count: 3).examined()
  rows = rows_under("ILLEGIBLE FRACTIONS", found)
  for unknown, origin in found.history.puzzle.origins {
    :fraction(name) = origin else continue
    outcome = found.unknowns[unknown]
    said = if outcome.derived.value.known() is some(value) {
      "{value}, forced by line"
    } else {
      "unknown, between {outcome.range.low} and {outcome.range.high}"
    }

    line = found.history.puzzle.glossary.line(:fraction(name))
    expect rows.count(row => row.starts_with("line {line} {name} is {said}")) == 1
  }
}

// Otherwise a statement about one of them would say nothing about the other.
test "gifts that a deed words alike are carried as the same amount" (seed: u64, length: Length) {
  story = stories.story(seed, length, label_count: each(1..=3))
  deeds = parse.parse(story.lines.join("\n"))
  for step in replay.trace(deeds, deeds.entries.size).steps {
    for gift in step.gifts {
      for other in step.gifts {
        if gift.route.map(turn => turn.fraction) == other.route.map(turn => turn.fraction) {
          expect gift.amount == other.amount
        }
      }
    }
  }
}

// Returns a reading that's within all the bounds that were found. Each fraction in turn is put this
// far through the range that's left to it.
fn reading_at(position: Fraction, found: Findings) -> List<Fraction> {
  var solution = solve(found.history.puzzle)
  var reading = List.filled(labels.size, Fraction.zero())
  for unknown, origin in found.history.puzzle.origins {
    :fraction(name) = origin else continue
    label = labels.find(name) else continue
    fraction = solution.equations.resolve(Linear.unknown(unknown))
    range = solution.region.range(fraction)
    value = range.low.plus(range.high.minus(range.low).times(position))
    expect is_within(value, Range { low: Fraction.zero(), high: Fraction.one() })
    solution.region.restrict(fraction.minus(Linear.of(value)))
    solution.region.restrict(Linear.of(value).minus(fraction))
    reading[label] = value
  }

  reading
}

// The program only proposes the reading, and the plain model judges it. So if nothing is flagged,
// there are values that make every statement true.
test "some reading makes all the lines true that aren't flagged or set aside" (seed: u64) {
  set_time_limit(120s)
  story = stories.story(
    seed,
    length: each(4, 8),
    label_count: each(1..=3),
    has_rulings: each(false, true),
    has_day: each(false, true),
  )
  found = story.examined()
  for thirds in 0..=3 {
    for line in story.play(reading_at(ratio(thirds, 3), found)).false_lines {
      expect is_excused(line, found.flags)
        or found.flags.any(flag => flag.line == line and flag.problem is :unchecked)
    }
  }
}

// The slow way. From the last line back, it drops each one that the rest contradict without.
fn plain_culprits(puzzle: Puzzle, lines: [Int]) -> List<Int> {
  var kept = copy lines
  for line in reverse lines {
    others = kept.filter(other => other != line)
    if attempt(puzzle, others) is none { kept = others }
  }

  kept
}

test "a conflict blames the earliest lines that can't all be true, and none is spare" (
  seed: u64,
  length: Length,
) {
  set_time_limit(120s)
  var rng = random.new(seed)
  var story = stories.story(seed, length, label_count: 3, has_rulings: each(false, true))
  are_apart = each(false, true)
  for edit line in story.lines {
    for label in labels {
      if are_apart { line = line.replace(label, "?") }
    }
  }

  for name in names[1..] {
    story.lines.push("1910-01-01 {name} holds {rng.below(4)}/6 of the whole")
  }

  deeds = parse.parse(story.lines.join("\n"))
  puzzle = replay.trace(deeds, deeds.entries.size).puzzle
  var lines = puzzle.lines()
  for conflict in solve(puzzle).conflicts {
    expect attempt(puzzle, conflict.lines) is none
    for spare in conflict.lines {
      expect attempt(puzzle, conflict.lines.filter(line => line != spare)) is not none
    }

    expect conflict.lines == plain_culprits(puzzle, lines)
    lines.retain(line => not conflict.set_aside.has(line))
  }
}
