import ./findings { Findings }
import ./helpers { halves, rows_under, section }
import ./parse
import ./stories { Length, labels }

test "a void statement is never flagged" {
  statement = each("Bert holds 1/3 of the whole", "Karl holds nothing")
  text = "{halves}1910-01-01 {statement} [Roll]\n1920-01-01 ruling voids [Roll]"
  expect section("FLAGGED", text) == []
  expect section("RULINGS", text) == ["1920-01-01 line 4 voids line 3"]
}

test "a statement counts again once its voiding is voided" {
  text = halves + """
    1910-01-01 Bert holds 1/3 of the whole  [Roll]
    1930-01-01 ruling voids [Order]  [Appeal]
    1920-01-01 ruling voids [Roll]  [Order]
    """
  expect section("FLAGGED", text)
    == ["line 3: Bert is said to hold 1/3, but the transfers give 1/2."]
  expect section("RULINGS", text) == [
    "1920-01-01 line 5 voids line 3 [Order] NOT IN FORCE",
    "1930-01-01 line 4 voids line 5 [Appeal]",
  ]
}

// Each ruling is on the statement or on an earlier ruling, and is cited by its own position.
test "a ruling is in force unless a later one in force voids it or rules on the same entry" (
  choices: List<u8>,
) {
  var text = "{halves}1910-01-01 Bert holds nothing [2]", targets = Map<Int, Int>()
  for choice in choices {
    at = 3 + targets.size
    targets[at] = 2 + Int(choice) % (at - 2)
    text.add("\n1920-01-01 ruling voids [{targets[at]}] [{at}]")
  }

  entries = parse.parse(text).entries
  standing = in_force(entries, entries.size).values().map(ruling => ruling.line - 1)
  for at, target in targets {
    is_overruled =
      standing.any(later => later > at and (targets[later] == at or targets[later] == target))
    expect standing.has(at) != is_overruled
  }
}

test "a void transfer's people are still named, and its lists still add up" {
  text = halves + """
    1910-01-01 Anna sells ?x of the whole to  [Deed 2]
      1/4 to Carl
      ?y to the Kellers:
        1/3 to Hans
        1/3 to Ida
    1920-01-01 ruling voids [Deed 2]
    1930-01-01 Ida holds nothing
    """
  expect section("FLAGGED", text) == []
  expect section("OWNERS", text) == ["Anna 1/2", "Bert 1/2", "Total 2/2"]
  expect section("ILLEGIBLE", text)
    == ["line 3 ?x is unknown, between 0 and 1", "line 5 ?y is 3/4, forced by line 3"]
}

test "a conflict with a void transfer's list is still flagged, and names each line once" {
  text = halves + """
    1905-01-01 Bert holds ?x of the whole
    1910-01-01 Anna leaves her share to  [Will]
      1/4 to Carl
      ?x to Dora
    1915-01-01 Bert holds 1/2 of the whole
    1920-01-01 ruling voids [Will]
    """
  expect section("FLAGGED", text)
    == ["line 4: This contradicts line 3. Nothing is filled in from lines 3, 4."]
}

test "a statement that was wrong on its date isn't put right by a later ruling" {
  text = "{halves}1910-01-01 Bert holds nothing\n1910-01-01 ruling voids [Deed 1]"
  expect section("FLAGGED", text) == ["line 3: Bert is said to hold 0, but the transfers give 1/2."]
}

test "a statement still forces the fraction of a deed that's voided later" {
  text = halves + """
    1910-01-01 Bert sells ?x of his share to Carl  [Deed 2]
    1920-01-01 Carl holds 1/8 of the whole
    1930-01-01 ruling voids [Deed 2]
    1940-01-01 Anna sells ?x of her share to Dora
    """
  expect section("ILLEGIBLE", text) == ["line 3 ?x is 1/4, forced by line 4"]
  expect section("OWNERS", text) == ["Anna 3/8", "Bert 4/8 = 1/2", "Dora 1/8", "Total 8/8"]
}

test "a cut's amounts are on the shares as now ruled, with the forced fractions filled in" {
  text = halves + """
    1910-01-01 Anna sells ?x of her share to Carl  [Deed 2]
    1915-01-01 Carl holds 1/4 of the whole
    1920-01-01 ruling cuts [Deed 2] to 1/3 of her share
    1930-01-01 ruling cuts [Deed 1] to 1/4 of the whole
    """
  expect section("FLAGGED", text) == []
  expect section("RULINGS", text) == [
    "1920-01-01 line 5 cuts line 3 from 3/8 to 1/4",
    "1930-01-01 line 6 cuts line 2 from 1/2 to 1/4",
  ]
}

test "a cut transfer that's still too large is flagged by its new portion" {
  text = halves + """
    1910-01-01 Anna sells the whole to Carl  [Deed 2]
    1920-01-01 ruling cuts [Deed 2] to 2/3 of the whole
    """
  expect section("FLAGGED", text)
    == ["line 3: Anna transfers 2/3 of the whole but holds 1/2, which is 1/6 too much."]
  expect section("CHAINS", text).last()
    == "1910-01-01 line 3 Anna sells 2/3 to Carl [Deed 2] CUT by line 4 FLAGGED"
}

test "the flag on a cut that gives more comes after the others on its line" {
  text = halves + """
    1905-01-01 Bert holds ?x of the whole
    1910-01-01 Anna sells 1/4 of the whole to  [Deed 2]
      ?x to Carl
    1920-01-01 ruling cuts [Deed 2] to 3/4 of the whole
    """
  flags = section("FLAGGED", text)
  expect flags.size == 3 and flags.all(flag => flag.starts_with("line 4: "))
  expect flags[2] == "line 4: The ruling on line 6 gives more than this deed names."
}

test "a cut is flagged only if it gives more whatever the unknowns are" {
  for (written, cut, is_flagged) in [
    ("1/4 of the whole", "1/2 of her share", false),
    ("?y of her share", "her share", false),
    ("?y of the whole", "1/2 of the whole", false),
    ("1/2 of her share", "1/4 of the whole", false),
    ("1/3 of her share", "1/4 of the whole", true),
    ("1/4 of her share", "1/2 of her share", true),
    ("1/8 of the whole", "3/4 of her share", true),
  ] {
    // Anna keeps from 1/4 to 1/2.
    text = halves + """
      1905-01-01 Anna sells 1/2 of her share to
        ?x to Dora
        Anna
      1910-01-01 Anna sells {written} to Carl  [Deed 2]
      1920-01-01 ruling cuts [Deed 2] to {cut}
      """
    expect section("FLAGGED", text).any(flag => flag.contains("gives more")) == is_flagged
  }
}

// Lines 1 to 4. What line 4 moves is a product, which has another base if Deed 1 is void.
const products = halves + """
  1910-01-01 Anna sells ?x of her share to Carl
  1920-01-01 Carl sells ?y of his share to Dora  [Deed 3]

  """

test "an earlier statement solves a product by the share that it was of then" {
  text = products + """
    1925-01-01 Dora holds 1/8 of the whole
    1926-01-01 Anna holds 1/2 of Bert's share
    1930-01-01 ruling voids [Deed 1]
    """
  expect section("FLAGGED", text) == []
  expect section("ILLEGIBLE", text)
    == ["line 3 ?x is 1/2, forced by line 6", "line 4 ?y is 1/2, forced by lines 5, 6"]
  expect section("OWNERS", text) == ["Anna 2/4 = 1/2", "Carl 1/4", "Dora 1/4", "Total 4/4"]
}

test "a line's amounts before and after a ruling have different names" {
  text = products + """
    1925-01-01 Bert holds 1/2 of the whole
    1926-01-01 Anna sells ?z of the whole to Dora
    1927-01-01 Dora holds 1/4 of the whole
    1930-01-01 ruling voids [Deed 1]
    """
  expect section("ILLEGIBLE", text)[2..] == [
    "line 4 amount(4) stands for ?y × ?x",
    "line 6 ?z is unknown, between 0 and 1/4, and equals 1/4 - amount(4 before line 8) by line 7",
    "line 4 amount(4 before line 8) stands for ?y × (1/2 × ?x)",
  ]
}

test "an amount that no ruling changes keeps its name" {
  text = products + """
    1925-01-01 Bert sells 1/4 of the whole to Emil  [Deed 4]
    1926-01-01 Bert holds 1/4 of the whole
    """
  expect section("ILLEGIBLE", "{text}\n1930-01-01 ruling voids [Deed 4]")
    == section("ILLEGIBLE", text)
}

test "an amount that a ruling has done away with isn't listed" {
  text = "{products}1925-01-01 Bert holds 1/2 of the whole\n1930-01-01 ruling voids [Deed 3]"
  expect section("ILLEGIBLE", text)
    == ["line 3 ?x is unknown, between 0 and 1", "line 4 ?y is unknown, between 0 and 1"]
}

test "the amount that a cut deed names is listed, if it's a product" {
  text = "{products}1930-01-01 ruling cuts [Deed 3] to 1/2 of his share"
  expect section("RULINGS", text) == ["1930-01-01 line 5 cuts line 4 from amount(4) to 1/4 × ?x"]
  expect section("ILLEGIBLE", text).last() == "line 4 amount(4) stands for ?y × (1/2 × ?x)"
}

test "the printed rulings are the plain model's" (seed: u64, length: Length) {
  story = stories.story(
    seed,
    length,
    label_count: each(0..=1),
    has_rulings: true,
    has_day: each(false, true),
  )
  found = story.examined()
  played = story.play(stories.filled_in(found) else return)
  var expected = List<Text>()
  for at, paper in story.papers {
    :ruling(order) = paper.act else continue
    papers = if story.bears_on_transfer(paper.line) { story.so_far().papers } else { story.papers }
    if at >= papers.size { continue }
    var row = "{story.lines[paper.line - 1][..10]} line {paper.line} "
    row.add("{if order.cut is none { "voids" } else { "cuts" }} line {order.on}")
    for deed in played.deeds {
      if deed.cut is some((line, written)) and line == paper.line {
        row.add(" from {written} to {deed.named}")
      }
    }

    row.add(story.citation(paper.line))
    if not stories.is_in_force(at, papers) { row.add(" NOT IN FORCE") }
    expected.push(row)
  }

  expect rows_under("RULINGS", found) == expected
}

// This keeps a change to the stories from leaving the other tests with nothing to check.
test "the stories have cuts, appeals and products of the shares before a ruling" {
  var cuts = 0, enlarged = 0, overruled = 0, past_products = 0
  for seed in 0..100 {
    story = stories.story(u64(seed), 6, label_count: 2, has_rulings: true)
    found = story.examined()
    cuts += found.history.steps.count(step => step.cut_by is not none)
    enlarged += found.flags.count(flag => flag.problem is :enlarged(_))
    overruled += rows_under("RULINGS", found).count(row => row.ends_with("NOT IN FORCE"))
    puzzle = found.history.puzzle
    for unknown in 0..puzzle.origins.size {
      if puzzle.glossary.name(puzzle.term(unknown)).contains("before") { past_products += 1 }
    }
  }

  expect [cuts, enlarged, overruled, past_products].all(count => count >= 5)
}

// Returns each illegible fraction's range, and the lines cited if it's forced.
fn fractions_said(found: Findings) -> List<Text> {
  rows = rows_under("ILLEGIBLE", found).filter(row => labels.has(row.words().list()[2]))
  rows.map(row => "{row.cut_text(", and equals").0}")
}

fn statement_flags(found: Findings) -> List<Text> {
  found.flags.filter_map(flag => match flag.problem {
    :misstated(_, _, _) => "{flag.line} misstated"
    :stranger(_) => "{flag.line} stranger"
    :unchecked => "{flag.line} unchecked"
    :conflict(conflict) => "{conflict.lines} set aside {conflict.set_aside}"
    else => none
  })
}

test "a ruling on a transfer changes nothing that the earlier statements say" (
  seed: u64,
  length: Length,
  choice: u8,
) {
  set_time_limit(120s)
  var story = stories.story(seed, length, label_count: each(1, 3), has_rulings: each(false, true))
  transfers = story.papers[1..].filter(paper => paper.act is :transfer(_))
  if transfers.is_empty() { return }
  line = transfers[Int(choice) % transfers.size].line
  if story.citation(line).is_empty() { story.lines[line - 1].add(" [{line}]") }
  before = story.examined()
  act = each("voids [{line}]", "cuts [{line}] to 1/3 of her share", "cuts [{line}] to the whole")
  story.lines.push("1950-01-01 ruling {act}")
  after = story.examined()
  expect fractions_said(after) == fractions_said(before)
  expect statement_flags(after) == statement_flags(before)
}

test "the day asked for changes nothing that the statements say" (seed: u64, length: Length) {
  set_time_limit(120s)
  story = stories.story(
    seed,
    length,
    label_count: each(1, 3),
    has_rulings: each(false, true),
    has_day: true,
  )
  on_day = story.examined()
  now = stories.Story { ..story, day: none }.examined()
  expect fractions_said(on_day).all(row => fractions_said(now).has(row))
  expect statement_flags(on_day) == statement_flags(now)
}

// Anna's share may be negative, so the bounds on her product depend on what comes before it.
test "a ruling doesn't even change how wide an earlier statement leaves a range" {
  text = halves + """
    1905-01-01 Anna sells ?x of the whole to Emil
    1910-01-01 Anna sells ?y of her share to Carl  [Deed 3]
    1920-01-01 Bert leaves his share to
      1/4 to Dora
      ?x to Fritz
      Hans
    1930-01-01 Carl holds 1/8 of the whole
    """
  expect section("ILLEGIBLE", "{text}\n1940-01-01 ruling voids [Deed 3]")
    == section("ILLEGIBLE", text)
}
