// Reports on a given day.
import ./helpers { halves, rows_under, section }
import ./report
import ./stories { Length, labels }

test "a day's own transfers count, and the heading has the day asked for" {
  for (day, rows) in [("1900-01-01", 2), ("1900-12-31", 2), ("1901-01-01", 3), ("9999-12-31", 3)] {
    expect section("OWNERS ON {day}", halves, day).size == rows
  }
}

test "a later transfer moves nothing, and has no flag about its size or its lists" {
  text = halves + """
    1920-01-01 Anna sells the whole to
      1/7 to Carl
    1930-01-01 Dora leaves her share to
      2/3 to Emil
      2/3 to Fritz
    """
  expect section("FLAGGED", text, day: "1930-01-01").size == 4
  for heading in ["FLAGGED", "OWNERS", "CHAINS"] {
    expect section(heading, text, day: "1919-12-31") == section(heading, halves, day: "1919-12-31")
  }
}

// Lines 1 to 3.
const blotted = "{halves}1910-01-01 Anna sells ?x of her share to Carl  [Deed 2]\n"

test "a later statement fills in a fraction, by the register as it stood on its own date" {
  text = blotted + """
    1920-01-01 Carl sells 1/2 of his share to Dora
    1930-01-01 ruling voids [Deed 1]
    1940-01-01 Dora holds 1/6 of the whole
    """
  expect section("FLAGGED", text, day: "1915-01-01") == []
  expect section("ILLEGIBLE", text, day: "1915-01-01") == ["line 3 ?x is 1/3, forced by line 6"]
  expect section("OWNERS", text, day: "1915-01-01")
    == ["Anna 2/6 = 1/3", "Bert 3/6 = 1/2", "Carl 1/6", "Total 6/6"]
}

test "a later deed's people count as named, and its lists still add up" {
  text = blotted + """
    1912-01-01 Dora holds nothing
    1920-01-01 Bert leaves his share to
      3/4 to Dora
      ?x to Emil
    """
  expect section("FLAGGED", text, day: "1915-01-01") == []
  expect section("ILLEGIBLE", text, day: "1915-01-01") == ["line 3 ?x is 1/4, forced by line 5"]
}

test "a statement is flagged once, whatever the day" {
  text = blotted + """
    1920-01-01 Bert holds 1/3 of the whole
    1921-01-01 Karl holds nothing
    1930-01-01 ruling voids [Deed 1]
    1940-01-01 Bert holds 1/2 of the whole
    """
  day = each("1905-01-01", "1920-01-01", "1925-01-01", "1935-01-01", "1940-01-01")
  expect section("FLAGGED", text, day) == [
    "line 4: Bert is said to hold 1/3, but the transfers give 1/2.",
    "line 5: No deed names Karl, so this statement isn't used.",
    "line 7: Bert is said to hold 1/2, but the transfers give 0.",
  ]
}

test "a conflict with a later deed's list is flagged, and nothing is filled in from it" {
  text = blotted + """
    1912-01-01 Carl holds 1/4 of the whole
    1920-01-01 Bert leaves his share to
      3/4 to Dora
      ?x to Emil
    """
  expect section("FLAGGED", text, day: "1915-01-01")
    == ["line 5: This contradicts line 4. Nothing is filled in from lines 4, 5."]
  expect section("ILLEGIBLE", text, day: "1915-01-01") == ["line 3 ?x is unknown, between 0 and 1"]
}

test "a line's amount on the day is told apart from what a later ruling makes it" {
  text = blotted + """
    1920-01-01 Carl sells ?y of his share to Dora
    1926-01-01 Anna sells ?z of the whole to Dora
    1930-01-01 ruling voids [Deed 1]
    1940-01-01 Dora holds 1/4 of the whole
    """
  expect section("ILLEGIBLE", text, day: "1926-01-01")[2..] == [
    "line 4 amount(4) stands for ?y × (1/2 × ?x)",
    "line 5 ?z is unknown, between 0 and 1/4, and equals 1/4 - amount(4 after line 6) by line 7",
    "line 4 amount(4 after line 6) stands for ?y × ?x",
  ]
}

test "a ruling on a deed is in force until the day that it's overturned" {
  text = halves + """
    1910-01-01 ruling voids [Deed 1]  [Order]
    1920-01-01 ruling voids [Order]  [Appeal]
    1930-01-01 ruling voids [Appeal]
    """
  order = "1910-01-01 line 3 voids line 2 [Order]"
  appeal = "1920-01-01 line 4 voids line 3 [Appeal]"
  expect section("RULINGS", text, day: "1909-12-31") == []
  expect section("OWNERS", text, day: "1909-12-31") == ["Anna 1/2", "Bert 1/2", "Total 2/2"]
  expect section("RULINGS", text, day: "1919-12-31") == [order]
  expect section("OWNERS", text, day: "1919-12-31") == ["Anna 1/1 = 1", "Total 1/1"]
  expect section("RULINGS", text, day: "1920-01-01") == ["{order} NOT IN FORCE", appeal]
  expect section("OWNERS", text, day: "1920-01-01") == ["Anna 1/2", "Bert 1/2", "Total 2/2"]
}

test "a cut is carried, marked and flagged only from its own day" {
  text = "{halves}1910-01-01 ruling cuts [Deed 1] to 3/4 of the whole"
  expect section("FLAGGED", text, day: "1909-12-31") == []
  expect section("CHAINS", text, day: "1909-12-31") == section("CHAINS", halves, day: "1909-12-31")
  expect section("RULINGS", text, day: "1910-01-01")
    == ["1910-01-01 line 3 cuts line 2 from 1/2 to 3/4"]
  expect section("FLAGGED", text, day: "1910-01-01").size == 1
}

test "a later ruling that bears on a statement counts, and is listed" {
  text = blotted + """
    1912-01-01 Carl holds 1/4 of the whole  [Roll]
    1920-01-01 Carl holds 1/8 of the whole  [Survey]
    1930-01-01 ruling voids [Roll]
    1931-01-01 ruling voids [Survey]  [Order]
    1932-01-01 ruling voids [Deed 2]
    1933-01-01 ruling voids [Order]
    """
  day = each("1915-01-01", "1931-01-01")
  expect section("FLAGGED", text, day) == []
  expect section("ILLEGIBLE", text, day) == ["line 3 ?x is 1/4, forced by line 5"]
  expect section("RULINGS", text, day) == [
    "1930-01-01 line 6 voids line 4",
    "1931-01-01 line 7 voids line 5 [Order] NOT IN FORCE",
    "1933-01-01 line 9 voids line 7",
  ]
}

test "a fraction that only later entries have isn't listed, whatever looks like its name" {
  text = halves + """
    1910-01-01 Anna sells ?xy of her share to Carl  [Deed ?x or ?5]
    1920-01-01 Bert sells ?x of his share to Dora
    1921-01-01 Dora sells ? of her share to
      ? to Emil
      Fritz
    1922-01-01 Bert holds ?z of the whole
    """
  expect section("ILLEGIBLE", text, day: "1915-01-01") == ["line 3 ?xy is unknown, between 0 and 1"]
  expect section("ILLEGIBLE", text, day: "1905-01-01") == []
}

test "a later amount is listed if a printed citation, name or branch spells it" {
  (citation, heirs, is_listed) = each(
    ("Deed 2", "Carl\n  Emil", false),
    ("see amount(66)", "Carl\n  Emil", false),
    ("see amount(6)", "Carl\n  Emil", true),
    ("Deed 2", "Carl\n  Emil amount(6)", true),
    ("Deed 2", "the heirs of amount(6):\n    Carl", true),
  )
  text = halves + """
    1910-01-01 Anna sells ?x of her share to  [{citation}]
      {heirs}
    1920-01-01 Carl sells ?y of his share to Dora
    1930-01-01 Bert holds 1/2 of the whole
    """
  rows = section("ILLEGIBLE", text, day: "1915-01-01")
  expect rows.any(row => row.starts_with("line 6 amount(6) stands for")) == is_listed
}

test "a later fraction is listed if a flag uses it" {
  text = blotted + """
    1920-01-01 Bert sells ?y of his share to Dora
    1921-01-01 Bert sells ?z of the whole to Emil
    1930-01-01 Dora holds 3/4 of the whole
    """
  expect section("FLAGGED", text, day: "1915-01-01")[0].contains("?y would have to be 3/2.")
  expect section("ILLEGIBLE", text, day: "1915-01-01")
    == ["line 3 ?x is unknown, between 0 and 1", "line 4 ?y is unknown, between 0 and 1"]
}

test "a later fraction is listed if the row of one of the day's uses it" {
  text = halves + """
    1910-01-01 Karl holds ?x of the whole
    1920-01-01 Bert leaves his share to
      ?y to Dora
      ?x to Emil
    """
  expect section("ILLEGIBLE", text, day: "1915-01-01") == [
    "line 3 ?x is unknown, between 0 and 1, and equals 1 - ?y by line 4",
    "line 5 ?y is unknown, between 0 and 1",
  ]
}

test "a later amount that a flag uses is listed, and so are its factors" {
  text = blotted + """
    1920-01-01 Carl sells ?y of his share to Dora
    1921-01-01 Dora sells 1/4 of the whole to Emil
    1922-01-01 Dora sells her share to Fritz
    1923-01-01 Emil sells 1/4 of the whole to Hans
    1924-01-01 Fritz sells 1/2 of his share to Hans
    1930-01-01 Hans holds 1/1 of Fritz's share
    """
  expect section("FLAGGED", text, day: "1915-01-01")[0].contains("amount(4)")
  expect section("ILLEGIBLE", text, day: "1915-01-01") == [
    "line 3 ?x is unknown, between 0 and 1",
    "line 4 ?y is unknown, between 0 and 1",
    "line 4 amount(4) stands for ?y × (1/2 × ?x)",
  ]
}

test "a day after the last entry changes only the heading" (seed: u64, length: Length) {
  var story = stories.story(seed, length, label_count: 3, has_rulings: each(false, true))
  last_day = story.lines[story.papers[story.papers.size - 1].line - 1][..10]
  expected = report.write(story.examined()).replace("OWNERS ON {last_day}", "OWNERS ON 1999-12-31")
  story.day = "1999-12-31"
  expect report.write(story.examined()) == expected
}

// This is what the notary used to do. Later lines that could fill in a fraction are left out.
test "a day's report is that of the file without its later transfers and their rulings" (
  seed: u64,
  length: Length,
) {
  var story =
    stories.story(seed, length, label_count: 3, has_rulings: each(false, true), has_day: true)
  cut_short = story.so_far()
  day = copy story.day else panic("a day")
  story.lines = cut_short.lines
  for paper in cut_short.papers[1..] {
    if paper.act is not :transfer(_) or cut_short.citation(paper.line).is_empty() { continue }
    story.lines.push("1950-01-01 ruling cuts [{paper.line}] to 1/7 of the whole")
  }

  story.lines.push("1950-01-01 Hans sells ?x of the whole to Ida")
  story.lines.push("1951-01-01 Ida sells ?w of her share to\n  ?v to Hans\n  Karl")
  last_day = cut_short.lines[cut_short.papers[cut_short.papers.size - 1].line - 1][..10]
  expect report.write(story.examined())
    == report.write(cut_short.examined()).replace("OWNERS ON {last_day}", "OWNERS ON {day}")
}

test "a fraction is listed just if an entry so far has it, or the report uses it" (
  seed: u64,
  length: Length,
) {
  story = stories.story(seed, length, label_count: 3, has_rulings: each(false, true), has_day: true)
  found = story.examined()
  rows = rows_under("ILLEGIBLE", found)
  text = report.write(found)
  for label in labels {
    listed = rows.count(row => row.words().list()[2] == label)
    is_due = story.so_far().lines.any(line => line.contains(label)) or text.count(label) > listed
    expect listed == if is_due { 1 } else { 0 }
  }
}

// This keeps a change to the stories from leaving the other tests with nothing to check.
test "the stories have later lines that force a fraction, are flagged, and rule on a statement" {
  var forcing = 0, flagged = 0, rulings_listed = 0
  for seed in 0..100 {
    story = stories.story(u64(seed), 8, label_count: 2, has_rulings: true, has_day: true)
    found = story.examined()
    forcing += found.unknowns.count(
      outcome => outcome.derived.lines.any(line => story.is_later(line))
    )
    flagged += found.flags.count(flag => story.is_later(flag.line))
    day = story.day else panic("a day")
    rulings_listed += rows_under("RULINGS", found).count(row => row[..10] > day)
  }

  expect [forcing, flagged, rulings_listed].all(count => count >= 5)
}
