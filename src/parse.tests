import ./helpers { opening, refusal }
import ./stories { Length }

fn portion_of(written: Str) -> Portion {
  :transfer(transfer) = parse("{opening}1901-01-01 Anna sells {written} to Bert").entries[1].act
    else panic("a transfer")
  transfer.portion
}

test "a fraction of the whole differs from a fraction of a share" {
  half = Written.legible(Fraction.one().over(Fraction.whole(2)))
  expect portion_of("1/2 of the whole") == Portion { fraction: half, base: :whole }
  expect portion_of(each("1/2 of her share", "2/4 of Anna's share", "1/2 of ANNA’s share"))
    == Portion { fraction: half, base: :share_of(1) }
  expect portion_of(each("all of her share", "her share"))
    == Portion { fraction: :legible(Fraction.one()), base: :share_of(1) }
}

test "entries go by date, and those of one day by the file" {
  text = """
    1950-01-01 Bert sells his share to Carl
    1950-01-01 Carl sells his share to Dora
    1900-01-01 the whole belongs to Anna
    1920-01-01 Anna sells her share to Bert
    """
  expect parse(text).entries.map(entry => entry.line) == [3, 4, 1, 2]
}

test "comments, citations and the spelling of names" {
  deeds = parse(
    "\u{feff}# The meadow\r\n\r\n1900-01-01 the whole belongs to Zoë  Roth [Deed #7] # faded\r\n"
      + "1901-01-01 ZOE\u{308} ROTH sells her share to Roth & Sons # a firm [sic]"
  )
  expect deeds.names == ["(unassigned)", "Zoë Roth", "Roth & Sons"]
  expect deeds.entries.map(entry => entry.source) == ["Deed #7", ""]
}

test "a line that can't be understood is refused" {
  for (line, message) in [
    ("1901-02-29 Anna sells her share to Bert", "expected a date"),
    ("1901-01-01", "expected a name, and then"),
    ("1901-01-01 Anna lends her share to Bert", "expected a name, and then"),
    ("1901-01-01 Anna sells 1/2 to Bert", "say what it's a fraction of"),
    ("1901-01-01 Anna sells 1/0 of the whole to Bert", "expected a fraction"),
    ("1901-01-01 Anna sells her share", "expected \"to\""),
    ("1901-01-01 sells her share to Bert", "a name is missing"),
    ("1901-01-01 Anna sells Carl's share to Bert", "Anna can't transfer someone else's"),
    ("1901-01-01 Anna sells her share to Bert and Carl", "\"Bert and Carl\" looks like several"),
    ("1901-01-01 Anna sells her share to Bert 1/2", "\"Bert 1/2\" isn't a name"),
    ("1901-01-01 Anna sells her share to Bert ½", "\"Bert ½\" isn't a name"),
    ("1901-01-01 Anna sells her share to Bert [Deed", "the [ has no ]"),
    ("1901-01-01 Anna sells her share [Deed] to Bert", "only a comment may follow"),
    ("[Deed]", "a citation goes"),
    ("1901-01-01 Anna sells her share to B\u{1b}ert", "the line has a control character"),
    ("1901-01-01 Anna sells her share to", "list who receives it"),
    ("  Bert", "this is indented below a person"),
    ("1901-01-01 Anna holds 1/2", "say what it's a fraction of"),
    ("1901-01-01 Anna sells ?/8 of the whole to Bert", "expected a fraction"),
    ("1901-01-01 Anna sells ?2 of the whole to Bert", "expected a fraction"),
    ("1899-01-01 Anna sells her share to Bert", "this comes before the opening on line 1"),
    ("1901-01-01 the whole belongs to Bert", "there's already an opening on line 1"),
  ] {
    expect refusal("{opening}{line}").starts_with("2: {message}")
  }

  expect refusal("{opening}1901-01-01 Anna holds the whole\n  Bert")
    .starts_with("3: nothing is indented")
  expect refusal("").starts_with("1: begin with the first owners")
}

test "a division that can't be understood is refused" {
  for (lines, message) in [
    ("    Bert\n  Carl", "4: this isn't lined up"),
    ("  Bert\n\tCarl", "4: this isn't lined up"),
    ("  Bert\n    Carl", "4: this is indented below a person"),
    ("  Bert's children:\n  Carl", "3: list who receives it"),
    ("  Bert's children: 1/2\n    Carl", "3: \"Bert's children: 1/2\" isn't a name"),
    ("  1/2 Bert", "3: \"1/2 Bert\" isn't a name"),
    ("  half to Bert", "3: expected a fraction"),
    ("  half of the rest to Bert's children:\n    Carl", "3: \"half of the rest to"),
    ("  Bert [Will]", "3: a citation goes"),
    ("  1902-01-01 Bert sells his share to Carl", "3: \"1902-01-01 Bert"),
  ] {
    expect refusal("{opening}1901-01-01 Anna leaves her share to\n{lines}").starts_with(message)
  }
}

test "a spoiled line stops the run, wherever it is" (seed: u64, length: Length, choice: u16) {
  var lines = stories.story(seed, length, label_count: 3).lines
  written = List.filled_by(lines.size, at => at).filter(at => not lines[at].is_empty())
  at = written[Int(choice) % written.size]
  lines[at].add(each(" 1/2", " ?", " to Bert to"))
  expect refusal(lines.join("\n")).starts_with("{at + 1}: ")
}

// Without its dated line, an entry has to be either refused or as good as erased.
test "a list never joins the entry above a commented-out one" (seed: u64, length: Length) {
  var lines = stories.story(seed, length, label_count: 2).lines
  start = each(0..=length) * stories.lines_per_entry
  lines[start] = "{each("#", "# ", "#\t", "#\u{a0}", "## ", "# # ")}{lines[start]}"
  var erased = copy lines
  for at in start..start + stories.lines_per_entry { erased[at] = "" }

  // It makes no difference if the first lines of its list are commented out too.
  var next = start + 1
  for _ in 0..each(0, 1, 3) {
    if lines[next].is_empty() { break }
    lines[next] = "{if next % 2 == 0 { "#" } else { "  # " }}{lines[next]}"
    next += 1
  }

  text = lines.join("\n")
  if not lines[next].is_empty() {
    expect refusal(text).starts_with("{next + 1}: this is indented below the commented-out entry")
  } else if refusal(erased.join("\n")) == "accepted" {
    expect parse(text) == parse(erased.join("\n"))
  } else {
    expect refusal(text) == refusal(erased.join("\n"))
  }
}

test "a comment in a list ends its entry just if it's unindented and begins with a date" {
  (comment, ends) = each(
    ("# 1910-01-01", true),
    ("#1910-01-01: the will", true),
    ("  # 1910-01-01 Anna died", false),
    ("\u{a0}# 1910-01-01 Anna died", false),
    ("# died 1910-01-01", false),
    ("# 1910 was wet", false),
    ("# 1910-01-011", false),
    ("# 1910-13-01", false),
    ("# 1910-01-0é", false),
    ("#", false),
  )
  for list in ["", "  Bert\n", "  Bert\n  the Roths:\n", "  the Roths:\n    Bert\n"] {
    above = "{opening}1901-01-01 Anna leaves her share to # 1900-05-01\n{list}"
    heir = if list.contains(":") { "    Carl" } else { "  Carl" }
    at = above.lines().size + 1
    expect refusal("{above}{comment}\n\n{heir}")
      == if ends {
        "{at + 2}: this is indented below the commented-out entry on line {at}"
      } else {
        "accepted"
      }
  }
}

test "a line below a commented-out entry is reported in its turn" {
  stray = "# 1902-01-01 Anna leaves her share to\n  Bert\n"
  bad = "1901-01-01 Anna lends her share to Carl\n"
  expect refusal("{opening}{bad}{stray}").starts_with("2: expected a name")
  expect refusal("{opening}{stray}{bad}{stray}").starts_with("3: this is indented below the comm")
}

test "a no-break space doesn't move an heir out of her branch" {
  lines = "  Bert\n  the Roths:\n    Carl\n  \u{a0}\u{a0}Dora"
  expect refusal("{opening}1901-01-01 Anna leaves her share to\n{lines}")
    .starts_with("6: this isn't lined up")
}

test "another kind of space never changes which list a line is in" (
  seed: u64,
  length: Length,
  choice: u16,
) {
  var lines = stories.story(seed, length, label_count: 0).lines
  plain = parse(lines.join("\n"))
  space = each("\t", "\u{a0}", "\u{2003}", "\u{202f}", "\u{3000}")
  expect parse(lines.join("\n").replace(" ", space)) == plain

  indented = List.filled_by(lines.size, at => at).filter(at => lines[at].starts_with(" "))
  at = indented[Int(choice) % indented.size]
  kept = each(0..lines[at].skip(0, " "))
  lines[at] = lines[at][..kept] + lines[at][kept..].replace(" ", space)
  mixed = parse(lines.join("\n")) catch _ { return }
  expect mixed == plain
}

test "a statement doesn't measure its holder by the holder's own share" {
  sale = "1901-01-01 Anna sells ? of her share to Carl\n"
  portion = each("1/2 of her share", "her share", "? of his share", "1/2 of CARL's share")
  expect refusal("{opening}{sale}1902-01-01 Carl holds {portion}")
    .starts_with("3: this compares Carl's share with itself")
}

// Lines 1 to 3.
const cited = """
  1900-01-01 the whole belongs to Anna  [Register]
  1910-01-01 Anna sells 1/4 of the whole to Bert  [Deed #1]
  1920-01-01 Bert holds 1/4 of the whole  [Tax roll]

  """

test "a ruling has the citation that it rules on, and may have its own" {
  (ending, source) = each(("", ""), ("[Order #2] # [sic]", "Order #2"), ("  # see [Order]", ""))
  entry = parse("{cited}1920-01-01 ruling voids [ Tax roll ]{ending}").entries[3]
  expect entry.act == :ruling(Ruling { line: 4, citation: "Tax roll", cut: none })
    and entry.source == source
}

test "a cut gives a portion as its giver would write it, wherever it is in the file" {
  written = each("her share", "all of his share", "1/2 of ANNA’s share", "0 of the whole")
  ruling = parse("{cited}1930-01-01 ruling cuts [Deed #1] to {written} [Order]").entries[3].act
  expect ruling == :ruling(Ruling { line: 4, citation: "Deed #1", cut: portion_of(written) })
  expect refusal("1930-01-01 ruling cuts [Deed #1] to {written}\n{cited}") == "accepted"
}

test "a ruling that can't be understood or isn't allowed is refused" {
  for (lines, message) in [
    ("1930-01-01 ruling voids [Tax]", "4: no entry has the citation [Tax]"),
    ("1930-01-01 ruling voids [tax roll]", "4: no entry has"),
    ("1930-01-01 ruling voids [Tax  roll]", "4: no entry has"),
    ("1930-01-01 ruling voids []", "4: no entry has"),
    ("1930-01-01 ruling voids [Tax roll] [Tax roll]", "4: several entries have"),
    ("1930-01-01 ruling voids [Tax roll]\n1940-01-01 Bert holds nothing [Tax roll]", "4: several"),
    ("1930-01-01 ruling voids [Register]", "4: the opening can't be ruled on"),
    ("1919-12-31 ruling voids [Tax roll]", "4: [Tax roll] doesn't take effect before"),
    ("1930-01-01 ruling voids [Order] [Order]", "4: [Order] doesn't take effect before"),
    ("1930-01-01 ruling voids [Roll]\n1930-01-01 Bert holds nothing [Roll]", "4: [Roll] doesn't"),
    ("1940-01-01 ruling voids [A]\n1930-01-01 ruling voids [B]", "4: no entry has"),
    ("1899-01-01 ruling voids [Tax roll]", "4: this comes before the opening"),
    ("1930-01-01 ruling voids", "4: expected \"ruling voids"),
    ("1930-01-01 ruling voids Tax roll", "4: expected \"ruling voids"),
    ("1930-01-01 ruling upholds [Tax roll]", "4: expected \"ruling voids"),
    ("1930-01-01 ruling voids [Tax roll] in part", "4: expected \"ruling voids"),
    ("1930-01-01 ruling voids [Tax roll] [Order", "4: the [ has no ]"),
    ("1930-01-01 ruling voids [Tax roll] [Order] [Appeal]", "4: only a comment may follow"),
    ("1930-01-01 ruling voids [Tax roll]\n  Carl", "5: nothing is indented below a ruling"),
    ("1930-01-01 ruling cuts [Register] to her share", "4: the opening can't be ruled on"),
    ("1930-01-01 ruling cuts [Tax roll] to his share", "4: only a transfer can be cut"),
    (
      "1930-01-01 ruling voids [Tax roll] [A]\n1930-01-01 ruling cuts [A] to the whole",
      "5: only a",
    ),
    ("1930-01-01 ruling cuts [Deed #1] to ? of the whole", "4: a transfer can't be cut to an"),
    ("1930-01-01 ruling cuts [Deed #1] to ?x of her share", "4: a transfer can't be cut to an"),
    ("1930-01-01 ruling cuts [Deed #1] to Bert's share", "4: Anna's transfer can't be cut to"),
    ("1930-01-01 ruling cuts [Deed #1] to 1/2 of Ana's share", "4: Anna's transfer can't be"),
    ("1930-01-01 ruling cuts [Deed #1] to 1/8", "4: say what it's a fraction of"),
    ("1930-01-01 ruling cuts [Deed #1] to [Order]", "4: say what it's a fraction of"),
    ("1930-01-01 ruling cuts [Deed #1] to her share to Carl", "4: say what it's a fraction of"),
    ("1930-01-01 ruling cuts [Deed #1]", "4: expected \"ruling voids"),
    ("1930-01-01 ruling cuts to her share [Deed #1]", "4: expected \"ruling voids"),
    ("1930-01-01 Anna leaves her share to\n  A ruling voids [Tax roll]", "5: a citation goes"),
  ] {
    expect refusal("{cited}{lines}").starts_with(message)
  }
}

test "the words of a ruling aren't keywords in a name" {
  name = each("ruling", "ruling voids", "ruling cuts")
  expect parse("{opening}1901-01-01 {name} sells her share to Bert [Deed]").names.has(name)
}
