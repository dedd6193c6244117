import ./findings
import ./parse
import ./stories

// Returns the lines under one of the report's headings, with each run of spaces made one.
fn section(heading: Str, text: Str) -> List<Text> {
  stories.section(heading, findings.examine(parse.parse(text)))
}

// Lines 1 and 2. Anna and Bert each hold a half.
const halves = """
  1900-01-01 the whole belongs to Anna
  1901-01-01 Anna sells 1/2 of the whole to Bert  [Deed 1]

  """

test "a void statement is never flagged" {
  statement = each("Bert holds 1/3 of the whole", "Karl holds nothing")
  text = "{halves}1910-01-01 {statement} [Roll]\n1920-01-01 ruling voids [Roll]"
  expect section("FLAGGED", text) == []
  expect section("RULINGS", text) == ["1920-01-01 line 4 voids line 3"]
}

test "a statement counts again once its voiding is voided" {
  text = halves + """
    1910-01-01 Bert holds 1/3 of the whole  [Roll]
    1930-01-01 ruling voids [Order]  [Appeal]
    1920-01-01 ruling voids [Roll]  [Order]
    """
  expect section("FLAGGED", text)
    == ["line 3: Bert is said to hold 1/3, but the transfers give 1/2."]
  expect section("RULINGS", text) == [
    "1920-01-01 line 5 voids line 3 [Order] NOT IN FORCE",
    "1930-01-01 line 4 voids line 5 [Appeal]",
  ]
}

// Each ruling is on the statement or on an earlier ruling, and is cited by its own position.
test "a ruling is in force unless a later one in force voids it or rules on the same entry" (
  choices: List<u8>,
) {
  var text = "{halves}1910-01-01 Bert holds nothing [2]", targets = Map<Int, Int>()
  for choice in choices {
    at = 3 + targets.size
    targets[at] = 2 + Int(choice) % (at - 2)
    text.add("\n1920-01-01 ruling voids [{targets[at]}] [{at}]")
  }

  standing = in_force(parse.parse(text).entries).values()
  for at, target in targets {
    is_overruled =
      standing.any(later => later > at and (targets[later] == at or targets[later] == target))
    expect standing.has(at) != is_overruled
  }
}
