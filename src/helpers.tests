// What the tests of several modules share. None of it is the program's own, so that a slip there
// can't change a test's answer too.
import time
import ./findings { Findings }
import ./fraction { Fraction }
import ./linear { Linear }
import ./parse
import ./region { Range }
import ./report

pub const opening = "1900-01-01 the whole belongs to Anna\n"

// Lines 1 and 2. Anna and Bert each hold a half.
pub const halves = """
  1900-01-01 the whole belongs to Anna
  1901-01-01 Anna sells 1/2 of the whole to Bert  [Deed 1]

  """

// Returns the line and the message that the deeds are refused with, or "accepted".
pub fn refusal(text: Str) -> Text {
  _ = parse.parse(text) catch mistake { return "{mistake.line}: {mistake.message}" }
  "accepted"
}

pub fn examined(deeds: Str, day: Str? = none) -> Findings {
  findings.examine(parse.parse(deeds), day.map(text => time.Date.parse(text) else panic("a date")))
}

// Returns the lines under one of the report's headings, with each run of spaces made one.
pub fn rows_under(heading: Str, found: Findings) -> List<Text> {
  text = report.write(found)
  all = text.lines().filter(line => not line.is_empty())
  start = all.find_where(line => line.starts_with(heading)) else return []
  lines = all[start + 1..]
  size = lines.find_where(line => not line.starts_with(" ")) else lines.size
  lines[..size].map(line => line.words().list().join(" "))
}

// The same, straight from the deeds.
pub fn section(heading: Str, deeds: Str, day: Str? = none) -> List<Text> {
  rows_under(heading, examined(deeds, day))
}

// Returns the value of each unknown, given that of each illegible fraction by its name.
pub fn unknowns_in(found: Findings, illegible: fn(Str) -> Fraction) -> List<Fraction> {
  var values = List<Fraction>()
  for origin in found.history.puzzle.origins {
    values.push(match origin {
      :fraction(name) => illegible(name)
      :product(factors) => evaluate(factors.fraction, values).times(evaluate(factors.base, values))
    })
  }

  values
}

pub fn evaluate(sum: Linear, values: [Fraction]) -> Fraction {
  var total = sum.constant
  for unknown, multiple in sum.terms { total = total.plus(multiple.times(values[unknown])) }
  total
}

pub fn is_within(value: Fraction, range: Range) -> Bool {
  not range.low.exceeds(value) and not value.exceeds(range.high)
}
