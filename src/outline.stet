// Splits a file into lines of words, sets comments and citations apart, and follows indentation.
import time
import unicode

// Something in the file that can't be understood.
pub data Mistake { line: Int, message: Text }

// `source` is what the line cites in square brackets at its end. Only a ruling has `ruled_on`,
// which is in the brackets after its verb.
pub data Line { number: Int, indent: Str, words: List<Str>, source: Str, ruled_on: Str? = none }

pub fn Line.mistake(self, message: Str) -> Mistake { Mistake { line: @number, message } }

const remark_starts = ascii_set("#[")

// `stray` is for the first indented line that has a commented-out entry above it, and no other
// entry between.
pub data Outline { lines: List<Line> = [], stray: Mistake? = none }

// Leaves out the lines that are blank, or only a comment.
pub fn read(text: Str) -> Outline {
  var found = Outline {}, commented_out: Int? = none
  for index, written in text.trim_prefix("\u{feff}").lines() {
    line = read_line(index + 1, written)
    if line.words.is_empty() {
      if not line.source.is_empty() {
        fail line.mistake("a citation goes at the end of a dated line")
      }

      if is_commented_out(written) { commented_out = line.number }
      continue
    }

    if line.indent.is_empty() { commented_out = none }
    if commented_out is some(entry) and found.stray is none {
      found.stray = line.mistake("this is indented below the commented-out entry on line {entry}")
    }

    found.lines.push(line)
  }

  found
}

// Says that it's an unindented comment whose text begins with a date.
fn is_commented_out(written: Str) -> Bool {
  comment = written.strip_prefix("#") else return false
  (_, text) = unicode.split_prefix_where(comment, char => char == '#' or char.is_space())
  date = text.first_bytes("YYYY-MM-DD".size)
  time.Date.parse(date) is not none and text.get(date.size) is not some('0'..='9')
}

// A line, and all those that are indented below it.
pub data Block { head: Line, below: [Line] }

// Splits lines into the blocks that begin at the first one's indentation.
pub fn blocks(all: [Line]) -> List<Block> {
  var found = List<Block>(), start = 0
  while start < all.size {
    head = all[start]
    if head.indent != all[0].indent { fail head.mistake("this isn't lined up with any line above") }
    after = all[start + 1..]
    size = after.find_where(line => not is_inside(line, head)) else after.size
    found.push(Block { head, below: after[..size] })
    start += 1 + size
  }

  found
}

fn is_inside(line: Line, head: Line) -> Bool {
  line.indent.size > head.indent.size and line.indent.starts_with(head.indent)
}

fn read_line(number: Int, text: Str) -> Line {
  for char in text.chars {
    if char != '\t' and char.is_unsafe_to_print() {
      fail Mistake { line: number, message: "the line has a control character" }
    }
  }

  (indent, _) = unicode.split_prefix_where(text, char => char.is_space())
  first = read_phrase(number, text)
  line = Line { number, indent, words: first.words, source: "" }
  if indent.is_empty() and first.words[..] is [_, "ruling", "voids" | "cuts"] {
    rest = read_phrase(number, first.after)
    words = first.words + rest.words
    return Line { ..line, words, source: rest.last_citation(line), ruled_on: first.citation }
  }

  Line { ..line, source: first.last_citation(line) }
}

// The words up to a comment or a citation. `after` is what follows the citation.
type Phrase { words: List<Str>, citation: Str? = none, after: Str = "" }

fn read_phrase(number: Int, text: Str) -> Phrase {
  end = text.find_in(remark_starts) else text.size
  words = unicode.words(text[..end])
  cited = text[end..].strip_prefix("[") else return Phrase { words }
  (citation, some(after)) = cited.cut(']')
    else fail Mistake { line: number, message: "the [ has no ]" }

  Phrase { words, citation: citation.trim(), after }
}

fn Phrase.last_citation(self, line: Line) -> Str {
  if not @after.is_blank() and not @after.trim().starts_with("#") {
    fail line.mistake("only a comment may follow a citation")
  }

  @citation else ""
}
