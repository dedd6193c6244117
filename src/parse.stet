// Reads the notary's entries. README.md describes how they're written.
import time
import unicode
import ./deeds {
  Act, Base, Deeds, Entry, Part, Portion, Ruling, Taker, Transfer, Verb, Written, unassigned,
}
import ./fraction { Fraction }
import ./ledger { Person }
import ./naming { Role }
import ./outline { Block, Line, Mistake, Outline }

pub fn parse(text: Str) -> Deeds {
  var parser = Parser {}, entries = List<Entry>()
  Outline { lines, stray } = outline.read(text)

  // Whichever comes first is reported, a stray line or another mistake.
  {
    for block in outline.blocks(lines) { entries.push(parser.entry(block)) }
  } catch mistake {
    fail if stray is some(first) and first.line <= mistake.line { first } else { mistake }
  }

  if stray is some(mistake) { fail mistake }

  // The sort is stable, so the entries of one day stay in the order of the file.
  entries.sort_by(entry => entry.date)
  check_opening(entries)
  link_rulings(edit entries, parser.names)
  Deeds { names: parser.names, entries }
}

fn check_opening(entries: [Entry]) {
  opening = entries.first_where(is_opening) else fail Mistake {
    line: entries.first()?.line else 1,
    message: "begin with the first owners, as in \"1900-01-31 the whole belongs to Anna\"",
  }

  if entries[0].line != opening.line {
    fail Mistake {
      line: entries[0].line,
      message: "this comes before the opening on line {opening.line}",
    }
  }

  if entries[1..].first_where(is_opening) is some(second) {
    fail Mistake { line: second.line, message: "there's already an opening on line {opening.line}" }
  }
}

fn is_opening(entry: Entry) -> Bool {
  entry.act is :transfer(transfer) and transfer.verb is :grants
}

// Checks each ruling against the entry that it rules on, and says whose share a cut is of. It goes
// in the order of the file, so that the first line that's wrong is the one reported.
fn link_rulings(edit entries: List<Entry>, names: [Text]) {
  var cited = Map<Text, List<Int>>(), rulings = List<(Int, Ruling)>()
  for at, entry in entries {
    if not entry.source.is_empty() { cited.get_or_insert(entry.source, []).push(at) }
    if entry.act is :ruling(ruling) { rulings.push((at, ruling)) }
  }

  for (at, ruling) in rulings.sorted_by(((_, ruling)) => ruling.line) {
    targets = cited.get(ruling.citation)
      else fail refused(ruling, "no entry has the citation [{ruling.citation}]")
    [target] =
      targets[..] else fail refused(ruling, "several entries have the citation [{ruling.citation}]")
    if target >= at {
      fail refused(ruling, "[{ruling.citation}] doesn't take effect before this ruling")
    }

    if is_opening(entries[target]) { fail refused(ruling, "the opening can't be ruled on") }
    portion = ruling.cut else continue
    :transfer(transfer) =
      entries[target].act else fail refused(ruling, "only a transfer can be cut")
    cut = cut_portion(ruling, portion, transfer.giver, names)
    entries[at].act = :ruling(Ruling { ..ruling, cut })
  }
}

// Until a cut's giver is known, "her share" is read as this person's. No name stands for them.
const unknown_giver = unassigned

fn cut_portion(ruling: Ruling, portion: Portion, giver: Person, names: [Text]) -> Portion {
  claim if succeeds {
    result.fraction is :legible(_) and (result.base is :whole or result.base == :share_of(giver))
  }

  if portion.fraction is :illegible(_) {
    fail refused(ruling, "a transfer can't be cut to an illegible fraction")
  }

  :share_of(owner) = portion.base else return portion
  if owner != unknown_giver and owner != giver {
    fail refused(ruling, "{names[giver]}'s transfer can't be cut to someone else's share")
  }

  Portion { ..portion, base: :share_of(giver) }
}

fn refused(ruling: Ruling, message: Str) -> Mistake { Mistake { line: ruling.line, message } }

// `people` is keyed by `naming.person_key`.
type Parser { names: List<Text> = ["(unassigned)"], people: Map<Text, Person> = Map() }

fn Parser.entry(edit self, block: Block) -> Entry {
  line = block.head
  if not line.indent.is_empty() { fail line.mistake("a dated line isn't indented") }
  date = time.Date.parse(line.words[0])
    else fail line.mistake("expected a date such as 1921-06-14, and not \"{line.words[0]}\"")

  Entry { line: line.number, date, source: line.source, act: @act(block, line.words[1..]) }
}

fn Parser.act(edit self, block: Block, words: [Str]) -> Act {
  // A transfer is never of someone else's share. A statement is never of the holder's own, since
  // that could only say nothing, or force the share to be zero.
  claim if succeeds {
    match result {
      :transfer(transfer) =>
        transfer.portion.base is :whole or transfer.portion.base == :share_of(transfer.giver)
      :statement(holder, portion) => portion.base != :share_of(holder)
      :ruling(_) => true
    }
  }

  line = block.head
  if line.ruled_on is some(citation) { return :ruling(@ruling(block, citation, words)) }
  if words is ["the", "whole", "belongs", "to", ..] {
    portion = Portion { fraction: :legible(Fraction.one()), base: :whole }
    parts = @receivers(block, words[4..])
    return :transfer(Transfer { giver: unassigned, verb: :grants, portion, parts })
  }

  for at, word in words {
    if word == "holds" {
      return @statement(block, @person(line, words[..at]), words[at + 1..])
    }

    if Verb.from_word(word) is some(verb) {
      giver = @person(line, words[..at])
      return :transfer(@transfer(block, giver, verb, words[at + 1..]))
    }
  }

  if words is ["ruling", ..] { fail line.mistake(ruling_hint) }
  fail line.mistake("expected a name, and then sells, gives, leaves, conveys or holds")
}

const ruling_hint =
  "expected \"ruling voids [Deed 7]\" or \"ruling cuts [Deed 7] to 1/4 of the whole\", or the like"

fn Parser.ruling(edit self, block: Block, citation: Str, words: [Str]) -> Ruling {
  line = block.head
  cut: Portion? = match words {
    ["ruling", "voids"] => none
    ["ruling", "cuts", "to", ..] => @portion(line, unknown_giver, words[3..])
    else => fail line.mistake(ruling_hint)
  }

  if block.below.first() is some(inner) { fail inner.mistake("nothing is indented below a ruling") }
  Ruling { line: line.number, citation, cut }
}

fn Parser.statement(edit self, block: Block, holder: Person, words: [Str]) -> Act {
  if block.below.first() is some(inner) {
    fail inner.mistake("nothing is indented below a statement")
  }

  if words is ["nothing"] {
    return :statement(holder, Portion { fraction: :legible(Fraction.zero()), base: :whole })
  }

  portion = @portion(block.head, holder, words)
  if portion.base == :share_of(holder) {
    fail block.head.mistake(
      "this compares {@names[holder]}'s share with itself. Name whose share is meant"
    )
  }

  :statement(holder, portion)
}

fn Parser.transfer(edit self, block: Block, giver: Person, verb: Verb, words: [Str]) -> Transfer {
  line = block.head
  to = words.find("to") else fail line.mistake("expected \"to\", and who receives it")
  portion = @portion(line, giver, words[..to])
  if portion.base is :share_of(owner) and owner != giver {
    fail line.mistake("{@names[giver]} can't transfer someone else's share")
  }

  Transfer { giver, verb, portion, parts: @receivers(block, words[to + 1..]) }
}

// `words` are those after "to". If there are none, the receivers are listed below.
fn Parser.receivers(edit self, block: Block, words: [Str]) -> List<Part> {
  if words.is_empty() { return @division(block) }
  [Part { line: block.head.number, fraction: none, taker: @taker(block, words) }]
}

fn Parser.division(edit self, block: Block) -> List<Part> {
  if block.below.is_empty() {
    fail block.head.mistake("list who receives it, indented below")
  }

  var parts = List<Part>()
  for inner in outline.blocks(block.below) { parts.push(@part(inner)) }
  parts
}

fn Parser.part(edit self, block: Block) -> Part {
  line = block.head
  if not line.source.is_empty() {
    fail line.mistake("a citation goes at the end of a dated line")
  }

  [written, "to", ..] = line.words[..]
    else return Part { line: line.number, fraction: none, taker: @taker(block, line.words) }

  fraction: Written? = if written == "rest" { none } else { fraction_of(line, written) }
  Part { line: line.number, fraction, taker: @taker(block, line.words[2..]) }
}

fn Parser.taker(edit self, block: Block, words: [Str]) -> Taker {
  phrase = words.join(" ")
  if phrase.strip_suffix(":") is some(label) {
    return :branch(name_of(block.head, unicode.words(label), :branch), @division(block))
  }

  person = @person(block.head, words)
  if block.below.first() is some(inner) {
    fail inner.mistake("this is indented below a person. A branch's name ends with a colon")
  }

  :person(person)
}

// `subject` is the person that "his", "her", "their" or "its" stands for.
fn Parser.portion(edit self, line: Line, subject: Person, words: [Str]) -> Portion {
  if words is [written, "of", ..] {
    return Portion { fraction: fraction_of(line, written), base: @base(line, subject, words[2..]) }
  }

  Portion { fraction: :legible(Fraction.one()), base: @base(line, subject, words) }
}

fn Parser.base(edit self, line: Line, subject: Person, words: [Str]) -> Base {
  if words is ["the", "whole"] { return :whole }
  if words is ["his" | "her" | "their" | "its", "share"] { return :share_of(subject) }
  phrase = words.join(" ")
  owner = naming.owner_in(phrase) else fail line.mistake(
    "say what it's a fraction of, as in \"1/4 of the whole\" or \"1/4 of her share\""
  )

  :share_of(@person(line, unicode.words(owner)))
}

fn fraction_of(line: Line, word: Str) -> Written {
  if word == "all" { return :legible(Fraction.one()) }

  // A line has only one fraction, so its number will do for a name.
  if word == "?" { return :illegible("?{line.number}") }
  if word.strip_prefix("?") is some(name) and is_label(name.char_list()) { return :illegible(word) }
  fraction = Fraction.parse(word)
    else fail line.mistake("expected a fraction such as 3/8, ? or ?x, and not \"{word}\"")
  :legible(fraction)
}

fn is_label(chars: [Char]) -> Bool {
  chars.first() is some(first)
    and unicode.is_letter(first)
    and chars.all(char => unicode.is_letter(char) or char.is_digit() or char == '_')
}

fn Parser.person(edit self, line: Line, words: [Str]) -> Person {
  name = name_of(line, words, :person)
  person = @people.get_or_insert(naming.person_key(name), @names.size)
  if person == @names.size { @names.push(name) }
  person
}

fn name_of(line: Line, words: [Str], role: Role) -> Text {
  name = words.join(" ")
  if naming.objection(name, role) is some(message) { fail line.mistake(message) }
  name
}
