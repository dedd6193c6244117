// What the documents say, as the notary entered it.
import time
import unicode
import ./fraction { Fraction }
import ./ledger { Person }
import ./meaning

// The property starts here, and the opening entry hands it to the first owners.
pub const unassigned: Person = 0

// `names` is indexed by Person. The entries are in order of date, and the opening comes first.
pub data Deeds { names: List<Text>, entries: List<Entry> }

// `source` cites the document, and may be empty.
pub data Entry { line: Int, date: time.Date, source: Text, act: Act }

// A statement moves nothing. It says what someone holds on its date.
pub type Act = transfer(Transfer) | statement(holder: Person, portion: Portion) | ruling(Ruling)

// `citation` is the source of just one entry, which takes effect before the ruling. A ruling
// with no `cut` voids that entry.
pub data Ruling { line: Int, citation: Text, cut: Portion? }

pub data Transfer { giver: Person, verb: Verb, portion: Portion, parts: List<Part> }

// The verbs all move shares in the same way. `grants` stands for the opening.
pub type Verb = grants | sells | gives | leaves | conveys

// An illegible fraction's name begins with a question mark.
pub type Written = legible(Fraction) | illegible(name: Text)

pub data Portion { fraction: Written, base: Base }
pub type Base = whole | share_of(Person)

// One line of a division. Its fraction is of what's being divided. The parts that have none share
// the rest equally.
pub data Part { line: Int, fraction: Written?, taker: Taker }
pub type Taker = person(Person) | branch(label: Text, parts: List<Part>)

// Returns how many entries have taken effect by the end of the day. With no day, all of them have.
pub fn Deeds.count_through(self, day: time.Date?) -> Size {
  claim meaning.is_end_of(day, @entries, result)

  last = day else return @entries.size
  @entries.find_where(entry => entry.date > last) else @entries.size
}

// Returns everyone who gives or receives in some deed.
pub fn Deeds.parties(self) -> Set<Person> {
  claim every person: Person { result.has(person) == meaning.is_party(person, @entries) }

  var parties = Set<Person>()
  for entry in @entries {
    :transfer(transfer) = entry.act else continue
    parties.add(transfer.giver)
    add_receivers(edit parties, transfer.parts)
  }

  parties
}

fn add_receivers(edit people: Set<Person>, parts: [Part]) {
  claim every person: Person {
    people.has(person)
      == ((old people).has(person) or meaning.is_receiver(person, parts, parts.size))
  }

  for at, part in parts {
    invariant every person: Person {
      people.has(person) == ((old people).has(person) or meaning.is_receiver(person, parts, at))
    }

    match part.taker {
      :person(receiver) => people.add(receiver)
      :branch(_, inner) => add_receivers(edit people, inner)
    }
  }
}

// The name without its case, or what a reader can't see, such as a soft hyphen. Names are sorted by
// this.
pub fn folded(name: Str) -> Text {
  var seen = ""
  for char in name.chars {
    if not unicode.is_default_ignorable(char) { seen.push_char(char) }
  }

  unicode.nfd(unicode.name_key(unicode.words(seen).join(" ").replace("’", "'")))
}

pub fn is_apostrophe(char: Char) -> Bool { char is '\'' | '’' | '‘' | '´' | '`' | 'ʼ' | '′' }

// Names with the same key are one person. It has one kind each of apostrophe, hyphen and i, and no
// space beside punctuation.
pub fn name_key(name: Str) -> Text {
  // `last` is the latest character that isn't an accent.
  var key = "", last = ' '
  for typed in folded(name).chars {
    char = plainest(typed)
    if char == dot_above and last == 'i' { continue }
    if char == ' ' and unicode.is_punctuation_or_symbol(last) { continue }
    if last == ' ' and unicode.is_punctuation_or_symbol(char) { key.truncate(key.trim_end().size) }
    key.push_char(char)
    if unicode.category(char) is not :nonspacing_mark { last = char }
  }

  key
}

// A folded İ is an i with this accent.
const dot_above: Char = '\u{307}'

fn plainest(char: Char) -> Char {
  if is_apostrophe(char) { return '\'' }
  match char {
    '\u{2010}' | '\u{2011}' | '–' => '-'  // A hyphen, a no-break hyphen or an en dash.
    'ı' => 'i'
    else => char
  }
}
