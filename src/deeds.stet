// What the documents say, as the notary entered it.
import time
import ./fraction { Fraction }
import ./ledger { Person }
import ./meaning

// The property starts here, and the opening entry hands it to the first owners.
pub const unassigned: Person = 0

// `names` is indexed by Person. The entries are in order of date, and the opening comes first.
pub data Deeds { names: List<Text>, entries: List<Entry> }

// `source` cites the document, and may be empty.
pub data Entry { line: Int, date: time.Date, source: Text, act: Act }

// A statement moves nothing. It says what someone holds on its date.
pub type Act = transfer(Transfer) | statement(holder: Person, portion: Portion) | ruling(Ruling)

// `citation` is the source of just one entry, which takes effect before the ruling. A ruling
// with no `cut` voids that entry.
pub data Ruling { line: Int, citation: Text, cut: Portion? }

pub data Transfer { giver: Person, verb: Verb, portion: Portion, parts: List<Part> }

// The verbs all move shares in the same way. `grants` stands for the opening.
pub type Verb = grants | sells | gives | leaves | conveys

// No deed is written with `grants`.
pub fn Verb.from_word(word: Str) -> Verb? {
  verb = try Verb.from_name(word)
  if verb is :grants { none } else { verb }
}

// An illegible fraction's name begins with a question mark.
pub type Written = legible(Fraction) | illegible(name: Text)

pub data Portion { fraction: Written, base: Base }
pub type Base = whole | share_of(Person)

// One line of a division. Its fraction is of what's being divided. The parts that have none share
// the rest equally.
pub data Part { line: Int, fraction: Written?, taker: Taker }
pub type Taker = person(Person) | branch(label: Text, parts: List<Part>)

// Returns how many entries have taken effect by the end of the day. With no day, all of them have.
pub fn Deeds.count_through(self, day: time.Date?) -> Size {
  claim meaning.is_end_of(day, @entries, result)

  last = day else return @entries.size
  @entries.find_where(entry => entry.date > last) else @entries.size
}

// Returns everyone who gives or receives in some deed.
pub fn Deeds.parties(self) -> Set<Person> {
  claim every person: Person { result.has(person) == meaning.is_party(person, @entries) }

  var parties = Set<Person>()
  for entry in @entries {
    :transfer(transfer) = entry.act else continue
    parties.add(transfer.giver)
    add_receivers(edit parties, transfer.parts)
  }

  parties
}

fn add_receivers(edit people: Set<Person>, parts: [Part]) {
  claim every person: Person {
    people.has(person)
      == ((old people).has(person) or meaning.is_receiver(person, parts, parts.size))
  }

  for at, part in parts {
    invariant every person: Person {
      people.has(person) == ((old people).has(person) or meaning.is_receiver(person, parts, at))
    }

    match part.taker {
      :person(receiver) => people.add(receiver)
      :branch(_, inner) => add_receivers(edit people, inner)
    }
  }
}
