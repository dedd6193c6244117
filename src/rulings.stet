// Works out which rulings are in force.
import ./deeds { Entry, Ruling }
import ./meaning

// The rulings in force, by the citation that each rules on.
pub type InForce = Map<Text, Ruling>

pub spec fn are_in_force(found: InForce, entries: [Entry], from: Int, end: Int) -> Bool {
  every citation: Text {
    identical(found.get(citation), meaning.ruling_on(citation, entries, from, end))
  }
}

// Takes just the rulings among the first `count` entries, as if there were no later ones.
pub fn in_force(entries: [Entry], count: Int) -> InForce {
  require 0 <= count <= entries.size
  claim are_in_force(result, entries, 0, count)

  var found = InForce()
  for at in reverse 0..count {
    :ruling(ruling) = entries[at].act else continue
    if not found.has(entries[at].source) and not found.has(ruling.citation) {
      found[ruling.citation] = ruling
    }
  }

  found
}

// Returns the citations that a ruling bears on a transfer by: a transfer's own, and those of the
// rulings that bear on one. Any other ruling bears on a statement.
pub fn transfer_citations(entries: [Entry]) -> Set<Text> {
  var found = Set<Text>()
  for entry in entries {
    if entry.act is :transfer(_) or (entry.act is :ruling(ruling) and found.has(ruling.citation)) {
      found.add(entry.source)
    }
  }

  found
}
