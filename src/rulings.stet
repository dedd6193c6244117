// Works out which rulings are in force, and what they leave of a transfer.
import ./deeds { Entry, Ruling, Transfer }

// The rulings in force, by the citation that each rules on.
pub type InForce = Map<Text, Ruling>

pub fn in_force(entries: [Entry]) -> InForce {
  var found = InForce()
  for entry in reverse entries {
    :ruling(ruling) = entry.act else continue
    if not found.has(entry.source) and not found.has(ruling.citation) {
      found[ruling.citation] = ruling
    }
  }

  found
}

// Returns the transfer that's carried for this entry, which is none if it's void.
pub fn carried(entry: Entry, standing: InForce) -> Transfer? {
  :transfer(transfer) = entry.act else return none
  ruling = standing.get(entry.source) else return transfer
  Transfer { ..transfer, portion: try ruling.cut }
}
