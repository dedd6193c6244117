// Works out which rulings are in force.
import ./deeds { Entry, Ruling }

// The rulings in force, by the citation that each rules on.
pub type InForce = Map<Text, Ruling>

pub fn in_force(entries: [Entry]) -> InForce {
  var found = InForce()
  for entry in reverse entries {
    :ruling(ruling) = entry.act else continue
    if not found.has(entry.source) and not found.has(ruling.citation) {
      found[ruling.citation] = ruling
    }
  }

  found
}
