// Works out which rulings are in force.
import ./deeds { Entry }

// Returns the position of each ruling that's in force, by the citation that it rules on.
pub fn in_force(entries: [Entry]) -> Map<Text, Int> {
  var found = Map<Text, Int>()
  for at, entry in reverse entries {
    :ruling(ruling) = entry.act else continue
    if not found.has(entry.source) and not found.has(ruling.citation) {
      found[ruling.citation] = at
    }
  }

  found
}
