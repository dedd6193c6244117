// Follows a present share back to the opening.
import ./history { Step }
import ./ledger { Person }

// One gift of one step, by their positions.
pub data Link { step: Int, gift: Int }

// Returns, oldest first, all that the owner received and gave, and how each giver before them came
// by what they gave. A predecessor's transfers to others are left out, unless they're `flagged`
// (by line), since those may have come out of the same share. So is an earlier share that someone
// had wholly parted with before they received this one.
pub fn of_title(owner: Person, steps: [Step], flagged: Set<Int>) -> List<Link> {
  var links = List<Link>(), followed = Set.of([owner])
  for step_at, step in reverse steps {
    giver = step.transfer.giver
    shows_all = followed.has(giver) and (giver == owner or flagged.has(step.line))
    var follows_giver = false
    for gift_at, gift in reverse step.gifts {
      if shows_all or followed.has(gift.receiver) {
        links.push(Link { step: step_at, gift: gift_at })
        follows_giver = true
      }
    }

    for gift in step.gifts {
      if gift.had.is_zero() { followed.swap_remove(gift.receiver) }
    }

    if follows_giver { followed.add(giver) }
  }

  links.reversed()
}
