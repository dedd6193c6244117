// Follows a present share back to the opening.
part proofs/chain

import ./history { Step }
import ./ledger { Person }

// One gift of one step, by their positions.
pub data Link { step: Int, gift: Int }

// Says that the person receives something in this step, and had nothing before it.
spec fn starts_afresh(person: Person, step: Step) -> Bool {
  any gift in step.gifts { gift.receiver == person and gift.had.is_zero() }
}

// Says that the person's share passes on from step `from` to step `to`, without starting afresh.
spec fn lasts(person: Person, from: Int, to: Int, steps: [Step]) -> Bool {
  every at, step in steps {
    if from <= at < to { not starts_afresh(person, step) }
  }
}

// Says that what the person holds before step `from` lasts until they give from it in one of the
// links, or until the end if they're the owner.
spec fn is_source(person: Person, from: Int, owner: Person, steps: [Step], links: [Link]) -> Bool {
  (person == owner and lasts(person, from, steps.size, steps)) or any link in links {
    from <= link.step
      and steps.get(link.step) is some(step)
      and step.transfer.giver == person
      and lasts(person, from, link.step, steps)
  }
}

// Says that the links have each gift to a source, and each gift by one that's the owner or is
// flagged, from step `from` on.
pub spec fn is_unbroken(
  links: [Link],
  from: Int,
  owner: Person,
  steps: [Step],
  flagged: Set<Int>,
) -> Bool {
  every step_at, step in steps {
    every gift_at, gift in step.gifts {
      if step_at >= from and belongs(gift.receiver, step, step_at, owner, steps, links, flagged) {
        links.has(Link { step: step_at, gift: gift_at })
      }
    }
  }
}

spec fn belongs(
  receiver: Person,
  step: Step,
  at: Int,
  owner: Person,
  steps: [Step],
  links: [Link],
  flagged: Set<Int>,
) -> Bool {
  giver = step.transfer.giver
  is_source(receiver, at + 1, owner, steps, links)
    or (is_source(giver, at + 1, owner, steps, links)
      and (giver == owner or flagged.has(step.line)))
}

// Returns, oldest first, all that the owner received and gave, and how each giver before them came
// by what they gave. A predecessor's transfers to others are left out, unless they're `flagged`
// (by line), since those may have come out of the same share. So is an earlier share that someone
// had wholly parted with before they received this one.
pub fn of_title(owner: Person, steps: [Step], flagged: Set<Int>) -> List<Link> {
  claim is_unbroken(result, 0, owner, steps, flagged)

  var links = List<Link>(), followed = Set.of([owner])
  for step_at, step in reverse steps {
    invariant every link in links { link.step >= step_at }
    invariant every person: Person {
      if is_source(person, step_at, owner, steps, links) { followed.has(person) }
    }

    invariant is_unbroken(links, step_at, owner, steps, flagged)

    spec later = links
    spec was = followed
    giver = step.transfer.giver
    shows_all = followed.has(giver) and (giver == owner or flagged.has(step.line))
    var follows_giver = false
    for gift_at, gift in reverse step.gifts {
      invariant later.is_prefix_of(links), follows_giver or links.size == later.size
      invariant every at in later.size..links.size { links[at].step == step_at }
      invariant every at, done in step.gifts {
        if at >= gift_at and (shows_all or followed.has(done.receiver)) {
          links.has(Link { step: step_at, gift: at })
        }
      }

      if shows_all or followed.has(gift.receiver) {
        links.push(Link { step: step_at, gift: gift_at })
        follows_giver = true
      }
    }

    prove every link in links { later.has(link) or (follows_giver and link.step == step_at) }
    prove every link in later { links.has(link) }
    for gift in step.gifts {
      invariant every person: Person {
        if was.has(person) { followed.has(person) or starts_afresh(person, step) }
      }

      if gift.had.is_zero() { followed.swap_remove(gift.receiver) }
    }

    if follows_giver { followed.add(giver) }
    proof one_step_back(links, later, step_at, owner, steps)
  }

  proof in_any_order(links.reversed(), links, owner, steps, flagged)
  links.reversed()
}
