// Why a chain that's found backward has no gap.
part of chain

proof fn one_step_back(links: [Link], later: [Link], at: Int, owner: Person, steps: [Step]) {
  require 0 <= at < steps.size, every link in links { later.has(link) or link.step == at }
  require every link in later { link.step > at }
  claim every person: Person {
    every from in at + 1..=steps.size {
      if is_source(person, from, owner, steps, links) {
        is_source(person, from, owner, steps, later)
      }
    }
  }

  claim every person: Person {
    if is_source(person, at, owner, steps, links) {
      (is_source(person, at + 1, owner, steps, later) and not starts_afresh(person, steps[at]))
        or (person == steps[at].transfer.giver and any link in links { link.step == at })
    }
  }
}

proof fn in_any_order(
  links: [Link],
  others: [Link],
  owner: Person,
  steps: [Step],
  flagged: Set<Int>,
) {
  require every link in links { others.has(link) }, every link in others { links.has(link) }
  require is_unbroken(others, 0, owner, steps, flagged)
  claim is_unbroken(links, 0, owner, steps, flagged)
}
