// Why filling in changes no share.
part of history

proof fn gifts_are_alike(gifts: [Gift], others: [Gift], world: World) {
  require gifts.size == others.size
  require every at, gift in gifts {
    gift.receiver == others[at].receiver and gift.amount.at(world) == others[at].amount.at(world)
  }

  decreases gifts.size
  claim every who: Person? { received(who, gifts, world) == received(who, others, world) } by {
    if gifts.size > 0 {
      gifts_are_alike(gifts[..gifts.size - 1], others[..others.size - 1], world)
    }
  }
}

proof fn end_alike(steps: [Step], others: [Step], person: Person, world: World) {
  require are_alike(steps, others, world)
  decreases steps.size
  claim after(steps, person, world) == after(others, person, world)

  if steps.size > 0 {
    last = steps.size - 1
    end_alike(steps[..last], others[..last], person, world)
    unfold steps[last].is_like(others[last], world)
  }
}
