type Few = Int where 0 <= it < 4
type Small = Int where 1 <= it <= 12
data Move { giver: Few, receiver: Few, top: Small, bottom: Small, unknown: Few? }

test "a ledger agrees with a plain list of shares, which totals one" (moves: List<Move>) {
  var ledger = Ledger.new(0)
  var shares: List<Linear> = [Linear.one(), Linear.zero(), Linear.zero(), Linear.zero()]
  for move in moves {
    size = Fraction.whole(move.top).over(Fraction.whole(move.bottom))
    amount = if move.unknown is some(x) { Linear.unknown(x).times(size) } else { Linear.of(size) }
    ledger.move(move.giver, move.receiver, amount)
    shares[move.giver] = shares[move.giver].minus(amount)
    shares[move.receiver] = shares[move.receiver].plus(amount)
  }

  var total = Linear.zero()
  for person, share in shares {
    expect ledger.share(person) == share
    total = total.plus(ledger.share(person))
  }

  expect total == Linear.one()
}
