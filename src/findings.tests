// Makes up a true history, works it out with plain integers, and writes it down with some fractions
// blotted out. The program sees only the text.
import big { Integer }
import random
import ./fraction { Fraction }
import ./helpers { evaluate, is_within, rows_under, unknowns_in }
import ./report
import ./stories

const names: List<Text> = ["Anna", "Bert", "Carl", "Dora"]

// Each event divides by at most 12 three times, so nine of them never leave a remainder.
const most_events = 9
const whole: i128 = i128(12.pow(14)) * 12.pow(14)

type Who = Int where 0 <= it < 4
type Count = Int where 0 <= it <= 12
data Twelfths { count: Count, is_blotted: Bool }
data Source { giver: Who, size: Twelfths, is_of_share: Bool }

type Event =
  | sale(Source, buyer: Who)
  | will(Source, heir: Who, part: Twelfths, branch: (Who, Who))  // The branch shares the rest.
  | split(Source, heirs: (Who, Who), part: Twelfths, is_other_blotted: Bool)
  | survey(Who)

type Events = List<Event> where it.size <= most_events

type Model {
  lines: List<Text> = ["1900-01-01 the whole belongs to", "  Anna", "  Bert", "  Carl"],
  shares: List<i128> = [whole / 3, whole / 3, whole / 3, 0],
  blotted: Map<Text, Int> = Map(),  // The true number of twelfths, by name.
  too_large: Set<Int> = Set(),      // Lines.
  blots: Bool,
}

fn Model.write(edit self, size: Twelfths) -> Text {
  if not (size.is_blotted and @blots) { return "{size.count}/12" }
  name = "?x{@blotted.size}"
  @blotted[name] = size.count
  name
}

// Writes a transfer's first line, and takes its amount from the giver.
fn Model.take_from(edit self, source: Source, receiver: Str) -> i128 {
  size = @write(source.size)
  base = if source.is_of_share { "her share" } else { "the whole" }
  @lines.push("1900-01-01 {names[source.giver]} conveys {size} of {base} to {receiver}")
  amount = (if source.is_of_share { @shares[source.giver] } else { whole }) / 12 * source.size.count
  if amount > @shares[source.giver] { @too_large.add(@lines.size) }
  @shares[source.giver] -= amount
  amount
}

fn Model.give_part(edit self, amount: i128, heir: Who, part: Twelfths) {
  size = @write(part)
  @lines.push("  {size} to {names[heir]}")
  @shares[heir] += amount / 12 * part.count
}

fn Model.happen(edit self, event: Event) {
  match event {
    :sale(source, buyer) => {
      amount = @take_from(source, names[buyer])
      @shares[buyer] += amount
    }
    :will(source, heir, part, (first, second)) => {
      amount = @take_from(source, "")
      @give_part(amount, heir, part)
      @lines.push("  the family:")
      for member in [first, second] {
        @lines.push("    {names[member]}")
        @shares[member] += amount / 12 * (12 - part.count) / 2
      }
    }
    :split(source, (first, second), part, is_blotted) => {
      amount = @take_from(source, "")
      @give_part(amount, first, part)
      @give_part(amount, second, Twelfths { count: 12 - part.count, is_blotted })
    }
    :survey(who) => if @shares[who] >= 0 {
      @lines.push("1900-01-01 {names[who]} holds {@shares[who]}/{whole} of the whole")
    }
  }
}

fn model_of(events: [Event], blots: Bool) -> Model {
  var model = Model { blots }
  for event in events { model.happen(event) }
  model
}

fn Model.examined(self) -> Findings { helpers.examined(@lines.join("\n")) }

fn exact(top: i128, bottom: i128) -> Fraction {
  Fraction.of(Integer.from_i128(top), Integer.from_i128(bottom))
}

test "the printed shares are the model's, over the least common denominator" (events: Events) {
  model = model_of(events, blots: false)
  var unit = whole
  for share in model.shares {
    var other = share.abs()
    while other != 0 { (unit, other) = (other, unit % other) }
  }

  var expected = List<Text>()
  for who, share in model.shares {
    if share != 0 { expected.push("{names[who]} {share / unit}/{whole / unit}") }
  }

  expected.push("Total {whole / unit}/{whole / unit}")
  text = report.write(model.examined())
  rows = (text.cut_text("OWNERS ON 1900-01-01\n").1 else "").cut_text("\n\n").0.lines()
  expect rows.map(row => row.words().list()[..2].join(" ")) == expected
}

// If the documents allowed two values, either might be the truth. So a value that's always the
// truth is forced.
test "nothing that's said of a blotted history is false" (events: Events) {
  model = model_of(events, blots: true)
  found = model.examined()
  truth = unknowns_in(found, name => exact(model.blotted[name], 12))
  for unknown, outcome in found.unknowns {
    expect evaluate(outcome.derived.value, truth) == truth[unknown]
    expect is_within(truth[unknown], outcome.range)
    expect (outcome.derived.value.known() is not none) == (outcome.range.low == outcome.range.high)
  }

  var unlisted = copy model.shares
  for at, owner in found.owners.rows {
    who = names.find(found.deeds.names[owner.person]) else panic("one of the four")
    expect evaluate(owner.share, truth) == exact(model.shares[who], whole)
    expect is_within(exact(model.shares[who], whole), found.titles[at].range)
    unlisted[who] = 0
  }

  expect unlisted == [0, 0, 0, 0]
  expect found.owners.total().known()?.numerator == found.owners.denominator
  for flag in found.flags {
    expect flag.problem is not (:conflict(_) | :misstated(_, _, _))
    if flag.problem is :too_large(_, _, _) { expect model.too_large.has(flag.line) }
  }
}

test "every transfer that's really too large is flagged" (events: Events, blots: Bool) {
  model = model_of(events, blots)
  flags = model.examined().flags
  for line in model.too_large {
    expect flags.any(
      flag => flag.line == line
        and flag.problem is :too_large(_, _, _) | :doubtful(_, _, _) | :empty_handed(_, _)
    )
  }
}

test "blotted sales are all filled in, if each buyer is surveyed" (sales: List<(Source, Who)>) {
  var model = Model { blots: true }
  for (source, buyer) in sales.first_items(most_events) {
    // A sale to oneself or of an empty share leaves no trace, and no survey shows a deficit.
    if source.giver == buyer or model.shares[source.giver] <= 0 or model.shares[buyer] < 0 {
      continue
    }

    model.happen(:sale(source, buyer))
    model.happen(:survey(buyer))
  }

  expect model.examined().unknowns.all(outcome => outcome.derived.value.known() is not none)
}

test "false statements never break the total" (events: Events, lies: List<(u8, Who, Count)>) {
  var model = Model { blots: true }
  for at, event in events {
    model.happen(event)
    for (after, who, count) in lies.first_items(4) {
      if after % events.size == at {
        model.lines.push("1900-01-01 {names[who]} holds {count}/12 of the whole")
      }
    }
  }

  found = model.examined()
  expect found.owners.total().known()?.numerator == found.owners.denominator
  expect report.write(found).contains("Total")
}

// Sales of illegible fractions, and then true statements. A statement may be illegible too.
test "a sale from a share that can't be negative is never in doubt" (
  sales: List<(Who, Who, Count, Bool)>,
  surveys: List<(Who, Bool)>,
) {
  var model = Model { blots: true }
  for (giver, buyer, count, is_of_share) in sales.first_items(5) {
    size = Twelfths { count: if is_of_share { count } else { count / 3 }, is_blotted: true }
    model.happen(:sale(Source { giver, size, is_of_share }, buyer))
  }

  for (who, is_blotted) in surveys.first_items(3) {
    if not is_blotted {
      model.happen(:survey(who))
    } else if 0 <= model.shares[who] <= whole {
      model.lines.push("1900-01-01 {names[who]} holds ? of the whole")
    }
  }

  found = model.examined()
  var region = solve.solve(found.history.puzzle).region
  for step in found.history.steps {
    if step.transfer.portion.base is :share_of(_) and not region.can_be_negative(step.held) {
      expect not found.flags.any(
        flag => flag.line == step.line and flag.problem is :doubtful(_, _, _)
      )
    }
  }
}

// A sale, and then a true statement of someone's share.
data Round { source: Source, buyer: Who, surveyed: Who }

// Returns the share that each round states. The sale at `padded` moves one more than it should.
fn stated_shares(rounds: [Round], fractions: [Fraction], padded: Int?) -> List<Fraction> {
  var shares = Model { blots: true }.shares.map(share => exact(share, whole))
  var stated = List<Fraction>()
  for at, round in rounds {
    giver = round.source.giver
    var amount = fractions[at]
    if round.source.is_of_share { amount = amount.times(shares[giver]) }
    if padded == at { amount = amount.plus(Fraction.one()) }
    shares[giver] = shares[giver].minus(amount)
    shares[round.buyer] = shares[round.buyer].plus(amount)
    stated.push(shares[round.surveyed])
  }

  stated
}

// A statement depends on an amount if its holder's share changes when that amount does.
test "just the statements that depend on an unsolved product are flagged as unchecked" (
  seed: u64,
  length: stories.Length,
) {
  var rng = random.new(seed), model = Model { blots: true }
  var rounds = List<Round>(), lines = List<Int?>()
  for _ in 0..length {
    size = Twelfths { count: Count(3 * rng.below(5)), is_blotted: rng.below(4) > 0 }
    source = Source { giver: Who(rng.below(4)), size, is_of_share: rng.below(4) > 0 }
    round = Round { source, buyer: Who(rng.below(4)), surveyed: Who(rng.below(4)) }
    model.happen(:sale(source, round.buyer))
    sale_line = model.lines.size
    if rng.below(2) == 0 { model.happen(:survey(round.surveyed)) }
    lines.push(if model.lines.size > sale_line { model.lines.size } else { none })
    rounds.push(round)
  }

  found = model.examined()
  sales = found.history.steps[1..]

  // A fraction that's still unknown gets a value that can't cancel another by chance.
  fractions = List.filled_by(length, at => sales[at].fraction.known() else exact(1, 101 + 2 * at))
  plain = stated_shares(rounds, fractions, padded: none)
  var expected = Set<Int>()
  for at, sale in sales {
    if rounds[at].source.is_of_share
        and sale.fraction.known() is none
        and sale.held.known() is none {
      for stated_at, share in stated_shares(rounds, fractions, padded: at) {
        if share != plain[stated_at] and lines[stated_at] is some(line) { expected.add(line) }
      }
    }
  }

  rows = rows_under("FLAGGED", found).filter(row => row.contains("checked in full"))
  expect rows.filter_map(row => row.cut(':').0.trim_prefix("line ").to_int())
    == expected.keys().sorted()
}
