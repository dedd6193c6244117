// The program finds a chain backward from its owner. This model hands titles forward from the
// opening, as people do with the papers.
import ./fraction { Fraction }
import ./helpers { rows_under }
import ./stories { Deed, Length, Played, Story, names }

// Returns the positions of the deeds and gifts in the owner's chain.
fn plain_chain(owner: Int, deeds: [Deed], flagged: Set<Int>) -> List<(Int, Int)> {
  var titles = List.filled(names.size, Set<(Int, Int)>())
  for deed_at, deed in deeds {
    source = titles[deed.giver]
    for gift in deed.gifts {
      if deed.before[gift.receiver].is_zero() { titles[gift.receiver] = Set() }
    }

    for gift_at, gift in deed.gifts {
      titles[gift.receiver].add_all(source)
      titles[gift.receiver].add((deed_at, gift_at))
      if deed.giver == owner or flagged.has(deed.line) {
        titles[deed.giver].add((deed_at, gift_at))
      }
    }
  }

  titles[owner].keys().sorted()
}

fn owners_by_name(played: Played) -> List<Int> {
  List.filled_by(names.size, who => who).filter(who => not played.shares[who].is_zero())
}

// A link as it's printed, up to its arithmetic.
fn link_text(story: Story, deed: Deed, gift_at: Int, is_flagged: Bool) -> Text {
  gift = deed.gifts[gift_at]
  act = if deed.giver == 0 {
    "{names[gift.receiver]} starts with {gift.amount}"
  } else {
    "{names[deed.giver]} conveys {gift.amount} to {names[gift.receiver]}"
  }

  var marks = story.citation(deed.line)
  if deed.cut is some((line, _)) { marks.add(" CUT by line {line}") }
  if is_flagged { marks.add(" FLAGGED") }
  "{story.lines[deed.line - 1][..10]} line {deed.line} {act}{marks}"
}

// Takes the arithmetic out of a printed link, after checking that it gives the link's amount.
fn without_working(row: Str) -> Text {
  (act, some(rest)) = row.cut(':') else return row
  var product = Fraction.one()
  end = rest.bytes.find_bytes(" [") else rest.bytes.find_bytes(" FLAGGED") else rest.size
  for word in rest[..end].words() {
    if number(word) is some(factor) { product = product.times(factor) }
  }

  expect act.words().filter_map(word => number(word)).last() == product
  "{act}{rest[end..]}"
}

fn number(word: Str) -> Fraction? {
  if word.strip_prefix("-") is some(size) {
    Fraction.parse(size)?.negated()
  } else {
    Fraction.parse(word)
  }
}

test "the printed chains are the plain model's, and their arithmetic holds" (
  seed: u64,
  length: Length,
) {
  story = stories.story(
    seed,
    length,
    label_count: each(0..=1),
    has_rulings: each(false, true),
    has_day: each(false, true),
  )
  found = story.examined()
  played = story.play(stories.filled_in(found) else return)
  var expected = List<Text>()
  for owner in owners_by_name(played) {
    expected.push("{names[owner]} holds {played.shares[owner]}")
    for (deed_at, gift_at) in plain_chain(owner, played.deeds, found.flagged_lines) {
      deed = played.deeds[deed_at]
      expected.push(link_text(story, deed, gift_at, found.flagged_lines.has(deed.line)))
    }
  }

  expect rows_under("CHAINS OF TITLE", found).map(row => without_working(row)) == expected
}

test "each owner is printed with their share, and the flagged deeds that it rests on" (
  seed: u64,
  length: Length,
) {
  story = stories.story(
    seed,
    length,
    label_count: each(0..=1),
    has_rulings: each(false, true),
    has_day: each(false, true),
  )
  found = story.examined()
  played = story.play(stories.filled_in(found) else return)
  rows = rows_under("OWNERS ON", found)
  present = owners_by_name(played)
  expect rows.size == present.size + 1
  denominator = found.owners.denominator
  expect rows[present.size] == "Total {denominator}/{denominator}"
  for at, owner in present {
    words = rows[at].words().list()
    expect words[0] == names[owner] and words[1].ends_with("/{denominator}")
    expect number(words[1]) == played.shares[owner]
    var clouds = plain_chain(owner, played.deeds, found.flagged_lines)
      .map(((deed_at, _)) => played.deeds[deed_at].line)
      .filter(line => found.flagged_lines.has(line))
    clouds.dedup()
    cited = rows[at].cut_text("rests on flagged").1 else ""
    expect cited.words().filter_map(word => word.trim_suffix(",").to_int()) == clouds
  }
}

// While a share is unknown it may not have been zero, so a chain can have more than the model's.
test "an unsolved fraction drops no link from a chain" (seed: u64, length: Length) {
  story = stories.story(
    seed,
    length,
    label_count: 3,
    has_rulings: each(false, true),
    has_day: each(false, true),
  )
  found = story.examined()
  played = story.play(story.truth)
  if not played.false_lines.is_empty() { return }
  for at, row in found.owners.rows {
    owner = names.find(found.deeds.names[row.person]) else panic("a name")
    for (step, gift) in plain_chain(owner, played.deeds, found.flagged_lines) {
      expect found.titles[at].chain.has(Link { step, gift })
    }
  }
}
