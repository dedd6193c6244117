import ./stories { Length, Played, names }

// The flags that NOTES.md asks for, when every fraction is known.
fn plain_flags(played: Played) -> List<Text> {
  var flags = played.false_lines.map(line => "{line} misstated")
  for deed in played.deeds {
    who = "{deed.line} {names[deed.giver]} with {deed.held()}"
    if deed.size().is_positive() and deed.size().exceeds(deed.held()) {
      flags.push("{who} transfers {deed.size()}")
    } else if not deed.held().is_positive() {
      flags.push("{who} has nothing")
    }

    for split in deed.splits {
      if split.legible.exceeds(Fraction.one()) {
        flags.push("{split.line} over {split.total}")
      } else if split.total == Fraction.one() {
        if split.shares_rest { flags.push("{split.line} no rest") }
      } else if not split.shares_rest {
        flags.push("{split.line} under {split.total}")
      }
    }
  }

  flags.sorted()
}

fn shown(value: Linear) -> Text { value.describe(unknown => "?{unknown}") }

fn described(flag: Flag, people: [Text]) -> Text {
  problem = match flag.problem {
    :too_large(giver, held, given) => "{people[giver]} with {shown(held)} transfers {shown(given)}"
    :empty_handed(giver, held) => "{people[giver]} with {shown(held)} has nothing"
    :doubtful(_, _, _) => "doubtful"
    :overdivided(total) => "over {shown(total)}"
    :underdivided(total) => "under {total}"
    :no_rest => "no rest"
    :misstated(_, _, _) => "misstated"
    :conflict(_) => "conflict"
  }

  "{flag.line} {problem}"
}

// What's filled in has to fit every statement that isn't flagged, even if some were lies.
test "once every fraction is known, the flags are just the plain model's" (
  seed: u64,
  length: Length,
) {
  story = stories.story(seed, length, label_count: each(0..=2))
  found = story.examined()
  values = stories.filled_in(found) else return
  expect found.flags.map(flag => described(flag, found.deeds.names)).sorted()
    == plain_flags(story.play(values))
}

test "flags are in order of line, and each marks the entry that it's in" (
  seed: u64,
  length: Length,
) {
  found = stories.story(seed, length, label_count: 3).examined()
  lines = found.flags.map(flag => flag.line)
  expect lines.is_sorted()
  expect found.flagged_lines == Set.of(lines.map(line => stories.dated_line(line)))
}

test "every flag is printed, with a transfer's own amounts" (seed: u64, length: Length) {
  found = stories.story(seed, length, label_count: each(0, 3)).examined()
  rows = stories.section("FLAGGED", found)
  expect rows.size == found.flags.size
  for at, flag in found.flags {
    expect rows[at].starts_with("line {flag.line}: ")
    :too_large(giver, held, given) = flag.problem else continue
    if held.known() is some(holding) and given.known() is some(amount) {
      expect rows[at]
        == "line {flag.line}: {found.deeds.names[giver]} transfers {amount} of the whole "
          + "but holds {holding}, which is {amount.minus(holding)} too much."
    }
  }
}
