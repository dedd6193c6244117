// Words the results for the notary.
import unicode
import ./deeds { Deeds }
import ./flags { Flag, Problem }
import ./history
import ./owners { Owners }

pub data Report { text: Text, has_flags: Bool }

pub fn write(deeds: Deeds) -> Report {
  traced = history.trace(deeds)
  found = flags.find(traced)
  var sections: List<Text> = []
  if not found.is_empty() { sections.push(flags_section(deeds, found)) }
  sections.push(owners_section(deeds, owners.list(traced.ledger, deeds.names)))
  Report { text: sections.join("\n"), has_flags: not found.is_empty() }
}

fn flags_section(deeds: Deeds, found: [Flag]) -> Text {
  var text = "FLAGGED\n"
  for flag in found {
    text.add("  line {flag.line}: {problem_text(deeds, flag.problem)}\n")
  }

  text
}

fn problem_text(deeds: Deeds, problem: Problem) -> Text {
  match problem {
    :too_large(giver, held, given) => {
      excess = given.minus(held)
      "{deeds.names[giver]} transfers {given.constant} of the whole but holds {held.constant}, which is {excess.constant} too much."
    }
    :empty_handed(giver, held) =>
      "{deeds.names[giver]} holds {held.constant}, and so has nothing to transfer."
    :overdivided(total) => "The parts total {total}, which is more than there is to divide."
    :underdivided(total) => "The parts total only {total}. The remainder stays with the giver."
    :no_rest => "The parts leave nothing for those who share the rest."
    :misstated(holder, stated, held) => "{deeds.names[holder]} is said to hold {stated.constant}, but the transfers give {held.constant}."
  }
}

fn owners_section(deeds: Deeds, present: Owners) -> Text {
  var rows = List<List<Text>>()
  for owner in present.rows {
    over_common = "{owner.numerator.constant}/{present.denominator}"
    lowest = "{owner.share.constant}"
    rows.push([
      deeds.names[owner.person],
      over_common,
      if lowest == over_common { "" } else { "= {lowest}" },
    ])
  }

  rows.push(["Total", "{present.total().constant}/{present.denominator}"])
  last = deeds.entries.last() else panic("there's an opening")
  "OWNERS ON {last.date}\n{indented(unicode.format_table(rows, [:left, :right]))}"
}

fn indented(text: Str) -> Text { text.lines().map(line => "  {line}\n").join("") }
