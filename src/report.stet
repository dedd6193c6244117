// Words the results for the notary.
import unicode
import ./deeds { Deeds }
import ./history
import ./owners { Owners }

pub data Report { text: Text }

pub fn write(deeds: Deeds) -> Report {
  present = owners.list(history.trace(deeds).ledger, deeds.names)
  Report { text: owners_section(deeds, present) }
}

fn owners_section(deeds: Deeds, present: Owners) -> Text {
  var rows = List<List<Text>>()
  for owner in present.rows {
    over_common = "{owner.numerator.constant}/{present.denominator}"
    lowest = "{owner.share.constant}"
    rows.push([
      deeds.names[owner.person],
      over_common,
      if lowest == over_common { "" } else { "= {lowest}" },
    ])
  }

  rows.push(["Total", "{present.total().constant}/{present.denominator}"])
  last = deeds.entries.last() else panic("there's an opening")
  "OWNERS ON {last.date}\n{indented(unicode.format_table(rows, [:left, :right]))}"
}

fn indented(text: Str) -> Text { text.lines().map(line => "  {line}\n").join("") }
