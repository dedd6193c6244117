// Carries the shares forward through the entries.
import time
import ./deeds { Deeds, Entry, Part, Portion, Transfer, unassigned }
import ./fraction { Fraction }
import ./ledger { Ledger, Person }
import ./linear { Linear }

// A transfer, worked out. `held` is what its giver had just before, as a fraction of the whole.
pub data Step {
  line: Int,
  date: time.Date,
  source: Text,
  transfer: Transfer,
  held: Linear,
  gifts: List<Gift> = [],
  divisions: List<Division> = [],
}

// What one person receives and what they had before, as fractions of the whole. `route` leads from
// the transfer's portion down to them.
pub data Gift { receiver: Person, amount: Linear, had: Linear, route: List<Turn> }

// The fraction that one part takes. `branch` is none if the part is a person.
pub data Turn { fraction: Linear, branch: Text? }

// The list of parts below `line`. `written` is the total of their fractions.
pub data Division { line: Int, written: Fraction, shares_rest: Bool }

pub fn Step.given(self) -> Linear {
  var total = Linear.zero()
  for gift in @gifts { total = total.plus(gift.amount) }
  total
}

// What a document says that someone holds, beside what the transfers up to then give them.
pub data Statement { line: Int, holder: Person, stated: Linear, held: Linear }

pub type History {
  pub readonly ledger: Ledger,
  pub readonly steps: List<Step> = [],
  pub readonly statements: List<Statement> = [],
}

pub fn trace(deeds: Deeds) -> History {
  var history = History { ledger: Ledger.new(unassigned) }
  for entry in deeds.entries {
    match entry.act {
      :transfer(transfer) => history.transfer(entry, transfer)
      :statement(holder, portion) => history.state(entry.line, holder, portion)
    }
  }

  history
}

fn History.state(edit self, line: Int, holder: Person, portion: Portion) {
  @statements.push(Statement {
    line,
    holder,
    stated: @amount(portion),
    held: @ledger.share(holder),
  })
}

fn History.transfer(edit self, entry: Entry, transfer: Transfer) {
  held = @ledger.share(transfer.giver)
  var step = Step { line: entry.line, date: entry.date, source: entry.source, transfer, held }
  @divide(edit step, entry.line, transfer.parts, @amount(transfer.portion), [])
  for gift in step.gifts { @ledger.move(transfer.giver, gift.receiver, gift.amount) }
  @steps.push(step)
}

// Each part gets the fraction that's written, even if those don't total one.
fn History.divide(
  self,
  edit step: Step,
  line: Int,
  parts: [Part],
  amount: Linear,
  route: List<Turn>,
) {
  var written = Fraction.zero()
  for part in parts {
    if part.fraction is some(fraction) { written = written.plus(fraction) }
  }

  rest = if written.exceeds(Fraction.one()) {
    Fraction.zero()
  } else {
    Fraction.one().minus(written)
  }

  rest_takers = parts.count(part => part.fraction is none)
  step.divisions.push(Division { line, written, shares_rest: rest_takers > 0 })
  for part in parts {
    fraction = part.fraction else rest.over(Fraction.whole(rest_takers))
    received = amount.times(fraction)
    match part.taker {
      :person(receiver) => {
        turn = Turn { fraction: Linear.of(fraction), branch: none }
        had = @ledger.share(receiver)
        step.gifts.push(Gift { receiver, amount: received, had, route: copy route + [turn] })
      }
      :branch(label, inner) => {
        turn = Turn { fraction: Linear.of(fraction), branch: label }
        @divide(edit step, part.line, inner, received, copy route + [turn])
      }
    }
  }
}

// Returns the portion as a fraction of the whole.
fn History.amount(self, portion: Portion) -> Linear {
  base = match portion.base {
    :whole => Linear.one()
    :share_of(owner) => @ledger.share(owner)
  }

  base.times(portion.fraction)
}
