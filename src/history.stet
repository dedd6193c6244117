// Carries the shares forward through the entries.
import time
import ./deeds { Deeds, Entry, Portion, Transfer, unassigned }
import ./ledger { Ledger }
import ./linear { Linear }

// A transfer, worked out. `held` is what its giver had just before, and `amount` is what it names,
// both as fractions of the whole.
pub data Step {
  line: Int,
  date: time.Date,
  source: Text,
  transfer: Transfer,
  held: Linear,
  amount: Linear,
}

pub type History { pub readonly ledger: Ledger, pub readonly steps: List<Step> = [] }

pub fn trace(deeds: Deeds) -> History {
  var history = History { ledger: Ledger.new(unassigned) }
  for entry in deeds.entries {
    match entry.act {
      :transfer(transfer) => history.transfer(entry, transfer)
    }
  }

  history
}

fn History.transfer(edit self, entry: Entry, transfer: Transfer) {
  held = @ledger.share(transfer.giver)
  amount = @amount(transfer.portion)
  @ledger.move(transfer.giver, transfer.receiver, amount)
  @steps.push(Step {
    line: entry.line,
    date: entry.date,
    source: entry.source,
    transfer,
    held,
    amount,
  })
}

// Returns the portion as a fraction of the whole.
fn History.amount(self, portion: Portion) -> Linear {
  base = match portion.base {
    :whole => Linear.one()
    :share_of(owner) => @ledger.share(owner)
  }

  base.times(portion.fraction)
}
