// Carries the shares forward through the entries.
import ./deeds { Deeds, Entry, Portion, Transfer, unassigned }
import ./ledger { Ledger }
import ./linear { Linear }

pub type History { pub readonly ledger: Ledger }

pub fn trace(deeds: Deeds) -> History {
  var history = History { ledger: Ledger.new(unassigned) }
  for entry in deeds.entries {
    match entry.act {
      :transfer(transfer) => history.transfer(transfer)
    }
  }

  history
}

fn History.transfer(edit self, transfer: Transfer) {
  @ledger.move(transfer.giver, transfer.receiver, @amount(transfer.portion))
}

// Returns the portion as a fraction of the whole.
fn History.amount(self, portion: Portion) -> Linear {
  base = match portion.base {
    :whole => Linear.one()
    :share_of(owner) => @ledger.share(owner)
  }

  base.times(portion.fraction)
}
