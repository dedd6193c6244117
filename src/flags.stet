// Finds the entries that need the notary's attention.
import ./fraction { Fraction }
import ./history { History, Step }
import ./ledger { Person }
import ./linear { Linear }

pub data Flag { line: Int, problem: Problem }

pub type Problem =
  | too_large(giver: Person, held: Linear, given: Linear)
  | empty_handed(giver: Person, held: Linear)  // The giver has nothing, or a deficit.

type Verdict = covered | too_large | empty_handed

pub fn find(history: History) -> List<Flag> {
  history.steps.filter_map(step => Flag { line: step.line, problem: try transfer_problem(step) })
}

fn transfer_problem(step: Step) -> Problem? {
  giver = step.transfer.giver
  match judge(step.held.constant, step.amount.constant) {
    :covered => none
    :too_large => :too_large(giver, step.held, step.amount)
    :empty_handed => :empty_handed(giver, step.held)
  }
}

fn judge(held: Fraction, given: Fraction) -> Verdict {
  // A transfer is called too large exactly when it is.
  claim (result is :too_large) == (given.top() * held.bottom() > held.top() * given.bottom())

  // One that passes never leaves its giver with less than nothing.
  claim if result is :covered {
    held.top() * given.bottom() - given.top() * held.bottom() >= 0
  }

  if given.exceeds(held) { return :too_large }
  if held.exceeds(Fraction.zero()) { :covered } else { :empty_handed }
}
