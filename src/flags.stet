// Finds the entries that need the notary's attention.
import ./fraction { Fraction }
import ./history { Division, History, Step }
import ./ledger { Person }
import ./linear { Linear }
import ./region { Region }
import ./solve { Conflict, Solution }

// `line` is where the problem is, which may be below the dated `entry_line`.
pub data Flag { entry_line: Int, line: Int, problem: Problem }

pub type Problem =
  | too_large(giver: Person, held: Linear, given: Linear)
  | doubtful(giver: Person, held: Linear, given: Linear)  // It depends on an unknown.
  | empty_handed(giver: Person, held: Linear)             // The giver has nothing, or a deficit.
  | overdivided(total: Fraction)
  | underdivided(total: Fraction)
  | no_rest  // A division leaves nothing for those who share its rest.
  | misstated(holder: Person, stated: Linear, held: Linear)
  | conflict(Conflict)

// From the mildest to the gravest.
type Verdict = covered | doubtful | empty_handed | too_large

// Says that both amounts are known, and that more is given than is held.
spec fn is_plainly_larger(given: Linear, held: Linear) -> Bool {
  given.terms.is_empty()
    and held.terms.is_empty()
    and given.constant.top() * held.constant.bottom()
      > held.constant.top() * given.constant.bottom()
}

pub fn find(history: History, edit solution: Solution) -> List<Flag> {
  claim every step in history.steps {
    if is_plainly_larger(step.given(), step.held) { result.any(flag => flag.line == step.line) }
  }

  var flags = List<Flag>()
  for at, step in history.steps {
    invariant every done in history.steps[..at] {
      if is_plainly_larger(done.given(), done.held) { flags.any(flag => flag.line == done.line) }
    }

    if transfer_problem(step, edit solution.region) is some(problem) {
      flags.push(Flag { entry_line: step.line, line: step.line, problem })
    }

    for division in step.divisions {
      if division_problem(division) is some(problem) {
        flags.push(Flag { entry_line: step.line, line: division.line, problem })
      }
    }
  }

  for statement in history.statements {
    if statement.stated.minus(statement.held).known() is some(gap) and not gap.is_zero() {
      problem = Problem.misstated(statement.holder, statement.stated, statement.held)
      flags.push(Flag { entry_line: statement.line, line: statement.line, problem })
    }
  }

  for conflict in solution.conflicts {
    line = conflict.lines.last() else panic("a conflict has a line")
    flags.push(Flag { entry_line: history.entry_line(line), line, problem: :conflict(conflict) })
  }

  flags.sorted_by(flag => flag.line)
}

fn division_problem(division: Division) -> Problem? {
  if division.is_overdrawn() { return :overdivided(division.legible) }
  total = try division.total.known()
  if total == Fraction.one() {
    return if division.shares_rest { :no_rest } else { none }
  }

  if division.shares_rest { none } else { :underdivided(total) }
}

fn transfer_problem(step: Step, edit region: Region) -> Problem? {
  claim if is_plainly_larger(step.given(), step.held) { result is not none }

  giver = step.transfer.giver
  (verdict, amount) = judge_both(step.held, step.named, step.given(), edit region)
  match verdict {
    :covered => none
    :too_large => :too_large(giver, step.held, amount)
    :doubtful => :doubtful(giver, step.held, amount)
    :empty_handed => :empty_handed(giver, step.held)
  }
}

// A list that doesn't total one hands out more or less than its deed names, and neither amount may
// hide the other. Returns the graver verdict and its amount, or in a tie the larger amount.
fn judge_both(
  held: Linear,
  named: Linear,
  given: Linear,
  edit region: Region,
) -> (Verdict, Linear) {
  on_given = judge(held, given, edit region)
  surplus = given.minus(named)
  if surplus.is_zero() { return (on_given, given) }
  on_named = judge(held, named, edit region)
  tells_given = if on_given == on_named {
    region.can_be_positive(surplus)
  } else {
    Int(on_given) > Int(on_named)
  }

  if tells_given { (on_given, given) } else { (on_named, named) }
}

fn judge(held: Linear, given: Linear, edit region: Region) -> Verdict {
  if held.known() is some(holding) and given.known() is some(amount) {
    return judge_known(holding, amount)
  }

  if not region.can_be_positive(held) and not region.can_be_positive(given) { return :empty_handed }
  left = held.minus(given)
  if not region.can_be_negative(left) { return :covered }
  if region.highest(left).is_negative() { :too_large } else { :doubtful }
}

fn judge_known(held: Fraction, given: Fraction) -> Verdict {
  spec is_larger = given.top() * held.bottom() > held.top() * given.bottom()

  // A transfer passes exactly when its giver holds something, and at least that much.
  claim (result is :covered) == (held.top() > 0 and not is_larger)
  claim (result is :too_large) == (given.top() > 0 and is_larger)

  // One that passes never leaves its giver with less than nothing.
  claim if result is :covered {
    held.top() * given.bottom() - given.top() * held.bottom() >= 0
  }

  if not held.is_positive() and not given.is_positive() { return :empty_handed }

  if given.exceeds(held) { :too_large } else { :covered }
}
