// Finds the entries that need the notary's attention.
import ./deeds { Part, Written }
import ./equations { Equations }
import ./fraction { Fraction }
import ./history { History, Statement, Step, Unused }
import ./ledger { Person }
import ./linear { Linear, World }
import ./lists { Division, received }
import ./ratio
import ./region { Region }
import ./solve { Conflict, Solution }
import ./unsolved { Unsolved }

// `line` is where the problem is, which may be below the dated `entry_line`.
pub data Flag { entry_line: Int, line: Int, problem: Problem }

pub type Problem =
  | too_large(giver: Person, held: Linear, given: Linear)
  | doubtful(giver: Person, held: Linear, given: Linear)  // It depends on an unknown.
  | empty_handed(giver: Person, held: Linear)             // The giver has nothing, or a deficit.
  | overdivided(total: Linear)
  | underdivided(total: Fraction)
  | no_rest  // A division leaves nothing for those who share its rest.
  | misstated(holder: Person, stated: Linear, held: Linear)
  | stranger(Person)  // A statement names someone whom no deed does.
  | unchecked         // A statement depends on an illegible fraction of an unknown share.
  | conflict(Conflict)
  | enlarged(ruling_line: Int)  // A cut gives more than its deed names.
  | gives_nothing(name: Text)   // A deed is carried with this illegible fraction filled in as 0.

// The flags on one line are listed in this order. No line has two problems of the same rank.
fn Problem.rank(self) -> Int {
  match self {
    :too_large(_, _, _) | :doubtful(_, _, _) | :empty_handed(_, _) => 0
    :overdivided(_) | :underdivided(_) | :no_rest => 1
    :misstated(_, _, _) | :stranger(_) | :unchecked => 2
    :conflict(_) => 3
    :enlarged(_) => 4
    :gives_nothing(_) => 5
  }
}

// Says that both amounts are known, and that more is given than is held.
spec fn is_plainly_larger(given: Linear, held: Linear) -> Bool {
  given.terms.is_empty()
    and held.terms.is_empty()
    and given.constant.top() * held.constant.bottom()
      > held.constant.top() * given.constant.bottom()
}

// Says that the deed names more than its giver held, or that its gifts come to more.
pub spec fn is_too_large(step: Step, world: World) -> Bool {
  held = step.held.at(world)
  step.named.at(world).exceeds(held) or received(none, step.gifts, world).exceeds(held)
}

// Says that the step is too large in known amounts, or for some values that the region has.
//
// The second would cover the first, but nothing proves that the region has any values at all. If a
// slip in the solver left it empty, a claim about its values would hold with no deed flagged.
pub spec fn needs_flag(step: Step, region: Region) -> Bool {
  is_plainly_larger(step.given(), step.held)
    or is_plainly_larger(step.named, step.held)
    or any world: World { region.has(world) and is_too_large(step, world) }
}

spec fn is_size_of(amount: Linear, step: Step) -> Bool {
  identical(amount, step.named)
    or every world: World { amount.at(world) == received(none, step.gifts, world) }
}

// Says that it's a problem with the step's size, and has its giver and its amounts.
pub spec fn Problem.is_about(self, step: Step) -> Bool {
  opaque

  match self {
    :too_large(giver, held, amount) | :doubtful(giver, held, amount) =>
      giver == step.transfer.giver and identical(held, step.held) and is_size_of(amount, step)
    :empty_handed(giver, held) => giver == step.transfer.giver and identical(held, step.held)
    else => false
  }
}

pub spec fn is_flagged(step: Step, flags: [Flag]) -> Bool {
  any flag in flags {
    flag.line == step.line and flag.entry_line == step.line and flag.problem.is_about(step)
  }
}

// Says that the problem isn't a false alarm about a transfer or a conflict.
pub spec fn Problem.is_founded(self, region: Region, conflicts: [Conflict]) -> Bool {
  match self {
    :too_large(_, held, amount) => every world: World {
      if region.has(world) { amount.at(world).exceeds(held.at(world)) }
    }
    :conflict(conflict) => any found in conflicts { identical(found, conflict) }
    else => true
  }
}

// Returns the flags in order of line, and those on one line by rank.
pub fn find(history: History, edit solution: Solution) -> List<Flag> {
  spec was = old solution
  claim every step in history.steps {
    if needs_flag(step, was.region) { is_flagged(step, result) }
  }

  claim every flag in result { flag.problem.is_founded(was.region, was.conflicts) }
  claim identical(solution.region.limits, was.region.limits)
  claim identical(solution.equations, was.equations)

  var flags = size_flags(history.steps, edit solution.region)
  flags.append(list_flags(history.steps))
  flags.append(statement_flags(history, solution.equations, solution.conflicts))
  flags.append(stranger_flags(history.unused))
  flags.append(conflict_flags(history, solution.conflicts))
  flags.append(cut_flags(history.steps, edit solution.region))
  flags.append(zero_flags(history, solution.equations))
  flags.sorted_by(flag => (flag.line, flag.problem.rank()))
}

// For a problem on an entry's own dated line.
fn Flag.on(line: Int, take problem: Problem) -> Flag { Flag { entry_line: line, line, problem } }

// A transfer's size.

fn size_flags(steps: [Step], edit region: Region) -> List<Flag> {
  claim every step in steps {
    if needs_flag(step, old region) { is_flagged(step, result) }
  }

  claim every flag in result { flag.problem.is_founded(old region, []) }
  claim identical(region.limits, old region.limits)

  var flags = List<Flag>()
  for at, step in steps {
    invariant every done in steps[..at] {
      if needs_flag(done, old region) { is_flagged(done, flags) }
    }

    if size_problem(step, edit region) is some(problem) { flags.push(Flag.on(step.line, problem)) }
  }

  flags
}

fn size_problem(step: Step, edit region: Region) -> Problem? {
  claim if needs_flag(step, region) { result is not none }
  claim if result is some(problem) { problem.is_about(step) and problem.is_founded(region, []) }
  claim identical(region.limits, old region.limits)

  giver = step.transfer.giver
  (verdict, amount) = judge_both(step, edit region)
  match verdict {
    :covered => none
    :too_large => :too_large(giver, step.held, amount)
    :doubtful => :doubtful(giver, step.held, amount)
    :empty_handed => :empty_handed(giver, step.held)
  }
}

// From the mildest to the gravest.
type Verdict = covered | doubtful | empty_handed | too_large

// A list that doesn't total one hands out more or less than its deed names, and neither amount may
// hide the other. Returns the graver verdict and its amount, or in a tie the larger amount.
fn judge_both(step: Step, edit region: Region) -> (Verdict, Linear) {
  claim if needs_flag(step, region) { result.0 is not :covered }
  claim is_size_of(result.1, step)
  claim every world: World {
    if region.has(world) { result.0.is_right(step.held, result.1, world) }
  }

  claim identical(region.limits, old region.limits)

  held = step.held
  named = step.named
  given = step.given()
  on_given = judge(held, given, edit region)
  if given == named {
    proof linear.equal_everywhere(given, named)
    return (on_given, given)
  }

  on_named = judge(held, named, edit region)
  tells_given = if on_given == on_named {
    region.can_be_positive(given.minus(named))
  } else {
    Int(on_given) > Int(on_named)
  }

  if tells_given { (on_given, given) } else { (on_named, named) }
}

spec fn Verdict.is_right(self, held: Linear, given: Linear, world: World) -> Bool {
  match self {
    :covered => not given.at(world).exceeds(held.at(world))
    :too_large => given.at(world).exceeds(held.at(world))
    :empty_handed => held.at(world).top <= 0
    :doubtful => true
  }
}

fn judge(held: Linear, given: Linear, edit region: Region) -> Verdict {
  claim if is_plainly_larger(given, held) { result is not :covered }
  claim every world: World {
    if region.has(world) { result.is_right(held, given, world) }
  }

  claim identical(region.limits, old region.limits)

  if held.known() is some(holding) and given.known() is some(amount) {
    return judge_known(holding, amount)
  }

  if not region.can_be_positive(held) and not region.can_be_positive(given) { return :empty_handed }
  left = held.minus(given)
  if not region.can_be_negative(left) { return :covered }
  if region.highest(left).is_negative() { :too_large } else { :doubtful }
}

fn judge_known(held: Fraction, given: Fraction) -> Verdict {
  spec is_larger = given.top() * held.bottom() > held.top() * given.bottom()

  // A transfer passes exactly when its giver holds something, and at least that much.
  claim (result is :covered) == (held.top() > 0 and not is_larger)
  claim (result is :too_large) == (given.top() > 0 and is_larger)
  claim if result is :covered | :too_large {
    (result is :too_large) == given.value().exceeds(held.value())
  }

  claim if result is :empty_handed { held.top() <= 0 }

  // One that passes never leaves its giver with less than nothing.
  claim if result is :covered {
    held.top() * given.bottom() - given.top() * held.bottom() >= 0
  }

  if not held.is_positive() and not given.is_positive() { return :empty_handed }

  if given.exceeds(held) { :too_large } else { :covered }
}

// A list that doesn't total one.

fn list_flags(steps: [Step]) -> List<Flag> {
  claim every flag in result {
    flag.problem is :overdivided(_) | :underdivided(_) | :no_rest
  }

  var flags = List<Flag>()
  for step in steps {
    for division in step.divisions {
      if list_problem(division) is some(problem) {
        flags.push(Flag { entry_line: step.line, line: division.line, problem })
      }
    }
  }

  flags
}

fn list_problem(division: Division) -> Problem? {
  if division.is_overdrawn() { return :overdivided(division.total) }
  total = try division.total.known()
  if total == Fraction.one() {
    return if division.shares_rest { :no_rest } else { none }
  }

  if division.shares_rest { none } else { :underdivided(total) }
}

// Statements and conflicts.

fn statement_flags(history: History, forced: Equations, conflicts: [Conflict]) -> List<Flag> {
  claim every flag in result { flag.problem is :misstated(_, _, _) | :unchecked }

  unsolved = Unsolved(history.puzzle, forced)
  var flags = List<Flag>()
  for statement in history.statements {
    if statement_problem(statement, unsolved, conflicts) is some(problem) {
      flags.push(Flag.on(statement.line, problem))
    }
  }

  flags
}

fn statement_problem(statement: Statement, unsolved: Unsolved, conflicts: [Conflict]) -> Problem? {
  gap = statement.stated.minus(statement.held)
  if gap.known() is some(difference) and not difference.is_zero() {
    return :misstated(statement.holder, statement.stated, statement.held)
  }

  is_set_aside = conflicts.any(conflict => conflict.set_aside.has(statement.line))
  if not is_set_aside and unsolved.affects(gap) { :unchecked } else { none }
}

fn stranger_flags(statements: [Unused]) -> List<Flag> {
  claim every flag in result { flag.problem is :stranger(_) }

  statements.map(unused => Flag.on(unused.line, :stranger(unused.stranger)))
}

fn conflict_flags(history: History, conflicts: [Conflict]) -> List<Flag> {
  claim every flag in result {
    flag.problem is :conflict(conflict) and any found in conflicts { identical(found, conflict) }
  }

  var flags = List<Flag>()
  for conflict in conflicts {
    line = conflict.lines.last() else panic("a conflict has a line")
    flags.push(Flag { entry_line: history.entry_line(line), line, problem: :conflict(conflict) })
  }

  flags
}

// A cut that gives more than its deed.

fn cut_flags(steps: [Step], edit region: Region) -> List<Flag> {
  claim every flag in result { flag.problem is :enlarged(_) }
  claim identical(region.limits, old region.limits)

  var flags = List<Flag>()
  for step in steps {
    cut_by = step.cut_by else continue
    if region.lowest(step.named.minus(cut_by.written)).is_positive() {
      flags.push(Flag.on(step.line, :enlarged(cut_by.line)))
    }
  }

  flags
}

// A fraction that's filled in as 0.

// A void or later transfer has no step, and a cut one's has its new portion.
fn zero_flags(history: History, forced: Equations) -> List<Flag> {
  claim every flag in result { flag.problem is :gives_nothing(_) }

  var flags = List<Flag>()
  for step in history.steps {
    var written: List<(Int, Written)> = [(step.line, step.transfer.portion.fraction)]
    add_fractions(edit written, step.transfer.parts)
    for (line, fraction) in written {
      :illegible(name) = fraction else continue
      if forced.resolve(Linear.unknown(history.puzzle.by_name[name])).is_zero() {
        flags.push(Flag { entry_line: step.line, line, problem: :gives_nothing(name) })
      }
    }
  }

  flags
}

// Adds the fractions of these parts and their branches, each with its line.
fn add_fractions(edit written: List<(Int, Written)>, parts: [Part]) {
  for part in parts {
    if part.fraction is some(fraction) { written.push((part.line, fraction)) }
    if part.taker is :branch(_, inner) { add_fractions(edit written, inner) }
  }
}
