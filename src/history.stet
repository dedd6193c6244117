// Carries the shares forward through the entries.
import time
import ./deeds { Base, Deeds, Entry, Part, Portion, Transfer, unassigned }
import ./equations { Equations }
import ./fraction { Fraction }
import ./ledger { Ledger, Person }
import ./linear { Linear }
import ./puzzle { Factors, Puzzle }

// A transfer, worked out. `held` is what its giver had just before and `named` is what the deed
// says it transfers, both as fractions of the whole. `fraction` is its portion's.
pub data Step {
  line: Int,
  date: time.Date,
  source: Text,
  transfer: Transfer,
  held: Linear,
  fraction: Linear,
  named: Linear,
  gifts: List<Gift> = [],
  divisions: List<Division> = [],
}

// What one person receives and what they had before, as fractions of the whole. `route` leads from
// the transfer's portion down to them.
pub data Gift { receiver: Person, amount: Linear, had: Linear, route: List<Turn> }

// The fraction that one part takes. `branch` is none if the part is a person.
pub data Turn { fraction: Linear, branch: Text? }

// The list of parts below `line`. `total` adds up their fractions, and `legible` just those that
// can be read.
pub data Division { line: Int, total: Linear, legible: Fraction, shares_rest: Bool }

pub fn Division.is_overdrawn(self) -> Bool { @legible.exceeds(Fraction.one()) }

// This differs from `named` if a list totals more or less than one.
pub fn Step.given(self) -> Linear {
  var total = Linear.zero()
  for gift in @gifts { total = total.plus(gift.amount) }
  total
}

// What a document says that someone holds, beside what the transfers up to then give them.
pub data Statement { line: Int, holder: Person, stated: Linear, held: Linear }

pub type History {
  pub readonly ledger: Ledger,
  pub readonly puzzle: Puzzle = Puzzle.new(),
  pub readonly steps: List<Step> = [],
  pub readonly statements: List<Statement> = [],
}

pub fn trace(deeds: Deeds) -> History {
  var history = History { ledger: Ledger.new(unassigned) }
  for entry in deeds.entries {
    match entry.act {
      :transfer(transfer) => history.transfer(entry, transfer)
      :statement(holder, portion) => history.state(entry.line, holder, portion)
    }
  }

  history
}

// Returns the dated line of the entry that has a statement or a list on this line.
pub fn History.entry_line(self, line: Int) -> Int {
  @steps.first_where(step => step.divisions.any(division => division.line == line))?.line else line
}

// Returns the history with what's been solved filled in. The steps go through a new ledger, so that
// the shares that are printed come from one.
pub fn History.filled_in(take self, equations: Equations) -> History {
  var filled = History { ledger: Ledger.new(unassigned), puzzle: @puzzle, statements: @statements }
  for step in take @steps { filled.record(step.filled_in(equations)) }
  filled
}

fn Step.filled_in(take self, equations: Equations) -> Step {
  var step = self
  step.held = equations.resolve(step.held)
  step.fraction = equations.resolve(step.fraction)
  step.named = equations.resolve(step.named)
  for edit division in step.divisions { division.total = equations.resolve(division.total) }
  for edit gift in step.gifts {
    gift.amount = equations.resolve(gift.amount)
    gift.had = equations.resolve(gift.had)
    for edit turn in gift.route { turn.fraction = equations.resolve(turn.fraction) }
  }

  step
}

fn History.state(edit self, line: Int, holder: Person, portion: Portion) {
  stated = @amount(line, @puzzle.fraction(line, portion.fraction), portion.base)
  held = @ledger.share(holder)
  gap = stated.minus(held)
  if gap.known() is none { @puzzle.add(:equation(line, gap)) }
  @statements.push(Statement { line, holder, stated, held })
}

fn History.transfer(edit self, entry: Entry, transfer: Transfer) {
  fraction = @puzzle.fraction(entry.line, transfer.portion.fraction)
  named = @amount(entry.line, fraction, transfer.portion.base)
  var step = Step {
    line: entry.line,
    date: entry.date,
    source: entry.source,
    transfer,
    held: @ledger.share(transfer.giver),
    fraction,
    named,
  }

  @divide(edit step, entry.line, transfer.parts, named, [])
  @record(step)
}

fn History.record(edit self, take step: Step) {
  for gift in step.gifts {
    @ledger.move(step.transfer.giver, gift.receiver, gift.amount)
  }

  @steps.push(step)
}

// Returns a portion as a fraction of the whole.
fn History.amount(edit self, line: Int, fraction: Linear, base: Base) -> Linear {
  match base {
    :whole => fraction
    :share_of(owner) => @puzzle.multiply(line, Factors { fraction, base: @ledger.share(owner) })
  }
}

fn History.divide(
  edit self,
  edit step: Step,
  line: Int,
  parts: [Part],
  amount: Linear,
  route: List<Turn>,
) {
  (division, cuts) = @cut(line, parts, amount)
  step.divisions.push(division)
  for at, part in parts {
    cut = cuts[at]
    branch: Text? = if part.taker is :branch(label, _) { label } else { none }
    longer = copy route + [Turn { fraction: cut.fraction, branch }]
    match part.taker {
      :person(receiver) => step.gifts.push(Gift {
        receiver,
        amount: cut.amount,
        had: @ledger.share(receiver),
        route: longer,
      })
      :branch(_, inner) => @divide(edit step, part.line, inner, cut.amount, longer)
    }
  }
}

// What one part takes, as a fraction of what's divided and as a fraction of the whole.
type Cut { fraction: Linear, amount: Linear }

fn Cut.minus(take self, other: Cut) -> Cut {
  Cut { fraction: @fraction.minus(other.fraction), amount: @amount.minus(other.amount) }
}

fn Cut.times(self, factor: Fraction) -> Cut {
  Cut { fraction: @fraction.times(factor), amount: @amount.times(factor) }
}

// Each part gets the fraction that's written, even if those don't total one.
fn History.cut(edit self, line: Int, parts: [Part], amount: Linear) -> (Division, List<Cut>) {
  var written = List<Cut?>(), rest = Cut { fraction: Linear.one(), amount }
  for part in parts {
    cut = @written_cut(part, amount)
    if cut is some(taken) { rest = rest.minus(taken) }
    written.push(cut)
  }

  total = Linear.one().minus(rest.fraction)
  rest_takers = parts.count(part => part.fraction is none)
  division = Division { line, total, legible: total.constant, shares_rest: rest_takers > 0 }
  if division.is_overdrawn() {
    rest = rest.times(Fraction.zero())
  } else if total.known() is none {
    // If nobody takes the rest, the document says that its parts are all that there is.
    @puzzle.add(
      if rest_takers == 0 { :equation(line, rest.fraction) } else { :limit(line, rest.fraction) }
    )
    @puzzle.add(:product(Factors { fraction: rest.fraction, base: amount }, rest.amount))
  }

  (
    division,
    written.map(cut => cut else rest.times(Fraction.one().over(Fraction.whole(rest_takers)))),
  )
}

fn History.written_cut(edit self, part: Part, amount: Linear) -> Cut? {
  fraction = @puzzle.fraction(part.line, try part.fraction)
  Cut { fraction, amount: @puzzle.multiply(part.line, Factors { fraction, base: amount }) }
}
