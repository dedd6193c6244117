// Makes up a property's documents, and plays them out plainly for any values of their illegible
// fractions. It's written from README.md and NOTES.md, and shares only fractions with the program,
// which sees just the text.
import random
import ./findings { Findings }
import ./fraction { Fraction }
import ./helpers

pub const names: List<Text> = ["(unassigned)", "Anna", "Bert", "Carl", "Dora", "Emil"]
pub const labels: List<Text> = ["?x", "?y", "?z"]

// Each entry gets this many lines of the file, so that its own are known before it's written. The
// last of them is always blank.
pub const lines_per_entry = 50

pub type Length = Int where 0 <= it <= 8

// People and labels go by their positions in `names` and `labels`.
pub type Number = legible(Fraction) | illegible(Int)
pub data Heir { line: Int, fraction: Number?, person: Int, branch: List<Heir> }

// `share_of` is none for a fraction of the whole.
pub data Portion { fraction: Number, share_of: Int? }

pub data Paper { line: Int, act: Act }
pub type Act = transfer(Transfer) | statement(holder: Int, portion: Portion) | ruling(Order)
pub data Transfer { giver: Int, portion: Portion, heirs: List<Heir> }

// A ruling on the paper at line `on`. With no `cut`, it voids that paper.
pub data Order { on: Int, cut: Portion? }

fn Paper.rules_on(self, line: Int) -> Bool { @act is :ruling(order) and order.on == line }

pub fn is_in_force(at: Int, papers: [Paper]) -> Bool {
  :ruling(order) = papers[at].act else return false
  for later in at + 1..papers.size {
    is_rival = papers[later].rules_on(papers[at].line) or papers[later].rules_on(order.on)
    if is_rival and is_in_force(later, papers) { return false }
  }

  true
}

fn ruling_on(line: Int, papers: [Paper]) -> Paper? {
  for at, paper in papers {
    if paper.rules_on(line) and is_in_force(at, papers) { return paper }
  }

  none
}

// The papers are in order of date. `truth` has the values that the labels were drawn with. `day`
// is the one that the notary asks about.
pub data Story { lines: List<Text>, papers: List<Paper>, truth: List<Fraction>, day: Text? = none }

pub fn Story.examined(self) -> Findings { helpers.examined(@lines.join("\n"), @day) }

pub fn Story.is_later(self, line: Int) -> Bool {
  @day is some(day) and @lines[dated_line(line) - 1][..10] > day
}

// The story as it was told on its day.
pub fn Story.so_far(self) -> Story {
  Story {
    lines: List.filled_by(@lines.size, at => if @is_later(at + 1) { Text("") } else { @lines[at] }),
    papers: @papers.filter(paper => not @is_later(paper.line)),
    truth: @truth,
  }
}

pub fn Story.bears_on_transfer(self, line: Int) -> Bool {
  paper = @papers.first_where(each => each.line == line) else panic("a paper")
  match paper.act {
    :transfer(_) => true
    :statement(_, _) => false
    :ruling(order) => @bears_on_transfer(order.on)
  }
}

pub fn dated_line(line: Int) -> Int { line - (line - 1) % lines_per_entry }
pub fn ratio(top: Int, bottom: Int) -> Fraction { Fraction.whole(top).over(Fraction.whole(bottom)) }

pub data Handed { receiver: Int, amount: Fraction }
pub data Split { line: Int, total: Fraction, legible: Fraction, shares_rest: Bool }

// `before` has everyone's share just before it. `cut` has the line of the ruling that cut it, and
// what it names as it's written. `blots` has the line and label of each illegible fraction that
// it's carried with.
pub data Deed {
  line: Int,
  giver: Int,
  before: List<Fraction>,
  named: Fraction,
  cut: (Int, Fraction)? = none,
  gifts: List<Handed> = [],
  splits: List<Split> = [],
  blots: List<(Int, Int)> = [],
}

pub fn Deed.held(self) -> Fraction { @before[@giver] }
pub fn Deed.given(self) -> Fraction { total(@gifts.map(gift => gift.amount)) }

pub fn Deed.size(self) -> Fraction {
  if @given().exceeds(@named) { @given() } else { @named }
}

// A line is false if it's a statement that's wrong, or has a list with an illegible part that
// doesn't add up. `strangers` has each statement that names someone whom no deed does, by its line
// and the first such person.
pub data Played {
  shares: List<Fraction>,
  deeds: List<Deed> = [],
  false_lines: List<Int> = [],
  strangers: List<(Int, Int)> = [],
}

fn has_heir(heirs: [Heir], person: Int) -> Bool {
  heirs.any(heir => if heir.branch.is_empty() {
    heir.person == person
  } else {
    has_heir(heir.branch, person)
  })
}

pub fn Story.is_stranger(self, person: Int) -> Bool {
  not @papers.any(
    paper => paper.act is :transfer(transfer)
      and (transfer.giver == person or has_heir(transfer.heirs, person))
  )
}

// The shares and deeds are those of the day, but a line is true or false whatever day is asked for.
pub fn Story.play(self, values: [Fraction]) -> Played {
  whole = @play_all(values)
  if @day is none { return whole }
  so_far = @so_far().play_all(values)
  Played { ..whole, shares: so_far.shares, deeds: so_far.deeds }
}

fn Story.play_all(self, values: [Fraction]) -> Played {
  var played = Played { shares: List.filled(names.size, Fraction.zero()) }
  played.shares[0] = Fraction.one()
  for at, paper in @papers {
    ruling = ruling_on(paper.line, @papers)
    match paper.act {
      :transfer(transfer) => played.carry(paper.line, transfer, ruling, values)
      :statement(holder, portion) => if ruling is none {
        then = if @papers[at..].any(later => later.act is :ruling(_)) {
          Story { lines: [], papers: copy @papers[..at], truth: [] }.play(values).shares
        } else {
          played.shares
        }

        people = [holder, portion.share_of else holder]
        if people.first_where(person => @is_stranger(person)) is some(stranger) {
          played.strangers.push((paper.line, stranger))
        } else if portion.amount(then, values) != then[holder] {
          played.false_lines.push(paper.line)
        }
      }
      :ruling(_) => {}
    }
  }

  played
}

// `ruling` is the one that's in force on the transfer.
fn Played.carry(edit self, line: Int, transfer: Transfer, ruling: Paper?, values: [Fraction]) {
  named = transfer.portion.amount(@shares, values)
  var deed = Deed { line, giver: transfer.giver, before: @shares, named }
  if ruling is some(paper) and paper.act is :ruling(order) and order.cut is some(portion) {
    deed.cut = (paper.line, named)
    deed.named = portion.amount(@shares, values)
  } else if transfer.portion.fraction is :illegible(label) {
    deed.blots.push((line, label))
  }

  deed.divide(line, transfer.heirs, deed.named, values, edit @false_lines)
  if ruling is not none and deed.cut is none { return }
  for gift in deed.gifts {
    @shares[deed.giver] = @shares[deed.giver].minus(gift.amount)
    @shares[gift.receiver] = @shares[gift.receiver].plus(gift.amount)
  }

  @deeds.push(deed)
}

fn Portion.amount(self, shares: [Fraction], values: [Fraction]) -> Fraction {
  base = if @share_of is some(owner) { shares[owner] } else { Fraction.one() }
  base.times(value_of(@fraction, values))
}

fn Deed.divide(
  edit self,
  line: Int,
  heirs: [Heir],
  amount: Fraction,
  values: [Fraction],
  edit false_lines: List<Int>,
) {
  written = heirs.filter_map(heir => heir.fraction)
  sum = total(written.map(number => value_of(number, values)))
  legible = total(written.filter_map(number => if number is :legible(part) { part } else { none }))
  rest_takers = heirs.size - written.size
  @splits.push(Split { line, total: sum, legible, shares_rest: rest_takers > 0 })
  is_overdrawn = legible.exceeds(Fraction.one())
  adds_up = if rest_takers > 0 { not sum.exceeds(Fraction.one()) } else { sum == Fraction.one() }
  if written.any(number => number is :illegible(_)) and not is_overdrawn and not adds_up {
    false_lines.push(line)
  }

  rest = if is_overdrawn { Fraction.zero() } else { Fraction.one().minus(sum) }
  for heir in heirs {
    if heir.fraction is some(:illegible(label)) { @blots.push((heir.line, label)) }
    part = if heir.fraction is some(number) {
      value_of(number, values)
    } else {
      rest.over(Fraction.whole(rest_takers))
    }

    if heir.branch.is_empty() {
      @gifts.push(Handed { receiver: heir.person, amount: amount.times(part) })
    } else {
      @divide(heir.line, heir.branch, amount.times(part), values, edit false_lines)
    }
  }
}

fn value_of(number: Number, values: [Fraction]) -> Fraction {
  match number {
    :legible(fraction) => fraction
    :illegible(label) => values[label]
  }
}

fn total(fractions: [Fraction]) -> Fraction {
  var sum = Fraction.zero()
  for fraction in fractions { sum = sum.plus(fraction) }
  sum
}

// Draws an opening and `length` more entries, which are out of order in the file and often share a
// date. A label may be used many times. Most lists add up and most statements are true, but not
// all. With rulings there are four more entries, and about a third of all are rulings. A day is as
// often one that entries have as one between them.
pub fn story(
  seed: u64,
  length: Length,
  label_count: Int,
  has_rulings: Bool = false,
  has_day: Bool = false,
) -> Story {
  var rng = random.new(seed)
  truth = labels.map(_ => ratio(rng.below(5), 4))
  var years: List<Int> = [1900]
  for _ in 0..length + if has_rulings { 4 } else { 0 } {
    years.insert(rng.below(years.size + 1), 1901 + rng.below(5))
  }

  lines = List.filled(years.size * lines_per_entry, Text(""))
  var author = Author { rng, label_count, has_rulings, story: Story { lines, papers: [], truth } }
  for year in 1900..=1905 {
    for position, each_year in years {
      if each_year == year { author.write_entry(position * lines_per_entry + 1, year) }
    }
  }

  if has_day {
    author.story.day =
      "{1900 + author.rng.below(6)}-{if author.one_in(2) { "01-01" } else { "12-31" }}"
  }

  author.story
}

type Author { rng: random.Rng, label_count: Int, has_rulings: Bool, story: Story, line: Int = 0 }

fn Author.one_in(edit self, times: Int) -> Bool { @rng.below(times) == 0 }
fn Author.anyone(edit self) -> Int { 1 + @rng.below(names.size - 1) }

fn Author.write(edit self, text: Str) {
  @line += 1
  @story.lines[@line - 1] = text
}

fn Author.number(edit self, most_sixths: Int) -> Number {
  if @label_count > 0 and @one_in(3) { return :illegible(@rng.below(@label_count)) }
  :legible(ratio(@rng.below(most_sixths + 1), 6))
}

fn spelled(number: Number) -> Text {
  match number {
    :legible(fraction) => "{fraction}"
    :illegible(label) => labels[label]
  }
}

fn Author.write_entry(edit self, line: Int, year: Int) {
  @line = line - 1
  shares = @story.play(@story.truth).shares
  var person = @anyone()
  for _ in 0..3 {
    if not shares[person].is_positive() { person = @anyone() }
  }

  act = if year == 1900 {
    @write_opening()
  } else if @has_rulings and @story.papers.size > 1 and @one_in(3) {
    @write_ruling(year)
  } else if @rng.below(5) < 3 {
    @write_transfer(year, person)
  } else {
    @write_statement(year, person, shares)
  }

  @story.papers.push(Paper { line, act })
}

fn Author.write_opening(edit self) -> Act {
  @write("1900-01-01 the whole belongs to")
  portion = Portion { fraction: :legible(Fraction.one()), share_of: none }
  :transfer(Transfer { giver: 0, portion, heirs: @write_heirs(depth: 1) })
}

fn Author.write_transfer(edit self, year: Int, giver: Int) -> Act {
  var portion = Portion { fraction: :legible(Fraction.one()), share_of: none }
  if not @one_in(4) { portion.share_of = giver }
  if not @one_in(4) { portion.fraction = @number(most_sixths: 7) }
  @write("{year}-01-01 {names[giver]} conveys {portion.spelled()} to")
  :transfer(Transfer { giver, portion, heirs: @write_heirs(depth: 1) })
}

fn Author.write_statement(edit self, year: Int, holder: Int, shares: [Fraction]) -> Act {
  other = @anyone()
  compares = other != holder and shares[other].is_positive() and @one_in(2)
  part = if compares { shares[holder].over(shares[other]) } else { shares[holder] }
  is_lie = part.is_negative() or @one_in(6)
  portion = Portion {
    fraction: if is_lie { @number(most_sixths: 6) } else { :legible(part) },
    share_of: if compares { other } else { none },
  }

  @write("{year}-01-01 {names[holder]} holds {portion.spelled()}")
  :statement(holder, portion)
}

// The paper that's ruled on gets its line as its citation.
fn Author.write_ruling(edit self, year: Int) -> Act {
  target = copy @story.papers[1 + @rng.below(@story.papers.size - 1)]
  on = target.line
  giver: Int? = if target.act is :transfer(transfer) { transfer.giver } else { none }
  cuts = giver is not none and @one_in(2)
  portion = Portion {
    fraction: :legible(ratio(@rng.below(7), 6)),
    share_of: if @one_in(4) { none } else { giver },
  }

  if not @story.lines[on - 1].ends_with(" [{on}]") { @story.lines[on - 1].add(" [{on}]") }
  act = if cuts { "cuts [{on}] to {portion.spelled()}" } else { "voids [{on}]" }
  @write("{year}-01-01 ruling {act}")
  :ruling(Order { on, cut: if cuts { portion } else { none } })
}

fn Portion.spelled(self) -> Text {
  base = if @share_of is some(owner) { "{names[owner]}'s share" } else { "the whole" }
  "{spelled(@fraction)} of {base}"
}

fn Author.write_heirs(edit self, depth: Int) -> List<Heir> {
  var heirs = List<Heir>(), left = Fraction.one()
  count = 1 + @rng.below(3)
  for at in 0..count {
    var fraction: Number? = if @one_in(2) { none } else { @number(most_sixths: 4) }
    if at == count - 1 and fraction is not none and not left.is_negative() and not @one_in(4) {
      fraction = :legible(left)
    }

    if fraction is some(number) { left = left.minus(value_of(number, @story.truth)) }
    person = @anyone()
    is_branch = depth < 3 and @one_in(5)
    start = if fraction is some(number) { "{spelled(number)} to " } else { "" }
    @write(
      "{"  ".repeat(depth)}{start}{names[person]}{if is_branch { "'s children:" } else { "" }}"
    )
    line = @line
    branch = if is_branch { @write_heirs(depth + 1) } else { List<Heir>() }
    heirs.push(Heir { line, fraction, person, branch })
  }

  heirs
}

// Returns the values of the labels, if the program filled in all that are used.
pub fn filled_in(found: Findings) -> List<Fraction>? {
  var values = List.filled(labels.size, Fraction.zero())
  for unknown, origin in found.history.puzzle.origins {
    value = try found.unknowns[unknown].derived.value.known()
    if origin is :fraction(name) and labels.find(name) is some(label) { values[label] = value }
  }

  values
}

// Returns the citation of the paper on this line, as it ends a row of the report.
pub fn Story.citation(self, line: Int) -> Text {
  if @papers.any(paper => paper.rules_on(line)) { " [{line}]" } else { "" }
}
