// Makes up a property's documents, and plays them out plainly for any values of their illegible
// fractions. It's written from README.md and NOTES.md, and shares only fractions with the program,
// which sees just the text.
import random
import ./findings { Findings }
import ./fraction { Fraction }
import ./helpers

pub const names: List<Text> = ["(unassigned)", "Anna", "Bert", "Carl", "Dora", "Emil"]
pub const labels: List<Text> = ["?x", "?y", "?z"]

// Each entry gets this many lines of the file, so that its own are known before it's written. The
// last of them is always blank.
pub const lines_per_entry = 50

pub type Length = Int where 0 <= it <= 8

// People and labels go by their positions in `names` and `labels`.
pub type Number = legible(Fraction) | illegible(Int)
pub data Heir { line: Int, fraction: Number?, person: Int, branch: List<Heir> }

// With no heirs, it's a statement of what `person` holds, unless it's a ruling.
pub data Paper {
  line: Int,
  person: Int,
  fraction: Number,
  share_of: Int?,
  heirs: List<Heir>,
  order: Order? = none,
}

// A ruling on the paper at line `on`. A cut is to the ruling's own `fraction` and `share_of`.
pub data Order { on: Int, cuts: Bool }

pub fn is_in_force(at: Int, papers: [Paper]) -> Bool {
  order = papers[at].order else return false
  for later in at + 1..papers.size {
    on = papers[later].order?.on else continue
    if (on == papers[at].line or on == order.on) and is_in_force(later, papers) { return false }
  }

  true
}

fn ruling_on(line: Int, papers: [Paper]) -> Paper? {
  for at, paper in papers {
    if paper.order?.on == line and is_in_force(at, papers) { return paper }
  }

  none
}

// The papers are in order of date. `truth` has the values that the labels were drawn with. `day`
// is the one that the notary asks about.
pub data Story { lines: List<Text>, papers: List<Paper>, truth: List<Fraction>, day: Text? = none }

pub fn Story.examined(self) -> Findings { helpers.examined(@lines.join("\n"), @day) }

pub fn Story.is_later(self, line: Int) -> Bool {
  @day is some(day) and @lines[dated_line(line) - 1][..10] > day
}

// The story as it was told on its day.
pub fn Story.so_far(self) -> Story {
  Story {
    lines: List.filled_by(@lines.size, at => if @is_later(at + 1) { Text("") } else { @lines[at] }),
    papers: @papers.filter(paper => not @is_later(paper.line)),
    truth: @truth,
  }
}

pub fn Story.bears_on_transfer(self, line: Int) -> Bool {
  paper = @papers.first_where(each => each.line == line) else panic("a paper")
  if paper.order is some(order) { @bears_on_transfer(order.on) } else { not paper.heirs.is_empty() }
}

pub fn dated_line(line: Int) -> Int { line - (line - 1) % lines_per_entry }
pub fn ratio(top: Int, bottom: Int) -> Fraction { Fraction.whole(top).over(Fraction.whole(bottom)) }

pub data Handed { receiver: Int, amount: Fraction }
pub data Split { line: Int, total: Fraction, legible: Fraction, shares_rest: Bool }

// `before` has everyone's share just before it. `cut` has the line of the ruling that cut it, and
// what it names as it's written. `blots` has the line and label of each illegible fraction that
// it's carried with.
pub data Deed {
  line: Int,
  giver: Int,
  before: List<Fraction>,
  named: Fraction,
  cut: (Int, Fraction)? = none,
  gifts: List<Handed> = [],
  splits: List<Split> = [],
  blots: List<(Int, Int)> = [],
}

pub fn Deed.held(self) -> Fraction { @before[@giver] }
pub fn Deed.given(self) -> Fraction { total(@gifts.map(gift => gift.amount)) }

pub fn Deed.size(self) -> Fraction {
  if @given().exceeds(@named) { @given() } else { @named }
}

// A line is false if it's a statement that's wrong, or has a list with an illegible part that
// doesn't add up. `strangers` has each statement that names someone whom no deed does, by its line
// and the first such person.
pub data Played {
  shares: List<Fraction>,
  deeds: List<Deed> = [],
  false_lines: List<Int> = [],
  strangers: List<(Int, Int)> = [],
}

fn has_heir(heirs: [Heir], person: Int) -> Bool {
  heirs.any(heir => if heir.branch.is_empty() {
    heir.person == person
  } else {
    has_heir(heir.branch, person)
  })
}

pub fn Story.is_stranger(self, person: Int) -> Bool {
  not @papers.any(
    paper => not paper.heirs.is_empty()
      and (paper.person == person or has_heir(paper.heirs, person))
  )
}

// The shares and deeds are those of the day, but a line is true or false whatever day is asked for.
pub fn Story.play(self, values: [Fraction]) -> Played {
  whole = @play_all(values)
  if @day is none { return whole }
  so_far = @so_far().play_all(values)
  Played { ..whole, shares: so_far.shares, deeds: so_far.deeds }
}

fn Story.play_all(self, values: [Fraction]) -> Played {
  var played = Played { shares: List.filled(names.size, Fraction.zero()) }
  played.shares[0] = Fraction.one()
  for at, paper in @papers {
    ruling = ruling_on(paper.line, @papers)
    if paper.heirs.is_empty() {
      if paper.order is not none or ruling is not none { continue }
      then = if @papers[at..].any(later => later.order is not none) {
        Story { lines: [], papers: copy @papers[..at], truth: [] }.play(values).shares
      } else {
        played.shares
      }

      people = [paper.person, paper.share_of else paper.person]
      if people.first_where(person => @is_stranger(person)) is some(stranger) {
        played.strangers.push((paper.line, stranger))
      } else if paper.amount(then, values) != then[paper.person] {
        played.false_lines.push(paper.line)
      }

      continue
    }

    named = paper.amount(played.shares, values)
    var deed = Deed { line: paper.line, giver: paper.person, before: played.shares, named }
    if ruling is some(cut) and cut.order?.cuts == true {
      deed.cut = (cut.line, named)
      deed.named = cut.amount(played.shares, values)
    } else if paper.fraction is :illegible(label) {
      deed.blots.push((paper.line, label))
    }

    deed.divide(paper.line, paper.heirs, deed.named, values, edit played.false_lines)
    if ruling is not none and deed.cut is none { continue }
    for gift in deed.gifts {
      played.shares[deed.giver] = played.shares[deed.giver].minus(gift.amount)
      played.shares[gift.receiver] = played.shares[gift.receiver].plus(gift.amount)
    }

    played.deeds.push(deed)
  }

  played
}

fn Paper.amount(self, shares: [Fraction], values: [Fraction]) -> Fraction {
  base = if @share_of is some(owner) { shares[owner] } else { Fraction.one() }
  base.times(value_of(@fraction, values))
}

fn Deed.divide(
  edit self,
  line: Int,
  heirs: [Heir],
  amount: Fraction,
  values: [Fraction],
  edit false_lines: List<Int>,
) {
  written = heirs.filter_map(heir => heir.fraction)
  sum = total(written.map(number => value_of(number, values)))
  legible = total(written.filter_map(number => if number is :legible(part) { part } else { none }))
  rest_takers = heirs.size - written.size
  @splits.push(Split { line, total: sum, legible, shares_rest: rest_takers > 0 })
  is_overdrawn = legible.exceeds(Fraction.one())
  adds_up = if rest_takers > 0 { not sum.exceeds(Fraction.one()) } else { sum == Fraction.one() }
  if written.any(number => number is :illegible(_)) and not is_overdrawn and not adds_up {
    false_lines.push(line)
  }

  rest = if is_overdrawn { Fraction.zero() } else { Fraction.one().minus(sum) }
  for heir in heirs {
    if heir.fraction is some(:illegible(label)) { @blots.push((heir.line, label)) }
    part = if heir.fraction is some(number) {
      value_of(number, values)
    } else {
      rest.over(Fraction.whole(rest_takers))
    }

    if heir.branch.is_empty() {
      @gifts.push(Handed { receiver: heir.person, amount: amount.times(part) })
    } else {
      @divide(heir.line, heir.branch, amount.times(part), values, edit false_lines)
    }
  }
}

fn value_of(number: Number, values: [Fraction]) -> Fraction {
  match number {
    :legible(fraction) => fraction
    :illegible(label) => values[label]
  }
}

fn total(fractions: [Fraction]) -> Fraction {
  var sum = Fraction.zero()
  for fraction in fractions { sum = sum.plus(fraction) }
  sum
}

// Draws an opening and `length` more entries, which are out of order in the file and often share a
// date. A label may be used many times. Most lists add up and most statements are true, but not
// all. With rulings there are four more entries, and about a third of all are rulings. A day is as
// often one that entries have as one between them.
pub fn story(
  seed: u64,
  length: Length,
  label_count: Int,
  has_rulings: Bool = false,
  has_day: Bool = false,
) -> Story {
  var rng = random.new(seed)
  truth = labels.map(_ => ratio(rng.below(5), 4))
  var years: List<Int> = [1900]
  for _ in 0..length + if has_rulings { 4 } else { 0 } {
    years.insert(rng.below(years.size + 1), 1901 + rng.below(5))
  }

  lines = List.filled(years.size * lines_per_entry, Text(""))
  var author = Author { rng, label_count, has_rulings, story: Story { lines, papers: [], truth } }
  for year in 1900..=1905 {
    for position, each_year in years {
      if each_year == year { author.write_entry(position * lines_per_entry + 1, year) }
    }
  }

  if has_day {
    author.story.day =
      "{1900 + author.rng.below(6)}-{if author.one_in(2) { "01-01" } else { "12-31" }}"
  }

  author.story
}

type Author { rng: random.Rng, label_count: Int, has_rulings: Bool, story: Story, line: Int = 0 }

fn Author.one_in(edit self, times: Int) -> Bool { @rng.below(times) == 0 }
fn Author.anyone(edit self) -> Int { 1 + @rng.below(names.size - 1) }

fn Author.write(edit self, text: Str) {
  @line += 1
  @story.lines[@line - 1] = text
}

fn Author.number(edit self, most_sixths: Int) -> Number {
  if @label_count > 0 and @one_in(3) { return :illegible(@rng.below(@label_count)) }
  :legible(ratio(@rng.below(most_sixths + 1), 6))
}

fn spelled(number: Number) -> Text {
  match number {
    :legible(fraction) => "{fraction}"
    :illegible(label) => labels[label]
  }
}

fn Author.write_entry(edit self, line: Int, year: Int) {
  @line = line - 1
  shares = @story.play(@story.truth).shares
  var person = @anyone()
  for _ in 0..3 {
    if not shares[person].is_positive() { person = @anyone() }
  }

  var paper = Paper { line, person, fraction: :legible(Fraction.one()), share_of: none, heirs: [] }
  if year == 1900 {
    paper.person = 0
    @write("1900-01-01 the whole belongs to")
    paper.heirs = @write_heirs(depth: 1)
  } else if @has_rulings and @story.papers.size > 1 and @one_in(3) {
    paper = @write_ruling(line, year)
  } else if @rng.below(5) < 3 {
    if not @one_in(4) { paper.share_of = person }
    if not @one_in(4) { paper.fraction = @number(most_sixths: 7) }
    @write("{year}-01-01 {names[person]} conveys {portion(paper)} to")
    paper.heirs = @write_heirs(depth: 1)
  } else {
    other = @anyone()
    if other != person and shares[other].is_positive() and @one_in(2) { paper.share_of = other }
    part = if paper.share_of is none { shares[person] } else { shares[person].over(shares[other]) }
    is_lie = part.is_negative() or @one_in(6)
    paper.fraction = if is_lie { @number(most_sixths: 6) } else { :legible(part) }
    @write("{year}-01-01 {names[person]} holds {portion(paper)}")
  }

  @story.papers.push(paper)
}

// The paper that's ruled on gets its line as its citation.
fn Author.write_ruling(edit self, line: Int, year: Int) -> Paper {
  target = copy @story.papers[1 + @rng.below(@story.papers.size - 1)]
  order = Order { on: target.line, cuts: not target.heirs.is_empty() and @one_in(2) }
  paper = Paper {
    line,
    person: target.person,
    fraction: :legible(ratio(@rng.below(7), 6)),
    share_of: if @one_in(4) { none } else { target.person },
    heirs: [],
    order,
  }

  if not @story.lines[order.on - 1].ends_with(" [{order.on}]") {
    @story.lines[order.on - 1].add(" [{order.on}]")
  }

  act = if order.cuts { "cuts [{order.on}] to {portion(paper)}" } else { "voids [{order.on}]" }
  @write("{year}-01-01 ruling {act}")
  paper
}

fn portion(paper: Paper) -> Text {
  base = if paper.share_of is some(owner) { "{names[owner]}'s share" } else { "the whole" }
  "{spelled(paper.fraction)} of {base}"
}

fn Author.write_heirs(edit self, depth: Int) -> List<Heir> {
  var heirs = List<Heir>(), left = Fraction.one()
  count = 1 + @rng.below(3)
  for at in 0..count {
    var fraction: Number? = if @one_in(2) { none } else { @number(most_sixths: 4) }
    if at == count - 1 and fraction is not none and not left.is_negative() and not @one_in(4) {
      fraction = :legible(left)
    }

    if fraction is some(number) { left = left.minus(value_of(number, @story.truth)) }
    person = @anyone()
    is_branch = depth < 3 and @one_in(5)
    start = if fraction is some(number) { "{spelled(number)} to " } else { "" }
    @write(
      "{"  ".repeat(depth)}{start}{names[person]}{if is_branch { "'s children:" } else { "" }}"
    )
    line = @line
    branch = if is_branch { @write_heirs(depth + 1) } else { List<Heir>() }
    heirs.push(Heir { line, fraction, person, branch })
  }

  heirs
}

// Returns the values of the labels, if the program filled in all that are used.
pub fn filled_in(found: Findings) -> List<Fraction>? {
  var values = List.filled(labels.size, Fraction.zero())
  for unknown, origin in found.history.puzzle.origins {
    value = try found.unknowns[unknown].derived.value.known()
    if labels.find(origin.name) is some(label) { values[label] = value }
  }

  values
}

// Returns the citation of the paper on this line, as it ends a row of the report.
pub fn Story.citation(self, line: Int) -> Text {
  if @papers.any(paper => paper.order?.on == line) { " [{line}]" } else { "" }
}
