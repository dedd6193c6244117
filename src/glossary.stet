// Where the entries mention each illegible fraction and each product. That decides what the report
// calls it, and whether it's one of the day's own.
import ./linear { Unknown }

// A fraction goes by its name, since it has no unknown if only unused statements have it.
pub type Term = fraction(name: Text) | product(Unknown)

// The entries are gone through several times, in this order, and each time with another view.
pub type View =
  | before_ruling(line: Int)  // As some statements saw them, before the ruling on this line.
  | after_ruling(line: Int)  // As the last statements saw them, after a ruling that's past the day.
  | past_day  // As the last statements saw them, with just the day's rulings.
  | day  // Up to the report's day, as ruled then.
  | later  // The rest, which move nothing.

// The first line that had a term, in that view.
type Mention { view: View, line: Int }

pub type Glossary {
  view: View = :day,
  // Each term's mention in the day's view, or else in the last view that had it.
  mentions: Map<Term, Mention> = Map(),
  pub readonly of_day: List<Term> = [],  // In order of date.
}

pub fn Glossary.new() -> Glossary { Glossary {} }

// The mentions from now on are in this view.
pub fn Glossary.turn_to(edit self, view: View) { @view = view }

pub fn Glossary.mention(edit self, line: Int, term: Term) {
  if @is_of_day(term) or @mentions.get(term)?.view == @view { return }
  @mentions[term] = Mention { view: @view, line }
  if @view is :day { @of_day.push(term) }
}

pub fn Glossary.is_of_day(self, term: Term) -> Bool { @mentions.get(term)?.view == View.day }
pub fn Glossary.line(self, term: Term) -> Int { @mentions[term].line }

// A product is called by its line. Other rulings may give that line another product, so its name
// also says which ones it was seen under, unless they're the day's.
pub fn Glossary.name(self, term: Term) -> Text {
  if term is :fraction(name) { return name }
  Mention { view, line } = @mentions[term]
  match view {
    :before_ruling(ruling) => "amount({line} before line {ruling})"
    :after_ruling(ruling) => "amount({line} after line {ruling})"
    :past_day | :day | :later => "amount({line})"
  }
}
