// The rules for names: which are refused, which are one person, and how they're sorted. A name is
// always shown as it was first typed.
import unicode
import ./deeds { Verb }

// Which names are refused.

pub type Role = person | branch

// Returns why this can't be a name, or none if it can. A misplaced fraction, keyword, price or
// second heir would otherwise become part of a name, and go unnoticed.
pub fn objection(name: Str, role: Role) -> Text? {
  first = name.char_list().first() else return "a name is missing"
  spelling = Spelling(name)
  if not unicode.is_letter(first)
      or spelling.has_share()
      or spelling.has_verb()
      or spelling.has_to() {
    return "\"{name}\" isn't a name"
  }

  if spelling.find_price() is not none {
    return "\"{name}\" isn't a name. A price goes in the citation"
  }

  // A branch may be "the children of Dora and Otto", or "all the rest".
  if role is :branch { return none }
  if spelling.has_several() {
    return "\"{name}\" looks like several people. List each on a line of its own"
  }

  if spelling.words.any(word => word is "rest" | "all") { "\"{name}\" isn't a name" } else { none }
}

// A name as those rules read it.
type Spelling {
  words: List<Text>,         // As typed. A keyword is in lower case, so Mary Sells is a name.
  folded_words: List<Text>,  // For the rules that hold in any case of letters.
  signs: Text,               // In NFKC, where a wide slash is a slash, and ½ has U+2044 in it.
}

fn Spelling.new(name: Str) -> Spelling {
  plain = with_plain_separators(name)
  Spelling {
    words: words_of(plain),
    folded_words: words_of(folded(plain)),
    signs: unicode.nfkc(plain),
  }
}

fn words_of(text: Str) -> List<Text> { unicode.words(text).map(word => Text(word)) }

fn Spelling.has_sign(self, signs: Str) -> Bool { @signs.chars.any(char => signs.chars.has(char)) }

// Says that it has a fraction, a decimal or the like. A colon is for the end of a branch's name.
fn Spelling.has_share(self) -> Bool {
  @has_sign("/\u{2044}\u{2215}?%:") or @words.any(word => is_decimal(word))
}

// Says that it's a share such as 0.25 or 0,25. A date such as 01.03.1850 isn't one.
fn is_decimal(word: Str) -> Bool { word.trim_prefix("0").bytes is ['.' | ',', '0'..='9', ..] }

fn Spelling.has_verb(self) -> Bool {
  @words.any(word => word == "holds" or Verb.from_word(word) is not none)
}

// In lower case, "to" is a keyword wherever it is. In any other it's only refused between two
// words, since Johnnie To is a name. If a price comes before that one, the price is what's
// reported.
fn Spelling.has_to(self) -> Bool {
  end = @find_price() else @folded_words.size - 1
  @words.has("to") or (end > 1 and @folded_words[1..end].has("to"))
}

// Returns the position of the first "for" whose next word has a digit.
fn Spelling.find_price(self) -> Int? {
  for at, word in @folded_words {
    next = @folded_words.get(at + 1) else break
    if word == "for" and next.char_list().any(char => unicode.is_digit(char)) { return at }
  }

  none
}

fn Spelling.has_several(self) -> Bool {
  @words.any(word => unicode.equals_no_case(word, "and")) or @has_sign(",;")
}

// Those that Unicode calls a comma or a semicolon, with Myanmar's and Greek's. Their wide, small
// and vertical forms are left to NFKC.
const commas = ",\u{55d}\u{60c}\u{7f8}\u{104a}\u{1363}\u{1802}\u{1808}\u{2e32}\u{2e34}\u{2e41}"
  + "\u{2e49}\u{2e4c}\u{3001}\u{a4fe}\u{a60d}\u{a6f5}\u{1144d}\u{1145a}\u{16e97}\u{1da87}"

const semicolons = ";\u{387}\u{61b}\u{1364}\u{204f}\u{2e35}\u{a6f6}\u{1da89}"

// Returns the name with a space for each parenthesis or =, and with plain commas and semicolons.
fn with_plain_separators(name: Str) -> Text {
  var text = ""
  for char in name.chars {
    typed = "{char}"
    plain = unicode.nfkc(typed)
    if plain is "(" | ")" | "=" {
      text.push(' ')
    } else if commas.contains(plain) {
      text.push(',')
    } else if semicolons.contains(plain) or semicolons.contains(typed) {
      text.push(';')
    } else {
      text.push_char(char)
    }
  }

  text
}

// Which names are one person, and their order.

// Names with the same key are one person. It has one kind each of apostrophe, hyphen and i, and no
// space beside punctuation.
pub fn person_key(name: Str) -> Text {
  // `last` is the latest character that isn't an accent.
  var key = "", last = ' '
  for typed in folded(name).chars {
    char = plainest(typed)
    if char == dot_above and last == 'i' { continue }
    if char == ' ' and unicode.is_punctuation_or_symbol(last) { continue }
    if last == ' ' and unicode.is_punctuation_or_symbol(char) { key.truncate(key.trim_end().size) }
    key.push_char(char)
    if unicode.category(char) is not :nonspacing_mark { last = char }
  }

  key
}

// A folded İ is an i with this accent.
const dot_above: Char = '\u{307}'

fn plainest(char: Char) -> Char {
  if is_apostrophe(char) { return '\'' }
  match char {
    '\u{2010}' | '\u{2011}' | '–' => '-'  // A hyphen, a no-break hyphen or an en dash.
    'ı' => 'i'
    else => char
  }
}

fn is_apostrophe(char: Char) -> Bool { char is '\'' | '’' | '‘' | '´' | '`' | 'ʼ' | '′' }

// Returns the name in a phrase such as "Anna's share".
pub fn owner_in(phrase: Str) -> Str? {
  start = try phrase.strip_suffix("s share")
  last = try start.char_list().last()
  if is_apostrophe(last) { start[..start.size - last.utf8_size()] } else { none }
}

// Owners are listed in the order of this key. It evens out only the curly apostrophe, and not all
// that `person_key` does. The others came to count as one later, and evening them out here would
// change the order of the owners in reports that a notary already has.
pub fn sort_key(name: Str) -> Text { folded(name).replace("’", "'") }

// Returns the name without its case, or what a reader can't see, such as a soft hyphen.
fn folded(name: Str) -> Text {
  var seen = ""
  for char in name.chars {
    if not unicode.is_default_ignorable(char) { seen.push_char(char) }
  }

  unicode.nfd(unicode.name_key(unicode.words(seen).join(" ")))
}
