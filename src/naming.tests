// These go through the parser, so that each rule is tried wherever a name can stand.
import random
import ./helpers { opening, refusal }
import ./parse { parse }
import ./stories { Length }

test "an heir's line isn't taken for a name when it has a share or two people in it" {
  heir = each("Carl 0.25", "Carl 1\u{2044}4", "rest Carl", "Carl AND Dora")
  expect refusal("{opening}1901-01-01 Anna leaves her share to\n  Bert\n  {heir}")
    .starts_with("4: \"{heir}\"")
}

// The places where a person's name can stand. The first two also do for a branch's.
fn lines_with(name: Str) -> List<Text> {
  [
    "1901-01-01 Anna leaves her share to\n  {name}",
    "1901-01-01 Anna sells her share to {name}",
    "1901-01-01 {name} sells her share to Bert",
    "1901-01-01 {name} holds nothing",
    "1901-01-01 Anna holds 1/2 of {name}'s share",
  ].map(line => "{opening}{line}")
}

test "a fraction in a name is refused, however it's typed and wherever the name is" {
  fraction = each(
    "1/4",
    "1\u{2044}4",
    "1\u{2215}4",
    "１\u{ff0f}４",
    "¹\u{2044}₄",
    "¼",
    "⅛",
    "↉",
    "0.25",
    ".25",
    "0,25",
    "25%",
    "25％",
    "?",
    "？",
  )
  name = each("Carl {fraction}", "Carl ({fraction})", "Carl {fraction} Roth")
  for text in lines_with(name) { expect refusal(text).ends_with("\"{name}\" isn't a name") }
  for text in lines_with("{name}:\n    Dora")[..2] {
    expect refusal(text).ends_with("\"{name}\" isn't a name")
  }
}

test "several people or a part's keyword are refused, wherever one person is named" {
  name = each(
    "Carl and Dora",
    "Carl And Dora",
    "CARL AND DORA",
    "Carl, Dora",
    "Carl，Dora",
    "Carl；Dora",
    "rest",
    "the rest",
    "Carl rest",
    "all Carl",
  )
  for text in lines_with(name) { expect refusal(text).contains("\"{name}\"") }
}

test "a name may have dates, initials and a surname that looks like a keyword" {
  name =
    each("John Roth (1850)", "J. Roth (b. 01.03.1850)", "Mary Sells", "Jan van der Rest", "Sandy")
  for text in lines_with(name) { expect parse(text).names.has(name) }
  expect refusal("{opening}1901-01-01 Anna leaves her share to all the rest:\n  Bert") == "accepted"
}

test "names that look the same are one person" {
  name = "Anna O'Neil"
  at = each(1..=name.size)
  unseen = each("\u{ad}", "\u{200b}", "\u{200c}", "\u{200d}", "\u{2060}", "\u{feff}", "\u{fe0f}")
  pasted = "{name[..at]}{unseen}{name[at..]}".replace("'", each("'", "’"))
  for text in lines_with(pasted) {
    expect parse("{text}\n1902-01-01 {name} holds nothing").names == parse(text).names
  }
}

// Each list has the ways to type one thing.
const apostrophes: List<Text> = ["'", "’", "‘", "´", "`", "ʼ", "′"]
const hyphens: List<Text> = ["-", "\u{2010}", "\u{2011}", "–"]
const letter_i: List<Text> = ["i", "I", "ı", "İ", "I\u{307}"]
const spaces: List<Text> = ["", " ", "\u{a0} "]

fn any_of(ways: [Text], edit rng: random.Rng) -> Text { ways[rng.below(ways.size)] }

fn retyped(name: Str, edit rng: random.Rng) -> Text {
  var typed = ""
  for char in name.chars {
    is_punctuation = char is '\'' | '-' | '.' | '&' | '(' | ')'
    if is_punctuation { typed.add(any_of(spaces, edit rng)) }
    typed.add(match char {
      '\'' => any_of(apostrophes, edit rng)
      '-' => any_of(hyphens, edit rng)
      'i' => any_of(letter_i, edit rng)
      else => any_of(["{char}", "{unicode.upper_char(char)}"], edit rng)
    })

    if is_punctuation { typed.add(any_of(spaces, edit rng)) }
  }

  typed
}

// The five people of each family are nearly alike, but no two are one.
const families: List<List<Text>> = [
  ["Mary Ann", "Maryann", "Mary-Ann", "Mary'Ann", "Mary.Ann"],
  ["J.Roth", "J Roth", "J.-P.Roth", "J.Roth&Sons", "J.Roth(1850)"],
  ["ilhan işik", "ilhan isik", "ilhan i\u{301}şik", "ilhan i\u{323}şik", "ilhan d'işik"],
  ["Żak", "Zak", "Zak'", "Zak.", "Zak's"],
]

test "however each mention of a name is typed, the deeds are the same" (seed: u64, length: Length) {
  family = families[each(0..families.size)]
  var lines = stories.story(seed, length, label_count: 2, has_rulings: true).lines
  plain = parse(lines.join("\n"))
  var rng = random.new(seed), first_written = Map<Text, Text>()
  for edit line in lines {
    if line.ends_with(":") { continue }
    var words = List<Text>()
    for word in line.split(' ') {
      person = word.trim_suffix("'s")
      if stories.names.find(person) is some(who) {
        typed = retyped(family[who - 1], edit rng)
        _ = first_written.get_or_insert(person, unicode.words(typed).join(" "))
        words.push(if word == person { typed } else { "{typed}{any_of(apostrophes, edit rng)}s" })
      } else {
        words.push(word)
      }
    }

    line = words.join(" ")
  }

  found = parse(lines.join("\n"))
  expect found.entries == plain.entries
  expect found.names[1..] == plain.names[1..].map(name => first_written[name])
}

// Returns the line that's refused in each place where a person's or a branch's name can stand.
fn refused_lines(name: Str) -> List<Int?> {
  texts = lines_with(name) + copy lines_with("{name}:\n    Dora")[..2]
  texts.map(text => refusal(text).cut(':').0.to_int())
}

const refused_everywhere: List<Int?> = [3, 2, 2, 2, 2, 3, 2]

// A lower-case "to" is a keyword, which no name has anywhere.
table Word    | text: Str  | kind: Kind {
  surname     | "Roth"     | :plain
  longer_to   | "Tom"      | :plain
  accented_to | "Tô"       | :plain
  longer_for  | "Ford"     | :plain
  upper_to    | "TO"       | :to
  title_to    | "To"       | :to
  mixed_to    | "tO"       | :to
  split_to    | "T\u{ad}o" | :to
  lower_for   | "for"      | :for_word
  upper_for   | "FOR"      | :for_word
  aside_for   | "(For"     | :for_word
  number      | "300"      | :digits
  money       | "DM300"    | :digits
  year        | "(1850)"   | :digits
  wide_number | "３００"   | :digits
}

type Kind = plain | to | for_word | digits

test "a name is refused just if it has an inner to, or a price, wherever it stands" {
  words = [Word.surname, each(Word.all), each(Word.all)] + each(List<Word>(), [Word.surname])
  kinds = words.map(word => word.kind.name).join(" ")
  name = words.map(word => word.text).join(" ")
  if kinds.contains(" to ") or kinds.contains("for_word digits") {
    expect refused_lines(name) == refused_everywhere
  } else {
    expect refused_lines(name).all(line => line is none)
  }
}

// Some of these are refused anywhere, some only beside others, and some never.
const judged_words: List<Text> = [
  "Emil", "01.03.1850", "300", "0.25", ".25", "0,25", "and", "AND", "to", "To", "for", "sells",
  "holds", "rest", "all",
]

test "a parenthesis or = parts the words of a name as a space does" (seed: u64) {
  var rng = random.new(seed)
  for _ in 0..20 {
    var name = "Dora", spaced = "Dora"
    for _ in 0..=rng.below(3) {
      word = any_of(judged_words, edit rng)
      gap = any_of([" ", "(", " (", "( ", ")", ")(", "=", " = ", "（", "）", "＝"], edit rng)
      name.add("{gap}{word}")
      spaced.add(" {word}")
    }

    name.add(any_of(["", ")", " )"], edit rng))
    expect refused_lines(name) == refused_lines(spaced)
  }
}

test "a branch's name may have any script's comma, but not in a decimal" {
  comma = each(",", "，", "،", "、")
  heirs = "{opening}1901-01-01 Anna leaves her share to\n"
  expect refusal("{heirs}  Bert{comma} Carl's children:\n    Dora") == "accepted"
  expect refusal("{heirs}  the Roths(0{comma}25):\n    Dora").starts_with("3: ")
}

test "a name may begin with To, but not with a price" {
  expect refused_lines("To Kwa Wan").all(line => line is none)
  expect refused_lines("For 300 marks") == refused_everywhere
}

test "a to after a price is reported first only if it's in lower case" {
  (name, message) = each(
    ("Carl for 300 to Bert", "isn't a name"),
    ("Carl for 300 To Bert", "A price goes in the citation"),
    ("Carl Roth To Bert for 300", "isn't a name"),
  )
  expect refusal(lines_with(name)[0]).ends_with(message)
}
