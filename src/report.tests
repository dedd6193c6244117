import ./helpers { halves, section }

// Returns the links of one owner's chain, without their dates.
fn chain_of(owner: Str, entries: Str) -> List<Text> {
  lines = section("CHAINS", entries)
  start = lines.find_where(line => line.starts_with("{owner} holds")) else panic("an owner")
  links = lines[start + 1..]
  size = links.find_where(line => not line[0].is_digit()) else links.size
  links[..size].map(link => "{link[11..]}")
}

test "a transfer of exactly the giver's holding isn't flagged" {
  entries = "{halves}1910-01-01 Anna sells 1/2 of the whole to Carl"
  expect section("FLAGGED", entries) == []
  expect section("OWNERS", entries) == ["Bert 1/2", "Carl 1/2", "Total 2/2"]
}

test "a larger transfer is flagged, and carried as written" {
  entries = "{halves}1910-01-01 Anna sells {each("2/3 of the whole", "4/3 of her share")} to Carl"
  expect section("FLAGGED", entries)
    == ["line 3: Anna transfers 2/3 of the whole but holds 1/2, which is 1/6 too much."]
  expect section("OWNERS", entries) == [
    "Anna -1/6 rests on flagged line 3",
    "Bert 3/6 = 1/2",
    "Carl 4/6 = 2/3 rests on flagged line 3",
    "Total 6/6",
  ]
}

test "a later purchase doesn't excuse an earlier sale" {
  entries = halves + """
    1920-01-01 Bert sells his share to Anna
    1910-01-01 Anna sells the whole to Carl
    """
  expect section("FLAGGED", entries)
    == ["line 4: Anna transfers 1 of the whole but holds 1/2, which is 1/2 too much."]
}

test "a giver with nothing to give is flagged, as a misspelled one would be" {
  expect section("FLAGGED", "{halves}1910-01-01 Ana leaves her share to Carl")
    == ["line 3: Ana holds 0, and so has nothing to transfer."]
}

test "a deficit that's passed on is flagged again" {
  entries = halves + """
    1910-01-01 Anna sells 2/3 of the whole to Carl
    1920-01-01 Anna leaves her share to Dora
    """
  expect section("FLAGGED", entries)[1]
    == "line 4: Anna holds -1/6, and so has nothing to transfer."
  expect section("OWNERS", entries).has("Dora -1/6 rests on flagged lines 3, 4")
}

test "each branch is divided as the document directs" {
  entries = halves + """
    1910-01-01 Anna leaves her share to
      1/3 to Bert
      Carl
      the children of Dora and Otto:
        3/4 to Emil
        rest to Fritz's children:
          Greta
          Hans
          Bert
    """
  expect section("FLAGGED", entries) == []
  expect section("OWNERS", entries) == [
    "Bert 49/72", "Carl 12/72 = 1/6", "Emil 9/72 = 1/8", "Greta 1/72", "Hans 1/72", "Total 72/72",
  ]
}

test "every part is measured against the share before the deed, of which the giver may keep one" {
  entries =
    "{halves}1910-01-01 Anna conveys her share to\n  1/3 to Carl\n  1/3 to Anna\n  1/3 to Dora"
  expect section("OWNERS", entries)
    == ["Anna 1/6", "Bert 3/6 = 1/2", "Carl 1/6", "Dora 1/6", "Total 6/6"]
}

test "parts that total more than one are flagged, and not scaled down" {
  entries = "{halves}1910-01-01 Anna leaves her share to\n  2/3 to Carl\n  2/3 to Dora\n  Emil"
  expect section("FLAGGED", entries) == [
    "line 3: Anna transfers 2/3 of the whole but holds 1/2, which is 1/6 too much.",
    "line 3: The parts total 4/3, which is more than there is to divide.",
  ]
  expect section("OWNERS", entries) == [
    "Anna -1/6 rests on flagged line 3",
    "Bert 3/6 = 1/2",
    "Carl 2/6 = 1/3 rests on flagged line 3",
    "Dora 2/6 = 1/3 rests on flagged line 3",
    "Total 6/6",
  ]
}

test "a list that falls short doesn't hide the size of its deed" {
  parts = "  1/3 to Carl\n  1/3 to Dora"
  short = "line 3: The parts total only 2/3. The remainder stays with the giver."
  entries = "{halves}1910-01-01 Anna sells 3/4 of the whole to\n{parts}"
  expect section("FLAGGED", entries)
    == ["line 3: Anna transfers 3/4 of the whole but holds 1/2, which is 1/4 too much.", short]
  expect section("OWNERS", entries) == [
    "Bert 2/4 = 1/2",
    "Carl 1/4 rests on flagged line 3",
    "Dora 1/4 rests on flagged line 3",
    "Total 4/4",
  ]
  expect section("FLAGGED", "{halves}1910-01-01 Anna sells the whole to\n{parts}")
    == ["line 3: Anna transfers 1 of the whole but holds 1/2, which is 1/2 too much.", short]
  expect section("FLAGGED", "{halves}1910-01-01 Anna sells her share to\n{parts}") == [short]
  expect section("FLAGGED", "{halves}1910-01-01 Anna sells ?x of the whole to\n  1/2 to Carl")[0]
    .starts_with("line 3: Anna transfers ?x of the whole and holds 1/2. Whether")
}

test "a list that runs over is flagged at its full size, even if the deed alone is too large" {
  entries = "{halves}1910-01-01 Anna sells 3/4 of the whole to\n  2/3 to Carl\n  2/3 to Dora"
  expect section("FLAGGED", entries)[0]
    == "line 3: Anna transfers 1 of the whole but holds 1/2, which is 1/2 too much."
}

test "what a division doesn't hand out isn't lost" {
  entries = "1900-01-01 the whole belongs to\n  1/2 to Anna\n  the Roths:\n    1/2 to Bert"
  expect section("FLAGGED", entries)
    == ["line 3: The parts total only 1/2. The remainder stays with the giver."]
  expect section("OWNERS", entries) == [
    "(unassigned) 1/4 rests on flagged line 1",
    "Anna 2/4 = 1/2 rests on flagged line 1",
    "Bert 1/4 rests on flagged line 1",
    "Total 4/4",
  ]
}

test "an heir to a rest of nothing is flagged" {
  expect section("FLAGGED", "1900-01-01 the whole belongs to\n  all to Anna\n  Bert")
    == ["line 1: The parts leave nothing for those who share the rest."]
}

test "a statement is checked against the shares on its date" {
  entries = halves + """
    1905-01-01 Anna holds 1/2 of the whole
    1910-01-01 Anna sells 1/2 of her share to Carl
    1911-01-01 Carl holds 1/2 of Bert's share
    1912-01-01 Dora holds nothing
    1920-01-01 Carl leaves his share to Dora
    """
  expect section("FLAGGED", entries) == []
}

test "a statement that's wrong is flagged, and moves nothing" {
  entries = "{halves}1905-01-01 Anna holds 1/3 of the whole"
  expect section("FLAGGED", entries)
    == ["line 3: Anna is said to hold 1/3, but the transfers give 1/2."]
  expect section("OWNERS", entries) == ["Anna 1/2", "Bert 1/2", "Total 2/2"]
}

test "a chain of title goes back through every source, and shows its arithmetic" {
  entries = halves + """
    1910-01-01 Anna leaves her share to [Will of Anna]
      Carl
      Dora's children:
        1/3 to Emil
        Fritz
    1920-01-01 Bert sells 1/8 of the whole to Emil
    1930-01-01 Carl sells his share to Bert
    """
  expect chain_of("Emil", entries) == [
    "line 1 Anna starts with 1",
    "line 2 Anna sells 1/2 to Bert [Deed 1]",
    "line 3 Anna leaves 1/12 to Emil: Anna's 1/2 × 1/2 (Dora's children) × 1/3 [Will of Anna]",
    "line 8 Bert sells 1/8 to Emil",
  ]
}

test "a chain leaves out a share that was sold before the present one came" {
  entries = """
    1900-01-01 the whole belongs to
      Anna
      Bert
    1910-01-01 Anna sells her share to Carl
    1920-01-01 Bert sells 1/4 of the whole to Anna
    """
  expect chain_of("Anna", entries)
    == ["line 1 Bert starts with 1/2", "line 5 Bert sells 1/4 to Anna"]
}

test "a flagged deed clouds the titles that come after it, and no others" {
  entries = halves + """
    1910-01-01 Anna sells 2/3 of the whole to Carl
    1920-01-01 Carl leaves his share to Dora
    """
  expect section("OWNERS", entries) == [
    "Anna -1/6 rests on flagged line 3",
    "Bert 3/6 = 1/2",
    "Dora 4/6 = 2/3 rests on flagged line 3",
    "Total 6/6",
  ]
  expect chain_of("Dora", entries).has("line 3 Anna sells 2/3 to Carl FLAGGED")
}

test "an illegible fraction is carried as an unknown, and the shares still total one" {
  entries = halves + """
    1910-01-01 Anna sells ? of her share to Carl
    1920-01-01 Carl leaves his share to
      ?d to Dora
      Emil
    """
  expect section("OWNERS", entries) == [
    "Anna ?/2 = (1 - ?3)/2, between 0 and 1/2",
    "Bert 1/2",
    "Dora ?/2 = (2 × amount(5))/2, between 0 and 1/2",
    "Emil ?/2 = (?3 - 2 × amount(5))/2, between 0 and 1/2",
    "Total 2/2",
  ]
  expect section("ILLEGIBLE", entries) == [
    "line 3 ?3 is unknown, between 0 and 1",
    "line 5 ?d is unknown, between 0 and 1",
    "line 5 amount(5) stands for ?d × (1/2 × ?3)",
  ]
}

test "a transfer that may be too large is flagged" {
  expect section("FLAGGED", "{halves}1910-01-01 Anna sells ?x of the whole to Carl") == [
    "line 3: Anna transfers ?x of the whole and holds 1/2. Whether that's too much depends on what's illegible.",
  ]
}

test "a later statement fills in a fraction, all the way back" {
  entries = halves + """
    1910-01-01 Anna sells ? of her share to Carl
    1920-01-01 Carl leaves his share to
      Dora
      Emil
    1930-01-01 Emil holds 1/12 of the whole
    """
  expect section("FLAGGED", entries) == []
  expect section("ILLEGIBLE", entries) == ["line 3 ?3 is 1/3, forced by line 7"]
  expect section("OWNERS", entries)
    == ["Anna 4/12 = 1/3", "Bert 6/12 = 1/2", "Dora 1/12", "Emil 1/12", "Total 12/12"]
  expect chain_of("Dora", entries)[1] == "line 3 Anna sells 1/6 to Carl: Anna's 1/2 × 1/3"
}

test "one statement about two fractions fills in neither, and a second fills in both" {
  entries = halves + """
    1910-01-01 Anna sells ?x of her share to Carl
    1911-01-01 Bert sells ?y of his share to Carl
    1920-01-01 Carl holds 1/4 of the whole

    """
  expect section("ILLEGIBLE", entries) == [
    "line 3 ?x is unknown, between 0 and 1/2",
    "line 4 ?y is unknown, between 0 and 1/2, and equals 1/2 - ?x by line 5",
  ]
  expect section("OWNERS", entries).has("Carl 1/4")
  expect section("ILLEGIBLE", "{entries}1930-01-01 Anna holds 2/3 of Bert's share")
    == ["line 3 ?x is 2/5, forced by lines 5, 6", "line 4 ?y is 1/10, forced by lines 5, 6"]
}

test "a name that's used twice is one fraction" {
  entries = halves + """
    1910-01-01 Anna sells ?x of her share to Carl
    1911-01-01 Bert sells ?x of his share to Carl
    1920-01-01 Carl holds 1/4 of the whole
    """
  expect section("ILLEGIBLE", entries) == ["line 3 ?x is 1/4, forced by line 5"]
}

test "the other parts of a division force an illegible one, unless someone takes the rest" {
  entries = "{halves}1910-01-01 Anna leaves her share to\n  1/4 to Carl\n  ? to Dora"
  expect section("ILLEGIBLE", entries) == ["line 5 ?5 is 3/4, forced by line 3"]
  expect section("ILLEGIBLE", "{entries}\n  Emil") == ["line 5 ?5 is unknown, between 0 and 3/4"]
}

test "an unknown fraction of an unknown share is solved only once it's linear" {
  entries = halves + """
    1910-01-01 Anna sells ?x of her share to Carl
    1920-01-01 Carl sells ?y of his share to Dora
    1930-01-01 Dora holds 1/8 of the whole

    """
  expect section("ILLEGIBLE", entries)
    == ["line 3 ?x is unknown, between 1/4 and 1", "line 4 ?y is unknown, between 0 and 1"]
  expect section("OWNERS", entries).has("Dora 1/8")
  expect section("ILLEGIBLE", "{entries}1940-01-01 Carl holds 1/4 of the whole")
    == ["line 3 ?x is 3/4, forced by lines 5, 6", "line 4 ?y is 1/3, forced by lines 5, 6"]
}

test "an unknown share that's divided in unknown parts leaves its giver with nothing" {
  entries = halves + """
    1910-01-01 Anna sells ? of her share to Carl
    1920-01-01 Carl leaves his share to
      ? to Dora
      ? to Emil
    """
  expect not section("OWNERS", entries).any(row => row.starts_with("Carl"))
}

test "a fraction that's filled in can show a deed to be too large" {
  entries =
    "{halves}1910-01-01 Anna sells ? of the whole to Carl\n1920-01-01 Carl holds 2/3 of the whole"
  expect section("FLAGGED", entries)
    == ["line 3: Anna transfers 2/3 of the whole but holds 1/2, which is 1/6 too much."]
}

test "statements that disagree fill in nothing" {
  entries = halves + """
    1910-01-01 Anna sells ?x of her share to Carl
    1920-01-01 Carl holds 1/4 of the whole
    1930-01-01 Carl holds 1/5 of the whole
    """
  expect section("ILLEGIBLE", entries) == ["line 3 ?x is unknown, between 0 and 1"]
  expect section("FLAGGED", entries)
    == ["line 5: This contradicts line 4. Nothing is filled in from lines 4, 5."]
}

test "a transfer is judged by every value that the unknowns can take" {
  entries = halves + """
    1910-01-01 Anna sells ? of her share to Carl
    1911-01-01 Anna sells ? of her share to Dora
    1912-01-01 Anna sells ? of her share to Emil

    """
  expect section("FLAGGED", "{entries}1920-01-01 Anna sells 1/2 of her share to Bert") == []
  expect section("FLAGGED", "{entries}1920-01-01 Anna sells 1/2 of the whole to Bert")[0]
    .ends_with("depends on what's illegible.")
  expect section("FLAGGED", "{entries}1920-01-01 Anna sells 2/3 of the whole to Bert")[0]
    .ends_with("too much.")
}

test "a fraction is forced when only one value keeps the others from being negative" {
  entries = halves + """
    1910-01-01 Anna sells ?x of her share to Carl
    1911-01-01 Bert sells ?y of his share to Carl
    1920-01-01 Carl holds the whole
    """
  expect section("ILLEGIBLE", entries)
    == ["line 3 ?x is 1, forced by line 5", "line 4 ?y is 1, forced by line 5"]
}

test "a value that no fraction can have isn't filled in" {
  (holder, value) = each(("Anna", "-1/3"), ("Carl", "4/3"))
  entries = "{halves}1910-01-01 Anna sells ?x of her share to Carl\n1920-01-01 {holder} holds 2/3 of the whole"
  expect section("ILLEGIBLE", entries) == ["line 3 ?x is unknown, between 0 and 1"]
  expect section("FLAGGED", entries) == [
    "line 4: This fits no values of the illegible fractions. ?x would have to be {value}. Nothing is filled in from line 4.",
  ]
}

test "a conflict isn't settled by a majority, and doesn't stop an unrelated fraction" {
  entries = halves + """
    1910-01-01 Anna sells ?x of her share to Carl
    1911-01-01 Bert sells ?y of his share to Dora
    1920-01-01 Carl holds 1/4 of the whole
    1921-01-01 Dora holds 1/8 of the whole
    1922-01-01 Anna holds 1/4 of the whole
    1930-01-01 Carl holds 1/5 of the whole
    1940-01-01 Carl holds 1/4 of the whole
    """
  expect section("ILLEGIBLE", entries)
    == ["line 3 ?x is unknown, between 0 and 1", "line 4 ?y is 1/4, forced by line 6"]
  expect section("FLAGGED", entries)
    == ["line 8: This contradicts line 5. Nothing is filled in from lines 5, 7, 8, 9."]
}

test "a conflict is found through a product" {
  entries = halves + """
    1910-01-01 Anna sells ?x of her share to Carl
    1911-01-01 Anna holds 1/4 of the whole
    1920-01-01 Carl sells ?y of his share to Dora
    1930-01-01 Dora holds 1/3 of the whole
    """
  expect section("FLAGGED", entries) == [
    "line 6: This contradicts line 4. ?y would have to be 4/3. Nothing is filled in from lines 4, 6.",
  ]
}

test "a conflict in a branch clouds the titles that come from its deed" {
  entries = halves + """
    1910-01-01 Anna sells ?x of her share to Carl
    1911-01-01 Carl holds 1/8 of the whole
    1920-01-01 Bert leaves his share to
      Dora
      Emil's children:
        ?x to Fritz
        1/2 to Greta
    """
  expect section("FLAGGED", entries)
    .has("line 7: This contradicts line 4. Nothing is filled in from lines 4, 7.")
  expect section("OWNERS", entries).has("Greta 1/8 rests on flagged line 5")
}

// Without line 3, ?x could be 3/4, and then any ?y would fit line 8.
test "a value cites the list that bounds a fraction of it" {
  entries = halves + """
    1910-01-01 Anna conveys ?y of the whole to
      1/2 to Anna
      ?x to the Roths:
        1/3 to Carl
      Dora
    1920-01-01 Anna holds 1/2 of the whole
    """
  expect section("ILLEGIBLE", entries)[0] == "line 3 ?y is 0, forced by lines 3, 8"
}

test "heirs who take the same illegible part of an unknown share get the same amount" {
  entries = halves + """
    1910-01-01 Anna sells ?x of her share to Carl
    1920-01-01 Carl leaves his share to
      ?y to Dora
      ?y to Emil
      Fritz
    1930-01-01 Dora holds 1/8 of the whole

    """
  expect section("OWNERS", entries).has("Emil 1/8")
  expect section("ILLEGIBLE", "{entries}1931-01-01 Fritz holds 1/8 of the whole")
    == ["line 3 ?x is 3/4, forced by lines 8, 9", "line 5 ?y is 1/3, forced by lines 8, 9"]
  expect section("FLAGGED", "{entries}1931-01-01 Emil holds 1/5 of the whole")
    == ["line 9: This contradicts line 8. Nothing is filled in from lines 4, 8, 9."]
}

test "a later line that rules out a deficit clears a sale from that share" {
  entries = halves + """
    1910-01-01 Anna sells ?x of the whole to Carl
    1911-01-01 Anna sells ?y of her share to Dora
    1912-01-01 Bert sells ?z of the whole to Carl
    1920-01-01 Carl holds 1/4 of the whole
    """
  expect section("FLAGGED", entries) == []
  expect section("OWNERS", entries).has("Dora ?/4 = (4 × amount(4))/4, between 0 and 1/2")
}

test "a list that runs over is flagged with the total of all its parts" {
  entries =
    "{halves}1910-01-01 Anna leaves her share to\n  2/3 to Carl\n  2/3 to Dora\n  ?x to Emil\n"
  expect section("FLAGGED", entries)
    .has("line 3: The parts total 4/3 + ?x, which is more than there is to divide.")
  expect section("FLAGGED", "{entries}1920-01-01 Emil holds 1/8 of the whole")
    .has("line 3: The parts total 19/12, which is more than there is to divide.")
}

test "a value doesn't cite a line about other people's fractions" {
  entries = halves + """
    1910-01-01 Anna sells ?a of her share to Carl
    1911-01-01 Anna sells ?b of the whole to Carl
    1912-01-01 Carl holds nothing
    1920-01-01 Bert sells ?c of his share to Dora
    1921-01-01 Bert sells ?d of the whole to Dora
    1922-01-01 Dora holds nothing
    """
  expect section("ILLEGIBLE", entries) == [
    "line 3 ?a is 0, forced by line 5",
    "line 4 ?b is 0, forced by line 5",
    "line 6 ?c is 0, forced by line 8",
    "line 7 ?d is 0, forced by line 8",
  ]
}

type Quarters = Int where 0 <= it <= 4

// In each family, two people sell to a third, whose share is then stated.
test "families that never deal with each other never cite each other's lines" (
  totals: List<Quarters>,
) {
  var opening = "1900-01-01 the whole belongs to\n  Rest\n", entries = ""
  for at, total in totals.first_items(4) {
    opening.add("  1/10 to Anna{at}\n  1/10 to Bert{at}\n")
    entries.add("1910-01-01 Anna{at} sells ? of her share to Carl{at}\n")
    entries.add("1910-01-01 Bert{at} sells ? of his share to Carl{at}\n")
    entries.add("1920-01-01 Carl{at} holds {total}/20 of the whole\n")
  }

  for at, row in section("ILLEGIBLE", opening + entries) {
    statement = opening.lines().size + 3 * (at / 2 + 1)
    if row.contains(" by ") { expect row.ends_with(" by line {statement}") }
    expect row.contains("forced") == (totals[at / 2] is 0 | 4)
  }
}

test "a soft hyphen doesn't make two people of one" {
  entries = halves + """
    1910-01-01 Anna sells ?x of her share to Mar\u{ad}garete
    1911-01-01 Bert sells ?y of his share to Margarete
    1920-01-01 Margarete holds 1/4 of the whole
    """
  expect section("ILLEGIBLE", entries)[1].starts_with("line 4 ?y is unknown")
  expect section("OWNERS", entries).filter(row => row.starts_with("Mar")) == ["Mar\u{ad}garete 1/4"]
}

test "a conflict about a fraction of a fraction sets aside the lines about each factor" {
  entries = halves + """
    1910-01-01 Anna sells ?x of her share to Carl
    1911-01-01 Carl sells ?y of his share to Dora
    1912-01-01 Dora sells ?z of her share to Emil
    1920-01-01 Anna holds 1/4 of the whole
    1930-01-01 Emil holds 1/8 of the whole
    1940-01-01 Emil holds 1/9 of the whole
    """
  expect section("FLAGGED", entries)
    == ["line 8: This contradicts line 7. Nothing is filled in from lines 6, 7, 8."]
}

// Line 9 keeps Bert from a deficit. That bounds Fritz's share, and so by line 7 what Anna sold.
test "a deficit that's ruled out for one giver may be ruled out for an earlier one" {
  entries = halves + """
    1910-01-01 Anna sells ?x of the whole to Carl
    1911-01-01 Anna sells ?y of her share to Dora
    1912-01-01 Bert sells ?z of the whole to Emil
    1913-01-01 Bert sells ?w of his share to Fritz
    1914-01-01 Carl holds Fritz's share
    1915-01-01 Fritz sells ?v of the whole to Emil
    1916-01-01 Emil holds 1/4 of the whole
    """
  flags = section("FLAGGED", entries)
  expect flags.map(flag => flag.cut(':').0) == ["line 7", "line 8"]
  expect flags[0] == "line 7: {unchecked}"
}

// If ?y were brought in before ?x, Dora's range would be from -1/4 to 3/4.
test "an unused statement's fraction is listed by its line, and narrows no range" {
  entries = halves + """
    1905-01-01 Karl holds ?y of Ana's share
    1910-01-01 Anna sells ?x of the whole to Carl
    1911-01-01 Karl holds ? of Anna's share
    1911-01-01 Anna sells ?w of her share to Dora
    1912-01-01 Bert sells ?y of his share to Emil
    1920-01-01 Emil holds 2/3 of Carl's share
    """
  without = entries.lines().map(line => if line.contains("Karl") { "" } else { line }).join("\n")
  expect section("OWNERS", entries) == section("OWNERS", without)
  expect section("ILLEGIBLE", entries) == [
    "line 3 ?y is unknown, between 0 and 1, and equals 4/3 × ?x by line 8",
    "line 4 ?x is unknown, between 0 and 3/4",
    "line 5 ?5 is unknown, between 0 and 1",
    "line 6 ?w is unknown, between 0 and 1",
    "line 6 amount(6) stands for ?w × (1/2 - ?x)",
  ]
}

const unchecked =
  "This couldn't be checked in full, since it depends on an illegible fraction of an unknown share."

// Lines 1 to 4. Dora holds an illegible fraction of an unknown share.
const resold = halves + """
  1910-01-01 Anna sells ?x of her share to Carl
  1911-01-01 Carl sells ?y of his share to Dora

  """

test "a statement may depend on an unsolved product through an amount that's solved" {
  entries = resold + """
    1912-01-01 Dora holds 1/8 of the whole
    1913-01-01 Dora sells ?z of her share to Emil
    1914-01-01 Emil holds {each("1/16 of the whole", "?w of the whole")}
    """
  expect section("FLAGGED", entries) == ["line 5: {unchecked}", "line 7: {unchecked}"]
}

// With ?z filled in as 1/3, line 7 is true whatever Dora had.
test "what a statement depends on is judged once the forced fractions are filled in" {
  entries = resold + """
    1912-01-01 Dora holds 1/8 of the whole
    1913-01-01 Dora sells ?z of her share to Emil
    1914-01-01 Emil holds 1/2 of Dora's share
    """
  expect section("FLAGGED", entries) == ["line 5: {unchecked}"]
}

test "a statement's own fraction may be of an unknown share" {
  entries = halves + """
    1910-01-01 Anna sells ?x of her share to Carl
    1911-01-01 Anna holds ?y of Carl's share
    """
  expect section("FLAGGED", entries) == ["line 4: {unchecked}"]

  // Only ?x = 1 and ?y = 1 give Bert his half, so nothing is left unknown.
  expect section("FLAGGED", entries.replace("Anna holds", "Bert holds")) == []
}

test "a statement is checked in full if the unsolved product drops out of it" {
  entries = each(
    "1912-01-01 Dora gives her share to Carl\n1913-01-01 Carl holds Anna's share",
    "1912-01-01 Dora gives ? of her share to\n  ? to Emil\n1913-01-01 Anna holds ? of the whole",
    "1912-01-01 Dora leaves her share to\n  ? to Emil\n1913-01-01 Dora holds nothing",
    "1912-01-01 Dora leaves her share to\n  ? to Emil\n  ? to Fritz\n1913-01-01 Dora holds nothing",
  )
  expect section("FLAGGED", "{resold}{entries}") == []

  will = "1912-01-01 Dora leaves her share to\n  all to Emil\n  ? to Fritz\n1913-01-01 Fritz holds nothing"
  expect section("FLAGGED", "{resold}{will}")
    == ["line 7: ?7 can only be 0, so this gives nothing."]
}

test "a statement that's set aside or names a stranger isn't flagged as unchecked too" {
  entries = resold + """
    1912-01-01 Dora holds 1/8 of the whole
    1913-01-01 Dora holds 1/9 of the whole
    1914-01-01 Carl holds 1/9 of the whole
    1915-01-01 Karl holds 1/2 of Dora's share
    """
  expect section("FLAGGED", entries) == [
    "line 6: This contradicts line 5. Nothing is filled in from lines 5, 6, 7.",
    "line 8: No deed names Karl, so this statement isn't used.",
  ]
}

test "owners are in order of their names as first written, spaces and all" {
  entries = "1900-01-01 the whole belongs to\n  Anna Roth\n  Anna (1850)\n  J.Abel\n  J. Roth"
  expect section("OWNERS", entries)
    == ["Anna (1850) 1/4", "Anna Roth 1/4", "J. Roth 1/4", "J.Abel 1/4", "Total 4/4"]
}
