import ./parse

// Returns the lines under one of the report's headings, with each run of spaces made one.
fn section(heading: Str, entries: Str) -> List<Text> {
  lines = write(parse.parse(entries)).text.lines().map(line => "{line}")
  start = lines.find_where(line => line.starts_with(heading)) else return []
  var found = List<Text>()
  for line in lines[start + 1..] {
    if not line.is_empty() and not line.starts_with(" ") { break }
    if not line.is_empty() { found.push(line.words().list().join(" ")) }
  }

  found
}

// Lines 1 and 2. Anna and Bert each hold a half.
const halves =
  "1900-01-01 the whole belongs to Anna\n1901-01-01 Anna sells 1/2 of the whole to Bert\n"

test "a transfer of exactly the giver's holding isn't flagged" {
  entries = "{halves}1910-01-01 Anna sells 1/2 of the whole to Carl"
  expect section("FLAGGED", entries) == []
  expect section("OWNERS", entries) == ["Bert 1/2", "Carl 1/2", "Total 2/2"]
}

test "a larger transfer is flagged, and carried as written" {
  entries = "{halves}1910-01-01 Anna sells {each("2/3 of the whole", "4/3 of her share")} to Carl"
  expect section("FLAGGED", entries)
    == ["line 3: Anna transfers 2/3 of the whole but holds 1/2, which is 1/6 too much."]
  expect section("OWNERS", entries)
    == ["Anna -1/6", "Bert 3/6 = 1/2", "Carl 4/6 = 2/3", "Total 6/6"]
}

test "a later purchase doesn't excuse an earlier sale" {
  entries = halves + """
    1920-01-01 Bert sells his share to Anna
    1910-01-01 Anna sells the whole to Carl
    """
  expect section("FLAGGED", entries)
    == ["line 4: Anna transfers 1 of the whole but holds 1/2, which is 1/2 too much."]
}

test "a giver with nothing to give is flagged, as a misspelled one would be" {
  expect section("FLAGGED", "{halves}1910-01-01 Ana leaves her share to Carl")
    == ["line 3: Ana holds 0, and so has nothing to transfer."]
}

test "a deficit that's passed on is flagged again" {
  entries = halves + """
    1910-01-01 Anna sells 2/3 of the whole to Carl
    1920-01-01 Anna leaves her share to Dora
    """
  expect section("FLAGGED", entries)[1]
    == "line 4: Anna holds -1/6, and so has nothing to transfer."
  expect section("OWNERS", entries).has("Dora -1/6")
}
