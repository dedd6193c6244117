// Statements that name a stranger, can't be checked in full, or conflict.
import server/scenarios { CommandResult }
import ./tool { run }

test "a misspelled name in a statement doesn't wipe out an owner" with scenarios {
  deeds = """
    1900-01-01 the whole belongs to
      Anna
      Bert
    1910-01-01 Bert sells ?x of his share to Carl
    1920-01-01 Carl holds 1/2 of Ana's share
    """
  stdout = """
    FLAGGED
      line 5: No deed names Ana, so this statement isn't used.

    OWNERS ON 1920-01-01
      Anna   1/2
      Bert   ?/2  = (1 - ?x)/2, between 0 and 1/2
      Carl   ?/2  = ?x/2, between 0 and 1/2
      Total  2/2

    ILLEGIBLE FRACTIONS
      line 4  ?x  is unknown, between 0 and 1

    CHAINS OF TITLE
      Anna holds 1/2
        1900-01-01  line 1  Anna starts with 1/2

      Bert holds 1/2 - 1/2 × ?x
        1900-01-01  line 1  Bert starts with 1/2
        1910-01-01  line 4  Bert sells 1/2 × ?x to Carl: Bert's 1/2 × ?x

      Carl holds 1/2 × ?x
        1900-01-01  line 1  Bert starts with 1/2
        1910-01-01  line 4  Bert sells 1/2 × ?x to Carl: Bert's 1/2 × ?x

    """
  expect run(deeds) == CommandResult { exit_code: 1, stdout }
}

test "a statement is flagged by its first name that no deed has, of any date" with scenarios {
  deeds = """
    1900-01-01 the whole belongs to
      Anna
      Bert
    1910-01-01 Bert sells ?x of his share to Carl
    1920-01-01 Karl holds 1/4 of the whole
    1921-01-01 Ana holds nothing
    1922-01-01 Berth holds 1/2 of Ana's share
    1923-01-01 Dora holds nothing
    1924-01-01 Carl holds 1/8 of the whole
    1930-01-01 Carl gives his share to Dora
    """
  stdout = """
    FLAGGED
      line 5: No deed names Karl, so this statement isn't used.
      line 6: No deed names Ana, so this statement isn't used.
      line 7: No deed names Berth, so this statement isn't used.

    OWNERS ON 1930-01-01
      Anna   4/8  = 1/2
      Bert   3/8
      Dora   1/8
      Total  8/8

    ILLEGIBLE FRACTIONS
      line 4  ?x  is 1/4, forced by line 9

    CHAINS OF TITLE
      Anna holds 1/2
        1900-01-01  line 1  Anna starts with 1/2

      Bert holds 3/8
        1900-01-01  line 1  Bert starts with 1/2
        1910-01-01  line 4  Bert sells 1/8 to Carl: Bert's 1/2 × 1/4

      Dora holds 1/8
        1900-01-01  line 1   Bert starts with 1/2
        1910-01-01  line 4   Bert sells 1/8 to Carl: Bert's 1/2 × 1/4
        1930-01-01  line 10  Carl gives 1/8 to Dora: Carl's 1/8

    """
  expect run(deeds) == CommandResult { exit_code: 1, stdout }
}

test "a statement that no fraction fits doesn't pass" with scenarios {
  deeds = """
    1900-01-01 the whole belongs to Anna
    1910-01-01 Anna sells ?x of the whole to Carl
    1920-01-01 Carl sells ?x of his share to Dora
    1930-01-01 Carl holds 1/2 of the whole
    """
  stdout = """
    FLAGGED
      line 4: This couldn't be checked in full, since it depends on an illegible fraction of an unknown share.

    OWNERS ON 1930-01-01
      Anna   ?/2  = (2 - 2 × ?x)/2, between 0 and 1/2
      Carl   1/2
      Dora   ?/2  = (-1 + 2 × ?x)/2, between 0 and 1/2
      Total  2/2

    ILLEGIBLE FRACTIONS
      line 2  ?x  is unknown, between 1/2 and 1

    CHAINS OF TITLE
      Anna holds 1 - ?x
        1900-01-01  line 1  Anna starts with 1
        1910-01-01  line 2  Anna sells ?x to Carl

      Carl holds 1/2
        1900-01-01  line 1  Anna starts with 1
        1910-01-01  line 2  Anna sells ?x to Carl
        1920-01-01  line 3  Carl sells -1/2 + ?x to Dora: Carl's ?x × ?x

      Dora holds -1/2 + ?x
        1900-01-01  line 1  Anna starts with 1
        1910-01-01  line 2  Anna sells ?x to Carl
        1920-01-01  line 3  Carl sells -1/2 + ?x to Dora: Carl's ?x × ?x

    """
  expect run(deeds) == CommandResult { exit_code: 1, stdout }
}

test "only the statement that depends on an unsolved product is flagged" with scenarios {
  deeds = """
    1900-01-01 the whole belongs to
      Anna
      Bert
    1910-01-01 Anna sells ?x of her share to Carl
    1920-01-01 Carl sells ?y of his share to Dora
    1925-01-01 Bert gives ?z of his share to Emil
    1930-01-01 Dora holds 1/8 of the whole
    1930-01-01 Emil holds 1/4 of the whole
    """
  stdout = """
    FLAGGED
      line 7: This couldn't be checked in full, since it depends on an illegible fraction of an unknown share.

    OWNERS ON 1930-01-01
      Anna   ?/8  = (4 - 4 × ?x)/8, between 0 and 3/8
      Bert   2/8  = 1/4
      Carl   ?/8  = (-1 + 4 × ?x)/8, between 0 and 3/8
      Dora   1/8
      Emil   2/8  = 1/4
      Total  8/8

    ILLEGIBLE FRACTIONS
      line 4  ?x  is unknown, between 1/4 and 1
      line 5  ?y  is unknown, between 0 and 1
      line 6  ?z  is 1/2, forced by line 8

    CHAINS OF TITLE
      Anna holds 1/2 - 1/2 × ?x
        1900-01-01  line 1  Anna starts with 1/2
        1910-01-01  line 4  Anna sells 1/2 × ?x to Carl: Anna's 1/2 × ?x

      Bert holds 1/4
        1900-01-01  line 1  Bert starts with 1/2
        1925-01-01  line 6  Bert gives 1/4 to Emil: Bert's 1/2 × 1/2

      Carl holds -1/8 + 1/2 × ?x
        1900-01-01  line 1  Anna starts with 1/2
        1910-01-01  line 4  Anna sells 1/2 × ?x to Carl: Anna's 1/2 × ?x
        1920-01-01  line 5  Carl sells 1/8 to Dora: Carl's (1/2 × ?x) × ?y

      Dora holds 1/8
        1900-01-01  line 1  Anna starts with 1/2
        1910-01-01  line 4  Anna sells 1/2 × ?x to Carl: Anna's 1/2 × ?x
        1920-01-01  line 5  Carl sells 1/8 to Dora: Carl's (1/2 × ?x) × ?y

      Emil holds 1/4
        1900-01-01  line 1  Bert starts with 1/2
        1925-01-01  line 6  Bert gives 1/4 to Emil: Bert's 1/2 × 1/2

    """
  expect run(deeds) == CommandResult { exit_code: 1, stdout }
}

test "a statement is checked in full once a later one solves its product" with scenarios {
  deeds = """
    1900-01-01 the whole belongs to
      Anna
      Bert
    1910-01-01 Anna sells ?x of her share to Carl
    1920-01-01 Carl sells ?y of his share to Dora
    1925-01-01 Bert gives ?z of his share to Emil
    1930-01-01 Dora holds 1/8 of the whole
    1930-01-01 Emil holds 1/4 of the whole
    1940-01-01 Anna holds 1/4 of the whole
    """
  stdout = """
    OWNERS ON 1940-01-01
      Anna   2/8  = 1/4
      Bert   2/8  = 1/4
      Carl   1/8
      Dora   1/8
      Emil   2/8  = 1/4
      Total  8/8

    ILLEGIBLE FRACTIONS
      line 4  ?x  is 1/2, forced by line 9
      line 5  ?y  is 1/2, forced by lines 7, 9
      line 6  ?z  is 1/2, forced by line 8

    CHAINS OF TITLE
      Anna holds 1/4
        1900-01-01  line 1  Anna starts with 1/2
        1910-01-01  line 4  Anna sells 1/4 to Carl: Anna's 1/2 × 1/2

      Bert holds 1/4
        1900-01-01  line 1  Bert starts with 1/2
        1925-01-01  line 6  Bert gives 1/4 to Emil: Bert's 1/2 × 1/2

      Carl holds 1/8
        1900-01-01  line 1  Anna starts with 1/2
        1910-01-01  line 4  Anna sells 1/4 to Carl: Anna's 1/2 × 1/2
        1920-01-01  line 5  Carl sells 1/8 to Dora: Carl's 1/4 × 1/2

      Dora holds 1/8
        1900-01-01  line 1  Anna starts with 1/2
        1910-01-01  line 4  Anna sells 1/4 to Carl: Anna's 1/2 × 1/2
        1920-01-01  line 5  Carl sells 1/8 to Dora: Carl's 1/4 × 1/2

      Emil holds 1/4
        1900-01-01  line 1  Bert starts with 1/2
        1925-01-01  line 6  Bert gives 1/4 to Emil: Bert's 1/2 × 1/2

    """
  expect run(deeds) == CommandResult { stdout }
}

test "a conflict sets aside the related statements, and no others" with scenarios {
  deeds = """
    1900-01-01 the whole belongs to
      Anna
      Bert
    1910-01-01 Anna sells ?x of her share to Carl
    1911-01-01 Bert sells ?y of his share to Dora
    1920-01-01 Carl holds 1/8 of the whole
    1921-01-01 Anna holds 3/8 of the whole
    1922-01-01 Dora holds 1/6 of the whole
    1923-01-01 Carl holds 1/4 of the whole
    """
  stdout = """
    FLAGGED
      line 9: This contradicts line 6. Nothing is filled in from lines 6, 7, 9.

    OWNERS ON 1923-01-01
      Anna   ?/6  = (3 - 3 × ?x)/6, between 0 and 1/2
      Bert   2/6  = 1/3
      Carl   ?/6  = (3 × ?x)/6, between 0 and 1/2
      Dora   1/6
      Total  6/6

    ILLEGIBLE FRACTIONS
      line 4  ?x  is unknown, between 0 and 1
      line 5  ?y  is 1/3, forced by line 8

    CHAINS OF TITLE
      Anna holds 1/2 - 1/2 × ?x
        1900-01-01  line 1  Anna starts with 1/2
        1910-01-01  line 4  Anna sells 1/2 × ?x to Carl: Anna's 1/2 × ?x

      Bert holds 1/3
        1900-01-01  line 1  Bert starts with 1/2
        1911-01-01  line 5  Bert sells 1/6 to Dora: Bert's 1/2 × 1/3

      Carl holds 1/2 × ?x
        1900-01-01  line 1  Anna starts with 1/2
        1910-01-01  line 4  Anna sells 1/2 × ?x to Carl: Anna's 1/2 × ?x

      Dora holds 1/6
        1900-01-01  line 1  Bert starts with 1/2
        1911-01-01  line 5  Bert sells 1/6 to Dora: Bert's 1/2 × 1/3

    """
  expect run(deeds) == CommandResult { exit_code: 1, stdout }
}
