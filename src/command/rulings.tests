// Rulings that void or cut an entry.
import server/scenarios { CommandResult }
import ./tool { run }

test "a void statement solves nothing, and its own fraction stays unknown" with scenarios {
  deeds = """
    1900-01-01 the whole belongs to Anna
    1910-01-01 Anna sells ?x of the whole to Carl  [Deed 1]
    1920-01-01 Carl holds 1/4 of the whole  [Tax roll]
    1930-01-01 Carl holds 1/3 of the whole  [Survey]
    1935-01-01 Karl holds ?y of the whole  [Letter #2]
    1940-01-01 ruling voids [Tax roll]  [Finding 1]
    1940-01-01 ruling voids [Letter #2]  [Finding 1]
    """
  stdout = """
    RULINGS
      1940-01-01  line 6  voids line 3  [Finding 1]
      1940-01-01  line 7  voids line 5  [Finding 1]

    OWNERS ON 1940-01-01
      Anna   2/3
      Carl   1/3
      Total  3/3

    ILLEGIBLE FRACTIONS
      line 2  ?x  is 1/3, forced by line 4
      line 5  ?y  is unknown, between 0 and 1

    CHAINS OF TITLE
      Anna holds 2/3
        1900-01-01  line 1  Anna starts with 1
        1910-01-01  line 2  Anna sells 1/3 to Carl  [Deed 1]

      Carl holds 1/3
        1900-01-01  line 1  Anna starts with 1
        1910-01-01  line 2  Anna sells 1/3 to Carl  [Deed 1]

    """
  expect run(deeds) == CommandResult { stdout }
}

test "later transfers are judged afresh once a deed is void" with scenarios {
  deeds = """
    1900-01-01 the whole belongs to
      Anna
      Bert
    1910-01-01 Anna sells 1/4 of the whole to Carl  [Deed 1]
    1920-01-01 Carl sells 1/8 of the whole to Dora  [Deed 2]
    1925-01-01 Bert leaves his share to  [Will]
      2/3 to Emil
      2/3 to Fritz
    1931-01-01 ruling voids [Will]
    1930-01-01 ruling voids [Deed 1]  [Order 7]
    1940-01-01 Emil holds nothing
    1940-01-01 Anna holds 1/4 of the whole
    """
  stdout = """
    FLAGGED
      line 5: Carl transfers 1/8 of the whole but holds 0, which is 1/8 too much.
      line 12: Anna is said to hold 1/4, but the transfers give 1/2.

    RULINGS
      1930-01-01  line 10  voids line 4  [Order 7]
      1931-01-01  line 9   voids line 6

    OWNERS ON 1940-01-01
      Anna    4/8  = 1/2
      Bert    4/8  = 1/2
      Carl   -1/8  rests on flagged line 5
      Dora    1/8  rests on flagged line 5
      Total   8/8

    CHAINS OF TITLE
      Anna holds 1/2
        1900-01-01  line 1  Anna starts with 1/2

      Bert holds 1/2
        1900-01-01  line 1  Bert starts with 1/2

      Carl holds -1/8
        1920-01-01  line 5  Carl sells 1/8 to Dora  [Deed 2]  FLAGGED

      Dora holds 1/8
        1920-01-01  line 5  Carl sells 1/8 to Dora  [Deed 2]  FLAGGED

    """
  expect run(deeds) == CommandResult { exit_code: 1, stdout }
}

test "a statement solves a fraction by the shares as they stood then" with scenarios {
  deeds = """
    1898-03-01 the whole belongs to
      Anna
      Bert
    1921-06-14 Anna sells 1/8 of the whole to Carl  [Deed 311]
    1934-09-02 Bert sells ?x of his share to Carl  [Deed 502]
    1961-05-30 Carl holds 7/24 of the whole  [Tax roll]
    1961-05-30 ruling voids [Deed 311]  [Order 3]
    1961-05-30 Anna holds 1/2 of the whole
    """
  stdout = """
    RULINGS
      1961-05-30  line 7  voids line 4  [Order 3]

    OWNERS ON 1961-05-30
      Anna   3/6  = 1/2
      Bert   2/6  = 1/3
      Carl   1/6
      Total  6/6

    ILLEGIBLE FRACTIONS
      line 5  ?x  is 1/3, forced by line 6

    CHAINS OF TITLE
      Anna holds 1/2
        1898-03-01  line 1  Anna starts with 1/2

      Bert holds 1/3
        1898-03-01  line 1  Bert starts with 1/2
        1934-09-02  line 5  Bert sells 1/6 to Carl: Bert's 1/2 × 1/3  [Deed 502]

      Carl holds 1/6
        1898-03-01  line 1  Bert starts with 1/2
        1934-09-02  line 5  Bert sells 1/6 to Carl: Bert's 1/2 × 1/3  [Deed 502]

    """
  expect run(deeds) == CommandResult { stdout }
}

test "a cut settles a file, and is carried with the same lists" with scenarios {
  deeds = """
    1900-01-01 the whole belongs to
      Anna
      Bert
    1910-01-01 Anna sells 3/4 of the whole to  [Deed 311]
      1/3 to Carl
      the Kellers:
        Hans
        Ida
    1920-01-01 Carl holds 1/4 of the whole  [Tax roll 1920]
    1930-01-01 ruling cuts [Deed 311] to her share  [Order 12]
    1940-01-01 Carl holds 1/6 of the whole  [Tax roll 1940]
    """
  stdout = """
    RULINGS
      1930-01-01  line 10  cuts line 4 from 3/4 to 1/2  [Order 12]

    OWNERS ON 1940-01-01
      Bert   3/6  = 1/2
      Carl   1/6
      Hans   1/6
      Ida    1/6
      Total  6/6

    CHAINS OF TITLE
      Bert holds 1/2
        1900-01-01  line 1  Bert starts with 1/2

      Carl holds 1/6
        1900-01-01  line 1  Anna starts with 1/2
        1910-01-01  line 4  Anna sells 1/6 to Carl: Anna's 1/2 × 1/3  [Deed 311]  CUT by line 10

      Hans holds 1/6
        1900-01-01  line 1  Anna starts with 1/2
        1910-01-01  line 4  Anna sells 1/6 to Hans: Anna's 1/2 × 2/3 (the Kellers) × 1/2  [Deed 311]  CUT by line 10

      Ida holds 1/6
        1900-01-01  line 1  Anna starts with 1/2
        1910-01-01  line 4  Anna sells 1/6 to Ida: Anna's 1/2 × 2/3 (the Kellers) × 1/2  [Deed 311]  CUT by line 10

    """
  expect run(deeds) == CommandResult { stdout }
}

test "a cut comes back into force when the ruling after it is voided" with scenarios {
  deeds = """
    1900-01-01 the whole belongs to
      Anna
      Bert
    1910-01-01 Anna sells 2/3 of the whole to Carl  [Deed 1]
    1920-01-01 ruling cuts [Deed 1] to 1/4 of the whole  [Order 1]
    1921-01-01 Carl holds 1/4 of the whole
    1922-01-01 ruling cuts [Deed 1] to 2/3 of her share  [Order 2]
    1923-01-01 ruling voids [Deed 1]  [Appeal]
    1924-01-01 Carl holds nothing
    1925-01-01 ruling voids [Appeal]  [High Court]
    1926-01-01 Carl holds 1/3 of the whole
    """
  stdout = """
    RULINGS
      1920-01-01  line 5   cuts line 4  [Order 1]  NOT IN FORCE
      1922-01-01  line 7   cuts line 4 from 2/3 to 1/3  [Order 2]
      1923-01-01  line 8   voids line 4  [Appeal]  NOT IN FORCE
      1925-01-01  line 10  voids line 8  [High Court]

    OWNERS ON 1926-01-01
      Anna   1/6
      Bert   3/6  = 1/2
      Carl   2/6  = 1/3
      Total  6/6

    CHAINS OF TITLE
      Anna holds 1/6
        1900-01-01  line 1  Anna starts with 1/2
        1910-01-01  line 4  Anna sells 1/3 to Carl: Anna's 1/2 × 2/3  [Deed 1]  CUT by line 7

      Bert holds 1/2
        1900-01-01  line 1  Bert starts with 1/2

      Carl holds 1/3
        1900-01-01  line 1  Anna starts with 1/2
        1910-01-01  line 4  Anna sells 1/3 to Carl: Anna's 1/2 × 2/3  [Deed 1]  CUT by line 7

    """
  expect run(deeds) == CommandResult { stdout }
}

test "a cut that gives more than its deed is carried, and flagged" with scenarios {
  deeds = """
    1900-01-01 the whole belongs to
      Anna
      Bert
    1910-01-01 Anna sells 1/4 of the whole to Carl  [Deed 1]
    1915-01-01 Bert sells ?y of the whole to Dora  [Deed 2]
    1920-01-01 ruling cuts [Deed 1] to 3/4 of her share  [Order 1]
    1920-01-01 ruling cuts [Deed 2] to 1/8 of the whole  [Order 2]
    """
  stdout = """
    FLAGGED
      line 4: The ruling on line 6 gives more than this deed names.

    RULINGS
      1920-01-01  line 6  cuts line 4 from 1/4 to 3/8  [Order 1]
      1920-01-01  line 7  cuts line 5 from ?y to 1/8  [Order 2]

    OWNERS ON 1920-01-01
      Anna   1/8  rests on flagged line 4
      Bert   3/8
      Carl   3/8  rests on flagged line 4
      Dora   1/8
      Total  8/8

    ILLEGIBLE FRACTIONS
      line 5  ?y  is unknown, between 0 and 1

    CHAINS OF TITLE
      Anna holds 1/8
        1900-01-01  line 1  Anna starts with 1/2
        1910-01-01  line 4  Anna sells 3/8 to Carl: Anna's 1/2 × 3/4  [Deed 1]  CUT by line 6  FLAGGED

      Bert holds 3/8
        1900-01-01  line 1  Bert starts with 1/2
        1915-01-01  line 5  Bert sells 1/8 to Dora  [Deed 2]  CUT by line 7

      Carl holds 3/8
        1900-01-01  line 1  Anna starts with 1/2
        1910-01-01  line 4  Anna sells 3/8 to Carl: Anna's 1/2 × 3/4  [Deed 1]  CUT by line 6  FLAGGED

      Dora holds 1/8
        1900-01-01  line 1  Bert starts with 1/2
        1915-01-01  line 5  Bert sells 1/8 to Dora  [Deed 2]  CUT by line 7

    """
  expect run(deeds) == CommandResult { exit_code: 1, stdout }
}

test "a ruling on a citation that two entries have is refused" with scenarios {
  deeds = """
    1900-01-01 the whole belongs to Anna
    1910-01-01 Anna sells 1/4 of the whole to Bert  [Deed 1]
    1911-01-01 Anna sells 1/4 of the whole to Carl  [Deed 1]
    1920-01-01 ruling voids [Deed 1]  [Order 1]
    """
  stderr = "shares: line 4: several entries have the citation [Deed 1]\n"
  expect run(deeds) == CommandResult { exit_code: 2, stderr }
}

test "a ruling that comes before its deed is refused" with scenarios {
  deeds = """
    1900-01-01 the whole belongs to Anna
    1910-01-01 Anna sells 1/4 of the whole to Bert  [Deed 1]
    1920-01-01 ruling voids [Deed 1]
    1930-01-01 Anna sells 1/4 of the whole to Carl  [Deed 2]
    1925-01-01 ruling cuts [Deed 2] to 1/8 of the whole
    """
  stderr = "shares: line 5: [Deed 2] doesn't take effect before this ruling\n"
  expect run(deeds) == CommandResult { exit_code: 2, stderr }
}

test "an amount that only a statement saw is named for the next ruling, and listed last"
    with scenarios {
  deeds = """
    1900-01-01 the whole belongs to
      Anna
      Bert
    1910-01-01 Anna sells ?x of her share to Carl
    1915-01-01 Bert sells 1/4 of the whole to Carl  [Deed 2]
    1920-01-01 Carl sells ?y of his share to Dora
    1925-01-01 Dora holds ?z of the whole
    1930-01-01 ruling voids [Deed 2]
    """
  stdout = """
    FLAGGED
      line 7: This couldn't be checked in full, since it depends on an illegible fraction of an unknown share.

    RULINGS
      1930-01-01  line 8  voids line 5

    OWNERS ON 1930-01-01
      Anna   ?/2  = (1 - ?x)/2, between 0 and 1/2
      Bert   1/2
      Carl   ?/2  = (?x - 2 × amount(6))/2, between 0 and 1/2
      Dora   ?/2  = (2 × amount(6))/2, between 0 and 1/2
      Total  2/2

    ILLEGIBLE FRACTIONS
      line 4  ?x                       is unknown, between 0 and 1
      line 6  ?y                       is unknown, between 0 and 1
      line 6  amount(6)                stands for ?y × (1/2 × ?x)
      line 7  ?z                       is unknown, between 0 and 3/4, and equals amount(6 before line 8) by line 7
      line 6  amount(6 before line 8)  stands for ?y × (1/4 + 1/2 × ?x)

    CHAINS OF TITLE
      Anna holds 1/2 - 1/2 × ?x
        1900-01-01  line 1  Anna starts with 1/2
        1910-01-01  line 4  Anna sells 1/2 × ?x to Carl: Anna's 1/2 × ?x

      Bert holds 1/2
        1900-01-01  line 1  Bert starts with 1/2

      Carl holds 1/2 × ?x - amount(6)
        1900-01-01  line 1  Anna starts with 1/2
        1910-01-01  line 4  Anna sells 1/2 × ?x to Carl: Anna's 1/2 × ?x
        1920-01-01  line 6  Carl sells amount(6) to Dora: Carl's (1/2 × ?x) × ?y

      Dora holds amount(6)
        1900-01-01  line 1  Anna starts with 1/2
        1910-01-01  line 4  Anna sells 1/2 × ?x to Carl: Anna's 1/2 × ?x
        1920-01-01  line 6  Carl sells amount(6) to Dora: Carl's (1/2 × ?x) × ?y

    """
  expect run(deeds) == CommandResult { exit_code: 1, stdout }
}
