// Flags on deeds.
import server/scenarios { CommandResult }
import ./tool { run }

test "an heir whose illegible part can only be 0 is flagged" with scenarios {
  deeds = """
    1900-01-01 the whole belongs to Anna
    1910-01-01 Anna leaves her share to
      1/2 to Carl
      1/2 to Dora
      ? to Emil
    """
  stdout = """
    FLAGGED
      line 5: ?5 can only be 0, so this gives nothing.

    OWNERS ON 1910-01-01
      Carl   1/2  rests on flagged line 2
      Dora   1/2  rests on flagged line 2
      Total  2/2

    ILLEGIBLE FRACTIONS
      line 5  ?5  is 0, forced by line 2

    CHAINS OF TITLE
      Carl holds 1/2
        1900-01-01  line 1  Anna starts with 1
        1910-01-01  line 2  Anna leaves 1/2 to Carl: Anna's 1 × 1/2  FLAGGED

      Dora holds 1/2
        1900-01-01  line 1  Anna starts with 1
        1910-01-01  line 2  Anna leaves 1/2 to Dora: Anna's 1 × 1/2  FLAGGED

    """
  expect run(deeds) == CommandResult { exit_code: 1, stdout }
}

test "a sale that a stale tax roll makes 0 is flagged, but not a statement's own 0" with scenarios {
  deeds = """
    1900-01-01 the whole belongs to
      Anna
      Bert
    1910-01-01 Anna sells ?x of her share to Carl
    1920-01-01 Anna holds 1/2 of the whole
    1921-01-01 Carl holds ? of the whole
    """
  stdout = """
    FLAGGED
      line 4: ?x can only be 0, so this gives nothing.

    OWNERS ON 1921-01-01
      Anna   1/2  rests on flagged line 4
      Bert   1/2
      Total  2/2

    ILLEGIBLE FRACTIONS
      line 4  ?x  is 0, forced by line 5
      line 6  ?6  is 0, forced by lines 5, 6

    CHAINS OF TITLE
      Anna holds 1/2
        1900-01-01  line 1  Anna starts with 1/2
        1910-01-01  line 4  Anna sells 0 to Carl: Anna's 1/2 × 0  FLAGGED

      Bert holds 1/2
        1900-01-01  line 1  Bert starts with 1/2

    """
  expect run(deeds) == CommandResult { exit_code: 1, stdout }
}

test "a line's flags go from its size to its lists, its cut and its zeros" with scenarios {
  deeds = """
    1900-01-01 the whole belongs to
      Anna
      Bert
    1910-01-01 Anna sells 1/4 of the whole to  [Deed 1]
      2/3 to Carl
      2/3 to Dora
    1920-01-01 ruling cuts [Deed 1] to 3/4 of the whole
    1930-01-01 Emil sells ?x of the whole to
      1/2 to Bert
    1940-01-01 Bert holds 1/2 of the whole
    """
  stdout = """
    FLAGGED
      line 4: Anna transfers 1 of the whole but holds 1/2, which is 1/2 too much.
      line 4: The parts total 4/3, which is more than there is to divide.
      line 4: The ruling on line 7 gives more than this deed names.
      line 8: Emil holds 0, and so has nothing to transfer.
      line 8: The parts total only 1/2. The remainder stays with the giver.
      line 8: ?x can only be 0, so this gives nothing.

    RULINGS
      1920-01-01  line 7  cuts line 4 from 1/4 to 3/4

    OWNERS ON 1940-01-01
      Anna   -1/2  rests on flagged line 4
      Bert    1/2  rests on flagged line 8
      Carl    1/2  rests on flagged line 4
      Dora    1/2  rests on flagged line 4
      Total   2/2

    ILLEGIBLE FRACTIONS
      line 8  ?x  is 0, forced by line 10

    CHAINS OF TITLE
      Anna holds -1/2
        1900-01-01  line 1  Anna starts with 1/2
        1910-01-01  line 4  Anna sells 1/2 to Carl: 3/4 × 2/3  [Deed 1]  CUT by line 7  FLAGGED
        1910-01-01  line 4  Anna sells 1/2 to Dora: 3/4 × 2/3  [Deed 1]  CUT by line 7  FLAGGED

      Bert holds 1/2
        1900-01-01  line 1  Bert starts with 1/2
        1930-01-01  line 8  Emil sells 0 to Bert: 0 × 1/2  FLAGGED

      Carl holds 1/2
        1900-01-01  line 1  Anna starts with 1/2
        1910-01-01  line 4  Anna sells 1/2 to Carl: 3/4 × 2/3  [Deed 1]  CUT by line 7  FLAGGED

      Dora holds 1/2
        1900-01-01  line 1  Anna starts with 1/2
        1910-01-01  line 4  Anna sells 1/2 to Dora: 3/4 × 2/3  [Deed 1]  CUT by line 7  FLAGGED

    """
  expect run(deeds) == CommandResult { exit_code: 1, stdout }
}

test "a short opening, a rest of nothing and a deficit that's passed on are flagged"
    with scenarios {
  deeds = """
    1900-01-01 the whole belongs to
      1/2 to Anna
      1/4 to Bert
    1910-01-01 Bert sells 1/3 of the whole to
      all to Carl
      rest to Dora
    1920-01-01 Bert leaves his share to Emil
    """
  stdout = """
    FLAGGED
      line 1: The parts total only 3/4. The remainder stays with the giver.
      line 4: Bert transfers 1/3 of the whole but holds 1/4, which is 1/12 too much.
      line 4: The parts leave nothing for those who share the rest.
      line 7: Bert holds -1/12, and so has nothing to transfer.

    OWNERS ON 1920-01-01
      (unassigned)   3/12  = 1/4  rests on flagged line 1
      Anna           6/12  = 1/2  rests on flagged line 1
      Carl           4/12  = 1/3  rests on flagged lines 1, 4
      Emil          -1/12  rests on flagged lines 1, 4, 7
      Total         12/12

    CHAINS OF TITLE
      (unassigned) holds 1/4
        1900-01-01  line 1  Anna starts with 1/2  FLAGGED
        1900-01-01  line 1  Bert starts with 1/4  FLAGGED

      Anna holds 1/2
        1900-01-01  line 1  Anna starts with 1/2  FLAGGED

      Carl holds 1/3
        1900-01-01  line 1  Bert starts with 1/4  FLAGGED
        1910-01-01  line 4  Bert sells 1/3 to Carl  FLAGGED

      Emil holds -1/12
        1900-01-01  line 1  Bert starts with 1/4  FLAGGED
        1910-01-01  line 4  Bert sells 1/3 to Carl  FLAGGED
        1910-01-01  line 4  Bert sells 0 to Dora: 1/3 × 0  FLAGGED
        1920-01-01  line 7  Bert leaves -1/12 to Emil: Bert's -1/12  FLAGGED

    """
  expect run(deeds) == CommandResult { exit_code: 1, stdout }
}

test "a sale that may be too large is flagged, and carried as written" with scenarios {
  deeds = """
    1900-01-01 the whole belongs to
      Anna
      Bert
    1910-01-01 Anna leaves her share to
      ? to Carl
      rest to Dora
    1920-01-01 Carl sells 1/4 of the whole to Bert
    """
  stdout = """
    FLAGGED
      line 7: Carl transfers 1/4 of the whole and holds 1/2 × ?5. Whether that's too much depends on what's illegible.

    OWNERS ON 1920-01-01
      Bert   3/4  rests on flagged line 7
      Carl   ?/4  = (-1 + 2 × ?5)/4, between -1/4 and 1/4  rests on flagged line 7
      Dora   ?/4  = (2 - 2 × ?5)/4, between 0 and 1/2
      Total  4/4

    ILLEGIBLE FRACTIONS
      line 5  ?5  is unknown, between 0 and 1

    CHAINS OF TITLE
      Bert holds 3/4
        1900-01-01  line 1  Anna starts with 1/2
        1900-01-01  line 1  Bert starts with 1/2
        1910-01-01  line 4  Anna leaves 1/2 × ?5 to Carl: Anna's 1/2 × ?5
        1920-01-01  line 7  Carl sells 1/4 to Bert  FLAGGED

      Carl holds -1/4 + 1/2 × ?5
        1900-01-01  line 1  Anna starts with 1/2
        1910-01-01  line 4  Anna leaves 1/2 × ?5 to Carl: Anna's 1/2 × ?5
        1920-01-01  line 7  Carl sells 1/4 to Bert  FLAGGED

      Dora holds 1/2 - 1/2 × ?5
        1900-01-01  line 1  Anna starts with 1/2
        1910-01-01  line 4  Anna leaves 1/2 - 1/2 × ?5 to Dora: Anna's 1/2 × (1 - ?5)

    """
  expect run(deeds) == CommandResult { exit_code: 1, stdout }
}
