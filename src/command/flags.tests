// Flags on deeds.
import server/scenarios { CommandResult }
import ./tool { run }

test "an heir whose illegible part can only be 0 is flagged" with scenarios {
  deeds = """
    1900-01-01 the whole belongs to Anna
    1910-01-01 Anna leaves her share to
      1/2 to Carl
      1/2 to Dora
      ? to Emil
    """
  stdout = """
    FLAGGED
      line 5: ?5 can only be 0, so this gives nothing.

    OWNERS ON 1910-01-01
      Carl   1/2  rests on flagged line 2
      Dora   1/2  rests on flagged line 2
      Total  2/2

    ILLEGIBLE FRACTIONS
      line 5  ?5  is 0, forced by line 2

    CHAINS OF TITLE
      Carl holds 1/2
        1900-01-01  line 1  Anna starts with 1
        1910-01-01  line 2  Anna leaves 1/2 to Carl: Anna's 1 × 1/2  FLAGGED

      Dora holds 1/2
        1900-01-01  line 1  Anna starts with 1
        1910-01-01  line 2  Anna leaves 1/2 to Dora: Anna's 1 × 1/2  FLAGGED

    """
  expect run(deeds) == CommandResult { exit_code: 1, stdout }
}

test "a sale that a stale tax roll makes 0 is flagged, but not a statement's own 0" with scenarios {
  deeds = """
    1900-01-01 the whole belongs to
      Anna
      Bert
    1910-01-01 Anna sells ?x of her share to Carl
    1920-01-01 Anna holds 1/2 of the whole
    1921-01-01 Carl holds ? of the whole
    """
  stdout = """
    FLAGGED
      line 4: ?x can only be 0, so this gives nothing.

    OWNERS ON 1921-01-01
      Anna   1/2  rests on flagged line 4
      Bert   1/2
      Total  2/2

    ILLEGIBLE FRACTIONS
      line 4  ?x  is 0, forced by line 5
      line 6  ?6  is 0, forced by lines 5, 6

    CHAINS OF TITLE
      Anna holds 1/2
        1900-01-01  line 1  Anna starts with 1/2
        1910-01-01  line 4  Anna sells 0 to Carl: Anna's 1/2 × 0  FLAGGED

      Bert holds 1/2
        1900-01-01  line 1  Bert starts with 1/2

    """
  expect run(deeds) == CommandResult { exit_code: 1, stdout }
}
