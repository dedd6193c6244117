// The owners on a given day.
import server/scenarios { CommandResult }
import ./tool { run }

const out_of_order = """
  1975-11-03 Carl sells 1/2 of the whole to Hans  [Deed 977]
  1900-01-01 the whole belongs to
    Anna
    Bert
  1950-01-20 Anna leaves her share to  [Will]
    1/3 to Dora
    rest to Emil
  1921-06-14 Anna sells 1/4 of the whole to Carl  [Deed 311]
  1950-01-20 Dora sells 1/6 of the whole to Bert  [Deed 640]
  """

test "the day before a will, its heirs have nothing" with scenarios {
  stdout = """
    OWNERS ON 1950-01-19
      Anna   1/4
      Bert   2/4  = 1/2
      Carl   1/4
      Total  4/4

    CHAINS OF TITLE
      Anna holds 1/4
        1900-01-01  line 2  Anna starts with 1/2
        1921-06-14  line 8  Anna sells 1/4 to Carl  [Deed 311]

      Bert holds 1/2
        1900-01-01  line 2  Bert starts with 1/2

      Carl holds 1/4
        1900-01-01  line 2  Anna starts with 1/2
        1921-06-14  line 8  Anna sells 1/4 to Carl  [Deed 311]

    """
  expect run(out_of_order, "--on 1950-01-19") == CommandResult { stdout }
}

test "on the day of a will, it and that day's sale count" with scenarios {
  stdout = """
    FLAGGED
      line 9: Dora transfers 1/6 of the whole but holds 1/12, which is 1/12 too much.

    OWNERS ON 1950-01-20
      Bert    8/12  = 2/3  rests on flagged line 9
      Carl    3/12  = 1/4
      Dora   -1/12  rests on flagged line 9
      Emil    2/12  = 1/6
      Total  12/12

    CHAINS OF TITLE
      Bert holds 2/3
        1900-01-01  line 2  Anna starts with 1/2
        1900-01-01  line 2  Bert starts with 1/2
        1950-01-20  line 5  Anna leaves 1/12 to Dora: Anna's 1/4 × 1/3  [Will]
        1950-01-20  line 9  Dora sells 1/6 to Bert  [Deed 640]  FLAGGED

      Carl holds 1/4
        1900-01-01  line 2  Anna starts with 1/2
        1921-06-14  line 8  Anna sells 1/4 to Carl  [Deed 311]

      Dora holds -1/12
        1900-01-01  line 2  Anna starts with 1/2
        1950-01-20  line 5  Anna leaves 1/12 to Dora: Anna's 1/4 × 1/3  [Will]
        1950-01-20  line 9  Dora sells 1/6 to Bert  [Deed 640]  FLAGGED

      Emil holds 1/6
        1900-01-01  line 2  Anna starts with 1/2
        1950-01-20  line 5  Anna leaves 1/6 to Emil: Anna's 1/4 × 2/3  [Will]

    """
  expect run(out_of_order, "--on 1950-01-20") == CommandResult { exit_code: 1, stdout }
}

const voided_then_cut = """
  1900-01-01 the whole belongs to
    Anna
    Bert
  1910-01-01 Anna sells 3/4 of the whole to Carl  [Deed 311]
  1930-01-01 ruling voids [Deed 311]  [Order 12]
  1940-01-01 ruling cuts [Deed 311] to her share  [Appeal 3]
  1945-01-01 Carl holds 1/2 of the whole  [Tax roll]
  """

test "the day before a deed is voided, it's carried as written" with scenarios {
  stdout = """
    FLAGGED
      line 4: Anna transfers 3/4 of the whole but holds 1/2, which is 1/4 too much.

    OWNERS ON 1929-12-31
      Anna   -1/4  rests on flagged line 4
      Bert    2/4  = 1/2
      Carl    3/4  rests on flagged line 4
      Total   4/4

    CHAINS OF TITLE
      Anna holds -1/4
        1900-01-01  line 1  Anna starts with 1/2
        1910-01-01  line 4  Anna sells 3/4 to Carl  [Deed 311]  FLAGGED

      Bert holds 1/2
        1900-01-01  line 1  Bert starts with 1/2

      Carl holds 3/4
        1900-01-01  line 1  Anna starts with 1/2
        1910-01-01  line 4  Anna sells 3/4 to Carl  [Deed 311]  FLAGGED

    """
  expect run(voided_then_cut, "--on 1929-12-31") == CommandResult { exit_code: 1, stdout }
}

test "on the day that a deed is voided, its later cut doesn't count" with scenarios {
  stdout = """
    RULINGS
      1930-01-01  line 5  voids line 4  [Order 12]

    OWNERS ON 1930-01-01
      Anna   1/2
      Bert   1/2
      Total  2/2

    CHAINS OF TITLE
      Anna holds 1/2
        1900-01-01  line 1  Anna starts with 1/2

      Bert holds 1/2
        1900-01-01  line 1  Bert starts with 1/2

    """
  expect run(voided_then_cut, "--on 1930-01-01") == CommandResult { stdout }
}

const two_blots = """
  1900-01-01 the whole belongs to
    Anna
    Bert
  1910-01-01 Anna sells ?x of her share to Carl  [Deed 502]
  1920-01-01 Carl holds 1/6 of the whole  [Tax roll]
  1960-01-01 Bert gives ? of his share to Dora  [Deed 1204]
  """

test "a day's report lists just the illegible fractions up to then" with scenarios {
  stdout = """
    OWNERS ON 1950-01-01
      Anna   2/6  = 1/3
      Bert   3/6  = 1/2
      Carl   1/6
      Total  6/6

    ILLEGIBLE FRACTIONS
      line 4  ?x  is 1/3, forced by line 5

    CHAINS OF TITLE
      Anna holds 1/3
        1900-01-01  line 1  Anna starts with 1/2
        1910-01-01  line 4  Anna sells 1/6 to Carl: Anna's 1/2 × 1/3  [Deed 502]

      Bert holds 1/2
        1900-01-01  line 1  Bert starts with 1/2

      Carl holds 1/6
        1900-01-01  line 1  Anna starts with 1/2
        1910-01-01  line 4  Anna sells 1/6 to Carl: Anna's 1/2 × 1/3  [Deed 502]

    """
  expect run(two_blots, "--on 1950-01-01") == CommandResult { stdout }
}

test "a day that isn't a real date is refused" with scenarios {
  day = each("1950-02-30", "1900-02-29", "1950-1-1", "1950", "20.01.1950", "1950-01-20T12:00", "")
  stderr = "shares: --on needs a date such as 1921-06-14, and not \"{day}\"\n"
  expect run(two_blots, "--on={day}") == CommandResult { exit_code: 2, stderr }
}

test "a day before the opening is refused, but not the opening's own" with scenarios {
  stderr = "shares: \"1899-12-31\" is before the opening, on 1900-01-01\n"
  expect run(two_blots, "--on 1899-12-31") == CommandResult { exit_code: 2, stderr }
  expect run(two_blots, "--on 1900-01-01").exit_code == 0
}

test "a bad line is refused even if it's after the day" with scenarios {
  input = "{two_blots}\n1970-01-01 {each("Dora sells 1/2 to Emil", "ruling voids [Deed 9]")}\n"
  ran = run(input, "--on 1950-01-01")
  expect ran.exit_code == 2 and ran.stdout == "" and ran.stderr.starts_with("shares: line 7: ")
  expect ran == run(input)
}

test "an impossible statement doesn't pass, even if it's after the day" with scenarios {
  input = "{two_blots}\n1970-01-01 Anna holds 1/2 of the whole"
  ran = run(input, "--on 1905-01-01")
  expect ran.exit_code == 1
    and ran.stdout.starts_with("FLAGGED\n  line 7: This contradicts line 5.")
}

test "a later fraction is listed if a flag prints it, but not if only a citation does"
    with scenarios {
  deeds = """
    1900-01-01 the whole belongs to
      Anna
      Bert
    1910-01-01 Anna sells ?x of her share to Carl  [Deed 1, see ?w]
    1920-01-01 Bert sells ?y of his share to Dora
    1921-01-01 Bert sells ?w of the whole to Emil
    1930-01-01 Dora holds 3/4 of the whole
    """
  stdout = """
    FLAGGED
      line 7: This fits no values of the illegible fractions. ?y would have to be 3/2. Nothing is filled in from line 7.

    OWNERS ON 1915-01-01
      Anna   ?/2  = (1 - ?x)/2, between 0 and 1/2
      Bert   1/2
      Carl   ?/2  = ?x/2, between 0 and 1/2
      Total  2/2

    ILLEGIBLE FRACTIONS
      line 4  ?x  is unknown, between 0 and 1
      line 5  ?y  is unknown, between 0 and 1

    CHAINS OF TITLE
      Anna holds 1/2 - 1/2 × ?x
        1900-01-01  line 1  Anna starts with 1/2
        1910-01-01  line 4  Anna sells 1/2 × ?x to Carl: Anna's 1/2 × ?x  [Deed 1, see ?w]

      Bert holds 1/2
        1900-01-01  line 1  Bert starts with 1/2

      Carl holds 1/2 × ?x
        1900-01-01  line 1  Anna starts with 1/2
        1910-01-01  line 4  Anna sells 1/2 × ?x to Carl: Anna's 1/2 × ?x  [Deed 1, see ?w]

    """
  expect run(deeds, "--on 1915-01-01") == CommandResult { exit_code: 1, stdout }
}
