// These tests run the real main on a simulated machine.
import tasks
import server/scenarios { CommandResult, run_command, start_command }

const sales = """
  1900-01-01 the whole belongs to Anna
  1910-01-01 Anna sells 1/4 of the whole to Carl
  1920-01-01 Anna sells 1/9 of her share to Bert
  """

const sales_report = """
  OWNERS ON 1920-01-01
    Anna    8/12  = 2/3
    Bert    1/12
    Carl    3/12  = 1/4
    Total  12/12

  CHAINS OF TITLE
    Anna holds 2/3
      1900-01-01  line 1  Anna starts with 1
      1910-01-01  line 2  Anna sells 1/4 to Carl
      1920-01-01  line 3  Anna sells 1/12 to Bert: Anna's 3/4 × 1/9

    Bert holds 1/12
      1900-01-01  line 1  Anna starts with 1
      1920-01-01  line 3  Anna sells 1/12 to Bert: Anna's 3/4 × 1/9

    Carl holds 1/4
      1900-01-01  line 1  Anna starts with 1
      1910-01-01  line 2  Anna sells 1/4 to Carl

  """

const meadow: [u8] = embed "../examples/meadow.deeds"
const meadow_report: [u8] = embed "../examples/meadow.report"
const meadow_1950_report: [u8] = embed "../examples/meadow-1950.report"
const settled: [u8] = embed "../examples/settled.deeds"
const settled_report: [u8] = embed "../examples/settled.report"

fn with_tool(scene: fn()) {
  scenarios.run(main, autostart: false, files: [("sales", sales)], scene)
}

test "the deeds come from a file or from standard input" with scenarios {
  with_tool(() => {
    expect run_command("sales") == CommandResult { stdout: sales_report }
    expect run_command("", input: sales) == CommandResult { stdout: sales_report }
    expect run_command("-", input: sales) == CommandResult { stdout: sales_report }
  })
}

test "a flagged deed still gets a report, and exits with 1" with scenarios {
  with_tool(() => {
    ran = run_command("", input: "{sales}\n1930-01-01 Bert sells 1/2 of the whole to Carl")
    expect ran.exit_code == 1 and ran.stderr == ""
    expect ran.stdout.starts_with("FLAGGED\n  line 4: ") and ran.stdout.contains("OWNERS")
  })
}

test "input that can't be used prints no report, and exits with 2" with scenarios {
  with_tool(() => {
    expect run_command("x")
      == CommandResult { exit_code: 2, stderr: "shares: \"x\": no such file or folder\n" }
    expect run_command("", input: "{sales}\n1930-01-01 Anna sells her share to") == CommandResult {
      exit_code: 2,
      stderr: "shares: line 4: list who receives it, indented below\n",
    }

    scenarios.write_file("latin", [u8(0xe9)])
    expect run_command("latin")
      == CommandResult { exit_code: 2, stderr: "shares: the deeds aren't saved as UTF-8\n" }
  })
}

test "a reader that goes away ends the tool with 141" with scenarios {
  with_tool(() => {
    process = start_command("sales")
    process.close_output()
    expect process.wait_for_exit(1m) == 141
  })
}

test "the example in README.md" with scenarios {
  with_tool(() => {
    scenarios.write_file("meadow", meadow)
    expect run_command("meadow")
      == CommandResult { exit_code: 1, stdout: meadow_report.utf8_lossy() }
  })
}

test "the example in README.md that rulings settle" with scenarios {
  with_tool(() => {
    scenarios.write_file("settled", settled)
    expect run_command("settled") == CommandResult { stdout: settled_report.utf8_lossy() }
  })
}

test "the example in README.md of a given day" with scenarios {
  with_tool(() => {
    scenarios.write_file("meadow", meadow)
    expect run_command("--on 1950-01-20 meadow")
      == CommandResult { stdout: meadow_1950_report.utf8_lossy() }
  })
}

test "a misspelled name in a statement doesn't wipe out an owner" with scenarios {
  deeds = """
    1900-01-01 the whole belongs to
      Anna
      Bert
    1910-01-01 Bert sells ?x of his share to Carl
    1920-01-01 Carl holds 1/2 of Ana's share
    """
  stdout = """
    FLAGGED
      line 5: No deed names Ana, so this statement isn't used.

    OWNERS ON 1920-01-01
      Anna   1/2
      Bert   ?/2  = (1 - ?x)/2, between 0 and 1/2
      Carl   ?/2  = ?x/2, between 0 and 1/2
      Total  2/2

    ILLEGIBLE FRACTIONS
      line 4  ?x  is unknown, between 0 and 1

    CHAINS OF TITLE
      Anna holds 1/2
        1900-01-01  line 1  Anna starts with 1/2

      Bert holds 1/2 - 1/2 × ?x
        1900-01-01  line 1  Bert starts with 1/2
        1910-01-01  line 4  Bert sells 1/2 × ?x to Carl: Bert's 1/2 × ?x

      Carl holds 1/2 × ?x
        1900-01-01  line 1  Bert starts with 1/2
        1910-01-01  line 4  Bert sells 1/2 × ?x to Carl: Bert's 1/2 × ?x

    """
  with_tool(() => {
    expect run_command("", input: deeds) == CommandResult { exit_code: 1, stdout }
  })
}

test "a statement is flagged by its first name that no deed has, of any date" with scenarios {
  deeds = """
    1900-01-01 the whole belongs to
      Anna
      Bert
    1910-01-01 Bert sells ?x of his share to Carl
    1920-01-01 Karl holds 1/4 of the whole
    1921-01-01 Ana holds nothing
    1922-01-01 Berth holds 1/2 of Ana's share
    1923-01-01 Dora holds nothing
    1924-01-01 Carl holds 1/8 of the whole
    1930-01-01 Carl gives his share to Dora
    """
  stdout = """
    FLAGGED
      line 5: No deed names Karl, so this statement isn't used.
      line 6: No deed names Ana, so this statement isn't used.
      line 7: No deed names Berth, so this statement isn't used.

    OWNERS ON 1930-01-01
      Anna   4/8  = 1/2
      Bert   3/8
      Dora   1/8
      Total  8/8

    ILLEGIBLE FRACTIONS
      line 4  ?x  is 1/4, forced by line 9

    CHAINS OF TITLE
      Anna holds 1/2
        1900-01-01  line 1  Anna starts with 1/2

      Bert holds 3/8
        1900-01-01  line 1  Bert starts with 1/2
        1910-01-01  line 4  Bert sells 1/8 to Carl: Bert's 1/2 × 1/4

      Dora holds 1/8
        1900-01-01  line 1   Bert starts with 1/2
        1910-01-01  line 4   Bert sells 1/8 to Carl: Bert's 1/2 × 1/4
        1930-01-01  line 10  Carl gives 1/8 to Dora: Carl's 1/8

    """
  with_tool(() => {
    expect run_command("", input: deeds) == CommandResult { exit_code: 1, stdout }
  })
}

test "a statement that no fraction fits doesn't pass" with scenarios {
  deeds = """
    1900-01-01 the whole belongs to Anna
    1910-01-01 Anna sells ?x of the whole to Carl
    1920-01-01 Carl sells ?x of his share to Dora
    1930-01-01 Carl holds 1/2 of the whole
    """
  stdout = """
    FLAGGED
      line 4: This couldn't be checked in full, since it depends on an illegible fraction of an unknown share.

    OWNERS ON 1930-01-01
      Anna   ?/2  = (2 - 2 × ?x)/2, between 0 and 1/2
      Carl   1/2
      Dora   ?/2  = (-1 + 2 × ?x)/2, between 0 and 1/2
      Total  2/2

    ILLEGIBLE FRACTIONS
      line 2  ?x  is unknown, between 1/2 and 1

    CHAINS OF TITLE
      Anna holds 1 - ?x
        1900-01-01  line 1  Anna starts with 1
        1910-01-01  line 2  Anna sells ?x to Carl

      Carl holds 1/2
        1900-01-01  line 1  Anna starts with 1
        1910-01-01  line 2  Anna sells ?x to Carl
        1920-01-01  line 3  Carl sells -1/2 + ?x to Dora: Carl's ?x × ?x

      Dora holds -1/2 + ?x
        1900-01-01  line 1  Anna starts with 1
        1910-01-01  line 2  Anna sells ?x to Carl
        1920-01-01  line 3  Carl sells -1/2 + ?x to Dora: Carl's ?x × ?x

    """
  with_tool(() => {
    expect run_command("", input: deeds) == CommandResult { exit_code: 1, stdout }
  })
}

test "only the statement that depends on an unsolved product is flagged" with scenarios {
  deeds = """
    1900-01-01 the whole belongs to
      Anna
      Bert
    1910-01-01 Anna sells ?x of her share to Carl
    1920-01-01 Carl sells ?y of his share to Dora
    1925-01-01 Bert gives ?z of his share to Emil
    1930-01-01 Dora holds 1/8 of the whole
    1930-01-01 Emil holds 1/4 of the whole
    """
  stdout = """
    FLAGGED
      line 7: This couldn't be checked in full, since it depends on an illegible fraction of an unknown share.

    OWNERS ON 1930-01-01
      Anna   ?/8  = (4 - 4 × ?x)/8, between 0 and 3/8
      Bert   2/8  = 1/4
      Carl   ?/8  = (-1 + 4 × ?x)/8, between 0 and 3/8
      Dora   1/8
      Emil   2/8  = 1/4
      Total  8/8

    ILLEGIBLE FRACTIONS
      line 4  ?x  is unknown, between 1/4 and 1
      line 5  ?y  is unknown, between 0 and 1
      line 6  ?z  is 1/2, forced by line 8

    CHAINS OF TITLE
      Anna holds 1/2 - 1/2 × ?x
        1900-01-01  line 1  Anna starts with 1/2
        1910-01-01  line 4  Anna sells 1/2 × ?x to Carl: Anna's 1/2 × ?x

      Bert holds 1/4
        1900-01-01  line 1  Bert starts with 1/2
        1925-01-01  line 6  Bert gives 1/4 to Emil: Bert's 1/2 × 1/2

      Carl holds -1/8 + 1/2 × ?x
        1900-01-01  line 1  Anna starts with 1/2
        1910-01-01  line 4  Anna sells 1/2 × ?x to Carl: Anna's 1/2 × ?x
        1920-01-01  line 5  Carl sells 1/8 to Dora: Carl's (1/2 × ?x) × ?y

      Dora holds 1/8
        1900-01-01  line 1  Anna starts with 1/2
        1910-01-01  line 4  Anna sells 1/2 × ?x to Carl: Anna's 1/2 × ?x
        1920-01-01  line 5  Carl sells 1/8 to Dora: Carl's (1/2 × ?x) × ?y

      Emil holds 1/4
        1900-01-01  line 1  Bert starts with 1/2
        1925-01-01  line 6  Bert gives 1/4 to Emil: Bert's 1/2 × 1/2

    """
  with_tool(() => {
    expect run_command("", input: deeds) == CommandResult { exit_code: 1, stdout }
  })
}

test "a statement is checked in full once a later one solves its product" with scenarios {
  deeds = """
    1900-01-01 the whole belongs to
      Anna
      Bert
    1910-01-01 Anna sells ?x of her share to Carl
    1920-01-01 Carl sells ?y of his share to Dora
    1925-01-01 Bert gives ?z of his share to Emil
    1930-01-01 Dora holds 1/8 of the whole
    1930-01-01 Emil holds 1/4 of the whole
    1940-01-01 Anna holds 1/4 of the whole
    """
  stdout = """
    OWNERS ON 1940-01-01
      Anna   2/8  = 1/4
      Bert   2/8  = 1/4
      Carl   1/8
      Dora   1/8
      Emil   2/8  = 1/4
      Total  8/8

    ILLEGIBLE FRACTIONS
      line 4  ?x  is 1/2, forced by line 9
      line 5  ?y  is 1/2, forced by lines 7, 9
      line 6  ?z  is 1/2, forced by line 8

    CHAINS OF TITLE
      Anna holds 1/4
        1900-01-01  line 1  Anna starts with 1/2
        1910-01-01  line 4  Anna sells 1/4 to Carl: Anna's 1/2 × 1/2

      Bert holds 1/4
        1900-01-01  line 1  Bert starts with 1/2
        1925-01-01  line 6  Bert gives 1/4 to Emil: Bert's 1/2 × 1/2

      Carl holds 1/8
        1900-01-01  line 1  Anna starts with 1/2
        1910-01-01  line 4  Anna sells 1/4 to Carl: Anna's 1/2 × 1/2
        1920-01-01  line 5  Carl sells 1/8 to Dora: Carl's 1/4 × 1/2

      Dora holds 1/8
        1900-01-01  line 1  Anna starts with 1/2
        1910-01-01  line 4  Anna sells 1/4 to Carl: Anna's 1/2 × 1/2
        1920-01-01  line 5  Carl sells 1/8 to Dora: Carl's 1/4 × 1/2

      Emil holds 1/4
        1900-01-01  line 1  Bert starts with 1/2
        1925-01-01  line 6  Bert gives 1/4 to Emil: Bert's 1/2 × 1/2

    """
  with_tool(() => {
    expect run_command("", input: deeds) == CommandResult { stdout }
  })
}

test "the words of a deed don't become an owner" with scenarios {
  (deed, line) = each(
    ("leaves her share to\n  HALF TO Dora\n  Emil\n  Fritz", 3),
    ("sells 1/2 of her share to Carl for 300 marks", 2),
  )
  with_tool(() => {
    ran = run_command("", input: "1900-01-01 the whole belongs to Anna\n1910-01-01 Anna {deed}\n")
    expect ran.exit_code == 2
      and ran.stdout == ""
      and ran.stderr.starts_with("shares: line {line}: ")
  })
}

test "a name may end in To, or have a for with no price after it" with scenarios {
  deeds = """
    1900-01-01 the whole belongs to Johnnie To
    1910-01-01 Johnnie To sells 1/4 of his share to Society for the Blind  [Deed 7, for 300 marks]
    """
  stdout = """
    OWNERS ON 1910-01-01
      Johnnie To             3/4
      Society for the Blind  1/4
      Total                  4/4

    CHAINS OF TITLE
      Johnnie To holds 3/4
        1900-01-01  line 1  Johnnie To starts with 1
        1910-01-01  line 2  Johnnie To sells 1/4 to Society for the Blind: Johnnie To's 1 × 1/4  [Deed 7, for 300 marks]

      Society for the Blind holds 1/4
        1900-01-01  line 1  Johnnie To starts with 1
        1910-01-01  line 2  Johnnie To sells 1/4 to Society for the Blind: Johnnie To's 1 × 1/4  [Deed 7, for 300 marks]

    """
  with_tool(() => {
    expect run_command("", input: deeds) == CommandResult { stdout }
  })
}

// Most bytes only spoil a line, so these are the ones that may change its meaning.
table Damage     | text: Str {
  erased         | ""
  space          | " "
  line_break     | "\n"
  indented_break | "\n  "
  zero           | "0"
  nine           | "9"
  illegible      | "?"
  colon          | ":"
  comment        | "#"
  bracket        | "["
  accent         | "é"
}

test "a damaged file is refused or reported on, without a crash or a hang" (
  damages: List<(u16, Damage)>,
) {
  var input = copy each(meadow, settled)
  for (position, damage) in damages.first_items(3) {
    at = Int(position) % input.size
    input = concat([input[..at], damage.text, input[at + 1..]])
  }

  _ = tasks.isolated(limits: tasks.Limits { cpu: :total(5s), memory: 1 << 28 }, () => {
    deeds = parse.parse(input.utf8_lossy()) catch _ { return 0 }
    report.write(findings.examine(deeds)).size
  })
}

test "a void statement solves nothing, and its own fraction stays unknown" with scenarios {
  deeds = """
    1900-01-01 the whole belongs to Anna
    1910-01-01 Anna sells ?x of the whole to Carl  [Deed 1]
    1920-01-01 Carl holds 1/4 of the whole  [Tax roll]
    1930-01-01 Carl holds 1/3 of the whole  [Survey]
    1935-01-01 Karl holds ?y of the whole  [Letter #2]
    1940-01-01 ruling voids [Tax roll]  [Finding 1]
    1940-01-01 ruling voids [Letter #2]  [Finding 1]
    """
  stdout = """
    RULINGS
      1940-01-01  line 6  voids line 3  [Finding 1]
      1940-01-01  line 7  voids line 5  [Finding 1]

    OWNERS ON 1940-01-01
      Anna   2/3
      Carl   1/3
      Total  3/3

    ILLEGIBLE FRACTIONS
      line 2  ?x  is 1/3, forced by line 4
      line 5  ?y  is unknown, between 0 and 1

    CHAINS OF TITLE
      Anna holds 2/3
        1900-01-01  line 1  Anna starts with 1
        1910-01-01  line 2  Anna sells 1/3 to Carl  [Deed 1]

      Carl holds 1/3
        1900-01-01  line 1  Anna starts with 1
        1910-01-01  line 2  Anna sells 1/3 to Carl  [Deed 1]

    """
  with_tool(() => {
    expect run_command("", input: deeds) == CommandResult { stdout }
  })
}

test "later transfers are judged afresh once a deed is void" with scenarios {
  deeds = """
    1900-01-01 the whole belongs to
      Anna
      Bert
    1910-01-01 Anna sells 1/4 of the whole to Carl  [Deed 1]
    1920-01-01 Carl sells 1/8 of the whole to Dora  [Deed 2]
    1925-01-01 Bert leaves his share to  [Will]
      2/3 to Emil
      2/3 to Fritz
    1931-01-01 ruling voids [Will]
    1930-01-01 ruling voids [Deed 1]  [Order 7]
    1940-01-01 Emil holds nothing
    1940-01-01 Anna holds 1/4 of the whole
    """
  stdout = """
    FLAGGED
      line 5: Carl transfers 1/8 of the whole but holds 0, which is 1/8 too much.
      line 12: Anna is said to hold 1/4, but the transfers give 1/2.

    RULINGS
      1930-01-01  line 10  voids line 4  [Order 7]
      1931-01-01  line 9   voids line 6

    OWNERS ON 1940-01-01
      Anna    4/8  = 1/2
      Bert    4/8  = 1/2
      Carl   -1/8  rests on flagged line 5
      Dora    1/8  rests on flagged line 5
      Total   8/8

    CHAINS OF TITLE
      Anna holds 1/2
        1900-01-01  line 1  Anna starts with 1/2

      Bert holds 1/2
        1900-01-01  line 1  Bert starts with 1/2

      Carl holds -1/8
        1920-01-01  line 5  Carl sells 1/8 to Dora  [Deed 2]  FLAGGED

      Dora holds 1/8
        1920-01-01  line 5  Carl sells 1/8 to Dora  [Deed 2]  FLAGGED

    """
  with_tool(() => {
    expect run_command("", input: deeds) == CommandResult { exit_code: 1, stdout }
  })
}

test "a statement solves a fraction by the shares as they stood then" with scenarios {
  deeds = """
    1898-03-01 the whole belongs to
      Anna
      Bert
    1921-06-14 Anna sells 1/8 of the whole to Carl  [Deed 311]
    1934-09-02 Bert sells ?x of his share to Carl  [Deed 502]
    1961-05-30 Carl holds 7/24 of the whole  [Tax roll]
    1961-05-30 ruling voids [Deed 311]  [Order 3]
    1961-05-30 Anna holds 1/2 of the whole
    """
  stdout = """
    RULINGS
      1961-05-30  line 7  voids line 4  [Order 3]

    OWNERS ON 1961-05-30
      Anna   3/6  = 1/2
      Bert   2/6  = 1/3
      Carl   1/6
      Total  6/6

    ILLEGIBLE FRACTIONS
      line 5  ?x  is 1/3, forced by line 6

    CHAINS OF TITLE
      Anna holds 1/2
        1898-03-01  line 1  Anna starts with 1/2

      Bert holds 1/3
        1898-03-01  line 1  Bert starts with 1/2
        1934-09-02  line 5  Bert sells 1/6 to Carl: Bert's 1/2 × 1/3  [Deed 502]

      Carl holds 1/6
        1898-03-01  line 1  Bert starts with 1/2
        1934-09-02  line 5  Bert sells 1/6 to Carl: Bert's 1/2 × 1/3  [Deed 502]

    """
  with_tool(() => {
    expect run_command("", input: deeds) == CommandResult { stdout }
  })
}

test "a ruling on a citation that two entries have is refused" with scenarios {
  deeds = """
    1900-01-01 the whole belongs to Anna
    1910-01-01 Anna sells 1/4 of the whole to Bert  [Deed 1]
    1911-01-01 Anna sells 1/4 of the whole to Carl  [Deed 1]
    1920-01-01 ruling voids [Deed 1]  [Order 1]
    """
  stderr = "shares: line 4: several entries have the citation [Deed 1]\n"
  with_tool(() => {
    expect run_command("", input: deeds) == CommandResult { exit_code: 2, stderr }
  })
}

test "a cut settles a file, and is carried with the same lists" with scenarios {
  deeds = """
    1900-01-01 the whole belongs to
      Anna
      Bert
    1910-01-01 Anna sells 3/4 of the whole to  [Deed 311]
      1/3 to Carl
      the Kellers:
        Hans
        Ida
    1920-01-01 Carl holds 1/4 of the whole  [Tax roll 1920]
    1930-01-01 ruling cuts [Deed 311] to her share  [Order 12]
    1940-01-01 Carl holds 1/6 of the whole  [Tax roll 1940]
    """
  stdout = """
    RULINGS
      1930-01-01  line 10  cuts line 4 from 3/4 to 1/2  [Order 12]

    OWNERS ON 1940-01-01
      Bert   3/6  = 1/2
      Carl   1/6
      Hans   1/6
      Ida    1/6
      Total  6/6

    CHAINS OF TITLE
      Bert holds 1/2
        1900-01-01  line 1  Bert starts with 1/2

      Carl holds 1/6
        1900-01-01  line 1  Anna starts with 1/2
        1910-01-01  line 4  Anna sells 1/6 to Carl: Anna's 1/2 × 1/3  [Deed 311]  CUT by line 10

      Hans holds 1/6
        1900-01-01  line 1  Anna starts with 1/2
        1910-01-01  line 4  Anna sells 1/6 to Hans: Anna's 1/2 × 2/3 (the Kellers) × 1/2  [Deed 311]  CUT by line 10

      Ida holds 1/6
        1900-01-01  line 1  Anna starts with 1/2
        1910-01-01  line 4  Anna sells 1/6 to Ida: Anna's 1/2 × 2/3 (the Kellers) × 1/2  [Deed 311]  CUT by line 10

    """
  with_tool(() => {
    expect run_command("", input: deeds) == CommandResult { stdout }
  })
}

test "a cut comes back into force when the ruling after it is voided" with scenarios {
  deeds = """
    1900-01-01 the whole belongs to
      Anna
      Bert
    1910-01-01 Anna sells 2/3 of the whole to Carl  [Deed 1]
    1920-01-01 ruling cuts [Deed 1] to 1/4 of the whole  [Order 1]
    1921-01-01 Carl holds 1/4 of the whole
    1922-01-01 ruling cuts [Deed 1] to 2/3 of her share  [Order 2]
    1923-01-01 ruling voids [Deed 1]  [Appeal]
    1924-01-01 Carl holds nothing
    1925-01-01 ruling voids [Appeal]  [High Court]
    1926-01-01 Carl holds 1/3 of the whole
    """
  stdout = """
    RULINGS
      1920-01-01  line 5   cuts line 4  [Order 1]  NOT IN FORCE
      1922-01-01  line 7   cuts line 4 from 2/3 to 1/3  [Order 2]
      1923-01-01  line 8   voids line 4  [Appeal]  NOT IN FORCE
      1925-01-01  line 10  voids line 8  [High Court]

    OWNERS ON 1926-01-01
      Anna   1/6
      Bert   3/6  = 1/2
      Carl   2/6  = 1/3
      Total  6/6

    CHAINS OF TITLE
      Anna holds 1/6
        1900-01-01  line 1  Anna starts with 1/2
        1910-01-01  line 4  Anna sells 1/3 to Carl: Anna's 1/2 × 2/3  [Deed 1]  CUT by line 7

      Bert holds 1/2
        1900-01-01  line 1  Bert starts with 1/2

      Carl holds 1/3
        1900-01-01  line 1  Anna starts with 1/2
        1910-01-01  line 4  Anna sells 1/3 to Carl: Anna's 1/2 × 2/3  [Deed 1]  CUT by line 7

    """
  with_tool(() => {
    expect run_command("", input: deeds) == CommandResult { stdout }
  })
}

test "a ruling that comes before its deed is refused" with scenarios {
  deeds = """
    1900-01-01 the whole belongs to Anna
    1910-01-01 Anna sells 1/4 of the whole to Bert  [Deed 1]
    1920-01-01 ruling voids [Deed 1]
    1930-01-01 Anna sells 1/4 of the whole to Carl  [Deed 2]
    1925-01-01 ruling cuts [Deed 2] to 1/8 of the whole
    """
  stderr = "shares: line 5: [Deed 2] doesn't take effect before this ruling\n"
  with_tool(() => {
    expect run_command("", input: deeds) == CommandResult { exit_code: 2, stderr }
  })
}

test "a cut that gives more than its deed is carried, and flagged" with scenarios {
  deeds = """
    1900-01-01 the whole belongs to
      Anna
      Bert
    1910-01-01 Anna sells 1/4 of the whole to Carl  [Deed 1]
    1915-01-01 Bert sells ?y of the whole to Dora  [Deed 2]
    1920-01-01 ruling cuts [Deed 1] to 3/4 of her share  [Order 1]
    1920-01-01 ruling cuts [Deed 2] to 1/8 of the whole  [Order 2]
    """
  stdout = """
    FLAGGED
      line 4: The ruling on line 6 gives more than this deed names.

    RULINGS
      1920-01-01  line 6  cuts line 4 from 1/4 to 3/8  [Order 1]
      1920-01-01  line 7  cuts line 5 from ?y to 1/8  [Order 2]

    OWNERS ON 1920-01-01
      Anna   1/8  rests on flagged line 4
      Bert   3/8
      Carl   3/8  rests on flagged line 4
      Dora   1/8
      Total  8/8

    ILLEGIBLE FRACTIONS
      line 5  ?y  is unknown, between 0 and 1

    CHAINS OF TITLE
      Anna holds 1/8
        1900-01-01  line 1  Anna starts with 1/2
        1910-01-01  line 4  Anna sells 3/8 to Carl: Anna's 1/2 × 3/4  [Deed 1]  CUT by line 6  FLAGGED

      Bert holds 3/8
        1900-01-01  line 1  Bert starts with 1/2
        1915-01-01  line 5  Bert sells 1/8 to Dora  [Deed 2]  CUT by line 7

      Carl holds 3/8
        1900-01-01  line 1  Anna starts with 1/2
        1910-01-01  line 4  Anna sells 3/8 to Carl: Anna's 1/2 × 3/4  [Deed 1]  CUT by line 6  FLAGGED

      Dora holds 1/8
        1900-01-01  line 1  Bert starts with 1/2
        1915-01-01  line 5  Bert sells 1/8 to Dora  [Deed 2]  CUT by line 7

    """
  with_tool(() => {
    expect run_command("", input: deeds) == CommandResult { exit_code: 1, stdout }
  })
}

const out_of_order = """
  1975-11-03 Carl sells 1/2 of the whole to Hans  [Deed 977]
  1900-01-01 the whole belongs to
    Anna
    Bert
  1950-01-20 Anna leaves her share to  [Will]
    1/3 to Dora
    rest to Emil
  1921-06-14 Anna sells 1/4 of the whole to Carl  [Deed 311]
  1950-01-20 Dora sells 1/6 of the whole to Bert  [Deed 640]
  """

test "the day before a will, its heirs have nothing" with scenarios {
  stdout = """
    OWNERS ON 1950-01-19
      Anna   1/4
      Bert   2/4  = 1/2
      Carl   1/4
      Total  4/4

    CHAINS OF TITLE
      Anna holds 1/4
        1900-01-01  line 2  Anna starts with 1/2
        1921-06-14  line 8  Anna sells 1/4 to Carl  [Deed 311]

      Bert holds 1/2
        1900-01-01  line 2  Bert starts with 1/2

      Carl holds 1/4
        1900-01-01  line 2  Anna starts with 1/2
        1921-06-14  line 8  Anna sells 1/4 to Carl  [Deed 311]

    """
  with_tool(() => {
    scenarios.write_file("meadow.deeds", out_of_order)
    expect run_command("--on 1950-01-19 meadow.deeds") == CommandResult { stdout }
  })
}

test "on the day of a will, it and that day's sale count" with scenarios {
  stdout = """
    FLAGGED
      line 9: Dora transfers 1/6 of the whole but holds 1/12, which is 1/12 too much.

    OWNERS ON 1950-01-20
      Bert    8/12  = 2/3  rests on flagged line 9
      Carl    3/12  = 1/4
      Dora   -1/12  rests on flagged line 9
      Emil    2/12  = 1/6
      Total  12/12

    CHAINS OF TITLE
      Bert holds 2/3
        1900-01-01  line 2  Anna starts with 1/2
        1900-01-01  line 2  Bert starts with 1/2
        1950-01-20  line 5  Anna leaves 1/12 to Dora: Anna's 1/4 × 1/3  [Will]
        1950-01-20  line 9  Dora sells 1/6 to Bert  [Deed 640]  FLAGGED

      Carl holds 1/4
        1900-01-01  line 2  Anna starts with 1/2
        1921-06-14  line 8  Anna sells 1/4 to Carl  [Deed 311]

      Dora holds -1/12
        1900-01-01  line 2  Anna starts with 1/2
        1950-01-20  line 5  Anna leaves 1/12 to Dora: Anna's 1/4 × 1/3  [Will]
        1950-01-20  line 9  Dora sells 1/6 to Bert  [Deed 640]  FLAGGED

      Emil holds 1/6
        1900-01-01  line 2  Anna starts with 1/2
        1950-01-20  line 5  Anna leaves 1/6 to Emil: Anna's 1/4 × 2/3  [Will]

    """
  with_tool(() => {
    expect run_command("--on 1950-01-20", input: out_of_order)
      == CommandResult { exit_code: 1, stdout }
  })
}

const voided_then_cut = """
  1900-01-01 the whole belongs to
    Anna
    Bert
  1910-01-01 Anna sells 3/4 of the whole to Carl  [Deed 311]
  1930-01-01 ruling voids [Deed 311]  [Order 12]
  1940-01-01 ruling cuts [Deed 311] to her share  [Appeal 3]
  1945-01-01 Carl holds 1/2 of the whole  [Tax roll]
  """

test "the day before a deed is voided, it's carried as written" with scenarios {
  stdout = """
    FLAGGED
      line 4: Anna transfers 3/4 of the whole but holds 1/2, which is 1/4 too much.

    OWNERS ON 1929-12-31
      Anna   -1/4  rests on flagged line 4
      Bert    2/4  = 1/2
      Carl    3/4  rests on flagged line 4
      Total   4/4

    CHAINS OF TITLE
      Anna holds -1/4
        1900-01-01  line 1  Anna starts with 1/2
        1910-01-01  line 4  Anna sells 3/4 to Carl  [Deed 311]  FLAGGED

      Bert holds 1/2
        1900-01-01  line 1  Bert starts with 1/2

      Carl holds 3/4
        1900-01-01  line 1  Anna starts with 1/2
        1910-01-01  line 4  Anna sells 3/4 to Carl  [Deed 311]  FLAGGED

    """
  with_tool(() => {
    expect run_command("--on 1929-12-31", input: voided_then_cut)
      == CommandResult { exit_code: 1, stdout }
  })
}

test "on the day that a deed is voided, its later cut doesn't count" with scenarios {
  stdout = """
    RULINGS
      1930-01-01  line 5  voids line 4  [Order 12]

    OWNERS ON 1930-01-01
      Anna   1/2
      Bert   1/2
      Total  2/2

    CHAINS OF TITLE
      Anna holds 1/2
        1900-01-01  line 1  Anna starts with 1/2

      Bert holds 1/2
        1900-01-01  line 1  Bert starts with 1/2

    """
  with_tool(() => {
    expect run_command("--on 1930-01-01", input: voided_then_cut) == CommandResult { stdout }
  })
}

const two_blots = """
  1900-01-01 the whole belongs to
    Anna
    Bert
  1910-01-01 Anna sells ?x of her share to Carl  [Deed 502]
  1920-01-01 Carl holds 1/6 of the whole  [Tax roll]
  1960-01-01 Bert gives ? of his share to Dora  [Deed 1204]
  """

test "a day's report lists just the illegible fractions up to then" with scenarios {
  stdout = """
    OWNERS ON 1950-01-01
      Anna   2/6  = 1/3
      Bert   3/6  = 1/2
      Carl   1/6
      Total  6/6

    ILLEGIBLE FRACTIONS
      line 4  ?x  is 1/3, forced by line 5

    CHAINS OF TITLE
      Anna holds 1/3
        1900-01-01  line 1  Anna starts with 1/2
        1910-01-01  line 4  Anna sells 1/6 to Carl: Anna's 1/2 × 1/3  [Deed 502]

      Bert holds 1/2
        1900-01-01  line 1  Bert starts with 1/2

      Carl holds 1/6
        1900-01-01  line 1  Anna starts with 1/2
        1910-01-01  line 4  Anna sells 1/6 to Carl: Anna's 1/2 × 1/3  [Deed 502]

    """
  with_tool(() => {
    expect run_command("--on 1950-01-01", input: two_blots) == CommandResult { stdout }
  })
}

test "a day that isn't a real date is refused" with scenarios {
  day = each("1950-02-30", "1900-02-29", "1950-1-1", "1950", "20.01.1950", "1950-01-20T12:00", "")
  stderr = "shares: --on needs a date such as 1921-06-14, and not \"{day}\"\n"
  with_tool(() => {
    expect run_command("--on={day}", input: two_blots) == CommandResult { exit_code: 2, stderr }
  })
}

test "a day before the opening is refused, but not the opening's own" with scenarios {
  stderr = "shares: \"1899-12-31\" is before the opening, on 1900-01-01\n"
  with_tool(() => {
    expect run_command("--on 1899-12-31", input: two_blots)
      == CommandResult { exit_code: 2, stderr }
    expect run_command("--on 1900-01-01", input: two_blots).exit_code == 0
  })
}

test "a bad line is refused even if it's after the day" with scenarios {
  input = "{two_blots}\n1970-01-01 {each("Dora sells 1/2 to Emil", "ruling voids [Deed 9]")}\n"
  with_tool(() => {
    ran = run_command("--on 1950-01-01", input: input)
    expect ran.exit_code == 2 and ran.stdout == "" and ran.stderr.starts_with("shares: line 7: ")
    expect ran == run_command("", input: input)
  })
}

test "an impossible statement doesn't pass, even if it's after the day" with scenarios {
  input = "{two_blots}\n1970-01-01 Anna holds 1/2 of the whole"
  with_tool(() => {
    ran = run_command("--on 1905-01-01", input: input)
    expect ran.exit_code == 1
      and ran.stdout.starts_with("FLAGGED\n  line 7: This contradicts line 5.")
  })
}

test "one person stays one, whichever apostrophe is typed" with scenarios {
  deeds = """
    1900-01-01 the whole belongs to Anna
    1910-01-01 Anna sells 1/4 of the whole to Sean O'Brien
    1920-01-01 Anna sells 1/8 of the whole to Sean O´Brien
    1921-01-01 Anna sells 1/8 of the whole to Sean O`Brien
    1925-01-01 Sean OʼBrien holds 1/2 of the whole
    1930-01-01 Sean O‘Brien leaves his share to Dora
    """
  stdout = """
    OWNERS ON 1930-01-01
      Anna   1/2
      Dora   1/2
      Total  2/2

    CHAINS OF TITLE
      Anna holds 1/2
        1900-01-01  line 1  Anna starts with 1
        1910-01-01  line 2  Anna sells 1/4 to Sean O'Brien
        1920-01-01  line 3  Anna sells 1/8 to Sean O'Brien
        1921-01-01  line 4  Anna sells 1/8 to Sean O'Brien

      Dora holds 1/2
        1900-01-01  line 1  Anna starts with 1
        1910-01-01  line 2  Anna sells 1/4 to Sean O'Brien
        1920-01-01  line 3  Anna sells 1/8 to Sean O'Brien
        1921-01-01  line 4  Anna sells 1/8 to Sean O'Brien
        1930-01-01  line 6  Sean O'Brien leaves 1/2 to Dora: Sean O'Brien's 1/2

    """
  with_tool(() => {
    expect run_command("", input: deeds) == CommandResult { stdout }
  })
}

test "a hyphen, a space beside a dot or a Turkish i doesn't make a second person" with scenarios {
  deeds = """
    1900-01-01 the whole belongs to
      J. Roth
      Ilhan Işık
      Anne-Marie
      Mary Ann
    1910-01-01 J.Roth sells 1/2 of his share to İLHAN IŞIK
    1920-01-01 Anne‑Marie sells 1/2 of her share to Maryann
    """
  stdout = """
    OWNERS ON 1920-01-01
      Anne-Marie  1/8
      Ilhan Işık  3/8
      J. Roth     1/8
      Mary Ann    2/8  = 1/4
      Maryann     1/8
      Total       8/8

    CHAINS OF TITLE
      Anne-Marie holds 1/8
        1900-01-01  line 1  Anne-Marie starts with 1/4
        1920-01-01  line 7  Anne-Marie sells 1/8 to Maryann: Anne-Marie's 1/4 × 1/2

      Ilhan Işık holds 3/8
        1900-01-01  line 1  J. Roth starts with 1/4
        1900-01-01  line 1  Ilhan Işık starts with 1/4
        1910-01-01  line 6  J. Roth sells 1/8 to Ilhan Işık: J. Roth's 1/4 × 1/2

      J. Roth holds 1/8
        1900-01-01  line 1  J. Roth starts with 1/4
        1910-01-01  line 6  J. Roth sells 1/8 to Ilhan Işık: J. Roth's 1/4 × 1/2

      Mary Ann holds 1/4
        1900-01-01  line 1  Mary Ann starts with 1/4

      Maryann holds 1/8
        1900-01-01  line 1  Anne-Marie starts with 1/4
        1920-01-01  line 7  Anne-Marie sells 1/8 to Maryann: Anne-Marie's 1/4 × 1/2

    """
  with_tool(() => {
    expect run_command("", input: deeds) == CommandResult { stdout }
  })
}

test "the heirs of a commented-out will don't join the opening" with scenarios {
  deeds = """
    1900-01-01 the whole belongs to
      Anna
      Bert

    # 1910-01-01 Anna leaves her share to
      Dora
      Emil
    """
  stderr = "shares: line 6: this is indented below the commented-out entry on line 5\n"
  with_tool(() => {
    expect run_command("", input: deeds) == CommandResult { exit_code: 2, stderr }
  })
}

test "other comments don't end a list, and a whole deed can be commented out" with scenarios {
  deeds = """
    1900-01-01 the whole belongs to
      Anna
    #  Bert
      # 1899-12-30 Bert died
    # from the second page
      John Roth (01.03.1850)

    # 1910-01-01 Anna leaves her share to
    #  Dora
      # Emil

    1920-01-01 Anna sells her share to
      0/4 to Carl
      Roth & Sons
    """
  stdout = """
    OWNERS ON 1920-01-01
      John Roth (01.03.1850)  1/2
      Roth & Sons             1/2
      Total                   2/2

    CHAINS OF TITLE
      John Roth (01.03.1850) holds 1/2
        1900-01-01  line 1  John Roth (01.03.1850) starts with 1/2

      Roth & Sons holds 1/2
        1900-01-01  line 1   Anna starts with 1/2
        1920-01-01  line 12  Anna sells 1/2 to Roth & Sons: Anna's 1/2

    """
  with_tool(() => {
    expect run_command("", input: deeds) == CommandResult { stdout }
  })
}

test "an heir whose illegible part can only be 0 is flagged" with scenarios {
  deeds = """
    1900-01-01 the whole belongs to Anna
    1910-01-01 Anna leaves her share to
      1/2 to Carl
      1/2 to Dora
      ? to Emil
    """
  stdout = """
    FLAGGED
      line 5: ?5 can only be 0, so this gives nothing.

    OWNERS ON 1910-01-01
      Carl   1/2  rests on flagged line 2
      Dora   1/2  rests on flagged line 2
      Total  2/2

    ILLEGIBLE FRACTIONS
      line 5  ?5  is 0, forced by line 2

    CHAINS OF TITLE
      Carl holds 1/2
        1900-01-01  line 1  Anna starts with 1
        1910-01-01  line 2  Anna leaves 1/2 to Carl: Anna's 1 × 1/2  FLAGGED

      Dora holds 1/2
        1900-01-01  line 1  Anna starts with 1
        1910-01-01  line 2  Anna leaves 1/2 to Dora: Anna's 1 × 1/2  FLAGGED

    """
  with_tool(() => {
    expect run_command("", input: deeds) == CommandResult { exit_code: 1, stdout }
  })
}

test "a sale that a stale tax roll makes 0 is flagged, but not a statement's own 0" with scenarios {
  deeds = """
    1900-01-01 the whole belongs to
      Anna
      Bert
    1910-01-01 Anna sells ?x of her share to Carl
    1920-01-01 Anna holds 1/2 of the whole
    1921-01-01 Carl holds ? of the whole
    """
  stdout = """
    FLAGGED
      line 4: ?x can only be 0, so this gives nothing.

    OWNERS ON 1921-01-01
      Anna   1/2  rests on flagged line 4
      Bert   1/2
      Total  2/2

    ILLEGIBLE FRACTIONS
      line 4  ?x  is 0, forced by line 5
      line 6  ?6  is 0, forced by lines 5, 6

    CHAINS OF TITLE
      Anna holds 1/2
        1900-01-01  line 1  Anna starts with 1/2
        1910-01-01  line 4  Anna sells 0 to Carl: Anna's 1/2 × 0  FLAGGED

      Bert holds 1/2
        1900-01-01  line 1  Bert starts with 1/2

    """
  with_tool(() => {
    expect run_command("", input: deeds) == CommandResult { exit_code: 1, stdout }
  })
}

test "a share, a price or a second heir doesn't pass as part of a name" with scenarios {
  (deed, line) = each(
    ("leaves her share to\n  Dora(0.25)\n  Emil(0.75)", 3),
    ("leaves her share to\n  Dora=0.25\n  Emil=0.75", 3),
    ("sells 1/2 of the whole to Dora (and Emil)", 2),
    ("sells 1/2 of the whole to Carl(for 300 marks)", 2),
    ("sells 1/2 of the whole to علي، حسن", 2),
  )
  with_tool(() => {
    ran = run_command("", input: "1900-01-01 the whole belongs to Anna\n1910-01-01 Anna {deed}\n")
    expect ran.exit_code == 2
      and ran.stdout == ""
      and ran.stderr.starts_with("shares: line {line}: ")
  })
}
