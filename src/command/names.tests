// Which names are refused, and which are one person.
import server/scenarios { CommandResult }
import ./tool { run }

test "the words of a deed don't become an owner" with scenarios {
  (deed, line) = each(
    ("leaves her share to\n  HALF TO Dora\n  Emil\n  Fritz", 3),
    ("sells 1/2 of her share to Carl for 300 marks", 2),
  )
  ran = run("1900-01-01 the whole belongs to Anna\n1910-01-01 Anna {deed}\n")
  expect ran.exit_code == 2 and ran.stdout == "" and ran.stderr.starts_with("shares: line {line}: ")
}

test "a share, a price or a second heir doesn't pass as part of a name" with scenarios {
  (deed, line) = each(
    ("leaves her share to\n  Dora(0.25)\n  Emil(0.75)", 3),
    ("leaves her share to\n  Dora=0.25\n  Emil=0.75", 3),
    ("sells 1/2 of the whole to Dora (and Emil)", 2),
    ("sells 1/2 of the whole to Carl(for 300 marks)", 2),
    ("sells 1/2 of the whole to علي، حسن", 2),
  )
  ran = run("1900-01-01 the whole belongs to Anna\n1910-01-01 Anna {deed}\n")
  expect ran.exit_code == 2 and ran.stdout == "" and ran.stderr.starts_with("shares: line {line}: ")
}

test "a name may end in To, or have a for with no price after it" with scenarios {
  deeds = """
    1900-01-01 the whole belongs to Johnnie To
    1910-01-01 Johnnie To sells 1/4 of his share to Society for the Blind  [Deed 7, for 300 marks]
    """
  stdout = """
    OWNERS ON 1910-01-01
      Johnnie To             3/4
      Society for the Blind  1/4
      Total                  4/4

    CHAINS OF TITLE
      Johnnie To holds 3/4
        1900-01-01  line 1  Johnnie To starts with 1
        1910-01-01  line 2  Johnnie To sells 1/4 to Society for the Blind: Johnnie To's 1 × 1/4  [Deed 7, for 300 marks]

      Society for the Blind holds 1/4
        1900-01-01  line 1  Johnnie To starts with 1
        1910-01-01  line 2  Johnnie To sells 1/4 to Society for the Blind: Johnnie To's 1 × 1/4  [Deed 7, for 300 marks]

    """
  expect run(deeds) == CommandResult { stdout }
}

test "one person stays one, whichever apostrophe is typed" with scenarios {
  deeds = """
    1900-01-01 the whole belongs to Anna
    1910-01-01 Anna sells 1/4 of the whole to Sean O'Brien
    1920-01-01 Anna sells 1/8 of the whole to Sean O´Brien
    1921-01-01 Anna sells 1/8 of the whole to Sean O`Brien
    1925-01-01 Sean OʼBrien holds 1/2 of the whole
    1930-01-01 Sean O‘Brien leaves his share to Dora
    """
  stdout = """
    OWNERS ON 1930-01-01
      Anna   1/2
      Dora   1/2
      Total  2/2

    CHAINS OF TITLE
      Anna holds 1/2
        1900-01-01  line 1  Anna starts with 1
        1910-01-01  line 2  Anna sells 1/4 to Sean O'Brien
        1920-01-01  line 3  Anna sells 1/8 to Sean O'Brien
        1921-01-01  line 4  Anna sells 1/8 to Sean O'Brien

      Dora holds 1/2
        1900-01-01  line 1  Anna starts with 1
        1910-01-01  line 2  Anna sells 1/4 to Sean O'Brien
        1920-01-01  line 3  Anna sells 1/8 to Sean O'Brien
        1921-01-01  line 4  Anna sells 1/8 to Sean O'Brien
        1930-01-01  line 6  Sean O'Brien leaves 1/2 to Dora: Sean O'Brien's 1/2

    """
  expect run(deeds) == CommandResult { stdout }
}

test "a hyphen, a space beside a dot or a Turkish i doesn't make a second person" with scenarios {
  deeds = """
    1900-01-01 the whole belongs to
      J. Roth
      Ilhan Işık
      Anne-Marie
      Mary Ann
    1910-01-01 J.Roth sells 1/2 of his share to İLHAN IŞIK
    1920-01-01 Anne‑Marie sells 1/2 of her share to Maryann
    """
  stdout = """
    OWNERS ON 1920-01-01
      Anne-Marie  1/8
      Ilhan Işık  3/8
      J. Roth     1/8
      Mary Ann    2/8  = 1/4
      Maryann     1/8
      Total       8/8

    CHAINS OF TITLE
      Anne-Marie holds 1/8
        1900-01-01  line 1  Anne-Marie starts with 1/4
        1920-01-01  line 7  Anne-Marie sells 1/8 to Maryann: Anne-Marie's 1/4 × 1/2

      Ilhan Işık holds 3/8
        1900-01-01  line 1  J. Roth starts with 1/4
        1900-01-01  line 1  Ilhan Işık starts with 1/4
        1910-01-01  line 6  J. Roth sells 1/8 to Ilhan Işık: J. Roth's 1/4 × 1/2

      J. Roth holds 1/8
        1900-01-01  line 1  J. Roth starts with 1/4
        1910-01-01  line 6  J. Roth sells 1/8 to Ilhan Işık: J. Roth's 1/4 × 1/2

      Mary Ann holds 1/4
        1900-01-01  line 1  Mary Ann starts with 1/4

      Maryann holds 1/8
        1900-01-01  line 1  Anne-Marie starts with 1/4
        1920-01-01  line 7  Anne-Marie sells 1/8 to Maryann: Anne-Marie's 1/4 × 1/2

    """
  expect run(deeds) == CommandResult { stdout }
}

test "only the curly apostrophe sorts as a plain one does" with scenarios {
  deeds = """
    1900-01-01 the whole belongs to
      O´Hara
      O'Neil
      O’Brien
      Hans Weiß
      de Vries
    1910-01-01 HANS WEISS sells Hans Weiss´s share to o'hara
    """
  stdout = """
    OWNERS ON 1910-01-01
      de Vries  1/5
      O’Brien   1/5
      O'Neil    1/5
      O´Hara    2/5
      Total     5/5

    CHAINS OF TITLE
      de Vries holds 1/5
        1900-01-01  line 1  de Vries starts with 1/5

      O’Brien holds 1/5
        1900-01-01  line 1  O’Brien starts with 1/5

      O'Neil holds 1/5
        1900-01-01  line 1  O'Neil starts with 1/5

      O´Hara holds 2/5
        1900-01-01  line 1  O´Hara starts with 1/5
        1900-01-01  line 1  Hans Weiß starts with 1/5
        1910-01-01  line 7  Hans Weiß sells 1/5 to O´Hara: Hans Weiß's 1/5

    """
  expect run(deeds) == CommandResult { stdout }
}
