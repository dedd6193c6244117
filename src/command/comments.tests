// Comments, and deeds that are commented out.
import server/scenarios { CommandResult }
import ./tool { run }

test "the heirs of a commented-out will don't join the opening" with scenarios {
  deeds = """
    1900-01-01 the whole belongs to
      Anna
      Bert

    # 1910-01-01 Anna leaves her share to
      Dora
      Emil
    """
  stderr = "shares: line 6: this is indented below the commented-out entry on line 5\n"
  expect run(deeds) == CommandResult { exit_code: 2, stderr }
}

test "other comments don't end a list, and a whole deed can be commented out" with scenarios {
  deeds = """
    1900-01-01 the whole belongs to
      Anna
    #  Bert
      # 1899-12-30 Bert died
    # from the second page
      John Roth (01.03.1850)

    # 1910-01-01 Anna leaves her share to
    #  Dora
      # Emil

    1920-01-01 Anna sells her share to
      0/4 to Carl
      Roth & Sons
    """
  stdout = """
    OWNERS ON 1920-01-01
      John Roth (01.03.1850)  1/2
      Roth & Sons             1/2
      Total                   2/2

    CHAINS OF TITLE
      John Roth (01.03.1850) holds 1/2
        1900-01-01  line 1  John Roth (01.03.1850) starts with 1/2

      Roth & Sons holds 1/2
        1900-01-01  line 1   Anna starts with 1/2
        1920-01-01  line 12  Anna sells 1/2 to Roth & Sons: Anna's 1/2

    """
  expect run(deeds) == CommandResult { stdout }
}

test "a bad line is reported before a later one below a commented-out deed" with scenarios {
  deeds = """
    1900-01-01 the whole belongs to
      Anna
      Bert
    1905-01-01 Anna lends her share to Carl
    # 1910-01-01 Bert leaves his share to
      Dora
    """
  stderr = "shares: line 4: expected a name, and then sells, gives, leaves, conveys or holds\n"
  expect run(deeds) == CommandResult { exit_code: 2, stderr }
}
