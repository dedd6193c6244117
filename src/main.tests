// How the command is called, and how it ends. These tests run the real main on a simulated machine,
// and those in command/ compare its reports, by subject.
import tasks
import server/scenarios { CommandResult, run_command, start_command }

const sales = """
  1900-01-01 the whole belongs to Anna
  1910-01-01 Anna sells 1/4 of the whole to Carl
  1920-01-01 Anna sells 1/9 of her share to Bert
  """

const sales_report = """
  OWNERS ON 1920-01-01
    Anna    8/12  = 2/3
    Bert    1/12
    Carl    3/12  = 1/4
    Total  12/12

  CHAINS OF TITLE
    Anna holds 2/3
      1900-01-01  line 1  Anna starts with 1
      1910-01-01  line 2  Anna sells 1/4 to Carl
      1920-01-01  line 3  Anna sells 1/12 to Bert: Anna's 3/4 × 1/9

    Bert holds 1/12
      1900-01-01  line 1  Anna starts with 1
      1920-01-01  line 3  Anna sells 1/12 to Bert: Anna's 3/4 × 1/9

    Carl holds 1/4
      1900-01-01  line 1  Anna starts with 1
      1910-01-01  line 2  Anna sells 1/4 to Carl

  """

const meadow: [u8] = embed "../examples/meadow.deeds"
const meadow_report: [u8] = embed "../examples/meadow.report"
const meadow_1950_report: [u8] = embed "../examples/meadow-1950.report"
const settled: [u8] = embed "../examples/settled.deeds"
const settled_report: [u8] = embed "../examples/settled.report"

fn with_tool(scene: fn()) {
  scenarios.run(main, autostart: false, files: [("sales", sales)], scene)
}

test "the deeds come from a file or from standard input" with scenarios {
  with_tool(() => {
    expect run_command("sales") == CommandResult { stdout: sales_report }
    expect run_command("", input: sales) == CommandResult { stdout: sales_report }
    expect run_command("-", input: sales) == CommandResult { stdout: sales_report }
  })
}

test "a flagged deed still gets a report, and exits with 1" with scenarios {
  with_tool(() => {
    ran = run_command("", input: "{sales}\n1930-01-01 Bert sells 1/2 of the whole to Carl")
    expect ran.exit_code == 1 and ran.stderr == ""
    expect ran.stdout.starts_with("FLAGGED\n  line 4: ") and ran.stdout.contains("OWNERS")
  })
}

test "input that can't be used prints no report, and exits with 2" with scenarios {
  with_tool(() => {
    expect run_command("x")
      == CommandResult { exit_code: 2, stderr: "shares: \"x\": no such file or folder\n" }
    expect run_command("", input: "{sales}\n1930-01-01 Anna sells her share to") == CommandResult {
      exit_code: 2,
      stderr: "shares: line 4: list who receives it, indented below\n",
    }

    scenarios.write_file("latin", [u8(0xe9)])
    expect run_command("latin")
      == CommandResult { exit_code: 2, stderr: "shares: the deeds aren't saved as UTF-8\n" }
  })
}

test "a reader that goes away ends the tool with 141" with scenarios {
  with_tool(() => {
    process = start_command("sales")
    process.close_output()
    expect process.wait_for_exit(1m) == 141
  })
}

test "the example in README.md" with scenarios {
  with_tool(() => {
    scenarios.write_file("meadow", meadow)
    expect run_command("meadow")
      == CommandResult { exit_code: 1, stdout: meadow_report.utf8_lossy() }
  })
}

test "the example in README.md that rulings settle" with scenarios {
  with_tool(() => {
    scenarios.write_file("settled", settled)
    expect run_command("settled") == CommandResult { stdout: settled_report.utf8_lossy() }
  })
}

test "the example in README.md of a given day" with scenarios {
  with_tool(() => {
    scenarios.write_file("meadow", meadow)
    expect run_command("--on 1950-01-20 meadow")
      == CommandResult { stdout: meadow_1950_report.utf8_lossy() }
  })
}

// Most bytes only spoil a line, so these are the ones that may change its meaning.
table Damage     | text: Str {
  erased         | ""
  space          | " "
  line_break     | "\n"
  indented_break | "\n  "
  zero           | "0"
  nine           | "9"
  illegible      | "?"
  colon          | ":"
  comment        | "#"
  bracket        | "["
  accent         | "é"
}

test "a damaged file is refused or reported on, without a crash or a hang" (
  damages: List<(u16, Damage)>,
) {
  var input = copy each(meadow, settled)
  for (position, damage) in damages.first_items(3) {
    at = Int(position) % input.size
    input = concat([input[..at], damage.text, input[at + 1..]])
  }

  _ = tasks.isolated(limits: tasks.Limits { cpu: :total(5s), memory: 1 << 28 }, () => {
    deeds = parse.parse(input.utf8_lossy()) catch _ { return 0 }
    report.write(findings.examine(deeds)).size
  })
}
