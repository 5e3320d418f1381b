// These tests run the real main on a simulated machine.
import server/scenarios { CommandResult, check_all_or_nothing, read_file, run_command, write_file }

const totals = """
  variable,category,enrolled
  year,First,400
  year,Senior,500
  year,Fifth,100
  """

const settings = """
  \{
    "cap": 4,
    "min_respondents": 3,
    "thin_below": 3,
    "merges": \{"year": \{"Fifth": "Senior"}},
    "questions": [\{"column": "again", "title": "Enroll again?", "answers": ["Yes", "No"], "by": ["year"]}]
  }
  """

const answers = "year,again\n" + "First,Yes\n".repeat(6) + "Senior,Yes\nSenior,No\nFifth,No\n"
const arguments = "responses.csv --totals totals.csv --plan plan.json"

fn with_tool(scene: fn()) {
  scenarios.run(
    main,
    autostart: false,
    files: [("totals.csv", totals), ("plan.json", settings), ("responses.csv", answers)],
    scene,
  )
}

// By hand, the weights are 0.4 * 9 / 6 and 0.6 * 9 / 3, and their squares add up to 11.88.
const whole_report = """
  Weighting
  =========
  Students enrolled             1,000
  Respondents                       9
  Effective sample size           6.8
  Design effect                  1.32
  Smallest weight               0.600
  Largest weight                1.800
  Weights at the cap of 4           0
  Weights at the floor of 0.01      0

  Totals
  ======
  Variable  Category        Respondents  Enrolled  Weighted
  year      First                     6       400       400
            Senior + Fifth            3       600       600  merged

  Unmatched totals
  ================
  None.

  Results
  =======
  Margins are for 95% confidence, and a share's is in percentage points.
  A result is withheld if fewer than 3 answered, or if printing it would
  reveal such a result when its breakdown is subtracted from All students.

  Enroll again?
  Group                 Answered  Effective  Answer  Estimate  Margin
  All students                 9        6.8  Yes        60.0%   ±33.2
                                             No         40.0%   ±33.2
  year: First                  6        6.0  Yes       100.0%   ±39.0
                                             No          0.0%   ±39.0
  year: Senior + Fifth         3        3.0  Yes        33.3%   ±45.9
                                             No         66.7%   ±45.9

  """

test "prints the report" with scenarios {
  with_tool(() => {
    expect run_command(arguments) == CommandResult { stdout: whole_report }
  })
}

test "lists the totals that the cap puts out of reach" with scenarios {
  with_tool(() => {
    write_file("plan.json", settings.replace("4", "1.5"))
    expect run_command(arguments).stdout.contains("""
      year "First" is 100 students over: not met together with the other totals
      year "Senior + Fifth" is 100 students short: too few respondents to reach it under the cap
      """)
  })
}

test "counts every weight that the cap holds down" with scenarios {
  with_tool(() => {
    write_file("totals.csv", totals + "\nload,Full,400\nload,Part,600")
    write_file(
      "plan.json",
      `{"cap": 2, "min_respondents": 3, "thin_below": 3, "merges": {"year": {"Fifth": "Senior"}}}`,
    )
    full_time = "First,Full\n".repeat(9) + "Senior,Full\n".repeat(6)
    part_time = "First,Part\n" + "Senior,Part\n".repeat(2)
    write_file("responses.csv", "year,load\n" + full_time + part_time)
    expect run_command(arguments).stdout.contains("Weights at the cap of 2           3\n")
  })
}

test "a thin category with no path is kept apart, and its figures are withheld" with scenarios {
  with_tool(() => {
    write_file("plan.json", settings.replace(`"Fifth": "Senior"`, ""))
    expect run_command(arguments).stdout
      .contains("Fifth         under 3       100  withheld  thin, with no path left\n")
  })
}

test "a question that too few answered is withheld" with scenarios {
  with_tool(() => {
    write_file("responses.csv", answers.replace("Yes", ""))
    report = run_command(arguments).stdout
    expect report.contains("\nAll students          withheld\n") and not report.contains("%  ")
  })
}

test "a group that too few answered in is withheld, with one that would reveal it" with scenarios {
  with_tool(() => {
    write_file("responses.csv", answers.replace("Fifth,No", "Fifth,"))
    report = run_command(arguments).stdout
    expect report.contains("\nAll students                 8  ")
    expect report.ends_with("\nyear: First           withheld\nyear: Senior + Fifth  withheld\n")
  })
}

// One senior is full-time, and comparing Senior with Part shows that they said No. Whether to guard
// against that is an open question in NOTES.md. Until then, readers mustn't be told that we do.
test "the legend promises only the subtraction that's guarded against" with scenarios {
  with_tool(() => {
    write_file("totals.csv", totals + "\nload,Full,500\nload,Part,500")
    write_file("plan.json", settings.replace(`["year"]`, `["year", "load"]`))
    others = "First,Full,Yes\n".repeat(4) + "Senior,Part,Yes\n".repeat(5)
    write_file("responses.csv", "year,load,again\nSenior,Full,No\n" + others)
    report = run_command(arguments).stdout
    expect report.contains("year: Senior + Fifth         6        6.0  Yes        83.3%")
    expect report.contains("load: Part                   5        5.0  Yes       100.0%")
    expect report.contains("such a result when its breakdown is subtracted from All students.\n")
  })
}

test "a survey below the minimum prints nothing" with scenarios {
  with_tool(() => {
    write_file("responses.csv", each("year,again\n", "year,again\nFirst,No\nSenior,No\n"))
    expect run_command(arguments) == CommandResult {
      exit_code: 1,
      stderr: "weigh: nothing can be published with fewer than 3 respondents\n",
    }
  })
}

test "a mistake in a file exits with 1, and names the file" with scenarios {
  with_tool(() => {
    write_file("totals.csv", totals + "\nyear,First,1\n")
    expect run_command(arguments) == CommandResult {
      exit_code: 1,
      stderr: "weigh: totals.csv: line 5: year \"First\" is listed twice\n",
    }
  })
}

test "a missing file or option exits with 2" with scenarios {
  with_tool(() => {
    expect run_command(arguments.replace("totals.csv", "x"))
      == CommandResult { exit_code: 2, stderr: "weigh: x: no such file or folder\n" }
    expect run_command("").exit_code == 2
  })
}

test "saves each respondent's weight beside their row" with scenarios {
  with_tool(() => {
    write_file("responses.csv", "year,again\nSenior,No\n,\nFirst,\nFifth,Yes\n")
    expect run_command("{arguments} --weights w.csv").exit_code == 0
    expect read_file("w.csv") == "row,weight\n2,0.900000000\n4,1.200000000\n5,0.900000000\n"
  })
}

test "the weights never overwrite an input" with scenarios {
  name = each("responses.csv", "totals.csv", "plan.json")
  with_tool(() => {
    before = read_file(name)
    expect run_command("{arguments} --weights ./{name}")
      == CommandResult { exit_code: 2, stderr: "weigh: --weights would overwrite {name}\n" }
    expect read_file(name) == before
  })
}

test "weights that can't be saved exit with 3" with scenarios {
  with_tool(() => {
    expect run_command("{arguments} --weights missing/w.csv") == CommandResult {
      exit_code: 3,
      stderr: "weigh: the weights weren't saved: missing/w.csv: no such file or folder\n",
    }
  })
}

test "whatever fails, the weights file is the old one or the new one" with scenarios {
  with_tool(() => {
    write_file("w.csv", "last year's")
    check_all_or_nothing("{arguments} --weights w.csv")
  })
}

table InputFile | path: Str       | contents: Str {
  totals        | "totals.csv"    | totals
  plan          | "plan.json"     | settings
  responses     | "responses.csv" | answers
}

// Changes one byte of a file, or cuts the file off there.
test "a damaged file gives a report or a refusal, and never both" (
  file: InputFile,
  position: u16,
  new_byte: u8?,
) with scenarios {
  var damaged = copy file.contents.bytes
  at = Int(position) % damaged.size
  if new_byte is some(byte) { damaged[at] = byte } else { damaged.truncate(at) }
  with_tool(() => {
    write_file(file.path, damaged)
    outcome = run_command(arguments)
    if outcome.exit_code == 0 {
      expect outcome.stdout.starts_with("Weighting\n") and outcome.stderr.is_empty()
    } else {
      expect outcome.exit_code == (if damaged.utf8() is none { 2 } else { 1 })
      expect outcome.stdout.is_empty() and outcome.stderr.starts_with("weigh: ")
    }
  })
}

test "a name can't send control characters to the terminal" with scenarios {
  with_tool(() => {
    write_file("totals.csv", totals + "\nyear,\u{1b}[2J,50")
    write_file("plan.json", settings.replace("Enroll", `\u001b[2J`))
    outcome = run_command(arguments)
    expect outcome.exit_code == 0 and not outcome.stdout.contains("\u{1b}")
  })
}
