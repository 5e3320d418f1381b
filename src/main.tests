// The command itself: its refusals, its exit codes and the weights that it saves. The tests of what
// it reports are in end_to_end/, by subject.
import server/scenarios {
  CommandResult, check_all_or_nothing, read_file, read_file_bytes, run_command, write_file,
}
import ./end_to_end/campuses { law_campus, small_campus }
import ./end_to_end/helpers { Campus, arguments, question }

table InputFile | path: Str {
  totals        | "totals.csv"
  plan          | "plan.json"
  responses     | "responses.csv"
}

test "a survey below the minimum prints nothing" with scenarios {
  rows = each("", "First,No\nSenior,No\n")
  expect Campus { ..small_campus(), responses: "year,again\n{rows}" }.refusal()
    == "weigh: nothing can be published with fewer than 3 respondents\n"
}

test "more respondents than students are refused, and no weights are saved" with scenarios {
  campus = Campus {
    ..law_campus(),
    totals: "year,First,19\nyear,Graduate,7\ncollege,Arts,12\ncollege,Business,8\ncollege,Law,6\n",
    questions: [question("belong")],
  }

  expect campus.refusal() == "weigh: 27 respondents can't come from 26 enrolled students\n"
}

test "a mistake in a file exits with 1, and names the file" with scenarios {
  var campus = small_campus()
  campus.totals += "year,First,1\n"
  expect campus.refusal() == "weigh: totals.csv: line 5: year \"First\" is listed twice\n"
}

test "a missing file or option exits with 2" with scenarios {
  small_campus().with_files(() => {
    expect run_command(arguments.replace("totals.csv", "x"))
      == CommandResult { exit_code: 2, stderr: "weigh: x: no such file or folder\n" }
    expect run_command("").exit_code == 2
  })
}

// Changes one byte of a file, or cuts the file off there.
test "a damaged file gives a report or a refusal, and never both" (
  file: InputFile,
  position: u16,
  new_byte: u8?,
) with scenarios {
  small_campus().with_files(() => {
    var damaged = read_file_bytes(file.path) else panic("the file was written")
    at = Int(position) % damaged.size
    if new_byte is some(byte) { damaged[at] = byte } else { damaged.truncate(at) }
    write_file(file.path, damaged)
    outcome = run_command(arguments)
    if outcome.exit_code == 0 {
      expect outcome.stdout.starts_with("Weighting\n") and outcome.stderr.is_empty()
    } else {
      expect outcome.exit_code == (if damaged.utf8() is none { 2 } else { 1 })
      expect outcome.stdout.is_empty() and outcome.stderr.starts_with("weigh: ")
    }
  })
}

test "saves each respondent's weight beside their row" with scenarios {
  campus = Campus { ..small_campus(), responses: "year,again\nSenior,No\n,\nFirst,\nFifth,Yes\n" }
  campus.with_files(() => {
    expect run_command("{arguments} --weights w.csv").exit_code == 0
    expect read_file("w.csv") == "row,weight\n2,0.900000000\n4,1.200000000\n5,0.900000000\n"
  })
}

test "rows are read and numbered as a spreadsheet shows them" with scenarios {
  campus = Campus {
    totals: "year,First-year,400\nyear,Senior,600\n",
    responses: "\u{feff}q, year ,comment\r\n"
      + "Yes,First-year,\"good,\nmostly\"\r\n"
      + ",,\r\n"
      + " Yes ,First-year,\r\n"
      + "No, \"First-year\" ,\r\n"
      + "Yes,Senior,\r\n"
      + "No,Senior,\r\n",
    min_respondents: 2,
    thin_below: 2,
    questions: [question("q", by: ["year"])],
  }

  campus.with_files(() => {
    outcome = run_command("{arguments} --weights w.csv")
    expect read_file("w.csv")
      == "row,weight\n2,0.666666667\n4,0.666666667\n5,0.666666667\n6,1.500000000\n7,1.500000000\n"
    expect outcome.exit_code == 0 and outcome.stdout == """
      Weighting
      =========
      Students enrolled             1,000
      Respondents                       5
      Effective sample size           4.3
      Design effect                  1.17
      Smallest weight               0.666
      Largest weight                1.500
      Weights at the cap of 4           0
      Weights at the floor of 0.01      0

      Totals
      ======
      Variable  Category    Respondents  Enrolled  Weighted
      year      First-year            3       400       400
                Senior                2       600       600

      Unmatched totals
      ================
      None.

      Results
      =======
      Margins are for 95% confidence, and a share's is in percentage points.
      A result is withheld if fewer than 2 answered, or if printing it would
      reveal such a result when its breakdown is compared with All students
      or with one other breakdown of the question.

      q
      Group             Answered  Effective  Answer  Estimate  Margin
      All students             5        4.3  Yes        56.7%   ±37.4
                                             No         43.3%   ±37.4
      year: First-year         3        3.0  Yes        66.7%   ±45.9
                                             No         33.3%   ±45.9
      year: Senior             2        2.0  Yes        50.0%   ±40.5
                                             No         50.0%   ±40.5

      """
  })
}

test "the weights never overwrite an input" with scenarios {
  name = each(InputFile.all).path
  small_campus().with_files(() => {
    before = read_file(name)
    expect run_command("{arguments} --weights ./{name}")
      == CommandResult { exit_code: 2, stderr: "weigh: --weights would overwrite {name}\n" }
    expect read_file(name) == before
  })
}

test "weights that can't be saved exit with 3" with scenarios {
  small_campus().with_files(() => {
    expect run_command("{arguments} --weights missing/w.csv") == CommandResult {
      exit_code: 3,
      stderr: "weigh: the weights weren't saved: missing/w.csv: no such file or folder\n",
    }
  })
}

test "whatever fails, the weights file is the old one or the new one" with scenarios {
  small_campus().with_files(() => {
    write_file("w.csv", "last year's")
    check_all_or_nothing("{arguments} --weights w.csv")
  })
}
