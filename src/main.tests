// These tests run the real main on a simulated machine.
import server/scenarios { CommandResult, check_all_or_nothing, read_file, run_command, write_file }

const totals = """
  variable,category,enrolled
  year,First,400
  year,Senior,500
  year,Fifth,100
  """

const settings = """
  \{
    "cap": 4,
    "min_respondents": 3,
    "thin_below": 3,
    "merges": \{"year": \{"Fifth": "Senior"}},
    "questions": [\{"column": "again", "title": "Enroll again?", "answers": ["Yes", "No"], "by": ["year"]}]
  }
  """

const answers = "year,again\n" + "First,Yes\n".repeat(6) + "Senior,Yes\nSenior,No\nFifth,No\n"
const arguments = "responses.csv --totals totals.csv --plan plan.json"

fn with_tool(scene: fn()) {
  scenarios.run(
    main,
    autostart: false,
    files: [("totals.csv", totals), ("plan.json", settings), ("responses.csv", answers)],
    scene,
  )
}

// Rows that give a year and a college, and then Yes or No.
fn replies(categories: Str, yes: Size, no: Size) -> Text {
  "{categories},Yes\n".repeat(yes) + "{categories},No\n".repeat(no)
}

// A survey, as its rows of totals, its file of responses and two of its plan's settings.
data Campus { totals: Text, responses: Text, minimum: Int = 5, thin_below: Int = 5 }

// The graduate students are those in Law, and one in Arts.
fn law_campus() -> Campus {
  Campus {
    totals: "year,First,2000\nyear,Graduate,700\n"
      + "college,Arts,1300\ncollege,Business,800\ncollege,Law,600\n",
    responses: "year,college,belong\n"
      + replies("First,Arts", 9, 3)
      + replies("First,Business", 5, 3)
      + replies("Graduate,Law", 6, 0)
      + replies("Graduate,Arts", 0, 1),
  }
}

// Writes the campus's files, and a plan with these other settings.
fn Campus.write(self, other_settings: Str) {
  write_file("totals.csv", "variable,category,enrolled\n{@totals}")
  write_file("responses.csv", @responses)
  limits = "\"min_respondents\": {@minimum}, \"thin_below\": {@thin_below}"
  write_file("plan.json", "\{{limits}, {other_settings}}")
}

fn question(column: Str, by: Str, title: Str = "") -> Text {
  titled = if title.is_empty() { "" } else { "\"title\": \"{title}\", " }
  "\{\"column\": \"{column}\", {titled}\"answers\": [\"Yes\", \"No\"], \"by\": [{by}]}"
}

test "a survey below the minimum prints nothing" with scenarios {
  with_tool(() => {
    write_file("responses.csv", each("year,again\n", "year,again\nFirst,No\nSenior,No\n"))
    expect run_command(arguments) == CommandResult {
      exit_code: 1,
      stderr: "weigh: nothing can be published with fewer than 3 respondents\n",
    }
  })
}

test "more respondents than students are refused, and no weights are saved" with scenarios {
  campus = Campus {
    ..law_campus(),
    totals: "year,First,19\nyear,Graduate,7\ncollege,Arts,12\ncollege,Business,8\ncollege,Law,6\n",
  }

  with_tool(() => {
    campus.write("\"cap\": 4, \"questions\": [{question("belong", "")}]")
    expect run_command("{arguments} --weights w.csv") == CommandResult {
      exit_code: 1,
      stderr: "weigh: 27 respondents can't come from 26 enrolled students\n",
    }

    expect read_file("w.csv") is none
  })
}

test "a mistake in a file exits with 1, and names the file" with scenarios {
  with_tool(() => {
    write_file("totals.csv", totals + "\nyear,First,1\n")
    expect run_command(arguments) == CommandResult {
      exit_code: 1,
      stderr: "weigh: totals.csv: line 5: year \"First\" is listed twice\n",
    }
  })
}

test "a missing file or option exits with 2" with scenarios {
  with_tool(() => {
    expect run_command(arguments.replace("totals.csv", "x"))
      == CommandResult { exit_code: 2, stderr: "weigh: x: no such file or folder\n" }
    expect run_command("").exit_code == 2
  })
}

test "saves each respondent's weight beside their row" with scenarios {
  with_tool(() => {
    write_file("responses.csv", "year,again\nSenior,No\n,\nFirst,\nFifth,Yes\n")
    expect run_command("{arguments} --weights w.csv").exit_code == 0
    expect read_file("w.csv") == "row,weight\n2,0.900000000\n4,1.200000000\n5,0.900000000\n"
  })
}

test "the weights never overwrite an input" with scenarios {
  name = each("responses.csv", "totals.csv", "plan.json")
  with_tool(() => {
    before = read_file(name)
    expect run_command("{arguments} --weights ./{name}")
      == CommandResult { exit_code: 2, stderr: "weigh: --weights would overwrite {name}\n" }
    expect read_file(name) == before
  })
}

test "weights that can't be saved exit with 3" with scenarios {
  with_tool(() => {
    expect run_command("{arguments} --weights missing/w.csv") == CommandResult {
      exit_code: 3,
      stderr: "weigh: the weights weren't saved: missing/w.csv: no such file or folder\n",
    }
  })
}

test "whatever fails, the weights file is the old one or the new one" with scenarios {
  with_tool(() => {
    write_file("w.csv", "last year's")
    check_all_or_nothing("{arguments} --weights w.csv")
  })
}

table InputFile | path: Str       | contents: Str {
  totals        | "totals.csv"    | totals
  plan          | "plan.json"     | settings
  responses     | "responses.csv" | answers
}

// Changes one byte of a file, or cuts the file off there.
test "a damaged file gives a report or a refusal, and never both" (
  file: InputFile,
  position: u16,
  new_byte: u8?,
) with scenarios {
  var damaged = copy file.contents.bytes
  at = Int(position) % damaged.size
  if new_byte is some(byte) { damaged[at] = byte } else { damaged.truncate(at) }
  with_tool(() => {
    write_file(file.path, damaged)
    outcome = run_command(arguments)
    if outcome.exit_code == 0 {
      expect outcome.stdout.starts_with("Weighting\n") and outcome.stderr.is_empty()
    } else {
      expect outcome.exit_code == (if damaged.utf8() is none { 2 } else { 1 })
      expect outcome.stdout.is_empty() and outcome.stderr.starts_with("weigh: ")
    }
  })
}
