// These tests run the real main on a simulated machine.
import server/scenarios { CommandResult, check_all_or_nothing, read_file, run_command, write_file }

const totals = """
  variable,category,enrolled
  year,First,400
  year,Senior,500
  year,Fifth,100
  """

const settings = """
  \{
    "cap": 4,
    "min_respondents": 3,
    "thin_below": 3,
    "merges": \{"year": \{"Fifth": "Senior"}},
    "questions": [\{"column": "again", "title": "Enroll again?", "answers": ["Yes", "No"], "by": ["year"]}]
  }
  """

const answers = "year,again\n" + "First,Yes\n".repeat(6) + "Senior,Yes\nSenior,No\nFifth,No\n"
const arguments = "responses.csv --totals totals.csv --plan plan.json"

fn with_tool(scene: fn()) {
  scenarios.run(
    main,
    autostart: false,
    files: [("totals.csv", totals), ("plan.json", settings), ("responses.csv", answers)],
    scene,
  )
}

// Rows that give a year and a college, and then Yes or No.
fn replies(categories: Str, yes: Size, no: Size) -> Text {
  "{categories},Yes\n".repeat(yes) + "{categories},No\n".repeat(no)
}

// A survey, as its rows of totals, its file of responses and two of its plan's settings.
data Campus { totals: Text, responses: Text, minimum: Int = 5, thin_below: Int = 5 }

// The graduate students are those in Law, and one in Arts.
fn law_campus() -> Campus {
  Campus {
    totals: "year,First,2000\nyear,Graduate,700\n"
      + "college,Arts,1300\ncollege,Business,800\ncollege,Law,600\n",
    responses: "year,college,belong\n"
      + replies("First,Arts", 9, 3)
      + replies("First,Business", 5, 3)
      + replies("Graduate,Law", 6, 0)
      + replies("Graduate,Arts", 0, 1),
  }
}

// The graduate students are those in Law and Medicine, and one in Arts.
fn law_and_medicine_campus() -> Campus {
  Campus {
    totals: "year,First,3300\nyear,Graduate,1800\ncollege,Arts,2100\ncollege,Music,600\n"
      + "college,Nursing,700\ncollege,Law,800\ncollege,Medicine,900\n",
    responses: "year,college,belong\n"
      + replies("First,Arts", 13, 7)
      + replies("First,Music", 4, 2)
      + replies("First,Nursing", 3, 4)
      + replies("Graduate,Law", 6, 2)
      + replies("Graduate,Medicine", 5, 4)
      + replies("Graduate,Arts", 0, 1),
  }
}

// Writes the campus's files, and a plan with these other settings.
fn Campus.write(self, other_settings: Str) {
  write_file("totals.csv", "variable,category,enrolled\n{@totals}")
  write_file("responses.csv", @responses)
  limits = "\"min_respondents\": {@minimum}, \"thin_below\": {@thin_below}"
  write_file("plan.json", "\{{limits}, {other_settings}}")
}

fn question(column: Str, by: Str, title: Str = "") -> Text {
  titled = if title.is_empty() { "" } else { "\"title\": \"{title}\", " }
  "\{\"column\": \"{column}\", {titled}\"answers\": [\"Yes\", \"No\"], \"by\": [{by}]}"
}

// Expects these tables to be all that follows the legend.
fn expect_results(campus: Campus, questions: [Text], tables: Str, more_settings: [Text] = []) {
  others = more_settings.map(setting => ", {setting}").join("")
  with_tool(() => {
    campus.write("\"cap\": 4, \"questions\": [{questions.join(", ")}]{others}")
    outcome = run_command(arguments)
    expect outcome.exit_code == 0 and outcome.stdout.ends_with(".\n\n{tables}")
  })
}

fn subtotal(name: Str, variable: Str, categories: Str) -> Text {
  "\{\"name\": \"{name}\", \"of\": \"{variable}\", \"categories\": [{categories}]}"
}

fn upper_years() -> Text { subtotal("Upper years", "year", `"Junior", "Senior"`) }

fn with_subtotals(asked: Str, subtotals: [Text]) -> Text {
  "{asked.trim_suffix("}")}, \"subtotals\": [{subtotals.join(", ")}]}"
}

fn three_year_campus() -> Campus {
  Campus {
    totals: "year,First-year,300\nyear,Junior,250\nyear,Senior,450\n",
    responses: "year,belong\nJunior,\n"
      + replies("First-year", 5, 2)
      + replies("Junior", 4, 1)
      + replies("Senior", 1, 2),
    minimum: 3,
    thin_below: 3,
  }
}

test "a subtotal follows the breakdowns, and weights those in it who answered" with scenarios {
  asked = with_subtotals(question("belong", `"year"`), [upper_years()])
  expect_results(three_year_campus(), [asked], """
    belong
    Group                       Answered  Effective  Answer  Estimate  Margin
    All students                      15       10.3  Yes        55.4%   ±27.4
                                                     No         44.6%   ±27.4
    year: First-year                   7        7.0  Yes        71.4%   ±35.5
                                                     No         28.6%   ±35.5
    year: Junior                       5        5.0  Yes        80.0%   ±42.4
                                                     No         20.0%   ±42.4
    year: Senior                       3        3.0  Yes        33.3%   ±45.9
                                                     No         66.7%   ±45.9
    year subtotal: Upper years         8        5.7  Yes        48.1%   ±32.5
                                                     No         51.9%   ±32.5

    """)
}

test "a subtotal of a trait counts blank cells, and needs no breakdown" with scenarios {
  campus = Campus {
    totals: "load,Full-time,640\nload,Part-time,360\n",
    responses: "load,housing,belong\nFull-time,Family,\n"
      + replies("Full-time,Campus", 4, 1)
      + replies("Full-time,Family", 1, 1)
      + replies("Full-time,Rented", 1, 0)
      + replies("Full-time,", 1, 1)
      + replies("Part-time,Family", 0, 1)
      + replies("Part-time,Rented", 1, 1)
      + replies("Part-time,Other", 0, 1),
    minimum: 3,
    thin_below: 3,
  }

  traits = `"traits": [{"column": "housing", "blank": "Other", `
    + `"categories": ["Campus", "Family", "Rented", "Other"]}]`
  off_campus = subtotal("Off campus", "housing", `"Other", "Family", "Rented"`)
  tables = """
    belong
    Group                         Answered  Effective  Answer  Estimate  Margin
    All students                        14       13.4  Yes        52.8%   ±24.2
                                                       No         47.2%   ±24.2
    housing subtotal: Off campus         9        8.6  Yes        40.6%   ±30.3
                                                       No         59.4%   ±30.3

    """
  expect_results(campus, [with_subtotals(question("belong", ""), [off_campus])], tables, [traits])
}

test "subtotals may share categories, and belong to just their own question" with scenarios {
  campus = Campus {
    totals: "year,First-year,330\nyear,Junior,310\nyear,Senior,360\n"
      + "load,Full-time,710\nload,Part-time,290\n",
    responses: "year,load,belong,safe\n"
      + replies("First-year,Full-time,Yes", 3, 1)
      + replies("First-year,Full-time,No", 1, 0)
      + replies("First-year,Part-time,Yes", 1, 1)
      + replies("First-year,Part-time,No", 1, 0)
      + replies("Junior,Full-time,Yes", 2, 1)
      + replies("Junior,Full-time,No", 0, 1)
      + replies("Junior,Part-time,Yes", 1, 0)
      + replies("Junior,Part-time,No", 1, 1)
      + replies("Senior,Full-time,Yes", 1, 1)
      + replies("Senior,Full-time,No", 1, 0)
      + replies("Senior,Part-time,No", 2, 1)
      + replies("Senior,Part-time,Yes", 1, 0),
    minimum: 3,
    thin_below: 3,
  }

  returning = subtotal("Returning next fall", "year", `"First-year", "Junior"`)
  belong = question("belong", `"year", "load", ["year", "load"]`)
  questions = [with_subtotals(belong, [upper_years(), returning]), question("safe", "")]
  expect_results(campus, questions, """
    belong
    Group                                Answered  Effective  Answer  Estimate  Margin
    All students                               22       19.4  Yes        63.6%   ±21.9
                                                              No         36.4%   ±21.9
    year: First-year                            8        7.2  Yes        77.1%   ±35.9
                                                              No         22.9%   ±35.9
    year: Junior                                7        6.3  Yes        64.2%   ±35.5
                                                              No         35.8%   ±35.5
    year: Senior                                7        6.1  Yes        50.7%   ±31.3
                                                              No         49.3%   ±31.3
    load: Full-time                            12       11.7  Yes        74.2%   ±28.5
                                                              No         25.8%   ±28.5
    load: Part-time                            10        9.8  Yes        37.7%   ±29.5
                                                              No         62.3%   ±29.5
    year × load: First-year × Full-time         5        5.0  Yes        80.0%   ±42.4
                                                              No         20.0%   ±42.4
    year × load: First-year × Part-time         3        3.0  Yes        66.7%   ±45.9
                                                              No         33.3%   ±45.9
    year × load: Junior × Full-time             4        4.0  Yes        75.0%   ±44.9
                                                              No         25.0%   ±44.9
    year × load: Junior × Part-time             3        3.0  Yes        33.3%   ±45.9
                                                              No         66.7%   ±45.9
    year × load: Senior × Full-time             3        3.0  Yes        66.7%   ±45.9
                                                              No         33.3%   ±45.9
    year × load: Senior × Part-time             4        4.0  Yes        25.0%   ±44.9
                                                              No         75.0%   ±44.9
    year subtotal: Upper years                 14       12.3  Yes        57.0%   ±25.9
                                                              No         43.0%   ±25.9
    year subtotal: Returning next fall         15       13.5  Yes        70.9%   ±26.5
                                                              No         29.1%   ±26.5

    safe
    Group         Answered  Effective  Answer  Estimate  Margin
    All students        22       19.4  Yes        67.4%   ±22.2
                                       No         32.6%   ±22.2

    """)
}

// The fifth-years are thin, and one of them said Yes.
fn fifth_year_campus(fifth_years: Size) -> Campus {
  Campus {
    totals: "year,First-year,310\nyear,Junior,270\nyear,Senior,290\nyear,Fifth-year,130\n",
    responses: "year,belong\n"
      + replies("First-year", 6, 1)
      + replies("Junior", 4, 2)
      + replies("Senior", 2, 3)
      + replies("Fifth-year", 1, fifth_years - 1),
    minimum: 3,
  }
}

const fifth_into_senior = `"merges": {"year": {"Fifth-year": "Senior"}}`

test "a subtotal goes by each respondent's own category, whatever was merged" with scenarios {
  staying = subtotal("Staying on", "year", `"Fifth-year"`)
  asked = with_subtotals(question("belong", `"year"`), [upper_years(), staying])
  tables = """
    belong
    Group                       Answered  Effective  Answer  Estimate  Margin
    All students                      22       22.0  Yes        58.6%   ±20.3
                                                     No         41.4%   ±20.3
    year: First-year                   7        7.0  Yes        85.7%   ±37.0
                                                     No         14.3%   ±37.0
    year: Junior                       6        6.0  Yes        66.7%   ±36.7
                                                     No         33.3%   ±36.7
    year: Senior + Fifth-year          9        9.0  Yes        33.3%   ±31.2
                                                     No         66.7%   ±31.2
    year subtotal: Upper years        11       11.0  Yes        54.3%   ±26.5
                                                     No         45.7%   ±26.5
    year subtotal: Staying on          4        4.0  Yes        25.0%   ±44.9
                                                     No         75.0%   ±44.9

    """
  expect_results(fifth_year_campus(4), [asked], tables, [fifth_into_senior])
}

test "a subtotal of withheld groups is printed only if enough answered in all" with scenarios {
  campus = Campus {
    totals: "college,Arts,470\ncollege,Business,310\ncollege,Nursing,140\ncollege,Pharmacy,80\n",
    responses: "college,belong,safe\nArts,Yes,\n"
      + replies("Arts,Yes", 3, 1)
      + replies("Arts,No", 1, 1)
      + replies("Business,Yes", 2, 1)
      + replies("Business,No", 2, 0)
      + "Nursing,Yes,Yes\nNursing,Yes,\nPharmacy,Yes,No\nPharmacy,No,\n",
    minimum: 3,
    thin_below: 3,
  }

  health = [subtotal("Health", "college", `"Nursing", "Pharmacy"`)]
  questions = [
    with_subtotals(question("belong", `"college"`), health),
    with_subtotals(question("safe", ""), health),
  ]
  expect_results(campus, questions, """
    belong
    Group                     Answered  Effective  Answer  Estimate  Margin
    All students                    16       15.7  Yes        70.2%   ±24.6
                                                   No         29.8%   ±24.6
    college: Arts                    7        7.0  Yes        71.4%   ±35.5
                                                   No         28.6%   ±35.5
    college: Business                5        5.0  Yes        60.0%   ±36.9
                                                   No         40.0%   ±36.9
    college: Nursing          withheld
    college: Pharmacy         withheld
    college subtotal: Health         4        3.7  Yes        81.8%   ±48.0
                                                   No         18.2%   ±48.0

    safe
    Group                     Answered  Effective  Answer  Estimate  Margin
    All students                    13       12.8  Yes        71.3%   ±27.2
                                                   No         28.7%   ±27.2
    college subtotal: Health  withheld

    """)
}

// Expects these results to be withheld, and no others.
fn expect_withheld(campus: Campus, questions: [Text], labels: [Text], more_settings: [Text] = []) {
  others = more_settings.map(setting => ", {setting}").join("")
  with_tool(() => {
    campus.write("\"cap\": 4, \"questions\": [{questions.join(", ")}]{others}")
    outcome = run_command(arguments)
    withheld = outcome.stdout.lines().filter_map(line => line.strip_suffix("withheld"))
    expect outcome.exit_code == 0 and withheld.map(label => Text(label.trim())) == labels
  })
}

test "a subtotal may leave out nobody or the minimum, but not fewer" with scenarios {
  years = `"First-year", "Junior", "Senior"`
  subtotals = [
    subtotal("On time", "year", years),
    subtotal("Every year", "year", years + `, "Fifth-year"`),
  ]
  fifth_years = each(1..=3)
  labels: List<Text> = if fifth_years < 3 { ["year subtotal: On time"] } else { [] }
  asked = with_subtotals(question("belong", ""), subtotals)
  expect_withheld(fifth_year_campus(fifth_years), [asked], labels)
}

test "a subtotal that would split too few from a merged group is withheld" with scenarios {
  asked = with_subtotals(question("belong", `"year"`), [upper_years()])
  fifth_years = each(1..=3)
  labels: List<Text> = if fifth_years < 3 { ["year subtotal: Upper years"] } else { [] }
  expect_withheld(fifth_year_campus(fifth_years), [asked], labels, [fifth_into_senior])
}

test "a subtotal can't print a group that was withheld to hide a small one" with scenarios {
  asked = with_subtotals(question("belong", `"year"`), [subtotal("Seniors", "year", `"Senior"`)])
  labels: List<Text> = ["year: Senior", "year: Fifth-year", "year subtotal: Seniors"]
  expect_withheld(fifth_year_campus(1), [asked], labels)
}

test "of two subtotals that differ by one student, the later is withheld" with scenarios {
  with_fifth = subtotal("Third year on", "year", `"Junior", "Senior", "Fifth-year"`)
  asked = with_subtotals(question("belong", ""), [upper_years(), with_fifth, upper_years()])
  expect_withheld(fifth_year_campus(1), [asked], ["year subtotal: Third year on"])
}

test "in two tables of a column, a subtotal or a breakdown gives way to the one above"
    with scenarios {
  professional = subtotal("Professional", "college", `"Law", "Medicine"`)
  subtotaled = with_subtotals(question("belong", ""), [professional])
  by_year = question("belong", `"year"`)
  campus = law_and_medicine_campus()
  if each(true, false) {
    expect_withheld(campus, [by_year, subtotaled], ["college subtotal: Professional"])
  } else {
    expect_withheld(campus, [subtotaled, by_year], ["year: First", "year: Graduate"])
  }
}

test "a mistaken subtotal is refused by name, and no weights are saved" with scenarios {
  (variable, categories) = each(
    ("year", `"Junior", "Seniors"`),
    ("year", `"Junior", "Senior", "Junior"`),
    ("year", ""),
    ("class", `"Junior", "Senior"`),
  )
  mistaken = subtotal("Upper years", variable, categories)
  asked = with_subtotals(question("belong", `"year"`), [mistaken])
  with_tool(() => {
    three_year_campus().write("\"cap\": 4, \"questions\": [{asked}]")
    outcome = run_command("{arguments} --weights w.csv")
    expect outcome.exit_code == 1 and outcome.stdout.is_empty() and read_file("w.csv") is none
    expect outcome.stderr.starts_with(`weigh: plan.json: the subtotal "Upper years" of belong: `)
  })
}

test "a survey below the minimum prints nothing" with scenarios {
  with_tool(() => {
    write_file("responses.csv", each("year,again\n", "year,again\nFirst,No\nSenior,No\n"))
    expect run_command(arguments) == CommandResult {
      exit_code: 1,
      stderr: "weigh: nothing can be published with fewer than 3 respondents\n",
    }
  })
}

test "more respondents than students are refused, and no weights are saved" with scenarios {
  campus = Campus {
    ..law_campus(),
    totals: "year,First,19\nyear,Graduate,7\ncollege,Arts,12\ncollege,Business,8\ncollege,Law,6\n",
  }

  with_tool(() => {
    campus.write("\"cap\": 4, \"questions\": [{question("belong", "")}]")
    expect run_command("{arguments} --weights w.csv") == CommandResult {
      exit_code: 1,
      stderr: "weigh: 27 respondents can't come from 26 enrolled students\n",
    }

    expect read_file("w.csv") is none
  })
}

test "a mistake in a file exits with 1, and names the file" with scenarios {
  with_tool(() => {
    write_file("totals.csv", totals + "\nyear,First,1\n")
    expect run_command(arguments) == CommandResult {
      exit_code: 1,
      stderr: "weigh: totals.csv: line 5: year \"First\" is listed twice\n",
    }
  })
}

test "a missing file or option exits with 2" with scenarios {
  with_tool(() => {
    expect run_command(arguments.replace("totals.csv", "x"))
      == CommandResult { exit_code: 2, stderr: "weigh: x: no such file or folder\n" }
    expect run_command("").exit_code == 2
  })
}

test "saves each respondent's weight beside their row" with scenarios {
  with_tool(() => {
    write_file("responses.csv", "year,again\nSenior,No\n,\nFirst,\nFifth,Yes\n")
    expect run_command("{arguments} --weights w.csv").exit_code == 0
    expect read_file("w.csv") == "row,weight\n2,0.900000000\n4,1.200000000\n5,0.900000000\n"
  })
}

test "the weights never overwrite an input" with scenarios {
  name = each("responses.csv", "totals.csv", "plan.json")
  with_tool(() => {
    before = read_file(name)
    expect run_command("{arguments} --weights ./{name}")
      == CommandResult { exit_code: 2, stderr: "weigh: --weights would overwrite {name}\n" }
    expect read_file(name) == before
  })
}

test "weights that can't be saved exit with 3" with scenarios {
  with_tool(() => {
    expect run_command("{arguments} --weights missing/w.csv") == CommandResult {
      exit_code: 3,
      stderr: "weigh: the weights weren't saved: missing/w.csv: no such file or folder\n",
    }
  })
}

test "whatever fails, the weights file is the old one or the new one" with scenarios {
  with_tool(() => {
    write_file("w.csv", "last year's")
    check_all_or_nothing("{arguments} --weights w.csv")
  })
}

table InputFile | path: Str       | contents: Str {
  totals        | "totals.csv"    | totals
  plan          | "plan.json"     | settings
  responses     | "responses.csv" | answers
}

// Changes one byte of a file, or cuts the file off there.
test "a damaged file gives a report or a refusal, and never both" (
  file: InputFile,
  position: u16,
  new_byte: u8?,
) with scenarios {
  var damaged = copy file.contents.bytes
  at = Int(position) % damaged.size
  if new_byte is some(byte) { damaged[at] = byte } else { damaged.truncate(at) }
  with_tool(() => {
    write_file(file.path, damaged)
    outcome = run_command(arguments)
    if outcome.exit_code == 0 {
      expect outcome.stdout.starts_with("Weighting\n") and outcome.stderr.is_empty()
    } else {
      expect outcome.exit_code == (if damaged.utf8() is none { 2 } else { 1 })
      expect outcome.stdout.is_empty() and outcome.stderr.starts_with("weigh: ")
    }
  })
}
