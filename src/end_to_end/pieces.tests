// Several subtotals together, and the pieces that they divide the respondents into.
import server/scenarios
import ./helpers {
  Campus, Question, Subtotal, Trait, expect_results, expect_withheld, question, replies, subtotal,
}

// The totals and the rows of those who study for a degree. They give both questions one answer.
fn degree_campus() -> Campus {
  years = [
    ("First-year", 200, 7, 3),
    ("Sophomore", 190, 5, 3),
    ("Junior", 210, 4, 3),
    ("Senior", 230, 2, 4),
    ("Masters", 100, 4, 1),
    ("Doctoral", 60, 3, 2),
  ]
  var campus = Campus { totals: "", responses: "year,q,r\n" }
  for (year, enrolled, yes, no) in years {
    campus.totals += "year,{year},{enrolled}\n"
    campus.responses += replies("{year},Yes", yes, 0) + replies("{year},No", 0, no)
  }

  campus
}

// The graduate students are those in the Law and Medicine programs, and one in Arts.
fn program_campus() -> Campus {
  Campus {
    totals: "level,Undergraduate,400\nlevel,Graduate,150\n",
    responses: "level,program,q\n"
      + replies("Undergraduate,Arts", 9, 5)
      + replies("Graduate,Law", 4, 2)
      + replies("Graduate,Medicine", 3, 2)
      + replies("Graduate,Arts", 0, 1),
    traits: [Trait { column: "program", categories: ["Arts", "Law", "Medicine"] }],
  }
}

fn by_stage(column: Str) -> Question {
  question(column, subtotals: [
    subtotal("Lower", "year", ["First-year", "Sophomore"]),
    subtotal("Upper", "year", ["Junior", "Senior"]),
    subtotal("Graduate", "year", ["Masters", "Doctoral"]),
  ])
}

fn just(variable: Str, category: Str) -> Subtotal { subtotal(category, variable, [category]) }

test "subtotals that cover all but one student aren't all printed" with scenarios {
  var campus = degree_campus()
  campus.totals += "year,Non-degree,10\n"
  campus.responses += "Non-degree,No,No\n"
  expect_results(campus.asking([by_stage("q")]), """
    q
    Group                    Answered  Effective  Answer  Estimate  Margin
    All students                   42       37.8  Yes        57.1%   ±15.7
                                                  No         42.9%   ±15.7
    year subtotal: Lower           18       17.9  Yes        66.3%   ±23.0
                                                  No         33.7%   ±23.0
    year subtotal: Upper           13       12.8  Yes        44.7%   ±25.1
                                                  No         55.3%   ±25.1
    year subtotal: Graduate  withheld

    """)
}

test "a piece may hold the minimum, counting just those who answered" with scenarios {
  var campus = degree_campus()
  campus.totals += "year,Non-degree,70\n"
  campus.responses += "Non-degree,Yes,Yes\nNon-degree,No,No\n".repeat(2) + "Non-degree,No,\n"
  expect_results(campus.asking([by_stage("q"), by_stage("r")]), """
    q
    Group                    Answered  Effective  Answer  Estimate  Margin
    All students                   46       41.1  Yes        56.5%   ±15.1
                                                  No         43.5%   ±15.1
    year subtotal: Lower           18       17.9  Yes        66.3%   ±23.0
                                                  No         33.7%   ±23.0
    year subtotal: Upper           13       12.8  Yes        44.7%   ±25.1
                                                  No         55.3%   ±25.1
    year subtotal: Graduate        10        9.4  Yes        72.5%   ±31.4
                                                  No         27.5%   ±31.4

    r
    Group                    Answered  Effective  Answer  Estimate  Margin
    All students                   45       40.3  Yes        57.3%   ±15.2
                                                  No         42.7%   ±15.2
    year subtotal: Lower           18       17.9  Yes        66.3%   ±23.0
                                                  No         33.7%   ±23.0
    year subtotal: Upper           13       12.8  Yes        44.7%   ±25.1
                                                  No         55.3%   ±25.1
    year subtotal: Graduate  withheld

    """)
}

test "a subtotal that's two others and one student is withheld, and makes no piece" with scenarios {
  campus = Campus {
    totals: "year,First-year,130\nyear,Sophomore,110\nyear,Junior,120\nyear,Senior,140\n"
      + "year,Fifth-year,15\n",
    responses: "year,q\n"
      + replies("First-year", 5, 2)
      + replies("Sophomore", 4, 2)
      + replies("Junior", 3, 3)
      + replies("Senior", 2, 3)
      + replies("Fifth-year", 1, 0),
  }

  subtotals = [
    subtotal("Juniors", "year", ["Junior"]),
    subtotal("Seniors", "year", ["Senior"]),
    subtotal("Upper", "year", ["Junior", "Senior", "Fifth-year"]),
    subtotal("Middle", "year", ["Sophomore", "Junior"]),
  ]
  expect_results(campus.asking([question("q", subtotals: subtotals)]), """
    q
    Group                   Answered  Effective  Answer  Estimate  Margin
    All students                  25       24.2  Yes        57.7%   ±19.4
                                                 No         42.3%   ±19.4
    year subtotal: Juniors         6        6.0  Yes        50.0%   ±31.2
                                                 No         50.0%   ±31.2
    year subtotal: Seniors         5        5.0  Yes        40.0%   ±36.9
                                                 No         60.0%   ±36.9
    year subtotal: Upper    withheld
    year subtotal: Middle         12       12.0  Yes        58.0%   ±26.3
                                                 No         42.0%   ±26.3

    """)
}

test "a subtotal is withheld if the pieces would clash with a breakdown" with scenarios {
  subtotals = [just("program", "Law"), just("program", "Medicine")]
  campus = program_campus().asking([question("q", by: ["level"], subtotals: subtotals)])
  expect_results(campus, """
    q
    Group                       Answered  Effective  Answer  Estimate  Margin
    All students                      26       22.7  Yes        62.7%   ±20.3
                                                     No         37.3%   ±20.3
    level: Undergraduate              14       14.0  Yes        64.3%   ±25.5
                                                     No         35.7%   ±25.5
    level: Graduate                   12       12.0  Yes        58.3%   ±26.4
                                                     No         41.7%   ±26.4
    program subtotal: Law              6        6.0  Yes        66.7%   ±36.7
                                                     No         33.3%   ±36.7
    program subtotal: Medicine  withheld

    """)
}

test "a subtotal is withheld if the pieces would clash with another variable's" with scenarios {
  var subtotals = [just("program", "Law"), just("program", "Medicine"), just("level", "Graduate")]
  labels: List<Text> = [
    "program subtotal: Law",
    "program subtotal: Medicine",
    "level subtotal: Graduate",
  ]
  last = each(0..3)
  subtotals.swap(last, 2)
  expect_withheld(program_campus().asking([question("q", subtotals: subtotals)]), [labels[last]])
}

test "a later table's breakdown gives way to the pieces of those above" with scenarios {
  campus = program_campus().asking([
    question("q", subtotals: [just("program", "Law")], title: "Law"),
    question("q", subtotals: [just("program", "Medicine")], title: "Medicine"),
    question("q", by: ["level"], title: "By level"),
  ])
  expect_results(campus, """
    Law
    Group                  Answered  Effective  Answer  Estimate  Margin
    All students                 26       22.7  Yes        62.7%   ±20.3
                                                No         37.3%   ±20.3
    program subtotal: Law         6        6.0  Yes        66.7%   ±36.7
                                                No         33.3%   ±36.7

    Medicine
    Group                       Answered  Effective  Answer  Estimate  Margin
    All students                      26       22.7  Yes        62.7%   ±20.3
                                                     No         37.3%   ±20.3
    program subtotal: Medicine         5        5.0  Yes        60.0%   ±36.9
                                                     No         40.0%   ±36.9

    By level
    Group                 Answered  Effective  Answer  Estimate  Margin
    All students                26       22.7  Yes        62.7%   ±20.3
                                               No         37.3%   ±20.3
    level: Undergraduate  withheld
    level: Graduate       withheld

    """)
}

test "subtotals can't leave one student of a breakdown's withheld groups" with scenarios {
  campus = Campus {
    totals: "load,Full-time,600\n",
    responses: "load,major,q\n"
      + replies("Full-time,Biology", 6, 3)
      + replies("Full-time,History", 4, 4)
      + replies("Full-time,French", 2, 1)
      + replies("Full-time,German", 1, 2)
      + replies("Full-time,Dance", 3, 0)
      + replies("Full-time,Music", 1, 2)
      + replies("Full-time,Classics", 0, 1),
    traits: [
      Trait {
        column: "major",
        categories: ["Biology", "History", "French", "German", "Dance", "Music", "Classics"],
      },
    ],
  }

  subtotals = [
    subtotal("Languages", "major", ["French", "German"]),
    subtotal("Performing arts", "major", ["Dance", "Music"]),
  ]
  expect_results(campus.asking([question("q", by: ["major"], subtotals: subtotals)]), """
    q
    Group                            Answered  Effective  Answer  Estimate  Margin
    All students                           30       30.0  Yes        56.7%   ±17.5
                                                          No         43.3%   ±17.5
    major: Biology                          9        9.0  Yes        66.7%   ±31.2
                                                          No         33.3%   ±31.2
    major: History                          8        8.0  Yes        50.0%   ±28.5
                                                          No         50.0%   ±28.5
    major: French                    withheld
    major: German                    withheld
    major: Dance                     withheld
    major: Music                     withheld
    major: Classics                  withheld
    major subtotal: Languages               6        6.0  Yes        50.0%   ±31.2
                                                          No         50.0%   ±31.2
    major subtotal: Performing arts  withheld

    """)
}
