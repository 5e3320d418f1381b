// Subtotals: their figures, and when one is withheld. pieces.tests has more on several together.
import server/scenarios
import ./campuses { law_and_medicine_campus }
import ./helpers {
  Campus, Subtotal, Trait, expect_results, expect_withheld, paths, question, replies, subtotal,
}

fn three_year_campus() -> Campus {
  Campus {
    totals: "year,First-year,300\nyear,Junior,250\nyear,Senior,450\n",
    responses: "year,belong\nJunior,\n"
      + replies("First-year", 5, 2)
      + replies("Junior", 4, 1)
      + replies("Senior", 1, 2),
    min_respondents: 3,
    thin_below: 3,
  }
}

// The fifth-years are thin, and one of them said Yes.
fn fifth_year_campus(fifth_years: Size) -> Campus {
  Campus {
    totals: "year,First-year,310\nyear,Junior,270\nyear,Senior,290\nyear,Fifth-year,130\n",
    responses: "year,belong\n"
      + replies("First-year", 6, 1)
      + replies("Junior", 4, 2)
      + replies("Senior", 2, 3)
      + replies("Fifth-year", 1, fifth_years - 1),
    min_respondents: 3,
  }
}

const fifth_into_senior = paths("year", [("Fifth-year", "Senior")])

fn upper_years() -> Subtotal { subtotal("Upper years", "year", ["Junior", "Senior"]) }

test "a subtotal follows the breakdowns, and weights those in it who answered" with scenarios {
  asked = question("belong", by: ["year"], subtotals: [upper_years()])
  expect_results(three_year_campus().asking([asked]), """
    belong
    Group                       Answered  Effective  Answer  Estimate  Margin
    All students                      15       10.3  Yes        55.4%   ±27.4
                                                     No         44.6%   ±27.4
    year: First-year                   7        7.0  Yes        71.4%   ±35.5
                                                     No         28.6%   ±35.5
    year: Junior                       5        5.0  Yes        80.0%   ±42.4
                                                     No         20.0%   ±42.4
    year: Senior                       3        3.0  Yes        33.3%   ±45.9
                                                     No         66.7%   ±45.9
    year subtotal: Upper years         8        5.7  Yes        48.1%   ±32.5
                                                     No         51.9%   ±32.5

    """)
}

test "a subtotal of a trait counts blank cells, and needs no breakdown" with scenarios {
  campus = Campus {
    totals: "load,Full-time,640\nload,Part-time,360\n",
    responses: "load,housing,belong\nFull-time,Family,\n"
      + replies("Full-time,Campus", 4, 1)
      + replies("Full-time,Family", 1, 1)
      + replies("Full-time,Rented", 1, 0)
      + replies("Full-time,", 1, 1)
      + replies("Part-time,Family", 0, 1)
      + replies("Part-time,Rented", 1, 1)
      + replies("Part-time,Other", 0, 1),
    min_respondents: 3,
    thin_below: 3,
    traits: [
      Trait {
        column: "housing",
        categories: ["Campus", "Family", "Rented", "Other"],
        blank: "Other",
      },
    ],
  }

  off_campus = subtotal("Off campus", "housing", ["Other", "Family", "Rented"])
  expect_results(campus.asking([question("belong", subtotals: [off_campus])]), """
    belong
    Group                         Answered  Effective  Answer  Estimate  Margin
    All students                        14       13.4  Yes        52.8%   ±24.2
                                                       No         47.2%   ±24.2
    housing subtotal: Off campus         9        8.6  Yes        40.6%   ±30.3
                                                       No         59.4%   ±30.3

    """)
}

test "subtotals may share categories, and belong to just their own question" with scenarios {
  campus = Campus {
    totals: "year,First-year,330\nyear,Junior,310\nyear,Senior,360\n"
      + "load,Full-time,710\nload,Part-time,290\n",
    responses: "year,load,belong,safe\n"
      + replies("First-year,Full-time,Yes", 3, 1)
      + replies("First-year,Full-time,No", 1, 0)
      + replies("First-year,Part-time,Yes", 1, 1)
      + replies("First-year,Part-time,No", 1, 0)
      + replies("Junior,Full-time,Yes", 2, 1)
      + replies("Junior,Full-time,No", 0, 1)
      + replies("Junior,Part-time,Yes", 1, 0)
      + replies("Junior,Part-time,No", 1, 1)
      + replies("Senior,Full-time,Yes", 1, 1)
      + replies("Senior,Full-time,No", 1, 0)
      + replies("Senior,Part-time,No", 2, 1)
      + replies("Senior,Part-time,Yes", 1, 0),
    min_respondents: 3,
    thin_below: 3,
  }

  returning = subtotal("Returning next fall", "year", ["First-year", "Junior"])
  belong =
    question("belong", by: ["year", "load", "year × load"], subtotals: [upper_years(), returning])
  expect_results(campus.asking([belong, question("safe")]), """
    belong
    Group                                Answered  Effective  Answer  Estimate  Margin
    All students                               22       19.4  Yes        63.6%   ±21.9
                                                              No         36.4%   ±21.9
    year: First-year                            8        7.2  Yes        77.1%   ±35.9
                                                              No         22.9%   ±35.9
    year: Junior                                7        6.3  Yes        64.2%   ±35.5
                                                              No         35.8%   ±35.5
    year: Senior                                7        6.1  Yes        50.7%   ±31.3
                                                              No         49.3%   ±31.3
    load: Full-time                            12       11.7  Yes        74.2%   ±28.5
                                                              No         25.8%   ±28.5
    load: Part-time                            10        9.8  Yes        37.7%   ±29.5
                                                              No         62.3%   ±29.5
    year × load: First-year × Full-time         5        5.0  Yes        80.0%   ±42.4
                                                              No         20.0%   ±42.4
    year × load: First-year × Part-time         3        3.0  Yes        66.7%   ±45.9
                                                              No         33.3%   ±45.9
    year × load: Junior × Full-time             4        4.0  Yes        75.0%   ±44.9
                                                              No         25.0%   ±44.9
    year × load: Junior × Part-time             3        3.0  Yes        33.3%   ±45.9
                                                              No         66.7%   ±45.9
    year × load: Senior × Full-time             3        3.0  Yes        66.7%   ±45.9
                                                              No         33.3%   ±45.9
    year × load: Senior × Part-time             4        4.0  Yes        25.0%   ±44.9
                                                              No         75.0%   ±44.9
    year subtotal: Upper years                 14       12.3  Yes        57.0%   ±25.9
                                                              No         43.0%   ±25.9
    year subtotal: Returning next fall         15       13.5  Yes        70.9%   ±26.5
                                                              No         29.1%   ±26.5

    safe
    Group         Answered  Effective  Answer  Estimate  Margin
    All students        22       19.4  Yes        67.4%   ±22.2
                                       No         32.6%   ±22.2

    """)
}

test "a subtotal goes by each respondent's own category, whatever was merged" with scenarios {
  staying = subtotal("Staying on", "year", ["Fifth-year"])
  asked = question("belong", by: ["year"], subtotals: [upper_years(), staying])
  campus = Campus { ..fifth_year_campus(4), merges: fifth_into_senior }
  expect_results(campus.asking([asked]), """
    belong
    Group                       Answered  Effective  Answer  Estimate  Margin
    All students                      22       22.0  Yes        58.6%   ±20.3
                                                     No         41.4%   ±20.3
    year: First-year                   7        7.0  Yes        85.7%   ±37.0
                                                     No         14.3%   ±37.0
    year: Junior                       6        6.0  Yes        66.7%   ±36.7
                                                     No         33.3%   ±36.7
    year: Senior + Fifth-year          9        9.0  Yes        33.3%   ±31.2
                                                     No         66.7%   ±31.2
    year subtotal: Upper years        11       11.0  Yes        54.3%   ±26.5
                                                     No         45.7%   ±26.5
    year subtotal: Staying on          4        4.0  Yes        25.0%   ±44.9
                                                     No         75.0%   ±44.9

    """)
}

test "a subtotal of withheld groups is printed only if enough answered in all" with scenarios {
  campus = Campus {
    totals: "college,Arts,470\ncollege,Business,310\ncollege,Nursing,140\ncollege,Pharmacy,80\n",
    responses: "college,belong,safe\nArts,Yes,\n"
      + replies("Arts,Yes", 3, 1)
      + replies("Arts,No", 1, 1)
      + replies("Business,Yes", 2, 1)
      + replies("Business,No", 2, 0)
      + "Nursing,Yes,Yes\nNursing,Yes,\nPharmacy,Yes,No\nPharmacy,No,\n",
    min_respondents: 3,
    thin_below: 3,
  }

  health = [subtotal("Health", "college", ["Nursing", "Pharmacy"])]
  questions = [
    question("belong", by: ["college"], subtotals: health),
    question("safe", subtotals: health),
  ]
  expect_results(campus.asking(questions), """
    belong
    Group                     Answered  Effective  Answer  Estimate  Margin
    All students                    16       15.7  Yes        70.2%   ±24.6
                                                   No         29.8%   ±24.6
    college: Arts                    7        7.0  Yes        71.4%   ±35.5
                                                   No         28.6%   ±35.5
    college: Business                5        5.0  Yes        60.0%   ±36.9
                                                   No         40.0%   ±36.9
    college: Nursing          withheld
    college: Pharmacy         withheld
    college subtotal: Health         4        3.7  Yes        81.8%   ±48.0
                                                   No         18.2%   ±48.0

    safe
    Group                     Answered  Effective  Answer  Estimate  Margin
    All students                    13       12.8  Yes        71.3%   ±27.2
                                                   No         28.7%   ±27.2
    college subtotal: Health  withheld

    """)
}

test "a subtotal may leave out nobody or the minimum, but not fewer" with scenarios {
  asked = question("belong", subtotals: [
    subtotal("On time", "year", ["First-year", "Junior", "Senior"]),
    subtotal("Every year", "year", ["First-year", "Junior", "Senior", "Fifth-year"]),
  ])
  fifth_years = each(1..=3)
  labels: List<Text> = if fifth_years < 3 { ["year subtotal: On time"] } else { [] }
  expect_withheld(fifth_year_campus(fifth_years).asking([asked]), labels)
}

test "a subtotal that would split too few from a merged group is withheld" with scenarios {
  asked = question("belong", by: ["year"], subtotals: [upper_years()])
  fifth_years = each(1..=3)
  labels: List<Text> = if fifth_years < 3 { ["year subtotal: Upper years"] } else { [] }
  campus = Campus { ..fifth_year_campus(fifth_years), merges: fifth_into_senior }
  expect_withheld(campus.asking([asked]), labels)
}

test "a subtotal can't print a group that was withheld to hide a small one" with scenarios {
  asked = question("belong", by: ["year"], subtotals: [subtotal("Seniors", "year", ["Senior"])])
  labels: List<Text> = ["year: Senior", "year: Fifth-year", "year subtotal: Seniors"]
  expect_withheld(fifth_year_campus(1).asking([asked]), labels)
}

test "a subtotal that differs from a cell by one student is withheld" with scenarios {
  campus = Campus {
    totals: "year,First-year,480\nyear,Senior,520\n",
    responses: "year,load,classes,q\n"
      + replies("First-year,Full-time,Day", 5, 2)
      + replies("First-year,Full-time,Online", 3, 3)
      + replies("First-year,Part-time,Day", 4, 1)
      + replies("First-year,Part-time,Online", 2, 3)
      + replies("First-year,Part-time,Evening", 0, 1)
      + replies("Senior,Full-time,Day", 5, 4)
      + replies("Senior,Part-time,Evening", 4, 2),
    traits: [
      Trait { column: "load", categories: ["Full-time", "Part-time"] },
      Trait { column: "classes", categories: ["Day", "Evening", "Online"] },
    ],
  }

  asked = question("q", by: ["year", "load", "year × load"], subtotals: [
    subtotal("Evening", "classes", ["Evening"]),
    subtotal("Online", "classes", ["Online"]),
    subtotal("Every year", "year", ["First-year", "Senior"]),
  ])
  expect campus.asking([asked]).report() == """
    Weighting
    =========
    Students enrolled             1,000
    Respondents                      39
    Effective sample size          36.2
    Design effect                  1.08
    Smallest weight               0.780
    Largest weight                1.352
    Weights at the cap of 4           0
    Weights at the floor of 0.01      0

    Totals
    ======
    Variable  Category    Respondents  Enrolled  Weighted
    year      First-year           24       480       480
              Senior               15       520       520

    Unmatched totals
    ================
    None.

    Results
    =======
    Margins are for 95% confidence, and a share's is in percentage points.
    A result is withheld if fewer than 5 answered, or if printing it would
    reveal such a result when its breakdown is compared with All students
    or with one other breakdown of the question.
    A crossed breakdown is also compared with both of its parts at once.

    q
    Group                                Answered  Effective  Answer  Estimate  Margin
    All students                               39       36.2  Yes        59.2%   ±16.1
                                                              No         40.8%   ±16.1
    year: First-year                           24       24.0  Yes        58.3%   ±19.5
                                                              No         41.7%   ±19.5
    year: Senior                               15       15.0  Yes        60.0%   ±24.3
                                                              No         40.0%   ±24.3
    load: Full-time                            22       20.4  Yes        58.3%   ±21.0
                                                              No         41.7%   ±21.0
    load: Part-time                            17       15.8  Yes        60.4%   ±23.8
                                                              No         39.6%   ±23.8
    year × load: First-year × Full-time        13       13.0  Yes        61.5%   ±26.0
                                                              No         38.5%   ±26.0
    year × load: First-year × Part-time        11       11.0  Yes        54.5%   ±26.5
                                                              No         45.5%   ±26.5
    year × load: Senior × Full-time             9        9.0  Yes        55.6%   ±28.9
                                                              No         44.4%   ±28.9
    year × load: Senior × Part-time             6        6.0  Yes        66.7%   ±36.7
                                                              No         33.3%   ±36.7
    classes subtotal: Evening            withheld
    classes subtotal: Online                   11       11.0  Yes        45.5%   ±26.5
                                                              No         54.5%   ±26.5
    year subtotal: Every year                  39       36.2  Yes        59.2%   ±16.1
                                                              No         40.8%   ±16.1

    """
}

test "of two subtotals that differ by one student, the later is withheld" with scenarios {
  with_fifth = subtotal("Third year on", "year", ["Junior", "Senior", "Fifth-year"])
  asked = question("belong", subtotals: [upper_years(), with_fifth, upper_years()])
  expect_withheld(fifth_year_campus(1).asking([asked]), ["year subtotal: Third year on"])
}

test "in two tables of a column, a subtotal or a breakdown gives way to the one above"
    with scenarios {
  professional = subtotal("Professional", "college", ["Law", "Medicine"])
  subtotaled = question("belong", subtotals: [professional])
  by_year = question("belong", by: ["year"])
  campus = law_and_medicine_campus()
  expect_withheld(campus.asking([by_year, subtotaled]), ["college subtotal: Professional"])
  expect_withheld(campus.asking([subtotaled, by_year]), ["year: First", "year: Graduate"])
}

test "a mistaken subtotal is refused by name, and no weights are saved" with scenarios {
  mistaken = each(
    subtotal("Upper years", "year", ["Junior", "Seniors"]),
    subtotal("Upper years", "year", ["Junior", "Senior", "Junior"]),
    subtotal("Upper years", "year", []),
    subtotal("Upper years", "class", ["Junior", "Senior"]),
  )
  campus = three_year_campus().asking([question("belong", by: ["year"], subtotals: [mistaken])])
  expect campus.refusal().starts_with(`weigh: plan.json: the subtotal "Upper years" of belong: `)
}
