// Withholding in plain breakdowns: too few answers, subtraction and clashes.
import server/scenarios
import ./campuses { law_and_medicine_campus, law_campus, small_campus }
import ./helpers { Campus, expect_results, question, replies }

test "a question that too few answered is withheld" with scenarios {
  var campus = small_campus()
  campus.responses = campus.responses.replace("Yes", "")
  report = campus.report()
  expect report.contains("\nAll students          withheld\n") and not report.contains("%  ")
}

test "a group that too few answered in is withheld, with one that would reveal it" with scenarios {
  var campus = small_campus()
  campus.responses = campus.responses.replace("Fifth,No", "Fifth,")
  report = campus.report()
  expect report.contains("\nAll students                 8  ")
  expect report.ends_with("\nyear: First           withheld\nyear: Senior + Fifth  withheld\n")
}

test "two groups that differ by one student aren't both printed" with scenarios {
  expect_results(law_campus().asking([question("belong", by: ["year", "college"])]), """
    belong
    Group              Answered  Effective  Answer  Estimate  Margin
    All students             27       27.0  Yes        74.1%   ±18.8
                                            No         25.9%   ±18.8
    year: First              20       20.0  Yes        70.0%   ±21.9
                                            No         30.0%   ±21.9
    year: Graduate            7        7.0  Yes        85.7%   ±37.0
                                            No         14.3%   ±37.0
    college: Arts            13       13.0  Yes        69.2%   ±26.9
                                            No         30.8%   ±26.9
    college: Business  withheld
    college: Law       withheld

    """)
}

test "groups that add up to nearly another aren't all printed" with scenarios {
  campus = law_and_medicine_campus().asking([question("belong", by: ["year", "college"])])
  expect_results(campus, """
    belong
    Group              Answered  Effective  Answer  Estimate  Margin
    All students             51       51.0  Yes        60.8%   ±13.7
                                            No         39.2%   ±13.7
    year: First              33       33.0  Yes        60.6%   ±16.9
                                            No         39.4%   ±16.9
    year: Graduate           18       18.0  Yes        61.1%   ±22.5
                                            No         38.9%   ±22.5
    college: Arts            21       21.0  Yes        61.9%   ±21.0
                                            No         38.1%   ±21.0
    college: Music     withheld
    college: Nursing          7        7.0  Yes        42.9%   ±32.1
                                            No         57.1%   ±32.1
    college: Law       withheld
    college: Medicine         9        9.0  Yes        55.6%   ±28.9
                                            No         44.4%   ±28.9

    """)
}

test "a column that's listed twice is one question, settled in the plan's order" with scenarios {
  campus = law_and_medicine_campus().asking([
    question("belong", by: ["college"], title: "By college"),
    question("belong", by: ["year"], title: "By year"),
  ])
  expect_results(campus, """
    By college
    Group              Answered  Effective  Answer  Estimate  Margin
    All students             51       51.0  Yes        60.8%   ±13.7
                                            No         39.2%   ±13.7
    college: Arts            21       21.0  Yes        61.9%   ±21.0
                                            No         38.1%   ±21.0
    college: Music            6        6.0  Yes        66.7%   ±36.7
                                            No         33.3%   ±36.7
    college: Nursing          7        7.0  Yes        42.9%   ±32.1
                                            No         57.1%   ±32.1
    college: Law              8        8.0  Yes        75.0%   ±34.1
                                            No         25.0%   ±34.1
    college: Medicine         9        9.0  Yes        55.6%   ±28.9
                                            No         44.4%   ±28.9

    By year
    Group           Answered  Effective  Answer  Estimate  Margin
    All students          51       51.0  Yes        60.8%   ±13.7
                                         No         39.2%   ±13.7
    year: First     withheld
    year: Graduate  withheld

    """)
}

// Of the five graduate students in Arts, all answered belong, four safe and none fees.
test "a clash counts just those who answered its question" with scenarios {
  var responses = "year,college,belong,safe,fees\n"
  belong = replies("First,Arts", 11, 3)
    + replies("First,Business", 5, 3)
    + replies("Graduate,Law", 4, 2)
    + replies("Graduate,Arts", 3, 2)
  for at, row in belong.lines() {
    safe = if at == 32 { "" } else if at % 3 == 0 { "Yes" } else { "No" }
    fees = if at >= 28 { "" } else if at % 2 == 1 { "Yes" } else { "No" }
    responses.add("{row},{safe},{fees}\n")
  }

  campus = Campus {
    totals: "year,First,2200\nyear,Graduate,1100\n"
      + "college,Arts,1900\ncollege,Business,800\ncollege,Law,600\n",
    responses,
    questions: ["belong", "safe", "fees"].map(column => question(column, by: ["year", "college"])),
  }

  expect_results(campus, """
    belong
    Group              Answered  Effective  Answer  Estimate  Margin
    All students             33       33.0  Yes        69.7%   ±17.0
                                            No         30.3%   ±17.0
    year: First              22       22.0  Yes        72.7%   ±20.9
                                            No         27.3%   ±20.9
    year: Graduate           11       11.0  Yes        63.6%   ±28.3
                                            No         36.4%   ±28.3
    college: Arts            19       19.0  Yes        73.7%   ±22.5
                                            No         26.3%   ±22.5
    college: Business         8        8.0  Yes        62.5%   ±31.9
                                            No         37.5%   ±31.9
    college: Law              6        6.0  Yes        66.7%   ±36.7
                                            No         33.3%   ±36.7

    safe
    Group              Answered  Effective  Answer  Estimate  Margin
    All students             32       32.0  Yes        34.4%   ±17.3
                                            No         65.6%   ±17.3
    year: First              22       22.0  Yes        36.4%   ±20.7
                                            No         63.6%   ±20.7
    year: Graduate           10       10.0  Yes        30.0%   ±30.3
                                            No         70.0%   ±30.3
    college: Arts            18       18.0  Yes        33.3%   ±22.9
                                            No         66.7%   ±22.9
    college: Business  withheld
    college: Law       withheld

    fees
    Group              Answered  Effective  Answer  Estimate  Margin
    All students             28       28.0  Yes        50.0%   ±17.4
                                            No         50.0%   ±17.4
    year: First              22       22.0  Yes        50.0%   ±19.3
                                            No         50.0%   ±19.3
    year: Graduate            6        6.0  Yes        50.0%   ±31.2
                                            No         50.0%   ±31.2
    college: Arts            14       14.0  Yes        50.0%   ±23.2
                                            No         50.0%   ±23.2
    college: Business         8        8.0  Yes        50.0%   ±28.5
                                            No         50.0%   ±28.5
    college: Law              6        6.0  Yes        50.0%   ±31.2
                                            No         50.0%   ±31.2

    """)
}
