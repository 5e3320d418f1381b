// The report as a whole: its layout, its legend and how it shows numbers and names.
import server/scenarios
import ./campuses { law_campus, small_campus }
import ./helpers { Campus, expect_results, question, replies, subtotal }

// By hand, the weights are 0.4 * 9 / 6 and 0.6 * 9 / 3, and their squares add up to 11.88.
test "prints the report" with scenarios {
  expect small_campus().report() == """
    Weighting
    =========
    Students enrolled             1,000
    Respondents                       9
    Effective sample size           6.8
    Design effect                  1.32
    Smallest weight               0.600
    Largest weight                1.800
    Weights at the cap of 4           0
    Weights at the floor of 0.01      0

    Totals
    ======
    Variable  Category        Respondents  Enrolled  Weighted
    year      First                     6       400       400
              Senior + Fifth            3       600       600  merged

    Unmatched totals
    ================
    None.

    Results
    =======
    Margins are for 95% confidence, and a share's is in percentage points.
    A result is withheld if fewer than 3 answered, or if printing it would
    reveal such a result when its breakdown is compared with All students
    or with one other breakdown of the question.

    Enroll again?
    Group                 Answered  Effective  Answer  Estimate  Margin
    All students                 9        6.8  Yes        60.0%   ±33.2
                                               No         40.0%   ±33.2
    year: First                  6        6.0  Yes       100.0%   ±39.0
                                               No          0.0%   ±39.0
    year: Senior + Fifth         3        3.0  Yes        33.3%   ±45.9
                                               No         66.7%   ±45.9

    """
}

// One senior is full-time, and comparing Senior with Part would show that they said No.
test "the legend promises the comparisons that are guarded against" with scenarios {
  var campus = small_campus().asking([question("again", by: ["year", "load"])])
  campus.totals += "load,Full,500\nload,Part,500\n"
  campus.responses = "year,load,again\n"
    + replies("Senior,Full", 0, 1)
    + replies("First,Full", 4, 0)
    + replies("Senior,Part", 5, 0)
  report = campus.report()
  expect report.contains("year: Senior + Fifth         6        6.0  Yes        83.3%")
  expect report.ends_with("\nload: Full            withheld\nload: Part            withheld\n")
  expect report.contains("""
    reveal such a result when its breakdown is compared with All students
    or with one other breakdown of the question.
    """)
}

test "the legend gains a line if any question has a crossed breakdown" with scenarios {
  crossed = question("belong", by: ["year", "college", "year × college"])
  expect law_campus().asking([question("belong"), crossed]).report().contains("""
    or with one other breakdown of the question.
    A crossed breakdown is also compared with both of its parts at once.

    belong
    """)
}

// The shares are 28.75% and 71.25%.
test "an estimate that's exactly halfway rounds up" with scenarios {
  campus = Campus {
    totals: "load,Full-time,1000\n",
    responses: "load,q\n" + replies("Full-time", 23, 57),
  }

  expect_results(campus.asking([question("q")]), """
    q
    Group         Answered  Effective  Answer  Estimate  Margin
    All students        80       80.0  Yes        28.8%   ±10.7
                                       No         71.3%   ±10.7

    """)
}

// The weights are 0.5 and 1.5, and the shares 51.25% and 48.75%.
test "an estimate that uneven weights put exactly halfway rounds up" with scenarios {
  campus = Campus {
    totals: "load,Full-time,250\nload,Part-time,750\n",
    responses: "load,q\n" + replies("Full-time", 5, 15) + replies("Part-time", 12, 8),
  }

  expect_results(campus.asking([question("q", by: ["load"])]), """
    q
    Group            Answered  Effective  Answer  Estimate  Margin
    All students           40       32.0  Yes        51.3%   ±16.5
                                          No         48.8%   ±16.5
    load: Full-time        20       20.0  Yes        25.0%   ±21.9
                                          No         75.0%   ±21.9
    load: Part-time        20       20.0  Yes        60.0%   ±21.3
                                          No         40.0%   ±21.3

    """)
}

test "a name can't send control characters to the terminal" with scenarios {
  var campus = small_campus().asking([question("again", by: ["year"], title: "\u{1b}[2J again?")])
  campus.totals += "year,\u{1b}[2J,50\n"
  expect not campus.report().contains("\u{1b}")
}

test "a subtotal's name sends no control characters, in a report or a refusal" with scenarios {
  is_refused = each(false, true)
  clears_screen = subtotal("\u{1b}[2J", "year", if is_refused { [] } else { ["First"] })
  campus = small_campus().asking([question("again", subtotals: [clears_screen])])
  printed = if is_refused { campus.refusal() } else { campus.report() }
  expect printed.contains("[2J") and not printed.contains("\u{1b}")
}
