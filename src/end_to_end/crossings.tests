// Crossed breakdowns: their cells, and which of those are withheld.
import server/scenarios
import ./campuses { housing_campus }
import ./helpers { Campus, Trait, expect_results, paths, question, replies }

test "a crossed breakdown pairs up its parts' merged groups" with scenarios {
  campus = Campus {
    totals: "year,First-year,450\nyear,Senior,430\nyear,Fifth-year,120\n"
      + "load,Full-time,560\nload,Part-time,440\n",
    responses: "year,load,belong\n"
      + replies("First-year,Full-time", 11, 2)
      + replies("First-year,Part-time", 4, 3)
      + replies("Senior,Full-time", 5, 3)
      + replies("Senior,Part-time", 1, 3)
      + replies("Fifth-year,Full-time", 0, 1)
      + replies("Fifth-year,Part-time", 1, 1),
    merges: paths("year", [("Fifth-year", "Senior")]),
    questions: [question("belong", by: ["year", "load", "year × load"])],
  }

  expect_results(campus, """
    belong
    Group                                         Answered  Effective  Answer  Estimate  Margin
    All students                                        35       32.5  Yes        57.9%   ±16.9
                                                                       No         42.1%   ±16.9
    year: First-year                                    20       19.7  Yes        73.3%   ±22.1
                                                                       No         26.7%   ±22.1
    year: Senior + Fifth-year                           15       14.8  Yes        45.3%   ±23.6
                                                                       No         54.7%   ±23.6
    load: Full-time                                     22       20.8  Yes        69.3%   ±21.5
                                                                       No         30.7%   ±21.5
    load: Part-time                                     13       12.3  Yes        43.3%   ±25.8
                                                                       No         56.7%   ±25.8
    year × load: First-year × Full-time                 13       13.0  Yes        84.6%   ±26.9
                                                                       No         15.4%   ±26.9
    year × load: First-year × Part-time                  7        7.0  Yes        57.1%   ±32.1
                                                                       No         42.9%   ±32.1
    year × load: Senior + Fifth-year × Full-time         9        9.0  Yes        55.6%   ±28.9
                                                                       No         44.4%   ±28.9
    year × load: Senior + Fifth-year × Part-time         6        6.0  Yes        33.3%   ±36.7
                                                                       No         66.7%   ±36.7

    """)
}

test "a small cell is withheld with those that hide it, and not with the smallest" with scenarios {
  campus = Campus {
    totals: "year,First-year,420\nyear,Sophomore,600\nyear,Junior,620\n"
      + "college,Arts,420\ncollege,Business,600\ncollege,Engineering,620\n",
    responses: "year,college,belong\n"
      + replies("First-year,Arts", 1, 1)
      + replies("First-year,Business", 3, 4)
      + replies("First-year,Engineering", 6, 6)
      + replies("Sophomore,Arts", 4, 4)
      + replies("Sophomore,Business", 4, 5)
      + replies("Sophomore,Engineering", 6, 7)
      + replies("Junior,Arts", 6, 5)
      + replies("Junior,Business", 7, 7)
      + replies("Junior,Engineering", 3, 3),
    questions: [question("belong", by: ["year", "college", "year × college"])],
  }

  expect_results(campus, """
    belong
    Group                                     Answered  Effective  Answer  Estimate  Margin
    All students                                    82       82.0  Yes        48.8%   ±10.6
                                                                   No         51.2%   ±10.6
    year: First-year                                21       21.0  Yes        47.6%   ±20.0
                                                                   No         52.4%   ±20.0
    year: Sophomore                                 30       30.0  Yes        46.7%   ±17.2
                                                                   No         53.3%   ±17.2
    year: Junior                                    31       31.0  Yes        51.6%   ±16.8
                                                                   No         48.4%   ±16.8
    college: Arts                                   21       21.0  Yes        52.4%   ±20.0
                                                                   No         47.6%   ±20.0
    college: Business                               30       30.0  Yes        46.7%   ±17.2
                                                                   No         53.3%   ±17.2
    college: Engineering                            31       31.0  Yes        48.4%   ±16.8
                                                                   No         51.6%   ±16.8
    year × college: First-year × Arts         withheld
    year × college: First-year × Business     withheld
    year × college: First-year × Engineering        12       12.0  Yes        50.0%   ±24.6
                                                                   No         50.0%   ±24.6
    year × college: Sophomore × Arts          withheld
    year × college: Sophomore × Business      withheld
    year × college: Sophomore × Engineering         13       13.0  Yes        46.2%   ±24.7
                                                                   No         53.8%   ±24.7
    year × college: Junior × Arts                   11       11.0  Yes        54.5%   ±26.5
                                                                   No         45.5%   ±26.5
    year × college: Junior × Business               14       14.0  Yes        50.0%   ±23.2
                                                                   No         50.0%   ±23.2
    year × college: Junior × Engineering             6        6.0  Yes        50.0%   ±31.2
                                                                   No         50.0%   ±31.2

    """)
}

test "a cell is withheld for a leak, though nothing clashes" with scenarios {
  campus = Campus {
    totals: "year,First-year,340\nyear,Sophomore,440\nyear,Junior,440\nyear,Senior,400\n"
      + "college,Arts,400\ncollege,Business,440\ncollege,Engineering,300\ncollege,Nursing,480\n",
    responses: "year,college,belong\n"
      + replies("First-year,Arts", 1, 2)
      + replies("First-year,Business", 2, 2)
      + replies("First-year,Engineering", 0, 1)
      + replies("First-year,Nursing", 4, 5)
      + replies("Sophomore,Arts", 2, 2)
      + replies("Sophomore,Business", 1, 2)
      + replies("Sophomore,Engineering", 3, 4)
      + replies("Sophomore,Nursing", 4, 4)
      + replies("Junior,Arts", 3, 3)
      + replies("Junior,Business", 5, 4)
      + replies("Junior,Engineering", 2, 1)
      + replies("Junior,Nursing", 2, 2)
      + replies("Senior,Arts", 4, 3)
      + replies("Senior,Business", 3, 3)
      + replies("Senior,Engineering", 2, 2)
      + replies("Senior,Nursing", 2, 1),
    questions: [question("belong", by: ["year", "college", "year × college"])],
  }

  expect_results(campus, """
    belong
    Group                                     Answered  Effective  Answer  Estimate  Margin
    All students                                    81       81.0  Yes        49.4%   ±10.7
                                                                   No         50.6%   ±10.7
    year: First-year                                17       17.0  Yes        41.2%   ±22.8
                                                                   No         58.8%   ±22.8
    year: Sophomore                                 22       22.0  Yes        45.5%   ±19.9
                                                                   No         54.5%   ±19.9
    year: Junior                                    22       22.0  Yes        54.5%   ±19.9
                                                                   No         45.5%   ±19.9
    year: Senior                                    20       20.0  Yes        55.0%   ±20.8
                                                                   No         45.0%   ±20.8
    college: Arts                                   20       20.0  Yes        50.0%   ±20.1
                                                                   No         50.0%   ±20.1
    college: Business                               22       22.0  Yes        50.0%   ±19.3
                                                                   No         50.0%   ±19.3
    college: Engineering                            15       15.0  Yes        46.7%   ±23.2
                                                                   No         53.3%   ±23.2
    college: Nursing                                24       24.0  Yes        50.0%   ±18.6
                                                                   No         50.0%   ±18.6
    year × college: First-year × Arts         withheld
    year × college: First-year × Business     withheld
    year × college: First-year × Engineering  withheld
    year × college: First-year × Nursing             9        9.0  Yes        44.4%   ±28.9
                                                                   No         55.6%   ±28.9
    year × college: Sophomore × Arts          withheld
    year × college: Sophomore × Business      withheld
    year × college: Sophomore × Engineering          7        7.0  Yes        42.9%   ±32.1
                                                                   No         57.1%   ±32.1
    year × college: Sophomore × Nursing              8        8.0  Yes        50.0%   ±28.5
                                                                   No         50.0%   ±28.5
    year × college: Junior × Arts             withheld
    year × college: Junior × Business                9        9.0  Yes        55.6%   ±28.9
                                                                   No         44.4%   ±28.9
    year × college: Junior × Engineering      withheld
    year × college: Junior × Nursing          withheld
    year × college: Senior × Arts                    7        7.0  Yes        57.1%   ±32.1
                                                                   No         42.9%   ±32.1
    year × college: Senior × Business                6        6.0  Yes        50.0%   ±31.2
                                                                   No         50.0%   ±31.2
    year × college: Senior × Engineering      withheld
    year × college: Senior × Nursing          withheld

    """)
}

test "cells are compared with their parts as those are printed" with scenarios {
  campus = Campus {
    totals: "college,Arts,400\ncollege,Business,260\ncollege,Engineering,360\ncollege,Nursing,60\n",
    responses: "college,housing,belong\n"
      + replies("Arts,Campus", 4, 5)
      + replies("Arts,Commuter", 5, 6)
      + replies("Business,Campus", 3, 3)
      + replies("Business,Commuter", 3, 4)
      + replies("Engineering,Campus", 5, 5)
      + replies("Engineering,Commuter", 4, 4)
      + replies("Nursing,Campus", 1, 1)
      + replies("Nursing,Commuter", 1, 0),
    traits: [Trait { column: "housing", categories: ["Campus", "Commuter"] }],
    questions: [question("belong", by: ["college", "housing", "housing × college"])],
  }

  expect_results(campus, """
    belong
    Group                                      Answered  Effective  Answer  Estimate  Margin
    All students                                     54       54.0  Yes        48.1%   ±13.0
                                                                    No         51.9%   ±13.0
    college: Arts                                    20       20.0  Yes        45.0%   ±20.8
                                                                    No         55.0%   ±20.8
    college: Business                          withheld
    college: Engineering                             18       18.0  Yes        50.0%   ±21.0
                                                                    No         50.0%   ±21.0
    college: Nursing                           withheld
    housing: Campus                                  27       27.0  Yes        48.1%   ±17.9
                                                                    No         51.9%   ±17.9
    housing: Commuter                                27       27.0  Yes        48.1%   ±17.9
                                                                    No         51.9%   ±17.9
    housing × college: Campus × Arts                  9        9.0  Yes        44.4%   ±28.9
                                                                    No         55.6%   ±28.9
    housing × college: Campus × Business       withheld
    housing × college: Campus × Engineering          10       10.0  Yes        50.0%   ±26.3
                                                                    No         50.0%   ±26.3
    housing × college: Campus × Nursing        withheld
    housing × college: Commuter × Arts               11       11.0  Yes        45.5%   ±26.5
                                                                    No         54.5%   ±26.5
    housing × college: Commuter × Business     withheld
    housing × college: Commuter × Engineering         8        8.0  Yes        50.0%   ±28.5
                                                                    No         50.0%   ±28.5
    housing × college: Commuter × Nursing      withheld

    """)
}

test "a later breakdown gives way to a crossed one" with scenarios {
  campus = Campus {
    totals: "year,First-year,480\nyear,Senior,300\n" + "load,Full-time,440\nload,Part-time,340\n",
    responses: "year,load,classes,belong\n"
      + replies("First-year,Full-time,Day", 5, 2)
      + replies("First-year,Full-time,Online", 3, 3)
      + replies("First-year,Part-time,Day", 4, 1)
      + replies("First-year,Part-time,Online", 2, 3)
      + replies("First-year,Part-time,Evening", 0, 1)
      + replies("Senior,Full-time,Day", 5, 4)
      + replies("Senior,Part-time,Evening", 4, 2),
    traits: [Trait { column: "classes", categories: ["Day", "Evening", "Online"] }],
    questions: [question("belong", by: ["year", "load", "year × load", "classes"])],
  }

  expect_results(campus, """
    belong
    Group                                Answered  Effective  Answer  Estimate  Margin
    All students                               39       39.0  Yes        59.0%   ±15.6
                                                              No         41.0%   ±15.6
    year: First-year                           24       24.0  Yes        58.3%   ±19.5
                                                              No         41.7%   ±19.5
    year: Senior                               15       15.0  Yes        60.0%   ±24.3
                                                              No         40.0%   ±24.3
    load: Full-time                            22       22.0  Yes        59.1%   ±20.4
                                                              No         40.9%   ±20.4
    load: Part-time                            17       17.0  Yes        58.8%   ±22.8
                                                              No         41.2%   ±22.8
    year × load: First-year × Full-time        13       13.0  Yes        61.5%   ±26.0
                                                              No         38.5%   ±26.0
    year × load: First-year × Part-time        11       11.0  Yes        54.5%   ±26.5
                                                              No         45.5%   ±26.5
    year × load: Senior × Full-time             9        9.0  Yes        55.6%   ±28.9
                                                              No         44.4%   ±28.9
    year × load: Senior × Part-time             6        6.0  Yes        66.7%   ±36.7
                                                              No         33.3%   ±36.7
    classes: Day                               21       21.0  Yes        66.7%   ±21.3
                                                              No         33.3%   ±21.3
    classes: Evening                     withheld
    classes: Online                      withheld

    """)
}

test "a crossed breakdown before its part is refused, and no weights are saved" with scenarios {
  campus = housing_campus().asking([question("belong", by: ["load", "load × housing", "housing"])])
  expect campus.refusal()
    == "weigh: plan.json: a crossed breakdown of belong "
      + "needs \"housing\" on its own, earlier in the same list\n"
}
