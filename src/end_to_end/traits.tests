// Traits, the columns that have no enrollment totals.
import server/scenarios
import ./campuses { housing_campus }
import ./helpers { Campus, Question, Trait, paths, question, replies }

test "a trait is merged and printed as a variable is, but only under Results" with scenarios {
  without_trait = Campus { ..housing_campus(), traits: [], merges: Map() }.report()
  report = housing_campus().asking([question("belong", by: ["housing"])]).report()
  expect report.starts_with("{without_trait}\nResults\n")
  expect report.ends_with("""
    or with one other breakdown of the question.

    belong
    Group                          Answered  Effective  Answer  Estimate  Margin
    All students                         29       26.6  Yes        57.5%   ±18.5
                                                        No         42.5%   ±18.5
    housing: Commuter                    10        9.2  Yes        34.1%   ±30.8
                                                        No         65.9%   ±30.8
    housing: Campus + Greek house        14       13.4  Yes        79.8%   ±26.7
                                                        No         20.2%   ±26.7
    housing: Not given                    5        4.6  Yes        57.5%   ±37.0
                                                        No         42.5%   ±37.0

    """)
}

test "a blank cell counts as a trait's category, but skips the question in its column"
    with scenarios {
  where_they_live = question("housing", title: "Where do you live?")
  campus = Campus {
    totals: "load,Full-time,560\nload,Part-time,440\n",
    responses: "load,housing,q\n"
      + replies("Full-time,Campus", 7, 2)
      + replies("Full-time,Commuter", 2, 1)
      + replies("Full-time,", 1, 0)
      + replies("Part-time,Campus", 1, 0)
      + replies("Part-time,Commuter", 1, 4)
      + replies("Part-time,", 0, 1),
    traits: [
      Trait { column: "housing", categories: ["Campus", "Commuter", "Other"], blank: "Other" },
    ],
    merges: paths("housing", [("Other", "Commuter")]),
    questions: [
      question("q", by: ["housing"]),
      Question { ..where_they_live, answers: ["Commuter", "Campus", "Other"] },
    ],
  }

  expect campus.report() == """
    Weighting
    =========
    Students enrolled             1,000
    Respondents                      20
    Effective sample size          19.3
    Design effect                  1.04
    Smallest weight               0.861
    Largest weight                1.257
    Weights at the cap of 4           0
    Weights at the floor of 0.01      0

    Totals
    ======
    Variable  Category   Respondents  Enrolled  Weighted
    load      Full-time           13       560       560
              Part-time            7       440       440

    Unmatched totals
    ================
    None.

    Results
    =======
    Margins are for 95% confidence, and a share's is in percentage points.
    A result is withheld if fewer than 5 answered, or if printing it would
    reveal such a result when its breakdown is compared with All students
    or with one other breakdown of the question.

    q
    Group                      Answered  Effective  Answer  Estimate  Margin
    All students                     20       19.3  Yes        55.6%   ±21.2
                                                    No         44.4%   ±21.2
    housing: Campus                  10        9.8  Yes        80.9%   ±31.3
                                                    No         19.1%   ±31.3
    housing: Commuter + Other        10        9.7  Yes        35.0%   ±30.0
                                                    No         65.0%   ±30.0

    Where do you live?
    Group         Answered  Effective  Answer    Estimate  Margin
    All students        18       17.4  Commuter     49.6%   ±21.3
                                       Campus       50.4%   ±21.3
                                       Other         0.0%   ±18.1

    """
}
