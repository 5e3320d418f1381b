// Merging and raking: thin categories, the limits on weights, unmatched totals and the rounds.
import random
import server/scenarios { read_file, run_command, write_file }
import ./campuses { law_campus, small_campus }
import ./helpers { Campus, arguments, paths, question, replies }

// Returns all that follows that heading in the report.
fn unmatched_totals(campus: Campus) -> Text {
  report = campus.report()
  (_, some(section)) = report.cut_text("Unmatched totals\n================\n")
    else panic("every report has that section")
  section
}

// Returns the report, and then each row beside its saved weight, in sorted order.
fn report_and_weights(header: Str, rows: [Text]) -> (Text, List<Text>) {
  write_file("responses.csv", "{header}\n{rows.join("\n")}\n")
  outcome = run_command("{arguments} --weights w.csv")
  saved = read_file("w.csv") else panic("the weights were saved")
  weights = saved.lines()[1..].filter_map(line => line.cut(',').1)
  (outcome.stdout, List.filled_by(rows.size, at => "{rows[at]},{weights[at]}").sorted())
}

test "thin categories merge along a chain of paths, and around a circle" with scenarios {
  campus = Campus {
    totals: "year,First-year,300\nyear,Junior,220\nyear,Senior,200\nyear,Fifth-year,40\n"
      + "year,Masters,150\nyear,Doctoral,90\n",
    responses: "year,q\n"
      + replies("First-year", 8, 3)
      + replies("Junior", 3, 3)
      + replies("Senior", 1, 1)
      + replies("Fifth-year", 0, 1)
      + replies("Masters", 2, 1)
      + replies("Doctoral", 2, 1),
    merges: paths("year", [
      ("Fifth-year", "Senior"),
      ("Senior", "Junior"),
      ("Masters", "Doctoral"),
      ("Doctoral", "Masters"),
    ]),
    questions: [question("q", by: ["year"])],
  }

  expect campus.report() == """
    Weighting
    =========
    Students enrolled             1,000
    Respondents                      26
    Effective sample size          24.2
    Design effect                  1.07
    Smallest weight               0.709
    Largest weight                1.328
    Weights at the cap of 4           0
    Weights at the floor of 0.01      0

    Totals
    ======
    Variable  Category                      Respondents  Enrolled  Weighted
    year      First-year                             11       300       300
              Junior + Senior + Fifth-year            9       460       460  merged
              Masters + Doctoral                      6       240       240  merged

    Unmatched totals
    ================
    None.

    Results
    =======
    Margins are for 95% confidence, and a share's is in percentage points.
    A result is withheld if fewer than 5 answered, or if printing it would
    reveal such a result when its breakdown is compared with All students
    or with one other breakdown of the question.

    q
    Group                               Answered  Effective  Answer  Estimate  Margin
    All students                              26       24.2  Yes        58.3%   ±19.4
                                                             No         41.7%   ±19.4
    year: First-year                          11       11.0  Yes        72.7%   ±29.3
                                                             No         27.3%   ±29.3
    year: Junior + Senior + Fifth-year         9        9.0  Yes        44.4%   ±28.9
                                                             No         55.6%   ±28.9
    year: Masters + Doctoral                   6        6.0  Yes        66.7%   ±36.7
                                                             No         33.3%   ±36.7

    """
}

test "a thin category with no path is kept apart, and its figures are withheld" with scenarios {
  expect Campus { ..small_campus(), merges: Map() }.report()
    .contains("Fifth         under 3       100  withheld  thin, with no path left\n")
}

test "every student may respond, and a category may have more than are enrolled" with scenarios {
  campus = Campus { ..law_campus(), totals: "year,First,17\nyear,Graduate,10\n" }
  expect campus.report().contains("First              20        17        17\n")
}

test "lists the totals that the cap puts out of reach" with scenarios {
  expect Campus { ..small_campus(), cap: 1.5 }.report().contains("""
    year "First" is 100 students over: not met together with the other totals
    year "Senior + Fifth" is 100 students short: too few respondents to reach it under the cap
    """)
}

test "counts every weight that the cap holds down" with scenarios {
  var campus = Campus { ..small_campus(), cap: 2.0, questions: [] }
  full_time = "First,Full\n".repeat(9) + "Senior,Full\n".repeat(6)
  part_time = "First,Part\n" + "Senior,Part\n".repeat(2)
  campus.totals += "load,Full,400\nload,Part,600\n"
  campus.responses = "year,load\n" + full_time + part_time
  expect campus.report().contains("Weights at the cap of 2           3\n")
}

test "the other groups give up what the floor adds to one" with scenarios {
  campus = Campus {
    totals: "year,First-year,100\nyear,Junior,400\nyear,Senior,500\n",
    responses: "year,q\n"
      + replies("First-year", 7, 3)
      + replies("Junior", 3, 2)
      + replies("Senior", 1, 4),
    floor: 0.5,
    questions: [question("q", by: ["year"])],
  }

  expect campus.report() == """
    Weighting
    =========
    Students enrolled            1,000
    Respondents                     20
    Effective sample size         15.8
    Design effect                 1.26
    Smallest weight              0.500
    Largest weight               1.666
    Weights at the cap of 4          0
    Weights at the floor of 0.5     10

    Totals
    ======
    Variable  Category    Respondents  Enrolled  Weighted
    year      First-year           10       100       250  unmatched
              Junior                5       400       333  unmatched
              Senior                5       500       417  unmatched

    Unmatched totals
    ================
    year "First-year" is 150 students over: too many respondents to reach it above the floor
    year "Junior" is 67 students short: not met together with the other totals
    year "Senior" is 83 students short: not met together with the other totals

    Results
    =======
    Margins are for 95% confidence, and a share's is in percentage points.
    A result is withheld if fewer than 5 answered, or if printing it would
    reveal such a result when its breakdown is compared with All students
    or with one other breakdown of the question.

    q
    Group             Answered  Effective  Answer  Estimate  Margin
    All students            20       15.8  Yes        45.8%   ±22.9
                                           No         54.2%   ±22.9
    year: First-year        10       10.0  Yes        70.0%   ±30.3
                                           No         30.0%   ±30.3
    year: Junior             5        5.0  Yes        60.0%   ±36.9
                                           No         40.0%   ±36.9
    year: Senior             5        5.0  Yes        20.0%   ±42.4
                                           No         80.0%   ±42.4

    """
}

test "a group with no respondents is unmatched, unless nobody is enrolled in it" with scenarios {
  campus = Campus {
    totals: "college,Arts,500\ncollege,Business,300\ncollege,Law,200\ncollege,Dance,0\n",
    responses: "college\n" + "Arts\n".repeat(8) + "Business\n".repeat(8),
  }

  expect campus.report() == """
    Weighting
    =========
    Students enrolled             1,000
    Respondents                      16
    Effective sample size          15.1
    Design effect                  1.06
    Smallest weight               0.750
    Largest weight                1.250
    Weights at the cap of 4           0
    Weights at the floor of 0.01      0

    Totals
    ======
    Variable  Category  Respondents  Enrolled  Weighted
    college   Arts                8       500       625  unmatched
              Business            8       300       375  unmatched
              Law           under 5       200  withheld  thin, with no path left; unmatched
              Dance         under 5         0  withheld  thin, with no path left

    Unmatched totals
    ================
    college "Arts" is 125 students over: not met together with the other totals
    college "Business" is 75 students over: not met together with the other totals
    college "Law": nobody responded

    """
}

test "it says when raking ran out of rounds, with totals still unmatched" with scenarios {
  campus = Campus {
    totals: "year,First,1500\nyear,Graduate,1500\ncollege,Arts,1800\ncollege,Law,1200\n",
    responses: "year,college,belong\n"
      + replies("First,Arts", 7, 3)
      + replies("First,Law", 3, 2)
      + replies("Graduate,Arts", 1, 4)
      + replies("Graduate,Law", 4, 6),
  }

  expect unmatched_totals(Campus { ..campus, max_rounds: 1 }) == """
    college "Arts" is 32 students short: not met together with the other totals
    college "Law" is 32 students over: not met together with the other totals
    Raking stopped at its limit of 1 round, before the weights had settled.

    """
  expect unmatched_totals(campus) == "None.\n"
}

test "the rounds aren't mentioned if even the first ends where it began" with scenarios {
  campus = Campus {
    totals: "year,First,50\nyear,Graduate,50\ncollege,Arts,60\ncollege,Law,40\n",
    responses: "year,college,belong\n"
      + replies("First,Arts", 5, 0)
      + replies("Graduate,Law", 5, 0),
    max_rounds: each(none, some(1)),
  }

  expect unmatched_totals(campus).ends_with("not met together with the other totals\n")
}

test "totals that conflict get the rounds line only while the weights still change" with scenarios {
  campus = Campus {
    totals: "year,First-year,500\nyear,Senior,500\nload,Full-time,700\nload,Part-time,300\n",
    responses: "year,load,belong\n"
      + replies("First-year,Full-time", 6, 3)
      + replies("Senior,Part-time", 2, 4),
  }

  gaps = """
    load "Full-time" is 200 students short: not met together with the other totals
    load "Part-time" is 200 students over: not met together with the other totals

    """
  expect unmatched_totals(Campus { ..campus, max_rounds: each(none, some(2)) }) == gaps
  expect unmatched_totals(Campus { ..campus, max_rounds: 1 })
    == gaps + "Raking stopped at its limit of 1 round, before the weights had settled.\n"
}

// The totals leave no room for the graduate student in Arts, whose weight creeps toward the floor.
test "weights that still creep after the default number of rounds get the line" with scenarios {
  campus = Campus {
    ..law_campus(),
    totals: "year,First,2000000\nyear,Graduate,600000\n"
      + "college,Arts,1200000\ncollege,Business,800000\ncollege,Law,600000\n",
    floor: 0.000001,
  }

  expect unmatched_totals(campus).ends_with(
    "totals\nRaking stopped at its limit of 10,000 rounds, before the weights had settled.\n"
  )
}

test "the rounds aren't mentioned if every total is matched" with scenarios {
  campus = Campus { ..law_campus(), totals: "year,First,17\nyear,Graduate,10\n", max_rounds: 1 }
  expect unmatched_totals(campus) == "None.\n"
}

test "the rounds aren't mentioned if the weights settled, even in the last" with scenarios {
  campus = Campus {
    ..law_campus(),
    totals: "year,First,900\nyear,Graduate,1800\n",
    cap: 2.0,
    max_rounds: each(none, some(2)),
  }

  expect unmatched_totals(campus) == """
    year "First" is 400 students over: not met together with the other totals
    year "Graduate" is 400 students short: too few respondents to reach it under the cap

    """
}

test "sorting the responses changes nothing, even where totals conflict" with scenarios {
  campus = Campus {
    totals: "level,Undergraduate,8000\nlevel,Graduate,2000\n"
      + "load,Full-time,8500\nload,Part-time,1500\n"
      + "college,Arts,4000\ncollege,Law,1500\ncollege,Music,2000\ncollege,Nursing,2500\n",
    responses: "level,load,college,q\n"
      + replies("Undergraduate,Full-time,Law", 1, 0)
      + replies("Undergraduate,Full-time,Music", 10, 0)
      + replies("Undergraduate,Full-time,Nursing", 10, 0)
      + replies("Undergraduate,Part-time,Law", 0, 1)
      + replies("Undergraduate,Part-time,Nursing", 0, 50)
      + replies("Graduate,Full-time,Arts", 10, 0)
      + replies("Graduate,Full-time,Law", 10, 0)
      + replies("Graduate,Full-time,Music", 5, 0)
      + replies("Graduate,Part-time,Music", 0, 1)
      + replies("Graduate,Part-time,Nursing", 0, 10),
    floor: 0.2,
    questions: [question("q")],
  }

  lines = campus.responses.lines().map(line => Text(line))
  campus.with_files(() => {
    as_listed = report_and_weights(lines[0], lines[1..])
    var rows = lines[1..].reversed(), rng = random.new(1)
    for _ in 0..4 {
      expect report_and_weights(lines[0], rows) == as_listed
      rng.shuffle(edit rows)
    }
  })
}
