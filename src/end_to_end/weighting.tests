// Merging and raking: thin categories, the limits on weights, unmatched totals and the rounds.
import random
import server/scenarios { read_file, run_command, write_file }
import ./campuses { law_campus, small_campus }
import ./helpers { Campus, arguments, question, replies }

// Returns all that follows that heading in the report.
fn unmatched_totals(campus: Campus) -> Text {
  report = campus.report()
  (_, some(section)) = report.cut_text("Unmatched totals\n================\n")
    else panic("every report has that section")
  section
}

// Returns the report, and then each row beside its saved weight, in sorted order.
fn report_and_weights(header: Str, rows: [Text]) -> (Text, List<Text>) {
  write_file("responses.csv", "{header}\n{rows.join("\n")}\n")
  outcome = run_command("{arguments} --weights w.csv")
  saved = read_file("w.csv") else panic("the weights were saved")
  weights = saved.lines()[1..].filter_map(line => line.cut(',').1)
  (outcome.stdout, List.filled_by(rows.size, at => "{rows[at]},{weights[at]}").sorted())
}

test "a thin category with no path is kept apart, and its figures are withheld" with scenarios {
  expect Campus { ..small_campus(), merges: Map() }.report()
    .contains("Fifth         under 3       100  withheld  thin, with no path left\n")
}

test "every student may respond, and a category may have more than are enrolled" with scenarios {
  campus = Campus { ..law_campus(), totals: "year,First,17\nyear,Graduate,10\n" }
  expect campus.report().contains("First              20        17        17\n")
}

test "lists the totals that the cap puts out of reach" with scenarios {
  expect Campus { ..small_campus(), cap: 1.5 }.report().contains("""
    year "First" is 100 students over: not met together with the other totals
    year "Senior + Fifth" is 100 students short: too few respondents to reach it under the cap
    """)
}

test "counts every weight that the cap holds down" with scenarios {
  var campus = Campus { ..small_campus(), cap: 2.0, questions: [] }
  full_time = "First,Full\n".repeat(9) + "Senior,Full\n".repeat(6)
  part_time = "First,Part\n" + "Senior,Part\n".repeat(2)
  campus.totals += "load,Full,400\nload,Part,600\n"
  campus.responses = "year,load\n" + full_time + part_time
  expect campus.report().contains("Weights at the cap of 2           3\n")
}

test "it says when raking ran out of rounds, with totals still unmatched" with scenarios {
  campus = Campus {
    totals: "year,First,1500\nyear,Graduate,1500\ncollege,Arts,1800\ncollege,Law,1200\n",
    responses: "year,college,belong\n"
      + replies("First,Arts", 7, 3)
      + replies("First,Law", 3, 2)
      + replies("Graduate,Arts", 1, 4)
      + replies("Graduate,Law", 4, 6),
  }

  expect unmatched_totals(Campus { ..campus, max_rounds: 1 }) == """
    college "Arts" is 32 students short: not met together with the other totals
    college "Law" is 32 students over: not met together with the other totals
    Raking stopped at its limit of 1 round, before the weights had settled.

    """
  expect unmatched_totals(campus) == "None.\n"
}

test "the rounds aren't mentioned if even the first ends where it began" with scenarios {
  campus = Campus {
    totals: "year,First,50\nyear,Graduate,50\ncollege,Arts,60\ncollege,Law,40\n",
    responses: "year,college,belong\n"
      + replies("First,Arts", 5, 0)
      + replies("Graduate,Law", 5, 0),
    max_rounds: each(none, some(1)),
  }

  expect unmatched_totals(campus).ends_with("not met together with the other totals\n")
}

test "totals that conflict get the rounds line only while the weights still change" with scenarios {
  campus = Campus {
    totals: "year,First-year,500\nyear,Senior,500\nload,Full-time,700\nload,Part-time,300\n",
    responses: "year,load,belong\n"
      + replies("First-year,Full-time", 6, 3)
      + replies("Senior,Part-time", 2, 4),
  }

  gaps = """
    load "Full-time" is 200 students short: not met together with the other totals
    load "Part-time" is 200 students over: not met together with the other totals

    """
  expect unmatched_totals(Campus { ..campus, max_rounds: each(none, some(2)) }) == gaps
  expect unmatched_totals(Campus { ..campus, max_rounds: 1 })
    == gaps + "Raking stopped at its limit of 1 round, before the weights had settled.\n"
}

// The totals leave no room for the graduate student in Arts, whose weight creeps toward the floor.
test "weights that still creep after the default number of rounds get the line" with scenarios {
  campus = Campus {
    ..law_campus(),
    totals: "year,First,2000000\nyear,Graduate,600000\n"
      + "college,Arts,1200000\ncollege,Business,800000\ncollege,Law,600000\n",
    floor: 0.000001,
  }

  expect unmatched_totals(campus).ends_with(
    "totals\nRaking stopped at its limit of 10,000 rounds, before the weights had settled.\n"
  )
}

test "the rounds aren't mentioned if every total is matched" with scenarios {
  campus = Campus { ..law_campus(), totals: "year,First,17\nyear,Graduate,10\n", max_rounds: 1 }
  expect unmatched_totals(campus) == "None.\n"
}

test "the rounds aren't mentioned if the weights settled, even in the last" with scenarios {
  campus = Campus {
    ..law_campus(),
    totals: "year,First,900\nyear,Graduate,1800\n",
    cap: 2.0,
    max_rounds: each(none, some(2)),
  }

  expect unmatched_totals(campus) == """
    year "First" is 400 students over: not met together with the other totals
    year "Graduate" is 400 students short: too few respondents to reach it under the cap

    """
}

test "sorting the responses changes nothing, even where totals conflict" with scenarios {
  campus = Campus {
    totals: "level,Undergraduate,8000\nlevel,Graduate,2000\n"
      + "load,Full-time,8500\nload,Part-time,1500\n"
      + "college,Arts,4000\ncollege,Law,1500\ncollege,Music,2000\ncollege,Nursing,2500\n",
    responses: "level,load,college,q\n"
      + replies("Undergraduate,Full-time,Law", 1, 0)
      + replies("Undergraduate,Full-time,Music", 10, 0)
      + replies("Undergraduate,Full-time,Nursing", 10, 0)
      + replies("Undergraduate,Part-time,Law", 0, 1)
      + replies("Undergraduate,Part-time,Nursing", 0, 50)
      + replies("Graduate,Full-time,Arts", 10, 0)
      + replies("Graduate,Full-time,Law", 10, 0)
      + replies("Graduate,Full-time,Music", 5, 0)
      + replies("Graduate,Part-time,Music", 0, 1)
      + replies("Graduate,Part-time,Nursing", 0, 10),
    floor: 0.2,
    questions: [question("q")],
  }

  lines = campus.responses.lines().map(line => Text(line))
  campus.with_files(() => {
    as_listed = report_and_weights(lines[0], lines[1..])
    var rows = lines[1..].reversed(), rng = random.new(1)
    for _ in 0..4 {
      expect report_and_weights(lines[0], rows) == as_listed
      rng.shuffle(edit rows)
    }
  })
}
