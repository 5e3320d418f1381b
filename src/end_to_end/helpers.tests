// Writes a made-up survey's files, and runs the real main on them, on a simulated machine.
import json { Json }
import server/scenarios { read_file, run_command }
import ../main

// A survey: its rows of totals, its file of responses, and then the settings of its plan.
// These types are apart from plan.stet's own, so that a test can write a plan that's refused.
pub data Campus {
  totals: Text = "",
  responses: Text = "",
  cap: F64 = 4.0,
  floor: F64? = none,
  max_rounds: Int? = none,
  min_respondents: Int = 5,
  thin_below: Int = 5,
  traits: List<Trait> = [],
  merges: Merges = Map(),
  questions: List<Question> = [],
}

Campus is Json {
  skip totals
  skip responses
}

pub data Trait { column: Text, categories: List<Text>, blank: Text? = none }

pub type Merges = Map<Text, Map<Text, Text>>

pub data Question {
  column: Text,
  title: Text?,
  answers: List<Text>,
  by: List<Breakdown>,
  subtotals: List<Subtotal>,
}

pub type Breakdown = plain(Text) | crossed(List<Text>)

Breakdown is Json { tag = :untagged }

pub data Subtotal { name: Text, of: Text, categories: List<Text> }

// Each step is a category, and the one that it may be merged into.
pub fn paths(variable: Str, steps: [(Text, Text)]) -> Merges {
  Map.of_pairs([(Text(variable), Map.of_pairs(steps))])
}

// A question that's answered Yes or No. A crossed breakdown is written as "year × load".
pub fn question(
  column: Str,
  by: [Str] = [],
  subtotals: [Subtotal] = [],
  title: Str? = none,
) -> Question {
  Question { column, title, answers: ["Yes", "No"], by: by.map(breakdown), subtotals }
}

fn breakdown(name: Str) -> Breakdown {
  (first, some(second)) = name.cut_text(" × ") else return :plain(name)
  :crossed([first, second])
}

pub fn subtotal(name: Str, of: Str, categories: [Text]) -> Subtotal {
  Subtotal { name, of, categories }
}

// Rows of responses that begin with these cells, and end with Yes or No.
pub fn replies(cells: Str, yes: Size, no: Size) -> Text {
  "{cells},Yes\n".repeat(yes) + "{cells},No\n".repeat(no)
}

pub fn Campus.asking(self, questions: [Question]) -> Campus { Campus { ..self, questions } }

pub const arguments = "responses.csv --totals totals.csv --plan plan.json"

// Runs a scene on a machine that has the files which `arguments` names.
pub fn Campus.with_files(self, scene: fn()) {
  totals = "variable,category,enrolled\n{@totals}"
  plan = json.encode(self)
  scenarios.run(
    main.main,
    autostart: false,
    files: [("totals.csv", totals), ("plan.json", plan), ("responses.csv", @responses)],
    scene,
  )
}

// Expects the survey to be accepted, and returns its report.
pub fn Campus.report(self) -> Text {
  var report = ""
  @with_files(() => {
    outcome = run_command(arguments)
    expect outcome.stderr == "" and outcome.exit_code == 0
    report = outcome.stdout
  })

  report
}

// Expects the survey to be refused, with no report and no weights saved, and returns the message.
pub fn Campus.refusal(self) -> Text {
  var message = ""
  @with_files(() => {
    outcome = run_command("{arguments} --weights w.csv")
    expect outcome.exit_code == 1 and outcome.stdout == "" and read_file("w.csv") is none
    expect run_command(arguments) == outcome
    message = outcome.stderr
  })

  message
}

// Expects these tables to be all that follows the legend.
pub fn expect_results(campus: Campus, tables: Str) {
  expect campus.report().ends_with(".\n\n{tables}")
}

// Expects these results to be withheld, and no others.
pub fn expect_withheld(campus: Campus, labels: [Text]) {
  report = campus.report()
  withheld = report.lines().filter_map(line => line.strip_suffix("withheld"))
  expect withheld.map(label => Text(label.trim())) == labels
}
