import ./enrollment { Category }

const totals = """
  variable,category,enrolled
  year,First,40
  year,Senior,60
  year,Fifth,0
  load,Full,90
  load,Part,10
  """

fn read(text: Str, questions: [Question] = [], traits: [Variable] = []) -> List<Respondent> {
  parse(text, enrollment.parse(totals), traits, questions)
}

fn refusal(text: Str, questions: [Question] = [], traits: [Variable] = []) -> Text {
  _ = read(text, questions, traits) catch e { return e.message }
  "accepted"
}

test "columns are found by name, and equal rows are different respondents" {
  respondents = read("load,comment,year\nPart,,First\nFull,\"a\nb\", Senior\n,,\nFull,,Senior\n")
  expect respondents.map(respondent => respondent.categories) == [[0, 1], [1, 0], [1, 0]]
  expect respondents.map(respondent => respondent.row) == [2, 3, 5]
}

test "columns that aren't used may share a name" {
  expect read("year,Other,load,Other\nFirst,a,Part,b\n") == read("year,load\nFirst,Part\n")
}

test "a blank row is ignored, however many cells it has" {
  blank = each(" ", ",,,")
  expect read("year,load\nFirst,Part\n{blank}\n") == read("year,load\nFirst,Part\n")
}

test "a blank row above the header is ignored" {
  expect read(",\nyear,load\nFirst,Part\n") == read("year,load\n,\nFirst,Part\n")
}

test "spaces around a quoted cell are ignored" {
  expect read("year,load\nFirst, \"Part\" \n") == read("year,load\nFirst,Part\n")
}

test "a respondent who has no category is refused, and not dropped" {
  expect refusal("year,load\nFirst,Full\n,Full") == "line 3: year is blank"
  expect refusal("year,load\nFirst,full") == "line 2: load \"full\" isn't in the enrollment totals"
  expect refusal("year,load\nFifth,Full") == "line 2: nobody is enrolled in year \"Fifth\""
  expect refusal("year\nFirst") == "there's no column \"load\""
  expect refusal("year,load\nFirst").starts_with("line 2: ")
}

test "an answer is one of those listed, or blank" {
  questions = [Question { column: "q", title: "q", answers: ["Yes", "No"] }]
  respondents = read("q,year,load\nNo,First,Full\n ,First,Full\n", questions)
  expect respondents[0].answers == [some(1)] and respondents[1].answers == [none]
  expect refusal("q,year,load\nMaybe,First,Full", questions)
    == `line 2: q "Maybe" isn't among the plan's answers`
  expect refusal("year,load\nFirst,Full", questions) == `there's no column "q"`
}

fn housing(blank: Size?) -> Variable {
  categories = ["Campus", "Other"].map(name => Category { name, enrolled: 0 })
  Variable { name: "housing", categories, is_trait: true, blank }
}

test "a trait's cell is one of its categories, or a blank that the plan allows" {
  expect refusal("year,load,housing\nFirst,Full, ", traits: [housing(none)])
    == "line 2: housing is blank"
  expect refusal("year,load,housing\nFirst,Full,Tent", traits: [housing(1)])
    == `line 2: housing "Tent" isn't among the trait's categories`
  expect refusal("year,load\nFirst,Full", traits: [housing(1)]) == `there's no column "housing"`
}

test "a blank that counts as a trait's category still skips the question in that column" {
  questions = [Question { column: "housing", title: "housing", answers: ["Other", "Campus"] }]
  expect read("year,load,housing\nFirst,Full,Campus\nFirst,Full,", questions, [housing(1)]) == [
    Respondent { row: 2, categories: [0, 0, 0], answers: [some(1)] },
    Respondent { row: 3, categories: [0, 0, 1], answers: [none] },
  ]
}
