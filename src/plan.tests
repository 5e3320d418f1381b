const totals = """
  variable,category,enrolled
  year,First,40
  year,Senior,50
  year,Fifth,10
  load,Full,90
  load,Part,10
  """

const required = `"cap": 2.5, "min_respondents": 10, "thin_below": 20`

fn read(settings: Str) -> Plan { parse("\{{settings}}", enrollment.parse(totals)) }

fn refusal(settings: Str) -> Text {
  _ = read(settings) catch e { return e.message }
  "accepted"
}

test "only the merges that are listed are allowed, in their own direction" {
  plan = read(required + `, "merges": {"year": {"Fifth": "Senior"}}`)
  expect plan.min_respondents == 10 and plan.thin_below == 20
  expect plan.paths[0].next == [none, none, some(1)] and plan.paths[1].next == [none, none]
}

test "a merge has to name two categories of one variable" {
  expect refusal(required + `, "merges": {"age": {}}`)
    == `"age" isn't a variable in the enrollment totals, or a trait`
  expect refusal(required + `, "merges": {"year": {"Fifth": "Part"}}`)
    == `year "Part" isn't in the enrollment totals`
  expect refusal(required + `, "merges": {"year": {"Fifth": "Fifth"}}`)
    == `year "Fifth" is merged into itself`
  expect refusal(required + `, "merges": {"year": {"Fifth": "Senior", "Fifth": "First"}}`)
    == `"merges.*.*": appears twice`
}

test "a setting that's missing, misspelled or out of range is refused" {
  expect refusal(required.replace(`"min_respondents": 10,`, "")) == `"min_respondents": is needed`
  expect refusal(required + `, "merge": {}`)
    == "line 1: merge isn't allowed here. Did you mean merges?"
  expect refusal(required.replace("10", "0")) == `"min_respondents": must be at least 1`
}

test "the limits have to leave room for weights that average 1" {
  expect read(required).limits == Limits { floor: 0.01, cap: 2.5 }
  expect read(required + `, "floor": 0.2`).limits == Limits { floor: 0.2, cap: 2.5 }
  expect refusal(required.replace("2.5", "0.99")) == `"cap": must be at least 1`
  expect refusal(required + `, "floor": ` + each("0", "1.01"))
    == `"floor": must be above 0 and at most 1`
}

fn asking(question: Str) -> Text { "{required}, \"questions\": [\{{question}}]" }

test "a question needs distinct answers that a cell could match" {
  expect read(asking(`"column": "q", "answers": ["Yes", "No"]`)).questions
    == [Question { column: "q", title: "q", answers: ["Yes", "No"] }]
  expect refusal(asking(`"column": "q", "answers": []`)) == "q has no answers"
  expect refusal(asking(`"column": "q", "answers": ["No", "No"]`)) == "q lists an answer twice"
  expect refusal(asking(`"column": "q", "answers": ` + each(`[""]`, `["No "]`)))
    == `"questions[0].answers[0]": can't be blank or have spaces around it`
}

test "a result can be broken down only by variables and traits" {
  question = `"column": "q", "answers": ["Yes"], "by": `
  expect read(asking(question + `["load", "year"]`)).questions[0].breakdowns
    == [:plain(1), :plain(0)]
  expect refusal(asking(question + `["age"]`))
    == `"age" isn't a variable in the enrollment totals, or a trait`
}

test "the plan can set the number of rounds" {
  expect read(required + `, "max_rounds": 50`).limits.max_rounds == 50
  expect refusal(required + `, "max_rounds": 0`) == `"max_rounds": must be at least 1`
}

const housing = `{"column": "housing", "categories": ["Campus", "Other"], "blank": "Other"}`

fn with_traits(traits: Str) -> Text { "{required}, \"traits\": [{traits}]" }

test "a trait is numbered after the variables, and has its own merges" {
  plan = read(with_traits(housing) + `, "merges": {"housing": {"Other": "Campus"}}`)
  expect plan.traits[0].blank == 1 and plan.paths[2].next == [none, some(0)]
  expect refusal(with_traits(housing) + `, "merges": {"housing": {"Other": "Full"}}`)
    == `housing "Full" isn't among the trait's categories`
}

test "a trait needs a name of its own" {
  expect refusal(with_traits("{housing}, {housing}"))
    == "the trait housing shares its name with a variable or another trait"
  expect refusal(with_traits(housing.replace("housing", "load")))
    == "the trait load shares its name with a variable or another trait"
}

test "a trait needs distinct categories that a cell could match, with its blank among them" {
  expect refusal(with_traits(`{"column": "age", "categories": []}`)) == "age has no categories"
  expect refusal(with_traits(housing.replace("Campus", "Other")))
    == "housing lists a category twice"
  expect refusal(with_traits(housing.replace("Campus", each("", " Campus"))))
    == `"traits[0].categories[0]": can't be blank or have spaces around it`
  expect refusal(with_traits(housing.replace(`, "Other"]`, "]")))
    == `the blank for housing "Other" isn't among the trait's categories`
}

fn broken_down_by(entries: Str) -> Text {
  asking(`"column": "q", "answers": ["Yes"], "by": [` + entries + "]") + ", \"traits\": [{housing}]"
}

test "a crossed breakdown keeps its place in the list, and its parts' order" {
  plan = read(broken_down_by(`"load", "housing", ["housing", "load"], "year", ["load", "year"]`))
  expect plan.questions[0].breakdowns == [
    :plain(1),
    :plain(2),
    :crossed(Parts { first: 2, second: 1 }),
    :plain(0),
    :crossed(Parts { first: 1, second: 0 }),
  ]
}

test "a crossed breakdown is two different names" {
  list = each(
    `[]`,
    `["year"]`,
    `["year", "load", "housing"]`,
    `["year", 1]`,
    `["year", null]`,
    `[["year", "load"], "housing"]`,
  )
  expect refusal(broken_down_by(`"year", "load", "housing", ` + list))
    == "a crossed breakdown of q needs the names of two variables or traits"
  expect refusal(broken_down_by(`"year", ["year", "year"]`))
    == `a crossed breakdown of q lists "year" twice`
}

test "both parts come earlier in the same list, on their own" {
  entries = each(
    `"year", ["year", "load"], "load"`,
    `"year", ["load", "year"]`,
    `"load"]}, {"column": "q", "answers": ["Yes"], "by": ["year", ["year", "load"]`,
  )
  expect refusal(broken_down_by(entries))
    == `a crossed breakdown of q needs "load" on its own, earlier in the same list`
  expect refusal(broken_down_by(`"year", ["year", "age"]`))
    == `a crossed breakdown of q needs "age" on its own, earlier in the same list`
}

fn with_subtotal(fields: Str) -> Text {
  asking(`"column": "q", "answers": ["Yes"], "subtotals": [{` + fields + `}], "by": ["load"]`)
    + ", \"traits\": [{housing}]"
}

test "a subtotal comes after the breakdowns, which needn't include its variable or trait" {
  plan = read(with_subtotal(`"name": "Away", "of": "housing", "categories": ["Other"]`))
  expect plan.questions[0].breakdowns
    == [:plain(1), :subtotal(Subtotal { name: "Away", variable: 2, categories: [1] })]
}

test "a subtotal needs distinct categories of one variable or trait, or it's refused by name" {
  (fields, reason) = each(
    (
      `"age", "categories": ["First"]`,
      `"age" isn't a variable in the enrollment totals, or a trait`,
    ),
    (`"year"`, "it has no categories"),
    (`"year", "categories": []`, "it has no categories"),
    (`"year", "categories": ["Fifth", "Senior", "Fifth"]`, "it lists a category twice"),
    (`"year", "categories": ["Senior", "Part"]`, `year "Part" isn't in the enrollment totals`),
    (`"housing", "categories": [""]`, `housing "" isn't among the trait's categories`),
  )
  expect refusal(with_subtotal(`"name": "Some", "of": ` + fields))
    == "the subtotal \"Some\" of q: {reason}"
}

test "a subtotal's name can't be blank or have spaces around it" {
  name = each(`""`, `"Some "`)
  expect refusal(with_subtotal(`"of": "year", "categories": ["First"], "name": ` + name))
    == `"questions[0].subtotals[0].name": can't be blank or have spaces around it`
}
