const header = "variable,category,enrolled\n"

fn refusal(text: Str) -> Text {
  _ = parse(text) catch e { return e.message }
  "accepted"
}

test "variables and categories keep the file's order, even if their rows are mixed" {
  enrollment = parse(header + "year,Senior,30\nload,Full,100\nyear,First,70\n")
  expect enrollment.students == 100
  expect enrollment.variables.map(variable => variable.name) == ["year", "load"]
  expect enrollment.variables[0].categories
    == [Category { name: "Senior", enrolled: 30 }, Category { name: "First", enrolled: 70 }]
}

test "a spreadsheet's marks, spaces, blank rows and other columns are ignored" {
  saved = "\u{feff}enrolled, category ,note,variable\r\n,,,\r\n 5 ,\"Art, Design\",x,college\r\n"
  expect parse(saved) == parse(header + "college,\"Art, Design\",5")
}

test "a bad row is refused with its line" {
  digits = each("", "-1", "1.5", "many", "100000001", "99999999999999999999")
  expect refusal(header + "year,First,{digits}")
    == "line 2: \"{digits}\" isn't a whole number from 0 to 100000000"
  expect refusal(header + "year,,5") == "line 2: a total needs a variable and a category"
  expect refusal(header + "year,A,5\nyear,A,5") == "line 3: year \"A\" is listed twice"
  expect refusal(header + "year,\"A,5") == "line 2: a quote isn't closed"
}

test "totals that can't describe a campus are refused" {
  expect refusal("") == "there's no column \"variable\""
  expect refusal(header) == "there are no totals"
  expect refusal(header + "year,A,0") == "nobody is enrolled"
  expect refusal(header + "year,A,100000000\nyear,B,1")
    == "more than 100000000 students are enrolled"
  expect refusal(header + "year,A,5\nload,B,6") == "year adds up to 5 students, but load to 6"
}
