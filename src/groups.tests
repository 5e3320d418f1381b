import ./enrollment { Category }

fn years() -> Variable {
  Variable {
    name: "year",
    categories: [
      Category { name: "First", enrolled: 40 },
      Category { name: "Senior", enrolled: 50 },
      Category { name: "Fifth", enrolled: 10 },
    ],
  }
}

test "a merged group has its members' names, enrollment and respondents" {
  var paths = Paths.new(3)
  paths.allow(2, 1)
  grouping = Grouping.new(years(), [2, 0, 1, 0, 1], paths, 2)
  expect grouping.group_of == [1, 0, 1, 0, 1]
  expect grouping.groups == [
    Group { name: "First", home: 0, members: [0], enrolled: 40, respondents: 2 },
    Group { name: "Senior + Fifth", home: 1, members: [1, 2], enrolled: 60, respondents: 3 },
  ]
}

type Year = Size where it < 3

test "no student or respondent is lost or counted twice" (
  categories: List<Year>,
  steps: List<(Year, Year)>,
  thin_below: u8,
) {
  var paths = Paths.new(3)
  for (from, into) in steps { paths.allow(from, into) }
  grouping = Grouping.new(years(), categories.map(year => Size(year)), paths, thin_below)
  expect grouping.groups.sum(group => group.enrolled) == 100
  for at, group in grouping.groups {
    expect group.respondents == grouping.group_of.count(each => each == at)
  }
}

test "the cells are every pair of merged groups, even the empty ones" {
  var paths = Paths.new(3)
  paths.allow(2, 1)
  merged = Grouping.new(years(), [2, 0, 1, 0, 1], paths, 2)
  at_entry = Grouping.new(Variable { ..years(), name: "entry" }, [1, 0, 0, 0, 1], Paths.new(3), 2)
  cells = Grouping.crossed(Parts { first: 1, second: 0 }, [at_entry, merged])
  expect cells.variable == "year × entry" and cells.group_of == [4, 0, 3, 0, 4]
  expect cells.groups.map(cell => cell.respondents) == [2, 0, 0, 1, 2, 0]
  expect cells.groups[3].name == "Senior + Fifth × First"
}

test "a subtotal parts its categories from the others, and lists only its own group" {
  subtotal = Subtotal { name: "Upper years", variable: 0, categories: [2, 1] }
  grouping = Grouping.of_subtotal(subtotal, years(), [2, 0, 1, 0, 1])
  expect grouping.variable == "year subtotal" and grouping.group_of == [0, 1, 0, 1, 0]
  expect grouping.groups.map(group => group.respondents) == [3, 2]
  expect grouping.listed().map(group => group.name) == ["Upper years"]
}
