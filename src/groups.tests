import ./samples { years }

test "a merged group has its members' names, enrollment and respondents" {
  var paths = Paths.new(3)
  paths.allow(2, 1)
  grouping = Grouping.new(years(), [2, 0, 1, 0, 1], paths, 2)
  expect grouping.group_of == [1, 0, 1, 0, 1]
  expect grouping.groups == [
    Group { name: "First", home: 0, members: [0], enrolled: 40, respondents: 2 },
    Group { name: "Senior + Fifth", home: 1, members: [1, 2], enrolled: 60, respondents: 3 },
  ]
}

type Year = Size where it < 3

test "no student or respondent is lost or counted twice" (
  categories: List<Year>,
  steps: List<(Year, Year)>,
  thin_below: u8,
) {
  var paths = Paths.new(3)
  for (from, into) in steps { paths.allow(from, into) }
  grouping = Grouping.new(years(), categories.map(year => Size(year)), paths, thin_below)
  expect grouping.groups.sum(group => group.enrolled) == 100
  for at, group in grouping.groups {
    expect group.respondents == grouping.group_of.count(each => each == at)
  }
}
