import ./enrollment { Variable }
import ./merging { Paths }
import ./samples { years }

// Five respondents' years, with Fifth merged into Senior.
fn merged_years() -> Grouping {
  var paths = Paths.new(3)
  paths.allow(2, 1)
  Grouping.new(years(), [2, 0, 1, 0, 1], paths, 2)
}

test "a plain breakdown has its variable's merged groups" {
  plain = Breakdown.plain(0)
  groupings = [merged_years()]
  expect plain.group_count(groupings) == 2 and plain.group_of(groupings) == [1, 0, 1, 0, 1]
  expect plain.labels(groupings) == ["year: First", "year: Senior + Fifth"]
}

test "the cells are every pair of merged groups, even the empty ones" {
  at_entry = Grouping.new(Variable { ..years(), name: "entry" }, [1, 0, 0, 0, 1], Paths.new(3), 2)
  crossed = Breakdown.crossed(Parts { first: 1, second: 0 })
  groupings = [at_entry, merged_years()]
  expect crossed.group_count(groupings) == 6 and crossed.group_of(groupings) == [4, 0, 3, 0, 4]

  labels = crossed.labels(groupings)
  expect labels.size == 6 and labels[3] == "year × entry: Senior + Fifth × First"
}

test "a subtotal parts its categories from the others, and lists only its own group" {
  subtotal = Breakdown.subtotal(Subtotal { name: "Upper years", variable: 0, categories: [2, 1] })
  groupings = [merged_years()]
  expect subtotal.group_count(groupings) == 2 and subtotal.group_of(groupings) == [0, 1, 0, 1, 0]
  expect subtotal.labels(groupings) == ["year subtotal: Upper years"]
}
