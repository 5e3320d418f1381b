// The three kinds of breakdown, and the groups that each divides the respondents into.
//
// A variable or a trait is given by its position among the survey's groupings.
import ./groups { Grouping }

pub type Breakdown =
  | plain(variable: Size)  // Its groups are the variable's or the trait's, as they were merged.
  | crossed(Parts)         // Its groups are cells, one for each pair of its parts' groups.
  | subtotal(Subtotal)     // Its two groups are the subtotal's categories, and everyone else.

// The two variables or traits that a crossed breakdown pairs up.
pub data Parts { first: Size, second: Size }

// Some of a variable's or a trait's categories, by position, which are reported together.
pub data Subtotal { name: Text, variable: Size, categories: List<Size> }

// A breakdown as it's compared with others. `group_of` has each respondent's group or piece.
pub data Division { group_of: List<Size>, is_withheld: List<Bool> }
  where every group in group_of { group < is_withheld.size }

// Whether the survey has the variables that a breakdown is made from.
pub spec fn is_of(breakdown: Breakdown, groupings: [Grouping]) -> Bool {
  match breakdown {
    :plain(variable) => variable < groupings.size
    :crossed(parts) => parts.first < groupings.size and parts.second < groupings.size
    :subtotal(subtotal) => subtotal.variable < groupings.size
  }
}

// How many groups a breakdown has.
pub spec fn size_of(breakdown: Breakdown, groupings: [Grouping]) -> Int {
  if not is_of(breakdown, groupings) { return 0 }
  match breakdown {
    :plain(variable) => groupings[variable].groups.size
    :crossed(parts) => groupings[parts.first].groups.size * groupings[parts.second].groups.size
    :subtotal(_) => 2
  }
}

// Each respondent's position among a breakdown's groups.
pub spec fn placement(breakdown: Breakdown, groupings: [Grouping]) -> [Size] {
  if not is_of(breakdown, groupings) { return [] }
  match breakdown {
    :plain(variable) => groupings[variable].group_of
    :crossed(parts) => cells_of(groupings[parts.first], groupings[parts.second])
    :subtotal(subtotal) => groupings[subtotal.variable].category_of.map(
      category => Size(if subtotal.categories.has(category) { 0 } else { 1 })
    )
  }
}

spec fn cells_of(first: Grouping, second: Grouping) -> [Size] {
  range_list(0, min(first.group_of.size, second.group_of.size))
    .map(at => Size.of(first.group_of[at] * second.groups.size + second.group_of[at]) else 0)
}

// Whether each respondent is in the cell of their own two groups. The cells are ordered by the
// first part, and then by the second.
pub spec fn pairs_up(cell_of: [Size], first: Grouping, second: Grouping) -> Bool {
  columns = second.groups.size
  cell_of.size == first.group_of.size
    and cell_of.size == second.group_of.size
    and every respondent, cell in cell_of {
      columns > 0
        and cell / columns == first.group_of[respondent]
        and cell % columns == second.group_of[respondent]
    }
}

// Whether the first group has just the respondents in the subtotal's categories.
spec fn sets_apart(group_of: [Size], subtotal: Subtotal, categories: [Size]) -> Bool {
  group_of.size == categories.size and every respondent, category in categories {
    (group_of[respondent] == 0) == subtotal.categories.has(category)
  }
}

pub fn Breakdown.group_count(self, groupings: [Grouping]) -> Size {
  claim if is_of(self, groupings) { result == size_of(self, groupings) }

  match self {
    :plain(variable) => groupings[variable].groups.size
    :crossed(parts) => groupings[parts.first].groups.size * groupings[parts.second].groups.size
    :subtotal(_) => 2
  }
}

// Returns each respondent's position among the groups.
pub fn Breakdown.group_of(self, groupings: [Grouping]) -> List<Size> {
  claim is_of(self, groupings) and result == placement(self, groupings)
  claim if self is :crossed(parts) {
    pairs_up(result, groupings[parts.first], groupings[parts.second])
  }

  // A subtotal goes by each respondent's own category, whatever was merged.
  claim if self is :subtotal(subtotal) {
    sets_apart(result, subtotal, groupings[subtotal.variable].category_of)
  }

  match self {
    :plain(variable) => groupings[variable].group_of
    :crossed(parts) => find_cells(groupings[parts.first], groupings[parts.second])
    :subtotal(subtotal) => groupings[subtotal.variable].category_of.map(
      category => Size(if subtotal.categories.has(category) { 0 } else { 1 })
    )
  }
}

fn find_cells(first: Grouping, second: Grouping) -> List<Size> {
  require first.group_of.size == second.group_of.size

  claim result == cells_of(first, second) and pairs_up(result, first, second)

  List.filled_by(first.group_of.size, respondent => {
    Size(first.group_of[respondent] * second.groups.size + second.group_of[respondent])
  })
}

pub fn Breakdown.to_division(self, is_withheld: [Bool], groupings: [Grouping]) -> Division {
  require is_withheld.size == @group_count(groupings)

  claim is_of(self, groupings) and is_withheld.size == size_of(self, groupings)
  claim result.group_of == placement(self, groupings) and result.is_withheld == is_withheld

  Division { group_of: @group_of(groupings), is_withheld }
}

// Returns a label for each group that gets a line in the report.
//
// A subtotal's second group gets none. But subtracting from the overall result gives its figures,
// so it has to be kept from revealing anyone just as a printed group does.
pub fn Breakdown.labels(self, groupings: [Grouping]) -> List<Text> {
  match self {
    :plain(variable) => {
      grouping = groupings[variable]
      grouping.groups.map(group => "{grouping.variable}: {group.name}")
    }
    :crossed(parts) => {
      first = groupings[parts.first]
      second = groupings[parts.second]
      title = "{first.variable} × {second.variable}"
      first.groups.flat_map(row => {
        second.groups.map(column => "{title}: {row.name} × {column.name}")
      })
    }
    :subtotal(subtotal) => ["{groupings[subtotal.variable].variable} subtotal: {subtotal.name}"]
  }
}
