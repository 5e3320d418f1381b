// Keeps two breakdowns of a question from revealing, together, a result from too few people.
//
// Choose any groups from one breakdown and any from the other, counting each one's withheld groups
// as one group. Comparing the two sides reveals the answers of the people who are on just one. The
// breakdowns clash if those can number at least 1, but fewer than the minimum.
import ./cuts { Graph, Link }
import ./groups { Grouping }

// A breakdown as it's printed. `is_withheld` has an entry for each of the variable's groups.
pub data Breakdown { variable: Size, is_withheld: List<Bool> }

// Says which groups to withhold, so that the breakdown clashes with no earlier one. `alone` has
// those that would be withheld anyway, and `counts` has how many answered in each.
pub fn settle(
  alone: Breakdown,
  counts: [Int],
  earlier: [Breakdown],
  answers: [Size?],
  groupings: [Grouping],
  minimum: Int,
) -> List<Bool> {
  require counts.size == alone.is_withheld.size

  overlaps =
    earlier.map(other => overlaps_of(groupings[alone.variable], groupings[other.variable], answers))
  var is_withheld = alone.is_withheld, extra = List<Size>()
  while has_clash(is_withheld, earlier, overlaps, minimum) {
    group = smallest_printed(counts, is_withheld) else break
    is_withheld[group] = true
    extra.push(group)
  }

  for group in reverse extra {
    is_withheld[group] = false
    if has_clash(is_withheld, earlier, overlaps, minimum) { is_withheld[group] = true }
  }

  is_withheld
}

// On a tie, this is the first. It's none if every group is withheld.
fn smallest_printed(counts: [Int], is_withheld: [Bool]) -> Size? {
  positions = List.filled_by(counts.size, group => Size(group))
  positions.filter(group => not is_withheld[group]).min_by(group => counts[group])
}

// Has a node for each group of the first variable, and then for each of the second. A link is the
// people who answered and are in both of its groups. So a choice of groups is a cut, and the people
// on just one side are the links that cross it.
fn overlaps_of(first: Grouping, second: Grouping, answers: [Size?]) -> Graph {
  require first.group_of.size == answers.size, second.group_of.size == answers.size

  var shared = Map<(Size, Size), Int>()
  for respondent, answer in answers {
    if answer is none { continue }
    shared.increment((first.group_of[respondent], first.groups.size + second.group_of[respondent]))
  }

  Graph {
    nodes: first.groups.size + second.groups.size,
    links: shared.map((ends, size) => Link { from: ends.0, to: ends.1, size }),
  }
}

// `overlaps` has this breakdown's overlaps with each of the earlier ones.
fn has_clash(is_withheld: [Bool], earlier: [Breakdown], overlaps: [Graph], minimum: Int) -> Bool {
  for at, other in earlier {
    homes = pool(is_withheld, 0) + pool(other.is_withheld, is_withheld.size)
    if overlaps[at].merged(homes).has_small_cut(minimum) { return true }
  }

  false
}

// Returns a home for each group's node, with one for all the withheld groups. The nodes are
// numbered from `first_node`.
fn pool(is_withheld: [Bool], first_node: Size) -> List<Size> {
  first_withheld = is_withheld.find(true)
  List.filled_by(is_withheld.size, group => {
    first_node + if is_withheld[group] and first_withheld is some(home) { home } else { group }
  })
}
