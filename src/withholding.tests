import ./breakdowns { Parts }
import ./context { Printed }
import ./groups { Grouping }
import ./samples { grouping }

// Settles a breakdown of a question that everyone answered, with a minimum of 5.
fn withheld(
  breakdown: Breakdown,
  counts: [Int],
  groupings: [Grouping],
  earlier: [Printed],
) -> List<Bool> {
  answers = List<Size?>.filled(counts.sum(), 0)
  context = Context { answers, groupings, earlier, minimum: 5 }
  settle(breakdown, counts.map(count => count < 5), counts, context)
}

// Settles a breakdown after one that prints every group, and returns the groups that it withholds.
// A cell is an earlier group, a later one, and how many are in both.
fn withheld_after(cells: [(Size, Size, Size)]) -> List<Size> {
  var firsts = List<Size>(), seconds = List<Size>(), counts = List<Int>(), earlier = List<Bool>()
  for (first, second, size) in cells {
    firsts.grow_by(size, first)
    seconds.grow_by(size, second)
    earlier.grow_to(first + 1, false)
    counts.grow_to(second + 1, 0)
    counts[second] += size
  }

  groupings = [grouping(earlier.map(_ => 1), firsts), grouping(counts.map(_ => 1), seconds)]
  printed = Printed { breakdown: :plain(0), is_withheld: earlier }
  is_withheld = withheld(:plain(1), counts, groupings, [printed])
  List.filled_by(counts.size, group => Size(group)).filter(group => is_withheld[group])
}

test "groups may be the same, or differ by the minimum" {
  expect withheld_after([(0, 0, 5), (1, 1, 5), (1, 2, 5)]).is_empty()
  expect withheld_after([(0, 0, 9), (0, 1, 5), (1, 1, 9)]).is_empty()
  expect withheld_after([(0, 0, 9), (0, 1, 4), (1, 1, 9)]) == [0, 1]
}

test "the people on just one side are counted from both sides together" {
  expect withheld_after([(0, 0, 9), (0, 1, 2), (1, 0, 3), (1, 1, 9)]).is_empty()
  expect withheld_after([(0, 0, 9), (0, 1, 2), (1, 0, 2), (1, 1, 9)]) == [0, 1]
}

test "on a tie, the first group is withheld" {
  expect withheld_after([(0, 0, 6), (0, 1, 6), (0, 2, 20), (1, 2, 1), (1, 3, 6), (1, 4, 6)])
    == [0, 3]
}

test "the last group to be withheld is the first to be printed again" {
  expect withheld_after([(0, 0, 7), (0, 1, 6), (0, 2, 20), (1, 2, 1), (1, 3, 8)]) == [1, 3]
}

// Settles a crossed breakdown with a minimum of 5, given how many answered in each cell. Its second
// part prints every group. Returns its rows, with an x for each withheld cell.
fn withheld_cells(rows: [List<Int>], withheld_rows: [Size] = []) -> Text {
  columns = rows[0].size
  counts = rows.flat_map(row => row)
  var firsts = List<Size>(), seconds = List<Size>()
  for cell, count in counts {
    firsts.grow_by(count, cell / columns)
    seconds.grow_by(count, cell % columns)
  }

  groupings = [grouping(rows.map(_ => 1), firsts), grouping(List.filled(columns, 1), seconds)]
  earlier = [
    Printed {
      breakdown: :plain(0),
      is_withheld: List.filled_by(rows.size, row => withheld_rows.has(row)),
    },
    Printed { breakdown: :plain(1), is_withheld: List.filled(columns, false) },
  ]
  is_withheld = withheld(:crossed(Parts { first: 0, second: 1 }), counts, groupings, earlier)
  is_withheld.chunks(columns)
    .map(row => row.map(each => if each { "x" } else { "." }).join(""))
    .join(" ")
}

test "an empty cell gives nothing away" { expect withheld_cells([[0, 7], [8, 9]]) == "x. .." }

test "a small cell can leak though every row and column hides enough people" {
  expect withheld_cells([[3, 4, 1, 9], [4, 3, 7, 8], [6, 9, 3, 4], [7, 6, 4, 3]])
    == "xxx. xx.. x.xx ..xx"
  expect withheld_cells([[3, 4, 0, 9], [4, 3, 7, 8], [6, 9, 3, 4], [7, 6, 4, 3]])
    == "xxx. xx.. ..xx ..xx"
}

test "a part's withheld groups count as one in a leak" {
  rows: List<List<Int>> = [[3, 9], [3, 9], [20, 20]]
  expect withheld_cells(rows) == "xx xx .."
  expect withheld_cells(rows, withheld_rows: [0, 1]) == "x. x. .."
}

test "the smallest other group is withheld if a subtraction would reveal too few" {
  expect choose_withheld([50, 9, 20, 20], 10) == [false, true, true, false]
  expect choose_withheld([4, 5, 50], 10) == [true, true, true]
  expect choose_withheld([4, 5], 10) == [true, true]
}

test "no other group is withheld if the small ones hold nobody, or enough together" {
  expect choose_withheld([10, 0, 50], 10) == [false, true, false]
  expect choose_withheld([5, 5, 50], 10) == [true, true, false]
  expect choose_withheld([], 10).is_empty()
}
