import ./samples { grouping }

// Settles a breakdown after one that prints every group, with a minimum of 5, and returns the
// groups that it withholds. A cell is an earlier group, a later one, and how many are in both.
fn withheld_after(cells: [(Size, Size, Size)]) -> List<Size> {
  var firsts = List<Size>(), seconds = List<Size>(), counts = List<Int>(), earlier = List<Bool>()
  for (first, second, size) in cells {
    firsts.grow_by(size, first)
    seconds.grow_by(size, second)
    earlier.grow_to(first + 1, false)
    counts.grow_to(second + 1, 0)
    counts[second] += size
  }

  is_withheld = settle(
    grouping(counts.map(_ => 1), seconds),
    counts.map(_ => false),
    counts,
    [Breakdown { variable: 0, is_withheld: earlier }],
    List<Size?>.filled(firsts.size, 0),
    [grouping(earlier.map(_ => 1), firsts)],
    5,
  )
  List.filled_by(counts.size, group => Size(group)).filter(group => is_withheld[group])
}

test "groups may be the same, or differ by the minimum" {
  expect withheld_after([(0, 0, 5), (1, 1, 5), (1, 2, 5)]).is_empty()
  expect withheld_after([(0, 0, 9), (0, 1, 5), (1, 1, 9)]).is_empty()
  expect withheld_after([(0, 0, 9), (0, 1, 4), (1, 1, 9)]) == [0, 1]
}

test "the people on just one side are counted from both sides together" {
  expect withheld_after([(0, 0, 9), (0, 1, 2), (1, 0, 3), (1, 1, 9)]).is_empty()
  expect withheld_after([(0, 0, 9), (0, 1, 2), (1, 0, 2), (1, 1, 9)]) == [0, 1]
}

test "on a tie, the first group is withheld" {
  expect withheld_after([(0, 0, 6), (0, 1, 6), (0, 2, 20), (1, 2, 1), (1, 3, 6), (1, 4, 6)])
    == [0, 3]
}

test "the last group to be withheld is the first to be printed again" {
  expect withheld_after([(0, 0, 7), (0, 1, 6), (0, 2, 20), (1, 2, 1), (1, 3, 8)]) == [1, 3]
}
