fn paths_of(size: Size, steps: [(Size, Size)]) -> Paths {
  var paths = Paths.new(size)
  for (from, into) in steps { paths.allow(from, into) }
  paths
}

test "only a category below the threshold moves" {
  expect merge_thin([9, 50], paths_of(2, [(0, 1)]), 10) == [1, 1]
  expect merge_thin([10, 50], paths_of(2, [(0, 1)]), 10) == [0, 1]
}

test "a thin category with no path stays, even if a path leads into it" {
  expect merge_thin([50, 1], paths_of(2, [(0, 1)]), 10) == [0, 1]
}

test "a group goes on along the path only while it's thin" {
  chain = paths_of(3, [(2, 1), (1, 0)])
  expect merge_thin([50, 3, 6], chain, 10) == [0, 0, 0]
  expect merge_thin([50, 3, 7], chain, 10) == [0, 1, 1]
}

test "a circle of paths ends as one group" {
  expect merge_thin([1, 1, 50], paths_of(3, [(0, 1), (1, 0)]), 10) == [1, 1, 2]
}

test "in every small case, a merge was needed and allowed, and no needed one is left" {
  for code in 0..625 {
    steps = [code % 5, code / 5 % 5, code / 25 % 5, code / 125]  // 4 means no path.
    var paths = Paths.new(4)
    for from, into in steps {
      if into < 4 { paths.allow(from, into) }
    }

    for sizes in 0..81 {
      counts: List<Size> = [sizes % 3, sizes / 3 % 3, sizes / 9 % 3, sizes / 27]
      homes = merge_thin(counts, paths, 2)
      for category, home in homes {
        if home != category {
          expect counts[category] < 2 and homes[steps[category]] == home
        } else if steps[category] < 4 and homes[steps[category]] != home {
          var size = 0
          for member, count in counts {
            if homes[member] == home { size += count }
          }

          expect size >= 2
        }
      }
    }
  }
}
