import ./samples { grouping }

const limits = Limits { floor: 0.5, cap: 2 }

test "a total is matched if its weights round to it" {
  halves = grouping([500, 500], [0, 1])
  expect compare(halves, [1.0009, 0.9991], 1000, limits, 1).all(total => total.miss is none)
  expect compare(halves, [1.0011, 0.9989], 1000, limits, 1)[0] == Total {
    group: "c0",
    enrolled: 500,
    sample: Sample { respondents: 1, weighted: 501 },
    miss: :conflict,
  }
}

test "each miss has its reason" {
  lopsided = grouping([5, 60, 5, 30], [1, 2, 3, 3])
  totals = compare(lopsided, [2, 0.5, 0.75, 0.75], 100, limits, 1)
  expect totals.map(total => total.miss)
    == [some(Miss.empty), some(Miss.cap), some(Miss.floor), some(Miss.conflict)]
}

test "a group below the minimum is still reported as unmatched, without its figures" {
  totals = compare(grouping([90, 10], [0, 1, 1]), [2, 0.5, 0.5], 100, limits, 2)
  expect totals[0] == Total { group: "c0", enrolled: 90, sample: none, miss: :cap }
  expect totals[1].sample == Sample { respondents: 2, weighted: 33 }
}
