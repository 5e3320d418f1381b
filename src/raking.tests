import random
import ./samples { grouping }

const loose = Limits { floor: 0.01, cap: 100 }

fn capped(cap: Weight) -> Limits { Limits { floor: 0.01, cap } }

// What the weights of a group add up to, as a share of the sample.
fn share(weights: [Weight], grouping: Grouping, group: Size) -> F64 {
  var total = 0.0
  for at, weight in weights {
    if grouping.group_of[at] == group { total += to_float(weight) }
  }

  total / F64(weights.size)
}

test "with one variable, a weight is the enrolled share over the sample's share" {
  expect rake([grouping([30, 70], [0, 0, 0, 1])], 4, loose).weights == [0.4, 0.4, 0.4, 2.8]
}

test "what the cap or an empty group leaves is shared in proportion to enrollment" {
  expect rake([grouping([10, 30, 60], [0, 1, 1, 2])], 4, capped(2)).weights == [0.5, 0.75, 0.75, 2]
  expect rake([grouping([10, 30, 60], [0, 1])], 2, loose).weights == [0.5, 1.5]
}

test "the floor holds up a group that answered far too often" {
  expect rake([grouping([1, 9999], [0, 1])], 2, loose).weights == [0.01, 1.99]
}

test "a cap of 1 leaves the sample unweighted" {
  expect rake([grouping([10, 90], [0, 0, 1]), grouping([70, 30], [0, 1, 1])], 3, capped(1)).weights
    == [1, 1, 1]
}

test "the other weights make up for one at the cap" {
  // Uncapped, these would be 1.96, 0.84, 0.84 and 0.36.
  groupings = [grouping([70, 30], [0, 0, 1, 1]), grouping([70, 30], [0, 1, 0, 1])]
  for at, weight in rake(groupings, 4, capped(1.7)).weights {
    expect (to_float(weight) - [1.7, 1.1, 1.1, 0.1][at]).abs() < 1e-8
  }
}

test "where totals conflict, the first variable is matched" {
  expect rake([grouping([25, 75], [0, 1]), grouping([90, 10], [0, 1])], 2, loose).weights
    == [0.5, 1.5]
}

test "variables that nearly duplicate each other are matched, given enough rounds" {
  // One respondent in 2,001 tells the two variables apart, and needs a weight of 3.
  first = grouping([1001, 1000], List.filled(1001, Size(0)) + List.filled(1000, Size(1)))
  second = grouping([998, 1003], List.filled(1000, Size(0)) + List.filled(1001, Size(1)))
  expect (to_float(rake([first, second], 2001, loose).weights[1000]) - 3.0).abs() < 1e-3
  expect rake([first, second], 2001, Limits { ..loose, max_rounds: 10 }).weights[1000] < 2
}

// Three variables with three categories each, and totals that `hidden` weights would match.
fn survey_with(edit rng: random.Rng, hidden: [Int]) -> List<Grouping> {
  var groupings = List<Grouping>()
  for _ in 0..3 {
    var enrolled = List.filled(3, 0), categories = List<Size>()
    for weight in hidden {
      category = min(rng.below(4), 2)
      categories.push(category)
      enrolled[category] += weight
    }

    groupings.push(grouping(enrolled, categories))
  }

  groupings
}

test "when no limit is reached, it agrees with textbook raking" (seed: u32) {
  var rng = random.new(seed), hidden = List<Int>()
  for _ in 0..120 { hidden.push(10 + rng.below(20)) }
  groupings = survey_with(edit rng, hidden)

  var model = List.filled(120, 1.0)
  for _ in 0..60 {
    for variable in groupings {
      var sums = [0.0; 3]
      for at, group in variable.group_of { sums[group] += model[at] }
      for at, group in variable.group_of {
        model[at] *= F64(variable.groups[group].enrolled) / F64(hidden.sum()) * 120.0 / sums[group]
      }
    }
  }

  // Rounding to nine places accounts for 5e-10 of this.
  for at, weight in rake(groupings, 120, loose).weights {
    expect (to_float(weight) - model[at]).abs() < 5.1e-10
  }
}

// The report counts the weights that equal a limit, so being close isn't enough.
test "a group that a limit keeps from its total has every weight exactly at that limit" (
  seed: u32,
) {
  limits = Limits { floor: 0.5, cap: 2 }
  (part_time_enrolled, limit) = each((5000, limits.cap), (1, limits.floor))

  // Every year has part-timers, but they're at most a fifth of its respondents.
  var rng = random.new(seed), enrolled = List<Int>(), years = List<Size>(), loads = List<Size>()
  for year in 0..rng.between(2, 6) {
    full_time = rng.between(40, 200)
    part_time = rng.between(1, full_time / 4)
    enrolled.push((full_time + part_time) * rng.between(90, 110))
    years.grow_by(full_time + part_time, year)
    loads.grow_by(full_time, 0)
    loads.grow_by(part_time, 1)
  }

  by_year = grouping(enrolled, years)
  by_load = grouping([10_000 - part_time_enrolled, part_time_enrolled], loads)
  for at, weight in rake(each([by_year, by_load], [by_load, by_year]), loads.size, limits).weights {
    expect (weight == limit) == (loads[at] == 1)
  }
}

test "totals that can be matched under a tight cap are matched" (seed: u32) {
  var rng = random.new(seed), hidden = List<Int>()
  for _ in 0..5 + rng.below(40) {
    hidden.push(if rng.below(4) == 0 { 30 } else { 1 + rng.below(5) })
  }

  groupings = survey_with(edit rng, hidden)
  largest = hidden.max() else panic("there are respondents")
  cap = Weight.from_ratio(largest * hidden.size, hidden.sum(), :ceiling) else panic("it's small")
  weights = rake(groupings, hidden.size, capped(cap)).weights
  for variable in groupings {
    for at, group in variable.groups {
      expect (share(weights, variable, at) - F64(group.enrolled) / F64(hidden.sum())).abs() < 1e-6
    }
  }
}

test "whatever the totals, the weights average 1" (seed: u32) {
  var rng = random.new(seed), groupings = List<Grouping>()
  size = 1 + rng.below(12)
  for _ in 0..3 {
    var enrolled = List<Int>(), categories = List<Size>()
    for _ in 0..3 { enrolled.push(10.pow(rng.below(8))) }
    for _ in 0..size { categories.push(rng.below(3)) }
    groupings.push(grouping(enrolled, categories))
  }

  floors: List<Weight> = [0.000000001, 0.01, 0.5, 1]
  caps: List<Weight> = [1, 1.5, 4, 9_000_000_000]
  limits = Limits { floor: floors[rng.below(4)], cap: caps[rng.below(4)] }
  total = rake(groupings, size, limits).weights.sum(weight => weight.units)
  expect (total - size * 1_000_000_000).abs() <= size
}

// Totals that conflict, under a high floor, can turn the last bit of a sum into another compromise.
test "whatever the totals, the order of the respondents changes nobody's weight" (seed: u32) {
  var rng = random.new(seed), rows = List<List<Size>>(), totals = List<List<Int>>()
  for _ in 0..6 { totals.push(List.filled_by(4, _ => 1 + rng.below(10))) }
  for _ in 0..rng.between(25, 50) {
    row = totals.map(_ => Size(rng.below(4)))
    rows.grow_by(1 + rng.below(4).pow(2), row)
  }

  floors: List<Weight> = [0.01, 0.2, 0.3, 0.4]
  limits = Limits { floor: floors[rng.below(4)], cap: 4, max_rounds: 3000 }
  var order = List.filled_by(rows.size, at => at)
  rng.shuffle(edit order)
  listed = rake_rows(rows, totals, limits)
  shuffled = rake_rows(order.map(at => rows[at]), totals, limits)
  expect shuffled == Raked { ..listed, weights: order.map(at => listed.weights[at]) }
}

// A row has a respondent's category in each variable.
fn rake_rows(rows: [List<Size>], totals: [List<Int>], limits: Limits) -> Raked {
  groupings = List.filled_by(totals.size, at => grouping(totals[at], rows.map(row => row[at])))
  rake(groupings, rows.size, limits)
}
