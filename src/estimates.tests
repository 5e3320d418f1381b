import random
import ./raking { Limits }
import ./samples { grouping }

fn is_near(actual: F64, expected: F64) -> Bool { (actual - expected).abs() < 1e-4 }

test "equal weights lose nothing, and uneven ones do" {
  expect effective_size([0.5, 0.5, 0.5, 0.5]) == 4.0
  expect effective_size([1, 3]) == 1.6
}

test "a share is weighted, and a choice that nobody made has none" {
  expect shares([0, 1, 1], [3, 0.5, 0.5], 3).map(share => share.percent) == [75, 25, 0]
}

// From Newcombe, "Two-sided confidence intervals for the single proportion" (1998).
test "margins agree with published Wilson intervals" {
  expect is_near(share_margin(81.0 / 263.0, 263.0), 0.3662 - 81.0 / 263.0)
  expect is_near(share_margin(15.0 / 148.0, 148.0), 0.1605 - 15.0 / 148.0)
  expect is_near(share_margin(0.0, 20.0), 0.1611) and is_near(share_margin(1.0, 20.0), 0.1611)
}

type SomeWeight = Weight where 0.01 <= it <= 10

test "uneven weights give a wider margin than the same share would have unweighted" (
  first: SomeWeight,
  second: SomeWeight,
) {
  even = shares([0, 0, 1, 1], [1, 1, 1, 1], 2)[0]
  uneven = shares([0, 0, 1, 1], [first, second, first, second], 2)[0]
  expect uneven.percent == even.percent and uneven.margin >= even.margin - 1e-12
  if (first - second).abs() >= 0.01 { expect uneven.margin > even.margin }
}

// Half the campus is in each year, but first-years are 85% of the respondents. 60% of them say yes,
// and 40% of seniors do. Margins from the plain sample size would cover only about 84% of the time.
test "the margin covers the true share in about 95% of surveys" {
  var rng = random.new(1), covered = 0
  for _ in 0..1000 {
    var years = List<Size>(), choices = List<Size>()
    for _ in 0..200 {
      is_senior = rng.below(100) < 15
      years.push(if is_senior { 1 } else { 0 })
      choices.push(if rng.below(100) < (if is_senior { 40 } else { 60 }) { 0 } else { 1 })
    }

    weights =
      raking.rake([grouping([5000, 5000], years)], 200, Limits { floor: 0.01, cap: 20 }).weights
    yes = shares(choices, weights, 2)[0]
    if (F64(yes.percent.units) / 1000.0 - 0.5).abs() <= yes.margin { covered += 1 }
  }

  expect 935 <= covered <= 980
}
