// The statistics. Nothing here knows what may be published.
import ./raking { Weight }

// The normal distribution's cutoff for 95% confidence.
const z = 1.959963984540054

// The square of the units in a weight of 1.
const one_squared = 1_000_000_000_000_000_000

pub type Percent = Decimal(1)

const hundred_percent: Percent = 100

// A share as it's printed, and its margin of error at 95% confidence, as a fraction.
pub data Estimate { percent: Percent, margin: F64 }

// Whether a percentage is the nearest to `part` of `whole`, and the higher one on a tie.
spec fn is_nearest(percent: Percent, part: Int, whole: Int) -> Bool {
  (2 * percent.units - 1) * whole <= 2000 * part < (2 * percent.units + 1) * whole
}

// The weights of those among the first `count` respondents who made a choice, in units.
spec fn units_for(choice: Int, choices: [Size], weights: [Weight], count: Int) -> Int {
  if not 0 < count <= min(choices.size, weights.size) { return 0 }
  last = if choices[count - 1] == choice { weights[count - 1].units } else { 0 }
  units_for(choice, choices, weights, count - 1) + last
}

// Kish's effective sample size: how many equally weighted respondents would be as precise as these.
pub fn effective_size(weights: [Weight]) -> F64 {
  require weights.size > 0

  // The sums are exact, so they don't depend on the order of the weights.
  units = weights.sum(weight => weight.units)
  square_units = weights.sum(weight => i128(weight.units) * weight.units)
  total = raking.to_float(Weight.units(units))
  squares = F64(square_units / one_squared) + F64(square_units % one_squared) / F64(one_squared)
  total * total / squares
}

// Even the last bit matters, since it can decide how a figure is rounded.
pub proof fn effective_size_ignores_order(listed: [Weight], shuffled: [Weight]) {
  require listed.size > 0, shuffled.size > 0, is_permutation(listed, shuffled)

  claim identical(effective_size(listed), effective_size(shuffled))
}

// Returns the weighted share of each choice. `choices` has the one that each respondent made.
pub fn shares(choices: [Size], weights: [Weight], choice_count: Size) -> List<Estimate> {
  require choices.size == weights.size, weights.size > 0

  claim result.size == choice_count and every choice, estimate in result {
    part = units_for(choice, choices, weights, weights.size)
    is_nearest(estimate.percent, part, weights.sum(weight => weight.units))
  }

  var sums = List.filled(choice_count, 0)
  for at, choice in choices {
    invariant every other, sum in sums { sum == units_for(other, choices, weights, at) }

    sums[choice] += weights[at].units
  }

  total = weights.sum(weight => weight.units)
  effective = effective_size(weights)
  sums.map(sum => Estimate {
    percent: to_percent(sum, total),
    margin: share_margin(F64(sum) / F64(total), effective),
  })
}

fn to_percent(part: Int, whole: Int) -> Percent {
  require part >= 0, whole > 0

  claim is_nearest(result, part, whole)

  hundred_percent.mul_div(part, whole, :half_up) else panic("a part is at most the whole")
}

// The longer side of Wilson's interval. In a large sample that's close to the familiar
// z * sqrt(p * (1 - p) / n), but it doesn't shrink to nothing when a few respondents all agree.
fn share_margin(share: F64, effective: F64) -> F64 {
  prior = z * z / effective
  center = (share + prior / 2.0) / (1.0 + prior)
  half_width = (prior * share * (1.0 - share) + prior * prior / 4.0).sqrt() / (1.0 + prior)
  (center - share).abs() + half_width
}
