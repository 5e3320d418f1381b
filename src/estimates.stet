// The statistics. Nothing here knows what may be published.
import ./raking { Weight }

// Kish's effective sample size: how many equally weighted respondents would be as precise as these.
pub fn effective_size(weights: [Weight]) -> F64 {
  require weights.size > 0

  var total = 0.0, squares = 0.0
  for weight in weights {
    value = raking.to_float(weight)
    total += value
    squares += value * value
  }

  total * total / squares
}
