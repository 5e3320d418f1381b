// Finds the weights. Each round rescales the groups of one variable after another to their totals.
//
// A weight is its raw value held between the floor and the cap. The raw value is kept from round to
// round, so a weight that the totals push far past the cap stays at the cap while the others
// adjust.
//
// Where totals conflict, the last bit of a sum can decide which compromise is reached. So cells are
// always added up in the order of their groups, and never in that of the responses.
import ./groups { Grouping }

// A multiple of the average weight. It's a decimal, so that it compares exactly with the cap.
pub type Weight = Decimal(9)

// Totals that conflict never settle, so raking has to stop somewhere. Most surveys need a few dozen
// rounds, but variables that nearly duplicate each other can need thousands.
pub const default_max_rounds = 10_000

pub data Limits { floor: Weight, cap: Weight, max_rounds: Int = default_max_rounds }
  where 0 < floor <= 1 <= cap

// Raking stops early after a round that moves no weight by more than this fraction of itself.
// That's far below a weight's last place, so one that the totals hold at a limit comes out exactly
// there.
const tolerance = 1e-12

// Totals that conflict push a raw value further every round. It's held within this factor of the
// limits, so that it can't overflow.
const raw_range = 1e9

// Respondents who have the same weight, since they're in the same group of every variable.
data Cell { size: F64, raw: F64 }

// The cells in one group, and what their weights should add up to.
data Target { cells: List<Size>, total: F64 }

data Bounds { low: F64, high: F64 }

// `has_settled` is whether the last round left every weight where it found it.
pub data Raked { weights: List<Weight>, has_settled: Bool }

// Finds each respondent's weight. The weights average 1, whether or not the totals are matched.
pub fn rake(groupings: [Grouping], respondents: Size, limits: Limits) -> Raked {
  require every grouping in groupings { grouping.group_of.size == respondents }

  claim result.weights.size == respondents
  claim every weight in result.weights { limits.floor <= weight <= limits.cap }

  bounds = Bounds { low: to_float(limits.floor), high: to_float(limits.cap) }
  cell_of = assign_cells(groupings, respondents)
  var cells = List<Cell>()
  for cell in cell_of {
    cells.grow_to(cell + 1, Cell { size: 0.0, raw: 1.0 })
    cells[cell].size += 1.0
  }

  // The first variable is rescaled last, so it's the one that is matched if the totals conflict.
  targets = groupings.reversed().flat_map(grouping => targets_of(grouping, cell_of, bounds))
  var has_settled = false
  for _ in 1..limits.max_rounds {
    has_settled = run_round(edit cells, targets, bounds) <= tolerance
    if has_settled { break }
  }

  // Totals that conflict pull the weights back and forth, so a round may end where it began. That's
  // no reason to stop earlier, since a raw value may still be on its way back from beyond a limit.
  if not has_settled {
    before = cells.map(cell => bounds.hold(cell.raw))
    has_settled =
      run_round(edit cells, targets, bounds) <= tolerance or has_weights(cells, before, bounds)
  }

  Raked {
    weights: cell_of.map(cell => to_weight(bounds.hold(cells[cell].raw), limits)),
    has_settled,
  }
}

pub fn to_float(weight: Weight) -> F64 { F64(weight.units) / 1e9 }

fn to_weight(value: F64, limits: Limits) -> Weight {
  claim limits.floor <= result <= limits.cap

  rounded = Weight.from_float(value, :half_even) else panic("a weight is at most the sample's size")

  // A float can't hold a limit exactly, so a weight at that limit could round to just beyond it.
  rounded.clamp(limits.floor, limits.cap)
}

fn Bounds.hold(self, raw: F64) -> F64 { raw.clamp(@low, @high) }

// Numbers the cells in the order of their groups, and returns each respondent's.
fn assign_cells(groupings: [Grouping], respondents: Size) -> List<Size> {
  claim result.size == respondents

  keys = List.filled_by(respondents, at => groupings.map(grouping => grouping.group_of[at]))
  in_order = Set.of(keys).keys().sorted()
  keys.map(key => Size(in_order.partition_point(other => other < key)))
}

// A group may have too few respondents to reach its total under the cap, or none. Then it aims as
// high as it can, and the variable's other groups share the rest in proportion to their enrollment.
fn targets_of(grouping: Grouping, cell_of: [Size], bounds: Bounds) -> List<Target> {
  var members = List.filled(grouping.groups.size, Set<Size>())
  for respondent, group in grouping.group_of { members[group].add(cell_of[respondent]) }

  var aims = List<Cell>(), cell_lists = List<List<Size>>()
  for at, group in grouping.groups {
    if group.respondents == 0 { continue }
    size = F64(group.respondents)
    aims.push(Cell { size, raw: F64(group.enrolled) / size })
    cell_lists.push(members[at].keys().sorted())
  }

  factor = factor_to_reach(aims, F64(cell_of.size), bounds)
  List.filled_by(aims.size, at => Target {
    cells: cell_lists[at],
    total: aims[at].size * bounds.hold(aims[at].raw * factor),
  })
}

// Rescales to each target in turn, and returns the largest move of any one step.
fn run_round(edit cells: [Cell], targets: [Target], bounds: Bounds) -> F64 {
  var largest_move = 0.0
  for target in targets {
    largest_move = max(largest_move, rescale(edit cells, target, bounds))
  }

  largest_move
}

fn has_weights(cells: [Cell], weights: [F64], bounds: Bounds) -> Bool {
  for at, cell in cells {
    if relative_move(weights[at], bounds.hold(cell.raw)) > tolerance { return false }
  }

  true
}

fn relative_move(before: F64, after: F64) -> F64 { (after / before - 1.0).abs() }

// Returns the most that a weight moved, as a fraction of itself.
fn rescale(edit cells: [Cell], target: Target, bounds: Bounds) -> F64 {
  factor = factor_to_reach(target.cells.map(at => cells[at]), target.total, bounds)
  var largest_move = 0.0
  for at in target.cells {
    before = bounds.hold(cells[at].raw)
    cells[at].raw = (cells[at].raw * factor).clamp(bounds.low / raw_range, bounds.high * raw_range)
    largest_move = max(largest_move, relative_move(before, bounds.hold(cells[at].raw)))
  }

  largest_move
}

// Returns the factor for the raw values that makes the bounded weights add up to `total`.
//
// Each pass solves for the factor as if no more weights would reach a bound. If some would, the
// side that overshoots more shows which way the true factor lies, so the cells on that side are
// pinned at their bound for good. Every pass but the last pins at least one cell.
fn factor_to_reach(cells: [Cell], total: F64, bounds: Bounds) -> F64 {
  var free = copy cells, left = total, factor = 1.0
  var at_least = 0.0, at_most = F64.infinity()
  while not free.is_empty() {
    var unscaled = 0.0, above = 0.0, below = 0.0
    for cell in free { unscaled += cell.size * cell.raw }

    // Rounding in `left` mustn't move the factor to where a pinned cell would leave its bound.
    factor = (left / unscaled).clamp(at_least, at_most)
    for cell in free {
      above += cell.size * max(cell.raw * factor - bounds.high, 0.0)
      below += cell.size * max(bounds.low - cell.raw * factor, 0.0)
    }

    if above > below {
      at_least = factor
      left -= bounds.high * pin(edit free, raw => raw * factor > bounds.high)
    } else if below > above {
      at_most = factor
      left -= bounds.low * pin(edit free, raw => raw * factor < bounds.low)
    } else {
      break
    }
  }

  factor
}

// Removes the cells whose raw values pass the test, and returns how many respondents they have.
fn pin(edit free: List<Cell>, is_pinned: fn(F64) -> Bool) -> F64 {
  var respondents = 0.0
  for cell in free {
    if is_pinned(cell.raw) { respondents += cell.size }
  }

  free.retain(cell => not is_pinned(cell.raw))
  respondents
}
