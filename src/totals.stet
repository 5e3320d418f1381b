// Compares the final weights with the enrollment totals. This takes nothing on trust from raking.
import ./enrollment { Headcount }
import ./groups { Group, Grouping }
import ./raking { Limits, Weight }

pub table Miss | reason: Str {
  empty        | "nobody responded"
  cap          | "too few respondents to reach it under the cap"
  floor        | "too many respondents to reach it above the floor"
  conflict     | "not met together with the other totals"
}

// `weighted` is the number of students that the respondents stand for.
pub data Sample { respondents: Size, weighted: Int }

// How one group's total came out. `sample` is withheld if the group is below the minimum.
pub data Total { group: Text, enrolled: Int, sample: Sample?, miss: Miss? }

// The units in a weight of 1.
const one = 1_000_000_000

// The weights of a group's respondents among the first `count`, in units.
spec fn units_in(group_of: [Size], weights: [Weight], group: Int, count: Int) -> Int {
  if not 0 < count <= min(group_of.size, weights.size) { return 0 }
  last = if group_of[count - 1] == group { weights[count - 1].units } else { 0 }
  units_in(group_of, weights, group, count - 1) + last
}

// Whether weights that add up to `units` stand for `enrolled`, to within half a student.
spec fn is_match(units: Int, enrolled: Int, respondents: Int, students: Int) -> Bool {
  error = units * students - enrolled * respondents * one
  -respondents * one <= 2 * error < respondents * one
}

// Whether every group has its total, which is marked as missed exactly when the weights miss it.
pub spec fn marks_every_miss(
  totals: [Total],
  grouping: Grouping,
  weights: [Weight],
  students: Int,
) -> Bool {
  totals.size == grouping.groups.size and every at, total in totals {
    group = grouping.groups[at]
    units = units_in(grouping.group_of, weights, at, weights.size)
    total.group == group.name
      and total.enrolled == group.enrolled
      and (total.miss is none) == is_match(units, group.enrolled, weights.size, students)
  }
}

// Whether just the groups with enough respondents have a sample, and its numbers are the true ones.
pub spec fn withholds_small_samples(
  totals: [Total],
  grouping: Grouping,
  weights: [Weight],
  students: Int,
  minimum: Int,
) -> Bool {
  every at, total in totals {
    respondents = grouping.group_of.count(group => group == at)
    units = units_in(grouping.group_of, weights, at, weights.size)
    if total.sample is some(sample) {
      respondents >= minimum
        and sample.respondents == respondents
        and is_match(units, sample.weighted, weights.size, students)
    } else {
      respondents < minimum
    }
  }
}

pub fn compare(
  grouping: Grouping,
  weights: [Weight],
  students: Headcount,
  limits: Limits,
  min_respondents: Int,
) -> List<Total> {
  require weights.size == grouping.group_of.size, weights.size > 0

  claim marks_every_miss(result, grouping, weights, students)
  claim withholds_small_samples(result, grouping, weights, students, min_respondents)

  var sums = List.filled(grouping.groups.size, 0)
  for respondent, group in grouping.group_of {
    invariant every at, sum in sums { sum == units_in(grouping.group_of, weights, at, respondent) }

    sums[group] += weights[respondent].units
  }

  var totals = List<Total>()
  for at, group in grouping.groups {
    weighted = to_students(sums[at], weights.size, students)
    totals.push(Total {
      group: group.name,
      enrolled: group.enrolled,
      sample: if group.respondents < min_respondents {
        none
      } else {
        Sample { respondents: group.respondents, weighted }
      },
      miss: if weighted == group.enrolled {
        none
      } else {
        explain(group, weights.size, students, limits)
      },
    })
  }

  totals
}

fn to_students(units: Int, respondents: Size, students: Headcount) -> Int {
  require respondents > 0
  claim every enrolled: Int {
    (result == enrolled) == is_match(units, enrolled, respondents, students)
  }

  halves = units.mul_div(2 * students, respondents * one, :floor)
    else panic("a group stands for no more than all the students")
  (halves + 1).floor_div(2)
}

fn explain(group: Group, respondents: Size, students: Headcount, limits: Limits) -> Miss {
  if group.respondents == 0 { return :empty }
  needed = F64(group.enrolled) / F64(students) * F64(respondents) / F64(group.respondents)
  if needed > raking.to_float(limits.cap) { return :cap }
  if needed < raking.to_float(limits.floor) { :floor } else { :conflict }
}
