// Puts the steps together: merge, rake, check the totals and answer the questions.
part proofs/survey

import ./clashes { Breakdown }
import ./enrollment { Enrollment, Headcount, Variable }
import ./groups { Grouping, Subtotal }
import ./merging { Paths }
import ./pieces
import ./plan { Plan, Question }
import ./raking { Raked, Weight }
import ./responses { Respondent }
import ./results { Results }
import ./totals { Total }

// `totals` has an entry for each of the enrollment's variables, and `groupings` for those, the
// traits and the derived breakdowns. `weights` has one for each respondent, and `results` for each
// question.
pub data Survey {
  students: Headcount,
  groupings: List<Grouping>,
  weights: List<Weight>,
  has_settled: Bool,  // Whether the weights settled before raking ran out of rounds.
  totals: List<List<Total>>,
  results: List<Results>,
}

pub type WrongSize = too_few_respondents | too_many_respondents

// Each respondent's category in one variable.
spec fn categories_in(respondents: [Respondent], variable: Int) -> [Size] {
  respondents.map(respondent => respondent.categories.get(variable) else 0)
}

// Each respondent's answer to one question, or none if they skipped it.
spec fn answers_to(respondents: [Respondent], question: Int) -> [Size?] {
  respondents.map(respondent => respondent.answers.get(question) else none)
}

// The breakdowns that the first `count` questions make of one column, in the plan's order.
spec fn breakdowns_of(
  column: Str,
  questions: [Question],
  published: [Results],
  count: Int,
) -> [Breakdown] {
  if not 0 < count <= min(questions.size, published.size) { return [] }
  earlier = breakdowns_of(column, questions, published, count - 1)
  question = questions[count - 1]
  if question.column != column { return earlier }
  earlier + results.first_breakdowns(question, published[count - 1].breakdowns, question.by.size)
}

spec fn is_merged_from(
  grouping: Grouping,
  variable: Variable,
  categories: [Size],
  paths: Paths,
  thin_below: Int,
) -> Bool {
  grouping.parts is none
    and grouping.subtotal is none
    and grouping.category_of == categories
    and groups.divides(grouping, variable)
    and groups.places_each_once(grouping, categories)
    and groups.keeps_to_paths(grouping, paths)
    and groups.merges_when_thin(grouping, categories, paths, thin_below)
}

pub fn weigh(enrollment: Enrollment, plan: Plan, respondents: [Respondent]) -> Survey {
  require plan.paths.size == enrollment.variables.size + plan.traits.size

  // Below the minimum, even the effective sample size would be based on too few. Above the
  // enrollment, one of the files must be wrong.
  claim succeeds == (plan.min_respondents <= respondents.size <= enrollment.students)
  claim if succeeds {
    result.weights.size == respondents.size
      and every weight in result.weights { plan.limits.floor <= weight <= plan.limits.cap }
  }

  // Each variable and trait is merged by its own paths, and has every category and respondent once.
  claim if succeeds {
    variables = enrollment.variables + plan.traits
    result.groupings.size == variables.size + plan.derived.size
      and every at, variable in variables {
        categories = categories_in(respondents, at)
        is_merged_from(result.groupings[at], variable, categories, plan.paths[at], plan.thin_below)
      }
  }

  // Raking is given the enrollment's variables, and no trait or derived breakdown.
  claim before raking.rake(raked, _, _) {
    raked.size == enrollment.variables.size
      and every at, grouping in raked { groups.divides(grouping, enrollment.variables[at]) }
  }

  // A crossing's cells are the pairs of its parts' merged groups. A subtotal goes by each
  // respondent's own category.
  claim if succeeds {
    every at, breakdown in plan.derived {
      grouping = result.groupings[plan.paths.size + at]
      match breakdown {
        :crossed(parts) => grouping.parts == parts
          and grouping.subtotal is none
          and max(parts.first, parts.second) < plan.paths.size
          and groups.fits_its_parts(grouping, result.groupings)
        :subtotal(subtotal) => subtotal.variable < plan.paths.size
          and groups.sets_apart(grouping, subtotal, categories_in(respondents, subtotal.variable))
      }
    }
  }

  // Every total is either matched by the final weights or marked as unmatched.
  claim if succeeds {
    result.students == enrollment.students
      and result.totals.size == enrollment.variables.size
      and every at, compared in result.totals {
        grouping = result.groupings[at]
        totals.marks_every_miss(compared, grouping, result.weights, result.students)
          and totals.withholds_small_samples(
            compared, grouping, result.weights, result.students, plan.min_respondents,
          )
      }
  }

  // Each result comes from its own question's answers and the final weights, and is withheld if
  // too few answered, or if subtraction, a clash or a leak would reveal a result from too few.
  claim if succeeds {
    result.results.size == plan.questions.size and every at, published in result.results {
      results.meets_minimum(
        published,
        plan.questions[at],
        answers_to(respondents, at),
        result.weights,
        result.groupings,
        breakdowns_of(plan.questions[at].column, plan.questions, result.results, at),
        plan.min_respondents,
      )
    }
  }

  if respondents.size > enrollment.students { fail WrongSize.too_many_respondents }
  if respondents.size < plan.min_respondents { fail WrongSize.too_few_respondents }

  variables = enrollment.variables + plan.traits
  var groupings = List<Grouping>()
  for at, variable in variables {
    invariant groupings.size == at and every done, grouping in groupings {
      own = categories_in(respondents, done)
      is_merged_from(grouping, variables[done], own, plan.paths[done], plan.thin_below)
    }

    categories = respondents.map(respondent => respondent.categories[at])
    groupings.push(Grouping.new(variable, categories, plan.paths[at], plan.thin_below))
  }

  derived = plan.derived.map(breakdown => match breakdown {
    :crossed(parts) => Grouping.crossed(parts, groupings)
    :subtotal(subtotal) => {
      categories = respondents.map(respondent => respondent.categories[subtotal.variable])
      Grouping.of_subtotal(subtotal, variables[subtotal.variable], categories)
    }
  })

  spec plain = groupings
  groupings.append(derived)
  prove every at, grouping in plain { groupings[at] == grouping }

  with_totals = groupings[..enrollment.variables.size]
  Raked { weights, has_settled } = raking.rake(with_totals, respondents.size, plan.limits)
  students = enrollment.students
  compared = with_totals.map(grouping => {
    totals.compare(grouping, weights, students, plan.limits, plan.min_respondents)
  })

  // A column that the plan lists twice is one question, whose breakdowns mustn't clash.
  var published = List<Results>(), settled = Map<Text, List<Breakdown>>()
  for at, question in plan.questions {
    invariant published.size == at
    invariant every column: Text {
      (settled.get(column) else []) == breakdowns_of(column, plan.questions, published, at)
    }

    invariant every done, shown in published {
      results.meets_minimum(
        shown,
        plan.questions[done],
        answers_to(respondents, done),
        weights,
        groupings,
        breakdowns_of(plan.questions[done].column, plan.questions, published, done),
        plan.min_respondents,
      )
    }

    answers = respondents.map(respondent => respondent.answers[at])
    edit earlier = settled.get_or_insert(question.column, [])
    shown = results.publish(question, answers, weights, groupings, earlier, plan.min_respondents)
    earlier.append(results.as_printed(question, shown.breakdowns))
    prove every column: Text {
      every count in 0..=at {
        breakdowns_of(column, plan.questions, published + [shown], count)
          == breakdowns_of(column, plan.questions, published, count)
      }
    } by {
      later_results_change_nothing(column, plan.questions, published, shown, count)
    }

    published.push(shown)
  }

  Survey { students, groupings, weights, has_settled, totals: compared, results: published }
}

// Whether a respondent has one of the categories in a variable's group.
spec fn has_category(
  respondent: Respondent,
  groupings: [Grouping],
  variable: Int,
  group: Int,
) -> Bool {
  grouping = groupings.get(variable) else return false
  grouping.groups.get(group) is some(found)
    and found.members.has(respondent.categories.get(variable) else 0)
}

spec fn is_in(respondent: Respondent, subtotal: Subtotal) -> Bool {
  subtotal.categories.has(respondent.categories.get(subtotal.variable) else 0)
}

// Whether a group's label describes a respondent. A cell's names a group of each part, and a
// subtotal's second group is everyone else.
spec fn fits_label(
  respondent: Respondent,
  groupings: [Grouping],
  variable: Int,
  group: Int,
) -> Bool {
  grouping = groupings.get(variable) else return false
  if grouping.subtotal is some(subtotal) { return is_in(respondent, subtotal) == (group == 0) }
  parts = grouping.parts else return has_category(respondent, groupings, variable, group)
  columns = groupings.get(parts.second)?.groups.size else 0
  columns > 0
    and has_category(respondent, groupings, parts.first, group / columns)
    and has_category(respondent, groupings, parts.second, group % columns)
}

// The harm to avoid, without the terms above: a result in a breakdown singles out a student,
// because too few people in the categories that it's labeled with answered that question.
pub proof fn nobody_is_singled_out(
  enrollment: Enrollment,
  plan: Plan,
  respondents: [Respondent],
  survey: Survey,
  question: Size,
  breakdown: Size,
  group: Size,
) {
  require weigh(enrollment, plan, respondents) returns weighed and identical(weighed, survey)
  require question < plan.questions.size, breakdown < plan.questions[question].by.size

  claim if survey.results[question].breakdowns[breakdown].get(group) is some(some(figures)) {
    variable = plan.questions[question].by[breakdown]
    answered = respondents.count(
      respondent => fits_label(respondent, survey.groupings, variable, group)
        and respondent.answers.get(question) is some(some(_))
    )
    figures.respondents == answered and answered >= plan.min_respondents
  } by {
    variable = plan.questions[question].by[breakdown]
    if plan.derived.get(variable - plan.paths.size) is some(:crossed(parts)) {
      cell_fits_label(respondents, survey.groupings, variable, parts, group)
    }

    counts_the_same_people(
      respondents, survey.groupings, variable, group, question, respondents.size,
    )
  }
}

// The same harm from a subtotal: too few who answered are in it, or subtracting it from the overall
// result leaves too few. `breakdown` is its position in the question's `by`.
pub proof fn no_subtotal_singles_anyone_out(
  enrollment: Enrollment,
  plan: Plan,
  respondents: [Respondent],
  survey: Survey,
  question: Size,
  breakdown: Size,
) {
  require weigh(enrollment, plan, respondents) returns weighed and identical(weighed, survey)
  require question < plan.questions.size, breakdown < plan.questions[question].by.size

  spec position = plan.questions[question].by[breakdown]
  claim if plan.derived.get(position - plan.paths.size) is some(:subtotal(subtotal))
      and survey.results[question].breakdowns[breakdown].first() is some(some(figures)) {
    inside = respondents.count(
      respondent => is_in(respondent, subtotal)
        and respondent.answers.get(question) is some(some(_))
    )
    outside = respondents.count(
      respondent => not is_in(respondent, subtotal)
        and respondent.answers.get(question) is some(some(_))
    )
    figures.respondents == inside
      and inside >= plan.min_respondents
      and not 0 < outside < plan.min_respondents
  } by {
    counts_the_same_people(respondents, survey.groupings, position, 0, question, respondents.size)
    counts_the_same_people(respondents, survey.groupings, position, 1, question, respondents.size)
  }
}

// A breakdown's place in the plan: its question's position, and its own in that question's `by`.
pub data Place { question: Size, breakdown: Size }

// The subtotals that are printed of a place's column, above that place.
spec fn subtotals_above(place: Place, plan: Plan, survey: Survey) -> [Subtotal] {
  question = plan.questions.get(place.question) else return []
  published = survey.results.get(place.question) else return []
  others = breakdowns_of(question.column, plan.questions, survey.results, place.question)
  own = results.first_breakdowns(question, published.breakdowns, place.breakdown)
  clashes.printed_subtotals(others + own, survey.groupings)
}

// No printed subtotal is overlooked in cutting the pieces, even in an earlier table of the column.
pub proof fn every_printed_subtotal_cuts(plan: Plan, survey: Survey, first: Place, second: Place) {
  require (first.question, first.breakdown) < (second.question, second.breakdown)
  require second.question < plan.questions.size, survey.results.size == plan.questions.size
  require first.breakdown < plan.questions[first.question].by.size
  require first.breakdown < survey.results[first.question].breakdowns.size
  require plan.questions[first.question].column == plan.questions[second.question].column

  spec position = plan.questions[first.question].by[first.breakdown]
  claim if survey.groupings.get(position)?.subtotal is some(subtotal)
      and survey.results[first.question].breakdowns[first.breakdown].first() is some(some(_)) {
    subtotals_above(second, plan, survey).has(subtotal)
  } by {
    question = plan.questions[second.question]
    breakdowns = survey.results[second.question].breakdowns
    others = breakdowns_of(question.column, plan.questions, survey.results, second.question)
    own = results.first_breakdowns(question, breakdowns, second.breakdown)
    if first.question < second.question {
      has_every_breakdown(plan.questions, survey.results, first, second.question)
    } else {
      prove (others + own)[others.size + first.breakdown] == own[first.breakdown]
    }
  }
}

// Whether two people are in just the same subtotals of a variable.
spec fn share_piece(
  first: Respondent,
  second: Respondent,
  subtotals: [Subtotal],
  variable: Int,
) -> Bool {
  every subtotal in subtotals {
    if subtotal.variable == variable { is_in(first, subtotal) == is_in(second, subtotal) }
  }
}

// The pieces that are compared for clashes are those of the people's own categories.
pub proof fn pieces_follow_subtotals(
  enrollment: Enrollment,
  plan: Plan,
  respondents: [Respondent],
  survey: Survey,
  subtotals: [Subtotal],
  variable: Size,
  student: Size,
) {
  require weigh(enrollment, plan, respondents) returns weighed and identical(weighed, survey)
  require variable < plan.paths.size, student < respondents.size

  spec piece_of = clashes.pieces_of(subtotals, variable, survey.groupings[variable]).group_of
  claim piece_of.size == respondents.size
  claim every at, other in respondents {
    (piece_of[at] == piece_of[student])
      == share_piece(other, respondents[student], subtotals, variable)
  } by {
    categories = survey.groupings[variable].category_of
    pieces.numbers_tell_pieces_apart(subtotals, variable, categories[at], categories[student])
  }
}

// The same harm from several subtotals: with one printed, too few who answered are in just the same
// subtotals as some student.
pub proof fn no_piece_singles_anyone_out(
  enrollment: Enrollment,
  plan: Plan,
  respondents: [Respondent],
  survey: Survey,
  place: Place,
  student: Size,
) {
  require weigh(enrollment, plan, respondents) returns weighed and identical(weighed, survey)
  require place.question < plan.questions.size, student < respondents.size
  require place.breakdown < plan.questions[place.question].by.size

  spec position = plan.questions[place.question].by[place.breakdown]
  claim if plan.derived.get(position - plan.paths.size) is some(:subtotal(subtotal))
      and survey.results[place.question].breakdowns[place.breakdown].first() is some(some(_)) {
    printed = subtotals_above(place, plan, survey) + [subtotal]
    answered = respondents.count(
      other => share_piece(other, respondents[student], printed, subtotal.variable)
        and other.answers.get(place.question) is some(some(_))
    )
    not 0 < answered < plan.min_respondents
  } by {
    if survey.groupings[position].subtotal is some(subtotal) {
      printed = subtotals_above(place, plan, survey) + [subtotal]
      variable = subtotal.variable
      piece_of = clashes.pieces_of(printed, variable, survey.groupings[variable]).group_of
      pieces_follow_subtotals(enrollment, plan, respondents, survey, printed, variable, student)
      counts_the_same_piece(
        respondents, piece_of, printed, variable, student, place.question, respondents.size,
      )
    }
  }
}

// The breakdown at a place, as it's compared once these subtotals have been printed.
spec fn division_at(
  place: Place,
  subtotals: [Subtotal],
  plan: Plan,
  survey: Survey,
) -> clashes.Division? {
  variable = try (try plan.questions.get(place.question)).by.get(place.breakdown)
  breakdown = try (try survey.results.get(place.question)).breakdowns.get(place.breakdown)
  printed = Breakdown { variable, is_withheld: breakdown.map(shown => shown is none) }
  clashes.as_compared(printed, subtotals, survey.groupings)
}

// The other harm to avoid: a breakdown that prints anything gives away the answers of too few
// people, when it's compared with any earlier one of the same column. A subtotal stands for the
// pieces that have been cut from its variable so far.
pub proof fn no_two_breakdowns_clash(
  enrollment: Enrollment,
  plan: Plan,
  respondents: [Respondent],
  survey: Survey,
  first: Place,
  second: Place,
) {
  require weigh(enrollment, plan, respondents) returns weighed and identical(weighed, survey)
  require (first.question, first.breakdown) < (second.question, second.breakdown)
  require second.question < plan.questions.size
  require first.breakdown < plan.questions[first.question].by.size
  require second.breakdown < plan.questions[second.question].by.size
  require plan.questions[first.question].column == plan.questions[second.question].column

  claim if survey.results[second.question].breakdowns[second.breakdown].any(
    shown => shown is not none
  ) {
    above = subtotals_above(second, plan, survey)
    grouping = survey.groupings[plan.questions[second.question].by[second.breakdown]]
    so_far = if grouping.subtotal is some(subtotal) { above + [subtotal] } else { above }
    division_at(first, above, plan, survey) is some(earlier)
      and division_at(second, so_far, plan, survey) is some(later)
      and not clashes.clash(
        later.group_of,
        later.is_withheld,
        earlier.group_of,
        earlier.is_withheld,
        answers_to(respondents, second.question),
        plan.min_respondents,
      )
  } by {
    question = plan.questions[second.question]
    breakdowns = survey.results[second.question].breakdowns
    others = breakdowns_of(question.column, plan.questions, survey.results, second.question)
    own = results.first_breakdowns(question, breakdowns, second.breakdown)
    if first.question < second.question {
      has_every_breakdown(plan.questions, survey.results, first, second.question)
    } else {
      prove (others + own)[others.size + first.breakdown] == own[first.breakdown]
    }
  }
}

// A third harm: subtracting a crossed breakdown's printed cells from its parts gives away the
// answers of too few people. `crossed` is its position in the question's `by`, and `first` and
// `second` are where its parts last came before it.
pub proof fn no_crossed_breakdown_leaks(
  enrollment: Enrollment,
  plan: Plan,
  respondents: [Respondent],
  survey: Survey,
  question: Size,
  crossed: Size,
  first: Size,
  second: Size,
) {
  require weigh(enrollment, plan, respondents) returns weighed and identical(weighed, survey)
  require question < plan.questions.size, crossed < plan.questions[question].by.size

  spec listed = plan.questions[question].by
  spec breakdowns = survey.results[question].breakdowns
  spec cells = survey.groupings[listed[crossed]]
  claim if cells.parts is some(parts)
      and listed[..crossed].find_last_where(each => each == parts.first) == first
      and listed[..crossed].find_last_where(each => each == parts.second) == second
      and breakdowns[crossed].any(shown => shown is not none) {
    is_withheld = breakdowns[crossed].map(shown => shown is none)
    not clashes.clash(
      survey.groupings[parts.first].group_of,
      breakdowns[first].map(shown => shown is none),
      survey.groupings[parts.second].group_of,
      breakdowns[second].map(shown => shown is none),
      clashes.only_withheld(answers_to(respondents, question), cells, is_withheld),
      plan.min_respondents,
    )
  } by {
    asked = plan.questions[question]
    others = breakdowns_of(asked.column, plan.questions, survey.results, question)
    own = results.first_breakdowns(asked, breakdowns, crossed)
    marks = breakdowns[crossed].map(shown => shown is none)
    prove not clashes.leaks(
      cells,
      marks,
      others + own,
      answers_to(respondents, question),
      survey.groupings,
      plan.min_respondents,
    )
    last_is_own(others, own, listed[first], first)
    last_is_own(others, own, listed[second], second)
  }
}
