part of survey

// Whether the respondents in a group are just those whom its label describes.
spec fn has_just_labeled(
  respondents: [Respondent],
  groupings: [Grouping],
  breakdown: Breakdown,
  group: Int,
) -> Bool {
  group_of = breakdowns.placement(breakdown, groupings)
  group_of.size == respondents.size and every at, respondent in respondents {
    (group_of[at] == group) == fits_label(respondent, groupings, breakdown, group)
  }
}

proof fn cell_fits_label(
  respondents: [Respondent],
  groupings: [Grouping],
  parts: Parts,
  cell: Size,
) {
  require breakdowns.is_of(:crossed(parts), groupings)
  require cell < breakdowns.size_of(:crossed(parts), groupings) <= Size.max_items()
  require groups.places_each_once(groupings[parts.first], categories_in(respondents, parts.first))
  require groups.places_each_once(groupings[parts.second], categories_in(respondents, parts.second))
  claim has_just_labeled(respondents, groupings, :crossed(parts), cell)
}

proof fn last_is_own(others: [Printed], own: [Printed], breakdown: Breakdown, last: Size) {
  require last < own.size, own[last].breakdown == breakdown
  require every at in last + 1..own.size { own[at].breakdown != breakdown }
  claim (others + own).find_last_where(other => other.breakdown == breakdown) is some(found)
    and (others + own)[found] == own[last]
}

// Finding a group's respondents by their position or by their category gives the same people.
proof fn counts_the_same_people(
  respondents: [Respondent],
  groupings: [Grouping],
  breakdown: Breakdown,
  group: Size,
  question: Size,
  count: Int,
) {
  require 0 <= count <= respondents.size
  require has_just_labeled(respondents, groupings, breakdown, group)
  decreases count
  claim groups.answered_in(
    answers_to(respondents, question),
    breakdowns.placement(breakdown, groupings),
    group,
    count,
  )
    == respondents[..count].count(
      respondent => fits_label(respondent, groupings, breakdown, group)
        and respondent.answers.get(question) is some(some(_))
    )

  if count > 0 {
    counts_the_same_people(respondents, groupings, breakdown, group, question, count - 1)
  }
}

// So does finding those in a student's piece by its number or by their subtotals.
proof fn counts_the_same_piece(
  respondents: [Respondent],
  piece_of: [Size],
  subtotals: [Subtotal],
  variable: Size,
  student: Size,
  question: Size,
  count: Int,
) {
  require 0 <= count <= respondents.size, student < respondents.size
  require piece_of.size == respondents.size and every at, other in respondents {
    (piece_of[at] == piece_of[student])
      == share_piece(other, respondents[student], subtotals, variable)
  }

  decreases count
  claim groups.answered_in(answers_to(respondents, question), piece_of, piece_of[student], count)
    == respondents[..count].count(
      other => share_piece(other, respondents[student], subtotals, variable)
        and other.answers.get(question) is some(some(_))
    )

  if count > 0 {
    counts_the_same_piece(respondents, piece_of, subtotals, variable, student, question, count - 1)
  }
}

proof fn has_every_breakdown(
  questions: [Question],
  published: [Results],
  place: Place,
  count: Int,
) {
  require place.question < count <= min(questions.size, published.size)
  require place.breakdown < questions[place.question].breakdowns.size
  require place.breakdown < published[place.question].breakdowns.size
  decreases count
  claim any other in breakdowns_of(questions[place.question].column, questions, published, count) {
    other.breakdown == questions[place.question].breakdowns[place.breakdown]
      and other.is_withheld
        == published[place.question].breakdowns[place.breakdown].map(shown => shown is none)
  }

  question = questions[place.question]
  all = breakdowns_of(question.column, questions, published, count)
  earlier = breakdowns_of(question.column, questions, published, count - 1)
  if place.question < count - 1 {
    has_every_breakdown(questions, published, place, count - 1)
  } else {
    prove all[earlier.size + place.breakdown].breakdown == question.breakdowns[place.breakdown]
  }
}

// A breakdown is among those above any later place of its column.
proof fn earlier_place_is_above(plan: Plan, survey: Survey, first: Place, second: Place) {
  require (first.question, first.breakdown) < (second.question, second.breakdown)
  require second.question < plan.questions.size, survey.results.size == plan.questions.size
  require first.breakdown < plan.questions[first.question].breakdowns.size
  require first.breakdown < survey.results[first.question].breakdowns.size
  require plan.questions[first.question].column == plan.questions[second.question].column

  claim any other in printed_above(second, plan, survey) {
    other.breakdown == plan.questions[first.question].breakdowns[first.breakdown]
      and other.is_withheld
        == survey.results[first.question].breakdowns[first.breakdown].map(shown => shown is none)
  }

  question = plan.questions[second.question]
  breakdowns = survey.results[second.question].breakdowns
  others = breakdowns_of(question.column, plan.questions, survey.results, second.question)
  own = results.first_breakdowns(question, breakdowns, second.breakdown)
  if first.question < second.question {
    has_every_breakdown(plan.questions, survey.results, first, second.question)
  } else {
    prove (others + own)[others.size + first.breakdown] == own[first.breakdown]
  }
}

spec fn context_at(
  place: Place,
  plan: Plan,
  respondents: [Respondent],
  survey: Survey,
) -> Context? {
  answers = answers_to(respondents, place.question)
  earlier = printed_above(place, plan, survey)
  Context.from_lists(answers, survey.groupings, earlier, plan.min_respondents)
}

// What `weigh` claims of the breakdown at one place.
proof fn place_follows_rules(
  enrollment: Enrollment,
  plan: Plan,
  respondents: [Respondent],
  survey: Survey,
  place: Place,
) {
  require weigh(enrollment, plan, respondents) returns weighed and identical(weighed, survey)
  require place.question < plan.questions.size
  require place.breakdown < plan.questions[place.question].breakdowns.size

  spec breakdown = plan.questions[place.question].breakdowns[place.breakdown]
  spec lines = survey.results[place.question].breakdowns[place.breakdown]
  claim context_at(place, plan, respondents, survey) is some(context)
    and results.breakdown_meets_minimum(lines, survey.weights, breakdown, context)
}
