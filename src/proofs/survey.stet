part of survey

// Finding a group's respondents by their position or by their category gives the same people.
proof fn counts_the_same_people(
  respondents: [Respondent],
  grouping: Grouping,
  variable: Size,
  group: Size,
  question: Size,
  count: Int,
) {
  require 0 <= count <= respondents.size, group < grouping.groups.size
  require groups.places_each_once(grouping, categories_in(respondents, variable))
  decreases count
  claim results.answered_in(answers_to(respondents, question), grouping.group_of, group, count)
    == respondents[..count].count(
      respondent => grouping.groups[group].members.has(respondent.categories.get(variable) else 0)
        and respondent.answers.get(question) is some(some(_))
    )

  if count > 0 {
    counts_the_same_people(respondents, grouping, variable, group, question, count - 1)
  }
}

proof fn later_results_change_nothing(
  column: Str,
  questions: [Question],
  published: [Results],
  next: Results,
  count: Int,
) {
  require count <= published.size
  claim breakdowns_of(column, questions, published + [next], count)
    == breakdowns_of(column, questions, published, count)
}

proof fn has_every_breakdown(
  questions: [Question],
  published: [Results],
  place: Place,
  count: Int,
) {
  require place.question < count <= min(questions.size, published.size)
  require place.breakdown < questions[place.question].by.size
  require place.breakdown < published[place.question].breakdowns.size
  decreases count
  claim any other in breakdowns_of(questions[place.question].column, questions, published, count) {
    other.variable == questions[place.question].by[place.breakdown]
      and other.is_withheld
        == published[place.question].breakdowns[place.breakdown].map(shown => shown is none)
  }

  question = questions[place.question]
  all = breakdowns_of(question.column, questions, published, count)
  earlier = breakdowns_of(question.column, questions, published, count - 1)
  if place.question < count - 1 {
    has_every_breakdown(questions, published, place, count - 1)
  } else {
    prove all[earlier.size + place.breakdown].variable == question.by[place.breakdown]
  }
}
