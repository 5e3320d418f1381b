part of survey

// Finding a group's respondents by their position or by their category gives the same people.
proof fn counts_the_same_people(
  respondents: [Respondent],
  grouping: Grouping,
  variable: Size,
  group: Size,
  question: Size,
  count: Int,
) {
  require 0 <= count <= respondents.size, group < grouping.groups.size
  require groups.places_each_once(grouping, categories_in(respondents, variable))
  decreases count
  claim results.answered_in(answers_to(respondents, question), grouping.group_of, group, count)
    == respondents[..count].count(
      respondent => grouping.groups[group].members.has(respondent.categories.get(variable) else 0)
        and respondent.answers.get(question) is some(some(_))
    )

  if count > 0 {
    counts_the_same_people(respondents, grouping, variable, group, question, count - 1)
  }
}
