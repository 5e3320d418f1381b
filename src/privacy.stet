// Claims that a weighed survey reveals no result from too few people in these ways, in turn: a
// group's own line, a subtotal, the pieces of several subtotals, a clash and a leak. README.md's
// "Limits" has the ways that aren't ruled out.
//
// They speak of the respondents and what's printed, and not of how it was decided.
part of survey

// A breakdown's place in the plan: its question's position, and its own within that question.
pub data Place { question: Size, breakdown: Size }

// Whether a respondent has one of the categories in a variable's group.
spec fn has_category(
  respondent: Respondent,
  groupings: [Grouping],
  variable: Int,
  group: Int,
) -> Bool {
  grouping = groupings.get(variable) else return false
  grouping.groups.get(group) is some(found)
    and found.members.has(respondent.categories.get(variable) else 0)
}

spec fn is_in(respondent: Respondent, subtotal: Subtotal) -> Bool {
  subtotal.categories.has(respondent.categories.get(subtotal.variable) else 0)
}

// Whether a group's label describes a respondent. A cell's names a group of each part, and a
// subtotal's second group is everyone else.
spec fn fits_label(
  respondent: Respondent,
  groupings: [Grouping],
  breakdown: Breakdown,
  group: Int,
) -> Bool {
  match breakdown {
    :plain(variable) => has_category(respondent, groupings, variable, group)
    :crossed(parts) => {
      columns = groupings.get(parts.second)?.groups.size else 0
      columns > 0
        and has_category(respondent, groupings, parts.first, group / columns)
        and has_category(respondent, groupings, parts.second, group % columns)
    }
    :subtotal(subtotal) => is_in(respondent, subtotal) == (group == 0)
  }
}

// A group's line: it counts just those who answered and whom its label describes, and they're at
// least the minimum.
pub proof fn nobody_is_singled_out(
  enrollment: Enrollment,
  plan: Plan,
  respondents: [Respondent],
  survey: Survey,
  place: Place,
  group: Size,
) {
  require weigh(enrollment, plan, respondents) returns weighed and identical(weighed, survey)
  require place.question < plan.questions.size
  require place.breakdown < plan.questions[place.question].breakdowns.size

  spec question = place.question
  spec breakdown = plan.questions[question].breakdowns[place.breakdown]
  claim if survey.results[question].breakdowns[place.breakdown].get(group) is some(some(figures)) {
    answered = respondents.count(
      respondent => fits_label(respondent, survey.groupings, breakdown, group)
        and respondent.answers.get(question) is some(some(_))
    )
    figures.respondents == answered and answered >= plan.min_respondents
  } by {
    if breakdown is :crossed(parts) { cell_fits_label(respondents, survey.groupings, parts, group) }
    counts_the_same_people(
      respondents, survey.groupings, breakdown, group, question, respondents.size,
    )
  }
}

// A subtotal: enough who answered are in it, and subtracting it from the overall result leaves
// nobody or enough.
pub proof fn no_subtotal_singles_anyone_out(
  enrollment: Enrollment,
  plan: Plan,
  respondents: [Respondent],
  survey: Survey,
  place: Place,
) {
  require weigh(enrollment, plan, respondents) returns weighed and identical(weighed, survey)
  require place.question < plan.questions.size
  require place.breakdown < plan.questions[place.question].breakdowns.size

  spec question = place.question
  spec breakdown = plan.questions[question].breakdowns[place.breakdown]
  claim if breakdown is :subtotal(subtotal)
      and survey.results[question].breakdowns[place.breakdown].first() is some(some(figures)) {
    inside = respondents.count(
      respondent => is_in(respondent, subtotal)
        and respondent.answers.get(question) is some(some(_))
    )
    outside = respondents.count(
      respondent => not is_in(respondent, subtotal)
        and respondent.answers.get(question) is some(some(_))
    )
    figures.respondents == inside
      and inside >= plan.min_respondents
      and not 0 < outside < plan.min_respondents
  } by {
    counts_the_same_people(respondents, survey.groupings, breakdown, 0, question, respondents.size)
    counts_the_same_people(respondents, survey.groupings, breakdown, 1, question, respondents.size)
  }
}

// The breakdowns that are printed of a place's column, above that place.
spec fn printed_above(place: Place, plan: Plan, survey: Survey) -> [Printed] {
  question = plan.questions.get(place.question) else return []
  published = survey.results.get(place.question) else return []
  breakdowns_of(question.column, plan.questions, survey.results, place.question)
    + results.first_breakdowns(question, published.breakdowns, place.breakdown)
}

spec fn subtotals_above(place: Place, plan: Plan, survey: Survey) -> [Subtotal] {
  pieces.printed_subtotals(printed_above(place, plan, survey))
}

// Every printed subtotal helps to make the pieces, even one in an earlier table of the column.
pub proof fn no_printed_subtotal_is_overlooked(
  plan: Plan,
  survey: Survey,
  first: Place,
  second: Place,
) {
  require (first.question, first.breakdown) < (second.question, second.breakdown)
  require second.question < plan.questions.size, survey.results.size == plan.questions.size
  require first.breakdown < plan.questions[first.question].breakdowns.size
  require first.breakdown < survey.results[first.question].breakdowns.size
  require plan.questions[first.question].column == plan.questions[second.question].column

  spec breakdown = plan.questions[first.question].breakdowns[first.breakdown]
  claim if breakdown is :subtotal(subtotal)
      and survey.results[first.question].breakdowns[first.breakdown].first() is some(some(_)) {
    subtotals_above(second, plan, survey).has(subtotal)
  } by {
    earlier_place_is_above(plan, survey, first, second)
  }
}

// Whether two people are in just the same subtotals of a variable.
spec fn share_piece(
  first: Respondent,
  second: Respondent,
  subtotals: [Subtotal],
  variable: Int,
) -> Bool {
  every subtotal in subtotals {
    if subtotal.variable == variable { is_in(first, subtotal) == is_in(second, subtotal) }
  }
}

// The pieces that are compared for clashes are those of the people's own categories.
pub proof fn pieces_follow_subtotals(
  enrollment: Enrollment,
  plan: Plan,
  respondents: [Respondent],
  survey: Survey,
  subtotals: [Subtotal],
  variable: Size,
  student: Size,
) {
  require weigh(enrollment, plan, respondents) returns weighed and identical(weighed, survey)
  require variable < survey.groupings.size, student < respondents.size

  spec piece_of = pieces.pieces_of(subtotals, variable, survey.groupings[variable]).group_of
  claim piece_of.size == respondents.size
  claim every at, other in respondents {
    (piece_of[at] == piece_of[student])
      == share_piece(other, respondents[student], subtotals, variable)
  } by {
    categories = survey.groupings[variable].category_of
    pieces.numbers_tell_pieces_apart(subtotals, variable, categories[at], categories[student])
  }
}

// Pieces: with a subtotal printed, those who answered and are in just the same subtotals as some
// student are nobody or enough.
pub proof fn no_piece_singles_anyone_out(
  enrollment: Enrollment,
  plan: Plan,
  respondents: [Respondent],
  survey: Survey,
  place: Place,
  student: Size,
) {
  require weigh(enrollment, plan, respondents) returns weighed and identical(weighed, survey)
  require place.question < plan.questions.size, student < respondents.size
  require place.breakdown < plan.questions[place.question].breakdowns.size

  spec breakdown = plan.questions[place.question].breakdowns[place.breakdown]
  claim if breakdown is :subtotal(subtotal)
      and survey.results[place.question].breakdowns[place.breakdown].first() is some(some(_)) {
    printed = subtotals_above(place, plan, survey) + [subtotal]
    answered = respondents.count(
      other => share_piece(other, respondents[student], printed, subtotal.variable)
        and other.answers.get(place.question) is some(some(_))
    )
    not 0 < answered < plan.min_respondents
  } by {
    place_follows_rules(enrollment, plan, respondents, survey, place)
    if breakdown is :subtotal(subtotal) {
      printed = subtotals_above(place, plan, survey) + [subtotal]
      variable = subtotal.variable
      piece_of = pieces.pieces_of(printed, variable, survey.groupings[variable]).group_of
      pieces_follow_subtotals(enrollment, plan, respondents, survey, printed, variable, student)
      counts_the_same_piece(
        respondents, piece_of, printed, variable, student, place.question, respondents.size,
      )
    }
  }
}

// The breakdown at a place, as it's compared once these subtotals have been printed.
spec fn division_at(place: Place, subtotals: [Subtotal], plan: Plan, survey: Survey) -> Division? {
  breakdown = try (try plan.questions.get(place.question)).breakdowns.get(place.breakdown)
  lines = try (try survey.results.get(place.question)).breakdowns.get(place.breakdown)
  printed = Printed { breakdown, is_withheld: lines.map(shown => shown is none) }
  clashes.as_compared(printed, subtotals, survey.groupings)
}

// Clashes: a breakdown that prints anything clashes with no earlier one of the same column. A
// subtotal stands for the pieces that its variable has been divided into so far.
pub proof fn no_two_breakdowns_clash(
  enrollment: Enrollment,
  plan: Plan,
  respondents: [Respondent],
  survey: Survey,
  first: Place,
  second: Place,
) {
  require weigh(enrollment, plan, respondents) returns weighed and identical(weighed, survey)
  require (first.question, first.breakdown) < (second.question, second.breakdown)
  require second.question < plan.questions.size
  require first.breakdown < plan.questions[first.question].breakdowns.size
  require second.breakdown < plan.questions[second.question].breakdowns.size
  require plan.questions[first.question].column == plan.questions[second.question].column

  claim if survey.results[second.question].breakdowns[second.breakdown].any(
    shown => shown is not none
  ) {
    above = subtotals_above(second, plan, survey)
    breakdown = plan.questions[second.question].breakdowns[second.breakdown]
    so_far = if breakdown is :subtotal(subtotal) { above + [subtotal] } else { above }
    division_at(first, above, plan, survey) is some(earlier)
      and division_at(second, so_far, plan, survey) is some(later)
      and not clashes.clash(
        later.group_of,
        later.is_withheld,
        earlier.group_of,
        earlier.is_withheld,
        answers_to(respondents, second.question),
        plan.min_respondents,
      )
  } by {
    place_follows_rules(enrollment, plan, respondents, survey, second)
    earlier_place_is_above(plan, survey, first, second)
  }
}

// Leaks: subtracting a crossed breakdown's printed cells from its parts leaves no clash. `crossed`
// is its position among the question's breakdowns, and `first` and `second` are where its parts
// last came before it.
pub proof fn no_crossed_breakdown_leaks(
  enrollment: Enrollment,
  plan: Plan,
  respondents: [Respondent],
  survey: Survey,
  question: Size,
  crossed: Size,
  first: Size,
  second: Size,
) {
  require weigh(enrollment, plan, respondents) returns weighed and identical(weighed, survey)
  require question < plan.questions.size, crossed < plan.questions[question].breakdowns.size

  spec listed = plan.questions[question].breakdowns
  spec lines = survey.results[question].breakdowns
  spec cell_of = breakdowns.placement(listed[crossed], survey.groupings)
  claim if listed[crossed] is :crossed(parts)
      and listed[..crossed].find_last_where(each => each == :plain(parts.first)) == first
      and listed[..crossed].find_last_where(each => each == :plain(parts.second)) == second
      and lines[crossed].any(shown => shown is not none) {
    is_withheld = lines[crossed].map(shown => shown is none)
    not clashes.clash(
      survey.groupings[parts.first].group_of,
      lines[first].map(shown => shown is none),
      survey.groupings[parts.second].group_of,
      lines[second].map(shown => shown is none),
      leaks.only_withheld(answers_to(respondents, question), cell_of, is_withheld),
      plan.min_respondents,
    )
  } by {
    asked = plan.questions[question]
    others = breakdowns_of(asked.column, plan.questions, survey.results, question)
    own = results.first_breakdowns(asked, lines, crossed)
    place = Place { question, breakdown: crossed }
    place_follows_rules(enrollment, plan, respondents, survey, place)
    prove context_at(place, plan, respondents, survey) is some(context)
      and not leaks.would_leak(listed[crossed], lines[crossed].map(shown => shown is none), context)
    last_is_own(others, own, listed[first], first)
    last_is_own(others, own, listed[second], second)
  }
}
