// Puts the steps together: merge, rake, check the totals and answer the questions.
part proofs/survey

import ./clashes { Breakdown }
import ./enrollment { Enrollment, Headcount }
import ./groups { Grouping }
import ./plan { Plan }
import ./raking { Weight }
import ./responses { Respondent }
import ./results { Results }
import ./totals { Total }

// `groupings` and `totals` have an entry for each variable, `weights` for each respondent, and
// `results` for each question.
pub data Survey {
  students: Headcount,
  groupings: List<Grouping>,
  weights: List<Weight>,
  totals: List<List<Total>>,
  results: List<Results>,
}

pub data TooFewRespondents {}

// Each respondent's category in one variable.
spec fn categories_in(respondents: [Respondent], variable: Int) -> [Size] {
  respondents.map(respondent => respondent.categories.get(variable) else 0)
}

// Each respondent's answer to one question, or none if they skipped it.
spec fn answers_to(respondents: [Respondent], question: Int) -> [Size?] {
  respondents.map(respondent => respondent.answers.get(question) else none)
}

pub fn weigh(enrollment: Enrollment, plan: Plan, respondents: [Respondent]) -> Survey {
  require plan.paths.size == enrollment.variables.size

  // Below the minimum, even the effective sample size would be based on too few.
  claim fails == (respondents.size < plan.min_respondents)
  claim if succeeds {
    result.weights.size == respondents.size
      and every weight in result.weights { plan.limits.floor <= weight <= plan.limits.cap }
  }

  // Each variable is merged by its own paths, and has every category and respondent once.
  claim if succeeds {
    result.groupings.size == enrollment.variables.size and every at, grouping in result.groupings {
      categories = categories_in(respondents, at)
      groups.divides(grouping, enrollment.variables[at])
        and groups.places_each_once(grouping, categories)
        and groups.keeps_to_paths(grouping, plan.paths[at])
        and groups.merges_when_thin(grouping, categories, plan.paths[at], plan.thin_below)
    }
  }

  // Every total is either matched by the final weights or marked as unmatched.
  claim if succeeds {
    result.students == enrollment.students
      and result.totals.size == result.groupings.size
      and every at, compared in result.totals {
        grouping = result.groupings[at]
        totals.marks_every_miss(compared, grouping, result.weights, result.students)
          and totals.withholds_small_samples(
            compared, grouping, result.weights, result.students, plan.min_respondents,
          )
      }
  }

  // Each result comes from its own question's answers and the final weights, and is withheld if
  // too few answered, or if subtraction would reveal a result from too few.
  claim if succeeds {
    result.results.size == plan.questions.size and every at, published in result.results {
      results.meets_minimum(
        published,
        plan.questions[at],
        answers_to(respondents, at),
        result.weights,
        result.groupings,
        plan.min_respondents,
      )
    }
  }

  if respondents.size < plan.min_respondents { fail TooFewRespondents {} }

  var groupings = List<Grouping>()
  for at, variable in enrollment.variables {
    categories = respondents.map(respondent => respondent.categories[at])
    groupings.push(Grouping.new(variable, categories, plan.paths[at], plan.thin_below))
  }

  weights = raking.rake(groupings, respondents.size, plan.limits)
  students = enrollment.students
  compared = groupings.map(grouping => {
    totals.compare(grouping, weights, students, plan.limits, plan.min_respondents)
  })

  // A column that the plan lists twice is one question, whose breakdowns mustn't clash.
  var published = List<Results>(), settled = Map<Text, List<Breakdown>>()
  for at, question in plan.questions {
    answers = respondents.map(respondent => respondent.answers[at])
    edit earlier = settled.get_or_insert(question.column, [])
    shown = results.publish(question, answers, weights, groupings, earlier, plan.min_respondents)
    earlier.append(results.as_printed(question, shown.breakdowns))
    published.push(shown)
  }

  Survey { students, groupings, weights, totals: compared, results: published }
}

// The harm to avoid, without the terms above: a result in a breakdown singles out a student,
// because too few people in the categories that it's labeled with answered that question.
pub proof fn nobody_is_singled_out(
  enrollment: Enrollment,
  plan: Plan,
  respondents: [Respondent],
  survey: Survey,
  question: Size,
  breakdown: Size,
  group: Size,
) {
  require weigh(enrollment, plan, respondents) returns weighed and identical(weighed, survey)
  require question < plan.questions.size, breakdown < plan.questions[question].by.size

  claim if survey.results[question].breakdowns[breakdown].get(group) is some(some(figures)) {
    variable = plan.questions[question].by[breakdown]
    members = survey.groupings[variable].groups[group].members
    answered = respondents.count(
      respondent => members.has(respondent.categories.get(variable) else 0)
        and respondent.answers.get(question) is some(some(_))
    )
    figures.respondents == answered and answered >= plan.min_respondents
  } by {
    variable = plan.questions[question].by[breakdown]
    counts_the_same_people(
      respondents,
      survey.groupings[variable],
      variable,
      group,
      question,
      respondents.size,
    )
  }
}
