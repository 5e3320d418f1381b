// Puts the steps together: merge, rake, check the totals and answer the questions.
part privacy, proofs/privacy, proofs/survey

import ./breakdowns { Breakdown, Division, Parts, Subtotal }
import ./clashes
import ./context { Context, Printed }
import ./enrollment { Enrollment, Headcount, Variable }
import ./groups { Grouping }
import ./leaks
import ./pieces
import ./plan { Plan, Question }
import ./raking { Raked, Weight }
import ./responses { Respondent }
import ./results { Results }
import ./totals { Total }

// `totals` has an entry for each of the enrollment's variables, and `groupings` for those and the
// traits. `weights` has one for each respondent, and `results` for each question.
pub data Survey {
  students: Headcount,
  groupings: List<Grouping>,
  weights: List<Weight>,
  has_settled: Bool,  // Whether the weights settled before raking ran out of rounds.
  totals: List<List<Total>>,
  results: List<Results>,
}

pub type WrongSize = too_few_respondents | too_many_respondents

pub fn weigh(enrollment: Enrollment, plan: Plan, respondents: [Respondent]) -> Survey {
  require plan.paths.size == enrollment.variables.size + plan.traits.size

  // Below the minimum, even the effective sample size would be based on too few. Above the
  // enrollment, one of the files must be wrong.
  claim succeeds == (plan.min_respondents <= respondents.size <= enrollment.students)
  claim if succeeds {
    result.weights.size == respondents.size
      and every weight in result.weights { plan.limits.floor <= weight <= plan.limits.cap }
  }

  claim if succeeds {
    are_merged(result.groupings, enrollment.variables + plan.traits, plan, respondents)
  }

  // Raking is given the enrollment's variables, and no trait.
  claim before raking.rake(raked, _, _) {
    raked.size == enrollment.variables.size
      and every at, grouping in raked { groups.divides(grouping, enrollment.variables[at]) }
  }

  claim if succeeds {
    reports_every_total(result, enrollment, plan.min_respondents)
  }

  claim if succeeds {
    answers_every_question(result.results, plan, respondents, result.groupings, result.weights)
  }

  students = enrollment.students
  if respondents.size > students { fail WrongSize.too_many_respondents }
  if respondents.size < plan.min_respondents { fail WrongSize.too_few_respondents }

  groupings = merge_categories(enrollment.variables + plan.traits, plan, respondents)
  with_totals = groupings[..enrollment.variables.size]
  Raked { weights, has_settled } = raking.rake(with_totals, respondents.size, plan.limits)
  compared = with_totals.map(grouping => {
    totals.compare(grouping, weights, students, plan.limits, plan.min_respondents)
  })

  published = answer_questions(plan, respondents, groupings, weights)
  Survey { students, groupings, weights, has_settled, totals: compared, results: published }
}

fn merge_categories(
  variables: [Variable],
  plan: Plan,
  respondents: [Respondent],
) -> List<Grouping> {
  require plan.paths.size == variables.size

  claim are_merged(result, variables, plan, respondents)

  List.filled_by(variables.size, at => {
    categories = respondents.map(respondent => respondent.categories[at])
    Grouping.new(variables[at], categories, plan.paths[at], plan.thin_below)
  })
}

fn answer_questions(
  plan: Plan,
  respondents: [Respondent],
  groupings: [Grouping],
  weights: [Weight],
) -> List<Results> {
  proved require groups.are_of(groupings, respondents.size)

  claim answers_every_question(result, plan, respondents, groupings, weights)

  // A column that the plan lists twice is one question, whose breakdowns mustn't clash.
  var published = List<Results>(), settled = Map<Text, List<Printed>>()
  for at, question in plan.questions {
    invariant published.size == at
    invariant every column: Text {
      (settled.get(column) else []) == breakdowns_of(column, plan.questions, published, at)
    }

    invariant every done, shown in published {
      context_of(done, plan, respondents, groupings, published) is some(own)
        and results.meets_minimum(shown, plan.questions[done], weights, own)
    }

    answers = respondents.map(respondent => respondent.answers[at])
    edit earlier = settled.get_or_insert(question.column, [])
    context = Context { answers, groupings, earlier, minimum: plan.min_respondents }
    shown = results.publish(question, weights, context)
    earlier.append(results.as_printed(question, shown.breakdowns))
    prove every column: Text {
      every count in 0..=at {
        breakdowns_of(column, plan.questions, published + [shown], count)
          == breakdowns_of(column, plan.questions, published, count)
      }
    } by {
      later_results_change_nothing(column, plan.questions, published, shown, count)
    }

    published.push(shown)
  }

  published
}

// Whether each variable and trait is merged by its own paths, and has every category and respondent
// once.
spec fn are_merged(
  groupings: [Grouping],
  variables: [Variable],
  plan: Plan,
  respondents: [Respondent],
) -> Bool {
  if groupings.size != variables.size or plan.paths.size != variables.size { return false }
  every at, grouping in groupings {
    categories = categories_in(respondents, at)
    grouping.category_of == categories
      and groups.divides(grouping, variables[at])
      and groups.places_each_once(grouping, categories)
      and groups.keeps_to_paths(grouping, plan.paths[at])
      and groups.merges_when_thin(grouping, categories, plan.paths[at], plan.thin_below)
  }
}

// Whether every total is either matched by the final weights or marked as unmatched.
spec fn reports_every_total(survey: Survey, enrollment: Enrollment, minimum: Int) -> Bool {
  Survey { students, groupings, weights, .. } = survey
  students == enrollment.students
    and survey.totals.size == enrollment.variables.size
    and survey.totals.size <= groupings.size
    and every at, compared in survey.totals {
      totals.marks_every_miss(compared, groupings[at], weights, students)
        and totals.withholds_small_samples(compared, groupings[at], weights, students, minimum)
    }
}

// Whether each result comes from its own question's answers and the final weights, and is withheld
// if too few answered, or if a comparison would reveal a result from too few.
spec fn answers_every_question(
  published: [Results],
  plan: Plan,
  respondents: [Respondent],
  groupings: [Grouping],
  weights: [Weight],
) -> Bool {
  published.size == plan.questions.size and every at, shown in published {
    context_of(at, plan, respondents, groupings, published) is some(context)
      and results.meets_minimum(shown, plan.questions[at], weights, context)
  }
}

// The context of a question's first breakdown, given the results of the questions above it.
spec fn context_of(
  question: Int,
  plan: Plan,
  respondents: [Respondent],
  groupings: [Grouping],
  published: [Results],
) -> Context? {
  column = (try plan.questions.get(question)).column
  earlier = breakdowns_of(column, plan.questions, published, question)
  Context.from_lists(answers_to(respondents, question), groupings, earlier, plan.min_respondents)
}

// The breakdowns that the first `count` questions make of one column, in the plan's order.
spec fn breakdowns_of(
  column: Str,
  questions: [Question],
  published: [Results],
  count: Int,
) -> [Printed] {
  if not 0 < count <= min(questions.size, published.size) { return [] }
  earlier = breakdowns_of(column, questions, published, count - 1)
  question = questions[count - 1]
  if question.column != column { return earlier }
  earlier
    + results.first_breakdowns(question, published[count - 1].breakdowns, question.breakdowns.size)
}

// Each respondent's category in one variable.
spec fn categories_in(respondents: [Respondent], variable: Int) -> [Size] {
  respondents.map(respondent => respondent.categories.get(variable) else 0)
}

// Each respondent's answer to one question, or none if they skipped it.
spec fn answers_to(respondents: [Respondent], question: Int) -> [Size?] {
  respondents.map(respondent => respondent.answers.get(question) else none)
}
