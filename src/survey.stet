// Puts the steps together: merge, rake, check the totals and answer the questions.
part privacy, proofs/privacy, proofs/survey

import ./breakdowns { Breakdown, Division, Parts, Subtotal }
import ./clashes
import ./context { Context, Printed }
import ./enrollment { Enrollment, Headcount, Variable }
import ./groups { Grouping }
import ./leaks
import ./merging { Paths }
import ./pieces
import ./plan { Plan, Question }
import ./raking { Raked, Weight }
import ./responses { Respondent }
import ./results { Results }
import ./totals { Total }

// `totals` has an entry for each of the enrollment's variables, and `groupings` for those and the
// traits. `weights` has one for each respondent, and `results` for each question.
pub data Survey {
  students: Headcount,
  groupings: List<Grouping>,
  weights: List<Weight>,
  has_settled: Bool,  // Whether the weights settled before raking ran out of rounds.
  totals: List<List<Total>>,
  results: List<Results>,
}

pub type WrongSize = too_few_respondents | too_many_respondents

// Each respondent's category in one variable.
spec fn categories_in(respondents: [Respondent], variable: Int) -> [Size] {
  respondents.map(respondent => respondent.categories.get(variable) else 0)
}

// Each respondent's answer to one question, or none if they skipped it.
spec fn answers_to(respondents: [Respondent], question: Int) -> [Size?] {
  respondents.map(respondent => respondent.answers.get(question) else none)
}

// The breakdowns that the first `count` questions make of one column, in the plan's order.
spec fn breakdowns_of(
  column: Str,
  questions: [Question],
  published: [Results],
  count: Int,
) -> [Printed] {
  if not 0 < count <= min(questions.size, published.size) { return [] }
  earlier = breakdowns_of(column, questions, published, count - 1)
  question = questions[count - 1]
  if question.column != column { return earlier }
  earlier
    + results.first_breakdowns(question, published[count - 1].breakdowns, question.breakdowns.size)
}

// The context of a question's first breakdown, given the results of the questions above it.
spec fn context_of(
  question: Int,
  plan: Plan,
  respondents: [Respondent],
  groupings: [Grouping],
  published: [Results],
) -> Context {
  require 0 <= question < plan.questions.size

  Context {
    answers: answers_to(respondents, question),
    groupings,
    earlier: breakdowns_of(plan.questions[question].column, plan.questions, published, question),
    minimum: plan.min_respondents,
  }
}

spec fn is_merged_from(
  grouping: Grouping,
  variable: Variable,
  categories: [Size],
  paths: Paths,
  thin_below: Int,
) -> Bool {
  grouping.category_of == categories
    and groups.divides(grouping, variable)
    and groups.places_each_once(grouping, categories)
    and groups.keeps_to_paths(grouping, paths)
    and groups.merges_when_thin(grouping, categories, paths, thin_below)
}

pub fn weigh(enrollment: Enrollment, plan: Plan, respondents: [Respondent]) -> Survey {
  require plan.paths.size == enrollment.variables.size + plan.traits.size

  // Below the minimum, even the effective sample size would be based on too few. Above the
  // enrollment, one of the files must be wrong.
  claim succeeds == (plan.min_respondents <= respondents.size <= enrollment.students)
  claim if succeeds {
    result.weights.size == respondents.size
      and every weight in result.weights { plan.limits.floor <= weight <= plan.limits.cap }
  }

  // Each variable and trait is merged by its own paths, and has every category and respondent once.
  claim if succeeds {
    variables = enrollment.variables + plan.traits
    result.groupings.size == variables.size and every at, variable in variables {
      categories = categories_in(respondents, at)
      is_merged_from(result.groupings[at], variable, categories, plan.paths[at], plan.thin_below)
    }
  }

  // Raking is given the enrollment's variables, and no trait.
  claim before raking.rake(raked, _, _) {
    raked.size == enrollment.variables.size
      and every at, grouping in raked { groups.divides(grouping, enrollment.variables[at]) }
  }

  // Every total is either matched by the final weights or marked as unmatched.
  claim if succeeds {
    result.students == enrollment.students
      and result.totals.size == enrollment.variables.size
      and every at, compared in result.totals {
        grouping = result.groupings[at]
        totals.marks_every_miss(compared, grouping, result.weights, result.students)
          and totals.withholds_small_samples(
            compared, grouping, result.weights, result.students, plan.min_respondents,
          )
      }
  }

  // Each result comes from its own question's answers and the final weights, and is withheld if
  // too few answered, or if subtraction, a clash or a leak would reveal a result from too few.
  claim if succeeds {
    result.results.size == plan.questions.size and every at, published in result.results {
      context = context_of(at, plan, respondents, result.groupings, result.results)
      results.meets_minimum(published, plan.questions[at], result.weights, context)
    }
  }

  if respondents.size > enrollment.students { fail WrongSize.too_many_respondents }
  if respondents.size < plan.min_respondents { fail WrongSize.too_few_respondents }

  variables = enrollment.variables + plan.traits
  var groupings = List<Grouping>()
  for at, variable in variables {
    invariant groupings.size == at and every done, grouping in groupings {
      own = categories_in(respondents, done)
      is_merged_from(grouping, variables[done], own, plan.paths[done], plan.thin_below)
    }

    categories = respondents.map(respondent => respondent.categories[at])
    groupings.push(Grouping.new(variable, categories, plan.paths[at], plan.thin_below))
  }

  with_totals = groupings[..enrollment.variables.size]
  Raked { weights, has_settled } = raking.rake(with_totals, respondents.size, plan.limits)
  students = enrollment.students
  compared = with_totals.map(grouping => {
    totals.compare(grouping, weights, students, plan.limits, plan.min_respondents)
  })

  // A column that the plan lists twice is one question, whose breakdowns mustn't clash.
  var published = List<Results>(), settled = Map<Text, List<Printed>>()
  for at, question in plan.questions {
    invariant published.size == at
    invariant every column: Text {
      (settled.get(column) else []) == breakdowns_of(column, plan.questions, published, at)
    }

    invariant every done, shown in published {
      own = context_of(done, plan, respondents, groupings, published)
      results.meets_minimum(shown, plan.questions[done], weights, own)
    }

    answers = respondents.map(respondent => respondent.answers[at])
    edit earlier = settled.get_or_insert(question.column, [])
    context = Context { answers, groupings, earlier, minimum: plan.min_respondents }
    shown = results.publish(question, weights, context)
    earlier.append(results.as_printed(question, shown.breakdowns))
    prove every column: Text {
      every count in 0..=at {
        breakdowns_of(column, plan.questions, published + [shown], count)
          == breakdowns_of(column, plan.questions, published, count)
      }
    } by {
      later_results_change_nothing(column, plan.questions, published, shown, count)
    }

    published.push(shown)
  }

  Survey { students, groupings, weights, has_settled, totals: compared, results: published }
}
