// Works out a question's results, but only those that may be published.
import ./breakdowns { Breakdown }
import ./context { Context, Printed }
import ./estimates { Estimate }
import ./groups
import ./plan { Question }
import ./raking { Weight }
import ./withholding

// One result. It can only be made here, and `estimates` has an entry for each of the answers.
pub type Figures {
  pub readonly respondents: Size,
  pub readonly effective_size: F64,
  pub readonly estimates: List<Estimate>,
  basis: ProofOnly<List<Reply>>,  // The replies that it was worked out from.
}
  claim @respondents == @basis.size
  claim every reply in @basis { reply.answer < @estimates.size }
  claim identical(@effective_size, estimates.effective_size(@basis.map(reply => reply.weight)))
  claim identical(
    @estimates,
    estimates.shares(
      @basis.map(reply => reply.answer),
      @basis.map(reply => reply.weight),
      @estimates.size,
    ),
  )

// A result is none if it's withheld. `breakdowns` has an entry for each of the question's, with a
// result for each of its groups.
pub data Results { overall: Figures?, breakdowns: List<List<Figures?>> }

data Reply { answer: Size, weight: Weight }

// The answers and weights of those among the first `count` respondents who answered.
spec fn all_replies(answers: [Size?], weights: [Weight], count: Int) -> [Reply] {
  if not 0 < count <= min(answers.size, weights.size) { return [] }
  earlier = all_replies(answers, weights, count - 1)
  answer = answers[count - 1] else return earlier
  earlier + [Reply { answer, weight: weights[count - 1] }]
}

// The same, for just those in one group.
spec fn replies_in(
  answers: [Size?],
  weights: [Weight],
  group_of: [Size],
  group: Int,
  count: Int,
) -> [Reply] {
  claim if weights.size == answers.size {
    result.size == groups.answered_in(answers, group_of, group, count)
  }

  if not 0 < count <= min(answers.size, min(weights.size, group_of.size)) { return [] }
  earlier = replies_in(answers, weights, group_of, group, count - 1)
  if group_of[count - 1] != group { return earlier }
  answer = answers[count - 1] else return earlier
  earlier + [Reply { answer, weight: weights[count - 1] }]
}

// Whether a result was worked out from just these replies, and there are enough of them.
spec fn is_based_on(figures: Figures, replies: [Reply], minimum: Int) -> Bool {
  figures.basis == replies and replies.size >= minimum
}

// Whether the overall result comes from all who answered, and is withheld just if they're too few.
spec fn overall_meets_minimum(
  overall: Figures?,
  answers: [Size?],
  weights: [Weight],
  minimum: Int,
) -> Bool {
  replies = all_replies(answers, weights, answers.size)
  if overall is some(figures) {
    is_based_on(figures, replies, minimum)
  } else {
    replies.size < minimum
  }
}

// Whether each group has a result from enough of its own replies, or is withheld by the rules.
pub spec fn breakdown_meets_minimum(
  results: [Figures?],
  weights: [Weight],
  breakdown: Breakdown,
  context: Context,
) -> Bool {
  Context { answers, groupings, minimum, .. } = context
  group_of = breakdowns.placement(breakdown, groupings)
  counts = range_list(0, results.size)
    .map(group => replies_in(answers, weights, group_of, group, answers.size).size)
  breakdowns.is_of(breakdown, groupings)
    and results.size == breakdowns.size_of(breakdown, groupings)
    and withholding.follows_rules(breakdown, results.map(shown => shown is none), counts, context)
    and every group, shown in results {
      if shown is some(figures) {
        is_based_on(figures, replies_in(answers, weights, group_of, group, answers.size), minimum)
      }
    }
}

// Whether those rules hold of a question's overall result, and of each breakdown that it asks for.
pub spec fn meets_minimum(
  results: Results,
  question: Question,
  weights: [Weight],
  context: Context,
) -> Bool {
  overall_meets_minimum(results.overall, context.answers, weights, context.minimum)
    and results.breakdowns.size == question.breakdowns.size
    and every at, breakdown in question.breakdowns {
      context.after(first_breakdowns(question, results.breakdowns, at)) is some(own)
        and breakdown_meets_minimum(results.breakdowns[at], weights, breakdown, own)
    }
}

// The first `count` of a question's breakdowns, as they're printed.
pub spec fn first_breakdowns(
  question: Question,
  settled: [List<Figures?>],
  count: Int,
) -> [Printed] {
  range_list(0, min(count, min(question.breakdowns.size, settled.size))).map(at => Printed {
    breakdown: question.breakdowns[at],
    is_withheld: settled[at].map(shown => shown is none),
  })
}

// The question's breakdowns, as far as they've been settled.
pub fn as_printed(question: Question, settled: [List<Figures?>]) -> List<Printed> {
  require settled.size <= question.breakdowns.size

  claim result == first_breakdowns(question, settled, settled.size)

  List.filled_by(settled.size, at => Printed {
    breakdown: question.breakdowns[at],
    is_withheld: settled[at].map(shown => shown is none),
  })
}

pub fn publish(question: Question, weights: [Weight], context: Context) -> Results {
  require context.answers.size == weights.size
  proved require groups.are_of(context.groupings, context.answers.size)

  claim meets_minimum(result, question, weights, context)
  claim (result.overall is none)
    == (context.answers.count(answer => answer is not none) < context.minimum)
  claim if result.overall is some(figures) {
    figures.respondents == context.answers.count(answer => answer is not none)
  }

  var replies = List<Reply>()
  for respondent, answer in context.answers {
    invariant replies == all_replies(context.answers, weights, respondent)

    if answer is some(given) {
      replies.push(Reply { answer: given, weight: weights[respondent] })
    }
  }

  var settled = List<List<Figures?>>()
  for done, breakdown in question.breakdowns {
    invariant settled.size == done and every at, results in settled {
      context.after(first_breakdowns(question, settled, at)) is some(own)
        and breakdown_meets_minimum(results, weights, question.breakdowns[at], own)
    }

    earlier = context.earlier + as_printed(question, settled)
    settled.push(break_down(question, weights, breakdown, Context { ..context, earlier }))
  }

  Results {
    overall: if replies.size < context.minimum { none } else { measure(question, replies) },
    breakdowns: settled,
  }
}

fn break_down(
  question: Question,
  weights: [Weight],
  breakdown: Breakdown,
  context: Context,
) -> List<Figures?> {
  require context.answers.size == weights.size
  proved require groups.are_of(context.groupings, context.answers.size)

  claim breakdown_meets_minimum(result, weights, breakdown, context)

  group_of = breakdown.group_of(context.groupings)
  var replies = List.filled(breakdown.group_count(context.groupings), List<Reply>())
  for respondent, answer in context.answers {
    invariant every group, given in replies {
      given == replies_in(context.answers, weights, group_of, group, respondent)
    }

    given = answer else continue
    replies[group_of[respondent]].push(Reply { answer: given, weight: weights[respondent] })
  }

  counts = replies.map(given => Int(given.size))
  is_withheld = withholding.decide(breakdown, counts, context)

  var results = List<Figures?>()
  for group, given in replies {
    invariant results.size == group and every done, shown in results {
      (shown is none) == is_withheld[done]
        and if shown is some(figures) { is_based_on(figures, replies[done], context.minimum) }
    }

    results.push(if is_withheld[group] { none } else { measure(question, given) })
  }

  prove results.map(shown => shown is none) == is_withheld
  results
}

fn measure(question: Question, replies: [Reply]) -> Figures {
  require every reply in replies { reply.answer < question.answers.size }

  claim result.basis == replies
  claim result.estimates.size == question.answers.size

  weights = replies.map(reply => reply.weight)
  Figures {
    respondents: replies.size,
    effective_size: estimates.effective_size(weights),
    estimates: estimates.shares(replies.map(reply => reply.answer), weights, question.answers.size),
    basis: proof_only(replies),
  }
}
