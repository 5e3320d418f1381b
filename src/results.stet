// Decides which results may be published, and works out only those.
import ./breakdowns { Breakdown }
import ./clashes
import ./context { Context, Printed }
import ./estimates { Estimate }
import ./groups
import ./pieces
import ./plan { Minimum, Question }
import ./raking { Weight }

// One result. It can only be made here, and `estimates` has an entry for each of the answers.
pub type Figures {
  pub readonly respondents: Size,
  pub readonly effective_size: F64,
  pub readonly estimates: List<Estimate>,
  basis: ProofOnly<List<Reply>>,  // The replies that it was worked out from.
}
  claim @respondents == @basis.size
  claim every reply in @basis { reply.answer < @estimates.size }
  claim identical(@effective_size, estimates.effective_size(@basis.map(reply => reply.weight)))
  claim identical(
    @estimates,
    estimates.shares(
      @basis.map(reply => reply.answer),
      @basis.map(reply => reply.weight),
      @estimates.size,
    ),
  )

// A result is none if it's withheld. `breakdowns` has an entry for each of the question's, with a
// result for each of its groups.
pub data Results { overall: Figures?, breakdowns: List<List<Figures?>> }

data Reply { answer: Size, weight: Weight }

// The answers and weights of those among the first `count` respondents who answered.
spec fn all_replies(answers: [Size?], weights: [Weight], count: Int) -> [Reply] {
  if not 0 < count <= min(answers.size, weights.size) { return [] }
  earlier = all_replies(answers, weights, count - 1)
  answer = answers[count - 1] else return earlier
  earlier + [Reply { answer, weight: weights[count - 1] }]
}

// The same, for just those in one group.
spec fn replies_in(
  answers: [Size?],
  weights: [Weight],
  group_of: [Size],
  group: Int,
  count: Int,
) -> [Reply] {
  claim if weights.size == answers.size {
    result.size == groups.answered_in(answers, group_of, group, count)
  }

  if not 0 < count <= min(answers.size, min(weights.size, group_of.size)) { return [] }
  earlier = replies_in(answers, weights, group_of, group, count - 1)
  if group_of[count - 1] != group { return earlier }
  answer = answers[count - 1] else return earlier
  earlier + [Reply { answer, weight: weights[count - 1] }]
}

// Whether a result was worked out from just these replies, and there are enough of them.
spec fn is_based_on(figures: Figures, replies: [Reply], minimum: Int) -> Bool {
  figures.basis == replies and replies.size >= minimum
}

// Whether the overall result comes from all who answered, and is withheld just if they're too few.
spec fn overall_meets_minimum(
  overall: Figures?,
  answers: [Size?],
  weights: [Weight],
  minimum: Int,
) -> Bool {
  replies = all_replies(answers, weights, answers.size)
  if overall is some(figures) {
    is_based_on(figures, replies, minimum)
  } else {
    replies.size < minimum
  }
}

// Whether each result comes from enough of its own group's replies, and the groups are withheld so
// that neither the overall result, an earlier breakdown, a leak nor a piece reveals one from too
// few. No other group is withheld.
spec fn breakdown_meets_minimum(
  results: [Figures?],
  weights: [Weight],
  breakdown: Breakdown,
  context: Context,
) -> Bool {
  group_of = breakdowns.placement(breakdown, context.groupings)
  counts = range_list(0, results.size)
    .map(group => replies_in(context.answers, weights, group_of, group, context.answers.size).size)
  is_withheld = results.map(shown => shown is none)
  alone = if breakdown is not :crossed(_) {
    withheld_alone(counts, context.minimum)
  } else {
    counts.map(count => count < context.minimum)
  }

  is_settled = if breakdown is :subtotal(subtotal) {
    is_too_fine = clashes.divides_too_finely(subtotal, context)
    is_withheld == alone.map(withheld => withheld or is_too_fine)
  } else {
    clashes.is_settled(breakdown, is_withheld, alone, context)
  }

  breakdowns.is_of(breakdown, context.groupings)
    and results.size == breakdowns.size_of(breakdown, context.groupings)
    and is_safe_to_subtract(counts, is_withheld, context.minimum)
    and is_settled
    and every group, shown in results {
      if shown is some(figures) {
        is_based_on(
          figures,
          replies_in(context.answers, weights, group_of, group, context.answers.size),
          context.minimum,
        )
      }
    }
}

// Whether those rules hold of a question's overall result, and of each breakdown that it asks for.
pub spec fn meets_minimum(
  results: Results,
  question: Question,
  weights: [Weight],
  context: Context,
) -> Bool {
  overall_meets_minimum(results.overall, context.answers, weights, context.minimum)
    and results.breakdowns.size == question.breakdowns.size
    and every at, breakdown in question.breakdowns {
      breakdown_meets_minimum(
        results.breakdowns[at],
        weights,
        breakdown,
        context.after(first_breakdowns(question, results.breakdowns, at)),
      )
    }
}

// The first `count` of a question's breakdowns, as they're printed.
pub spec fn first_breakdowns(
  question: Question,
  breakdowns: [List<Figures?>],
  count: Int,
) -> [Printed] {
  range_list(0, min(count, min(question.breakdowns.size, breakdowns.size))).map(at => Printed {
    breakdown: question.breakdowns[at],
    is_withheld: breakdowns[at].map(shown => shown is none),
  })
}

// The question's breakdowns, as far as they've been settled.
pub fn as_printed(question: Question, breakdowns: [List<Figures?>]) -> List<Printed> {
  require breakdowns.size <= question.breakdowns.size

  claim result == first_breakdowns(question, breakdowns, breakdowns.size)

  List.filled_by(breakdowns.size, at => Printed {
    breakdown: question.breakdowns[at],
    is_withheld: breakdowns[at].map(shown => shown is none),
  })
}

pub fn publish(question: Question, weights: [Weight], context: Context) -> Results {
  require context.answers.size == weights.size
  proved require groups.are_of(context.groupings, context.answers.size)

  claim meets_minimum(result, question, weights, context)
  claim (result.overall is none)
    == (context.answers.count(answer => answer is not none) < context.minimum)
  claim if result.overall is some(figures) {
    figures.respondents == context.answers.count(answer => answer is not none)
  }

  var replies = List<Reply>()
  for respondent, answer in context.answers {
    invariant replies == all_replies(context.answers, weights, respondent)

    if answer is some(given) {
      replies.push(Reply { answer: given, weight: weights[respondent] })
    }
  }

  var breakdowns = List<List<Figures?>>()
  for done, breakdown in question.breakdowns {
    invariant breakdowns.size == done and every at, breakdown in breakdowns {
      before = context.after(first_breakdowns(question, breakdowns, at))
      breakdown_meets_minimum(breakdown, weights, question.breakdowns[at], before)
    }

    settled = context.earlier + as_printed(question, breakdowns)
    breakdowns.push(break_down(question, weights, breakdown, Context {
      ..context,
      earlier: settled,
    }))
  }

  Results {
    overall: if replies.size < context.minimum { none } else { measure(question, replies) },
    breakdowns,
  }
}

fn break_down(
  question: Question,
  weights: [Weight],
  breakdown: Breakdown,
  context: Context,
) -> List<Figures?> {
  require context.answers.size == weights.size
  proved require groups.are_of(context.groupings, context.answers.size)

  claim breakdown_meets_minimum(result, weights, breakdown, context)

  group_of = breakdown.group_of(context.groupings)
  var replies = List.filled(breakdown.group_count(context.groupings), List<Reply>())
  for respondent, answer in context.answers {
    invariant every group, given in replies {
      given == replies_in(context.answers, weights, group_of, group, respondent)
    }

    given = answer else continue
    replies[group_of[respondent]].push(Reply { answer: given, weight: weights[respondent] })
  }

  counts = replies.map(given => Int(given.size))

  // Cells need no smallest other one. If subtracting them from the overall result revealed too few,
  // they'd clash with their parts.
  alone = if breakdown is not :crossed(_) {
    choose_withheld(counts, context.minimum)
  } else {
    counts.map(count => count < context.minimum)
  }

  is_withheld = if breakdown is :subtotal(subtotal) {
    is_too_fine = clashes.makes_unsafe_pieces(subtotal, context)
    alone.map(withheld => withheld or is_too_fine)
  } else {
    clashes.settle(breakdown, alone, counts, context)
  }

  prove if breakdown is not :crossed(_) {
    is_safe_to_subtract(counts, is_withheld, context.minimum)
  }

  prove if breakdown is :crossed(_) {
    is_safe_to_subtract(counts, is_withheld, context.minimum)
  } by {
    subtotals = pieces.printed_subtotals(context.earlier)
    if clashes.as_compared(context.earlier[0], subtotals, context.groupings) is some(other) {
      clashes.too_few_withheld_clash(
        group_of, is_withheld, counts, other, context.answers, context.minimum,
      )
    }
  }

  var results = List<Figures?>()
  for group, given in replies {
    invariant results.size == group and every done, shown in results {
      (shown is none) == is_withheld[done]
        and if shown is some(figures) { is_based_on(figures, replies[done], context.minimum) }
    }

    results.push(if is_withheld[group] { none } else { measure(question, given) })
  }

  prove results.map(shown => shown is none) == is_withheld
  prove counts == range_list(0, results.size)
    .map(group => replies_in(context.answers, weights, group_of, group, context.answers.size).size)
  results
}

// Whether the withheld groups together hold nobody or at least the minimum, if any group is
// printed.
spec fn is_safe_to_subtract(counts: [Int], is_withheld: [Bool], minimum: Int) -> Bool {
  if counts.size != is_withheld.size { return false }
  hidden = range_list(0, counts.size).sum(at => if is_withheld[at] { counts[at] } else { 0 })
  is_withheld.all(each => each) or not 0 < hidden < minimum
}

// The groups that are withheld whatever the other breakdowns are. They're those with too few
// answers, and if those would be revealed, the first of the smallest others.
spec fn withheld_alone(counts: [Int], minimum: Int) -> [Bool] {
  hidden = counts.sum(each => if each < minimum { each } else { 0 })
  range_list(0, counts.size).map(group => {
    counts[group] < minimum or (0 < hidden < minimum and is_smallest(counts, group, minimum))
  })
}

spec fn is_smallest(counts: [Int], group: Int, minimum: Int) -> Bool {
  0 <= group < counts.size and every other, count in counts {
    count < minimum or count > counts[group] or (count == counts[group] and other >= group)
  }
}

// Says which groups a breakdown withholds by itself, given how many answered in each.
//
// Subtracting the printed groups from the overall result gives the result for the withheld ones
// together. If that would be based on too few, the smallest other group is withheld with them.
fn choose_withheld(counts: [Int], minimum: Minimum) -> List<Bool> {
  require every count in counts { count >= 0 }

  claim result.size == counts.size
  claim every group, count in counts {
    if count < minimum { result[group] }
  }

  claim is_safe_to_subtract(counts, result, minimum)
  claim result == withheld_alone(counts, minimum)

  var is_withheld = counts.map(count => count < minimum)
  if 0 < counts.sum(count => if count < minimum { count } else { 0 }) < minimum {
    smallest =
      counts.find_min_by(count => (count < minimum, count)) else panic("a group is too small")
    is_withheld[smallest] = true
  }

  is_withheld
}

fn measure(question: Question, replies: [Reply]) -> Figures {
  require every reply in replies { reply.answer < question.answers.size }

  claim result.basis == replies
  claim result.estimates.size == question.answers.size

  weights = replies.map(reply => reply.weight)
  Figures {
    respondents: replies.size,
    effective_size: estimates.effective_size(weights),
    estimates: estimates.shares(replies.map(reply => reply.answer), weights, question.answers.size),
    basis: proof_only(replies),
  }
}
