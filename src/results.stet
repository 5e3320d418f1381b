// Decides which results may be published, and works out only those.
import ./estimates { Estimate }
import ./groups { Grouping }
import ./plan { Minimum, Question }
import ./raking { Weight }

// One result. It can only be made here, and `estimates` has an entry for each of the answers.
pub type Figures {
  pub readonly respondents: Size,
  pub readonly effective_size: F64,
  pub readonly estimates: List<Estimate>,
}

// A result is none if it's withheld. `breakdowns` has an entry for each variable in the question's
// `by`, with a result for each of its groups.
pub data Results { overall: Figures?, breakdowns: List<List<Figures?>> }

data Reply { answer: Size, weight: Weight }

// Whether nothing here is printed from fewer than `minimum` respondents.
pub spec fn meets_minimum(results: Results, minimum: Int) -> Bool {
  (if results.overall is some(figures) { figures.respondents >= minimum })
    and every breakdown in results.breakdowns {
      every result in breakdown {
        if result is some(figures) { figures.respondents >= minimum }
      }
    }
}

// `answers` has each respondent's answer to the question, or none if they skipped it.
pub fn publish(
  question: Question,
  answers: [Size?],
  weights: [Weight],
  groupings: [Grouping],
  minimum: Minimum,
) -> Results {
  require answers.size == weights.size

  claim meets_minimum(result, minimum)
  claim (result.overall is none) == (answers.count(answer => answer is not none) < minimum)
  claim if result.overall is some(figures) {
    figures.respondents == answers.count(answer => answer is not none)
  }

  var replies = List<Reply>()
  for respondent, answer in answers {
    if answer is some(given) {
      replies.push(Reply { answer: given, weight: weights[respondent] })
    }
  }

  Results {
    overall: if replies.size < minimum { none } else { measure(question, replies) },
    breakdowns: question.by.map(
      at => break_down(question, answers, weights, groupings[at], minimum)
    ),
  }
}

// How many of the first `count` respondents are in this group and answered.
spec fn answered_in(answers: [Size?], group_of: [Size], group: Int, count: Int) -> Int {
  if not 0 < count <= min(answers.size, group_of.size) { return 0 }
  is_counted = group_of[count - 1] == group and answers[count - 1] is not none
  answered_in(answers, group_of, group, count - 1) + if is_counted { 1 } else { 0 }
}

fn break_down(
  question: Question,
  answers: [Size?],
  weights: [Weight],
  grouping: Grouping,
  minimum: Minimum,
) -> List<Figures?> {
  require answers.size == weights.size, answers.size == grouping.group_of.size

  claim result.size == grouping.groups.size
  claim every group, shown in result {
    if shown is some(figures) {
      figures.respondents == answered_in(answers, grouping.group_of, group, answers.size)
        and figures.respondents >= minimum
    }
  }

  // Subtracting what's printed from the overall result doesn't reveal a result from too few.
  claim is_safe_to_subtract(
    range_list(0, result.size)
      .map(group => answered_in(answers, grouping.group_of, group, answers.size)),
    result.map(shown => shown is none),
    minimum,
  )

  var replies = List.filled(grouping.groups.size, List<Reply>())
  for respondent, answer in answers {
    invariant every group, given in replies {
      given.size == answered_in(answers, grouping.group_of, group, respondent)
    }

    given = answer else continue
    replies[grouping.group_of[respondent]].push(Reply {
      answer: given,
      weight: weights[respondent],
    })
  }

  counts = replies.map(given => Int(given.size))
  is_withheld = choose_withheld(counts, minimum)
  var results = List<Figures?>()
  for group, given in replies {
    results.push(if is_withheld[group] { none } else { measure(question, given) })
  }

  prove results.map(shown => shown is none) == is_withheld
  prove range_list(0, results.size)
      .map(group => answered_in(answers, grouping.group_of, group, answers.size))
    == counts
  results
}

// Whether the withheld groups together hold nobody or at least the minimum, if any group is
// printed.
spec fn is_safe_to_subtract(counts: [Int], is_withheld: [Bool], minimum: Int) -> Bool {
  if counts.size != is_withheld.size { return false }
  hidden = range_list(0, counts.size).sum(at => if is_withheld[at] { counts[at] } else { 0 })
  is_withheld.all(each => each) or not 0 < hidden < minimum
}

// Says which of a breakdown's groups to withhold, given how many answered in each.
//
// Subtracting the printed groups from the overall result gives the result for the withheld ones
// together. If that would be based on too few, the smallest other group is withheld with them.
fn choose_withheld(counts: [Int], minimum: Minimum) -> List<Bool> {
  require every count in counts { count >= 0 }

  claim result.size == counts.size
  claim every group, count in counts {
    if count < minimum { result[group] }
  }

  claim is_safe_to_subtract(counts, result, minimum)

  // No group is withheld needlessly.
  claim if not 0 < counts.sum(count => if count < minimum { count } else { 0 }) < minimum {
    every group, count in counts { result[group] == (count < minimum) }
  }

  var is_withheld = counts.map(count => count < minimum)
  if 0 < counts.sum(count => if count < minimum { count } else { 0 }) < minimum {
    smallest =
      counts.find_min_by(count => (count < minimum, count)) else panic("a group is too small")
    is_withheld[smallest] = true
  }

  is_withheld
}

fn measure(question: Question, replies: [Reply]) -> Figures {
  claim result.respondents == replies.size

  weights = replies.map(reply => reply.weight)
  Figures {
    respondents: replies.size,
    effective_size: estimates.effective_size(weights),
    estimates: estimates.shares(replies.map(reply => reply.answer), weights, question.answers.size),
  }
}
