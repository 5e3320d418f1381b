// Decides which results may be published, and works out only those.
import ./estimates { Estimate }
import ./plan { Question }
import ./raking { Weight }

// One result. It can only be made here, and `estimates` has an entry for each of the answers.
pub type Figures {
  pub readonly respondents: Size,
  pub readonly effective_size: F64,
  pub readonly estimates: List<Estimate>,
}

// A result is none if it's withheld.
pub data Results { overall: Figures? }

// `answers` has each respondent's answer to the question, or none if they skipped it.
pub fn publish(
  question: Question,
  answers: [Size?],
  weights: [Weight],
  minimum: plan.Minimum,
) -> Results {
  require answers.size == weights.size

  claim (result.overall is none) == (answers.count(answer => answer is not none) < minimum)

  var replies = List<Reply>()
  for respondent, answer in answers {
    if answer is some(given) {
      replies.push(Reply { answer: given, weight: weights[respondent] })
    }
  }

  Results { overall: if replies.size < minimum { none } else { measure(question, replies) } }
}

data Reply { answer: Size, weight: Weight }

fn measure(question: Question, replies: [Reply]) -> Figures {
  weights = replies.map(reply => reply.weight)
  Figures {
    respondents: replies.size,
    effective_size: estimates.effective_size(weights),
    estimates: estimates.shares(replies.map(reply => reply.answer), weights, question.answers.size),
  }
}
