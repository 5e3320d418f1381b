// The survey's responses, with one row for each respondent.
import ./enrollment { Enrollment, Variable }
import ./input { Row }
import ./plan { Question }

// `categories` has a position among each variable's categories, and then among each trait's.
// `answers` has one among each question's answers, or none if the question was skipped.
pub data Respondent { row: Size, categories: List<Size>, answers: List<Size?> }

pub fn parse(
  text: Str,
  enrollment: Enrollment,
  traits: [Variable],
  questions: [Question],
) -> List<Respondent> {
  var respondents = List<Respondent>()
  variables = enrollment.variables + traits
  variable_columns = variables.map(variable => variable.name)
  input.each_row(text, variable_columns + questions.map(question => question.column), row => {
    respondents.push(read_respondent(row, variables, questions))
  })

  respondents
}

// The row has a cell for each variable, and then one for each question.
fn read_respondent(row: Row, variables: [Variable], questions: [Question]) -> Respondent {
  require row.cells.size == variables.size + questions.size

  claim if succeeds {
    result.categories.size == variables.size and every at, position in result.categories {
      if row.cells[at].is_empty() {
        variables[at].blank == position
      } else {
        variables[at].categories.get(position)?.name == row.cells[at]
      }
    }
  }

  // A blank cell is never counted as an answer, since that would count toward the minimum.
  claim if succeeds {
    result.answers.size == questions.size and every at, answer in result.answers {
      cell = row.cells[variables.size + at]
      (answer is none) == cell.is_empty()
        and if answer is some(position) { questions[at].answers.get(position) == cell }
    }
  }

  var categories = List<Size>()
  for at, variable in variables { categories.push(read_category(row, row.cells[at], variable)) }

  var answers = List<Size?>()
  for at, question in questions {
    answers.push(read_answer(row, row.cells[variables.size + at], question))
  }

  Respondent { row: row.number, categories, answers }
}

fn read_category(row: Row, cell: Str, variable: Variable) -> Size {
  if cell.is_empty() {
    return variable.blank else fail row.problem("{variable.name} is blank")
  }

  category = variable.find(cell) else fail row.problem(variable.unlisted(cell))
  if not variable.is_trait and variable.categories[category].enrolled == 0 {
    fail row.problem("nobody is enrolled in {variable.name} \"{cell}\"")
  }

  category
}

fn read_answer(row: Row, cell: Str, question: Question) -> Size? {
  if cell.is_empty() { return none }
  choice = question.answers.find_where(answer => answer == cell)
    else fail row.problem("{question.column} \"{cell}\" isn't among the plan's answers")
  choice
}
