// The survey's responses, with one row for each respondent.
import ./enrollment { Enrollment, Variable }
import ./input { Row }
import ./plan { Question }

// `categories` has a position among each variable's categories, in the enrollment's order.
// `answers` has one among each question's answers, or none if the question was skipped.
pub data Respondent { row: Size, categories: List<Size>, answers: List<Size?> }

pub fn parse(text: Str, enrollment: Enrollment, questions: [Question]) -> List<Respondent> {
  var respondents = List<Respondent>()
  variable_columns = enrollment.variables.map(variable => variable.name)
  input.each_row(text, variable_columns + questions.map(question => question.column), row => {
    var categories = List<Size>()
    for at, variable in enrollment.variables {
      categories.push(read_category(row, row.cells[at], variable))
    }

    var answers = List<Size?>()
    for at, question in questions {
      answers.push(read_answer(row, row.cells[variable_columns.size + at], question))
    }

    respondents.push(Respondent { row: row.number, categories, answers })
  })

  respondents
}

fn read_category(row: Row, cell: Str, variable: Variable) -> Size {
  if cell.is_empty() { fail row.problem("{variable.name} is blank") }
  category = variable.find(cell)
    else fail row.problem("{variable.name} \"{cell}\" isn't in the enrollment totals")
  if variable.categories[category].enrolled == 0 {
    fail row.problem("nobody is enrolled in {variable.name} \"{cell}\"")
  }

  category
}

fn read_answer(row: Row, cell: Str, question: Question) -> Size? {
  if cell.is_empty() { return none }
  choice = question.answers.find_where(answer => answer == cell)
    else fail row.problem("{question.column} \"{cell}\" isn't among the plan's answers")
  choice
}
