// The survey's responses, with one row for each respondent.
import ./enrollment { Enrollment, Variable }
import ./input { Row }

// `categories` has a position among each variable's categories, in the enrollment's order.
pub data Respondent { categories: List<Size> }

pub fn parse(text: Str, enrollment: Enrollment) -> List<Respondent> {
  var respondents = List<Respondent>()
  input.each_row(text, enrollment.variables.map(variable => variable.name), row => {
    var categories = List<Size>()
    for at, variable in enrollment.variables {
      categories.push(read_category(row, row.cells[at], variable))
    }

    respondents.push(Respondent { categories })
  })

  respondents
}

fn read_category(row: Row, cell: Str, variable: Variable) -> Size {
  if cell.is_empty() { fail row.problem("{variable.name} is blank") }
  category = variable.find(cell)
    else fail row.problem("{variable.name} \"{cell}\" isn't in the enrollment totals")
  if variable.categories[category].enrolled == 0 {
    fail row.problem("nobody is enrolled in {variable.name} \"{cell}\"")
  }

  category
}
