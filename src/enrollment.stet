// The known enrollment totals, which the weights have to match.
import ./input { Problem }

// The limit is far above any enrollment, and keeps a weight's rounding below half a student.
pub type Headcount = Int where 0 <= it <= 100_000_000

pub data Category { name: Text, enrolled: Headcount }

// A way to divide the students, such as by year. A trait is one that the plan lists. It has no
// totals, so its categories' `enrolled` is 0.
pub data Variable {
  name: Text,
  categories: List<Category>,
  is_trait: Bool = false,
  blank: Size? = none,  // The category that a blank cell counts as.
}

// Each variable's categories add up to `students`.
pub data Enrollment { students: Headcount, variables: List<Variable> }

pub fn Variable.find(self, category: Str) -> Size? {
  claim if result is some(at) { @categories.get(at)?.name == category }

  @categories.find_where(each => each.name == category)
}

// The message for a category that `find` doesn't know.
pub fn Variable.unlisted(self, category: Str) -> Text {
  place = if @is_trait { "among the trait's categories" } else { "in the enrollment totals" }
  "{@name} \"{category}\" isn't {place}"
}

pub fn find(variables: [Variable], name: Str) -> Size? {
  claim if result is some(at) { variables.get(at)?.name == name }

  variables.find_where(each => each.name == name)
}

spec fn are_distinct(names: [Text]) -> Bool {
  every at, name in names {
    every earlier in 0..at { names[earlier] != name }
  }
}

// Reads CSV with the columns variable, category and enrolled, and keeps the file's order.
pub fn parse(text: Str) -> Enrollment {
  claim if succeeds {
    result.students > 0 and every variable in result.variables {
      variable.categories.sum(category => Int(category.enrolled)) == result.students
    }
  }

  // A name means one thing, so a cell can't place a respondent in two categories.
  claim if succeeds {
    are_distinct(result.variables.map(variable => variable.name))
      and every variable in result.variables {
        are_distinct(variable.categories.map(category => category.name))
      }
  }

  var by_variable = Map<Text, Map<Text, Headcount>>()
  input.each_row(text, ["variable", "category", "enrolled"], row => {
    [variable, category, digits] = row.cells else panic("three columns were asked for")
    if variable.is_empty() or category.is_empty() {
      fail row.problem("a total needs a variable and a category")
    }

    enrolled = parse_headcount(digits)
      else fail row.problem("\"{digits}\" isn't a whole number from 0 to 100000000")
    edit totals = by_variable.get_or_insert(variable, Map())
    if totals.has(category) {
      fail row.problem("{variable} \"{category}\" is listed twice")
    }

    totals[category] = enrolled
  })

  variables = by_variable.map((name, totals) => Variable {
    name,
    categories: totals.map((category, enrolled) => Category { name: category, enrolled }),
  })

  Enrollment { students: common_total(variables), variables }
}

fn parse_headcount(digits: Str) -> Headcount? { Headcount.of(try digits.parse_digits(10)) }

fn Variable.total(self) -> Int { @categories.sum(category => Int(category.enrolled)) }

// No weights could match variables that disagree about how many students there are.
fn common_total(variables: [Variable]) -> Headcount {
  first = variables.first() else fail Problem { message: "there are no totals" }
  total = first.total()
  if variables.first_where(variable => variable.total() != total) is some(other) {
    fail Problem {
      message: "{first.name} adds up to {total} students, but {other.name} to {other.total()}",
    }
  }

  if total == 0 { fail Problem { message: "nobody is enrolled" } }
  Headcount.of(total) else fail Problem { message: "more than 100000000 students are enrolled" }
}
