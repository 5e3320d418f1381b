// Small surveys for other tests to use.
import ./enrollment { Category, Variable }
import ./groups { Grouping }
import ./merging { Paths }

// A variable with no merges, from its categories' enrollment and each respondent's category.
pub fn grouping(enrolled: [Int], categories: [Size]) -> Grouping {
  variable = Variable {
    name: "v",
    categories: List.filled_by(enrolled.size, at => Category {
      name: "c{at}",
      enrolled: enrolled[at],
    }),
  }

  Grouping.new(variable, categories, Paths.new(enrolled.size), 1)
}

pub fn years() -> Variable {
  Variable {
    name: "year",
    categories: [
      Category { name: "First", enrolled: 40 },
      Category { name: "Senior", enrolled: 50 },
      Category { name: "Fifth", enrolled: 10 },
    ],
  }
}
