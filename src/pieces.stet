// A question's printed subtotals of one variable cut the respondents into pieces. People share a
// piece if they're in just the same subtotals, and those in none are a piece too.
import ./breakdowns { Subtotal }
import ./groups { Grouping }

// For each subtotal, whether it's of this variable and has this category.
spec fn memberships(subtotals: [Subtotal], variable: Int, category: Size) -> [Bool] {
  subtotals.map(subtotal => subtotal.variable == variable and subtotal.categories.has(category))
}

// A piece is numbered as its first category is, so some numbers have nobody.
pub spec fn piece_of(subtotals: [Subtotal], variable: Int, category: Size) -> Size {
  claim result <= category
  claim memberships(subtotals, variable, result) == memberships(subtotals, variable, category)
  claim every other in 0..result {
    memberships(subtotals, variable, other) != memberships(subtotals, variable, category)
  }

  own = memberships(subtotals, variable, category)
  range_list(0, category).find_where(other => memberships(subtotals, variable, other) == own)
    else category
}

pub proof fn numbers_tell_pieces_apart(
  subtotals: [Subtotal],
  variable: Int,
  first: Size,
  second: Size,
) {
  claim (piece_of(subtotals, variable, first) == piece_of(subtotals, variable, second))
    == every subtotal in subtotals {
      if subtotal.variable == variable {
        subtotal.categories.has(first) == subtotal.categories.has(second)
      }
    }
}

// Returns each respondent's piece. `grouping` is the variable's.
pub fn cut(subtotals: [Subtotal], variable: Size, grouping: Grouping) -> List<Size> {
  claim result == grouping.category_of.map(category => piece_of(subtotals, variable, category))

  is_in = List.filled_by(grouping.category_count, category => {
    subtotals.map(subtotal => subtotal.variable == variable and subtotal.categories.has(category))
  })

  prove every category, own in is_in { own == memberships(subtotals, variable, category) }

  numbers = is_in.map(own => is_in.find(own) else panic("a category is like itself"))
  prove every category, number in numbers { number == piece_of(subtotals, variable, category) }

  grouping.category_of.map(category => numbers[category])
}
