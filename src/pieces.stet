// A question's printed subtotals of one variable cut the respondents into pieces. People share a
// piece if they're in just the same subtotals, and those in none are a piece too.
import ./groups { Grouping, Subtotal }

// For each subtotal, whether it's of this variable and has this category.
pub spec fn memberships(subtotals: [Subtotal], variable: Int, category: Int) -> [Bool] {
  subtotals.map(subtotal => subtotal.variable == variable and subtotal.categories.has(category))
}

// A piece is numbered as its first category is, so some numbers have nobody.
pub spec fn piece_of(subtotals: [Subtotal], variable: Int, category: Size) -> Size {
  own = memberships(subtotals, variable, category)
  range_list(0, category).find_where(other => memberships(subtotals, variable, other) == own)
    else category
}

// Returns each respondent's piece. `grouping` is the variable's.
pub fn cut(subtotals: [Subtotal], variable: Size, grouping: Grouping) -> List<Size> {
  claim result == grouping.category_of.map(category => piece_of(subtotals, variable, category))

  is_in = List.filled_by(grouping.category_count, category => {
    subtotals.map(subtotal => subtotal.variable == variable and subtotal.categories.has(category))
  })

  numbers = is_in.map(own => is_in.find(own) else panic("a category is like itself"))
  grouping.category_of.map(category => numbers[category])
}
