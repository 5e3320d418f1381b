// A question's printed subtotals of one variable divide the respondents into pieces. People share a
// piece if they're in just the same subtotals, and those in none are a piece too.
import ./breakdowns { Division, Subtotal }
import ./context { Context, Printed }
import ./groups { Grouping }

pub spec fn printed_subtotals(earlier: [Printed]) -> [Subtotal] {
  earlier
    .filter(other => other.is_withheld.first() == false)
    .filter_map(other => if other.breakdown is :subtotal(subtotal) { some(subtotal) } else { none })
}

// For each subtotal, whether it's of this variable and has this category.
spec fn memberships(subtotals: [Subtotal], variable: Int, category: Size) -> [Bool] {
  subtotals.map(subtotal => subtotal.variable == variable and subtotal.categories.has(category))
}

// A piece is numbered as its first category is, so some numbers have nobody.
pub spec fn piece_of(subtotals: [Subtotal], variable: Int, category: Size) -> Size {
  claim result <= category
  claim memberships(subtotals, variable, result) == memberships(subtotals, variable, category)
  claim every other in 0..result {
    memberships(subtotals, variable, other) != memberships(subtotals, variable, category)
  }

  own = memberships(subtotals, variable, category)
  range_list(0, category).find_where(other => memberships(subtotals, variable, other) == own)
    else category
}

pub proof fn numbers_tell_pieces_apart(
  subtotals: [Subtotal],
  variable: Int,
  first: Size,
  second: Size,
) {
  claim (piece_of(subtotals, variable, first) == piece_of(subtotals, variable, second))
    == every subtotal in subtotals {
      if subtotal.variable == variable {
        subtotal.categories.has(first) == subtotal.categories.has(second)
      }
    }
}

// The pieces that some subtotals divide a variable into. None is withheld.
pub spec fn pieces_of(subtotals: [Subtotal], variable: Int, grouping: Grouping) -> Division {
  Division {
    group_of: grouping.category_of.map(category => piece_of(subtotals, variable, category)),
    is_withheld: range_list(0, grouping.category_count).map(_ => false),
  }
}

// The pieces of a subtotal's variable, if it were printed after the earlier ones.
pub spec fn if_printed(subtotal: Subtotal, context: Context) -> Division? {
  grouping = try context.groupings.get(subtotal.variable)
  pieces_of(printed_subtotals(context.earlier) + [subtotal], subtotal.variable, grouping)
}

// Whether a piece holds at least 1 answer, but fewer than the minimum.
pub spec fn any_is_small(pieces: Division, answers: [Size?], minimum: Int) -> Bool {
  any piece in 0..pieces.is_withheld.size {
    0 < groups.answered_in(answers, pieces.group_of, piece, answers.size) < minimum
  }
}

pub fn subtotals_in(earlier: [Printed]) -> List<Subtotal> {
  claim result == printed_subtotals(earlier)

  earlier
    .filter(other => other.is_withheld.first() == false)
    .filter_map(other => if other.breakdown is :subtotal(subtotal) { some(subtotal) } else { none })
}

// `grouping` is the variable's.
pub fn divide(subtotals: [Subtotal], variable: Size, grouping: Grouping) -> Division {
  claim result == pieces_of(subtotals, variable, grouping)

  is_in = List.filled_by(grouping.category_count, category => {
    subtotals.map(subtotal => subtotal.variable == variable and subtotal.categories.has(category))
  })

  prove every category, own in is_in { own == memberships(subtotals, variable, category) }

  numbers = is_in.map(own => is_in.find(own) else panic("a category is like itself"))
  Division {
    group_of: grouping.category_of.map(category => numbers[category]),
    is_withheld: List.filled(grouping.category_count, false),
  }
}

pub fn divide_with(subtotal: Subtotal, context: Context) -> Division {
  claim if_printed(subtotal, context) == result

  subtotals = subtotals_in(context.earlier) + [subtotal]
  divide(subtotals, subtotal.variable, context.groupings[subtotal.variable])
}

pub fn has_small_piece(pieces: Division, answers: [Size?], minimum: Int) -> Bool {
  claim result == any_is_small(pieces, answers, minimum)

  var counts = List.filled(pieces.is_withheld.size, 0)
  for respondent, answer in answers {
    invariant every piece, count in counts {
      count == groups.answered_in(answers, pieces.group_of, piece, respondent)
    }

    counts[pieces.group_of[respondent]] += if answer is none { 0 } else { 1 }
  }

  counts.any(count => 0 < count < minimum)
}
