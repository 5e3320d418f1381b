// Defines when two breakdowns of a question clash, and what a later one is compared with.
// overlaps.stet has the search for a clash.
//
// Choose any groups from one breakdown and any from the other, counting each one's withheld groups
// as one group. Comparing the two sides reveals the answers of the people who are on just one. The
// breakdowns clash if those can number at least 1, but fewer than the minimum.
//
// The printed subtotals of one variable count as one breakdown, whose groups are their pieces.
part proofs/clashes

import ./breakdowns { Division, Subtotal }
import ./context { Context, Printed }
import ./groups { Grouping }
import ./pieces

// Which groups are chosen from each of two breakdowns.
pub spec data Choice { first: List<Bool>, second: List<Bool> }

pub spec fn keeps_withheld_together(is_chosen: [Bool], is_withheld: [Bool]) -> Bool {
  is_chosen.size == is_withheld.size and every group in 0..is_chosen.size {
    every other in 0..is_chosen.size {
      if is_withheld[group] and is_withheld[other] { is_chosen[group] == is_chosen[other] }
    }
  }
}

// How many of the first `count` respondents answered, and are on just one side of a choice.
pub spec fn on_one_side(
  choice: Choice,
  first: [Size],
  second: [Size],
  answers: [Size?],
  count: Int,
) -> Int {
  if not 0 < count <= min(answers.size, min(first.size, second.size)) { return 0 }
  is_counted = answers[count - 1] is not none
    and is_marked(choice.first, first[count - 1]) != is_marked(choice.second, second[count - 1])
  on_one_side(choice, first, second, answers, count - 1) + if is_counted { 1 } else { 0 }
}

pub spec fn is_marked(marks: [Bool], group: Int) -> Bool {
  0 <= group < marks.size and marks[group]
}

// Whether two breakdowns clash, given each respondent's group in them and which groups are
// withheld.
pub spec fn clash(
  first: [Size],
  first_withheld: [Bool],
  second: [Size],
  second_withheld: [Bool],
  answers: [Size?],
  minimum: Int,
) -> Bool {
  any choice: Choice {
    keeps_withheld_together(choice.first, first_withheld)
      and keeps_withheld_together(choice.second, second_withheld)
      and 0 < on_one_side(choice, first, second, answers, answers.size) < minimum
  }
}

// A subtotal stands for the pieces that all the printed `subtotals` divide its variable into.
pub spec fn as_compared(
  printed: Printed,
  subtotals: [Subtotal],
  groupings: [Grouping],
) -> Division? {
  if printed.breakdown is :subtotal(subtotal) {
    return pieces.pieces_of(subtotals, subtotal.variable, try groupings.get(subtotal.variable))
  }

  if printed.is_withheld.size != breakdowns.size_of(printed.breakdown, groupings) { return none }
  group_of = breakdowns.placement(printed.breakdown, groupings)
  Division { group_of, is_withheld: printed.is_withheld }
}

pub spec fn clashes_with_any(group_of: [Size], is_withheld: [Bool], context: Context) -> Bool {
  Context { answers, groupings, earlier, minimum } = context
  any printed in earlier {
    as_compared(printed, pieces.printed_subtotals(earlier), groupings) is some(other)
      and clash(group_of, is_withheld, other.group_of, other.is_withheld, answers, minimum)
  }
}

// Whether each earlier breakdown can be compared, and has a group for every respondent.
pub spec fn can_compare_all(context: Context) -> Bool {
  subtotals = pieces.printed_subtotals(context.earlier)
  every printed in context.earlier {
    as_compared(printed, subtotals, context.groupings) is some(other)
      and other.group_of.size == context.answers.size
  }
}

// Whether the divisions are just the earlier breakdowns, as they're compared.
pub spec fn are_compared_as(
  divisions: [Division],
  earlier: [Printed],
  groupings: [Grouping],
) -> Bool {
  subtotals = pieces.printed_subtotals(earlier)
  (every printed in earlier {
    any division in divisions { as_compared(printed, subtotals, groupings) == division }
  })
    and every division in divisions {
      any printed in earlier { as_compared(printed, subtotals, groupings) == division }
    }
}

// Returns what a later breakdown is compared with, which has each variable's pieces just once.
pub fn divisions_of(earlier: [Printed], groupings: [Grouping]) -> List<Division> {
  claim are_compared_as(result, earlier, groupings)

  subtotals = pieces.subtotals_in(earlier)
  var divisions = List<Division>(), divided = List<Size>()
  for done, other in earlier {
    invariant every printed in earlier[..done] {
      any division in divisions { as_compared(printed, subtotals, groupings) == division }
    }

    invariant every variable in divided {
      variable < groupings.size
        and divisions.has(pieces.pieces_of(subtotals, variable, groupings[variable]))
    }

    if other.breakdown is :subtotal(subtotal) {
      if divided.has(subtotal.variable) { continue }
      divided.push(subtotal.variable)
      divisions.push(pieces.divide(subtotals, subtotal.variable, groupings[subtotal.variable]))
    } else {
      divisions.push(other.breakdown.to_division(other.is_withheld, groupings))
    }
  }

  divisions
}
