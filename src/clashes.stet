// Keeps two breakdowns of a question from revealing, together, a result from too few people.
//
// Choose any groups from one breakdown and any from the other, counting each one's withheld groups
// as one group. Comparing the two sides reveals the answers of the people who are on just one. The
// breakdowns clash if those can number at least 1, but fewer than the minimum.
//
// The printed subtotals of one variable count as one breakdown, whose groups are their pieces.
part proofs/clashes

import ./breakdowns { Breakdown, Division, Subtotal }
import ./context { Context, Printed }
import ./groups { Grouping }
import ./leaks { PrintedParts }
import ./overlaps { Overlap }
import ./pieces

// Which groups are chosen from each of two breakdowns.
pub spec data Choice { first: List<Bool>, second: List<Bool> }

pub spec fn keeps_withheld_together(is_chosen: [Bool], is_withheld: [Bool]) -> Bool {
  is_chosen.size == is_withheld.size and every group in 0..is_chosen.size {
    every other in 0..is_chosen.size {
      if is_withheld[group] and is_withheld[other] { is_chosen[group] == is_chosen[other] }
    }
  }
}

// How many of the first `count` respondents answered, and are on just one side of a choice.
pub spec fn on_one_side(
  choice: Choice,
  first: [Size],
  second: [Size],
  answers: [Size?],
  count: Int,
) -> Int {
  if not 0 < count <= min(answers.size, min(first.size, second.size)) { return 0 }
  is_counted = answers[count - 1] is not none
    and is_marked(choice.first, first[count - 1]) != is_marked(choice.second, second[count - 1])
  on_one_side(choice, first, second, answers, count - 1) + if is_counted { 1 } else { 0 }
}

pub spec fn is_marked(marks: [Bool], group: Int) -> Bool {
  0 <= group < marks.size and marks[group]
}

// Whether two breakdowns clash, given each respondent's group in them and which groups are
// withheld.
pub spec fn clash(
  first: [Size],
  first_withheld: [Bool],
  second: [Size],
  second_withheld: [Bool],
  answers: [Size?],
  minimum: Int,
) -> Bool {
  any choice: Choice {
    keeps_withheld_together(choice.first, first_withheld)
      and keeps_withheld_together(choice.second, second_withheld)
      and 0 < on_one_side(choice, first, second, answers, answers.size) < minimum
  }
}

// A subtotal stands for the pieces that all the printed `subtotals` divide its variable into.
pub spec fn as_compared(
  printed: Printed,
  subtotals: [Subtotal],
  groupings: [Grouping],
) -> Division? {
  if printed.breakdown is :subtotal(subtotal) {
    return pieces.pieces_of(subtotals, subtotal.variable, try groupings.get(subtotal.variable))
  }

  if printed.is_withheld.size != breakdowns.size_of(printed.breakdown, groupings) { return none }
  group_of = breakdowns.placement(printed.breakdown, groupings)
  Division { group_of, is_withheld: printed.is_withheld }
}

pub spec fn clashes_with_any(group_of: [Size], is_withheld: [Bool], context: Context) -> Bool {
  any breakdown in context.earlier {
    as_compared(breakdown, pieces.printed_subtotals(context.earlier), context.groupings)
        is some(other)
      and clash(
        group_of, is_withheld, other.group_of, other.is_withheld, context.answers, context.minimum,
      )
  }
}

// Whether, with a subtotal printed, a piece would hold too few answers or the pieces would clash.
pub spec fn divides_too_finely(subtotal: Subtotal, context: Context) -> Bool {
  own = pieces.if_printed(subtotal, context) else return true
  pieces.any_is_small(own, context.answers, context.minimum)
    or clashes_with_any(own.group_of, own.is_withheld, context)
}

spec fn leaks_or_clashes(breakdown: Breakdown, is_withheld: [Bool], context: Context) -> Bool {
  leaks.would_leak(breakdown, is_withheld, context)
    or clashes_with_any(breakdowns.placement(breakdown, context.groupings), is_withheld, context)
}

// Whether a breakdown that prints anything neither leaks nor clashes with an earlier one, and it
// withholds just the groups that it would `alone`, and others that would each make a leak or a
// clash if they were printed.
pub spec fn is_settled(
  breakdown: Breakdown,
  is_withheld: [Bool],
  alone: [Bool],
  context: Context,
) -> Bool {
  is_withheld.size == alone.size
    and (is_withheld.all(each => each) or not leaks_or_clashes(breakdown, is_withheld, context))
    and every group, withheld in is_withheld {
      if alone[group] {
        withheld
      } else if withheld {
        if_printed = is_withheld.with_item_at(group, false)
        leaks_or_clashes(breakdown, if_printed, context)
      }
    }
}

// Says which groups to withhold, so that the breakdown neither leaks nor clashes with an earlier
// one. `alone` has those that would be withheld anyway, and `counts` has how many answered in each.
pub fn settle(breakdown: Breakdown, alone: [Bool], counts: [Int], context: Context) -> List<Bool> {
  require counts.size == alone.size
  proved require counts.size == breakdowns.size_of(breakdown, context.groupings)
  proved require groups.counts_answers(
    counts,
    breakdowns.placement(breakdown, context.groupings),
    context.answers,
  )
  proved require every group, count in counts { alone[group] or count >= context.minimum }

  claim is_settled(breakdown, result, alone, context)
  claim can_compare_all(context)

  parts = leaks.printed_parts(breakdown, context.earlier)
  own = Division { group_of: breakdown.group_of(context.groupings), is_withheld: alone }
  others = overlaps.with_earlier(own, context)
  prove every marks: List<Bool> {
    leaks.cuts_cells(marks, parts, counts, context.minimum)
      == leaks.would_leak(breakdown, marks, context)
  } by {
    if breakdown is :crossed(named) and parts is some(printed) {
      first = context.groupings[named.first]
      second = context.groupings[named.second]
      leaks.cut_is_leak(
        own.group_of, marks, counts, first, second, printed, context.answers, context.minimum,
      )
    }
  }

  // README.md's rule is to withhold the smallest groups until the breakdown is safe, and then try
  // them again, last first. Trying every group from the largest comes to the same, since the ones
  // that the rule never withholds are all safe.
  positions = List.filled_by(alone.size, group => Size(group))
  by_size = positions.filter(group => not alone[group]).sorted_by(group => counts[group])
  risks = Risks { parts, counts, others, minimum: context.minimum }
  var is_withheld = List.filled(alone.size, true)
  print_safe_groups(edit is_withheld, by_size.reversed(), risks)
  is_withheld
}

// What a breakdown could leak or clash with.
data Risks { parts: PrintedParts?, counts: List<Int>, others: List<Overlap>, minimum: Int }
  where every count in counts { count >= 0 }

// Prints each candidate in turn, unless that would make a leak or a clash. Printing more never ends
// either, so if they're all safe together, there's no need to try them one at a time.
fn print_safe_groups(edit is_withheld: List<Bool>, candidates: [Size], risks: Risks) {
  proved require is_withheld.size == risks.counts.size
  proved require every group in candidates {
    group < risks.counts.size and risks.counts[group] >= risks.minimum
  }

  claim prints_only(candidates, old is_withheld, is_withheld)
  claim is_withheld == old is_withheld or not is_unsafe(is_withheld, risks)
  claim every group in candidates {
    if is_withheld[group] { is_unsafe(is_withheld.with_item_at(group, false), risks) }
  }

  var tried = copy is_withheld
  for group in candidates { tried[group] = false }
  if not leaks.has_leak(tried, risks.parts, risks.counts, risks.minimum)
      and not overlaps.has_clash(tried, risks.others, risks.minimum) {
    is_withheld = tried
  } else if candidates.size > 1 {
    half = candidates.size / 2
    print_safe_groups(edit is_withheld, candidates[..half], risks)
    spec midway = is_withheld
    print_safe_groups(edit is_withheld, candidates[half..], risks)
    prove every group in candidates[..half] {
      if is_withheld[group] { is_unsafe(is_withheld.with_item_at(group, false), risks) }
    } by {
      printing_keeps_risks(
        midway.with_item_at(group, false),
        is_withheld.with_item_at(group, false),
        risks,
      )
    }
  }
}

pub fn makes_unsafe_pieces(subtotal: Subtotal, context: Context) -> Bool {
  claim result == divides_too_finely(subtotal, context)

  own = pieces.divide_with(subtotal, context)
  if pieces.has_small_piece(own, context.answers, context.minimum) { return true }

  // These include the variable's own earlier pieces, which only a small piece could clash with.
  overlaps.has_clash(own.is_withheld, overlaps.with_earlier(own, context), context.minimum)
}

// Whether each earlier breakdown can be compared, and has a group for every respondent.
pub spec fn can_compare_all(context: Context) -> Bool {
  subtotals = pieces.printed_subtotals(context.earlier)
  every printed in context.earlier {
    as_compared(printed, subtotals, context.groupings) is some(other)
      and other.group_of.size == context.answers.size
  }
}

// Whether the divisions are just the earlier breakdowns, as they're compared.
pub spec fn are_compared_as(
  divisions: [Division],
  earlier: [Printed],
  groupings: [Grouping],
) -> Bool {
  subtotals = pieces.printed_subtotals(earlier)
  (every printed in earlier {
    any division in divisions { as_compared(printed, subtotals, groupings) == division }
  })
    and every division in divisions {
      any printed in earlier { as_compared(printed, subtotals, groupings) == division }
    }
}

// Returns what a later breakdown is compared with, which has each variable's pieces just once.
pub fn divisions_of(earlier: [Printed], groupings: [Grouping]) -> List<Division> {
  require every other in earlier {
    other.is_withheld.size == other.breakdown.group_count(groupings)
  }

  claim are_compared_as(result, earlier, groupings)

  subtotals = pieces.subtotals_in(earlier)
  var divisions = List<Division>(), divided = List<Size>()
  for other in earlier {
    invariant every variable in divided {
      variable < groupings.size
        and divisions.has(pieces.pieces_of(subtotals, variable, groupings[variable]))
    }

    if other.breakdown is :subtotal(subtotal) {
      if divided.has(subtotal.variable) { continue }
      divided.push(subtotal.variable)
      divisions.push(pieces.divide(subtotals, subtotal.variable, groupings[subtotal.variable]))
    } else {
      group_of = other.breakdown.group_of(groupings)
      divisions.push(Division { group_of, is_withheld: other.is_withheld })
    }
  }

  divisions
}
