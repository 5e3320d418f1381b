// Decides which of a breakdown's groups are withheld. It counts people, and never sees a weight.
part proofs/withholding

import ./breakdowns { Breakdown, Subtotal }
import ./clashes
import ./context { Context }
import ./leaks { PrintedParts }
import ./overlaps { Overlap }
import ./pieces
import ./plan { Minimum }

// Whether the groups are withheld so that neither the overall result, an earlier breakdown, a leak
// nor a piece reveals a result from too few. No other group is withheld.
pub spec fn follows_rules(
  breakdown: Breakdown,
  is_withheld: [Bool],
  counts: [Int],
  context: Context,
) -> Bool {
  minimum = context.minimum
  is_safe_to_subtract(counts, is_withheld, minimum) and match breakdown {
    :plain(_) => is_settled(breakdown, is_withheld, withheld_alone(counts, minimum), context)
    :crossed(_) => is_settled(breakdown, is_withheld, counts.map(count => count < minimum), context)
    :subtotal(subtotal) => {
      is_too_fine = divides_too_finely(subtotal, context)
      is_withheld == withheld_alone(counts, minimum).map(withheld => withheld or is_too_fine)
    }
  }
}

// Whether the withheld groups together hold nobody or at least the minimum, if any group is
// printed.
spec fn is_safe_to_subtract(counts: [Int], is_withheld: [Bool], minimum: Int) -> Bool {
  if counts.size != is_withheld.size { return false }
  hidden = range_list(0, counts.size).sum(at => if is_withheld[at] { counts[at] } else { 0 })
  is_withheld.all(each => each) or not 0 < hidden < minimum
}

// The groups that are withheld whatever the other breakdowns are. They're those with too few
// answers, and if those would be revealed, the first of the smallest others.
spec fn withheld_alone(counts: [Int], minimum: Int) -> [Bool] {
  hidden = counts.sum(each => if each < minimum { each } else { 0 })
  range_list(0, counts.size).map(group => {
    counts[group] < minimum or (0 < hidden < minimum and is_smallest(counts, group, minimum))
  })
}

spec fn is_smallest(counts: [Int], group: Int, minimum: Int) -> Bool {
  0 <= group < counts.size and every other, count in counts {
    count < minimum or count > counts[group] or (count == counts[group] and other >= group)
  }
}

// Whether a breakdown that prints anything neither leaks nor clashes with an earlier one, and it
// withholds just the groups that it would `alone`, and others that would each make a leak or a
// clash if they were printed.
spec fn is_settled(
  breakdown: Breakdown,
  is_withheld: [Bool],
  alone: [Bool],
  context: Context,
) -> Bool {
  is_withheld.size == alone.size
    and (is_withheld.all(each => each) or not leaks_or_clashes(breakdown, is_withheld, context))
    and every group, withheld in is_withheld {
      if alone[group] {
        withheld
      } else if withheld {
        if_printed = is_withheld.with_item_at(group, false)
        leaks_or_clashes(breakdown, if_printed, context)
      }
    }
}

spec fn leaks_or_clashes(breakdown: Breakdown, is_withheld: [Bool], context: Context) -> Bool {
  leaks.would_leak(breakdown, is_withheld, context)
    or clashes.clashes_with_any(
      breakdowns.placement(breakdown, context.groupings),
      is_withheld,
      context,
    )
}

// Whether, with a subtotal printed, a piece would hold too few answers or the pieces would clash.
spec fn divides_too_finely(subtotal: Subtotal, context: Context) -> Bool {
  own = pieces.if_printed(subtotal, context) else return true
  pieces.any_is_small(own, context.answers, context.minimum)
    or clashes.clashes_with_any(own.group_of, own.is_withheld, context)
}

// Says which groups to withhold, given how many answered in each.
pub fn decide(breakdown: Breakdown, counts: [Int], context: Context) -> List<Bool> {
  proved require context.has_counts(breakdown, counts)

  claim follows_rules(breakdown, result, counts, context)
  claim result.size == counts.size
    and every group, count in counts { result[group] or count >= context.minimum }

  minimum = context.minimum
  match breakdown {
    :plain(_) => settle(breakdown, choose_withheld(counts, minimum), counts, context)

    // Cells need no smallest other one. If subtracting them from the overall result revealed too
    // few, they'd clash with their parts.
    :crossed(_) => {
      is_withheld = settle(breakdown, counts.map(count => count < minimum), counts, context)
      proof unsafe_subtraction_clashes(breakdown, is_withheld, counts, context)
      is_withheld
    }
    :subtotal(subtotal) => {
      is_too_fine = makes_unsafe_pieces(subtotal, context)
      choose_withheld(counts, minimum).map(withheld => withheld or is_too_fine)
    }
  }
}

// Says which groups a breakdown withholds by itself, given how many answered in each.
//
// Subtracting the printed groups from the overall result gives the result for the withheld ones
// together. If that would be based on too few, the smallest other group is withheld with them.
fn choose_withheld(counts: [Int], minimum: Minimum) -> List<Bool> {
  require every count in counts { count >= 0 }

  claim result.size == counts.size
  claim every group, count in counts {
    if count < minimum { result[group] }
  }

  claim is_safe_to_subtract(counts, result, minimum)
  claim result == withheld_alone(counts, minimum)

  var is_withheld = counts.map(count => count < minimum)
  if 0 < counts.sum(count => if count < minimum { count } else { 0 }) < minimum {
    smallest =
      counts.find_min_by(count => (count < minimum, count)) else panic("a group is too small")
    is_withheld[smallest] = true
  }

  is_withheld
}

// Says which groups to withhold, so that the breakdown neither leaks nor clashes with an earlier
// one. `alone` has those that would be withheld anyway, and `counts` has how many answered in each.
fn settle(breakdown: Breakdown, alone: [Bool], counts: [Int], context: Context) -> List<Bool> {
  require counts.size == alone.size
  proved require context.has_counts(breakdown, counts)
  proved require every group, count in counts { alone[group] or count >= context.minimum }

  claim is_settled(breakdown, result, alone, context)
  claim clashes.can_compare_all(context)

  parts = leaks.printed_parts(breakdown, context.earlier)
  own = breakdown.to_division(alone, context.groupings)
  others = overlaps.with_earlier(own, context)
  prove every marks: List<Bool> {
    leaks.cuts_cells(marks, parts, counts, context.minimum)
      == leaks.would_leak(breakdown, marks, context)
  } by {
    if breakdown is :crossed(named) and parts is some(printed) {
      first = context.groupings[named.first]
      second = context.groupings[named.second]
      leaks.cut_is_leak(
        own.group_of, marks, counts, first, second, printed, context.answers, context.minimum,
      )
    }
  }

  // README.md's rule is to withhold the smallest groups until the breakdown is safe, and then try
  // them again, last first. Trying every group from the largest comes to the same, since the ones
  // that the rule never withholds are all safe.
  positions = List.filled_by(alone.size, group => Size(group))
  by_size = positions.filter(group => not alone[group]).sorted_by(group => counts[group])
  risks = Risks { parts, counts, others, minimum: context.minimum }
  var is_withheld = List.filled(alone.size, true)
  print_safe_groups(edit is_withheld, by_size.reversed(), risks)
  is_withheld
}

// What a breakdown could leak or clash with.
data Risks { parts: PrintedParts?, counts: List<Int>, others: List<Overlap>, minimum: Int }
  where every count in counts { count >= 0 }

// Prints each candidate in turn, unless that would make a leak or a clash. Printing more never ends
// either, so if they're all safe together, there's no need to try them one at a time.
fn print_safe_groups(edit is_withheld: List<Bool>, candidates: [Size], risks: Risks) {
  proved require is_withheld.size == risks.counts.size
  proved require every group in candidates {
    group < risks.counts.size and risks.counts[group] >= risks.minimum
  }

  claim prints_only(candidates, old is_withheld, is_withheld)
  claim is_withheld == old is_withheld or not is_unsafe(is_withheld, risks)
  claim every group in candidates {
    if is_withheld[group] { is_unsafe(is_withheld.with_item_at(group, false), risks) }
  }

  var tried = copy is_withheld
  for group in candidates { tried[group] = false }
  if not leaks.has_leak(tried, risks.parts, risks.counts, risks.minimum)
      and not overlaps.has_clash(tried, risks.others, risks.minimum) {
    is_withheld = tried
  } else if candidates.size > 1 {
    half = candidates.size / 2
    print_safe_groups(edit is_withheld, candidates[..half], risks)
    spec midway = is_withheld
    print_safe_groups(edit is_withheld, candidates[half..], risks)
    prove every group in candidates[..half] {
      if is_withheld[group] { is_unsafe(is_withheld.with_item_at(group, false), risks) }
    } by {
      printing_keeps_risks(
        midway.with_item_at(group, false),
        is_withheld.with_item_at(group, false),
        risks,
      )
    }
  }
}

fn makes_unsafe_pieces(subtotal: Subtotal, context: Context) -> Bool {
  claim result == divides_too_finely(subtotal, context)

  own = pieces.divide_with(subtotal, context)
  if pieces.has_small_piece(own, context.answers, context.minimum) { return true }

  // These include the variable's own earlier pieces, which only a small piece could clash with.
  overlaps.has_clash(own.is_withheld, overlaps.with_earlier(own, context), context.minimum)
}
