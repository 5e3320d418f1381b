// Keeps two breakdowns of a question from revealing, together, a result from too few people.
//
// Choose any groups from one breakdown and any from the other, counting each one's withheld groups
// as one group. Comparing the two sides reveals the answers of the people who are on just one. The
// breakdowns clash if those can number at least 1, but fewer than the minimum.
//
// Subtracting a crossed breakdown's printed cells from its two parts leaves those parts for just
// the people in its withheld cells. It leaks if what's left of them clashes.
part proofs/clashes, proofs/leaks

import ./cuts { Cut, Graph, Link }
import ./groups { Grouping }

// A breakdown as it's printed. `is_withheld` has an entry for each of the variable's groups.
pub data Breakdown { variable: Size, is_withheld: List<Bool> }

// Which groups are chosen from each of two breakdowns.
pub spec data Choice { first: List<Bool>, second: List<Bool> }

spec fn keeps_withheld_together(is_chosen: [Bool], is_withheld: [Bool]) -> Bool {
  is_chosen.size == is_withheld.size and every group in 0..is_chosen.size {
    every other in 0..is_chosen.size {
      if is_withheld[group] and is_withheld[other] { is_chosen[group] == is_chosen[other] }
    }
  }
}

// How many of the first `count` respondents answered, and are on just one side of a choice.
spec fn on_one_side(
  choice: Choice,
  first: Grouping,
  second: Grouping,
  answers: [Size?],
  count: Int,
) -> Int {
  if not 0 < count <= min(answers.size, min(first.group_of.size, second.group_of.size)) { return 0 }
  is_counted = answers[count - 1] is not none
    and is_marked(choice.first, first.group_of[count - 1])
      != is_marked(choice.second, second.group_of[count - 1])
  on_one_side(choice, first, second, answers, count - 1) + if is_counted { 1 } else { 0 }
}

spec fn is_marked(marks: [Bool], group: Int) -> Bool { 0 <= group < marks.size and marks[group] }

// Whether two breakdowns clash, given their variables and which of their groups are withheld.
pub spec fn clash(
  first: Grouping,
  first_withheld: [Bool],
  second: Grouping,
  second_withheld: [Bool],
  answers: [Size?],
  minimum: Int,
) -> Bool {
  any choice: Choice {
    keeps_withheld_together(choice.first, first_withheld)
      and keeps_withheld_together(choice.second, second_withheld)
      and 0 < on_one_side(choice, first, second, answers, answers.size) < minimum
  }
}

pub spec fn clashes_with_any(
  grouping: Grouping,
  is_withheld: [Bool],
  earlier: [Breakdown],
  answers: [Size?],
  groupings: [Grouping],
  minimum: Int,
) -> Bool {
  any other in earlier {
    other.variable < groupings.size
      and clash(
        grouping,
        is_withheld,
        groupings[other.variable],
        other.is_withheld,
        answers,
        minimum,
      )
  }
}

// The answers, as if all but those in the withheld groups had skipped the question.
pub spec fn only_withheld(answers: [Size?], grouping: Grouping, is_withheld: [Bool]) -> [Size?] {
  range_list(0, min(answers.size, grouping.group_of.size))
    .map(at => if is_marked(is_withheld, grouping.group_of[at]) { answers[at] } else { none })
}

// Whether a breakdown is crossed, and leaks with its parts as they were last printed.
pub spec fn leaks(
  grouping: Grouping,
  is_withheld: [Bool],
  earlier: [Breakdown],
  answers: [Size?],
  groupings: [Grouping],
  minimum: Int,
) -> Bool {
  parts = grouping.parts else return false
  first = earlier.find_last_where(other => other.variable == parts.first) else return false
  second = earlier.find_last_where(other => other.variable == parts.second) else return false
  parts.first < groupings.size
    and parts.second < groupings.size
    and clash(
      groupings[parts.first],
      earlier[first].is_withheld,
      groupings[parts.second],
      earlier[second].is_withheld,
      only_withheld(answers, grouping, is_withheld),
      minimum,
    )
}

spec fn leaks_or_clashes(
  grouping: Grouping,
  is_withheld: [Bool],
  earlier: [Breakdown],
  answers: [Size?],
  groupings: [Grouping],
  minimum: Int,
) -> Bool {
  leaks(grouping, is_withheld, earlier, answers, groupings, minimum)
    or clashes_with_any(grouping, is_withheld, earlier, answers, groupings, minimum)
}

// Whether a breakdown that prints anything neither leaks nor clashes with an earlier one, and it
// withholds just the groups that it would `alone`, and others that would each make a leak or a
// clash if they were printed.
pub spec fn is_settled(
  grouping: Grouping,
  is_withheld: [Bool],
  alone: [Bool],
  earlier: [Breakdown],
  answers: [Size?],
  groupings: [Grouping],
  minimum: Int,
) -> Bool {
  is_withheld.size == alone.size
    and (is_withheld.all(each => each)
      or not leaks_or_clashes(grouping, is_withheld, earlier, answers, groupings, minimum))
    and every group, withheld in is_withheld {
      if alone[group] {
        withheld
      } else if withheld {
        if_printed = is_withheld.with_item_at(group, false)
        leaks_or_clashes(grouping, if_printed, earlier, answers, groupings, minimum)
      }
    }
}

// Whether `counts` has how many answered in each group.
pub spec fn counts_answers(counts: [Int], grouping: Grouping, answers: [Size?]) -> Bool {
  counts.size == grouping.groups.size
    and answers.size == grouping.group_of.size
    and every group, count in counts {
      count == groups.answered_in(answers, grouping.group_of, group, answers.size)
    }
}

// Says which groups to withhold, so that the breakdown neither leaks nor clashes with an earlier
// one. `alone` has those that would be withheld anyway, and `counts` has how many answered in each.
pub fn settle(
  grouping: Grouping,
  alone: [Bool],
  counts: [Int],
  earlier: [Breakdown],
  answers: [Size?],
  groupings: [Grouping],
  minimum: Int,
) -> List<Bool> {
  require alone.size == grouping.groups.size, counts.size == alone.size
  require every other in earlier {
    other.variable < groupings.size
      and other.is_withheld.size == groupings[other.variable].groups.size
  }

  proved require counts_answers(counts, grouping, answers),
    groups.fits_its_parts(grouping, groupings)
  proved require every group, count in counts { alone[group] or count >= minimum }

  claim is_settled(grouping, result, alone, earlier, answers, groupings, minimum)

  parts = printed_parts(grouping, earlier)
  overlaps = earlier.map(other => overlaps_of(grouping, groupings[other.variable], answers))

  prove every marks: List<Bool> {
    if marks.size == alone.size {
      cuts_any(marks, earlier, overlaps, minimum)
        == clashes_with_any(grouping, marks, earlier, answers, groupings, minimum)
    }
  } by {
    cuts_are_clashes(grouping, marks, earlier, overlaps, answers, groupings, minimum)
  }

  prove every marks: List<Bool> {
    cuts_cells(marks, parts, counts, minimum)
      == leaks(grouping, marks, earlier, answers, groupings, minimum)
  } by {
    if grouping.parts is some(named) and parts is some(printed) {
      first = groupings[named.first]
      second = groupings[named.second]
      cut_is_leak(grouping, marks, counts, first, second, printed, answers, minimum)
    }
  }

  var is_withheld = copy alone, extra = List<Size>()
  while has_leak(is_withheld, parts, counts, minimum)
      or has_clash(is_withheld, earlier, overlaps, minimum) {
    invariant every group, withheld in is_withheld {
      withheld == (alone[group] or extra.has(group))
    }

    invariant every group in extra { group < alone.size and not alone[group] }

    group = smallest_printed(counts, is_withheld) else break
    is_withheld[group] = true
    extra.push(group)
  }

  for at, group in reverse extra {
    invariant is_withheld.all(each => each)
      or not (cuts_cells(is_withheld, parts, counts, minimum)
        or cuts_any(is_withheld, earlier, overlaps, minimum))
    invariant every other, withheld in is_withheld {
      if alone[other] {
        withheld
      } else if withheld and not extra[..at].has(other) {
        if_printed = is_withheld.with_item_at(other, false)
        cuts_cells(if_printed, parts, counts, minimum)
          or cuts_any(if_printed, earlier, overlaps, minimum)
      }
    }

    prove every other in 0..counts.size {
      if cuts_cells(is_withheld.with_item_at(other, false), parts, counts, minimum) {
        both_printed = is_withheld.with_item_at(group, false).with_item_at(other, false)
        cuts_cells(both_printed, parts, counts, minimum)
      }
    } by {
      printing_keeps_leak(is_withheld.with_item_at(other, false), group, parts, counts, minimum)
      prove is_withheld.with_item_at(group, false).with_item_at(other, false)
        == is_withheld.with_item_at(other, false).with_item_at(group, false)
    }

    is_withheld[group] = false
    if has_leak(is_withheld, parts, counts, minimum)
        or has_clash(is_withheld, earlier, overlaps, minimum) {
      is_withheld[group] = true
    }
  }

  is_withheld
}

// On a tie, this is the first. It's none if every group is withheld.
fn smallest_printed(counts: [Int], is_withheld: [Bool]) -> Size? {
  positions = List.filled_by(counts.size, group => Size(group))
  positions.filter(group => not is_withheld[group]).min_by(group => counts[group])
}

// Has a node for each group of the first variable, and then for each of the second. A link is the
// people who answered and are in both of its groups. So a choice of groups is a cut, and the people
// on just one side are the links that cross it.
fn overlaps_of(first: Grouping, second: Grouping, answers: [Size?]) -> Graph {
  require first.group_of.size == answers.size, second.group_of.size == answers.size

  claim stands_for(result, first, second, answers)

  var shared = Map<(Size, Size), Int>()
  for respondent, answer in answers {
    invariant every cut: Cut {
      shared.entry_list()
          .sum(entry => if cut.has(entry.key.0) != cut.has(entry.key.1) { entry.value } else { 0 })
        == on_one_side(
          choice_of(cut, first.groups.size, second.groups.size),
          first,
          second,
          answers,
          respondent,
        )
    }

    if answer is none { continue }
    shared.increment((first.group_of[respondent], first.groups.size + second.group_of[respondent]))
  }

  Graph {
    nodes: first.groups.size + second.groups.size,
    links: shared.map((ends, size) => Link { from: ends.0, to: ends.1, size }),
  }
}

// `overlaps` has this breakdown's overlaps with each of the earlier ones.
fn has_clash(is_withheld: [Bool], earlier: [Breakdown], overlaps: [Graph], minimum: Int) -> Bool {
  require overlaps.size == earlier.size

  claim result == cuts_any(is_withheld, earlier, overlaps, minimum)

  for at, other in earlier {
    if can_reveal(overlaps[at], is_withheld, other.is_withheld, minimum) { return true }
  }

  false
}

// Which groups are withheld in each part of a crossed breakdown.
data PrintedParts { first: List<Bool>, second: List<Bool> }

// Returns none unless the breakdown is crossed.
fn printed_parts(grouping: Grouping, earlier: [Breakdown]) -> PrintedParts? {
  parts = try grouping.parts
  PrintedParts {
    first: withheld_in(earlier, parts.first),
    second: withheld_in(earlier, parts.second),
  }
}

fn withheld_in(earlier: [Breakdown], variable: Size) -> List<Bool> {
  at = earlier.find_last_where(other => other.variable == variable)
    else panic("the plan lists both parts before a crossed breakdown")
  earlier[at].is_withheld
}

fn has_leak(is_withheld: [Bool], parts: PrintedParts?, counts: [Int], minimum: Int) -> Bool {
  proved require every count in counts { count >= 0 }

  claim result == cuts_cells(is_withheld, parts, counts, minimum)

  printed = parts else return false
  overlaps = withheld_overlaps(is_withheld, counts, printed.first.size, printed.second.size)
  can_reveal(overlaps, printed.first, printed.second, minimum)
}

// The overlaps of a crossed breakdown's two parts, among the people in its withheld cells.
fn withheld_overlaps(is_withheld: [Bool], counts: [Int], rows: Size, columns: Size) -> Graph {
  proved require every count in counts { count >= 0 }

  claim every cut: Cut {
    cuts.crossing(result.links, cut) == split_total(cut, is_withheld, counts, rows, columns)
  }

  var links = List<Link>()
  for cell, count in counts {
    invariant every cut: Cut {
      cuts.crossing(links, cut) == split_total(cut, is_withheld, counts[..cell], rows, columns)
    }

    if is_withheld[cell] and count > 0 {
      links.push(Link { from: cell / columns, to: rows + cell % columns, size: count })
    }
  }

  Graph { nodes: rows + columns, links }
}

fn can_reveal(
  overlaps: Graph,
  first_withheld: [Bool],
  second_withheld: [Bool],
  minimum: Int,
) -> Bool {
  claim result == cuts_between(overlaps, first_withheld, second_withheld, minimum)

  homes = pool(first_withheld, 0) + pool(second_withheld, first_withheld.size)
  pooled = overlaps.merged(homes)
  proof pooling_keeps_choices(overlaps, first_withheld, second_withheld, homes, pooled, minimum)
  pooled.has_small_cut(minimum)
}

// Returns a home for each group's node, with one for all the withheld groups. The nodes are
// numbered from `first_node`.
fn pool(is_withheld: [Bool], first_node: Size) -> List<Size> {
  claim pools(result, is_withheld, first_node)

  first_withheld = is_withheld.find(true)
  List.filled_by(is_withheld.size, group => {
    first_node + if is_withheld[group] and first_withheld is some(home) { home } else { group }
  })
}
