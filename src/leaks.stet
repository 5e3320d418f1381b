// Subtracting a crossed breakdown's printed cells from its two parts leaves those parts for just
// the people in its withheld cells. It leaks if what's left of them clashes.
part proofs/leaks

import ./breakdowns { Breakdown }
import ./clashes { Choice, clash, is_marked, keeps_withheld_together, on_one_side }
import ./context { Context, Printed }
import ./cuts { Cut, Graph, Link }
import ./groups { Grouping }
import ./overlaps { choice_of, spares }

// Which groups are withheld in each part of a crossed breakdown.
pub data PrintedParts { first: List<Bool>, second: List<Bool> }

// The answers, as if all but those in the withheld groups had skipped the question.
pub spec fn only_withheld(answers: [Size?], group_of: [Size], is_withheld: [Bool]) -> [Size?] {
  range_list(0, min(answers.size, group_of.size))
    .map(at => if is_marked(is_withheld, group_of[at]) { answers[at] } else { none })
}

// Whether a breakdown is crossed, and leaks with its parts as they were last printed.
pub spec fn would_leak(breakdown: Breakdown, is_withheld: [Bool], context: Context) -> Bool {
  Context { answers, groupings, earlier, minimum } = context
  :crossed(parts) = breakdown else return false
  first = earlier.find_last_where(other => other.breakdown == :plain(parts.first)) else return false
  second =
    earlier.find_last_where(other => other.breakdown == :plain(parts.second)) else return false
  breakdowns.is_of(breakdown, groupings)
    and clash(
      groupings[parts.first].group_of,
      earlier[first].is_withheld,
      groupings[parts.second].group_of,
      earlier[second].is_withheld,
      only_withheld(answers, breakdowns.placement(breakdown, groupings), is_withheld),
      minimum,
    )
}

// Whether a cut puts a cell's row on one side, and its column on the other.
spec fn splits(cut: Cut, cell: Int, rows: Int, columns: Int) -> Bool {
  columns > 0 and cut.has(cell / columns) != cut.has(rows + cell % columns)
}

// How many answered in the withheld cells that a cut splits.
spec fn split_total(cut: Cut, is_withheld: [Bool], counts: [Int], rows: Int, columns: Int) -> Int {
  range_list(0, counts.size).sum(cell => {
    if is_marked(is_withheld, cell) and splits(cut, cell, rows, columns) { counts[cell] } else { 0 }
  })
}

// A leak, in terms of the cells' counts.
spec fn is_leaking(
  cut: Cut,
  is_withheld: [Bool],
  parts: PrintedParts,
  counts: [Int],
  limit: Int,
) -> Bool {
  spares(cut, parts.first, 0)
    and spares(cut, parts.second, parts.first.size)
    and 0 < split_total(cut, is_withheld, counts, parts.first.size, parts.second.size) < limit
}

pub spec fn cuts_cells(
  is_withheld: [Bool],
  parts: PrintedParts?,
  counts: [Int],
  limit: Int,
) -> Bool {
  parts is some(printed) and any cut: Cut { is_leaking(cut, is_withheld, printed, counts, limit) }
}

// Returns none unless the breakdown is crossed.
pub fn printed_parts(breakdown: Breakdown, earlier: [Printed]) -> PrintedParts? {
  :crossed(parts) = breakdown else return none
  PrintedParts {
    first: withheld_in(earlier, parts.first),
    second: withheld_in(earlier, parts.second),
  }
}

fn withheld_in(earlier: [Printed], variable: Size) -> List<Bool> {
  at = earlier.find_last_where(other => other.breakdown == :plain(variable))
    else panic("the plan lists both parts before a crossed breakdown")
  earlier[at].is_withheld
}

pub fn has_leak(is_withheld: [Bool], parts: PrintedParts?, counts: [Int], minimum: Int) -> Bool {
  proved require every count in counts { count >= 0 }

  claim result == cuts_cells(is_withheld, parts, counts, minimum)

  printed = parts else return false
  graph = withheld_overlaps(is_withheld, counts, printed.first.size, printed.second.size)
  overlaps.can_reveal(graph, printed.first, printed.second, minimum)
}

// The overlaps of a crossed breakdown's two parts, among the people in its withheld cells.
fn withheld_overlaps(is_withheld: [Bool], counts: [Int], rows: Size, columns: Size) -> Graph {
  proved require every count in counts { count >= 0 }

  claim every cut: Cut {
    cuts.crossing(result.links, cut) == split_total(cut, is_withheld, counts, rows, columns)
  }

  var links = List<Link>()
  for cell, count in counts {
    invariant every cut: Cut {
      cuts.crossing(links, cut) == split_total(cut, is_withheld, counts[..cell], rows, columns)
    }

    if is_withheld[cell] and count > 0 {
      links.push(Link { from: cell / columns, to: rows + cell % columns, size: count })
    }
  }

  Graph { nodes: rows + columns, links }
}
