part of leaks

// Whether the only change is that some groups with enough answers are printed.
pub spec fn prints_more(is_withheld: [Bool], fewer: [Bool], counts: [Int], limit: Int) -> Bool {
  is_withheld.size == counts.size and fewer.size == counts.size and every group, count in counts {
    fewer[group] == is_withheld[group] or (not fewer[group] and count >= limit)
  }
}

// Printing cells with enough answers never ends a leak, since no small cut could have split them.
pub proof fn printing_keeps_leak(
  is_withheld: [Bool],
  fewer: [Bool],
  parts: PrintedParts?,
  counts: [Int],
  limit: Int,
) {
  require prints_more(is_withheld, fewer, counts, limit)
  require every count in counts { count >= 0 }
  claim if cuts_cells(is_withheld, parts, counts, limit) { cuts_cells(fewer, parts, counts, limit) }

  if parts is some(printed) {
    prove every cut: Cut {
      if is_leaking(cut, is_withheld, printed, counts, limit) {
        is_leaking(cut, fewer, printed, counts, limit)
      }
    }
  }
}

proof fn split_are_on_one_side(
  cut: Cut,
  cell_of: [Size],
  is_withheld: [Bool],
  counts: [Int],
  first: Grouping,
  second: Grouping,
  answers: [Size?],
) {
  require breakdowns.pairs_up(cell_of, first, second)
  require counts.size == first.groups.size * second.groups.size
  require groups.counts_answers(counts, cell_of, answers)
  claim split_total(cut, is_withheld, counts, first.groups.size, second.groups.size) == on_one_side(
    choice_of(cut, first.groups.size, second.groups.size),
    first.group_of,
    second.group_of,
    only_withheld(answers, cell_of, is_withheld),
    answers.size,
  )

  rows = first.groups.size
  columns = second.groups.size
  marks = range_list(0, counts.size)
    .map(cell => is_marked(is_withheld, cell) and splits(cut, cell, rows, columns))
  counted = only_withheld(answers, cell_of, is_withheld)
  choice = choice_of(cut, rows, columns)
  clashes.marked_are_on_one_side(
    marks, answers, cell_of, choice, first.group_of, second.group_of, counted, answers.size,
  )
}

pub proof fn cut_is_leak(
  cell_of: [Size],
  is_withheld: [Bool],
  counts: [Int],
  first: Grouping,
  second: Grouping,
  parts: PrintedParts,
  answers: [Size?],
  minimum: Int,
) {
  require breakdowns.pairs_up(cell_of, first, second)
  require counts.size == first.groups.size * second.groups.size
  require groups.counts_answers(counts, cell_of, answers)
  require parts.first.size == first.groups.size, parts.second.size == second.groups.size
  claim cuts_cells(is_withheld, parts, counts, minimum) == clash(
    first.group_of,
    parts.first,
    second.group_of,
    parts.second,
    only_withheld(answers, cell_of, is_withheld),
    minimum,
  )

  counted = only_withheld(answers, cell_of, is_withheld)
  prove every cut: Cut {
    if is_leaking(cut, is_withheld, parts, counts, minimum) {
      clash(first.group_of, parts.first, second.group_of, parts.second, counted, minimum)
    }
  } by {
    split_are_on_one_side(cut, cell_of, is_withheld, counts, first, second, answers)
  }

  prove every choice: Choice {
    if keeps_withheld_together(choice.first, parts.first)
        and keeps_withheld_together(choice.second, parts.second)
        and 0
          < on_one_side(choice, first.group_of, second.group_of, counted, answers.size)
          < minimum {
      cuts_cells(is_withheld, parts, counts, minimum)
    }
  } by {
    cut = Cut { side: choice.first + choice.second }
    prove choice_of(cut, first.groups.size, second.groups.size) == choice
    split_are_on_one_side(cut, cell_of, is_withheld, counts, first, second, answers)
  }
}
