part of clashes

// Whether a cut puts a cell's row on one side, and its column on the other.
spec fn splits(cut: Cut, cell: Int, rows: Int, columns: Int) -> Bool {
  columns > 0 and cut.has(cell / columns) != cut.has(rows + cell % columns)
}

// How many answered in the withheld cells that a cut splits.
spec fn split_total(cut: Cut, is_withheld: [Bool], counts: [Int], rows: Int, columns: Int) -> Int {
  range_list(0, counts.size).sum(cell => {
    if is_marked(is_withheld, cell) and splits(cut, cell, rows, columns) { counts[cell] } else { 0 }
  })
}

// A leak, in terms of the cells' counts.
spec fn is_leaking(
  cut: Cut,
  is_withheld: [Bool],
  parts: PrintedParts,
  counts: [Int],
  limit: Int,
) -> Bool {
  spares(cut, parts.first, 0)
    and spares(cut, parts.second, parts.first.size)
    and 0 < split_total(cut, is_withheld, counts, parts.first.size, parts.second.size) < limit
}

spec fn cuts_cells(is_withheld: [Bool], parts: PrintedParts?, counts: [Int], limit: Int) -> Bool {
  parts is some(printed) and any cut: Cut { is_leaking(cut, is_withheld, printed, counts, limit) }
}

// Whether the only change is that some groups with enough answers are printed.
spec fn prints_more(is_withheld: [Bool], fewer: [Bool], counts: [Int], limit: Int) -> Bool {
  is_withheld.size == counts.size and fewer.size == counts.size and every group, count in counts {
    fewer[group] == is_withheld[group] or (not fewer[group] and count >= limit)
  }
}

// Printing cells with enough answers never ends a leak, since no small cut could have split them.
proof fn printing_keeps_leak(
  is_withheld: [Bool],
  fewer: [Bool],
  parts: PrintedParts?,
  counts: [Int],
  limit: Int,
) {
  require prints_more(is_withheld, fewer, counts, limit)
  require every count in counts { count >= 0 }
  claim if cuts_cells(is_withheld, parts, counts, limit) { cuts_cells(fewer, parts, counts, limit) }

  if parts is some(printed) {
    prove every cut: Cut {
      if is_leaking(cut, is_withheld, printed, counts, limit) {
        is_leaking(cut, fewer, printed, counts, limit)
      }
    }
  }
}

// How many of the first `count` respondents answered, and are in a marked group.
spec fn marked_total(marks: [Bool], answers: [Size?], group_of: [Size], count: Int) -> Int {
  range_list(0, marks.size).sum(group => if marks[group] {
    groups.answered_in(answers, group_of, group, count)
  } else {
    0
  })
}

// If the people on just one side of a choice are those in the marked groups, then the groups'
// counts add up to them.
proof fn marked_are_on_one_side(
  marks: [Bool],
  answers: [Size?],
  group_of: [Size],
  choice: Choice,
  first: [Size],
  second: [Size],
  counted: [Size?],
  count: Int,
) {
  require 0 <= count <= answers.size, counted.size == answers.size, group_of.size == answers.size
  require first.size == answers.size, second.size == answers.size
  require every at, group in group_of {
    is_apart = is_marked(choice.first, first[at]) != is_marked(choice.second, second[at])
    (answers[at] is not none and is_marked(marks, group)) == (counted[at] is not none and is_apart)
  }

  decreases count
  claim marked_total(marks, answers, group_of, count)
    == on_one_side(choice, first, second, counted, count)

  if count > 0 {
    marked_are_on_one_side(marks, answers, group_of, choice, first, second, counted, count - 1)
    if group_of[count - 1] < marks.size {
      sum_differs_at(
        range_list(0, marks.size),
        group_of[count - 1],
        group => if marks[group] { groups.answered_in(answers, group_of, group, count) } else { 0 },
        group => if marks[group] {
          groups.answered_in(answers, group_of, group, count - 1)
        } else {
          0
        },
      )
    }
  }
}

proof fn split_are_on_one_side(
  cut: Cut,
  cell_of: [Size],
  is_withheld: [Bool],
  counts: [Int],
  first: Grouping,
  second: Grouping,
  answers: [Size?],
) {
  require breakdowns.pairs_up(cell_of, first, second), counts_answers(counts, cell_of, answers)
  claim split_total(cut, is_withheld, counts, first.groups.size, second.groups.size) == on_one_side(
    choice_of(cut, first.groups.size, second.groups.size),
    first.group_of,
    second.group_of,
    only_withheld(answers, cell_of, is_withheld),
    answers.size,
  )

  rows = first.groups.size
  columns = second.groups.size
  marks = range_list(0, counts.size)
    .map(cell => is_marked(is_withheld, cell) and splits(cut, cell, rows, columns))
  counted = only_withheld(answers, cell_of, is_withheld)
  choice = choice_of(cut, rows, columns)
  marked_are_on_one_side(
    marks, answers, cell_of, choice, first.group_of, second.group_of, counted, answers.size,
  )
}

proof fn cut_is_leak(
  cell_of: [Size],
  is_withheld: [Bool],
  counts: [Int],
  first: Grouping,
  second: Grouping,
  parts: PrintedParts,
  answers: [Size?],
  minimum: Int,
) {
  require breakdowns.pairs_up(cell_of, first, second), counts_answers(counts, cell_of, answers)
  require parts.first.size == first.groups.size, parts.second.size == second.groups.size
  claim cuts_cells(is_withheld, parts, counts, minimum) == clash(
    first.group_of,
    parts.first,
    second.group_of,
    parts.second,
    only_withheld(answers, cell_of, is_withheld),
    minimum,
  )

  counted = only_withheld(answers, cell_of, is_withheld)
  prove every cut: Cut {
    if is_leaking(cut, is_withheld, parts, counts, minimum) {
      clash(first.group_of, parts.first, second.group_of, parts.second, counted, minimum)
    }
  } by {
    split_are_on_one_side(cut, cell_of, is_withheld, counts, first, second, answers)
  }

  prove every choice: Choice {
    if keeps_withheld_together(choice.first, parts.first)
        and keeps_withheld_together(choice.second, parts.second)
        and 0
          < on_one_side(choice, first.group_of, second.group_of, counted, answers.size)
          < minimum {
      cuts_cells(is_withheld, parts, counts, minimum)
    }
  } by {
    cut = Cut { side: choice.first + choice.second }
    prove choice_of(cut, first.groups.size, second.groups.size) == choice
    split_are_on_one_side(cut, cell_of, is_withheld, counts, first, second, answers)
  }
}

// Withheld groups that hold too few clash with any breakdown: choose them, and nothing of the
// other.
pub proof fn too_few_withheld_clash(
  group_of: [Size],
  is_withheld: [Bool],
  counts: [Int],
  other: Division,
  answers: [Size?],
  minimum: Int,
) {
  require counts_answers(counts, group_of, answers), is_withheld.size == counts.size
  require other.group_of.size == answers.size
  claim if 0
      < range_list(0, counts.size).sum(at => if is_withheld[at] { counts[at] } else { 0 })
      < minimum {
    clash(group_of, is_withheld, other.group_of, other.is_withheld, answers, minimum)
  }

  choice = Choice { first: is_withheld, second: other.is_withheld.map(_ => false) }
  marked_are_on_one_side(
    is_withheld, answers, group_of, choice, group_of, other.group_of, answers, answers.size,
  )
}
