part of clashes

// How many of the first `count` respondents answered, and are in a marked group.
spec fn marked_total(marks: [Bool], answers: [Size?], group_of: [Size], count: Int) -> Int {
  range_list(0, marks.size).sum(group => if marks[group] {
    groups.answered_in(answers, group_of, group, count)
  } else {
    0
  })
}

// If the people on just one side of a choice are those in the marked groups, then the groups'
// counts add up to them.
pub proof fn marked_are_on_one_side(
  marks: [Bool],
  answers: [Size?],
  group_of: [Size],
  choice: Choice,
  first: [Size],
  second: [Size],
  counted: [Size?],
  count: Int,
) {
  require 0 <= count <= answers.size, counted.size == answers.size, group_of.size == answers.size
  require first.size == answers.size, second.size == answers.size
  require every at, group in group_of {
    is_apart = is_marked(choice.first, first[at]) != is_marked(choice.second, second[at])
    (answers[at] is not none and is_marked(marks, group)) == (counted[at] is not none and is_apart)
  }

  decreases count
  claim marked_total(marks, answers, group_of, count)
    == on_one_side(choice, first, second, counted, count)

  if count > 0 {
    marked_are_on_one_side(marks, answers, group_of, choice, first, second, counted, count - 1)
    if group_of[count - 1] < marks.size {
      sum_differs_at(
        range_list(0, marks.size),
        group_of[count - 1],
        group => if marks[group] { groups.answered_in(answers, group_of, group, count) } else { 0 },
        group => if marks[group] {
          groups.answered_in(answers, group_of, group, count - 1)
        } else {
          0
        },
      )
    }
  }
}

// Withheld groups that hold too few clash with any breakdown: choose them, and nothing of the
// other.
pub proof fn too_few_withheld_clash(
  group_of: [Size],
  is_withheld: [Bool],
  counts: [Int],
  other: Division,
  answers: [Size?],
  minimum: Int,
) {
  require groups.counts_answers(counts, group_of, answers), is_withheld.size == counts.size
  require other.group_of.size == answers.size
  claim if 0
      < range_list(0, counts.size).sum(at => if is_withheld[at] { counts[at] } else { 0 })
      < minimum {
    clash(group_of, is_withheld, other.group_of, other.is_withheld, answers, minimum)
  }

  choice = Choice { first: is_withheld, second: other.is_withheld.map(_ => false) }
  marked_are_on_one_side(
    is_withheld, answers, group_of, choice, group_of, other.group_of, answers, answers.size,
  )
}
