part of clashes

// The groups that are on one side of a cut, given how many each variable has.
spec fn choice_of(cut: Cut, first_size: Int, second_size: Int) -> Choice {
  Choice {
    first: range_list(0, first_size).map(group => cut.has(group)),
    second: range_list(0, second_size).map(group => cut.has(first_size + group)),
  }
}

// Whether the small cuts are the choices that have too few people on just one side.
spec fn stands_for(
  overlaps: Graph,
  first: Division,
  second: Division,
  answers: [Size?],
  minimum: Int,
) -> Bool {
  every cut: Cut {
    choice = choice_of(cut, first.is_withheld.size, second.is_withheld.size)
    cuts.is_small(overlaps.links, cut, minimum)
      == (0 < on_one_side(choice, first.group_of, second.group_of, answers, answers.size) < minimum)
  }
}

// Whether a cut leaves one breakdown's withheld groups on the same side.
spec fn spares(cut: Cut, is_withheld: [Bool], first_node: Int) -> Bool {
  every group, withheld in is_withheld {
    every other, also in is_withheld {
      if withheld and also { cut.has(first_node + group) == cut.has(first_node + other) }
    }
  }
}

// A clash, in the graph's terms.
spec fn is_revealing(cut: Cut, overlaps: Graph, first: [Bool], second: [Bool], limit: Int) -> Bool {
  spares(cut, first, 0)
    and spares(cut, second, first.size)
    and cuts.is_small(overlaps.links, cut, limit)
}

spec fn cuts_between(overlaps: Graph, first: [Bool], second: [Bool], limit: Int) -> Bool {
  any cut: Cut { is_revealing(cut, overlaps, first, second, limit) }
}

spec fn cuts_any(is_withheld: [Bool], others: [Division], overlaps: [Graph], limit: Int) -> Bool {
  any at in 0..min(others.size, overlaps.size) {
    cuts_between(overlaps[at], is_withheld, others[at].is_withheld, limit)
  }
}

// Whether the divisions are just the breakdowns, as they're compared.
spec fn are_compared_as(
  divisions: [Division],
  breakdowns: [Printed],
  subtotals: [Subtotal],
  groupings: [Grouping],
) -> Bool {
  (every breakdown in breakdowns {
    any division in divisions { as_compared(breakdown, subtotals, groupings) == division }
  })
    and every division in divisions {
      any breakdown in breakdowns { as_compared(breakdown, subtotals, groupings) == division }
    }
}

// Whether a printed group is its own home, and the withheld ones share one among them.
spec fn pools(homes: [Size], is_withheld: [Bool], first_node: Int) -> Bool {
  homes.size == is_withheld.size and every group, home in homes {
    if is_withheld[group] {
      is_marked(is_withheld, home - first_node) and every other, also in is_withheld {
        if also { homes[other] == home }
      }
    } else {
      home == first_node + group
    }
  }
}

proof fn pooling_keeps_choices(
  overlaps: Graph,
  first: [Bool],
  second: [Bool],
  homes: [Size],
  pooled: Graph,
  limit: Int,
) {
  require homes.size == overlaps.nodes, homes.size == first.size + second.size
  require pools(homes[..first.size], first, 0), pools(homes[first.size..], second, first.size)
  require every cut: Cut {
    cuts.crossing(pooled.links, cut) == cuts.crossing(overlaps.links, cuts.following(homes, cut))
  }

  claim cuts_between(overlaps, first, second, limit)
    == any cut: Cut { cuts.is_small(pooled.links, cut, limit) }

  prove every cut: Cut {
    if is_revealing(cut, overlaps, first, second, limit) { cuts.is_small(pooled.links, cut, limit) }
  } by {
    prove every node, home in homes { cut.has(node) == cut.has(home) }

    prove cuts.crossing(overlaps.links, cuts.following(homes, cut))
      == cuts.crossing(overlaps.links, cut)
  }
}

proof fn cut_is_clash(
  overlaps: Graph,
  first: Division,
  first_withheld: [Bool],
  second: Division,
  second_withheld: [Bool],
  answers: [Size?],
  minimum: Int,
) {
  require first_withheld.size == first.is_withheld.size,
    second_withheld.size == second.is_withheld.size
  require stands_for(overlaps, first, second, answers, minimum)
  claim cuts_between(overlaps, first_withheld, second_withheld, minimum)
    == clash(first.group_of, first_withheld, second.group_of, second_withheld, answers, minimum)

  prove every choice: Choice {
    if keeps_withheld_together(choice.first, first_withheld)
        and keeps_withheld_together(choice.second, second_withheld)
        and 0
          < on_one_side(choice, first.group_of, second.group_of, answers, answers.size)
          < minimum {
      cuts_between(overlaps, first_withheld, second_withheld, minimum)
    }
  } by {
    cut = Cut { side: choice.first + choice.second }
    prove choice_of(cut, first.is_withheld.size, second.is_withheld.size) == choice
  }
}

proof fn cuts_are_clashes(
  own: Division,
  is_withheld: [Bool],
  others: [Division],
  overlaps: [Graph],
  context: Context,
) {
  require is_withheld.size == own.is_withheld.size, overlaps.size == others.size
  require are_compared_as(
    others,
    context.earlier,
    pieces.printed_subtotals(context.earlier),
    context.groupings,
  )
  require every at, other in others {
    stands_for(overlaps[at], own, other, context.answers, context.minimum)
  }

  claim cuts_any(is_withheld, others, overlaps, context.minimum)
    == clashes_with_any(own.group_of, is_withheld, context)

  prove every at, other in others {
    cuts_between(overlaps[at], is_withheld, other.is_withheld, context.minimum) == clash(
      own.group_of, is_withheld, other.group_of, other.is_withheld, context.answers,
      context.minimum,
    )
  } by {
    cut_is_clash(
      overlaps[at],
      own,
      is_withheld,
      other,
      other.is_withheld,
      context.answers,
      context.minimum,
    )
  }
}

spec fn is_unsafe(is_withheld: [Bool], risks: Risks) -> Bool {
  cuts_cells(is_withheld, risks.parts, risks.counts, risks.minimum)
    or cuts_any(is_withheld, risks.others, risks.overlaps, risks.minimum)
}

// Whether the only change is that some of the candidates are printed.
spec fn prints_only(candidates: [Size], before: [Bool], after: [Bool]) -> Bool {
  after.size == before.size and every group, withheld in after {
    withheld == before[group] or (not withheld and candidates.has(group))
  }
}

proof fn printing_keeps_risks(is_withheld: [Bool], fewer: [Bool], risks: Risks) {
  require prints_more(is_withheld, fewer, risks.counts, risks.minimum)
  claim if is_unsafe(is_withheld, risks) { is_unsafe(fewer, risks) }

  printing_keeps_leak(is_withheld, fewer, risks.parts, risks.counts, risks.minimum)
}
