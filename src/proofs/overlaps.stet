part of overlaps

// Whether the small cuts are the choices that have too few people on just one side.
spec fn stands_for(
  graph: Graph,
  first: Division,
  second: Division,
  answers: [Size?],
  minimum: Int,
) -> Bool {
  every cut: Cut {
    choice = choice_of(cut, first.is_withheld.size, second.is_withheld.size)
    cuts.is_small(graph.links, cut, minimum)
      == (0 < on_one_side(choice, first.group_of, second.group_of, answers, answers.size) < minimum)
  }
}

// Whether a printed group is its own home, and the withheld ones share one among them.
spec fn pools(homes: [Size], is_withheld: [Bool], first_node: Int) -> Bool {
  homes.size == is_withheld.size and every group, home in homes {
    if is_withheld[group] {
      is_marked(is_withheld, home - first_node) and every other, also in is_withheld {
        if also { homes[other] == home }
      }
    } else {
      home == first_node + group
    }
  }
}

proof fn pooling_keeps_choices(
  graph: Graph,
  first: [Bool],
  second: [Bool],
  homes: [Size],
  pooled: Graph,
  limit: Int,
) {
  require homes.size == graph.nodes, homes.size == first.size + second.size
  require pools(homes[..first.size], first, 0), pools(homes[first.size..], second, first.size)
  require every cut: Cut {
    cuts.crossing(pooled.links, cut) == cuts.crossing(graph.links, cuts.following(homes, cut))
  }

  claim cuts_between(graph, first, second, limit)
    == any cut: Cut { cuts.is_small(pooled.links, cut, limit) }

  prove every cut: Cut {
    if is_revealing(cut, graph, first, second, limit) { cuts.is_small(pooled.links, cut, limit) }
  } by {
    prove every node, home in homes { cut.has(node) == cut.has(home) }

    prove cuts.crossing(graph.links, cuts.following(homes, cut)) == cuts.crossing(graph.links, cut)
  }
}

proof fn cut_is_clash(
  graph: Graph,
  first: Division,
  first_withheld: [Bool],
  second: Division,
  second_withheld: [Bool],
  answers: [Size?],
  minimum: Int,
) {
  require first_withheld.size == first.is_withheld.size,
    second_withheld.size == second.is_withheld.size
  require stands_for(graph, first, second, answers, minimum)
  claim cuts_between(graph, first_withheld, second_withheld, minimum)
    == clash(first.group_of, first_withheld, second.group_of, second_withheld, answers, minimum)

  prove every choice: Choice {
    if keeps_withheld_together(choice.first, first_withheld)
        and keeps_withheld_together(choice.second, second_withheld)
        and 0
          < on_one_side(choice, first.group_of, second.group_of, answers, answers.size)
          < minimum {
      cuts_between(graph, first_withheld, second_withheld, minimum)
    }
  } by {
    cut = Cut { side: choice.first + choice.second }
    prove choice_of(cut, first.is_withheld.size, second.is_withheld.size) == choice
  }
}

proof fn cuts_are_clashes(
  own: Division,
  is_withheld: [Bool],
  others: [Division],
  overlaps: [Overlap],
  context: Context,
) {
  require is_withheld.size == own.is_withheld.size, overlaps.size == others.size
  require clashes.are_compared_as(others, context.earlier, context.groupings)
  require every at, other in others {
    overlaps[at].other_withheld == other.is_withheld
      and stands_for(overlaps[at].graph, own, other, context.answers, context.minimum)
  }

  claim cuts_any(is_withheld, overlaps, context.minimum)
    == clashes.clashes_with_any(own.group_of, is_withheld, context)

  Context { answers, minimum, .. } = context
  prove every at, other in others {
    cuts_between(overlaps[at].graph, is_withheld, other.is_withheld, minimum)
      == clash(own.group_of, is_withheld, other.group_of, other.is_withheld, answers, minimum)
  } by {
    cut_is_clash(overlaps[at].graph, own, is_withheld, other, other.is_withheld, answers, minimum)
  }
}
