// Finds clashes, by searching a graph of how two breakdowns overlap.
//
// The graph has a node for each group of the first breakdown, and then for each of the second. A
// link is the people who answered and are in both of its groups. So a choice of groups is a cut,
// and the people on just one side are the links that cross it.
part proofs/overlaps

import ./breakdowns { Division }
import ./clashes { Choice, clash, is_marked, keeps_withheld_together, on_one_side }
import ./context { Context }
import ./cuts { Cut, Graph, Link }

// A breakdown's graph with an earlier one, and which of that one's groups are withheld.
pub data Overlap { graph: Graph, other_withheld: List<Bool> }

// The groups that are on one side of a cut, given how many each breakdown has.
pub spec fn choice_of(cut: Cut, first_size: Int, second_size: Int) -> Choice {
  Choice {
    first: range_list(0, first_size).map(group => cut.has(group)),
    second: range_list(0, second_size).map(group => cut.has(first_size + group)),
  }
}

// Whether a cut leaves one breakdown's withheld groups on the same side.
pub spec fn spares(cut: Cut, is_withheld: [Bool], first_node: Int) -> Bool {
  every group, withheld in is_withheld {
    every other, also in is_withheld {
      if withheld and also { cut.has(first_node + group) == cut.has(first_node + other) }
    }
  }
}

// A clash, in the graph's terms.
spec fn is_revealing(cut: Cut, graph: Graph, first: [Bool], second: [Bool], limit: Int) -> Bool {
  spares(cut, first, 0)
    and spares(cut, second, first.size)
    and cuts.is_small(graph.links, cut, limit)
}

pub spec fn cuts_between(graph: Graph, first: [Bool], second: [Bool], limit: Int) -> Bool {
  any cut: Cut { is_revealing(cut, graph, first, second, limit) }
}

pub spec fn cuts_any(is_withheld: [Bool], overlaps: [Overlap], limit: Int) -> Bool {
  any overlap in overlaps {
    cuts_between(overlap.graph, is_withheld, overlap.other_withheld, limit)
  }
}

// Returns a breakdown's overlaps with those above it. They serve whichever groups it withholds.
pub fn with_earlier(own: Division, context: Context) -> List<Overlap> {
  claim every is_withheld: List<Bool> {
    if is_withheld.size == own.is_withheld.size {
      cuts_any(is_withheld, result, context.minimum)
        == clashes.clashes_with_any(own.group_of, is_withheld, context)
    }
  }

  claim clashes.can_compare_all(context)

  others = clashes.divisions_of(context.earlier, context.groupings)
  overlaps = others.map(other => Overlap {
    graph: graph_of(own, other, context.answers, context.minimum),
    other_withheld: other.is_withheld,
  })

  prove every is_withheld: List<Bool> {
    if is_withheld.size == own.is_withheld.size {
      cuts_any(is_withheld, overlaps, context.minimum)
        == clashes.clashes_with_any(own.group_of, is_withheld, context)
    }
  } by {
    cuts_are_clashes(own, is_withheld, others, overlaps, context)
  }

  overlaps
}

fn graph_of(first: Division, second: Division, answers: [Size?], minimum: Int) -> Graph {
  require first.group_of.size == answers.size, second.group_of.size == answers.size

  claim stands_for(result, first, second, answers, minimum)

  // A link's two ends are packed into one key, which is quicker to look up than a pair.
  nodes = first.is_withheld.size + second.is_withheld.size
  base = nodes + 1  // This is above every node, and is never 0.
  var shared = Map<Size, Int>()
  for respondent, answer in answers {
    invariant every cut: Cut {
      choice = choice_of(cut, first.is_withheld.size, second.is_withheld.size)
      crossing = shared.entry_list().sum(entry => {
        if cut.has(entry.key / base) != cut.has(entry.key % base) { entry.value } else { 0 }
      })

      crossing == on_one_side(choice, first.group_of, second.group_of, answers, respondent)
    }

    if answer is none { continue }
    from = first.group_of[respondent]
    to = first.is_withheld.size + second.group_of[respondent]
    key = from * base + to
    prove key / base == from and key % base == to
    shared.increment(key)
  }

  links = shared.map((key, size) => Link { from: key / base, to: key % base, size })
  Graph { nodes, links }.simplified(minimum)
}

pub fn has_clash(is_withheld: [Bool], overlaps: [Overlap], minimum: Int) -> Bool {
  claim result == cuts_any(is_withheld, overlaps, minimum)

  overlaps.any(overlap => can_reveal(overlap.graph, is_withheld, overlap.other_withheld, minimum))
}

pub fn can_reveal(
  graph: Graph,
  first_withheld: [Bool],
  second_withheld: [Bool],
  minimum: Int,
) -> Bool {
  claim result == cuts_between(graph, first_withheld, second_withheld, minimum)

  homes = pool(first_withheld, 0) + pool(second_withheld, first_withheld.size)
  pooled = graph.merged(homes)
  proof pooling_keeps_choices(graph, first_withheld, second_withheld, homes, pooled, minimum)
  pooled.has_small_cut(minimum)
}

// Returns a home for each group's node, with one for all the withheld groups. The nodes are
// numbered from `first_node`.
fn pool(is_withheld: [Bool], first_node: Size) -> List<Size> {
  claim pools(result, is_withheld, first_node)

  first_withheld = is_withheld.find(true)
  List.filled_by(is_withheld.size, group => {
    first_node + if is_withheld[group] and first_withheld is some(home) { home } else { group }
  })
}
