part of cuts

spec fn can_cut(links: [Link], limit: Int) -> Bool {
  any cut: Cut { is_small(links, cut, limit) }
}

spec fn touching(links: [Link], node: Int) -> [Link] {
  links.filter(link => link.from == node or link.to == node)
}

spec fn keeps_home(homes: [Size], cut: Cut) -> Bool {
  every node, home in homes { cut.has(node) == cut.has(home) }
}

// Whether no cut below the limit parts a node from its home.
spec fn parts_none(links: [Link], homes: [Size], limit: Int) -> Bool {
  every cut: Cut {
    if crossing(links, cut) < limit { keeps_home(homes, cut) }
  }
}

proof fn cut_off_one(graph: Graph, node: Size, limit: Int) {
  require node < graph.nodes
  require 0 < touching(graph.links, node).sum(link => Int(link.size)) < limit
  claim can_cut(graph.links, limit)

  cut = Cut { side: range_list(0, graph.nodes).map(other => other == node) }
  prove is_small(graph.links, cut, limit)
}

proof fn merging_keeps_small_cuts(graph: Graph, homes: [Size], merged: Graph, limit: Int) {
  require homes.size == graph.nodes, parts_none(graph.links, homes, limit)
  require every cut: Cut {
    crossing(merged.links, cut) == crossing(graph.links, following(homes, cut))
  }

  claim can_cut(merged.links, limit) == can_cut(graph.links, limit)

  prove every cut: Cut {
    if is_small(graph.links, cut, limit) { is_small(merged.links, cut, limit) }
  }
}

// Moving the nodes to their homes, and those on to theirs, is the same as one move.
proof fn moves_add_up(graph: Graph, homes: [Size], rest: Graph, moves: [Size], limit: Int) {
  require parts_none(graph.links, homes, limit), parts_none(rest.links, moves, limit)
  require every home in homes { home < moves.size }
  require every cut: Cut {
    crossing(rest.links, cut) == crossing(graph.links, following(homes, cut))
  }

  require homes.size == graph.nodes

  claim parts_none(graph.links, homes.map(home => moves[home]), limit)
  claim every cut: Cut {
    following(homes.map(home => moves[home]), cut) == following(homes, following(moves, cut))
  }
}

// Whether the ties cost a cut at least the limit if it parts a node from its home, and else
// nothing.
spec fn holds_home(ties: [Link], homes: [Size], limit: Int) -> Bool {
  every cut: Cut {
    if keeps_home(homes, cut) { crossing(ties, cut) == 0 } else { crossing(ties, cut) >= limit }
  }
}

proof fn ties_keep_small_cuts(graph: Graph, homes: [Size], rest: [Link], ties: [Link], limit: Int) {
  require homes.size == graph.nodes, parts_none(graph.links, homes, limit)
  require every cut: Cut {
    crossing(rest, cut) == crossing(graph.links, following(homes, cut))
  }

  require holds_home(ties, homes, limit)

  claim every cut: Cut {
    is_small(rest + ties, cut, limit) == is_small(graph.links, cut, limit)
  } by {
    prove if keeps_home(homes, cut) { crossing(rest, cut) == crossing(graph.links, cut) }
  }
}

spec fn was_visited(is_visited: [Bool], node: Int) -> Bool {
  0 <= node < is_visited.size and is_visited[node]
}

// Whether a link joins this node to one that has been visited.
spec fn attaches(link: Link, is_visited: [Bool], node: Int) -> Bool {
  (link.from == node and was_visited(is_visited, link.to))
    or (link.to == node and was_visited(is_visited, link.from))
}

spec fn crosses(link: Link, cut: Cut) -> Bool { cut.has(link.from) != cut.has(link.to) }

spec fn attached_to(links: [Link], is_visited: [Bool], node: Int) -> Int {
  links.sum(link => if attaches(link, is_visited, node) { Int(link.size) } else { 0 })
}

// The part of a node's attachment that's to its own side.
spec fn attached_within(links: [Link], is_visited: [Bool], node: Int, cut: Cut) -> Int {
  links.sum(link => {
    if attaches(link, is_visited, node) and not crosses(link, cut) { Int(link.size) } else { 0 }
  })
}

// The part of a cut that's between visited nodes.
spec fn crossed_so_far(links: [Link], is_visited: [Bool], cut: Cut) -> Int {
  links.sum(link => {
    is_passed = was_visited(is_visited, link.from) and was_visited(is_visited, link.to)
    if is_passed and crosses(link, cut) { Int(link.size) } else { 0 }
  })
}

// What those of a node's links that go to `other` add up to.
spec fn leading_to(links: [Link], node: Int, other: Int) -> Int {
  links.sum(link => {
    if (if link.from == node { link.to } else { link.from }) == other { Int(link.size) } else { 0 }
  })
}

// What taking the most attached node keeps true of any cut: a node that's waiting across the cut
// from the previous one is attached to its own side by no more than has been cut so far.
spec fn is_in_order(links: [Link], is_visited: [Bool], previous: Size?, cut: Cut) -> Bool {
  every node, is_done in is_visited {
    if not is_done and not (previous is some(before) and cut.has(before) == cut.has(node)) {
      attached_within(links, is_visited, node, cut) <= crossed_so_far(links, is_visited, cut)
    }
  }
}

proof fn visit_attaches(graph: Graph, is_visited: [Bool], node: Size, other: Int) {
  require node < is_visited.size, not is_visited[node]
  claim attached_to(graph.links, is_visited.with_item_at(node, true), other)
    == attached_to(graph.links, is_visited, other)
      + leading_to(touching(graph.links, node), node, other)
}

// Visiting a node adds the rest of its attachment to what has been cut.
proof fn visit_cuts(graph: Graph, is_visited: [Bool], node: Size, cut: Cut) {
  require node < is_visited.size, not is_visited[node]
  claim crossed_so_far(graph.links, is_visited.with_item_at(node, true), cut)
    == crossed_so_far(graph.links, is_visited, cut)
      + attached_to(graph.links, is_visited, node)
      - attached_within(graph.links, is_visited, node, cut)
}

proof fn parting_costs_attachment(
  graph: Graph,
  is_visited: [Bool],
  previous: Size?,
  node: Size,
  cut: Cut,
) {
  require node < is_visited.size, not is_visited[node]
  require is_in_order(graph.links, is_visited, previous, cut)
  claim if previous is some(before) and cut.has(before) != cut.has(node) {
    attached_to(graph.links, is_visited, node) <= crossing(graph.links, cut)
  }

  visit_cuts(graph, is_visited, node, cut)
}

proof fn visit_keeps_order(
  graph: Graph,
  is_visited: [Bool],
  previous: Size?,
  node: Size,
  cut: Cut,
) {
  require node < is_visited.size, not is_visited[node]
  require is_in_order(graph.links, is_visited, previous, cut)
  require every other, is_done in is_visited {
    is_done
      or attached_to(graph.links, is_visited, other) <= attached_to(graph.links, is_visited, node)
  }

  claim is_in_order(graph.links, is_visited.with_item_at(node, true), node, cut)

  links = graph.links
  visit_cuts(graph, is_visited, node, cut)
  prove attached_within(links, is_visited, node, cut) <= attached_to(links, is_visited, node)
}
