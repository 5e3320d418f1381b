// Finds whether a graph has a small cut: a way to put its nodes on two sides, so that the links
// that cross between them add up to at least 1, but to less than a limit.
part proofs/cuts

import ./frontier { Frontier }

pub type LinkSize = Int where it >= 1

// Links have no direction, and two nodes may have several.
pub data Link { from: Size, to: Size, size: LinkSize }

// The nodes are numbered from 0.
pub data Graph { nodes: Size, links: List<Link> }
  where every link in links {
    link.from < nodes and link.to < nodes and link.from != link.to
  }

// `side` is true for the nodes on one side of the cut.
pub spec data Cut { side: List<Bool> }

pub spec fn Cut.has(self, node: Int) -> Bool { 0 <= node < @side.size and @side[node] }

// What the links that cross a cut add up to.
pub spec fn crossing(links: [Link], cut: Cut) -> Int {
  links.sum(link => if cut.has(link.from) != cut.has(link.to) { Int(link.size) } else { 0 })
}

pub spec fn is_small(links: [Link], cut: Cut, limit: Int) -> Bool {
  0 < crossing(links, cut) < limit
}

// The cut that puts each node on the side where its home is.
pub spec fn following(homes: [Size], cut: Cut) -> Cut {
  Cut { side: homes.map(home => cut.has(home)) }
}

// Moves each node's links to its home, so that no cut can part the nodes that share one.
pub fn Graph.merged(self, homes: [Size]) -> Graph {
  require homes.size == @nodes

  claim result.nodes == @nodes
  claim every cut: Cut {
    crossing(result.links, cut) == crossing(@links, following(homes, cut))
  }

  moved = @links.map(link => Link { from: homes[link.from], to: homes[link.to], size: link.size })
  Graph { nodes: @nodes, links: moved.filter(link => link.from != link.to) }
}

// This is Nagamochi and Ibaraki's method. It merges nodes that no small cut could part, until one
// node's own links are a small cut, or no links are left.
pub fn Graph.has_small_cut(self, limit: Int) -> Bool {
  claim result == any cut: Cut { is_small(@links, cut, limit) }

  var rest = self
  while not rest.links.is_empty() {
    // Merging neither makes a small cut nor hides one.
    invariant can_cut(rest.links, limit) == can_cut(@links, limit)

    links_at = rest.links_by_node()
    if links_at.find_where(links => 0 < links.sum(link => Int(link.size)) < limit) is some(node) {
      proof cut_off_one(rest, node, limit)
      return true
    }

    homes = find_homes(rest, links_at, limit)
    merged = rest.merged(homes)
    proof merging_keeps_small_cuts(rest, homes, merged, limit)
    rest = merged
  }

  false
}

// Returns a graph with the same small cuts, which is quicker to search again and again. In place of
// the links among nodes that no small cut could part, each of them has just one, to their home.
pub fn Graph.simplified(self, limit: LinkSize) -> Graph {
  claim result.nodes == @nodes
  claim every cut: Cut {
    is_small(result.links, cut, limit) == is_small(@links, cut, limit)
  }

  var rest = self, homes = List.filled_by(@nodes, node => Size(node))
  loop {
    invariant rest.nodes == @nodes and homes.size == @nodes and parts_none(@links, homes, limit)
    invariant every home in homes { home < @nodes }

    // `rest` is the graph with each node's links moved to its home.
    invariant every cut: Cut {
      crossing(rest.links, cut) == crossing(@links, following(homes, cut))
    }

    moves = find_homes(rest, rest.links_by_node(), limit)
    merged = rest.merged(moves)
    if merged.links.size == rest.links.size { break }
    proof moves_add_up(self, homes, rest, moves, limit)
    homes = homes.map(home => moves[home])
    rest = merged
  }

  var ties = List<Link>()
  for node, home in homes {
    invariant holds_home(ties, homes[..node], limit)

    if home != node { ties.push(Link { from: node, to: home, size: limit }) }
  }

  proof ties_keep_small_cuts(self, homes, rest.links, ties, limit)
  Graph { nodes: @nodes, links: rest.links + ties }
}

fn Graph.links_by_node(self) -> List<List<Link>> {
  claim result.size == @nodes and every node, links in result { links == touching(@links, node) }

  var links_at = List.filled(@nodes, List<Link>())
  for done, link in @links {
    invariant every node, links in links_at { links == touching(@links[..done], node) }

    links_at[link.from].push(link)
    links_at[link.to].push(link)
  }

  links_at
}

// Gives the same home to some of the nodes that no small cut could part.
//
// It visits the nodes in turn, always taking the one that's most attached to those already visited.
// Parting that node from the one before it takes a cut at least as large as its attachment. The
// last node of a connected part is attached by all of its links, so some node is always merged,
// unless its links are a small cut.
fn find_homes(graph: Graph, links_at: [List<Link>], limit: Int) -> List<Size> {
  proved require links_at.size == graph.nodes
  proved require every node, links in links_at { links == touching(graph.links, node) }

  claim result.size == graph.nodes and every home in result { home < graph.nodes }
  claim parts_none(graph.links, result, limit)

  nodes = graph.nodes
  var homes = List.filled_by(nodes, node => Size(node)), previous: Size? = none
  var waiting = Frontier(nodes)
  for node, links in links_at {
    if not links.is_empty() { waiting.attach(node, 0) }
  }

  loop {
    invariant waiting.attachment.size == nodes and every node, attached in waiting.attachment {
      attached == attached_to(graph.links, waiting.is_visited, node)
    }

    // This is why the order of the visits bounds every cut.
    invariant every cut: Cut { is_in_order(graph.links, waiting.is_visited, previous, cut) }

    spec is_visited = waiting.is_visited
    spec attachment = waiting.attachment
    node = waiting.visit_next() else break
    prove every cut: Cut {
      is_in_order(graph.links, is_visited.with_item_at(node, true), node, cut)
    } by {
      visit_keeps_order(graph, is_visited, previous, node, cut)
    }

    prove every cut: Cut {
      if previous is some(before) and cut.has(before) != cut.has(node) {
        attachment[node] <= crossing(graph.links, cut)
      }
    } by {
      parting_costs_attachment(graph, is_visited, previous, node, cut)
    }

    if waiting.attachment[node] >= limit and previous is some(before) {
      homes[node] = homes[before]
    }

    for done, link in links_at[node] {
      invariant waiting.attachment.size == nodes and every other, attached in waiting.attachment {
        attached == attachment[other] + leading_to(links_at[node][..done], node, other)
      }

      waiting.attach(if link.from == node { link.to } else { link.from }, link.size)
    }

    prove every other, attached in waiting.attachment {
      attached == attached_to(graph.links, is_visited.with_item_at(node, true), other)
    } by {
      visit_attaches(graph, is_visited, node, other)
    }

    previous = node
  }

  homes
}
