// Finds whether a graph has a small cut: a way to put its nodes on two sides, so that the links
// that cross between them add up to at least 1, but to less than a limit.

pub type LinkSize = Int where it >= 1

// Links have no direction, and two nodes may have several.
pub data Link { from: Size, to: Size, size: LinkSize }

// The nodes are numbered from 0.
pub data Graph { nodes: Size, links: List<Link> }
  where every link in links {
    link.from < nodes and link.to < nodes and link.from != link.to
  }

// Moves each node's links to its home, so that no cut can part the nodes that share one.
pub fn Graph.merged(self, homes: [Size]) -> Graph {
  require homes.size == @nodes

  moved = @links.map(link => Link { from: homes[link.from], to: homes[link.to], size: link.size })
  Graph { nodes: @nodes, links: moved.filter(link => link.from != link.to) }
}

// This is Nagamochi and Ibaraki's method. It merges nodes that no small cut could part, until one
// node's own links are a small cut, or no links are left.
pub fn Graph.has_small_cut(self, limit: Int) -> Bool {
  var rest = self
  while not rest.links.is_empty() {
    links_at = rest.links_by_node()
    if links_at.any(links => 0 < links.sum(link => Int(link.size)) < limit) { return true }
    rest = rest.merged(find_homes(links_at, limit))
  }

  false
}

fn Graph.links_by_node(self) -> List<List<Link>> {
  var links_at = List.filled(@nodes, List<Link>())
  for link in @links {
    links_at[link.from].push(link)
    links_at[link.to].push(link)
  }

  links_at
}

// Gives the same home to some of the nodes that no small cut could part.
//
// It visits the nodes in turn, always taking the one that's most attached to those already visited.
// Parting that node from the one before it takes a cut at least as large as its attachment. The
// last node of a connected part is attached by all of its links, so some node is always merged,
// unless its links are a small cut.
fn find_homes(links_at: [List<Link>], limit: Int) -> List<Size> {
  nodes = links_at.size
  var homes = List.filled_by(nodes, node => Size(node)), previous: Size? = none
  var attachment = List.filled(nodes, 0), is_visited = List.filled(nodes, false)
  loop {
    node = most_attached(attachment, is_visited) else break
    if attachment[node] >= limit and previous is some(before) { homes[node] = homes[before] }
    for link in links_at[node] {
      attachment[if link.from == node { link.to } else { link.from }] += link.size
    }

    is_visited[node] = true
    previous = node
  }

  homes
}

// Returns none once every node has been visited.
fn most_attached(attachment: [Int], is_visited: [Bool]) -> Size? {
  require attachment.size == is_visited.size

  var best: Size? = none, most = -1
  for node, attached in attachment {
    if attached > most and not is_visited[node] {
      best = node
      most = attached
    }
  }

  best
}
