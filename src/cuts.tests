import random

fn graph(nodes: Size, links: [(Size, Size, LinkSize)]) -> Graph {
  Graph { nodes, links: links.map(((from, to, size)) => Link { from, to, size }) }
}

test "a cut that no link crosses isn't small" {
  expect not graph(0, []).has_small_cut(5)
  expect not graph(5, [(0, 1, 5), (2, 3, 9)]).has_small_cut(5)
  expect graph(5, [(0, 1, 9), (2, 3, 4)]).has_small_cut(5)
}

test "a cut is the sum of its links, and may have several nodes on each side" {
  square = graph(4, [(0, 1, 9), (1, 2, 2), (2, 3, 9), (3, 0, 2)])
  expect square.has_small_cut(5) and not square.has_small_cut(4)
}

test "a cut can't part nodes that are merged" {
  chain = graph(4, [(0, 1, 9), (1, 2, 1), (2, 3, 9)])
  expect chain.has_small_cut(5) and not chain.merged([0, 1, 2, 0]).has_small_cut(5)
}

fn drawn_graph(seed: u32) -> Graph {
  var rng = random.new(seed), links = List<Link>()
  nodes = 2 + rng.below(8)
  for _ in 0..rng.below(25) {
    from = rng.below(nodes)
    to = (from + 1 + rng.below(nodes - 1)) % nodes
    links.push(Link { from, to, size: 1 + rng.below(3).pow(2) })
  }

  Graph { nodes, links }
}

// Each bit of `sides` puts one node on a side.
fn Graph.every_cut(self) -> List<Int> {
  List.filled_by(1 << @nodes, sides => @links.sum(link => {
    if ((sides >> link.from) & 1) == ((sides >> link.to) & 1) { 0 } else { Int(link.size) }
  }))
}

test "it agrees with trying every cut" (seed: u32) {
  drawn = drawn_graph(seed)
  cuts = drawn.every_cut()
  for limit in 1..20 {
    expect drawn.has_small_cut(limit) == cuts.any(cut => 0 < cut < limit)
  }
}

test "simplifying changes no cut that's below the limit, and makes none" (seed: u32) {
  drawn = drawn_graph(seed)
  cuts = drawn.every_cut()
  for limit in 1..20 {
    simpler = drawn.simplified(limit)
    expect simpler.links.size <= drawn.links.size
    expect simpler.every_cut().map(cut => min(cut, limit)) == cuts.map(cut => min(cut, limit))
  }
}
