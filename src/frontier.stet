// Keeps each node's attachment, so that the most attached one can be found without a search.

data Entry { node: Size, attachment: Int }

// The queue keeps a node's outdated entries too, but they come after its latest.
pub type Frontier {
  pub readonly attachment: List<Int>,
  pub readonly is_visited: List<Bool>,
  queue: Heap<Entry>,
}
  claim @attachment.size == @is_visited.size
  claim is_heap(@queue.items(), comes_first)
  claim every entry in @queue.items() {
    entry.node < @attachment.size and 0 <= entry.attachment <= @attachment[entry.node]
  }

  claim every node, attachment in @attachment {
    attachment >= 0
      and (attachment == 0 or @is_visited[node] or @queue.items().has(Entry { node, attachment }))
  }

fn comes_first(first: Entry, second: Entry) -> Bool { first.attachment > second.attachment }

pub fn Frontier.new(nodes: Size) -> Frontier {
  claim result.attachment.size == nodes
  claim every node, attached in result.attachment { attached == 0 and not result.is_visited[node] }

  Frontier {
    attachment: List.filled(nodes, 0),
    is_visited: List.filled(nodes, false),
    queue: Heap(),
  }
}

// Adds to a node's attachment. A node is visited only if this is called for it, even with 0.
pub fn Frontier.attach(edit self, node: Size, amount: Int) {
  require node < @attachment.size, amount >= 0

  claim @attachment == (old @attachment).with_item_at(node, old @attachment[node] + amount)
  claim @is_visited == old @is_visited

  @attachment[node] += amount
  if not @is_visited[node] {
    @queue.push(Entry { node, attachment: @attachment[node] }, comes_first)
  }
}

// Marks the most attached node as visited, and returns it. It's none if no node is waiting.
pub fn Frontier.visit_next(edit self) -> Size? {
  claim @attachment == old @attachment
  claim if result is some(best) {
    best < @attachment.size
      and not (old @is_visited)[best]
      and @is_visited == (old @is_visited).with_item_at(best, true)
      and every node, attached in @attachment { @is_visited[node] or attached <= @attachment[best] }
  }

  while @queue.pop(comes_first) is some(entry) {
    if @is_visited[entry.node] { continue }
    @is_visited[entry.node] = true
    return entry.node
  }

  none
}
