part of merging

// Each category is fewer steps from its home than its group has members.
spec fn follows_paths(next: [Size?], homes: [Size]) -> Bool {
  every category, home in homes { leads_to(next, category, home, homes.count_of(home) - 1) }
}

spec fn is_merged(before: [Size], after: [Size], from: Size, into: Size) -> Bool {
  after.size == before.size and every at, home in before {
    after[at] == if home == from { into } else { home }
  }
}

proof fn spare_steps(next: [Size?], from: Int, to: Int, steps: Int, more: Int) {
  require leads_to(next, from, to, steps), steps <= more
  decreases steps
  claim leads_to(next, from, to, more)

  if from != to and next[from] is some(into) { spare_steps(next, into, to, steps - 1, more - 1) }
}

proof fn paths_join(next: [Size?], from: Int, via: Int, to: Int, first: Int, second: Int) {
  require first >= 0, second >= 0
  require leads_to(next, from, via, first), leads_to(next, via, to, second)
  decreases first
  claim leads_to(next, from, to, first + second)

  if from == via {
    spare_steps(next, via, to, second, first + second)
  } else if next[from] is some(into) {
    paths_join(next, into, via, to, first - 1, second)
  }
}

proof fn merged_count(before: [Size], after: [Size], from: Size, into: Size, group: Size) {
  require is_merged(before, after, from, into), from != into, group != from
  decreases before.size
  claim after.count_of(group)
    == before.count_of(group) + if group == into { before.count_of(from) } else { 0 }

  if before.size > 0 {
    merged_count(before[..before.size - 1], after[..after.size - 1], from, into, group)
  }
}

// A member of the merged group goes to its old home, takes one step, and goes on to that one's
// home.
proof fn member_follows_paths(
  next: [Size?],
  before: [Size],
  after: [Size],
  from: Size,
  into: Size,
  category: Int,
) {
  require next.size == before.size, from < next.size, 0 <= category < next.size, from != into
  require next[from] is some(step) and step < before.size and before[step] == into
  require follows_paths(next, before), is_merged(before, after, from, into)
  claim leads_to(next, category, after[category], after.count_of(after[category]) - 1)

  home = before[category]
  merged_count(before, after, from, into, after[category])
  if home != from {
    spare_steps(next, category, home, before.count_of(home) - 1, after.count_of(home) - 1)
  } else if next[from] is some(step) {
    paths_join(next, category, from, into, before.count_of(from) - 1, before.count_of(into))
  }
}
