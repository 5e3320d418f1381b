// Decides which of one variable's categories are merged. A category is named by its position.
part proofs/merging

// For each category, the one that the office allows it to be merged into, if there is one.
pub type Paths { pub readonly next: List<Size?> }
  claim every step in @next {
    if step is some(into) { into < @next.size }
  }

// Makes paths that allow no merges.
pub fn Paths.new(category_count: Size) -> Paths {
  claim result.next.size == category_count and every step in result.next { step is none }

  Paths { next: List.filled(category_count, none) }
}

pub fn Paths.allow(edit self, from: Size, into: Size) {
  require from < @next.size, into < @next.size
  claim @next == (old @next).with_item_at(from, into)

  @next[from] = into
}

// Whether following the paths from `from` arrives at `to`, in at most this many steps.
pub spec fn leads_to(next: [Size?], from: Int, to: Int, steps: Int) -> Bool {
  decreases steps

  if from == to { return true }
  if steps <= 0 or not 0 <= from < next.size { return false }
  next[from] is some(into) and leads_to(next, into, to, steps - 1)
}

// The respondents in all the categories that have this home.
pub spec fn group_size(counts: [Size], homes: [Size], home: Int) -> Int {
  range_list(0, min(counts.size, homes.size))
    .sum(at => if homes[at] == home { counts[at] } else { 0 })
}

// Returns the home of each category, which is the category that it ends up merged into, or itself.
// `counts` has the number of respondents in each.
pub fn merge_thin(counts: [Size], paths: Paths, thin_below: Int) -> List<Size> {
  require counts.size == paths.next.size

  claim result.size == counts.size
  claim every home in result { home < result.size and result[home] == home }
  claim every category, home in result { leads_to(paths.next, category, home, counts.size) }

  // Only a thin category moves, and a group is left thin only if no path leads out of it.
  claim every category, home in result { home == category or counts[category] < thin_below }
  claim every home in result {
    if group_size(counts, result, home) < thin_below and paths.next[home] is some(into) {
      result[into] == home
    }
  }

  var homes = List.filled_by(counts.size, category => Size(category)), sizes = copy counts
  loop {
    // Each merge takes one allowed step between two groups, which keeps this true.
    invariant follows_paths(paths.next, homes)
    invariant every category, home in homes {
      if home == category {
        counts[home] <= sizes[home] and sizes[home] == group_size(counts, homes, home)
      } else {
        counts[category] < thin_below
      }
    }

    from = next_to_merge(homes, sizes, paths, thin_below) else break
    into = destination(homes, paths, from) else panic("a group that's merged has a destination")

    // A group moves only while it's thin, counting all that has been merged into it so far.
    prove group_size(counts, homes, from) < thin_below
    spec before = homes
    homes = homes.map(home => if home == from { into } else { home })
    sizes[into] += sizes[from]
    prove every category, home in homes {
      leads_to(paths.next, category, home, homes.count_of(home) - 1)
    } by {
      member_follows_paths(paths.next, before, homes, from, into, category)
    }

    prove every group in 0..homes.size {
      if group != from {
        group_size(counts, homes, group)
          == group_size(counts, before, group)
            + if group == into { group_size(counts, before, from) } else { 0 }
      }
    }
  }

  prove every category, home in homes { leads_to(paths.next, category, home, counts.size) } by {
    spare_steps(paths.next, category, home, homes.count_of(home) - 1, counts.size)
  }

  homes
}

// The group that this one's path leads to. A path that has come back into the group leads nowhere.
fn destination(homes: [Size], paths: Paths, group: Size) -> Size? {
  into = homes[try paths.next[group]]
  if into == group { none } else { into }
}

// A thin group waits for the thin groups that lead into it, since they may fill it. Where paths
// form a circle, they'd all wait, so the first goes.
fn next_to_merge(homes: [Size], sizes: [Size], paths: Paths, thin_below: Int) -> Size? {
  require sizes.size == homes.size, paths.next.size == homes.size

  claim if result is some(group) {
    group < homes.size and homes[group] == group and sizes[group] < thin_below
  } else {
    every group, home in homes {
      if home == group and sizes[group] < thin_below and paths.next[group] is some(into) {
        homes[into] == group
      }
    }
  }

  var movable = List<Size>(), is_waiting = List.filled(homes.size, false)
  for group, home in homes {
    if home == group
        and sizes[group] < thin_below
        and destination(homes, paths, group) is some(into) {
      movable.push(group)
      is_waiting[into] = true
    }
  }

  movable.first_where(group => not is_waiting[group]) else movable.first()
}
