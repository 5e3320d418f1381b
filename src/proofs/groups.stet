part of groups

// Counting a group's respondents category by category finds each of them once.
proof fn counts_add_up(
  categories: [Size],
  counts: [Size],
  homes: [Size],
  group_of: [Size],
  home: Int,
  group: Int,
) {
  require group_of.size == categories.size, counts.size == homes.size
  require every at, count in counts { count == categories.count(each => each == at) }
  require every at, category in categories {
    category < homes.size and (homes[category] == home) == (group_of[at] == group)
  }

  decreases categories.size
  claim group_of.count(each => each == group) == merging.group_size(counts, homes, home)

  if categories.last() is some(category) {
    last = categories.size - 1
    earlier = counts.with_item_at(category, counts[category] - 1)
    counts_add_up(categories[..last], earlier, homes, group_of[..last], home, group)
    sum_differs_at(
      range_list(0, homes.size),
      category,
      at => if homes[at] == home { counts[at] } else { 0 },
      at => if homes[at] == home { earlier[at] } else { 0 },
    )
  }
}
