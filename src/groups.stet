// Gathers the categories of a variable or a trait into groups, by merging the thin ones.
part proofs/groups

import ./enrollment { Variable }
import ./merging { Paths }

// A category, `home`, together with any that were merged into it.
pub data Group { name: Text, home: Size, members: List<Size>, enrolled: Int, respondents: Size }

// A variable or a trait after merging. `group_of` has each respondent's position among the groups,
// and `category_of` has their own category, before any merge.
pub type Grouping {
  pub readonly variable: Text,
  pub readonly groups: List<Group>,
  pub readonly group_of: List<Size>,
  pub readonly category_count: Size,
  pub readonly category_of: List<Size>,
}
  claim @category_count <= Size.max_items()
  claim every category in @category_of { category < @category_count }
  claim every group in @group_of { group < @groups.size }
  claim every at, group in @groups { group.respondents == @group_of.count(each => each == at) }

// Whether each grouping places this many respondents.
pub spec fn are_of(groupings: [Grouping], respondents: Int) -> Bool {
  every grouping in groupings {
    grouping.group_of.size == respondents and grouping.category_of.size == respondents
  }
}

// Whether each of the variable's categories is in exactly one group, even if nobody responded from
// it, and each group's enrollment is that of its categories.
pub spec fn divides(grouping: Grouping, variable: Variable) -> Bool {
  grouping.variable == variable.name
    and (every category in 0..variable.categories.size {
      any at in 0..grouping.groups.size { is_only_in(grouping.groups, category, at) }
    })
    and every group in grouping.groups { group.enrolled == enrolled_in(variable, group.members) }
}

// Whether each respondent is in the group that has their category, and no other group has it.
pub spec fn places_each_once(grouping: Grouping, categories: [Size]) -> Bool {
  grouping.group_of.size == categories.size and every respondent, category in categories {
    is_only_in(grouping.groups, category, grouping.group_of[respondent])
  }
}

// Whether the paths lead from each of a group's categories to its home.
pub spec fn keeps_to_paths(grouping: Grouping, paths: Paths) -> Bool {
  every group in grouping.groups {
    group.members.has(group.home) and every member in group.members {
      merging.leads_to(paths.next, member, group.home, paths.next.size)
    }
  }
}

// Whether only thin categories were moved, and no path leads out of a group that's still thin.
pub spec fn merges_when_thin(
  grouping: Grouping,
  categories: [Size],
  paths: Paths,
  thin_below: Int,
) -> Bool {
  every group in grouping.groups {
    (every member in group.members {
      member == group.home or categories.count(each => each == member) < thin_below
    })
      and if group.respondents < thin_below and paths.next.get(group.home) is some(some(into)) {
        group.members.has(into)
      }
  }
}

// How many of the first `count` respondents are in this group and answered.
pub spec fn answered_in(answers: [Size?], group_of: [Size], group: Int, count: Int) -> Int {
  claim result >= 0

  if not 0 < count <= min(answers.size, group_of.size) { return 0 }
  is_counted = group_of[count - 1] == group and answers[count - 1] is not none
  answered_in(answers, group_of, group, count - 1) + if is_counted { 1 } else { 0 }
}

// Whether `counts` has how many answered in each group.
pub spec fn counts_answers(counts: [Int], group_of: [Size], answers: [Size?]) -> Bool {
  answers.size == group_of.size and every group, count in counts {
    count == answered_in(answers, group_of, group, answers.size)
  }
}

spec fn is_only_in(groups: [Group], category: Int, position: Int) -> Bool {
  every at, group in groups {
    (any member in group.members { member == category }) == (at == position)
  }
}

spec fn enrolled_in(variable: Variable, members: [Size]) -> Int {
  range_list(0, variable.categories.size)
    .sum(at => if members.has(at) { variable.categories[at].enrolled } else { 0 })
}

// `categories` has each respondent's category.
pub fn Grouping.new(
  variable: Variable,
  categories: [Size],
  paths: Paths,
  thin_below: Int,
) -> Grouping {
  require paths.next.size == variable.categories.size
  require every category in categories { category < variable.categories.size }

  claim divides(result, variable)
  claim places_each_once(result, categories) and result.category_of == categories
  claim keeps_to_paths(result, paths)
  claim merges_when_thin(result, categories, paths, thin_below)

  counts = count_each(categories, variable.categories.size)
  homes = merging.merge_thin(counts, paths, thin_below)

  var groups = List<Group>(), position = List.filled(homes.size, Size(0))
  for category, home in homes {
    invariant every earlier in 0..category {
      if homes[earlier] == earlier {
        position[earlier] < groups.size and groups[position[earlier]].home == earlier
      }
    }

    invariant every at, group in groups {
      group.home < category and homes[group.home] == group.home and position[group.home] == at
    }

    invariant every group in groups {
      has_its_members(group, homes)
        and group.enrolled == enrolled_in(variable, group.members)
        and group.respondents == merging.group_size(counts, homes, group.home)
    }

    if home != category { continue }
    position[home] = groups.size
    groups.push(gather(variable, counts, homes, home))
  }

  group_of = categories.map(category => position[homes[category]])
  prove every at, group in groups { group.respondents == group_of.count(each => each == at) } by {
    counts_add_up(categories, counts, homes, group_of, group.home, at)
  }

  prove every category, home in homes { is_only_in(groups, category, position[home]) }
  Grouping {
    variable: variable.name,
    groups,
    group_of,
    category_count: counts.size,
    category_of: categories,
  }
}

// Returns how many respondents each category has, given each respondent's category.
fn count_each(categories: [Size], category_count: Size) -> List<Size> {
  claim result.size == category_count
  claim every category in categories { category < category_count }
  claim every at, count in result { count == categories.count(each => each == at) }

  var counts = List.filled(category_count, Size(0))
  for category in categories { counts[category] += 1 }
  counts
}

spec fn has_its_members(group: Group, homes: [Size]) -> Bool {
  (every member in group.members { member < homes.size and homes[member] == group.home })
    and every category, home in homes {
      if home == group.home { group.members.has(category) }
    }
}

fn gather(variable: Variable, counts: [Size], homes: [Size], home: Size) -> Group {
  require counts.size == homes.size, variable.categories.size == homes.size

  claim result.home == home and has_its_members(result, homes)
  claim result.enrolled == enrolled_in(variable, result.members)
  claim result.respondents == merging.group_size(counts, homes, home)

  members = List.filled_by(homes.size, at => Size(at)).filter(category => homes[category] == home)
  Group {
    name: members.map(member => variable.categories[member].name).join(" + "),
    home,
    members,
    enrolled: members.sum(member => Int(variable.categories[member].enrolled)),
    respondents: members.sum(member => counts[member]),
  }
}
