// A variable after merging. Weights and results use these groups in place of the categories.
import ./enrollment { Variable }
import ./merging { Paths }

// A category, `home`, together with any that were merged into it.
pub data Group { name: Text, home: Size, members: List<Size>, enrolled: Int, respondents: Size }

// `group_of` has each respondent's position among the groups.
pub type Grouping {
  pub readonly variable: Text,
  pub readonly groups: List<Group>,
  pub readonly group_of: List<Size>,
}
  claim every group in @group_of { group < @groups.size }

// `categories` has each respondent's category.
pub fn Grouping.new(
  variable: Variable,
  categories: [Size],
  paths: Paths,
  thin_below: Int,
) -> Grouping {
  require paths.next.size == variable.categories.size
  require every category in categories { category < variable.categories.size }

  // Each respondent is in the group that has their category, and no other group has it.
  claim result.group_of.size == categories.size
  claim every respondent, category in categories {
    every at, group in result.groups {
      group.members.has(category) == (at == result.group_of[respondent])
    }
  }

  claim every group in result.groups {
    group.members.has(group.home) and every member in group.members {
      merging.leads_to(paths.next, member, group.home, paths.next.size)
    }
  }

  var counts = List.filled(variable.categories.size, Size(0))
  for category in categories { counts[category] += 1 }
  homes = merging.merge_thin(counts, paths, thin_below)

  var groups = List<Group>(), position = List.filled(homes.size, Size(0))
  for category, home in homes {
    invariant every earlier in 0..category {
      if homes[earlier] == earlier {
        position[earlier] < groups.size and groups[position[earlier]].home == earlier
      }
    }

    invariant every at, group in groups {
      group.home < category and homes[group.home] == group.home and position[group.home] == at
    }

    invariant every group in groups { has_its_members(group, homes) }

    if home != category { continue }
    position[home] = groups.size
    groups.push(gather(variable, counts, homes, home))
  }

  group_of = categories.map(category => position[homes[category]])
  Grouping { variable: variable.name, groups, group_of }
}

spec fn has_its_members(group: Group, homes: [Size]) -> Bool {
  (every member in group.members { member < homes.size and homes[member] == group.home })
    and every category, home in homes {
      if home == group.home { group.members.has(category) }
    }
}

fn gather(variable: Variable, counts: [Size], homes: [Size], home: Size) -> Group {
  claim result.home == home and has_its_members(result, homes)

  members = List.filled_by(homes.size, at => Size(at)).filter(category => homes[category] == home)
  Group {
    name: members.map(member => variable.categories[member].name).join(" + "),
    home,
    members,
    enrolled: members.sum(member => Int(variable.categories[member].enrolled)),
    respondents: members.sum(member => counts[member]),
  }
}
