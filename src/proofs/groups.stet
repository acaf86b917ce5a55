// Why each name's set has exactly the singles that it stands for.
part of groups

proof fn found_at(members: Map<Text, List<Text>>, name: Text, single: Text, depth: Depth) {
  claim if is_within(members, name, single, depth.groups) { stands_for(members, name, single) }
}

proof fn single_is_itself(members: Map<Text, List<Text>>, name: Text, single: Text) {
  require not members.has(name)
  claim stands_for(members, name, single) == (single == name)
}

proof fn group_is_its_members(members: Map<Text, List<Text>>, group: Text, single: Text) {
  require members.has(group)
  claim stands_for(members, group, single) == any_stands_for(members, members[group], single)

  prove every member in members[group] {
    every depth: Depth {
      if is_within(members, member, single, depth.groups) { stands_for(members, group, single) }
    }
  } by {
    prove is_within(members, member, single, max(depth.groups, 0))
    found_at(members, group, single, Depth { groups: max(depth.groups, 0) + 1 })
  }

  prove every member in members[group] {
    every depth: Depth {
      if is_within(members, member, single, depth.groups - 1) {
        stands_for(members, member, single)
      }
    }
  } by {
    found_at(members, member, single, Depth { groups: depth.groups - 1 })
  }
}

proof fn group_is_exact(
  members: Map<Text, List<Text>>,
  singles: [Text],
  sets: Map<Text, BitSet>,
  group: Text,
  union: BitSet,
) {
  require members.has(group), is_union(union, sets, members[group])
  require every name, set in sets { is_exactly(set, name, members, singles) }
  claim is_exactly(union, group, members, singles)

  prove every single: Text {
    stands_for(members, group, single) == any_stands_for(members, members[group], single)
  } by {
    group_is_its_members(members, group, single)
  }
}
