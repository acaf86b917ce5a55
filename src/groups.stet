// Groups of countries or of media, and the single names that each one stands for.
import bitset { BitSet }
import graph

part proofs/groups

// The groups of one kind. A name that's a member, but isn't a group, is a "single".
pub type Groups {
  pub readonly members: Map<Text, List<Text>> = Map(),
  pub readonly singles: List<Text> = [],
  singles_by_name: Map<Text, BitSet> = Map(),  // Positions in `singles`, for groups and singles.
}
  claim every name, set in @singles_by_name { is_exactly(set, name, @members, @singles) }

// Whether the single is the name itself, or is at most `depth` groups inside it.
spec fn is_within(members: Map<Text, List<Text>>, name: Text, single: Text, depth: Int) -> Bool {
  decreases depth

  inner = members.get(name) else return single == name
  depth > 0 and any member in inner { is_within(members, member, single, depth - 1) }
}

spec data Depth { groups: Int }  // Unlike a plain Int, this has no limit.

spec fn stands_for(members: Map<Text, List<Text>>, name: Text, single: Text) -> Bool {
  any depth: Depth { is_within(members, name, single, depth.groups) }
}

spec fn any_stands_for(members: Map<Text, List<Text>>, names: [Text], single: Text) -> Bool {
  any name in names { stands_for(members, name, single) }
}

// Whether the set has the position of each single that the name stands for, and nothing else.
spec fn is_exactly(
  set: BitSet,
  name: Text,
  members: Map<Text, List<Text>>,
  singles: [Text],
) -> Bool {
  (every at: Int {
    set.has(at) == (0 <= at < singles.size and stands_for(members, name, singles[at]))
  })
    and every single: Text {
      if stands_for(members, name, single) { singles.has(single) }
    }
}

// A kind that has no groups has no list of names either, so any name will do.
pub data GroupsByKind {
  countries: Frozen<Groups> = Frozen.of(Groups {}),
  media: Frozen<Groups> = Frozen.of(Groups {}),
}

// Each contains the next, and the last contains the first.
pub data GroupCycle { names: List<Text> }

// Returns the groups, each after those that it contains.
fn innermost_first(members: Map<Text, List<Text>>) -> List<Text> {
  var nesting = List<(Text, Text)>()
  for outer, names in members {
    for inner in names {
      if members.has(inner) { nesting.push((outer, inner)) }
    }
  }

  match graph.dependency_order(members.keys(), nesting) {
    :sorted(groups) => groups
    :cycle(names) => fail GroupCycle { names }
  }
}

spec fn is_union(union: BitSet, sets: Map<Text, BitSet>, names: [Text]) -> Bool {
  (every name in names { sets.has(name) }) and every at: Int {
    union.has(at) == any name in names { sets.get(name) is some(set) and set.has(at) }
  }
}

fn union_of(sets: Map<Text, BitSet>, names: [Text]) -> BitSet {
  claim is_union(result, sets, names)

  var union = BitSet()
  for name in names { union.add_all(sets[name]) }

  union
}

// Takes each group's direct members.
pub fn Groups.new(members: Map<Text, List<Text>>) -> Groups {
  claim if succeeds { identical(result.members, members) }

  singles = Set.of(members.values().join([]).filter(name => not members.has(name))).keys()
  var singles_by_name = Map<Text, BitSet>()
  for at, single in singles {
    invariant every name, set in singles_by_name { is_exactly(set, name, members, singles) }

    prove not members.has(single)
    prove every other: Text { stands_for(members, single, other) == (other == single) } by {
      single_is_itself(members, single, other)
    }

    singles_by_name[single] = BitSet.of([at])
  }

  for group in innermost_first(members) {
    invariant every name, set in singles_by_name { is_exactly(set, name, members, singles) }

    its_singles = union_of(singles_by_name, members[group])
    proof group_is_exact(members, singles, singles_by_name, group, its_singles)
    singles_by_name[group] = its_singles
  }

  Groups { members, singles, singles_by_name }
}

pub fn Groups.is_empty(self) -> Bool { @members.is_empty() }

// Whether the name is a group or a member.
pub fn Groups.knows(self, name: Text) -> Bool { @singles_by_name.has(name) }

// Returns the positions in `singles` of all that the names stand for.
pub fn Groups.singles_in(self, names: [Text]) -> BitSet {
  claim every at: Int {
    result.has(at) == (0 <= at < @singles.size and any_stands_for(@members, names, @singles[at]))
  }

  union_of(@singles_by_name, names)
}

// Some of a kind's singles. It keeps no trace of how they were written in the license, so groups
// and exceptions there are only shorthand.
pub type Selection {
  pub readonly groups: Frozen<Groups>,
  singles: BitSet,
  pub readonly added: List<Text> = [],  // The names to ask for, to get all that `add` has added.
}

pub fn Selection.new(groups: Frozen<Groups>, listed: [Text], excepted: [Text] = []) -> Selection {
  // It has a name exactly if all of that, however deep, is listed and none of it is excepted.
  claim every name: Text {
    result.has(name)
      == (groups.knows(name) and every single: Text {
        if stands_for(groups.members, name, single) {
          any_stands_for(groups.members, listed, single)
            and not any_stands_for(groups.members, excepted, single)
        }
      })
  }

  var singles = groups.singles_in(listed)
  singles.remove_all(groups.singles_in(excepted))
  Selection { groups, singles }
}

pub fn Selection.is_empty(self) -> Bool { @singles.is_empty() }

// Whether it has every single that the name stands for.
pub fn Selection.has(self, name: Text) -> Bool {
  @groups.singles_by_name.get(name) is some(wanted) and @singles.has_all(wanted)
}

pub fn Selection.shared_with(self, take singles: BitSet) -> BitSet {
  singles.retain_all(@singles)
  singles
}

// Counts the singles that the name stands for, and that it doesn't have.
pub fn Selection.count_lacking(self, name: Text) -> Int {
  wanted = @groups.singles_by_name[name]
  wanted.count() - wanted.count_shared(@singles)
}

// Names what's lacking: a whole group if none of it is held, and otherwise its members in turn.
fn Selection.names_lacking(self, name: Text) -> List<Text> {
  var lacking = List<Text>(), held = copy @singles, waiting: List<Text> = [name]
  while waiting.pop() is some(next) {
    singles = @groups.singles_by_name[next]
    if not held.has_any(singles) {
      held.add_all(singles)
      lacking.push(next)
    } else if not held.has_all(singles) {
      waiting.append(@groups.members[next].reversed())
    }
  }

  lacking
}

pub fn Selection.add(edit self, name: Text) {
  claim @has(name)
  claim every other: Text {
    if (old self).has(other) { @has(other) }
  }

  @added.append(@names_lacking(name))
  @singles.add_all(@groups.singles_by_name[name])
}
