// Groups of countries or of media, and the single names that each one stands for.
import bitset { BitSet }
import graph

// The groups of one kind. A name that's a member, but isn't a group, is a "single".
pub type Groups {
  pub readonly members: Map<Text, List<Text>> = Map(),
  pub readonly singles: List<Text> = [],
  singles_by_name: Map<Text, BitSet> = Map(),  // Positions in `singles`, for groups and singles.
}

// A kind that has no groups has no list of names either, so any name will do.
pub data GroupsByKind {
  countries: Frozen<Groups> = Frozen.of(Groups {}),
  media: Frozen<Groups> = Frozen.of(Groups {}),
}

// Each contains the next, and the last contains the first.
pub data GroupCycle { names: List<Text> }

// Returns the groups, each after those that it contains.
fn innermost_first(members: Map<Text, List<Text>>) -> List<Text> {
  var nesting = List<(Text, Text)>()
  for outer, names in members {
    for inner in names {
      if members.has(inner) { nesting.push((outer, inner)) }
    }
  }

  match graph.dependency_order(members.keys(), nesting) {
    :sorted(groups) => groups
    :cycle(names) => fail GroupCycle { names }
  }
}

// Takes each group's direct members.
pub fn Groups.new(members: Map<Text, List<Text>>) -> Groups {
  singles = Set.of(members.values().join([]).filter(name => not members.has(name))).keys()
  var singles_by_name = Map<Text, BitSet>()
  for at, single in singles { singles_by_name[single] = BitSet.of([at]) }

  for group in innermost_first(members) {
    var its_singles = BitSet()
    for member in members[group] { its_singles.add_all(singles_by_name[member]) }
    singles_by_name[group] = its_singles
  }

  Groups { members, singles, singles_by_name }
}

pub fn Groups.is_empty(self) -> Bool { @members.is_empty() }

// Whether the name is a group or a member.
pub fn Groups.knows(self, name: Text) -> Bool { @singles_by_name.has(name) }

// Returns the positions in `singles` of all that the names stand for.
pub fn Groups.singles_in(self, names: [Text]) -> BitSet {
  var singles = BitSet()
  for name in names { singles.add_all(@singles_by_name[name]) }

  singles
}

// Some of a kind's singles. It keeps no trace of how they were written in the license, so groups
// and exceptions there are only shorthand.
pub type Selection {
  pub readonly groups: Frozen<Groups>,
  singles: BitSet,
  pub readonly added: List<Text> = [],  // The names to ask for, to get all that `add` has added.
}

pub fn Selection.new(groups: Frozen<Groups>, listed: [Text], excepted: [Text] = []) -> Selection {
  var singles = groups.singles_in(listed)
  singles.remove_all(groups.singles_in(excepted))
  Selection { groups, singles }
}

pub fn Selection.is_empty(self) -> Bool { @singles.is_empty() }

// Whether it has every single that the name stands for.
pub fn Selection.has(self, name: Text) -> Bool {
  @groups.singles_by_name.get(name) is some(wanted) and @singles.has_all(wanted)
}

pub fn Selection.shared_with(self, take singles: BitSet) -> BitSet {
  singles.retain_all(@singles)
  singles
}

// Counts the singles that the name stands for, and that it doesn't have.
pub fn Selection.count_lacking(self, name: Text) -> Int {
  wanted = @groups.singles_by_name[name]
  wanted.count() - wanted.count_shared(@singles)
}

// Names what's lacking: a whole group if none of it is held, and otherwise its members in turn.
fn Selection.names_lacking(self, name: Text) -> List<Text> {
  var lacking = List<Text>(), held = copy @singles, waiting: List<Text> = [name]
  while waiting.pop() is some(next) {
    singles = @groups.singles_by_name[next]
    if not held.has_any(singles) {
      held.add_all(singles)
      lacking.push(next)
    } else if not held.has_all(singles) {
      waiting.append(@groups.members[next].reversed())
    }
  }

  lacking
}

pub fn Selection.add(edit self, name: Text) {
  @added.append(@names_lacking(name))
  @singles.add_all(@groups.singles_by_name[name])
}
