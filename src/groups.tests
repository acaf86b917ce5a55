import random
import ./testing/samples { groups_of }

fn singles_in(known: Groups, name: Text) -> List<Text> {
  known.singles_by_name[name].list().map(at => known.singles[at]).sorted()
}

test "a group stands for exactly its members, however deep and in whatever order" {
  known = groups_of("World: Europe US; Europe: DACH Alps; DACH: DE AT CH; Alps: CH IT")
  expect singles_in(known, "World") == ["AT", "CH", "DE", "IT", "US"]
  expect singles_in(known, "Alps") == ["CH", "IT"]
  expect singles_in(known, "CH") == ["CH"]
  expect not known.knows("FR")
}

test "a selection has a group only if it has all of it" {
  alpine = Selection(groups_of("Europe: DACH FR; DACH: DE AT CH; Alps: AT CH"), ["Alps", "DE"])
  expect alpine.has("DACH") and alpine.has("CH")
  expect not alpine.has("Europe") and not alpine.has("FR") and not alpine.has("any")
}

fn asked_for(held: List<Text>, wanted: List<Text>) -> List<Text> {
  var selection = Selection(groups_of("Europe: DACH Alps UK; DACH: DE AT CH; Alps: IT CH FR"), held)
  for name in wanted { selection.add(name) }

  selection.added
}

test "a group is asked for by name if none of it is held, and otherwise member by member" {
  expect asked_for([], ["Europe", "DE"]) == ["Europe"]
  expect asked_for(["DE"], ["Alps", "Europe"]) == ["Alps", "AT", "UK"]
  expect asked_for(["CH"], ["Europe"]) == ["DE", "AT", "IT", "FR", "UK"]
  expect asked_for(["Europe"], ["Alps"]) == []
}

test "what two of a group's members share is asked for once" {
  expect asked_for(["UK"], ["Europe"]) == ["DACH", "IT", "FR"]
}

fn singles_below(members: Map<Text, List<Text>>, name: Text) -> List<Text> {
  inner = members.get(name) else return [name]
  inner.flat_map(member => singles_below(members, member))
}

// There are enough singles to need more than one word of a bit set.
test "in any nesting, a name is selected if each single in it is listed and not excepted" (
  seed: u64,
) {
  var rng = random.new(seed), names = List.filled_by(150, n => "c{n}")
  var rows: List<(Text, List<Text>)> = [("all", names)]
  for group in 0..20 {
    // The later names, which are groups, are the likelier.
    rows.push(
      (
        "g{group}",
        List.filled_by(
          1 + rng.below(3),
          _ => names[names.size - 1 - rng.below(1 + rng.below(names.size))],
        ),
      )
    )
    names.push("g{group}")
  }

  rng.shuffle(edit rows)
  members = Map.of_pairs(rows)
  listed = ["all"].filter(_ => rng.below(2) == 0).map(name => Text(name))
    + names.filter(_ => rng.below(3) == 0)
  excepted = names.filter(_ => rng.below(12) == 0)
  selection = Selection(Frozen.of(Groups(members)), listed, excepted)
  permitted = Set.of(listed.flat_map(name => singles_below(members, name)))
    .difference(Set.of(excepted.flat_map(name => singles_below(members, name))))
  for name in names + ["all"] {
    lacking = Set.of(singles_below(members, name)).difference(permitted)
    expect selection.has(name) == lacking.is_empty()
    expect selection.count_lacking(name) == lacking.size
    asked = selection.names_lacking(name).map(each => Set.of(singles_below(members, each)).keys())
    expect asked.join([]).sorted() == lacking.keys().sorted()
  }
}
