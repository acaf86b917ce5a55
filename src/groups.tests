import ./samples { groups_of }

fn singles_in(known: Groups, name: Text) -> List<Text> {
  known.singles_by_name[name].list().map(at => known.singles[at]).sorted()
}

test "a group stands for exactly its members, however deep and in whatever order" {
  known = groups_of("World: Europe US; Europe: DACH Alps; DACH: DE AT CH; Alps: CH IT")
  expect singles_in(known, "World") == ["AT", "CH", "DE", "IT", "US"]
  expect singles_in(known, "Alps") == ["CH", "IT"]
  expect singles_in(known, "CH") == ["CH"]
  expect not known.knows("FR")
}

test "a selection has a group only if it has all of it" {
  alpine = Selection(groups_of("Europe: DACH FR; DACH: DE AT CH; Alps: AT CH"), ["Alps", "DE"])
  expect alpine.has("DACH") and alpine.has("CH")
  expect not alpine.has("Europe") and not alpine.has("FR") and not alpine.has("any")
}

fn asked_for(held: List<Text>, wanted: List<Text>) -> List<Text> {
  var selection = Selection(groups_of("Europe: DACH Alps UK; DACH: DE AT CH; Alps: IT CH FR"), held)
  for name in wanted { selection.add(name) }

  selection.added
}

test "a group is asked for by name if none of it is held, and otherwise member by member" {
  expect asked_for([], ["Europe", "DE"]) == ["Europe"]
  expect asked_for(["DE"], ["Alps", "Europe"]) == ["Alps", "AT", "UK"]
  expect asked_for(["CH"], ["Europe"]) == ["DE", "AT", "IT", "FR", "UK"]
  expect asked_for(["Europe"], ["Alps"]) == []
}

test "what two of a group's members share is asked for once" {
  expect asked_for(["UK"], ["Europe"]) == ["DACH", "IT", "FR"]
}
