import ./samples { groups }

fn singles_in(known: Groups, name: Text) -> List<Text> {
  known.singles_by_name[name].list().map(at => known.singles[at]).sorted()
}

test "a group stands for exactly its members, however deep and in whatever order" {
  known = groups("World: Europe US; Europe: DACH Alps; DACH: DE AT CH; Alps: CH IT")
  expect singles_in(known, "World") == ["AT", "CH", "DE", "IT", "US"]
  expect singles_in(known, "Alps") == ["CH", "IT"]
  expect singles_in(known, "CH") == ["CH"]
  expect not known.knows("FR")
}
