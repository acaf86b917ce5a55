import ./testing/samples { groups_of, license, run }

test "a license permits its first and last days, and none beyond them" {
  expect license(10, 20).permits("beach", run(10, 20, 5))
  expect not license(10, 20).permits("beach", run(9, 20, 5))
  expect not license(10, 20).permits("beach", run(10, 21, 5))
}

test "the picture, the country and the medium all have to match" {
  expect not license(1, 9).permits("city", run(1, 9, 5))
  expect not license(1, 9).permits("beach", Run { ..run(1, 9, 5), country: "FR" })
  expect not license(1, 9).permits("beach", Run { ..run(1, 9, 5), medium: "web" })
}

test "a license for any country is still limited to its media" {
  worldwide = License { ..license(1, 9), countries: :unrestricted }
  expect worldwide.permits("beach", Run { ..run(1, 9, 5), country: "FR" })
  expect not worldwide.permits("beach", Run { ..run(1, 9, 5), medium: "web" })
}

test "a scope names just what was added to it, with groups or without" {
  held: Scope = each(:only(["DE"]), :among(Selection(groups_of("Europe: DE FR"), ["DE"])))
  var wanted = copy held
  wanted.add("DE")
  expect wanted.added_to(held) == []
  wanted.add("FR")
  expect wanted.added_to(held) == ["FR"]
  wanted.add(any_name)
  expect wanted.added_to(held) == [any_name] and wanted.added_to(wanted) == []
}
