import ./groups { GroupsByKind, Selection }
import ./terms { License }
import ./testing/samples { groups_of, license, run }

fn known() -> GroupsByKind {
  GroupsByKind {
    countries: groups_of("Abroad: FR; DACH: DE AT CH"),
    media: groups_of("print: book paper"),
  }
}

fn scope_of(names: Str, of_kind: Frozen<Groups>) -> Scope {
  if names == "any" { return :unrestricted }

  :among(Selection(of_kind, names.words().map(name => Text(name))))
}

// A license for too few copies, which doesn't matter here.
fn sold(countries: Str, media: Str, days: Period = Period { first: 1, last: 10 }) -> License {
  License {
    ..license(days.first, days.last, 1),
    countries: scope_of(countries, known().countries),
    media: scope_of(media, known().media),
  }
}

// The ad runs on days 1 to 10.
fn splits(country: Text, medium: Text, licenses: List<License>) -> Bool {
  is_permitted_if_split(Catalog(licenses, known()), "beach", Run {
    ..run(1, 10, 5),
    country,
    medium,
  })
}

test "each country needs each medium, and not just some country each medium" {
  crossed = [sold("DE AT", "book"), sold("CH", "paper")]
  expect not splits("DACH", "print", crossed + [sold("CH DE", "print")])
  expect splits("DACH", "print", crossed + [sold("CH DE", "print"), sold("AT", "any")])
}

test "a country may pass from one license to the next, in any order, but not over a gap" {
  early = sold("CH", "book", Period { first: 1, last: 4 })
  between = sold("any", "book", Period { first: 5, last: 5 })
  late = sold("CH", "book", Period { first: 6, last: 10 })
  others = sold("DE AT", "book")
  expect splits("DACH", "book", [late, others, between, early])
  expect not splits("DACH", "book", [late, others, early])
  expect not splits("DACH", "book", [others, sold("CH", "book", Period { first: 1, last: 9 })])
  expect not splits("DACH", "book", [others, sold("CH", "book", Period { first: 2, last: 10 })])
}

test "an ad in any country can be split by its media, but not into the known countries" {
  expect splits("any", "print", [sold("any", "book"), sold("any", "paper")])
  expect not splits("any", "print", [sold("any", "book"), sold("Abroad DACH", "paper")])
}

test "another picture's license doesn't help" {
  city = License { ..sold("CH", "book"), picture: "city" }
  expect not splits("DACH", "book", [sold("DE AT", "book"), city])
}
