import ./terms { License, Run }
import ./testing/samples { catalog_of, license, placement, run }

// The copies that each placement is short of, or none for one that's cleared.
fn shortfalls(licenses: List<License>, placements: List<Placement>) -> List<Int?> {
  clear(catalog_of(licenses), placements).outcomes.map(outcome => {
    if outcome.is_cleared() {
      none
    } else {
      some(outcome.entries.sum(entry => entry.missing_copies()))
    }
  })
}

fn beach(copies: Copies) -> Placement { placement("beach", [run(1, 10, copies)]) }

test "a print run goes to the earliest placements that fit" {
  expect shortfalls([license(1, 10, 100)], [beach(60), beach(60), beach(30)]) == [none, 50, none]
}

test "a placement that can't be cleared leaves its copies to one that can" {
  doomed = placement("beach city", [run(1, 10, 100)])
  expect shortfalls([license(1, 10, 100)], [doomed, beach(100)]) == [200, none]

  scarce_city = License { ..license(1, 10, 99), picture: "city" }
  expect shortfalls([license(1, 10, 100), scarce_city], [doomed, beach(100)]) == [101, none]
}

test "a placement that only lacks days with no new copies leaves its copy too" {
  on_time = placement("beach", [run(1, 5, 1)])
  expect shortfalls([license(1, 5, 1)], [beach(1), on_time]) == [1, none]
}

test "an early placement gives up the only license that a later one can use" {
  late = placement("beach", [run(11, 20, 100)])
  expect shortfalls([license(1, 20, 100), license(1, 10, 100)], [beach(100), late]) == [none, none]
}

test "a placement can pass from one license to the next, but not over a gap" {
  expect shortfalls([license(1, 4), license(5, 10)], [beach(100)]) == [none]
  expect shortfalls([license(1, 4), license(6, 10)], [beach(100)]) == [10]
}

test "one license's country isn't combined with another's medium" {
  french_print = License { ..license(1, 10), countries: :only(["FR"]) }
  german_web = License { ..license(1, 10), media: :only(["web"]) }
  expect shortfalls([french_print, german_web], [beach(100)]) == [100]
}

test "a single billboard needs a license for as long as it's up" {
  expect shortfalls([license(1, 5, 1)], [beach(1)]) == [0]
  expect shortfalls([license(1, 5, 1), license(6, 10, 1)], [beach(1)]) == [none]
}

test "a placement with no pictures needs no license" {
  expect shortfalls([], [placement("", [run(1, 10, 100)])]) == [none]
}

fn unneeded(licenses: List<License>, placements: List<Placement>) -> List<Size> {
  clear(catalog_of(licenses), placements).unneeded_licenses()
}

test "a license isn't needed if one that's needed anyway can do its work" {
  late = placement("beach", [run(11, 20, 100)])
  expect unneeded([license(1, 10, 100), license(1, 20, 200)], [beach(100), late]) == [0]
  expect unneeded([license(1, 10, 100), license(1, 20, 199)], [beach(100), late]) == []
}

test "of two licenses that would each do, only the later one is never needed" {
  expect unneeded([license(1, 10, 100), license(1, 10)], [beach(100)]) == [1]
}

test "a license that only covers days with no new copies is needed" {
  expect unneeded([license(1, 5), license(6, 10), license(6, 10)], [beach(1)]) == [2]
}
