import ./clearance { clear }
import ./groups { Selection }
import ./terms { any_name }
import ./testing/samples { catalog_of, groups_of, license, placement, run }

// The licenses to ask for, with the positions of those that they replace.
fn asked(licenses: List<License>, runs: List<Run>) -> List<(Size?, License)> {
  requests_in_place(clear(catalog_of(licenses), [placement("beach", runs)]))
    .map(request => (request.replaces, request.wanted))
}

test "a cleared placement needs no request" {
  expect asked([license(1, 10, 100)], [run(1, 10, 100)]).is_empty()
}

test "copies that are left count toward a request" {
  expect asked([license(1, 5, 100)], [run(1, 10, 100)]) == [(0, license(1, 10, 100))]
  expect asked([license(1, 5, 70)], [run(1, 10, 100)]) == [(0, license(1, 10, 100))]
}

test "the nearest license is the one to extend" {
  french = License { ..license(1, 10), countries: :only(["FR"]) }
  expect asked([french, license(1, 10, 70)], [run(1, 10, 100)]) == [(1, license(1, 10, 100))]
  expect asked([license(1, 2), license(30, 40)], [run(25, 26, 9)]) == [(1, license(25, 40))]
}

test "a license that needs one term changed is nearer than one that needs two" {
  ad = [run(1, 10, 5)]
  french_and_short = License { ..license(1, 9), countries: :only(["FR"]) }
  expect asked([french_and_short, license(1, 2)], ad) == [(1, license(1, 10))]

  french_web = License { ..license(1, 10), countries: :only(["FR"]), media: :only(["web"]) }
  french_but_later = License { ..license(11, 20), countries: :only(["FR"]) }
  expect asked([french_but_later, license(30, 40)], ad) == [(1, license(1, 40))]
  expect asked([french_but_later, french_web], ad)[0].0 == 1
}

test "of two licenses that are as near, the one with enough copies left is extended" {
  expect asked([license(1, 2, 8), license(1, 2, 9)], [run(3, 4, 9)]) == [(1, license(1, 4, 9))]
}

// The license, for these countries or groups in place of Germany.
fn selling(countries: List<Text>, held: License) -> License {
  known = groups_of("DACH: DE AT CH; Europe: DACH FR")
  License { ..held, countries: :among(Selection(known, countries)) }
}

test "the fewest single names added decides after the days added, and before the copies" {
  ad = [Run { ..run(1, 10, 5), country: "DACH" }]
  german = selling(["DE"], license(1, 10))
  expect asked([german, selling(["AT", "CH"], license(1, 10, 1))], ad)[0].0 == 1
  expect asked([selling(["AT", "CH"], license(1, 8)), selling(["FR"], license(1, 9))], ad)[0].0 == 1

  // One medium is fewer than two countries.
  web = License { ..selling(["Europe"], license(1, 10)), media: :only(["web"]) }
  expect asked([german, web], ad)[0].0 == 1
}

test "any counts as one name added, however many the license lacks" {
  ad = [Run { ..run(1, 10, 5), country: any_name }]
  expect asked([selling(["DE"], license(1, 10)), selling(["Europe"], license(1, 10))], ad)[0].0 == 0
}

test "a picture with no license gets one new license for all its uses" {
  abroad = Run { ..run(20, 30, 5), country: "FR" }
  wanted = License { ..license(1, 30, 105), id: "new", countries: :only(["DE", "FR"]) }
  expect asked([], [run(1, 10, 100), abroad]) == [(none, wanted)]
}

test "an ad that runs everywhere needs a license for everywhere" {
  everywhere = Run { ..run(1, 10, 5), country: any_name }
  expect asked([license(1, 10)], [everywhere])
    == [(0, License { ..license(1, 10), countries: :unrestricted })]
}
