import ./catalog { Catalog }
import ./clearance { clear }
import ./samples { license, placement, run }
import ./terms { any_name }

// The licenses to ask for, with the positions of those that they replace.
fn asked(licenses: List<License>, runs: List<Run>) -> List<(Size?, License)> {
  extensions_for(clear(Catalog(licenses), [placement("beach", runs)]))
    .map(extension => (extension.replaces, extension.wanted))
}

test "a cleared placement needs no extension" {
  expect asked([license(1, 10, 100)], [run(1, 10, 100)]).is_empty()
}

test "copies that are left count toward an extension" {
  expect asked([license(1, 5, 100)], [run(1, 10, 100)]) == [(0, license(1, 10, 100))]
  expect asked([license(1, 5, 70)], [run(1, 10, 100)]) == [(0, license(1, 10, 100))]
}

test "the nearest license is the one to extend" {
  french = License { ..license(1, 10), countries: :only(["FR"]) }
  expect asked([french, license(1, 10, 70)], [run(1, 10, 100)]) == [(1, license(1, 10, 100))]
  expect asked([license(1, 2), license(30, 40)], [run(25, 26, 9)]) == [(1, license(25, 40))]
}

test "a picture with no license gets one new license for all its uses" {
  abroad = Run { ..run(20, 30, 5), country: "FR" }
  wanted = License { ..license(1, 30, 105), id: "new", countries: :only(["DE", "FR"]) }
  expect asked([], [run(1, 10, 100), abroad]) == [(none, wanted)]
}

test "an ad that runs everywhere needs a license for everywhere" {
  everywhere = Run { ..run(1, 10, 5), country: any_name }
  expect asked([license(1, 10)], [everywhere])
    == [(0, License { ..license(1, 10), countries: :unrestricted })]
}
