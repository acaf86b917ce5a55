// Checks the printed requests against the slow model, on small random agencies.
import ../model/agency { Ad, Agency, Booking, Bought, Contents, countries, has_bit, media }
import ../model/requests { after_acting, expect_called_for, load_in, names_to_add }
import ../testing/agencies { for_agencies, is_all_cleared, situations_met }
import ../testing/agency_files { files_of }
import ../testing/files { agency_report }
import ../testing/printed {
  Line, added_in, from_license, more_copies, number, of_ad, placements_of, section,
}

test "getting what's printed clears every placement" (seed: u64) {
  for_agencies(seed, (agency, ledger) => {
    text = agency_report(ledger)
    requests = section(text, "EXTENSIONS TO REQUEST")
    for at in 0..agency.licenses.size { expect from_license(requests, at).size <= 1 }
    expect is_all_cleared(after_acting(agency, text, requests))
  })
}

test "the requests that name a placement are enough to clear it, beside those already cleared" (
  seed: u64,
) {
  for_agencies(seed, (agency, ledger) => {
    text = agency_report(ledger)
    (uncovered, requests) =
      (section(text, "UNCOVERED USES"), section(text, "EXTENSIONS TO REQUEST"))
    var cleared = List<Ad>()
    for at, ad in agency.ads {
      if of_ad(uncovered, at).is_empty() { cleared.push(ad) }
    }

    for at, ad in agency.ads {
      if of_ad(uncovered, at).is_empty() { continue }
      after = after_acting(agency, text, requests.filter(line => placements_of(line).has(at)))
      expect is_all_cleared(Agency { ..after, ads: cleared + [ad] })
    }
  })
}

test "a request asks for nothing, and names no placement, that no uncovered use calls for" (
  seed: u64,
) {
  for_agencies(seed, (agency, ledger) => {
    text = agency_report(ledger)
    expect_called_for(agency, text, section(text, "EXTENSIONS TO REQUEST"))
  })
}

test "a request asks for what's lacking once room is made, for earlier licenses first" (seed: u64) {
  for_agencies(seed, (agency, ledger) => {
    text = agency_report(ledger)
    expect more_copies(agency, text) == load_in(agency, text).lacking()
  })
}

// An ad for the one layout, in German print.
fn german_ad(first: Int, last: Int, copies: Int) -> Ad {
  Ad { campaign: 0, layout: 0, bookings: [Booking { country: 0, medium: 0, first, last, copies }] }
}

// The two licenses are alike, and the first ad leaves L0 short of copies. The second ad has no copy
// on the 4th, so that day makes neither print run grow, and it goes to L0 as the earlier. The third
// ad's copies then follow it there.
test "the model agrees where a use of no copies joins a request that already asks for more" {
  bought = Bought { picture: 0, countries: 1, media: 1, first: 1, last: 3, limit: 1 }
  agency = Agency {
    licenses: [bought, bought],
    ads: [german_ad(1, 1, copies: 5), german_ad(3, 4, copies: 1), german_ad(4, 4, copies: 2)],
    contents: [Contents { layout: 0, pictures: [0], layouts: [] }],
  }

  text = agency_report(files_of(agency).cleared())
  expect section(text, "UNCOVERED USES").map(line => number(line["copies"])) == [3, 1, 0, 2]
  expect more_copies(agency, text) == [6, 0]
  expect load_in(agency, text).lacking() == [6, 0]
}

test "the copies asked for are enough, and no request could do with one fewer" (seed: u64) {
  for_agencies(seed, (agency, ledger) => {
    text = agency_report(ledger)
    (load, more) = (load_in(agency, text), more_copies(agency, text))
    expect load.shortfall(more) == 0
    for at, copies in more {
      if copies == 0 { continue }
      var fewer = copy more
      fewer[at] -= 1
      expect load.shortfall(fewer) > 0
    }
  })
}

test "a request is for the nearest license, and names just what that lacks" (seed: u64) {
  for_agencies(seed, (agency, ledger) => {
    text = agency_report(ledger)
    (uncovered, requests) =
      (section(text, "UNCOVERED USES"), section(text, "EXTENSIONS TO REQUEST"))
    extends = load_in(agency, text).extends
    var by_request = Map<(Int?, Text), List<Line>>()
    for at, line in uncovered {
      by_request.get_or_insert((extends[at], line["picture"]), []).push(line)
    }

    expect requests.size == by_request.size
    for request in requests {
      at = if request["license"] == "(new)" { none } else { some(number(request["license"])) }
      lines = by_request[(at, request["picture"])]
      held = at.map(license => agency.licenses[license])
      added = [
        names_to_add(held?.countries else 0, lines.map(line => line["country"]), countries),
        names_to_add(held?.media else 0, lines.map(line => line["medium"]), media),
      ]

      asks = request["ask for"].split_text("; ")
      printed = if at is none {
        [asks[0], asks[1]]
      } else {
        [added_in(asks, "add countries "), added_in(asks, "add media ")]
      }

      expect printed[0] == added[0] and printed[1] == added[1]
    }
  })
}

test "the random agencies have the rarer ways of making room" {
  situations = situations_met(30, (agency, ledger, edit met) => {
    text = agency_report(ledger)
    load = load_in(agency, text)
    (before, after) = (load.lacking_in_place(), load.lacking())
    for at in 0..after.size {
      if 0 < after[at] < before[at] { met.add("some room") }
      if 0 == after[at] < before[at] { met.add("enough room") }

      var alone = copy before
      alone[at] = 0
      if load.shortfall(alone) < after[at] { met.add("room that an earlier request got") }
    }

    if before == after { return }
    (kept, requests) = (load.licenses_to_keep(text), section(text, "EXTENSIONS TO REQUEST"))
    for line in section(text, "LICENSES NEVER NEEDED") {
      at = number(line["license"])
      if not from_license(requests, at).is_empty() { continue }
      if has_bit(kept, at) { met.add("a spare license kept") }
    }
  })

  expect situations
    == ["a spare license kept", "enough room", "room that an earlier request got", "some room"]
}
