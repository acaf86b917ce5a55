// Checks the printed report against the slow model.
import ./campaigns { Chosen, excerpt }
import ./ledger { Ledger }
import ./model/agency { Ad, Agency, Booking, Bought, Contents, bits_in, countries, has_bit, media }
import ./model/clients { Client }
import ./model/parts { Part, is_permitted_in_pieces, parts_of }
import ./model/requests { after_acting, expect_called_for, load_in, names_to_add }
import ./plan { plan_for }
import ./report { report }
import ./testing/agencies { for_agencies }
import ./testing/agency_files { date_cell, files_of }
import ./testing/files { agency_report }
import ./testing/printed {
  Line, added_in, copies_in, from_license, more_copies, number, of_ad, placements_of, section,
}

fn Part.name(self) -> Text {
  dates = if @days.first == @days.last {
    date_cell(@days.first)
  } else {
    "{date_cell(@days.first)} to {date_cell(@days.last)}"
  }

  "pic{@picture} {countries[@days.country]} {media[@days.medium]} {dates}"
}

fn part_name(line: Line) -> Text {
  "{line["picture"]} {line["country"]} {line["medium"]} {line["dates"]}"
}

test "a placement is NOT CLEARED exactly if it has an uncovered use" (seed: u64) {
  for_agencies(seed, (agency, ledger) => {
    text = agency_report(ledger)
    uncovered = section(text, "UNCOVERED USES")
    lines = section(text, "PLACEMENTS")
    expect lines.size == agency.ads.size
    for at, ad in agency.ads {
      is_cleared = of_ad(uncovered, at).is_empty()
      expect is_cleared == ledger.outcomes[at].is_cleared()
      expect lines[at].values() == [
        "P{at}",
        "C{ad.campaign}",
        "lay{ad.layout}",
        if is_cleared { "cleared" } else { "NOT CLEARED" },
      ]
    }

    cleared = lines.count(line => line["status"] == "cleared")
    expect text.starts_with("Cleared: {cleared} of {agency.ads.size} placement")
  })
}

test "every day and copy of every picture is shown as assigned or as uncovered" (seed: u64) {
  for_agencies(seed, (agency, ledger) => {
    text = agency_report(ledger)
    (assigned, uncovered) = (section(text, "ASSIGNMENTS"), section(text, "UNCOVERED USES"))
    expect (assigned + uncovered).all(line => number(line["placement"]) < agency.ads.size)
    for at, ad in agency.ads {
      parts = parts_of(agency, ad)
      lines = of_ad(assigned + uncovered, at)
      expect Set.of(lines.map(part_name)) == Set.of(parts.map(part => part.name()))

      // Two of an ad's bookings may have parts with the same name.
      for name, same in parts.group_by(part => part.name()) {
        shown = lines.filter(line => part_name(line) == name)
        expect copies_in(shown) == same.sum(part => part.days.copies)
        expect shown.count(line => line["copies"] == "0")
          == same.count(part => part.days.copies == 0)
        for line in shown { expect_true_of(agency, ad, same[0], line) }
      }
    }
  })
}

// Checks where a line says that its picture is, and the license or the reason that it gives.
fn expect_true_of(agency: Agency, ad: Ad, part: Part, line: Line) {
  found_in = number(line["found in"])
  expect agency.contains(ad.layout, found_in)
  expect agency.contents.any(row => row.layout == found_in and row.pictures.has(part.picture))

  if line.get("license") is some(license) {
    expect has_bit(part.licenses, number(license))
  } else if part.licenses != 0 {
    permitting =
      List.filled_by(agency.licenses.size, at => Int(at)).filter(at => has_bit(part.licenses, at))
    expect line["why"] == "used up: {permitting.map(at => "L{at}").join(", ")}"
    expect line["copies"] != "0"
  } else if is_permitted_in_pieces(agency, part) {
    expect line["why"] == "split the row: no one license permits it all"
  } else if agency.licenses.any(bought => bought.picture == part.picture) {
    expect line["why"] == "outside each license's terms"
  } else {
    expect line["why"] == "no license"
  }
}

test "the assignments keep to each print run, and add up to what PRINT RUNS shows" (seed: u64) {
  for_agencies(seed, (agency, ledger) => {
    text = agency_report(ledger)
    (assigned, uncovered) = (section(text, "ASSIGNMENTS"), section(text, "UNCOVERED USES"))
    var expected = List<List<Text>>()
    for at, bought in agency.licenses {
      lines = from_license(assigned, at)
      used = copies_in(lines)
      if uncovered.any(line => line["why"].contains("L{at}")) { expect bought.limit == used }
      limit = bought.limit else continue
      expect used <= limit
      if lines.is_empty() { continue }

      campaigns = lines
        .group_by(line => agency.ads[number(line["placement"])].campaign)
        .map((campaign, its_lines) => "C{campaign} {copies_in(its_lines)}")
      expected.push([
        "L{at}",
        "pic{bought.picture}",
        "{limit}",
        "{used}",
        "{limit - used}",
        campaigns.join("; "),
      ])
    }

    expect section(text, "PRINT RUNS").map(line => line.values()) == expected
  })
}

test "print runs pay only for the copies that no unlimited license we keep permits" (seed: u64) {
  for_agencies(seed, (agency, ledger) => {
    text = agency_report(ledger)
    spare = section(text, "LICENSES NEVER NEEDED")
    var unlimited = 0
    for at, bought in agency.licenses {
      if bought.limit is none and from_license(spare, at).is_empty() { unlimited += 1 << at }
    }

    needs = agency.ads.flat_map(ad => agency.needs(ad))
    to_pay_for = needs.sum(need => if (need.licenses & unlimited) == 0 { need.copies } else { 0 })
    expect section(text, "PRINT RUNS").sum(line => number(line["used"]))
      == to_pay_for - agency.shortfall(needs)
  })
}

test "the licenses never needed are those with no assignment, each with its reason" (seed: u64) {
  for_agencies(seed, (agency, ledger) => {
    text = agency_report(ledger)
    assigned = section(text, "ASSIGNMENTS")
    parts = agency.ads.flat_map(ad => parts_of(agency, ad))
    kept = load_in(agency, text).licenses_to_keep(text)
    var expected = List<List<Text>>()
    for at, bought in agency.licenses {
      if not from_license(assigned, at).is_empty() { continue }

      why = if parts.any(part => has_bit(part.licenses, at)) {
        "other licenses cover its uses"
      } else if parts.any(part => part.picture == bought.picture) {
        "no use is within its terms"
      } else {
        "its picture is in no placement"
      }

      advice = if has_bit(kept, at) { ", but keep it for the extension above" } else { "" }
      expected.push(["L{at}", "pic{bought.picture}", "{why}{advice}"])
    }

    expect section(text, "LICENSES NEVER NEEDED").map(line => line.values()) == expected
  })
}

fn is_all_cleared(agency: Agency) -> Bool {
  files_of(agency).cleared().outcomes.all(outcome => outcome.is_cleared())
}

test "getting what's printed clears every placement" (seed: u64) {
  for_agencies(seed, (agency, ledger) => {
    text = agency_report(ledger)
    requests = section(text, "EXTENSIONS TO REQUEST")
    for at in 0..agency.licenses.size { expect from_license(requests, at).size <= 1 }
    expect is_all_cleared(after_acting(agency, text, requests))
  })
}

test "the requests that name a placement are enough to clear it, beside those already cleared" (
  seed: u64,
) {
  for_agencies(seed, (agency, ledger) => {
    text = agency_report(ledger)
    (uncovered, requests) =
      (section(text, "UNCOVERED USES"), section(text, "EXTENSIONS TO REQUEST"))
    var cleared = List<Ad>()
    for at, ad in agency.ads {
      if of_ad(uncovered, at).is_empty() { cleared.push(ad) }
    }

    for at, ad in agency.ads {
      if of_ad(uncovered, at).is_empty() { continue }
      after = after_acting(agency, text, requests.filter(line => placements_of(line).has(at)))
      expect is_all_cleared(Agency { ..after, ads: cleared + [ad] })
    }
  })
}

test "a request asks for nothing, and names no placement, that no uncovered use calls for" (
  seed: u64,
) {
  for_agencies(seed, (agency, ledger) => {
    text = agency_report(ledger)
    expect_called_for(agency, text, section(text, "EXTENSIONS TO REQUEST"))
  })
}

test "a request asks for what's lacking once room is made, for earlier licenses first" (seed: u64) {
  for_agencies(seed, (agency, ledger) => {
    text = agency_report(ledger)
    expect more_copies(agency, text) == load_in(agency, text).lacking()
  })
}

// An ad for the one layout, in German print.
fn german_ad(first: Int, last: Int, copies: Int) -> Ad {
  Ad { campaign: 0, layout: 0, bookings: [Booking { country: 0, medium: 0, first, last, copies }] }
}

// The two licenses are alike, and the first ad leaves L0 short of copies. The second ad has no copy
// on the 4th, so that day makes neither print run grow, and it goes to L0 as the earlier. The third
// ad's copies then follow it there.
test "the model agrees where a use of no copies joins a request that already asks for more" {
  bought = Bought { picture: 0, countries: 1, media: 1, first: 1, last: 3, limit: 1 }
  agency = Agency {
    licenses: [bought, bought],
    ads: [german_ad(1, 1, copies: 5), german_ad(3, 4, copies: 1), german_ad(4, 4, copies: 2)],
    contents: [Contents { layout: 0, pictures: [0], layouts: [] }],
  }

  text = agency_report(files_of(agency).cleared())
  expect section(text, "UNCOVERED USES").map(line => number(line["copies"])) == [3, 1, 0, 2]
  expect more_copies(agency, text) == [6, 0]
  expect load_in(agency, text).lacking() == [6, 0]
}

test "the copies asked for are enough, and no request could do with one fewer" (seed: u64) {
  for_agencies(seed, (agency, ledger) => {
    text = agency_report(ledger)
    (load, more) = (load_in(agency, text), more_copies(agency, text))
    expect load.shortfall(more) == 0
    for at, copies in more {
      if copies == 0 { continue }
      var fewer = copy more
      fewer[at] -= 1
      expect load.shortfall(fewer) > 0
    }
  })
}

test "a request is for the nearest license, and names just what that lacks" (seed: u64) {
  for_agencies(seed, (agency, ledger) => {
    text = agency_report(ledger)
    (uncovered, requests) =
      (section(text, "UNCOVERED USES"), section(text, "EXTENSIONS TO REQUEST"))
    extends = load_in(agency, text).extends
    var by_request = Map<(Int?, Text), List<Line>>()
    for at, line in uncovered {
      by_request.get_or_insert((extends[at], line["picture"]), []).push(line)
    }

    expect requests.size == by_request.size
    for request in requests {
      at = if request["license"] == "(new)" { none } else { some(number(request["license"])) }
      lines = by_request[(at, request["picture"])]
      held = at.map(license => agency.licenses[license])
      added = [
        names_to_add(held?.countries else 0, lines.map(line => line["country"]), countries),
        names_to_add(held?.media else 0, lines.map(line => line["medium"]), media),
      ]

      asks = request["ask for"].split_text("; ")
      printed = if at is none {
        [asks[0], asks[1]]
      } else {
        [added_in(asks, "add countries "), added_in(asks, "add media ")]
      }

      expect printed[0] == added[0] and printed[1] == added[1]
    }
  })
}

test "writing out the single names that each license permits changes nothing" (seed: u64) {
  for_agencies(seed, (agency, ledger) => {
    if agency.shorthand is none { return }
    expect agency_report(files_of(Agency { ..agency, shorthand: none }).cleared())
      == agency_report(ledger)
  })
}

// Otherwise the tests above could pass without meeting the lines that are easiest to get wrong.
test "the random agencies have the rarer kinds of line" {
  var met = Set<Text>()
  for seed in 0..30 {
    for_agencies(u64(seed), (_, ledger) => {
      for entry in ledger.outcomes.flat_map(outcome => outcome.entries) {
        if entry.grants.size > 1 { met.add("a shared use") }
        if entry.use.run.copies == 0 and not entry.is_covered() { met.add("no copies, uncovered") }
        if entry.use.run.copies == 0 and entry.is_covered() { met.add("no copies, assigned") }
      }

      for line in section(agency_report(ledger), "EXTENSIONS TO REQUEST") {
        if placements_of(line).size > 2 { met.add("many placements") }
        if line["license"] == "(new)" and line["ask for"].cut(';').0.has(',') {
          met.add("new countries")
        }
      }
    })
  }

  expect met.keys().sorted() == [
    "a shared use",
    "many placements",
    "new countries",
    "no copies, assigned",
    "no copies, uncovered",
  ]
}

test "the random agencies have the rarer ways of making room" {
  var met = Set<Text>()
  for seed in 0..30 {
    for_agencies(u64(seed), (agency, ledger) => {
      text = agency_report(ledger)
      load = load_in(agency, text)
      (before, after) = (load.lacking_in_place(), load.lacking())
      for at in 0..after.size {
        if 0 < after[at] < before[at] { met.add("some room") }
        if 0 == after[at] < before[at] { met.add("enough room") }

        var alone = copy before
        alone[at] = 0
        if load.shortfall(alone) < after[at] { met.add("room that an earlier request got") }
      }

      if before == after { return }
      (kept, requests) = (load.licenses_to_keep(text), section(text, "EXTENSIONS TO REQUEST"))
      for line in section(text, "LICENSES NEVER NEEDED") {
        at = number(line["license"])
        if not from_license(requests, at).is_empty() { continue }
        if has_bit(kept, at) { met.add("a spare license kept") }
      }
    })
  }

  expect met.keys().sorted()
    == ["a spare license kept", "enough room", "room that an earlier request got", "some room"]
}

test "the random agencies have each thing that groups bring" {
  var met = Set<Text>()
  for seed in 0..30 {
    for_agencies(u64(seed), (agency, ledger) => {
      text = files_of(agency).licenses + agency_report(ledger)
      for phrase in [
        "any except", "EU except", "add countries WEST", "add media screens", "split the",
      ] {
        if text.contains(phrase) { met.add(phrase) }
      }

      if section(text, "ASSIGNMENTS").any(line => line["country"] == "EU") {
        met.add("EU assigned")
      }
    })
  }

  expect met.size == 6
}

// Returns a client for each set of the agency's three campaigns, but for the empty one.
fn clients_of(agency: Agency, ledger: Ledger) -> List<Client> {
  plan = plan_for(ledger)
  [1, 2, 3, 4, 5, 6, 7].map(set => {
    chosen = Chosen.only(Set.of(bits_in(set).map(campaign => "C{campaign}")))
    shown = excerpt(ledger, plan, chosen)
    Client { agency, set, text: report(shown), is_cleared: shown.is_cleared() }
  })
}

test "a campaign's report is what one would cut out of the agency's by hand" (seed: u64) {
  for_agencies(seed, (agency, ledger) => {
    whole = agency_report(ledger)
    for client in clients_of(agency, ledger) {
      for title in ["PLACEMENTS", "UNCOVERED USES", "ASSIGNMENTS"] {
        expect section(client.text, title)
          == section(whole, title).filter(line => client.has_ad(number(line["placement"])))
      }

      expect section(client.text, "EXTENSIONS TO REQUEST") == client.cut_requests(whole)
      expect section(client.text, "LICENSES NEVER NEEDED") == client.cut_never_needed(whole)
      expect section(client.text, "PRINT RUNS") == client.cut_print_runs(whole)

      lines = section(client.text, "PLACEMENTS")
      cleared = lines.count(line => line["status"] == "cleared")
      expect client.text.starts_with("Cleared: {cleared} of {lines.size} placement")
      expect client.is_cleared == (cleared == lines.size)
    }
  })
}

test "a campaign's report never names another campaign, or any of its placements" (seed: u64) {
  for_agencies(seed, (agency, ledger) => {
    for client in clients_of(agency, ledger) {
      for at, ad in agency.ads {
        expect client.text.contains("P{at}") == client.has_ad(at)
        expect client.text.contains("C{ad.campaign}") == client.has_ad(at)
      }
    }
  })
}

test "a request that's not marked as shared asks for nothing but what the client's own uses lack" (
  seed: u64,
) {
  for_agencies(seed, (agency, ledger) => {
    whole = agency_report(ledger)
    expect not whole.contains("shared")
    for client in clients_of(agency, ledger) {
      requests = section(client.text, "EXTENSIONS TO REQUEST")
      expect_called_for(
        agency,
        whole,
        requests.filter(line => not line["placements"].contains("shared")),
      )
    }
  })
}

test "acting on a campaign's report clears it, beside all the placements already cleared" (
  seed: u64,
) {
  for_agencies(seed, (agency, ledger) => {
    for client in clients_of(agency, ledger) {
      var ads = List<Ad>()
      for at, ad in agency.ads {
        if client.has_ad(at) or ledger.outcomes[at].is_cleared() { ads.push(ad) }
      }

      after = after_acting(agency, client.text, section(client.text, "EXTENSIONS TO REQUEST"))
      expect is_all_cleared(Agency { ..after, ads })
    }
  })
}

test "the random agencies have each way that a client's rows meet another's" {
  var met = Set<Text>()
  for seed in 0..10 {
    for_agencies(u64(seed), (agency, ledger) => {
      requests = section(agency_report(ledger), "EXTENSIONS TO REQUEST")
      for client in clients_of(agency, ledger) {
        for line in section(client.text, "EXTENSIONS TO REQUEST") {
          if not requests.has(line) { met.add("a shared request") }
        }

        assigned = section(client.text, "ASSIGNMENTS")
        for line in section(client.text, "PRINT RUNS") {
          own = copies_in(from_license(assigned, number(line["license"])))
          if own < number(line["used"]) { met.add("a shared print run") }
          if own == 0 { met.add("no copies drawn") }
        }

        for line in section(client.text, "LICENSES NEVER NEEDED") {
          if not line["why"].contains("another campaign's") { continue }
          is_extended = requests.any(request => request["license"] == line["license"])
          met.add(if is_extended { "kept to be extended" } else { "kept for its copies" })
        }
      }
    })
  }

  expect met.keys().sorted() == [
    "a shared print run",
    "a shared request",
    "kept for its copies",
    "kept to be extended",
    "no copies drawn",
  ]
}
