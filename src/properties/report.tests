// Checks the printed report against the slow model, on small random agencies. Its requests have a
// file of their own.
import ../model/agency { Ad, Agency, countries, has_bit, media }
import ../model/parts { Part, is_permitted_in_pieces, parts_of }
import ../model/requests { load_in }
import ../testing/agencies { for_agencies, situations_met }
import ../testing/agency_files { date_cell, files_of }
import ../testing/files { agency_report }
import ../testing/printed { Line, copies_in, from_license, number, of_ad, placements_of, section }

fn Part.name(self) -> Text {
  dates = if @days.first == @days.last {
    date_cell(@days.first)
  } else {
    "{date_cell(@days.first)} to {date_cell(@days.last)}"
  }

  "pic{@picture} {countries[@days.country]} {media[@days.medium]} {dates}"
}

fn part_name(line: Line) -> Text {
  "{line["picture"]} {line["country"]} {line["medium"]} {line["dates"]}"
}

test "a placement is NOT CLEARED exactly if it has an uncovered use" (seed: u64) {
  for_agencies(seed, (agency, ledger) => {
    text = agency_report(ledger)
    uncovered = section(text, "UNCOVERED USES")
    lines = section(text, "PLACEMENTS")
    expect lines.size == agency.ads.size
    for at, ad in agency.ads {
      is_cleared = of_ad(uncovered, at).is_empty()
      expect is_cleared == ledger.outcomes[at].is_cleared()
      expect lines[at].values() == [
        "P{at}",
        "C{ad.campaign}",
        "lay{ad.layout}",
        if is_cleared { "cleared" } else { "NOT CLEARED" },
      ]
    }

    cleared = lines.count(line => line["status"] == "cleared")
    expect text.starts_with("Cleared: {cleared} of {agency.ads.size} placement")
  })
}

test "every day and copy of every picture is shown as assigned or as uncovered" (seed: u64) {
  for_agencies(seed, (agency, ledger) => {
    text = agency_report(ledger)
    (assigned, uncovered) = (section(text, "ASSIGNMENTS"), section(text, "UNCOVERED USES"))
    expect (assigned + uncovered).all(line => number(line["placement"]) < agency.ads.size)
    for at, ad in agency.ads {
      parts = parts_of(agency, ad)
      lines = of_ad(assigned + uncovered, at)
      expect Set.of(lines.map(part_name)) == Set.of(parts.map(part => part.name()))

      // Two of an ad's bookings may have parts with the same name.
      for name, same in parts.group_by(part => part.name()) {
        shown = lines.filter(line => part_name(line) == name)
        expect copies_in(shown) == same.sum(part => part.days.copies)
        expect shown.count(line => line["copies"] == "0")
          == same.count(part => part.days.copies == 0)
        for line in shown { expect_true_of(agency, ad, same[0], line) }
      }
    }
  })
}

// Checks where a line says that its picture is, and the license or the reason that it gives.
fn expect_true_of(agency: Agency, ad: Ad, part: Part, line: Line) {
  found_in = number(line["found in"])
  expect agency.contains(ad.layout, found_in)
  expect agency.contents.any(row => row.layout == found_in and row.pictures.has(part.picture))

  if line.get("license") is some(license) {
    expect has_bit(part.licenses, number(license))
  } else if part.licenses != 0 {
    permitting =
      List.filled_by(agency.licenses.size, at => Int(at)).filter(at => has_bit(part.licenses, at))
    expect line["why"] == "used up: {permitting.map(at => "L{at}").join(", ")}"
    expect line["copies"] != "0"
  } else if is_permitted_in_pieces(agency, part) {
    expect line["why"] == "split the row: no one license permits it all"
  } else if agency.licenses.any(bought => bought.picture == part.picture) {
    expect line["why"] == "outside each license's terms"
  } else {
    expect line["why"] == "no license"
  }
}

test "the assignments keep to each print run, and add up to what PRINT RUNS shows" (seed: u64) {
  for_agencies(seed, (agency, ledger) => {
    text = agency_report(ledger)
    (assigned, uncovered) = (section(text, "ASSIGNMENTS"), section(text, "UNCOVERED USES"))
    var expected = List<List<Text>>()
    for at, bought in agency.licenses {
      lines = from_license(assigned, at)
      used = copies_in(lines)
      if uncovered.any(line => line["why"].contains("L{at}")) { expect bought.limit == used }
      limit = bought.limit else continue
      expect used <= limit
      if lines.is_empty() { continue }

      campaigns = lines
        .group_by(line => agency.ads[number(line["placement"])].campaign)
        .map((campaign, its_lines) => "C{campaign} {copies_in(its_lines)}")
      expected.push([
        "L{at}",
        "pic{bought.picture}",
        "{limit}",
        "{used}",
        "{limit - used}",
        campaigns.join("; "),
      ])
    }

    expect section(text, "PRINT RUNS").map(line => line.values()) == expected
  })
}

test "print runs pay only for the copies that no unlimited license we keep permits" (seed: u64) {
  for_agencies(seed, (agency, ledger) => {
    text = agency_report(ledger)
    spare = section(text, "LICENSES NEVER NEEDED")
    var unlimited = 0
    for at, bought in agency.licenses {
      if bought.limit is none and from_license(spare, at).is_empty() { unlimited += 1 << at }
    }

    needs = agency.ads.flat_map(ad => agency.needs(ad))
    to_pay_for = needs.sum(need => if (need.licenses & unlimited) == 0 { need.copies } else { 0 })
    expect section(text, "PRINT RUNS").sum(line => number(line["used"]))
      == to_pay_for - agency.shortfall(needs)
  })
}

test "the licenses never needed are those with no assignment, each with its reason" (seed: u64) {
  for_agencies(seed, (agency, ledger) => {
    text = agency_report(ledger)
    assigned = section(text, "ASSIGNMENTS")
    parts = agency.ads.flat_map(ad => parts_of(agency, ad))
    kept = load_in(agency, text).licenses_to_keep(text)
    var expected = List<List<Text>>()
    for at, bought in agency.licenses {
      if not from_license(assigned, at).is_empty() { continue }

      why = if parts.any(part => has_bit(part.licenses, at)) {
        "other licenses cover its uses"
      } else if parts.any(part => part.picture == bought.picture) {
        "no use is within its terms"
      } else {
        "its picture is in no placement"
      }

      advice = if has_bit(kept, at) { ", but keep it for the extension above" } else { "" }
      expected.push(["L{at}", "pic{bought.picture}", "{why}{advice}"])
    }

    expect section(text, "LICENSES NEVER NEEDED").map(line => line.values()) == expected
  })
}

test "writing out the single names that each license permits changes nothing" (seed: u64) {
  for_agencies(seed, (agency, ledger) => {
    if agency.shorthand is none { return }
    expect agency_report(files_of(Agency { ..agency, shorthand: none }).cleared())
      == agency_report(ledger)
  })
}

test "the random agencies have the rarer kinds of line" {
  situations = situations_met(30, (_, ledger, edit met) => {
    for entry in ledger.outcomes.flat_map(outcome => outcome.entries) {
      if entry.grants.size > 1 { met.add("a shared use") }
      if entry.use.run.copies == 0 and not entry.is_covered() { met.add("no copies, uncovered") }
      if entry.use.run.copies == 0 and entry.is_covered() { met.add("no copies, assigned") }
    }

    for line in section(agency_report(ledger), "EXTENSIONS TO REQUEST") {
      if placements_of(line).size > 2 { met.add("many placements") }
      if line["license"] == "(new)" and line["ask for"].cut(';').0.has(',') {
        met.add("new countries")
      }
    }
  })

  expect situations == [
    "a shared use",
    "many placements",
    "new countries",
    "no copies, assigned",
    "no copies, uncovered",
  ]
}

test "the random agencies have each thing that groups bring" {
  situations = situations_met(30, (agency, ledger, edit met) => {
    text = files_of(agency).licenses + agency_report(ledger)
    for phrase in [
      "any except", "EU except", "add countries WEST", "add media screens", "split the",
    ] {
      if text.contains(phrase) { met.add(phrase) }
    }

    if section(text, "ASSIGNMENTS").any(line => line["country"] == "EU") { met.add("EU assigned") }
  })

  expect situations == [
    "EU assigned", "EU except", "add countries WEST", "add media screens", "any except",
    "split the",
  ]
}
