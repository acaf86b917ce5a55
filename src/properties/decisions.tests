// Compares the program's decisions with the slow model, on small random agencies.
import ../ledger { Ledger }
import ../model/agency { Need }
import ../plan { plan_for }
import ../terms { License }
import ../testing/agencies { for_agencies }
import ../testing/agency_files { files_of }

fn missing_copies(ledger: Ledger) -> List<Int> {
  ledger.outcomes.map(outcome => outcome.entries.sum(entry => entry.missing_copies()))
}

test "a placement is cleared exactly if it fits beside the cleared ones above it" (seed: u64) {
  for_agencies(seed, (agency, ledger) => {
    var cleared = List<Need>()
    for at, ad in agency.ads {
      needs = agency.needs(ad)
      fits = needs.all(need => need.licenses != 0) and agency.shortfall(cleared + needs) == 0
      expect ledger.outcomes[at].is_cleared() == fits
      if fits { cleared.append(needs) }
    }
  })
}

test "the others get all that's left, in order" (seed: u64) {
  for_agencies(seed, (agency, ledger) => {
    var served = List<Need>(), missing = 0
    for at, ad in agency.ads {
      if ledger.outcomes[at].is_cleared() { served.append(agency.needs(ad)) }
    }

    for at, ad in agency.ads {
      if ledger.outcomes[at].is_cleared() { continue }
      served.append(agency.needs(ad))
      missing += missing_copies(ledger)[at]
      expect missing == agency.shortfall(served)
    }
  })
}

test "exactly the spare licenses are never needed" (seed: u64) {
  for_agencies(seed, (agency, ledger) => {
    needs = agency.ads.flat_map(ad => agency.needs(ad))
    var kept = -1, spare = List<Int>()
    for at in reverse 0..agency.licenses.size {
      fewer = kept & ~(1 << at)
      if needs.all(need => need.licenses == 0 or (need.licenses & fewer) != 0)
          and agency.shortfall(needs, fewer) == agency.shortfall(needs) {
        kept = fewer
        spare.insert(0, at)
      }
    }

    expect ledger.unneeded_licenses().map(at => Int(at)) == spare
  })
}

fn without(licenses: [License], dropped: [Size]) -> List<License> {
  var kept = List<License>()
  for at, license in licenses {
    if not dropped.has(at) { kept.push(license) }
  }

  kept
}

test "giving up the licenses that were never needed loses nothing" (seed: u64) {
  for_agencies(seed, (agency, ledger) => {
    after =
      files_of(agency).cleared_with(without(ledger.catalog.licenses, ledger.unneeded_licenses()))
    expect missing_copies(after) == missing_copies(ledger)
    expect after.outcomes.map(each => each.is_cleared())
      == ledger.outcomes.map(each => each.is_cleared())
  })
}

test "the requests clear everything, even without the other spare licenses" (seed: u64) {
  for_agencies(seed, (agency, ledger) => {
    plan = plan_for(ledger)
    spare = ledger.unneeded_licenses().filter(at => not plan.to_keep.has(at))
    var licenses = copy ledger.catalog.licenses
    for request in plan.requests {
      if request.replaces is some(at) {
        expect request.wanted != licenses[at]
        licenses[at] = request.wanted
      } else {
        licenses.push(request.wanted)
      }
    }

    expect files_of(agency)
      .cleared_with(without(licenses, spare)).outcomes
      .all(each => each.is_cleared())
  })
}
