// Compares the program with a slow model, on small random agencies. The model looks at each day
// by itself, tries every set of licenses, and calls none of the program's code.
import random
import ./catalog { Catalog }
import ./clearance { clear }
import ./extensions { extensions_for }
import ./input { read_layouts, read_licenses, read_placements }
import ./ledger { Ledger }
import ./sheet { InputError }
import ./terms { License }

// Countries and media are 0 or 1, and a set of them has a bit for each. Days are in January.
data Bought { picture: Int, countries: Int, media: Int, first: Int, last: Int, limit: Int? }
data Booking { country: Int, medium: Int, first: Int, last: Int, copies: Int }
data Ad { layout: Int, bookings: List<Booking> }

// Layout n has picture n, and contains those of the earlier layouts that are listed for it.
data Agency { licenses: List<Bought>, ads: List<Ad>, nesting: List<List<Int>> }

// One picture on one day. `licenses` has a bit for each license that permits it.
data Need { licenses: Int, copies: Int }

fn has_bit(set: Int, n: Int) -> Bool { ((set >> n) & 1) == 1 }

fn random_booking(edit rng: random.Rng) -> Booking {
  first = 1 + rng.below(6)
  (country, medium) = (rng.below(2), rng.below(4) / 3)
  Booking { country, medium, first, last: first + rng.below(4), copies: 1 + rng.below(9) }
}

fn random_agency(edit rng: random.Rng) -> Agency {
  licenses = List.filled_by(rng.below(8), _ => Bought {
    picture: rng.below(7) / 3,
    countries: min(1 + rng.below(5), 3),
    media: min(1 + rng.below(5), 3),
    first: max(1, rng.below(8) - 2),
    last: min(9, 5 + rng.below(8)),
    limit: if rng.below(8) == 0 { none } else { some(1 + rng.below(14)) },
  })

  ads = List.filled_by(rng.below(7), _ => Ad {
    layout: rng.below(7) / 3,
    bookings: List.filled_by(1 + rng.below(4) / 3, _ => random_booking(edit rng)),
  })

  nesting =
    List.filled_by(3, n => List.filled_by(n, inner => Int(inner)).filter(_ => rng.below(2) == 0))
  Agency { licenses, ads, nesting }
}

fn Agency.shows(self, layout: Int, picture: Int) -> Bool {
  layout == picture or @nesting[layout].any(inner => @shows(inner, picture))
}

fn Agency.needs(self, ad: Ad) -> List<Need> {
  var needs = List<Need>()
  for picture in [0, 1, 2].filter(picture => @shows(ad.layout, picture)) {
    for booking in ad.bookings {
      days = booking.last - booking.first + 1
      for day in booking.first..=booking.last {
        var licenses = 0
        for at, bought in @licenses {
          if bought.picture == picture
              and has_bit(bought.countries, booking.country)
              and has_bit(bought.media, booking.medium)
              and bought.first <= day <= bought.last {
            licenses += 1 << at
          }
        }

        // Copy n goes out once n / copies of the run has passed.
        var copies = 0
        for n in 0..booking.copies {
          copies += Int(booking.first + n * days / booking.copies == day)
        }

        needs.push(Need { licenses, copies })
      }
    }
  }

  needs
}

// The fewest copies that have to go uncovered, with just the `kept` licenses. By Hall's theorem,
// it's the most by which any set of licenses falls short of the needs that only they can meet.
fn Agency.shortfall(self, needs: [Need], kept: Int = -1) -> Int {
  var worst = 0
  for set in 0..1 << @licenses.size {
    var short = needs.sum(need => if (need.licenses & kept & ~set) == 0 { need.copies } else { 0 })
    for at, bought in @licenses {
      if has_bit(set & kept, at) { short -= bought.limit else 1000 }  // No agency here needs 1000.
    }

    worst = max(worst, short)
  }

  worst
}

fn scope_cell(set: Int, names: [Str; 2]) -> Str {
  if set == 3 { "any" } else { names[set - 1] }
}

const countries = ["DE", "FR"]
const media = ["print", "web"]

fn Agency.catalog(self) -> Catalog {
  var text = "license,picture,countries,media,from,to,copies\n"
  for at, bought in @licenses {
    limit = if bought.limit is some(copies) { "{copies}" } else { Text("unlimited") }
    text.add("L{at},pic{bought.picture},{scope_cell(bought.countries, countries)},")
    text.add(
      "{scope_cell(bought.media, media)},2027-01-0{bought.first},2027-01-0{bought.last},{limit}\n"
    )
  }

  read_licenses(text)
}

fn Agency.cleared_with(self, catalog: Catalog) -> Ledger {
  var layouts = "layout,pictures,layouts\n"
  for n, inner in @nesting {
    layouts.add("{n},pic{n},{inner.map(each => "{each}").join(";")}\n")
  }

  var text = "placement,campaign,layout,country,medium,from,to,copies\n"
  for at, ad in @ads {
    for booking in ad.bookings {
      text.add("P{at},C,{ad.layout},{countries[booking.country]},{media[booking.medium]},")
      text.add("2027-01-0{booking.first},2027-01-0{booking.last},{booking.copies}\n")
    }
  }

  clear(catalog, read_placements(text, read_layouts(layouts)))
}

fn for_agencies(seed: u64, verify: fn(Agency, Ledger) fails InputError) {
  var rng = random.new(seed)
  for _ in 0..10 {
    agency = random_agency(edit rng)
    verify(agency, agency.cleared_with(agency.catalog()))
  }
}

fn missing_copies(ledger: Ledger) -> List<Int> {
  ledger.outcomes.map(outcome => outcome.entries.sum(entry => entry.missing_copies()))
}

test "a placement is cleared exactly if it fits beside the cleared ones above it" (seed: u64) {
  for_agencies(seed, (agency, ledger) => {
    var cleared = List<Need>()
    for at, ad in agency.ads {
      needs = agency.needs(ad)
      fits = needs.all(need => need.licenses != 0) and agency.shortfall(cleared + needs) == 0
      expect ledger.outcomes[at].is_cleared() == fits
      if fits { cleared.append(needs) }
    }
  })
}

test "the others get all that's left, in order" (seed: u64) {
  for_agencies(seed, (agency, ledger) => {
    var served = List<Need>(), missing = 0
    for at, ad in agency.ads {
      if ledger.outcomes[at].is_cleared() { served.append(agency.needs(ad)) }
    }

    for at, ad in agency.ads {
      if ledger.outcomes[at].is_cleared() { continue }
      served.append(agency.needs(ad))
      missing += missing_copies(ledger)[at]
      expect missing == agency.shortfall(served)
    }
  })
}

test "exactly the spare licenses are never needed" (seed: u64) {
  for_agencies(seed, (agency, ledger) => {
    needs = agency.ads.flat_map(ad => agency.needs(ad))
    var kept = -1, spare = List<Int>()
    for at in reverse 0..agency.licenses.size {
      fewer = kept & ~(1 << at)
      if needs.all(need => need.licenses == 0 or (need.licenses & fewer) != 0)
          and agency.shortfall(needs, fewer) == agency.shortfall(needs) {
        kept = fewer
        spare.insert(0, at)
      }
    }

    expect ledger.unneeded_licenses().map(at => Int(at)) == spare
  })
}

fn without(licenses: [License], dropped: [Size]) -> Catalog {
  var kept = List<License>()
  for at, license in licenses {
    if not dropped.has(at) { kept.push(license) }
  }

  Catalog(kept)
}

test "giving up the licenses that were never needed loses nothing" (seed: u64) {
  for_agencies(seed, (agency, ledger) => {
    after = agency.cleared_with(without(ledger.catalog.licenses, ledger.unneeded_licenses()))
    expect missing_copies(after) == missing_copies(ledger)
    expect after.outcomes.map(each => each.is_cleared())
      == ledger.outcomes.map(each => each.is_cleared())
  })
}

test "the extensions clear everything, even without the other spare licenses" (seed: u64) {
  for_agencies(seed, (agency, ledger) => {
    var licenses = copy ledger.catalog.licenses, spare = ledger.unneeded_licenses()
    for extension in extensions_for(ledger) {
      if extension.replaces is some(at) {
        expect extension.wanted != licenses[at]
        licenses[at] = extension.wanted
        spare.retain(other => other != at)
      } else {
        licenses.push(extension.wanted)
      }
    }

    expect agency.cleared_with(without(licenses, spare)).outcomes.all(each => each.is_cleared())
  })
}
