// Draws small random agencies, and has the program clear them.
import random
import ../input/sheet { InputError }
import ../ledger { Ledger }
import ../model/agency { Ad, Agency, Booking, Bought, Contents, everywhere, no_end, no_start }
import ./agency_files { files_of }

// The lower numbers are the likelier, so that ads often compete for the same licenses.
fn random_low(edit rng: random.Rng, count: Int) -> Int { min(rng.below(count), rng.below(count)) }

fn random_booking(edit rng: random.Rng) -> Booking {
  first = 1 + rng.below(6)
  country = random_low(edit rng, 4)
  medium = if rng.below(2) == 0 { 0 } else { random_low(edit rng, 4) }
  Booking { country, medium, first, last: first + rng.below(4), copies: 1 + rng.below(9) }
}

fn random_ad(edit rng: random.Rng) -> Ad {
  var bookings = List.filled_by(1 + rng.below(7) / 5, _ => random_booking(edit rng))
  if rng.below(12) == 0 { bookings.push(bookings[0]) }
  Ad { campaign: rng.below(3), layout: random_low(edit rng, 4), bookings }
}

fn random_scope(edit rng: random.Rng) -> Int {
  if rng.below(5) < 3 { everywhere } else { 1 + rng.below(7) }
}

fn random_contents(edit rng: random.Rng) -> List<Contents> {
  var rows = List<Contents>()
  for layout in 0..4 {
    for _ in 0..=random_low(edit rng, 3) {
      count = if rng.below(4) == 0 { rng.below(3) } else { 1 }
      pictures = List.filled_by(count, _ => random_low(edit rng, 3))
      layouts = List.filled_by(layout, inner => Int(inner)).filter(_ => rng.below(3) == 0)
      rows.push(Contents { layout, pictures, layouts })
    }
  }

  rng.shuffle(edit rows)
  rows
}

pub fn random_agency(edit rng: random.Rng) -> Agency {
  licenses = List.filled_by(rng.below(8), _ => Bought {
    picture: random_low(edit rng, 3),
    countries: random_scope(edit rng),
    media: random_scope(edit rng),
    first: max(no_start, rng.below(8) - 2),
    last: min(no_end, 5 + rng.below(8)),
    limit: if rng.below(8) == 0 { none } else { some(1 + rng.below(14)) },
  })

  ads = List.filled_by(rng.below(7), _ => random_ad(edit rng))
  Agency { licenses, ads, contents: random_contents(edit rng) }
}

// One picture, whose print licenses overlap in some countries and are nearly used up. The ads in
// other media need requests, which then compete for what room there is.
fn crowded_agency(edit rng: random.Rng) -> Agency {
  licenses = List.filled_by(3 + rng.below(4), _ => Bought {
    picture: 0,
    countries: 1 + rng.below(7),
    media: 1,
    first: max(no_start, rng.below(16) - 11),
    last: min(no_end, 5 + rng.below(16)),
    limit: if rng.below(12) == 0 { none } else { some(3 + rng.below(10)) },
  })

  ads = List.filled_by(4 + rng.below(5), at => {
    medium = max(0, rng.below(5) - 2)
    booking = Booking { ..random_booking(edit rng), country: rng.below(3), medium }
    Ad { campaign: at % 3, layout: 0, bookings: [booking] }
  })

  Agency { licenses, ads, contents: [Contents { layout: 0, pictures: [0], layouts: [] }] }
}

// Gives the agency groups of one kind or both, ads that name them, and narrower licenses.
fn with_groups(take agency: Agency, edit rng: random.Rng) -> Agency {
  kinds = rng.below(4)
  agency.has_country_groups = kinds != 0
  agency.has_medium_groups = kinds != 1
  agency.shorthand = u64(rng.below(1_000_000))
  for edit bought in agency.licenses {
    if rng.below(3) == 0 { bought.countries = 1 + rng.below(7) }
    if rng.below(2) == 0 { bought.media = 1 + rng.below(7) }
  }

  for edit ad in agency.ads {
    for edit booking in ad.bookings {
      if agency.has_country_groups and rng.below(2) == 0 { booking.country = 4 + rng.below(3) }
      if agency.has_medium_groups and rng.below(3) == 0 { booking.medium = 4 + rng.below(3) }
    }
  }

  agency
}

pub fn for_agencies(seed: u64, verify: fn(Agency, Ledger) fails InputError) {
  var rng = random.new(seed)
  for round in 0..15 {
    agency = if round < 10 { random_agency(edit rng) } else { crowded_agency(edit rng) }
    verify(agency, files_of(agency).cleared())
  }

  for round in 0..6 {
    plain = if round < 3 { random_agency(edit rng) } else { crowded_agency(edit rng) }
    agency = with_groups(plain, edit rng)
    verify(agency, files_of(agency).cleared())
  }
}

pub fn is_all_cleared(agency: Agency) -> Bool {
  files_of(agency).cleared().outcomes.all(outcome => outcome.is_cleared())
}

// Returns, in sorted order, all the situations that `note` finds in the agencies of that many
// seeds. A test could otherwise pass without ever meeting the ones that are easiest to get wrong.
pub fn situations_met(seeds: Int, note: fn(Agency, Ledger, edit Set<Text>)) -> List<Text> {
  var met = Set<Text>()
  for seed in 0..seeds {
    for_agencies(u64(seed), (agency, ledger) => note(agency, ledger, edit met))
  }

  met.keys().sorted()
}
