// Small random agencies, their files, and a slow model of what they need. The model looks at
// each day by itself, tries every set of licenses, and calls none of the program's code.
import random
import ./ledger { Ledger }
import ./input/sheet { InputError }
import ./testing/files { Files, groups_csv }

// A country or a medium is a position in one of these, and a set of them has a bit for each single
// name. Only `everywhere` has the bit for "any". The names after that are groups.
pub const countries = ["DE", "FR", "AT", "any", "EAST", "WEST", "EU"]
pub const media = ["print", "web", "tv", "any", "offline", "screens", "channels"]
pub const everywhere = 15

// The groups of both kinds have the same shape: two that overlap, and one of those two.
pub const members: List<List<Int>> = [[], [], [], [], [0, 2], [2, 1], [5, 4]]

pub fn singles(name: Int) -> Int {
  if members[name].is_empty() { 1 << name } else { singles_of_all(members[name]) }
}

fn singles_of_all(names: [Int]) -> Int {
  var set = 0
  for name in names { set |= singles(name) }

  set
}

// Days are the 1st to the 9th of January, and these stand for a license with no start or no end.
const no_start = 0
const no_end = 10

pub data Bought { picture: Int, countries: Int, media: Int, first: Int, last: Int, limit: Int? }
pub data Booking { country: Int, medium: Int, first: Int, last: Int, copies: Int }
pub data Ad { campaign: Int, layout: Int, bookings: List<Booking> }

// A row of the layouts file. It only lists layouts with lower numbers, so there's no cycle.
pub data Contents { layout: Int, pictures: List<Int>, layouts: List<Int> }

pub data Agency {
  licenses: List<Bought>,
  ads: List<Ad>,
  contents: List<Contents>,
  has_country_groups: Bool = false,
  has_medium_groups: Bool = false,
  shorthand: u64? = none,  // A seed for wording the licenses, or none to write out their singles.
}

// One picture on one day. `licenses` has a bit for each license that permits it.
pub data Need { licenses: Int, copies: Int }

pub fn has_bit(set: Int, n: Int) -> Bool { ((set >> n) & 1) == 1 }

// The lower numbers are the likelier, so that ads often compete for the same licenses.
fn random_low(edit rng: random.Rng, count: Int) -> Int { min(rng.below(count), rng.below(count)) }

fn random_booking(edit rng: random.Rng) -> Booking {
  first = 1 + rng.below(6)
  country = random_low(edit rng, 4)
  medium = if rng.below(2) == 0 { 0 } else { random_low(edit rng, 4) }
  Booking { country, medium, first, last: first + rng.below(4), copies: 1 + rng.below(9) }
}

fn random_ad(edit rng: random.Rng) -> Ad {
  var bookings = List.filled_by(1 + rng.below(7) / 5, _ => random_booking(edit rng))
  if rng.below(12) == 0 { bookings.push(bookings[0]) }
  Ad { campaign: rng.below(3), layout: random_low(edit rng, 4), bookings }
}

fn random_scope(edit rng: random.Rng) -> Int {
  if rng.below(5) < 3 { everywhere } else { 1 + rng.below(7) }
}

fn random_contents(edit rng: random.Rng) -> List<Contents> {
  var rows = List<Contents>()
  for layout in 0..4 {
    for _ in 0..=random_low(edit rng, 3) {
      count = if rng.below(4) == 0 { rng.below(3) } else { 1 }
      pictures = List.filled_by(count, _ => random_low(edit rng, 3))
      layouts = List.filled_by(layout, inner => Int(inner)).filter(_ => rng.below(3) == 0)
      rows.push(Contents { layout, pictures, layouts })
    }
  }

  rng.shuffle(edit rows)
  rows
}

pub fn random_agency(edit rng: random.Rng) -> Agency {
  licenses = List.filled_by(rng.below(8), _ => Bought {
    picture: random_low(edit rng, 3),
    countries: random_scope(edit rng),
    media: random_scope(edit rng),
    first: max(no_start, rng.below(8) - 2),
    last: min(no_end, 5 + rng.below(8)),
    limit: if rng.below(8) == 0 { none } else { some(1 + rng.below(14)) },
  })

  ads = List.filled_by(rng.below(7), _ => random_ad(edit rng))
  Agency { licenses, ads, contents: random_contents(edit rng) }
}

// One picture, whose print licenses overlap in some countries and are nearly used up. The ads in
// other media need requests, which then compete for what room there is.
fn crowded_agency(edit rng: random.Rng) -> Agency {
  licenses = List.filled_by(3 + rng.below(4), _ => Bought {
    picture: 0,
    countries: 1 + rng.below(7),
    media: 1,
    first: max(no_start, rng.below(16) - 11),
    last: min(no_end, 5 + rng.below(16)),
    limit: if rng.below(12) == 0 { none } else { some(3 + rng.below(10)) },
  })

  ads = List.filled_by(4 + rng.below(5), at => {
    medium = max(0, rng.below(5) - 2)
    booking = Booking { ..random_booking(edit rng), country: rng.below(3), medium }
    Ad { campaign: at % 3, layout: 0, bookings: [booking] }
  })

  Agency { licenses, ads, contents: [Contents { layout: 0, pictures: [0], layouts: [] }] }
}

// Gives the agency groups of one kind or both, ads that name them, and narrower licenses.
fn with_groups(take agency: Agency, edit rng: random.Rng) -> Agency {
  kinds = rng.below(4)
  agency.has_country_groups = kinds != 0
  agency.has_medium_groups = kinds != 1
  agency.shorthand = u64(rng.below(1_000_000))
  for edit bought in agency.licenses {
    if rng.below(3) == 0 { bought.countries = 1 + rng.below(7) }
    if rng.below(2) == 0 { bought.media = 1 + rng.below(7) }
  }

  for edit ad in agency.ads {
    for edit booking in ad.bookings {
      if agency.has_country_groups and rng.below(2) == 0 { booking.country = 4 + rng.below(3) }
      if agency.has_medium_groups and rng.below(3) == 0 { booking.medium = 4 + rng.below(3) }
    }
  }

  agency
}

pub fn Agency.shows(self, layout: Int, picture: Int) -> Bool {
  @contents.any(row => {
    row.layout == layout
      and (row.pictures.has(picture) or row.layouts.any(inner => @shows(inner, picture)))
  })
}

pub fn Agency.contains(self, outer: Int, layout: Int) -> Bool {
  outer == layout
    or @contents.any(
      row => row.layout == outer and row.layouts.any(inner => @contains(inner, layout))
    )
}

pub fn Agency.pictures_of(self, ad: Ad) -> List<Int> {
  [0, 1, 2].filter(picture => @shows(ad.layout, picture))
}

pub fn Bought.permits(self, picture: Int, country: Int, medium: Int, day: Int) -> Bool {
  @picture == picture
    and (singles(country) & ~@countries) == 0
    and (singles(medium) & ~@media) == 0
    and @first <= day <= @last
}

pub fn Agency.need_on(self, picture: Int, booking: Booking, day: Int) -> Need {
  var licenses = 0
  for at, bought in @licenses {
    if bought.permits(picture, booking.country, booking.medium, day) { licenses += 1 << at }
  }

  // Copy n goes out once n / copies of the run has passed.
  days = booking.last - booking.first + 1
  var copies = 0
  for n in 0..booking.copies {
    copies += Int(booking.first + n * days / booking.copies == day)
  }

  Need { licenses, copies }
}

pub fn Agency.needs(self, ad: Ad) -> List<Need> {
  var needs = List<Need>()
  for picture in @pictures_of(ad) {
    for booking in ad.bookings {
      for day in booking.first..=booking.last { needs.push(@need_on(picture, booking, day)) }
    }
  }

  needs
}

// The fewest copies that have to go uncovered, with just the `kept` licenses. By Hall's theorem,
// it's the most by which any set of licenses falls short of the needs that only they can meet.
pub fn Agency.shortfall(self, needs: [Need], kept: Int = -1) -> Int {
  var worst = 0
  for set in 0..1 << @licenses.size {
    var short = needs.sum(need => if (need.licenses & kept & ~set) == 0 { need.copies } else { 0 })
    for at, bought in @licenses {
      if has_bit(set & kept, at) { short -= bought.limit else 1000 }  // No agency here needs 1000.
    }

    worst = max(worst, short)
  }

  worst
}

fn list_cell(list: [Int], names: [Str; 7]) -> Text { list.map(n => names[n]).join(";") }

// Given a seed, this words the set at random, with groups and exceptions.
fn scope_cell(set: Int, names: [Str; 7], shorthand: u64?) -> Text {
  if set == everywhere { return "any" }

  seed = shorthand else return list_cell([0, 1, 2].filter(n => has_bit(set, n)), names)
  var rng = random.new(seed)
  loop {
    listed = List.filled_by(rng.below(4), _ => [0, 1, 2, 4, 5, 6][rng.below(6)])
    excepted = List.filled_by(rng.below(3), _ => [0, 1, 2, 4, 5, 6][rng.below(6)])
    (first, cell) = if listed.is_empty() {
      (7, Text("any"))
    } else {
      (singles_of_all(listed), list_cell(listed, names))
    }

    if (first & ~singles_of_all(excepted)) != set or cell == "any" and excepted.is_empty() {
      continue
    }

    return if excepted.is_empty() { cell } else { "{cell} except {list_cell(excepted, names)}" }
  }
}

// The outer group comes first, and each member has a row of its own.
fn Agency.group_rows(self) -> Text {
  var text = ""
  for group in [6, 4, 5] {
    for member in members[group] {
      if @has_country_groups { text.add("{countries[group]},country,{countries[member]}\n") }
      if @has_medium_groups { text.add("{media[group]},medium,{media[member]}\n") }
    }
  }

  text
}

pub fn date_cell(day: Int) -> Text {
  if day == no_start or day == no_end { "any" } else { "2027-01-0{day}" }
}

fn Agency.license_rows(self) -> Text {
  var text = ""
  for at, bought in @licenses {
    limit = if bought.limit is some(copies) { "{copies}" } else { Text("unlimited") }
    seed = @shorthand.map(first => first + u64(at))
    text.add("L{at},pic{bought.picture},")
    text.add(
      "{scope_cell(bought.countries, countries, if @has_country_groups { seed } else { none })},"
    )
    text.add("{scope_cell(bought.media, media, if @has_medium_groups { seed } else { none })},")
    text.add("{date_cell(bought.first)},{date_cell(bought.last)},{limit}\n")
  }

  text
}

fn Agency.layout_rows(self) -> Text {
  var text = ""
  for row in @contents {
    pictures = row.pictures.map(picture => "pic{picture}").join(";")
    text.add("lay{row.layout},{if pictures.is_empty() { "none" } else { pictures[..] }},")
    text.add("{row.layouts.map(inner => "lay{inner}").join(";")}\n")
  }

  text
}

// Every ad's first row comes before any ad's second, so that an ad's rows are apart.
fn Agency.placement_rows(self) -> Text {
  var text = ""
  for row in 0..3 {
    for at, ad in @ads {
      booking = ad.bookings.get(row) else continue
      text.add("P{at},C{ad.campaign},lay{ad.layout},")
      text.add("{countries[booking.country]},{media[booking.medium]},")
      text.add("{date_cell(booking.first)},{date_cell(booking.last)},{booking.copies}\n")
    }
  }

  text
}

pub fn Agency.files(self) -> Files {
  files = Files.of_rows(@license_rows(), @placement_rows(), @layout_rows())
  if not @has_country_groups and not @has_medium_groups { return files }

  Files { ..files, groups: groups_csv(@group_rows()) }
}

pub fn for_agencies(seed: u64, verify: fn(Agency, Ledger) fails InputError) {
  var rng = random.new(seed)
  for round in 0..15 {
    agency = if round < 10 { random_agency(edit rng) } else { crowded_agency(edit rng) }
    verify(agency, agency.files().cleared())
  }

  for round in 0..6 {
    plain = if round < 3 { random_agency(edit rng) } else { crowded_agency(edit rng) }
    agency = with_groups(plain, edit rng)
    verify(agency, agency.files().cleared())
  }
}
