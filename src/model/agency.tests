// A small agency, and a slow model of what it needs. The model looks at each day by itself, and
// tries every set of licenses. Nothing in this folder calls any of the program's code.

// A country or a medium is a position in one of these, and a set of them has a bit for each single
// name. Only `everywhere` has the bit for "any". The names after that are groups.
pub const countries = ["DE", "FR", "AT", "any", "EAST", "WEST", "EU"]
pub const media = ["print", "web", "tv", "any", "offline", "screens", "channels"]
pub const everywhere = 15

// The groups of both kinds have the same shape: two that overlap, and one of those two.
pub const members: List<List<Int>> = [[], [], [], [], [0, 2], [2, 1], [5, 4]]

pub fn singles(name: Int) -> Int {
  if members[name].is_empty() { 1 << name } else { singles_of_all(members[name]) }
}

pub fn singles_of_all(names: [Int]) -> Int {
  var set = 0
  for name in names { set |= singles(name) }

  set
}

// Days are the 1st to the 9th of January, and these stand for a license with no start or no end.
pub const no_start = 0
pub const no_end = 10

pub data Bought { picture: Int, countries: Int, media: Int, first: Int, last: Int, limit: Int? }
pub data Booking { country: Int, medium: Int, first: Int, last: Int, copies: Int }
pub data Ad { campaign: Int, layout: Int, bookings: List<Booking> }

// A row of the layouts file. It only lists layouts with lower numbers, so there's no cycle.
pub data Contents { layout: Int, pictures: List<Int>, layouts: List<Int> }

pub data Agency {
  licenses: List<Bought>,
  ads: List<Ad>,
  contents: List<Contents>,
  has_country_groups: Bool = false,
  has_medium_groups: Bool = false,
  shorthand: u64? = none,  // A seed for wording the licenses, or none to write out their singles.
}

// One picture on one day. `licenses` has a bit for each license that permits it.
pub data Need { licenses: Int, copies: Int }

pub fn has_bit(set: Int, n: Int) -> Bool { ((set >> n) & 1) == 1 }

// Lists a set of single names, or of campaigns.
pub fn bits_in(set: Int) -> List<Int> { [0, 1, 2, 3].filter(n => has_bit(set, n)) }

pub fn Agency.shows(self, layout: Int, picture: Int) -> Bool {
  @contents.any(row => {
    row.layout == layout
      and (row.pictures.has(picture) or row.layouts.any(inner => @shows(inner, picture)))
  })
}

pub fn Agency.contains(self, outer: Int, layout: Int) -> Bool {
  outer == layout
    or @contents.any(
      row => row.layout == outer and row.layouts.any(inner => @contains(inner, layout))
    )
}

pub fn Agency.pictures_of(self, ad: Ad) -> List<Int> {
  [0, 1, 2].filter(picture => @shows(ad.layout, picture))
}

pub fn Bought.permits(self, picture: Int, country: Int, medium: Int, day: Int) -> Bool {
  @picture == picture
    and (singles(country) & ~@countries) == 0
    and (singles(medium) & ~@media) == 0
    and @first <= day <= @last
}

pub fn Agency.need_on(self, picture: Int, booking: Booking, day: Int) -> Need {
  var licenses = 0
  for at, bought in @licenses {
    if bought.permits(picture, booking.country, booking.medium, day) { licenses += 1 << at }
  }

  // Copy n goes out once n / copies of the run has passed.
  days = booking.last - booking.first + 1
  var copies = 0
  for n in 0..booking.copies {
    copies += Int(booking.first + n * days / booking.copies == day)
  }

  Need { licenses, copies }
}

pub fn Agency.needs(self, ad: Ad) -> List<Need> {
  var needs = List<Need>()
  for picture in @pictures_of(ad) {
    for booking in ad.bookings {
      for day in booking.first..=booking.last { needs.push(@need_on(picture, booking, day)) }
    }
  }

  needs
}

// The fewest copies that have to go uncovered, with just the `kept` licenses. By Hall's theorem,
// it's the most by which any set of licenses falls short of the needs that only they can meet.
pub fn Agency.shortfall(self, needs: [Need], kept: Int = -1) -> Int {
  var worst = 0
  for set in 0..1 << @licenses.size {
    var short = needs.sum(need => if (need.licenses & kept & ~set) == 0 { need.copies } else { 0 })
    for at, bought in @licenses {
      if has_bit(set & kept, at) { short -= bought.limit else 1000 }  // No agency here needs 1000.
    }

    worst = max(worst, short)
  }

  worst
}
