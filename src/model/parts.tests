// A slow model of where an ad's rows are divided, and of when a row could be split.
import ./agency { Ad, Agency, Booking, bits_in, singles }

// The days of a booking on which one picture has the same licenses, as a set with a bit for each.
pub data Part { picture: Int, days: Booking, licenses: Int }

pub fn parts_of(agency: Agency, ad: Ad) -> List<Part> {
  var parts = List<Part>()
  for picture in agency.pictures_of(ad) {
    for booking in ad.bookings {
      for day in booking.first..=booking.last {
        need = agency.need_on(picture, booking, day)
        if day == booking.first or parts[parts.size - 1].licenses != need.licenses {
          days = Booking { ..booking, first: day, copies: 0 }
          parts.push(Part { picture, days, licenses: need.licenses })
        }

        edit days = parts[parts.size - 1].days
        days.last = day
        days.copies += need.copies
      }
    }
  }

  parts
}

pub fn is_permitted_in_pieces(agency: Agency, part: Part) -> Bool {
  for country in bits_in(singles(part.days.country)) {
    for medium in bits_in(singles(part.days.medium)) {
      for day in part.days.first..=part.days.last {
        if not agency.licenses.any(bought => bought.permits(part.picture, country, medium, day)) {
          return false
        }
      }
    }
  }

  true
}
