// Tells whether a picture's licenses permit a use between them, once its groups are taken apart.
// That's only advice for the report. No such use is ever assigned.
import bitset { BitSet }
import ./catalog { Catalog }
import ./groups { Groups }
import ./terms { Period, Run, Scope }

// Returns a number for each single name in a group. Any other name is one single, numbered 0.
fn singles_of(groups: Groups, name: Text) -> BitSet {
  if groups.knows(name) { groups.singles_in([name]) } else { BitSet.of([0]) }
}

// Returns those of the name's `singles` that the scope has.
fn part_in(scope: Scope, name: Text, singles: BitSet) -> BitSet {
  if scope.has(name) { return singles }

  if scope is :among(selection) and selection.groups.knows(name) {
    selection.shared_with(singles)
  } else {
    BitSet()
  }
}

// What one license permits of a run's single countries and media.
type Offer { countries: BitSet, media: BitSet, period: Period }

// Whether each of the countries has an offer in the medium on each day. The offers are in order of
// their first days, so one that starts after a gap can't be followed by one that fills it.
fn leaves_no_gap(offers: [Offer], countries: BitSet, medium: Size, days: Period) -> Bool {
  // Most offers last through all the days, and those settle their countries together.
  var unsettled = copy countries, shorter = List<read Offer>()
  for offer in offers {
    if not offer.media.has(medium) { continue }
    if offer.period.first <= days.first and days.last <= offer.period.last {
      unsettled.remove_all(offer.countries)
    } else {
      shorter.push(offer)
    }
  }

  highest = unsettled.last() else return true
  var next_day = List.filled(highest + 1, Int(days.first))
  for offer in shorter {
    offer.countries.each_in(0, highest + 1, country => {
      if offer.period.first <= next_day[country] <= offer.period.last {
        next_day[country] = offer.period.last + 1
      }
    })
  }

  unsettled.list().all(country => next_day[country] > days.last)
}

// Whether the run names a group and, copies aside, some license for the picture permits each of its
// single countries, in each of its single media, on each of its days.
pub fn is_permitted_if_split(catalog: Catalog, picture: Text, run: Run) -> Bool {
  groups = catalog.groups
  if not groups.countries.members.has(run.country) and not groups.media.members.has(run.medium) {
    return false
  }

  countries = singles_of(groups.countries, run.country)
  media = singles_of(groups.media, run.medium)
  var offers = catalog.for_picture(picture).filter_map(at => {
    license = catalog.licenses[at]
    if license.period.last < run.period.first or run.period.last < license.period.first {
      return none
    }

    Offer {
      countries: part_in(license.countries, run.country, countries),
      media: part_in(license.media, run.medium, media),
      period: license.period,
    }
  })

  offers.sort_by_int(offer => offer.period.first)
  media.list().all(medium => leaves_no_gap(offers, countries, medium, run.period))
}
