// Decides why a use is uncovered, and why a license was never needed. The report words them.
import ./catalog { Catalog }
import ./division { Use }
import ./ledger { Ledger }
import ./splitting { is_permitted_if_split }

pub type WhyUncovered = no_license | outside_terms | needs_splitting | used_up

// Takes a use that isn't covered.
pub fn why_uncovered(catalog: Catalog, use: Use) -> WhyUncovered {
  if catalog.for_picture(use.picture.id).is_empty() { return :no_license }
  if not use.licenses.is_empty() { return :used_up }

  if is_permitted_if_split(catalog, use.picture.id, use.run) {
    :needs_splitting
  } else {
    :outside_terms
  }
}

pub type WhyUnneeded = covered_by_others | permits_no_use | picture_not_placed

// `license` is a position in the catalog.
pub data Unneeded { license: Size, why: WhyUnneeded }

// Takes licenses that were never needed. Why not depends on the whole agency's uses.
pub fn with_reasons(ledger: Ledger, unneeded: [Size]) -> List<Unneeded> {
  var placed_pictures = Set<Text>(), usable_licenses = Set<Size>()
  for outcome in ledger.outcomes {
    for entry in outcome.entries {
      placed_pictures.add(entry.use.picture.id)
      usable_licenses.extend(entry.use.licenses)
    }
  }

  unneeded.map(license => {
    why: WhyUnneeded = if usable_licenses.has(license) {
      :covered_by_others
    } else if placed_pictures.has(ledger.catalog.licenses[license].picture) {
      :permits_no_use
    } else {
      :picture_not_placed
    }

    Unneeded { license, why }
  })
}
