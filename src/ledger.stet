// The record of which license covers what. Everything that's reported is read from it, and it
// takes no grant that breaks a license, whatever the search proposes.
import ./catalog { Catalog }
import ./division { Placement, Use }
import ./sharing { Grant }
import ./terms { Copies }

pub data Entry { use: Use, grants: List<Grant> }

pub fn Entry.missing_copies(self) -> Int { @use.run.copies - @grants.sum(grant => grant.copies) }

// An ad with fewer copies than days has days on which no new copy goes out. Those need a license
// too, so they have a grant of no copies.
pub fn Entry.is_covered(self) -> Bool { not @grants.is_empty() and @missing_copies() == 0 }

pub data Outcome { placement: Placement, entries: List<Entry> }

pub fn Outcome.is_cleared(self) -> Bool { @entries.all(entry => entry.is_covered()) }

pub type Ledger {
  pub readonly catalog: Catalog,
  pub readonly outcomes: List<Outcome> = [],
  pub readonly copies_used: List<Copies>,  // This has an item for each license.
}

pub fn Ledger.new(take catalog: Catalog) -> Ledger {
  copies_used = List.filled(catalog.licenses.size, Copies(0))
  Ledger { catalog, copies_used }
}

pub fn Ledger.record(edit self, take outcome: Outcome) {
  for entry in outcome.entries {
    if entry.missing_copies() < 0 { panic("a use was granted more copies than it has") }
    for grant in entry.grants {
      license = @catalog.licenses[grant.license]
      if not license.permits(entry.use.picture.id, entry.use.run) {
        panic("a use was assigned to a license that doesn't permit it")
      }

      @copies_used[grant.license] += grant.copies
      if license.limit is some(limit) and @copies_used[grant.license] > limit {
        panic("a license was assigned more copies than it allows")
      }
    }
  }

  @outcomes.push(outcome)
}

// Returns the positions of the licenses that no use is assigned to.
pub fn Ledger.unneeded_licenses(self) -> List<Size> {
  var is_needed = List.filled(@catalog.licenses.size, false)
  for outcome in @outcomes {
    for entry in outcome.entries {
      for grant in entry.grants { is_needed[grant.license] = true }
    }
  }

  var unneeded = List<Size>()
  for at, needed in is_needed {
    if not needed { unneeded.push(at) }
  }

  unneeded
}
