// Lowers the extensions to the copies that are still lacking once room has been made, by moving
// covered copies among the licenses that we hold. The ledger's own assignments don't change.
import ./extensions { Extension, extensions_for }
import ./ledger { Ledger }
import ./sharing { Grant, Sharing }
import ./terms { License }

pub data Requests {
  extensions: List<Extension>,
  to_keep: Set<Size>,  // The licenses that were never needed, but that the extensions count on.
}

// Puts every copy where it counts before any is moved. A covered copy may then go to any license
// that permits it on its present terms, but an uncovered one stays with the license to be extended.
fn before_moving(ledger: Ledger, extensions: [Extension]) -> Sharing {
  var sharing = Sharing(ledger.catalog.licenses.map(license => license.limit))
  for outcome in ledger.outcomes {
    for entry in outcome.entries {
      for grant in entry.grants { sharing.restore(sharing.pool_for(entry.use.licenses), grant) }
    }
  }

  // What's left of a license goes to its own extension, so making room never raises a request.
  for extension in extensions {
    license = extension.replaces else continue
    limit = ledger.catalog.licenses[license].limit else continue
    copies = min(extension.copies_needed, limit) - ledger.copies_used[license]
    sharing.restore(sharing.pool_for([license]), Grant { license, copies })
  }

  sharing
}

// Whether the extension is the same as it was, but that it may ask for fewer copies.
spec fn is_lowered(after: Extension, before: Extension) -> Bool {
  after.replaces == before.replaces
    and after.placements == before.placements
    and identical(after.wanted, License { ..before.wanted, limit: after.wanted.limit })
    and before.wanted.includes(after.wanted)
}

// Returns the extension without the copies that room can be made for.
fn lowered(extension: Extension, licenses: [License], edit sharing: Sharing) -> Extension {
  claim is_lowered(result, extension)
  claim if extension.keeps_rights(licenses) { result.keeps_rights(licenses) }

  license = extension.replaces else return extension
  (some(held), some(wanted)) =
    (licenses[license].limit, extension.wanted.limit) else return extension

  moved = sharing.reserve(sharing.pool_for([license]), wanted - held)
  Extension {
    ..extension,
    wanted: License { ..extension.wanted, limit: wanted - moved },
    copies_needed: extension.copies_needed - moved,
  }
}

// Goes from the last license to the first, and lets each go if the rest can take over its copies.
fn licenses_to_keep(ledger: Ledger, extensions: [Extension], edit sharing: Sharing) -> Set<Size> {
  to_extend = Set.of(extensions.filter_map(extension => extension.replaces))
  var to_keep = Set<Size>()
  for license in ledger.unneeded_licenses().reversed() {
    if to_extend.has(license) or not sharing.retire_if_spare(license) { to_keep.add(license) }
  }

  to_keep
}

pub fn requests_for(ledger: Ledger) -> Requests {
  claim result.extensions.size == extensions_for(ledger).size
  claim every at, before in extensions_for(ledger) { is_lowered(result.extensions[at], before) }
  claim every extension in result.extensions { extension.keeps_rights(ledger.catalog.licenses) }
  claim every outcome in ledger.outcomes {
    every entry in outcome.entries {
      entry.is_fully_granted()
        or any extension in result.extensions { extension.answers(outcome.placement.id, entry.use) }
    }
  }

  in_place = extensions_for(ledger)
  var sharing = before_moving(ledger, in_place)

  // A picture's extensions are in the order of its licenses, so the earlier gets any room first.
  extensions = in_place.map(extension => lowered(extension, ledger.catalog.licenses, edit sharing))
  to_keep = licenses_to_keep(ledger, extensions, edit sharing)
  Requests { extensions, to_keep }
}
