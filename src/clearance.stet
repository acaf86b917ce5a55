// Decides which placements get the licenses' copies.
import ./catalog { Catalog }
import ./division { Placement, Use, uses_of }
import ./ledger { Entry, Ledger, Outcome }
import ./sharing { Grant, PoolId, Sharing }
import ./terms { Copies }

// A use's call on the licenses, and how much of it has been met.
type Request { use: Use, pool: PoolId, reserved: Copies = 0 }

fn Request.reserve_rest(edit self, edit sharing: Sharing) {
  @reserved += sharing.reserve(@pool, @use.run.copies - @reserved)
}

// Reserves every copy that one placement needs, or else none.
fn reserve_in_full(edit sharing: Sharing, edit requests: List<Request>) {
  if requests.any(request => request.use.licenses.is_empty()) { return }

  var fits = true
  for edit request in requests {
    request.reserve_rest(edit sharing)
    fits = request.reserved == request.use.run.copies
    if not fits { break }
  }

  if fits { return }
  for edit request in requests {
    _ = sharing.withdraw(request.pool, request.reserved)
    request.reserved = 0
  }
}

fn Request.grants(self, edit sharing: Sharing) -> List<Grant> {
  if @use.run.copies > 0 { return sharing.withdraw(@pool, @reserved) }

  license = sharing.preferred_license(@pool) else return []
  [Grant { license, copies: 0 }]
}

// The placements are in order of priority.
pub fn clear(catalog: Catalog, placements: [Placement]) -> Ledger {
  var sharing = Sharing(catalog.licenses.map(license => license.limit))
  var requests = placements.map(placement => {
    uses_of(catalog, placement).map(use => Request { use, pool: sharing.pool_for(use.licenses) })
  })

  // A placement that can't be cleared anyway mustn't take copies from one that can. So it waits
  // for what's left, which keeps its shortfall as small as possible.
  for edit of_placement in requests { reserve_in_full(edit sharing, edit of_placement) }
  for edit of_placement in requests {
    for edit request in of_placement { request.reserve_rest(edit sharing) }
  }

  // Without this, a license would look needed just because the search happened to try it first.
  for license in reverse 0..catalog.licenses.size { sharing.retire_if_spare(license) }

  var ledger = Ledger(catalog)
  for at, placement in placements {
    entries =
      requests[at].map(request => Entry { use: request.use, grants: request.grants(edit sharing) })
    ledger.record(Outcome { placement, entries })
  }

  ledger
}
