// Decides which placements get the licenses' copies.
import ./catalog { Catalog }
import ./division { Placement, Use, accounts_for, uses_of }
import ./layouts { are_distinct }
import ./ledger { Entry, Ledger, Outcome }
import ./sharing { Grant, PoolId, Sharing }
import ./terms { Copies }

// The copies that one use needs, and how many of them have been reserved.
type Demand { pool: PoolId, wanted: Copies, reserved: Copies = 0 }

fn Demand.reserve_rest(edit self, edit sharing: Sharing) {
  @reserved += sharing.reserve(@pool, @wanted - @reserved)
}

// Reserves every copy that one placement needs, or else none.
fn reserve_in_full(edit sharing: Sharing, edit demands: List<Demand>) {
  if demands.any(demand => sharing.preferred_license(demand.pool) is none) { return }

  var fits = true
  for edit demand in demands {
    demand.reserve_rest(edit sharing)
    fits = demand.reserved == demand.wanted
    if not fits { break }
  }

  if fits { return }
  for edit demand in demands {
    _ = sharing.withdraw(demand.pool, demand.reserved)
    demand.reserved = 0
  }
}

fn Demand.grants(self, edit sharing: Sharing) -> List<Grant> {
  if @wanted > 0 { return sharing.withdraw(@pool, @reserved) }

  license = sharing.preferred_license(@pool) else return []
  [Grant { license, copies: 0 }]
}

// Takes each placement's uses, in order of priority, and returns the grants for each of those uses.
fn allocate(catalog: Catalog, uses: [List<Use>]) -> List<List<List<Grant>>> {
  var sharing = Sharing(catalog.licenses.map(license => license.limit))
  var demands = uses.map(of_placement => {
    of_placement.map(use => Demand { pool: sharing.pool_for(use.licenses), wanted: use.run.copies })
  })

  // A placement that can't be cleared anyway mustn't take copies from one that can. So it waits
  // for what's left, which keeps its shortfall as small as possible.
  for edit of_placement in demands { reserve_in_full(edit sharing, edit of_placement) }
  for edit of_placement in demands {
    for edit demand in of_placement { demand.reserve_rest(edit sharing) }
  }

  // Without this, a license would look needed just because the search happened to try it first.
  for license in reverse 0..catalog.licenses.size { _ = sharing.retire_if_spare(license) }

  demands.map(of_placement => of_placement.map(demand => demand.grants(edit sharing)))
}

fn outcome_of(placement: Placement, uses: [Use], grants: [List<Grant>]) -> Outcome {
  proved require accounts_for(uses, placement)
  claim result.placement == placement and result.is_complete()

  entries = List.filled_by(uses.size, at => Entry { use: uses[at], grants: grants[at] })
  Outcome { placement, entries }
}

// The placements are in order of priority.
pub fn clear(catalog: Catalog, placements: [Placement]) -> Ledger {
  proved require every placement in placements { are_distinct(placement.pictures) }
  claim result.catalog.licenses == catalog.licenses
  claim result.outcomes.map(outcome => outcome.placement) == placements

  uses = placements.map(placement => uses_of(catalog, placement))
  grants = allocate(catalog, uses)
  var ledger = Ledger(catalog)
  for at, placement in placements { ledger.record(outcome_of(placement, uses[at], grants[at])) }

  ledger
}
