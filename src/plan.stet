// Lowers the requests to the copies that are still lacking once room has been made, by moving
// covered copies among the licenses that we hold. The ledger's own assignments don't change.
import ./ledger { Ledger }
import ./requests { Request, requests_in_place }
import ./sharing { Grant, Sharing }
import ./terms { License }

pub data Plan {
  requests: List<Request>,
  to_keep: Set<Size>,  // The licenses that were never needed, but that the requests count on.
}

// Puts every copy where it counts before any is moved. A covered copy may then go to any license
// that permits it on its present terms, but an uncovered one stays with the license to be extended.
fn before_moving(ledger: Ledger, requests: [Request]) -> Sharing {
  var sharing = Sharing(ledger.catalog.licenses.map(license => license.limit))
  for outcome in ledger.outcomes {
    for entry in outcome.entries {
      for grant in entry.grants { sharing.restore(sharing.pool_for(entry.use.licenses), grant) }
    }
  }

  // What's left of a license goes to its own request, so making room never raises a request.
  for request in requests {
    license = request.replaces else continue
    limit = ledger.catalog.licenses[license].limit else continue
    copies = min(request.copies_needed, limit) - ledger.copies_used[license]
    sharing.restore(sharing.pool_for([license]), Grant { license, copies })
  }

  sharing
}

// Whether the request is the same as it was, but that it may ask for fewer copies.
spec fn is_lowered(after: Request, before: Request) -> Bool {
  after.replaces == before.replaces
    and after.placements == before.placements
    and identical(after.wanted, License { ..before.wanted, limit: after.wanted.limit })
    and before.wanted.includes(after.wanted)
}

// Returns the request without the copies that room can be made for.
fn lowered(request: Request, licenses: [License], edit sharing: Sharing) -> Request {
  claim is_lowered(result, request)
  claim if request.keeps_rights(licenses) { result.keeps_rights(licenses) }

  license = request.replaces else return request
  (some(held), some(wanted)) = (licenses[license].limit, request.wanted.limit) else return request

  moved = sharing.reserve(sharing.pool_for([license]), wanted - held)
  Request {
    ..request,
    wanted: License { ..request.wanted, limit: wanted - moved },
    copies_needed: request.copies_needed - moved,
  }
}

// Goes from the last license to the first, and lets each go if the rest can take over its copies.
fn licenses_to_keep(ledger: Ledger, requests: [Request], edit sharing: Sharing) -> Set<Size> {
  to_extend = Set.of(requests.filter_map(request => request.replaces))
  var to_keep = Set<Size>()
  for license in ledger.unneeded_licenses().reversed() {
    if to_extend.has(license) or not sharing.retire_if_spare(license) { to_keep.add(license) }
  }

  to_keep
}

pub fn plan_for(ledger: Ledger) -> Plan {
  claim result.requests.size == requests_in_place(ledger).size
  claim every at, before in requests_in_place(ledger) { is_lowered(result.requests[at], before) }
  claim every request in result.requests { request.keeps_rights(ledger.catalog.licenses) }
  claim every outcome in ledger.outcomes {
    every entry in outcome.entries {
      entry.is_fully_granted()
        or any request in result.requests { request.answers(outcome.placement.id, entry.use) }
    }
  }

  in_place = requests_in_place(ledger)
  var sharing = before_moving(ledger, in_place)

  // A picture's requests are in the order of its licenses, so the earlier gets any room first.
  requests = in_place.map(request => lowered(request, ledger.catalog.licenses, edit sharing))
  to_keep = licenses_to_keep(ledger, requests, edit sharing)
  Plan { requests, to_keep }
}
