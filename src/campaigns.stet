// Picks out what a report for some campaigns may show. The whole agency is still cleared, since
// its campaigns share the licenses.
import ./requests { Request }
import ./ledger { Ledger, Outcome }

// The campaigns that a report is for.
pub type Chosen = all | only(Set<Text>)

pub fn Chosen.has(self, campaign: Text) -> Bool {
  match self {
    :all => true
    :only(names) => names.has(campaign)
  }
}

pub data UnknownCampaigns { names: List<Text> }

// With no names, the report is for the whole agency.
pub fn choose(names: [Text], ledger: Ledger) -> Chosen {
  claim succeeds == every name in names {
    any outcome in ledger.outcomes { outcome.placement.campaign == name }
  }

  claim if succeeds {
    every name: Text { result.has(name) == (names.is_empty() or names.has(name)) }
  }

  if names.is_empty() { return :all }

  chosen = Set.of(names)
  known = Set.of(ledger.outcomes.map(outcome => outcome.placement.campaign))
  unknown = chosen.difference(known)
  if not unknown.is_empty() { fail UnknownCampaigns { names: unknown.keys().sorted() } }
  :only(chosen)
}

// Whether every placement of the chosen campaigns is cleared.
pub fn are_cleared(ledger: Ledger, chosen: Chosen) -> Bool {
  ledger.outcomes.all(outcome => not chosen.has(outcome.placement.campaign) or outcome.is_cleared())
}

// A request as a report shows it. If it's shared, it's also for placements that it doesn't name.
pub data ShownRequest { request: Request, is_shared: Bool }

// The chosen campaigns' placements, and the requests for them, in the agency's order.
pub data Excerpt {
  outcomes: List<read Outcome>,
  requests: List<ShownRequest>,
  pictures: Set<Text>?,  // This is none for the whole agency, which also has unplaced pictures.
}

pub fn Excerpt.has_picture(self, picture: Text) -> Bool { @pictures?.has(picture) else true }

spec fn asks_the_same(one: Request, other: Request) -> Bool {
  one.replaces == other.replaces and identical(one.wanted, other.wanted)
}

pub fn excerpt(ledger: Ledger, requests: [Request], chosen: Chosen) -> Excerpt {
  from ledger
  claim result.outcomes == ledger.outcomes.filter(outcome => chosen.has(outcome.placement.campaign))

  // No request names a placement that isn't one of those.
  claim if chosen is not :all {
    every shown in result.requests {
      every id in shown.request.placements {
        any outcome in result.outcomes { outcome.placement.id == id }
      }
    }
  }

  // None of them loses a request, and no request asks for less than it did.
  claim every outcome in result.outcomes {
    every request in requests {
      if request.placements.has(outcome.placement.id) {
        any kept in result.requests {
          kept.request.placements.has(outcome.placement.id) and asks_the_same(kept.request, request)
        }
      }
    }
  }

  // A request is marked exactly if it's also for a placement that's left out.
  claim every shown in result.requests {
    any request in requests {
      asks_the_same(shown.request, request)
        and (every id in shown.request.placements { request.placements.has(id) })
        and shown.is_shared
          == (chosen is not :all and any id in request.placements {
            every outcome in result.outcomes { outcome.placement.id != id }
          })
    }
  }

  var outcomes = List<read Outcome>()
  for outcome in ledger.outcomes {
    if chosen.has(outcome.placement.campaign) { outcomes.push(outcome) }
  }

  if chosen is :all {
    unshared = requests.map(request => ShownRequest { request, is_shared: false })
    return Excerpt { outcomes, requests: unshared, pictures: none }
  }

  ids = Set.of(outcomes.map(outcome => outcome.placement.id))
  pictures = Set.of(outcomes.flat_map(outcome => outcome.placement.pictures.map(each => each.id)))
  Excerpt { outcomes, requests: naming_only(requests, ids), pictures }
}

// Returns the requests that name any of these placements. Each asks for all that it did, but
// names no other placement.
fn naming_only(requests: [Request], ids: Set<Text>) -> List<ShownRequest> {
  claim every shown in result {
    every id in shown.request.placements { ids.has(id) }
  }

  requests
    .map(each => ShownRequest {
      request: Request { ..each, placements: each.placements.filter(id => ids.has(id)) },
      is_shared: each.placements.any(id => not ids.has(id)),
    })
    .filter(each => not each.request.placements.is_empty())
}
