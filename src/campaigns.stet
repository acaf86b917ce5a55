// Picks out what a report for some campaigns may show. The whole agency is still cleared, since
// its campaigns share the licenses.
import ./catalog { Catalog }
import ./ledger { Ledger, Outcome }
import ./plan { Plan }
import ./reasons { Unneeded, WhyUnneeded, with_reasons }
import ./requests { Request }
import ./terms { Copies, License }

// The campaigns that a report is for.
pub type Chosen = all | only(Set<Text>)

pub fn Chosen.has(self, campaign: Text) -> Bool {
  match self {
    :all => true
    :only(names) => names.has(campaign)
  }
}

pub data UnknownCampaigns { names: List<Text> }

// With no names, the report is for the whole agency.
pub fn choose(names: [Text], ledger: Ledger) -> Chosen {
  claim succeeds == every name in names {
    any outcome in ledger.outcomes { outcome.placement.campaign == name }
  }

  claim if succeeds {
    every name: Text { result.has(name) == (names.is_empty() or names.has(name)) }
  }

  if names.is_empty() { return :all }

  chosen = Set.of(names)
  known = Set.of(ledger.outcomes.map(outcome => outcome.placement.campaign))
  unknown = chosen.difference(known)
  if not unknown.is_empty() { fail UnknownCampaigns { names: unknown.keys().sorted() } }
  :only(chosen)
}

// A request as a report shows it. If it's shared, it's also for placements that it doesn't name.
pub data ShownRequest { request: Request, is_shared: Bool }

// What to do with a license that was never needed. It may have to be kept for a request that the
// report shows, or for one of another campaign's.
pub type Advice = give_up | keep_for_shown | keep_for_another

pub data ShownUnneeded { license: read License, why: WhyUnneeded, advice: Advice }

// `used` is the whole agency's, so that the copies left really are there to use. `by_campaign` has
// only the chosen campaigns.
pub data PrintRun {
  license: read License,
  allowed: Copies,
  used: Copies,
  by_campaign: Map<Text, Int>,
}

// All that a report may show, in the agency's order. It may go to a client, so it leaves out the
// other campaigns and their placements.
pub data Excerpt {
  catalog: read Catalog,
  outcomes: List<read Outcome>,
  requests: List<ShownRequest>,
  never_needed: List<ShownUnneeded>,
  print_runs: List<PrintRun>,
}

pub fn Excerpt.is_cleared(self) -> Bool { @outcomes.all(outcome => outcome.is_cleared()) }

spec fn asks_the_same(one: Request, other: Request) -> Bool {
  one.replaces == other.replaces and identical(one.wanted, other.wanted)
}

pub fn excerpt(ledger: Ledger, plan: Plan, chosen: Chosen) -> Excerpt {
  from ledger
  claim result.outcomes == ledger.outcomes.filter(outcome => chosen.has(outcome.placement.campaign))

  // No request names a placement that isn't one of those.
  claim if chosen is not :all {
    every shown in result.requests {
      every id in shown.request.placements {
        any outcome in result.outcomes { outcome.placement.id == id }
      }
    }
  }

  // None of them loses a request, and no request asks for less than it did.
  claim every outcome in result.outcomes {
    every request in plan.requests {
      if request.placements.has(outcome.placement.id) {
        any kept in result.requests {
          kept.request.placements.has(outcome.placement.id) and asks_the_same(kept.request, request)
        }
      }
    }
  }

  // A request is marked exactly if it's also for a placement that's left out.
  claim every shown in result.requests {
    any request in plan.requests {
      asks_the_same(shown.request, request)
        and (every id in shown.request.placements { request.placements.has(id) })
        and shown.is_shared
          == (chosen is not :all and any id in request.placements {
            every outcome in result.outcomes { outcome.placement.id != id }
          })
    }
  }

  var outcomes = List<read Outcome>()
  for outcome in ledger.outcomes {
    if chosen.has(outcome.placement.campaign) { outcomes.push(outcome) }
  }

  requests = match chosen {
    :all => plan.requests.map(request => ShownRequest { request, is_shared: false })
    :only(_) => naming_only(plan.requests, Set.of(outcomes.map(outcome => outcome.placement.id)))
  }

  unneeded = with_reasons(ledger, unneeded_to_show(ledger, chosen, outcomes))
  never_needed = with_advice(ledger.catalog, unneeded, plan, requests)
  print_runs = print_runs_of(ledger, outcomes)
  Excerpt { catalog: ledger.catalog, outcomes, requests, never_needed, print_runs }
}

// Returns the requests that name any of these placements. Each asks for all that it did, but
// names no other placement.
fn naming_only(requests: [Request], ids: Set<Text>) -> List<ShownRequest> {
  claim every shown in result {
    every id in shown.request.placements { ids.has(id) }
  }

  requests
    .map(each => ShownRequest {
      request: Request { ..each, placements: each.placements.filter(id => ids.has(id)) },
      is_shared: each.placements.any(id => not ids.has(id)),
    })
    .filter(each => not each.request.placements.is_empty())
}

// A client sees just the licenses for its own pictures. The agency also sees those for pictures
// that are in no placement.
fn unneeded_to_show(ledger: Ledger, chosen: Chosen, outcomes: [read Outcome]) -> List<Size> {
  unneeded = ledger.unneeded_licenses()
  if chosen is :all { return unneeded }

  pictures = Set.of(outcomes.flat_map(outcome => outcome.placement.pictures.map(each => each.id)))
  unneeded.filter(at => pictures.has(ledger.catalog.licenses[at].picture))
}

// Returns the licenses to keep for a request that's shown. That's a license's own request if it has
// one, and otherwise any for its picture.
fn kept_for_shown(catalog: Catalog, plan: Plan, shown: [ShownRequest]) -> Set<Size> {
  extended = Set.of(plan.requests.filter_map(request => request.replaces))
  extended_here = Set.of(shown.filter_map(each => each.request.replaces))
  pictures = Set.of(shown.map(each => each.request.wanted.picture))
  plan.to_keep.filter(at => {
    if extended.has(at) {
      extended_here.has(at)
    } else {
      pictures.has(catalog.licenses[at].picture)
    }
  })
}

fn with_advice(
  catalog: Catalog,
  unneeded: [Unneeded],
  plan: Plan,
  shown: [ShownRequest],
) -> List<ShownUnneeded> {
  from catalog

  kept_here = kept_for_shown(catalog, plan, shown)
  var advised = List<ShownUnneeded>()
  for each in unneeded {
    advice: Advice = if kept_here.has(each.license) {
      :keep_for_shown
    } else if plan.to_keep.has(each.license) {
      :keep_for_another
    } else {
      :give_up
    }

    advised.push(ShownUnneeded { license: catalog.licenses[each.license], why: each.why, advice })
  }

  advised
}

// Returns the print runs that these placements are assigned to, even for no copies.
fn print_runs_of(ledger: Ledger, outcomes: [read Outcome]) -> List<PrintRun> {
  from ledger

  var shares = List.filled(ledger.catalog.licenses.size, Map<Text, Int>())
  for outcome in outcomes {
    for entry in outcome.entries {
      for grant in entry.grants {
        shares[grant.license].get_or_insert(outcome.placement.campaign, 0) += grant.copies
      }
    }
  }

  var print_runs = List<PrintRun>()
  for at, by_campaign in take shares {
    license = ledger.catalog.licenses[at]
    allowed = license.limit else continue
    if by_campaign.is_empty() { continue }
    print_runs.push(PrintRun { license, allowed, used: ledger.copies_used[at], by_campaign })
  }

  print_runs
}
