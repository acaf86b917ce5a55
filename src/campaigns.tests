import ./clearance { clear }
import ./division { Placement }
import ./plan { plan_for }
import ./testing/samples { catalog_of, license, placement, run }

fn ad(id: Str, campaign: Str, picture: Str = "beach") -> Placement {
  Placement { ..placement(picture, [run(1, 10, 60)]), id, campaign }
}

fn ledger_of(ads: [Placement]) -> Ledger { clear(catalog_of([license(1, 10, 100)]), ads) }

test "the order of the names doesn't matter, nor does giving one twice" {
  ledger = ledger_of([ad("P1", "Summer"), ad("P2", "Winter"), ad("P3", "Outlet")])
  expect choose(["Winter", "Summer", "Winter"], ledger) == :only(Set.of(["Summer", "Winter"]))
  expect choose([], ledger) == :all
}

test "a name has to be a placement's campaign, exactly" {
  name: Text = each("summer", "Summer ", "Sum", "", "P1")
  expect choose(["Summer", name], ledger_of([ad("P1", "Summer")])) fails UnknownCampaigns {
    names: [name],
  }
}

test "each unknown name is reported once, in sorted order" {
  expect choose(["b", "a", "b"], ledger_of([])) fails UnknownCampaigns { names: ["a", "b"] }
}

test "an excerpt has its own placements, and names only those in a request that's shared" {
  ledger = ledger_of([
    ad("P1", "Winter"),
    ad("P2", "Summer"),
    ad("P3", "Winter"),
    ad("P4", "Winter", "sledge"),
    ad("P5", "Summer"),
  ])

  plan = plan_for(ledger)
  expect plan.requests.map(request => request.placements) == [["P2", "P3", "P5"], ["P4"]]

  shown = excerpt(ledger, plan, :only(Set.of(["Summer"])))
  expect shown.outcomes.map(outcome => outcome.placement.id) == ["P2", "P5"]
  expect shown.requests == [
    ShownRequest {
      request: Request { ..plan.requests[0], placements: ["P2", "P5"] },
      is_shared: true,
    },
  ]
}

test "a client sees the unneeded licenses for its own pictures, and the agency sees them all" {
  expired = ["beach", "sledge", "glacier"].map(picture => License { ..license(20, 30), picture })
  ledger = clear(catalog_of(expired), [ad("P1", "Summer"), ad("P2", "Winter", "sledge")])
  (chosen, pictures): (Chosen, Str) =
    each((:only(Set.of(["Summer"])), "beach"), (:all, "beach sledge glacier"))

  shown = excerpt(ledger, plan_for(ledger), chosen)
  expect shown.never_needed.map(unneeded => unneeded.license.picture).join(" ") == pictures
}
