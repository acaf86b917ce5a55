// Checks each client's report against the slow model, on small random agencies.
import ../campaigns { Chosen, excerpt }
import ../ledger { Ledger }
import ../model/agency { Ad, Agency, bits_in }
import ../model/clients { Client }
import ../model/requests { after_acting, expect_called_for }
import ../plan { plan_for }
import ../report { report }
import ../testing/agencies { for_agencies, is_all_cleared, situations_met }
import ../testing/files { agency_report }
import ../testing/printed { copies_in, from_license, number, section }

// Returns a client for each set of the agency's three campaigns, but for the empty one.
fn clients_of(agency: Agency, ledger: Ledger) -> List<Client> {
  plan = plan_for(ledger)
  [1, 2, 3, 4, 5, 6, 7].map(set => {
    chosen = Chosen.only(Set.of(bits_in(set).map(campaign => "C{campaign}")))
    shown = excerpt(ledger, plan, chosen)
    Client { agency, set, text: report(shown), is_cleared: shown.is_cleared() }
  })
}

test "a campaign's report is what one would cut out of the agency's by hand" (seed: u64) {
  for_agencies(seed, (agency, ledger) => {
    whole = agency_report(ledger)
    for client in clients_of(agency, ledger) {
      for title in ["PLACEMENTS", "UNCOVERED USES", "ASSIGNMENTS"] {
        expect section(client.text, title)
          == section(whole, title).filter(line => client.has_ad(number(line["placement"])))
      }

      expect section(client.text, "EXTENSIONS TO REQUEST") == client.cut_requests(whole)
      expect section(client.text, "LICENSES NEVER NEEDED") == client.cut_never_needed(whole)
      expect section(client.text, "PRINT RUNS") == client.cut_print_runs(whole)

      lines = section(client.text, "PLACEMENTS")
      cleared = lines.count(line => line["status"] == "cleared")
      expect client.text.starts_with("Cleared: {cleared} of {lines.size} placement")
      expect client.is_cleared == (cleared == lines.size)
    }
  })
}

test "a campaign's report never names another campaign, or any of its placements" (seed: u64) {
  for_agencies(seed, (agency, ledger) => {
    for client in clients_of(agency, ledger) {
      for at, ad in agency.ads {
        expect client.text.contains("P{at}") == client.has_ad(at)
        expect client.text.contains("C{ad.campaign}") == client.has_ad(at)
      }
    }
  })
}

test "a request that's not marked as shared asks for nothing but what the client's own uses lack" (
  seed: u64,
) {
  for_agencies(seed, (agency, ledger) => {
    whole = agency_report(ledger)
    expect not whole.contains("shared")
    for client in clients_of(agency, ledger) {
      requests = section(client.text, "EXTENSIONS TO REQUEST")
      expect_called_for(
        agency,
        whole,
        requests.filter(line => not line["placements"].contains("shared")),
      )
    }
  })
}

test "acting on a campaign's report clears it, beside all the placements already cleared" (
  seed: u64,
) {
  for_agencies(seed, (agency, ledger) => {
    for client in clients_of(agency, ledger) {
      var ads = List<Ad>()
      for at, ad in agency.ads {
        if client.has_ad(at) or ledger.outcomes[at].is_cleared() { ads.push(ad) }
      }

      after = after_acting(agency, client.text, section(client.text, "EXTENSIONS TO REQUEST"))
      expect is_all_cleared(Agency { ..after, ads })
    }
  })
}

test "the random agencies have each way that a client's rows meet another's" {
  situations = situations_met(10, (agency, ledger, edit met) => {
    requests = section(agency_report(ledger), "EXTENSIONS TO REQUEST")
    for client in clients_of(agency, ledger) {
      for line in section(client.text, "EXTENSIONS TO REQUEST") {
        if not requests.has(line) { met.add("a shared request") }
      }

      assigned = section(client.text, "ASSIGNMENTS")
      for line in section(client.text, "PRINT RUNS") {
        own = copies_in(from_license(assigned, number(line["license"])))
        if own < number(line["used"]) { met.add("a shared print run") }
        if own == 0 { met.add("no copies drawn") }
      }

      for line in section(client.text, "LICENSES NEVER NEEDED") {
        if not line["why"].contains("another campaign's") { continue }
        is_extended = requests.any(request => request["license"] == line["license"])
        met.add(if is_extended { "kept to be extended" } else { "kept for its copies" })
      }
    }
  })

  expect situations == [
    "a shared print run",
    "a shared request",
    "kept for its copies",
    "kept to be extended",
    "no copies drawn",
  ]
}
