// Writes the result as tables for people to read.
import time { Date }
import unicode
import ./campaigns { Chosen, Excerpt, excerpt }
import ./catalog { Catalog }
import ./division { Use }
import ./ledger { Ledger }
import ./plan { Plan, plan_for }
import ./reasons { WhyUnneeded, unneeded_with_reasons, why_uncovered }
import ./terms { License, Period, Scope }

// A column of numbers is aligned right.
const number_headings: List<Text> = ["copies", "allowed", "used", "left"]

// A section with no rows is left out.
fn section(title: Str, headings: List<Text>, take rows: List<List<Text>>) -> Text {
  if rows.is_empty() { return "" }

  alignments = headings.map(heading => {
    if number_headings.has(heading) { unicode.Align.right } else { unicode.Align.left }
  })

  rows.insert(0, headings)
  "\n{title}\n{unicode.format_table(rows, alignments)}"
}

fn dates(period: Period) -> Text {
  first = Date.from_day_number(period.first)
  if period.days() == 1 { "{first}" } else { "{first} to {Date.from_day_number(period.last)}" }
}

fn summary(shown: Excerpt) -> Text {
  cleared = shown.outcomes.count(outcome => outcome.is_cleared())
  "Cleared: {cleared.with_commas()} of {shown.outcomes.size.with_noun("placement", "placements")}\n"
}

fn placements(shown: Excerpt) -> Text {
  var rows = List<List<Text>>()
  for outcome in shown.outcomes {
    placement = outcome.placement
    status = if outcome.is_cleared() { "cleared" } else { "NOT CLEARED" }
    rows.push([placement.id, placement.campaign, placement.layout, status])
  }

  section("PLACEMENTS", ["placement", "campaign", "layout", "status"], rows)
}

const use_headings: List<Text> = [
  "placement", "picture", "found in", "country", "medium", "dates", "copies",
]

fn use_cells(placement_id: Text, use: Use, copies: Int) -> List<Text> {
  [
    placement_id,
    use.picture.id,
    use.picture.found_in,
    use.run.country,
    use.run.medium,
    dates(use.run.period),
    copies.with_commas(),
  ]
}

fn describe_uncovered(catalog: Catalog, use: Use) -> Text {
  match why_uncovered(catalog, use) {
    :no_license => "no license"
    :outside_terms => "outside each license's terms"
    :needs_splitting => "split the row: no one license permits it all"
    :used_up => "used up: {use.licenses.map(at => catalog.licenses[at].id).join(", ")}"
  }
}

fn uncovered(catalog: Catalog, shown: Excerpt) -> Text {
  var rows = List<List<Text>>()
  for outcome in shown.outcomes {
    for entry in outcome.entries {
      if entry.is_covered() { continue }
      cells = use_cells(outcome.placement.id, entry.use, entry.missing_copies())
      rows.push(cells + [describe_uncovered(catalog, entry.use)])
    }
  }

  section("UNCOVERED USES", use_headings + ["why"], rows)
}

fn describe_new(wanted: License) -> Text {
  copies = if wanted.limit is some(limit) {
    limit.with_noun("copy", "copies")
  } else {
    Text("unlimited")
  }

  nothing = Scope.only([])
  (countries, media) = (wanted.countries.added_to(nothing), wanted.media.added_to(nothing))
  "{countries.join(", ")}; {media.join(", ")}; {dates(wanted.period)}; {copies}"
}

fn describe_changes(held: License, wanted: License) -> Text {
  var changes = List<Text>()
  for (kind, before, after) in [
    ("countries", held.countries, wanted.countries),
    ("media", held.media, wanted.media),
  ] {
    added = after.added_to(before)
    if not added.is_empty() { changes.push("add {kind} {added.join(", ")}") }
  }

  if wanted.period.first < held.period.first {
    changes.push("start on {Date.from_day_number(wanted.period.first)}")
  }

  if wanted.period.last > held.period.last {
    changes.push("end on {Date.from_day_number(wanted.period.last)}")
  }

  if held.limit is some(before) and wanted.limit is some(after) and after > before {
    changes.push((after - before).with_noun("more copy", "more copies"))
  }

  changes.join("; ")
}

fn requests(catalog: Catalog, shown: Excerpt) -> Text {
  var rows = List<List<Text>>()
  for each in shown.requests {
    request = each.request
    wanted = request.wanted
    (license, ask) = if request.replaces is some(at) {
      (wanted.id, describe_changes(catalog.licenses[at], wanted))
    } else {
      (Text("(new)"), describe_new(wanted))
    }

    mark = if each.is_shared { " (shared with another campaign)" } else { "" }
    rows.push([license, wanted.picture, ask, "{request.placements.join(", ")}{mark}"])
  }

  section("EXTENSIONS TO REQUEST", ["license", "picture", "ask for", "placements"], rows)
}

fn assignments(catalog: Catalog, shown: Excerpt) -> Text {
  var rows = List<List<Text>>()
  for outcome in shown.outcomes {
    for entry in outcome.entries {
      for grant in entry.grants {
        cells = use_cells(outcome.placement.id, entry.use, grant.copies)
        rows.push(cells + [catalog.licenses[grant.license].id])
      }
    }
  }

  section("ASSIGNMENTS", use_headings + ["license"], rows)
}

// Returns the licenses to keep for a request that's shown. That's a license's own request if it has
// one, and otherwise any for its picture.
fn kept_for_shown(catalog: Catalog, plan: Plan, shown: Excerpt) -> Set<Size> {
  extended = Set.of(plan.requests.filter_map(request => request.replaces))
  extended_here = Set.of(shown.requests.filter_map(each => each.request.replaces))
  pictures = Set.of(shown.requests.map(each => each.request.wanted.picture))
  plan.to_keep.filter(at => {
    if extended.has(at) {
      extended_here.has(at)
    } else {
      pictures.has(catalog.licenses[at].picture)
    }
  })
}

table describe_unneeded(why: WhyUnneeded) -> Str {
  :covered_by_others  => "other licenses cover its uses"
  :permits_no_use     => "no use is within its terms"
  :picture_not_placed => "its picture is in no placement"
}

fn never_needed(ledger: Ledger, plan: Plan, shown: Excerpt) -> Text {
  kept_here = kept_for_shown(ledger.catalog, plan, shown)
  var rows = List<List<Text>>()
  for unneeded in unneeded_with_reasons(ledger) {
    at = unneeded.license
    license = ledger.catalog.licenses[at]
    if not shown.has_picture(license.picture) { continue }

    advice = if kept_here.has(at) {
      ", but keep it for the extension above"
    } else if plan.to_keep.has(at) {
      ", but keep it for another campaign's extension"
    } else {
      ""
    }

    rows.push([license.id, license.picture, "{describe_unneeded(unneeded.why)}{advice}"])
  }

  section("LICENSES NEVER NEEDED", ["license", "picture", "why"], rows)
}

// For each license, the copies that each campaign in the report has from it.
fn campaign_shares(catalog: Catalog, shown: Excerpt) -> List<Map<Text, Int>> {
  var shares = List.filled(catalog.licenses.size, Map<Text, Int>())
  for outcome in shown.outcomes {
    for entry in outcome.entries {
      for grant in entry.grants {
        shares[grant.license].get_or_insert(outcome.placement.campaign, 0) += grant.copies
      }
    }
  }

  shares
}

// The copies used are the whole agency's, so that those left really are there to use.
fn print_runs(ledger: Ledger, shown: Excerpt) -> Text {
  shares = campaign_shares(ledger.catalog, shown)
  var rows = List<List<Text>>()
  for at, license in ledger.catalog.licenses {
    limit = license.limit else continue
    if shares[at].is_empty() { continue }

    used = ledger.copies_used[at]
    rows.push([
      license.id,
      license.picture,
      limit.with_commas(),
      used.with_commas(),
      (limit - used).with_commas(),
      shares[at].map((campaign, copies) => "{campaign} {copies.with_commas()}").join("; "),
    ])
  }

  section("PRINT RUNS", ["license", "picture", "allowed", "used", "left", "campaigns"], rows)
}

// It may go to a client, so take every campaign's name and placement's id from `shown`.
pub fn report(ledger: Ledger, chosen: Chosen = :all) -> Text {
  plan = plan_for(ledger)
  shown = excerpt(ledger, plan.requests, chosen)
  [
    summary(shown),
    placements(shown),
    uncovered(ledger.catalog, shown),
    requests(ledger.catalog, shown),
    never_needed(ledger, plan, shown),
    print_runs(ledger, shown),
    assignments(ledger.catalog, shown),
  ].join("")
}
