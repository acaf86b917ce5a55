// Writes an excerpt as tables for people to read. What a report shows, and why, is decided
// elsewhere.
import time { Date }
import unicode
import ./campaigns { Advice, Excerpt }
import ./catalog { Catalog }
import ./division { Use }
import ./reasons { WhyUnneeded, why_uncovered }
import ./terms { License, Period, Scope }

// A column of numbers is aligned right.
const number_headings: List<Text> = ["copies", "allowed", "used", "left"]

// A section with no rows is left out.
fn section(title: Str, headings: List<Text>, take rows: List<List<Text>>) -> Text {
  if rows.is_empty() { return "" }

  alignments = headings.map(heading => {
    if number_headings.has(heading) { unicode.Align.right } else { unicode.Align.left }
  })

  rows.insert(0, headings)
  "\n{title}\n{unicode.format_table(rows, alignments)}"
}

fn dates(period: Period) -> Text {
  first = Date.from_day_number(period.first)
  if period.days() == 1 { "{first}" } else { "{first} to {Date.from_day_number(period.last)}" }
}

fn summary(shown: Excerpt) -> Text {
  cleared = shown.outcomes.count(outcome => outcome.is_cleared())
  "Cleared: {cleared.with_commas()} of {shown.outcomes.size.with_noun("placement", "placements")}\n"
}

fn placements(shown: Excerpt) -> Text {
  var rows = List<List<Text>>()
  for outcome in shown.outcomes {
    placement = outcome.placement
    status = if outcome.is_cleared() { "cleared" } else { "NOT CLEARED" }
    rows.push([placement.id, placement.campaign, placement.layout, status])
  }

  section("PLACEMENTS", ["placement", "campaign", "layout", "status"], rows)
}

const use_headings: List<Text> = [
  "placement", "picture", "found in", "country", "medium", "dates", "copies",
]

fn use_cells(placement_id: Text, use: Use, copies: Int) -> List<Text> {
  [
    placement_id,
    use.picture.id,
    use.picture.found_in,
    use.run.country,
    use.run.medium,
    dates(use.run.period),
    copies.with_commas(),
  ]
}

fn describe_uncovered(catalog: Catalog, use: Use) -> Text {
  match why_uncovered(catalog, use) {
    :no_license => "no license"
    :outside_terms => "outside each license's terms"
    :needs_splitting => "split the row: no one license permits it all"
    :used_up => "used up: {use.licenses.map(at => catalog.licenses[at].id).join(", ")}"
  }
}

fn uncovered(shown: Excerpt) -> Text {
  var rows = List<List<Text>>()
  for outcome in shown.outcomes {
    for entry in outcome.entries {
      if entry.is_covered() { continue }
      cells = use_cells(outcome.placement.id, entry.use, entry.missing_copies())
      rows.push(cells + [describe_uncovered(shown.catalog, entry.use)])
    }
  }

  section("UNCOVERED USES", use_headings + ["why"], rows)
}

fn describe_new(wanted: License) -> Text {
  copies = if wanted.limit is some(limit) {
    limit.with_noun("copy", "copies")
  } else {
    Text("unlimited")
  }

  nothing = Scope.only([])
  (countries, media) = (wanted.countries.added_to(nothing), wanted.media.added_to(nothing))
  "{countries.join(", ")}; {media.join(", ")}; {dates(wanted.period)}; {copies}"
}

fn describe_changes(held: License, wanted: License) -> Text {
  var changes = List<Text>()
  for (kind, before, after) in [
    ("countries", held.countries, wanted.countries),
    ("media", held.media, wanted.media),
  ] {
    added = after.added_to(before)
    if not added.is_empty() { changes.push("add {kind} {added.join(", ")}") }
  }

  if wanted.period.first < held.period.first {
    changes.push("start on {Date.from_day_number(wanted.period.first)}")
  }

  if wanted.period.last > held.period.last {
    changes.push("end on {Date.from_day_number(wanted.period.last)}")
  }

  if held.limit is some(before) and wanted.limit is some(after) and after > before {
    changes.push((after - before).with_noun("more copy", "more copies"))
  }

  changes.join("; ")
}

fn requests(shown: Excerpt) -> Text {
  var rows = List<List<Text>>()
  for each in shown.requests {
    request = each.request
    wanted = request.wanted
    (license, ask) = if request.replaces is some(at) {
      (wanted.id, describe_changes(shown.catalog.licenses[at], wanted))
    } else {
      (Text("(new)"), describe_new(wanted))
    }

    mark = if each.is_shared { " (shared with another campaign)" } else { "" }
    rows.push([license, wanted.picture, ask, "{request.placements.join(", ")}{mark}"])
  }

  section("EXTENSIONS TO REQUEST", ["license", "picture", "ask for", "placements"], rows)
}

fn assignments(shown: Excerpt) -> Text {
  var rows = List<List<Text>>()
  for outcome in shown.outcomes {
    for entry in outcome.entries {
      for grant in entry.grants {
        cells = use_cells(outcome.placement.id, entry.use, grant.copies)
        rows.push(cells + [shown.catalog.licenses[grant.license].id])
      }
    }
  }

  section("ASSIGNMENTS", use_headings + ["license"], rows)
}

table describe_unneeded(why: WhyUnneeded) -> Str {
  :covered_by_others  => "other licenses cover its uses"
  :permits_no_use     => "no use is within its terms"
  :picture_not_placed => "its picture is in no placement"
}

table describe_advice(advice: Advice) -> Str {
  :give_up          => ""
  :keep_for_shown   => ", but keep it for the extension above"
  :keep_for_another => ", but keep it for another campaign's extension"
}

fn never_needed(shown: Excerpt) -> Text {
  var rows = List<List<Text>>()
  for each in shown.never_needed {
    why = "{describe_unneeded(each.why)}{describe_advice(each.advice)}"
    rows.push([each.license.id, each.license.picture, why])
  }

  section("LICENSES NEVER NEEDED", ["license", "picture", "why"], rows)
}

fn print_runs(shown: Excerpt) -> Text {
  var rows = List<List<Text>>()
  for run in shown.print_runs {
    rows.push([
      run.license.id,
      run.license.picture,
      run.allowed.with_commas(),
      run.used.with_commas(),
      (run.allowed - run.used).with_commas(),
      run.by_campaign.map((campaign, copies) => "{campaign} {copies.with_commas()}").join("; "),
    ])
  }

  section("PRINT RUNS", ["license", "picture", "allowed", "used", "left", "campaigns"], rows)
}

pub fn report(shown: Excerpt) -> Text {
  [
    summary(shown),
    placements(shown),
    uncovered(shown),
    requests(shown),
    never_needed(shown),
    print_runs(shown),
    assignments(shown),
  ].join("")
}
