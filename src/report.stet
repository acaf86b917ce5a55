// Writes the result as tables for people to read.
import time { Date }
import unicode
import ./division { Use }
import ./extensions { Extension }
import ./ledger { Entry, Ledger }
import ./requests { requests_for }
import ./splitting { is_permitted_if_split }
import ./terms { License, Period }

// A column of numbers is aligned right.
const number_headings: List<Text> = ["copies", "allowed", "used", "left"]

// A section with no rows is left out.
fn section(title: Str, headings: List<Text>, take rows: List<List<Text>>) -> Text {
  if rows.is_empty() { return "" }

  alignments = headings.map(heading => {
    if number_headings.has(heading) { unicode.Align.right } else { unicode.Align.left }
  })

  rows.insert(0, headings)
  "\n{title}\n{unicode.format_table(rows, alignments)}"
}

fn dates(period: Period) -> Text {
  first = Date.from_day_number(period.first)
  if period.days() == 1 { "{first}" } else { "{first} to {Date.from_day_number(period.last)}" }
}

fn summary(ledger: Ledger) -> Text {
  cleared = ledger.outcomes.count(outcome => outcome.is_cleared())
  "Cleared: {cleared.with_commas()} of {ledger.outcomes.size.with_noun("placement", "placements")}\n"
}

fn placements(ledger: Ledger) -> Text {
  var rows = List<List<Text>>()
  for outcome in ledger.outcomes {
    placement = outcome.placement
    status = if outcome.is_cleared() { "cleared" } else { "NOT CLEARED" }
    rows.push([placement.id, placement.campaign, placement.layout, status])
  }

  section("PLACEMENTS", ["placement", "campaign", "layout", "status"], rows)
}

const use_headings: List<Text> = [
  "placement", "picture", "found in", "country", "medium", "dates", "copies",
]

fn use_cells(placement_id: Text, use: Use, copies: Int) -> List<Text> {
  [
    placement_id,
    use.picture.id,
    use.picture.found_in,
    use.run.country,
    use.run.medium,
    dates(use.run.period),
    copies.with_commas(),
  ]
}

fn why_uncovered(ledger: Ledger, entry: Entry) -> Text {
  if ledger.catalog.for_picture(entry.use.picture.id).is_empty() { return "no license" }
  if entry.use.licenses.is_empty() {
    if is_permitted_if_split(ledger.catalog, entry.use.picture.id, entry.use.run) {
      return "split the row: no one license permits it all"
    }

    return "outside each license's terms"
  }

  "used up: {entry.use.licenses.map(at => ledger.catalog.licenses[at].id).join(", ")}"
}

fn uncovered(ledger: Ledger) -> Text {
  var rows = List<List<Text>>()
  for outcome in ledger.outcomes {
    for entry in outcome.entries {
      if entry.is_covered() { continue }
      cells = use_cells(outcome.placement.id, entry.use, entry.missing_copies())
      rows.push(cells + [why_uncovered(ledger, entry)])
    }
  }

  section("UNCOVERED USES", use_headings + ["why"], rows)
}

fn describe_new(wanted: License) -> Text {
  copies = if wanted.limit is some(limit) {
    limit.with_noun("copy", "copies")
  } else {
    Text("unlimited")
  }

  "{wanted.countries.names().join(", ")}; {wanted.media.names().join(", ")}; {dates(wanted.period)}; {copies}"
}

fn describe_changes(held: License, wanted: License) -> Text {
  var changes = List<Text>()
  for (kind, before, after) in [
    ("countries", held.countries, wanted.countries),
    ("media", held.media, wanted.media),
  ] {
    added = after.names().filter(name => not before.has(name))
    if not added.is_empty() { changes.push("add {kind} {added.join(", ")}") }
  }

  if wanted.period.first < held.period.first {
    changes.push("start on {Date.from_day_number(wanted.period.first)}")
  }

  if wanted.period.last > held.period.last {
    changes.push("end on {Date.from_day_number(wanted.period.last)}")
  }

  if held.limit is some(before) and wanted.limit is some(after) and after > before {
    changes.push((after - before).with_noun("more copy", "more copies"))
  }

  changes.join("; ")
}

fn requests(ledger: Ledger, extensions: [Extension]) -> Text {
  var rows = List<List<Text>>()
  for extension in extensions {
    wanted = extension.wanted
    (license, ask) = if extension.replaces is some(at) {
      (wanted.id, describe_changes(ledger.catalog.licenses[at], wanted))
    } else {
      (Text("(new)"), describe_new(wanted))
    }

    rows.push([license, wanted.picture, ask, extension.placements.join(", ")])
  }

  section("EXTENSIONS TO REQUEST", ["license", "picture", "ask for", "placements"], rows)
}

fn assignments(ledger: Ledger) -> Text {
  var rows = List<List<Text>>()
  for outcome in ledger.outcomes {
    for entry in outcome.entries {
      for grant in entry.grants {
        cells = use_cells(outcome.placement.id, entry.use, grant.copies)
        rows.push(cells + [ledger.catalog.licenses[grant.license].id])
      }
    }
  }

  section("ASSIGNMENTS", use_headings + ["license"], rows)
}

fn never_needed(ledger: Ledger, to_keep: Set<Size>) -> Text {
  var placed_pictures = Set<Text>(), usable_licenses = Set<Size>()
  for outcome in ledger.outcomes {
    for entry in outcome.entries {
      placed_pictures.add(entry.use.picture.id)
      usable_licenses.extend(entry.use.licenses)
    }
  }

  var rows = List<List<Text>>()
  for at in ledger.unneeded_licenses() {
    license = ledger.catalog.licenses[at]
    why = if usable_licenses.has(at) {
      "other licenses cover its uses"
    } else if placed_pictures.has(license.picture) {
      "no use is within its terms"
    } else {
      "its picture is in no placement"
    }

    advice = if to_keep.has(at) { ", but keep it for the extension above" } else { "" }
    rows.push([license.id, license.picture, "{why}{advice}"])
  }

  section("LICENSES NEVER NEEDED", ["license", "picture", "why"], rows)
}

// For each license, the copies that each campaign has from it.
fn campaign_shares(ledger: Ledger) -> List<Map<Text, Int>> {
  var shares = List.filled(ledger.catalog.licenses.size, Map<Text, Int>())
  for outcome in ledger.outcomes {
    for entry in outcome.entries {
      for grant in entry.grants {
        shares[grant.license].get_or_insert(outcome.placement.campaign, 0) += grant.copies
      }
    }
  }

  shares
}

fn print_runs(ledger: Ledger) -> Text {
  shares = campaign_shares(ledger)
  var rows = List<List<Text>>()
  for at, license in ledger.catalog.licenses {
    limit = license.limit else continue
    if shares[at].is_empty() { continue }

    used = ledger.copies_used[at]
    rows.push([
      license.id,
      license.picture,
      limit.with_commas(),
      used.with_commas(),
      (limit - used).with_commas(),
      shares[at].map((campaign, copies) => "{campaign} {copies.with_commas()}").join("; "),
    ])
  }

  section("PRINT RUNS", ["license", "picture", "allowed", "used", "left", "campaigns"], rows)
}

pub fn report(ledger: Ledger) -> Text {
  asked = requests_for(ledger)
  [
    summary(ledger),
    placements(ledger),
    uncovered(ledger),
    requests(ledger, asked.extensions),
    never_needed(ledger, asked.to_keep),
    print_runs(ledger),
    assignments(ledger),
  ].join("")
}
