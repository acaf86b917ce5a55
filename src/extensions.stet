// Works out what to ask the licensors for, so that every placement can be cleared.
import ./ledger { Entry, Ledger }
import ./terms { Copies, License, Run }

pub data Extension {
  replaces: Size?,  // The position of the license to extend, or none to buy a new one.
  wanted: License,
  copies_needed: Copies,
  placements: List<Text> = [],
}

// Widens the terms just enough to permit the run, and to have room for the copies.
fn Extension.include(edit self, run: Run, copies: Copies) {
  @wanted.countries.add(run.country)
  @wanted.media.add(run.medium)
  @wanted.period = @wanted.period.including(run.period)
  @copies_needed += copies
  if @wanted.limit is some(limit) { @wanted.limit = max(limit, @copies_needed) }
}

// How much more would have to be asked for: how many of the countries, media and dates would
// change, then how many days would be added, and then whether the print run would grow.
fn Extension.distance(self, run: Run, copies: Copies) -> (Int, Int, Bool) {
  added_days = @wanted.period.including(run.period).days() - @wanted.period.days()
  changes = Int(not @wanted.countries.has(run.country))
    + Int(not @wanted.media.has(run.medium))
    + Int(added_days > 0)
  (changes, added_days, @wanted.limit is some(limit) and @copies_needed + copies > limit)
}

// Returns an extension that changes nothing yet for each of the picture's licenses. If it has
// none, this starts a new license.
fn first_drafts(ledger: Ledger, entry: Entry) -> List<Extension> {
  picture = entry.use.picture.id
  owned = ledger.catalog.for_picture(picture)
  if not owned.is_empty() {
    return owned.map(at => Extension {
      replaces: at,
      wanted: ledger.catalog.licenses[at],
      copies_needed: ledger.copies_used[at],
    })
  }

  wanted = License {
    id: "new",
    picture,
    countries: :only([]),
    media: :only([]),
    period: entry.use.run.period,
    limit: 0,
  }

  [Extension { replaces: none, wanted, copies_needed: 0 }]
}

// Each uncovered use goes to the nearest license for its picture, as that's been extended so far.
pub fn extensions_for(ledger: Ledger) -> List<Extension> {
  var by_picture = Map<Text, List<Extension>>()
  for outcome in ledger.outcomes {
    for entry in outcome.entries {
      if entry.is_covered() { continue }

      (run, copies) = (entry.use.run, entry.missing_copies())
      edit drafts =
        by_picture.get_or_insert_by(entry.use.picture.id, () => first_drafts(ledger, entry))
      nearest = drafts.find_min_by(draft => draft.distance(run, copies))
        else panic("every picture has a draft")
      edit extension = drafts[nearest]
      extension.include(run, copies)
      if extension.placements.last() != outcome.placement.id {
        extension.placements.push(outcome.placement.id)
      }
    }
  }

  by_picture.values().flat_map(drafts => drafts.filter(draft => not draft.placements.is_empty()))
}
