// Works out what to ask the licensors for, so that every placement can be cleared.
import ./division { Use }
import ./ledger { Entry, Ledger }
import ./terms { Copies, License, Run, Scope }

// What to ask for: an extension of a license that we hold, or a new license.
pub data Request {
  replaces: Size?,  // The position of the license to extend, or none to buy a new one.
  wanted: License,
  copies_needed: Copies,
  placements: List<Text> = [],
}

// Widens the terms just enough to permit the run, and to have room for the copies.
fn Request.include(edit self, run: Run, copies: Copies) {
  claim @wanted.permits(@wanted.picture, run) and @wanted.includes(old @wanted)
  claim @copies_needed == old @copies_needed + copies
  claim if @wanted.limit is some(limit) { @copies_needed <= limit }
  claim @replaces == old @replaces and @placements == old @placements

  @wanted.countries.add(run.country)
  @wanted.media.add(run.medium)
  @wanted.period = @wanted.period.including(run.period)
  @copies_needed += copies
  if @wanted.limit is some(limit) { @wanted.limit = max(limit, @copies_needed) }
}

// How much more would have to be asked for: how many of the countries, media and dates would
// change, then how many days would be added, then how many single countries and media, and then
// whether the print run would grow.
fn Request.distance(self, run: Run, copies: Copies) -> (Int, Int, Int, Bool) {
  added_days = @wanted.period.including(run.period).days() - @wanted.period.days()
  added_countries = @wanted.countries.count_lacking(run.country)
  added_media = @wanted.media.count_lacking(run.medium)
  changes = Int(added_countries > 0) + Int(added_media > 0) + Int(added_days > 0)
  grows = @wanted.limit is some(limit) and @copies_needed + copies > limit
  (changes, added_days, added_countries + added_media, grows)
}

// Returns a request that changes nothing yet for each of the picture's licenses. If it has
// none, this starts a new license.
fn first_drafts(ledger: Ledger, entry: Entry) -> List<Request> {
  claim every draft in result {
    draft.wanted.picture == entry.use.picture.id and draft.keeps_rights(ledger.catalog.licenses)
  }

  picture = entry.use.picture.id
  owned = ledger.catalog.for_picture(picture)
  if not owned.is_empty() {
    return owned.map(at => Request {
      replaces: at,
      wanted: ledger.catalog.licenses[at],
      copies_needed: ledger.copies_used[at],
    })
  }

  wanted = License {
    id: "new",
    picture,
    countries: Scope.empty(ledger.catalog.groups.countries),
    media: Scope.empty(ledger.catalog.groups.media),
    period: entry.use.run.period,
    limit: 0,
  }

  [Request { replaces: none, wanted, copies_needed: 0 }]
}

// Whether the request takes nothing away from the license that it replaces.
pub spec fn Request.keeps_rights(self, licenses: [License]) -> Bool {
  if @replaces is some(at) { at < licenses.size and @wanted.includes(licenses[at]) }
}

// Whether the request would permit all of the use by itself, and names its placement.
pub spec fn Request.answers(self, placement: Text, use: Use) -> Bool {
  @placements.has(placement)
    and @wanted.picture == use.picture.id
    and @wanted.countries.has(use.run.country)
    and @wanted.media.has(use.run.medium)
    and @wanted.period.first <= use.run.period.first
    and use.run.period.last <= @wanted.period.last
}

spec fn is_answered(by_picture: Map<Text, List<Request>>, placement: Text, use: Use) -> Bool {
  by_picture.get(use.picture.id) is some(drafts)
    and any draft in drafts { draft.answers(placement, use) }
}

spec fn are_sound(by_picture: Map<Text, List<Request>>, licenses: [License]) -> Bool {
  every picture, drafts in by_picture {
    every draft in drafts {
      draft.wanted.picture == picture and draft.keeps_rights(licenses)
    }
  }
}

// An uncovered use goes to the nearest license for its picture, as that's been extended so far.
fn ask_for(
  edit by_picture: Map<Text, List<Request>>,
  ledger: Ledger,
  placement: Text,
  entry: Entry,
) {
  proved require are_sound(by_picture, ledger.catalog.licenses)
  claim are_sound(by_picture, ledger.catalog.licenses)
  claim is_answered(by_picture, placement, entry.use)
  claim every id: Text {
    every use: Use {
      if is_answered(old by_picture, id, use) { is_answered(by_picture, id, use) }
    }
  }

  (run, copies) = (entry.use.run, entry.missing_copies())
  edit drafts = by_picture.get_or_insert_by(entry.use.picture.id, () => first_drafts(ledger, entry))
  nearest =
    drafts.find_min_by(draft => draft.distance(run, copies)) else panic("every picture has a draft")
  edit request = drafts[nearest]
  request.include(run, copies)
  if request.placements.last() != placement { request.placements.push(placement) }
}

// Returns the drafts that some placement needs.
fn in_use(by_picture: Map<Text, List<Request>>) -> List<Request> {
  claim every _, drafts in by_picture {
    every draft in drafts { draft.placements.is_empty() or result.has(draft) }
  }

  claim every request in result {
    any _, drafts in by_picture { drafts.has(request) }
  }

  by_picture.values().flat_map(drafts => drafts.filter(draft => not draft.placements.is_empty()))
}

// These ask for enough copies even if no covered copy is moved. A picture's requests are in the
// order of its licenses.
pub fn requests_in_place(ledger: Ledger) -> List<Request> {
  claim every request in result { request.keeps_rights(ledger.catalog.licenses) }
  claim every outcome in ledger.outcomes {
    every entry in outcome.entries {
      entry.is_fully_granted()
        or any request in result { request.answers(outcome.placement.id, entry.use) }
    }
  }

  var by_picture = Map<Text, List<Request>>()
  for done, outcome in ledger.outcomes {
    invariant are_sound(by_picture, ledger.catalog.licenses)
    invariant every earlier in ledger.outcomes[..done] {
      every entry in earlier.entries {
        entry.is_fully_granted() or is_answered(by_picture, earlier.placement.id, entry.use)
      }
    }

    for entry in outcome.entries {
      if not entry.is_covered() {
        ask_for(edit by_picture, ledger, outcome.placement.id, entry)
      }
    }
  }

  in_use(by_picture)
}
