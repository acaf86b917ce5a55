// The record of which license covers what. Everything that's reported is read from it, and it
// takes no grant that breaks a license, whatever the search proposes.
import ./catalog { Catalog }
import ./division { Placement, Use, accounts_for, share_of }
import ./layouts { Picture }
import ./sharing { Grant }
import ./terms { Copies, License, Run }

pub data Entry { use: Use, grants: List<Grant> }

pub fn Entry.missing_copies(self) -> Int { @use.run.copies - @grants.sum(grant => grant.copies) }

// An ad with fewer copies than days has days on which no new copy goes out. Those need a license
// too, so they have a grant of no copies.
pub fn Entry.is_covered(self) -> Bool {
  claim result == @is_fully_granted()

  not @grants.is_empty() and @missing_copies() == 0
}

pub spec fn Entry.is_fully_granted(self) -> Bool {
  not @grants.is_empty() and @grants.sum(grant => grant.copies) == @use.run.copies
}

spec fn Entry.copies_from(self, license: Int) -> Int {
  @grants.sum(grant => if grant.license == license { grant.copies } else { 0 })
}

// Whether each license that's drawn on allows the use by itself, on every one of its days.
pub spec fn Entry.is_within_terms(self, licenses: [License]) -> Bool {
  every grant in @grants {
    grant.license < licenses.size and every day in @use.run.period.first..=@use.run.period.last {
      licenses[grant.license].allows(@use.picture.id, @use.run.country, @use.run.medium, day)
    }
  }
}

pub data Outcome { placement: Placement, entries: List<Entry> }

pub fn Outcome.is_cleared(self) -> Bool {
  claim result == every entry in @entries { entry.is_fully_granted() }

  @entries.all(entry => entry.is_covered())
}

// Whether there's an entry for all of the placement.
pub spec fn Outcome.is_complete(self) -> Bool {
  accounts_for(@entries.map(entry => entry.use), @placement)
}

// Whether the entry has been granted just the copies that go out on its days of that run, and only
// by licenses that each allow the picture on all those days, in the run's own country and medium.
spec fn Entry.covers(self, picture: Picture, run: Run, licenses: [License]) -> Bool {
  not @grants.is_empty()
    and @grants.sum(grant => grant.copies) == share_of(run, @use.run.period)
    and every grant in @grants {
      grant.license < licenses.size and every day in @use.run.period.first..=@use.run.period.last {
        licenses[grant.license].allows(picture.id, run.country, run.medium, day)
      }
    }
}

// Whether the picture is covered in one run, by entries that are for that run alone. They have all
// of its days and all of its copies, so no other country, medium or day can make up for one.
spec fn Outcome.covers(self, picture: Picture, row: Int, run: Run, licenses: [License]) -> Bool {
  (every entry in @entries {
    if entry.use.is_of(picture, row) { entry.covers(picture, run, licenses) }
  })
    and (every day in run.period.first..=run.period.last {
      any entry in @entries {
        entry.use.is_of(picture, row) and entry.use.run.period.has(day)
      }
    })
    and @entries.sum(entry => if entry.use.is_of(picture, row) {
      entry.grants.sum(grant => grant.copies)
    } else {
      0
    }) == run.copies
}

pub spec fn copies_from(outcomes: [Outcome], license: Int) -> Int {
  outcomes.sum(outcome => outcome.entries.sum(entry => entry.copies_from(license)))
}

pub type Ledger {
  pub readonly catalog: Catalog,
  pub readonly outcomes: List<Outcome> = [],
  pub readonly copies_used: List<Copies>,  // This has an item for each license.
}
  claim @copies_used.size == @catalog.licenses.size
  claim every at, used in @copies_used { used == copies_from(@outcomes, at) }

  // No license covers more copies than it allows.
  claim every at, license in @catalog.licenses {
    if license.limit is some(limit) { copies_from(@outcomes, at) <= limit }
  }

  // Terms from two licenses are never mixed.
  claim every outcome in @outcomes {
    every entry in outcome.entries { entry.is_within_terms(@catalog.licenses) }
  }

  claim every outcome in @outcomes { outcome.is_complete() }

// A placement is cleared only when every picture in it is covered.
pub proof fn cleared_means_covered(ledger: Ledger, outcome: Outcome, picture: Picture, row: Size) {
  require ledger.outcomes.has(outcome),
    outcome.placement.pictures.has(picture),
    row < outcome.placement.runs.size
  claim if outcome.is_cleared() {
    outcome.covers(picture, row, outcome.placement.runs[row], ledger.catalog.licenses)
  }
}

pub fn Ledger.new(take catalog: Catalog) -> Ledger {
  claim result.catalog.licenses == (old catalog).licenses and result.outcomes.is_empty()

  copies_used = List.filled(catalog.licenses.size, Copies(0))
  Ledger { catalog, copies_used }
}

spec fn is_within_limits(licenses: [License], copies_used: [Copies]) -> Bool {
  copies_used.size == licenses.size and every at, license in licenses {
    if license.limit is some(limit) { copies_used[at] <= limit }
  }
}

// Counts the entry's copies against its licenses. A grant that breaks one is a bug in the search.
fn charge(licenses: [License], edit copies_used: List<Copies>, entry: Entry) {
  proved require is_within_limits(licenses, copies_used)
  claim is_within_limits(licenses, copies_used) and entry.is_within_terms(licenses)
  claim every at, used in copies_used { used == (old copies_used)[at] + entry.copies_from(at) }

  if entry.missing_copies() < 0 { panic("a use was granted more copies than it has") }
  for grant in entry.grants {
    license = licenses[grant.license]
    if not license.permits(entry.use.picture.id, entry.use.run) {
      panic("a use was assigned to a license that doesn't permit it")
    }

    copies_used[grant.license] += grant.copies
    if license.limit is some(limit) and copies_used[grant.license] > limit {
      panic("a license was assigned more copies than it allows")
    }
  }
}

pub fn Ledger.record(edit self, take outcome: Outcome) {
  proved require outcome.is_complete()
  claim @outcomes == old @outcomes + [old outcome]
  claim @catalog.licenses == old @catalog.licenses

  for done, entry in outcome.entries {
    invariant every at, used in @copies_used {
      used == (old @copies_used)[at] + outcome.entries[..done].sum(each => each.copies_from(at))
    }

    charge(@catalog.licenses, edit @copies_used, entry)
  }

  @outcomes.push(outcome)
}

spec fn draws_on(entries: [Entry], license: Int) -> Bool {
  any entry in entries {
    any grant in entry.grants { grant.license == license }
  }
}

fn mark_needed(edit is_needed: List<Bool>, entries: [Entry]) {
  claim is_needed.size == old is_needed.size
  claim every at, needed in is_needed { needed == ((old is_needed)[at] or draws_on(entries, at)) }

  for entry in entries {
    for grant in entry.grants { is_needed[grant.license] = true }
  }
}

// Returns the positions of the licenses that no use is assigned to.
pub fn Ledger.unneeded_licenses(self) -> List<Size> {
  claim every at in 0..@catalog.licenses.size {
    result.has(at) == not any outcome in @outcomes { draws_on(outcome.entries, at) }
  }

  var is_needed = List.filled(@catalog.licenses.size, false)
  for done, outcome in @outcomes {
    invariant every at, needed in is_needed {
      needed == any i in 0..done { draws_on(@outcomes[i].entries, at) }
    }

    mark_needed(edit is_needed, outcome.entries)
  }

  var unneeded = List<Size>()
  for at, needed in is_needed {
    invariant every license: Size {
      unneeded.has(license) == (license < at and not is_needed[license])
    }

    if not needed { unneeded.push(at) }
  }

  unneeded
}
