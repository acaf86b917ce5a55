// Divides a placement into uses, wherever the licenses for one of its pictures change.
import time { DayNumber }
import ./catalog { Catalog }
import ./layouts { Picture }
import ./terms { Copies, Period, Run }

// A booked ad, with all the pictures in its layout.
pub data Placement {
  id: Text,
  campaign: Text,
  layout: Text,
  pictures: List<Picture>,
  runs: List<Run>,
}

// One picture during a stretch of a run, and the licenses that each permit all of that stretch.
pub data Use { picture: Picture, run: Run, licenses: List<Size> }

// Whether the use stands for this picture, in the run's country and medium, on that day.
pub spec fn Use.includes(self, picture: Picture, run: Run, day: Int) -> Bool {
  @picture == picture
    and @run.country == run.country
    and @run.medium == run.medium
    and @run.period.has(day)
}

// Whether the uses follow one another from the run's first day to its last, with no gap or overlap.
spec fn are_consecutive(uses: [Use], first: Int, last: Int) -> Bool {
  uses.size > 0
    and uses[0].run.period.first == first
    and uses[uses.size - 1].run.period.last == last
    and every at in 1..uses.size {
      uses[at].run.period.first == uses[at - 1].run.period.last + 1
    }
}

spec fn share_before(run: Run, day: Int) -> Int {
  (run.copies * (day - run.period.first)).ceil_div(run.period.last - run.period.first + 1)
}

// How many of the run's copies go out before that day. They're spread evenly, rounding toward the
// start. A day's share depends only on the run, so it's the same wherever the run is divided.
fn copies_before(run: Run, day: Int) -> Copies {
  require run.period.first <= day <= run.period.last + 1
  claim result == share_before(run, day)

  run.copies.mul_div(day - run.period.first, run.period.days(), :ceiling)
    else panic("a share of the copies is no more than all of them")
}

fn stretch(run: Run, first: DayNumber, last: DayNumber) -> Run {
  copies = copies_before(run, last + 1) - copies_before(run, first)
  Run { ..run, period: Period { first, last }, copies }
}

// Returns the last day of the part that begins on `first`, which is before any license starts or
// after any ends.
fn last_unchanged_day(
  catalog: Catalog,
  applicable: [Size],
  first: DayNumber,
  end: DayNumber,
) -> DayNumber {
  var last = end
  for at in applicable {
    period = catalog.licenses[at].period
    if period.first > first {
      last = min(last, period.first - 1)
    } else if period.last >= first {
      last = min(last, period.last)
    }
  }

  last
}

// Returns the picture's uses in one run, in order of their dates.
fn divide(catalog: Catalog, picture: Picture, run: Run) -> List<Use> {
  claim are_consecutive(result, run.period.first, run.period.last)
  claim result.sum(use => use.run.copies) == run.copies
  claim every use in result {
    use.picture == picture and use.run.country == run.country and use.run.medium == run.medium
  }

  claim every day in run.period.first..=run.period.last {
    any use in result { use.includes(picture, run, day) }
  }

  applicable =
    catalog.for_picture(picture.id).filter(at => catalog.licenses[at].applies_to(picture.id, run))
  var uses = List<Use>(), first = run.period.first
  loop {
    invariant run.period.first <= first <= run.period.last
    invariant if uses.is_empty() {
      first == run.period.first
    } else {
      are_consecutive(uses, run.period.first, first - 1)
    }

    invariant uses.sum(use => use.run.copies) == share_before(run, first)
    invariant every day in run.period.first..first {
      any use in uses { use.includes(picture, run, day) }
    }

    last = last_unchanged_day(catalog, applicable, first, run.period.last)
    part = stretch(run, first, last)
    licenses = applicable.filter(at => catalog.licenses[at].permits(picture.id, part))
    uses.push(Use { picture, run: part, licenses })
    if last == run.period.last { return uses }
    first = last + 1
  }
}

pub spec fn includes_run(uses: [Use], picture: Picture, run: Run) -> Bool {
  every day in run.period.first..=run.period.last {
    any use in uses { use.includes(picture, run, day) }
  }
}

pub spec fn copies_of(uses: [Use], picture: Picture) -> Int {
  uses.sum(use => if use.picture == picture { use.run.copies } else { 0 })
}

// Whether the uses leave out no picture, no day and no copy of the placement.
pub spec fn accounts_for(uses: [Use], placement: Placement) -> Bool {
  every picture in placement.pictures {
    copies_of(uses, picture) >= placement.runs.sum(run => run.copies)
      and every run in placement.runs { includes_run(uses, picture, run) }
  }
}

fn uses_of_picture(catalog: Catalog, picture: Picture, runs: [Run]) -> List<Use> {
  claim copies_of(result, picture) == runs.sum(run => run.copies)
  claim every run in runs { includes_run(result, picture, run) }

  var uses = List<Use>()
  for run in runs { uses.append(divide(catalog, picture, run)) }

  uses
}

pub fn uses_of(catalog: Catalog, placement: Placement) -> List<Use> {
  claim accounts_for(result, placement)

  var uses = List<Use>()
  for picture in placement.pictures {
    uses.append(uses_of_picture(catalog, picture, placement.runs))
  }

  uses
}
