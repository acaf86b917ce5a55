// Divides a placement into uses, wherever the licenses for one of its pictures change.
import time { DayNumber }
import ./catalog { Catalog }
import ./layouts { Picture }
import ./terms { Copies, Period, Run }

// A booked ad, with all the pictures in its layout.
pub data Placement {
  id: Text,
  campaign: Text,
  layout: Text,
  pictures: List<Picture>,
  runs: List<Run>,
}

// One picture during a stretch of a run, and the licenses that each permit all of that stretch.
pub data Use { picture: Picture, run: Run, licenses: List<Size> }

// How many of the run's copies go out before that day. They're spread evenly, rounding toward the
// start. A day's share depends only on the run, so it's the same wherever the run is divided.
fn copies_before(run: Run, day: Int) -> Copies {
  require run.period.first <= day <= run.period.last + 1

  run.copies.mul_div(day - run.period.first, run.period.days(), :ceiling)
    else panic("a share of the copies is no more than all of them")
}

fn stretch(run: Run, first: DayNumber, last: DayNumber) -> Run {
  copies = copies_before(run, last + 1) - copies_before(run, first)
  Run { ..run, period: Period { first, last }, copies }
}

// Returns the last day of the part that begins on `first`, which is before any license starts or
// after any ends.
fn last_unchanged_day(
  catalog: Catalog,
  applicable: [Size],
  first: DayNumber,
  end: DayNumber,
) -> DayNumber {
  var last = end
  for at in applicable {
    period = catalog.licenses[at].period
    if period.first > first {
      last = min(last, period.first - 1)
    } else if period.last >= first {
      last = min(last, period.last)
    }
  }

  last
}

// Returns the picture's uses in one run, in order of their dates.
fn divide(catalog: Catalog, picture: Picture, run: Run) -> List<Use> {
  applicable =
    catalog.for_picture(picture.id).filter(at => catalog.licenses[at].applies_to(picture.id, run))
  var uses = List<Use>(), first = run.period.first
  loop {
    last = last_unchanged_day(catalog, applicable, first, run.period.last)
    part = stretch(run, first, last)
    licenses = applicable.filter(at => catalog.licenses[at].permits(picture.id, part))
    uses.push(Use { picture, run: part, licenses })
    if last == run.period.last { return uses }
    first = last + 1
  }
}

pub fn uses_of(catalog: Catalog, placement: Placement) -> List<Use> {
  var uses = List<Use>()
  for picture in placement.pictures {
    for run in placement.runs { uses.append(divide(catalog, picture, run)) }
  }

  uses
}
