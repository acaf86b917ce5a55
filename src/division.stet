// Divides a run of an ad wherever the licenses for one of its pictures change.
import time { DayNumber }
import ./catalog { Catalog }
import ./terms { Copies, Period, Run }

// A stretch of a run, and the licenses that each permit all of it.
pub data Part { run: Run, licenses: List<Size> }

// How many of the run's copies go out before that day. They're spread evenly, rounding toward the
// start. A day's share depends only on the run, so it's the same wherever the run is divided.
fn copies_before(run: Run, day: Int) -> Copies {
  require run.period.first <= day <= run.period.last + 1

  run.copies.mul_div(day - run.period.first, run.period.days(), :ceiling)
    else panic("a share of the copies is no more than all of them")
}

fn stretch(run: Run, first: DayNumber, last: DayNumber) -> Run {
  copies = copies_before(run, last + 1) - copies_before(run, first)
  Run { ..run, period: Period { first, last }, copies }
}

// Returns the last day of the part that begins on `first`, which is before any license starts or
// after any ends.
fn last_unchanged_day(
  catalog: Catalog,
  applicable: [Size],
  first: DayNumber,
  end: DayNumber,
) -> DayNumber {
  var last = end
  for at in applicable {
    period = catalog.licenses[at].period
    if period.first > first {
      last = min(last, period.first - 1)
    } else if period.last >= first {
      last = min(last, period.last)
    }
  }

  last
}

// Returns the parts in order of their dates.
pub fn divide(catalog: Catalog, picture: Text, run: Run) -> List<Part> {
  applicable =
    catalog.for_picture(picture).filter(at => catalog.licenses[at].applies_to(picture, run))
  var parts = List<Part>(), first = run.period.first
  loop {
    last = last_unchanged_day(catalog, applicable, first, run.period.last)
    piece = stretch(run, first, last)
    licenses = applicable.filter(at => catalog.licenses[at].permits(picture, piece))
    parts.push(Part { run: piece, licenses })
    if last == run.period.last { return parts }
    first = last + 1
  }
}
