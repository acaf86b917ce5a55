// Divides a placement into uses, wherever the licenses for one of its pictures change.
import time { DayNumber }
import ./catalog { Catalog }
import ./layouts { Picture, are_distinct }
import ./terms { Copies, License, Period, Run }

// A booked ad, with all the pictures in its layout.
pub data Placement {
  id: Text,
  campaign: Text,
  layout: Text,
  pictures: List<Picture>,
  runs: List<Run>,
}

// One picture during a stretch of a run, and the licenses that each permit all of that stretch.
pub data Use {
  picture: Picture,
  row: Size,  // The whole run's position in its placement, which tells two equal runs apart.
  run: Run,
  licenses: List<Size>,
}

pub spec fn Use.is_of(self, picture: Picture, row: Int) -> Bool {
  @picture == picture and @row == row
}

// Whether the use is some days of that run, with just the copies that go out on those days.
pub spec fn Use.is_part_of(self, whole: Run) -> Bool {
  @run.country == whole.country
    and @run.medium == whole.medium
    and whole.period.first <= @run.period.first
    and @run.period.last <= whole.period.last
    and @run.copies == share_of(whole, @run.period)
}

// Whether, on each of its days, the licenses that allow the use are exactly those that it lists. So
// its coverage never changes partway through, and no license that could help is overlooked.
pub spec fn Use.lists_its_licenses(self, all: [License]) -> Bool {
  every day in @run.period.first..=@run.period.last {
    every at: Size {
      @licenses.has(at)
        == (at < all.size and all[at].allows(@picture.id, @run.country, @run.medium, day))
    }
  }
}

// Whether the uses follow one another from the run's first day to its last, with no gap or overlap.
spec fn are_consecutive(uses: [Use], first: Int, last: Int) -> Bool {
  uses.size > 0
    and uses[0].run.period.first == first
    and uses[uses.size - 1].run.period.last == last
    and every at in 1..uses.size {
      uses[at].run.period.first == uses[at - 1].run.period.last + 1
    }
}

spec fn share_before(run: Run, day: Int) -> Int {
  (run.copies * (day - run.period.first)).ceil_div(run.period.last - run.period.first + 1)
}

// How many of the run's copies go out on those of its days.
pub spec fn share_of(run: Run, days: Period) -> Int {
  share_before(run, days.last + 1) - share_before(run, days.first)
}

// However it's rounded, a share is less than one copy away from its days' fraction of the run.
pub proof fn shares_are_even(run: Run, days: Period) {
  claim (share_of(run, days) - 1) * run.period.days() < run.copies * days.days()
  claim (share_of(run, days) + 1) * run.period.days() > run.copies * days.days()
}

// How many of the run's copies go out before that day. They're spread evenly, rounding toward the
// start. A day's share depends only on the run, so it's the same wherever the run is divided.
fn copies_before(run: Run, day: Int) -> Copies {
  require run.period.first <= day <= run.period.last + 1
  claim result == share_before(run, day)

  run.copies.mul_div(day - run.period.first, run.period.days(), :ceiling)
    else panic("a share of the copies is no more than all of them")
}

fn stretch(run: Run, first: DayNumber, last: DayNumber) -> Run {
  copies = copies_before(run, last + 1) - copies_before(run, first)
  Run { ..run, period: Period { first, last }, copies }
}

// Returns the last day of the part that begins on `first`, which is before any license starts or
// after any ends.
fn last_unchanged_day(
  catalog: Catalog,
  applicable: [Size],
  first: DayNumber,
  end: DayNumber,
) -> DayNumber {
  claim result <= end
  claim every at in applicable {
    every day in first..=result {
      at < catalog.licenses.size
        and catalog.licenses[at].period.has(day) == catalog.licenses[at].period.has(first)
    }
  }

  var last = end
  for at in applicable {
    period = catalog.licenses[at].period
    if period.first > first {
      last = min(last, period.first - 1)
    } else if period.last >= first {
      last = min(last, period.last)
    }
  }

  last
}

// Returns the picture's uses in one run, in order of their dates.
fn divide(catalog: Catalog, picture: Picture, row: Size, run: Run) -> List<Use> {
  claim are_consecutive(result, run.period.first, run.period.last)
  claim every use in result { use.is_of(picture, row) and use.is_part_of(run) }
  claim adds_up_to(result, picture, row, run)
  claim every use in result { use.lists_its_licenses(catalog.licenses) }

  applicable =
    catalog.for_picture(picture.id).filter(at => catalog.licenses[at].applies_to(picture.id, run))
  var uses = List<Use>(), first = run.period.first
  loop {
    invariant run.period.first <= first <= run.period.last
    invariant if uses.is_empty() {
      first == run.period.first
    } else {
      are_consecutive(uses, run.period.first, first - 1)
    }

    invariant every use in uses { use.is_of(picture, row) and use.is_part_of(run) }
    invariant every use in uses { use.lists_its_licenses(catalog.licenses) }
    invariant copies_of(uses, picture, row) == share_before(run, first)
    invariant every day in run.period.first..=run.period.last {
      times_counted(uses, picture, row, day) == if day < first { 1 } else { 0 }
    }

    last = last_unchanged_day(catalog, applicable, first, run.period.last)
    part = stretch(run, first, last)
    licenses = applicable.filter(at => catalog.licenses[at].permits(picture.id, part))
    uses.push(Use { picture, row, run: part, licenses })
    if last == run.period.last { return uses }
    first = last + 1
  }
}

pub spec fn copies_of(uses: [Use], picture: Picture, row: Int) -> Int {
  uses.sum(use => if use.is_of(picture, row) { use.run.copies } else { 0 })
}

pub spec fn times_counted(uses: [Use], picture: Picture, row: Int, day: Int) -> Int {
  uses.count(use => use.is_of(picture, row) and use.run.period.has(day))
}

// Whether the picture's uses in this run have each of its days and copies exactly once.
pub spec fn adds_up_to(uses: [Use], picture: Picture, row: Int, run: Run) -> Bool {
  copies_of(uses, picture, row) == run.copies and every day in run.period.first..=run.period.last {
    times_counted(uses, picture, row, day) == 1
  }
}

// Whether the uses are parts of the placement, and add up to each of its runs for each picture.
pub spec fn accounts_for(uses: [Use], placement: Placement) -> Bool {
  (every use in uses {
    placement.pictures.has(use.picture)
      and use.row < placement.runs.size
      and use.is_part_of(placement.runs[use.row])
  })
    and every picture in placement.pictures {
      every row, run in placement.runs { adds_up_to(uses, picture, row, run) }
    }
}

proof fn others_add_nothing(before: [Use], after: [Use], picture: Picture, row: Int, run: Run) {
  claim if adds_up_to(before, picture, row, run)
      and every use in after { not use.is_of(picture, row) } {
    adds_up_to(before + after, picture, row, run)
  }

  claim if adds_up_to(after, picture, row, run)
      and every use in before { not use.is_of(picture, row) } {
    adds_up_to(before + after, picture, row, run)
  }
}

fn uses_of_picture(catalog: Catalog, picture: Picture, runs: [Run]) -> List<Use> {
  claim every use in result {
    use.picture == picture and use.row < runs.size and use.is_part_of(runs[use.row])
  }

  claim every row, run in runs { adds_up_to(result, picture, row, run) }
  claim every use in result { use.lists_its_licenses(catalog.licenses) }

  var uses = List<Use>()
  for row, run in runs {
    invariant every use in uses {
      use.picture == picture and use.row < row and use.is_part_of(runs[use.row])
    }

    invariant every done in 0..row { adds_up_to(uses, picture, done, runs[done]) }

    parts = divide(catalog, picture, row, run)
    prove every done in 0..=row { adds_up_to(uses + parts, picture, done, runs[done]) } by {
      others_add_nothing(uses, parts, picture, done, runs[done])
    }

    uses.append(parts)
  }

  uses
}

pub fn uses_of(catalog: Catalog, placement: Placement) -> List<Use> {
  proved require are_distinct(placement.pictures)
  claim accounts_for(result, placement)
  claim every use in result { use.lists_its_licenses(catalog.licenses) }

  var uses = List<Use>()
  for at, picture in placement.pictures {
    invariant every use in uses {
      placement.pictures[..at].has(use.picture)
        and use.row < placement.runs.size
        and use.is_part_of(placement.runs[use.row])
    }

    invariant every done in 0..at {
      every row, run in placement.runs { adds_up_to(uses, placement.pictures[done], row, run) }
    }

    parts = uses_of_picture(catalog, picture, placement.runs)
    prove every done in 0..=at {
      every row, run in placement.runs {
        adds_up_to(uses + parts, placement.pictures[done], row, run)
      }
    } by {
      others_add_nothing(uses, parts, placement.pictures[done], row, run)
    }

    uses.append(parts)
  }

  uses
}
