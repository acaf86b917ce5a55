import sim
import tasks
import ./terms { Run }
import ./testing/samples { catalog_of, license, picture, placement, run }

fn outcome(part: Run, grants: List<Grant>) -> Outcome {
  use = Use { picture: picture("beach"), row: 0, run: part, licenses: [0] }
  Outcome { placement: placement("beach", [part]), entries: [Entry { use, grants }] }
}

fn granted(copies: Copies) -> List<Grant> { [Grant { license: 0, copies }] }

// Whether a ledger with one license, for 100 copies on days 1 to 10, takes these outcomes.
fn accepts(outcomes: List<Outcome>) -> Bool {
  tasks.isolated(() => {
    var ledger = Ledger(catalog_of([license(1, 10, 100)]))
    for proposed in outcomes { ledger.record(proposed) }
    true
  }) catch _ {
    false
  }
}

test "a license can be used up, but not overdrawn" {
  sim.allow_panics(1)
  expect accepts([outcome(run(1, 10, 60), granted(60)), outcome(run(1, 10, 60), granted(40))])
  expect not accepts([outcome(run(1, 10, 60), granted(60)), outcome(run(1, 10, 60), granted(41))])
}

test "a grant is refused outside the license's terms, or for more than the use" {
  sim.allow_panics(2)
  expect not accepts([outcome(run(1, 11, 60), granted(60))])
  expect not accepts([outcome(run(1, 10, 60), granted(61))])
}

test "a placement is cleared only with every copy granted, and a license for every day" {
  expect outcome(run(1, 10, 60), granted(60)).is_cleared()
  expect not outcome(run(1, 10, 60), granted(59)).is_cleared()
  expect outcome(run(1, 10, 0), granted(0)).is_cleared()
  expect not outcome(run(1, 10, 0), []).is_cleared()
}
