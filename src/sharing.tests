test "a demand gets what fits, from several licenses if need be" {
  var sharing = Sharing([60, 30])
  pool = sharing.pool_for([0, 1])
  expect sharing.reserve(pool, 100) == 90
  expect sharing.reserve(pool, 1) == 0
  expect sharing.withdraw(pool, 70)
    == [Grant { license: 0, copies: 60 }, Grant { license: 1, copies: 10 }]
  expect sharing.reserve(pool, 100) == 70
}

test "an unlimited license is used before a print run" {
  var sharing = Sharing([60, none])
  pool = sharing.pool_for([0, 1])
  expect sharing.reserve(pool, 10) == 10
  expect sharing.withdraw(pool, 10) == [Grant { license: 1, copies: 10 }]
}

test "earlier demands move along a chain to make room" {
  var sharing = Sharing([10, 10, 10])
  first = sharing.pool_for([1, 2])
  second = sharing.pool_for([0, 1])
  third = sharing.pool_for([0])
  for pool in [first, second, third] { expect sharing.reserve(pool, 10) == 10 }
  expect sharing.withdraw(first, 10) == [Grant { license: 2, copies: 10 }]
}

type Few = Int where 0 <= it <= 9

// Bit n says whether license n is in the set.
type LicenseSet = Int where 0 <= it < 16

// By the min-cut theorem, the most that fits is the least, over all sets of licenses, of their
// limits plus the demands that can go elsewhere.
test "as many copies are reserved as could ever fit" (
  limits: [Few; 4],
  demands: List<(LicenseSet, Few)>,
) {
  var sharing = Sharing(limits.map(limit => some(Copies(limit)))), reserved = 0
  for (set, copies) in demands {
    pool = sharing.pool_for([0, 1, 2, 3].filter(n => ((set >> n) & 1) == 1).map(n => Size(n)))
    reserved += sharing.reserve(pool, copies)
  }

  cuts = List.filled_by(16, cut => {
    [0, 1, 2, 3].sum(n => ((cut >> n) & 1) * limits[n])
      + demands.sum(((set, copies)) => if (set | cut) == cut { 0 } else { copies })
  })

  expect cuts.min() == reserved
}
