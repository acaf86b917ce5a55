import ./testing/samples { license, run }

test "a license permits its first and last days, and none beyond them" {
  expect license(10, 20).permits("beach", run(10, 20, 5))
  expect not license(10, 20).permits("beach", run(9, 20, 5))
  expect not license(10, 20).permits("beach", run(10, 21, 5))
}

test "the picture, the country and the medium all have to match" {
  expect not license(1, 9).permits("city", run(1, 9, 5))
  expect not license(1, 9).permits("beach", Run { ..run(1, 9, 5), country: "FR" })
  expect not license(1, 9).permits("beach", Run { ..run(1, 9, 5), medium: "web" })
}

test "a license for any country is still limited to its media" {
  worldwide = License { ..license(1, 9), countries: :unrestricted }
  expect worldwide.permits("beach", Run { ..run(1, 9, 5), country: "FR" })
  expect not worldwide.permits("beach", Run { ..run(1, 9, 5), medium: "web" })
}
