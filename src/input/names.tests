import ../testing/rows { complaint, licenses_from, placements_from }

test "a country or a medium has one spelling in both files, beyond ASCII too" {
  [held] = licenses_from("L,beach,österreich,TÉLÉ,any,any,1") else panic("one row is one license")
  [ad] = placements_from("P,C,poster,ÖSTERREICH,Télé,2027-01-01,2027-01-01,1")
    else panic("and one placement")
  expect held.permits("beach", ad.runs[0])
}

test "once a kind has a group, its names have to be known, and the other kind's needn't" {
  unknown = "isn't a group or a member of its kind in the groups file"
  (regions, channels) = ("DACH,country,DE;AT;CH", "print,medium,magazine")
  expect complaint(() => licenses_from("L,p,dach;Fr,tv,any,any,1", regions)) == "\"Fr\" {unknown}"
  expect complaint(() => licenses_from("L,p,dach;at,tv,any,any,1", regions)) == "accepted"
  expect complaint(() => licenses_from("L,p,dach;at,tv,any,any,1", channels)) == "\"tv\" {unknown}"

  ad = "P,C,poster,print,DE,2027-01-01,2027-01-01,1"
  expect complaint(() => placements_from(ad, regions)) == "\"print\" {unknown}"
  expect complaint(() => placements_from(ad, channels)) == "\"DE\" {unknown}"
  expect complaint(() => placements_from(ad.replace("print", "Any"), regions)) == "accepted"
}
