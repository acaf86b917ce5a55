import ../testing/rows { complaint, placements_from }

test "rows with one id are one placement" {
  ads = placements_from("""
    P2,Spring,poster,de,print,2027-01-01,2027-01-31,5
    P1,Spring,inset,de,print,2027-01-01,2027-01-31,6
    P2,Spring,poster,fr,web,2027-01-01,2027-01-31,7
    """)
  expect ads.map(ad => "{ad.id} {ad.pictures.size} {ad.runs.map(run => run.copies)}")
    == ["P2 2 [5, 7]", "P1 1 [6]"]
}

test "a placement that's unclear is refused" {
  good = "P,C,poster,DE,web,2027-01-01,2027-01-01,1"
  for (rows, start) in [
    (good.replace("poster", "typo"), `there's no layout named "typo"`),
    (good.replace("DE", "DE;AT"), "give each country a row of its own"),
    (good.replace("DE", `"DE, AT"`), "give each country a row of its own"),
    (good.replace("web", "web;tv"), "give each medium a row of its own"),
    (good.replace("2027-01-01", "any"), `"any" isn't a date`),
    (good.replace(",1", ",unlimited"), `"unlimited" isn't a number`),
    ("{good}\n{good.replace("poster", "inset")}", `placement "P" has another`),
    ("{good}\n{good.replace(",C,", ",D,")}", `placement "P" has another`),
    ("{good}\n{good.replace(",1", ",9223372036854775807")}", "the copies add up to more"),
  ] {
    expect complaint(() => placements_from(rows)).starts_with(start)
  }
}
