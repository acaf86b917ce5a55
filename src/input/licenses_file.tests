import ../terms { Period }
import ../testing/rows { complaint, licenses_from, placements_from }

test "a license is read, with one spelling for each country and medium" {
  expect licenses_from("L1,Beach,de; At,Print,1970-01-02,1970-01-31,500") == [
    License {
      id: "L1",
      picture: "Beach",
      countries: :only(["DE", "AT"]),
      media: :only(["print"]),
      period: Period { first: 1, last: 30 },
      limit: 500,
    },
  ]
}

test "a license with no restrictions permits the whole calendar" {
  [own] = licenses_from("own,logo,Any,ANY,any,any,Unlimited") else panic("one row is one license")
  [ad] =
    placements_from("P,C,poster,ANY,web,0000-01-01,9999-12-31,1") else panic("and one placement")
  expect own.limit is none and own.permits("logo", ad.runs[0])
  expect ad.runs[0].country == any_name
}

test "a license that's unclear is refused" {
  for (rows, start) in [
    ("L,p,,web,any,any,1", "the countries cell is blank"),
    ("L,p,DE,;,any,any,1", "the media cell is blank"),
    ("L,p,DE,web,any,,1", "the to cell is blank"),
    ("L,p,DE,web,any,any,", "the copies cell is blank"),
    (`L,p,"DE, AT",web,any,any,1`, "put semicolons between countries"),
    ("L,p,any;not US,web,any,any,1", `"any" can't be listed`),
    ("L,p;q,DE,web,any,any,1", "a license is for one picture"),
    ("L,p,DE,web,2027-02-29,any,1", `"2027-02-29" isn't a date`),
    ("L,p,DE,web,2027-02-02,2027-02-01,1", "the to date is before"),
    ("L,p,DE,web,any,any,0", `"0" isn't a number`),
    ("L,p,DE,web,any,any,+500", `"+500" isn't a number`),
    ("L,p,DE,web,any,any,50.000", `"50.000" isn't a number`),
    ("L,p,DE,web,any,any,9223372036854775808", `"9223372036854775808" isn't a number`),
    ("L,p,DE,web,any,any,1\nL,p,AT,web,any,any,1", `license "L" is listed twice`),
  ] {
    expect complaint(() => licenses_from(rows)).starts_with(start)
  }
}
