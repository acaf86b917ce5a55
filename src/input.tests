import ./testing/rows { complaint, groups_from, layouts_from, licenses_from, placements_from }

test "a license is read, with one spelling for each country and medium" {
  expect licenses_from("L1,Beach,de; At,Print,1970-01-02,1970-01-31,500") == [
    License {
      id: "L1",
      picture: "Beach",
      countries: :only(["DE", "AT"]),
      media: :only(["print"]),
      period: Period { first: 1, last: 30 },
      limit: 500,
    },
  ]
}

test "a license with no restrictions permits the whole calendar" {
  [own] = licenses_from("own,logo,Any,ANY,any,any,Unlimited") else panic("one row is one license")
  [ad] =
    placements_from("P,C,poster,ANY,web,0000-01-01,9999-12-31,1") else panic("and one placement")
  expect own.limit is none and own.permits("logo", ad.runs[0])
  expect ad.runs[0].country == any_name
}

test "a country or a medium has one spelling in both files, beyond ASCII too" {
  [held] = licenses_from("L,beach,österreich,TÉLÉ,any,any,1") else panic("one row is one license")
  [ad] = placements_from("P,C,poster,ÖSTERREICH,Télé,2027-01-01,2027-01-01,1")
    else panic("and one placement")
  expect held.permits("beach", ad.runs[0])
}

test "ids that differ only in case are refused, in one cell or one placement too" {
  ad = "P,C,poster,DE,web,2027-01-01,2027-01-01,1"
  for (message, start) in [
    (complaint(() => licenses_from("L,p,DE,web,any,any,1\nl,q,DE,web,any,any,1")), `license "l"`),
    (complaint(() => licenses_from("L,p,DE,web,any,any,1\nM,P,DE,web,any,any,1")), `picture "P"`),
    (complaint(() => layouts_from("a,p;P,")), `picture "P"`),
    (complaint(() => layouts_from("a,p,A\nA,q,")), `layout "A"`),
    (complaint(() => layouts_from("a,,B\nb,q,")), `layout "b"`),
    (complaint(() => placements_from("{ad}\n{ad.replace("P", "p")}")), `placement "p"`),
    (complaint(() => placements_from("{ad}\n{ad.replace("C", "c")}")), `campaign "c"`),
    (complaint(() => placements_from(ad.replace("poster", "Poster"))), `layout "Poster"`),
  ] {
    expect message.starts_with("{start} is also spelled")
  }
}

test "a picture and a layout may differ only in case, and so may two layouts' none" {
  expect complaint(() => layouts_from("Beach,beach,\na,none,\nb,NONE,")) == "accepted"
}

test "a license that's unclear is refused" {
  for (rows, start) in [
    ("L,p,,web,any,any,1", "the countries cell is blank"),
    ("L,p,DE,;,any,any,1", "the media cell is blank"),
    ("L,p,DE,web,any,,1", "the to cell is blank"),
    ("L,p,DE,web,any,any,", "the copies cell is blank"),
    (`L,p,"DE, AT",web,any,any,1`, "put semicolons between countries"),
    ("L,p,any;not US,web,any,any,1", `"any" can't be listed`),
    ("L,p;q,DE,web,any,any,1", "a license is for one picture"),
    ("L,p,DE,web,2027-02-29,any,1", `"2027-02-29" isn't a date`),
    ("L,p,DE,web,2027-02-02,2027-02-01,1", "the to date is before"),
    ("L,p,DE,web,any,any,0", `"0" isn't a number`),
    ("L,p,DE,web,any,any,+500", `"+500" isn't a number`),
    ("L,p,DE,web,any,any,50.000", `"50.000" isn't a number`),
    ("L,p,DE,web,any,any,9223372036854775808", `"9223372036854775808" isn't a number`),
    ("L,p,DE,web,any,any,1\nL,p,AT,web,any,any,1", `license "L" is listed twice`),
  ] {
    expect complaint(() => licenses_from(rows)).starts_with(start)
  }
}

test "layouts that could hide a picture are refused" {
  expect complaint(() => layouts_from("a,b,\nb,c,")) == `"b" is both a picture and a layout`
  expect complaint(() => layouts_from("b,c,\na,d,\na,e;b,")) == `"b" is both a picture and a layout`
  expect complaint(() => layouts_from("a,,b")) == `layout "a" contains "b", which has no row`
  expect complaint(() => layouts_from("a,,b\nb,,a")) == "a layout contains itself: a > b > a"
}

test "a layout's rows add up, whatever comes between them" {
  nested = layouts_from("""
    page,logo,left
    left,beach,
    page,,right
    right,city,
    page,seal,
    page,none,
    """)
  pictures = try nested.pictures_in("page")
  expect pictures.map(picture => picture.id) == ["logo", "seal", "beach", "city"]
}

test "a layout with no pictures has to say so" {
  expect complaint(() => layouts_from("a,,")).starts_with("the row lists nothing")
  expect layouts_from("a,None,").pictures_in("a") is some([])
}

test "a picture named none is refused, since a layout of it would need no license" {
  expect complaint(() => licenses_from("L,None,FR,web,any,any,1"))
    == `a picture can't be named "none"`
  expect complaint(() => layouts_from("a,beach;none,"))
    == `"none" can't be listed with other pictures`
}

test "rows with one id are one placement" {
  ads = placements_from("""
    P2,Spring,poster,de,print,2027-01-01,2027-01-31,5
    P1,Spring,inset,de,print,2027-01-01,2027-01-31,6
    P2,Spring,poster,fr,web,2027-01-01,2027-01-31,7
    """)
  expect ads.map(ad => "{ad.id} {ad.pictures.size} {ad.runs.map(run => run.copies)}")
    == ["P2 2 [5, 7]", "P1 1 [6]"]
}

test "a placement that's unclear is refused" {
  good = "P,C,poster,DE,web,2027-01-01,2027-01-01,1"
  for (rows, start) in [
    (good.replace("poster", "typo"), `there's no layout named "typo"`),
    (good.replace("DE", "DE;AT"), "give each country a row of its own"),
    (good.replace("DE", `"DE, AT"`), "give each country a row of its own"),
    (good.replace("web", "web;tv"), "give each medium a row of its own"),
    (good.replace("2027-01-01", "any"), `"any" isn't a date`),
    (good.replace(",1", ",unlimited"), `"unlimited" isn't a number`),
    ("{good}\n{good.replace("poster", "inset")}", `placement "P" has another`),
    ("{good}\n{good.replace(",C,", ",D,")}", `placement "P" has another`),
    ("{good}\n{good.replace(",1", ",9223372036854775807")}", "the copies add up to more"),
  ] {
    expect complaint(() => placements_from(rows)).starts_with(start)
  }
}

test "a group's rows add up, whatever their case, and each kind has its own names" {
  read = groups_from("""
    Europe,country,dach; FR
    europe,MEDIUM,Web
    DACH,Country,DE;AT
    EUROPE,country,uk
    """)
  expect read.countries.members["EUROPE"] == ["DACH", "FR", "UK"]
  expect read.media.members["europe"] == ["web"]
  expect read.countries.knows("AT") and not read.media.knows("at")
}

test "a groups file that's unclear is refused" {
  for (rows, message) in [
    (",country,DE", "the group cell is blank"),
    ("G,,DE", "the kind cell is blank"),
    ("G,country,", "the members cell is blank"),
    ("G,country, ; ", "the members cell is blank"),
    ("G,media,web", `"media" isn't a kind of group; write "country" or "medium"`),
    (`G,country,"DE, AT"`, "put semicolons between members, not commas"),
    ("G;H,country,DE", "give each group a row of its own"),
    ("Any,country,DE", `"any" can't be a group or a member`),
    ("G,medium,web;ANY", `"any" can't be a group or a member`),
    ("G,country,EU Except DE", `only a license can say "except"`),
    ("G,country,DE;except;AT", `only a license can say "except"`),
    ("all except tv,medium,web", `only a license can say "except"`),
    ("print,medium,Print;web", "a group contains itself: print > print"),
    ("A,country,DE;B\nB,country,C\nC,country,a", "a group contains itself: A > B > C > A"),
    ("Exceptional,country,no-except\nno-except,medium,exceptional", "accepted"),
  ] {
    expect complaint(() => groups_from(rows)) == message
  }
}

test "once a kind has a group, its names have to be known, and the other kind's needn't" {
  unknown = "isn't a group or a member of its kind in the groups file"
  (regions, channels) = ("DACH,country,DE;AT;CH", "print,medium,magazine")
  expect complaint(() => licenses_from("L,p,dach;Fr,tv,any,any,1", regions)) == "\"Fr\" {unknown}"
  expect complaint(() => licenses_from("L,p,dach;at,tv,any,any,1", regions)) == "accepted"
  expect complaint(() => licenses_from("L,p,dach;at,tv,any,any,1", channels)) == "\"tv\" {unknown}"

  ad = "P,C,poster,print,DE,2027-01-01,2027-01-01,1"
  expect complaint(() => placements_from(ad, regions)) == "\"print\" {unknown}"
  expect complaint(() => placements_from(ad, channels)) == "\"DE\" {unknown}"
  expect complaint(() => placements_from(ad.replace("print", "Any"), regions)) == "accepted"
}
