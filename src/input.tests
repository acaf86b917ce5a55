import ./testing/files { groups_csv, layouts_csv, licenses_csv, placements_csv }

fn groups(rows: Str) -> GroupsByKind { read_groups(groups_csv(rows)) }

fn licenses(rows: Str, group_rows: Str = "") -> List<License> {
  read_licenses(licenses_csv(rows), groups(group_rows)).licenses
}

fn layouts(rows: Str) -> Layouts { read_layouts(layouts_csv(rows), Catalog([])) }

fn placements(rows: Str, group_rows: Str = "") -> List<Placement> {
  known = layouts("poster,beach,\nposter,,inset\ninset,city,")
  read_placements(placements_csv(rows), known, groups(group_rows))
}

fn complaint<T>(attempt: fn() -> T fails InputError) -> Text {
  _ = attempt() catch problem { return problem.message }
  "accepted"
}

test "a license is read, with one spelling for each country and medium" {
  expect licenses("L1,Beach,de; At,Print,1970-01-02,1970-01-31,500") == [
    License {
      id: "L1",
      picture: "Beach",
      countries: :only(["DE", "AT"]),
      media: :only(["print"]),
      period: Period { first: 1, last: 30 },
      limit: 500,
    },
  ]
}

test "a license with no restrictions permits the whole calendar" {
  [own] = licenses("own,logo,Any,ANY,any,any,Unlimited") else panic("one row is one license")
  [ad] = placements("P,C,poster,ANY,web,0000-01-01,9999-12-31,1") else panic("and one placement")
  expect own.limit is none and own.permits("logo", ad.runs[0])
  expect ad.runs[0].country == any_name
}

test "a country or a medium has one spelling in both files, beyond ASCII too" {
  [held] = licenses("L,beach,österreich,TÉLÉ,any,any,1") else panic("one row is one license")
  [ad] =
    placements("P,C,poster,ÖSTERREICH,Télé,2027-01-01,2027-01-01,1") else panic("and one placement")
  expect held.permits("beach", ad.runs[0])
}

test "ids that differ only in case are refused, in one cell or one placement too" {
  ad = "P,C,poster,DE,web,2027-01-01,2027-01-01,1"
  for (message, start) in [
    (complaint(() => licenses("L,p,DE,web,any,any,1\nl,q,DE,web,any,any,1")), `license "l"`),
    (complaint(() => licenses("L,p,DE,web,any,any,1\nM,P,DE,web,any,any,1")), `picture "P"`),
    (complaint(() => layouts("a,p;P,")), `picture "P"`),
    (complaint(() => layouts("a,p,A\nA,q,")), `layout "A"`),
    (complaint(() => layouts("a,,B\nb,q,")), `layout "b"`),
    (complaint(() => placements("{ad}\n{ad.replace("P", "p")}")), `placement "p"`),
    (complaint(() => placements("{ad}\n{ad.replace("C", "c")}")), `campaign "c"`),
    (complaint(() => placements(ad.replace("poster", "Poster"))), `layout "Poster"`),
  ] {
    expect message.starts_with("{start} is also spelled")
  }
}

test "a picture and a layout may differ only in case, and so may two layouts' none" {
  expect complaint(() => layouts("Beach,beach,\na,none,\nb,NONE,")) == "accepted"
}

test "a license that's unclear is refused" {
  for (rows, start) in [
    ("L,p,,web,any,any,1", "the countries cell is blank"),
    ("L,p,DE,;,any,any,1", "the media cell is blank"),
    ("L,p,DE,web,any,,1", "the to cell is blank"),
    ("L,p,DE,web,any,any,", "the copies cell is blank"),
    (`L,p,"DE, AT",web,any,any,1`, "put semicolons between countries"),
    ("L,p,any;not US,web,any,any,1", `"any" can't be listed`),
    ("L,p;q,DE,web,any,any,1", "a license is for one picture"),
    ("L,p,DE,web,2027-02-29,any,1", `"2027-02-29" isn't a date`),
    ("L,p,DE,web,2027-02-02,2027-02-01,1", "the to date is before"),
    ("L,p,DE,web,any,any,0", `"0" isn't a number`),
    ("L,p,DE,web,any,any,+500", `"+500" isn't a number`),
    ("L,p,DE,web,any,any,50.000", `"50.000" isn't a number`),
    ("L,p,DE,web,any,any,9223372036854775808", `"9223372036854775808" isn't a number`),
    ("L,p,DE,web,any,any,1\nL,p,AT,web,any,any,1", `license "L" is listed twice`),
  ] {
    expect complaint(() => licenses(rows)).starts_with(start)
  }
}

test "layouts that could hide a picture are refused" {
  expect complaint(() => layouts("a,b,\nb,c,")) == `"b" is both a picture and a layout`
  expect complaint(() => layouts("b,c,\na,d,\na,e;b,")) == `"b" is both a picture and a layout`
  expect complaint(() => layouts("a,,b")) == `layout "a" contains "b", which has no row`
  expect complaint(() => layouts("a,,b\nb,,a")) == "a layout contains itself: a > b > a"
}

test "a layout's rows add up, whatever comes between them" {
  nested = layouts("""
    page,logo,left
    left,beach,
    page,,right
    right,city,
    page,seal,
    page,none,
    """)
  pictures = try nested.pictures_in("page")
  expect pictures.map(picture => picture.id) == ["logo", "seal", "beach", "city"]
}

test "a layout with no pictures has to say so" {
  expect complaint(() => layouts("a,,")).starts_with("the row lists nothing")
  expect layouts("a,None,").pictures_in("a") is some([])
}

test "a picture named none is refused, since a layout of it would need no license" {
  expect complaint(() => licenses("L,None,FR,web,any,any,1")) == `a picture can't be named "none"`
  expect complaint(() => layouts("a,beach;none,")) == `"none" can't be listed with other pictures`
}

test "rows with one id are one placement" {
  ads = placements("""
    P2,Spring,poster,de,print,2027-01-01,2027-01-31,5
    P1,Spring,inset,de,print,2027-01-01,2027-01-31,6
    P2,Spring,poster,fr,web,2027-01-01,2027-01-31,7
    """)
  expect ads.map(ad => "{ad.id} {ad.pictures.size} {ad.runs.map(run => run.copies)}")
    == ["P2 2 [5, 7]", "P1 1 [6]"]
}

test "a placement that's unclear is refused" {
  good = "P,C,poster,DE,web,2027-01-01,2027-01-01,1"
  for (rows, start) in [
    (good.replace("poster", "typo"), `there's no layout named "typo"`),
    (good.replace("DE", "DE;AT"), "give each country a row of its own"),
    (good.replace("DE", `"DE, AT"`), "give each country a row of its own"),
    (good.replace("web", "web;tv"), "give each medium a row of its own"),
    (good.replace("2027-01-01", "any"), `"any" isn't a date`),
    (good.replace(",1", ",unlimited"), `"unlimited" isn't a number`),
    ("{good}\n{good.replace("poster", "inset")}", `placement "P" has another`),
    ("{good}\n{good.replace(",C,", ",D,")}", `placement "P" has another`),
    ("{good}\n{good.replace(",1", ",9223372036854775807")}", "the copies add up to more"),
  ] {
    expect complaint(() => placements(rows)).starts_with(start)
  }
}

test "a group's rows add up, whatever their case, and each kind has its own names" {
  read = groups("""
    Europe,country,dach; FR
    europe,MEDIUM,Web
    DACH,Country,DE;AT
    EUROPE,country,uk
    """)
  expect read.countries.members["EUROPE"] == ["DACH", "FR", "UK"]
  expect read.media.members["europe"] == ["web"]
  expect read.countries.knows("AT") and not read.media.knows("at")
}

test "a groups file that's unclear is refused" {
  for (rows, message) in [
    (",country,DE", "the group cell is blank"),
    ("G,,DE", "the kind cell is blank"),
    ("G,country,", "the members cell is blank"),
    ("G,country, ; ", "the members cell is blank"),
    ("G,media,web", `"media" isn't a kind of group; write "country" or "medium"`),
    (`G,country,"DE, AT"`, "put semicolons between members, not commas"),
    ("G;H,country,DE", "give each group a row of its own"),
    ("Any,country,DE", `"any" can't be a group or a member`),
    ("G,medium,web;ANY", `"any" can't be a group or a member`),
    ("G,country,EU Except DE", `only a license can say "except"`),
    ("G,country,DE;except;AT", `only a license can say "except"`),
    ("all except tv,medium,web", `only a license can say "except"`),
    ("print,medium,Print;web", "a group contains itself: print > print"),
    ("A,country,DE;B\nB,country,C\nC,country,a", "a group contains itself: A > B > C > A"),
    ("Exceptional,country,no-except\nno-except,medium,exceptional", "accepted"),
  ] {
    expect complaint(() => groups(rows)) == message
  }
}

test "once a kind has a group, its names have to be known, and the other kind's needn't" {
  unknown = "isn't a group or a member of its kind in the groups file"
  (regions, channels) = ("DACH,country,DE;AT;CH", "print,medium,magazine")
  expect complaint(() => licenses("L,p,dach;Fr,tv,any,any,1", regions)) == "\"Fr\" {unknown}"
  expect complaint(() => licenses("L,p,dach;at,tv,any,any,1", regions)) == "accepted"
  expect complaint(() => licenses("L,p,dach;at,tv,any,any,1", channels)) == "\"tv\" {unknown}"

  ad = "P,C,poster,print,DE,2027-01-01,2027-01-01,1"
  expect complaint(() => placements(ad, regions)) == "\"print\" {unknown}"
  expect complaint(() => placements(ad, channels)) == "\"DE\" {unknown}"
  expect complaint(() => placements(ad.replace("print", "Any"), regions)) == "accepted"
}

const world = "DACH,country,DE;AT;CH\nEurope,country,DACH;FR\nOverseas,country,US;Exception"

// The names that a license with this cell permits.
fn permitted_by(countries: Str) -> Text {
  [held] = licenses("L,p,\"{countries}\",web,any,any,1", world) else panic("one row, one license")
  names = "any EUROPE DACH DE AT CH FR US EXCEPTION".words()
  names.filter(name => held.countries.has(name)).join(" ")
}

test "an exception takes away its names, and every group that has one of them" {
  expect permitted_by("Europe except DACH") == "FR"
  expect permitted_by("Europe;US except ch;fr") == "DE AT US"
  expect permitted_by("DACH except US") == "DACH DE AT CH"
  expect permitted_by("DE;US except Europe") == "US"
  expect permitted_by("any except Overseas") == "EUROPE DACH DE AT CH FR"
  expect permitted_by("Exception") == "EXCEPTION"
}

test "except is a word in any case, between any spaces or semicolons" {
  (before, after) = (each(" ", ";", " ; ", "\t", "\u{a0}", "\n"), each(" ", ";", "\u{a0}"))
  expect permitted_by("DACH{before}eXcept{after}CH") == "DE AT"
}

test "an exception that's unclear is refused" {
  for (cells, message) in [
    ("except DE,web", `"except" needs a list of countries on each side`),
    ("DACH except ;,web", `"except" needs a list of countries on each side`),
    ("DE,except", `"except" needs a list of media on each side`),
    ("Europe except DACH except DE,web", `the countries cell says "except" more than once`),
    ("Europe except except DE,web", `the countries cell says "except" more than once`),
    ("Europe except DE;Any,web", `"any" can't be an exception`),
    ("any;DE except US,web", `"any" can't be listed with other countries`),
    ("DE,any except tv", `"except" needs a --groups file that has groups of media`),
    ("DACH except Europe,web", "the exceptions leave the license no countries"),
    ("any except Europe;Overseas,web", "the exceptions leave the license no countries"),
  ] {
    expect complaint(() => licenses("L,p,{cells},any,any,1", world)) == message
  }
}

// What a person may type in a list of countries or media.
table Piece    | text: Str   | is_letter_or_digit: Bool {
  except       | "except"    | true
  excluding    | "Excluding" | true
  capitals     | "EXCEPT"    | true
  letter       | "s"         | true
  accent       | "é"         | true
  accent_apart | "e\u{301}"  | true
  dotted       | "İ"         | true
  digit        | "2"         | true
  space        | " "         | false
  no_break     | "\u{a0}"    | false
  semicolon    | ";"         | false
  colon        | ":"         | false
  bracket      | "("         | false
  underscore   | "_"         | false
  dash         | "–"         | false
}

test "with no groups of its kind, a list is refused exactly if it has a word that excepts" (
  pieces: List<Piece>,
) {
  words = pieces.split_where(piece => not piece.is_letter_or_digit)
  excepts = words.any(word => word is [:except | :excluding | :capitals])

  typed = pieces.map(piece => piece.text).join("")
  cell = each("{typed};CA", "CA;{typed}")
  (cells, group_rows): (Text, Str) = each(
    ("{cell},web", ""),
    ("{cell},web", "online,medium,web"),
    ("DE,{cell}", ""),
    ("DE,{cell}", "DACH,country,DE"),
  )

  if excepts {
    expect licenses("L,p,{cells},any,any,1", group_rows) fails InputError { line: 2, .. }
  } else {
    expect licenses("L,p,{cells},any,any,1", group_rows).size == 1
  }
}
