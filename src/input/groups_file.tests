import ../testing/rows { complaint, groups_from }

test "a group's rows add up, whatever their case, and each kind has its own names" {
  read = groups_from("""
    Europe,country,dach; FR
    europe,MEDIUM,Web
    DACH,Country,DE;AT
    EUROPE,country,uk
    """)
  expect read.countries.members["EUROPE"] == ["DACH", "FR", "UK"]
  expect read.media.members["europe"] == ["web"]
  expect read.countries.knows("AT") and not read.media.knows("at")
}

test "a groups file that's unclear is refused" {
  for (rows, message) in [
    (",country,DE", "the group cell is blank"),
    ("G,,DE", "the kind cell is blank"),
    ("G,country,", "the members cell is blank"),
    ("G,country, ; ", "the members cell is blank"),
    ("G,media,web", `"media" isn't a kind of group; write "country" or "medium"`),
    (`G,country,"DE, AT"`, "put semicolons between members, not commas"),
    ("G;H,country,DE", "give each group a row of its own"),
    ("Any,country,DE", `"any" can't be a group or a member`),
    ("G,medium,web;ANY", `"any" can't be a group or a member`),
    ("G,country,EU Except DE", `only a license can say "except"`),
    ("G,country,DE;except;AT", `only a license can say "except"`),
    ("all except tv,medium,web", `only a license can say "except"`),
    ("print,medium,Print;web", "a group contains itself: print > print"),
    ("A,country,DE;B\nB,country,C\nC,country,a", "a group contains itself: A > B > C > A"),
    ("Exceptional,country,no-except\nno-except,medium,exceptional", "accepted"),
  ] {
    expect complaint(() => groups_from(rows)) == message
  }
}
