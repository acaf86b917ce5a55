// Worked cases of slips that could clear an unlicensed ad, which run the real main on a simulated
// machine.
import server/scenarios
import ../testing/files { Files, layouts_csv, licenses_csv, placements_csv, placements_header }

test "a license for a layout's id is a mistake, even if no placement uses that layout"
    with scenarios {
  files = Files.of_rows(
    licenses: """
      L1,collage,DE,print,2026-01-01,2026-12-31,10
      L2,beach,any,any,any,any,unlimited
      """,
    placements: "P1,Summer,page,FR,print,2027-05-01,2027-05-01,5000",
    layouts: "collage,beach,\n{each("page,,collage", "page,beach,")}",
    options: each("", "--campaign Summer"),
  )

  files.expect_mistake(`layouts.csv:2: "collage" is both a layout and the picture of license "L1"`)
}

// One ad that's cleared, to add a slip to.
fn one_ad() -> Files {
  Files.of_rows(
    licenses: "L1,beach,DE,any,any,any,unlimited",
    placements: "P1,Summer,page,DE,print,2027-05-01,2027-05-01,5000",
    layouts: "page,beach,",
    options: each("", "--campaign Summer"),
  )
}

const slip = "which differs only in case or encoding"

test "a layout's second row can't be in another case" with scenarios {
  Files { ..one_ad(), layouts: layouts_csv("page,beach,\nPage,family,") }.expect_mistake(
    "layouts.csv:3: layout \"Page\" is also spelled \"page\", {slip}"
  )
}

test "a campaign can't be in two cases" with scenarios {
  var files = one_ad()
  files.placements += "\nP2,summer,page,FR,print,2027-05-01,2027-05-01,5000"
  files.expect_mistake("placements.csv:3: campaign \"summer\" is also spelled \"Summer\", {slip}")
}

test "a license can't be listed again in another case" with scenarios {
  Files {
    ..one_ad(),
    licenses: licenses_csv("L1,beach,DE,any,any,any,2500\nl1,beach,DE,any,any,any,2500"),
  }.expect_mistake("licenses.csv:3: license \"l1\" is also spelled \"L1\", {slip}")
}

test "a picture's accent can't be encoded differently in two files" with scenarios {
  (composed, apart) = ("caf\u{e9}-terrace", "cafe\u{301}-terrace")
  Files {
    ..one_ad(),
    licenses: licenses_csv("L1,{composed},any,any,any,any,unlimited"),
    layouts: layouts_csv("page,{apart},"),
  }.expect_mistake("layouts.csv:2: picture \"{apart}\" is also spelled \"{composed}\", {slip}")
}

test "with no groups, an exception in other words can't license what it excepts" with scenarios {
  (cell, message): (Str, Str) = each(
    ("any except: US;CA", `"except" needs a --groups file that has groups of countries`),
    (
      "worldwide (except US; CA; MX)",
      `"except" needs a --groups file that has groups of countries`,
    ),
    (
      "worldwide excluding US; CA",
      `write "except" for "excluding", with a --groups file that has groups of countries`,
    ),
  )

  files = Files {
    ..one_ad(),
    licenses: licenses_csv("L1,beach,{cell},print,any,any,unlimited"),
    placements: placements_csv("P1,Summer,page,CA,print,2027-05-01,2027-05-01,5000"),
  }

  files.expect_mistake("licenses.csv:2: {message}")
}

test "ditto marks can't hide an ad" with scenarios {
  files = Files {
    ..one_ad(),
    placements: """
      {placements_header},note
      P1,Summer,page,DE,print,2027-05-01,2027-05-01,5000,rush job
      P2,Summer,page,DE,print,2027-05-01,2027-05-01,5000,"
      P3,Summer,page,FR,print,2027-05-01,2027-05-01,5000,"
      """,
  }

  files.expect_mistake(
    "placements.csv:3: a cell that spans lines begins with a line break or a separator; is that a ditto mark?"
  )
}

test "a placement's later row can't be in another case" with scenarios {
  var files = one_ad()
  files.placements += "\nP2,Summer,page,DE,print,2027-05-01,2027-05-01,10"
  files.placements += "\np1,Summer,page,FR,print,2027-05-01,2027-05-01,10"
  files.expect_mistake("placements.csv:4: placement \"p1\" is also spelled \"P1\", {slip}")
}

test "a placement can't name its layout in another case" with scenarios {
  var files = one_ad()
  files.placements = files.placements.replace("page", "Page")
  files.expect_mistake("placements.csv:2: layout \"Page\" is also spelled \"page\", {slip}")
}

test "a license can't be listed twice, even on the same terms" with scenarios {
  var files = one_ad()
  files.licenses += "\nL2,family,DE,print,any,any,100\nL1,beach,DE,any,any,any,unlimited"
  files.expect_mistake(`licenses.csv:4: license "L1" is listed twice`)
}
