// Worked cases of slips that could clear an unlicensed ad, which run the real main on a simulated
// machine.
import server/scenarios
import ./worked { Files }

test "a license for a layout's id is a mistake, even if no placement uses that layout"
    with scenarios {
  files = Files {
    licenses: """
      L1,collage,DE,print,2026-01-01,2026-12-31,10
      L2,beach,any,any,any,any,unlimited
      """,
    placements: "P1,Summer,page,FR,print,2027-05-01,2027-05-01,5000",
    layouts: "collage,beach,\n{each("page,,collage", "page,beach,")}",
    options: each("", "--campaign Summer"),
  }

  files.expect_mistake(`layouts.csv:2: "collage" is both a layout and the picture of license "L1"`)
}
