// The owner's cases, each with its whole report.
import ./clearance { clear }
import ./input { read_layouts, read_licenses, read_placements }
import ./report { report }

// Takes the rows of two files, whose one layout is "ad". Leaves off the report's last line break.
fn report_on(licenses: Str, placements: Str) -> Text {
  ledger = clear(
    read_licenses("license,picture,countries,media,from,to,copies\n{licenses}"),
    read_placements(
      "placement,campaign,layout,country,medium,from,to,copies\n{placements}",
      read_layouts("layout,pictures,layouts\nad,beach,\n"),
    ),
  )
  report(ledger).trim_suffix("\n")
}

test "billboards with a row for each license's term count in full against each" {
  licenses = """
    L1,beach,DE,outdoor,2027-01-01,2027-01-31,3
    L2,beach,DE,outdoor,2027-02-01,2027-12-31,1
    """
  placements = """
    P1,Summer,ad,DE,outdoor,2027-01-01,2027-01-31,3
    P1,Summer,ad,DE,outdoor,2027-02-01,2027-12-31,3
    """
  expect report_on(licenses, placements) == """
    Cleared: 0 of 1 placement

    PLACEMENTS
    placement  campaign  layout  status
    P1         Summer    ad      NOT CLEARED

    UNCOVERED USES
    placement  picture  found in  country  medium   dates                     copies  why
    P1         beach    ad        DE       outdoor  2027-02-01 to 2027-12-31       2  used up: L2

    EXTENSIONS TO REQUEST
    license  picture  ask for        placements
    L2       beach    2 more copies  P1

    PRINT RUNS
    license  picture  allowed  used  left  campaigns
    L1       beach          3     3     0  Summer 3
    L2       beach          1     1     0  Summer 1

    ASSIGNMENTS
    placement  picture  found in  country  medium   dates                     copies  license
    P1         beach    ad        DE       outdoor  2027-01-01 to 2027-01-31       3  L1
    P1         beach    ad        DE       outdoor  2027-02-01 to 2027-12-31       1  L2
    """
}
