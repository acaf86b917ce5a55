// Worked cases of how copies are counted and shared out, which run the real main on a simulated
// machine.
import server/scenarios
import ../testing/files { Files }

test "billboards with a row for each license's term count in full against each" with scenarios {
  licenses = """
    L1,beach,DE,outdoor,2027-01-01,2027-01-31,3
    L2,beach,DE,outdoor,2027-02-01,2027-12-31,1
    """
  placements = """
    P1,Summer,ad,DE,outdoor,2027-01-01,2027-01-31,3
    P1,Summer,ad,DE,outdoor,2027-02-01,2027-12-31,3
    """
  report = """
    Cleared: 0 of 1 placement

    PLACEMENTS
    placement  campaign  layout  status
    P1         Summer    ad      NOT CLEARED

    UNCOVERED USES
    placement  picture  found in  country  medium   dates                     copies  why
    P1         beach    ad        DE       outdoor  2027-02-01 to 2027-12-31       2  used up: L2

    EXTENSIONS TO REQUEST
    license  picture  ask for        placements
    L2       beach    2 more copies  P1

    PRINT RUNS
    license  picture  allowed  used  left  campaigns
    L1       beach          3     3     0  Summer 3
    L2       beach          1     1     0  Summer 1

    ASSIGNMENTS
    placement  picture  found in  country  medium   dates                     copies  license
    P1         beach    ad        DE       outdoor  2027-01-01 to 2027-01-31       3  L1
    P1         beach    ad        DE       outdoor  2027-02-01 to 2027-12-31       1  L2
    """
  Files.of_rows(licenses, placements, "ad,beach,").expect_report(1, report)
}

test "a print run isn't spent on copies that an unlimited license covers" with scenarios {
  files = Files.of_rows(
    licenses: """
      run,beach,DE;AT,print,any,any,1000
      flat,beach,DE,print,any,any,unlimited
      """,
    placements: """
      P1,Alps,ad,AT,print,2027-03-01,2027-03-01,100
      P2,Coast,ad,DE,print,2027-03-01,2027-03-01,5000
      P3,Alps,ad,AT,web,2027-03-01,2027-03-01,500
      """,
    layouts: "ad,beach,",
  )

  printed = files.run().stdout
  expect printed.contains("\nrun      beach      1,000   100   900  Alps 100\n")
  expect printed.contains("\nrun      beach    add media web  P3\n")
}

test "two copies are spread over a leap day, and the days after them still need a license"
    with scenarios {
  files = Files.of_rows(
    licenses: "L1,beach,DE,outdoor,2028-02-28,2028-02-29,1",
    placements: """
      P1,Spring,a,DE,outdoor,2028-02-27,2028-03-02,2
      P2,Spring,b,DE,outdoor,2028-02-29,2028-02-29,1
      """,
    layouts: """
      a,beach,
      b,family,
      """,
  )

  report = """
    Cleared: 0 of 2 placements

    PLACEMENTS
    placement  campaign  layout  status
    P1         Spring    a       NOT CLEARED
    P2         Spring    b       NOT CLEARED

    UNCOVERED USES
    placement  picture  found in  country  medium   dates                     copies  why
    P1         beach    a         DE       outdoor  2028-02-27                     1  outside each license's terms
    P1         beach    a         DE       outdoor  2028-03-01 to 2028-03-02       0  outside each license's terms
    P2         family   b         DE       outdoor  2028-02-29                     1  no license

    EXTENSIONS TO REQUEST
    license  picture  ask for                                              placements
    L1       beach    start on 2028-02-27; end on 2028-03-02; 1 more copy  P1
    (new)    family   DE; outdoor; 2028-02-29; 1 copy                      P2

    PRINT RUNS
    license  picture  allowed  used  left  campaigns
    L1       beach          1     1     0  Spring 1

    ASSIGNMENTS
    placement  picture  found in  country  medium   dates                     copies  license
    P1         beach    a         DE       outdoor  2028-02-28 to 2028-02-29       1  L1
    """
  files.expect_report(1, report)
}

test "a placement that can't be cleared leaves both print runs to a later one" with scenarios {
  files = Files.of_rows(
    licenses: """
      L1,beach,DE,print,any,any,60
      L2,beach,DE;AT,print,any,any,50
      """,
    placements: """
      P1,Launch,both,DE,print,2027-05-01,2027-05-01,100
      P2,Summer,one,DE,print,2027-05-01,2027-05-01,110
      """,
    layouts: """
      both,beach;skyline,
      one,beach,
      """,
  )

  report = """
    Cleared: 1 of 2 placements

    PLACEMENTS
    placement  campaign  layout  status
    P1         Launch    both    NOT CLEARED
    P2         Summer    one     cleared

    UNCOVERED USES
    placement  picture  found in  country  medium  dates       copies  why
    P1         beach    both      DE       print   2027-05-01     100  used up: L1, L2
    P1         skyline  both      DE       print   2027-05-01     100  no license

    EXTENSIONS TO REQUEST
    license  picture  ask for                            placements
    L1       beach    100 more copies                    P1
    (new)    skyline  DE; print; 2027-05-01; 100 copies  P1

    PRINT RUNS
    license  picture  allowed  used  left  campaigns
    L1       beach         60    60     0  Summer 60
    L2       beach         50    50     0  Summer 50

    ASSIGNMENTS
    placement  picture  found in  country  medium  dates       copies  license
    P2         beach    one       DE       print   2027-05-01      60  L1
    P2         beach    one       DE       print   2027-05-01      50  L2
    """
  files.expect_report(1, report)
}
