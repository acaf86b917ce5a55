// Worked cases of making room for a request, which run the real main on a simulated machine.
import server/scenarios
import ../testing/files { Files }

const layouts = "ad,beach,"

test "a request doesn't ask for copies that a license we never needed can take" with scenarios {
  licenses = """
    L1,beach,DE;AT,print,2027-01-01,2027-12-31,1000
    L2,beach,DE,print,2027-01-01,2027-12-31,unlimited
    """
  placements = """
    P1,Summer,ad,AT,print,2027-05-01,2027-05-01,100
    P2,Summer,ad,DE,print,2027-05-01,2027-05-01,900
    P3,Summer,ad,AT,web,2027-05-01,2027-05-01,500
    """
  report = """
    Cleared: 2 of 3 placements

    PLACEMENTS
    placement  campaign  layout  status
    P1         Summer    ad      cleared
    P2         Summer    ad      cleared
    P3         Summer    ad      NOT CLEARED

    UNCOVERED USES
    placement  picture  found in  country  medium  dates       copies  why
    P3         beach    ad        AT       web     2027-05-01     500  outside each license's terms

    EXTENSIONS TO REQUEST
    license  picture  ask for        placements
    L1       beach    add media web  P3

    LICENSES NEVER NEEDED
    license  picture  why
    L2       beach    other licenses cover its uses, but keep it for the extension above

    PRINT RUNS
    license  picture  allowed   used  left  campaigns
    L1       beach      1,000  1,000     0  Summer 1,000

    ASSIGNMENTS
    placement  picture  found in  country  medium  dates       copies  license
    P1         beach    ad        AT       print   2027-05-01     100  L1
    P2         beach    ad        DE       print   2027-05-01     900  L1
    """
  Files.of_rows(licenses, placements, layouts).expect_report(1, report)
}

test "copies move only on the days that the other license permits" with scenarios {
  licenses = """
    L2,beach,DE,print,2027-05-07,2027-12-31,unlimited
    L1,beach,DE;AT,print,2027-01-01,2027-12-31,1000
    """
  placements = """
    P1,Summer,ad,AT,print,2027-05-01,2027-05-01,100
    P2,Summer,ad,DE,print,2027-05-01,2027-05-09,900
    P3,Summer,ad,AT,web,2027-05-01,2027-05-01,500
    """
  report = """
    Cleared: 2 of 3 placements

    PLACEMENTS
    placement  campaign  layout  status
    P1         Summer    ad      cleared
    P2         Summer    ad      cleared
    P3         Summer    ad      NOT CLEARED

    UNCOVERED USES
    placement  picture  found in  country  medium  dates       copies  why
    P3         beach    ad        AT       web     2027-05-01     500  outside each license's terms

    EXTENSIONS TO REQUEST
    license  picture  ask for                         placements
    L1       beach    add media web; 200 more copies  P3

    LICENSES NEVER NEEDED
    license  picture  why
    L2       beach    other licenses cover its uses, but keep it for the extension above

    PRINT RUNS
    license  picture  allowed   used  left  campaigns
    L1       beach      1,000  1,000     0  Summer 1,000

    ASSIGNMENTS
    placement  picture  found in  country  medium  dates                     copies  license
    P1         beach    ad        AT       print   2027-05-01                   100  L1
    P2         beach    ad        DE       print   2027-05-01 to 2027-05-06     600  L1
    P2         beach    ad        DE       print   2027-05-07 to 2027-05-09     300  L1
    """
  Files.of_rows(licenses, placements, layouts).expect_report(1, report)
}

test "a license that takes copies may pass its own on to a third" with scenarios {
  licenses = """
    L1,beach,DE;AT,print,2027-01-01,2027-12-31,1000
    L2,beach,DE;FR,print,2027-01-01,2027-12-31,1000
    L3,beach,FR;BE,print,2027-01-01,2027-12-31,400
    """
  placements = """
    P1,Summer,ad,AT,print,2027-05-01,2027-05-01,100
    P2,Summer,ad,DE,print,2027-05-01,2027-05-01,900
    P3,Summer,ad,FR,print,2027-05-01,2027-05-01,1000
    P4,Summer,ad,BE,print,2027-05-01,2027-05-01,100
    P5,Summer,ad,AT,web,2027-05-01,2027-05-01,500
    """
  report = """
    Cleared: 4 of 5 placements

    PLACEMENTS
    placement  campaign  layout  status
    P1         Summer    ad      cleared
    P2         Summer    ad      cleared
    P3         Summer    ad      cleared
    P4         Summer    ad      cleared
    P5         Summer    ad      NOT CLEARED

    UNCOVERED USES
    placement  picture  found in  country  medium  dates       copies  why
    P5         beach    ad        AT       web     2027-05-01     500  outside each license's terms

    EXTENSIONS TO REQUEST
    license  picture  ask for                         placements
    L1       beach    add media web; 200 more copies  P5

    PRINT RUNS
    license  picture  allowed   used  left  campaigns
    L1       beach      1,000  1,000     0  Summer 1,000
    L2       beach      1,000  1,000     0  Summer 1,000
    L3       beach        400    100   300  Summer 100

    ASSIGNMENTS
    placement  picture  found in  country  medium  dates       copies  license
    P1         beach    ad        AT       print   2027-05-01     100  L1
    P2         beach    ad        DE       print   2027-05-01     900  L1
    P3         beach    ad        FR       print   2027-05-01   1,000  L2
    P4         beach    ad        BE       print   2027-05-01     100  L3
    """
  Files.of_rows(licenses, placements, layouts).expect_report(1, report)
}

test "of the spare licenses that could make room, the last ones aren't kept" with scenarios {
  licenses = """
    L1,beach,DE;AT,print,2027-01-01,2027-12-31,1000
    L2,beach,DE,print,2027-01-01,2027-12-31,300
    L3,beach,DE,print,2027-01-01,2027-12-31,300
    L4,beach,DE,print,2027-01-01,2027-12-31,300
    """
  placements = """
    P1,Summer,ad,AT,print,2027-05-01,2027-05-01,100
    P2,Summer,ad,DE,print,2027-05-01,2027-05-01,900
    P3,Summer,ad,AT,web,2027-05-01,2027-05-01,500
    """
  report = """
    Cleared: 2 of 3 placements

    PLACEMENTS
    placement  campaign  layout  status
    P1         Summer    ad      cleared
    P2         Summer    ad      cleared
    P3         Summer    ad      NOT CLEARED

    UNCOVERED USES
    placement  picture  found in  country  medium  dates       copies  why
    P3         beach    ad        AT       web     2027-05-01     500  outside each license's terms

    EXTENSIONS TO REQUEST
    license  picture  ask for        placements
    L1       beach    add media web  P3

    LICENSES NEVER NEEDED
    license  picture  why
    L2       beach    other licenses cover its uses, but keep it for the extension above
    L3       beach    other licenses cover its uses, but keep it for the extension above
    L4       beach    other licenses cover its uses

    PRINT RUNS
    license  picture  allowed   used  left  campaigns
    L1       beach      1,000  1,000     0  Summer 1,000

    ASSIGNMENTS
    placement  picture  found in  country  medium  dates       copies  license
    P1         beach    ad        AT       print   2027-05-01     100  L1
    P2         beach    ad        DE       print   2027-05-01     900  L1
    """
  Files.of_rows(licenses, placements, layouts).expect_report(1, report)
}

test "room that could lower either request goes to the earlier license first" with scenarios {
  licenses = """
    L1,beach,DE;AT,print,2027-01-01,2027-12-31,1000
    L2,beach,FR;BE,print,2027-01-01,2027-12-31,1000
    L3,beach,DE;FR,print,2027-01-01,2027-12-31,600
    """
  placements = """
    P1,Summer,ad,AT,print,2027-05-01,2027-05-01,100
    P2,Summer,ad,DE,print,2027-05-01,2027-05-01,900
    P3,Summer,ad,BE,print,2027-05-01,2027-05-01,100
    P4,Summer,ad,FR,print,2027-05-01,2027-05-01,900
    P5,Summer,ad,BE,tv,2027-05-01,2027-05-01,500
    P6,Summer,ad,AT,web,2027-05-01,2027-05-01,500
    """
  report = """
    Cleared: 4 of 6 placements

    PLACEMENTS
    placement  campaign  layout  status
    P1         Summer    ad      cleared
    P2         Summer    ad      cleared
    P3         Summer    ad      cleared
    P4         Summer    ad      cleared
    P5         Summer    ad      NOT CLEARED
    P6         Summer    ad      NOT CLEARED

    UNCOVERED USES
    placement  picture  found in  country  medium  dates       copies  why
    P5         beach    ad        BE       tv      2027-05-01     500  outside each license's terms
    P6         beach    ad        AT       web     2027-05-01     500  outside each license's terms

    EXTENSIONS TO REQUEST
    license  picture  ask for                        placements
    L1       beach    add media web                  P6
    L2       beach    add media tv; 400 more copies  P5

    LICENSES NEVER NEEDED
    license  picture  why
    L3       beach    other licenses cover its uses, but keep it for the extension above

    PRINT RUNS
    license  picture  allowed   used  left  campaigns
    L1       beach      1,000  1,000     0  Summer 1,000
    L2       beach      1,000  1,000     0  Summer 1,000

    ASSIGNMENTS
    placement  picture  found in  country  medium  dates       copies  license
    P1         beach    ad        AT       print   2027-05-01     100  L1
    P2         beach    ad        DE       print   2027-05-01     900  L1
    P3         beach    ad        BE       print   2027-05-01     100  L2
    P4         beach    ad        FR       print   2027-05-01     900  L2
    """
  Files.of_rows(licenses, placements, layouts).expect_report(1, report)
}

test "a spare license isn't kept for a request that has room without it" with scenarios {
  licenses = """
    L1,beach,DE;AT,print,2027-01-01,2027-12-31,1500
    L2,beach,DE,print,2027-01-01,2027-12-31,unlimited
    """
  placements = """
    P1,Summer,ad,AT,print,2027-05-01,2027-05-01,100
    P2,Summer,ad,DE,print,2027-05-01,2027-05-01,900
    P3,Summer,ad,AT,web,2027-05-01,2027-05-01,500
    """
  report = """
    Cleared: 2 of 3 placements

    PLACEMENTS
    placement  campaign  layout  status
    P1         Summer    ad      cleared
    P2         Summer    ad      cleared
    P3         Summer    ad      NOT CLEARED

    UNCOVERED USES
    placement  picture  found in  country  medium  dates       copies  why
    P3         beach    ad        AT       web     2027-05-01     500  outside each license's terms

    EXTENSIONS TO REQUEST
    license  picture  ask for        placements
    L1       beach    add media web  P3

    LICENSES NEVER NEEDED
    license  picture  why
    L2       beach    other licenses cover its uses

    PRINT RUNS
    license  picture  allowed   used  left  campaigns
    L1       beach      1,500  1,000   500  Summer 1,000

    ASSIGNMENTS
    placement  picture  found in  country  medium  dates       copies  license
    P1         beach    ad        AT       print   2027-05-01     100  L1
    P2         beach    ad        DE       print   2027-05-01     900  L1
    """
  Files.of_rows(licenses, placements, layouts).expect_report(1, report)
}

test "a license's own uncovered copies count against it, so an earlier request can't push them out"
    with scenarios {
  licenses = """
    L1,beach,DE;AT,print,2027-01-01,2027-12-31,1000
    L2,beach,DE;FR,print,2027-01-01,2027-12-31,600
    """
  placements = """
    P1,Summer,ad,AT,print,2027-05-01,2027-05-01,100
    P2,Summer,ad,DE,print,2027-05-01,2027-05-01,900
    P3,Summer,ad,AT,web,2027-05-01,2027-05-01,500
    P4,Summer,ad,FR,tv,2027-05-01,2027-05-01,400
    """
  expect Files.of_rows(licenses, placements, layouts).run().stdout.contains("""
    L1       beach    add media web; 300 more copies  P3
    L2       beach    add media tv                    P4
    """)
}

test "no copy moves on the strength of a country that's only been requested" with scenarios {
  licenses = """
    L1,beach,DE,print,2027-01-01,2027-06-30,1000
    L2,beach,FR,print,2027-01-01,2027-12-31,unlimited
    """
  placements = """
    P1,Summer,ad,DE,print,2027-05-01,2027-05-01,1000
    P2,Summer,ad,DE,web,2027-05-01,2027-05-01,500
    P3,Summer,ad,DE,print,2027-12-01,2027-12-01,10
    """
  expect Files.of_rows(licenses, placements, layouts).run().stdout.contains("""
    L1       beach    add media web; 500 more copies  P2
    L2       beach    add countries DE                P3
    """)
}
