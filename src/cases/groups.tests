// Worked cases with groups, which run the real main on a simulated machine.
import server/scenarios
import ../testing/files { Files }

test "licenses and ads name groups, in any case and to any depth" with scenarios {
  files = Files.of_rows(
    licenses: """
      L1,beach,EUROPE,print;web,2027-01-01,2027-12-31,1000
      L2,logo,any,any,any,any,unlimited
      L3,family,de;at;ch,newspaper;magazine,any,any,unlimited
      """,
    placements: """
      P1,Spring,page,at,Magazine,2027-03-01,2027-03-01,300
      P1,Spring,page,UK,web,2027-03-01,2027-03-10,200
      P2,Summer,spread,dach,PRINT,2027-06-01,2027-06-01,500
      """,
    layouts: """
      page,beach;logo,
      spread,family,page
      """,
    groups: """
      Europe,country,DACH;FR
      DACH,country,DE;AT;CH
      europe,Country,UK
      Print,medium,magazine;newspaper
      digital,medium,web;social
      """,
  )

  report = """
    Cleared: 2 of 2 placements

    PLACEMENTS
    placement  campaign  layout  status
    P1         Spring    page    cleared
    P2         Summer    spread  cleared

    PRINT RUNS
    license  picture  allowed   used  left  campaigns
    L1       beach      1,000  1,000     0  Spring 500; Summer 500

    ASSIGNMENTS
    placement  picture  found in  country  medium    dates                     copies  license
    P1         beach    page      AT       magazine  2027-03-01                   300  L1
    P1         beach    page      UK       web       2027-03-01 to 2027-03-10     200  L1
    P1         logo     page      AT       magazine  2027-03-01                   300  L2
    P1         logo     page      UK       web       2027-03-01 to 2027-03-10     200  L2
    P2         family   spread    DACH     print     2027-06-01                   500  L3
    P2         beach    page      DACH     print     2027-06-01                   500  L1
    P2         logo     page      DACH     print     2027-06-01                   500  L2
    """
  files.expect_report(0, report)
}

test "a request names a group that's wholly lacking, and otherwise its members" with scenarios {
  files = Files.of_rows(
    licenses: """
      L1,beach,FR,print,any,any,unlimited
      L2,family,AT,newspaper,any,any,unlimited
      """,
    placements: """
      P1,Spring,a,Europe,print,2027-03-01,2027-03-01,100
      P2,Spring,b,Alps,print,2027-03-01,2027-03-01,200
      P3,Spring,c,DACH,print,2027-03-01,2027-03-01,300
      P4,Spring,c,Alps,magazine,2027-04-01,2027-04-01,400
      P5,Spring,b,Europe,newspaper,2027-04-01,2027-04-01,500
      """,
    layouts: """
      a,beach,
      b,family,
      c,skyline,
      """,
    groups: """
      DACH,country,DE;AT;CH
      Europe,country,DACH;FR;UK
      Alps,country,CH;IT;FR
      print,medium,magazine;newspaper
      """,
  )

  report = """
    Cleared: 0 of 5 placements

    PLACEMENTS
    placement  campaign  layout  status
    P1         Spring    a       NOT CLEARED
    P2         Spring    b       NOT CLEARED
    P3         Spring    c       NOT CLEARED
    P4         Spring    c       NOT CLEARED
    P5         Spring    b       NOT CLEARED

    UNCOVERED USES
    placement  picture  found in  country  medium     dates       copies  why
    P1         beach    a         EUROPE   print      2027-03-01     100  outside each license's terms
    P2         family   b         ALPS     print      2027-03-01     200  outside each license's terms
    P3         skyline  c         DACH     print      2027-03-01     300  no license
    P4         skyline  c         ALPS     magazine   2027-04-01     400  no license
    P5         family   b         EUROPE   newspaper  2027-04-01     500  outside each license's terms

    EXTENSIONS TO REQUEST
    license  picture  ask for                                                    placements
    L1       beach    add countries DACH, UK                                     P1
    L2       family   add countries ALPS, DE, UK; add media magazine             P2, P5
    (new)    skyline  DACH, IT, FR; print; 2027-03-01 to 2027-04-01; 700 copies  P3, P4

    LICENSES NEVER NEEDED
    license  picture  why
    L1       beach    no use is within its terms, but keep it for the extension above
    L2       family   no use is within its terms, but keep it for the extension above
    """
  files.expect_report(1, report)
}

test "a group that contains itself is a mistake in the groups file" with scenarios {
  files = Files.of_rows(
    licenses: "L1,beach,any,any,any,any,unlimited",
    placements: "P1,Spring,a,US,print,2027-03-01,2027-03-01,100",
    layouts: "a,beach,",
    groups: """
      Americas,country,US;Latin America
      Latin America,country,MX;americas
      """,
  )

  files.expect_mistake(`groups.csv: a group contains itself: AMERICAS > LATIN AMERICA > AMERICAS`)
}

test "what's excepted isn't permitted, and a request lifts the exception" with scenarios {
  files = Files.of_rows(
    licenses: """
      L1,beach,any except North America,any EXCEPT tv,any,any,unlimited
      L2,family,Europe except CH;US,channels,any,any,unlimited
      L3,logo,any except KR,any,any,any,unlimited
      """,
    placements: """
      P1,Spring,a,JP,print,2027-03-01,2027-03-01,100
      P2,Spring,a,Europe,web,2027-03-01,2027-03-01,200
      P3,Spring,a,US,channels,2027-03-01,2027-03-01,300
      P4,Spring,b,FR,tv,2027-03-01,2027-03-01,400
      P5,Spring,b,DACH,print,2027-03-01,2027-03-01,500
      P6,Spring,c,any,web,2027-03-01,2027-03-01,600
      """,
    layouts: """
      a,beach,
      b,family,
      c,logo,
      """,
    groups: """
      North America,country,US;CA
      DACH,country,DE;AT;CH
      Europe,country,DACH;FR;UK
      Asia,country,JP;KR
      channels,medium,print;web;tv
      """,
  )

  report = """
    Cleared: 3 of 6 placements

    PLACEMENTS
    placement  campaign  layout  status
    P1         Spring    a       cleared
    P2         Spring    a       cleared
    P3         Spring    a       NOT CLEARED
    P4         Spring    b       cleared
    P5         Spring    b       NOT CLEARED
    P6         Spring    c       NOT CLEARED

    UNCOVERED USES
    placement  picture  found in  country  medium    dates       copies  why
    P3         beach    a         US       channels  2027-03-01     300  outside each license's terms
    P5         family   b         DACH     print     2027-03-01     500  outside each license's terms
    P6         logo     c         any      web       2027-03-01     600  outside each license's terms

    EXTENSIONS TO REQUEST
    license  picture  ask for                         placements
    L1       beach    add countries US; add media tv  P3
    L2       family   add countries CH                P5
    L3       logo     add countries any               P6

    LICENSES NEVER NEEDED
    license  picture  why
    L3       logo     no use is within its terms, but keep it for the extension above

    ASSIGNMENTS
    placement  picture  found in  country  medium  dates       copies  license
    P1         beach    a         JP       print   2027-03-01     100  L1
    P2         beach    a         EUROPE   web     2027-03-01     200  L1
    P4         family   b         FR       tv      2027-03-01     400  L2
    """
  files.expect_report(1, report)
}

test "copies of a group count once, and room is made for them as for any others" with scenarios {
  files = Files.of_rows(
    licenses: """
      L1,beach,Europe,print,2027-01-01,2027-06-30,1000
      L2,beach,DACH except CH,magazine,2027-01-01,2027-06-30,unlimited
      """,
    placements: """
      P1,Spring,a,DE,magazine,2027-03-01,2027-03-01,700
      P2,Spring,a,DACH,magazine,2027-03-01,2027-03-01,100
      P3,Summer,a,Europe,print,2027-06-29,2027-07-08,1000
      """,
    layouts: "a,beach,",
    groups: """
      DACH,country,DE;AT;CH
      Europe,country,DACH;FR
      print,medium,magazine;newspaper
      digital,medium,web
      """,
  )

  report = """
    Cleared: 2 of 3 placements

    PLACEMENTS
    placement  campaign  layout  status
    P1         Spring    a       cleared
    P2         Spring    a       cleared
    P3         Summer    a       NOT CLEARED

    UNCOVERED USES
    placement  picture  found in  country  medium  dates                     copies  why
    P3         beach    a         EUROPE   print   2027-07-01 to 2027-07-08     800  outside each license's terms

    EXTENSIONS TO REQUEST
    license  picture  ask for                             placements
    L1       beach    end on 2027-07-08; 100 more copies  P3

    LICENSES NEVER NEEDED
    license  picture  why
    L2       beach    other licenses cover its uses, but keep it for the extension above

    PRINT RUNS
    license  picture  allowed   used  left  campaigns
    L1       beach      1,000  1,000     0  Spring 800; Summer 200

    ASSIGNMENTS
    placement  picture  found in  country  medium    dates                     copies  license
    P1         beach    a         DE       magazine  2027-03-01                   700  L1
    P2         beach    a         DACH     magazine  2027-03-01                   100  L1
    P3         beach    a         EUROPE   print     2027-06-29 to 2027-06-30     200  L1
    """
  files.expect_report(1, report)
}

test "a misspelled exception is a mistake" with scenarios {
  files = Files.of_rows(
    licenses: "L1,beach,any except USA,any,any,any,unlimited",
    placements: "P1,Spring,a,US,print,2027-03-01,2027-03-01,100",
    layouts: "a,beach,",
    groups: "North America,country,US;CA",
  )

  files.expect_mistake(
    `licenses.csv:2: "USA" isn't a group or a member of its kind in the groups file`
  )
}

test "an exception is a mistake without the option" with scenarios {
  files = Files.of_rows(
    licenses: "L1,beach,any except US,any,any,any,unlimited",
    placements: "P1,Spring,a,US,print,2027-03-01,2027-03-01,100",
    layouts: "a,beach,",
  )

  files.expect_mistake(
    `licenses.csv:2: "except" needs a --groups file that has groups of countries`
  )
}

test "a row that the licenses only permit between them is to be split, and still gets a request"
    with scenarios {
  files = Files.of_rows(
    licenses: """
      L1,beach,CH,print,2027-01-01,2027-03-31,unlimited
      L2,beach,DE;AT,print,2027-01-01,2027-12-31,unlimited
      L3,beach,CH,print,2027-04-01,2027-06-30,unlimited
      L4,family,CH,print,any,any,unlimited
      L5,family,DE;AT,print,any,any,unlimited
      """,
    placements: """
      P1,Spring,a,DACH,print,2027-03-27,2027-04-05,1000
      P2,Summer,a,DACH,print,2027-06-26,2027-07-05,1000
      P3,Spring,b,DACH,print,2027-03-01,2027-03-01,900
      P4,Spring,b,DE,print,2027-03-01,2027-03-01,800
      P4,Spring,b,CH,print,2027-03-01,2027-03-01,100
      """,
    layouts: """
      a,beach,
      b,family,
      """,
    groups: "DACH,country,DE;AT;CH",
  )

  report = """
    Cleared: 1 of 4 placements

    PLACEMENTS
    placement  campaign  layout  status
    P1         Spring    a       NOT CLEARED
    P2         Summer    a       NOT CLEARED
    P3         Spring    b       NOT CLEARED
    P4         Spring    b       cleared

    UNCOVERED USES
    placement  picture  found in  country  medium  dates                     copies  why
    P1         beach    a         DACH     print   2027-03-27 to 2027-04-05   1,000  split the row: no one license permits it all
    P2         beach    a         DACH     print   2027-06-26 to 2027-07-05   1,000  outside each license's terms
    P3         family   b         DACH     print   2027-03-01                   900  split the row: no one license permits it all

    EXTENSIONS TO REQUEST
    license  picture  ask for           placements
    L2       beach    add countries CH  P1, P2
    L5       family   add countries CH  P3

    LICENSES NEVER NEEDED
    license  picture  why
    L1       beach    no use is within its terms
    L2       beach    no use is within its terms, but keep it for the extension above
    L3       beach    no use is within its terms

    ASSIGNMENTS
    placement  picture  found in  country  medium  dates       copies  license
    P4         family   b         DE       print   2027-03-01     800  L5
    P4         family   b         CH       print   2027-03-01     100  L4
    """
  files.expect_report(1, report)
}

test "except beside punctuation is part of a group's name" with scenarios {
  files = Files.of_rows(
    licenses: "L1,beach,Europe (except UK) except CH,print;web,any,any,unlimited",
    placements: """
      P1,Spring,a,FR,print,2027-05-01,2027-05-01,10
      P2,Spring,a,DACH,TV,2027-05-01,2027-05-01,20
      P3,Spring,a,UK,web,2027-05-01,2027-05-01,30
      P4,Spring,b,europe (except uk),Radio,2027-05-01,2027-05-01,40
      """,
    layouts: """
      a,beach,
      b,skyline,
      """,
    groups: """
      Europe (except UK),country,DACH;FR
      DACH,country,DE;AT;CH
      Overseas,country,UK;US
      """,
  )

  report = """
    Cleared: 1 of 4 placements

    PLACEMENTS
    placement  campaign  layout  status
    P1         Spring    a       cleared
    P2         Spring    a       NOT CLEARED
    P3         Spring    a       NOT CLEARED
    P4         Spring    b       NOT CLEARED

    UNCOVERED USES
    placement  picture  found in  country             medium  dates       copies  why
    P2         beach    a         DACH                tv      2027-05-01      20  outside each license's terms
    P3         beach    a         UK                  web     2027-05-01      30  outside each license's terms
    P4         skyline  b         EUROPE (EXCEPT UK)  radio   2027-05-01      40  no license

    EXTENSIONS TO REQUEST
    license  picture  ask for                                           placements
    L1       beach    add countries CH, UK; add media tv                P2, P3
    (new)    skyline  EUROPE (EXCEPT UK); radio; 2027-05-01; 40 copies  P4

    ASSIGNMENTS
    placement  picture  found in  country  medium  dates       copies  license
    P1         beach    a         FR       print   2027-05-01      10  L1
    """
  files.expect_report(1, report)
}
