// Worked cases with --campaign, which run the real main on a simulated machine.
import server/scenarios
import ../testing/files { Files, layouts_csv, licenses_csv, placements_header }

fn agency(options: Str) -> Files {
  Files.of_rows(
    licenses: """
      own-logo,logo,any,any,any,any,unlimited
      L-1,beach,DE;AT,print,2027-01-01,2027-12-31,100000
      L-2,beach,FR,web,2027-01-01,2027-12-31,unlimited
      L-3,skyline,DE,print,2027-01-01,2027-06-30,20000
      L-4,tram,FR,web,2027-01-01,2027-12-31,unlimited
      L-5,glacier,any,any,2027-01-01,2027-12-31,20000
      L-6,sledge,DE,outdoor,2027-11-01,2027-12-31,40
      """,
    placements: """
      P-1,Summer,summer-page,DE,print,2027-05-01,2027-05-31,60000
      P-2,City Breaks,city-page,DE,print,2027-06-01,2027-06-01,25000
      P-3,Winter,winter-poster,DE,outdoor,2027-12-01,2027-12-01,30
      P-4,Summer,collage,AT,print,2027-07-01,2027-07-01,15000
      P-5,City Breaks,logo-strip,FR,web,2027-09-01,2027-09-30,500000
      P-6,Notices,plain-text,DE,print,2027-03-01,2027-03-01,1000
      P-7,City Breaks,tram-banner,DE,web,2027-09-01,2027-09-30,80000
      """,
    layouts: """
      logo-strip,logo,
      collage,beach,
      summer-page,,collage;logo-strip
      city-page,skyline,logo-strip
      tram-banner,tram;bridge,
      winter-poster,sledge,logo-strip
      plain-text,none,
      """,
    options: options,
  )
}

test "a campaign that's cleared exits with 0, though others aren't" with scenarios {
  report = """
    Cleared: 2 of 2 placements

    PLACEMENTS
    placement  campaign  layout       status
    P-1        Summer    summer-page  cleared
    P-4        Summer    collage      cleared

    LICENSES NEVER NEEDED
    license  picture  why
    L-2      beach    no use is within its terms

    PRINT RUNS
    license  picture  allowed    used    left  campaigns
    L-1      beach    100,000  75,000  25,000  Summer 75,000

    ASSIGNMENTS
    placement  picture  found in    country  medium  dates                     copies  license
    P-1        beach    collage     DE       print   2027-05-01 to 2027-05-31  60,000  L-1
    P-1        logo     logo-strip  DE       print   2027-05-01 to 2027-05-31  60,000  own-logo
    P-4        beach    collage     AT       print   2027-07-01                15,000  L-1
    """
  agency("--campaign Summer").expect_report(0, report)
}

test "a campaign that isn't cleared gets its own uncovered uses and requests" with scenarios {
  report = """
    Cleared: 1 of 3 placements

    PLACEMENTS
    placement  campaign     layout       status
    P-2        City Breaks  city-page    NOT CLEARED
    P-5        City Breaks  logo-strip   cleared
    P-7        City Breaks  tram-banner  NOT CLEARED

    UNCOVERED USES
    placement  picture  found in     country  medium  dates                     copies  why
    P-2        skyline  city-page    DE       print   2027-06-01                 5,000  used up: L-3
    P-7        tram     tram-banner  DE       web     2027-09-01 to 2027-09-30  80,000  outside each license's terms
    P-7        bridge   tram-banner  DE       web     2027-09-01 to 2027-09-30  80,000  no license

    EXTENSIONS TO REQUEST
    license  picture  ask for                                           placements
    L-3      skyline  5,000 more copies                                 P-2
    L-4      tram     add countries DE                                  P-7
    (new)    bridge   DE; web; 2027-09-01 to 2027-09-30; 80,000 copies  P-7

    LICENSES NEVER NEEDED
    license  picture  why
    L-4      tram     no use is within its terms, but keep it for the extension above

    PRINT RUNS
    license  picture  allowed    used  left  campaigns
    L-3      skyline   20,000  20,000     0  City Breaks 20,000

    ASSIGNMENTS
    placement  picture  found in    country  medium  dates                      copies  license
    P-2        skyline  city-page   DE       print   2027-06-01                 20,000  L-3
    P-2        logo     logo-strip  DE       print   2027-06-01                 25,000  own-logo
    P-5        logo     logo-strip  FR       web     2027-09-01 to 2027-09-30  500,000  own-logo
    """
  agency("--campaign 'City Breaks'").expect_report(1, report)
}

test "several campaigns share one report, in the file's order" with scenarios {
  report = """
    Cleared: 3 of 3 placements

    PLACEMENTS
    placement  campaign  layout         status
    P-1        Summer    summer-page    cleared
    P-3        Winter    winter-poster  cleared
    P-4        Summer    collage        cleared

    LICENSES NEVER NEEDED
    license  picture  why
    L-2      beach    no use is within its terms

    PRINT RUNS
    license  picture  allowed    used    left  campaigns
    L-1      beach    100,000  75,000  25,000  Summer 75,000
    L-6      sledge        40      30      10  Winter 30

    ASSIGNMENTS
    placement  picture  found in       country  medium   dates                     copies  license
    P-1        beach    collage        DE       print    2027-05-01 to 2027-05-31  60,000  L-1
    P-1        logo     logo-strip     DE       print    2027-05-01 to 2027-05-31  60,000  own-logo
    P-3        sledge   winter-poster  DE       outdoor  2027-12-01                    30  L-6
    P-3        logo     logo-strip     DE       outdoor  2027-12-01                    30  own-logo
    P-4        beach    collage        AT       print    2027-07-01                15,000  L-1
    """
  agency("--campaign Winter --campaign Summer --campaign Winter").expect_report(0, report)
}

test "a campaign with no pictures has only its placements" with scenarios {
  report = """
    Cleared: 1 of 1 placement

    PLACEMENTS
    placement  campaign  layout      status
    P-6        Notices   plain-text  cleared
    """
  agency("--campaign Notices").expect_report(0, report)
}

test "a campaign can be chosen with groups" with scenarios {
  files = Files.of_rows(
    licenses: """
      L-1,beach,Europe except CH,print,2027-01-01,2027-12-31,50000
      L-2,sledge,DACH,web,2027-01-01,2027-12-31,unlimited
      """,
    placements: """
      P-1,Winter,winter-banner,Europe,web,2027-12-01,2027-12-31,90000
      P-2,Summer,summer-page,FR,print,2027-05-01,2027-05-01,20000
      P-3,Summer,summer-page,DACH,print,2027-06-01,2027-06-01,10000
      """,
    layouts: """
      summer-page,beach,
      winter-banner,sledge,
      """,
    groups: """
      DACH,country,DE;AT;CH
      Europe,country,DACH;FR;UK
      """,
    options: "--campaign Summer",
  )

  report = """
    Cleared: 1 of 2 placements

    PLACEMENTS
    placement  campaign  layout       status
    P-2        Summer    summer-page  cleared
    P-3        Summer    summer-page  NOT CLEARED

    UNCOVERED USES
    placement  picture  found in     country  medium  dates       copies  why
    P-3        beach    summer-page  DACH     print   2027-06-01  10,000  outside each license's terms

    EXTENSIONS TO REQUEST
    license  picture  ask for           placements
    L-1      beach    add countries CH  P-3

    PRINT RUNS
    license  picture  allowed    used    left  campaigns
    L-1      beach     50,000  20,000  30,000  Summer 20,000

    ASSIGNMENTS
    placement  picture  found in     country  medium  dates       copies  license
    P-2        beach    summer-page  FR       print   2027-05-01  20,000  L-1
    """
  files.expect_report(1, report)
}

test "a name that no placement has is a mistake" with scenarios {
  agency("--campaign Summer --campaign winter")
    .expect_mistake("no placement has the campaign \"winter\"")
}

test "every name that no placement has is reported" with scenarios {
  agency("--campaign winter --campaign City")
    .expect_mistake("no placement has the campaign \"City\" or \"winter\"")
}

test "a mistake in another campaign's row stops the run" with scenarios {
  var files = agency("--campaign Summer")
  files.placements = files.placements.replace("outdoor,2027-12-01", "outdoor,2027-11-31")
  files.expect_mistake("placements.csv:4: \"2027-11-31\" isn't a date such as 2027-03-31")
}

test "another campaign's copies and requests count, but it isn't named" with scenarios {
  files = Files.of_rows(
    licenses: """
      L1,beach,DE,print,any,any,100
      L2,beach,FR,web,any,any,unlimited
      """,
    placements: """
      W1,Winter,ad,DE,print,2027-03-01,2027-03-01,70
      S1,Summer,ad,DE,print,2027-06-01,2027-06-01,50
      W2,Winter,ad,DE,print,2027-12-01,2027-12-01,5
      W3,Winter,ad,AT,print,2027-12-01,2027-12-01,8
      W4,Winter,ad,FR,tv,2027-12-01,2027-12-01,9
      """,
    layouts: "ad,beach,",
    options: "--campaign Summer",
  )

  report = """
    Cleared: 0 of 1 placement

    PLACEMENTS
    placement  campaign  layout  status
    S1         Summer    ad      NOT CLEARED

    UNCOVERED USES
    placement  picture  found in  country  medium  dates       copies  why
    S1         beach    ad        DE       print   2027-06-01      25  used up: L1

    EXTENSIONS TO REQUEST
    license  picture  ask for                           placements
    L1       beach    add countries AT; 33 more copies  S1 (shared with another campaign)

    LICENSES NEVER NEEDED
    license  picture  why
    L2       beach    no use is within its terms, but keep it for another campaign's extension

    PRINT RUNS
    license  picture  allowed  used  left  campaigns
    L1       beach        100   100     0  Summer 25

    ASSIGNMENTS
    placement  picture  found in  country  medium  dates       copies  license
    S1         beach    ad        DE       print   2027-06-01      25  L1
    """
  files.expect_report(1, report)
}

test "a license is kept if another campaign's request counts on its copies" with scenarios {
  files = Files.of_rows(
    licenses: """
      L1,beach,DE;AT,print,any,any,100
      L2,beach,DE,print,any,any,100
      """,
    placements: """
      S1,Summer,ad,DE,print,2027-06-01,2027-06-01,100
      W1,Winter,ad,AT,web,2027-12-01,2027-12-01,40
      """,
    layouts: "ad,beach,",
    options: "--campaign Summer",
  )

  report = """
    Cleared: 1 of 1 placement

    PLACEMENTS
    placement  campaign  layout  status
    S1         Summer    ad      cleared

    LICENSES NEVER NEEDED
    license  picture  why
    L2       beach    other licenses cover its uses, but keep it for another campaign's extension

    PRINT RUNS
    license  picture  allowed  used  left  campaigns
    L1       beach        100   100     0  Summer 100

    ASSIGNMENTS
    placement  picture  found in  country  medium  dates       copies  license
    S1         beach    ad        DE       print   2027-06-01     100  L1
    """
  files.expect_report(0, report)
}

test "a request that's also for another campaign is marked, and the client's own isn't"
    with scenarios {
  files = Files.of_rows(
    licenses: """
      L1,beach,DE,print,any,any,100
      L2,family,FR,print,2027-01-01,2027-04-30,unlimited
      """,
    placements: """
      P1,Launch,spot,JP,tv,2027-05-01,2027-05-01,5000
      P2,Summer,page,FR,print,2027-05-01,2027-05-01,10
      """,
    layouts: """
      spot,beach,
      page,beach;family,
      """,
    options: "--campaign Summer",
  )

  report = """
    Cleared: 0 of 1 placement

    PLACEMENTS
    placement  campaign  layout  status
    P2         Summer    page    NOT CLEARED

    UNCOVERED USES
    placement  picture  found in  country  medium  dates       copies  why
    P2         beach    page      FR       print   2027-05-01      10  outside each license's terms
    P2         family   page      FR       print   2027-05-01      10  outside each license's terms

    EXTENSIONS TO REQUEST
    license  picture  ask for                                                placements
    L1       beach    add countries JP, FR; add media tv; 4,910 more copies  P2 (shared with another campaign)
    L2       family   end on 2027-05-01                                      P2

    LICENSES NEVER NEEDED
    license  picture  why
    L1       beach    no use is within its terms, but keep it for the extension above
    L2       family   no use is within its terms, but keep it for the extension above
    """
  files.expect_report(1, report)
}

test "a request that only chosen campaigns share isn't marked, in files that just look like slips"
    with scenarios {
  files = Files {
    licenses: licenses_csv("L1,beach,DE,print;exceptional formats,any,any,100"),
    placements: """
      {placements_header},note
      P1,Summer,Beach,DE,print,2027-05-01,2027-05-01,120,"Round 2:
      bigger logo, warmer sky"
      P2,Outlet,Beach,de,Print,2027-05-01,2027-05-01,110,\"\"\"\"
      P3,Winter,Beach,DE,print,2027-05-01,2027-05-01,100,
      """,
    layouts: layouts_csv("Beach,beach,"),
    options: "--campaign Summer --campaign Outlet",
  }

  report = """
    Cleared: 0 of 2 placements

    PLACEMENTS
    placement  campaign  layout  status
    P1         Summer    Beach   NOT CLEARED
    P2         Outlet    Beach   NOT CLEARED

    UNCOVERED USES
    placement  picture  found in  country  medium  dates       copies  why
    P1         beach    Beach     DE       print   2027-05-01     120  used up: L1
    P2         beach    Beach     DE       print   2027-05-01     110  used up: L1

    EXTENSIONS TO REQUEST
    license  picture  ask for          placements
    L1       beach    230 more copies  P1, P2
    """
  files.expect_report(1, report)
}

test "licenses kept for another campaign are shown, but not one for an unplaced picture"
    with scenarios {
  files = Files.of_rows(
    licenses: """
      L1,beach,DE;AT,print,any,any,100
      L2,beach,DE,print,any,any,100
      L3,family,FR,web,any,any,unlimited
      L4,family,DE,print,any,any,unlimited
      L5,glacier,any,any,any,any,500
      """,
    placements: """
      S1,Summer,page,DE,print,2027-05-01,2027-05-01,100
      W1,Winter,banner,AT,web,2027-12-01,2027-12-01,40
      W2,Winter,spot,FR,tv,2027-12-01,2027-12-01,9
      """,
    layouts: """
      page,beach;family,
      banner,beach,
      spot,family,
      """,
    options: "--campaign Summer",
  )

  report = """
    Cleared: 1 of 1 placement

    PLACEMENTS
    placement  campaign  layout  status
    S1         Summer    page    cleared

    LICENSES NEVER NEEDED
    license  picture  why
    L2       beach    other licenses cover its uses, but keep it for another campaign's extension
    L3       family   no use is within its terms, but keep it for another campaign's extension

    PRINT RUNS
    license  picture  allowed  used  left  campaigns
    L1       beach        100   100     0  Summer 100

    ASSIGNMENTS
    placement  picture  found in  country  medium  dates       copies  license
    S1         beach    page      DE       print   2027-05-01     100  L1
    S1         family   page      DE       print   2027-05-01     100  L4
    """
  files.expect_report(0, report)
}
