// A worked case of files as spreadsheets save them, which runs the real main on a simulated
// machine.
import server/scenarios
import ../testing/files { Files }

test "each file may have its own separator, order of columns and line ends" with scenarios {
  files = Files {
    licenses: """
      \u{feff}Picture;License;Note;From;To;Countries;Media;Copies\r
      beach;L1;bought in January;2027-01-01;2027-12-31;"de;at";Print;1000\r
      ;;;;;;;\r
      logo;own;;Any;ANY;any;any;Unlimited\r
      glacier;L2;;any;any;any;any;500\r\n
      """,
    placements: """
      placement\tcampaign\tlayout\tcountry\tmedium\tfrom\tto\tcopies
      P1\tSummer\tpage\tAT\tprint\t2027-05-01\t2027-05-01\t250
      P2\tOutlet\tinset\tDE\tprint\t2027-05-01\t2027-05-01\t400
      P1\tSummer\tpage\t de \tPRINT\t2027-05-01\t2027-05-01\t350
      """,
    layouts: """
      layout|pictures|layouts
      page||left;right
      left||inset
      right|logo|inset
      inset|beach|
      page|logo|
      """,
  }

  report = """
    Cleared: 2 of 2 placements

    PLACEMENTS
    placement  campaign  layout  status
    P1         Summer    page    cleared
    P2         Outlet    inset   cleared

    LICENSES NEVER NEEDED
    license  picture  why
    L2       glacier  its picture is in no placement

    PRINT RUNS
    license  picture  allowed   used  left  campaigns
    L1       beach      1,000  1,000     0  Summer 600; Outlet 400

    ASSIGNMENTS
    placement  picture  found in  country  medium  dates       copies  license
    P1         logo     page      AT       print   2027-05-01     250  own
    P1         logo     page      DE       print   2027-05-01     350  own
    P1         beach    inset     AT       print   2027-05-01     250  L1
    P1         beach    inset     DE       print   2027-05-01     350  L1
    P2         beach    inset     DE       print   2027-05-01     400  L1
    """
  files.expect_report(0, report)
}
