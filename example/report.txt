Cleared: 2 of 5 placements

PLACEMENTS
placement  campaign  layout       status
P-1        Summer    summer-page  cleared
P-2        Outlet    collage      NOT CLEARED
P-3        Outlet    collage      cleared
P-4        Summer    summer-page  NOT CLEARED
P-5        Cities    city-banner  NOT CLEARED

UNCOVERED USES
placement  picture  found in     country  medium  dates                      copies  why
P-2        beach    collage      AT       print   2027-06-21 to 2027-06-30    5,000  used up: L-101
P-2        beach    collage      AT       print   2027-07-01 to 2027-07-10   10,000  outside each license's terms
P-4        beach    collage      FR       print   2027-05-01 to 2027-05-31    8,000  outside each license's terms
P-5        skyline  city-banner  DE       web     2027-09-01 to 2027-09-30  500,000  no license

EXTENSIONS TO REQUEST
license  picture  ask for                                            placements
L-101    beach    end on 2027-07-10; 15,000 more copies              P-2
L-102    beach    add media print                                    P-4
(new)    skyline  DE; web; 2027-09-01 to 2027-09-30; 500,000 copies  P-5

LICENSES NEVER NEEDED
license  picture  why
L-102    beach    no use is within its terms, but keep it for the extension above
L-104    family   other licenses cover its uses
L-105    glacier  its picture is in no placement

PRINT RUNS
license  picture  allowed     used  left  campaigns
L-101    beach    100,000  100,000     0  Summer 60,000; Outlet 40,000

ASSIGNMENTS
placement  picture  found in     country  medium  dates                      copies  license
P-1        logo     summer-page  DE       print   2027-05-01 to 2027-05-31   60,000  own-logo
P-1        beach    collage      DE       print   2027-05-01 to 2027-05-31   60,000  L-101
P-1        family   collage      DE       print   2027-05-01 to 2027-05-31   60,000  L-103
P-2        beach    collage      AT       print   2027-06-21 to 2027-06-30    5,000  L-101
P-2        family   collage      AT       print   2027-06-21 to 2027-07-10   20,000  L-103
P-3        beach    collage      DE       print   2027-06-01                 35,000  L-101
P-3        family   collage      DE       print   2027-06-01                 35,000  L-103
P-4        logo     summer-page  FR       print   2027-05-01 to 2027-05-31    8,000  own-logo
P-4        family   collage      FR       print   2027-05-01 to 2027-05-31    8,000  L-103
P-5        logo     city-banner  DE       web     2027-09-01 to 2027-09-30  500,000  own-logo
