#!/bin/sh
# Runs the built program, $PROGRAM, on far more than an agency has, with answers that are known.
set -e

license_header=license,picture,countries,media,from,to,copies
placement_header=placement,campaign,layout,country,medium,from,to,copies

# Takes the exit code and the first line to expect, and then any options.
expect_summary() {
  expected_code=$1 summary=$2
  shift 2
  code=0
  "$PROGRAM" "$@" licenses placements layouts > out || code=$?
  if [ "$code" != "$expected_code" ] || [ "$(head -n 1 out)" != "$summary" ]; then
    echo "expected exit code $expected_code and '$summary', but got $code and '$(head -n 1 out)'"
    exit 1
  fi
}

# 100,000 placements share 5,000 pictures. Each picture has room for 16 of its 20 placements.
awk -v header=$license_header 'BEGIN {
  print header
  for (i = 0; i < 20000; i++) print "L" i ",p" i % 5000 ",DE;FR,print,any,any,4000"
}' > licenses
awk 'BEGIN {
  print "layout,pictures,layouts"
  for (i = 0; i < 5000; i++) print "inset" i ",p" i ",\npage" i ",,inset" i
}' > layouts
awk -v header=$placement_header 'BEGIN {
  print header
  for (i = 0; i < 100000; i++) {
    print "P" i ",C" i % 50 ",page" i % 5000 ",DE,print,2027-01-01,2027-01-31,1000"
  }
}' > placements
expect_summary 1 'Cleared: 80,000 of 100,000 placements'

# Every picture is in a placement, so choosing all 50 campaigns gives the same report.
mv out whole
expect_summary 1 'Cleared: 80,000 of 100,000 placements' $(seq -f '--campaign C%g' 0 49)
cmp out whole

# Only campaign C7's placements end in 07 or 57.
expect_summary 1 'Cleared: 1,600 of 2,000 placements' --campaign C7
[ "$(grep -oE '\<C[0-9]+' out | sort -u)" = C7 ]
[ "$(grep -oE '\<P[0-9]+' out | grep -cvE '^P(7|[0-9]*[05]7)$')" = 0 ]

# One more ad, in another campaign, shares the request for one of C7's pictures.
echo 'W,Winter,page7,DE,print,2027-01-01,2027-01-31,1000' >> placements
expect_summary 1 'Cleared: 1,600 of 2,000 placements' --campaign C7
[ "$(grep '(shared with another campaign)$' out | awk '{ print $2 }')" = p7 ]
[ "$(grep -c W out)" = 0 ]

# The last row spells the first one's id in another case.
echo 'p0,C0,page0,DE,print,2027-01-01,2027-01-31,1000' >> placements
expect_summary 2 '' --campaign C7 2> err
grep -q '^clearance: placements:100003: placement "p0" is also spelled "P0"' err

# The one picture is 100,000 layouts deep, and there are 2^100,000 ways to reach it.
printf '%s\nL,deep,any,any,any,any,1\n' $license_header > licenses
awk 'BEGIN {
  print "layout,pictures,layouts\nn0,deep,"
  for (i = 1; i <= 100000; i++) print "n" i ",,n" i - 1 ";n" i - 1
}' > layouts
printf '%s\nP,C,n100000,DE,print,2027-01-01,2027-01-01,1\n' $placement_header > placements
expect_summary 0 'Cleared: 1 of 1 placement'
grep -q 'deep  *n0 ' out

# The last placement only fits if each of the 2,000 before it moves to another license.
awk -v header=$license_header 'BEGIN {
  print header
  for (i = 0; i <= 2000; i++) print "L" i ",deep,c" i ";c" i + 1 ",print,any,any,10"
}' > licenses
awk -v header=$placement_header 'BEGIN {
  print header
  for (i = 2000; i >= 0; i--) print "P" i ",C,n0,c" i ",print,2027-01-01,2027-01-01,10"
}' > placements
expect_summary 0 'Cleared: 2,001 of 2,001 placements'

# There's room for 4 of an ad's 10 copies, but only if all 2,001 licenses pass some on to a spare one.
echo 'spare,deep,c0,print,any,any,4' >> licenses
echo 'W,C,n0,c2001,web,2027-01-01,2027-01-01,10' >> placements
expect_summary 1 'Cleared: 2,001 of 2,002 placements'
grep -q '^L2000  *deep  *add media web; 6 more copies  *W$' out
grep -q '^spare .*, but keep it for the extension above$' out

# 100,000 placements name a group of 200 countries, in 10 media. Each picture has two licenses that
# each except a country. For a third of the pictures that's the same country, and another third have
# a license for the whole group too.
awk 'BEGIN {
  print "group,kind,members"
  for (i = 0; i < 200; i++) print "r" i % 10 ",country,c" i
  for (i = 0; i < 10; i++) print "World,country,r" i "\nall,medium,m" i
}' > groups
awk -v header=$license_header 'BEGIN {
  print header
  for (i = 0; i < 5000; i++) {
    print "A" i ",p" i ",any except c" i % 200 ",all,any,any,unlimited"
    print "B" i ",p" i ",World except c" (i + (i % 3 > 0)) % 200 ",any,any,any,unlimited"
    if (i % 3 == 2) print "C" i ",p" i ",World,all,any,any,unlimited"
  }
}' > licenses
awk 'BEGIN {
  print "layout,pictures,layouts"
  for (i = 0; i < 5000; i++) print "page" i ",p" i ","
}' > layouts
awk -v header=$placement_header 'BEGIN {
  print header
  for (i = 0; i < 100000; i++) print "P" i ",C,page" i % 5000 ",World,all,2027-01-01,2027-01-31,1000"
}' > placements
expect_summary 1 'Cleared: 33,320 of 100,000 placements' --groups groups
[ "$(grep -c 'split the row' out)" = 33340 ]
grep -q '^A201  *p201  *add countries C1  *P201, ' out

# The excepted country is 100,000 groups deep, and there are 2^100,000 ways to reach it.
awk 'BEGIN {
  print "group,kind,members\ng0,country,DE;FR"
  for (i = 1; i <= 100000; i++) print "g" i ",country,g" i - 1 ";g" i - 1
}' > groups
printf '%s\nL,p0,g100000 except FR,any,any,any,1\n' $license_header > licenses
printf '%s\nP,C,page0,g100000,print,2027-01-01,2027-01-01,1\n' $placement_header > placements
expect_summary 1 'Cleared: 0 of 1 placement' --groups groups
grep -q '^L  *p0  *add countries FR  *P$' out
