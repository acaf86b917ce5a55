#!/bin/sh
# Runs the built program, $PROGRAM, on far more than an agency has, with answers that are known.
set -e

license_header=license,picture,countries,media,from,to,copies
placement_header=placement,campaign,layout,country,medium,from,to,copies

expect_summary() {
  code=0
  "$PROGRAM" licenses placements layouts > out || code=$?
  if [ "$code" != "$1" ] || [ "$(head -n 1 out)" != "$2" ]; then
    echo "expected exit code $1 and '$2', but got $code and '$(head -n 1 out)'"
    exit 1
  fi
}

# 100,000 placements share 5,000 pictures. Each picture has room for 16 of its 20 placements.
awk -v header=$license_header 'BEGIN {
  print header
  for (i = 0; i < 20000; i++) print "L" i ",p" i % 5000 ",DE;FR,print,any,any,4000"
}' > licenses
awk 'BEGIN {
  print "layout,pictures,layouts"
  for (i = 0; i < 5000; i++) print "inset" i ",p" i ",\npage" i ",,inset" i
}' > layouts
awk -v header=$placement_header 'BEGIN {
  print header
  for (i = 0; i < 100000; i++) {
    print "P" i ",C" i % 50 ",page" i % 5000 ",DE,print,2027-01-01,2027-01-31,1000"
  }
}' > placements
expect_summary 1 'Cleared: 80,000 of 100,000 placements'

# The one picture is 100,000 layouts deep, and there are 2^100,000 ways to reach it.
printf '%s\nL,deep,any,any,any,any,1\n' $license_header > licenses
awk 'BEGIN {
  print "layout,pictures,layouts\nn0,deep,"
  for (i = 1; i <= 100000; i++) print "n" i ",,n" i - 1 ";n" i - 1
}' > layouts
printf '%s\nP,C,n100000,DE,print,2027-01-01,2027-01-01,1\n' $placement_header > placements
expect_summary 0 'Cleared: 1 of 1 placement'
grep -q 'deep  *n0 ' out

# The last placement only fits if each of the 2,000 before it moves to another license.
awk -v header=$license_header 'BEGIN {
  print header
  for (i = 0; i <= 2000; i++) print "L" i ",deep,c" i ";c" i + 1 ",print,any,any,10"
}' > licenses
awk -v header=$placement_header 'BEGIN {
  print header
  for (i = 2000; i >= 0; i--) print "P" i ",C,n0,c" i ",print,2027-01-01,2027-01-01,10"
}' > placements
expect_summary 0 'Cleared: 2,001 of 2,001 placements'

# There's room for 4 of an ad's 10 copies, but only if all 2,001 licenses pass some on to a spare one.
echo 'spare,deep,c0,print,any,any,4' >> licenses
echo 'W,C,n0,c2001,web,2027-01-01,2027-01-01,10' >> placements
expect_summary 1 'Cleared: 2,001 of 2,002 placements'
grep -q '^L2000  *deep  *add media web; 6 more copies  *W$' out
grep -q '^spare .*, but keep it for the extension above$' out
