#!/bin/sh
# Tests the output and exit codes of the built program, $PROGRAM. It runs in an empty folder.
set -e

# Runs a command, saves what it prints in the files out and err, and checks its exit code.
expect_exit() {
  expected_code=$1
  shift
  code=0
  "$@" > out 2> err || code=$?
  if [ "$code" != "$expected_code" ]; then
    echo "$*: expected exit code $expected_code, but got $code: $(cat err)"
    exit 1
  fi
}

expect_text() {
  grep -qF -- "$2" "$1" || { echo "expected '$2' in $1, but got: $(cat "$1")"; exit 1; }
}

cat > licenses <<END
license,picture,countries,media,from,to,copies
L1,beach,DE,print,2027-01-01,2027-12-31,100
END
cat > layouts <<END
layout,pictures,layouts
page,,inset
inset,beach,
END
cat > placements <<END
placement,campaign,layout,country,medium,from,to,copies
P1,Spring,page,DE,print,2027-03-01,2027-03-31,100
END
expect_exit 0 "$PROGRAM" licenses placements layouts
expect_text out 'Cleared: 1 of 1 placement'

echo 'P2,Autumn,inset,DE,print,2027-09-01,2027-09-01,1' >> placements
expect_exit 1 "$PROGRAM" licenses placements layouts
expect_text out 'used up: L1'

expect_exit 2 "$PROGRAM" missing placements layouts
expect_text err 'no such file or folder'

expect_exit 0 "$PROGRAM" --help
expect_text out usage
