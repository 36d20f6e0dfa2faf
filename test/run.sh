#!/bin/sh
# Tests the output and exit codes of the built program, $PROGRAM. It runs in an empty folder.
set -eu

# Runs a command, saves what it prints in the files out and err, and checks its exit code.
expect_exit() {
  expected_code=$1
  shift
  code=0
  "$@" > out 2> err || code=$?
  if [ "$code" != "$expected_code" ]; then
    echo "$*: expected exit code $expected_code, but got $code: $(cat err)"
    exit 1
  fi
}

expect_text() {
  grep -qF -- "$2" "$1" || { echo "expected '$2' in $1, but got: $(cat "$1")"; exit 1; }
}

cat > parish.txt <<'END'
parish St Anne's | id stannes.example | zone America/Chicago
service Sunrise Service | on Easter | 6:00
END
expect_exit 0 "$PROGRAM" parish.txt 2028 --out site/calendar
expect_text site/calendar/2028.ics 'DTSTART:20280416T110000Z'

expect_exit 101 sh -c '"$PROGRAM" parish.txt 2028 --out unseen >&-'
expect_text unseen/2028-12.html 'December 2028'

cp site/calendar/2028.ics published
echo 'service Vespers | on 31 Apr | 18:00' >> parish.txt
expect_exit 1 "$PROGRAM" parish.txt 2028 --out site/calendar
expect_text err 'line 3: "31 Apr"'
cmp published site/calendar/2028.ics

expect_exit 2 "$PROGRAM" missing 2028 --out site
expect_text err 'no such file or folder'

expect_exit 0 "$PROGRAM" --help
expect_text out usage
