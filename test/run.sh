#!/bin/sh
# Runs the built program, $PROGRAM, on real folders. It starts in an empty folder.
set -eu

# Runs the survey, saves what it prints in the file out, and checks its exit code.
survey() {
  expected_code=$1
  shift
  code=0
  "$PROGRAM" --field seq "$@" > out 2>&1 || code=$?
  [ "$code" = "$expected_code" ] || { echo "$*: exit code $code: $(cat out)"; exit 1; }
}

expect_text() {
  grep -qF -- "$1" out || { echo "expected '$1', but got: $(cat out)"; exit 1; }
}

mkdir feed
for minute in 0 1 2 3 4; do echo "seq=$minute temp=565.1" > "feed/20270109_080$minute"; done
touch -d '1 hour ago' feed/*

survey 1 feed
expect_text '20270109_0800 to 20270109_0804 (5 files)'

# The kernel knows that this shell has the file open, however old it looks.
exec 3>> feed/20270109_0804
survey 1 feed
expect_text '20270109_0800 to 20270109_0803 (4 files)'
expect_text '(20270109_0804): still being written'
exec 3>&-
