#!/bin/sh
# Runs the built program, $PROGRAM, on real folders. It starts in an empty folder.
set -eu

# Runs the survey, saves what it prints in the file out, and checks its exit code.
survey() {
  expected_code=$1
  shift
  code=0
  "$PROGRAM" --field seq "$@" > out 2>&1 || code=$?
  [ "$code" = "$expected_code" ] || { echo "$*: exit code $code: $(cat out)"; exit 1; }
}

expect_text() {
  grep -qF -- "$1" out || { echo "expected '$1', but got: $(cat out)"; exit 1; }
}

mkdir feed
for minute in 0 1 2 3 4; do echo "seq=$minute temp=565.1" > "feed/20270109_080$minute"; done
touch -d '1 hour ago' feed/*

survey 1 feed
expect_text '20270109_0800 to 20270109_0804 (5 files)'

# The kernel knows that this shell has the file open, however old it looks.
exec 3>> feed/20270109_0804
survey 1 feed
expect_text '20270109_0800 to 20270109_0803 (4 files)'
expect_text '(20270109_0804): still being written'
exec 3>&-

# A file that was just written is left out too, though nobody has it open.
touch feed/20270109_0804
survey 1 feed
expect_text '(20270109_0804): still being written'

# A named pipe mustn't hang the survey, and a link isn't followed.
rm feed/20270109_0801 feed/20270109_0803
mkfifo feed/20270109_0801
ln -s 20270109_0800 feed/20270109_0803
survey 3 feed --settle 0s
expect_text "(20270109_0801): can't be read"
expect_text "(20270109_0803): can't be read"

# A name needn't be UTF-8.
mkdir latin
for minute in 0 1 2 3; do echo "seq=$minute 5" > "latin/$(printf '\260')C_20270109_080$minute"; done
survey 1 latin --settle 0s
expect_text '(4 files)'

# A report that was lost isn't a verdict.
code=0
"$PROGRAM" latin > /dev/full 2> out || code=$?
[ "$code" = 4 ] || { echo "a lost report gave exit code $code"; exit 1; }

# Nor is a baseline that was lost.
mkdir good
for minute in $(seq 10 21); do echo "$minute" > "good/20270109_08$minute"; done
code=0
"$PROGRAM" --learn --settle 0s good > /dev/full 2> out || code=$?
[ "$code" = 4 ] || { echo "a lost baseline gave exit code $code"; exit 1; }

# A sensor's name comes back from a baseline though it isn't UTF-8.
degrees=$(printf '\260')C
mkdir "$degrees"
for minute in $(seq 10 21); do echo "$minute" > "$degrees/20270109_08$minute"; done
"$PROGRAM" --learn --settle 0s "$degrees" > plant.jsonl
"$PROGRAM" --baseline plant.jsonl --settle 0s "$degrees" > out
expect_text 'Judged 12 files'

# A row has the folder's own bytes.
"$PROGRAM" --usable --settle 0s "$degrees" > out
printf 'folder,from,to,files\n%s,2027-01-09 08:10:00,2027-01-09 08:21:00,12\n' "$degrees" | cmp - out

# Rows that were lost aren't a verdict either.
code=0
"$PROGRAM" --usable --settle 0s good > /dev/full 2> out || code=$?
[ "$code" = 4 ] || { echo "lost rows gave exit code $code"; exit 1; }
