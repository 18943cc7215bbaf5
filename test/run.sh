#!/bin/sh
# Tries the exit codes of the built program, $PROGRAM. It runs in an empty folder.
set -eu

expect_exit() {
  expected=$1
  shift
  code=0
  "$PROGRAM" "$@" > out 2> err || code=$?
  [ "$code" = "$expected" ] || { echo "$*: exited with $code, not $expected: $(cat err)"; exit 1; }
}

expect_exit 0 --help
grep -q usage out

expect_exit 2

expect_exit 1 missing
grep -q 'no such file or folder' err

# No file is read for two loggers, whichever two they are and however the second one names it.
mkdir -p trial/logs
for log in outdoor.csv logs/a.csv logs/b.csv; do : > "trial/$log"; done
ln -s . trial/here

expect_with_third_log() {
  printf 'household,stove,kind,log\nA,jiko,new,logs/a.csv\nB,jiko,new,logs/b.csv\nB,hearth,old,%s\n' \
    "$2" > trial/stoves.csv
  expect_exit "$1" trial
}

for log in outdoor.csv logs/a.csv logs/b.csv; do
  ln -sf "$log" trial/soft.csv
  ln -f "trial/$log" trial/hard.csv
  for alias in soft.csv hard.csv "here/$log" "$log"; do
    expect_with_third_log 1 "$alias"
    grep -q 'is already' err
  done
done

# The files of two lost loggers are alike, but they aren't the same file.
cp trial/logs/a.csv trial/logs/c.csv
expect_with_third_log 0 logs/c.csv

# Nor can a row of placements.csv use one of those, or a file that another row has at that time.
expect_with_second_row() {
  printf 'household,stove,log,placed,removed\nB,jiko,logs/b.csv,,2026-03-02 12:00\nB,hearth,%s,%s,\n' \
    "$2" "$3" > trial/placements.csv
  expect_exit "$1" trial
}

printf 'household,stove,kind,log\nA,jiko,new,logs/a.csv\nB,jiko,new,\nB,hearth,old,\n' > trial/stoves.csv
for log in outdoor.csv logs/a.csv logs/b.csv; do
  ln -sf "$log" trial/soft.csv
  ln -f "trial/$log" trial/hard.csv
  for alias in soft.csv hard.csv "here/$log" "$log"; do
    expect_with_second_row 1 "$alias" '2026-03-02 11:59'
    grep -q 'placements.csv, line 3: ' err
    if [ "$log" = logs/b.csv ]; then touching=0; else touching=1; fi
    expect_with_second_row "$touching" "$alias" '2026-03-02 12:00'
  done
done
