#!/bin/sh
# Runs the built watcher, $PROGRAM, on real files, with the kernel's own events and signals.
set -eu

header=stake,time,exposed_cm,extended_to_cm
sheet() { printf '%s\n%s\n' "$header" "$2" > "sheets/$1"; }

# The cumulative melt and the flag of the table's last row.
last_row() { tail -n 1 sheets/out/melt.csv 2> /dev/null | cut -d , -f 9,11; }
last_row_is() { [ "$(last_row)" = "$1" ]; }
has_logged() { grep -q -- "$1" log; }

# This gives up well before the watcher's look once a minute, so only an event can satisfy it.
eventually() {
  for _ in $(seq 200); do
    if "$@"; then return; fi
    sleep 0.1
  done
  echo "never true: $*. The last row has: $(last_row)"
  cat log
  exit 1
}

start() {
  "$PROGRAM" sheets sheets/out 2> log &
  watcher=$!
  trap 'kill "$watcher" 2> /dev/null || true' EXIT
  eventually has_logged 'wrote the melt table'
}

expect_end() {
  code=0
  wait "$watcher" || code=$?
  trap - EXIT
  [ "$code" = "$1" ] || { echo "expected exit code $1, but got $code"; exit 1; }
}

mkdir sheets
sheet 2026-07-01_north.csv A,12:00,100,
start

# A sheet arrives by a rename, as from rsync.
sheet .incoming A,12:00,240,
mv sheets/.incoming sheets/2026-07-09_north.csv
eventually last_row_is 140.0,

# An upload stalls just before its extension's row. So far it looks like a whole sheet.
exec 3> sheets/2026-07-05_south.csv
printf '%s\n' "$header" >&3
eventually last_row_is 0.0,unreadable
eventually has_logged 'still being written'
printf 'A,12:00,120,220\n' >&3
exec 3>&-
eventually last_row_is 40.0,

# A correction overwrites a sheet, and keeps its size and time.
cp -p sheets/2026-07-09_north.csv before
sheet 2026-07-09_north.csv A,12:00,340,
touch -r before sheets/2026-07-09_north.csv
eventually last_row_is 140.0,melt_too_fast
eventually has_logged 'implausible melt rate'

# A list that's still being written holds back every interval, and the summary follows it.
exec 3> sheets/stakes.csv
printf 'stake,zone,density\nA,low,500\n' >&3
eventually last_row_is 0.0,unreadable
eventually has_logged 'unreadable list.*still being written'
exec 3>&-
eventually grep -q '^A,LOW,.*,140.0,700,0,1,2$' sheets/out/summary.csv

# A pipe isn't waited for, a link isn't followed, and a name needn't be UTF-8.
mkfifo sheets/2026-08-01_pipe.csv
ln -s ../before sheets/2026-08-02_link.csv
touch "sheets/$(printf 'caf\351\n.txt')"
eventually has_logged 'unreadable sheet.*_pipe.csv'
eventually has_logged 'unreadable sheet.*_link.csv'
eventually has_logged 'ignoring a file.*caf'

# Nor is a pipe that has taken the table's place.
rm sheets/out/melt.csv
mkfifo sheets/out/melt.csv
touch sheets/2026-07-01_north.csv
eventually has_logged 'out of date.*melt.csv'
rm sheets/out/melt.csv

# What arrives while it's stopped is found at the next start.
kill -TERM "$watcher"
expect_end 143
sheet 2026-07-09_north_r2.csv A,12:00,250,
rm log
start
last_row_is 50.0,

mv sheets moved
eventually has_logged 'no such file or folder'
expect_end 1
tail -n 1 moved/out/melt.csv | grep -q _r2.csv

# SHEETS is a link. It's pointed at a copy, and an event in the old folder makes the watcher look.
rm -r moved/out moved/*_pipe.csv log
ln -s moved sheets
start
cp -r moved copy
ln -sfn copy sheets
sheet 2026-07-09_north_r2.csv A,12:00,251,
touch moved/stakes.csv
eventually last_row_is 51.0,
sheet 2026-07-09_north_r2.csv A,12:00,252,
eventually grep -q ',52.0,260,' copy/out/summary.csv

# The old folder may go, even before the watcher has looked at the new one.
rm -r moved
cp -r copy newest
ln -sfn newest sheets
rm -r copy
sheet 2026-07-09_north_r2.csv A,12:00,253,
eventually last_row_is 53.0,
sheet 2026-07-09_north_r2.csv A,12:00,254,
eventually last_row_is 54.0,

mv newest gone
expect_end 1
