#!/bin/sh
# Runs $PROGRAM again and again while one visit is corrected without pause. The folder is large, so
# the kernel lists it in several pieces, and a correction can come between two of them.
set -eu

header=stake,time,exposed_cm,extended_to_cm
sheet() { printf '%s\n%s\n' "$header" "$2" > "sheets/$1"; }

# Renames the visit's sheet to its next revision, for as long as the file `busy` is there.
keep_correcting() {
  revision=1
  while [ -e busy ]; do
    mv "sheets/2026-07-05_north_r$revision.csv" "sheets/2026-07-05_north_r$((revision + 1)).csv"
    revision=$((revision + 1))
  done
}

mkdir sheets
for party in $(seq 1500); do sheet "2026-06-01_party$party.csv" "P$party,09:30,100,"; done
sheet 2026-07-01_north.csv S1,09:30,100,
sheet 2026-07-05_north_r1.csv S1,09:30,120,220
sheet 2026-07-15_north.csv S1,09:30,290,

touch busy
trap 'rm busy; wait' EXIT
keep_correcting &

for run in $(seq 150); do
  code=0
  "$PROGRAM" --once sheets out 2> log || code=$?

  # These are the exit code, S1's melt and gaps, and the number of warnings.
  outcome="$code $(grep ^S1, out/summary.csv | cut -d , -f 5,7) $(grep -c '^warn: ' log || true)"
  case "$outcome" in
    '0 90.0,0 0' | '3 0.0,1 1') ;;
    *) echo "run $run gave $outcome"; cat log; exit 1 ;;
  esac
done
