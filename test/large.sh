#!/bin/sh
# Runs $PROGRAM on a season far larger than a real one: 3,360 sheets with 336,000 readings. Each
# stake melts 2 cm a visit, and gets a new section at every tenth.
set -eu

mkdir sheets
awk 'BEGIN {
  for (party = 0; party < 10; party++) {
    exposed = 100
    for (visit = 0; visit < 336; visit++) {
      file = sprintf("sheets/2026-%02d-%02d_party%d.csv", 1 + int(visit / 28), 1 + visit % 28, party)
      after = visit % 10 == 9 ? exposed + 100 : ""
      print "stake,time,exposed_cm,extended_to_cm" > file
      for (stake = 0; stake < 100; stake++) print "P" party "-" stake ",12:00," exposed "," after > file
      close(file)
      exposed = (after == "" ? exposed : after) + 2
    }
  }
}'

"$PROGRAM" --once sheets out 2> log
[ "$(cat log)" = 'info: wrote the melt table stakes=1000' ]
[ "$(wc -l < out/melt.csv)" -eq 336001 ]
[ "$(grep -c ',2.0,2.00,670.0,0,,2026-12-28_' out/melt.csv)" -eq 1000 ]
