#!/bin/sh
# Runs $PROGRAM on a season far larger than a real one: 3,360 sheets with 336,000 readings. Each
# stake melts 2 cm a visit, and gets a new section at every tenth.
set -eu

mkdir sheets
awk 'BEGIN {
  for (party = 0; party < 10; party++) {
    exposed = 100
    for (visit = 0; visit < 336; visit++) {
      file = sprintf("sheets/2026-%02d-%02d_party%d.csv", 1 + int(visit / 28), 1 + visit % 28, party)
      after = visit % 10 == 9 ? exposed + 100 : ""
      print "stake,time,exposed_cm,extended_to_cm" > file
      for (stake = 0; stake < 100; stake++) print "P" party "-" stake ",12:00," exposed "," after > file
      close(file)
      exposed = (after == "" ? exposed : after) + 2
    }
  }
}'

"$PROGRAM" --once sheets out 2> log
[ "$(cat log)" = 'info: wrote the melt table stakes=1000' ]
[ "$(wc -l < out/melt.csv)" -eq 336001 ]
[ "$(grep -c ',2.0,2.00,670.0,0,,2026-12-28_' out/melt.csv)" -eq 1000 ]
[ "$(grep -c ',670.0,6030,0,0,335$' out/summary.csv)" -eq 1000 ]

# With all the stakes in one zone, each interval has 999 neighbors. One reading is 40 cm out.
awk 'BEGIN {
  print "stake,zone,also,density"
  for (n = 0; n < 1000; n++) print "S" n ",ice,P" int(n / 100) "-" n % 100 ",850"
}' > sheets/stakes.csv
sed -i 's/^P0-7,12:00,100,/P0-7,12:00,60,/' sheets/2026-01-01_party0.csv
"$PROGRAM" --once --max-melt 50 sheets out 2> log
[ "$(grep -c unlike_zone out/melt.csv)" -eq 1 ]
grep -q 'stake="S7".*melt_cm=42.0 median_cm=2.00' log
[ "$(grep -c ',ICE,.*,670.0,5695,0,0,0$' out/summary.csv)" -eq 999 ]

# Every row that notes a section is struck, and so is the reading that was out. No section is melt.
sed -i -e '1s/$/,struck/' -e '1!s/[0-9]$/&,x/' -e 's/,$/,,/' -e 's/^P0-7,12:00,60,,$/&x/' sheets/2026-*
"$PROGRAM" --once sheets out 2> log
[ "$(cat log)" = 'info: wrote the melt table stakes=1000' ]
[ "$(wc -l < out/melt.csv)" -eq 336000 ]
[ "$(grep -c ',ICE,.*,604.0,5134,33,0,0$' out/summary.csv)" -eq 999 ]
grep -q '^S7,ICE,2026-01-02 .*,602.0,5117,33,0,0$' out/summary.csv

# A sheet of just the largest size is read. A larger one is unreadable, however large it is.
mkdir edge
header=stake,time,exposed_cm,extended_to_cm,note
printf '%s\nA,12:00,100,,\n' "$header" > edge/2026-07-01_north.csv
printf '%s\nA,12:00,120,220,%10000000s' "$header" '' > edge/2026-07-05_north.csv
printf '%s\nA,12:00,240,,\n' "$header" > edge/2026-07-09_north.csv
truncate -s 9999999 edge/2026-07-05_north.csv
echo >> edge/2026-07-05_north.csv
"$PROGRAM" --once edge out 2> log
tail -n 1 out/melt.csv | grep -q ',40.0,0,,'

for size in 10000001 200G; do
  truncate -s "$size" edge/2026-07-05_north.csv
  code=0
  "$PROGRAM" --once edge out 2> log || code=$?
  [ "$code" = 3 ]
  grep -q 'unreadable sheet.*07-05_north.*too large' log
  tail -n 1 out/melt.csv | grep -q ',0.0,1,unreadable,'
done

# So is a list, here with 909,090 stakes.
mkdir listed
printf '%s\nS000000007,12:00,100,,\n' "$header" > listed/2026-07-01_north.csv
{ printf '%-9s\n' stake; seq -f 'S%09g' 909090; } > listed/stakes.csv
[ "$(wc -c < listed/stakes.csv)" -eq 10000000 ]
"$PROGRAM" --once listed out 2> log
[ "$(wc -l < out/summary.csv)" -eq 909091 ]

echo >> listed/stakes.csv
code=0
"$PROGRAM" --once listed out 2> log || code=$?
[ "$code" = 3 ]
grep -q 'unreadable list.*too large' log
