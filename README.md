# stakewatch

Watches the folder that field tablets sync into, and keeps a table of each stake's melt as sheets
arrive or are corrected. A reading just after a stake extension never counts as melt.

    stet build -o tmp/stakewatch
    tmp/stakewatch --once example tmp/results    # writes tmp/results/melt.csv, and exits
    tmp/stakewatch example tmp/results           # keeps it up to date until Ctrl-C

Warnings go to standard error. The exit code is 1 if a folder can't be used, 2 for a wrong command
line, and 3 if `--once` wrote the table but couldn't read all of a sheet.

## Sheets
A sheet is a CSV file named for its day and party, such as `2026-07-05_north.csv`. A party's name
has only letters and digits. To correct a sheet, overwrite it, or add `2026-07-05_north_r2.csv`, then
`_r3` and so on. The highest revision replaces the whole visit.

    stake,time,exposed_cm,extended_to_cm,note
    S1,09:30,121.5,,
    S2,10:15,188,40,drilled deeper

`exposed_cm` is the length as the crew found it. If they then drill the stake deeper or add a
section, `extended_to_cm` is the length exposed right afterward, or `?` if nobody measured it. The
first four columns are required, in any order, and others are ignored.

## The melt table
`melt.csv` has a row for each row of the current sheets, by stake and then by time. Each has the
interval that ends there (`since`, `days`, `melt_cm`, `cm_per_day`), the stake's `cumulative_cm`, and
the `sheet` and `line` that it came from. `gaps` is the number of intervals so far that weren't
counted, so a total is complete only if that's 0.

| `flag` | Meaning | Counted |
|-|-|-|
| `melt_too_fast` | More than `--max-melt` (20 cm) a day, plus `--tolerance` (2 cm) | yes |
| `gain_too_fast` | The surface rose more than `--max-gain` (5 cm) a day, plus the tolerance | yes |
| `repeat` | The row says the same as the one before, for the same time | once |
| `not_measured` | The length at one end of the interval is missing | no |
| `conflict` | Two rows for the same stake and time disagree | no |
| `unreadable` | A row or sheet of those days can't be read, and may note an extension | no |

## What's proved, and what's tested
Proved, for any readings of a stake:
- An interval's melt runs from the length after any extension at one stop to the length before any
  at the next. So if the readings are right and every extension is noted, it's just what the ice lost.
- An interval is counted unless it takes no time, lacks a length, has conflicting rows at one end,
  or touches a day that was marked unreadable.
- Cumulative melt is the sum of the interval melts.
- A history has each reading once, in the order of time, and in the same order however the readings
  were given.
- A counted interval is judged too fast exactly when it's past a limit by more than the tolerance.

It's also proved that one version of each visit is chosen, and that it has the highest revision.

The rest is only tested: reading names and sheets, using just the chosen versions, marking the
unreadable days, writing the table and the log, and watching. The whole program is compared with a
plain model on a simulated machine, through power cuts, and scripts run it on real files. A season
of 336,000 readings takes about 0.6 s and 150 MB to rebuild.
