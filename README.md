# stakewatch

stakewatch works out how much a glacier has melted, from the sheets that field crews fill in.

A *stake* is a pole that's drilled into the ice. As the ice melts, more of the stake is exposed, so the
melt over an *interval*, from one reading of a stake to the next, is how much the exposed length grew.
When a stake has melted out too far, the crew drills it deeper or adds a section. That's an *extension*.
It changes the exposed length with no melt at all, so the next interval is measured from the new length.

Each crew, or *party*, writes a *sheet* for each day's visit, and its tablet syncs that into a shared
folder. stakewatch watches the folder, and keeps two tables up to date as sheets arrive or are corrected.

## A first run
The folder `example` has three visits to stakes S1 and S2, and a list of the stakes. The sheet for 5 July
was corrected, so its second revision, `2026-07-05_north_r2.csv`, replaces the first. It says that S2 was
found at 188 cm, and drilled deeper to leave 40 cm exposed:

    stake,time,exposed_cm,extended_to_cm,note
    S1,09:30,121.5,,
    S2,10:15,188,40,drilled deeper

From the top of this project, build the program and run it once:

    stet build -o tmp/stakewatch
    tmp/stakewatch --once example tmp/results

It writes each reading, with the interval that ends there, to `tmp/results/melt.csv`:

    stake,time,exposed_cm,extended_to_cm,since,days,melt_cm,cm_per_day,cumulative_cm,gaps,flag,sheet,line
    S1,2026-07-01 09:00:00,100.0,,,,,,0.0,0,,2026-07-01_north.csv,2
    S1,2026-07-05 09:30:00,121.5,,2026-07-01 09:00:00,4.02,21.5,5.35,21.5,0,,2026-07-05_north_r2.csv,2
    S1,2026-07-09 14:00:00,244.0,,2026-07-05 09:30:00,4.19,122.5,29.25,144.0,0,melt_too_fast,2026-07-09_south.csv,2
    S2,2026-07-01 09:40:00,160.0,,,,,,0.0,0,,2026-07-01_north.csv,3
    S2,2026-07-05 10:15:00,188.0,40.0,2026-07-01 09:40:00,4.02,28.0,6.96,28.0,0,,2026-07-05_north_r2.csv,3
    S2,2026-07-09 14:30:00,66.5,,2026-07-05 10:15:00,4.18,26.5,6.34,54.5,0,,2026-07-09_south.csv,3

S2's last interval runs from 40 cm to 66.5 cm, so it's 26.5 cm of melt, and the extension adds nothing.
Each stake's total goes to `tmp/results/summary.csv`:

    stake,zone,first,last,melt_cm,water_mm,gaps,suspect,unchecked
    S1,TONGUE,2026-07-01 09:00:00,2026-07-09 14:00:00,144.0,1253,0,1,2
    S2,TONGUE,2026-07-01 09:40:00,2026-07-09 14:30:00,54.5,490,0,0,2

It also prints this to standard error, where all its warnings go:

    warn: implausible melt rate stake="S1" from="2026-07-05_north_r2.csv:2" to="2026-07-09_south.csv:2" flag="melt_too_fast" melt_cm=122.5 cm_per_day=29.25
    info: wrote the melt table stakes=2

The example has that mistake on purpose. S1 went from 121.5 cm to 244 cm in four days, which is 29 cm a
day, and the limit is 20. That's how it looks when a crew adds a 100 cm section and doesn't note it. The
program can't know the cause, so it counts the interval and flags it for someone to check.

To keep the tables up to date until you press Ctrl-C, leave out `--once`:

    tmp/stakewatch example tmp/results

The first folder is called SHEETS below, and the second OUT. `--help` lists the options.

## Sheets
A sheet is a CSV file named for its day and party, such as `2026-07-05_north.csv`. A party's name
has only digits and letters, of any alphabet, with their accents and vowel signs. Case doesn't matter
in the name of a party, a stake or a zone, and `I`, `ı`, `İ` and `i` are one letter, shown as `I`.

A sheet needs the columns `stake`, `time`, `exposed_cm` and `extended_to_cm`, in any order, and any
others but `struck` are ignored. No two may have the same heading. It must end with a line break (LF
or CRLF), or it's taken to be cut short, and is unreadable.

`exposed_cm` is the length as the crew found it. If they then drill the stake deeper or add a
section, `extended_to_cm` is the length exposed right afterward, or `?` if nobody measured it. It's
never the amount that was added. **Leave the cell empty for no extension, and write 0.1 for a stake
that was drilled flush.** A zero could mean either, so there it's a bad length. An `exposed_cm` of 0
is good. A row with neither length is skipped, as a stake that wasn't reached, whatever its name or note.

Every time is on the sheet's own day, so a reading after midnight belongs on the next day's sheet.

To correct a sheet, overwrite its highest revision, or add `2026-07-05_north_r2.csv`, then `_r3` and so
on. The highest revision replaces the whole visit. It may arrive at any moment, so long as it's there
before the old one is removed. A run that finds the sheet gone as it reads says so, and counts no melt
over that day.

## Days that are held back
Whatever can't be read may note an extension. So it's reported, and its day is *held back*: no interval
that touches that day is counted, and each leaves a *gap* in its stake's total until the file is mended.
- A row with a bad time or length holds back the day for its own stake. The sheet's other rows are used.
- A row with no readable stake holds back the day for every stake.
- So does a sheet that's unreadable as a whole, and none of its rows are used.

A CSV file that isn't named as a sheet or as the list is unreadable, and none of its rows are used. If
its name has a date that's written year first, such as `20260705` or `2026-7-5`, that day is held back.

## Striking out a reading
If a reading is plainly wrong, add a column headed `struck` to its sheet, anywhere, and put `x` in
its row. Every other row needs an empty cell there.

    stake,time,exposed_cm,extended_to_cm,struck
    S1,09:30,212.5,,x
    S2,10:15,188,40,

The row is left out of both tables, so S1's interval runs from its row before to its row after. It
gets no warning, even if its cells can't be read or its stake isn't listed. Case and spaces don't
matter, but any other mark, such as `no`, is reported like a bad length.

**An extension can't be struck out,** or it would pass for melt. If S2's row were struck, it would
lose its 188 but stay in melt.csv. The interval before it would be `not_measured`, and the next would
run from 40. Such a row is only left out if no interval touches it, or if an unstruck row notes an
extension for the same stake and time. So to replace a wrong `extended_to_cm`, strike the row and
write it again for the same time, with the right length or `?`. If a struck extension has a bad time,
or a stake that's unreadable or unlisted, it's reported and holds back its day, like any other row.

If unstruck rows note an extension for that stake and day, on any sheet, but none at the struck one's
time, nobody can tell whether that's one extension or two. The struck row is then reported like a bad
length, with the words `same time`, and none of the stake's melt is counted over that day. To clear it:
- If it was one extension, give both rows the same time, or delete the struck row.
- If there were two, write the struck one again, unstruck, for its own time. Leave `exposed_cm` empty
  if it isn't known.

## The list of stakes
The folder may have a list, in a file named exactly `stakes.csv`. It's watched like a sheet.

    stake,zone,also,density
    S1,tongue,S01;S 1,870

Only `stake` is required, and other columns and empty rows are ignored. A `zone` is a part of the
glacier whose stakes should melt alike. `also` has other spellings, separated by `;`, and a row under
one is the listed stake's. `density` is that of the ice, which turns melt into water. It's a whole
number from 1 to 1000 kg/m³, and is 900 if it's blank. Spellings and zones follow the rules for a
stake's name.

A row for a stake that isn't listed is reported, and no stake's melt is counted over its day. If the
list can't be read, or has a bad cell or a name twice, it's reported, names are taken as typed, and no
melt is counted at all.

## The melt table
`melt.csv` has a row for each row of the current sheets that isn't struck out, by stake and then by
time. Each has the interval that ends there (`since`, `days`, `melt_cm`, `cm_per_day`), the stake's
`cumulative_cm`, and the `sheet` and `line` that it came from. `gaps` is the number of intervals so far
that weren't counted, so a total is complete only if that's 0.

| `flag` | Meaning | Counted |
|-|-|-|
| `melt_too_fast` | More than `--max-melt` (20 cm) a day, plus `--tolerance` (2 cm) | yes |
| `gain_too_fast` | The surface rose more than `--max-gain` (5 cm) a day, plus the tolerance | yes |
| `unlike_zone` | Not too fast, but too far from what its neighbors melted | yes |
| `repeat` | The row says the same as the one before, for the same time | once |
| `not_measured` | The length at one end of the interval is missing | no |
| `conflict` | Two rows for the same stake and time disagree | no |
| `unreadable` | The interval touches a day that's held back, or the list can't be read | no |

A counted interval that starts and ends on different days is compared with its neighbors, if it has
three or more. Those are the other stakes of its zone that have a row on both days, and no gap between
their last rows on each. It's `unlike_zone` if its melt differs from the median of theirs by more than
`--max-spread` (30 cm) plus a quarter of the median's size. That doesn't change the exit code.

## The summary
`summary.csv` has a row for each stake in melt.csv or in a readable list, in the same order. A stake
with no rows has only its `stake` and `zone`.

| Column | Meaning |
|-|-|
| `first`, `last` | The times of its first and last rows |
| `melt_cm`, `gaps` | Its last row's total and gaps |
| `water_mm` | `melt_cm` × density ÷ 100, to the nearest whole number, with halves to even |
| `suspect` | How many of its intervals are too fast or `unlike_zone` |
| `unchecked` | How many of its counted intervals weren't compared with neighbors |

Each table is replaced in one step, melt.csv first. So the summary is behind for a moment, or until
the next try if a crash or a failing disk comes between the two.

## Exit codes
- It's 0 if `--once` wrote the tables, and none of the cases below applies. A flagged rate or a conflict
  doesn't change that.
- It's 1 if a folder can't be used, or changes too fast for `--once` to list it.
- It's 2 for a wrong command line.
- It's 3 if `--once` wrote the tables but couldn't use the list or all of a sheet, met a stake that isn't
  listed, or left out a CSV file because of its name. A temporary file, or one that a higher revision
  replaced, doesn't count.

## What can still go unnoticed
Each of these can leave a wrong total with no gap, and it's flagged only if its rate is impossible or
it's unlike its zone.
- **A sheet that's cut just after a line break.** It looks whole, and its later rows are lost.
- **An extension in a file that's missing, undated or not CSV.** An undated CSV file makes `--once`
  exit with 3, and a file that isn't CSV gets a warning, but neither holds back any melt. A misnamed
  file with several dates holds back only one of them.
- **One listed name typed for another,** or a spelling that's listed under the wrong stake. The row goes
  to that other stake, and takes its extension with it.
- **Any mistyped stake, if there's no list.** `S 1` for `S1` starts a new stake. Nothing is said if the
  list is missing or has been removed, and `Stakes.csv` is only reported as misnamed.
- **A mistyped party.** `_north2.csv` is a second party's sheet, so both versions count.
- **A correction that has only the corrected row.** It replaces the whole visit, so the other rows go,
  along with their extensions.
- **A row that's all in one cell, or has only a note.** `S1;09:30;120;220,,,` has neither length, and nor
  does a row that just says `added 1 m`. Each is skipped, as a stake that wasn't reached.
- **The amount added, under `extended_to_cm`.** `120,100` for a new 100 cm section is taken to mean that
  100 cm was left exposed, and not 220.
- **A sheet that's named for the wrong day.** Its readings and extensions all move to that day.
- **An unnoted extension of half or more of a zone.** It moves the median, so the extended stakes can
  pass, and the sound ones may be flagged in their place.
- **An unnoted extension that's within the limit, or in an `unchecked` interval.** The limit grows with
  the median, so a long interval can hide a whole section.
- **A correction that's overwritten, or made to a replaced revision.** A stale tablet can sync the old
  sheet over it. Once there's an `_r2`, an edit of the first file is ignored with no warning.
- **Two corrections of one visit within a tick of the folder's clock, where there are no events,** as on
  a network share. If both come just as a run lists the folder, that run can miss the visit.

A misspelled heading in the list is just another column. So `densty` leaves every stake at 900, and
`zones` leaves every interval unchecked. Likewise, an `x` under a sheet's `struk` strikes nothing out.

## What's proved, and what's tested
These promises are proved, which means that they hold for any readings, once the files have been read:
- **An extension that was read for a stake never counts as that stake's melt,** even if its row is struck.
- **A corrected sheet replaces the earlier one.** The readings of both are never used together.
- **A stake's total is the sum of its intervals.** If it has no gaps, the readings are right and every
  extension is noted, it's all that the ice lost between the stake's first and last rows.
- **The order in which the files are found changes no melt or total.**
- **A counted interval with an impossible rate is always flagged.**

Finding and reading the files, telling their visits from their names, writing out the tables and
watching the folder are for the most part only tested. The rest of this section says just where the
line falls.

The proofs start from what was read, and end at the values in a table's row. So a mistake in reading
a file, such as a missed extension or a bad sheet that's taken for good, is caught only by the tests,
apart from the four rules that follow. The proofs are about runs that don't panic or run out of memory.

This is proved of reading a file:
- A sheet that doesn't end with a line break gives no rows, and counts as unreadable for every stake.
- A list that doesn't end with a line break is unreadable.
- A row is taken for struck only if it's marked `x`, and then its exposed length isn't kept. If it has
  anything under `extended_to_cm`, it's read as an extension or reported. If not, it's skipped.
- Only `stakes.csv` is taken for the list. Any other CSV file that isn't temporary is taken for a sheet
  or for a misnamed one, and no other file is.

This is proved of putting the sheets together:
- One version of each visit is chosen. It has the highest revision, or in a tie, the name that sorts last.
- Each unstruck row that was read from those sheets is in its own stake's history once. With a readable
  list, that's the stake that its name is listed for.
- A struck row that notes an extension is in the history exactly when an interval between unstruck rows
  would touch it, and no unstruck row notes an extension for that stake and day. Histories have no
  other rows.
- If unstruck rows note an extension on a struck one's day, but none at its time, there's a warning,
  none of the stake's melt is counted over that day, and `--once` doesn't exit with 0.
- A row of either kind whose stake isn't in a readable list is in no history. No stake's melt is
  counted over its day, and `--once` doesn't exit with 0.
- Whichever rows are struck, no counted interval runs over an extension that was read for its stake.
- No melt is counted over a day on which an unreadable row or sheet may be about the stake, or over the
  day that was read from a misnamed file's name. Each gets a warning, and holds back no other interval.
- With an unreadable list, no melt is counted, there's a warning, and `--once` doesn't exit with 0.
- As long as the list is readable, its zones and densities change no melt, total or gap.
- `--once` doesn't exit with 0 if it finds a misnamed CSV file, or a tie for a visit's highest revision.
- The order in which the files are found changes no melt, total or warning.

This is proved of each stake's history, which is its rows in the order of time:
- An interval's melt runs from the length after any extension at one row to the length before any
  at the next. So if the readings are right and every extension is noted, it's just what the ice lost.
- An interval is counted unless it takes no time, lacks a length, has conflicting rows at one end,
  or touches a day that's held back. Its flag says which.
- Cumulative melt is the sum of the interval melts, and `gaps` is the number of intervals that are
  flagged `not_measured`, `conflict` or `unreadable`.
- If `gaps` is 0, the readings are right and every extension is noted, the total is all that the ice
  lost between the stake's first and last rows. An unreadable sheet from an earlier or later day adds
  no gap, so check `first` and `last` too.
- A history is in the order of time, and is the same in whatever order its rows arrived.
- A counted interval is flagged as too fast, with a warning, exactly when it's past a limit by more
  than the tolerance.
- Any other counted interval is flagged `unlike_zone`, with a warning, exactly when it's too far from
  the median that was found for it. Finding the neighbors and their median is only tested.
- A row of melt.csv is given the melt, total, gaps and flag that its history has for it.
- The summary has each stake that has rows, with the total and gaps of its last row, and has no other
  total. Water is rounded to the nearest millimeter, with halves to even.

This is proved of using the disk:
- A sheet or the list is checked for a writer before and after it's read, and isn't used if one is
  seen. Linux only shows a writer for a local file, and only to the file's owner or root.
- If `stakes.csv` is found in the folder, the sheets are never treated as if there were no list.
- A rebuild that succeeds has saved each table, or has found that same table already on the disk.
- Once it's running, the watcher only gives up if its latest check said that SHEETS is gone. That check
  itself is only tested.
- Apart from making and locking the output folder, the program only changes a file by the library's
  `io.save`, which replaces it in a single step.

These things are only tested:
- Finding the files, even as they're being replaced, and which day, party and revision a name gives.
- Which names are the same, whatever their case.
- The rest of reading a sheet or the list: splitting it into rows, its names, times and lengths,
  whether an unstruck row notes an extension, which stake a spelling is listed for, and what a bad
  mark does.
- That a good file is accepted, and that one counts as unreadable if it's broken, too large, a link,
  still being written or may not be opened.
- That the proved code is handed each sheet as it was read from the disk, under the list's names, and
  the limits as they were given on the command line.
- The tables' other columns, which density is used, and that every row is written, in order, to the
  right file. Also what a warning says, and that it reaches the log.
- Watching, following a link, retrying, the lock, the rest of the exit codes, and that each table is
  whole after a crash.

The tests compare every column of both tables, the warnings and the exit code with a plain model, on
seasons with many faults at once. They also run the watcher on a simulated machine, through power
cuts and a failing disk, and scripts run it on real files. A season of 336,000 readings takes about
0.6 s and 160 MB to rebuild, even with its 1,000 stakes in one zone.

A length or a density is checked against its range as it's read. An overflow, or an index out of range,
would stop the program and leave the last tables.

## Working on it
`stet prove` checks the proofs, and `stet test --scripts` runs the tests. [NOTES.md](NOTES.md) has the
rules that must always hold, and the finer ones that this page leaves out.

In `src`, `watcher` and `folders` use the disk, `sheet` and `stake_list` read a file, `season` puts
the files together, and `history` works out one stake's melt. Then `report`, `summary` and `alerts`
give the tables and the warnings. A module's own tests are beside it. Those in `src/scenes` run the
whole program on a simulated machine, with the helpers in `src/testing`, and the scripts in `test` run
it on real files.
