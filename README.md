# stakewatch

Watches the folder that field tablets sync into, and keeps a table of each stake's melt as sheets
arrive or are corrected. A reading just after a stake extension never counts as melt.

    stet build -o tmp/stakewatch
    tmp/stakewatch --once example tmp/results    # writes melt.csv and summary.csv there, and exits
    tmp/stakewatch example tmp/results           # keeps them up to date until Ctrl-C

Warnings go to standard error. The exit code is 1 if a folder can't be used, or changes too fast for
`--once` to list it, and 2 for a wrong command line. It's 3 if `--once` wrote the tables but couldn't
read the list or all of a sheet, met a stake that isn't listed, or left out a CSV file because of its
name. A temporary file, or one that a higher revision replaced, doesn't count.

## Sheets
A sheet is a CSV file named for its day and party, such as `2026-07-05_north.csv`. A party's name
has only digits and letters, of any alphabet, with their accents and vowel signs. Case doesn't matter
in the name of a party, a stake or a zone, and `I`, `ı`, `İ` and `i` are one letter, shown as `I`.

To correct a sheet, overwrite its highest revision, or add `2026-07-05_north_r2.csv`, then `_r3` and so
on. The highest revision replaces the whole visit. It may arrive at any moment, so long as it's there
before the old one is removed. A run that finds the sheet gone as it reads says so, and counts no melt
over that day.

Any other CSV file but the list is reported as unreadable, and none of its rows are used. If its name
has a date that's written year first, such as `20260705` or `2026-7-5`, no melt is counted over that day.

    stake,time,exposed_cm,extended_to_cm,note
    S1,09:30,121.5,,
    S2,10:15,188,40,drilled deeper

`exposed_cm` is the length as the crew found it. If they then drill the stake deeper or add a
section, `extended_to_cm` is the length exposed right afterward, or `?` if nobody measured it. It's
never the amount that was added. **Leave the cell empty for no extension, and write 0.1 for a stake
that was drilled flush.** A zero could mean either, so there it's a bad length. An `exposed_cm` of 0
is good.

The first four columns are required, in any order, and any others but `struck` are ignored. No two may
have the same heading. A sheet must end with a line break (LF or CRLF), or it's taken to be cut short,
and is unreadable.

Every time is on the sheet's own day, so a reading after midnight belongs on the next day's sheet.

## Striking out a reading
If a reading is plainly wrong, add a column headed `struck` to its sheet, anywhere, and put `x` in
its row. Every other row needs an empty cell there.

    stake,time,exposed_cm,extended_to_cm,struck
    S1,09:30,212.5,,x
    S2,10:15,188,40,

The row is left out of both tables, so S1's interval runs from its row before to its row after. It
gets no warning, even if its cells can't be read or its stake isn't listed. Case and spaces don't
matter, but any other mark, such as `no`, is reported like a bad length.

**An extension can't be struck out,** or it would pass for melt. If S2's row were struck, it would
lose its 188 but stay in melt.csv. The interval before it would be `not_measured`, and the next would
run from 40. Such a row is only left out if no interval touches it, or if an unstruck row notes an
extension for the same stake and time. So to replace a wrong `extended_to_cm`, strike the row and
write it again for the same time, with the right length or `?`. If a struck extension has a bad time,
or a stake that's unreadable or unlisted, it's reported and holds back its day, like any other row.

If unstruck rows note an extension for that stake and day, on any sheet, but none at the struck one's
time, nobody can tell whether that's one extension or two. The struck row is then reported like a bad
length, with the words `same time`, and none of the stake's melt is counted over that day. To clear it:
- If it was one extension, give both rows the same time, or delete the struck row.
- If there were two, write the struck one again, unstruck, for its own time. Leave `exposed_cm` empty
  if it isn't known.

## The list of stakes
The folder may have a list, in a file named exactly `stakes.csv`. It's watched like a sheet.

    stake,zone,also,density
    S1,tongue,S01;S 1,870

Only `stake` is required, and other columns and empty rows are ignored. `also` has other spellings,
separated by `;`, and a row under one is the listed stake's. `density` is a whole number from 1 to
1000 kg/m³, and is 900 if it's blank. Spellings and zones follow the rules for a stake's name.

A row for a stake that isn't listed is reported, and no stake's melt is counted over its day. If the
list can't be read, or has a bad cell or a name twice, it's reported, names are taken as typed, and no
melt is counted at all.

## The melt table
`melt.csv` has a row for each row of the current sheets that isn't struck out, by stake and then by
time. Each has the interval that ends there (`since`, `days`, `melt_cm`, `cm_per_day`), the stake's
`cumulative_cm`, and the `sheet` and `line` that it came from. `gaps` is the number of intervals so far
that weren't counted, so a total is complete only if that's 0.

| `flag` | Meaning | Counted |
|-|-|-|
| `melt_too_fast` | More than `--max-melt` (20 cm) a day, plus `--tolerance` (2 cm) | yes |
| `gain_too_fast` | The surface rose more than `--max-gain` (5 cm) a day, plus the tolerance | yes |
| `unlike_zone` | Not too fast, but too far from what its neighbors melted | yes |
| `repeat` | The row says the same as the one before, for the same time | once |
| `not_measured` | The length at one end of the interval is missing | no |
| `conflict` | Two rows for the same stake and time disagree | no |
| `unreadable` | The list, or a row or sheet of those days, can't be used, and may note an extension | no |

A counted interval that starts and ends on different days is compared with its neighbors, if it has
three or more. Those are the other stakes of its zone that have a row on both days, and no gap between
their last rows on each. It's `unlike_zone` if its melt differs from the median of theirs by more than
`--max-spread` (30 cm) plus a quarter of the median's size. That doesn't change the exit code.

## The summary
`summary.csv` has a row for each stake in melt.csv or in a readable list, in the same order. A stake
with no rows has only its `stake` and `zone`.

| Column | Meaning |
|-|-|
| `first`, `last` | The times of its first and last rows |
| `melt_cm`, `gaps` | Its last row's total and gaps |
| `water_mm` | `melt_cm` × density ÷ 100, to the nearest whole number, with halves to even |
| `suspect` | How many of its intervals are too fast or `unlike_zone` |
| `unchecked` | How many of its counted intervals weren't compared with neighbors |

Each table is replaced in one step, melt.csv first. So the summary is behind for a moment, or until
the next try if a crash or a failing disk comes between the two.

## What can still go unnoticed
Each of these can leave a wrong total with no gap, and it's flagged only if its rate is impossible or
it's unlike its zone.
- **A sheet that's cut just after a line break.** It looks whole, and its later rows are lost.
- **An extension in a file that's missing, undated or not CSV.** An undated CSV file makes `--once`
  exit with 3, and a file that isn't CSV gets a warning, but neither holds back any melt. A misnamed
  file with several dates holds back only one of them.
- **One listed name typed for another,** or a spelling that's listed under the wrong stake. The row goes
  to that other stake, and takes its extension with it.
- **Any mistyped stake, if there's no list.** `S 1` for `S1` starts a new stake. Nothing is said if the
  list is missing or has been removed, and `Stakes.csv` is only reported as misnamed.
- **A mistyped party.** `_north2.csv` is a second party's sheet, so both versions count.
- **A correction that has only the corrected row.** It replaces the whole visit, so the other rows go,
  along with their extensions.
- **A row that's all in one cell, or has only a note.** `S1;09:30;120;220,,,` has neither length, and nor
  does a row that just says `added 1 m`. Each is skipped, as a stake that wasn't reached.
- **The amount added, under `extended_to_cm`.** `120,100` for a new 100 cm section is taken to mean that
  100 cm was left exposed, and not 220.
- **A sheet that's named for the wrong day.** Its readings and extensions all move to that day.
- **An unnoted extension of half or more of a zone.** It moves the median, so the extended stakes can
  pass, and the sound ones may be flagged in their place.
- **An unnoted extension that's within the limit, or in an `unchecked` interval.** The limit grows with
  the median, so a long interval can hide a whole section.
- **A correction that's overwritten, or made to a replaced revision.** A stale tablet can sync the old
  sheet over it. Once there's an `_r2`, an edit of the first file is ignored with no warning.
- **Two corrections of one visit within a tick of the folder's clock, where there are no events,** as on
  a network share. If both come just as a run lists the folder, that run can miss the visit.

A misspelled heading in the list is just another column. So `densty` leaves every stake at 900, and
`zones` leaves every interval unchecked. Likewise, an `x` under a sheet's `struk` strikes nothing out.

## What's proved, and what's tested
The proofs start from what was read, and end at the values in a table's row. So a mistake in reading
a file, such as a missed extension or a bad sheet that's taken for good, is caught only by the tests,
apart from the first four rules below. The proofs are about runs that don't panic or run out of memory.

Proved, of reading a file:
- A sheet that doesn't end with a line break gives no rows, and counts as unreadable for every stake.
- A list that doesn't end with a line break is unreadable.
- A row is taken for struck only if it's marked `x`, and then its exposed length isn't kept. If it has
  anything under `extended_to_cm`, it's read as an extension or reported. If not, it's skipped.
- Only `stakes.csv` is taken for the list. Any other CSV file that isn't temporary is taken for a sheet
  or for a misnamed one, and no other file is.

Proved, of putting the sheets together:
- One version of each visit is chosen. It has the highest revision, or in a tie, the name that sorts last.
- Each unstruck row that was read from those sheets is in its own stake's history once. With a readable
  list, that's the stake that its name is listed for.
- A struck row that notes an extension is in the history exactly when an interval between unstruck rows
  would touch it, and no unstruck row notes an extension for that stake and day. Histories have no
  other rows.
- If unstruck rows note an extension on a struck one's day, but none at its time, there's a warning,
  none of the stake's melt is counted over that day, and `--once` doesn't exit with 0.
- A row of either kind whose stake isn't in a readable list is in no history. No stake's melt is
  counted over its day, and `--once` doesn't exit with 0.
- Whichever rows are struck, no counted interval runs over an extension that was read for its stake.
- No melt is counted over a day on which an unreadable row or sheet may be about the stake, or over the
  day that was read from a misnamed file's name. Each gets a warning, and holds back no other interval.
- With an unreadable list, no melt is counted, there's a warning, and `--once` doesn't exit with 0.
- As long as the list is readable, its zones and densities change no melt, total or gap.
- `--once` doesn't exit with 0 if it finds a misnamed CSV file, or a tie for a visit's highest revision.
- The order in which the files are found changes no melt, total or warning.

Proved, of each stake's history:
- An interval's melt runs from the length after any extension at one row to the length before any
  at the next. So if the readings are right and every extension is noted, it's just what the ice lost.
- An interval is counted unless it takes no time, lacks a length, has conflicting rows at one end,
  or touches a day that's held back. Its flag says which.
- Cumulative melt is the sum of the interval melts, and `gaps` is the number of intervals that are
  flagged `not_measured`, `conflict` or `unreadable`.
- If `gaps` is 0, the readings are right and every extension is noted, the total is all that the ice
  lost between the stake's first and last rows. An unreadable sheet from an earlier or later day adds
  no gap, so check `first` and `last` too.
- A history is in the order of time, and is the same in whatever order its rows arrived.
- A counted interval is flagged as too fast, with a warning, exactly when it's past a limit by more
  than the tolerance.
- Any other counted interval is flagged `unlike_zone`, with a warning, exactly when it's too far from
  the median that was found for it. Finding the neighbors and their median is only tested.
- A row of melt.csv is given the melt, total, gaps and flag that its history has for it.
- The summary has each stake that has rows, with the total and gaps of its last row, and has no other
  total. Water is rounded to the nearest millimeter, with halves to even.

Proved, of using the disk:
- A sheet or the list is checked for a writer before and after it's read, and isn't used if one is
  seen. Linux only shows a writer for a local file, and only to the file's owner or root.
- If `stakes.csv` is found in the folder, the sheets are never treated as if there were no list.
- A rebuild that succeeds has saved each table, or has found that same table already on the disk.
- Once it's running, the watcher only gives up if its latest check said that SHEETS is gone. That check
  itself is only tested.
- Apart from making and locking the output folder, the program only changes a file by the library's
  `io.save`, which replaces it in a single step.

Only tested:
- Finding the files, even as they're being replaced, and which day, party and revision a name gives.
- Which names are the same, whatever their case.
- The rest of reading a sheet or the list: splitting it into rows, its names, times and lengths,
  whether an unstruck row notes an extension, which stake a spelling is listed for, and what a bad
  mark does.
- That a good file is accepted, and that one counts as unreadable if it's broken, too large, a link,
  still being written or may not be opened.
- That the proved code is handed each sheet as it was read from the disk, under the list's names, and
  the limits as they were given on the command line.
- The tables' other columns, which density is used, and that every row is written, in order, to the
  right file. Also what a warning says, and that it reaches the log.
- Watching, following a link, retrying, the lock, the rest of the exit codes, and that each table is
  whole after a crash.

The tests compare every column of both tables, the warnings and the exit code with a plain model, on
seasons with many faults at once. They also run the watcher on a simulated machine, through power
cuts and a failing disk, and scripts run it on real files. A season of 336,000 readings takes about
0.6 s and 160 MB to rebuild, even with its 1,000 stakes in one zone.

Checked at run time: a length or a density is tested against its range as it's read. An overflow, or
an index out of range, would stop the program and leave the last tables.
