# Notes

## Rules that must always hold
1. An extension never passes for melt: a reading taken right after one starts a new baseline. That
   holds even if its sheet can't be read, is cut anywhere but just after a line break, or is replaced
   at any moment by a whole new revision. With a list, it also holds if its row is under an unlisted
   name or another spelling.
2. When a visit's sheet is corrected, only the newer readings remain, never both.
3. A stake's cumulative melt is the sum of its interval melts.
4. A history is in the order of its readings' times, whatever order the files arrived in.
5. A reading that implies an impossible rate is flagged.
6. A sheet that can't be read is reported, and `--once` never exits with 0 when it has left out a CSV
   file because of its name, temporary files and replaced revisions aside.
7. The two tables are never half written, have the same totals, and catch up with every change to the
   folder. But melt.csv is replaced first, so after a crash or a disk failure the summary may lag until
   the next try.
8. Zones change no melt, total or gap.
9. A struck `exposed_cm` never goes into any melt, total or median.
10. Two names that differ only in case are the same party, stake or zone.
11. The watcher never quits for a sheet that can't be read, or for a missing folder while the folder
    that was named is there.

## Struck rows
- Anything under a struck row's `extended_to_cm` is an extension. One that was noted but never made
  needs a corrected sheet.
- A struck extension before its stake's first reading or after its last is left out only until a
  reading arrives on its other side. An interval that starts or ends at its time touches it.
- Only rows that can be read are looked at for the `same time` warning. One with a bad time or length
  holds back the day anyway.
- A struck extension's length is taken as `?`, with no warning, if it's zero or can't be read, or if
  it's the row's only length and so must be what was struck.
- A struck extension that stays conflicts with a row for the same time that has no extension, or with
  another struck one of a different length.
- A struck extension with a bad time, or an unreadable or unlisted stake, makes `--once` exit with 3,
  even if no interval touches its day (rule 1).
- The warning for a mark other than `x` names `struck`, whatever else is wrong with its row.

## Other rules
- A season is all that's in the folder, and everyone who syncs into it is trusted.
- A time is HH:MM or HH:MM:SS, and may have a fraction that's kept to the
  millisecond. It has no zone, so all tablets must keep one clock.
- A length is from 0 to 100,000 cm, with at most one decimal place, and no sign or exponent. So `+100`
  is a bad length. A shorter reading is negative melt.
- Case doesn't matter in a column's heading, but there `İ` and `ı` aren't `i`.
- A stake's name begins with a letter or a digit, has no invisible characters, and is shown in capitals.
  Any run of spaces in it is one space.
- Accents tell names apart, except for a dot above an `i`. So a list with both `İZ1` and `IZ1` has a name
  twice. A party whose name has an invisible mark, or a mark that's on no letter, is misnamed.
- A sheet is unreadable as a whole if it's broken as CSV, lacks a column, is a link or a pipe, is over
  10 MB, may not be opened, or is still open for writing. An earlier revision doesn't stand in for it.
- An empty file counts as cut short. Headings alone, with their line break, are a sheet with no rows.
- A sheet counts as broken if rows may be hidden in a cell: one that has a zero byte, or both a line
  break and as many commas as a row, which is what two stray quotes leave.
- A CSV file that isn't named as a sheet or the list holds back the first date of the form `2026-07-05`
  in its name. With none, it holds back the first real date that's written year first, or else nothing.
- Year first means eight digits in a row, or a four-digit year, a month and a day with `-`, `_` or `.`
  between them. There the month and day have one or two digits, and a second digit is never left out,
  so `2026-07-35` is no date. Other digits may stand on either side, as in `202607050930`.
- Two names for one revision, such as `_north.csv` and `_north_r1.csv`, get a warning, and `--once` exits
  with 3 until one goes or a higher revision arrives.
- Subfolders, and names that begin with `.` or `~` or end with `~`, are ignored. Any other file that
  isn't CSV only gets a warning.
- Removing a sheet removes its readings. One that goes while the folder is being read holds back its
  day only until the next reading, and not at all if a higher revision was found.
- If the folder changes while it's listed, and no events say how, as on a network share, it's listed
  again, up to 20 times in about a second. Then the reading fails as it does for a failing disk: the
  last tables stay, and `--once` exits with 1.
- With a list, a row whose name isn't in it has no readable stake, even if it also has a bad time or
  length. So a list that has only its headings leaves out every row.
- The list is unreadable for the same causes as a sheet. A name can be in it twice even in one row. An
  empty spelling, as in `S01;`, is a bad cell, and so is a density of `870.0`.
- A row of the list is ignored if its `stake`, `zone`, `also` and `density` are all empty.
- An unreadable list gives no zones or densities. A `repeat` or a `conflict` keeps its own flag, as it
  does on any day that's held back.
- A neighbor whose own interval is flagged as too fast or `unlike_zone` still counts.
- An interval that's too fast is compared like any other, so it may be `suspect` and `unchecked` both.
- The table is rebuilt when the folder has been quiet for 250 ms, or after 5 s of constant change. The
  folder is also read every minute, since a network share may report no changes.
- If melt.csv or summary.csv is removed or changed by anyone else, it's written again at the next reading.
- Each warning is logged once while it lasts, and again after a restart. One for `unlike_zone` is also
  logged again if its median changes.
- If the disk or the share fails, the last table stays, an error is logged, and the watcher tries
  again every 5 s. If only the watch for changes fails, or can't be started, it reads the folder every
  5 s meanwhile.
- If the folder of sheets itself is removed or moved, and SHEETS leads to no folder 250 ms later, the
  watcher exits with 1. If SHEETS comes to lead to another folder, as when a link is repointed, that one
  is watched from the next reading, which may be a minute away.
- The output folder is created if it's missing. It may be inside the folder of sheets, but can't be
  that folder. Only one run at a time may write to it. If it's removed and another run takes it over,
  the watcher logs an error and waits for that run to end.
