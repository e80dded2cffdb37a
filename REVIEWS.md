# Reviews

## 2027-01-07, of b9a127d
One minor bug. No panic, lost data or slow run, and no total that breaks the documented rules.

### What was tried, on the built program
- 3,000 random seasons with revisions, spellings, zones, conflicts, bad rows and struck rows, against
  a separately written model. Melts, totals, gaps, flags, water, counts and exit codes all agreed.
- Odd CSV (a byte order mark, UTF-16, ditto marks, doubled headings, the program's own tables), odd
  times, lengths and file names, years 0000 and 9999, links, pipes and a socket.
- Sheets of nearly 10 MB, 33,000 files, and 5,000 stakes in one zone on irregular days. Each took
  under 2 s.
- The watcher, with sheets held open, renamed and rewritten by three writers at once, a flood of
  events, blocked tables, a second run, and folders that were moved or removed. Also 100 kills of
  `--once`, which left both tables whole.
- Not tried: a real network share, a full disk, or a user other than root.

### Bug: the watcher exits when a folder that it no longer reads is removed
With a sheet in `old`, run `stakewatch sheets out` through a link, and then point the link elsewhere:

    ln -s old sheets; stakewatch sheets out &
    sleep 1; cp -r old new; ln -sfn new sheets
    sleep 65    # the tables now follow new/
    rm -r old

- **Right:** it keeps running. `sheets` is there, and the folder that its tables come from is
  untouched. Rule 7 has the tables catch up with every change, and NOTES.md only has it exit if the
  folder of sheets itself goes.
- **Seen:** it exits with 1, saying `"sheets": no such file or folder`, which is false. Later sheets
  aren't counted until someone restarts it. Before the `rm`, changes in `new` also wait for the reading
  that's made each minute, in place of 250 ms.

### For the owner to decide
These follow the documented rules, but could hurt. S1 reads 100 on 1 July and 290 on 15 July, and
5 July's sheet has `S1,09:30,120,220`, so the true melt is 90 cm.

1. **A lost extension gives 190 cm, with no gap, flag or warning, and exit code 0.** That happens if
   5 July's sheet is cut just after an earlier row, or has only its headings so far, or says `S 1` and
   there's no list. It also happens if the row has no lengths and only a note such as `added 1 m`, or
   if the extension is added to a revision that has been replaced. Should a row with only a note, or a
   correction with no rows, get a warning?
2. **A file that's warned about can still give 190 cm with no gap.** So it is for
   `05.07.2026_north.csv`, `copy 2026-07-20 of 2026-07-05_north.csv` and `2026-07-05_north.xlsx`. The
   last exits with 0. Should those hold back 5 July?
3. **Striking out doesn't clear a row that has anything under `extended_to_cm`,** though the ticket
   says that a struck row is left out and gets no warning. This is NOTES.md's open question.
   - Another stake's `188,140`, typed under S1 and struck, still sets S1's baseline. With nothing else
     on 5 July, 150 cm is counted from that 140, with one gap.
   - `S1,19:30,120,200,x`, written again rightly for 09:30, gives 110 cm and one gap, with no warning.
   - A struck `9h30` or unlisted `S7`, written again rightly, still holds back both intervals, and
     `--once` exits with 3 until the sheet's cells are changed.
   - `S1,09:30,212,-,x`, with a dash for "none", loses both intervals with no warning.
4. **A sheet named for the wrong day** takes its extension with it. Named for 5 September, it gives
   20 cm with no gap or flag. README.md doesn't list this among what can go unnoticed.
5. **`gaps` can be 0 when a stake's last sheet is unreadable.** There's a warning and exit code 3, but
   in summary.csv only an early `last` shows that the total stops short.
6. **Small slips in the list or a heading.** One density of `870.0` stops all melt from being counted,
   with a warning. `densty` and `struk` are ignored without one.
7. **If three of a zone's four stakes have an unnoted extension,** only the sound one is flagged. And a
   correction under a mistyped party is counted beside the sheet that it corrects.
8. **Good sheets that are refused, with a warning:** one whose two-line note has as many commas as a
   row, and one whose party is in a script with vowel signs, such as `नेपाल`.

Also noticed: while runs of `--once` followed each other without pause, a writer that opened sheets
with `O_NONBLOCK` was refused 8 times in 25 s, with `EAGAIN`.
