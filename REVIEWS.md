# Reviews

## 2027-01-07, of b9a127d
One minor bug. No panic, lost data or slow run, and no total that breaks the documented rules.

### What was tried, on the built program
- 3,000 random seasons with revisions, spellings, zones, conflicts, bad rows and struck rows, against
  a separately written model. Melts, totals, gaps, flags, water, counts and exit codes all agreed.
- Odd CSV (a byte order mark, UTF-16, ditto marks, doubled headings, the program's own tables), odd
  times, lengths and file names, years 0000 and 9999, links, pipes and a socket.
- Sheets of nearly 10 MB, 33,000 files, and 5,000 stakes in one zone on irregular days. Each took
  under 2 s.
- The watcher, with sheets held open, renamed and rewritten by three writers at once, a flood of
  events, blocked tables, a second run, and folders that were moved or removed. Also 100 kills of
  `--once`, which left both tables whole.
- Not tried: a real network share, a full disk, or a user other than root.

### Bug: the watcher exits when a folder that it no longer reads is removed
With a sheet in `old`, run `stakewatch sheets out` through a link, and then point the link elsewhere:

    ln -s old sheets; stakewatch sheets out &
    sleep 1; cp -r old new; ln -sfn new sheets
    sleep 65    # the tables now follow new/
    rm -r old

- **Right:** it keeps running. `sheets` is there, and the folder that its tables come from is
  untouched. Rule 7 has the tables catch up with every change, and NOTES.md only has it exit if the
  folder of sheets itself goes.
- **Seen:** it exits with 1, saying `"sheets": no such file or folder`, which is false. Later sheets
  aren't counted until someone restarts it. Before the `rm`, changes in `new` also wait for the reading
  that's made each minute, in place of 250 ms.

### For the owner to decide
These follow the documented rules, but could hurt. S1 reads 100 on 1 July and 290 on 15 July, and
5 July's sheet has `S1,09:30,120,220`, so the true melt is 90 cm.

1. **A lost extension gives 190 cm, with no gap, flag or warning, and exit code 0.** That happens if
   5 July's sheet is cut just after an earlier row, or has only its headings so far, or says `S 1` and
   there's no list. It also happens if the row has no lengths and only a note such as `added 1 m`, or
   if the extension is added to a revision that has been replaced. Should a row with only a note, or a
   correction with no rows, get a warning?
2. **A file that's warned about can still give 190 cm with no gap.** So it is for
   `05.07.2026_north.csv`, `copy 2026-07-20 of 2026-07-05_north.csv` and `2026-07-05_north.xlsx`. The
   last exits with 0. Should those hold back 5 July?
3. **Striking out doesn't clear a row that has anything under `extended_to_cm`,** though the ticket
   says that a struck row is left out and gets no warning. This is NOTES.md's open question.
   - Another stake's `188,140`, typed under S1 and struck, still sets S1's baseline. With nothing else
     on 5 July, 150 cm is counted from that 140, with one gap.
   - `S1,19:30,120,200,x`, written again rightly for 09:30, gives 110 cm and one gap, with no warning.
   - A struck `9h30` or unlisted `S7`, written again rightly, still holds back both intervals, and
     `--once` exits with 3 until the sheet's cells are changed.
   - `S1,09:30,212,-,x`, with a dash for "none", loses both intervals with no warning.
4. **A sheet named for the wrong day** takes its extension with it. Named for 5 September, it gives
   20 cm with no gap or flag. README.md doesn't list this among what can go unnoticed.
5. **`gaps` can be 0 when a stake's last sheet is unreadable.** There's a warning and exit code 3, but
   in summary.csv only an early `last` shows that the total stops short.
6. **Small slips in the list or a heading.** One density of `870.0` stops all melt from being counted,
   with a warning. `densty` and `struk` are ignored without one.
7. **If three of a zone's four stakes have an unnoted extension,** only the sound one is flagged. And a
   correction under a mistyped party is counted beside the sheet that it corrects.
8. **Good sheets that are refused, with a warning:** one whose two-line note has as many commas as a
   row, and one whose party is in a script with vowel signs, such as `नेपाल`.

Also noticed: while runs of `--once` followed each other without pause, a writer that opened sheets
with `O_NONBLOCK` was refused 8 times in 25 s, with `EAGAIN`.

## 2027-01-07, second review, of 02419bf
Two bugs, both rare, and each can give a wrong total with no warning. No panic. The code hasn't changed
since the review above, so its bug and its points still stand.

### What was tried, on the built program
- Sheets replaced during a run in four ways, in folders of up to 1,500 files, on a disk and in memory.
  Renaming a new copy over the same name, as rsync does, was always safe.
- 1,500 random seasons with no `struck` column, against the build of b1755a0. The tables, the log and
  the exit code were identical (rule 13).
- About 790 runs with one failed system call each (`EIO`, `ESTALE`, `ENOSPC` or `EACCES`), and limits
  on file size and open files. None exited with 0 over a wrong or old table.
- Sheets that another program holds a lease on, as a file server does. The answers were right, though
  a holder that never lets go stalls the run for Linux's 45 s.
- The watcher with SHEETS as `.`, hidden, not UTF-8, or removed with OUT inside it, and with OUT
  repointed or replaced by a file. Four minutes of constant corrections leaked no memory or open files.
- Other line endings, inch marks, two sheets in one file, case in other alphabets, the options' edges,
  900,000 columns, and 1.5 million bad rows (under 5 s).
- Still not tried: a real network share, a really full disk, or a user other than root.

In the cases below, as above, S1 reads 100 on 1 July and 290 on 15 July, and 5 July's sheet has
`S1,09:30,120,220`, unless the case says otherwise.

### Bug 1: a visit can vanish if its correction arrives during a run
Put 300 sheets for other stakes in the folder too, on a local disk. While `stakewatch --once sheets out`
is starting, move a whole `2026-07-05_north_r2.csv` with the same row into the folder, and then remove
`2026-07-05_north.csv`. Renaming the first sheet to `_r2` does as well. Either way, the folder has a
whole version of the visit at every moment.

- **Right:** 90 cm, from either version. Or else a gap, a warning and exit code 3, since NOTES.md says
  that a sheet that goes while the folder is being read is unreadable until the next reading.
- **Seen:** 190 cm, with no gap or warning, and exit code 0. Neither version is used, so the extension
  counts as melt, against rules 1 and 2. The watcher wrote the same total, and was right again once the
  corrections stopped. After `--once`, it stays until the next run.
- **How often:** the window is short. With a new revision every 2 ms, it was 3 of 922 runs among 300
  sheets, and 20 of 501 among 1,500. It was seen with 200 sheets, but never with 100 or fewer, or on tmpfs.

To see it with a single correction, make that during the pause that this command adds. About one party
name in four shows it, so try `north0` to `north29`.

    strace -f -o /dev/null -e inject=getdents64:delay_exit=1000000:when=3 stakewatch --once sheets out

### Bug 2: case matters in a Turkish name, so a correction is counted beside its sheet
Take just these three sheets. `IŞIK` is `Işık` in capitals.

| File | Row |
|-|-|
| `2026-07-01_Işık.csv` | `S1,09:30,100,` |
| `2026-07-15_Işık.csv` | `S1,16:00,160,` |
| `2026-07-15_IŞIK_r2.csv` | `S1,09:30,158,` |

- **Right:** two rows and 58 cm, as when the last file is named `_Işık_r2`. NOTES.md says that case
  doesn't matter in a party's name, and rule 2 that only the newer readings remain. As names of stakes,
  `Işık` and `IŞIK` are already the same.
- **Seen:** all three rows and 60 cm, with no flag or warning, and exit code 0.
- **Likewise:** `2026-07-05_İzmir.csv` is refused as misnamed, though its party has only letters. And
  with no list, `İz1` and `iz1` are two stakes, so an extension under one gives the other 190 cm.

### For the owner to decide
1. **An overwrite can slip between the two checks for a writer.** If it begins after the first and ends
   before the second, and the sheet is read at a line break, the total is 190 cm with exit code 0. That
   happened once in about 10,000 runs under constant overwriting, and again with the run paused there.
   README.md only promises to refuse a writer that's seen, but it also suggests overwriting to correct.
2. **A correction that has only the corrected row drops all the others,** with no warning. An `_r2` with
   just S2's row gives S1 190 cm. Should a revision that loses an extension get a warning?
3. **A row that's all in one cell is skipped as a stake that wasn't reached.** So the pasted row
   `S1;09:30;120;220,,,` gives 190 cm with no warning, even though it has both lengths.
4. **A number that means something else under `extended_to_cm` is believed.** `0` for "none" turns
   100 then 150 into 150 cm of melt. The amount that was added, as in `120,100`, gives 210 cm for 90.
   Neither was flagged, and README.md doesn't list them among what can go unnoticed.
5. **If the folder is emptied, both tables are emptied too,** with no warning. A sync tool that starts
   afresh could do that. The tables come back with the sheets.
6. **If a folder above SHEETS is moved, the watcher doesn't exit.** It logs one error and keeps the old
   tables, so nothing that waits for exit code 1 will notice.
