# Notes

## Open questions
- **What does a sheet look like?** SPEC.md doesn't say. We take it to be a CSV file whose name gives
  its day and party.
- **Which version of a visit is newer?** A file's time depends on when it arrived, so we don't use
  it. A correction either overwrites the file or has a higher revision number in its name.
- **What rate is impossible?** SPEC.md gives no figure, so the limits are options.
- **What is a season?** We take it to be all that's in the folder.

## Rules that must always hold
1. A reading taken right after an extension starts a new baseline, and never counts as melt.
2. When a visit's sheet is corrected, only the newer readings remain, never both.
3. A stake's cumulative melt is the sum of its interval melts.
4. A history is in the order of its readings' times, whatever order the files arrived in.
5. A reading that implies an impossible rate is flagged.
6. A sheet that can't be read is reported, doesn't stop the watcher, and can't make an extension
   pass for melt.
7. The melt table is never half written, and catches up with every change to the folder.
