// stakewatch [OPTIONS] SHEETS OUT
//
// Watches the visit sheets in SHEETS, and keeps each stake's melt in OUT/melt.csv and its total in
// OUT/summary.csv. With --once, it exits with 3 if it wrote the tables but couldn't read all of a
// sheet or the list of stakes, or left out a CSV file because of its name.
import cli
import io
import ./folders { Folders }
import ./rates { Limits }
import ./stops { Length }
import ./watcher { Watcher }

// The tables are only ever written by `io.save`, which replaces a file in one step.
claim never uses files except [files.read, io.save, Folders.lock_output]

// Watches a folder of visit sheets, and keeps a table of each stake's melt.
data Options {
  sheets: cli.File,         // the folder that the tablets sync into
  output: cli.File,         // the folder to write melt.csv and summary.csv in
  once: Bool,               // write the tables and exit
  max_melt: Length = 20,    // flag melt of more than this a day
  max_gain: Length = 5,     // flag a surface that rises more than this a day
  tolerance: Length = 2,    // allow this much more, for error in the readings
  max_spread: Length = 30,  // flag melt this far from its zone's, plus a quarter of that
}

Options is cli.Cli {
  sheets as "SHEETS"
  output as "OUT"
  max_melt as "--max-melt CM"
  max_gain as "--max-gain CM"
  tolerance as "--tolerance CM"
  max_spread as "--max-spread CM"
}

fn run(options: Options) -> u8 {
  claim if options.once and succeeds and result == 0 {
    last Watcher.rebuild returned season and season.is_complete()
  }

  folders = Folders { sheets: options.sheets.path(), output: options.output.path() }

  // This comes first, or making OUT inside a mistyped SHEETS would create that too.
  _ = io.Folder.open_to_read(folders.sheets)
  if io.is_same_file(folders.sheets, folders.output) {
    return cli.report(cli.invalid("stakewatch", "SHEETS and OUT are the same folder"))
  }

  lock = folders.lock_output() catch io.Error { reason: :busy, .. } {
    return io.report(1, "stakewatch: another stakewatch is writing to {options.output}")
  }

  limits = Limits {
    max_melt: options.max_melt,
    max_gain: options.max_gain,
    tolerance: options.tolerance,
    max_spread: options.max_spread,
  }

  var watcher = Watcher(folders, lock, limits)
  if options.once {
    season = watcher.rebuild()
    return if season.is_complete() { 0 } else { 3 }
  }

  // A signal may end this at any point, since each table is replaced in one step.
  watcher.run()
  0
}

fn main() -> u8 {
  options = cli.read<Options>("stakewatch") catch e { return cli.report(e) }
  run(options) catch e { io.report(1, "stakewatch: {e}") }
}
