// stakewatch [OPTIONS] SHEETS OUT
//
// Writes each stake's melt, from the visit sheets in SHEETS, to OUT/melt.csv. Exits with 3 if it
// wrote the table, but couldn't read all of a sheet.
import cli
import io
import ./alerts
import ./folders { Folders }
import ./rates { Limits }
import ./report
import ./stops { Length }

// Writes each stake's melt, from a folder of visit sheets.
data Options {
  sheets: cli.File,       // the folder that the tablets sync into
  output: cli.File,       // the folder to write melt.csv in
  max_melt: Length = 20,  // flag melt of more than this a day
  max_gain: Length = 5,   // flag a surface that rises more than this a day
  tolerance: Length = 2,  // allow this much more, for error in the readings
}

Options is cli.Cli {
  sheets as "SHEETS"
  output as "OUT"
  max_melt as "--max-melt CM"
  max_gain as "--max-gain CM"
  tolerance as "--tolerance CM"
}

fn run(options: Options) -> u8 {
  folders = Folders { sheets: options.sheets.path(), output: options.output.path() }
  if io.is_same_file(folders.sheets, folders.output) {
    return cli.report(cli.invalid("stakewatch", "SHEETS and OUT are the same folder"))
  }

  limits = Limits {
    max_melt: options.max_melt,
    max_gain: options.max_gain,
    tolerance: options.tolerance,
  }

  season = folders.read_season()
  for alert in alerts.list(season, limits) { alert.log() }
  folders.save_table(report.melt_table(season, limits))
  if season.warnings.any(warning => warning is :unreadable(_, _)) { 3 } else { 0 }
}

fn main() -> u8 {
  options = cli.read<Options>("stakewatch") catch e { return cli.report(e) }
  run(options) catch e { io.report(1, "stakewatch: {e}") }
}
