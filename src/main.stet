// stakewatch SHEETS OUT
//
// Writes each stake's melt, from the visit sheets in SHEETS, to OUT/melt.csv.
import cli
import io
import ./folders { Folders }
import ./report

// Writes each stake's melt, from a folder of visit sheets.
data Options {
  sheets: cli.File,  // the folder that the tablets sync into
  output: cli.File,  // the folder to write melt.csv in
}

Options is cli.Cli { sheets as "SHEETS", output as "OUT" }

fn run(options: Options) -> u8 {
  folders = Folders { sheets: options.sheets.path(), output: options.output.path() }
  if io.is_same_file(folders.sheets, folders.output) {
    return cli.report(cli.invalid("stakewatch", "SHEETS and OUT are the same folder"))
  }

  folders.save_table(report.melt_table(folders.read_season()))
  0
}

fn main() -> u8 {
  options = cli.read<Options>("stakewatch") catch e { return cli.report(e) }
  run(options) catch e { io.report(1, "stakewatch: {e}") }
}
