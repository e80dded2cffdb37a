// Sets up a simulated machine that has the real program, and runs the program there.
import server/scenarios { HostProcess, main_host, run_command, start_command, wait }
import /src/main
import ./output { ending_of, totals, warnings_in }
import ./samples { plain_sheet }

// Writes a file into the folder of sheets, as a tablet would.
pub fn sync(name: Str, contents: [u8], folder: Str = "sheets") {
  main_host().write_file("{folder}/{name}", contents)
}

pub fn with_no_folder(scene: fn()) { scenarios.run(main.main, autostart: false, scene) }

pub fn with_empty_folder(scene: fn()) {
  scenarios.run(main.main, autostart: false, files: [("sheets/.keep", "")], scene)
}

// Stake A read 100 at noon on 1 July.
pub fn with_first_visit(scene: fn()) {
  first = plain_sheet("A,12:00,100,")
  scenarios.run(main.main, autostart: false, files: [("sheets/2026-07-01_north.csv", first)], scene)
}

// If 5 July has `extension_sheet`, S1 melts 90 cm between these two visits.
pub fn with_visits_around(scene: fn()) {
  with_empty_folder(() => {
    sync("2026-07-01_north.csv", plain_sheet("S1,09:30,100,"))
    sync("2026-07-15_north.csv", plain_sheet("S1,09:30,290,"))
    scene()
  })
}

pub const extension_sheet = plain_sheet("S1,09:30,120,220")

// Runs with --once, and checks the cumulative_cm, gaps and flag of S1's last row. Returns the log.
pub fn expect_run(exit_code: Int, last_row: Str) -> Text {
  result = run_command("--once sheets out")
  expect ending_of("S1") == last_row
  expect result.exit_code == exit_code and result.stdout == ""
  result.stderr
}

// Runs with --once, which must succeed, and returns the warnings.
pub fn warnings_of_run(options: Str = "") -> List<Text> {
  result = run_command("--once sheets out {options}")
  expect result.exit_code == 0 and result.stdout == ""
  warnings_in(result.stderr)
}

pub fn start_watching() -> HostProcess {
  watcher = start_command("sheets out")
  wait(1s)
  watcher
}

// Stake A's totals, once the watcher has had time to catch up.
pub fn totals_soon() -> Text {
  wait(1s)
  totals()
}
