// Crashes, a failing disk, and sheets that change in the middle of a run.
import sim
import server/scenarios {
  check_all_or_nothing, main_host, remove_file, run_command, set_disk_fault, wait,
}
import /src/testing/machine {
  extension_sheet, start_watching, sync, totals_soon, with_first_visit, with_visits_around,
}
import /src/testing/output { melt_table, summary, summary_rows, totals, warnings_in }
import /src/testing/samples { plain_sheet }

type Mishap = removed | emptied | made_a_folder

fn Mishap.befall(self, name: Str) {
  if self != :emptied { remove_file("sheets/{name}") }
  match self {
    :removed => {}
    :emptied => sync(name, "")
    :made_a_folder => sync("{name}/inside.csv", plain_sheet(""))
  }
}

fn correct_during(faults: fn()) {
  with_first_visit(() => {
    sync("2026-07-09_north.csv", plain_sheet("A,12:00,240,"))
    sync("2026-07-05_north.csv", plain_sheet("A,12:00,120,220"))
    watcher = start_watching()
    (before, summary_before) = (melt_table(), summary())
    sync("2026-07-05_north_r2.csv", plain_sheet("A,12:00,125,230"))
    faults()
    expect melt_table() == before or totals() == "0.0 25.0 35.0"
    expect summary() == summary_before
      or (summary_rows() == ["A,,35.0,315,0,0,2"] and totals() == "0.0 25.0 35.0")

    // It may have been sent SIGKILL or SIGTERM, but it never gives up.
    if watcher.exit_code() is some(code) {
      expect code is 137 | 143
      _ = start_watching()
    }

    wait(6s)
    expect totals() == "0.0 25.0 35.0" and summary_rows() == ["A,,35.0,315,0,0,2"]
  })
}

test "whatever fails, each table is the old one or the new one" with scenarios {
  with_first_visit(() => {
    expect run_command("--once sheets out").exit_code == 0
    sync("2026-07-05_north.csv", plain_sheet("A,12:00,120,"))
    check_all_or_nothing("--once sheets out", ignored_files: [
      each("out/summary.csv", "out/melt.csv"),
    ])
  })
}

test "whatever becomes of a sheet, at any point in a run, the table is written" with scenarios {
  mishap = each(Mishap.all)
  with_first_visit(() => {
    sync("2026-07-05_north.csv", plain_sheet("A,12:00,120,220"))
    sync("2026-07-09_north.csv", plain_sheet("A,12:00,240,"))
    operation = each(1..=100)
    (result, change) = sim.pause_at_file_operation(
      operation,
      1m,
      () => run_command("--once sheets out"),
      _ => mishap.befall("2026-07-05_north.csv"),
    )

    if operation == 100 { expect change is none }  // So no operation was left out.

    // It was gone before the listing, or went before it could be read, or was read in time.
    expect (result.exit_code, totals()) is (0, "0.0 140.0") | (3, "0.0 0.0") | (0, "0.0 20.0 40.0")
  })
}

test "a sheet that's replaced at any point in a run is used, or its day is held back"
    with scenarios {
  with_visits_around(() => {
    sync("2026-07-05_north.csv", extension_sheet)
    operation = each(1..=100)
    (result, change) = sim.pause_at_file_operation(
      operation,
      1m,
      () => run_command("--once sheets out"),
      _ => {
        sync("2026-07-05_north_r2.csv", extension_sheet)
        remove_file("sheets/2026-07-05_north.csv")
      },
    )

    if operation == 100 { expect change is none }  // So no operation was left out.
    expect (result.exit_code, summary_rows()[0], warnings_in(result.stderr).size) is (
      0,
      "S1,,90.0,810,0,0,2",
      0,
    ) | (3, "S1,,0.0,0,1,0,0", 1)
  })
}

test "the watcher outlasts a full disk, and catches up" with scenarios {
  with_first_visit(() => {
    watcher = start_watching()
    sync("2026-07-05_north.csv", plain_sheet("A,12:00,120,"))
    set_disk_fault(:full)
    wait(30s)
    expect totals() == "0.0" and watcher.stderr().count("error: the melt table is out of date") == 1
    set_disk_fault(:ok)
    wait(6s)
    expect totals() == "0.0 20.0" and watcher.stderr().contains("up to date again")

    // A second spell is news again.
    sync("2026-07-05_north.csv", plain_sheet("A,12:00,125,"))
    set_disk_fault(:full)
    wait(30s)
    set_disk_fault(:ok)
    wait(3m)
    expect totals() == "0.0 25.0" and watcher.stderr().count("out of date") == 2
    expect watcher.stderr().count("up to date again") == 2
  })
}

test "a sheet that's taken back after a failed save leaves no trace" with scenarios {
  with_first_visit(() => {
    _ = start_watching()
    sync("2026-07-05_north.csv", plain_sheet("A,12:00,120,"))

    // One of these fails the save after either new table is in place.
    main_host().edit_disk(disk => { disk.failing_changes = [each(0..16)] })
    wait(1s)
    main_host().edit_disk(disk => { disk.failing_changes = [] })
    remove_file("sheets/2026-07-05_north.csv")
    expect totals_soon() == "0.0" and summary_rows() == ["A,,0.0,0,0,0,0"]
  })
}

test "whatever fails, the watcher's table is whole, and catches up" with scenarios {
  correct_during(() => simulate(() => wait(1s)))
}

test "a watch that fails once doesn't end the watcher" with scenarios {
  correct_during(() => simulate(replay: "error(Watch.read, 1, failed(other))", () => wait(6s)))
}
