// Only one run at a time writes to OUT, even if that folder is removed.
import server/scenarios { check_concurrent, main_host, run_command, start_command, wait }
import /src/testing/machine { start_watching, sync, totals_soon, with_first_visit }
import /src/testing/output { melt_table, totals }
import /src/testing/samples { plain_sheet }

fn remove_output_folder() {
  main_host().edit_disk(disk => {
    disk.files.retain((path, _) => not path.starts_with("out/"))
    disk.folders.retain((path, _) => path != "out")
  })
}

test "only one run at a time writes to a folder" with scenarios {
  with_first_visit(() => {
    busy: List<Text> = ["another stakewatch is writing to"]
    check_concurrent("--once sheets out", "--once sheets out --max-melt 1", busy: busy)
    watcher = start_watching()
    expect run_command("--once sheets out").exit_code == 1
    watcher.signal(:kill)
    wait(1s)
    expect run_command("--once sheets out").exit_code == 0
  })
}

test "an output folder that's removed is made again, and locked again" with scenarios {
  with_first_visit(() => {
    _ = start_watching()
    remove_output_folder()
    sync("2026-07-05_north.csv", plain_sheet("A,12:00,120,"))
    expect totals_soon() == "0.0 20.0"
    expect run_command("--once sheets out").exit_code == 1
  })
}

test "if another run has taken the output folder over, the first waits for it" with scenarios {
  with_first_visit(() => {
    sync("2026-07-05_north.csv", plain_sheet("A,12:00,120,"))
    first = start_watching()
    remove_output_folder()
    second = start_command("sheets out --max-melt 1")
    wait(2m)
    expect melt_table().contains("melt_too_fast") and first.stderr().count("wrote") == 1
    second.signal(:kill)
    wait(6s)
    expect totals() == "0.0 20.0" and not melt_table().contains("melt_too_fast")
  })
}
