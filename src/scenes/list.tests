// The list of stakes, and the summary that follows it.
import server/scenarios { main_host, remove_file, run_command, wait }
import /src/testing/machine {
  expect_run, start_watching, sync, totals_soon, with_empty_folder, with_first_visit,
  with_visits_around,
}
import /src/testing/output { flags, melt_table, summary, summary_rows }
import /src/testing/samples { lettered_sheet, plain_sheet }

const full_list =
  "stake,zone,also,density,note\nS1,tongue,S01;S 1,870,\n,,,,\nS2,tongue,,,not yet drilled\n"

// The extension of S1 is noted under another name.
fn with_misspelled_extension(list: Str, scene: fn()) {
  with_visits_around(() => {
    sync("stakes.csv", list)
    sync("2026-07-05_north.csv", plain_sheet("s01,09:30,120,220"))
    scene()
  })
}

test "an extension under another spelling is the listed stake's" with scenarios {
  with_misspelled_extension(full_list, () => {
    expect expect_run(0, "90.0,0,") == "info: wrote the melt table stakes=1\n"
    expect flags() == [] and not melt_table().contains("S01")
    expect summary() == """
      stake,zone,first,last,melt_cm,water_mm,gaps,suspect,unchecked
      S1,TONGUE,2026-07-01 09:30:00,2026-07-15 09:30:00,90.0,783,0,0,2
      S2,TONGUE,,,,,,,

      """
  })
}

test "a name that isn't listed holds back its day" with scenarios {
  with_misspelled_extension("stake\nS1\n", () => {
    expect expect_run(3, "0.0,1,unreadable").contains(
      `warn: unreadable sheet sheet="2026-07-05_north.csv" line=2 reason="stake S01 is not listed"`
    )
    expect flags() == ["S1 2026-07-15 unreadable"] and not melt_table().contains("S01")
    expect summary_rows() == ["S1,,0.0,0,1,0,0"]
  })
}

test "a spelling that's listed for two stakes makes the list unreadable" with scenarios {
  with_misspelled_extension("stake,also\nS1,S01\nS2,s01\n", () => {
    expect expect_run(3, "0.0,1,unreadable").contains(
      `unreadable list of stakes, so no melt is counted file="stakes.csv" line=3 reason="S01 is in it twice"`
    )
    expect flags() == ["S1 2026-07-15 unreadable"] and melt_table().contains("\nS01,")
    expect summary_rows() == ["S01,,0.0,0,0,0,0", "S1,,0.0,0,1,0,0"]
  })
}

test "a list that may not be opened holds back every interval" with scenarios {
  with_misspelled_extension(full_list, () => {
    main_host().edit_disk(disk => { disk.denied = ["sheets/stakes.csv"] })
    expect expect_run(3, "0.0,1,unreadable").contains("unreadable list")
  })
}

test "the table follows the list as it's changed and removed" with scenarios {
  with_first_visit(() => {
    sync("2026-07-05_north.csv", plain_sheet("A1,12:00,120,220"))
    sync("2026-07-09_north.csv", plain_sheet("A,12:00,240,"))
    _ = start_watching()
    sync("stakes.csv", "stake\nA\n")
    expect totals_soon() == "0.0 0.0"
    sync("stakes.csv", "stake,also\nA,A1\n")
    expect totals_soon() == "0.0 20.0 40.0"
    sync("stakes.csv", "stake,also\nA,A1")
    expect totals_soon() == "0.0 0.0"
    remove_file("sheets/stakes.csv")
    expect totals_soon() == "0.0 140.0"
  })
}

test "there's a summary even with no list" with scenarios {
  with_empty_folder(() => {
    sync("2026-07-01_north.csv", lettered_sheet(["100", "100", "100"]))
    sync("2026-07-02_north.csv", lettered_sheet(["100.5", "98.5", "150"]))
    result = run_command("--once sheets out")
    expect result.exit_code == 0 and result.stdout == "" and result.stderr.contains("implausible")
    expect flags() == ["C 2026-07-02 melt_too_fast"]
    expect summary_rows() == ["A,,0.5,4,0,0,1", "B,,-1.5,-14,0,0,1", "C,,50.0,450,0,1,1"]
  })
}

test "the summary follows the list, and is written again if it's changed or removed"
    with scenarios {
  with_first_visit(() => {
    sync("2026-07-05_north.csv", plain_sheet("A,12:00,120,"))
    watcher = start_watching()
    sync("stakes.csv", "stake,density\nB,\nA,500\n1,\n")
    wait(1s)
    expected: List<Text> = ["1,,,,,,", "A,,20.0,100,0,0,1", "B,,,,,,"]
    expect summary_rows() == expected
    if each(false, true) {
      remove_file("out/summary.csv")
    } else {
      main_host().write_file("out/summary.csv", "")
    }

    wait(3m)
    expect summary_rows() == expected
    expect watcher.stderr().count("wrote the melt table") == 1
    expect watcher.stderr().count("wrote the summary") == 2
  })
}
