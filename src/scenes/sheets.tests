// Sheets that are cut short, misnamed or closed to us, and the lengths that they may have.
import server/scenarios { main_host, run_command }
import /src/testing/machine {
  expect_run, extension_sheet, sync, warnings_of_run, with_empty_folder, with_first_visit,
  with_visits_around,
}
import /src/testing/output {
  all_three_visits, flags, melt_table, stops_shown, summary_rows, totals, warnings_in,
}
import /src/testing/samples { header, plain_sheet }

test "a sheet that may not be opened is a warning" with scenarios {
  with_first_visit(() => {
    sync("2026-07-05_north.csv", plain_sheet("A,12:00,120,220"))
    sync("2026-07-09_north.csv", plain_sheet("A,12:00,240,"))
    main_host().edit_disk(disk => { disk.denied = ["sheets/2026-07-05_north.csv"] })
    result = run_command("--once sheets out")
    expect result.exit_code == 3 and result.stderr.contains("warn: unreadable sheet")
    expect totals() == "0.0 0.0" and melt_table().contains(",1,unreadable,")
  })
}

test "subfolders are ignored, and a file that isn't CSV is only a warning" with scenarios {
  with_first_visit(() => {
    sync("2026-07-05_north.csv/2026-07-05_north.csv", plain_sheet("A,12:00,120,220"))
    sync("old/2026-07-06_north.csv", plain_sheet("A,12:00,120,220"))
    sync("2026-07-09_north.csv", plain_sheet("A,12:00,140,"))
    sync("stakes.txt", plain_sheet(""))
    result = run_command("--once sheets out")
    expect result.exit_code == 0 and totals() == "0.0 40.0"
    expect warnings_in(result.stderr)
      == [`ignoring a file that isn't named DAY_PARTY.csv file="stakes.txt"`]
  })
}

test "a sheet that's cut before its extension is unreadable until it's whole" with scenarios {
  with_visits_around(() => {
    sync("2026-07-05_north.csv", header + "S1,09:30,120,")
    log = expect_run(3, "0.0,1,unreadable")
    expect log.contains("may be cut short") and log.contains("last line needs a line break")
    sync("2026-07-05_north.csv", extension_sheet)
    _ = expect_run(0, "90.0,0,")
  })
}

test "a correction that's cut in a note is unreadable" with scenarios {
  with_visits_around(() => {
    sync("2026-07-05_north.csv", extension_sheet)
    sync("2026-07-05_north_r2.csv", "{header.trim()},note\nS2,09:00,80,,firm i")
    expect expect_run(3, "0.0,1,unreadable").contains("2026-07-05_north_r2.csv")
  })
}

test "a whole correction replaces a sheet that was cut" with scenarios {
  with_visits_around(() => {
    sync("2026-07-05_north.csv", header + "S1,09:30,120,")
    sync("2026-07-05_north_r2.csv", extension_sheet.replace("\n", "\r\n"))
    _ = expect_run(0, "90.0,0,")
  })
}

test "a sheet whose date has no dashes or no zeros holds back its day" with scenarios {
  name = each("20260705_north.csv", "2026-7-5_north.csv")
  with_visits_around(() => {
    sync(name, extension_sheet)
    expect expect_run(3, "0.0,1,unreadable").contains(name)
  })
}

test "a day's second digit is never left out" with scenarios {
  with_visits_around(() => {
    sync("2026-07-05_north.csv", extension_sheet)
    sync("north 2026.7.12.csv", plain_sheet("S1,09:30,270,"))
    expect expect_run(3, "20.0,1,unreadable").contains("2026.7.12")
  })
}

test "a CSV file with no real date is unreadable, but holds back nothing" with scenarios {
  with_visits_around(() => {
    sync("2026-07-05_north.csv", extension_sheet)
    sync("2026-07-35_north.csv", plain_sheet("S2,10:00,80,"))
    expect expect_run(3, "90.0,0,").contains("2026-07-35_north.csv")
    expect not melt_table().contains("S2")
  })
}

test "a photo, a subfolder, a temporary file and bare headings hold back nothing" with scenarios {
  with_visits_around(() => {
    sync("2026-07-05_north.csv", extension_sheet)
    sync("20260705_north.jpg", "a photo")
    sync("old/20260705_north.csv", extension_sheet)
    sync("~20260705_north.csv", header + "S1,09:30,120,")
    sync("2026-07-05_south.csv", header)
    expect warnings_in(expect_run(0, "90.0,0,"))
      == [`ignoring a file that isn't named DAY_PARTY.csv file="20260705_north.jpg"`]
  })
}

test "a sheet that's left out for another of the same revision is no success" with scenarios {
  with_visits_around(() => {
    sync("2026-07-05_north.csv", extension_sheet)
    sync("2026-07-05_north_r1.csv", header)
    expect expect_run(3, "190.0,0,").contains("same revision")

    // A higher revision replaces them both.
    sync("2026-07-05_north_r2.csv", extension_sheet)
    _ = expect_run(0, "90.0,0,")
  })
}

test "a zero for no extension is a bad length" with scenarios {
  with_empty_folder(() => {
    sync("2026-07-01_north.csv", plain_sheet("S1,09:30,100,"))
    sync("2026-07-05_north.csv", plain_sheet("S1,09:30,120,0"))
    sync("2026-07-15_north.csv", plain_sheet("S1,09:30,190,"))
    expect expect_run(3, "0.0,1,unreadable").contains("extended_to_cm")
    expect stops_shown() == ["S1,07-01", "S1,07-15"] and flags() == ["S1 2026-07-15 unreadable"]
    expect summary_rows() == ["S1,,0.0,0,1,0,0"]
  })
}

test "a stake may be found at 0, and drilled to 0.1" with scenarios {
  with_empty_folder(() => {
    sync("2026-07-01_north.csv", plain_sheet("S1,09:30,0,"))
    sync("2026-07-05_north.csv", plain_sheet("S1,09:30,20,0.1"))
    sync("2026-07-15_north.csv", plain_sheet("S1,09:30,70.1,"))
    expect warnings_of_run() == [] and flags() == [] and stops_shown() == all_three_visits
    expect summary_rows() == ["S1,,90.0,810,0,0,2"]
  })
}
