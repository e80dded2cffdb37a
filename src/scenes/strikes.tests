// Readings and extensions that are struck out.
import server/scenarios
import /src/testing/machine {
  expect_run, sync, warnings_of_run, with_empty_folder, with_visits_around,
}
import /src/testing/output {
  all_three_visits, flags, melt_rows, melt_table, rows_of, stops_shown, summary, summary_rows,
  warnings_in,
}
import /src/testing/samples { header, lettered_sheet, marked_sheet, plain_sheet }

test "a misread length is struck out, then marked wrongly, and then struck again" with scenarios {
  with_empty_folder(() => {
    sync("2026-07-01_north.csv", plain_sheet("S1,09:30,100,"))
    sync("2026-07-05_north.csv", marked_sheet("S1,09:30,212.5,,x"))
    sync("2026-07-09_north.csv", marked_sheet("S1,09:30,144,,"))
    expect warnings_of_run() == []
    struck = melt_table()
    expect melt_rows() == [
      "S1,2026-07-01 09:30:00,100.0,,,,,,0.0,0,,2026-07-01_north.csv,2",
      "S1,2026-07-09 09:30:00,144.0,,2026-07-01 09:30:00,8.00,44.0,5.50,44.0,0,,2026-07-09_north.csv,2",
    ]
    expect summary_rows() == ["S1,,44.0,396,0,0,1"]

    sync("2026-07-05_north_r2.csv", marked_sheet("S1,09:30,212.5,,no"))
    expect expect_run(3, "0.0,1,unreadable").contains(`stake="S1" reason="struck isn't x or empty"`)
    expect stops_shown() == ["S1,07-01", "S1,07-09"] and flags() == ["S1 2026-07-09 unreadable"]
    expect summary_rows() == ["S1,,0.0,0,1,0,0"]

    sync("2026-07-05_north_r3.csv", "Struck,{header} X ,S1,noon,12O,\n")
    expect warnings_of_run() == [] and melt_table() == struck
    expect summary_rows() == ["S1,,44.0,396,0,0,1"]
  })
}

test "a struck reading conflicts with no other, and its stake needn't be listed" with scenarios {
  with_empty_folder(() => {
    sync("stakes.csv", "stake\nS1\n")
    sync("2026-07-01_north.csv", plain_sheet("S1,09:30,100,"))
    sync("2026-07-05_north.csv", plain_sheet("S1,09:30,120,"))
    sync("2026-07-05_south.csv", marked_sheet("S1,09:30,170,,x\nS99,10:00,55,,x"))
    expect warnings_of_run() == [] and flags() == []
    expect stops_shown() == ["S1,07-01", "S1,07-05"] and summary_rows() == ["S1,,20.0,180,0,0,1"]

    sync("2026-07-05_south.csv", marked_sheet("S99,10:00,55,,yes"))
    expect expect_run(3, "0.0,1,unreadable")
      .contains("stake S99 is not listed, and struck isn't x or empty")
  })
}

test "a first, a last and an only reading are struck out" with scenarios {
  with_empty_folder(() => {
    sync("2026-07-01_north.csv", marked_sheet("A,09:00,900,,x\nB,09:30,50,,x\nC,10:00,,,maybe"))
    sync("2026-07-05_north.csv", plain_sheet("A,09:00,100,"))
    sync("2026-07-09_north.csv", plain_sheet("A,09:00,130,"))
    sync("2026-07-13_north.csv", marked_sheet("A,09:00,16,,x"))
    expect warnings_of_run() == [] and flags() == [] and stops_shown() == ["A,07-05", "A,07-09"]
    expect rows_of(summary()) == ["A,,2026-07-05 09:00:00,2026-07-09 09:00:00,30.0,270,0,0,1"]
  })
}

test "the neighbors go by the rows that remain" with scenarios {
  with_empty_folder(() => {
    sync("stakes.csv", "stake,zone\nA,low\nB,low\nC,low\nD,low\n")
    sync("2026-07-01_north.csv", lettered_sheet(["100", "100", "100", "100"]))
    sync(
      "2026-07-08_north.csv",
      marked_sheet("A,09:30,140,,\nB,09:30,140,,\nC,09:30,140,,\nD,09:30,410,,x"),
    )
    sync("2026-07-15_north.csv", lettered_sheet(["180", "180", "180", "240"]))
    expect warnings_of_run() is [warning]
      and warning.ends_with(`flag="unlike_zone" melt_cm=140.0 median_cm=80.00`)
    expect stops_shown().size == 11 and not stops_shown().has("D,07-08")
    expect flags() == ["D 2026-07-15 unlike_zone"]
    expect summary_rows() == [
      "A,LOW,80.0,720,0,0,2",
      "B,LOW,80.0,720,0,0,2",
      "C,LOW,80.0,720,0,0,2",
      "D,LOW,140.0,1260,0,1,0",
    ]
  })
}

test "striking out a row doesn't make its extension pass for melt" with scenarios {
  with_visits_around(() => {
    sync("stakes.csv", "stake,also\nS1,S01\n")
    sync("2026-07-05_north.csv", marked_sheet("{each("S1", "S01")},09:30,912.5,220,x"))
    expect expect_run(0, "70.0,1,") == "info: wrote the melt table stakes=1\n"
    expect flags() == ["S1 2026-07-05 not_measured"] and not melt_table().contains("912.5")

    sync(
      "2026-07-05_north.csv",
      marked_sheet("{each("S1,noon", "S99,09:30", ",09:30")},912.5,220,x"),
    )
    expect expect_run(3, "0.0,1,unreadable").contains("warn: unreadable")
  })
}

test "a struck extension is left out if another row notes it for the same time" with scenarios {
  with_visits_around(() => {
    sync("2026-07-05_north.csv", plain_sheet("S1,09:30,120,220"))
    sync(
      "2026-07-05_{each("east", "south")}.csv",
      marked_sheet("S1,09:30,912.5,{each("220", "22")},x"),
    )
    expect expect_run(0, "90.0,0,") == "info: wrote the melt table stakes=1\n"
    expect melt_rows().size == 3 and flags() == []

    // With no extension of its own, this may have been read right after the struck one.
    sync("2026-07-05_north.csv", plain_sheet("S1,09:30,220,"))
    expect expect_run(0, "0.0,3,conflict").contains("conflicting rows")
  })
}

test "a struck extension is left out if no interval touches it" with scenarios {
  with_visits_around(() => {
    sync("2026-06-30_north.csv", marked_sheet("S1,09:30,900,95,x"))
    sync("2026-07-05_north.csv", marked_sheet("S2,09:30,50,150,x"))
    sync("2026-07-15_south.csv", marked_sheet("S1,09:31,16,40,x"))
    expect warnings_of_run() == [] and stops_shown() == ["S1,07-01", "S1,07-15"]
    expect summary_rows() == ["S1,,190.0,1710,0,0,1"]

    // It's back as soon as there's a reading after it.
    sync("2026-07-20_north.csv", plain_sheet("S1,09:30,65,"))
    expect warnings_of_run() == [] and flags() == ["S1 2026-07-15 not_measured"]
    expect summary_rows() == ["S1,,215.0,1935,1,0,2"]
  })
}

test "a struck extension that's written again at another time holds back its day" with scenarios {
  rows = each("S1,09:30,820,220,x\nS1,09:35,120,220,", "S1,19:30,120,200,x\nS1,09:35,120,220,")
  with_visits_around(() => {
    sync("2026-07-05_north.csv", marked_sheet(rows))
    expect expect_run(3, "0.0,2,unreadable").contains("same time")
    expect stops_shown() == all_three_visits and melt_rows()[1].starts_with("S1,2026-07-05 09:35")
    expect flags() == ["S1 2026-07-05 unreadable", "S1 2026-07-15 unreadable"]
    expect summary_rows() == ["S1,,0.0,0,2,0,0"]

    // Giving both rows the same time clears it.
    sync("2026-07-05_north_r2.csv", marked_sheet("S1,09:35,820,220,x\nS1,09:35,120,220,"))
    expect warnings_of_run() == [] and flags() == [] and summary_rows() == ["S1,,90.0,810,0,0,2"]
    expect stops_shown() == all_three_visits and melt_rows()[1].starts_with("S1,2026-07-05 09:35")
  })
}

test "a struck extension in another sheet and spelling holds back just its stake" with scenarios {
  with_empty_folder(() => {
    sync("stakes.csv", "stake,also\nS1,S01\nS2,\n")
    sync("2026-07-01_north.csv", plain_sheet("S1,09:30,100,\nS2,10:00,160,"))
    sync("2026-07-05_north.csv", marked_sheet("S1,09:30,120,220,\nS2,10:00,880,40,x"))
    sync("2026-07-05_south.csv", marked_sheet("S01,19:30,120,200,x"))
    sync("2026-07-15_north.csv", plain_sheet("S1,09:30,290,\nS2,10:00,110,"))
    log = expect_run(3, "0.0,2,unreadable")
    expect warnings_in(log) == [`unreadable row sheet="2026-07-05_south.csv" line=2 stake="S1"`]
    expect log.contains("same time") and melt_rows()[1].starts_with("S1,2026-07-05 09:30")
    expect stops_shown() == all_three_visits + ["S2,07-01", "S2,07-05", "S2,07-15"]
    expect flags()
      == ["S1 2026-07-05 unreadable", "S1 2026-07-15 unreadable", "S2 2026-07-05 not_measured"]
    expect summary_rows() == ["S1,,0.0,0,2,0,0", "S2,,70.0,630,1,0,1"]
  })
}

test "a second, struck extension after the last reading is refused until it's written again"
    with scenarios {
  with_visits_around(() => {
    sync("2026-07-05_north.csv", plain_sheet("S1,09:30,120,220"))
    sync("2026-07-15_south.csv", marked_sheet("S1,10:00,290,50,\nS1,11:00,950,150,x"))
    expect expect_run(3, "20.0,2,unreadable").contains("same time")

    sync("2026-07-15_west.csv", marked_sheet("S1,11:00,,150,"))
    expect expect_run(0, "90.0,1,not_measured") == "info: wrote the melt table stakes=1\n"
  })
}
