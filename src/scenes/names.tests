// Parties and stakes that are named in other alphabets.
import server/scenarios
import /src/testing/machine { expect_run, sync, warnings_of_run, with_empty_folder }
import /src/testing/output { flags, melt_rows, stops_shown, summary_rows }
import /src/testing/samples { plain_sheet }

test "a correction that's named in Turkish capitals replaces its sheet" with scenarios {
  with_empty_folder(() => {
    sync("2026-07-01_Işık.csv", plain_sheet("S1,09:30,100,"))
    sync("2026-07-15_Işık.csv", plain_sheet("S1,16:00,160,"))
    sync("2026-07-15_IŞIK_r2.csv", plain_sheet("S1,09:30,158,"))
    expect warnings_of_run() == [] and flags() == [] and summary_rows() == ["S1,,58.0,522,0,0,1"]
    expect melt_rows() is [_, last] and last.starts_with("S1,2026-07-15 09:30")

    sync("2026-07-15_Işık_r2.csv", plain_sheet("S1,09:30,158,"))
    expect expect_run(3, "58.0,0,").contains("same revision")
    expect melt_rows() is [_, last] and last.starts_with("S1,2026-07-15 09:30")
    expect summary_rows() == ["S1,,58.0,522,0,0,1"]
  })
}

test "parties and stakes may be named in other alphabets" with scenarios {
  with_empty_folder(() => {
    sync("2026-07-01_नेपाल.csv", plain_sheet("iz1,09:30,100,"))
    sync("2026-07-05_İzmir.csv", plain_sheet("İz1,09:30,120,220"))
    sync("2026-07-15_north.csv", plain_sheet("iz1,09:30,290,"))
    expect warnings_of_run() == [] and flags() == []
    expect stops_shown() == ["IZ1,07-01", "IZ1,07-05", "IZ1,07-15"]
    expect summary_rows() == ["IZ1,,90.0,810,0,0,2"]
  })
}
