// Each interval is compared with those of its neighbors.
import server/scenarios { run_command }
import /src/testing/machine { sync, warnings_of_run, with_empty_folder }
import /src/testing/output { flags, summary_rows }
import /src/testing/samples { lettered_sheet }

const low_zone = "stake,zone\nA,low\nB,low\nC,Low\nD,low\n"

test "a section that nobody noted is unlike its zone, and still counts" with scenarios {
  with_empty_folder(() => {
    sync("stakes.csv", low_zone)
    sync("2026-07-01_north.csv", lettered_sheet(["100", "100", "100", "100"]))
    sync("2026-07-08_north.csv", lettered_sheet(["140", "144", "148", "240"]))
    expect warnings_of_run() == [
      `melt unlike its neighbors' stake="D" from="2026-07-01_north.csv:5" to="2026-07-08_north.csv:5" flag="unlike_zone" melt_cm=140.0 median_cm=44.00`,
    ]
    expect flags() == ["D 2026-07-08 unlike_zone"]
    expect summary_rows()[0] == "A,LOW,40.0,360,0,0,0"
    expect summary_rows()[3] == "D,LOW,140.0,1260,0,1,0"

    // That's exactly at the limit.
    expect warnings_of_run("--max-spread 85") == [] and flags() == []
    expect summary_rows()[3] == "D,LOW,140.0,1260,0,0,0"
    expect run_command("--once sheets out --max-spread=-1").exit_code == 2

    // An impossible rate comes first.
    expect warnings_of_run("--max-melt 10") is [warning] and warning.starts_with("implausible")
    expect flags() == ["D 2026-07-08 melt_too_fast"]
    expect summary_rows()[3] == "D,LOW,140.0,1260,0,1,0"
  })
}

test "with four neighbors, a melt is just under the limit and then just over" with scenarios {
  with_empty_folder(() => {
    sync("stakes.csv", "{low_zone}E,low\nF,\n")
    sync("2026-07-01_north.csv", lettered_sheet(["100", "100", "100", "100", "100", "100"]))
    sync("2026-07-08_north.csv", lettered_sheet(["140", "142", "145", "148", "184.3", "230"]))
    sync("2026-07-15_north.csv", lettered_sheet(["180", "184", "190", "196", "268.7", "240"]))
    expect warnings_of_run() is [warning]
      and warning.ends_with(`flag="unlike_zone" melt_cm=84.4 median_cm=43.50`)
    expect flags() == ["E 2026-07-15 unlike_zone"]
    expect summary_rows()[4..] == ["E,LOW,168.7,1518,0,1,0", "F,,140.0,1260,0,0,2"]
  })
}

test "a neighbor is left out for a missed visit or a gap" with scenarios {
  with_empty_folder(() => {
    sync("stakes.csv", low_zone)
    sync("2026-07-01_north.csv", lettered_sheet(["100", "100", "100", "100"]))
    sync("2026-07-08_north.csv", lettered_sheet(["140,20", "140", "140"]))
    sync("2026-07-15_north.csv", lettered_sheet(["60", "180,?", "180", "280"]))
    sync("2026-07-22_north.csv", lettered_sheet(["100", "60", "220", "420"]))
    expect warnings_of_run() is [warning] and warning.contains("unlike_zone")
    expect flags() == ["B 2026-07-22 not_measured", "D 2026-07-15 unlike_zone"]
    expect summary_rows() == [
      "A,LOW,120.0,1080,0,0,3",
      "B,LOW,80.0,720,1,0,2",
      "C,LOW,120.0,1080,0,0,3",
      "D,LOW,320.0,2880,0,1,1",
    ]
  })
}
