// The command itself: its table, its log and its options. These tests run the real main on a
// simulated machine, and so do those in scenes/, which has a file for each other topic.
import server/scenarios { CommandResult, run_command }
import ./testing/machine { sync, with_empty_folder, with_first_visit }
import ./testing/output { melt_table, summary }
import ./testing/samples { plain_sheet }

const example = embed "../example/"
const readme: [u8] = embed "../README.md"

test "the example writes what README.md shows" with scenarios {
  with_empty_folder(() => {
    for (name, contents) in example { sync(name, contents, "example") }
    result = run_command("--once example out")
    expect result.exit_code == 0
    for text in [melt_table(), summary(), result.stderr] {
      block = text.lines().map(line => "    {line}\n").join("")
      expect readme.contains("\n\n{block}\n")
    }
  })
}

test "the table has each stop, and the interval that ends there" with scenarios {
  with_first_visit(() => {
    sync("2026-07-05_north.csv", plain_sheet("a,00:00,120.5,220\nB,09:30,50,?\nA,00:00,120.5,220"))
    sync("2026-07-08_south.csv", plain_sheet("B,09:30,150,\nA,00:00,219,"))
    expect run_command("--once sheets out")
      == CommandResult { stderr: "info: wrote the melt table stakes=2\n" }
    expect melt_table() == """
      stake,time,exposed_cm,extended_to_cm,since,days,melt_cm,cm_per_day,cumulative_cm,gaps,flag,sheet,line
      A,2026-07-01 12:00:00,100.0,,,,,,0.0,0,,2026-07-01_north.csv,2
      A,2026-07-05 00:00:00,120.5,220.0,2026-07-01 12:00:00,3.50,20.5,5.86,20.5,0,,2026-07-05_north.csv,2
      A,2026-07-05 00:00:00,120.5,220.0,2026-07-05 00:00:00,0.00,,,20.5,0,repeat,2026-07-05_north.csv,4
      A,2026-07-08 00:00:00,219.0,,2026-07-05 00:00:00,3.00,-1.0,-0.33,19.5,0,,2026-07-08_south.csv,3
      B,2026-07-05 09:30:00,50.0,?,,,,,0.0,0,,2026-07-05_north.csv,3
      B,2026-07-08 09:30:00,150.0,,2026-07-05 09:30:00,3.00,,,0.0,1,not_measured,2026-07-08_south.csv,2

      """
  })
}

test "an impossible rate is flagged and still counted, by limits that can be set" with scenarios {
  with_first_visit(() => {
    sync("2026-07-02_north.csv", plain_sheet("A,12:00,130,"))
    sync("2026-07-03_north.csv", plain_sheet("A,12:00,110,"))
    expect run_command("--once sheets out").exit_code == 0
    expect melt_table().contains(",30.0,30.00,30.0,0,melt_too_fast,")
    expect melt_table().contains(",-20.0,-20.00,10.0,0,gain_too_fast,")
    expect run_command(
      "--once sheets out --max-melt 25.5 --max-gain 15.5 --tolerance 4.5"
    ).exit_code == 0
    expect not melt_table().contains("too_fast")
    expect run_command("--once sheets out --max-melt=-1").exit_code == 2
  })
}

test "the log says what's wrong and where, and the rest of the season is written" with scenarios {
  with_first_visit(() => {
    sync("2026-07-02_north.csv", plain_sheet("A,12:00,130,\nB,12:00,50,\nB,12:00,150,\nC,noon,70,"))
    sync("2026-07-03_north.csv", [0xff, 1, '\n'])
    sync("2026-07-04_North.csv", plain_sheet(""))
    sync("2026-07-04_north.csv", plain_sheet(""))
    sync("map.pdf", "")
    result = run_command("--once sheets out")
    expect result.exit_code == 3 and melt_table().lines().size == 5
    expect result.stderr == """
      warn: ignoring a file that isn't named DAY_PARTY.csv file="map.pdf"
      warn: ignoring a sheet with the same revision as another sheet="2026-07-04_North.csv" used="2026-07-04_north.csv"
      warn: unreadable row sheet="2026-07-02_north.csv" line=5 stake="C" reason="time isn't a time of day, such as 09:30"
      warn: unreadable sheet sheet="2026-07-03_north.csv" reason="there's no stake column"
      warn: implausible melt rate stake="A" from="2026-07-01_north.csv:2" to="2026-07-02_north.csv:2" flag="melt_too_fast" melt_cm=30.0 cm_per_day=30.00
      warn: conflicting rows stake="B" from="2026-07-02_north.csv:3" to="2026-07-02_north.csv:4"
      info: wrote the melt table stakes=2

      """
  })
}

test "folders that won't do are refused" with scenarios {
  with_first_visit(() => {
    expect run_command(each("nowhere out", "--once nowhere out", "--once nowhere nowhere/out"))
      == CommandResult { exit_code: 1, stderr: "stakewatch: \"nowhere\": no such file or folder\n" }
    same = run_command("sheets sheets")
    expect same.exit_code == 2 and same.stderr.contains("SHEETS and OUT are the same folder")
  })
}
