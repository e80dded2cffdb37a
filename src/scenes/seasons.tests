// Small seasons whose flags and totals the owner has given.
import server/scenarios { read_file, run_command }
import /src/testing/machine { sync, warnings_of_run, with_empty_folder }
import /src/testing/output { flags, summary_under }
import /src/testing/samples { marked_sheet, plain_sheet }

const just_a = "A,09:30,100,"
const a_and_b = "A,09:30,100,\nB,10:00,100,"

// The season starts with these rows, on 1 July.
fn with_start(rows: Str, scene: fn()) {
  with_empty_folder(() => {
    sync("2026-07-01_north.csv", plain_sheet(rows))
    scene()
  })
}

fn results() -> List<Text> { summary_under(["stake", "melt_cm", "gaps"]) }

test "two parties agree on one stake and differ on another" with scenarios {
  with_start(a_and_b, () => {
    sync("2026-07-05_north.csv", plain_sheet("A,09:30,120,220\nB,10:00,120,"))
    sync("2026-07-05_south.csv", plain_sheet("A,09:30,120,220\nB,10:00,125,"))
    sync("2026-07-09_north.csv", plain_sheet("A,09:30,240,\nB,10:00,140,"))
    expect warnings_of_run() is [warning] and warning.starts_with("conflicting")
    expect flags() == [
      "A 2026-07-05 repeat",
      "B 2026-07-05 conflict",
      "B 2026-07-05 conflict",
      "B 2026-07-09 conflict",
    ]
    expect results() == ["A,40.0,0", "B,0.0,3"]
  })
}

test "one stake is unmeasured after its extension, and another before" with scenarios {
  with_start(a_and_b, () => {
    sync("2026-07-05_north.csv", plain_sheet("A,09:30,120,?\nB,10:00,,220"))
    sync("2026-07-09_north.csv", plain_sheet("A,09:30,240,\nB,10:00,235,"))
    sync("2026-07-13_north.csv", plain_sheet("A,09:30,260,"))
    expect warnings_of_run() == []
    expect flags() == ["A 2026-07-09 not_measured", "B 2026-07-05 not_measured"]
    expect results() == ["A,40.0,1", "B,15.0,1"]
  })
}

test "one gain is at the limit, and another is just past it" with scenarios {
  with_start(a_and_b, () => {
    sync("2026-07-05_north.csv", plain_sheet("A,09:30,95.5,\nB,10:00,95.4,"))
    expect warnings_of_run("--max-gain 1 --tolerance 0.5") is [warning]
      and warning.contains("gain_too_fast")
    expect flags() == ["B 2026-07-05 gain_too_fast"] and results() == ["A,-4.5,0", "B,-4.6,0"]
  })
}

test "a required heading is misspelled" with scenarios {
  with_start(just_a, () => {
    sync("2026-07-05_north.csv", "stake,time,exposed_cm,extended\nA,09:30,120,220\n")
    sync("2026-07-09_north.csv", plain_sheet("A,09:30,240,"))
    result = run_command("--once sheets out")
    expect result.exit_code == 3
      and result.stdout == ""
      and result.stderr.contains("extended_to_cm")
    expect flags() == ["A 2026-07-09 unreadable"] and results() == ["A,0.0,1"]
  })
}

test "a stake that isn't listed has a bad mark" with scenarios {
  with_start(just_a, () => {
    sync("stakes.csv", "stake\nA\n")
    sync("2026-07-05_north.csv", marked_sheet("A9,09:30,120,,yes"))
    sync("2026-07-09_north.csv", plain_sheet("A,09:30,240,"))
    result = run_command("--once sheets out")
    expect result.exit_code == 3 and result.stdout == "" and result.stderr.contains("struck")
    expect flags() == ["A 2026-07-09 unreadable"] and results() == ["A,0.0,1"]
  })
}

test "a sheet has a spreadsheet's habits, and a stake that wasn't reached" with scenarios {
  with_start(just_a, () => {
    headings = "\u{feff}Note,Extended_to_cm, Time ,exposed_cm,STAKE\r\n"
    rows = "\"wet, soft\",220,9:30,120, a \r\nnot found,,,,B\r\n,,,,\r\n"
    sync("2026-07-05_north.csv", headings + rows)
    sync("2026-07-09_north.csv", plain_sheet("A,09:30,240,"))
    expect warnings_of_run() == [] and flags() == [] and results() == ["A,40.0,0"]
  })
}

test "no table is written if SHEETS is missing, or is also OUT" with scenarios {
  (sheets, output, exit_code, words) =
    each(("nowhere", "out", 1, "nowhere"), ("sheets", "sheets", 2, "same folder"))
  with_start(just_a, () => {
    result = run_command("--once {sheets} {output}")
    expect result.exit_code == exit_code and result.stdout == "" and result.stderr.contains(words)
    expect read_file("{output}/{each("melt", "summary")}.csv") is none
  })
}
