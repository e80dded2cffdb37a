import ./history { Step }
import ./testing/samples { plain_sheet }

// Each file is a name and its contents.
fn season_of(files: [(Text, List<u8>)], list: StakeList = :absent) -> Season {
  contents = Map.of_pairs(files)
  derive(contents.keys(), version => {
    sheet.parse(version.name, version.visit.day, contents[version.name])
  }, list)
}

// Each file is a name and its rows, which go under the usual headings.
pub fn season_of_rows(files: [(Text, Text)], list: StakeList = :absent) -> Season {
  season_of(files.map(((name, rows)) => (name, plain_sheet(rows).into_bytes())), list)
}

fn Season.steps(self, name: Str) -> List<Step> {
  stake = @stakes.first_where(stake => stake.name == name) else return []
  stake.history.entries.map(entry => entry.step)
}

// A season that has these files, between two visits to stakes A and B.
fn season_with(files: [(Text, Text)], list: StakeList = :absent) -> Season {
  around: List<(Text, Text)> = [
    ("2026-07-09_south.csv", "B,10:00,90,\nA,11:00,240,"),
    ("2026-07-01_north.csv", "A,10:00,100,\nB,11:00,50,"),
  ]

  season_of_rows(around + files, list)
}

// The same with a list, and these rows on 5 July.
fn listed_season_with(rows: Str) -> Season {
  season_with([("2026-07-05_north.csv", Text(rows))], stake_list.parse("stake,also\nA,A1\nB,\n"))
}

const unreadable = Step.uncounted(:unreadable)

test "a correction replaces the whole of its visit, and no other party's" {
  season = season_with([
    ("2026-07-05_north.csv", "A,10:00,210,\nC,11:00,70,\nB,12:00,oops,"),
    ("2026-07-05_north_r2.csv", "A,10:30,120,220"),
    ("2026-07-05_south.csv", "B,10:00,75,"),
  ])
  expect season.stakes.map(stake => stake.name) == ["A", "B"] and season.warnings == []
  expect season.steps("A") == [:first, :melted(20), :melted(20)]
  expect season.steps("B") == [:first, :melted(25), :melted(15)]
}

test "an unreadable row holds back its own stake's interval" {
  season = season_with([("2026-07-05_north.csv", "A,10:00,12O,220\nB,11:00,70,")])
  expect season.steps("A") == [:first, unreadable]
  expect season.steps("B") == [:first, :melted(20), :melted(20)]
  expect season.warnings is [:sheet_fault("2026-07-05_north.csv", Fault { line: some(2), .. })]
}

test "a section that's written as +100 isn't taken for the new length" {
  season = season_with([("2026-07-05_north.csv", "A,10:00,120,+100")])
  expect season.steps("A") == [:first, unreadable]
}

test "a no-break space in a stake's name doesn't take its extension away" {
  season = season_of_rows([
    ("2026-07-01_north.csv", "S 1,10:00,100,"),
    ("2026-07-05_north.csv", "S\u{a0}1,10:00,120,220"),
    ("2026-07-09_north.csv", "S 1,10:00,240,"),
  ])
  expect season.steps("S 1") == [:first, :melted(20), :melted(20)]
}

test "an unreadable correction doesn't bring back the readings that it replaced" {
  season = season_with([
    ("2026-07-05_north.csv", "A,10:00,120,220"),
    ("2026-07-05_north_r2.csv", "A,10:00,12"),
  ])
  expect season.steps("A") == [:first, unreadable] and season.steps("B") == [:first, unreadable]
}

test "a misnamed sheet is unreadable, since it may note an extension" {
  season = season_with([("2026-07-05_north (1).csv", "A,10:00,120,220")])
  expect season.steps("A") == [:first, unreadable]
  expect season.warnings == [:sheet_fault("2026-07-05_north (1).csv", Fault { reason: misnamed })]
}

test "a sheet that's named party first doesn't let its extension pass for melt" {
  season = season_with([("north_2026-07-05.csv", "A,10:00,120,220")])
  expect season.steps("A") == [:first, unreadable]
}

test "other files change nothing, and only those that aren't temporary are reported" {
  season = season_with([("2026-07-05_north.jpg", ""), (".2026-07-05_north.csv", "")])
  expect season.steps("B") == [:first, :melted(40)]
  expect season.warnings == [:not_a_sheet("2026-07-05_north.jpg")]
}

test "of two files with the same revision, one is used and the other is reported" {
  season = season_with([
    ("2026-07-05_north_r1.csv", "B,10:00,70,"),
    ("2026-07-05_north.csv", "B,11:00,75,"),
  ])
  expect season.steps("B") == [:first, :melted(20), :melted(20)]
  expect season.warnings == [:same_revision("2026-07-05_north.csv", "2026-07-05_north_r1.csv")]
}

test "a row under another spelling is the listed stake's in every way" {
  expect listed_season_with("a1,10:00,120,220").steps("A") == [:first, :melted(20), :melted(20)]
  expect listed_season_with("a1,10:00,120,220\nA,10:00,120,220").steps("A")[2] == :repeat
  expect listed_season_with("a1,10:00,120,220\nA,10:00,220,").steps("A")[2] == :uncounted(:conflict)

  spoiled = listed_season_with("a1,noon,120,220")
  expect spoiled.steps("A") == [:first, unreadable] and spoiled.steps("B") == [:first, :melted(40)]
  expect spoiled.warnings is [:sheet_fault(_, Fault { stake: some("A"), .. })]
}

test "a row that isn't listed holds back every stake, whatever else is wrong with it" {
  season = listed_season_with("a2,{each("10:00", "noon")},120,220")
  expect season.stakes.map(stake => stake.name) == ["A", "B"]
  expect season.steps("A") == [:first, unreadable] and season.steps("B") == [:first, unreadable]
  expect season.warnings
    == [:sheet_fault("2026-07-05_north.csv", Fault { reason: "stake A2 is not listed", line: 2 })]
}

expect listed_season_with("a2,10:00,,").warnings == []

// What the sheets of one day can get wrong, and which stakes that holds back.
table Trouble | file: Str   | rows: Str                     | held_back: Str {
  nothing     | "north"     | "C,10:00,50,"                 | ""
  row_of_a    | "north"     | "A,noon,50,90"                | "A"
  row_of_b    | "north"     | "B,10:00,5O,90"               | "B"
  two_rows    | "north"     | "C,noon,50,90\nB,noon,50,90"  | "BC"
  last_stake  | "north"     | "A,noon,50,90\n?,10:00,50,90" | "ABC"
  broken      | "north"     | "A,10:00,50"                  | "ABC"
  misnamed    | "north (1)" | "A,10:00,50,90"               | "ABC"
}

test "several faults each hold back their own intervals, and no others" {
  troubles = [each(Trouble.all), each(Trouble.all), each(Trouble.all)]
  var files = List<(Text, Text)>()
  for day in 1..=7 by 2 {
    files.push(("2026-07-0{day}_south.csv", "A,12:00,{day},\nB,12:00,{day},"))
  }

  for i, trouble in troubles {
    files.push(("2026-07-0{2 * i + 2}_{trouble.file}.csv", trouble.rows))
  }

  season = season_of_rows(files)
  for stake in ["A", "B"] {
    expect season.steps(stake)[1..] == troubles.map(trouble => {
      if trouble.held_back.contains(stake) { unreadable } else { :melted(2) }
    })
  }
}

test "junk anywhere in the list, or a cut, never makes an extension pass for melt" {
  var spoiled = concat(["stake,also,note\nB,,dry\nA,A0;A1,wet\n"])
  position = each(0..spoiled.size)
  junk: u8 = each(0, 0xff, '"', ',', ';', '#', '\n')
  match each(0..3) {
    0 => spoiled[position] = junk
    1 => spoiled.insert(position, junk)
    else => spoiled.truncate(position)
  }

  season = season_with([("2026-07-05_north.csv", "A1,10:00,120,220")], stake_list.parse(spoiled))
  expect season.steps("A").all(step => step is not :melted(_) or step == :melted(20))
}

test "junk anywhere in a sheet never makes its extension pass for melt" {
  header = "stake,time,exposed_cm,extended_to_cm,note\n"
  var spoiled = concat([header, "B,9:00,70,,dry\nA,10:00,120,220,wet\n"])
  position = each(0..spoiled.size)
  junk: u8 = each(0, 0xff, '"', ',', '#')
  if each(false, true) { spoiled[position] = junk } else { spoiled.insert(position, junk) }

  season = season_of([
    ("2026-07-01_north.csv", concat([header, "A,10:00,100,,\n"])),
    ("2026-07-05_north.csv", spoiled),
    ("2026-07-09_north.csv", concat([header, "A,10:00,240,,\n"])),
  ])

  // That's a good name, and nothing tells a mistyped one from a new stake's (see README.md).
  if season.steps("A#") == [:first] { return }
  expect season.steps("A").all(step => step is not :melted(_) or step == :melted(20))
}

test "an extension that's hidden in a note doesn't pass for melt" {
  header = "stake,time,exposed_cm,extended_to_cm,note\n"
  ditto_marks = "B,9:00,70,,wet\nC,9:30,80,,\"\nA,10:00,120,220,\"\n"
  never_written = "B,9:00,70,,w" + "\u{0}".repeat(22) + "\n"
  season = season_of([
    ("2026-07-01_north.csv", concat([header, "A,10:00,100,,\n"])),
    ("2026-07-05_north.csv", concat([header, each(ditto_marks, never_written)])),
    ("2026-07-09_north.csv", concat([header, "A,10:00,240,,\n"])),
  ])

  expect season.steps("A") == [:first, unreadable]
}

test "wherever a sheet is cut inside a line, no extension passes for melt" {
  header = "stake,time,exposed_cm,extended_to_cm"
  whole = each(
    "{header}\nA,10:00,120,220\nB,11:00,70,170\n",
    "{header},note\nA,10:00,120,220,\"wet,\nsüd\"\n\nB,11:00,70,170,firm\n",
    "note,extended_to_cm,time,stake,exposed_cm\n,220,10:00,A,120\nwet,170,11:00,B,70\n",
  ).replace("\n", each("\n", "\r\n"))
  arrived = whole.bytes[..each(0..=whole.size)]
  season = season_of([
    ("2026-07-01_north.csv", concat([header, "\nA,10:00,100,\nB,11:00,50,\n"])),
    ("2026-07-05_north.csv", copy arrived),
    ("2026-07-09_north.csv", concat([header, "\nA,10:00,240,\nB,11:00,190,\n"])),
  ])

  for stake in ["A", "B"] {
    if arrived.size == whole.size {
      expect season.steps(stake) == [:first, :melted(20), :melted(20)]
    } else if not arrived.ends_with("\n") {
      expect season.steps(stake) == [:first, unreadable]
      expect season.warnings is [:sheet_fault("2026-07-05_north.csv", fault)]
        and fault.explanation().contains("cut short")
    }
  }
}
