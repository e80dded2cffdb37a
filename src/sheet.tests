const header = "stake,time,exposed_cm,extended_to_cm\n"

fn parse_text(contents: [u8]) -> Sheet {
  parse("sheet", Date { year: 2026, month: 7, day: 1 }, contents)
}

fn row(stake: Str, clock: Str, found: Length?, work: Work, line: Int) -> Row {
  moment = time.parse("2026-07-01T{clock}Z") else panic("that's a time")
  Row { stake, stop: Stop { time: moment, found, work, sheet: "sheet", line } }
}

test "a row has a reading, an extension or both" {
  sheet = parse_text(header + "A,09:30,120.5,\nB,10:00:30,180,40\nC,11:00,,220\nD,12:00,90,?\n")
  expect sheet.faults == []
  expect sheet.rows == [
    row("A", "09:30:00", 120.5, :untouched, 2),
    row("B", "10:00:30", 180, :extended(40), 3),
    row("C", "11:00:00", none, :extended(220), 4),
    row("D", "12:00:00", 90, :extended(none), 5),
  ]
}

test "a spreadsheet's habits, other columns and stakes that weren't reached are accepted" {
  contents = concat([
    "\u{feff}Time, Stake ,Extended_to_cm,exposed_cm,note\r\n,b2,,,not found\r\n,,,,\r\n\r\n",
    "9:30, sü1 ,, 120 ,\"wet, ",
    [0xe9],
    "\"",
  ])
  expect parse_text(contents) == Sheet { rows: [row("SÜ1", "09:30:00", 120, :untouched, 5)] }
}

test "a bad cell spoils only its row, and names its stake" {
  bad = each(
    "9.30,1,",
    "24:00,1,",
    ",1,",
    "09:30,12O,",
    "09:30,-1,",
    "09:30,1.25,",
    "09:30,100001,",
    "09:30,1,yes",
  )
  sheet = parse_text("{header}a,{bad}\nB,10:00,100000,0\n")
  expect sheet.rows == [row("B", "10:00:00", 100_000, :extended(0), 3)]
  expect sheet.faults is [Fault { line: some(2), stake: some("A"), .. }]
}

test "a row whose stake can't be read may be about any stake" {
  stake = each("", "=A1", "A\u{1b}", "A\u{fffd}", "A\u{200b}", "A\u{ad}1")
  expect parse_text("{header}{stake},09:30,120,220\n") == Sheet.unreadable("stake isn't a name", 2)
}

test "a broken table gives no rows" {
  expect parse_text("") == Sheet.unreadable("there's no stake column")
  expect parse_text("stake,time,exposed_cm,extended\nA,09:30,120,220\n")
    == Sheet.unreadable("there's no extended_to_cm column")
  expect parse_text("{header}A,09:30,120,\n\"B,09:40")
    == Sheet.unreadable("a quote isn't closed", 3)

  // One is cut short, and the other has a decimal comma.
  sheet = parse_text("{header}A,09:30,120,\n{each("B,09:40,12", "B,09:40,120,5,")}")
  expect sheet.rows == [] and sheet.faults is [Fault { line: some(3), stake: none, .. }]
}

test "damage to a sheet causes no panic" (damage: List<(u8, u8)>, size: u8) {
  var contents = concat([header, "A,9:30,120.5,\n\"B\",10:00:30,180,40\nC,11:00,,?\n"])
  for (position, byte) in damage { contents[Int(position) % contents.size] = byte }
  _ = parse_text(contents.first_items(size))
}
