const header = "stake,time,exposed_cm,extended_to_cm\n"

fn parse_text(contents: [u8]) -> Sheet {
  parse("sheet", Date { year: 2026, month: 7, day: 1 }, contents)
}

fn row(stake: Str, clock: Str, found: Length?, work: Work, line: Int) -> Row {
  moment = time.parse("2026-07-01T{clock}Z") else panic("that's a time")
  Row { stake, stop: Stop { time: moment, found, work, sheet: "sheet", line } }
}

test "a row has a reading, an extension or both" {
  sheet = parse_text(header + "A,09:30,120.5,\nB,10:00:30,180,40\nC,11:00,,220\nD,12:00,90,?\n")
  expect sheet.faults == []
  expect sheet.rows == [
    row("A", "09:30:00", 120.5, :untouched, 2),
    row("B", "10:00:30", 180, :extended(40), 3),
    row("C", "11:00:00", none, :extended(220), 4),
    row("D", "12:00:00", 90, :extended(none), 5),
  ]
}

test "a spreadsheet's habits, other columns and stakes that weren't reached are accepted" {
  contents = concat([
    "\u{feff}Time, Stake ,Extended_to_cm,exposed_cm,note\r\n,b2,,,not found\r\n,,,,\r\n\r\n",
    "9:30, sü1 ,, 120 ,\"wet, ",
    [0xe9],
    "\"\r\n",
  ])
  expect parse_text(contents) == Sheet { rows: [row("SÜ1", "09:30:00", 120, :untouched, 5)] }
}

test "a bad cell spoils only its row, and names its stake" {
  bad = each(
    "9.30,1,",
    "24:00,1,",
    ",1,",
    "09:30,12O,",
    "09:30,-1,",
    "09:30,1.25,",
    "09:30,100001,",
    "09:30,1,yes",
  )
  sheet = parse_text("{header}a,{bad}\nB,10:00,100000,0.1\n")
  expect sheet.rows == [row("B", "10:00:00", 100_000, :extended(0.1), 3)]
  expect sheet.faults is [Fault { line: some(2), stake: some("A"), .. }]
}

test "a length is read just when it's a plain number, in either column" {
  text = List.filled_by(3, _ => Text(each("1", ".", "+", "-", "e", "E", "_", "x"))).join("")
  expected: List<Length?> = match text {
    "111" => [111, 111]
    "11." => [11, 11]
    "1.1" => [1.1, 1.1]
    else => []
  }

  sheet = parse_text("{header}A,09:00,{text},\nB,09:00,,{text}\n")
  expect sheet.rows.map(row => row.stop.baseline()) == expected
  expect sheet.rows.size + sheet.faults.size == 2
}

test "a row whose stake can't be read may be about any stake" {
  stake = each("", "=A1", "A\u{1b}", "A\u{fffd}", "A\u{200b}", "A\u{ad}1")
  expect parse_text("{header}{stake},09:30,120,220\n") == Sheet.unreadable("stake isn't a name", 2)
}

test "however the words of a name are spaced, it never names a second stake" {
  spaces = List
    .filled_by(0x10000, code => code)
    .filter_map(code => Char.of(u32(code)))
    .filter(c => c.is_space())
  gap = "{each(spaces)}{each("", " ", "\u{a0}")}"
  sheet = parse_text("{header}\"s{gap}1\",09:30,120,220\n")
  if gap.chars.any(c => c.is_unsafe_to_print()) {
    expect sheet == Sheet.unreadable("stake isn't a name", 2)
  } else {
    expect sheet == Sheet { rows: [row("S 1", "09:30:00", 120, :extended(220), 2)] }
  }
}

const struck_header = "stake,time,exposed_cm,extended_to_cm,struck\n"

test "a struck reading is left out, whatever its cells say" {
  cells = "{each("A", "", "=A1")},{each("09:30", "noon", "")},{each("120", "12O")},{each("", " ")}"
  mark = each("x", "X", " x ", "\u{a0}X")
  expect parse_text("{struck_header}{cells},{mark}\nB,10:00,50,, \n")
    == Sheet { rows: [row("B", "10:00:00", 50, :untouched, 3)] }
}

test "however zero is written, a stake may be found at it, but is never extended to it" {
  zero = "{each("", " ")}{each("0", "00", "0.", "0.0", "000.0")}{each("", "\u{a0}")}"
  expect parse_text("{header}A,09:30,{zero},\n").rows == [row("A", "09:30:00", 0, :untouched, 2)]

  written = each(zero[..], ".0", "0.00", "-0", "+0", "0e0")
  sheet = parse_text("{header}A,09:30,{each("120", "")},{written}\n")
  expect sheet.rows == []
  expect sheet.faults is [Fault { stake: some("A"), reason: some(reason), .. }]
    and reason.contains("extended_to_cm")

  // A struck row's bad length is taken as `?`.
  struck = parse_text("{struck_header}A,09:30,120,{written},x\n")
  expect struck.faults == [] and struck.rows.map(row => row.stop.work) == [:extended(none)]
}

test "the struck column may stand anywhere" {
  contents = sheet_with([" STRUCK ", "", "x", "no"], each(0..=4), "\r\n")
  expect parse_text(contents).rows.map(row => row.stop.found) == [120, none]
}

test "any other mark is a bad cell, and is named whatever else is wrong with its row" {
  mark = each("no", "xx", "x x", "0", "?", "\u{d7}")
  cells = each("09:30,120,", "09:30,,220", "noon,12O,")
  expect parse_text("{struck_header}a,{cells},{mark}\n")
    == Sheet { faults: [Fault { has_bad_mark: true, line: 2, stake: "A" }] }
  expect parse_text("{struck_header}?,{cells},{mark}\n")
    == Sheet { faults: [Fault { reason: "stake isn't a name", has_bad_mark: true, line: 2 }] }
}

expect parse_text("{struck_header}A,09:30,,,{each("x", "maybe")}\n") == Sheet {}

test "a struck row keeps its extension, and that length unless it's unreadable or the only one" {
  cases: List<(Text, Length?)> = [
    ("212.5,220", 220),
    ("12O,220", 220),
    ("120,?", none),
    ("120,22O", none),
    (",220", none),
  ]
  (lengths, after) = each(cases)
  var kept = row("A", "09:30:00", none, :extended(after), 2)
  kept.stop.is_struck = true
  expect parse_text("{struck_header}A,09:30,{lengths},x\n") == Sheet { rows: [kept] }
}

test "a struck extension that can't be placed is a fault" {
  sheet = parse_text("{struck_header}A,noon,120,220,x\n?,09:30,120,220,x\n")
  expect sheet.rows == [] and sheet.faults.map(fault => fault.stake) == ["A", none]
}

test "a broken table gives no rows" {
  expect parse_text("\n") == Sheet.unreadable("there's no stake column")
  expect parse_text("stake,time,exposed_cm,extended\nA,09:30,120,220\n")
    == Sheet.unreadable("there's no extended_to_cm column")
  expect parse_text("{header}A,09:30,120,\n\"B,09:40\n")
    == Sheet.unreadable("a quote isn't closed", 3)

  // One lacks a cell, and the other has a decimal comma.
  sheet = parse_text("{header}A,09:30,120,\n{each("B,09:40,12", "B,09:40,120,5,")}\n")
  expect sheet.rows == [] and sheet.faults is [Fault { line: some(3), stake: none, .. }]
}

test "a sheet needs its last line break, wherever it ends" {
  (text, line) = each(
    ("", 1),
    (header.trim(), 1),
    ("{header}A,09:30,120,220", 2),
    ("{header}A,09:30,120,220\r", 2),
    ("{header}A,09:30,120,220\n ", 3),
  )
  expect parse_text(text)
    == Sheet.unreadable("it may be cut short: its last line needs a line break", line)
}

expect parse_text(header.trim() + each("\n", "\r\n")) == Sheet {}

test "damage to a sheet causes no panic" (damage: List<(u8, u8)>, size: u8) {
  var contents = concat([header, "A,9:30,120.5,\n\"B\",10:00:30,180,40\nC,11:00,,?\n"])
  for (position, byte) in damage { contents[Int(position) % contents.size] = byte }
  _ = parse_text(concat([contents.first_items(size), each("", "\n")]))
}

// What may be in a note's cell, and whether that's good CSV.
table Note  | cell: Str              | is_proper: Bool {
  blank     | ""                     | true
  commas    | "\"a, b, c, d, e, f\"" | true
  two_lines | "\"wet, soft\nleans\"" | true
  ditto     | "\""                   | false
  unclosed  | "\"wet"                | false
  inches    | "5\""                  | false
}

// A sheet that notes an extension of each of three stakes. `notes` begins with their heading.
fn sheet_with(notes: [Str], note_column: Int, line_end: Str) -> List<u8> {
  var text = ""
  for i, line in [header.trim(), "A,09:00,120,220", "B,09:00,120,220", "C,09:00,120,220"] {
    var cells = line.split(',').list()
    cells.insert(note_column, notes[i])
    text.add(cells.join(",") + line_end)
  }

  text.into_bytes()
}

// Each of those extensions was read, or else its stake is held back.
fn Sheet.loses_no_extension(self) -> Bool {
  ["A", "B", "C"].all(stake => {
    @rows.any(row => row.stake == stake and row.stop.work == :extended(220))
      or @faults.any(fault => fault.stake is none or fault.stake == stake)
  })
}

test "whatever is in the notes, no row is lost unreported, and proper notes spoil nothing" {
  notes = List.filled_by(4, _ => each(Note.all))
  sheet = parse_text(sheet_with(notes.map(note => note.cell), each(0..=4), each("\n", "\r\n")))
  expect sheet.loses_no_extension()
  if notes.all(note => note.is_proper) { expect sheet.faults == [] }
}

test "whichever part of a sheet was never written, no row is lost unreported" {
  var contents = sheet_with(["note", "wet", "wet", "wet"], each(0..=4), "\n")
  start = each(0..contents.size)
  for i in start..=each(start..contents.size) { contents[i] = 0 }
  expect parse_text(contents).loses_no_extension()
}
