// Reads one visit sheet, which is a CSV file with a row for each stop at a stake.
import csv
import time { Date, TimeOfDay }
import unicode
import ./stops { Cm, Length, Stop, Work }

pub data Row { stake: Text, stop: Stop }

// Something that couldn't be read. With no `stake`, it may have been about any of them.
pub data Fault { reason: Text, line: Int? = none, stake: Text? = none }

pub data Sheet { rows: List<Row> = [], faults: List<Fault> = [] }

pub fn Sheet.unreadable(take reason: Text, line: Int? = none) -> Sheet {
  Sheet { faults: [Fault { reason, line }] }
}

// A bad cell spoils only its own row. If the table itself is broken, no row can be trusted.
pub fn parse(name: Str, day: Date, contents: [u8]) -> Sheet {
  // A sheet that stops partway through a line gives no rows, and casts doubt on every stake.
  claim if contents.last() != '\n' {
    result.rows.is_empty() and any fault in result.faults { fault.stake is none }
  }

  // Half a row can be good CSV, but the tablets end every sheet with a line break.
  if contents.last() != '\n' {
    last_line = contents.count(byte => byte == '\n') + 1
    return Sheet.unreadable("it may be cut short: its last line needs a line break", last_line)
  }

  // An old tablet's encoding shouldn't spoil a sheet, when it's only the notes that have accents.
  read_table(name, day, contents.utf8_lossy()) catch e {
    match e {
      csv.ParseError(error) => Sheet.unreadable("{error.kind.message()}", error.line)
      MissingColumn(missing) => Sheet.unreadable("there's no {missing.column.name} column")
      HiddenRows(hidden) => Sheet.unreadable(hidden.reason, hidden.line)
    }
  }
}

// All are required, or a misspelled heading would hide every extension on the sheet.
type Column = stake | time | exposed_cm | extended_to_cm

type MissingColumn { column: Column }
type HiddenRows { reason: Text, line: Int }
type BadCell { reason: Text }

fn read_table(name: Str, day: Date, text: Str) -> Sheet {
  var reader = csv.named_reader(text, ',')
  refuse_hidden_rows(reader.names, reader.line)
  reader.rename_columns(heading => unicode.name_key(heading))
  for column in Column.all {
    if not reader.names.any(heading => heading == column.name) { fail MissingColumn { column } }
  }

  var sheet = Sheet {}
  while reader.next() {
    refuse_hidden_rows(reader.row, reader.line)

    // A prepared sheet lists stakes that the crew may never have reached.
    if cell(reader, :exposed_cm).is_empty() and cell(reader, :extended_to_cm).is_empty() {
      continue
    }

    stake = read_stake(cell(reader, :stake)) else {
      sheet.faults.push(Fault { reason: "stake isn't a name", line: reader.line })
      continue
    }

    stop = read_stop(reader, name, day) catch bad {
      sheet.faults.push(Fault { reason: bad.reason, line: reader.line, stake })
      continue
    }

    sheet.rows.push(Row { stake, stop })
  }

  sheet
}

// Rows can vanish into a note and leave good CSV. Two stray quotes, such as ditto marks, enclose a
// line break and a whole row's commas. The part of a file that was never written reads as zeros.
fn refuse_hidden_rows(cells: [Text], line: Int) {
  for text in cells {
    if text.has('\n') and text.count(",") >= cells.size - 1 {
      fail HiddenRows { reason: "a quoted cell seems to hold another row", line }
    }

    if text.has(0) {
      fail HiddenRows { reason: "it has zero bytes in place of text", line }
    }
  }
}

fn cell(reader: csv.Reader, column: Column) -> Str {
  unicode.trim(reader.get(column.name) else panic("the header has every column"))
}

// One crew's s1 is another's S1, and nobody can see which kind of space is in a name, or how many.
fn read_stake(text: Str) -> Text? {
  first = try text.chars.first()
  if not (unicode.is_letter(first) or first.is_digit()) { return none }
  if text.chars.any(c => spoils_name(c)) { return none }
  unicode.upper(unicode.name_key(unicode.words(text).join(" ")))
}

// An invisible character would make a second stake that looks like the first, and takes its
// extension away. U+FFFD stands for bytes that weren't UTF-8.
fn spoils_name(c: Char) -> Bool {
  c.is_unsafe_to_print() or unicode.is_default_ignorable(c) or c == '\u{fffd}'
}

fn read_stop(reader: csv.Reader, sheet: Str, day: Date) -> Stop {
  time_of_day = read_time(cell(reader, :time))
  found = read_length(reader, :exposed_cm)
  work: Work = match cell(reader, :extended_to_cm) {
    "" => :untouched
    "?" => :extended(none)
    else => :extended(read_length(reader, :extended_to_cm))
  }

  Stop { time: day.at(time_of_day), found, work, sheet, line: reader.line }
}

// A spreadsheet writes 9:30 for 09:30.
fn read_time(text: Str) -> TimeOfDay {
  TimeOfDay.parse(text)
    else TimeOfDay.parse("0{text}")
    else fail BadCell { reason: "time isn't a time of day, such as 09:30" }
}

// Returns none for a blank cell.
fn read_length(reader: csv.Reader, column: Column) -> Length? {
  text = cell(reader, column)
  if text.is_empty() { return none }

  // `Cm.read` allows a sign, but +100 means 100 more than before, and not a length of 100.
  is_plain = text.bytes.all(byte => byte.is_digit() or byte == '.')
  if is_plain and Cm.read(text) is some(number) and Length.of(number) is some(length) {
    return length
  }

  fail BadCell {
    reason: "{column.name} isn't a plain number from 0 to 100000, to one decimal place",
  }
}
