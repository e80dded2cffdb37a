// Reads one visit sheet, which is a CSV file with a row for each stop at a stake.
import csv
import time { Date, TimeOfDay }
import unicode
import ./csv_file
import ./faults { Fault }
import ./names
import ./stops { Cm, Length, NewLength, Stop, Work }

pub data Row { stake: Text, stop: Stop }

pub data Sheet { rows: List<Row> = [], faults: List<Fault> = [] }

pub fn Sheet.unreadable(take reason: Text, line: Int? = none) -> Sheet {
  Sheet { faults: [Fault { reason, line }] }
}

// A bad cell spoils only its own row. If the table itself is broken, no row can be trusted.
pub fn parse(name: Str, day: Date, contents: [u8]) -> Sheet {
  // A sheet that stops partway through a line gives no rows, and casts doubt on every stake.
  claim if contents.last() != '\n' {
    result.rows.is_empty() and any fault in result.faults { fault.stake is none }
  }

  var sheet = Sheet {}
  required = Column.all.map(column => column.name)
  csv_file.each_row(contents, required, reader => sheet.add_row(reader, name, day)) catch fault {
    return Sheet { faults: [fault] }
  }

  sheet
}

// All are required, or a misspelled heading would hide every extension on the sheet.
type Column = stake | time | exposed_cm | extended_to_cm

// What a row has under `struck`. That column is optional.
type Mark = blank | struck | bad

fn Sheet.add_row(edit self, reader: csv.Reader, name: Str, day: Date) {
  // A struck row gives no exposed length. With no extension it gives nothing at all, and with one
  // it's never dropped unreported. No other row is taken for struck.
  spec is_struck = unicode.trim(reader.get("struck") else "") is "x" | "X"
  claim @rows == old @rows
    or (@rows.last() is some(row)
      and @rows == old @rows + [row]
      and row.stop.is_struck == is_struck
      and if is_struck { row.stop.found is none and row.stop.work is :extended(_) })
  claim if is_struck {
    (self == old self) == cell(reader, :extended_to_cm).is_empty()
  }

  // A prepared sheet lists stakes that the crew may never have reached.
  has_extension = not cell(reader, :extended_to_cm).is_empty()
  if not has_extension and cell(reader, :exposed_cm).is_empty() { return }

  // A reading can be struck out, but an extension can't, or it would pass for melt.
  match read_mark(reader) {
    :blank => @add_stop(reader, () => read_unstruck_stop(reader, name, day))
    :struck if has_extension => @add_stop(reader, () => read_struck_extension(reader, name, day))
    :struck => {}
    :bad => @add_bad_mark(reader)
  }
}

const not_a_name = "stake isn't a name"

fn Sheet.add_stop(edit self, reader: csv.Reader, read_stop: fn() -> Stop fails Fault) {
  line = reader.line
  stake = read_stake(reader) else return @faults.push(Fault { reason: not_a_name, line })
  stop = read_stop() catch fault { return @faults.push(Fault { ..fault, line, stake }) }
  @rows.push(Row { stake, stop })
}

fn Sheet.add_bad_mark(edit self, reader: csv.Reader) {
  fault = Fault { has_bad_mark: true, line: reader.line, stake: read_stake(reader) }
  @faults.push(if fault.stake is none { fault.with_bad_stake(not_a_name) } else { fault })
}

fn cell(reader: csv.Reader, column: Column) -> Str {
  unicode.trim(reader.get(column.name) else panic("the header has every column"))
}

fn read_stake(reader: csv.Reader) -> Text? { names.read_stake(cell(reader, :stake)) }

fn read_mark(reader: csv.Reader) -> Mark {
  match unicode.trim(reader.get("struck") else "") {
    "" => :blank
    "x" | "X" => :struck
    else => :bad
  }
}

fn read_unstruck_stop(reader: csv.Reader, sheet: Str, day: Date) -> Stop {
  moment = day.at(read_time(cell(reader, :time)))
  found = read_length(reader, :exposed_cm)
  work: Work = match cell(reader, :extended_to_cm) {
    "" => :untouched
    "?" => :extended(none)
    else => :extended(read_new_length(reader))
  }

  Stop { time: moment, found, work, sheet, line: reader.line }
}

fn read_struck_extension(reader: csv.Reader, sheet: Str, day: Date) -> Stop {
  moment = day.at(read_time(cell(reader, :time)))
  work = Work.extended(read_struck_length(reader))
  Stop { time: moment, found: none, work, sheet, line: reader.line, is_struck: true }
}

// A struck row's lengths needn't be readable. If this is its only one, it's the one that's struck.
fn read_struck_length(reader: csv.Reader) -> NewLength? {
  if cell(reader, :exposed_cm).is_empty() { return none }
  read_new_length(reader) catch _ { none }
}

fn read_new_length(reader: csv.Reader) -> NewLength? {
  length = try read_length(reader, :extended_to_cm)
  NewLength.of(length) else fail Fault {
    reason: "extended_to_cm is zero: leave it empty for no extension, or write 0.1 for flush",
  }
}

// A spreadsheet writes 9:30 for 09:30.
fn read_time(text: Str) -> TimeOfDay {
  TimeOfDay.parse(text)
    else TimeOfDay.parse("0{text}")
    else fail Fault { reason: "time isn't a time of day, such as 09:30" }
}

// Returns none for a blank cell.
fn read_length(reader: csv.Reader, column: Column) -> Length? {
  text = cell(reader, column)
  if text.is_empty() { return none }

  // `Cm.read` allows a sign, but +100 means 100 more than before, and not a length of 100.
  is_plain = text.bytes.all(byte => byte.is_digit() or byte == '.')
  if is_plain and Cm.read(text) is some(number) and Length.of(number) is some(length) {
    return length
  }

  least = if column == :extended_to_cm { "0.1" } else { "0" }
  fail Fault {
    reason: "{column.name} isn't a plain number from {least} to 100000, to one decimal place",
  }
}
