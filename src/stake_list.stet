// The list of stakes, which says what each one is called and where it stands.
import csv
import unicode
import ./csv_file
import ./faults { Fault }
import ./names
import ./sheet { Row, Sheet }

// In kg/m³.
pub type Density = Int where 1 <= it <= 1000

// The defaults are for a blank cell, and for every stake when there's no list to go by.
pub data Listing { zone: Text? = none, density: Density = 900 }

// `names` gives the listed name for each spelling, including that name itself.
pub data Roster { listings: Map<Text, Listing> = Map(), names: Map<Text, Text> = Map() }

pub type StakeList = absent | unreadable(Fault) | readable(Roster)

pub fn StakeList.fault(self) -> Fault? {
  claim (result is not none) == (self is :unreadable(_))

  if self is :unreadable(cause) { cause } else { none }
}

pub fn StakeList.listings(self) -> Map<Text, Listing> {
  match self {
    :absent | :unreadable(_) => Map()
    :readable(roster) => roster.listings
  }
}

// Returns a sheet in the list's own names. Without a readable list, names are taken as typed.
pub fn StakeList.apply(self, take typed: Sheet) -> Sheet {
  claim result == if self is :readable(roster) { roster.rename(old typed) } else { old typed }

  match self {
    :absent | :unreadable(_) => typed
    :readable(roster) => roster.rename(typed)
  }
}

fn Roster.rename(self, typed: Sheet) -> Sheet {
  // A row is kept under its listed name, or else casts doubt on every stake. Nothing else is kept.
  claim every row in typed.rows {
    match @names.get(row.stake) {
      some(stake) => result.rows.has(Row { stake, stop: row.stop })
      none => result.faults.any(fault => fault.stake is none and fault.line == row.stop.line)
    }
  }

  claim result.rows.map(row => row.stop)
    == typed.rows.filter(row => @names.has(row.stake)).map(row => row.stop)

  // A row that can't be read still casts doubt on the stake that it names, or else on them all.
  claim every fault in typed.faults {
    any kept in result.faults {
      kept.stake == if fault.stake is some(spelling) { @names.get(spelling) } else { none }
    }
  }

  // A sheet that has only listed names is no worse for the list.
  claim if typed.faults.is_empty() and typed.rows.all(row => @names.has(row.stake)) {
    result.faults.is_empty()
  }

  rows = typed.rows.filter_map(row => Row { stake: try @names.get(row.stake), stop: row.stop })
  unlisted = typed.rows
    .filter(row => not @names.has(row.stake))
    .map(row => Fault { reason: not_listed(row.stake), line: row.stop.line })

  Sheet { rows, faults: typed.faults.map(fault => @rename_fault(fault)) + unlisted }
}

fn Roster.rename_fault(self, fault: Fault) -> Fault {
  spelling = fault.stake else return fault
  stake = @names.get(spelling) else return fault.with_bad_stake(not_listed(spelling))
  Fault { ..fault, stake }
}

// It may be a slip for any stake's name, so a fault with this reason is about them all.
fn not_listed(spelling: Str) -> Text { "stake {spelling} is not listed" }

// One bad cell spoils the whole list, since any row of any sheet may depend on it.
pub fn parse(contents: [u8]) -> StakeList {
  claim result is not :absent
  claim if contents.last() != '\n' { result is :unreadable(_) }

  var roster = Roster {}
  csv_file.each_row(contents, [Column.stake.name], reader => roster.add_row(reader)) catch e {
    return :unreadable(e)
  }

  :readable(roster)
}

type Column = stake | zone | also | density

fn Roster.add_row(edit self, reader: csv.Reader) {
  if Column.all.all(column => cell(reader, column).is_empty()) { return }

  line = reader.line
  stake = read_name(cell(reader, :stake), "stake", line)
  @add_spelling(stake, stake, line)
  also = cell(reader, :also)
  if not also.is_empty() {
    for text in also.split(';') {
      @add_spelling(read_name(unicode.trim(text), "a spelling in also", line), stake, line)
    }
  }

  var listing = Listing {}
  zone = cell(reader, :zone)
  if not zone.is_empty() { listing.zone = read_name(zone, "zone", line) }
  density = cell(reader, :density)
  if not density.is_empty() { listing.density = read_density(density, line) }
  @listings[stake] = listing
}

fn Roster.add_spelling(edit self, spelling: Str, stake: Str, line: Int) {
  if @names.has(spelling) { fail Fault { reason: "{spelling} is in it twice", line } }

  @names[spelling] = stake
}

// A column that the list doesn't have is blank.
fn cell(reader: csv.Reader, column: Column) -> Str { unicode.trim(reader.get(column.name) else "") }

fn read_name(text: Str, what: Str, line: Int) -> Text {
  names.read_stake(text) else fail Fault { reason: "{what} isn't a name", line }
}

fn read_density(text: Str, line: Int) -> Density {
  if text.parse_digits(10) is some(number) and Density.of(number) is some(density) {
    return density
  }

  fail Fault { reason: "density isn't a whole number from 1 to 1000", line }
}
