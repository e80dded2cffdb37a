// Derives every stake's history from the files that are in the folder now. Nothing is carried over
// from an earlier look, so it can't matter how the folder came to be this way.
import time { Date }
import ./history { History }
import ./sheet { Fault, Row, Sheet }
import ./stops { Stop }
import ./visits { NameKind, Version }

pub type Warning =
  | unreadable(file: Text, Fault)
  | not_a_sheet(file: Text)
  | same_revision(file: Text, used: Text)

pub data Stake { name: Text, history: History }

// The stakes are in the order of their names.
pub data Season { stakes: List<Stake>, warnings: List<Warning> }

data File { name: Text, kind: NameKind }

// A version of a visit that's in use, and what it says.
data Source { version: Version, sheet: Sheet }

// What the sheets say, before it's sorted into histories.
type Gathered {
  rows: List<Row> = [],
  // The days with something unreadable about one stake, or under none, about any stake.
  unread_days: Map<Text?, Set<Date>> = Map(),
  warnings: List<Warning> = [],
}

// `load` reads a sheet. It isn't called for one that has been replaced.
pub fn derive<E>(file_names: [Text], load: fn(Version) -> Sheet fails E) -> Season {
  files = classify_all(file_names)
  assemble(files, choose_sheets(files).map(version => Source { version, sheet: load(version) }))
}

fn classify_all(file_names: [Text]) -> List<File> {
  file_names.sorted().map(name => File { name, kind: visits.classify(name) })
}

pub proof fn order_of_names_is_ignored(a: [Text], b: [Text], load: fn(Version) -> Sheet) {
  require is_permutation(a, b)

  claim if derive(a, load) returns from_a and derive(b, load) returns from_b {
    identical(from_a, from_b)
  }

  prove a.sorted() == b.sorted()
}

fn versions_in(files: [File]) -> List<Version> {
  files.filter_map(file => if file.kind is :sheet(version) { version } else { none })
}

fn choose_sheets(files: [File]) -> List<Version> {
  // These are just the versions that no other replaces, and there's never a second for one visit.
  claim every version in result { is_current(version, files) }
  claim every file in files {
    if file.kind is :sheet(version) {
      any used in result { used.visit == version.visit }
    }
  }

  claim every j in 0..result.size {
    every i in 0..j { result[i].visit != result[j].visit }
  }

  visits.newest(versions_in(files)).values()
}

spec fn is_current(version: Version, files: [File]) -> Bool {
  (any file in files { file.kind == :sheet(version) }) and every file in files {
    if file.kind is :sheet(other) and other.visit == version.visit {
      (other.revision, other.name[..]) <= (version.revision, version.name[..])
    }
  }
}

fn assemble(files: [File], take sources: List<Source>) -> Season {
  claim has_just(result.stakes, rows_of(sources))

  var gathered = Gathered {}
  gathered.add_names(files)
  for i, source in take sources {
    invariant gathered.rows == rows_of((old sources)[..i])

    gathered.add_sheet(source)
  }

  Season { stakes: gathered.stakes(), warnings: gathered.warnings }
}

spec fn rows_of(sources: [Source]) -> [Row] { sources.flat_map(source => source.sheet.rows) }

spec fn stops_at(stake: Str, rows: [Row]) -> [Stop] {
  rows.filter(row => row.stake == stake).map(row => row.stop)
}

// Each row is in its own stake's history just once, and nothing else is in any.
spec fn has_just(stakes: [Stake], rows: [Row]) -> Bool {
  (every i in 1..stakes.size { stakes[i - 1].name < stakes[i].name })
    and (every row in rows {
      any stake in stakes { stake.name == row.stake }
    })
    and every stake in stakes {
      is_permutation(stake.history.entries.map(entry => entry.stop), stops_at(stake.name, rows))
    }
}

// Warns of files that may have been meant to count.
fn Gathered.add_names(edit self, files: [File]) {
  for file in files {
    match file.kind {
      :misnamed(day) => @add_fault(file.name, day, Fault { reason: misnamed })
      :other => @warnings.push(:not_a_sheet(file.name))
      :sheet(_) | :temporary => {}
    }
  }

  @warnings.append(ties_in(versions_in(files)))
}

fn ties_in(versions: [Version]) -> List<Warning> {
  newest = visits.newest(versions)
  versions.filter_map(version => {
    used = newest[version.visit]
    is_tie = version.revision == used.revision and version.name != used.name
    if is_tie { Warning.same_revision(version.name, used.name) } else { none }
  })
}

fn Gathered.add_sheet(edit self, take source: Source) {
  Source { version, sheet: Sheet { rows, faults } } = take source
  @rows.append(rows)
  for fault in faults { @add_fault(version.name, version.visit.day, fault) }
}

const misnamed = "its name isn't DAY_PARTY.csv or DAY_PARTY_rN.csv"

fn Gathered.add_fault(edit self, file: Str, day: Date, fault: Fault) {
  @unread_days.get_or_insert(fault.stake, Set()).add(day)
  @warnings.push(:unreadable(file, fault))
}

fn Gathered.stakes(self) -> List<Stake> {
  claim has_just(result, @rows)

  by_stake = @rows.group_by(row => row.stake[..])
  prove every name, rows in by_stake { rows == @rows.filter(row => row.stake == name) }
  by_stake.keys().sorted().map(name => @stake(name, by_stake[name]))
}

fn Gathered.stake(self, name: Str, rows: [Row]) -> Stake {
  proved require rows == @rows.filter(row => row.stake == name)

  claim result.name == name
  claim is_permutation(result.history.entries.map(entry => entry.stop), stops_at(name, @rows))

  unread_days = @days_unread(name) + @days_unread(none)
  Stake { name, history: History(rows.map(row => row.stop), unread_days) }
}

fn Gathered.days_unread(self, stake: Text?) -> List<Date> {
  @unread_days.get(stake)?.keys() else []
}
