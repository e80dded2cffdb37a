// Derives every stake's history from the files that are in the folder now. Nothing is carried over
// from an earlier look, so it can't matter how the folder came to be this way.
import time { Date }
import ./history { History }
import ./sheet { Fault, Row, Sheet }
import ./visits { Version }

pub type Warning =
  | unreadable(file: Text, Fault)
  | not_a_sheet(file: Text)
  | same_revision(file: Text, used: Text)

pub data Stake { name: Text, history: History }

// The stakes are in the order of their names.
pub data Season { stakes: List<Stake>, warnings: List<Warning> }

// What the sheets say, before it's sorted into histories.
type Gathered {
  rows: List<Row> = [],
  // The days with something unreadable about one stake, or under none, about any stake.
  unread_days: Map<Text?, Set<Date>> = Map(),
  warnings: List<Warning> = [],
}

// `load` reads a sheet. It isn't called for one that has been replaced.
pub fn derive<E>(file_names: [Text], load: fn(Version) -> Sheet fails E) -> Season {
  var gathered = Gathered {}
  for version in gathered.choose_sheets(file_names) {
    Sheet { rows, faults } = take load(version)
    gathered.rows.append(rows)
    for fault in faults { gathered.add_fault(version.name, version.visit.day, fault) }
  }

  Season { stakes: gathered.stakes(), warnings: gathered.warnings }
}

// Returns the newest version of each visit, and warns of files that may have been meant to count.
fn Gathered.choose_sheets(edit self, file_names: [Text]) -> List<Version> {
  var versions = List<Version>()
  for name in file_names.sorted() {
    match visits.classify(name) {
      :sheet(version) => versions.push(version)
      :misnamed(day) => @add_fault(name, day, Fault { reason: misnamed })
      :other => @warnings.push(:not_a_sheet(name))
      :temporary => {}
    }
  }

  newest = visits.newest(versions)
  for version in versions {
    used = newest[version.visit]
    if version.revision == used.revision and version.name != used.name {
      @warnings.push(:same_revision(version.name, used.name))
    }
  }

  newest.values()
}

const misnamed = "its name isn't DAY_PARTY.csv or DAY_PARTY_rN.csv"

fn Gathered.add_fault(edit self, file: Str, day: Date, fault: Fault) {
  @unread_days.get_or_insert(fault.stake, Set()).add(day)
  @warnings.push(:unreadable(file, fault))
}

fn Gathered.stakes(self) -> List<Stake> {
  by_stake = @rows.group_by(row => row.stake[..])
  by_stake.keys().sorted().map(name => {
    unread_days = @days_unread(name) + @days_unread(none)
    Stake { name, history: History(by_stake[name].map(row => row.stop), unread_days) }
  })
}

fn Gathered.days_unread(self, stake: Text?) -> List<Date> {
  @unread_days.get(stake)?.keys() else []
}
