// Derives every stake's history from the files that are in the folder now. Nothing is carried over
// from an earlier look, so it can't matter how the folder came to be this way.
import time { Date }
import ./faults { Fault }
import ./history { History, Hold, step_between, touches }
import ./inventory { File, Inventory, is_left_out }
import ./neighbors { Medians }
import ./rates { Hundredths }
import ./sheet { Row, Sheet }
import ./stake_list { Listing, Roster, StakeList }
import ./stops { Stop }
import ./strikes
import ./visits { Version }

part proofs/season

pub type Warning =
  | sheet_fault(file: Text, Fault)
  | list_fault(Fault)
  | not_a_sheet(file: Text)
  | same_revision(file: Text, used: Text)

pub data Stake { name: Text, history: History }

// The stakes are in the order of their names. `listings` also has those with no rows.
pub data Season {
  stakes: List<Stake>,
  listings: Map<Text, Listing> = Map(),
  medians: Medians = Map(),
  warnings: List<Warning>,
}

pub fn Season.listing(self, stake: Str) -> Listing { @listings.get(stake) else Listing {} }

// What the neighbors melted over the interval that ends at this entry, if it was compared.
pub fn Season.median(self, stake: Str, position: Size) -> Hundredths? {
  @medians.get(stake)?.get(position)
}

// Whether all that was meant to count could be used.
pub fn Season.is_complete(self) -> Bool { @warnings.all(warning => warning is :not_a_sheet(_)) }

// A version of a visit that's in use, and what it says, in the list's names.
data Source { version: Version, sheet: Sheet }

// What the sheets say, before it's sorted into histories.
type Gathered {
  rows: List<Row> = [],
  // The days that are held back for one stake, or under none, for every stake.
  holds: Map<Text?, Set<Hold>> = Map(),
  warnings: List<Warning> = [],
}

// `load` reads a sheet. It isn't called for one that has been replaced.
pub fn derive<E>(
  file_names: [Text],
  load: fn(Version) -> Sheet fails E,
  list: StakeList = :absent,
) -> Season {
  // The season is assembled from all the files, and from a sheet for each version that's chosen.
  claim before assemble(found, sources, list_fault) {
    identical(found, Inventory(file_names))
      and sources.map(source => source.version) == found.chosen
      and list_fault == list.fault()
  }

  claim if succeeds {
    last assemble returned season
      and identical(season.with_listings_and_medians(list.listings()), result)
  }

  // Each sheet is what `load` gives for its version. This one can't cover a `load` that reads
  // files.
  claim if succeeds {
    found = Inventory(file_names)
    season = assemble(found, load_sources(found.chosen, load, list), list.fault())
    identical(result, season.with_listings_and_medians(list.listings()))
  }

  found = Inventory(file_names)
  season = assemble(found, load_sources(found.chosen, load, list), list.fault())
  season.with_listings_and_medians(list.listings())
}

fn load_sources<E>(
  versions: [Version],
  load: fn(Version) -> Sheet fails E,
  list: StakeList,
) -> List<Source> {
  claim if succeeds { result.map(source => source.version) == versions }

  versions.map(version => Source { version, sheet: list.apply(load(version)) })
}

// The histories are finished before any zone is looked at.
fn Season.with_listings_and_medians(take self, take listings: Map<Text, Listing>) -> Season {
  claim result.stakes == old @stakes and result.warnings == old @warnings

  medians = neighbors.medians(@stakes, listings)
  Season { stakes: @stakes, listings, medians, warnings: @warnings }
}

fn assemble(found: Inventory, take sources: List<Source>, list_fault: Fault?) -> Season {
  spec files = found.files
  claim has_just(result.stakes, remaining_rows(sources))

  // An interval is held back just when something that's unreadable or ambiguous may be about its
  // stake and days.
  claim every stake in result.stakes {
    has_right_steps(
      stake,
      remaining_rows(sources),
      day => must_hold_back(stake.name, day, files, sources, list_fault),
    )
  }

  // So no melt is counted over a day on which an extension is in doubt.
  claim every stake in result.stakes {
    entries = stake.history.entries
    every i in 1..entries.size {
      every day: Date {
        if entries[i].step is :melted(_)
            and must_hold_back(stake.name, day, files, sources, list_fault) {
          day < time.date(entries[i - 1].stop.time) or time.date(entries[i].stop.time) < day
        }
      }
    }
  }

  // With an unreadable list, no melt is counted at all.
  claim if list_fault is not none {
    not result.is_complete() and every stake in result.stakes {
      entries = stake.history.entries
      every i in 1..entries.size { entries[i].step is not :melted(_) }
    }
  } by {
    prove every stake in result.stakes {
      entries = stake.history.entries
      every i in 1..entries.size {
        touches(entries[i - 1].stop, entries[i].stop, time.date(entries[i].stop.time))
      }
    }
  }

  // All that's unreadable or ambiguous is reported.
  claim if list_fault is some(fault) { result.warnings.has(:list_fault(fault)) }
  claim every file in files {
    if file.kind is :misnamed(_) {
      result.warnings.has(:sheet_fault(file.name, Fault { reason: misnamed }))
    }
  }

  claim every source in sources {
    every fault in source.sheet.faults {
      result.warnings.has(:sheet_fault(source.version.name, fault))
    }
  }

  claim every row in rows_of(sources) {
    if strikes.is_ambiguous(row, rows_of(sources)) {
      not result.is_complete() and result.warnings.has(:sheet_fault(row.stop.sheet, ambiguity(row)))
    }
  }

  // A complete season has left out no file for its name, unless a higher revision replaced it.
  claim if result.is_complete() {
    every file in files { not is_left_out(file, files) }
  }

  var gathered = Gathered {}
  gathered.add_names(found)
  if list_fault is some(fault) { gathered.add_list_fault(fault) }

  for i, source in take sources {
    invariant gathered.rows == rows_of((old sources)[..i])
    invariant every stake: Text {
      every day: Date {
        gathered.holds_back(stake, day)
          == is_unreadable(stake, day, files, (old sources)[..i], list_fault)
      }
    }

    gathered.add_sheet(source)
  }

  ambiguous = strikes.settle(edit gathered.rows)
  gathered.add_ambiguous(ambiguous)
  Season { stakes: gathered.stakes(), warnings: gathered.warnings }
}

// Warns of files that may have been meant to count.
fn Gathered.add_names(edit self, found: Inventory) {
  spec files = found.files
  claim @rows == old @rows
  claim every stake: Text {
    every day: Date {
      @holds_back(stake, day)
        == ((old self).holds_back(stake, day) or any file in files { file.kind == :misnamed(day) })
    }
  }

  claim every file in files {
    if file.kind is :misnamed(_) {
      @warnings.has(:sheet_fault(file.name, Fault { reason: misnamed }))
    }
  }

  claim if @warnings.all(warning => warning is :not_a_sheet(_)) {
    every file in files { not is_left_out(file, files) }
  }

  for file in found.files {
    match file.kind {
      :misnamed(day) => @add_fault(file.name, day, Fault { reason: misnamed })
      :other => @warnings.push(:not_a_sheet(file.name))
      :sheet(_) | :stake_list | :temporary => {}
    }
  }

  @warnings.append(found.ties.map(tie => Warning.same_revision(tie.left_out, tie.used)))
}

// Without its list, any row may belong to another stake.
fn Gathered.add_list_fault(edit self, fault: Fault) {
  @hold_back(none, :every_day)
  @warnings.push(:list_fault(fault))
}

fn Gathered.add_sheet(edit self, take source: Source) {
  claim @rows == old @rows + source.sheet.rows
  claim every stake: Text {
    every day: Date {
      @holds_back(stake, day)
        == ((old self).holds_back(stake, day) or source.has_fault_about(stake, day))
    }
  }

  claim @warnings
    == old @warnings
      + source.sheet.faults.map(fault => Warning.sheet_fault(source.version.name, fault))

  Source { version, sheet: Sheet { rows, faults } } = take source
  @rows.append(rows)
  for i, fault in faults {
    invariant every stake: Text {
      every day: Date {
        @holds_back(stake, day)
          == ((old self).holds_back(stake, day)
            or (day == version.visit.day
              and faults[..i].any(done => done.stake is none or done.stake == stake)))
      }
    }

    @add_fault(version.name, version.visit.day, fault)
  }
}

// These struck rows were read, but each holds back its day like one with a bad length.
fn Gathered.add_ambiguous(edit self, struck: [Row]) {
  claim @rows == old @rows
  claim every stake: Text {
    every day: Date {
      @holds_back(stake, day)
        == ((old self).holds_back(stake, day)
          or any row in struck { row.stake == stake and time.date(row.stop.time) == day })
    }
  }

  claim @warnings
    == old @warnings + struck.map(row => Warning.sheet_fault(row.stop.sheet, ambiguity(row)))

  for row in struck {
    @add_fault(row.stop.sheet, time.date(row.stop.time), ambiguity(row))
  }
}

fn ambiguity(struck: Row) -> Fault {
  Fault {
    reason: "its extension is struck, and that day has another, but none at the same time",
    line: struck.stop.line,
    stake: struck.stake,
  }
}

const misnamed = "its name isn't DAY_PARTY.csv or DAY_PARTY_rN.csv"

// With no day, it holds back nothing.
fn Gathered.add_fault(edit self, file: Str, day: Date?, fault: Fault) {
  if day is some(known) { @hold_back(fault.stake, :day(known)) }
  @warnings.push(:sheet_fault(file, fault))
}

fn Gathered.hold_back(edit self, stake: Text?, hold: Hold) {
  @holds.get_or_insert(stake, Set()).add(hold)
}

fn Gathered.stakes(self) -> List<Stake> {
  claim has_just(result, @rows)
  claim every stake in result {
    has_right_steps(stake, @rows, day => @holds_back(stake.name, day))
  }

  by_stake = @rows.group_by(row => row.stake[..])
  prove every name, rows in by_stake { rows == @rows.filter(row => row.stake == name) }
  by_stake.keys().sorted().map(name => @stake(name, by_stake[name]))
}

fn Gathered.stake(self, name: Str, rows: [Row]) -> Stake {
  proved require rows == @rows.filter(row => row.stake == name)

  claim result.name == name
  claim is_permutation(result.history.entries.map(entry => entry.stop), stops_at(name, @rows))
  claim has_right_steps(result, @rows, day => @holds_back(result.name, day))

  holds = @holds_under(none) + @holds_under(name)
  prove every day: Date {
    (any hold in holds { hold.covers(day) }) == @holds_back(name, day)
  }

  Stake { name, history: History(rows.map(row => row.stop), holds) }
}

fn Gathered.holds_under(self, stake: Text?) -> List<Hold> { @holds.get(stake)?.keys() else [] }
