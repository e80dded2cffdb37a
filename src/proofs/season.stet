// The terms that the claims in season.stet use, and a claim about two calls of `derive`.
part of season

spec fn rows_of(sources: [Source]) -> [Row] { sources.flat_map(source => source.sheet.rows) }

spec fn remaining_rows(sources: [Source]) -> [Row] {
  rows_of(sources).filter(row => strikes.stays(row, rows_of(sources)))
}

spec fn stops_at(stake: Str, rows: [Row]) -> [Stop] {
  rows.filter(row => row.stake == stake).map(row => row.stop)
}

// Each row is in its own stake's history just once, and nothing else is in any.
spec fn has_just(stakes: [Stake], rows: [Row]) -> Bool {
  (every i in 1..stakes.size { stakes[i - 1].name < stakes[i].name })
    and (every row in rows {
      any stake in stakes { stake.name == row.stake }
    })
    and every stake in stakes {
      is_permutation(stake.history.entries.map(entry => entry.stop), stops_at(stake.name, rows))
    }
}

// The rule for holding back a stake's day. It has two causes: something is unreadable, or a struck
// row was read but is ambiguous.
spec fn must_hold_back(
  stake: Text,
  day: Date,
  files: [File],
  sources: [Source],
  list_fault: Fault?,
) -> Bool {
  is_unreadable(stake, day, files, sources, list_fault) or any row in rows_of(sources) {
    row.stake == stake
      and time.date(row.stop.time) == day
      and strikes.is_ambiguous(row, rows_of(sources))
  }
}

// Whether something that can't be read may note an extension of this stake on this day.
spec fn is_unreadable(
  stake: Text,
  day: Date,
  files: [File],
  sources: [Source],
  list_fault: Fault?,
) -> Bool {
  list_fault is not none
    or (any file in files { file.kind == :misnamed(day) })
    or any source in sources { source.has_fault_about(stake, day) }
}

spec fn Source.has_fault_about(self, stake: Text, day: Date) -> Bool {
  @version.visit.day == day
    and any fault in @sheet.faults { fault.stake is none or fault.stake == stake }
}

// Each interval is what its stake's rows make it, given the days that are held back.
spec fn has_right_steps(stake: Stake, rows: [Row], holds_back: fn(Date) -> Bool) -> Bool {
  entries = stake.history.entries
  every i, entry in entries {
    if i == 0 {
      entry.step == :first
    } else {
      earlier = entries[i - 1].stop
      is_held_back = any day: Date { touches(earlier, entry.stop, day) and holds_back(day) }
      entry.step == step_between(earlier, entry.stop, stops_at(stake.name, rows), is_held_back)
    }
  }
}

// What has been noted so far. `assemble` claims that it ends up as `must_hold_back`.
spec fn Gathered.holds_back(self, stake: Text, day: Date) -> Bool {
  @has_hold(stake, day) or @has_hold(none, day)
}

spec fn Gathered.has_hold(self, stake: Text?, day: Date) -> Bool {
  @holds.get(stake) is some(holds) and (holds.has(:every_day) or holds.has(:day(day)))
}

// The whole season is the same, with its melts, totals and warnings.
pub proof fn order_of_names_is_ignored(
  a: [Text],
  b: [Text],
  load: fn(Version) -> Sheet,
  list: StakeList,
) {
  require is_permutation(a, b)

  claim if derive(a, load, list) returns from_a and derive(b, load, list) returns from_b {
    identical(from_a, from_b)
  }

  prove a.sorted() == b.sorted()
}

// With a list, a row is in the history of the stake that it's listed for, where any extension that
// it notes starts a new baseline. If it isn't listed, no stake has any melt counted over its day.
// A struck row may be left out, so long as no interval is counted over its extension.
pub proof fn no_name_hides_a_row(
  file_names: [Text],
  load: fn(Version) -> Sheet,
  roster: Roster,
  version: Version,
  row: Row,
) {
  require Inventory(file_names).chosen.has(version)
  require load(version).rows.has(row)

  claim if derive(file_names, load, :readable(roster)) returns season {
    match roster.names.get(row.stake) {
      some(name) => if row.stop.is_struck {
        every stake in season.stakes {
          if stake.name == name { respects(stake, row.stop) }
        }
      } else {
        any stake in season.stakes {
          stake.name == name and stake.history.entries.map(entry => entry.stop).has(row.stop)
        }
      }
      none => not season.is_complete() and every stake in season.stakes {
        entries = stake.history.entries
        every i in 1..entries.size {
          if touches(entries[i - 1].stop, entries[i].stop, version.visit.day) {
            entries[i].step is not :melted(_)
          }
        }
      }
    }
  }

  spec found = Inventory(file_names)
  if load_sources(found.chosen, load, :readable(roster)) returns sources
      and StakeList.readable(roster).apply(load(version)) returns sheet
      and assemble(found, sources, none) returns season {
    spec source = Source { version, sheet }
    prove sources.has(source)
    match roster.names.get(row.stake) {
      some(name) => {
        rows_of_has(sources, source, Row { stake: name, stop: row.stop })
        no_strike_hides_an_extension(found, sources, none, Row { stake: name, stop: row.stop })
        stop_remains(sources, name, row.stop)
        if not row.stop.is_struck {
          prove remaining_rows(sources).has(Row { stake: name, stop: row.stop })
          prove stops_at(name, remaining_rows(sources)).has(row.stop)
        }
      }
      none => {
        prove every name: Text {
          must_hold_back(name, version.visit.day, found.files, sources, none)
        }

        prove not season.is_complete()
        prove every stake in season.stakes {
          entries = stake.history.entries
          every i in 1..entries.size {
            if touches(entries[i - 1].stop, entries[i].stop, version.visit.day) {
              entries[i].step is not :melted(_)
            }
          }
        }
      }
    }
  }
}

// If this stop notes an extension, no counted interval runs over it. One may start or end at its
// time, but only on a stop that notes an extension too.
spec fn respects(stake: Stake, stop: Stop) -> Bool {
  every i in 1..stake.history.entries.size { interval_respects(stake, i, stop) }
}

spec fn interval_respects(stake: Stake, i: Int, stop: Stop) -> Bool {
  entries = stake.history.entries
  (earlier, later) = (entries[i - 1].stop, entries[i].stop)
  if stop.work is :extended(_)
      and entries[i].step is :melted(_)
      and earlier.time <= stop.time <= later.time {
    (earlier.time == stop.time and earlier.work is :extended(_))
      or (later.time == stop.time and later.work is :extended(_))
  }
}

// Whichever rows are struck, with a list or without, no extension passes for melt.
proof fn no_strike_hides_an_extension(
  found: Inventory,
  sources: [Source],
  list_fault: Fault?,
  row: Row,
) {
  require rows_of(sources).has(row)

  claim if assemble(found, sources, list_fault) returns season {
    every stake in season.stakes {
      if stake.name == row.stake { respects(stake, row.stop) }
    }
  }

  if assemble(found, sources, list_fault) returns season {
    prove every stake in season.stakes {
      if stake.name == row.stake { respects(stake, row.stop) }
    } by {
      prove every i in 1..stake.history.entries.size { interval_respects(stake, i, row.stop) } by {
        one_interval_respects(stake, i, sources, row)
      }
    }
  }
}

proof fn one_interval_respects(stake: Stake, i: Int, sources: [Source], row: Row) {
  spec entries = stake.history.entries
  spec stops = stops_at(stake.name, remaining_rows(sources))

  require rows_of(sources).has(row) and stake.name == row.stake and 1 <= i < entries.size
  require is_permutation(entries.map(entry => entry.stop), stops)
  require if entries[i].step is :melted(_) {
    is_held_back = strikes.is_ambiguous(row, rows_of(sources))
      and touches(entries[i - 1].stop, entries[i].stop, time.date(row.stop.time))
    step_between(entries[i - 1].stop, entries[i].stop, stops, is_held_back) is :melted(_)
  }

  claim interval_respects(stake, i, row.stop)

  spec earlier = entries[i - 1].stop
  spec later = entries[i].stop
  if row.stop.work is :extended(_)
      and entries[i].step is :melted(_)
      and earlier.time <= row.stop.time <= later.time {
    prove stops.has(earlier) and stops.has(later)
    stop_remains(sources, stake.name, earlier)
    stop_remains(sources, stake.name, later)
    strikes.extension_stays(
      rows_of(sources),
      row,
      Row { stake: stake.name, stop: earlier },
      Row { stake: stake.name, stop: later },
    )
    prove any noted in remaining_rows(sources) {
      noted.stake == stake.name
        and noted.stop.time == row.stop.time
        and noted.stop.work is :extended(_)
    }

    prove any noted in stops { noted.time == row.stop.time and noted.work is :extended(_) }
    prove any entry in entries { entry.stop.time == row.stop.time }
    prove every j in 0..entries.size {
      if j < i { entries[j].stop.time <= earlier.time } else { later.time <= entries[j].stop.time }
    }

    prove earlier.time == row.stop.time or later.time == row.stop.time
  }
}

// A struck extension and an unstruck one of the same day may be a slip and its correction, so they
// are never both in a history.
pub proof fn no_extension_is_used_twice(
  found: Inventory,
  sources: [Source],
  list_fault: Fault?,
  row: Row,
) {
  require rows_of(sources).has(row) and not row.stop.is_struck and row.stop.work is :extended(_)

  claim if assemble(found, sources, list_fault) returns season {
    every stake in season.stakes {
      every entry in stake.history.entries {
        if stake.name == row.stake and entry.stop.is_struck {
          time.date(entry.stop.time) != time.date(row.stop.time)
        }
      }
    }
  }

  if assemble(found, sources, list_fault) returns season {
    prove every stake in season.stakes {
      every entry in stake.history.entries {
        strikes.stays(Row { stake: stake.name, stop: entry.stop }, rows_of(sources))
      }
    } by {
      prove stops_at(stake.name, remaining_rows(sources)).has(entry.stop)
      stop_remains(sources, stake.name, entry.stop)
    }
  }
}

proof fn stop_remains(sources: [Source], stake: Text, stop: Stop) {
  spec row = Row { stake, stop }
  claim stops_at(stake, remaining_rows(sources)).has(stop)
    == (rows_of(sources).has(row) and strikes.stays(row, rows_of(sources)))
}

proof fn rows_of_has(sources: [Source], source: Source, row: Row) {
  require sources.has(source) and source.sheet.rows.has(row)

  claim rows_of(sources).has(row)
}

// Whatever zones and densities a list gives, each stake has the same melts, totals and gaps.
pub proof fn zones_change_no_history(
  file_names: [Text],
  load: fn(Version) -> Sheet,
  a: Roster,
  b: Roster,
) {
  require identical(a.names, b.names)

  claim if derive(file_names, load, :readable(a)) returns with_a
      and derive(file_names, load, :readable(b)) returns with_b {
    with_a.stakes == with_b.stakes
  }
}
