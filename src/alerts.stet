// What the log says about a season.
import logging
import ./faults { Fault }
import ./history { Entry }
import ./rates { Hundredths, Limits }
import ./season { Season, Stake, Warning }
import ./stops { Stop }
import ./visits

type Fields = List<(LogLine, LogLine)>

pub type Alert { message: LogLine, fields: Fields }

pub fn Alert.log(self) { logging.warn(@message, @fields) }

pub fn list(season: Season, limits: Limits) -> List<Alert> {
  // No warning about a file, and no alert about a stake, is left out.
  claim every warning in season.warnings { result.has(file_alert(warning)) }
  claim every stake in season.stakes {
    every alert in stake_alerts(stake, season, limits) { result.has(alert) }
  }

  season.warnings.map(warning => file_alert(warning))
    + season.stakes.flat_map(stake => stake_alerts(stake, season, limits))
}

fn stake_alerts(stake: Stake, season: Season, limits: Limits) -> List<Alert> {
  spec all = stake.history.entries
  claim every i in 1..all.size {
    if interval_alert(
      stake.name,
      all[i - 1].stop,
      all[i],
      season.median(stake.name, i),
      limits,
    ) returns some(alert) {
      result.has(alert)
    }
  }

  entries = stake.history.entries
  var alerts = List<Alert>()
  for i in 1..entries.size {
    median = season.median(stake.name, i)
    if interval_alert(stake.name, entries[i - 1].stop, entries[i], median, limits) is some(alert) {
      alerts.push(alert)
    }
  }

  alerts
}

fn file_alert(warning: Warning) -> Alert {
  match warning {
    :sheet_fault(file, fault) => Alert {
      message: if fault.stake is none { "unreadable sheet" } else { "unreadable row" },
      fields: fault_fields("sheet", file, fault),
    }
    :list_fault(fault) => Alert {
      message: "unreadable list of stakes, so no melt is counted",
      fields: fault_fields("file", visits.list_name, fault),
    }
    :not_a_sheet(file) => Alert {
      message: "ignoring a file that isn't named DAY_PARTY.csv",
      fields: [("file", "{file}")],
    }
    :same_revision(file, used) => Alert {
      message: "ignoring a sheet with the same revision as another",
      fields: [("sheet", "{file}"), ("used", "{used}")],
    }
  }
}

fn fault_fields(file_label: LogLine, file: Str, fault: Fault) -> Fields {
  var fields: Fields = [(file_label, "{file}")]
  if fault.line is some(line) { fields.push(("line", "{line}")) }
  if fault.stake is some(stake) { fields.push(("stake", "{stake}")) }
  fields.push(("reason", "{fault.explanation()}"))
  fields
}

// Either end of the interval may be the wrong one, so this names both.
fn interval_alert(
  stake: Str,
  earlier: Stop,
  entry: Entry,
  median: Hundredths?,
  limits: Limits,
) -> Alert? {
  claim (result is not none)
    == (limits.suspicion(entry, median) is not none
      or (entry.elapsed == 0s and not entry.stop.agrees_with(earlier)))

  if entry.elapsed == 0s and not entry.stop.agrees_with(earlier) {
    return Alert { message: "conflicting rows", fields: ends(stake, earlier, entry.stop) }
  }

  suspicion = try limits.suspicion(entry, median)
  var fields = ends(stake, earlier, entry.stop)
  fields.push(("flag", "{suspicion.flag()}"))
  fields.push(("melt_cm", "{entry.step.melt()}"))
  match suspicion {
    :too_fast(_) => {
      fields.push(("cm_per_day", "{rates.per_day(entry.step.melt(), entry.elapsed)}"))
      Alert { message: "implausible melt rate", fields }
    }
    :unlike_zone(usual) => {
      fields.push(("median_cm", "{usual}"))
      Alert { message: "melt unlike its neighbors'", fields }
    }
  }
}

fn ends(stake: Str, earlier: Stop, later: Stop) -> Fields {
  [("stake", "{stake}"), ("from", "{place(earlier)}"), ("to", "{place(later)}")]
}

fn place(stop: Stop) -> Text { "{stop.sheet}:{stop.line}" }
