// The melt table. It has a row for each stop at a stake, with the interval that ends there.
import csv
import time
import ./history { Entry }
import ./rates { Hundredths, Limits }
import ./season { Season }
import ./stops { Cm, Length }

// The fields are the columns. `gaps` counts the intervals that `cumulative_cm` leaves out.
data Row {
  stake: Text,
  time: Text,
  exposed_cm: Length?,
  extended_to_cm: Text,
  since: Text? = none,
  days: Hundredths? = none,
  melt_cm: Cm? = none,
  cm_per_day: Hundredths? = none,
  cumulative_cm: Cm,
  gaps: Int,
  flag: Text = "",
  sheet: Text,
  line: Int,
}

Row is csv.Csv

pub fn melt_table(season: Season, limits: Limits) -> Text {
  // No cell can be taken for a formula, since names of stakes and sheets begin with a letter or
  // digit.
  var writer = csv.Writer.for_programs(',', line_ending: :lf)
  writer.write_header<Row>()
  for stake in season.stakes {
    for i, entry in stake.history.entries {
      row = row_for(stake.name, entry, season.median(stake.name, i), limits)
      writer.write_record(row) catch e { panic("a Row fits its own header: {e}") }
    }
  }

  writer.take_text()
}

fn row_for(stake: Str, entry: Entry, median: Hundredths?, limits: Limits) -> Row {
  claim result.stake == stake
    and result.cumulative_cm == entry.cumulative
    and result.gaps == entry.gaps

  // It shows a melt just if that was counted, and a flag for anything that's out of the ordinary.
  claim match entry.step {
    :first => result.melt_cm is none and result.flag == ""
    :repeat => result.melt_cm is none and result.flag == "repeat"
    :uncounted(gap) => result.melt_cm is none and result.flag == gap.name
    :melted(melt) => result.melt_cm == melt
      and result.flag == match limits.suspicion(entry, median) {
        none => ""
        some(:too_fast(:melt_too_fast)) => "melt_too_fast"
        some(:too_fast(:gain_too_fast)) => "gain_too_fast"
        some(:unlike_zone(_)) => "unlike_zone"
      }
  }

  var row = stop_row(stake, entry)
  if entry.step is not :first { row.add_interval(entry, median, limits) }
  row
}

fn stop_row(stake: Str, entry: Entry) -> Row {
  Row {
    stake,
    time: time_text(entry.stop.time),
    exposed_cm: entry.stop.found,
    extended_to_cm: match entry.stop.work {
      :untouched => ""
      :extended(none) => "?"
      :extended(some(length)) => "{length}"
    },
    cumulative_cm: entry.cumulative,
    gaps: entry.gaps,
    sheet: entry.stop.sheet,
    line: entry.stop.line,
  }
}

fn Row.add_interval(edit self, entry: Entry, median: Hundredths?, limits: Limits) {
  elapsed = entry.elapsed
  @since = time_text(entry.stop.time - elapsed)
  @days = Hundredths.from_ratio(elapsed.ms(), 24h.ms(), :half_even) else panic("a day isn't 0 ms")
  match entry.step {
    :first => {}
    :repeat => @flag = "repeat"
    :uncounted(gap) => @flag = gap.name
    :melted(melt) => {
      if limits.suspicion(entry, median) is some(suspicion) { @flag = suspicion.flag() }
      @melt_cm = melt
      @cm_per_day = rates.per_day(melt, elapsed)
    }
  }
}

// Sheets have no time zone, so neither does this.
pub fn time_text(moment: Moment) -> Text { "{time.date(moment)} {time.time_of_day(moment)}" }
