// The summary. It has a row for each stake, with its total for the season.
import csv
import ./rates { Limits }
import ./report
import ./season { Season, Stake }
import ./stake_list { Density }
import ./stops { Cm }

// The fields are the columns. A stake with no stops has only the first two.
data Row {
  stake: Text,
  zone: Text?,
  first: Text? = none,
  last: Text? = none,
  melt_cm: Cm? = none,
  water_mm: Int? = none,
  gaps: Int? = none,
  suspect: Int? = none,
  unchecked: Int? = none,
}

Row is csv.Csv

pub fn text(season: Season, limits: Limits) -> Text {
  // No cell can be taken for a formula, since names of stakes and zones begin with a letter or
  // digit.
  var writer = csv.Writer.for_programs(',', line_ending: :lf)
  writer.write_header<Row>()
  for row in rows(season, limits) {
    writer.write_record(row) catch e { panic("a Row fits its own header: {e}") }
  }

  writer.take_text()
}

fn rows(season: Season, limits: Limits) -> List<Row> {
  // Every stake that has rows in the melt table is here, with its last row's total and gaps.
  claim every stake in season.stakes {
    any row in result { row.shows_total_of(stake) }
  }

  // No other total is shown.
  claim every row in result {
    row.melt_cm is none or any stake in season.stakes { row.shows_total_of(stake) }
  }

  claim every name, _ in season.listings {
    any row in result { row.stake == name }
  }

  visited = Set.of(season.stakes.map(stake => stake.name))
  unvisited = season.listings.keys().filter(name => not visited.has(name))
  all = season.stakes.map(stake => row_for(stake, season, limits))
    + unvisited.map(name => bare_row(name, season))

  all.sorted_by(row => row.stake[..])
}

spec fn Row.shows_total_of(self, stake: Stake) -> Bool {
  @stake == stake.name
    and stake.history.entries.last() is some(last)
    and @melt_cm == last.cumulative
    and @gaps == last.gaps
}

fn bare_row(name: Str, season: Season) -> Row {
  Row { stake: name, zone: season.listing(name).zone }
}

fn row_for(stake: Stake, season: Season, limits: Limits) -> Row {
  claim result.shows_total_of(stake)

  entries = stake.history.entries
  last = entries.last() else panic("a season has a history only for a stake with rows")
  var suspect = 0, unchecked = 0
  for i, entry in entries {
    median = season.median(stake.name, i)
    if limits.suspicion(entry, median) is not none { suspect += 1 }
    if entry.step is :melted(_) and median is none { unchecked += 1 }
  }

  Row {
    ..bare_row(stake.name, season),
    first: report.time_text(entries[0].stop.time),
    last: report.time_text(last.stop.time),
    melt_cm: last.cumulative,
    water_mm: water_mm(last.cumulative, season.listing(stake.name).density),
    gaps: last.gaps,
    suspect,
    unchecked,
  }
}

// A Cm's units are millimeters, and water has a density of 1000.
fn water_mm(melt: Cm, density: Density) -> Int {
  // It's the nearest whole number, and of two that are as near, the even one.
  spec error = (result * 1000 - melt.units * density).abs()
  claim error < 500 or (error == 500 and result % 2 == 0)

  melt.units.mul_div(density, 1000, :half_even) else panic("the water is no deeper than the ice")
}
