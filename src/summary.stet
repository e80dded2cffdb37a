// The summary. It has a row for each stake, with its total for the season.
import csv
import ./rates { Limits }
import ./report
import ./season { Season, Stake }
import ./stake_list { Density }
import ./stops { Cm }

// The fields are the columns. A stake with no stops has only the first two.
data Row {
  stake: Text,
  zone: Text?,
  first: Text? = none,
  last: Text? = none,
  melt_cm: Cm? = none,
  water_mm: Int? = none,
  gaps: Int? = none,
  suspect: Int? = none,
  unchecked: Int? = none,
}

Row is csv.Csv

pub fn text(season: Season, limits: Limits) -> Text {
  // No cell can be taken for a formula, since names of stakes and zones begin with a letter or
  // digit.
  var writer = csv.Writer.for_programs(',', line_ending: :lf)
  writer.write_header<Row>()
  for row in rows(season, limits) {
    writer.write_record(row) catch e { panic("a Row fits its own header: {e}") }
  }

  writer.take_text()
}

fn rows(season: Season, limits: Limits) -> List<Row> {
  visited = Set.of(season.stakes.map(stake => stake.name))
  unvisited = season.listings.keys().filter(name => not visited.has(name))
  all = season.stakes.map(stake => row_for(stake, season, limits))
    + unvisited.map(name => bare_row(name, season))

  all.sorted_by(row => row.stake[..])
}

fn bare_row(name: Str, season: Season) -> Row {
  Row { stake: name, zone: season.listing(name).zone }
}

fn row_for(stake: Stake, season: Season, limits: Limits) -> Row {
  entries = stake.history.entries
  last = entries.last() else panic("a season has a history only for a stake with rows")
  var suspect = 0, unchecked = 0
  for i, entry in entries {
    median = season.median(stake.name, i)
    if limits.suspicion(entry, median) is not none { suspect += 1 }
    if entry.step is :melted(_) and median is none { unchecked += 1 }
  }

  Row {
    ..bare_row(stake.name, season),
    first: report.time_text(entries[0].stop.time),
    last: report.time_text(last.stop.time),
    melt_cm: last.cumulative,
    water_mm: water_mm(last.cumulative, season.listing(stake.name).density),
    gaps: last.gaps,
    suspect,
    unchecked,
  }
}

// A Cm's units are millimeters, and water has a density of 1000.
fn water_mm(melt: Cm, density: Density) -> Int {
  melt.units.mul_div(density, 1000, :half_even) else panic("the water is no deeper than the ice")
}
