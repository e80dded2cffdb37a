// Reads back what the program wrote on the simulated machine: its two tables and its log.
import server/scenarios { read_file }

pub fn melt_table() -> Text { read_file("out/melt.csv") else "" }
pub fn summary() -> Text { read_file("out/summary.csv") else "" }

// A table's lines, without its headings.
pub fn rows_of(text: Str) -> List<Text> { text.lines()[1..].map(row => Text(row)) }

pub fn melt_rows() -> List<Text> { rows_of(melt_table()) }

// A row's cells, by their headings. No cell in these tests has a comma.
type Record = Map<Text, Text>

fn records_of(text: Str) -> List<Record> {
  headings = text.lines()[0].split(',').list()
  rows_of(text).map(row => {
    cells = row.split(',').list()
    expect cells.size == headings.size
    Map.of_pairs(List.filled_by(cells.size, i => (Text(headings[i]), Text(cells[i]))))
  })
}

fn cells_under(headings: [Str], record: Record) -> Text {
  headings.map(heading => record[heading]).join(",")
}

fn records_of_stake(stake: Str) -> List<Record> {
  records_of(melt_table()).filter(record => record["stake"] == stake)
}

fn day_of(record: Record) -> Text { record["time"].cut(' ').0 }

pub fn summary_under(headings: [Str]) -> List<Text> {
  records_of(summary()).map(record => cells_under(headings, record))
}

// The summary's rows, without `first` and `last`.
pub fn summary_rows() -> List<Text> {
  summary_under(["stake", "zone", "melt_cm", "water_mm", "gaps", "suspect", "unchecked"])
}

// Stake A's cumulative melt at each of its stops.
pub fn totals() -> Text {
  records_of_stake("A").map(record => record["cumulative_cm"]).join(" ")
}

// The total, gaps and flag of a stake's last row.
pub fn ending_of(stake: Str) -> Text {
  records = records_of_stake(stake)
  cells_under(["cumulative_cm", "gaps", "flag"], records.last() else panic("the stake has rows"))
}

// The stake, day and flag of each row that has a flag.
pub fn flags() -> List<Text> {
  records_of(melt_table())
    .filter(record => record["flag"] != "")
    .map(record => "{record["stake"]} {day_of(record)} {record["flag"]}")
}

// The stake and day of each row.
pub fn stops_shown() -> List<Text> {
  records_of(melt_table()).map(record => "{record["stake"]},{day_of(record).trim_prefix("2026-")}")
}

// What `stops_shown` gives when S1 has a row for 5 July, between the visits around it.
pub const all_three_visits: List<Text> = ["S1,07-01", "S1,07-05", "S1,07-15"]

// The warnings of a log, sorted and without their `reason`, as the model gives them.
pub fn warnings_in(log: Str) -> List<Text> {
  warnings = log.lines().filter_map(line => line.strip_prefix("warn: "))
  warnings.map(warning => Text(warning.cut_text(" reason=").0)).sorted()
}
