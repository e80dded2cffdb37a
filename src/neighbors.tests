import ./stake_list

// Stakes A to E are in one zone, and F is in another. Each visit is a day in July and its rows.
fn medians_of_a(visits: [(Int, Text)]) -> List<Hundredths?> {
  list = stake_list.parse("stake,zone\nA,low\nB,low\nC,Low\nD,low\nE,low\nF,high\nG,\n")
  files = visits.map(((day, rows)) => (Text("2026-07-0{day}_north.csv"), rows.replace(" ", "\n")))
  derived = season.season_of_rows(files, list)
  found = medians(derived.stakes, derived.listings)
  List.filled_by(derived.stakes[0].history.entries.size - 1, i => found.get("A")?.get(i + 1))
}

const start = "A,9:00,0, B,9:00,0, C,9:00,0, D,9:00,0, E,9:00,0, F,9:00,0, G,9:00,0,"

test "the median is of the other stakes of the zone, and needs three of them" {
  others = "A,9:00,{each(0, 41, 99)}, F,9:00,1, G,9:00,1, B,9:00,40, C,9:00,42.1,"
  expect medians_of_a([(1, start), (8, others)]) == [none]
  expect medians_of_a([(1, start), (8, "{others} D,9:00,90,")]) == [42.1]
  expect medians_of_a([(1, start), (8, "{others} D,9:00,90, E,9:00,0,")]) == [41.05]
}

test "a neighbor's melt runs between its last rows on the two days, through any others" {
  expect medians_of_a([
    (1, "{start} B,17:00,3,"),
    (4, "B,9:00,20,100"),
    (8, "A,9:00,40, B,8:00,115, B,18:00,117, C,9:00,0, D,9:00,90,"),
  ]) == [34]
}

test "a neighbor is left out for a gap between those rows, but not for an earlier one" {
  expect medians_of_a([
    (1, start),
    (2, "A,9:00,10, B,9:00,10,? C,9:00,10, D,9:00,10,"),
    (3, "A,9:00,20, B,9:00,20, C,9:00,20, D,9:00,20,"),
    (4, "A,9:00,30, B,9:00,35, C,9:00,30, D,9:00,40,"),
  ]) == [10, none, 15]
}

test "an interval within a day isn't compared, and nor is one that isn't counted" {
  expect medians_of_a([
    (1, start),
    (8, "A,9:00,40, A,10:00,41,? A,11:00,200,? B,9:00,1, C,9:00,2, D,9:00,3,"),
    (9, "A,9:00,50, B,9:00,1, C,9:00,2, D,9:00,3,"),
  ]) == [2, none, none, none]
}

test "leaving a stake out of the sorted melts is the same as sorting the others" (
  others: List<i8>,
  own: i8?,
) {
  tenths = others.map(melt => Int(melt) / 8).sorted()
  skipped = own.map(melt => Cm.units(Int(melt) / 8))
  var melts = tenths.map(melt => Cm.units(melt))
  if skipped is some(melt) { melts.push(melt) }

  n = tenths.size
  expected: Int? = if n < 3 {
    none
  } else if n % 2 == 1 {
    tenths[n / 2] * 10
  } else {
    (tenths[n / 2 - 1] * 10 + tenths[n / 2] * 10) / 2
  }

  expect median_without(melts.sorted(), skipped)?.units == expected
}
