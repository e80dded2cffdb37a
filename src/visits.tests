const july_14 = Date { year: 2026, month: 7, day: 14 }

fn version_of(name: Str) -> Version {
  :sheet(version) = classify(name) else panic("that's a sheet's name")
  version
}

fn newest_names(names: [Str]) -> List<Text> {
  newest(names.map(name => version_of(name))).values().map(version => version.name).sorted()
}

fn expect_party_as_read(name: Str) {
  for spelling in names.spellings(name) + [Text(name)] {
    kind = classify("2026-07-14_{spelling}.csv")
    party: Text? = if kind is :sheet(version) { version.visit.party } else { none }
    expect (spelling, party) == (spelling, names.party(spelling))
  }
}

test "a file's party follows the rules for names, whatever its letters and marks" {
  for c in names.cased_letters() {
    for name in ["{c}", "a{c}", "{c}a"] { expect_party_as_read(name) }
  }

  for mark in names.marks() {
    for letter in ["a", "न", "I", "ı", "İ", "i"] { expect_party_as_read("{letter}{mark}z") }
    for name in ["north{mark}", "{mark}north", "north2{mark}"] { expect_party_as_read(name) }
  }

  expect_party_as_read("iżi")
}

test "a name gives the day, the party and the revision" {
  (name, party, revision) = each(
    ("2026-07-14_north.csv", "north", 1),
    ("2026-07-14_North_R12.CSV", "north", 12),
    ("2026-07-14_süd2_r02.csv", "süd2", 2),
  )
  expect version_of(name) == Version { name, visit: Visit { day: july_14, party }, revision }
}

test "a copy of a sheet doesn't pass for another party's" {
  rest = each(
    "_north (1)",
    "_north-TABLET2",
    "_north_fixed",
    "_north_r",
    "_north_r2_r3",
    "_",
    "",
    "x_north",
  )
  expect classify("2026-07-14{rest}.csv") == :misnamed(july_14)
}

test "a CSV file with a date anywhere in its name may be that day's sheet" (
  before: Text,
  after: Text,
) {
  // The first date counts, since a sync tool adds the day of a conflict at the end.
  kind = classify("x{before.replace("-", "_")}2026-07-14{after}{each("", " (2026-07-20)")}.csv")
  expect kind == :misnamed(july_14)
}

// Each way to write these numbers year first.
fn each_spelling(year: Int, month: Int, day: Int) -> Text {
  if each(false, true) {
    return "{year.zero_pad(4)}{month.zero_pad(2)}{day.zero_pad(2)}"
  }

  parts = [month, day].map(number => "{each("-", "_", ".")}{number.zero_pad(each(1, 2))}")
  "{year.zero_pad(4)}{parts.join("")}"
}

test "however a date is written year first, and wherever, the file may be that day's sheet" (
  day: Date,
  before: Text,
  after: Text,
) {
  words = "x{before.chars.filter(c => not c.is_digit()).map(c => "{c}").join("")}"
  spelled = each_spelling(day.year, day.month, day.day)
  expect classify("{words}{spelled} {after.replace("-", "_")}.csv") == :misnamed(day)
}

test "a name holds back just the day that it spells, and only one spelling makes a sheet" {
  (month, day) = (each(0, 1, 2, 10, 12, 13), each(0, 1, 9, 10, 28, 29, 31, 35))
  spelled = each_spelling(2026, month, day)
  kind = classify("{spelled}_north.csv")
  if Date.of(2026, month, day) is some(date) and spelled == "{date}" {
    expect kind is :sheet(version) and version.visit.day == date
  } else {
    expect kind is :misnamed(held_back) and held_back == Date.of(2026, month, day)
  }
}

test "the first real date counts, but one in the form 2026-07-14 comes before the others" {
  stem = each(
    "20260714_20260720",
    "2026.7.14 20260720",
    "20260714 2026.7.20",
    "2026-07-35 2026-7-14",
    "20260230_20260714",
    "20260701 2026-07-14",
    "2026-7-1 2026-07-14",
    "202607140930",
    "2026.7.140930",
    "tablet320260714",
    "tablet32026.7.14",
  )
  expect classify("{stem}.csv") == :misnamed(july_14)
}

expect classify("2026-07-14_north_r99999999999999999999.csv") == :misnamed(july_14)
expect classify(each("2026-07-14_north.xlsx", "20260714_north.jpg", "csv")) == :other

expect classify("stakes.csv") == :stake_list
expect classify(each("stakes.CSV", "stakes.csv ", "stakes (1).csv")) == :misnamed(none)

test "a CSV file may have no real date that's written year first" {
  stem = each(
    "Stakes",
    "2026-02-30_north",
    "14-07-2026_north",
    "14072026_north",
    "26-7-14",
    "2026714",
    "2026-0714",
    "2026 7 14",
    "2026-007-14",
    "2026--7-14",
    "2026-7-",
  )
  expect classify("{stem}.{each("csv", "CSV")}") == :misnamed(none)
}

expect classify(each(".2026-07-14_north.csv.x7Gq", "2026-07-14_north.csv~", "~$a.csv"))
  == :temporary

test "the highest revision of each visit is kept, in any order" {
  var names: List<Str> = [
    "2026-07-14_north_r10.csv",
    "2026-07-14_north.csv",
    "2026-07-14_North_r9.csv",
    "2026-07-14_south.csv",
    "2026-07-14_South.csv",
    "2026-07-15_north.csv",
  ]

  if each(false, true) { names.reverse() }
  names.rotate_left(each(0..6))
  expect newest_names(names)
    == ["2026-07-14_north_r10.csv", "2026-07-14_south.csv", "2026-07-15_north.csv"]
}
