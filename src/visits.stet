// Which visit a file is a version of, and which version is the newest. Both go by the file's name
// alone, so they're known even if it can't be read, and don't depend on when it arrived.
import time { Date }
import unicode
import ./names

pub data Visit { day: Date, party: Text }
pub data Version { name: Text, visit: Visit, revision: Int }

pub type NameKind =
  | sheet(Version)
  | stake_list
  | misnamed(Date?)  // Any other CSV file, such as a conflict copy, and the day that it names.
  | other
  | temporary

pub const list_name = "stakes.csv"

// A sheet is named DAY_PARTY.csv, or DAY_PARTY_rN.csv for revision N.
pub fn classify(name: Str) -> NameKind {
  claim (result is :stake_list) == (name == "stakes.csv")

  // Any other CSV file is a sheet or is misnamed, unless it's temporary. No other file is either.
  claim (result is :sheet(_) | :misnamed(_))
    == (unicode.name_key(name).ends_with(".csv")
      and name != "stakes.csv"
      and not (name.starts_with(".") or name.starts_with("~") or name.ends_with("~")))

  if name.starts_with(".") or name.starts_with("~") or name.ends_with("~") { return :temporary }
  if name == list_name { return :stake_list }

  key = unicode.name_key(name)
  stem = key.strip_suffix(".csv") else return :other
  version = version_named(name, stem) else return :misnamed(date_in(stem))
  :sheet(version)
}

fn version_named(name: Str, stem: Str) -> Version? {
  (date, some(rest)) = stem.cut('_') else return none
  (party, suffix) = rest.cut('_')
  visit = Visit { day: try Date.parse(date), party: try names.read_party(party) }
  marker = suffix else return Version { name, visit, revision: 1 }
  Version { name, visit, revision: try (try marker.strip_prefix("r")).parse_digits(10) }
}

// A date in a sheet's own form comes before one that's written any other way.
fn date_in(stem: [u8]) -> Date? {
  first_date(stem, text => Date.parse(text.first_items("YYYY-MM-DD".size)))
    else first_date(stem, text => packed_date(text) else separated_date(text))
}

// `leading_date` reads the date that a text begins with.
fn first_date(stem: [u8], leading_date: fn([u8]) -> Date?) -> Date? {
  for start in 0..stem.size {
    if leading_date(stem[start..]) is some(day) { return day }
  }

  none
}

// As in 20260705.
fn packed_date(text: [u8]) -> Date? {
  number = try (try text.slice(0, 8)).parse_digits(10)
  Date.of(number / 10_000, number / 100 % 100, number % 100)
}

// As in 2026-7-5, 2026_07_05 or 2026.7.12.
fn separated_date(text: [u8]) -> Date? {
  year = try (try text.slice(0, 4)).parse_digits(10)
  (month, rest) = try separated_number(text[4..])
  (day, _) = try separated_number(rest)
  Date.of(year, month, day)
}

// Reads a separator and a digit, and a second digit if there is one. Also returns what's left.
fn separated_number(text: [u8]) -> (Int, [u8])? {
  if text.first() is not some('-' | '_' | '.') { return none }
  end = if text.get(2) is some(second) and second.is_digit() { 3 } else { 2 }
  (try (try text.slice(1, end)).parse_digits(10), text[end..])
}

// Names break a tie, as between _north.csv and _North.csv, so that arrival never decides.
fn Version.replaces(self, other: Version) -> Bool {
  @revision > other.revision or (@revision == other.revision and @name > other.name)
}

pub fn newest(versions: [Version]) -> Map<Visit, Version> {
  // Each visit keeps one of its own versions, and it has no higher revision than that one.
  claim every visit, kept in result { kept.visit == visit and versions.has(kept) }
  claim every version in versions {
    result.get(version.visit) is some(kept) and kept.revision >= version.revision
  }

  // Of those with that revision, it's the one whose name sorts last.
  claim every version in versions {
    result.get(version.visit) is some(kept)
      and (kept.revision != version.revision or kept.name >= version.name)
  }

  var by_visit = Map<Visit, Version>()
  for version in versions {
    if by_visit.get(version.visit) is some(kept) and not version.replaces(kept) { continue }
    by_visit[version.visit] = version
  }

  by_visit
}

pub proof fn newest_ignores_order(a: [Version], b: [Version]) {
  require is_permutation(a, b)

  claim newest(a) == newest(b)
}
