// Which visit a file is a version of, and which version is the newest. Both go by the file's name
// alone, so they're known even if it can't be read, and don't depend on when it arrived.
import time { Date }
import unicode

pub data Visit { day: Date, party: Text }
pub data Version { name: Text, visit: Visit, revision: Int }

pub type NameKind =
  | sheet(Version)
  | misnamed(Date)  // A CSV file with a date in its name, such as a sync tool's conflict copy.
  | other
  | temporary

// A sheet is named DAY_PARTY.csv, or DAY_PARTY_rN.csv for revision N.
pub fn classify(name: Str) -> NameKind {
  // A CSV file is a sheet or is misnamed, unless it's temporary. No other file is either.
  claim (result is :sheet(_) | :misnamed(_))
    == (unicode.name_key(name).ends_with(".csv")
      and not (name.starts_with(".") or name.starts_with("~") or name.ends_with("~")))

  if name.starts_with(".") or name.starts_with("~") or name.ends_with("~") { return :temporary }

  key = unicode.name_key(name)
  stem = key.strip_suffix(".csv") else return :other
  day = first_date_in(stem) else return :other
  (party, revision) = party_and_revision(stem) else return :misnamed(day)
  :sheet(Version { name, visit: Visit { day, party }, revision })
}

fn first_date_in(stem: [u8]) -> Date? {
  for start in 0..stem.size {
    if Date.parse(stem[start..].first_items("YYYY-MM-DD".size)) is some(day) { return day }
  }

  none
}

fn party_and_revision(stem: Str) -> (Str, Int)? {
  (day, some(rest)) = stem.cut('_') else return none
  (party, suffix) = rest.cut('_')
  if day.size != "YYYY-MM-DD".size or not is_party(party) { return none }
  marker = suffix else return (party, 1)
  number = try (try marker.strip_prefix("r")).parse_digits(10)
  (party, try Int.of(number))
}

// If a party could have punctuation, "north (1)" or "north-fixed" would pass for a second party,
// and both versions would count.
fn is_party(text: Str) -> Bool {
  not text.is_empty() and text.chars.all(c => unicode.is_letter(c) or c.is_digit())
}

// Names break a tie, as between _north.csv and _North.csv, so that arrival never decides.
fn Version.replaces(self, other: Version) -> Bool {
  @revision > other.revision or (@revision == other.revision and @name > other.name)
}

pub fn newest(versions: [Version]) -> Map<Visit, Version> {
  // Each visit keeps one of its own versions, and it has no higher revision than that one.
  claim every visit, kept in result { kept.visit == visit and versions.has(kept) }
  claim every version in versions {
    result.get(version.visit) is some(kept) and kept.revision >= version.revision
  }

  // Of those with that revision, it's the one whose name sorts last.
  claim every version in versions {
    result.get(version.visit) is some(kept)
      and (kept.revision != version.revision or kept.name >= version.name)
  }

  var by_visit = Map<Visit, Version>()
  for version in versions {
    if by_visit.get(version.visit) is some(kept) and not version.replaces(kept) { continue }
    by_visit[version.visit] = version
  }

  by_visit
}

pub proof fn newest_ignores_order(a: [Version], b: [Version]) {
  require is_permutation(a, b)

  claim newest(a) == newest(b)
}
