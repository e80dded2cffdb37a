// What makes two names the same, for a party and for a stake. A zone is read as a stake is.

// A party is part of a file's name, whose case is folded before it's taken apart.
pub fn party(name: Str) -> Text? { read_party(unicode.name_key(name)) }

fn chars_where(is_wanted: fn(Char) -> Bool) -> List<Char> {
  List.filled_by(0x20000, code => code).filter_map(code => Char.of(u32(code))).filter(is_wanted)
}

pub fn cased_letters() -> List<Char> {
  chars_where(c => unicode.is_letter(c) and (unicode.is_upper(c) or unicode.is_lower(c)))
}

pub fn marks() -> List<Char> {
  chars_where(c => unicode.category(c) is :nonspacing_mark | :spacing_mark)
}

// The name in each case, by the usual rules and by the Turkish ones, and in each normal form.
pub fn spellings(name: Str) -> List<Text> {
  cases: List<Text> = [
    unicode.upper(name),
    unicode.lower(name),
    unicode.upper(name.replace("i", "İ")),
    unicode.lower(name.replace("I", "ı").replace("İ", "i")),
  ]

  cases.flat_map(text => [unicode.nfc(text), unicode.nfd(text)])
}

fn expect_same(name: Str, other: Str) {
  expect party(name) is not none and (name, party(other)) == (name, party(name))
  expect read_stake(name) is not none and (name, read_stake(other)) == (name, read_stake(name))
}

test "every letter that has a case is the same letter in all of them" {
  for c in cased_letters() {
    for name in ["{c}", "a{c}", "{c}a"] {
      for other in spellings(name) { expect_same(name, other) }
    }
  }
}

test "the four forms of i are one letter, under any accent, and it's shown as I" {
  letter = each("I", "ı", "İ", "i")
  expect read_stake("{letter}z1") == "IZ1"
  for mark in marks().filter(c => not unicode.is_default_ignorable(c)) {
    expect_same("i{mark}z", "{letter}{mark}z")
  }
}

test "every accent and vowel sign is part of its letter, and tells it from the bare one" {
  letter = each("a", "i", "न")
  for mark in marks().filter(c => not unicode.is_default_ignorable(c)) {
    name = "{letter}{mark}z"
    for other in spellings(name) { expect_same(name, other) }
    is_bare = letter == "i" and mark == '\u{307}'
    expect (name, party(name) == party("{letter}z")) == (name, is_bare)
    expect (name, read_stake(name) == read_stake("{letter}z")) == (name, is_bare)
  }
}

test "a dot on another letter stays, even after an i" {
  expect read_stake("iżi") == "IŻI" and party("iżi") != party("izi")
}

test "a mark that's invisible, or on no letter, doesn't make a second party" {
  for mark in marks().filter(c => unicode.is_default_ignorable(c)) {
    expect party("north{mark}") is none and read_stake("north{mark}") is none
  }

  mark = each("\u{301}", "\u{93e}")
  expect party(each("{mark}north", "north2{mark}")) is none
}
