const header = "stake,zone,also,density\n"

fn unreadable(reason: Str, line: Int?) -> StakeList { :unreadable(Fault { reason, line }) }

test "a row gives a stake's zone, spellings and density" {
  expect parse("{header}S1,tongue,S01;S 1,870\ns2,,,\n") == :readable(Roster {
    listings: Map.of_pairs([
      ("S1", Listing { zone: "TONGUE", density: 870 }),
      ("S2", Listing { zone: none, density: 900 }),
    ]),
    names: Map.of_pairs([("S1", "S1"), ("S01", "S1"), ("S 1", "S1"), ("S2", "S2")]),
  })
}

test "only the stake column is needed, and a spreadsheet's habits are accepted" {
  plain = parse("{header}S1,,,\n")
  expect plain is :readable(_) and parse("stake\nS1\n") == plain
  expect parse("\u{feff}Note, Stake \r\n,\r\n\r\nold, s1 \r\nlost ones go here, \r\n") == plain
  expect parse("zone\nlow\n") == unreadable("there's no stake column", none)
}

test "spellings and zones are read as a stake's name is" {
  expect parse("{header}S1, Upper \u{a0}basin , s01 ;\u{a0}s   1,\n")
    == parse("{header}S1,UPPER BASIN,S01;S 1,\n")
}

expect parse(header) == :readable(Roster {})

test "a bad name spoils the whole list" {
  bad = each("=A1", "A\u{200b}", "?")
  (row, what) = each(
    ("{bad},,,", "stake"),
    (",low,,", "stake"),
    (",,S02,", "stake"),
    (",,,870", "stake"),
    ("S2,{bad},,", "zone"),
    ("S2,,S02;{bad},", "a spelling in also"),
    ("S2,,S02;,", "a spelling in also"),
  )
  expect parse("{header}S1,,,\n{row}\n") == unreadable("{what} isn't a name", 3)
}

test "a density is a whole number from 1 to 1000" {
  good = each(1, 1000)
  expect parse("{header}S1,,,{good}\n") is :readable(roster)
    and roster.listings["S1"].density == good

  bad = each("0", "1001", "870.0", "+870", "-1", "9e2", "ice", "99999999999999999999")
  expect parse("{header}S1,,,{bad}\n")
    == unreadable("density isn't a whole number from 1 to 1000", 2)
}

test "a name that's there twice spoils the list, wherever and however it's written" {
  rows = each(
    "S 1,,,\ns  1,,,",
    "S 1,,,\nS2,,s 1,",
    "S2,,s 1,\nS 1,,,",
    "S2,,S 1,\nS3,,s 1,",
    "S2,,,\nS 1,,s 1,",
    "S2,,,\nS3,,S 1;s 1,",
  )
  expect parse("{header}{rows}\n") == unreadable("S 1 is in it twice", 3)
}

test "a list is unreadable for the same causes as a sheet" {
  contents = each(
    "",
    "{header}S1,,S01,",
    "{header}S1,,S01\n",
    "{header}S1,,\"S01,\n",
    "stake,Stake\nS1,S2\n",
    "stake,note\nS1,\"\nS2,\"\n",
    "stake,note\nS1,w\u{0}\u{0}\u{0}\n",
  )
  expect parse(contents) is :unreadable(_)
}

test "damage to a list causes no panic, and leaves no spelling without its stake" (
  damage: List<(u8, u8)>,
) {
  var contents = concat([header, "S1,tongue,S01;S 1,870\n\"S2\",,,\n"])
  for (position, byte) in damage { contents[Int(position) % contents.size] = byte }
  if parse(contents) is :readable(roster) {
    expect roster.names.all((_, stake) => roster.listings.has(stake))
    expect roster.listings.all((stake, _) => roster.names[stake] == stake)
  }
}
