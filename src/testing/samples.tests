// The texts of sheets, for the tests to write or to parse.

pub const header = "stake,time,exposed_cm,extended_to_cm\n"

pub fn plain_sheet(rows: Str) -> Text { "{header}{rows}\n" }

// Each row ends with a cell for `struck`.
pub fn marked_sheet(rows: Str) -> Text { "{header.trim()},struck\n{rows}\n" }

// A visit at 09:30 to stakes A, B, C and so on. A stake's cells are a length and any extension.
pub fn lettered_sheet(readings: [Str]) -> Text {
  var rows = List<Text>()
  for i, cells in readings {
    rows.push("{"ABCDEF"[i..i + 1]},09:30,{cells}{if cells.has(',') { "" } else { "," }}")
  }

  plain_sheet(rows.join("\n"))
}
