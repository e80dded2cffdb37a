// The rules that hold for any CSV file that's synced into the folder.
import csv
import unicode
import ./faults { Fault }

// Gives `handle` each row in turn. If this fails, none of them can be trusted.
pub fn each_row(contents: [u8], required: [Str], handle: fn(csv.Reader) fails Fault) {
  claim if contents.last() != '\n' { fails }

  // Half a row can be good CSV, but the tablets end every file with a line break.
  if contents.last() != '\n' {
    last_line = contents.count(byte => byte == '\n') + 1
    fail Fault { reason: "it may be cut short: its last line needs a line break", line: last_line }
  }

  // An old tablet's encoding shouldn't spoil a file, when it's only the notes that have accents.
  read_table(contents.utf8_lossy(), required, handle) catch csv.ParseError(error) {
    fail Fault { reason: "{error.kind.message()}", line: error.line }
  }
}

fn read_table(text: Str, required: [Str], handle: fn(csv.Reader) fails Fault) {
  var reader = csv.named_reader(text, ',')
  refuse_hidden_rows(reader.names, reader.line)
  reader.rename_columns(heading => unicode.name_key(heading))
  for column in required {
    if not reader.names.any(heading => heading == column) {
      fail Fault { reason: "there's no {column} column" }
    }
  }

  while reader.next() {
    refuse_hidden_rows(reader.row, reader.line)
    handle(reader)
  }
}

// Rows can vanish into a note and leave good CSV. Two stray quotes, such as ditto marks, enclose a
// line break and a whole row's commas. The part of a file that was never written reads as zeros.
fn refuse_hidden_rows(cells: [Text], line: Int) {
  for text in cells {
    if text.has('\n') and text.count(",") >= cells.size - 1 {
      fail Fault { reason: "a quoted cell seems to hold another row", line }
    }

    if text.has(0) {
      fail Fault { reason: "it has zero bytes in place of text", line }
    }
  }
}
