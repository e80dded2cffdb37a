// A slow, plain model of the melt table and the log. It's written from the rules, and calls none of
// the program. Lengths are in millimeters, and the limits are the default ones.
import random

// There are few days, parties, stakes and hours, so that they often coincide.
type Day = Int where 1 <= it <= 9
type Revision = Int where 1 <= it <= 3
type Hour = Int where 10 <= it <= 13
type Mm = Int where 0 <= it <= 2550
pub type Party = north | south
type StakeName = a | b
type Extension = no | unmeasured | to(Mm)

data Line { stake: StakeName, hour: Hour, exposed: Mm?, extension: Extension }

// One file that a tablet syncs. A capital gives a second name for the same visit and revision.
pub data Upload { day: Day, party: Party, has_capital: Bool, revision: Revision, lines: List<Line> }

pub fn Upload.name(self) -> Text {
  "2026-07-0{@day}_{@party.name}_{if @has_capital { "R" } else { "r" }}{@revision}.csv"
}

pub fn Upload.contents(self) -> Text {
  var text = "stake,time,exposed_cm,extended_to_cm\n"
  for line in @lines {
    text.add("{line.stake.name},{line.hour}:00,{line.lengths()}\n")
  }

  text
}

fn Line.lengths(self) -> Text {
  extension = match @extension {
    :no => ""
    :unmeasured => "?"
    :to(mm) => cm(mm)
  }

  "{@exposed.map(mm => cm(mm)) else ""},{extension}"
}

fn Line.is_blank(self) -> Bool { @exposed is none and @extension == :no }

fn Line.length_left(self) -> Mm? {
  match @extension {
    :no => @exposed
    :unmeasured => none
    :to(mm) => mm
  }
}

// A line of a sheet that's in use.
data Reading { line: Line, day: Day, sheet: Text, line_number: Int }

fn Reading.hours(self) -> Int { @day * 24 + @line.hour }
fn Reading.time(self) -> Text { "2026-07-0{@day} {@line.hour}:00:00" }
fn Reading.place(self) -> Text { "\"{@sheet}:{@line_number}\"" }

// The table's rows come without its header, and the warnings are sorted.
pub data Outcome { rows: List<Text> = [], warnings: List<Text> = [] }

// What a run should give after these uploads, in this order.
pub fn expected(uploads: [Upload]) -> Outcome {
  files = Map.of(uploads, upload => (upload.name(), upload)).values()
  var outcome = Outcome {}, readings = List<Reading>()
  for file in files {
    used = version_used(files, file)
    if used == file {
      for i, line in file.lines {
        if line.is_blank() { continue }
        readings.push(Reading { line, day: file.day, sheet: file.name(), line_number: i + 2 })
      }
    } else if used.revision == file.revision {
      outcome.warnings.push(
        "ignoring a sheet with the same revision as another"
          + " sheet=\"{file.name()}\" used=\"{used.name()}\""
      )
    }
  }

  readings.sort_by(reading => (reading.hours(), reading.sheet[..], reading.line_number))
  for stake in StakeName.all {
    outcome.add_stake(stake.name.upper_ascii(), readings.filter(each => each.line.stake == stake))
  }

  outcome.warnings.sort()
  outcome
}

fn version_used(files: [Upload], file: Upload) -> Upload {
  versions = files.filter(other => other.day == file.day and other.party == file.party)
  versions.max_by(version => (version.revision, version.name())) else panic("it has the file")
}

fn Outcome.add_stake(edit self, stake: Str, readings: [Reading]) {
  var total = 0, gaps = 0
  for i, to in readings {
    var interval = ",,,", flag = ""
    if i > 0 {
      from = readings[i - 1]
      hours = to.hours() - from.hours()
      ends = "stake=\"{stake}\" from={from.place()} to={to.place()}"
      var melt_cells = ","
      if is_disputed(readings, from) or is_disputed(readings, to) {
        (flag, gaps) = ("conflict", gaps + 1)
        if hours == 0 and from.line != to.line { @warnings.push("conflicting rows {ends}") }
      } else if hours == 0 {
        flag = "repeat"
      } else if from.line.length_left() is some(start) and to.line.exposed is some(end) {
        melt = end - start
        rate = hundredths(melt * 24, hours * 10)
        total += melt
        melt_cells = "{cm(melt)},{rate}"
        if (melt - 20) * 24 > 200 * hours { flag = "melt_too_fast" }
        if (-melt - 20) * 24 > 50 * hours { flag = "gain_too_fast" }
        if flag != "" {
          @warnings.push(
            "implausible melt rate {ends} flag=\"{flag}\" melt_cm={cm(melt)} cm_per_day={rate}"
          )
        }
      } else {
        (flag, gaps) = ("not_measured", gaps + 1)
      }

      interval = "{from.time()},{hundredths(hours, 24)},{melt_cells}"
    }

    stop = "{stake},{to.time()},{to.line.lengths()}"
    @rows.push("{stop},{interval},{cm(total)},{gaps},{flag},{to.sheet},{to.line_number}")
  }
}

fn is_disputed(readings: [Reading], reading: Reading) -> Bool {
  readings.any(other => other.hours() == reading.hours() and other.line != reading.line)
}

fn cm(mm: Int) -> Text {
  "{if mm < 0 { "-" } else { "" }}{mm.abs() / 10}.{mm.abs() % 10}"
}

// A ratio to two places, with a half rounded to the even one.
fn hundredths(top: Int, bottom: Int) -> Text {
  var size = top.abs() * 100 / bottom
  twice_the_rest = 2 * (top.abs() * 100 % bottom)
  if twice_the_rest > bottom or (twice_the_rest == bottom and size % 2 == 1) { size += 1 }
  "{if top < 0 and size > 0 { "-" } else { "" }}{size / 100}.{(size % 100).zero_pad(2)}"
}

// A busy season. Generated lengths are seldom alike, and few of their intervals are plausible.
pub fn draw_uploads(seed: u64) -> List<Upload> {
  var rng = random.new(seed)
  List.filled_by(rng.below(16), _ => Upload {
    day: 1 + rng.below(9),
    party: Party.all[rng.below(2)],
    has_capital: rng.below(2) == 0,
    revision: 1 + rng.below(3),
    lines: draw_lines(edit rng),
  })
}

fn draw_lines(edit rng: random.Rng) -> List<Line> {
  var lines = List<Line>()
  for _ in 0..rng.below(5) {
    line = Line {
      stake: StakeName.all[rng.below(2)],
      hour: 10 + rng.below(4),
      exposed: if rng.below(8) == 0 { none } else { 1000 + rng.below(400) },
      extension: match rng.below(8) {
        0 => :unmeasured
        1 | 2 => :to(800 + rng.below(600))
        else => :no
      },
    }

    lines.push(line)
    if rng.below(8) == 0 { lines.push(line) }
  }

  lines
}
