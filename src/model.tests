// A slow, plain model of the melt table and the log. It's written from the rules, and calls none of
// the program. Lengths are in millimeters, and the limits are the default ones.
import random

// There are few days, parties, stakes and hours, so that they often coincide.
type Day = Int where 1 <= it <= 9
type Revision = Int where 1 <= it <= 3
type Hour = Int where 10 <= it <= 13
type Mm = Int where 0 <= it <= 2550
pub type Party = north | south
type StakeName = a | b
type Extension = no | unmeasured | to(Mm)

type BadCell = stake | time | exposed | extension
type BadFile = cut_short | short_row | no_column | misnamed(BadName)
type BadName = conflict_copy | no_dashes | no_zeros | dots | day_first

const bad_files: List<BadFile> =
  [BadFile.cut_short, :short_row, :no_column] + BadName.all.map(name => BadFile.misnamed(name))

data Line { stake: StakeName, hour: Hour, exposed: Mm?, extension: Extension, flaw: BadCell? }

// One file that a tablet syncs. A capital gives a second name for the same visit and revision.
pub data Upload {
  day: Day,
  party: Party,
  has_capital: Bool,
  revision: Revision,
  lines: List<Line>,
  flaw: BadFile?,
}

// Generated uploads have so many flaws that few intervals count, so tests also try them without.
pub fn Upload.mended(self) -> Upload {
  Upload { ..self, lines: @lines.map(line => Line { ..line, flaw: none }), flaw: none }
}

pub fn Upload.name(self) -> Text {
  letter = if @has_capital { "R" } else { "r" }
  rest = "{@party.name}_{letter}{@revision}"
  match @flaw {
    some(:misnamed(:conflict_copy)) => "2026-07-0{@day}_{rest} (1).csv"
    some(:misnamed(:no_dashes)) => "2026070{@day}_{rest}.csv"
    some(:misnamed(:no_zeros)) => "2026-7-{@day}_{rest}.csv"
    some(:misnamed(:dots)) => "2026.07.0{@day}_{rest}.csv"
    some(:misnamed(:day_first)) => "0{@day}-07-2026_{rest}.csv"
    else => "2026-07-0{@day}_{rest}.csv"
  }
}

fn Upload.is_misnamed(self) -> Bool { @flaw is some(:misnamed(_)) }

pub fn Upload.contents(self) -> Text {
  last_heading = if @flaw == :no_column { "extended" } else { "extended_to_cm" }
  var text = "stake,time,exposed_cm,{last_heading}\n"
  for line in @lines { text.add("{line.cells()}\n") }
  if @flaw == :cut_short { text.add("a,12:00,100,") }
  if @flaw == :short_row { text.add("a,12:00,1\n") }
  text
}

fn Line.cells(self) -> Text {
  match @flaw {
    none => "{@stake.name},{@hour}:00,{@lengths()}"
    some(:stake) => "?,{@hour}:00,100,200"
    some(:time) => "{@stake.name},noon,100,200"
    some(:exposed) => "{@stake.name},{@hour}:00,1OO,200"
    some(:extension) => "{@stake.name},{@hour}:00,100,yes"
  }
}

fn Line.lengths(self) -> Text {
  extension = match @extension {
    :no => ""
    :unmeasured => "?"
    :to(mm) => cm(mm)
  }

  "{@exposed.map(mm => cm(mm)) else ""},{extension}"
}

fn Line.is_blank(self) -> Bool { @exposed is none and @extension == :no }

fn Line.length_left(self) -> Mm? {
  match @extension {
    :no => @exposed
    :unmeasured => none
    :to(mm) => mm
  }
}

// A line of a sheet that's in use.
data Reading { line: Line, day: Day, sheet: Text, line_number: Int }

fn Reading.hours(self) -> Int { @day * 24 + @line.hour }
fn Reading.time(self) -> Text { "2026-07-0{@day} {@line.hour}:00:00" }
fn Reading.place(self) -> Text { "\"{@sheet}:{@line_number}\"" }

// Something that can't be read. With no stake, it may be about any.
data Doubt { day: Day, stake: StakeName? }

// The rows come without the table's header. The warnings are sorted, and give no `reason`.
pub data Outcome { rows: List<Text> = [], warnings: List<Text> = [], exit_code: Int = 0 }

// What a run with --once should give after these uploads, in this order.
pub fn expected(uploads: [Upload]) -> Outcome {
  files = Map.of(uploads, upload => (upload.name(), upload)).values()
  var outcome = Outcome {}, readings = List<Reading>(), doubts = List<Doubt>()
  for file in files {
    sheet = "sheet=\"{file.name()}\""
    used = version_used(files, file)
    if used != file {
      if used.revision == file.revision {
        outcome.warnings.push(
          "ignoring a sheet with the same revision as another {sheet} used=\"{used.name()}\""
        )
      }
    } else if file.flaw is some(flaw) {
      if flaw != :misnamed(:day_first) { doubts.push(Doubt { day: file.day, stake: none }) }
      has_line = flaw is :cut_short | :short_row
      place = if has_line { "{sheet} line={file.lines.size + 2}" } else { sheet }
      outcome.warnings.push("unreadable sheet {place}")
    } else {
      for i, line in file.lines {
        if line.flaw == :stake {
          doubts.push(Doubt { day: file.day, stake: none })
          outcome.warnings.push("unreadable sheet {sheet} line={i + 2}")
        } else if line.flaw is not none {
          doubts.push(Doubt { day: file.day, stake: line.stake })
          outcome.warnings.push(
            "unreadable row {sheet} line={i + 2} stake=\"{line.stake.shown()}\""
          )
        } else if not line.is_blank() {
          readings.push(Reading { line, day: file.day, sheet: file.name(), line_number: i + 2 })
        }
      }
    }
  }

  readings.sort_by(reading => (reading.hours(), reading.sheet[..], reading.line_number))
  for stake in StakeName.all {
    outcome.add_stake(
      stake.shown(),
      readings.filter(reading => reading.line.stake == stake),
      doubts.filter(doubt => doubt.stake is none or doubt.stake == stake),
    )
  }

  outcome.warnings.sort()

  // A warning names a sheet just if some or all of it was left out.
  if outcome.warnings.any(warning => warning.contains("sheet=")) { outcome.exit_code = 3 }
  outcome
}

fn StakeName.shown(self) -> Text { @name.upper_ascii() }

// A misnamed file is no version of a visit, so it neither replaces a sheet nor is replaced.
fn version_used(files: [Upload], file: Upload) -> Upload {
  if file.is_misnamed() { return file }
  versions = files.filter(other => {
    other.day == file.day and other.party == file.party and not other.is_misnamed()
  })

  versions.max_by(version => (version.revision, version.name())) else panic("it has the file")
}

fn Outcome.add_stake(edit self, stake: Str, readings: [Reading], doubts: [Doubt]) {
  var total = 0, gaps = 0
  for i, to in readings {
    var interval = ",,,", flag = ""
    if i > 0 {
      from = readings[i - 1]
      hours = to.hours() - from.hours()
      ends = "stake=\"{stake}\" from={from.place()} to={to.place()}"
      var melt_cells = ","
      if is_disputed(readings, from) or is_disputed(readings, to) {
        (flag, gaps) = ("conflict", gaps + 1)
        if hours == 0 and from.line != to.line { @warnings.push("conflicting rows {ends}") }
      } else if hours == 0 {
        flag = "repeat"
      } else if doubts.any(doubt => from.day <= doubt.day <= to.day) {
        (flag, gaps) = ("unreadable", gaps + 1)
      } else if from.line.length_left() is some(start) and to.line.exposed is some(end) {
        melt = end - start
        rate = hundredths(melt * 24, hours * 10)
        total += melt
        melt_cells = "{cm(melt)},{rate}"
        if (melt - 20) * 24 > 200 * hours { flag = "melt_too_fast" }
        if (-melt - 20) * 24 > 50 * hours { flag = "gain_too_fast" }
        if flag != "" {
          @warnings.push(
            "implausible melt rate {ends} flag=\"{flag}\" melt_cm={cm(melt)} cm_per_day={rate}"
          )
        }
      } else {
        (flag, gaps) = ("not_measured", gaps + 1)
      }

      interval = "{from.time()},{hundredths(hours, 24)},{melt_cells}"
    }

    stop = "{stake},{to.time()},{to.line.lengths()}"
    @rows.push("{stop},{interval},{cm(total)},{gaps},{flag},{to.sheet},{to.line_number}")
  }
}

fn is_disputed(readings: [Reading], reading: Reading) -> Bool {
  readings.any(other => other.hours() == reading.hours() and other.line != reading.line)
}

fn cm(mm: Int) -> Text {
  "{if mm < 0 { "-" } else { "" }}{mm.abs() / 10}.{mm.abs() % 10}"
}

// A ratio to two places, with a half rounded to the even one.
fn hundredths(top: Int, bottom: Int) -> Text {
  var size = top.abs() * 100 / bottom
  twice_the_rest = 2 * (top.abs() * 100 % bottom)
  if twice_the_rest > bottom or (twice_the_rest == bottom and size % 2 == 1) { size += 1 }
  "{if top < 0 and size > 0 { "-" } else { "" }}{size / 100}.{(size % 100).zero_pad(2)}"
}

// A busy season with up to a few flaws. Generated lengths are seldom alike, and few of their
// intervals are plausible.
pub fn draw_uploads(seed: u64) -> List<Upload> {
  var rng = random.new(seed)
  flaws_in_16 = rng.below(5)
  List.filled_by(rng.below(16), _ => Upload {
    day: 1 + rng.below(9),
    party: Party.all[rng.below(2)],
    has_capital: rng.below(2) == 0,
    revision: 1 + rng.below(3),
    lines: draw_lines(edit rng, flaws_in_16),
    flaw: if rng.below(32) < flaws_in_16 { rng.choice(bad_files) } else { none },
  })
}

fn draw_lines(edit rng: random.Rng, flaws_in_16: Int) -> List<Line> {
  var lines = List<Line>()
  for _ in 0..rng.below(5) {
    line = Line {
      stake: StakeName.all[rng.below(2)],
      hour: 10 + rng.below(4),
      exposed: if rng.below(8) == 0 { none } else { 1000 + rng.below(400) },
      extension: match rng.below(8) {
        0 => :unmeasured
        1 | 2 => :to(800 + rng.below(600))
        else => :no
      },
      flaw: if rng.below(16) < flaws_in_16 { rng.choice(BadCell.all) } else { none },
    }

    lines.push(line)
    if rng.below(8) == 0 { lines.push(line) }
  }

  lines
}
