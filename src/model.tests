// A slow, plain model of the tables and the log. It's written from the rules, and calls none of
// the program. Lengths are in millimeters, and the limits are the default ones.
import random

// There are few days, parties, stakes and hours, so that they often coincide.
type Day = Int where 1 <= it <= 9
type Revision = Int where 1 <= it <= 3
type Hour = Int where 10 <= it <= 13
type Mm = Int where 0 <= it <= 2550
pub type Party = north | south
type StakeName = a | b | c | d | e | f | g
type Zone = low | high
type Extension = no | unmeasured | to(Mm)

type BadCell = stake | time | exposed | extension | mark
type BadFile = cut_short | short_row | no_column | misnamed(BadName)
type BadName = conflict_copy | no_dashes | no_zeros | dots | day_first

const bad_files: List<BadFile> =
  [BadFile.cut_short, :short_row, :no_column] + BadName.all.map(name => BadFile.misnamed(name))

data Line {
  stake: StakeName,
  hour: Hour,
  exposed: Mm?,
  extension: Extension,
  flaw: BadCell?,
  has_x: Bool = false,
}

// One file that a tablet syncs. A capital gives a second name for the same visit and revision.
pub data Upload {
  day: Day,
  party: Party,
  has_capital: Bool,
  revision: Revision,
  lines: List<Line>,
  flaw: BadFile?,
}

// Generated uploads have so many flaws and strikes that few intervals count, so tests also try them
// without.
pub fn Upload.mended(self) -> Upload {
  Upload {
    ..self,
    lines: @lines.map(line => Line { ..line, flaw: none, has_x: false }),
    flaw: none,
  }
}

// Among all the names, few generated rows would be about the same stake.
pub fn Upload.with_two_stakes(self) -> Upload {
  Upload {
    ..self,
    lines: @lines.map(line => Line { ..line, stake: StakeName.all[Int(line.stake) % 2] }),
  }
}

pub fn Upload.name(self) -> Text {
  letter = if @has_capital { "R" } else { "r" }
  rest = "{@party.name}_{letter}{@revision}"
  match @flaw {
    some(:misnamed(:conflict_copy)) => "2026-07-0{@day}_{rest} (1).csv"
    some(:misnamed(:no_dashes)) => "2026070{@day}_{rest}.csv"
    some(:misnamed(:no_zeros)) => "2026-7-{@day}_{rest}.csv"
    some(:misnamed(:dots)) => "2026.07.0{@day}_{rest}.csv"
    some(:misnamed(:day_first)) => "0{@day}-07-2026_{rest}.csv"
    else => "2026-07-0{@day}_{rest}.csv"
  }
}

fn Upload.is_misnamed(self) -> Bool { @flaw is some(:misnamed(_)) }

pub fn Upload.contents(self) -> Text {
  last_heading = if @flaw == :no_column { "extended" } else { "extended_to_cm" }
  has_marks = @lines.any(line => line.mark() != "")
  var text = "{if has_marks { "struck," } else { "" }}stake,time,exposed_cm,{last_heading}\n"
  for line in @lines {
    if has_marks { text.add("{line.mark()},") }
    text.add("{line.cells()}\n")
  }

  if @flaw == :cut_short { text.add("a,12:00,100,") }
  if @flaw == :short_row { text.add("a,12:00,1\n") }
  text
}

fn Line.mark(self) -> Text {
  if @flaw == :mark { "no" } else if @has_x { "x" } else { "" }
}

fn Line.cells(self) -> Text {
  if @mark() == "x" and @flaw is not none and @extension == :no { return "?,noon,1OO," }
  match @flaw {
    none => "{@stake.name},{@hour}:00,{@lengths()}"
    some(:stake) => "?,{@hour}:00,100,200"
    some(:time) => "{@stake.name},noon,100,200"
    some(:exposed) => "{@stake.name},{@hour}:00,1OO,200"
    some(:extension) => "{@stake.name},{@hour}:00,100,yes"
    some(:mark) => "{@stake.name},{@hour}:00,100,200"
  }
}

fn Line.lengths(self) -> Text {
  extension = match @extension {
    :no => ""
    :unmeasured => "?"
    :to(mm) => cm(mm)
  }

  "{@exposed.map(mm => cm(mm)) else ""},{extension}"
}

fn Line.is_blank(self) -> Bool { @exposed is none and @extension == :no }

// A zero under extended_to_cm is a bad length, so a struck line's is taken as unmeasured.
fn Line.refusing_zero(self) -> Line {
  if @flaw is not none or @extension != :to(0) { return self }
  Line { ..self, flaw: :extension }
}

// All that's left of a struck line is its extension, if it has one.
fn Line.after_strike(self) -> Line? {
  if @mark() != "x" { return self }
  if @extension == :no { return none }
  match @flaw {
    none => Line {
      ..self,
      exposed: none,
      extension: if @exposed is none { :unmeasured } else { @extension },
    }
    some(:exposed) => Line { ..self, exposed: none, extension: :to(2000), flaw: none }
    some(:extension) => Line { ..self, exposed: none, extension: :unmeasured, flaw: none }
    else => self
  }
}

fn Line.length_left(self) -> Mm? {
  match @extension {
    :no => @exposed
    :unmeasured => none
    :to(mm) => mm
  }
}

data ListRow { stake: StakeName, zone: Zone?, also: List<StakeName>, density: Int? }
pub data StakeList { rows: List<ListRow>, is_cut_short: Bool }

pub fn StakeList.contents(self) -> Text {
  rows = @rows.map(row => {
    also = row.also.map(name => name.name).join(";")
    "\n{row.stake.name},{row.zone?.name else ""},{also},{row.density.map(n => "{n}") else ""}"
  })

  "stake,zone,also,density{rows.join("")}{if @is_cut_short { "" } else { "\n" }}"
}

// The line on which the list goes wrong, if it does.
fn StakeList.bad_line(self) -> Int? {
  if @is_cut_short { return @rows.size + 1 }
  var names = List<StakeName>()
  for i, row in @rows {
    names.append([row.stake] + row.also)
    if Set.of(names).size < names.size or row.density == 0 { return i + 2 }
  }

  none
}

fn StakeList.readable_rows(self) -> List<ListRow>? {
  if @bad_line() is none { @rows } else { none }
}

// The line under its listed name. One that isn't listed has no readable stake.
fn Line.as_listed(self, rows: [ListRow]) -> Line {
  if @flaw is none and @is_blank() { return self }
  row = rows.first_where(row => row.stake == @stake or row.also.has(@stake))
    else return Line { ..self, flaw: :stake }
  Line { ..self, stake: row.stake }
}

// A line of a sheet that's in use.
data Reading { line: Line, day: Day, sheet: Text, line_number: Int }

fn Reading.hours(self) -> Int { @day * 24 + @line.hour }
fn Reading.time(self) -> Text { "2026-07-0{@day} {@line.hour}:00:00" }
fn Reading.place(self) -> Text { "\"{@sheet}:{@line_number}\"" }

// Whether an interval that's made of unstruck readings would miss this struck one's extension.
fn Reading.would_be_missed(self, readings: [Reading]) -> Bool {
  others = readings.filter(other => other.line.stake == @line.stake and not other.line.has_x)
  if others.any(other => other.hours() == @hours() and other.line.extension != :no) { return false }
  others.any(
    from => others.any(to => from.hours() < to.hours() and from.hours() <= @hours() <= to.hours())
  )
}

// Whether unstruck readings note an extension on this struck one's day, but none at its time.
fn Reading.is_at_odds(self, readings: [Reading]) -> Bool {
  that_day = readings.filter(other => {
    other.line.stake == @line.stake and other.day == @day and not other.line.has_x
  })

  hours = that_day.filter(other => other.line.extension != :no).map(other => other.line.hour)
  @line.has_x and not hours.is_empty() and not hours.has(@line.hour)
}

// A day over which no melt is counted. With no stake, that goes for them all.
data Hold { day: Day, stake: StakeName? }

// What the files come to. Each warning is about something that was left out.
data Findings { readings: List<Reading> = [], holds: List<Hold> = [], warnings: List<Text> = [] }

type Gap = conflict | unreadable | not_measured
type Step = first | repeat | uncounted(Gap) | melted(Int)

// A row of the melt table, with the interval that ends there. A stake's first is from itself.
// `median` is the neighbors' melt in hundredths of a centimeter, if it was compared with that.
data Entry { from: Reading, to: Reading, step: Step, total: Int, gaps: Int, median: Int? = none }

// The rows come without the tables' headers. The warnings are sorted, and give no `reason`.
pub data Outcome { rows: List<Text>, summary: List<Text>, warnings: List<Text>, exit_code: Int }

// What a run with --once should give after these uploads, in this order.
pub fn expected(uploads: [Upload], list: StakeList? = none) -> Outcome {
  findings = read_folder(uploads, list)
  listed = list?.readable_rows() else []
  entries = StakeName.all.flat_map(stake => compared_history(stake, findings, listed))
  Outcome {
    rows: entries.map(entry => entry.row()),
    summary: StakeName.all.filter_map(stake => summary_row(stake, entries, listed)),
    warnings: (findings.warnings + entries.filter_map(entry => entry.warning())).sorted(),
    exit_code: if findings.warnings.is_empty() { 0 } else { 3 },
  }
}

fn read_folder(uploads: [Upload], list: StakeList?) -> Findings {
  var findings = Findings {}
  if list?.bad_line() is some(line) { findings.refuse_list(line) }

  files = Map.of(uploads, upload => (upload.name(), upload)).values()
  for file in files {
    used = version_used(files, file)
    if used == file {
      findings.read_file(file, list?.readable_rows())
    } else if used.revision == file.revision {
      names = "sheet=\"{file.name()}\" used=\"{used.name()}\""
      findings.warnings.push("ignoring a sheet with the same revision as another {names}")
    }
  }

  findings.settle_strikes()
  findings
}

fn Findings.refuse_list(edit self, line: Int) {
  for day in 1..=9 { @holds.push(Hold { day, stake: none }) }
  @warnings.push("unreadable list of stakes, so no melt is counted file=\"stakes.csv\" line={line}")
}

fn Findings.read_file(edit self, file: Upload, listed: List<ListRow>?) {
  if file.flaw is some(flaw) { return @refuse_file(file, flaw) }
  for i, written in file.lines {
    typed = written.refusing_zero().after_strike() else continue
    line = if listed is some(rows) { typed.as_listed(rows) } else { typed }
    reading = Reading { line, day: file.day, sheet: file.name(), line_number: i + 2 }
    if line.flaw is not none {
      @refuse_reading(reading)
    } else if not line.is_blank() {
      @readings.push(reading)
    }
  }
}

fn Findings.refuse_file(edit self, file: Upload, flaw: BadFile) {
  if flaw != :misnamed(:day_first) { @holds.push(Hold { day: file.day, stake: none }) }
  line = if flaw is :cut_short | :short_row { " line={file.lines.size + 2}" } else { "" }
  @warnings.push("unreadable sheet sheet=\"{file.name()}\"{line}")
}

fn Findings.refuse_reading(edit self, reading: Reading) {
  place = "sheet=\"{reading.sheet}\" line={reading.line_number}"
  if reading.line.flaw == :stake {
    @holds.push(Hold { day: reading.day, stake: none })
    @warnings.push("unreadable sheet {place}")
  } else {
    @holds.push(Hold { day: reading.day, stake: reading.line.stake })
    @warnings.push("unreadable row {place} stake=\"{reading.line.stake.shown()}\"")
  }
}

fn Findings.settle_strikes(edit self) {
  all = copy @readings
  for struck in all.filter(reading => reading.is_at_odds(all)) { @refuse_reading(struck) }
  @readings = all
    .filter(reading => not reading.is_at_odds(all))
    .filter(reading => not reading.line.has_x or reading.would_be_missed(all))
}

fn StakeName.shown(self) -> Text { @name.upper_ascii() }

// A misnamed file is no version of a visit, so it neither replaces a sheet nor is replaced.
fn version_used(files: [Upload], file: Upload) -> Upload {
  if file.is_misnamed() { return file }
  versions = files.filter(other => {
    other.day == file.day and other.party == file.party and not other.is_misnamed()
  })

  versions.max_by(version => (version.revision, version.name())) else panic("it has the file")
}

// This is worked out with no list, so no zone can change it.
fn history_of(stake: StakeName, findings: Findings) -> List<Entry> {
  holds = findings.holds.filter(hold => hold.stake is none or hold.stake == stake)
  readings = findings.readings
    .filter(reading => reading.line.stake == stake)
    .sorted_by(reading => (reading.hours(), reading.sheet[..], reading.line_number))

  var history = List<Entry>(), total = 0, gaps = 0
  for i, to in readings {
    from = if i == 0 { to } else { readings[i - 1] }
    step: Step = if i == 0 { :first } else { step_between(from, to, readings, holds) }
    if step is :melted(melt) { total += melt }
    if step is :uncounted(_) { gaps += 1 }
    history.push(Entry { from, to, step, total, gaps })
  }

  history
}

fn step_between(from: Reading, to: Reading, readings: [Reading], holds: [Hold]) -> Step {
  if is_disputed(readings, from) or is_disputed(readings, to) { return :uncounted(:conflict) }
  if from.hours() == to.hours() { return :repeat }
  if holds.any(hold => from.day <= hold.day <= to.day) { return :uncounted(:unreadable) }
  start = from.line.length_left() else return :uncounted(:not_measured)
  end = to.line.exposed else return :uncounted(:not_measured)
  :melted(end - start)
}

fn is_disputed(readings: [Reading], reading: Reading) -> Bool {
  readings.any(other => other.hours() == reading.hours() and other.line != reading.line)
}

fn compared_history(stake: StakeName, findings: Findings, listed: [ListRow]) -> List<Entry> {
  zone = listed.first_where(row => row.stake == stake)?.zone
  neighbors = listed
    .filter(other => other.stake != stake and zone is not none and other.zone == zone)
    .map(other => history_of(other.stake, findings))

  history_of(stake, findings).map(entry => {
    if entry.step is not :melted(_) { return entry }
    Entry { ..entry, median: median_melt(neighbors, entry.from.day, entry.to.day) }
  })
}

fn median_melt(neighbors: [List<Entry>], first_day: Day, last_day: Day) -> Int? {
  var melts = List<Int>()
  for history in neighbors {
    start = history.last_where(entry => entry.to.day == first_day) else continue
    end = history.last_where(entry => entry.to.day == last_day) else continue
    if start.gaps == end.gaps { melts.push((end.total - start.total) * 10) }
  }

  if first_day == last_day or melts.size < 3 { return none }
  melts.sort()
  while melts.size > 2 { melts = copy melts[1..melts.size - 1] }
  melts.sum() / melts.size
}

fn Entry.stake(self) -> StakeName { @to.line.stake }
fn Entry.hours(self) -> Int { @to.hours() - @from.hours() }
fn Entry.rate(self, melt: Int) -> Text { hundredths(melt * 24, @hours() * 10) }

type Suspicion = melt_too_fast | gain_too_fast | unlike_zone

fn Entry.suspicion(self) -> Suspicion? {
  :melted(melt) = @step else return none
  if (melt - 20) * 24 > 200 * @hours() { return :melt_too_fast }
  if (-melt - 20) * 24 > 50 * @hours() { return :gain_too_fast }
  median = try @median
  if F64((melt * 10 - median).abs()) > 3000 + F64(median.abs()) / 4 { :unlike_zone } else { none }
}

fn Entry.flag(self) -> Str {
  match @step {
    :first => ""
    :repeat => "repeat"
    :uncounted(gap) => gap.name
    :melted(_) => @suspicion()?.name else ""
  }
}

fn Entry.row(self) -> Text {
  stop = "{@stake().shown()},{@to.time()},{@to.line.lengths()}"
  interval = if @step == :first { "," } else { "{@from.time()},{hundredths(@hours(), 24)}" }
  melted = if @step is :melted(melt) { "{cm(melt)},{@rate(melt)}" } else { "," }
  "{stop},{interval},{melted},{cm(@total)},{@gaps},{@flag()},{@to.sheet},{@to.line_number}"
}

fn Entry.warning(self) -> Text? {
  ends = "stake=\"{@stake().shown()}\" from={@from.place()} to={@to.place()}"
  if @hours() == 0 and @from.line != @to.line { return "conflicting rows {ends}" }

  :melted(melt) = @step else return none
  fields = "{ends} flag=\"{@flag()}\" melt_cm={cm(melt)}"
  match try @suspicion() {
    :melt_too_fast | :gain_too_fast => "implausible melt rate {fields} cm_per_day={@rate(melt)}"
    :unlike_zone => "melt unlike its neighbors' {fields} median_cm={hundredths(try @median, 100)}"
  }
}

fn summary_row(stake: StakeName, entries: [Entry], listed: [ListRow]) -> Text? {
  history = entries.filter(entry => entry.stake() == stake)
  listing = listed.first_where(row => row.stake == stake)
  names = "{stake.shown()},{(listing?.zone?.name else "").upper_ascii()}"
  last = history.last() else return if listing is none { none } else { "{names},,,,,,," }

  times = "{history[0].to.time()},{last.to.time()}"
  water = rounded(last.total * (listing?.density else 900), 1000)
  suspect = history.count(entry => entry.suspicion() is not none)
  unchecked = history.count(entry => entry.step is :melted(_) and entry.median is none)
  "{names},{times},{cm(last.total)},{water},{last.gaps},{suspect},{unchecked}"
}

fn cm(mm: Int) -> Text {
  "{if mm < 0 { "-" } else { "" }}{mm.abs() / 10}.{mm.abs() % 10}"
}

// A ratio, with a half rounded to the even number.
fn rounded(top: Int, bottom: Int) -> Int {
  var size = top.abs() / bottom
  twice_the_rest = 2 * (top.abs() % bottom)
  if twice_the_rest > bottom or (twice_the_rest == bottom and size % 2 == 1) { size += 1 }
  top.sign() * size
}

fn hundredths(top: Int, bottom: Int) -> Text {
  n = rounded(top * 100, bottom)
  "{if n < 0 { "-" } else { "" }}{n.abs() / 100}.{(n.abs() % 100).zero_pad(2)}"
}

// A busy season with up to a few flaws. Generated lengths are seldom alike, and few of their
// intervals are plausible.
pub fn draw_uploads(seed: u64) -> List<Upload> {
  var rng = random.new(seed)
  flaws_in_16 = rng.below(5)
  List.filled_by(rng.below(16), _ => Upload {
    day: 1 + rng.below(9),
    party: Party.all[rng.below(2)],
    has_capital: rng.below(2) == 0,
    revision: 1 + rng.below(3),
    lines: draw_lines(edit rng, flaws_in_16),
    flaw: if rng.below(32) < flaws_in_16 { rng.choice(bad_files) } else { none },
  })
}

fn draw_lines(edit rng: random.Rng, flaws_in_16: Int) -> List<Line> {
  var lines = List<Line>()
  for _ in 0..rng.below(5) {
    line = Line {
      stake: StakeName.all[rng.below(2)],
      hour: 10 + rng.below(4),
      exposed: if rng.below(8) == 0 { none } else { 1000 + rng.below(400) },
      extension: match rng.below(8) {
        0 => :unmeasured
        1 | 2 => :to(if rng.below(16) < flaws_in_16 { 0 } else { 800 + rng.below(600) })
        else => :no
      },
      flaw: if rng.below(16) < flaws_in_16 { rng.choice(BadCell.all) } else { none },
    }

    lines.push(line)
    if rng.below(8) == 0 { lines.push(line) }
  }

  lines
}

// Strikes out some lines, and writes a few of them again, though not always for the same time.
pub fn draw_strikes(seed: u64, take uploads: List<Upload>) -> List<Upload> {
  var rng = random.new(seed)
  strikes_in_8 = 1 + rng.below(4)
  for edit upload in uploads {
    var lines = List<Line>()
    for line in upload.lines {
      has_x = rng.below(8) < strikes_in_8
      lines.push(Line { ..line, has_x })
      if has_x and rng.below(4) == 0 {
        extension: Extension = if rng.below(2) == 0 { line.extension } else { :to(1000) }
        hour: Hour = if rng.below(2) == 0 { line.hour } else { 10 + rng.below(4) }
        lines.push(Line { ..line, hour, exposed: 1000 + rng.below(400), extension })
      }
    }

    upload.lines = lines
  }

  uploads
}

// A list of stakes A to F, most of them in one zone. G is usually a spelling of one of them.
pub fn draw_list(seed: u64) -> StakeList {
  var rng = random.new(seed)
  var rows = StakeName.all[..6].map(stake => ListRow {
    stake,
    zone: match rng.below(12) {
      0 => none
      1 => :high
      else => :low
    },
    also: [],
    density: if rng.below(2) == 0 { none } else { 1 + rng.below(1000) },
  })

  rng.shuffle(edit rows)
  rows[0].also = [:g]
  match rng.below(16) {
    0 => rows[0].also = []
    1 => rows.remove_range(1, 2)
    2 => rows[rng.below(6)].also.push(StakeName.all[rng.below(7)])
    3 => rows[rng.below(6)].density = 0
    else => {}
  }

  StakeList { rows, is_cut_short: rng.below(32) == 0 }
}

// Visits that reach most of the stakes, so that they have neighbors, and some of them twice.
pub fn draw_rounds(seed: u64) -> List<Upload> {
  var rng = random.new(seed), uploads = List<Upload>()
  mm_per_day = rng.below(120) - 30
  for day in 1..=9 {
    if rng.below(2) == 0 { continue }
    var lines = List<Line>()
    for stake in StakeName.all {
      if rng.below(8) >= (if stake == :g { 2 } else { 7 }) { continue }
      exposed = 1000 + day * mm_per_day + rng.below(if rng.below(4) == 0 { 700 } else { 50 })
      lines.push(Line { stake, hour: 10 + rng.below(4), exposed, extension: :no, flaw: none })
    }

    if rng.below(3) == 0 { lines.append(draw_lines(edit rng, 1)) }
    uploads.push(Upload { day, party: :north, has_capital: false, revision: 1, lines, flaw: none })
  }

  uploads
}
