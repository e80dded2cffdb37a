// A slow, plain model of the melt table. It's written from the rules, and calls none of the
// program.

// There are few days, parties, stakes and hours, so that they often coincide.
type Day = Int where 1 <= it <= 5
type Revision = Int where 1 <= it <= 3
type Hour = Int where 10 <= it <= 13
pub type Party = north | south
type StakeName = a | b
type Extension = no | unmeasured | to(u8)

data Line { stake: StakeName, hour: Hour, exposed: u8?, extension: Extension }

// One file that a tablet syncs.
pub data Upload { day: Day, party: Party, revision: Revision, lines: List<Line> }

pub fn Upload.name(self) -> Text { "2026-07-0{@day}_{@party.name}_r{@revision}.csv" }

pub fn Upload.contents(self) -> Text {
  var text = "stake,time,exposed_cm,extended_to_cm\n"
  for line in @lines {
    exposed = if line.exposed is some(cm) { "{cm}" } else { "" }
    extension = match line.extension {
      :no => ""
      :unmeasured => "?"
      :to(cm) => "{cm}"
    }

    text.add("{line.stake.name},{line.hour}:00,{exposed},{extension}\n")
  }

  text
}

// Returns "stake,time,melt_cm,cumulative_cm" for each row, after these uploads in this order.
pub fn expected_rows(uploads: [Upload]) -> List<Text> {
  var rows = List<Text>()
  for stake in StakeName.all {
    var baseline: Int? = none, total = 0
    for day in 1..=5 {
      for hour in 10..=13 {
        lines = lines_of_day(uploads, day).filter(line => line.stake == stake and line.hour == hour)
        is_agreed = lines.all(line => line == lines[0])
        for i, line in lines {
          var melt = ""
          if i == 0 and is_agreed and baseline is some(start) and line.exposed is some(end) {
            melt = "{Int(end) - start}.0"
            total += Int(end) - start
          }

          rows.push("{stake.name.upper_ascii()},2026-07-0{day} {hour}:00:00,{melt},{total}.0")
          baseline = if is_agreed { length_left(line) } else { none }
        }
      }
    }
  }

  rows
}

fn lines_of_day(uploads: [Upload], day: Int) -> List<Line> {
  var lines = List<Line>()
  for party in Party.all {
    var newest: Upload? = none
    for upload in uploads {
      is_this_visit = upload.day == day and upload.party == party
      if is_this_visit and upload.revision >= (newest?.revision else 1) { newest = upload }
    }

    if newest is some(upload) { lines += upload.lines }
  }

  lines.filter(line => line.exposed is not none or line.extension != :no)
}

fn length_left(line: Line) -> Int? {
  match line.extension {
    :no => line.exposed.map(cm => Int(cm))
    :unmeasured => none
    :to(cm) => Int(cm)
  }
}
