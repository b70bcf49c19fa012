// Positions around the pipe's wall, read like an hour hand: 12:00 is the top and 6:00 the bottom.

// Minutes clockwise from the top.
pub type Position = Int where 0 <= it < 720

// Reads "4:30", "4:30:00" or "4.5". The top may be written as 12 or as 0.
pub fn parse(text: Str) -> Position? {
  minutes = try if text.has(':') { parse_dial(text) } else { parse_hours(text) }
  minutes % 720
}

fn parse_dial(text: Str) -> Size? {
  (hours, some(rest)) = text.cut(':') else return none
  (minutes, seconds) = rest.cut(':')
  whole_hours = try hours.parse_digits(10)
  if whole_hours > 12 { return none }
  rounding = if try parse_sixtieths(seconds else "00") >= 30 { 1 } else { 0 }
  Int(whole_hours) * 60 + try parse_sixtieths(minutes) + rounding
}

fn parse_sixtieths(text: Str) -> Size? {
  number = try text.parse_digits(10)
  if text.size == 2 and number < 60 { Int(number) } else { none }
}

fn parse_hours(text: Str) -> Size? {
  hours = try text.to_float()
  if not (0.0 <= hours < 13.0) { return none }
  Size.of(try (hours * 60.0).round().to_int())
}

pub fn show(position: Position) -> Text {
  hours = if position < 60 { 12 } else { position / 60 }
  "{hours}:{(position % 60).zero_pad(2)}"
}

// The minutes between two positions, by the shorter way around.
pub fn gap(a: Position, b: Position) -> Int {
  // Turning that far one way or the other leads from a to b, and it's at most half a turn.
  claim (a + result) % 720 == b or (b + result) % 720 == a
  claim 0 <= result <= 360

  direct = (a - b).abs()
  min(direct, 720 - direct)
}
