// Time in a run is counted in ticks. A tick is 0.75 s, which is how long it takes to walk one cell.
must not panic

pub const ticks_per_minute = 80

// Ticks since midnight. Hours run on past 24, up to the two digits that a plan has for them.
pub type Tick = Int where 0 <= it <= last_tick

pub const last_tick = 100 * 60 * ticks_per_minute

// Reads a time such as 9:05 or 24:30.
pub fn parse(text: Str) -> Tick? {
  (hour_digits, some(minute_digits)) = text.cut(':') else return none
  if hour_digits.size > 2 or minute_digits.size != 2 { return none }
  hours = try hour_digits.parse_digits(10)
  minutes = try minute_digits.parse_digits(10)
  if hours > 99 or minutes > 59 { return none }
  (Int(hours) * 60 + Int(minutes)) * ticks_per_minute
}

// Writes the minute that a tick is in.
pub fn text(tick: Tick) -> Text {
  minutes = tick / ticks_per_minute
  "{(minutes / 60).zero_pad(2)}:{(minutes % 60).zero_pad(2)}"
}

test "every minute reads back as it was written" {
  for minute in 0..6000 { expect parse(text(minute * 80)) == minute * 80 }
}

expect parse("9:05") == 545 * 80
expect parse(each("", "10", "10:5", "10:60", "100:00", "-1:00", ":30", "10:00:00")) is none
