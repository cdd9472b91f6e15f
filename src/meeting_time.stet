// Times on the meeting's own clock.
import time { Date }
import zone { LocalTime }

const minutes_per_day = 24 * 60

// Counted from the midnight that begins the day of the meeting, so that entries stay in order if
// it runs past the next one.
pub type Minute = distinct Int where it >= 0

// Writes "09:30", or "00:15+1" for the day after.
pub fn Minute.label(self) -> Text {
  minutes = Int(self)
  days = minutes / minutes_per_day
  clock = "{(minutes / 60 % 24).zero_pad(2)}:{(minutes % 60).zero_pad(2)}"
  if days == 0 { clock } else { "{clock}+{days}" }
}

pub fn parse(typed: Str) -> Minute? {
  (clock, days_text) = typed.trim().cut('+')
  (hour_text, some(minute_text)) = clock.cut(':') else return none
  days = try u16.of(try (days_text else "0").parse_digits(10))
  hour = try hour_text.parse_digits(10)
  minute = try minute_text.parse_digits(10)
  if hour > 23 or minute > 59 or minute_text.size != 2 { return none }
  Minute(Int(days) * minutes_per_day + Int(hour) * 60 + Int(minute))
}

// Until this hour of the next morning, the meeting is taken to be still going on.
const dawn_hour = 6

// Reads the meeting's time from the computer's clock. On any other day that's none, since the
// secretary is then preparing the record or copying it from paper.
pub fn from_clock(now: LocalTime, meets_on: Date) -> Minute? {
  days = time.days_between(meets_on, now.date)
  if days != 0 and not (days == 1 and now.time.hour < dawn_hour) { return none }
  Minute(days * minutes_per_day + now.time.hour * 60 + now.time.minute)
}
