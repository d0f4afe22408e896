// The night shift runs from 18:00 to 06:00. A time is a count of minutes since it began, so that
// times still compare in order after midnight.
import json { Json }

const first_hour = 18
pub const shift_minutes = 12 * 60

pub type Minute = Int where 0 <= it <= shift_minutes

// The minute of the shift at which a wall clock shows this time.
pub fn at(hour: Int, minute: Int) -> Int { (hour - first_hour).floor_mod(24) * 60 + minute }

pub fn time_text(minute: Int) -> Text {
  "{((first_hour + minute / 60) % 24).zero_pad(2)}:{(minute % 60).zero_pad(2)}"
}

// Reads HH:MM. A time of day that's outside the shift comes after its end.
pub fn read_time(text: Str) -> Int? {
  (hours, some(minutes)) = text.cut(':') else return none
  if hours.size != 2 or minutes.size != 2 { return none }
  (hour, minute) = (try hours.parse_digits(10), try minutes.parse_digits(10))
  if hour < 24 and minute < 60 { at(hour, minute) } else { none }
}

pub fn duration_text(minutes: Int) -> Text {
  match (minutes / 60, minutes % 60) {
    (0, rest) => "{rest} min"
    (hours, 0) => "{hours} h"
    (hours, rest) => "{hours} h {rest}"
  }
}

// A span leaves out `until`, so one unit can take another's room in the minute that it leaves.
pub data Span { from: Minute, until: Minute } where from < until
pub Span is Json

pub fn Span.has(self, minute: Int) -> Bool { @from <= minute < @until }

pub fn Span.overlaps(self, other: Span) -> Bool {
  claim result == any minute in @from..@until { other.has(minute) }

  @from < other.until and other.from < @until
}

pub fn Span.text(self) -> Text { "{time_text(@from)} to {time_text(@until)}" }
