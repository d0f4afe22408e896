// The moment that the floor plan shows.
import ../rules/shift { Minute, Span, at }

// The page opens just before the first flight loads, when the shed is at its fullest.
pub var minute: Minute = at(21, 15)

pub fn set(time: Minute) { @minute = time }

pub fn show_part_of(span: Span) {
  if not span.has(@minute) { set(span.from) }
}
