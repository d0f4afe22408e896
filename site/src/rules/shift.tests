test "times run on through midnight" {
  expect [at(18, 0), at(23, 55), at(0, 5), at(6, 0)] == [0, 355, 365, 720]
  expect [0, 355, 365, 720].map(time_text) == ["18:00", "23:55", "00:05", "06:00"]
}

test "every time of day reads back, and only as HH:MM" {
  for minute in 0..24 * 60 { expect read_time(time_text(minute)) == minute }
  expect read_time(each("24:00", "21:60", "1:00", "01:0", "+1:00", "2130", "21.30", "21:30:00", ""))
    is none
}

expect [15, 60, 135].map(duration_text) == ["15 min", "1 h", "2 h 15"]

test "spans that only touch don't overlap" {
  first = Span { from: 10, until: 20 }
  expect not first.overlaps(Span { from: 20, until: 30 })
  expect first.overlaps(Span { from: 19, until: 30 })
}
