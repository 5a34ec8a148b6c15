test "times are written on a 24-hour clock that wraps at midnight" {
  expect to_the_second(21 * hour + 7 * minute + 45) == "21:07:45"
  expect to_the_second(day + 5) == "00:00:05"
  expect to_the_minute(day - 1) == "23:59"
}

test "a length has hours only when it needs them" {
  expect length_text(5) == "0:05"
  expect length_text(3599) == "59:59"
  expect length_text(3785) == "1:03:05"
}

test "every length reads back" (length: Length) {
  expect read_length(length_text(length)) == length
}

test "what isn't plainly a length is refused" {
  for text in ["", "3", "3:5", "3:60", "0:00", "-3:05", "3.05", "1:2:03", "99999999999999999:00"] {
    expect read_length(text) is none
  }

  expect read_length(" 75:00 ") == 4500
}

test "just after midnight, 23:00 was yesterday" {
  expect latest(23 * hour, 5 * day + hour) == 5 * day - hour
  expect latest(hour, 5 * day + hour) == 5 * day + hour
}

test "a wait leaves out the units that it has none of" {
  expect in_words(1678) == "27 min 58 s"
  expect in_words(3601) == "1 h 1 s"
}
