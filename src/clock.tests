expect parse_length("20 min") == 20
expect parse_length("1 hour 30 minutes") == 90
expect parse_length("1h5m") == 65
expect parse_length("2 days") == 2880

test "a length that's unclear or out of range is refused" {
  text =
    each("", "20", "min", "-5 min", "1.5 h", "1 h 30", "5 é", "366 days", "9".repeat(30) + " h")
  expect parse_length(text) is none
}

expect parse_time("18:30") == 1110
expect parse_time("6:30 pm") == 1110
expect parse_time("12am") == 0
expect parse_time("12 pm") == 720

test "a time that's unclear or out of range is refused" {
  expect parse_time(each("", "6", "24:00", "18:60", "18:5", "13pm", "0am", "6ampm", "-1:00"))
    is none
}

test "what's printed reads back the same" (length: Minutes, time: TimeOfDay) {
  expect parse_length(length_text(length)) == length
  expect parse_time(time_text(time)) == time
}

expect moment_text(0) == "00:00"
expect moment_text(-1) == "23:59 the day before"
expect moment_text(-1440) == "00:00 the day before"
expect moment_text(-1441) == "23:59 2 days before"
