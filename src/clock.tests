test "times count from noon" {
  expect parse_time("12pm") == 0
  expect parse_time("7:30pm") == 450
  expect parse_time("19:30") == 450
  expect parse_time("12am") == 720
  expect parse_time("00:05") == 725
  expect parse_time("11:59am") == 1439
}

test "unclear and impossible times are refused" {
  expect parse_time(each("", "7", "7:30", "0am", "13pm", "24:00", "7:60pm", "7:5pm", "-1am"))
    is none
}

test "every time and length reads back as it's printed" {
  for minute in 0..day_minutes { expect parse_time(time_text(minute)) == minute }
  for length in 0..=day_minutes { expect parse_length(length_text(length)) == length }
}

test "a length has a unit, and is at most a day" {
  expect parse_length(each("90m", "90min", "1h30", "1h30m")) == 90
  expect parse_length(each("", "20", "h", "m", "1hm", "1h2h", "25h", "99999999999999999999m"))
    is none
}

test "a span may end at noon, but not cross it" {
  expect parse_span("9pm-noon") == Span { start: 540, end: 1440 }
  expect parse_span(each("9am-5pm", "9pm-9pm", "9pm", "9pm-")) is none
}

test "a range of days may wrap around the week" {
  expect parse_days("tues") == [:tuesday]
  expect parse_days("sat-mon") == [:saturday, :sunday, :monday]
  expect parse_days("daily") == parse_days("monday-sun")
  expect parse_days(each("", "t", "mon-", "month")) is none
}
