import ./clock { Day }
import ./samples { waking, weekly }

test "case and spaces inside a range don't matter" {
  expect words("Mon – Fri  9 PM-7 am") == ["mon-fri", "9pm-7am"]
}

test "weekly hours take a list of days and ranges" {
  expect weekly_hours("Mon-Tue, Fri 9am - 17:00")
    == [Day.monday, :tuesday, :friday].map(day => weekly(day, "9am", "5pm"))
  expect weekly_hours(each("", "9am-5pm", "Mon", "Mon 9:00-5:00", "Mo 9am-5pm")) fails Mistake {
    ..,
  }
}

test "ways to feed" {
  expect feeds("Breast") == :breast
  expect feeds(each("breast, bottle", "bottle and breast")) == :both
  expect feeds(each("", "spoon", "bottle only")) fails Mistake { .. }
}

test "a log may be out of order, and leave out lengths" {
  expect log("4am settle 10m, 11pm 25m breast-only, 2:15am,") == [
    waking("11pm-11:25pm", :breast_only),
    waking("2:15am-2:45am"),
    waking("4am-4:10am", :settle),
  ]
  expect log("2am, 2:10am") == [waking("2am-2:10am"), waking("2:10am-2:40am")]
  expect log("none") == []
}

test "wakings that overlap are refused, and neither is dropped" {
  expect log("2am 20m, 2:10am") fails Mistake {
    message: "the waking at 2am runs into the one at 2:10am",
    ..,
  }

  expect log(each("2am, 2am", "11:50am 20m")) fails Mistake { .. }
}

test "a waking that can't be read is refused" {
  expect log(each("", "2am,,3am", "2am 3am", "2am 0m", "2am 5m 5m", "2am breast")) fails Mistake {
    ..,
  }
}

test "bottles are whole and not negative" {
  expect bottles("12") == 12
  expect bottles(each("-1", "1.5", "two", "99999999999")) fails Mistake { .. }
}
