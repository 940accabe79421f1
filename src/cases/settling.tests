// In a settling shift, someone who can't nurse is on duty and wakes someone who can.
import server/scenarios
import ./fixtures { ana_and_ben, expect_sheet, night, sheet, split_night, woken_reminder }

test "with no bottles, one parent nurses and the other settles" with scenarios {
  logs = """
    log 10:30pm 60m, 12:50am 20m settle, 2:30am 50m, 5:30am 50m
    log 10pm 50m, 1:10am 50m, 4:15am 50m
    """

  each_night = night("0 bottles", [
    "Ben  ON DUTY 9pm-1am, wakes Ana to nurse",
    "Ana  ON DUTY 1am-7am",
    "Ana  best sleep about 10:35pm-1:10am",
    "Ben  best sleep about 1:25am-7am",
  ])

  figures: List<Text> = [
    "            Mon   Tue   Wed   Thu   Fri   Sat   Sun",
    "Ana         2h35  2h35  2h35  2h35  2h35  2h35  2h35",
    "  at worst  2h35  2h35  2h35  2h35  2h35  2h35  2h35",
    "Ben         5h35  5h35  5h35  5h35  5h35  5h35  5h35",
    "  at worst  5h35  5h35  5h35  5h35  5h35  5h35  5h35",
  ]

  last: List<Text> = [woken_reminder, "- This plan sets aside 0 of the week's 0 bottles."]
  expect_sheet(
    split_night + ana_and_ben + logs,
    sheet("9pm-7am (tried against 2 logged nights)", [each_night], figures, last),
  )
}

test "a helper may have both kinds of shift in one night" with scenarios {
  family = """
    bottles 1 more Sat
    parent Ana
    feeds breast, bottle
    helper Jo
    feeds bottle
    visits Wed 9pm-7am
    visits Sat 9pm-7am
    log 10pm 50m, 12:50am 50m, 4:30am 50m
    log 10:15pm 50m, 1:10am 50m, 2:45am 20m settle
    """

  by_herself = night("0 bottles", ["Ana  ON DUTY 9pm-7am", "Ana  best sleep about 1:55am-4:30am"])
  var nights = List.filled(7, by_herself)
  nights[2] = night("0 bottles", [
    "Jo   ON DUTY 9pm-7am, wakes Ana to nurse",
    "Ana  best sleep about 1:25am-4:30am",
  ])
  nights[5] = night("1 bottle", [
    "Jo   ON DUTY 9pm-1am, wakes Ana to nurse",
    "Jo   ON DUTY 1am-7am",
    "Ana  best sleep about 1:25am-7am",
  ])

  figures: List<Text> = [
    "            Mon   Tue   Wed   Thu   Fri   Sat   Sun",
    "Ana         2h35  2h35  3h05  2h35  2h35  5h35  2h35",
    "  at worst  2h35  2h35  3h05  2h35  2h35  5h35  2h35",
    "Jo          -     -     2h35  -     -     2h35  -",
    "  at worst  -     -     2h35  -     -     2h35  -",
  ]

  last: List<Text> = [
    woken_reminder,
    "- This plan sets aside 1 of the week's 1 bottle.",
    "- Jo may run out of bottles on Sat. Keep a spare.",
  ]

  expect_sheet(
    split_night + family,
    sheet("9pm-7am (tried against 2 logged nights)", nights, figures, last),
  )
}

test "being woken to nurse isn't stepping in" with scenarios {
  logs = "log 2am 50m breast-only\nlog 2:05am 50m bottle-only\nlog 2:10am 50m breast-only\n"
  each_night = night("1 bottle", [
    "Ben  ON DUTY 9pm-7am, wakes Ana to nurse",
    "Ana  best sleep about 9:15pm-2:10am",
    "Ben  best sleep about 9:15pm-2:05am",
  ])

  figures: List<Text> = [
    "            Mon   Tue   Wed   Thu   Fri   Sat   Sun",
    "Ana         4h55  4h55  4h55  4h55  4h55  4h55  4h55",
    "  at worst  4h45  4h45  4h45  4h45  4h45  4h45  4h45",
    "Ben         4h50  4h50  4h50  4h50  4h50  4h50  4h50",
    "  at worst  4h45  4h45  4h45  4h45  4h45  4h45  4h45",
  ]

  last: List<Text> = [woken_reminder, "- This plan sets aside 7 of the week's 7 bottles."]
  expect_sheet(
    "{split_night}bottles 7\n{ana_and_ben}{logs}",
    sheet("9pm-7am (tried against 3 logged nights)", [each_night], figures, last),
  )
}
