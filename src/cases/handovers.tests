// Handing over as a helper comes or goes, or as a parent leaves for work.
import server/scenarios
import ./fixtures {
  ana_until_two, ben_until_two, expect_sheet, keep_one_all_week, night, sheet, two_logs,
}

const leaving_at_five = """
  night 9pm-7am
  bottles 30
  parent Ana
  feeds bottle
  parent Ben
  feeds bottle
  works daily 5am-1pm
  log 10pm, 1am, 4:30am
  log 10:15pm, 1:50am, 4:30am
  """

test "a helper who comes for part of the night has all of it" with scenarios {
  family = """
    night 9pm-7am
    bottles 30
    parent Ana
    feeds breast
    helper Jo
    feeds bottle
    visits daily 10pm-6am
    log 2:30am, 5:15am
    """

  each_night = night("2 bottles", [
    "Ana  ON DUTY 9pm-10pm",
    "Jo   ON DUTY 10pm-6am",
    "Ana  ON DUTY 6am-7am",
    "Ana  best sleep about 9:15pm-7am",
  ])

  figures: List<Text> = [
    "     Mon   Tue   Wed   Thu   Fri   Sat   Sun",
    "Ana  9h45  9h45  9h45  9h45  9h45  9h45  9h45",
    "Jo   4h15  4h15  4h15  4h15  4h15  4h15  4h15",
  ]

  last: List<Text> = ["- This plan sets aside 14 of the week's 30 bottles."]
  expect_sheet(family, sheet("9pm-7am (tried against 1 logged night)", [each_night], figures, last))
}

test "a helper takes over as she arrives, even off the half hour" with scenarios {
  family = """
    night 9pm-7am
    bottles 30
    parent Ana
    feeds breast, bottle
    parent Ben
    feeds bottle
    falls asleep in 20m
    helper Jo
    feeds bottle
    visits Wed 10:45pm-5am
    {two_logs}
    """

  var nights = List.filled(7, ben_until_two())
  for index in [0, 6] { nights[index] = ana_until_two() }
  nights[2] = night("2 bottles", [
    "Ana  ON DUTY 9pm-10:45pm",
    "Jo   ON DUTY 10:45pm-5am",
    "Ana  ON DUTY 5am-7am",
    "Ana  best sleep about 11:15pm-7am",
    "Ben  best sleep about 9:20pm-7am",
  ])

  figures: List<Text> = [
    "            Mon   Tue   Wed   Thu   Fri   Sat   Sun",
    "Ana         4h35  5h05  7h45  5h05  5h05  5h05  4h35",
    "  at worst  4h35  5h05  7h45  5h05  5h05  5h05  4h35",
    "Ben         5h    4h30  9h40  4h30  4h30  4h30  5h",
    "  at worst  5h    4h30  9h40  4h30  4h30  4h30  5h",
    "Jo          -     -     2h40  -     -     -     -",
    "  at worst  -     -     2h40  -     -     -     -",
  ]

  last: List<Text> = ["- This plan sets aside 14 of the week's 30 bottles."]
  expect_sheet(family, sheet("9pm-7am (tried against 2 logged nights)", nights, figures, last))
}

test "whoever leaves for work is told to see that someone can hear the baby" with scenarios {
  each_night = night("3 bottles", [
    "Ana  ON DUTY 9pm-1:30am",
    "Ben  ON DUTY 1:30am-5am",
    "Ana  ON DUTY 5am-7am",
    "Ana  best sleep about 1:45am-7am",
    "Ben  best sleep about 9:15pm-1:50am",
  ])

  figures: List<Text> = [
    "            Mon   Tue   Wed   Thu   Fri   Sat   Sun",
    "Ana         5h15  5h15  5h15  5h15  5h15  5h15  5h15",
    "  at worst  5h15  5h15  5h15  5h15  5h15  5h15  5h15",
    "Ben         4h35  4h35  4h35  4h35  4h35  4h35  4h35",
    "  at worst  4h35  4h35  4h35  4h35  4h35  4h35  4h35",
  ]

  last: List<Text> = ["- This plan sets aside 21 of the week's 30 bottles.", keep_one_all_week]
  expect_sheet(
    leaving_at_five,
    sheet("9pm-7am (tried against 2 logged nights)", [each_night], figures, last),
  )
}

test "a night may have three handovers, if two are as a helper comes and goes" with scenarios {
  family = """
    night 9pm-8am
    bottles 30
    parent Ana
    feeds breast, bottle
    parent Ben
    feeds bottle
    falls asleep in 20m
    works daily 5am-3pm
    helper Jo
    feeds bottle
    visits daily 1:30am-3:45am
    log 9:25pm, 11:55pm, 2:10am, 3:50am, 6:15am
    log 11:05pm, 1:25am, 4:25am, 6:30am
    log 9pm, 10:45pm, 1:40am, 5am, 7:05am
    """

  each_night = night("2 bottles", [
    "Ana  ON DUTY 9pm-1:30am",
    "Jo   ON DUTY 1:30am-3:45am",
    "Ben  ON DUTY 3:45am-4:30am",
    "Ana  ON DUTY 4:30am-8am",
    "Ana  best sleep about 11:30pm-5am",
    "Ben  best sleep about 9:20pm-4:25am",
  ])

  figures: List<Text> = [
    "            Mon   Tue   Wed   Thu   Fri   Sat   Sun",
    "Ana         5h30  5h30  5h30  5h30  5h30  5h30  5h30",
    "  at worst  4h20  4h20  4h20  4h20  4h20  4h20  4h20",
    "Ben         7h05  7h05  7h05  7h05  7h05  7h05  7h05",
    "  at worst  6h30  6h30  6h30  6h30  6h30  6h30  6h30",
    "Jo          1h20  1h20  1h20  1h20  1h20  1h20  1h20",
    "  at worst  50m   50m   50m   50m   50m   50m   50m",
  ]

  last: List<Text> = ["- This plan sets aside 14 of the week's 30 bottles."]
  expect_sheet(
    family,
    sheet("9pm-8am (tried against 3 logged nights)", [each_night], figures, last),
  )
}
