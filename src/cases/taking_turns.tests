// Two parents swap shifts, so that the same one doesn't get the worse night all week.
import server/scenarios
import ./fixtures { expect_sheet, keep_one_all_week, night, sheet }

const alike = "parent Ana\nfeeds bottle\nparent Ben\nfeeds bottle\n"

test "parents who are alike take turns with the worse night" with scenarios {
  anas_night = night("1 bottle", [
    "Ana  ON DUTY 9pm-8am",
    "Ana  best sleep about 9:15pm-2:30am",
    "Ben  best sleep about 9:15pm-8am",
  ])

  bens_night = night("1 bottle", [
    "Ben  ON DUTY 9pm-8am",
    "Ana  best sleep about 9:15pm-8am",
    "Ben  best sleep about 9:15pm-2:30am",
  ])

  figures: List<Text> = [
    "            Mon    Tue    Wed    Thu    Fri    Sat    Sun",
    "Ana         5h15   10h45  5h15   10h45  5h15   10h45  5h15",
    "  at worst  5h15   10h45  5h15   10h45  5h15   10h45  5h15",
    "Ben         10h45  5h15   10h45  5h15   10h45  5h15   10h45",
    "  at worst  10h45  5h15   10h45  5h15   10h45  5h15   10h45",
  ]

  title = "9pm-8am (tried against 3 logged nights)"
  last: List<Text> = ["- This plan sets aside 7 of the week's 20 bottles.", keep_one_all_week]
  expect_sheet(
    "night 9pm-8am\nbottles 20\n{alike}log 2am\nlog 2:30am\nlog 3am\n",
    sheet(title, [anas_night, bens_night], figures, last),
  )
}

test "parents who are nearly alike take turns with the worse night" with scenarios {
  ana_first = night("3 bottles", [
    "Ana  ON DUTY 9pm-2:30am",
    "Ben  ON DUTY 2:30am-8am",
    "Ana  best sleep about 2:45am-8am",
    "Ben  best sleep about 9:20pm-5am",
  ])

  ben_first = night("3 bottles", [
    "Ben  ON DUTY 9pm-2:30am",
    "Ana  ON DUTY 2:30am-8am",
    "Ana  best sleep about 9:15pm-5am",
    "Ben  best sleep about 2:50am-8am",
  ])

  figures: List<Text> = [
    "     Mon   Tue   Wed   Thu   Fri   Sat   Sun",
    "Ana  5h15  7h45  5h15  7h45  5h15  7h45  5h15",
    "Ben  7h40  5h10  7h40  5h10  7h40  5h10  7h40",
  ]

  title = "9pm-8am (tried against 1 logged night)"
  last: List<Text> = ["- This plan sets aside 21 of the week's 30 bottles.", keep_one_all_week]
  expect_sheet(
    "night 9pm-8am\nbottles 30\n{alike}falls asleep in 20m\nlog 11pm, 2am, 5am\n",
    sheet(title, [ana_first, ben_first], figures, last),
  )
}
