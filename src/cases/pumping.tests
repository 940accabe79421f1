// When a parent pumps, and what that does to her sleep.
import server/scenarios
import ./fixtures { expect_sheet, night, sheet, split_night }

test "the wait until pumping runs from the end of the feeding" with scenarios {
  each_night = night("0 bottles", [
    "Ana  ON DUTY 9pm-7am",
    "Ana  best sleep about 12:15am-3:20am",
    "Ana  pumps around 3:20am",
  ])

  figures: List<Text> = [
    "     Mon   Tue   Wed   Thu   Fri   Sat   Sun",
    "Ana  3h05  3h05  3h05  3h05  3h05  3h05  3h05",
  ]

  last: List<Text> = [
    "- Ana: nurse or pump just before 9pm. Pump for 20m after 4h without either.",
    "- This plan sets aside 0 of the week's 0 bottles.",
  ]

  expect_sheet(
    split_night + "parent Ana\nfeeds breast\npumps 20m after 4h\nlog 11pm 60m, 5am 60m\n",
    sheet("9pm-7am (tried against 1 logged night)", [each_night], figures, last),
  )
}
