// When a parent pumps, and what that does to her sleep.
import server/scenarios { CommandResult, run_command, write_file }
import ../main { with_tool }
import ./fixtures { expect_sheet, night, sheet, split_night }

test "the wait until pumping runs from the end of the feeding" with scenarios {
  each_night = night("0 bottles", [
    "Ana  ON DUTY 9pm-7am",
    "Ana  best sleep about 12:15am-3:20am",
    "Ana  pumps around 3:20am",
  ])

  figures: List<Text> = [
    "     Mon   Tue   Wed   Thu   Fri   Sat   Sun",
    "Ana  3h05  3h05  3h05  3h05  3h05  3h05  3h05",
  ]

  last: List<Text> = [
    "- Ana: nurse or pump just before 9pm. Pump for 20m after 4h without either.",
    "- This plan sets aside 0 of the week's 0 bottles.",
  ]

  expect_sheet(
    split_night + "parent Ana\nfeeds breast\npumps 20m after 4h\nlog 11pm 60m, 5am 60m\n",
    sheet("9pm-7am (tried against 1 logged night)", [each_night], figures, last),
  )
}

test "a parent who is off duty at bedtime pumps just before it" with scenarios {
  family = """
    night 7pm-7am
    bottles 14
    parent Ana
    feeds breast
    sleeps 10pm-7am
    pumps 20m after 5h
    parent Ben
    feeds bottle
    naps none
    log 8:45pm, 11:40pm, 3am, 5:30am

    """

  each_night = night("2 bottles", [
    "Ben  ON DUTY 7pm-midnight",
    "Ana  ON DUTY midnight-7am",
    "Ana  naps 7pm-8:30pm, best sleep about 10:15pm-3am",
    "Ana  pumps around 9:40pm",
    "Ben  best sleep about 12:25am-7am",
  ])

  figures: List<Text> = [
    "     Mon   Tue   Wed   Thu   Fri   Sat   Sun",
    "Ana  4h45  4h45  4h45  4h45  4h45  4h45  4h45",
    "Ben  6h35  6h35  6h35  6h35  6h35  6h35  6h35",
  ]

  last: List<Text> = [
    "- Ana: nurse or pump just before 7pm. Pump for 20m after 5h without either.",
    "- Ana: off duty at 10pm? Pump at 9:40pm, unless you did either after 8:40pm.",
    "- This plan sets aside 14 of the week's 14 bottles.",
  ]

  stdout = sheet("7pm-7am (tried against 1 logged night)", [each_night], figures, last)
  with_tool(() => {
    write_file("family.txt", family)
    expect run_command("family.txt") == CommandResult { stdout }
  })
}
