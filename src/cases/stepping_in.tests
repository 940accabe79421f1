// Someone steps in when the one on duty has to leave, or can't give a feeding.
import server/scenarios { CommandResult, run_command }
import ../main { refusal, with_tool }
import ./fixtures { ana_and_ben, expect_sheet, keep_one_all_week, night, sheet }

const swap_at_six = """
  night 9pm-8am
  bottles 8
  parent Ana
  feeds breast, bottle
  works daily 6am-2pm
  parent Ben
  feeds bottle
  works daily 9pm-6am
  log 11pm, 2am, 5:45am
  """

const leaving_at_six = """
  night 9pm-8am
  feeding takes 20m
  bottles 8
  parent Ana
  feeds breast, bottle
  works daily 6am-2pm
  parent Ben
  feeds bottle
  works daily 9pm-6am

  """

test "a feeding is finished by whoever gets home as the other leaves" with scenarios {
  each_night = night("1 bottle", [
    "Ana  ON DUTY 9pm-6am",
    "Ben  ON DUTY 6am-8am",
    "Ana  best sleep about 2:45am-5:45am",
    "Ben  best sleep about 6:30am-8am",
  ])

  figures: List<Text> = [
    "     Mon   Tue   Wed   Thu   Fri   Sat   Sun",
    "Ana  3h    3h    3h    3h    3h    3h    3h",
    "Ben  1h30  1h30  1h30  1h30  1h30  1h30  1h30",
  ]

  last: List<Text> = [
    "- This plan sets aside 7 of the week's 8 bottles.",
    keep_one_all_week,
    "- Ben may have to step in on Mon, Tue, Wed, Thu, Fri, Sat, Sun.",
  ]

  title = "9pm-8am (tried against 1 logged night)"
  expect_sheet(swap_at_six, sheet(title, [each_night], figures, last))
}

test "there's no plan if nobody at home can finish a feeding" with scenarios {
  with_tool(() => {
    reason = "can both give what the log needs then and stay to finish"
    expect run_command("", input: swap_at_six + " breast-only")
      == refusal(1, "no safe plan: nobody who is home at 5:45am on Monday night {reason}")
  })
}

test "a parent steps in for a feeding, and doesn't get a one-minute shift" with scenarios {
  logs = "log 2am breast-only\nlog 2:05am bottle-only\nlog 2:10am breast-only\n"
  each_night = night("1 bottle", [
    "Ana  ON DUTY 9pm-7am",
    "Ana  best sleep about 9:15pm-2:05am",
    "Ben  best sleep about 9:15pm-7am",
  ])

  figures: List<Text> = [
    "            Mon   Tue   Wed   Thu   Fri   Sat   Sun",
    "Ana         4h50  4h50  4h50  4h50  4h50  4h50  4h50",
    "  at worst  4h45  4h45  4h45  4h45  4h45  4h45  4h45",
    "Ben         9h45  9h45  9h45  9h45  9h45  9h45  9h45",
    "  at worst  4h50  4h50  4h50  4h50  4h50  4h50  4h50",
  ]

  last: List<Text> = [
    "- This plan sets aside 7 of the week's 7 bottles.",
    "- Ben may have to step in on Mon, Tue, Wed, Thu, Fri, Sat, Sun.",
  ]

  expect_sheet(
    "night 9pm-7am\nbottles 7\n{ana_and_ben}{logs}",
    sheet("9pm-7am (tried against 3 logged nights)", [each_night], figures, last),
  )
}

test "someone who can't give a feeding may step in to settle" with scenarios {
  each_night = night("1 bottle", [
    "Ana  ON DUTY 9pm-6am",
    "Ben  ON DUTY 6am-8am",
    "Ana  best sleep about 2:45am-5:40am",
    "Ben  best sleep about 6:40am-8am",
  ])

  figures: List<Text> = [
    "     Mon   Tue   Wed   Thu   Fri   Sat   Sun",
    "Ana  2h55  2h55  2h55  2h55  2h55  2h55  2h55",
    "Ben  1h20  1h20  1h20  1h20  1h20  1h20  1h20",
  ]

  last: List<Text> = [
    "- This plan sets aside 7 of the week's 8 bottles.",
    "- Ben may have to step in on Mon, Tue, Wed, Thu, Fri, Sat, Sun.",
  ]

  expect_sheet(
    leaving_at_six + "log 11pm, 2am, 5:40am 45m breast-only\n",
    sheet("9pm-8am (tried against 1 logged night)", [each_night], figures, last),
  )
}

test "someone who can't give a feeding doesn't step in for even its last minute" with scenarios {
  with_tool(() => {
    reason = "can both give what the log needs then and stay to finish"
    expect run_command("", input: leaving_at_six + "log 11pm, 2am, 5:41am 45m breast-only\n")
      == refusal(1, "no safe plan: nobody who is home at 5:41am on Monday night {reason}")
  })
}
