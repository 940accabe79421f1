// Nights off that give way, because nobody else is free or the bottles are short.
import server/scenarios { run_command }
import ../main { alone, refusal, with_tool }
import ./fixtures { ana_until_two, ben_until_two, expect_sheet, night, sheet, two_logs }

const both_able = """
  night 9pm-7am
  bottles 30
  parent Ana
  feeds breast, bottle
  off Sat
  parent Ben
  feeds bottle
  falls asleep in 20m
  {two_logs}
  """

test "a night off gives way for just the time that nobody else is home" with scenarios {
  var nights = List.filled(7, ana_until_two())
  sleep: List<Text> = ["Ana  best sleep about 9:15pm-7am", "Ben  best sleep about 11:20pm-1:40am"]
  nights[1] = night("3 bottles", ["Ben  ON DUTY 9pm-6:30am", "Ana  ON DUTY 6:30am-7am"])
  nights[5] = night("3 bottles", ["Ben  ON DUTY 9pm-7am"])
  for index in [1, 5] { nights[index].rows.extend(sleep) }

  figures: List<Text> = [
    "            Mon   Tue   Wed   Thu   Fri   Sat   Sun",
    "Ana         4h35  9h45  4h35  4h35  4h35  9h45  4h35",
    "  at worst  4h35  9h45  4h35  4h35  4h35  9h45  4h35",
    "Ben         5h    2h20  5h    5h    5h    2h20  5h",
    "  at worst  5h    2h20  5h    5h    5h    2h20  5h",
  ]

  last: List<Text> = [
    "- Ana has the night off on Sat.",
    "- Ana is needed on Tue after all, as nobody else is free.",
    "- This plan sets aside 16 of the week's 30 bottles.",
  ]

  expect_sheet(
    both_able.replace("off Sat", "off Tue, Sat") + "works Wed 6:30am-3pm",
    sheet("9pm-7am (tried against 2 logged nights)", nights, figures, last),
  )
}

test "a night that both ask for is shared as usual, and isn't swapped" with scenarios {
  var nights = List.filled(7, ana_until_two())
  for index in [1, 3, 6] { nights[index] = ben_until_two() }

  figures: List<Text> = [
    "            Mon   Tue   Wed   Thu   Fri   Sat   Sun",
    "Ana         4h35  5h05  4h35  5h05  4h35  4h35  5h05",
    "  at worst  4h35  5h05  4h35  5h05  4h35  4h35  5h05",
    "Ben         5h    4h30  5h    4h30  5h    5h    4h30",
    "  at worst  5h    4h30  5h    4h30  5h    5h    4h30",
  ]

  last: List<Text> = [
    "- Ana is needed on Sat after all, as nobody else is free.",
    "- Ben is needed on Sat after all, as nobody else is free.",
    "- This plan sets aside 14 of the week's 30 bottles.",
  ]

  expect_sheet(
    both_able + "off Sat",
    sheet("9pm-7am (tried against 2 logged nights)", nights, figures, last),
  )
}

test "a lone parent's night off doesn't lose her the week" with scenarios {
  with_tool(() => {
    expect run_command("", input: alone + "feeds breast\noff Thu").stdout
      .contains("- Ana is needed on Thu after all, as nobody else is free.\n")
  })
}

test "the nights off that the bottles can't cover are given up" with scenarios {
  family = """
    night 9pm-7am
    bottles 3 more Thu
    parent Ana
    feeds breast
    off Tue, Fri, Sat
    parent Ben
    feeds bottle
    log 10:30pm, 1:30am, 4:45am
    """

  usual = night("0 bottles", [
    "Ana  ON DUTY 9pm-7am",
    "Ana  best sleep about 2:15am-4:45am",
    "Ben  best sleep about 9:15pm-7am",
  ])

  var nights = List.filled(7, usual)
  nights[4] = night("3 bottles", [
    "Ben  ON DUTY 9pm-7am",
    "Ana  best sleep about 9:15pm-7am",
    "Ben  best sleep about 2:15am-4:45am",
  ])

  figures: List<Text> = [
    "     Mon   Tue   Wed   Thu   Fri   Sat   Sun",
    "Ana  2h30  2h30  2h30  2h30  9h45  2h30  2h30",
    "Ben  9h45  9h45  9h45  9h45  2h30  9h45  9h45",
  ]

  last: List<Text> = [
    "- Ana has the night off on Fri.",
    "- Ana is needed on Tue, Sat after all, as bottles are short.",
    "- This plan sets aside 3 of the week's 3 bottles.",
    "- Ben may run out of bottles on Fri. Keep a spare.",
  ]

  expect_sheet(family, sheet("9pm-7am (tried against 1 logged night)", nights, figures, last))
}

test "when bottles are short, a night that both ask for goes a parent at a time" with scenarios {
  family = """
    night 9pm-7am
    parent Ana
    feeds breast
    off Sat, Sun
    parent Ben
    feeds bottle
    off Sat
    log 11pm, 2am, 5am
    """

  each_night = night("0 bottles", [
    "Ana  ON DUTY 9pm-7am",
    "Ana  best sleep about 11:45pm-2am",
    "Ben  best sleep about 9:15pm-7am",
  ])

  figures: List<Text> = [
    "     Mon   Tue   Wed   Thu   Fri   Sat   Sun",
    "Ana  2h15  2h15  2h15  2h15  2h15  2h15  2h15",
    "Ben  9h45  9h45  9h45  9h45  9h45  9h45  9h45",
  ]

  last: List<Text> = [
    "- Ana is needed on Sat, Sun after all, as bottles are short.",
    "- Ben has the night off on Sat.",
    "- This plan sets aside 0 of the week's 0 bottles.",
  ]

  expect_sheet(family, sheet("9pm-7am (tried against 1 logged night)", [each_night], figures, last))
}

test "a parent's reminders about nights off come together" with scenarios {
  with_tool(() => {
    ana = "feeds breast\noff Mon, Wed, Fri\nbottles 1 more Wed\n"
    ben = "parent Ben\nfeeds bottle\nworks Thu 6am-3pm\noff Sun\nbottles 1 more Fri\n"
    expect run_command("", input: alone + ana + ben).stdout.contains("""
      - Ana has the night off on Fri.
      - Ana is needed on Wed after all, as nobody else is free.
      - Ana is needed on Mon after all, as bottles are short.
      - Ben has the night off on Sun.
      - This plan sets aside 2 of the week's 2 bottles.
      """)
  })
}

test "a refusal is the one that we'd get without the nights off" with scenarios {
  with_tool(() => {
    family = "night 9pm-7am\nlog 11pm, 2am\nparent Ben\nfeeds bottle\nparent Ana\nfeeds breast\n"
    late = "works Sat 1am-7am\n"
    expect run_command("", input: family + late + each("", "off Mon"))
      == refusal(1, "no safe plan: by Friday night you need 2 bottles in all, and have 0")
  })
}
