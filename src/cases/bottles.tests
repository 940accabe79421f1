// How many bottles a week needs, and what the sheet says about them.
import server/scenarios { CommandResult, run_command }
import ../main { refusal, with_tool }
import ./fixtures { ana_and_ben, expect_sheet, keep_one_all_week, night, sheet, split_night }

test "there's no plan that leaves the baby with nothing to eat" with scenarios {
  family = """
    night 9pm-7am
    parent Ana
    feeds breast
    works daily 11pm-8am
    parent Ben
    feeds bottle
    log 10pm, 1am

    """

  with_tool(() => {
    expect run_command("", input: family + "bottles 7")
      == refusal(1, "no safe plan: by Sunday night you need 8 bottles in all, and have 7")

    // The one that's kept back serves every night.
    expect run_command("", input: family + "bottles 8").stdout
      .ends_with("- This plan sets aside 7 of the week's 8 bottles.\n{keep_one_all_week}\n")
  })
}

test "the sheet names the nights that keep a bottle back" with scenarios {
  family = """
    night 9pm-7am
    bottles 3
    parent Ana
    feeds breast
    works Wed, Sun 11pm-7am
    parent Ben
    feeds bottle
    log 10:30pm, 3am
    """

  usual = night("0 bottles", [
    "Ana  ON DUTY 9pm-7am",
    "Ana  best sleep about 11:15pm-3am",
    "Ben  best sleep about 9:15pm-7am",
  ])

  working = night("1 bottle", [
    "Ana  ON DUTY 9pm-11pm",
    "Ben  ON DUTY 11pm-7am",
    "Ana  best sleep about 9:15pm-10:30pm",
    "Ben  best sleep about 9:15pm-3am",
  ])

  figures: List<Text> = [
    "     Mon   Tue   Wed   Thu   Fri   Sat   Sun",
    "Ana  3h45  3h45  1h15  3h45  3h45  3h45  1h15",
    "Ben  9h45  9h45  5h45  9h45  9h45  9h45  5h45",
  ]

  last: List<Text> = [
    "- This plan sets aside 2 of the week's 3 bottles.",
    "- Keep 1 more bottle in the house on Wed, Sun.",
  ]

  nights = [usual, usual, working, usual, usual, usual, working]
  expect_sheet(family, sheet("9pm-7am (tried against 1 logged night)", nights, figures, last))
}

test "a bottle is gone when the feeding ends, before the baby is settled" with scenarios {
  with_tool(() => {
    family = "bottles 7\nparent Ben\nfeeds bottle\nlog 6:30am 50m\n"
    expect run_command("", input: split_night + family)
      == refusal(1, "no safe plan: by Sunday night you need 8 bottles in all, and have 7")
    expect run_command("", input: "night 9pm-7am\n" + family).exit_code == 0
  })
}

test "a warning is enough while someone who can nurse is home" with scenarios {
  logs = "log 10pm, 1am, 4am\nlog 10:30pm, 1:30am, 4:30am\n"
  each_night = night("1 bottle", [
    "Ana  ON DUTY 9pm-2am",
    "Ben  ON DUTY 2am-7am",
    "Ana  best sleep about 2:15am-7am",
    "Ben  best sleep about 9:15pm-4am",
  ])

  figures: List<Text> = [
    "            Mon   Tue   Wed   Thu   Fri   Sat   Sun",
    "Ana         4h45  4h45  4h45  4h45  4h45  4h45  4h45",
    "  at worst  4h45  4h45  4h45  4h45  4h45  4h45  4h45",
    "Ben         6h45  6h45  6h45  6h45  6h45  6h45  6h45",
    "  at worst  6h45  6h45  6h45  6h45  6h45  6h45  6h45",
  ]

  last: List<Text> = [
    "- This plan sets aside 7 of the week's 7 bottles.",
    "- Ben may run out of bottles on Sun. Keep a spare.",
  ]

  expect_sheet(
    "night 9pm-7am\nbottles 7\n{ana_and_ben}{logs}",
    sheet("9pm-7am (tried against 2 logged nights)", [each_night], figures, last),
  )
}
