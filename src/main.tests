// These tests run the real main on a simulated machine.
import server/scenarios { CommandResult, run_command, start_command, write_file }
import ./cases/fixtures {
  ana_until_two, ben_until_two, expect_sheet, night, sheet, two_logs, woken_reminder,
}

const alone = "night 9pm-7am\nlog 2am\nparent Ana\n"

pub fn with_tool(scene: fn()) {
  scenarios.run(main, autostart: false, files: [("family.txt", alone + "feeds breast")], scene)
}

pub fn refusal(exit_code: u8, message: Str) -> CommandResult {
  CommandResult { exit_code, stderr: "nights: {message}\n" }
}

test "a file and standard input give the same plan" with scenarios {
  with_tool(() => {
    result = run_command("family.txt")
    expect result.exit_code == 0 and result.stderr == ""
    expect result.stdout.count("Ana  ON DUTY 9pm-7am") == 7
    expect result.stdout.contains("Ana  4h45  4h45  4h45  4h45  4h45  4h45  4h45\n")
    expect run_command("", input: alone + "feeds breast") == result
  })
}

test "without a safe plan, there's a reason and no plan" with scenarios {
  with_tool(() => {
    expect run_command("", input: alone + "feeds breast\nworks Thu 6am-2pm")
      == refusal(1, "no safe plan: nobody is home at 6am on Wednesday night")
    expect run_command("", input: alone + "feeds bottle\nbottles 3")
      == refusal(1, "no safe plan: by Wednesday night you need 4 bottles in all, and have 3")

    reason = "can both give what the log needs then and stay to finish"
    expect run_command("", input: alone + "feeds breast\nlog 3am bottle-only")
      == refusal(1, "no safe plan: nobody who is home at 3am on Monday night {reason}")
  })
}

test "input that can't be used" with scenarios {
  with_tool(() => {
    expect run_command("x") == refusal(2, "\"x\": no such file or folder")
    expect run_command("", input: alone + "falls asleep in 20")
      == refusal(2, "line 4: expected a length of up to 24h, such as 20m or 1h30, but found \"20\"")

    write_file("latin.txt", concat(["parent Zo", [u8(0xeb)]]))
    expect run_command("latin.txt") == refusal(2, "save the file as plain text, in UTF-8")
    expect run_command("--example family.txt").exit_code == 2
  })
}

test "help and the example" with scenarios {
  with_tool(() => {
    expect run_command("--help").stdout.contains("--example")
    expect run_command("--example") == CommandResult { stdout: example_file.utf8_lossy() }
  })
}

test "a reader that goes away ends the tool with 141" with scenarios {
  with_tool(() => {
    process = start_command("family.txt")
    process.close_output()
    expect process.wait_for_exit(1m) == 141
  })
}

test "a feeding can't take no time" with scenarios {
  with_tool(() => {
    family = "night 9pm-7am\nfeeding takes 0m\nparent Ana\nfeeds breast\nlog 2am\n"
    expect run_command("", input: family)
      == refusal(2, "line 2: write this line like \"feeding takes 20m\"")
  })
}

test "a night off is a parent's, and is a whole night" with scenarios {
  with_tool(() => {
    ana = "night 9pm-7am\nparent Ana\nfeeds breast\n"
    jo = "helper Jo\nfeeds bottle\nvisits daily 9pm-7am\n"
    expect run_command("", input: "{ana}{jo}off Wed\nlog 2am\n")
      == refusal(2, "line 7: a helper can't have an \"off\" line")
    expect run_command("", input: "{ana}parent Ben\nfeeds bottle\noff Wed 9pm-2am\nlog 2am\n")
      == refusal(2, "line 6: expected days such as Wed, Mon-Fri or daily, but found \"9pm-2am\"")
  })
}

test "the sleep of a night off counts toward who is behind" with scenarios {
  family = """
    night 9pm-7am
    bottles 30
    parent Ana
    feeds breast, bottle
    parent Ben
    feeds bottle
    falls asleep in 20m
    off Wed
    log 10:50pm, 2:20am, 5:30am
    log 10:30pm, 1:40am, 4:30am
    """

  var nights = List.filled(7, ben_until_two())
  nights[0] = ana_until_two()
  nights[2] = night("0 bottles", [
    "Ana  ON DUTY 9pm-7am",
    "Ana  best sleep about 11:15pm-1:40am",
    "Ben  best sleep about 9:20pm-7am",
  ])

  figures: List<Text> = [
    "            Mon   Tue   Wed   Thu   Fri   Sat   Sun",
    "Ana         4h35  5h05  2h25  5h05  5h05  5h05  5h05",
    "  at worst  4h35  5h05  2h25  5h05  5h05  5h05  5h05",
    "Ben         5h    4h30  9h40  4h30  4h30  4h30  4h30",
    "  at worst  5h    4h30  9h40  4h30  4h30  4h30  4h30",
  ]

  last: List<Text> = [
    "- Ben has the night off on Wed.",
    "- This plan sets aside 12 of the week's 30 bottles.",
  ]

  expect_sheet(family, sheet("9pm-7am (tried against 2 logged nights)", nights, figures, last))
}

test "earlier nights save the bottles that a night off takes" with scenarios {
  family = """
    night 9pm-7am
    bottles 3
    parent Ana
    feeds breast
    pumps 20m after 5h
    off Sat
    parent Ben
    feeds bottle
    log 10:30pm, 1:30am, 4:45am
    """

  usual = night("0 bottles", [
    "Ana  ON DUTY 9pm-7am",
    "Ana  best sleep about 2:15am-4:45am",
    "Ben  best sleep about 9:15pm-7am",
  ])

  var nights = List.filled(7, usual)
  nights[5] = night("3 bottles", [
    "Ben  ON DUTY 9pm-7am",
    "Ana  best sleep about 9:15pm-2am",
    "Ana  pumps around 2am",
    "Ben  best sleep about 2:15am-4:45am",
  ])

  figures: List<Text> = [
    "     Mon   Tue   Wed   Thu   Fri   Sat   Sun",
    "Ana  2h30  2h30  2h30  2h30  2h30  4h45  2h30",
    "Ben  9h45  9h45  9h45  9h45  9h45  2h30  9h45",
  ]

  last: List<Text> = [
    "- Ana: nurse or pump just before 9pm. Pump for 20m after 5h without either.",
    "- Ana has the night off on Sat.",
    "- This plan sets aside 3 of the week's 3 bottles.",
    "- Ben may run out of bottles on Sat. Keep a spare.",
  ]

  expect_sheet(family, sheet("9pm-7am (tried against 1 logged night)", nights, figures, last))
}

test "a parent may be woken to nurse on her night off" with scenarios {
  family = """
    night 9pm-7am
    feeding takes 20m
    parent Ana
    feeds breast
    off Fri
    parent Ben
    feeds bottle
    off Sun
    log 10:30pm 60m, 12:50am 20m settle, 2:30am 50m, 5:30am 50m
    log 10pm 50m, 1:10am 50m, 4:15am 50m
    """

  usual = night("0 bottles", [
    "Ben  ON DUTY 9pm-1am, wakes Ana to nurse",
    "Ana  ON DUTY 1am-7am",
    "Ana  best sleep about 10:35pm-1:10am",
    "Ben  best sleep about 1:25am-7am",
  ])

  var nights = List.filled(7, usual)
  nights[4] = night("0 bottles", [
    "Ben  ON DUTY 9pm-7am, wakes Ana to nurse",
    "Ana  best sleep about 10:35pm-1:10am",
    "Ben  best sleep about 3:35am-5:30am",
  ])

  nights[6] = night("0 bottles", [
    "Ana  ON DUTY 9pm-7am",
    "Ana  best sleep about 3:35am-5:30am",
    "Ben  best sleep about 9:15pm-7am",
  ])

  figures: List<Text> = [
    "            Mon   Tue   Wed   Thu   Fri   Sat   Sun",
    "Ana         2h35  2h35  2h35  2h35  2h35  2h35  1h55",
    "  at worst  2h35  2h35  2h35  2h35  2h35  2h35  1h55",
    "Ben         5h35  5h35  5h35  5h35  1h55  5h35  9h45",
    "  at worst  5h35  5h35  5h35  5h35  1h55  5h35  9h45",
  ]

  last: List<Text> = [
    woken_reminder,
    "- Ana has the night off on Fri.",
    "- Ben has the night off on Sun.",
    "- This plan sets aside 0 of the week's 0 bottles.",
  ]

  expect_sheet(family, sheet("9pm-7am (tried against 2 logged nights)", nights, figures, last))
}

test "a night off comes before avoiding stepping in" with scenarios {
  family = """
    night 9pm-7am
    bottles 2
    parent Ana
    feeds breast
    off Tue
    parent Ben
    feeds bottle
    log 11pm, 2am, 5:30am 20m breast-only
    """

  usual = night("0 bottles", [
    "Ana  ON DUTY 9pm-7am",
    "Ana  best sleep about 2:45am-5:30am",
    "Ben  best sleep about 9:15pm-7am",
  ])

  var nights = List.filled(7, usual)
  nights[1] = night("2 bottles", [
    "Ben  ON DUTY 9pm-7am",
    "Ana  best sleep about 9:15pm-5:30am",
    "Ben  best sleep about 2:45am-5:30am",
  ])

  figures: List<Text> = [
    "     Mon   Tue   Wed   Thu   Fri   Sat   Sun",
    "Ana  2h45  8h15  2h45  2h45  2h45  2h45  2h45",
    "Ben  9h45  2h45  9h45  9h45  9h45  9h45  9h45",
  ]

  last: List<Text> = [
    "- Ana has the night off on Tue.",
    "- This plan sets aside 2 of the week's 2 bottles.",
    "- Ben may run out of bottles on Tue. Keep a spare.",
    "- Ana may have to step in on Tue.",
  ]

  expect_sheet(family, sheet("9pm-7am (tried against 1 logged night)", nights, figures, last))
}

test "nights off are listed in the order of the file, and then of the week" with scenarios {
  family = """
    night 9pm-7am
    week starts Thu
    bottles 30
    parent Kim
    feeds bottle
    off Mon
    off Sat, Mon
    parent Lee
    feeds bottle
    falls asleep in 20m
    off Fri-Sat
    helper Jo
    feeds bottle
    visits Sat 9pm-7am
    log 11pm, 1:50am, 4:50am
    log 9:30pm, 1am, 3:40am
    """

  printed = """
    WHO HAS THE BABY, 9pm-7am (tried against 2 logged nights)

    Thursday night   Lee  ON DUTY 9pm-1:30am
    3 bottles        Kim  ON DUTY 1:30am-7am
                     Kim  best sleep about 9:15pm-1:50am
                     Lee  best sleep about 1:50am-7am

    Friday night     Kim  ON DUTY 9pm-7am
    3 bottles        Kim  best sleep about 2:35am-4:50am
                     Lee  best sleep about 9:20pm-7am

    Saturday night   Jo   ON DUTY 9pm-7am
    3 bottles        Kim  best sleep about 9:15pm-7am
                     Lee  best sleep about 9:20pm-7am

    Sunday night     Kim  ON DUTY 9pm-1:30am
    3 bottles        Lee  ON DUTY 1:30am-7am
                     Kim  best sleep about 1:45am-7am
                     Lee  best sleep about 9:20pm-1:50am

    Monday night     Lee  ON DUTY 9pm-7am
    3 bottles        Kim  best sleep about 9:15pm-7am
                     Lee  best sleep about 2:40am-4:50am

    Tuesday night    Lee  ON DUTY 9pm-1:30am
    3 bottles        Kim  ON DUTY 1:30am-7am
                     Kim  best sleep about 9:15pm-1:50am
                     Lee  best sleep about 1:50am-7am

    Wednesday night  Kim  ON DUTY 9pm-1:30am
    3 bottles        Lee  ON DUTY 1:30am-7am
                     Kim  best sleep about 1:45am-7am
                     Lee  best sleep about 9:20pm-1:50am

    LIKELY LONGEST SLEEP
                Thu   Fri   Sat   Sun   Mon   Tue   Wed
    Kim         4h35  2h15  9h45  5h15  9h45  4h35  5h15
      at worst  4h35  2h15  9h45  5h15  9h45  4h35  5h15
    Lee         5h10  9h40  9h40  4h30  2h10  5h10  4h30
      at worst  5h10  9h40  9h40  4h30  2h10  5h10  4h30
    Jo          -     -     2h15  -     -     -     -
      at worst  -     -     2h15  -     -     -     -

    REMEMBER
    - Feed the baby when the baby is hungry, whatever this sheet says.
    - On duty? Sleep when the baby does. Off duty? Sleep out of earshot.
    - Don't wake anyone just to hand over, and finish any feeding that you start.
    - Leaving the house? First make sure that someone at home can hear the baby.
    - Kim has the night off on Sat, Mon.
    - Lee has the night off on Fri, Sat.
    - This plan sets aside 21 of the week's 30 bottles.
    - Keep 1 more bottle in the house on Thu, Fri, Sat, Sun, Mon, Tue, Wed.

    """

  expect_sheet(family, printed)
}

test "a line doesn't vanish into the comment before it" with scenarios {
  with_tool(() => {
    ben = "parent Ben\nfeeds bottle # formula\u{2028}works daily 9pm-7am\n"
    family =
      "night 9pm-7am\nbottles 30\nparent Ana\nfeeds breast\n{ben}log 10:30pm, 1:30am, 4:45am\n"
    expect run_command("", input: family) == refusal(
      2,
      "line 6: text follows an unusual line break in this comment, so retype the break",
    )
  })
}

const both_able = """
  night 9pm-7am
  bottles 30
  parent Ana
  feeds breast, bottle
  off Sat
  parent Ben
  feeds bottle
  falls asleep in 20m
  {two_logs}
  """

test "a night off gives way for just the time that nobody else is home" with scenarios {
  var nights = List.filled(7, ana_until_two())
  sleep: List<Text> = ["Ana  best sleep about 9:15pm-7am", "Ben  best sleep about 11:20pm-1:40am"]
  nights[1] = night("3 bottles", ["Ben  ON DUTY 9pm-6:30am", "Ana  ON DUTY 6:30am-7am"])
  nights[5] = night("3 bottles", ["Ben  ON DUTY 9pm-7am"])
  for index in [1, 5] { nights[index].rows.extend(sleep) }

  figures: List<Text> = [
    "            Mon   Tue   Wed   Thu   Fri   Sat   Sun",
    "Ana         4h35  9h45  4h35  4h35  4h35  9h45  4h35",
    "  at worst  4h35  9h45  4h35  4h35  4h35  9h45  4h35",
    "Ben         5h    2h20  5h    5h    5h    2h20  5h",
    "  at worst  5h    2h20  5h    5h    5h    2h20  5h",
  ]

  last: List<Text> = [
    "- Ana has the night off on Sat.",
    "- Ana is needed on Tue after all, as nobody else is free.",
    "- This plan sets aside 16 of the week's 30 bottles.",
  ]

  expect_sheet(
    both_able.replace("off Sat", "off Tue, Sat") + "works Wed 6:30am-3pm",
    sheet("9pm-7am (tried against 2 logged nights)", nights, figures, last),
  )
}

test "a night that both ask for is shared as usual, and isn't swapped" with scenarios {
  var nights = List.filled(7, ana_until_two())
  for index in [1, 3, 6] { nights[index] = ben_until_two() }

  figures: List<Text> = [
    "            Mon   Tue   Wed   Thu   Fri   Sat   Sun",
    "Ana         4h35  5h05  4h35  5h05  4h35  4h35  5h05",
    "  at worst  4h35  5h05  4h35  5h05  4h35  4h35  5h05",
    "Ben         5h    4h30  5h    4h30  5h    5h    4h30",
    "  at worst  5h    4h30  5h    4h30  5h    5h    4h30",
  ]

  last: List<Text> = [
    "- Ana is needed on Sat after all, as nobody else is free.",
    "- Ben is needed on Sat after all, as nobody else is free.",
    "- This plan sets aside 14 of the week's 30 bottles.",
  ]

  expect_sheet(
    both_able + "off Sat",
    sheet("9pm-7am (tried against 2 logged nights)", nights, figures, last),
  )
}

test "the nights off that the bottles can't cover are given up" with scenarios {
  family = """
    night 9pm-7am
    bottles 3 more Thu
    parent Ana
    feeds breast
    off Tue, Fri, Sat
    parent Ben
    feeds bottle
    log 10:30pm, 1:30am, 4:45am
    """

  usual = night("0 bottles", [
    "Ana  ON DUTY 9pm-7am",
    "Ana  best sleep about 2:15am-4:45am",
    "Ben  best sleep about 9:15pm-7am",
  ])

  var nights = List.filled(7, usual)
  nights[4] = night("3 bottles", [
    "Ben  ON DUTY 9pm-7am",
    "Ana  best sleep about 9:15pm-7am",
    "Ben  best sleep about 2:15am-4:45am",
  ])

  figures: List<Text> = [
    "     Mon   Tue   Wed   Thu   Fri   Sat   Sun",
    "Ana  2h30  2h30  2h30  2h30  9h45  2h30  2h30",
    "Ben  9h45  9h45  9h45  9h45  2h30  9h45  9h45",
  ]

  last: List<Text> = [
    "- Ana has the night off on Fri.",
    "- Ana is needed on Tue, Sat after all, as bottles are short.",
    "- This plan sets aside 3 of the week's 3 bottles.",
    "- Ben may run out of bottles on Fri. Keep a spare.",
  ]

  expect_sheet(family, sheet("9pm-7am (tried against 1 logged night)", nights, figures, last))
}

test "a lone parent's night off doesn't lose her the week" with scenarios {
  with_tool(() => {
    expect run_command("", input: alone + "feeds breast\noff Thu").stdout
      .contains("- Ana is needed on Thu after all, as nobody else is free.\n")
  })
}

test "a parent's reminders about nights off come together" with scenarios {
  with_tool(() => {
    ana = "feeds breast\noff Mon, Wed, Fri\nbottles 1 more Wed\n"
    ben = "parent Ben\nfeeds bottle\nworks Thu 6am-3pm\noff Sun\nbottles 1 more Fri\n"
    expect run_command("", input: alone + ana + ben).stdout.contains("""
      - Ana has the night off on Fri.
      - Ana is needed on Wed after all, as nobody else is free.
      - Ana is needed on Mon after all, as bottles are short.
      - Ben has the night off on Sun.
      - This plan sets aside 2 of the week's 2 bottles.
      """)
  })
}

test "a refusal is the one that we'd get without the nights off" with scenarios {
  with_tool(() => {
    family = "night 9pm-7am\nlog 11pm, 2am\nparent Ben\nfeeds bottle\nparent Ana\nfeeds breast\n"
    late = "works Sat 1am-7am\n"
    expect run_command("", input: family + late + each("", "off Mon"))
      == refusal(1, "no safe plan: by Friday night you need 2 bottles in all, and have 0")
  })
}
