// Nights off that are kept.
import server/scenarios
import ./fixtures { ana_until_two, ben_until_two, expect_sheet, night, sheet, woken_reminder }

test "earlier nights save the bottles that a night off takes" with scenarios {
  family = """
    night 9pm-7am
    bottles 3
    parent Ana
    feeds breast
    pumps 20m after 5h
    off Sat
    parent Ben
    feeds bottle
    log 10:30pm, 1:30am, 4:45am
    """

  usual = night("0 bottles", [
    "Ana  ON DUTY 9pm-7am",
    "Ana  best sleep about 2:15am-4:45am",
    "Ben  best sleep about 9:15pm-7am",
  ])

  var nights = List.filled(7, usual)
  nights[5] = night("3 bottles", [
    "Ben  ON DUTY 9pm-7am",
    "Ana  best sleep about 9:15pm-2am",
    "Ana  pumps around 2am",
    "Ben  best sleep about 2:15am-4:45am",
  ])

  figures: List<Text> = [
    "     Mon   Tue   Wed   Thu   Fri   Sat   Sun",
    "Ana  2h30  2h30  2h30  2h30  2h30  4h45  2h30",
    "Ben  9h45  9h45  9h45  9h45  9h45  2h30  9h45",
  ]

  last: List<Text> = [
    "- Ana: nurse or pump just before 9pm. Pump for 20m after 5h without either.",
    "- Ana has the night off on Sat.",
    "- This plan sets aside 3 of the week's 3 bottles.",
    "- Ben may run out of bottles on Sat. Keep a spare.",
  ]

  expect_sheet(family, sheet("9pm-7am (tried against 1 logged night)", nights, figures, last))
}

test "a night off comes before avoiding stepping in" with scenarios {
  family = """
    night 9pm-7am
    bottles 2
    parent Ana
    feeds breast
    off Tue
    parent Ben
    feeds bottle
    log 11pm, 2am, 5:30am 20m breast-only
    """

  usual = night("0 bottles", [
    "Ana  ON DUTY 9pm-7am",
    "Ana  best sleep about 2:45am-5:30am",
    "Ben  best sleep about 9:15pm-7am",
  ])

  var nights = List.filled(7, usual)
  nights[1] = night("2 bottles", [
    "Ben  ON DUTY 9pm-7am",
    "Ana  best sleep about 9:15pm-5:30am",
    "Ben  best sleep about 2:45am-5:30am",
  ])

  figures: List<Text> = [
    "     Mon   Tue   Wed   Thu   Fri   Sat   Sun",
    "Ana  2h45  8h15  2h45  2h45  2h45  2h45  2h45",
    "Ben  9h45  2h45  9h45  9h45  9h45  9h45  9h45",
  ]

  last: List<Text> = [
    "- Ana has the night off on Tue.",
    "- This plan sets aside 2 of the week's 2 bottles.",
    "- Ben may run out of bottles on Tue. Keep a spare.",
    "- Ana may have to step in on Tue.",
  ]

  expect_sheet(family, sheet("9pm-7am (tried against 1 logged night)", nights, figures, last))
}

test "a parent may be woken to nurse on her night off" with scenarios {
  family = """
    night 9pm-7am
    feeding takes 20m
    parent Ana
    feeds breast
    off Fri
    parent Ben
    feeds bottle
    off Sun
    log 10:30pm 60m, 12:50am 20m settle, 2:30am 50m, 5:30am 50m
    log 10pm 50m, 1:10am 50m, 4:15am 50m
    """

  usual = night("0 bottles", [
    "Ben  ON DUTY 9pm-1am, wakes Ana to nurse",
    "Ana  ON DUTY 1am-7am",
    "Ana  best sleep about 10:35pm-1:10am",
    "Ben  best sleep about 1:25am-7am",
  ])

  var nights = List.filled(7, usual)
  nights[4] = night("0 bottles", [
    "Ben  ON DUTY 9pm-7am, wakes Ana to nurse",
    "Ana  best sleep about 10:35pm-1:10am",
    "Ben  best sleep about 3:35am-5:30am",
  ])

  nights[6] = night("0 bottles", [
    "Ana  ON DUTY 9pm-7am",
    "Ana  best sleep about 3:35am-5:30am",
    "Ben  best sleep about 9:15pm-7am",
  ])

  figures: List<Text> = [
    "            Mon   Tue   Wed   Thu   Fri   Sat   Sun",
    "Ana         2h35  2h35  2h35  2h35  2h35  2h35  1h55",
    "  at worst  2h35  2h35  2h35  2h35  2h35  2h35  1h55",
    "Ben         5h35  5h35  5h35  5h35  1h55  5h35  9h45",
    "  at worst  5h35  5h35  5h35  5h35  1h55  5h35  9h45",
  ]

  last: List<Text> = [
    woken_reminder,
    "- Ana has the night off on Fri.",
    "- Ben has the night off on Sun.",
    "- This plan sets aside 0 of the week's 0 bottles.",
  ]

  expect_sheet(family, sheet("9pm-7am (tried against 2 logged nights)", nights, figures, last))
}

test "the sleep of a night off counts toward who is behind" with scenarios {
  family = """
    night 9pm-7am
    bottles 30
    parent Ana
    feeds breast, bottle
    parent Ben
    feeds bottle
    falls asleep in 20m
    off Wed
    log 10:50pm, 2:20am, 5:30am
    log 10:30pm, 1:40am, 4:30am
    """

  var nights = List.filled(7, ben_until_two())
  nights[0] = ana_until_two()
  nights[2] = night("0 bottles", [
    "Ana  ON DUTY 9pm-7am",
    "Ana  best sleep about 11:15pm-1:40am",
    "Ben  best sleep about 9:20pm-7am",
  ])

  figures: List<Text> = [
    "            Mon   Tue   Wed   Thu   Fri   Sat   Sun",
    "Ana         4h35  5h05  2h25  5h05  5h05  5h05  5h05",
    "  at worst  4h35  5h05  2h25  5h05  5h05  5h05  5h05",
    "Ben         5h    4h30  9h40  4h30  4h30  4h30  4h30",
    "  at worst  5h    4h30  9h40  4h30  4h30  4h30  4h30",
  ]

  last: List<Text> = [
    "- Ben has the night off on Wed.",
    "- This plan sets aside 12 of the week's 30 bottles.",
  ]

  expect_sheet(family, sheet("9pm-7am (tried against 2 logged nights)", nights, figures, last))
}

test "nights off are listed in the order of the file, and then of the week" with scenarios {
  family = """
    night 9pm-7am
    week starts Thu
    bottles 30
    parent Kim
    feeds bottle
    off Mon
    off Sat, Mon
    parent Lee
    feeds bottle
    falls asleep in 20m
    off Fri-Sat
    helper Jo
    feeds bottle
    visits Sat 9pm-7am
    log 11pm, 1:50am, 4:50am
    log 9:30pm, 1am, 3:40am
    """

  printed = """
    WHO HAS THE BABY, 9pm-7am (tried against 2 logged nights)

    Thursday night   Lee  ON DUTY 9pm-1:30am
    3 bottles        Kim  ON DUTY 1:30am-7am
                     Kim  best sleep about 9:15pm-1:50am
                     Lee  best sleep about 1:50am-7am

    Friday night     Kim  ON DUTY 9pm-7am
    3 bottles        Kim  best sleep about 2:35am-4:50am
                     Lee  best sleep about 9:20pm-7am

    Saturday night   Jo   ON DUTY 9pm-7am
    3 bottles        Kim  best sleep about 9:15pm-7am
                     Lee  best sleep about 9:20pm-7am

    Sunday night     Kim  ON DUTY 9pm-1:30am
    3 bottles        Lee  ON DUTY 1:30am-7am
                     Kim  best sleep about 1:45am-7am
                     Lee  best sleep about 9:20pm-1:50am

    Monday night     Lee  ON DUTY 9pm-7am
    3 bottles        Kim  best sleep about 9:15pm-7am
                     Lee  best sleep about 2:40am-4:50am

    Tuesday night    Lee  ON DUTY 9pm-1:30am
    3 bottles        Kim  ON DUTY 1:30am-7am
                     Kim  best sleep about 9:15pm-1:50am
                     Lee  best sleep about 1:50am-7am

    Wednesday night  Kim  ON DUTY 9pm-1:30am
    3 bottles        Lee  ON DUTY 1:30am-7am
                     Kim  best sleep about 1:45am-7am
                     Lee  best sleep about 9:20pm-1:50am

    LIKELY LONGEST SLEEP
                Thu   Fri   Sat   Sun   Mon   Tue   Wed
    Kim         4h35  2h15  9h45  5h15  9h45  4h35  5h15
      at worst  4h35  2h15  9h45  5h15  9h45  4h35  5h15
    Lee         5h10  9h40  9h40  4h30  2h10  5h10  4h30
      at worst  5h10  9h40  9h40  4h30  2h10  5h10  4h30
    Jo          -     -     2h15  -     -     -     -
      at worst  -     -     2h15  -     -     -     -

    REMEMBER
    - Feed the baby when the baby is hungry, whatever this sheet says.
    - On duty? Sleep when the baby does. Off duty? Sleep out of earshot.
    - Don't wake anyone just to hand over, and finish any feeding that you start.
    - Leaving the house? First make sure that someone at home can hear the baby.
    - Kim has the night off on Sat, Mon.
    - Lee has the night off on Fri, Sat.
    - This plan sets aside 21 of the week's 30 bottles.
    - Keep 1 more bottle in the house on Thu, Fri, Sat, Sun, Mon, Tue, Wed.

    """

  expect_sheet(family, printed)
}
