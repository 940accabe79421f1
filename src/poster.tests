import ./duty { Night }
import ./samples { monday, settling, shifts }
import ./week

test "two nights, worked out by hand" {
  ana = "parent Ana; feeds breast; sleeps 11pm-7am; pumps 20m after 4h"
  others = "parent Ben; feeds bottle; helper Jo; feeds bottle; visits Fri 8pm-8am"
  first = monday("{ana}; {others}; bottles 2; log 11pm, 4am; log midnight, 5am; log 10pm, 4am")
  family = first.family
  week = [
    NightPlan { night: first, rota: shifts([(1, "3am"), (0, "8am")]), bottles: 1 },
    NightPlan { night: Night(family, :tuesday), rota: shifts([(0, "8am")]), bottles: 0 },
  ]

  expect text(family, week) == """
    WHO HAS THE BABY, 8pm-8am (tried against 3 logged nights)

    Monday night   Ben  ON DUTY 8pm-3am
    1 bottle       Ana  ON DUTY 3am-8am
                   Ana  naps 8pm-9:30pm, best sleep about 11:15pm-3am
                   Ana  pumps around 10:40pm, 3am
                   Ben  best sleep about 11:45pm-8am

    Tuesday night  Ana  ON DUTY 8pm-8am
    0 bottles      Ana  best sleep about 11:45pm-3:30am
                   Ana  pumps around 3:30am
                   Ben  best sleep about 9:15pm-8am

    LIKELY LONGEST SLEEP
                Mon   Tue
    Ana         3h45  3h45
      at worst  3h45  3h15
    Ben         8h15  10h45
      at worst  7h15  10h45
    Jo          -     -
      at worst  -     -

    REMEMBER
    - Feed the baby when the baby is hungry, whatever this sheet says.
    - On duty? Sleep when the baby does. Off duty? Sleep out of earshot.
    - Don't wake anyone just to hand over, and finish any feeding that you start.
    - Leaving the house? First make sure that someone at home can hear the baby.
    - Ana: nurse or pump just before 8pm. Pump for 20m after 4h without either.
    - Ana: off duty at 11pm? Pump at 10:40pm, unless you did either after 9:40pm.
    - This plan sets aside 1 of the week's 2 bottles.

    """
}

fn sheet(lines: Str) -> Text {
  family = monday(lines).family
  text(family, week.plan(family))
}

// Ben gives both of the night's bottles, and then leaves Jo on duty while Ana sleeps.
test "the sheet warns whoever may be on duty with no bottle left in the house" {
  ana = "parent Ana; feeds breast"
  ben = "parent Ben; feeds bottle; works daily 2am-9am"
  jo = "helper Jo; feeds bottle; visits daily 2am-9am"
  family = "{ana}; {ben}; {jo}; log 10pm bottle-only, 1am bottle-only, 4am settle"
  expect sheet("{family}; bottles 14")
    .contains("- Jo may run out of bottles on Sun. Keep a spare.\n")
  expect not sheet("{family}; bottles 15").contains("run out")
}

// On the third logged night, Ana gets her 5h only by pumping at 9:40pm. Otherwise she's due at 2am,
// and gets 3h45. On the likely night she has just nursed, so its pumping times don't include it.
test "the sheet says to pump before bed, if its figures count on that" {
  ana = "parent Ana; feeds breast; sleeps 10pm-5am; naps none; pumps 20m after 6h"
  logs = "log 9pm, 1am, 4am; log 8:45pm, 1am, 4am; log 1am, 4am"
  first = monday("{ana}; parent Ben; feeds bottle; bottles 9; {logs}")
  rota = shifts([(0, "9:30pm"), (1, "1:30am"), (0, "8am")])
  printed = text(first.family, [NightPlan { night: first, rota, bottles: 1 }])
  expect printed.contains("Ana         5h15\n  at worst  5h\n")
  expect printed.contains("Pump at 9:40pm")
}

test "each kind of shift has its own row, and whoever is woken counts as off duty" {
  ana = "parent Ana; feeds breast; sleeps 11pm-7am; pumps 20m after 5h"
  others = "parent Ben; feeds bottle; helper Kim; feeds breast; visits Mon 8pm-8am"
  night = monday("feeding takes 20m; {ana}; {others}; bottles 2; log 12:30am 1h, 2am 1h, 5am 1h")
  rota = settling(settling(shifts([(1, "8am")]), "8pm-1am", 1, 0), "1am-4am", 1, 2)
  printed = text(night.family, [NightPlan { night, rota, bottles: 1 }]).lines()
  expect printed[2..7].join("\n") == """
    Monday night  Ben  ON DUTY 8pm-1am, wakes Ana to nurse
    1 bottle      Ben  ON DUTY 1am-4am, wakes Kim to nurse
                  Ben  ON DUTY 4am-8am
                  Ana  naps 8pm-9:30pm, best sleep about 1:05am-5:50am
                  Ana  pumps around 10:40pm, 5:50am
    """

  expect printed.last_items(4).join("\n") == """
    - Woken to nurse? Go back to bed when the baby has fed. Whoever is on duty does the rest.
    - Ana: nurse or pump just before 8pm. Pump for 20m after 5h without either.
    - Ana: off duty at 11pm? Pump at 10:40pm, unless you did either after 9:40pm.
    - This plan sets aside 1 of the week's 2 bottles.
    """
}
