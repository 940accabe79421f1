import ./duty { Night }
import ./samples { monday, shifts }
import ./week { plan }

test "the last check refuses a week that's wrong" {
  couple = "parent Ana; feeds breast; parent Ben; feeds bottle"
  family = monday("{couple}; log 11pm, 2am, 5am; bottles 1").family
  week = plan(family)
  expect passes_check(family, week)
  expect not passes_check(family, week[..6])
  expect not passes_check(family, week.reversed())

  // These are: a rota that stops early, a bottle that isn't set aside, and ones that don't exist.
  for (rota, bottles) in [
    (shifts([(0, "7am")]), 0),
    (shifts([(1, "1am"), (0, "8am")]), 0),
    (shifts([(1, "8am")]), 3),
  ] {
    var changed = copy week
    changed[6] = NightPlan { night: week[6].night, rota, bottles }
    expect not passes_check(family, changed)
  }
}

test "the last check refuses a week in which the baby could be left with nothing" {
  family = monday("parent Ben; feeds bottle; log 2am; bottles 8").family
  week = plan(family)
  expect passes_check(family, week)

  short = Household { ..family, bottles_on_hand: 7 }
  expect not passes_check(short, week.map(each => NightPlan {
    ..each,
    night: Night(short, each.night.day),
  }))
}
