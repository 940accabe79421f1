import ./family_file
import ./samples { monday, shifts }

const couple = "parent Ana; feeds breast; parent Ben; feeds bottle"
const log = "log 11pm, 2am, 5am"

fn set_aside(lines: Str) -> List<Int> { plan(monday(lines).family).map(each => Int(each.bottles)) }

test "bottles aren't used before they arrive" {
  expect set_aside("{couple}; {log}") == [0; 7]
  expect set_aside("{couple}; {log}; bottles 3 more Fri") == [0, 0, 0, 0, 1, 1, 1]
}

test "bottles are saved for a night that can't do without them" {
  late_shift = "parent Ana; feeds breast; works Sun 10pm-3am; parent Ben; feeds bottle"
  expect set_aside("{late_shift}; {log}; bottles 2") == [0, 0, 0, 0, 0, 0, 2]
  expect set_aside("{late_shift}; {log}; bottles 1") fails TooFewBottles {
    day: :sunday,
    needed: 2,
    available: 1,
  }
}

test "a bottle-fed baby needs enough for every feeding" {
  formula = "parent Ben; feeds bottle; {log}; week starts Thu"
  expect set_aside("{formula}; bottles 21") == [3; 7]
  expect set_aside("{formula}; bottles 5; bottles 99 more Sat") fails TooFewBottles {
    day: :friday,
    needed: 6,
    available: 5,
  }
}

test "the last check refuses a week that's wrong" {
  family = monday("{couple}; {log}; bottles 1").family
  week = plan(family)
  expect passes_check(family, week)
  expect not passes_check(family, week[..6])
  expect not passes_check(family, week.reversed())

  // These are: a rota that stops early, a bottle that isn't set aside, and ones that don't exist.
  for (rota, bottles) in [
    (shifts([(0, "7am")]), 0),
    (shifts([(1, "1am"), (0, "8am")]), 0),
    (shifts([(1, "8am")]), 3),
  ] {
    var changed = copy week
    changed[6] = NightPlan { night: week[6].night, rota, bottles }
    expect not passes_check(family, changed)
  }
}

// The search once handed over at 2:36am here, because no single change led to a better rota.
test "there's no odd handover time if the bottles allow a week without one" {
  file = """
    night 8pm-6am
    bottles 2 more daily
    parent Ana
      feeds breast
      sleeps 7:25pm-5:25am
      falls asleep in 1m
      naps none
      pumps 15m after 250m
    parent Ben
      feeds bottle
      sleeps 5:10am-9:55am
      naps 4h
    log 2:20am 90m settle
    log 11:55pm bottle-only, 1:20am 10m, 2:35am 90m bottle-only
    log 2:50am 45m, 3:35am, 4:50am 45m bottle-only, 5:55am 10m
    """

  for each in plan(family_file.parse(file)) {
    expect each.rota.shifts.all(shift => shift.span.start % 30 == 0)
  }
}
