import ./family_file
import ./giving_way { TooFewBottles }
import ./samples { monday }

const couple = "parent Ana; feeds breast; parent Ben; feeds bottle"
const log = "log 11pm, 2am, 5am"

fn set_aside(lines: Str) -> List<Int> { plan(monday(lines).family).map(each => Int(each.bottles)) }

test "bottles aren't used before they arrive" {
  expect set_aside("{couple}; {log}") == [0; 7]
  expect set_aside("{couple}; {log}; bottles 3 more Fri") == [0, 0, 0, 0, 1, 1, 1]
}

test "bottles are saved for a night that can't do without them" {
  late_shift = "parent Ana; feeds breast; works Sun 10pm-3am; parent Ben; feeds bottle"
  expect set_aside("{late_shift}; log 11pm, 2:30am, 5am; bottles 2") == [0, 0, 0, 0, 0, 0, 2]
  expect set_aside("{late_shift}; log 11pm, 2:30am, 5am; bottles 1") fails TooFewBottles {
    day: :sunday,
    needed: 2,
    available: 1,
  }
}

test "bottles are saved for a night off" {
  family = "parent Ana; feeds breast; off Sat; parent Ben; feeds bottle; {log}"
  expect set_aside("{family}; bottles 3") == [0, 0, 0, 0, 0, 3, 0]
}

test "a bottle is kept back if the last would be gone before the nursing parent is home" {
  late_shift = "parent Ana; feeds breast; works Sun 10pm-3am; parent Ben; feeds bottle"
  expect set_aside("{late_shift}; log 11pm, 2:29am; bottles 3") == [0, 0, 0, 0, 0, 0, 2]
  expect set_aside("{late_shift}; log 11pm, 2:29am; bottles 2") fails TooFewBottles {
    day: :sunday,
    needed: 3,
    available: 2,
  }
}

test "a night uses the bottle that the one before kept back" {
  late_shift = "parent Ana; feeds breast; works Mon 10pm-3am; parent Ben; feeds bottle"
  week = set_aside("{late_shift}; {log}; bottles 3")
  expect week[0] == 2 and week.sum() == 3
}

test "a bottle-fed baby needs enough for every feeding" {
  formula = "parent Ben; feeds bottle; {log}; week starts Thu"
  expect set_aside("{formula}; bottles 22") == [3; 7]
  expect set_aside("{formula}; bottles 5; bottles 99 more Sat") fails TooFewBottles {
    day: :friday,
    needed: 7,
    available: 5,
  }
}

test "a bottle that gains nobody any sleep is left in the refrigerator" {
  helpers =
    "helper Jo; feeds bottle; visits daily 8pm-8am; helper Kim; feeds breast; visits daily 8pm-8am"
  expect set_aside("parent Ana; feeds breast; {helpers}; {log}; bottles 21") == [0; 7]
}

// The search once handed over at 2:36am here, because no single change led to a better rota.
test "there's no odd handover time if the bottles allow a week without one" {
  file = """
    night 8pm-6am
    bottles 2 more daily
    parent Ana
      feeds breast
      sleeps 7:25pm-5:25am
      falls asleep in 1m
      naps none
      pumps 15m after 250m
    parent Ben
      feeds bottle
      sleeps 5:10am-9:55am
      naps 4h
    log 2:20am 90m settle
    log 11:55pm bottle-only, 1:20am 10m, 2:35am 90m bottle-only
    log 2:50am 45m, 3:35am, 4:50am 45m bottle-only, 5:55am 10m
    """

  for each in plan(family_file.parse(file)) {
    expect each.rota.shifts.all(shift => shift.span.start % 30 == 0)
  }
}

test "stepping in is used on as few nights as the bottles allow" {
  // Either Ben gives a bottle at 5:45am, or Ana starts to nurse and Kim finishes.
  ana = "parent Ana; feeds breast; works daily 6am-7am"
  helper = "helper Kim; feeds breast; visits daily 6am-7am"
  for (bottles, nights) in [(7, 0), (5, 2), (0, 7)] {
    week = plan(
      monday("{ana}; parent Ben; feeds bottle; {helper}; log 5:45am; bottles {bottles}").family
    )
    expect week.count(each => each.night.has_stepping_in(each.rota)) == nights
  }
}
