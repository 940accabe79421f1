import ./samples { monday, settling, shifts, span }

const ana = "parent Ana; feeds breast; falls asleep in 20m; pumps 20m after 4h"
const ben = "parent Ben; feeds bottle; sleeps 10pm-8am; falls asleep in 10m; works Tue 7am-5pm"

fn slept(log: Str, rota: Rota, carer: Size, nap: Span? = none) -> Text {
  night = monday("{ana}; {ben}; log {log}")
  rest(night, rota, carer, nap, night.family.logs[0]).stretches.map(sleep => sleep.text()).join(" ")
}

test "pumping breaks the sleep of a parent who is off duty" {
  rota = shifts([(1, "3am"), (0, "8am")])
  expect slept("11pm, 4am", rota, 0) == "9:20pm-midnight 12:40am-4am 4:50am-8am"
  expect slept("11pm, 4am", rota, 1) == "10:10pm-11pm 11:40pm-7am"
}

test "a feeding that runs past a handover keeps up only the one who began it" {
  rota = shifts([(0, "1am"), (1, "4am"), (0, "8am")])
  expect slept("12:50am", rota, 1) == "10:10pm-7am"
  expect slept("12:50am", rota, 0) == "9:20pm-midnight 12:40am-12:50am 1:40am-5:20am 6am-8am"
}

test "a nap is a stretch of its own, and starts late if a feeding has to be finished" {
  rota = shifts([(1, "8:30pm"), (0, "8am")])
  expect slept("8:15pm", rota, 1, span("8:30pm-9:30pm")) == "10:10pm-7am 8:55pm-9:30pm"
}

test "both are up for a feeding that the one on duty can't give" {
  rota = shifts([(1, "3am"), (0, "8am")])
  expect slept("11pm breast-only", rota, 1) == "10:10pm-11pm 11:40pm-7am"
  expect slept("11pm breast-only", rota, 0) == "9:20pm-11pm 11:50pm-3:30am 4:10am-7:50am"
}

test "whoever finishes a feeding is up from then, and has nursed" {
  rota = shifts([(1, "7am"), (0, "8am")])
  expect slept("6:45am", rota, 0) == "9:20pm-midnight 12:40am-4:20am 5am-7am 7:35am-8am"
}

test "someone who is up, but doesn't have the baby, pumps on time" {
  night = monday("{ana}; {ben}; log 11:50pm bottle-only")
  expect rest(night, shifts([(0, "8am")]), 0, none, night.family.logs[0]).pumps[0]
    == span("midnight-12:20am")
}

test "stepping in after the night is over costs none of its sleep" {
  night = monday("{ana}; parent Ben; feeds bottle; works Tue 8:10am-5pm; log 7:50am")
  rota = shifts([(1, "8am")])
  expect rest(night, rota, 0, none, night.family.logs[0]) == rest(night, rota, 0, none, [])
}

test "whoever only feeds goes back to bed, and is due to pump from the end of the feeding" {
  rota = shifts([(1, "3am"), (0, "8am")])
  log = "11pm 1h breast-only; feeding takes 20m"
  expect slept(log, rota, 1) == "10:10pm-11pm 12:10am-7am"
  expect slept(log, rota, 0) == "9:20pm-11pm 11:40pm-3:20am 4am-7:40am"
}

test "whoever is woken to nurse sleeps through all else, and it breaks a nap" {
  rota = settling(shifts([(0, "8am")]), "8pm-7am", 1, 0)
  log = "11pm 1h, 1am settle, 2am bottle-only; feeding takes 20m"
  expect slept(log, rota, 0) == "9:20pm-11pm 11:40pm-3:20am 4am-7:40am"
  expect slept(log, rota, 1) == "10:10pm-11pm 12:10am-1am 1:40am-2am 2:40am-7am"
  expect slept("8:25pm; feeding takes 1m", rota, 0, span("8pm-8:55pm"))
    .ends_with(" 8:20pm-8:25pm 8:46pm-8:55pm")
}

type Time = Int where 0 <= it <= 40
type Delay = Int where 0 <= it <= 6
data Period { start: Time, length: Delay } where length > 0

fn Period.span(self) -> Span { Span { start: @start, end: @start + @length } }

test "stretches agree with lying awake minute by minute" (
  periods: List<Period>,
  start: Time,
  length: Time,
  delay: Delay,
) {
  bed = Span { start, end: start + length + 1 }
  ups = periods.map(period => period.span())
  var expected = List<Span>(), lain = 0
  for minute in bed.start..bed.end {
    lain = if ups.any(up => up.start <= minute < up.end) { 0 } else { lain + 1 }
    if lain == delay + 1 { expected.push(Span { start: minute, end: minute + 1 }) }
    if lain > delay + 1 { expected[expected.size - 1].end = minute + 1 }
  }

  expect stretches(bed, ups, delay) == expected
}
