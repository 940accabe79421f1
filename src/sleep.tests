import ./samples { monday, shifts, span }

const ana = "parent Ana; feeds breast; falls asleep in 20m; pumps 20m after 4h"
const ben = "parent Ben; feeds bottle; sleeps 10pm-8am; falls asleep in 10m; works Tue 7am-5pm"

fn slept(log: Str, rota: Rota, carer: Size, nap: Span? = none) -> Text {
  night = monday("{ana}; {ben}; log {log}")
  rest(night, rota, carer, nap, night.family.logs[0]).stretches.map(sleep => sleep.text()).join(" ")
}

test "pumping breaks the sleep of a parent who is off duty" {
  rota = shifts([(1, "3am"), (0, "8am")])
  expect slept("11pm, 4am", rota, 0) == "9:20pm-midnight 12:40am-4am 4:50am-8am"
  expect slept("11pm, 4am", rota, 1) == "10:10pm-11pm 11:40pm-7am"
}

test "a feeding that runs past a handover keeps up only the one who began it" {
  rota = shifts([(0, "1am"), (1, "4am"), (0, "8am")])
  expect slept("12:50am", rota, 1) == "10:10pm-7am"
  expect slept("12:50am", rota, 0) == "9:20pm-midnight 12:40am-12:50am 1:40am-5:20am 6am-8am"
}

test "a nap is a stretch of its own, and starts late if a feeding has to be finished" {
  rota = shifts([(1, "8:30pm"), (0, "8am")])
  expect slept("8:15pm", rota, 1, span("8:30pm-9:30pm")) == "10:10pm-7am 8:55pm-9:30pm"
}

type Time = Int where 0 <= it <= 40
type Delay = Int where 0 <= it <= 6
data Period { start: Time, length: Delay } where length > 0

fn Period.span(self) -> Span { Span { start: @start, end: @start + @length } }

test "stretches agree with lying awake minute by minute" (
  periods: List<Period>,
  start: Time,
  length: Time,
  delay: Delay,
) {
  bed = Span { start, end: start + length + 1 }
  ups = periods.map(period => period.span())
  var expected = List<Span>(), lain = 0
  for minute in bed.start..bed.end {
    lain = if ups.any(up => up.start <= minute < up.end) { 0 } else { lain + 1 }
    if lain == delay + 1 { expected.push(Span { start: minute, end: minute + 1 }) }
    if lain > delay + 1 { expected[expected.size - 1].end = minute + 1 }
  }

  expect stretches(bed, ups, delay) == expected
}
