import ./samples { monday, settling, shifts }

const couple = "parent Ana; feeds breast; parent Ben; feeds bottle; works Tue 6am-5pm"
const ana = 0
const ben = 1

test "bottles are set aside for the hungriest logged night" {
  night = monday("{couple}; log 9pm, 3am; log 9pm, 11pm, 1am settle, 4am")
  expect night.bottles_needed(shifts([(ana, "8am")])) == 0
  expect night.bottles_needed(shifts([(ben, "2am"), (ana, "8am")])) == 2
}

test "someone who can't nurse has a bottle even for a quiet shift" {
  expect monday("{couple}; log 3am").bottles_needed(shifts([(ben, "2am"), (ana, "8am")])) == 1
}

test "a feeding goes only to someone who can give it, who steps in if they're off duty" {
  night = monday("{couple}; log 1am breast-only; log 3am bottle-only")
  for rota in [shifts([(ana, "8am")]), shifts([(ben, "4am"), (ana, "8am")])] {
    expect night.bottles_needed(rota) == 1 and night.has_stepping_in(rota)
  }

  by_turns = shifts([(ana, "3am"), (ben, "4am"), (ana, "8am")])
  expect night.bottles_needed(by_turns) == 1 and not night.has_stepping_in(by_turns)
  expect monday("{couple}; log 5:45am bottle-only").bottles_needed(by_turns) is none
}

test "nobody has to leave during a shift, or during a feeding that nobody else can finish" {
  until_work = shifts([(ben, "6am"), (ana, "8am")])
  expect monday("{couple}; log 5:30am 30m").bottles_needed(until_work) == 1
  expect not monday("{couple}; log 5:30am 30m").has_stepping_in(until_work)
  expect monday("{couple}; log 5:30am 31m").has_stepping_in(until_work)
  expect monday("{couple}; log 5:30am 31m bottle-only").bottles_needed(until_work) is none
  expect monday("{couple}; log none").bottles_needed(shifts([(ben, "6:01am"), (ana, "8am")]))
    is none
}

test "a feeding takes one bottle if any part of it is by bottle" {
  others = "parent Jo; feeds bottle; works Mon 8pm-5:50am"
  expect monday("{couple}; log 1am, 5:45am").bottles_needed(shifts([(ben, "6am"), (ana, "8am")]))
    == 2
  expect monday("{couple}; {others}; log 1am, 5:45am")
      .bottles_needed(shifts([(ben, "6am"), (2, "8am")]))
    == 2

  leaving = "parent Ana; feeds breast; works Tue 8:10am-5pm; parent Ben; feeds bottle; log 7:50am"
  expect monday(leaving).bottles_needed(shifts([(ana, "8am")])) == 1
  expect monday("{leaving}; parent Kim; feeds breast").bottles_needed(shifts([(ana, "8am")])) == 0
}

test "a rota has to cover the whole night, with people who exist" {
  expect monday("{couple}; log none").bottles_needed(shifts([(ana, "7am")])) is none
  expect monday("{couple}; log none").bottles_needed(shifts([(2, "8am")])) is none
}

const split = "feeding takes 20m"

fn ben_settles(times: Str) -> Rota { settling(shifts([(ana, "8am")]), times, ben, ana) }

test "a settling shift needs bottles only for the feedings that take one" {
  rota = ben_settles("8pm-4am")
  expect monday("{split}; {couple}; log 11pm, 2am breast-only").bottles_needed(rota) == 0
  expect monday("{split}; {couple}; log 11pm, 2am bottle-only").bottles_needed(rota) == 1
}

test "a settling shift wakes only someone who can nurse, and both are home for all of it" {
  night = monday("{split}; {couple}; parent Kim; feeds breast; works Tue 3am-9am; log none")
  for (times, carer, woken, is_allowed) in [
    ("8pm-3am", ben, 2, true),
    ("8pm-3:01am", ben, 2, false),
    ("8pm-6:01am", ben, ana, false),
    ("8pm-3am", ben, ben, false),
    ("8pm-3am", ben, 3, false),
    ("8pm-3am", ana, 2, false),
  ] {
    rota = settling(shifts([(ana, "8am")]), times, carer, woken)
    expect (night.bottles_needed(rota) is not none) == is_allowed
  }

  expect monday("{couple}; log none").bottles_needed(ben_settles("8pm-3am")) is none
}

test "a parent has no shift of either kind on a night off, but may be woken or step in" {
  bens_night_off = monday("{split}; {couple}; off Mon; log 2am bottle-only")
  expect bens_night_off.bottles_needed(shifts([(ben, "8:01pm"), (ana, "8am")])) is none
  expect bens_night_off.bottles_needed(ben_settles("8pm-4am")) is none
  expect bens_night_off.bottles_needed(shifts([(ana, "8am")])) == 1

  anas_night_off =
    monday("{split}; parent Ana; feeds breast; off Mon; parent Ben; feeds bottle; log 2am")
  expect anas_night_off.bottles_needed(ben_settles("8pm-8am")) == 0
}

test "a night off is the one that begins on its day, and runs past midnight" {
  rota = shifts([(ana, "1am"), (ben, "4am"), (ana, "8am")])
  expect monday("{couple}; off Mon; log none").bottles_needed(rota) is none
  expect monday("{couple}; off Tue-Sun; log none").bottles_needed(rota) == 1
}

test "nobody runs out of bottles in a settling shift" {
  night = monday("{split}; {couple}; log 9pm")
  rota = settling(shifts([(ben, "9:20pm"), (ana, "8am")]), "9:20pm-4am", ben, ana)
  expect not night.runs_out(rota, ben, 1)
  expect night.runs_out(rota.reassigned(samples.span("4am-5am"), Post { carer: ben }), ben, 1)
}
