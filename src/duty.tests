import ./samples { monday, shifts }

const couple = "parent Ana; feeds breast; parent Ben; feeds bottle; works Tue 6am-5pm"
const ana = 0
const ben = 1

test "bottles are set aside for the hungriest logged night" {
  night = monday("{couple}; log 9pm, 3am; log 9pm, 11pm, 1am settle, 4am")
  expect night.bottles_needed(shifts([(ana, "8am")])) == 0
  expect night.bottles_needed(shifts([(ben, "2am"), (ana, "8am")])) == 2
}

test "someone who can't nurse has a bottle even for a quiet shift" {
  expect monday("{couple}; log 3am").bottles_needed(shifts([(ben, "2am"), (ana, "8am")])) == 1
}

test "a feeding goes only to someone who can give it" {
  night = monday("{couple}; log 1am breast-only; log 3am bottle-only")
  expect night.bottles_needed(shifts([(ana, "8am")])) is none
  expect night.bottles_needed(shifts([(ben, "4am"), (ana, "8am")])) is none
  expect night.bottles_needed(shifts([(ana, "3am"), (ben, "4am"), (ana, "8am")])) == 1
}

test "nobody has to leave during a shift, or during a feeding that they began" {
  until_work = shifts([(ben, "6am"), (ana, "8am")])
  expect monday("{couple}; log 5:30am 30m").bottles_needed(until_work) == 1
  expect monday("{couple}; log 5:30am 31m").bottles_needed(until_work) is none
  expect monday("{couple}; log none").bottles_needed(shifts([(ben, "6:01am"), (ana, "8am")]))
    is none
}

test "a rota has to cover the whole night, with people who exist" {
  expect monday("{couple}; log none").bottles_needed(shifts([(ana, "7am")])) is none
  expect monday("{couple}; log none").bottles_needed(shifts([(2, "8am")])) is none
}
