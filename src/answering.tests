import ./samples { monday, settling, shifts, span }

const ana = "parent Ana; feeds breast"
const ben = "parent Ben; feeds bottle"
const jo = "parent Jo; feeds bottle"
const kim = "parent Kim; feeds breast, bottle"

// Who has the baby when, if the first person is on duty as it wakes.
fn answered(people: Str, waking: Str, wakes: Size? = none) -> Text {
  night = monday("{people}; log {waking}")
  parts(night, Post { carer: 0, wakes }, night.family.logs[0][0])
    .map(part => "{night.family.people[part.carer].name} {part.span.text()}")
    .join(", ")
}

test "whoever is on duty answers if they can, even with someone at home who would nurse" {
  expect answered("{ben}; {ana}", "2am") == "Ben 2am-2:30am"
  expect answered("{ben}; {ana}", "2am breast-only") == "Ana 2am-2:30am"
}

test "one who would nurse is chosen, and then the first in the file" {
  leaving = "{ben}; works Tue 2:10am-9am; {jo}; {kim}; {ana}"
  expect answered(leaving, "2am") == "Ben 2am-2:10am, Kim 2:10am-2:30am"
  expect answered(leaving, "2am settle") == "Ben 2am-2:10am, Jo 2:10am-2:30am"
  expect answered(leaving, "2am bottle-only") == "Ben 2am-2:10am, Jo 2:10am-2:30am"
}

test "nobody passes the baby over until they have to leave" {
  brief = "{ana}; works Tue 2:10am-2:15am; {ben}"
  expect answered(brief, "2am") == "Ana 2am-2:10am, Ben 2:10am-2:30am"
  expect answered("{brief}; works Tue 2:20am-9am", "2am")
    == "Ana 2am-2:10am, Ben 2:10am-2:20am, Ana 2:20am-2:30am"
  expect answered("{ana}; works Tue 2:30am-9am; {ben}", "2am") == "Ana 2am-2:30am"
}

test "the one on duty steps in too, if the baby comes back to them" {
  people = "{ana}; works Tue 2:10am-2:15am; {ben}; works Tue 2:20am-9am"
  night = monday("{people}; log 1am; log 2am")
  rota = shifts([(0, "2:10am"), (1, "2:20am"), (0, "8am")])
  expect step_ins(night, rota, 0) == [(1, span("2:20am-2:30am"))]
  expect step_ins(night, rota, 1) == [(1, span("2:10am-2:20am"))]
}

const split = "feeding takes 20m"

test "the one on duty settles the baby, whoever fed it" {
  expect answered("{split}; {ben}; {ana}", "2am 1h breast-only") == "Ana 2am-2:20am, Ben 2:20am-3am"
  expect answered("{split}; {ben}; {ana}", "2am 20m breast-only") == "Ana 2am-2:20am"
}

test "if the one on duty has left, even for a while, whoever finished the feeding settles" {
  for away in ["2:20am-9am", "2:05am-2:10am"] {
    expect answered("{split}; {ben}; works Tue {away}; {jo}; {ana}", "2am 1h breast-only")
      == "Ana 2am-2:20am, Ana 2:20am-3am"
  }
}

test "if whoever should be settling leaves, the first in the file who is home takes over" {
  expect answered("{split}; {ben}; works Tue 2:21am-9am; {jo}; {ana}", "2am 1h breast-only")
    == "Ana 2am-2:20am, Ben 2:20am-2:21am, Jo 2:21am-3am"
  expect answered("{split}; {ana}; works Tue 2:20am-9am; {jo}; {kim}", "2am 1h")
    == "Ana 2am-2:20am, Jo 2:20am-3am"
}

test "in a settling shift, the one who is named nurses, and the one on duty does all else" {
  people = "{split}; {ben}; {ana}; {kim}"
  expect answered(people, "2am 1h", wakes: 2) == "Kim 2am-2:20am, Ben 2:20am-3am"
  expect answered(people, "2am 1h bottle-only", wakes: 2) == "Ben 2am-2:20am, Ben 2:20am-3am"
  expect answered(people, "2am 1h settle", wakes: 2) == "Ben 2am-3am"
}

// When Ben and Ana step in, if he's on duty and wakes her at 2am.
fn called_on(about_ben: Str, about_ana: Str, length: Str = "1h") -> List<Text> {
  night = monday("{split}; {ben}; {about_ben}; {ana}; {about_ana}; {jo}; log 2am {length}")
  rota = settling(shifts([(2, "8am")]), "2am-2:05am", 0, 1)
  expect night.bottles_needed(rota) is not none
  found = List.filled_by(2, carer => step_ins(night, rota, carer))
  expect night.has_stepping_in(rota) == found.any(times => not times.is_empty())
  found.map(times => times.map(((_, time)) => time.text()).join(" "))
}

test "being woken isn't stepping in, but taking over the other's part is" {
  expect called_on("", "") == ["", ""]
  expect called_on("", "works Tue 2:20am-9am") == ["", ""]
  expect called_on("", "works Tue 2:10am-9am") == ["2:10am-2:20am", ""]
  expect called_on("works Tue 2:10am-9am", "") == ["", "2:20am-3am"]
  expect called_on("works Tue 2:10am-9am", "", length: "20m") == ["", ""]
}
