import ./samples { parent, span, waking, weekly }

test "a morning's work falls in the night before, even across the end of the week" {
  ben = Person { ..parent("Ben", :bottle), work: [weekly(:monday, "7am", "5pm")] }
  expect ben.absences(:sunday) == [span("7am-noon")]
  expect ben.absences(:monday) == [span("noon-5pm")]
  expect ben.absences(:tuesday) == []
}

test "a helper is home while visiting and not at work" {
  jo = Person {
    name: "Jo",
    role: :helper,
    feeds: :bottle,
    visits: [weekly(:friday, "8pm", "9am")],
    work: [weekly(:saturday, "2am", "3am")],
  }

  expect jo.absences(:friday) == [span("noon-8pm"), span("2am-3am"), span("9am-noon")]
  expect jo.absences(:saturday) == [span("noon-noon")]
}

test "hours that end when they start last a whole day" {
  ben = Person { ..parent("Ben", :bottle), work: [weekly(:monday, "8pm", "8pm")] }
  expect ben.absences(:monday) == [span("8pm-noon")]
  expect ben.absences(:tuesday) == [span("noon-8pm")]
}

test "bottles count from the night they arrive, in a week that starts on any day" {
  family = Household {
    hours: span("8pm-8am"),
    first_day: :saturday,
    people: [],
    bottles_on_hand: 1,
    deliveries: [Delivery { day: :monday, bottles: 2 }, Delivery { day: :friday, bottles: 4 }],
    logs: [[]],
  }

  expect List.filled_by(7, night => family.bottles_by(night)) == [1, 1, 3, 3, 3, 3, 7]
}

fn stages(lines: Str) -> (Waking, Waking?) {
  family = samples.monday("parent Ana; feeds breast; {lines}").family
  (family.feeding(family.logs[0][0]), family.settling(family.logs[0][0]))
}

test "a waking for food is a feeding and then settling, if the family says how long one takes" {
  expect stages("feeding takes 20m; log 2am 21m breast-only")
    == (waking("2am-2:20am", :breast_only), waking("2:20am-2:21am", :settle))
  expect stages("feeding takes 20m; log 2am 20m") == (waking("2am-2:20am"), none)
  expect stages("feeding takes 24h; log 2am 20m") == (waking("2am-2:20am"), none)
  expect stages("feeding takes 20m; log 2am 1h settle") == (waking("2am-3am", :settle), none)
  expect stages("log 2am 1h") == (waking("2am-3am"), none)
}
