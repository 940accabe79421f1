import ./samples { monday, shifts, span }

const ana = "parent Ana; feeds breast; sleeps midnight-7am"
const ben = "parent Ben; feeds bottle"

fn anas_nap(about_ana: Str, rota: Rota) -> Span? {
  best(monday("{ana}; {about_ana}; {ben}; log 9pm, 2am, 5am"), rota, 0).nap
}

test "a short night gets a nap while someone else is on duty" {
  expect anas_nap("", shifts([(0, "10pm"), (1, "1am"), (0, "8am")])) == span("10pm-11:30pm")
  expect anas_nap("naps 45m", shifts([(1, "1am"), (0, "8am")])) == span("8pm-8:45pm")
}

test "there's no nap on duty, at work, or for someone who can't nap" {
  expect anas_nap("", shifts([(0, "8am")])) is none
  expect anas_nap("works Mon 8pm-11:15pm", shifts([(1, "1am"), (0, "8am")])) is none
  expect anas_nap("naps none", shifts([(1, "1am"), (0, "8am")])) is none
}

test "a nap is placed where pumping doesn't break it" {
  night = monday("parent Ana; feeds breast; sleeps 2am-5am; pumps 20m after 2h; {ben}; log none")
  expect best(night, shifts([(0, "9pm"), (1, "5am"), (0, "8am")]), 0).nap
    == span("10:30pm-midnight")
}

test "someone who gets a full night isn't sent to nap" {
  night = monday("parent Ana; feeds breast; sleeps 11pm-8am; {ben}; log 2am")
  expect best(night, shifts([(1, "8am")]), 0) == Outlook { nap: none, weariness: 0 }
}

test "half an hour is room enough for a nap, but not if it would bring only a few minutes' sleep" {
  rota = shifts([(1, "8:30pm"), (0, "8am")])
  expect anas_nap("falls asleep in 0m", rota) == span("8pm-8:30pm")
  expect anas_nap("falls asleep in 29m", rota) is none
}

fn weariness_over(logs: Str) -> Int {
  best(monday("{ana}; naps none; {logs}"), shifts([(0, "8am")]), 0).weariness
}

test "every logged night counts the same" {
  expect weariness_over("log 1am; log 3am, 5am; log 4am")
    == weariness_over("log 1am") + weariness_over("log 3am, 5am") + weariness_over("log 4am")
}

test "one long stretch beats the same sleep in two halves" {
  whole = Rest { pumps: [], stretches: [span("midnight-6am")] }
  halves = Rest { pumps: [], stretches: [span("10pm-1am"), span("3am-6am")] }
  expect weariness(whole) < weariness(halves)
}

// For someone who also dozes enough to make up a full night.
fn weariness_with(longest: Str) -> Int {
  weariness(Rest { pumps: [], stretches: [span(longest), span("7am-11am")] })
}

test "20m more for the parent who has less beats 2h more for the other" {
  expect weariness_with("10pm-2:50am") + weariness_with("midnight-6am")
    < weariness_with("10pm-2:30am") + weariness_with("10pm-6am")
}
