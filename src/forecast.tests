import ./samples { monday, shifts }

fn forecast(logs: Str, carer: Size) -> Forecast? {
  people =
    "parent Ana; feeds breast; falls asleep in 0m; helper Jo; feeds bottle; visits Wed 8pm-8am"
  of(NightPlan { night: monday("{people}; {logs}"), rota: shifts([(0, "8am")]), bottles: 0 }, carer)
}

test "the likely night is the middle one, or the worse of the middle two" {
  three = "log 7am; log 3am; log 5am"
  expect forecast(three, 0)?.likely.longest_minutes() == 8 * 60
  expect forecast(three, 0)?.worst_minutes == 6 * 60
  expect forecast("{three}; log 4am", 0)?.likely.longest_minutes() == 7 * 60
}

test "there's no forecast for someone who isn't there" { expect forecast("log 3am", 1) is none }
