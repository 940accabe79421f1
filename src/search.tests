import ./samples { monday }

const ana = "parent Ana; feeds breast"
const ben = "parent Ben; feeds bottle"

// Who answers each waking in the first log, by their initial.
fn answerers(night: Night, choice: Choice) -> Text {
  night.family.logs[0]
    .map(waking => night.family.people[choice.rota.carer_at(waking.span.start)].name[..1])
    .join("")
}

fn best_choice(night: Night) -> Choice {
  choices(night).min_by(choice => choice.cost) else panic("no choice")
}

test "two parents split the night, rather than taking turns" {
  night = monday("{ana}; {ben}; log 11pm, 1am, 3:30am, 5:30am")
  expect answerers(night, best_choice(night)) is "AABB" | "BBAA"
}

// Ana gets 6h15 and Ben 5h15, where one handover would give 5h15 and 4h45.
test "a second handover is used when it lengthens a stretch" {
  night = monday("{ana}; {ben}; works Tue 5am-5pm; log 11:30pm, 2:30am, 6:30am")
  expect answerers(night, best_choice(night)) == "ABA"
}

test "there's a choice for each number of bottles" {
  night = monday("{ana}; {ben}; log 11pm, 2am, 5am")
  expect choices(night).map(choice => Int(choice.bottles)) == [0, 1, 2, 3]
  expect answerers(night, choices(night)[0]) == "AAA"
}

test "a helper takes the feedings that would cut a parent's sleep short" {
  helper = "helper Jo; feeds bottle; visits Mon 10:15pm-6am"
  night = monday("{ana}; {ben}; {helper}; log 11pm, 2am, 4am, 7am breast-only")
  expect answerers(night, best_choice(night)) == "JJJA"
}

test "more than two handovers are used when the feedings call for them" {
  feedings = "10pm bottle-only, 1am breast-only, 4am bottle-only, 7am breast-only"
  night = monday("{ana}; {ben}; log {feedings}")
  best = best_choice(night)
  expect answerers(night, best) == "BABA"
  expect best.rota.shifts.size == 4
  expect best.rota.shifts.all(shift => shift.span.start % 30 == 0)
}

test "nobody gets a one-minute shift just to start their nap sooner" {
  short_night = "works Tue 2am-9am; sleeps 1am-2am; naps 8h"
  night = monday("{ana}; {ben}; {short_night}; log 8pm 5m bottle-only")
  expect best_choice(night).rota.shifts.all(shift => shift.span.start % 30 == 0)
}

test "an odd handover time is used if nothing else is safe" {
  night = monday("{ana}; {ben}; log 2:05am breast-only; log 2:10am bottle-only")
  expect answerers(night, best_choice(night)) == "A"
  expect best_choice(night).rota.carer_at(14 * 60 + 10) == 1
}
