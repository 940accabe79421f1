import ./clock { Day }
import ./family_file
import ./made_up { Family }
import ./samples { monday, shifts }

const ana = "parent Ana; feeds breast"
const ben = "parent Ben; feeds bottle"

// Who answers each waking in the first log, by their initial.
fn answerers(night: Night, choice: Choice) -> Text {
  night.family.logs[0]
    .map(waking => night.family.people[choice.rota.carer_at(waking.span.start)].name[..1])
    .join("")
}

fn best_choice(night: Night, may_step_in: Bool = false) -> Choice {
  choices(night, may_step_in).min_by(choice => choice.cost) else panic("no choice")
}

test "two parents split the night, rather than taking turns" {
  night = monday("{ana}; {ben}; log 11pm, 1am, 3:30am, 5:30am")
  expect answerers(night, best_choice(night)) is "AABB" | "BBAA"
}

// Ana gets 6h15 and Ben 5h15, where one handover would give 5h15 and 4h45.
test "a second handover is used when it lengthens a stretch" {
  night = monday("{ana}; {ben}; works Tue 5am-5pm; log 11:30pm, 2:30am, 6:30am")
  expect answerers(night, best_choice(night)) == "ABA"
}

test "there's a choice for each number of bottles" {
  night = monday("{ana}; {ben}; log 11pm, 2am, 5am")
  found = choices(night, may_step_in: false)
  expect found.map(choice => Int(choice.bottles)) == [0, 1, 2, 3]
  expect answerers(night, found[0]) == "AAA"
}

test "a helper takes the feedings that would cut a parent's sleep short" {
  helper = "helper Jo; feeds bottle; visits Mon 10:15pm-6am"
  night = monday("{ana}; {ben}; {helper}; log 11pm, 2am, 4am, 7am breast-only")
  expect answerers(night, best_choice(night)) == "JJJA"
}

test "more than two handovers are used when the feedings call for them" {
  feedings = "10pm bottle-only, 1am breast-only, 4am bottle-only, 7am breast-only"
  night = monday("{ana}; {ben}; log {feedings}")
  best = best_choice(night)
  expect answerers(night, best) == "BABA"
  expect best.rota.shifts.size == 4
  expect best.rota.shifts.all(shift => shift.span.start % 30 == 0)
}

test "nobody gets a one-minute shift just to start their nap sooner" {
  short_night = "works Tue 2am-9am; sleeps 1am-2am; naps 8h"
  night = monday("{ana}; {ben}; {short_night}; log 8pm 5m bottle-only")
  expect best_choice(night).rota.shifts.all(shift => shift.span.start % 30 == 0)
}

test "feedings in one half hour that need different parents take stepping in" {
  night = monday("{ana}; {ben}; log 2:05am breast-only; log 2:10am bottle-only")
  expect choices(night, may_step_in: false).is_empty()
  expect best_choice(night, may_step_in: true).has_stepping_in
  expect best_choice(night, may_step_in: true).rota.shifts.size == 1
}

test "a handover may fall as a parent gets home, but the half hour is preferred" {
  kim = "parent Kim; feeds breast; works Mon 8pm-2:15am; sleeps 7am-8am; naps none"
  expect best_choice(monday("{ana}; {kim}; log 2:20am")).rota == shifts([(0, "2:15am"), (1, "8am")])
  expect best_choice(monday("{ana}; {kim}; log 2:40am")).rota == shifts([(0, "2:30am"), (1, "8am")])
}

test "a helper doesn't wait for the half hour to take over, or to hand back" {
  arriving = "helper Jo; feeds breast; visits Tue 2:15am-8am"
  expect best_choice(monday("{ana}; {arriving}; log {each("2:20am", "2:40am")}")).rota
    == shifts([(0, "2:15am"), (1, "8am")])

  leaving = "helper Jo; feeds breast; visits Mon 8pm-3:45am"
  expect best_choice(monday("{ana}; {leaving}; log 2am")).rota
    == shifts([(1, "3:45am"), (0, "8am")])
}

// No single change to the best rota with two handovers leads to this one.
test "a helper's arrival and leaving don't use up the handovers that are tried" {
  night = Night(
    family_file.parse("""
      night 9pm-8am
      parent Ana
      feeds breast, bottle
      parent Ben
      feeds bottle
      falls asleep in 20m
      works daily 5am-3pm
      helper Jo
      feeds bottle
      visits daily 1:30am-3:45am
      log 9:25pm, 11:55pm, 2:10am, 3:50am, 6:15am
      log 11:05pm, 1:25am, 4:25am, 6:30am
      log 9pm, 10:45pm, 1:40am, 5am, 7:05am
      """),
    :monday,
  )

  expect best_choice(night).rota.shifts.map(shift => "{shift.carer} {shift.span.text()}")
    == ["0 9pm-1:30am", "2 1:30am-3:45am", "1 3:45am-4:30am", "0 4:30am-8am"]
}

// The rest of this file tries every rota within the limits that README.md gives, and scores each
// one afresh. That's up to two handovers, or three if two of them are free.

fn is_natural(night: Night, time: Minute) -> Bool {
  time % 30 == 0 or night.family.people.any(person => {
    person.is_home(night.day, time) != person.is_home(night.day, time - 1)
  })
}

fn helper_comes_or_goes(night: Night, time: Minute) -> Bool {
  night.family.people.any(person => {
    person.role == :helper
      and person.is_home(night.day, time) != person.is_home(night.day, time - 1)
  })
}

// Whether the handover at this time is to a helper who arrives, or from one who leaves.
fn is_at_the_door(night: Night, rota: Rota, time: Minute) -> Bool {
  before = night.family.people[rota.carer_at(time - 1)]
  after = night.family.people[rota.carer_at(time)]
  (after.role == :helper and not after.is_home(night.day, time - 1))
    or (before.role == :helper and not before.is_home(night.day, time))
}

fn plain_cost(night: Night, rota: Rota, bottles: Size) -> Int {
  var each_night = bottles * bottle_cost
  for shift in rota.shifts[1..] {
    time = shift.span.start
    expect is_natural(night, time)
    if is_at_the_door(night, rota, time) { continue }
    each_night += handover_cost + if time % 30 == 0 { 0 } else { odd_time_cost }
  }

  each_night * night.family.logs.size + plain_weariness(night, rota)
}

fn plain_weariness(night: Night, rota: Rota) -> Int {
  var cost = 0
  for carer, person in night.family.people {
    if person.role == :parent { cost += outlook.best(night, rota, carer).weariness }
  }

  cost
}

fn expect_no_better(night: Night, found: [Choice], rota: Rota, may_step_in: Bool) {
  bottles = night.bottles_needed(rota) else return
  if not may_step_in and night.has_stepping_in(rota) { return }
  cost = plain_cost(night, rota, bottles)
  expect found.any(
    choice => choice.bottles == bottles
      and choice.kept_back <= night.kept_back(rota, bottles)
      and choice.cost <= cost
  )
}

// Every span that starts and ends at a natural time, or at an end of the night.
fn natural_spans(night: Night) -> List<Span> {
  Span { start: first, end: last } = night.family.hours
  var times = List<Minute>()
  for time in first..=last {
    if time == first or time == last or is_natural(night, time) { times.push(time) }
  }

  times.flat_map(start => times.filter(end => end > start).map(end => Span { start, end }))
}

fn every_post(described: Family) -> List<Post> {
  var found = List<Post>()
  for carer, adult in described.adults {
    found.push(Post { carer })
    for woken, other in described.adults {
      if described.feeding is not none and adult.skill == :bottle and other.skill != :bottle {
        found.push(Post { carer, wakes: woken })
      }
    }
  }

  found
}

// Takes the night with the most nights off, and then the most coming and going.
fn compare_with_every_rota(described: Family, may_step_in: Bool) {
  family = family_file.parse(described.file())
  week = Day.all.map(day => Night(family, day))
  night = week.max_by(each => {
    (described.adults.count(adult => adult.off.has(Int(each.day))), natural_spans(each).size)
  }) else panic("a week has nights")

  found = choices(night, may_step_in)
  for index, choice in found {
    expect night.bottles_needed(choice.rota) == choice.bottles
    expect may_step_in or not choice.has_stepping_in
    expect choice.cost == plain_cost(night, choice.rota, choice.bottles)
    expect choice.kept_back == night.kept_back(choice.rota, choice.bottles)
    expect found[..index].all(
      earlier => (earlier.bottles, -earlier.kept_back) < (choice.bottles, -choice.kept_back)
    )
  }

  posts = every_post(described)
  count = posts.size
  spans = natural_spans(night)
  for middle in spans {
    // The first or last shift may be empty, and a post may repeat, which leaves fewer handovers.
    for code in 0..count.pow(3) {
      var rota = Rota(family.hours.start)
      rota.extend(posts[code % count], middle.start)
      rota.extend(posts[code / count % count], middle.end)
      rota.extend(posts[code / count / count], family.hours.end)
      expect_no_better(night, found, rota, may_step_in)
    }

    for choice in found {
      for post in posts {
        expect_no_better(night, found, choice.rota.reassigned(middle, post), may_step_in)
      }
    }

    // Three handovers are tried too, if two of them are as a helper comes or goes.
    for last in spans.filter(span => span.start > middle.end and span.end == family.hours.end) {
      times = [middle.start, middle.end, last.start]
      if times.count(time => time > family.hours.start and helper_comes_or_goes(night, time)) < 2 {
        continue
      }

      for code in 0..count.pow(4) {
        var rota = Rota(family.hours.start)
        for index, end in [middle.start, middle.end, last.start, last.end] {
          rota.extend(posts[code / count.pow(index) % count], end)
        }

        if rota.shifts[1..].count(shift => not is_at_the_door(night, rota, shift.span.start)) < 2 {
          expect_no_better(night, found, rota, may_step_in)
        }
      }
    }
  }
}

test "no rota within the limits beats the search, and nor does reassigning a span" (seed: u64) {
  set_time_limit(120s)
  compare_with_every_rota(made_up.family(seed, 7 * 60), may_step_in: false)
  compare_with_every_rota(made_up.demanding_family(seed, 5 * 60), may_step_in: false)
}

test "no rota within the limits beats the search on a night with stepping in" (seed: u64) {
  set_time_limit(120s)
  compare_with_every_rota(made_up.demanding_family(seed, 5 * 60), may_step_in: true)
  compare_with_every_rota(made_up.passing_family(seed, 4 * 60), may_step_in: true)
}

test "no rota within the limits beats the search with settling shifts" (
  seed: u64,
  may_step_in: Bool,
) {
  set_time_limit(120s)
  compare_with_every_rota(made_up.family(seed, 5 * 60).with_feeding(seed), may_step_in)
  compare_with_every_rota(made_up.demanding_family(seed, 5 * 60).with_feeding(seed), may_step_in)
  compare_with_every_rota(made_up.settling_family(seed, 4 * 60), may_step_in)
}

test "no rota within the limits beats the search on a night off" (seed: u64, may_step_in: Bool) {
  set_time_limit(120s)
  compare_with_every_rota(made_up.family(seed, 5 * 60).with_nights_off(seed), may_step_in)
  compare_with_every_rota(made_up.settling_family(seed, 4 * 60).with_nights_off(seed), may_step_in)
}

test "no rota within the limits beats the search with helpers for part of the night" (
  seed: u64,
  may_step_in: Bool,
) {
  set_time_limit(120s)
  compare_with_every_rota(made_up.helped_family(seed, 6 * 60), may_step_in)
  compare_with_every_rota(made_up.helped_family(seed, 4 * 60).with_feeding(seed), may_step_in)
}

// This looks only at the parents' sleep, and knows nothing of what a handover costs.
test "the parents would never sleep better if a helper had the whole of a visit" (seed: u64) {
  set_time_limit(120s)
  night = Night(family_file.parse(made_up.helped_family(seed, 10 * 60).file()), :monday)
  best = choices(night, may_step_in: true).min_by(choice => choice.cost) else return
  for carer, person in night.family.people {
    if person.role == :parent { continue }
    for visit in clock.spans_where(minute => person.is_home(night.day, minute)) {
      helped = best.rota.reassigned(visit.within(night.family.hours) else continue, Post { carer })
      bottles = night.bottles_needed(helped) else panic("she's home for all of it")
      tie = (bottles - best.bottles) * bottle_cost * night.family.logs.size
      expect plain_weariness(night, best.rota) <= plain_weariness(night, helped) + tie
    }
  }
}
