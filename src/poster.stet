// Lays out a week's plan for the refrigerator door.
import unicode
import ./answering
import ./clock { Day, Length }
import ./forecast { Forecast }
import ./household { Household, Person }
import ./last_check
import ./night_plan { NightPlan }
import ./pumping
import ./rota { Shift }
import ./safety
import ./sleep

// One forecast for each person, in order, and each is right for this plan.
spec fn are_right(forecasts: [Forecast?], plan: NightPlan) -> Bool {
  forecasts.size == plan.night.family.people.size
    and every carer, expected in forecasts { forecast.is_right(expected, plan, carer) }
}

pub fn text(family: Household, week: [NightPlan]) -> Text {
  proved require every plan in week { plan.night.family == family }

  // For each night, and then for each person.
  forecasts =
    week.map(plan => List.filled_by(family.people.size, carer => forecast.of(plan, carer)))

  logged = family.logs.size.with_noun("logged night", "logged nights")
  var rows = List<List<Text>>()
  for index, plan in week {
    if index > 0 { rows.push([]) }
    rows.append(night_rows(plan, forecasts[index]))
  }

  [
    "WHO HAS THE BABY, {family.hours.text()} (tried against {logged})\n",
    unicode.format_table(rows, []),
    "LIKELY LONGEST SLEEP\n" + unicode.format_table(sleep_rows(family, week, forecasts), []),
    "REMEMBER\n" + reminders(family, week).map(line => "- {line}\n").join(""),
  ].join("\n")
}

spec fn says(row: [Text], name: Str, words: Str) -> Bool {
  row.size == 3 and row[1] == name and row[2] == words
}

// A parent who is there is told of their own nap and sleep, and anyone who pumps is told when.
spec fn tells(rows: [List<Text>], person: Person, forecast: Forecast?) -> Bool {
  expected = forecast else return true
  (person.role == :helper or any row in rows { says(row, person.name, sleep_text(expected)) })
    and (expected.likely.pumps.is_empty()
      or any row in rows { says(row, person.name, pumping_text(expected)) })
}

// The shifts come first, each beside its carer's name.
spec fn lists_shifts(rows: [List<Text>], people: [Person], shifts: [Shift]) -> Bool {
  rows.size >= shifts.size and every index, shift in shifts {
    people.get(shift.carer) is some(person)
      and says(rows[index], person.name, shift_text(people, shift))
  }
}

fn shift_text(people: [Person], shift: Shift) -> Text {
  claim if shift.wakes is some(woken) {
    people.get(woken) is some(nurse)
      and result == "ON DUTY {shift.span.text()}, wakes {nurse.name} to nurse"
  } else {
    result == "ON DUTY {shift.span.text()}"
  }

  woken = shift.wakes else return "ON DUTY {shift.span.text()}"
  "ON DUTY {shift.span.text()}, wakes {people[woken].name} to nurse"
}

// The day and its bottles run down the first column, beside the shifts, sleep and pumping.
fn night_rows(plan: NightPlan, forecasts: [Forecast?]) -> List<List<Text>> {
  proved require are_right(forecasts, plan)
  spec everyone = plan.night.family.people
  claim result.size >= 2
    and result[0].first() == "{plan.night.day.title} night"
    and result[1].first() == bottles(plan.bottles)

  claim lists_shifts(result, everyone, plan.rota.shifts)
  claim every carer, person in everyone { tells(result, person, forecasts[carer]) }

  people = plan.night.family.people
  var rows = List<List<Text>>()
  for index, shift in plan.rota.shifts {
    // The proof is close to its limit without this invariant and the one like it below.
    invariant rows.size == index and lists_shifts(rows, people, plan.rota.shifts[..index])

    rows.push(["", people[shift.carer].name, shift_text(people, shift)])
  }

  for carer, person in people {
    // Later rows leave the shifts as they are.
    invariant lists_shifts(rows, people, plan.rota.shifts)
    invariant every earlier in 0..carer { tells(rows, people[earlier], forecasts[earlier]) }

    expected = forecasts[carer] else continue
    if person.role == :parent { rows.push(["", person.name, sleep_text(expected)]) }
    if not expected.likely.pumps.is_empty() { rows.push(["", person.name, pumping_text(expected)]) }
  }

  rows.grow_to(2, [""])
  rows[0][0] = "{plan.night.day.title} night"
  rows[1][0] = bottles(plan.bottles)
  rows
}

fn pumping_text(expected: Forecast) -> Text {
  times = expected.likely.pumps.map(session => clock.time_text(session.start))
  "pumps around {times.join(", ")}"
}

fn sleep_text(expected: Forecast) -> Text {
  claim if expected.nap is some(nap) {
    result.starts_with("naps {nap.text()}, ")
  } else {
    not result.starts_with("naps")
  }

  claim if expected.likely.longest() is some(longest) {
    result.ends_with("best sleep about {longest.text()}")
  }

  nap = expected.nap.map(span => "naps {span.text()}, ") else ""
  longest = expected.likely.longest() else return "{nap}likely no sleep in these hours"
  "{nap}best sleep about {longest.text()}"
}

// A column for each night. Each person has a row of likely figures, and with two logs or more, a
// row of the worst below it.
fn sleep_rows(
  family: Household,
  week: [NightPlan],
  forecasts: [List<Forecast?>],
) -> List<List<Text>> {
  proved require forecasts.size == week.size and every index, plan in week {
    plan.night.family == family and are_right(forecasts[index], plan)
  }

  spec rows_each = if family.logs.size > 1 { 2 } else { 1 }
  claim result.size == 1 + rows_each * family.people.size
  claim every carer, person in family.people {
    shows(result[1 + rows_each * carer], person.name, forecasts, carer)
      and (rows_each == 1 or shows_worst(result[2 + rows_each * carer], forecasts, carer))
  }

  var rows: List<List<Text>> = [[""] + week.map(plan => plan.night.day.short_title())]
  for carer, person in family.people {
    invariant rows.size == 1 + rows_each * carer

    nights = forecasts.map(night => night[carer])
    rows.push([person.name] + nights.map(night => cell(night?.likely.longest_minutes())))
    if family.logs.size > 1 {
      rows.push(["  at worst"] + nights.map(night => cell(night?.worst_minutes)))
    }
  }

  rows
}

spec fn shows(row: [Text], name: Str, forecasts: [List<Forecast?>], carer: Size) -> Bool {
  row.size == 1 + forecasts.size and row[0] == name and every index, night in forecasts {
    night.get(carer) is some(expected)
      and row[1 + index] == cell(expected?.likely.longest_minutes())
  }
}

spec fn shows_worst(row: [Text], forecasts: [List<Forecast?>], carer: Size) -> Bool {
  row.size == 1 + forecasts.size and every index, night in forecasts {
    night.get(carer) is some(expected) and row[1 + index] == cell(expected?.worst_minutes)
  }
}

fn cell(minutes: Length?) -> Text { clock.length_text(minutes else return "-") }

fn reminders(family: Household, week: [NightPlan]) -> List<Text> {
  var lines: List<Text> = [
    "Feed the baby when the baby is hungry, whatever this sheet says.",
    "On duty? Sleep when the baby does. Off duty? Sleep out of earshot.",
    "Don't wake anyone just to hand over, and finish any feeding that you start.",
    "Leaving the house? First make sure that someone at home can hear the baby.",
  ]

  if week.any(plan => plan.rota.has_settling_shift()) {
    lines.push(
      "Woken to nurse? Go back to bed when the baby has fed. Whoever is on duty does the rest."
    )
  }

  for carer in 0..family.people.size { lines.append(pumping_reminders(family, week, carer)) }
  for carer in 0..family.people.size { lines.append(night_off_reminders(family, week, carer)) }
  used = week.sum(plan => plan.bottles)
  lines.push("This plan sets aside {used} of the week's {bottles(family.bottles_by(6))}.")
  keeping = days_keeping_a_bottle(week)
  if not keeping.is_empty() {
    lines.push("Keep 1 more bottle in the house on {days_text(keeping)}.")
  }

  for carer in 0..family.people.size { lines.append(bottle_warning(family, week, carer)) }
  for carer in 0..family.people.size { lines.append(step_in_warning(family, week, carer)) }
  lines
}

fn days_text(days: [Day]) -> Text { days.map(day => day.short_title()).join(", ") }

// The nights that need a bottle in the house besides their own, in the week's order.
fn days_keeping_a_bottle(nights: [NightPlan]) -> List<Day> {
  // The bottles that the sheet mentions are enough for the baby always to be fed.
  claim every plan in nights {
    NightPlan { night, rota, bottles: set_aside } = plan
    mentioned = set_aside + if result.has(night.day) { 1 } else { 0 }
    if safety.is_safe(night.family, night.day, rota, set_aside) {
      safety.can_always_feed(night.family, night.day, rota, mentioned)
    }
  } by {
    if safety.is_safe(plan.night.family, plan.night.day, plan.rota, plan.bottles) {
      safety.one_more_is_enough(plan.night.family, plan.night.day, plan.rota, plan.bottles)
    }
  }

  nights.filter(plan => plan.kept_back() > 0).map(plan => plan.night.day)
}

// What has become of a night that a parent asked to have off.
type Wish = granted | nobody_else | bottles_short

spec fn is_so(wish: Wish, plan: NightPlan, carer: Size) -> Bool {
  has_shift = any shift in plan.rota.shifts { shift.carer == carer }
  match wish {
    :granted => not has_shift
    :nobody_else => has_shift
      and plan.night.keeps_night_off(carer)
      and every shift in plan.rota.shifts {
        every minute in shift.span.start..shift.span.end {
          if shift.carer == carer { not plan.night.has_someone_free(minute) }
        }
      }
    :bottles_short => has_shift and plan.night.parents_giving_up.has(carer)
  }
}

fn wish_in(plan: NightPlan, carer: Size) -> Wish {
  if plan.rota.shifts.all(shift => shift.carer != carer) { return :granted }
  if plan.night.parents_giving_up.has(carer) { :bottles_short } else { :nobody_else }
}

// The days that one of this person's reminders about nights off lists, in the week's order.
fn days_off(family: Household, nights: [NightPlan], carer: Size, wish: Wish) -> List<Day> {
  require carer < family.people.size

  // Each night that was asked for is in just one of them, and what that says is so.
  claim if last_check.is_sound(family, nights) {
    every plan in nights {
      result.has(plan.night.day)
        == (family.people[carer].nights_off.has(plan.night.day) and is_so(wish, plan, carer))
    }
  }

  nights
    .filter(
      plan => family.people[carer].nights_off.has(plan.night.day) and wish_in(plan, carer) == wish
    )
    .map(plan => plan.night.day)
}

fn night_off_reminders(family: Household, week: [NightPlan], carer: Size) -> List<Text> {
  name = family.people[carer].name
  var lines = List<Text>()
  for wish in Wish.all {
    days = days_off(family, week, carer, wish)
    if days.is_empty() { continue }
    lines.push(match wish {
      :granted => "{name} has the night off on {days_text(days)}."
      :nobody_else => "{name} is needed on {days_text(days)} after all, as nobody else is free."
      :bottles_short => "{name} is needed on {days_text(days)} after all, as bottles are short."
    })
  }

  lines
}

fn step_in_warning(family: Household, week: [NightPlan], carer: Size) -> List<Text> {
  days = week
    .filter(plan => not answering.step_ins(plan.night, plan.rota, carer).is_empty())
    .map(plan => plan.night.day)

  if days.is_empty() { return [] }
  ["{family.people[carer].name} may have to step in on {days_text(days)}."]
}

// A night's bottles do for the logged feedings, but may leave none in the house for another.
fn bottle_warning(family: Household, week: [NightPlan], carer: Size) -> List<Text> {
  var days = List<Day>(), gone = 0
  for index, plan in week {
    stock = family.bottles_by(index) - gone
    if plan.night.runs_out(plan.rota, carer, stock) { days.push(plan.night.day) }
    gone += plan.bottles
  }

  if days.is_empty() { return [] }
  ["{family.people[carer].name} may run out of bottles on {days_text(days)}. Keep a spare."]
}

// The figures count on each of these rules, even where the likely night doesn't show it.
fn pumping_reminders(family: Household, week: [NightPlan], carer: Size) -> List<Text> {
  person = family.people[carer]
  routine = person.pumping else return []
  start = clock.time_text(family.hours.start)
  length = clock.length_text(routine.length)
  gap = clock.length_text(routine.gap)
  var rules: List<Text> = [
    "nurse or pump just before {start}. Pump for {length} after {gap} without either.",
  ]

  before_bed = person.bed.start - routine.length
  since = before_bed - pumping.recently
  if since >= family.hours.start
      and week.any(plan => sleep.off_duty_bedtime(plan.night, plan.rota, carer) is not none) {
    advice =
      "Pump at {clock.time_text(before_bed)}, unless you did either after {clock.time_text(since)}"
    rules.push("off duty at {clock.time_text(person.bed.start)}? {advice}.")
  }

  rules.map(rule => "{person.name}: {rule}")
}

fn bottles(count: Int) -> Text { count.with_noun("bottle", "bottles") }
