// Lays out a week's plan for the refrigerator door.
import unicode
import ./clock { Length }
import ./forecast { Forecast }
import ./household { Household, Person }
import ./week { NightPlan }

pub fn text(family: Household, week: [NightPlan]) -> Text {
  // For each night, and then for each person.
  forecasts =
    week.map(plan => List.filled_by(family.people.size, carer => forecast.of(plan, carer)))

  logged = family.logs.size.with_noun("logged night", "logged nights")
  var rows = List<List<Text>>()
  for index, plan in week {
    if index > 0 { rows.push([]) }
    rows.append(night_rows(plan, forecasts[index]))
  }

  [
    "WHO HAS THE BABY, {family.hours.text()} (tried against {logged})\n",
    unicode.format_table(rows, []),
    "LIKELY LONGEST SLEEP\n" + sleep_table(family, week, forecasts),
    "REMEMBER\n" + reminders(family, week).map(line => "- {line}\n").join(""),
  ].join("\n")
}

// The day and its bottles run down the first column, beside the shifts, sleep and pumping.
fn night_rows(plan: NightPlan, forecasts: [Forecast?]) -> List<List<Text>> {
  people = plan.night.family.people
  var rows = List<List<Text>>()
  for shift in plan.rota.shifts {
    rows.push(["", people[shift.carer].name, "ON DUTY {shift.span.text()}"])
  }

  for carer, person in people {
    expected = forecasts[carer] else continue
    if person.role == :parent { rows.push(["", person.name, sleep_text(expected)]) }
    pumps = expected.likely.pumps.map(session => clock.time_text(session.start))
    if not pumps.is_empty() {
      rows.push(["", person.name, "pumps around {pumps.join(", ")}"])
    }
  }

  rows.grow_to(2, [""])
  rows[0][0] = "{plan.night.day.title} night"
  rows[1][0] = bottles(plan.bottles)
  rows
}

fn sleep_text(expected: Forecast) -> Text {
  nap = expected.nap.map(span => "naps {span.text()}, ") else ""
  longest = expected.likely.longest() else return "{nap}likely no sleep in these hours"
  "{nap}best sleep about {longest.text()}"
}

fn sleep_table(family: Household, week: [NightPlan], forecasts: [List<Forecast?>]) -> Text {
  var rows: List<List<Text>> = [[""] + week.map(plan => "{plan.night.day.title[..3]}")]
  for carer, person in family.people {
    nights = forecasts.map(night => night[carer])
    rows.push([person.name] + nights.map(night => cell(night?.likely.longest_minutes())))
    if family.logs.size > 1 {
      rows.push(["  at worst"] + nights.map(night => cell(night?.worst_minutes)))
    }
  }

  unicode.format_table(rows, [])
}

fn cell(minutes: Length?) -> Text { clock.length_text(minutes else return "-") }

fn reminders(family: Household, week: [NightPlan]) -> List<Text> {
  var lines: List<Text> = [
    "Feed the baby when the baby is hungry, whatever this sheet says.",
    "On duty? Sleep when the baby does. Off duty? Sleep out of earshot.",
    "Don't wake anyone just to hand over, and finish any feeding that you start.",
  ]

  lines.append(family.people.flat_map(person => pumping_reminder(person, family)))
  used = week.sum(plan => plan.bottles)
  lines + ["This plan sets aside {used} of the week's {bottles(family.bottles_by(6))}."]
}

fn pumping_reminder(person: Person, family: Household) -> List<Text> {
  routine = person.pumping else return []
  start = clock.time_text(family.hours.start)
  length = clock.length_text(routine.length)
  gap = clock.length_text(routine.gap)
  [
    "{person.name}: nurse or pump just before {start}. Pump for {length} after {gap} without either.",
  ]
}

fn bottles(count: Int) -> Text { count.with_noun("bottle", "bottles") }
