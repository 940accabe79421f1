// Checks the planner's answer against the model. Unlike the model, this calls the planner: `check`
// for the answer, and `reprinted` for the naps that would go with other shifts.
import ../clock { Day }
import ../duty { Night }
import ../fallback { Uncovered }
import ../family_file
import ../giving_way { TooFewBottles }
import ../made_up { Adult, Family, Period, days, time_text }
import ../night_plan { NightPlan }
import ../poster
import ../rota { Post, Rota }
import ../week
import ./living {
  Lived, Printed, can_always_feed, has_stepping_in, likely_sleep, live, minutes_without, stock_at,
}
import ./reader { read_night }
import ./rules { Tally, Watch, fewest_nights_stepping_in, giving_up, is_natural, refusal, tally_of }

fn period_text(period: Period) -> Text { "{time_text(period.from)}-{time_text(period.to)}" }

fn length_text(length: Int) -> Text {
  if length < 60 { return "{length}m" }
  "{length / 60}h{if length % 60 == 0 { "" } else { (length % 60).zero_pad(2) }}"
}

// What the sheet may say of an adult whose likely night is this one. If stretches tie for the
// longest, it may show any of them.
fn fair_notes(adult: Adult, nap: Period?, lived: Lived) -> List<List<Text>> {
  naps = nap.map(period => "naps {period_text(period)}, ") else ""
  best = lived.stretches.filter(sleep => sleep.to - sleep.from == lived.longest())
  var sleeps = best.map(sleep => "best sleep about {period_text(sleep)}")
  if sleeps.is_empty() { sleeps.push("likely no sleep in these hours") }

  pumps = lived.pumps.map(start => time_text(start))
  sleeps.map(sleep => {
    var notes = List<Text>()
    if not adult.is_helper { notes.push(naps + sleep) }
    if not pumps.is_empty() { notes.push("pumps around {pumps.join(", ")}") }
    notes
  })
}

fn check_shifts(family: Family, night: Printed) {
  var tally = Tally(family), until = family.hours.from
  for (watch, time) in night.shifts {
    expect time.from == until and time.from < time.to
    expect time.from == family.hours.from or is_natural(family, night.day, time.from)
    tally = tally.plus(tally_of(family, night.day, watch, time) else panic("an unsafe shift"))
    until = time.to
  }

  expect until == family.hours.to
  expect night.bottles == tally.bottles()
}

fn check_nap(family: Family, night: Printed, who: Int, nap: Period, lives: [Lived]) {
  adult = family.adults[who]
  expect not adult.is_helper and nap.to - nap.from <= adult.longest_nap
  expect nap.to + 30 <= adult.bed.from or adult.bed.to + 30 <= nap.from
  for minute in nap.from..nap.to {
    expect night.is_off_duty(who, minute)
    expect adult.is_home(night.day, minute)
  }

  expect lives.any(lived => lived.stretches.any(sleep => nap.has(sleep.from)))
}

// Returns this night's cells in the table, for the likely sleep and the worst.
fn check_sleep(family: Family, night: Printed, who: Int) -> (Text, Text) {
  adult = family.adults[who]
  if every minute in family.hours.from..family.hours.to { not adult.is_home(night.day, minute) } {
    expect night.notes[who].is_empty()
    return ("-", "-")
  }

  lives = family.logs.map(log => live(family, night, who, log))
  if night.naps[who] is some(nap) { check_nap(family, night, who, nap, lives) }

  likely = likely_sleep(family, night, who)
  likely_lives = lives.filter(lived => lived.longest() == likely)
  fair = likely_lives.flat_map(lived => fair_notes(adult, night.naps[who], lived))
  expect fair.has(night.notes[who])
  (length_text(likely), length_text(lives.map(lived => lived.longest()).sorted()[0]))
}

// Nobody who can't nurse is ever in an ordinary shift with no bottle in the house, unless the sheet
// warns them.
fn bottle_warning(family: Family, nights: [Printed], who: Int) -> Text? {
  if family.adults[who].skill != :bottle { return none }
  var risky = List<Text>()
  for index, night in nights {
    if minutes_without(family, night, stock_at(family, nights, index))
        .any(minute => night.on_duty(minute) == Watch { who }) {
      risky.push(days[night.day])
    }
  }

  if risky.is_empty() { return none }
  "- P{who} may run out of bottles on {risky.join(", ")}. Keep a spare."
}

fn check_reminders(family: Family, nights: [Printed], block: Str) {
  // The second and third would leave nobody to hear the baby, if it weren't for the fourth.
  var expected: List<Text> = [
    "- Feed the baby when the baby is hungry, whatever this sheet says.",
    "- On duty? Sleep when the baby does. Off duty? Sleep out of earshot.",
    "- Don't wake anyone just to hand over, and finish any feeding that you start.",
    "- Leaving the house? First make sure that someone at home can hear the baby.",
  ]

  if nights.any(night => night.has_settling_shift()) {
    expected.push(
      "- Woken to nurse? Go back to bed when the baby has fed. Whoever is on duty does the rest."
    )
  }

  for who, adult in family.adults {
    routine = adult.pumping else continue
    first = "nurse or pump just before {time_text(family.hours.from)}"
    again = "Pump for {length_text(routine.length)} after {length_text(routine.gap)} without either"
    expected.push("- P{who}: {first}. {again}.")

    start = adult.bed.from - routine.length
    if start - 60 >= family.hours.from
        and nights.any(night => night.is_off_duty(who, adult.bed.from)) {
      early = "Pump at {time_text(start)}, unless you did either after {time_text(start - 60)}"
      expected.push("- P{who}: off duty at {time_text(adult.bed.from)}? {early}.")
    }
  }

  for who, adult in family.adults {
    var free = List<Text>(), alone = List<Text>(), short = List<Text>()
    for night in nights.filter(night => adult.off.has(night.day)) {
      if not night.has_shift(who) {
        free.push(days[night.day])
      } else if adult.given_up.has(night.day) {
        short.push(days[night.day])
      } else {
        alone.push(days[night.day])
      }
    }

    if not free.is_empty() {
      expected.push("- P{who} has the night off on {free.join(", ")}.")
    }

    for (needed, reason) in [(alone, "nobody else is free"), (short, "bottles are short")] {
      if needed.is_empty() { continue }
      expected.push("- P{who} is needed on {needed.join(", ")} after all, as {reason}.")
    }
  }

  used = nights.sum(night => night.bottles)
  total = family.bottles_by(6).with_noun("bottle", "bottles")
  expected.push("- This plan sets aside {used} of the week's {total}.")
  keeping = nights
    .filter(night => not can_always_feed(family, night, night.bottles))
    .map(night => days[night.day])
  if not keeping.is_empty() {
    expected.push("- Keep 1 more bottle in the house on {keeping.join(", ")}.")
  }

  for who in 0..family.adults.size {
    if bottle_warning(family, nights, who) is some(warning) { expected.push(warning) }
  }

  for who in 0..family.adults.size {
    called = nights.filter(night => night.steps_in(family, who)).map(night => days[night.day])
    if not called.is_empty() {
      expected.push("- P{who} may have to step in on {called.join(", ")}.")
    }
  }

  expect block.lines()[1..].join("\n") == expected.join("\n")
}

pub fn check_sheet(family: Family, sheet: Str) -> List<Printed> {
  blocks = sheet.split_text("\n\n").list()
  expect blocks.size == 10
  expect blocks[0].contains(
    ", {period_text(family.hours)} (tried against {family.logs.size} logged"
  )

  nights =
    List.filled_by(7, night => read_night(family.day_of(night), blocks[night + 1], blocks[9]))
  var used = 0
  for index, night in nights {
    expect blocks[index + 1].starts_with(days[night.day])
    check_shifts(family, night)
    used += night.bottles
    expect used <= family.bottles_by(index)
    expect can_always_feed(family, night, stock_at(family, nights, index))

    // The same goes for a family that uses by day every bottle that the sheet doesn't mention.
    mentioned = night.bottles + if night.keeps_one_more { 1 } else { 0 }
    expect mentioned <= stock_at(family, nights, index)
    expect can_always_feed(family, night, mentioned)
  }

  var rows: List<Text> = [nights.map(night => days[night.day]).join(" ")]
  for who in 0..family.adults.size {
    cells = nights.map(night => check_sleep(family, night, who))
    rows.push("P{who} " + cells.map(cell => cell.0).join(" "))
    if family.logs.size > 1 { rows.push("at worst " + cells.map(cell => cell.1).join(" ")) }
  }

  expect blocks[8].lines()[1..].map(line => line.words().list().join(" ")) == rows
  check_reminders(family, nights, blocks[9])
  nights
}

// The same night with other shifts. The model has no way to choose naps, so it asks for a sheet.
fn reprinted(family: Family, night: Printed, shifts: [(Watch, Period)], bottles: Int) -> Printed {
  household = family_file.parse(family.file())
  var rota = Rota(household.hours.start)
  for (watch, time) in shifts {
    rota.extend(Post { carer: watch.who, wakes: watch.nurse }, time.to - 12 * 60)
  }

  plan = NightPlan { night: Night(household, Day.all[night.day]), rota, bottles }
  blocks = poster.text(household, [plan]).split_text("\n\n").list()
  read_night(night.day, blocks[1], blocks[3])
}

// The shifts with the two parents swapped, if that's called for after the `earlier` nights.
fn due_swap(family: Family, earlier: [Printed], night: Printed) -> List<(Watch, Period)>? {
  parents = List<Int>
    .filled_by(family.adults.size, who => who)
    .filter(who => not family.adults[who].is_helper)
  if parents.size != 2 or night.has_settling_shift() { return none }
  if parents.any(who => family.adults[who].off.has(night.day)) { return none }
  totals = parents.map(who => earlier.sum(past => likely_sleep(family, past, who)))
  if totals[0] == totals[1] { return none }
  behind = if totals[0] < totals[1] { 0 } else { 1 }

  shifts = night.shifts.map(
    ((Watch { who, .. }, time)) => (
      Watch { who: if parents.has(who) { parents.sum() - who } else { who } },
      time,
    )
  )
  var tally = Tally(family)
  for (watch, time) in shifts {
    tally = tally.plus(try tally_of(family, night.day, watch, time))
  }

  is_allowed = tally.bottles() <= night.bottles
    and earlier.sum(past => past.bottles) + tally.stock() <= family.bottles_by(earlier.size)
    and (has_stepping_in(family, night) or not tally.has_stepping_in)
  if not is_allowed { return none }

  swapped = reprinted(family, night, shifts, tally.bottles())
  before = parents.map(who => likely_sleep(family, night, who))
  after = parents.map(who => likely_sleep(family, swapped, who))
  is_fair = every rank in 0..2 { before.sorted()[rank] - after.sorted()[rank] <= 30 }
  if is_fair and after[behind] > before[behind] { shifts } else { none }
}

// Returns the nights on the sheet, or none if the family was rightly refused.
pub fn check(asked: Family) -> List<Printed>? {
  household = family_file.parse(asked.file())

  // No night off decides whether there's a plan, or the reason that's given.
  expected = refusal(asked.without_nights_off())
  planned = week.plan(household) catch e {
    expect expected == match e {
      Uncovered(gap) => :uncovered(Int(gap.day), 12 * 60 + gap.minute, gap.obstacle)
      TooFewBottles(lack) => :too_few_bottles(Int(lack.day), lack.needed, lack.available)
    }

    return none
  }

  expect expected is none
  family = giving_up(asked)
  nights = check_sheet(family, poster.text(household, planned))

  // Stepping in is a last resort.
  expect nights.count(night => has_stepping_in(family, night)) == fewest_nights_stepping_in(family)

  // No parent is left behind when a swap would help.
  for index, night in nights { expect due_swap(family, nights[..index], night) is none }

  // And no night is changed in any other way.
  if family.adults.count(adult => not adult.is_helper) > 1 {
    blocks = poster.text(household, week.most_restful(household)).split_text("\n\n").list()
    for index, night in nights {
      unswapped = read_night(night.day, blocks[index + 1], blocks[9])
      expect night.shifts == (due_swap(family, nights[..index], unswapped) else unswapped.shifts)
    }
  }

  nights
}

pub fn check_with_fewest_bottles(described: Family) {
  var family = Family { ..described, bottles: 0 }
  while refusal(family) is :too_few_bottles(_, needed, _) {
    _ = check(Family { ..family, bottles: needed - 1 })
    family.bottles = needed
  }

  _ = check(family)
}
