// Compares the printed sheet with a slow model, for small made-up families. The model works from
// the family's own description and calls none of the planner's code. Its night runs from 11pm to
// 2am, in six half-hour slots, and it counts minutes from 11pm.
import ./fallback { Uncovered }
import ./family_file
import ./poster
import ./week { TooFewBottles }

const slots = 6
const minutes = slots * 30
const days: List<Text> = ["Mon", "Tue", "Wed", "Thu", "Fri", "Sat", "Sun"]

type Slot = Int where 0 <= it < slots
type DayIndex = Int where 0 <= it < 7
type Stock = Int where 0 <= it <= 24
type Skill = breast | bottle | both

table Cry | word: Str {
  hungry  | ""
  nursing | "breast-only"
  formula | "bottle-only"
  fussy   | "settle"
}

table Lasting | minutes: Int {
  short       | 10
  full        | 30
  long        | 45
}

// Whole slots on one night, which are a parent's work or a helper's visit.
data Trip { day: DayIndex, first: Slot, more: Slot }
data Adult { skill: Skill, trip: Trip, pumps: Bool, is_slow: Bool, goes_to_bed_late: Bool }
data Event { slot: Slot, cry: Cry, lasting: Lasting }

data Family {
  first: Adult,
  second: Adult,
  helper: Adult?,
  logs: [[Event?; 2]; 3],
  bottles: Stock,
  more_on_friday: Stock,
}

fn clock_text(minute: Int) -> Text {
  "{((23 + minute / 60) % 24).zero_pad(2)}:{(minute % 60).zero_pad(2)}"
}

fn Event.start(self) -> Int { @slot * 30 }
fn Event.end(self) -> Int { @start() + @lasting.minutes }

fn Adult.delay(self) -> Int {
  if @is_slow { 20 } else { 0 }
}

fn Adult.bedtime(self) -> Int {
  if @goes_to_bed_late { 90 } else { 0 }
}

fn Family.adults(self) -> List<Adult> {
  if @helper is some(helper) { [@first, @second, helper] } else { [@first, @second] }
}

// The logs, without the wakings that would overlap.
fn Family.nights(self) -> List<List<Event>> {
  @logs.map(log => {
    var events = log.filter_map(event => event).sorted_by(event => event.slot)
    if events is [a, b] and b.start() < a.end() { events.truncate(1) }
    events
  })
}

fn Family.file(self) -> Text {
  var text = "night 11pm-2am\nbottles {@bottles}\nbottles {@more_on_friday} more Fri\n"
  for who, adult in @adults() {
    Trip { day, first, more } = adult.trip
    trip_day = days[if first < 2 { day } else { (day + 1) % 7 }]
    trip = "{trip_day} {clock_text(first * 30)}-{clock_text((first + more + 1) * 30)}"
    text += if who == 2 { "helper P2\nvisits {trip}\n" } else { "parent P{who}\nworks {trip}\n" }
    text += "feeds {if adult.skill == :both { "breast, bottle" } else { adult.skill.name }}\n"
    text += "sleeps {clock_text(adult.bedtime())}-2am\nfalls asleep in {adult.delay()}m\n"
    if adult.pumps { text += "pumps 15m after 80m\n" }
  }

  for log in @nights() {
    events = log.map(each => "{clock_text(each.start())} {each.lasting.minutes}m {each.cry.word}")
    text += "log {if log.is_empty() { "none" } else { events.join(", ") }}\n"
  }

  text
}

fn is_home(who: Int, adult: Adult, day: Int, minute: Int) -> Bool {
  Trip { first, more, .. } = adult.trip
  is_on_trip = day == adult.trip.day and first <= minute / 30 <= first + more
  is_on_trip == (who == 2)
}

fn nurses(adult: Adult, event: Event) -> Bool {
  adult.skill != :bottle and event.cry is :hungry | :nursing
}

// The bottles that a night takes, given who has each slot, or none if that isn't safe.
fn bottles_for(adults: [Adult], logs: [List<Event>], day: Int, on_duty: [Int]) -> Int? {
  if any slot, who in on_duty { not is_home(who, adults[who], day, slot * 30) } { return none }

  var most = if on_duty.any(who => adults[who].skill == :bottle) { 1 } else { 0 }
  for log in logs {
    var used = 0
    for event in log {
      who = on_duty[event.slot]
      if not is_home(who, adults[who], day, event.end() - 1) { return none }
      if event.cry == :fussy or nurses(adults[who], event) { continue }
      if event.cry == :nursing or adults[who].skill == :breast { return none }
      used += 1
    }

    most = max(most, used)
  }

  most
}

// Tries every way to give out the slots.
fn fewest_bottles(adults: [Adult], logs: [List<Event>], day: Int) -> Int? {
  List
    .filled_by(adults.size.pow(slots), code => code)
    .filter_map(code => {
      on_duty = List.filled_by(slots, slot => code / adults.size.pow(slot) % adults.size)
      bottles_for(adults, logs, day, on_duty)
    })
    .min()
}

// One night as the sheet gives it.
data Printed { bottles: Int, on_duty: List<Int>, naps: List<(Int, Int)?> }

fn minute_of(time: Str) -> Int {
  if time == "midnight" { return 60 }
  (hour, rest) = time[..time.size - 2].cut(':')
  (number(hour) + 1) % 12 * 60 + number(rest else "0")
}

fn number(digits: Str) -> Int { digits.to_int() else panic("not a number") }

fn times_after(label: Str, line: Str) -> (Int, Int)? {
  (from, to) = (try line.cut_text(label).1).cut(',').0.cut('-')
  (minute_of(from), minute_of(try to))
}

fn read_night(block: Str) -> Printed {
  lines = block.lines()
  var on_duty = List<Int>(), naps = List<(Int, Int)?>.filled(3, none)
  for line in lines {
    who = number((line.cut_text("  P").1 else continue)[..1])
    if times_after("naps ", line) is some(nap) { naps[who] = nap }
    (from, to) = times_after("ON DUTY ", line) else continue
    if from != on_duty.size * 30 or to % 30 != 0 { panic("a gap, an overlap or an odd time") }
    on_duty.grow_to(to / 30, who)
  }

  Printed { bottles: number(lines[1].cut(' ').0), on_duty, naps }
}

// Lives through a night a minute at a time.
fn longest_sleep(who: Int, adult: Adult, day: Int, night: Printed, log: [Event]) -> Int {
  bedtime = adult.bedtime()
  pumps_before_bed = night.on_duty[bedtime / 30] != who
  var emptied_at = 0, pumped_for = 0, lain = 0, longest = 0
  for minute in 0..minutes {
    task = log.first_where(each => {
      night.on_duty[each.slot] == who and each.start() <= minute < each.end()
    })

    is_due =
      minute >= emptied_at + 80 or (pumps_before_bed and minute >= bedtime - 15 >= emptied_at + 60)
    pumped_for = if adult.pumps and is_due and task is none { pumped_for + 1 } else { 0 }
    is_up = task is not none or pumped_for > 0 or not is_home(who, adult, day, minute)
    if pumped_for == 15 or (task is some(event) and nurses(adult, event)) {
      emptied_at = minute + 1
      pumped_for = 0
    }

    is_napping = night.naps[who] is some((from, to)) and from <= minute < to
    lain = if (minute >= bedtime or is_napping) and not is_up { lain + 1 } else { 0 }
    longest = max(longest, lain - adult.delay())
  }

  longest
}

fn length_text(length: Int) -> Text {
  if length < 60 { return "{length}m" }
  "{length / 60}h{if length % 60 == 0 { "" } else { (length % 60).zero_pad(2) }}"
}

fn sheet_for(file: Str) -> Text? {
  family = family_file.parse(file)
  planned = week.plan(family) catch e {
    match e {
      Uncovered(_) | TooFewBottles(_) => return none
    }
  }

  poster.text(family, planned)
}

fn Family.bottles_by(self, day: Int) -> Int {
  @bottles + if day >= 4 { @more_on_friday } else { 0 }
}

fn Family.has_safe_week(self) -> Bool {
  var used = 0
  for day in 0..7 {
    used += fewest_bottles(@adults(), @nights(), day) else return false
    if used > @bottles_by(day) { return false }
  }

  true
}

test "there's a sheet exactly when a safe week exists, and all that it says is so" (
  family: Family,
) {
  set_time_limit(120s)
  sheet = sheet_for(family.file())
  expect (sheet is not none) == family.has_safe_week()

  blocks = (sheet else return).split_text("\n\n").list()
  sleep_rows = blocks[8].lines()[2..].map(line => line.words().list())
  adults = family.adults()
  logs = family.nights()
  var used = 0
  for day in 0..7 {
    expect blocks[day + 1].starts_with(days[day])
    night = read_night(blocks[day + 1])
    expect night.on_duty.size == slots
    expect bottles_for(adults, logs, day, night.on_duty) == night.bottles
    used += night.bottles
    expect used <= family.bottles_by(day)

    for who, adult in adults {
      if night.naps[who] is some((from, to)) {
        expect every minute in from..to {
          night.on_duty[minute / 30] != who and is_home(who, adult, day, minute)
        }
      }

      is_here = any minute in 0..minutes { is_home(who, adult, day, minute) }
      lengths = logs.map(log => longest_sleep(who, adult, day, night, log)).sorted()
      expect sleep_rows[2 * who][day + 1] == if is_here { length_text(lengths[1]) } else { "-" }
      expect sleep_rows[2 * who + 1][day + 2] == if is_here { length_text(lengths[0]) } else { "-" }
    }
  }
}
