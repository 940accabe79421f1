// Made-up families, and the files that they would write. The descriptions share no code with the
// planner, and count minutes another way: from the midnight that begins the night's day.
import random { Rng }
import ./clock { Day }
import ./family_file

const noon = 12 * 60
const whole_day = 24 * 60

pub const days: List<Text> = ["Mon", "Tue", "Wed", "Thu", "Fri", "Sat", "Sun"]

pub data Period { from: Int, to: Int }

pub fn Period.has(self, minute: Int) -> Bool { @from <= minute < @to }

pub table Cry | word: Str {
  hungry      | ""
  nursing     | "breast-only"
  formula     | "bottle-only"
  fussy       | "settle"
}

pub data Event { time: Period, cry: Cry }

// The same hours on `nights` nights in a row. Monday is day 0.
pub data Trip { first_day: Int, nights: Int, time: Period }

pub type Skill = breast | bottle | both

pub data Routine { length: Int, gap: Int }

pub data Adult {
  is_helper: Bool,
  skill: Skill,
  bed: Period,
  delay: Int,
  longest_nap: Int,
  pumping: Routine?,
  work: List<Trip>,
  visits: List<Trip>,
  off: List<Int> = [],       // The days of their nights off, in any order and perhaps repeated.
  given_up: List<Int> = [],  // Those of them that the model finds too few bottles for.
}

pub data Family {
  hours: Period,
  first_day: Int,
  adults: List<Adult>,
  logs: List<List<Event>>,
  bottles: Int,
  deliveries: List<(Int, Int)>,  // The day, and the number of bottles.
  writes_24_hours: Bool,
  feeding: Int? = none,  // How long a feeding takes, if the file says.
}

// Hours can spill into the night before or after, even across the end of the week.
fn Trip.has(self, day: Int, minute: Int) -> Bool {
  any shift in -1..=1 {
    (day + shift - @first_day + 14) % 7 < @nights and @time.has(minute - shift * whole_day)
  }
}

pub fn Adult.is_home(self, day: Int, minute: Int) -> Bool {
  if @is_helper and not @visits.any(trip => trip.has(day, minute)) { return false }
  not @work.any(trip => trip.has(day, minute))
}

pub fn Adult.keeps_night_off(self, day: Int) -> Bool { @off.has(day) and not @given_up.has(day) }

pub fn Family.day_of(self, night: Int) -> Int { (@first_day + night) % 7 }

pub fn Family.bottles_by(self, night: Int) -> Int {
  var total = @bottles
  for earlier in 0..=night {
    total += @deliveries.sum(((day, count)) => if day == @day_of(earlier) { count } else { 0 })
  }

  total
}

// Most families keep to a coarse `grain`, so that one thing often starts just as another ends.
type Dice { rng: Rng, grain: Int }

fn Dice.one_in(edit self, count: Int) -> Bool { @rng.below(count) == 0 }

fn Dice.pick<T: Copy>(edit self, items: [T]) -> T { items[@rng.below(items.size)] }

// `low`, or a whole number of grains more, up to `high`.
fn Dice.minutes(edit self, low: Int, high: Int) -> Int {
  low + @rng.below((high - low) / @grain + 1) * @grain
}

fn Dice.hours(edit self, longest: Int) -> Period {
  from = if @one_in(4) { @minutes(noon, 35 * 60) } else { @minutes(18 * 60, 24 * 60) }
  Period { from, to: min(from + @minutes(60, longest), noon + whole_day) }
}

fn Dice.trip(edit self, hours: Period) -> Trip {
  from = @minutes(hours.from - 120, hours.to)
  length = if @one_in(8) { @minutes(30, whole_day) } else { @minutes(30, 300) }
  time = Period { from, to: from + length }
  Trip { first_day: @rng.below(7), nights: @pick([1, 1, 2, 5, 7]), time }
}

fn Dice.bed(edit self, hours: Period) -> Period {
  if @one_in(4) { return Period { from: 21 * 60, to: 32 * 60 } }
  from = @minutes(max(hours.from - 60, noon), hours.to - 30)
  Period { from, to: @minutes(from + 30, noon + whole_day) }
}

fn Dice.adult(edit self, hours: Period, is_helper: Bool) -> Adult {
  routine = Routine { length: @pick([1, 15, 20, 30, 70]), gap: @minutes(30, 300) }
  Adult {
    is_helper,
    skill: @pick([Skill.breast, :bottle, :bottle, :both, :both]),
    bed: @bed(hours),
    delay: @pick([0, 1, 15, 30, 45]),
    longest_nap: if is_helper { 0 } else { @pick([0, 20, 45, 90, 90, 240]) },
    pumping: if @one_in(2) { routine } else { none },
    work: List.filled_by(@pick([0, 0, 1, 1, 2]), _ => @trip(hours)),
    visits: List.filled_by(if is_helper { @pick([1, 2]) } else { 0 }, _ => @trip(hours)),
  }
}

// The last waking may run past the end of the night, but not past noon.
fn Dice.log(edit self, hours: Period, most: Int) -> List<Event> {
  spacing = (hours.to - hours.from) * 3 / 4
  var events = List<Event>(), from = @minutes(hours.from, hours.from + spacing)
  while from < hours.to and events.size < most {
    to = min(from + @pick([1, 10, 30, 30, 45, 90]), noon + whole_day)
    cry = @pick([Cry.hungry, :hungry, :hungry, :hungry, :fussy, :fussy, :nursing, :formula])
    events.push(Event { time: Period { from, to }, cry })
    free = to.round_up(@grain)
    from = if @one_in(6) { to } else { @minutes(free, free + spacing / 2) }
  }

  events
}

// One to three adults and one to four logs, with a night of up to `longest` minutes.
pub fn family(seed: u64, longest: Int) -> Family {
  var dice = Dice { rng: random.new(seed), grain: 30 }
  dice.grain = dice.pick([30, 30, 5, 1])
  hours = dice.hours(longest)
  count = dice.pick([1, 2, 2, 2, 3, 3, 3])
  var adults = List.filled_by(count, who => dice.adult(hours, who > 0 and dice.one_in(5 - who)))
  dice.rng.shuffle(edit adults)

  Family {
    hours,
    first_day: dice.rng.below(7),
    adults,
    logs: List.filled_by(dice.pick([1, 2, 3, 4]), _ => dice.log(hours, dice.pick([0, 2, 3, 4]))),
    bottles: dice.rng.below(dice.pick([3, 12, 30])),
    deliveries: List.filled_by(dice.rng.below(4), _ => (dice.rng.below(7), dice.rng.below(8))),
    writes_24_hours: dice.one_in(2),
  }
}

// A parent who only nurses and one who only gives bottles, with a baby who often needs one of them
// in particular. That takes many handovers, and sometimes stepping in.
pub fn demanding_family(seed: u64, longest: Int) -> Family {
  var dice = Dice { rng: random.new(seed), grain: 5 }
  hours = Period { from: 20 * 60, to: 20 * 60 + longest }
  adults =
    [Skill.breast, :bottle].map(skill => Adult { ..dice.adult(hours, false), skill, work: [] })
  logs = List.filled_by(dice.pick([2, 3, 4]), _ => {
    dice.log(hours, 6).map(event => Event { ..event, cry: dice.pick(Cry.all) })
  })

  nightly = dice.pick([1, 2, 3])
  deliveries = List.filled_by(7, day => (day, nightly))
  Family { hours, first_day: 0, adults, logs, bottles: 0, deliveries, writes_24_hours: false }
}

// Three adults who leave and come back in the middle of logged wakings, often one just as another
// does. They may be back before the waking is over.
pub fn passing_family(seed: u64, longest: Int) -> Family {
  var dice = Dice { rng: random.new(seed), grain: 5 }
  hours = Period { from: 20 * 60, to: 20 * 60 + longest }
  logs = List.filled_by(dice.pick([1, 2, 3]), _ => dice.log(hours, 4))
  longest_waking = logs.flat_map(log => log).max_by(event => event.time.to - event.time.from)?.time
    else panic("a log has a waking")
  moments = List.filled_by(dice.pick([1, 2]), _ => {
    dice.minutes(longest_waking.from + 5, max(longest_waking.to, longest_waking.from + 5))
  })

  adults = List.filled_by(3, who => {
    // The first leaves at one of those moments, the second gets home, and the third does either.
    work = List.filled_by(dice.pick([1, 1, 1, 2]), _ => {
      length = dice.pick([10, 20, 120])
      from = dice.pick(moments) - [0, length, dice.pick([0, length])][who]
      time = Period { from, to: from + length }
      Trip { first_day: dice.rng.below(7), nights: dice.pick([5, 7, 7, 7]), time }
    })

    always_here = Trip {
      first_day: 0,
      nights: 7,
      time: Period { from: noon, to: noon + whole_day },
    }

    is_helper = who == 2 and not dice.one_in(4)
    Adult {
      ..dice.adult(hours, is_helper),
      work,
      visits: if is_helper { [always_here] } else { [] },
    }
  })

  bottles = dice.rng.below(dice.pick([12, 30]))
  Family { hours, first_day: 0, adults, logs, bottles, deliveries: [], writes_24_hours: false }
}

// Two parents who differ in at most a few ways, and sometimes a helper.
pub fn alike_family(seed: u64, longest: Int) -> Family {
  var dice = Dice { rng: random.new(seed), grain: 5 }
  hours = Period { from: 20 * 60, to: 20 * 60 + longest }
  first = Adult { ..dice.adult(hours, false), skill: dice.pick([Skill.bottle, :both]), work: [] }
  other = dice.adult(hours, false)
  second = Adult {
    ..first,
    skill: dice.pick([first.skill, other.skill]),
    delay: first.delay + dice.pick([0, 5, 30, 31]),
    longest_nap: other.longest_nap,
    work: if dice.one_in(3) { other.work } else { [] },
  }

  var adults: List<Adult> = [first, second]
  if dice.one_in(3) { adults.push(dice.adult(hours, true)) }
  dice.rng.shuffle(edit adults)
  logs = List.filled_by(dice.pick([1, 2, 3]), _ => dice.log(hours, 3))
  bottles = dice.rng.below(30)
  Family {
    hours,
    first_day: dice.rng.below(7),
    adults,
    logs,
    bottles,
    deliveries: [],
    writes_24_hours: false,
  }
}

// One or two parents, and helpers who come for part of each night, often off the half hour.
pub fn helped_family(seed: u64, longest: Int) -> Family {
  var dice = Dice { rng: random.new(seed), grain: 15 }
  hours = Period { from: 21 * 60, to: 21 * 60 + longest }
  adults = List.filled_by(dice.pick([2, 3, 3]), who => {
    is_helper = who == 1 or (who == 2 and dice.one_in(3))
    adult = Adult { ..dice.adult(hours, is_helper), bed: hours }
    visits = adult.visits.map(_ => {
      from = dice.minutes(hours.from, hours.to - 60)
      Trip { first_day: 0, nights: 7, time: Period { from, to: dice.minutes(from + 30, hours.to) } }
    })

    Adult { ..adult, visits, work: if who == 0 { [] } else { adult.work } }
  })

  logs = List.filled_by(dice.pick([1, 2, 3]), _ => dice.log(hours, 4))
  Family { hours, first_day: 0, adults, logs, bottles: 30, deliveries: [], writes_24_hours: false }
}

// The same family, with a length for its feedings. One often ends just as someone comes or goes.
pub fn Family.with_feeding(self, seed: u64) -> Family {
  var dice = Dice { rng: random.new(~seed), grain: 5 }
  Family { ..self, feeding: dice.pick([1, 5, 10, 10, 15, 20, 20, 30, 45]) }
}

// The same family, with nights off for its parents. Two may have the same night.
pub fn Family.with_nights_off(self, seed: u64) -> Family {
  var dice = Dice { rng: random.new(seed ^ 0xff), grain: 5 }
  var made = copy self
  for edit adult in made.adults {
    if adult.is_helper { continue }
    adult.off = List.filled_by(dice.pick([0, 1, 1, 2, 4]), _ => dice.rng.below(7))
  }

  made
}

pub fn Family.without_nights_off(self) -> Family {
  Family { ..self, adults: @adults.map(adult => Adult { ..adult, off: [] }) }
}

// Adults who come and go, of whom one can nurse and one can't, with feedings that are mostly short
// and a baby who often wants to nurse. That calls for settling shifts.
pub fn settling_family(seed: u64, longest: Int) -> Family {
  var dice = Dice { rng: random.new(~seed), grain: 5 }
  var made = Family { ..passing_family(seed, longest), feeding: dice.pick([5, 10, 20]) }
  var skills: List<Skill> = [:bottle, dice.pick([Skill.breast, :both]), dice.pick(Skill.all)]
  dice.rng.shuffle(edit skills)
  for who, edit adult in made.adults {
    adult.skill = skills[who]
    if dice.one_in(3) { adult.work = [] }
    if not dice.one_in(3) { adult.bed.from = min(adult.bed.from, made.hours.from) }
  }

  for edit log in made.logs {
    for edit event in log {
      if dice.one_in(3) { event.cry = :nursing }
    }
  }

  made
}

// Parents of whom only the first can nurse, with too few bottles for many nights off.
pub fn short_family(seed: u64) -> Family {
  var made = alike_family(seed, 4 * 60)
  for who, edit adult in made.adults {
    adult.skill = if who == 0 { :both } else { :bottle }
    adult.is_helper = false
    adult.visits = []
  }

  Family { ..made, bottles: made.bottles % 8 }.with_nights_off(seed)
}

pub fn time_text(minute: Int) -> Text {
  if minute % whole_day == 0 { return "midnight" }
  if minute % whole_day == noon { return "noon" }
  hour = minute / 60 % 24
  past = if minute % 60 == 0 { "" } else { ":{(minute % 60).zero_pad(2)}" }
  "{if hour % 12 == 0 { 12 } else { hour % 12 }}{past}{if hour < 12 { "am" } else { "pm" }}"
}

// The times on one line. If they're all from 10:00 to 12:59, they need their am or pm.
fn Family.times(self, minutes: [Int]) -> List<Text> {
  if not @writes_24_hours or minutes.all(minute => 10 <= minute / 60 % 24 <= 12) {
    return minutes.map(minute => time_text(minute))
  }

  minutes.map(minute => "{(minute / 60 % 24).zero_pad(2)}:{(minute % 60).zero_pad(2)}")
}

fn Family.period(self, period: Period) -> Text { @times([period.from, period.to]).join("-") }

fn Family.trip(self, trip: Trip) -> Text {
  first = trip.first_day + trip.time.from / whole_day
  last = if trip.nights == 1 { "" } else { "-{days[(first + trip.nights - 1) % 7]}" }
  "{days[first % 7]}{last} {@period(trip.time)}"
}

// A line is left out if it would only say what README.md gives as the default.
fn Family.lines_about(self, adult: Adult) -> Text {
  var text = "feeds {if adult.skill == :both { "breast, bottle" } else { adult.skill.name }}\n"
  if @period(adult.bed) != "9pm-8am" { text += "sleeps {@period(adult.bed)}\n" }
  if adult.delay != 15 { text += "falls asleep in {adult.delay}m\n" }
  if not adult.is_helper and adult.longest_nap != 90 {
    text += if adult.longest_nap == 0 { "naps none\n" } else { "naps {adult.longest_nap}m\n" }
  }

  if adult.pumping is some(routine) { text += "pumps {routine.length}m after {routine.gap}m\n" }
  for trip in adult.work { text += "works {@trip(trip)}\n" }
  for some_days in adult.off.chunks(2) {
    text += "off {some_days.map(day => days[day]).join(", ")}\n"
  }

  for trip in adult.visits { text += "visits {@trip(trip)}\n" }
  text
}

// The adults are called P0, P1 and P2.
pub fn Family.file(self) -> Text {
  var text = "night {@period(@hours)}\n"
  if @first_day != 0 { text += "week starts {days[@first_day]}\n" }
  if @bottles != 0 { text += "bottles {@bottles}\n" }
  if @feeding is some(length) { text += "feeding takes {length}m\n" }
  for (day, count) in @deliveries { text += "bottles {count} more {days[day]}\n" }
  for who, adult in @adults {
    text += "{if adult.is_helper { "helper" } else { "parent" }} P{who}\n{@lines_about(adult)}"
  }

  for log in @logs {
    starts = @times(log.map(event => event.time.from))
    events = List.filled_by(log.size, index => {
      Event { time, cry } = log[index]
      "{starts[index]} {time.to - time.from}m {cry.word}"
    })

    text += "log {if log.is_empty() { "none" } else { events.join(", ") }}\n"
  }

  text
}

test "a made-up family's file says who is home, and how many bottles there are" (seed: u64) {
  described = family(seed, whole_day)
  parsed = family_file.parse(described.file())
  for night in 0..7 {
    day = described.day_of(night)
    expect parsed.first_day.plus(night) == Day.all[day]
    expect parsed.bottles_by(night) == described.bottles_by(night)
    for who, adult in described.adults {
      expect every minute in 0..whole_day {
        parsed.people[who].is_home(Day.all[day], minute) == adult.is_home(day, noon + minute)
      }
    }
  }
}
