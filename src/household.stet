// What a family tells us: who they are, when they're home, their bottles and their log.
import ./clock { Day, Length, Minute, Span, day_minutes }

// What one waking of the baby calls for. Either breast or bottle will do for a `feed`.
pub table Need | word: Str {
  feed         | "feed"
  breast_only  | "breast-only"
  bottle_only  | "bottle-only"
  settle       | "settle"
}

pub data Waking { span: Span, need: Need }

// The wakings of one recent night, each of which is over before the next begins.
pub type Log = List<Waking>
  where every later, waking in it {
    every earlier in 0..later { it[earlier].span.end <= waking.span.start }
  }

pub type Role = parent | helper

// How an adult can feed the baby.
pub type Feeds = breast | bottle | both

// A session of `length` is due once `gap` has passed without nursing or pumping.
pub data Pumping { length: Length, gap: Length } where length > 0, gap > 0

// Hours that come around every week. They begin `start` minutes after the midnight that begins
// `day`, and may run into the next day.
pub data WeeklyHours { day: Day, start: Length, length: Length }

// If `until` isn't later in the day than `from`, the hours end on the next day.
pub fn WeeklyHours.new(day: Day, from: Minute, until: Minute) -> WeeklyHours {
  // They start and end at those times of day, and last for no more than one.
  claim result.day == day and result.start < day_minutes and result.length > 0
  claim (result.start + 12 * 60 - from) % day_minutes == 0
  claim (result.start + result.length + 12 * 60 - until) % day_minutes == 0

  start = (from + day_minutes / 2) % day_minutes
  WeeklyHours { day, start, length: (until - from - 1).floor_mod(day_minutes) + 1 }
}

fn WeeklyHours.covers(self, night: Day, minute: Minute) -> Bool {
  // The hours may be those of the night's own day, the day before or the day after.
  claim if minute < day_minutes {
    result == any shift in -1..=1 {
      start = shift * day_minutes + @start
      night.plus(7 + shift) == @day and start <= 12 * 60 + minute < start + @length
    }
  }

  since_midnight = (Int(night) - Int(@day)) * day_minutes + day_minutes / 2 + minute
  (since_midnight - @start).floor_mod(7 * day_minutes) < @length
}

pub data Person {
  name: Text,
  role: Role,
  feeds: Feeds,
  // From the earliest bedtime to the latest rising.
  bed: Span = Span { start: 9 * 60, end: 20 * 60 },
  falls_asleep_in: Length = 15,
  longest_nap: Length = 90,
  pumping: Pumping? = none,
  work: List<WeeklyHours> = [],
  visits: List<WeeklyHours> = [],
  nights_off: List<Day> = [],  // They'd like no shift on these, but are home as usual.
}

pub fn Person.is_home(self, night: Day, minute: Minute) -> Bool {
  is_staying = @role == :parent or @visits.any(visit => visit.covers(night, minute))
  is_staying and not @work.any(hours => hours.covers(night, minute))
}

pub spec fn are_absences(spans: [Span], person: Person, night: Day) -> Bool {
  every minute in 0..day_minutes {
    person.is_home(night, minute) == not spans.any(span => span.covers(minute))
  }
}

// The times in a night when this person isn't home, earliest first.
pub fn Person.absences(self, night: Day) -> List<Span> {
  claim are_absences(result, self, night)

  clock.spans_where(minute => not @is_home(night, minute))
}

// Bottles that are ready before the night of `day`.
pub data Delivery { day: Day, bottles: u32 }

pub type FeedingLength = Int where 0 < it <= day_minutes

pub data Household {
  hours: Span,  // The part of each night that's logged and planned.
  first_day: Day = :monday,
  people: List<Person>,
  bottles_on_hand: u32 = 0,
  deliveries: List<Delivery> = [],
  logs: List<Log>,
  feeding_takes: FeedingLength? = none,  // If the family doesn't say, it's the whole waking.
}
  where logs.size > 0,
    every log in logs {
      every waking in log { hours.covers(waking.span.start) }
    }

// Those who asked for the night of `day` off, in the file's order.
pub fn Household.asking_off(self, day: Day) -> List<Size> {
  claim every carer, person in @people { result.has(carer) == person.nights_off.has(day) }

  List<Size>
    .filled_by(@people.size, carer => carer)
    .filter(carer => @people[carer].nights_off.has(day))
}

// What the baby needs at one minute of a waking.
pub spec fn Household.need_at(self, waking: Waking, minute: Int) -> Need {
  has_fed = @feeding_takes is some(length) and minute >= waking.span.start + length
  if has_fed { :settle } else { waking.need }
}

// A waking without the settling that follows its feeding. One that isn't for food is left whole.
pub fn Household.feeding(self, waking: Waking) -> Waking {
  claim result.need == waking.need
  claim result.span.start == waking.span.start and result.span.end <= waking.span.end
  claim every minute in waking.span.start..waking.span.end {
    result.span.covers(minute) == (@need_at(waking, minute) == waking.need)
  }

  length = @feeding_takes else return waking
  if waking.need == :settle or waking.span.length() <= length { return waking }
  Waking { ..waking, span: Span { start: waking.span.start, end: waking.span.start + length } }
}

// What's left of a waking after its feeding, if anything.
pub fn Household.settling(self, waking: Waking) -> Waking? {
  start = @feeding(waking).span.end
  if start == waking.span.end { return none }
  Waking { span: Span { start, end: waking.span.end }, need: :settle }
}

// Whether `day` has been one of the week's nights by the one at `index`, which starts at 0.
fn Household.has_come(self, day: Day, index: Size) -> Bool {
  claim result == any earlier in 0..=index { @first_day.plus(earlier) == day }

  first_time = (Int(day) - Int(@first_day)).floor_mod(7)
  prove @first_day.plus(first_time) == day
  first_time <= index
}

// All the bottles that there have been by the night at this position in the week.
pub fn Household.bottles_by(self, index: Size) -> Int {
  arrived = @deliveries.filter(delivery => @has_come(delivery.day, index))
  Int(@bottles_on_hand) + arrived.sum(delivery => Int(delivery.bottles))
}
