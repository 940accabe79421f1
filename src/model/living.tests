// The rest of the slow model, which lives through a night of the sheet a minute at a time. It takes
// the shifts and naps as they're printed, and calls none of the planner's code.
import ../made_up { Cry, Event, Family, Period }
import ./rules { Hand, Watch, bottle_gone_at, can_be_nursed, can_give, hands, nurses }

// The sheet's reminder to pump at `start` if off duty at `bedtime`, unless emptied after `since`.
pub data BeforeBed { bedtime: Int, start: Int, since: Int }

// One night as the sheet gives it. `notes` are each adult's lines about sleep and pumping.
pub data Printed {
  day: Int,
  bottles: Int,
  keeps_one_more: Bool,
  shifts: List<(Watch, Period)>,
  naps: List<Period?>,
  notes: List<List<Text>>,
  before_bed: List<BeforeBed?>,
}

pub fn Printed.on_duty(self, minute: Int) -> Watch? {
  @shifts.first_where(((_, time)) => time.has(minute))?.0
}

pub fn Printed.has_settling_shift(self) -> Bool {
  @shifts.any(((watch, _)) => watch.nurse is not none)
}

pub fn Printed.has_shift(self, who: Int) -> Bool { @shifts.any(((watch, _)) => watch.who == who) }

pub fn Printed.is_off_duty(self, who: Int, minute: Int) -> Bool {
  @on_duty(minute) is some(watch) and watch.who != who
}

fn Printed.first_called(self, event: Event) -> Watch {
  @on_duty(event.time.from) else panic("nobody is on duty")
}

fn Printed.hands(self, family: Family, event: Event) -> List<Hand> {
  hands(family, @day, @first_called(event), event) else panic("a waking goes unanswered")
}

pub fn Printed.steps_in(self, family: Family, who: Int) -> Bool {
  family.logs.any(log => log.any(event => {
    @hands(family, event).any(hand => hand.who == who and hand.steps_in)
  }))
}

pub fn has_stepping_in(family: Family, night: Printed) -> Bool {
  any who in 0..family.adults.size { night.steps_in(family, who) }
}

// The stretches of one adult's sleep, and when they start each session of pumping.
pub data Lived { stretches: List<Period> = [], pumps: List<Int> = [] }

pub fn Lived.longest(self) -> Int { @stretches.map(sleep => sleep.to - sleep.from).max() else 0 }

// Lives through a night a minute at a time, pumping only as the sheet says to.
pub fn live(family: Family, night: Printed, who: Int, log: [Event]) -> Lived {
  adult = family.adults[who]
  held = log.map(event => night.hands(family, event))
  var lived = Lived {}, emptied_at = family.hours.from, pumped_for = 0, lain = 0
  for minute in family.hours.from..family.hours.to {
    var task: Cry? = none, is_woken = false
    for index, event in log {
      if not event.time.has(minute) { continue }
      hand = held[index][minute - event.time.from]
      if hand.who == who { task = hand.cry }
      is_woken = night.first_called(event).who == who
        and if family.feeding is none {
          not can_give(adult, event.cry)
        } else {
          every since in event.time.from..=minute { adult.is_home(night.day, since) }
        }
    }

    is_due = (adult.pumping is some(routine) and minute >= emptied_at + routine.gap)
      or (night.before_bed[who] is some(told)
        and night.is_off_duty(who, told.bedtime)
        and minute >= told.start
        and emptied_at <= told.since)

    pumped_for = if is_due and task is none { pumped_for + 1 } else { 0 }
    if pumped_for == 1 { lived.pumps.push(minute) }
    is_up = task is not none or is_woken or pumped_for > 0 or not adult.is_home(night.day, minute)
    if pumped_for == adult.pumping?.length or (task is some(cry) and nurses(adult, cry)) {
      emptied_at = minute + 1
      pumped_for = 0
    }

    is_napping = night.naps[who] is some(nap) and nap.has(minute)
    lain = if (adult.bed.has(minute) or is_napping) and not is_up { lain + 1 } else { 0 }
    if lain == adult.delay + 1 { lived.stretches.push(Period { from: minute, to: minute }) }
    if lain > adult.delay { lived.stretches[lived.stretches.size - 1].to = minute + 1 }
  }

  lived
}

pub fn likely_sleep(family: Family, night: Printed, who: Int) -> Int {
  lengths = family.logs.map(log => live(family, night, who, log).longest()).sorted().reversed()
  lengths[lengths.size / 2]
}

// The bottles in the house as one of the week's nights begins, if none is used by day.
pub fn stock_at(family: Family, nights: [Printed], index: Int) -> Int {
  family.bottles_by(index) - nights[..index].sum(earlier => earlier.bottles)
}

// The minutes at which, on some logged night that begins with `stock`, no bottle is in the house.
pub fn minutes_without(family: Family, night: Printed, stock: Int) -> List<Int> {
  var found = List<Int>()
  for log in family.logs {
    var left = stock
    gone_at = log.filter_map(event => bottle_gone_at(family, event, night.hands(family, event)))
    for minute in family.hours.from..family.hours.to {
      left -= gone_at.count(time => time == minute)
      if left <= 0 { found.push(minute) }
    }
  }

  found
}

pub fn can_always_feed(family: Family, night: Printed, stock: Int) -> Bool {
  minutes_without(family, night, stock).all(minute => can_be_nursed(family, night.day, minute))
}
