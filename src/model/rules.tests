// A slow model of who has the baby, what a shift takes, and when there's no safe week. It works
// from a made-up family's own description, and calls none of the planner's code.
import ../fallback { Obstacle }
import ../made_up { Adult, Cry, Event, Family, Period }

pub fn nurses(adult: Adult, cry: Cry) -> Bool {
  adult.skill != :bottle and cry is :hungry | :nursing
}

fn takes_bottle(adult: Adult, cry: Cry) -> Bool { cry != :fussy and not nurses(adult, cry) }

pub fn can_give(adult: Adult, cry: Cry) -> Bool {
  not (takes_bottle(adult, cry) and (cry == :nursing or adult.skill == :breast))
}

// Who is on duty, and whom they wake to nurse if it's a settling shift.
pub data Watch { who: Int, nurse: Int? = none }

// Every kind of shift that the family could be given.
pub fn watches(family: Family) -> List<Watch> {
  var found = List<Watch>()
  for who, adult in family.adults {
    found.push(Watch { who })
    if family.feeding is none or adult.skill != :bottle { continue }
    for nurse, other in family.adults {
      if other.skill != :bottle { found.push(Watch { who, nurse }) }
    }
  }

  found
}

// Who has the baby at one minute of a waking, what for, and whether they step in just then.
pub data Hand { who: Int, cry: Cry, steps_in: Bool }

// Each minute of a waking, or none if there's one when nobody can have the baby.
pub fn hands(family: Family, day: Int, watch: Watch, event: Event) -> List<Hand>? {
  adults = family.adults
  on_duty = watch.who
  var found = List<Hand>(), who = on_duty, cry = event.cry, has_left = false
  if watch.nurse is some(nurse) and nurses(adults[nurse], cry) { who = nurse }
  for minute in event.time.from..event.time.to {
    var steps_in = false
    if not adults[on_duty].is_home(day, minute) { has_left = true }
    if cry != :fussy and found.size == family.feeding {
      cry = :fussy
      if has_left { steps_in = true } else { who = on_duty }
    }

    if not (can_give(adults[who], cry) and adults[who].is_home(day, minute)) {
      able = List<Int>
        .filled_by(adults.size, other => other)
        .filter(other => can_give(adults[other], cry) and adults[other].is_home(day, minute))
      who = try (able.first_where(other => nurses(adults[other], cry)) else able.first())
      steps_in = true
    }

    found.push(Hand { who, cry, steps_in })
  }

  found
}

// When the waking's bottle is gone, if it takes one.
pub fn bottle_gone_at(family: Family, event: Event, held: [Hand]) -> Int? {
  if not held.any(hand => takes_bottle(family.adults[hand.who], hand.cry)) { return none }
  event.time.from + held.count(hand => hand.cry != :fussy)
}

pub fn can_be_nursed(family: Family, day: Int, minute: Int) -> Bool {
  family.adults.any(adult => adult.skill != :bottle and adult.is_home(day, minute))
}

// The last minute of the night at which only a bottle would do.
fn last_unnursed(family: Family, day: Int) -> Int? {
  for minute in reverse family.hours.from..family.hours.to {
    if not can_be_nursed(family, day, minute) { return minute }
  }

  none
}

// What some shifts take: bottles for each logged night, a spare for whoever can't nurse, and
// perhaps someone to step in. `gone` are the bottles that are finished by `last_unnursed`.
pub data Tally { used: List<Int>, gone: List<Int>, spare: Int = 0, has_stepping_in: Bool = false }

pub fn Tally.new(family: Family) -> Tally {
  Tally { used: family.logs.map(_ => 0), gone: family.logs.map(_ => 0) }
}

pub fn Tally.plus(self, more: Tally) -> Tally {
  Tally {
    used: List.filled_by(@used.size, log => @used[log] + more.used[log]),
    gone: List.filled_by(@gone.size, log => @gone[log] + more.gone[log]),
    spare: max(@spare, more.spare),
    has_stepping_in: @has_stepping_in or more.has_stepping_in,
  }
}

pub fn Tally.bottles(self) -> Int { max(@spare, @used.max() else 0) }

// The bottles that a whole night has to start with.
pub fn Tally.stock(self) -> Int {
  if @gone.any(gone => gone > 0 and gone == @bottles()) { @bottles() + 1 } else { @bottles() }
}

pub fn has_only_bottles(family: Family, watch: Watch) -> Bool {
  family.adults[watch.nurse else watch.who].skill == :bottle
}

// What one shift takes, or none if it isn't safe or needlessly breaks into a night off.
pub fn tally_of(family: Family, day: Int, watch: Watch, shift: Period) -> Tally? {
  if not watches(family).has(watch) { return none }
  if family.adults[watch.who].keeps_night_off(day) {
    free = family.adults.filter(adult => not adult.keeps_night_off(day))
    if any minute in shift.from..shift.to { free.any(adult => adult.is_home(day, minute)) } {
      return none
    }
  }

  for who in [watch.who, watch.nurse else watch.who] {
    if any minute in shift.from..shift.to { not family.adults[who].is_home(day, minute) } {
      return none
    }
  }

  last = last_unnursed(family, day)
  var tally = Tally { ..Tally(family), spare: if has_only_bottles(family, watch) { 1 } else { 0 } }
  for index, log in family.logs {
    for event in log.filter(event => shift.has(event.time.from)) {
      held = try hands(family, day, watch, event)
      if held.any(hand => hand.steps_in) { tally.has_stepping_in = true }
      if bottle_gone_at(family, event, held) is some(gone_at) {
        tally.used[index] += 1
        if last is some(minute) and gone_at <= minute { tally.gone[index] += 1 }
      }
    }
  }

  tally
}

// Tries every way to give out the pieces of a night. Ways that have the same tally are merged.
fn ways(family: Family, day: Int, pieces: [Period]) -> Set<Tally> {
  var tallies = Set.of([Tally(family)])
  for piece in pieces {
    var next = Set<Tally>()
    for watch in watches(family) {
      more = tally_of(family, day, watch, piece) else continue
      for tally in tallies { _ = next.add(tally.plus(more)) }
    }

    tallies = next
  }

  tallies
}

fn comes_or_goes(family: Family, day: Int, minute: Int) -> Bool {
  family.adults.any(adult => adult.is_home(day, minute) != adult.is_home(day, minute - 1))
}

pub fn is_natural(family: Family, day: Int, minute: Int) -> Bool {
  minute % 30 == 0 or comes_or_goes(family, day, minute)
}

// The night, cut wherever a handover is allowed. Odd times only matter next to a waking's start.
pub fn pieces(family: Family, day: Int, has_odd_times: Bool) -> List<Period> {
  starts = family.logs.flat_map(log => log.map(event => event.time.from))
  var found = List<Period>(), from = family.hours.from
  for to in from + 1..=family.hours.to {
    is_odd_cut = has_odd_times and (starts.has(to) or starts.has(to - 1))
    if to == family.hours.to or is_natural(family, day, to) or is_odd_cut {
      found.push(Period { from, to })
      from = to
    }
  }

  found
}

pub type Refusal =
  | uncovered(day: Int, minute: Int, obstacle: Obstacle)
  | too_few_bottles(day: Int, needed: Int, available: Int)

fn obstacle(family: Family, day: Int, minute: Int) -> Obstacle {
  if family.adults.any(adult => adult.is_home(day, minute)) { :waking } else { :nobody_home }
}

// Why there's no safe week, even with handovers at odd times, if there isn't.
pub fn refusal(family: Family) -> Refusal? {
  var gone = 0, shortage: Refusal? = none
  for night in 0..7 {
    day = family.day_of(night)
    cut = pieces(family, day, has_odd_times: true)
    for piece in cut {
      if watches(family).all(watch => tally_of(family, day, watch, piece) is none) {
        return :uncovered(day, piece.from, obstacle(family, day, piece.from))
      }
    }

    tallies = ways(family, day, cut)
    needed = gone + (tallies.map(tally => tally.stock()).min() else panic("each piece has a carer"))
    gone += tallies.map(tally => tally.bottles()).min() else panic("each piece has a carer")
    if shortage is none and needed > family.bottles_by(night) {
      shortage = :too_few_bottles(day, needed, family.bottles_by(night))
    }
  }

  shortage
}

// Marks the nights off that have to be given up.
pub fn giving_up(asked: Family) -> Family {
  if asked.adults.all(adult => adult.off.is_empty()) or refusal(asked) is none { return asked }
  var family = copy asked
  for edit adult in family.adults { adult.given_up = adult.off }
  for night in 0..7 {
    day = asked.day_of(night)
    for who, adult in asked.adults {
      if not adult.off.has(day) { continue }
      var tried = copy family
      tried.adults[who].given_up.retain(other => other != day)
      if refusal(tried) is none { family = tried }
    }
  }

  family
}

// The fewest nights with stepping in that any safe week has, by trying them all.
pub fn fewest_nights_stepping_in(family: Family) -> Int? {
  var weeks = Set<(Int, Int)>.of([(0, 0)])  // The bottles that are gone, and those nights.
  for night in 0..7 {
    day = family.day_of(night)
    var next = Set<(Int, Int)>()
    for tally in ways(family, day, pieces(family, day, has_odd_times: false)) {
      for (gone, nights) in weeks {
        if gone + tally.stock() > family.bottles_by(night) { continue }
        _ = next.add(
          (gone + tally.bottles(), if tally.has_stepping_in { nights + 1 } else { nights })
        )
      }
    }

    weeks = next
  }

  weeks.map(((_, nights)) => nights).min()
}
