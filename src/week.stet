// Plans seven nights, sharing the bottles among them.
part proofs/week

import ./clock { Day }
import ./duty { Night }
import ./fairness
import ./fallback
import ./household { Household }
import ./rota { Rota }
import ./search { Choice }

pub data NightPlan { night: Night, rota: Rota, bottles: Size }

// Even the thriftiest nights take `needed` bottles by the night of `day`, with any that's kept
// back.
pub data TooFewBottles { day: Day, needed: Int, available: Int }

pub fn plan(family: Household) -> List<NightPlan> {
  claim if succeeds { is_sound(family, result) }

  // If there's a safe week, it isn't refused.
  claim if fails {
    every other: List<NightPlan> { not is_sound(family, other) }
  }

  week = fairness.take_turns(family, most_restful(family))

  // The search isn't proved, so nothing that it finds leaves here unchecked.
  if not passes_check(family, week) { panic("the search came up with an unsafe week") }
  week
}

// The best week if each night is scored alone.
pub fn most_restful(family: Household) -> List<NightPlan> {
  claim if fails {
    every other: List<NightPlan> { not is_sound(family, other) }
  }

  thriftiest = with_nights_off(family)
  chosen = choose(family, thriftiest)
  List.filled_by(7, index => NightPlan {
    night: thriftiest[index].night,
    rota: chosen[index].rota,
    bottles: chosen[index].bottles,
  })
}

// The thriftiest week that has every night off. If the bottles fall short of that, it has each one,
// in the week's order and then the file's, that they cover along with those before it.
fn with_nights_off(family: Household) -> List<NightPlan> {
  claim if fails {
    every other: List<NightPlan> { not is_sound(family, other) }
  }

  days = List.filled_by(7, index => family.first_day.plus(index))
  wished = days.map(day => thriftiest_plan(Night(copy family, day)))
  if first_shortage(family, wished) is none { return wished }

  var week =
    days.map(day => thriftiest_plan(Night(copy family, day, given_up: family.asking_off(day))))
  if first_shortage(family, week) is some(index) {
    needed = needed_by(week, index)
    fail TooFewBottles { day: days[index], needed, available: family.bottles_by(index) }
  }

  for index, day in days {
    for parent in family.asking_off(day) {
      given_up = week[index].night.given_up.filter(other => other != parent)
      var tried = copy week
      tried[index] = thriftiest_plan(Night(copy family, day, given_up))
      if first_shortage(family, tried) is none { week = tried }
    }
  }

  week
}

// Each of the seven nights is safe with the bottles set aside for it, and those have all arrived by
// then, with none promised twice. With those that earlier nights leave, the baby could always be
// fed. A night off that isn't given up is broken into only while nobody else is free.
pub spec fn is_sound(family: Household, week: [NightPlan]) -> Bool {
  week.size == 7 and every index, each in week {
    each.night.family == family
      and each.night.day == family.first_day.plus(index)
      and each.night.allows(each.rota, each.bottles)
      and week[..index + 1].sum(earlier => earlier.bottles) <= family.bottles_by(index)
      and duty.can_always_feed(
        family,
        each.night.day,
        each.rota,
        family.bottles_by(index) - week[..index].sum(earlier => earlier.bottles),
      )
  }
}

pub fn passes_check(family: Household, week: [NightPlan]) -> Bool {
  claim if result { is_sound(family, week) }

  week.size == 7 and every index, each in week {
    each.night.family == family
      and each.night.day == family.first_day.plus(index)
      and each.night.bottles_needed(each.rota) == each.bottles
      and needed_by(week, index) <= family.bottles_by(index)
  }
}

pub fn NightPlan.kept_back(self) -> Size { @night.kept_back(@rota, @bottles) }

// All the bottles that the week needs by one of its nights. One that an earlier night kept back is
// still there, so it doesn't count.
fn needed_by(week: [NightPlan], index: Size) -> Int {
  week[..index + 1].sum(each => each.bottles) + week[index].kept_back()
}

// The first night by which the bottles run out.
fn first_shortage(family: Household, week: [NightPlan]) -> Size? {
  for index in 0..week.size {
    if needed_by(week, index) > family.bottles_by(index) { return index }
  }

  none
}

fn thriftiest_plan(night: Night) -> NightPlan {
  claim if succeeds {
    result.night == night
      and fallback.is_thriftiest(night, result.rota)
      and night.bottles_needed(result.rota) == result.bottles
  } else {
    fallback.has_no_safe_rota(night)
  }

  rota = fallback.thriftiest(night)
  bottles = night.bottles_needed(rota) else panic("the thriftiest rota is safe")
  NightPlan { night, rota, bottles }
}

// Stepping in is a last resort, and slow to search, so it's tried only on nights where it may help.
fn choose(family: Household, thriftiest: [NightPlan]) -> List<Choice> {
  var choices = thriftiest.map(each => search.choices(each.night, may_step_in: false))
  if share_bottles(family, choices) is some(chosen) { return chosen }

  for index, each in thriftiest {
    fewest = (each.bottles, each.kept_back())
    if choices[index].any(choice => (choice.bottles, choice.kept_back) == fewest) { continue }
    choices[index].append(search.choices(each.night, may_step_in: true))
  }

  share_bottles(family, choices) else panic("the thriftiest choices always fit")
}

// A choice for each of the nights so far.
data Route { chosen: List<Choice> = [], nights_stepping_in: Int = 0, cost: Int = 0 }

// Lower is better.
fn Route.rank(self) -> (Int, Int) { (@nights_stepping_in, @cost) }

fn Route.plus(self, choice: Choice) -> Route {
  Route {
    chosen: @chosen + [choice],
    nights_stepping_in: @nights_stepping_in + if choice.has_stepping_in { 1 } else { 0 },
    cost: @cost + choice.cost,
  }
}

// Picks one of each night's choices, for the fewest nights with stepping in that the bottles allow,
// and then the lowest total cost. Returns none if they don't allow any pick.
fn share_bottles(family: Household, choices: [List<Choice>]) -> List<Choice>? {
  // The best route for each number of bottles used.
  var routes = Map.of_pairs([(0, Route {})])
  for index, tonight in choices {
    available = family.bottles_by(index)
    var next = Map<Int, Route>()
    for used, route in routes {
      for choice in tonight {
        total = used + choice.bottles
        if total + choice.kept_back > available { continue }
        longer = route.plus(choice)
        if next.get(total) is some(rival) and rival.rank() <= longer.rank() { continue }
        next[total] = longer
      }
    }

    routes = next
  }

  routes.values().min_by(route => route.rank())?.chosen
}
