// Plans seven nights, sharing the bottles among them.
part proofs/week

import ./clock { Day }
import ./duty { Night }
import ./household { Household }
import ./rota { Rota }
import ./search { Choice }

pub data NightPlan { night: Night, rota: Rota, bottles: Size }

// Even the thriftiest nights take `needed` bottles by the night of `day`.
pub data TooFewBottles { day: Day, needed: Int, available: Int }

pub fn plan(family: Household) -> List<NightPlan> {
  claim if succeeds { is_sound(family, result) }

  // If there's a safe week, it isn't refused.
  claim if fails {
    every other: List<NightPlan> { not is_sound(family, other) }
  }

  nights = List.filled_by(7, index => Night(family, family.first_day.plus(index)))
  choices = nights.map(night => search.choices(night))
  prove every other: List<NightPlan> {
    if is_sound(family, other) { not runs_short(family, choices) }
  } by {
    never_runs_short(family, nights, choices, other)
  }

  chosen = share_bottles(family, choices)
  week = List.filled_by(7, index => NightPlan {
    night: nights[index],
    rota: chosen[index].rota,
    bottles: chosen[index].bottles,
  })

  // The search isn't proved, so nothing that it finds leaves here unchecked.
  if not passes_check(family, week) { panic("the search came up with an unsafe week") }
  week
}

// Each of the seven nights is safe with the bottles set aside for it, and those have all arrived by
// then, with none promised twice.
pub spec fn is_sound(family: Household, week: [NightPlan]) -> Bool {
  week.size == 7 and every index, each in week {
    each.night.family == family
      and each.night.day == family.first_day.plus(index)
      and duty.is_safe(family, each.night.day, each.rota, each.bottles)
      and week[..index + 1].sum(earlier => earlier.bottles) <= family.bottles_by(index)
  }
}

fn passes_check(family: Household, week: [NightPlan]) -> Bool {
  claim if result { is_sound(family, week) }

  week.size == 7 and every index, each in week {
    each.night.family == family
      and each.night.day == family.first_day.plus(index)
      and each.night.bottles_needed(each.rota) == each.bottles
      and week[..index + 1].sum(earlier => earlier.bottles) <= family.bottles_by(index)
  }
}

// Even with the first of each night's choices, the bottles run out.
spec fn runs_short(family: Household, choices: [List<Choice>]) -> Bool {
  any index in 0..choices.size { fewest_in(choices[..index + 1]) > family.bottles_by(index) }
}

spec fn fewest_in(choices: [List<Choice>]) -> Int {
  choices.sum(tonight => tonight.first()?.bottles else 0)
}

// A choice for each of the nights so far.
data Route { chosen: List<Choice>, cost: Int }

// Picks one of each night's choices, for the lowest total cost that the bottles allow.
fn share_bottles(family: Household, choices: [List<Choice>]) -> List<Choice> {
  proved require every tonight in choices { tonight.size > 0 }
  claim fails == runs_short(family, choices)

  // The best route for each number of bottles used.
  var routes = Map.of_pairs([(0, Route { chosen: [], cost: 0 })]), fewest = 0
  for index, tonight in choices {
    available = family.bottles_by(index)
    fewest += tonight[0].bottles
    if fewest > available {
      fail TooFewBottles { day: family.first_day.plus(index), needed: fewest, available }
    }

    var next = Map<Int, Route>()
    for used, route in routes {
      for choice in tonight {
        total = used + choice.bottles
        cost = route.cost + choice.cost
        if total > available or (next.get(total) is some(rival) and rival.cost <= cost) { continue }
        next[total] = Route { chosen: route.chosen + [choice], cost }
      }
    }

    routes = next
  }

  best = routes.values().min_by(route => route.cost) else panic("the thriftiest route always fits")
  best.chosen
}
