// Decides which nights off are given up because the bottles fall short, and refuses a week that
// isn't safe even without them.
part proofs/giving_way

import ./clock { Day }
import ./duty { Night }
import ./fallback
import ./household { Household }
import ./last_check { has_no_safe_week, is_sound }
import ./night_plan { NightPlan, needed_by }
import ./rota { Rota }
import ./safety

// Even the thriftiest nights take `needed` bottles by the night of `day`, with any that's kept
// back.
pub data TooFewBottles { day: Day, needed: Int, available: Int }

// One parent's request for one night off. `index` is the night's position in the week, and `parent`
// is theirs in the file. A helper has a position too, but never asks.
data Request { index: Size, parent: Size }

// In the week's order, and then the file's.
spec fn Request.is_before(self, other: Request) -> Bool {
  @index < other.index or (@index == other.index and @parent < other.parent)
}

// A night off is given up only if no safe week has them all, and none has it with those that were
// kept before it.
pub spec fn gives_way_rightly(family: Household, week: [NightPlan]) -> Bool {
  every index, each in week {
    every parent in 0..family.people.size {
      if each.night.parents_giving_up.has(parent) {
        cannot_keep_all(family) and cannot_keep(family, week, Request { index, parent })
      }
    }
  }
}

spec fn cannot_keep_all(family: Household) -> Bool {
  every other: List<NightPlan> {
    not (is_sound(family, other)
      and every each in other { each.night.parents_giving_up.is_empty() })
  }
}

spec fn cannot_keep(family: Household, week: [NightPlan], request: Request) -> Bool {
  every other: List<NightPlan> {
    not (is_sound(family, other) and keeps_just_this_and_earlier(family, other, week, request))
  }
}

// `other` keeps the requested night off, those that `week` keeps before it, and no more.
spec fn keeps_just_this_and_earlier(
  family: Household,
  other: [NightPlan],
  week: [NightPlan],
  request: Request,
) -> Bool {
  other.size == week.size and every index, each in week {
    every parent in 0..family.people.size {
      other[index].night.keeps_night_off(parent)
        == if Request { index, parent }.is_before(request) {
          each.night.keeps_night_off(parent)
        } else {
          Request { index, parent } == request
        }
    }
  }
}

// The thriftiest week that has every night off. If the bottles fall short of that, it has each one,
// in the week's order and then the file's, that they cover along with those before it.
pub fn thriftiest_week(family: Household) -> List<NightPlan> {
  claim if succeeds {
    result.size == 7 and gives_way_rightly(family, result)
  } else {
    has_no_safe_week(family)
  }

  wished = List.filled_by(7, index => thriftiest_plan(family, index, parents_giving_up: []))
  if first_shortage(family, wished) is none { return wished }

  var week = List.filled_by(7, index => {
    thriftiest_plan(
      family,
      index,
      parents_giving_up: family.asking_off(family.first_day.plus(index)),
    )
  })

  if first_shortage(family, week) is some(index) {
    needed = needed_by(week, index)
    fail TooFewBottles { day: week[index].night.day, needed, available: family.bottles_by(index) }
  }

  prove cannot_keep_all(family)
  for index in 0..7 {
    invariant is_decided_before(family, week, Request { index, parent: 0 })

    for parent in 0..family.people.size {
      invariant is_decided_before(family, week, Request { index, parent })

      keep_if_possible(family, edit week, Request { index, parent })
    }
  }

  week
}

// Gives this parent their night off, if they asked for it and the bottles allow.
fn keep_if_possible(family: Household, edit week: List<NightPlan>, request: Request) {
  proved require request.index < 7 and request.parent < family.people.size
  proved require is_decided_before(family, week, request)
  claim if succeeds {
    is_decided_before(family, week, request.next())
  } else {
    has_no_safe_week(family)
  }

  Request { index, parent } = request
  parents_giving_up = week[index].night.parents_giving_up
  if not parents_giving_up.has(parent) { return }
  var tried = copy week
  tried[index] = thriftiest_plan(family, index, parents_giving_up.filter(other => other != parent))
  if first_shortage(family, tried) is none {
    proof keeping_decides_it(family, week, tried, request)
    week = tried
  } else {
    proof giving_up_decides_it(family, week, tried, request)
  }
}

// The first night by which the bottles run out.
fn first_shortage(family: Household, week: [NightPlan]) -> Size? {
  claim if result is some(index) { index < week.size }
  claim if result is not none and is_thriftiest_each_night(family, week) {
    is_ruled_out(family, week)
  }

  for index in 0..week.size {
    if needed_by(week, index) <= family.bottles_by(index) { continue }
    proof rules_out(family, week, index)
    return index
  }

  none
}

fn thriftiest_plan(family: Household, index: Size, parents_giving_up: [Size]) -> NightPlan {
  require index < 7
  claim if succeeds {
    is_thriftiest_on(family, index, result) and result.night.parents_giving_up == parents_giving_up
  } else {
    has_no_safe_week(family)
  }

  night = Night(family, family.first_day.plus(index), parents_giving_up)
  rota = fallback.thriftiest(night)
  bottles = night.bottles_needed(rota) else panic("the thriftiest rota is safe")
  NightPlan { night, rota, bottles }
}
