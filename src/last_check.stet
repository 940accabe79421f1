// What makes a whole week sound, and the check that every week passes before it's printed.
import ./household { Household }
import ./night_plan { NightPlan, needed_by }
import ./safety

// Each of the seven nights is safe with the bottles set aside for it, and those have all arrived by
// then, with none promised twice. With those that earlier nights leave, the baby could always be
// fed. A night off that isn't given up is broken into only while nobody else is free.
pub spec fn is_sound(family: Household, week: [NightPlan]) -> Bool {
  week.size == 7 and every index, each in week {
    each.night.family == family
      and each.night.day == family.first_day.plus(index)
      and each.night.is_safe_with_nights_off(each.rota, each.bottles)
      and week[..index + 1].sum(earlier => earlier.bottles) <= family.bottles_by(index)
      and safety.can_always_feed(
        family,
        each.night.day,
        each.rota,
        family.bottles_by(index) - week[..index].sum(earlier => earlier.bottles),
      )
  }
}

pub spec fn has_no_safe_week(family: Household) -> Bool {
  every week: List<NightPlan> { not is_sound(family, week) }
}

pub fn passes_check(family: Household, week: [NightPlan]) -> Bool {
  claim if result { is_sound(family, week) }

  week.size == 7 and every index, each in week {
    each.night.family == family
      and each.night.day == family.first_day.plus(index)
      and each.night.bottles_needed(each.rota) == each.bottles
      and needed_by(week, index) <= family.bottles_by(index)
  }
}
