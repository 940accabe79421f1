// Why a week is refused, or a night off given up, only if no safe week has enough bottles.
part of giving_way

spec fn is_thriftiest_on(family: Household, index: Size, plan: NightPlan) -> Bool {
  plan.night.family == family
    and plan.night.day == family.first_day.plus(index)
    and fallback.is_thriftiest(plan.night, plan.rota)
    and plan.night.bottles_needed(plan.rota) == plan.bottles
}

spec fn is_thriftiest(family: Household, week: [NightPlan]) -> Bool {
  week.size == 7 and every index, each in week { is_thriftiest_on(family, index, each) }
}

// Each night off before this parent's is kept unless it can't be, and none of the rest is kept yet.
spec fn is_decided_up_to(family: Household, week: [NightPlan], night: Int, parent: Int) -> Bool {
  is_thriftiest(family, week)
    and has_reasons(family, week, night, parent)
    and every index, each in week {
      every carer, person in family.people {
        if each.night.parents_giving_up.has(carer) {
          person.nights_off.has(each.night.day)
        } else {
          is_before(index, carer, night, parent) or not each.night.keeps_night_off(carer)
        }
      }
    }
}

spec fn has_reasons(family: Household, week: [NightPlan], night: Int, parent: Int) -> Bool {
  every index, each in week {
    every carer in 0..family.people.size {
      if each.night.parents_giving_up.has(carer) and is_before(index, carer, night, parent) {
        cannot_keep(family, week, index, carer)
      }
    }
  }
}

// Either nobody has `night` off, or the same people have `other` off.
spec fn binds(night: Night, other: Night) -> Bool {
  (every carer in 0..night.family.people.size { not night.keeps_night_off(carer) })
    or every carer in 0..night.family.people.size {
      night.keeps_night_off(carer) == other.keeps_night_off(carer)
    }
}

// `other` is a safe week that has the nights off in `week`.
spec fn is_bound_by(family: Household, other: [NightPlan], week: [NightPlan]) -> Bool {
  is_sound(family, other) and every index in 0..7 {
    week.get(index) is some(each) and binds(each.night, other[index].night)
  }
}

spec fn is_ruled_out(family: Household, week: [NightPlan]) -> Bool {
  every other: List<NightPlan> { not is_bound_by(family, other, week) }
}

proof fn allows_as_much(night: Night, other: Night, rota: Rota, bottles: Size) {
  require night.family == other.family and night.day == other.day and binds(night, other)
  require other.is_safe_with_nights_off(rota, bottles)
  claim night.is_safe_with_nights_off(rota, bottles)
}

proof fn never_runs_short(
  family: Household,
  thriftiest: [NightPlan],
  week: [NightPlan],
  last: Size,
) {
  require is_sound(family, week) and is_thriftiest(family, thriftiest) and last < 7
  require every index in 0..7 { binds(thriftiest[index].night, week[index].night) }
  claim needed_by(thriftiest, last) <= family.bottles_by(last)

  prove every index in 0..7 {
    thriftiest[index].night.is_safe_with_nights_off(week[index].rota, week[index].bottles)
  } by {
    allows_as_much(
      thriftiest[index].night,
      week[index].night,
      week[index].rota,
      week[index].bottles,
    )
  }

  prove every index in 0..7 { thriftiest[index].bottles <= week[index].bottles }

  spec gone = thriftiest[..last].sum(each => each.bottles)
  prove gone <= week[..last].sum(each => each.bottles)
  spec stock = family.bottles_by(last) - week[..last].sum(each => each.bottles)
  prove safety.can_always_feed(family, thriftiest[last].night.day, week[last].rota, stock)
}

proof fn rules_out(family: Household, week: [NightPlan], last: Size) {
  require last < week.size and needed_by(week, last) > family.bottles_by(last)
  claim if is_thriftiest(family, week) { is_ruled_out(family, week) }

  if is_thriftiest(family, week) {
    prove every other: List<NightPlan> { not is_bound_by(family, other, week) } by {
      if is_bound_by(family, other, week) { never_runs_short(family, week, other, last) }
    }
  }
}

// `tried` is `week`, but with this parent's night off as well.
spec fn is_tried(
  family: Household,
  week: [NightPlan],
  tried: [NightPlan],
  night: Int,
  parent: Int,
) -> Bool {
  is_decided_up_to(family, week, night, parent)
    and is_thriftiest(family, tried)
    and 0 <= night < 7
    and 0 <= parent < family.people.size
    and week[night].night.parents_giving_up.has(parent)
    and every index in 0..7 {
      every carer in 0..family.people.size {
        tried[index].night.parents_giving_up.has(carer)
          == (week[index].night.parents_giving_up.has(carer)
            and (index != night or carer != parent))
      }
    }
}

// Why a night off was given up depends only on those before it.
proof fn has_same_reason(
  family: Household,
  week: [NightPlan],
  changed: [NightPlan],
  night: Int,
  parent: Int,
) {
  require changed.size == week.size and every index, each in week {
    every carer in 0..family.people.size {
      if is_before(index, carer, night, parent) {
        changed[index].night.keeps_night_off(carer) == each.night.keeps_night_off(carer)
      }
    }
  }

  claim if cannot_keep(family, week, night, parent) { cannot_keep(family, changed, night, parent) }
}

pub proof fn gives_way_as_before(family: Household, week: [NightPlan], changed: [NightPlan]) {
  require gives_way_rightly(family, week) and changed.size == week.size
  require every index, each in week { changed[index].night == each.night }
  claim gives_way_rightly(family, changed)
}

proof fn goes_on_with(
  family: Household,
  week: [NightPlan],
  tried: [NightPlan],
  night: Size,
  parent: Size,
) {
  require is_tried(family, week, tried, night, parent)
  claim is_decided_up_to(family, tried, night, parent + 1)

  prove every index, each in tried {
    every carer in 0..family.people.size {
      if each.night.parents_giving_up.has(carer) and is_before(index, carer, night, parent + 1) {
        cannot_keep(family, tried, index, carer)
      }
    }
  } by {
    if each.night.parents_giving_up.has(carer) and is_before(index, carer, night, parent + 1) {
      has_same_reason(family, week, tried, index, carer)
    }
  }
}

proof fn goes_on_without(
  family: Household,
  week: [NightPlan],
  tried: [NightPlan],
  night: Size,
  parent: Size,
) {
  require is_tried(family, week, tried, night, parent) and is_ruled_out(family, tried)
  claim is_decided_up_to(family, week, night, parent + 1)

  prove every other: List<NightPlan> {
    if adds_one(family, other, week, night, parent) {
      every index in 0..7 { binds(tried[index].night, other[index].night) }
    }
  }
}
