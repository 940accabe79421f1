// Why a week is refused, or a night off given up, only if no safe week has enough bottles.
part of giving_way

spec fn is_thriftiest_on(family: Household, index: Size, plan: NightPlan) -> Bool {
  plan.night.family == family
    and plan.night.day == family.first_day.plus(index)
    and fallback.is_thriftiest(plan.night, plan.rota)
    and plan.night.bottles_needed(plan.rota) == plan.bottles
}

spec fn is_thriftiest_each_night(family: Household, week: [NightPlan]) -> Bool {
  week.size == 7 and every index, each in week { is_thriftiest_on(family, index, each) }
}

// The one after this on the same night.
spec fn Request.next(self) -> Request { Request { index: @index, parent: @parent + 1 } }

// Each night off before this one is kept unless it can't be, and none of the rest is kept yet.
spec fn is_decided_before(family: Household, week: [NightPlan], request: Request) -> Bool {
  is_thriftiest_each_night(family, week)
    and has_reasons(family, week, request)
    and every index, each in week {
      every parent, person in family.people {
        if each.night.parents_giving_up.has(parent) {
          person.nights_off.has(each.night.day)
        } else {
          Request { index, parent }.is_before(request) or not each.night.keeps_night_off(parent)
        }
      }
    }
}

// Each night off that's given up before this one had to be.
spec fn has_reasons(family: Household, week: [NightPlan], request: Request) -> Bool {
  every index, each in week {
    every parent in 0..family.people.size {
      if each.night.parents_giving_up.has(parent) and Request { index, parent }.is_before(request) {
        cannot_keep(family, week, Request { index, parent })
      }
    }
  }
}

// Either nobody keeps `night` off, or just the same parents keep `other` off. It isn't enough that
// more of them do, since a night that everyone keeps off is shared as usual.
spec fn keeps_none_or_the_same(night: Night, other: Night) -> Bool {
  (every parent in 0..night.family.people.size { not night.keeps_night_off(parent) })
    or every parent in 0..night.family.people.size {
      night.keeps_night_off(parent) == other.keeps_night_off(parent)
    }
}

// `other` is a safe week that keeps the nights off that `week` does.
spec fn is_sound_with_nights_off_of(
  family: Household,
  other: [NightPlan],
  week: [NightPlan],
) -> Bool {
  is_sound(family, other) and every index in 0..7 {
    week.get(index) is some(each) and keeps_none_or_the_same(each.night, other[index].night)
  }
}

// No safe week keeps the nights off that this one does.
spec fn is_ruled_out(family: Household, week: [NightPlan]) -> Bool {
  every other: List<NightPlan> { not is_sound_with_nights_off_of(family, other, week) }
}

proof fn is_safe_on_both(night: Night, other: Night, rota: Rota, bottles: Size) {
  require night.family == other.family
    and night.day == other.day
    and keeps_none_or_the_same(night, other)
  require other.is_safe_with_nights_off(rota, bottles)
  claim night.is_safe_with_nights_off(rota, bottles)
}

proof fn never_runs_short(
  family: Household,
  thriftiest: [NightPlan],
  week: [NightPlan],
  last: Size,
) {
  require is_sound(family, week) and is_thriftiest_each_night(family, thriftiest) and last < 7
  require every index in 0..7 {
    keeps_none_or_the_same(thriftiest[index].night, week[index].night)
  }

  claim needed_by(thriftiest, last) <= family.bottles_by(last)

  prove every index in 0..7 {
    thriftiest[index].night.is_safe_with_nights_off(week[index].rota, week[index].bottles)
  } by {
    is_safe_on_both(
      thriftiest[index].night,
      week[index].night,
      week[index].rota,
      week[index].bottles,
    )
  }

  prove every index in 0..7 { thriftiest[index].bottles <= week[index].bottles }

  spec gone = thriftiest[..last].sum(each => each.bottles)
  prove gone <= week[..last].sum(each => each.bottles)
  spec stock = family.bottles_by(last) - week[..last].sum(each => each.bottles)
  prove safety.can_always_feed(family, thriftiest[last].night.day, week[last].rota, stock)
}

proof fn rules_out(family: Household, week: [NightPlan], last: Size) {
  require last < week.size and needed_by(week, last) > family.bottles_by(last)
  claim if is_thriftiest_each_night(family, week) { is_ruled_out(family, week) }

  if is_thriftiest_each_night(family, week) {
    prove every other: List<NightPlan> { not is_sound_with_nights_off_of(family, other, week) } by {
      if is_sound_with_nights_off_of(family, other, week) {
        never_runs_short(family, week, other, last)
      }
    }
  }
}

// `tried` is `week`, but keeps the requested night off as well.
spec fn also_keeps(
  family: Household,
  week: [NightPlan],
  tried: [NightPlan],
  request: Request,
) -> Bool {
  is_decided_before(family, week, request)
    and is_thriftiest_each_night(family, tried)
    and request.index < 7
    and request.parent < family.people.size
    and week[request.index].night.parents_giving_up.has(request.parent)
    and every index in 0..7 {
      every parent in 0..family.people.size {
        tried[index].night.parents_giving_up.has(parent)
          == (week[index].night.parents_giving_up.has(parent)
            and Request { index, parent } != request)
      }
    }
}

// Why a night off was given up depends only on those before it.
proof fn has_same_reason(
  family: Household,
  week: [NightPlan],
  changed: [NightPlan],
  request: Request,
) {
  require changed.size == week.size and every index, each in week {
    every parent in 0..family.people.size {
      if Request { index, parent }.is_before(request) {
        changed[index].night.keeps_night_off(parent) == each.night.keeps_night_off(parent)
      }
    }
  }

  claim if cannot_keep(family, week, request) { cannot_keep(family, changed, request) }
}

pub proof fn gives_way_as_before(family: Household, week: [NightPlan], changed: [NightPlan]) {
  require gives_way_rightly(family, week) and changed.size == week.size
  require every index, each in week { changed[index].night == each.night }
  claim gives_way_rightly(family, changed)
}

// If the bottles cover one more night off, the earlier ones that were given up still had to be.
proof fn keeping_decides_it(
  family: Household,
  week: [NightPlan],
  tried: [NightPlan],
  request: Request,
) {
  require also_keeps(family, week, tried, request)
  claim is_decided_before(family, tried, request.next())

  // Keeping this one changes nothing before it, so each earlier reason stands.
  prove every index, each in tried {
    every parent in 0..family.people.size {
      if each.night.parents_giving_up.has(parent)
          and Request { index, parent }.is_before(request.next()) {
        cannot_keep(family, tried, Request { index, parent })
      }
    }
  } by {
    if each.night.parents_giving_up.has(parent)
        and Request { index, parent }.is_before(request.next()) {
      has_same_reason(family, week, tried, Request { index, parent })
    }
  }
}

// If they don't cover it, it has to be given up.
proof fn giving_up_decides_it(
  family: Household,
  week: [NightPlan],
  tried: [NightPlan],
  request: Request,
) {
  require also_keeps(family, week, tried, request) and is_ruled_out(family, tried)
  claim is_decided_before(family, week, request.next())

  prove every other: List<NightPlan> {
    if keeps_just_this_and_earlier(family, other, week, request) {
      every index in 0..7 {
        keeps_none_or_the_same(tried[index].night, other[index].night)
      }
    }
  }
}
