// Why a week is refused for lack of bottles only if no safe week has enough.
part of week

proof fn never_runs_short(
  family: Household,
  thriftiest: [NightPlan],
  week: [NightPlan],
  last: Size,
) {
  require is_sound(family, week) and thriftiest.size == 7 and last < 7
  require every index, each in thriftiest {
    each.night.family == family
      and each.night.day == family.first_day.plus(index)
      and fallback.is_thriftiest(each.night, each.rota)
      and each.night.bottles_needed(each.rota) == each.bottles
  }

  claim needed_by(thriftiest, last) <= family.bottles_by(last)

  prove every index in 0..7 { thriftiest[index].bottles <= week[index].bottles }

  spec gone = thriftiest[..last].sum(each => each.bottles)
  prove gone <= week[..last].sum(each => each.bottles)
  spec stock = family.bottles_by(last) - week[..last].sum(each => each.bottles)
  prove duty.can_always_feed(family, thriftiest[last].night.day, week[last].rota, stock)
}
