// Why a week is refused for lack of bottles only if no safe week has enough.
part of week

proof fn never_runs_short(
  family: Household,
  nights: [Night],
  choices: [List<Choice>],
  week: [NightPlan],
) {
  require is_sound(family, week) and nights.size == 7 and choices.size == 7
  require every index, night in nights {
    night.family == family
      and night.day == family.first_day.plus(index)
      and choices[index].first() is some(first)
      and search.is_fewest(night, first.bottles)
  }

  claim not runs_short(family, choices)

  prove every index in 0..7 { choices[index][0].bottles <= week[index].bottles }
}
