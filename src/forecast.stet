// What one person can expect from a planned night.
import ./clock { Length, Span }
import ./night_plan { NightPlan }
import ./outlook
import ./replay { Replay }
import ./sleep { Rest }

pub data Forecast {
  nap: Span?,
  rests: List<Rest>,  // One for each logged night.
  likely: Rest,
  worst_minutes: Length,
}

// `likely` is the middle one of the logged nights, by longest stretch, or the worse of two.
spec fn is_ranked(forecast: Forecast) -> Bool {
  Forecast { rests, likely, worst_minutes, .. } = forecast
  rests.has(likely)
    and 2 * rests.count(rest => rest.longest_minutes() < likely.longest_minutes()) < rests.size
    and 2 * rests.count(rest => rest.longest_minutes() > likely.longest_minutes()) <= rests.size
    and (every rest in rests { worst_minutes <= rest.longest_minutes() })
    and any rest in rests { worst_minutes == rest.longest_minutes() }
}

// The figures come from every logged night, under the plan's own rota and the nap that's shown.
// There are none exactly if this person is away all night.
pub spec fn is_right(expected: Forecast?, plan: NightPlan, carer: Size) -> Bool {
  NightPlan { night, rota, .. } = plan
  person = night.family.people.get(carer) else return false
  is_ever_home = any minute in night.family.hours.start..night.family.hours.end {
    person.is_home(night.day, minute)
  }

  forecast = expected else return not is_ever_home
  is_ever_home
    and (forecast.nap is not some(nap) or outlook.is_free(night, rota, carer, nap))
    and is_ranked(forecast)
    and forecast.rests.size == night.family.logs.size
    and every index, log in night.family.logs {
      Replay { night, rota, carer, log }.gives(forecast.nap, forecast.rests[index])
    }
}

pub fn of(plan: NightPlan, carer: Size) -> Forecast? {
  claim is_right(result, plan, carer)

  NightPlan { night, rota, .. } = plan
  at_home = sleep.stretches(night.family.hours, night.absences[carer], 0)
  if at_home.is_empty() { return none }
  prove night.family.people[carer].is_home(night.day, at_home[0].start)

  nap = outlook.best(night, rota, carer).nap
  rests = night.family.logs.map(log => sleep.rest(night, rota, carer, nap, log))
  ranked = rests.sorted_by(rest => rest.longest_minutes())
  middle = (ranked.size - 1) / 2
  likely = ranked[middle]
  prove ranked[middle..].count(rest => rest.longest_minutes() < likely.longest_minutes()) == 0
  prove ranked[..middle + 1].count(rest => rest.longest_minutes() > likely.longest_minutes()) == 0
  prove ranked.count(rest => rest.longest_minutes() < likely.longest_minutes()) <= middle
  prove ranked.count(rest => rest.longest_minutes() > likely.longest_minutes())
    < ranked.size - middle
  Forecast { nap, rests, likely, worst_minutes: ranked[0].longest_minutes() }
}
