// What one person can expect from a planned night.
import ./clock { Length, Span }
import ./outlook
import ./sleep { Rest }
import ./week { NightPlan }

// `likely` is the middle one of the logged nights, by longest stretch, or the worse of two.
pub data Forecast { nap: Span?, likely: Rest, worst_minutes: Length }

// Returns none for someone who is away all night.
pub fn of(plan: NightPlan, carer: Size) -> Forecast? {
  NightPlan { night, rota, .. } = plan
  if sleep.stretches(night.family.hours, night.absences[carer], 0).is_empty() { return none }

  nap = outlook.best(night, rota, carer).nap
  rests = night.family.logs
    .map(log => sleep.rest(night, rota, carer, nap, log))
    .sorted_by(rest => rest.longest_minutes())

  Forecast { nap, likely: rests[(rests.size - 1) / 2], worst_minutes: rests[0].longest_minutes() }
}
