// Has two parents take turns, so that the same one doesn't get the worse night all week.
import ./forecast
import ./household { Household }
import ./last_check
import ./night_plan { NightPlan }

// How many minutes a swap may take off the longer, or the shorter, of a night's likely sleeps.
const most_lost = 30

// Takes the nights in order, and swaps the parents' shifts where that helps whoever is behind.
pub fn take_turns(family: Household, restful: [NightPlan]) -> List<NightPlan> {
  claim result.size == restful.size
  claim every index, plan in result { plan.night == restful[index].night }

  var nights = copy restful
  everyone = List.filled_by(family.people.size, carer => carer)
  [one, other] = everyone.filter(carer => family.people[carer].role == :parent) else return nights

  var lead = 0  // How much more `one` has slept than `other`, by their likely longest sleeps.
  for index in 0..nights.size {
    (behind, ahead) = if lead < 0 { (one, other) } else { (other, one) }
    if lead != 0 and swapped(nights[index], behind, ahead) is some(plan) {
      var tried = copy nights
      tried[index] = plan
      if last_check.passes_check(family, tried) { nights = tried }
    }

    lead += likely_minutes(nights[index], one) - likely_minutes(nights[index], other)
  }

  nights
}

// The night with the parents' shifts swapped, if that helps `behind` and costs nobody too much.
fn swapped(plan: NightPlan, behind: Size, ahead: Size) -> NightPlan? {
  night = plan.night
  if plan.rota.has_settling_shift() { return none }
  if not night.family.asking_off(night.day).is_empty() { return none }
  rota = plan.rota.swapped(behind, ahead)
  bottles = try night.bottles_needed(rota)
  if bottles > plan.bottles { return none }
  if night.has_stepping_in(rota) and not night.has_stepping_in(plan.rota) { return none }

  turned = NightPlan { night, rota, bottles }
  before = (likely_minutes(plan, behind), likely_minutes(plan, ahead))
  after = (likely_minutes(turned, behind), likely_minutes(turned, ahead))
  if is_worth_swapping(before, after) { turned } else { none }
}

// Each pair has the likely longest sleep of the parent who is behind, and then the other's.
fn is_worth_swapping(before: (Int, Int), after: (Int, Int)) -> Bool {
  after.0 > before.0
    and max(after.0, after.1) >= max(before.0, before.1) - most_lost
    and min(after.0, after.1) >= min(before.0, before.1) - most_lost
}

// A parent who is away all night gets no sleep that we count.
fn likely_minutes(plan: NightPlan, carer: Size) -> Int {
  forecast.of(plan, carer)?.likely.longest_minutes() else 0
}
