// Shares the week's bottles among its nights, by picking one of the search's choices for each.
import ./household { Household }
import ./night_plan { NightPlan }
import ./search { Choice }

// Given each night's plan with the fewest bottles, which all fit, chooses the most restful.
// Stepping in is a last resort, and slow to search, so it's tried only on nights where it may help.
pub fn choose(family: Household, thriftiest: [NightPlan]) -> List<Choice> {
  var choices = thriftiest.map(each => search.choices(each.night, may_step_in: false))
  if share_bottles(family, choices) is some(chosen) { return chosen }

  for index, each in thriftiest {
    fewest = (each.bottles, each.kept_back())
    if choices[index].any(choice => (choice.bottles, choice.kept_back) == fewest) { continue }
    choices[index].append(search.choices(each.night, may_step_in: true))
  }

  share_bottles(family, choices) else panic("the thriftiest choices always fit")
}

// A choice for each of the nights so far.
data Route { chosen: List<Choice> = [], nights_stepping_in: Int = 0, cost: Int = 0 }

// Lower is better.
fn Route.rank(self) -> (Int, Int) { (@nights_stepping_in, @cost) }

fn Route.plus(self, choice: Choice) -> Route {
  Route {
    chosen: @chosen + [choice],
    nights_stepping_in: @nights_stepping_in + if choice.has_stepping_in { 1 } else { 0 },
    cost: @cost + choice.cost,
  }
}

// Picks one of each night's choices, for the fewest nights with stepping in that the bottles allow,
// and then the lowest total cost. Returns none if they don't allow any pick.
fn share_bottles(family: Household, choices: [List<Choice>]) -> List<Choice>? {
  // The best route for each number of bottles used.
  var routes = Map.of_pairs([(0, Route {})])
  for index, tonight in choices {
    available = family.bottles_by(index)
    var next = Map<Int, Route>()
    for used, route in routes {
      for choice in tonight {
        total = used + choice.bottles
        if total + choice.kept_back > available { continue }
        longer = route.plus(choice)
        if next.get(total) is some(rival) and rival.rank() <= longer.rank() { continue }
        next[total] = longer
      }
    }

    routes = next
  }

  routes.values().min_by(route => route.rank())?.chosen
}
