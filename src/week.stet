// Plans the week. It decides which nights off are kept, shares out the bottles, has the parents
// take turns, and checks what comes of that.
import ./bottle_sharing
import ./fairness
import ./giving_way { gives_way_rightly }
import ./household { Household }
import ./last_check { has_no_safe_week, is_sound, passes_check }
import ./night_plan { NightPlan }

pub fn plan(family: Household) -> List<NightPlan> {
  claim if succeeds {
    is_sound(family, result) and gives_way_rightly(family, result)
  }

  // If there's a safe week, it isn't refused, even if it has to give up every night off.
  claim if fails { has_no_safe_week(family) }

  week = fairness.take_turns(family, most_restful(family))

  // The search isn't proved, so nothing that it finds leaves here unchecked.
  if not passes_check(family, week) { panic("the search came up with an unsafe week") }
  week
}

// The best week if each night is scored alone.
pub fn most_restful(family: Household) -> List<NightPlan> {
  claim if succeeds { gives_way_rightly(family, result) } else { has_no_safe_week(family) }

  thriftiest = giving_way.thriftiest_week(family)
  chosen = bottle_sharing.choose(family, thriftiest)
  week = List.filled_by(7, index => NightPlan {
    night: thriftiest[index].night,
    rota: chosen[index].rota,
    bottles: chosen[index].bottles,
  })

  proof giving_way.gives_way_as_before(family, thriftiest, week)
  week
}
