// One planned night, and the bottles that a run of them needs.
import ./duty { Night }
import ./rota { Rota }

pub data NightPlan { night: Night, rota: Rota, bottles: Size }

pub fn NightPlan.kept_back(self) -> Size { @night.kept_back(@rota, @bottles) }

// All the bottles that the week needs by one of its nights. One that an earlier night kept back is
// still there, so it doesn't count.
pub fn needed_by(week: [NightPlan], index: Size) -> Int {
  week[..index + 1].sum(each => each.bottles) + week[index].kept_back()
}
