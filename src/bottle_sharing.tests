import ./clock { Day }
import ./family_file
import ./made_up
import ./rota { Rota }
import ./samples { monday }
import ./week { most_restful }

// The nights with stepping in, and then the total cost.
fn rank(chosen: [Choice]) -> (Int, Int) {
  (chosen.count(choice => choice.has_stepping_in), chosen.sum(choice => choice.cost))
}

// The lowest rank of any pick of one choice a night that never runs out, by trying them all.
fn lowest_rank(choices: [List<Choice>], available: [Int], used: Int = 0) -> (Int, Int)? {
  tonight = choices.first() else return (0, 0)
  tonight
    .filter(choice => used + choice.bottles + choice.kept_back <= available[0])
    .filter_map(choice => {
      (nights, cost) = try lowest_rank(choices[1..], available[1..], used + choice.bottles)
      (nights + if choice.has_stepping_in { 1 } else { 0 }, cost + choice.cost)
    })
    .min()
}

type Few = Int where 0 <= it <= 2

type Cost = Int where 0 <= it <= 9

data Terms { cost: Cost, keeps_one_back: Bool, has_stepping_in: Bool }

fn Terms.choice(self, bottles: Size) -> Choice {
  kept_back: Size = if @keeps_one_back { 1 } else { 0 }
  Choice { rota: Rota(0), bottles, kept_back, has_stepping_in: @has_stepping_in, cost: @cost }
}

// A night's choices, each of which takes more bottles than the one before, and its delivery.
data Offer { fewest: Few, terms: Terms, others: [(Few, Terms)?; 2], arriving: Few }

fn Offer.choices(self) -> List<Choice> {
  var found: List<Choice> = [@terms.choice(@fewest)]
  for (skipped, terms) in @others.filter_map(other => other) {
    found.push(terms.choice(found[found.size - 1].bottles + 1 + skipped))
  }

  found
}

test "no other way to share the bottles costs less" (offers: [Offer; 7], on_hand: Cost) {
  deliveries = List.filled_by(7, day => {
    household.Delivery { day: Day.all[day], bottles: u32(offers[day].arriving) }
  })

  couple = "parent Ana; feeds breast; parent Ben; feeds bottle; log 11pm, 2am, 5am"
  family = Household { ..monday("{couple}; bottles {on_hand}").family, deliveries }
  available = List.filled_by(7, day => on_hand + offers[..=day].sum(offer => offer.arriving))
  choices = offers.map(offer => offer.choices())
  lowest = lowest_rank(choices, available) else {
    expect share_bottles(family, choices) is none
    return
  }

  chosen = share_bottles(family, choices) else panic("there's a way to share them")
  expect chosen.size == 7 and rank(chosen) == lowest
  for day, choice in chosen {
    expect choices[day].has(choice)
    expect chosen[..=day].sum(each => each.bottles) <= available[day]
  }
}

fn compare_with_every_week(described: made_up.Family) {
  family = family_file.parse(described.file())

  // The model's test covers families with no safe week.
  week = most_restful(family) catch _ { return }
  choices = week.map(each => {
    with_stepping_in =
      search.choices(each.night, may_step_in: true).filter(choice => choice.has_stepping_in)
    search.choices(each.night, may_step_in: false) + with_stepping_in
  })

  chosen = List.filled_by(7, night => {
    choices[night].first_where(choice => choice.rota == week[night].rota)
      else panic("not one of the night's choices")
  })

  expect rank(chosen)
    == lowest_rank(choices, List.filled_by(7, night => described.bottles_by(night)))
}

test "before any swaps, a family has the best week that can be made of its nights' choices" (
  seed: u64,
) {
  set_time_limit(120s)
  compare_with_every_week(made_up.family(seed, 8 * 60))
  compare_with_every_week(made_up.passing_family(seed, 4 * 60))
  compare_with_every_week(made_up.settling_family(seed, 4 * 60))
  compare_with_every_week(made_up.settling_family(seed, 4 * 60).with_nights_off(seed))
}
