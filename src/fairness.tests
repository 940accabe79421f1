import ./clock { Day }
import ./duty { Night }
import ./rota { Rota }
import ./samples { monday, settling, shifts }

// A swap has to gain something, and may cost the longer sleep and the shorter 30m each.
test is_worth_swapping {
  (300, 480), (450, 270) => true
  (300, 480), (449, 300) => false
  (300, 480), (480, 269) => false
  (300, 480), (300, 480) => false
  (300, 480), (301, 450) => true
  (480, 300), (300, 480) => false
}

const ana = "parent Ana; feeds breast, bottle"
const ben = "parent Ben; feeds breast, bottle"

// Who starts each night, by their initial, if every night would otherwise have this rota.
fn turns(lines: Str, ends: [(Size, Str)] = [(0, "8am")]) -> Text { turns_with(lines, shifts(ends)) }

fn turns_with(lines: Str, rota: Rota) -> Text {
  family = monday(lines).family
  restful = Day.all.map(day => {
    night = Night(family, day)
    NightPlan { night, rota, bottles: night.bottles_needed(rota) else panic("an unsafe night") }
  })

  take_turns(family, restful)
    .map(plan => family.people[plan.rota.shifts[0].carer].name[..1])
    .join("")
}

test "only exactly two parents take turns" {
  expect turns("{ana}; {ben}; log 2am") == "ABABABA"
  expect turns("{ana}; helper Jo; feeds breast; visits daily 8pm-8am; {ben}; log 2am") == "ABABABA"
  expect turns("{ana}; {ben}; parent Kim; feeds breast; log 2am") == "AAAAAAA"
}

test "a parent stays behind through a night that can't be swapped" {
  expect turns("{ana}; {ben}; works Tue 8pm-9pm; log 2am") == "AABBABA"
}

test "a night off isn't swapped, but its sleep counts" {
  expect turns("{ana}; {ben}; off Tue; log 2am") == "AABBABA"
}

test "a night that both asked for isn't swapped, though either may have a shift on it" {
  expect turns("{ana}; off Tue; {ben}; off Tue; log 2am") == "AABBABA"
}

test "a night away counts as no sleep" {
  expect turns("{ana}; {ben}; works Mon 8pm-8am; log 2am") == "AABABAB"
}

test "a swap takes no more bottles, and adds no stepping in" {
  expect turns("{ana}; parent Ben; feeds bottle; bottles 30; log 2am") == "AAAAAAA"
  expect turns("{ana}; {ben}; works daily 8:10am-5pm; log 2am, 7:50am") == "AAAAAAA"
  expect turns("{ana}; {ben}; works daily 8:20am-5pm; log 2am, 7:50am") == "ABABABA"
}

// If Ben goes first, his bottle is gone before Ana is out.
test "a swap that needs a bottle kept back is made only if there's one to keep" {
  late = "sleeps midnight-8am; naps none"
  parents = "{ana}; {late}; works daily 11:40pm-midnight; parent Ben; feeds bottle; {late}"
  jo = "helper Jo; feeds bottle; visits daily 11:40pm-midnight"
  family = "{parents}; {jo}; bottles 1 more daily; log 11pm, 4am"
  ends: List<(Size, Str)> = [(0, "11:40pm"), (2, "midnight"), (1, "8am")]
  expect turns(family, ends) == "AAAAAAA"
  expect turns("{family}; bottles 1", ends) == "ABABABA"
}

test "a night with a settling shift isn't swapped" {
  jo = "helper Jo; feeds bottle; visits daily 7am-8am"
  family = "feeding takes 20m; {ana}; {ben}; {jo}; bottles 7; log 2am"
  rota = shifts([(0, "7am"), (2, "8am")])
  expect turns_with(family, rota) == "ABABABA"
  expect turns_with(family, settling(rota, "7am-8am", 2, 0)) == "AAAAAAA"
}
