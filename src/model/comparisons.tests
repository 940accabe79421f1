// Plans for made-up families, and compares each answer with the slow model's.
import random
import ../clock { Day }
import ../duty { Night }
import ../family_file
import ../made_up { Family, Period }
import ../night_plan { NightPlan }
import ../poster
import ../rota { Post, Rota }
import ../week
import ./checks { check, check_sheet, check_with_fewest_bottles }
import ./living { has_stepping_in }
import ./rules { giving_up, has_only_bottles, pieces, tally_of, watches }

const longest_night = 10 * 60

test "there's a sheet exactly when a safe week exists, and all that it says is so" (seed: u64) {
  set_time_limit(120s)
  _ = check(made_up.family(seed, longest_night))
}

// These run every time, and show that the made-up families reach what the model is there to check.
test "the made-up families include refusals, handovers, naps and pumping" {
  set_time_limit(120s)
  sheets = List.filled_by(200, seed => check(made_up.family(u64(seed), longest_night)))
  weeks = sheets.filter_map(sheet => sheet)
  expect 50 <= weeks.size <= 150
  expect weeks.count(nights => nights.any(night => night.shifts.size > 1)) >= 30
  expect weeks.count(nights => nights.any(night => night.naps.any(nap => nap is not none))) >= 30
  expect weeks.count(nights => nights.any(night => night.notes.any(notes => notes.size > 1))) >= 30
}

test "the sheet matches the model for a baby who often needs one parent" (seed: u64) {
  set_time_limit(120s)
  _ = check(made_up.demanding_family(seed, longest_night))
}

test "the sheet matches the model for adults who come and go during feedings" (seed: u64) {
  set_time_limit(120s)
  _ = check(made_up.passing_family(seed, longest_night))
}

test "families who come and go have weeks with stepping in on no night, on some and on all" {
  set_time_limit(120s)
  counts = List
    .filled_by(100, seed => made_up.passing_family(u64(seed), 6 * 60))
    .filter_map(family => (try check(family)).count(night => has_stepping_in(family, night)))
  expect counts.count(nights => nights == 0) >= 5
  expect counts.count(nights => 0 < nights < 7) >= 5
  expect counts.count(nights => nights == 7) >= 5
}

test "the sheet matches the model with just enough bottles, and one too few" (seed: u64) {
  set_time_limit(120s)
  check_with_fewest_bottles(made_up.passing_family(seed, 6 * 60))
}

test "the sheet matches the model for parents who are much alike" (seed: u64) {
  set_time_limit(120s)
  _ = check(made_up.alike_family(seed, longest_night))
}

test "the sheet matches the model for a whole day, from noon to noon" {
  set_time_limit(120s)
  hours = Period { from: 12 * 60, to: 36 * 60 }
  sheets =
    List.filled_by(12, seed => check(Family { ..made_up.family(u64(seed), longest_night), hours }))
  expect sheets.count(sheet => sheet is not none) >= 3
}

test "the sheet matches the model when the file says how long a feeding takes" (seed: u64) {
  set_time_limit(120s)
  _ = check(made_up.family(seed, longest_night).with_feeding(seed))
  _ = check(made_up.demanding_family(seed, 6 * 60).with_feeding(seed))
  _ = check(made_up.alike_family(seed, 8 * 60).with_feeding(seed))
}

test "the sheet matches the model for adults who come and go during settling" (seed: u64) {
  set_time_limit(120s)
  family = made_up.passing_family(seed, 6 * 60).with_feeding(seed)
  _ = check(family)
  check_with_fewest_bottles(family)
}

test "the sheet matches the model for families that call for settling shifts" (seed: u64) {
  set_time_limit(120s)
  family = made_up.settling_family(seed, 6 * 60)
  _ = check(family)
  check_with_fewest_bottles(family)
}

test "made-up families get settling shifts, beside other kinds and with stepping in" {
  set_time_limit(120s)
  var settling = 0, both_kinds = 0, stepping_in = 0
  for seed in u64(0)..250 {
    family = made_up.settling_family(seed, 6 * 60)
    nights = (check(family) else continue).filter(night => night.has_settling_shift())
    if not nights.is_empty() { settling += 1 }
    if nights.any(night => night.shifts.any(((watch, _)) => has_only_bottles(family, watch))) {
      both_kinds += 1
    }

    if nights.any(night => has_stepping_in(family, night)) { stepping_in += 1 }
  }

  expect settling >= 15 and both_kinds >= 5 and stepping_in >= 5
}

test "the sheet matches the model with nights off" (seed: u64) {
  set_time_limit(120s)
  _ = check(made_up.family(seed, longest_night).with_nights_off(seed))
  _ = check(made_up.demanding_family(seed, 6 * 60).with_nights_off(seed))
  _ = check(made_up.alike_family(seed, 8 * 60).with_nights_off(seed))
}

test "the sheet matches the model with nights off and few bottles" (seed: u64) {
  set_time_limit(120s)
  check_with_fewest_bottles(made_up.passing_family(seed, 5 * 60).with_nights_off(seed))
  check_with_fewest_bottles(made_up.settling_family(seed, 5 * 60).with_nights_off(seed))
}

test "the sheet matches the model when the bottles cover only some nights off" (seed: u64) {
  set_time_limit(120s)
  _ = check(made_up.short_family(seed))
}

test "families short of bottles have nights off broken into, and kept beside ones given up" {
  set_time_limit(120s)
  var kept_beside = 0, broken_into = 0
  for seed in u64(0)..150 {
    family = giving_up(made_up.short_family(seed))
    nights = check(made_up.short_family(seed)) else continue
    for who, adult in family.adults {
      off = nights.filter(night => adult.keeps_night_off(night.day))
      if off.any(night => night.has_shift(who)) { broken_into += 1 }
      if not off.is_empty() and not adult.given_up.is_empty() { kept_beside += 1 }
    }
  }

  expect kept_beside >= 5 and broken_into >= 5
}

test "on their nights off, made-up parents nap, pump, are woken to nurse and step in" {
  set_time_limit(120s)
  var napping = 0, pumping = 0, woken = 0, stepping_in = 0, needed = 0
  for seed in u64(0)..200 {
    family = made_up.settling_family(seed, 5 * 60).with_nights_off(seed)
    for night in check(family) else continue {
      for who, adult in family.adults {
        if not adult.off.has(night.day) { continue }
        if night.has_shift(who) {
          needed += 1
          continue
        }

        if night.naps[who] is not none { napping += 1 }
        if night.notes[who].size > 1 { pumping += 1 }
        if night.shifts.any(((watch, _)) => watch.nurse == who) { woken += 1 }
        if night.steps_in(family, who) { stepping_in += 1 }
      }
    }
  }

  expect [napping, pumping, woken, stepping_in, needed].all(count => count >= 5)
}

test "with the same shifts, a night off changes nothing on the sheet but its reminder" (seed: u64) {
  set_time_limit(120s)
  for usual in [made_up.alike_family(seed, 8 * 60), made_up.settling_family(seed, 5 * 60)] {
    without = family_file.parse(usual.file())
    household = family_file.parse(usual.with_nights_off(seed).file())

    // The tests above cover families with no safe week.
    planned = week.plan(household) catch _ { continue }
    same = planned.map(plan => NightPlan { ..plan, night: Night(without, plan.night.day) })
    printed = poster.text(household, planned)
    expect printed.lines()
        .filter(line => not line.contains("night off") and not line.contains("after all"))
      == poster.text(without, same).lines()
  }
}

// The search shuns stepping in, so this tries rotas that it would never choose. They're safe, but
// otherwise drawn at random.
test "the sheet is right for any safe rota, of either kind of shift" (seed: u64) {
  set_time_limit(120s)
  family = Family { ..made_up.settling_family(seed, 6 * 60), bottles: 99 }
  household = family_file.parse(family.file())
  var rng = random.new(seed), planned = List<NightPlan>()
  for day in 0..7 {
    night = Night(household, Day.all[day])
    var rota = Rota(household.hours.start)
    for piece in pieces(family, day, has_odd_times: false) {
      safe = watches(family).filter(watch => tally_of(family, day, watch, piece) is not none)
      watch = rng.choice(safe) else return
      rota.extend(Post { carer: watch.who, wakes: watch.nurse }, piece.to - 12 * 60)
    }

    bottles = night.bottles_needed(rota) else panic("the model finds it safe")
    planned.push(NightPlan { night, rota, bottles })
  }

  for index, night in check_sheet(family, poster.text(household, planned)) {
    expect planned[index].night.has_stepping_in(planned[index].rota)
      == has_stepping_in(family, night)
  }
}
