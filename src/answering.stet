// Who has the baby during a waking, when the one on duty can't give what it needs or has to leave.
part proofs/answering

import ./clock { Minute, Span }
import ./duty { Night }
import ./household { Need, Person, Waking }
import ./rota { Rota, Shift }

// The specification, minute by minute. It says nothing of how the functions below work.

// Whoever can nurse does, unless the feeding is bottle-only.
pub spec fn nurses(person: Person, need: Need) -> Bool {
  person.feeds != :bottle and need is :feed | :breast_only
}

spec fn is_able(night: Night, carer: Size, need: Need, minute: Int) -> Bool {
  person = night.family.people.get(carer) else return false
  duty.is_able(person, night.day, need, minute)
}

// Of those at home who can give it, one who would nurse, and then the first in the file.
spec fn first_choice(night: Night, need: Need, minute: Int) -> Size? {
  people = night.family.people
  people.find_where(
    person => duty.is_able(person, night.day, need, minute) and nurses(person, need)
  ) else people.find_where(person => duty.is_able(person, night.day, need, minute))
}

// Who has the baby at a minute of a waking. It goes first to `on_duty`, and stays with whoever has
// it for as long as they're able.
pub spec fn answerer(night: Night, on_duty: Size, waking: Waking, minute: Int) -> Size? {
  before: Size? = if minute <= waking.span.start {
    on_duty
  } else {
    answerer(night, on_duty, waking, minute - 1)
  }

  if before is some(carer) and is_able(night, carer, waking.need, minute) { return carer }
  first_choice(night, waking.need, minute)
}

// What `duty` calls safe leaves no minute of a waking without someone at home who can give it.
pub proof fn is_always_answered(night: Night, on_duty: Size, waking: Waking, minute: Int) {
  require duty.is_on_hand(night.family, night.day, waking.need, waking.span)
  require waking.span.covers(minute)
  claim answerer(night, on_duty, waking, minute) is some(carer)
    and is_able(night, carer, waking.need, minute)
}

spec fn has_bottle_at(night: Night, on_duty: Size, waking: Waking, minute: Int) -> Bool {
  answerer(night, on_duty, waking, minute) is some(carer)
    and night.family.people.get(carer) is some(person)
    and duty.takes_bottle(person, waking.need)
}

// `duty` counts a bottle for a waking exactly if some part of it is by bottle.
pub proof fn takes_one_bottle(night: Night, rota: Rota, shift: Shift, waking: Waking) {
  require rota.shifts.has(shift) and shift.span.covers(waking.span.start)
  require night.family.people.get(shift.carer) is some(person)
    and person.is_home(night.day, waking.span.start)
  require duty.is_on_hand(night.family, night.day, waking.need, waking.span)
  claim duty.is_bottle_fed(night.family, night.day, rota.shifts, waking)
    == any minute in waking.span.start..waking.span.end {
      has_bottle_at(night, shift.carer, waking, minute)
    }

  spec on_duty = shift.carer
  prove rota.carer_at(waking.span.start) == on_duty

  prove every minute in waking.span.start..waking.span.end {
    answerer(night, on_duty, waking, minute) is some(carer)
      and is_able(night, carer, waking.need, minute)
  }
}

// Each adult's part in a waking, in order. Somebody has to be able to take every minute of it.
pub fn parts(night: Night, on_duty: Size, waking: Waking) -> List<Shift> {
  require on_duty < night.family.people.size
  claim every later, part in result {
    waking.span.start <= part.span.start
      and part.span.end <= waking.span.end
      and every earlier in 0..later { result[earlier].span.end <= part.span.start }
  }

  claim every minute in waking.span.start..waking.span.end {
    any part in result { part.span.covers(minute) }
  }

  claim every part in result {
    every minute in part.span.start..part.span.end {
      answerer(night, on_duty, waking, minute) == part.carer
    }
  }

  var found = List<Shift>(), carer = on_duty, start = waking.span.start
  while start < waking.span.end {
    invariant if start == waking.span.start {
      carer == on_duty
    } else {
      answerer(night, on_duty, waking, start - 1) == carer
    }

    invariant every later, part in found {
      waking.span.start <= part.span.start
        and part.span.end <= min(start, waking.span.end)
        and every earlier in 0..later { found[earlier].span.end <= part.span.start }
    }

    if not can_take_over(night, carer, waking.need, start) {
      carer = stand_in(night, waking.need, start) else panic("nobody can answer a waking")
    }

    end = stays_until(night, carer, Span { start, end: waking.span.end })
    proof keeps_the_baby(night, on_duty, waking, carer, start, end)
    found.push(Shift { carer, span: Span { start, end } })
    start = end
  }

  found
}

fn can_take_over(night: Night, carer: Size, need: Need, minute: Minute) -> Bool {
  require carer < night.family.people.size and minute < clock.day_minutes
  claim result == is_able(night, carer, need, minute)

  duty.method(night.family.people[carer].feeds, need) is not none
    and night.is_home(carer, Span { start: minute, end: minute + 1 })
}

fn stand_in(night: Night, need: Need, minute: Minute) -> Size? {
  require minute < clock.day_minutes
  claim result == first_choice(night, need, minute)

  var first: Size? = none
  for carer, person in night.family.people {
    invariant every earlier in 0..carer {
      if is_able(night, earlier, need, minute) {
        not nurses(night.family.people[earlier], need) and first is some(found) and found <= earlier
      }
    }

    invariant if first is some(found) { found < carer and is_able(night, found, need, minute) }

    if not can_take_over(night, carer, need, minute) { continue }
    if duty.method(person.feeds, need) == :nurse { return carer }
    if first is none { first = carer }
  }

  first
}

// When someone who is home as `span` starts has to leave, or else its end.
fn stays_until(night: Night, carer: Size, span: Span) -> Minute {
  require carer < night.family.people.size
  proved require night.family.people[carer].is_home(night.day, span.start)
  spec person = night.family.people[carer]
  claim span.start < result <= span.end
  claim every minute in span.start..result { person.is_home(night.day, minute) }

  var end = span.end
  for index, absence in night.absences[carer] {
    invariant every earlier in night.absences[carer][..index] {
      not (span.start < earlier.start < end)
    }

    if span.start < absence.start < end { end = absence.start }
  }

  end
}

// Each time that someone steps in under this rota: which logged night it's on, and when.
pub fn step_ins(night: Night, rota: Rota, carer: Size) -> List<(Size, Span)> {
  var found = List<(Size, Span)>()
  for index, log in night.family.logs {
    for waking in log {
      on_duty = rota.carer_at(waking.span.start)
      if night.can_answer(on_duty, waking) { continue }
      for part in parts(night, on_duty, waking) {
        is_own_duty = carer == on_duty and part.span.start == waking.span.start
        if part.carer == carer and not is_own_duty { found.push((index, part.span)) }
      }
    }
  }

  found
}
