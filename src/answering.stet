// Who has the baby during a waking: who feeds, who settles, and who steps in if they can't.
part proofs/answering

import ./clock { Minute, Span }
import ./duty { Night }
import ./household { Need, Person, Waking }
import ./rota { Post, Rota, Shift }
import ./safety

// The specification, minute by minute. It says nothing of how the functions below work.

// Whoever can nurse does, unless the feeding is bottle-only.
pub spec fn nurses(person: Person, need: Need) -> Bool {
  person.feeds != :bottle and need is :feed | :breast_only
}

spec fn is_able(night: Night, carer: Size, need: Need, minute: Int) -> Bool {
  person = night.family.people.get(carer) else return false
  safety.is_able(person, night.day, need, minute)
}

// Of those at home who can give it, one who would nurse, and then the first in the file.
spec fn first_choice(night: Night, need: Need, minute: Int) -> Size? {
  people = night.family.people
  people.find_where(
    person => safety.is_able(person, night.day, need, minute) and nurses(person, need)
  ) else people.find_where(person => safety.is_able(person, night.day, need, minute))
}

// Who has the baby at a minute of one stage of a waking, which is its feeding or its settling. It
// goes to `first`, and stays with whoever has it for as long as they're able.
spec fn holder(night: Night, first: Size, stage: Waking, minute: Int) -> Size? {
  before: Size? = if minute <= stage.span.start {
    first
  } else {
    holder(night, first, stage, minute - 1)
  }

  if before is some(carer) and is_able(night, carer, stage.need, minute) { return carer }
  first_choice(night, stage.need, minute)
}

// They've been home from the start of a waking through this minute.
pub spec fn has_stayed(night: Night, carer: Size, waking: Waking, minute: Int) -> Bool {
  every earlier in waking.span.start..minute + 1 { is_able(night, carer, :settle, earlier) }
}

// Who has the baby at a minute of a waking. The settling goes to the one on duty, or if they've
// left by then, to whoever finished the feeding.
pub spec fn answerer(night: Night, post: Post, waking: Waking, minute: Int) -> Size? {
  feeding = night.family.feeding(waking)
  fed_at = feeding.span.end
  feeder = safety.planned_feeder(post, waking.need)
  if minute < fed_at { return holder(night, feeder, feeding, minute) }

  settler = if has_stayed(night, post.carer, waking, fed_at) {
    post.carer
  } else {
    try holder(night, feeder, feeding, fed_at - 1)
  }

  holder(night, settler, try night.family.settling(waking), minute)
}

// The one on duty is up for all of a waking, until they have to leave. If the family doesn't tell
// feeding from settling, they're up only for one that they can't give, besides their own parts.
pub spec fn attends(night: Night, on_duty: Size, waking: Waking, minute: Int) -> Bool {
  person = night.family.people.get(on_duty) else return false
  waking.span.covers(minute)
    and if night.family.feeding_takes is none {
      not safety.can_give(person, waking.need)
    } else {
      has_stayed(night, on_duty, waking, minute)
    }
}

// What `safety` calls safe leaves no minute of a waking without someone at home who can give what
// the baby needs then.
pub proof fn is_always_answered(night: Night, post: Post, waking: Waking, minute: Int) {
  require safety.is_answerable(night.family, night.day, waking) and waking.span.covers(minute)
  claim answerer(night, post, waking, minute) is some(carer)
    and is_able(night, carer, night.family.need_at(waking, minute), minute)
}

// In a safe shift, nobody is woken in vain: they're home, and take the baby at once to nurse it.
pub proof fn is_woken_to_nurse(night: Night, shift: Shift, woken: Size, waking: Waking) {
  require safety.is_safe_shift(night.family, night.day, shift) and shift.wakes == woken
  require shift.span.covers(waking.span.start) and waking.need is :feed | :breast_only
  claim answerer(night, shift.post(), waking, waking.span.start) == woken
  claim night.family.people.get(woken) is some(person)
    and person.feeds != :bottle
    and person.is_home(night.day, waking.span.start)
}

spec fn has_bottle_at(night: Night, post: Post, waking: Waking, minute: Int) -> Bool {
  answerer(night, post, waking, minute) is some(carer)
    and night.family.people.get(carer) is some(person)
    and safety.takes_bottle(person, night.family.need_at(waking, minute))
}

// `safety` counts a bottle for a waking exactly if some part of it is by bottle.
pub proof fn takes_one_bottle(night: Night, rota: Rota, shift: Shift, waking: Waking) {
  require rota.shifts.has(shift) and shift.span.covers(waking.span.start)
  require night.family.people.get(safety.planned_feeder(shift.post(), waking.need)) is some(person)
    and person.is_home(night.day, waking.span.start)
  require safety.is_answerable(night.family, night.day, waking)
  claim safety.is_bottle_fed(night.family, night.day, rota.shifts, waking)
    == any minute in waking.span.start..waking.span.end {
      has_bottle_at(night, shift.post(), waking, minute)
    }

  spec post = shift.post()
  prove rota.post_at(waking.span.start) == post

  prove every minute in waking.span.start..waking.span.end {
    answerer(night, post, waking, minute) is some(carer)
      and is_able(night, carer, night.family.need_at(waking, minute), minute)
  }
}

// A time for which one adult has the baby, and what it needs then.
pub data Part { carer: Size, span: Span, need: Need }

// The parts are in order, and cover just `span`.
spec fn divide(parts: [Part], span: Span) -> Bool {
  (every later, part in parts {
    span.start <= part.span.start
      and part.span.end <= span.end
      and every earlier in 0..later { parts[earlier].span.end <= part.span.start }
  })
    and every minute in span.start..span.end {
      any part in parts { part.span.covers(minute) }
    }
}

// Each adult's part in a waking, in order. Somebody has to be able to take every minute of it.
pub fn parts(night: Night, post: Post, waking: Waking) -> List<Part> {
  require post.carer < night.family.people.size
  claim divide(result, waking.span)
  claim every part in result {
    every minute in part.span.start..part.span.end {
      answerer(night, post, waking, minute) == part.carer
        and night.family.need_at(waking, minute) == part.need
    }
  }

  fed = stage_parts(night, duty.first_called(post, waking.need), night.family.feeding(waking))
  settling = night.family.settling(waking) else return fed
  settler = if stays_to_settle(night, post.carer, waking) {
    post.carer
  } else {
    fed[fed.size - 1].carer
  }

  fed + stage_parts(night, settler, settling)
}

// Whether the one on duty is still there when the feeding is over.
fn stays_to_settle(night: Night, on_duty: Size, waking: Waking) -> Bool {
  settling = night.family.settling(waking) else return false
  night.is_home(on_duty, Span { start: waking.span.start, end: settling.span.start + 1 })
}

fn stage_parts(night: Night, first: Size, stage: Waking) -> List<Part> {
  require first < night.family.people.size
  claim divide(result, stage.span)
  claim every part in result {
    part.need == stage.need and every minute in part.span.start..part.span.end {
      holder(night, first, stage, minute) == part.carer
    }
  }

  var found = List<Part>(), carer = first, start = stage.span.start
  while start < stage.span.end {
    invariant if start == stage.span.start {
      carer == first
    } else {
      holder(night, first, stage, start - 1) == carer
    }

    if not can_take_over(night, carer, stage.need, start) {
      carer = stand_in(night, stage.need, start) else panic("nobody can answer a waking")
    }

    end = stays_until(night, carer, Span { start, end: stage.span.end })
    proof keeps_the_baby(night, first, stage, carer, start, end)
    found.push(Part { carer, span: Span { start, end }, need: stage.need })
    start = end
  }

  found
}

// The time that the one on duty is up for a waking, whoever has the baby.
pub fn attended(night: Night, on_duty: Size, waking: Waking) -> Span? {
  require on_duty < night.family.people.size
  claim every minute in 0..clock.day_minutes {
    (result is some(span) and span.covers(minute)) == attends(night, on_duty, waking, minute)
  }

  if night.family.feeding_takes is none {
    needs_help = duty.method(night.family.people[on_duty].feeds, waking.need) is none
    return if needs_help { waking.span } else { none }
  }

  if not can_take_over(night, on_duty, :settle, waking.span.start) { return none }
  Span { start: waking.span.start, end: stays_until(night, on_duty, waking.span) }
}

fn can_take_over(night: Night, carer: Size, need: Need, minute: Minute) -> Bool {
  require carer < night.family.people.size and minute < clock.day_minutes
  claim result == is_able(night, carer, need, minute)

  duty.method(night.family.people[carer].feeds, need) is not none
    and night.is_home(carer, Span { start: minute, end: minute + 1 })
}

fn stand_in(night: Night, need: Need, minute: Minute) -> Size? {
  require minute < clock.day_minutes
  claim result == first_choice(night, need, minute)

  var first: Size? = none
  for carer, person in night.family.people {
    invariant every earlier in 0..carer {
      if is_able(night, earlier, need, minute) {
        not nurses(night.family.people[earlier], need) and first is some(found) and found <= earlier
      }
    }

    invariant if first is some(found) { found < carer and is_able(night, found, need, minute) }

    if not can_take_over(night, carer, need, minute) { continue }
    if duty.method(person.feeds, need) == :nurse { return carer }
    if first is none { first = carer }
  }

  first
}

// When someone who is home as `span` starts has to leave, or else its end.
fn stays_until(night: Night, carer: Size, span: Span) -> Minute {
  require carer < night.family.people.size
  proved require night.family.people[carer].is_home(night.day, span.start)
  spec person = night.family.people[carer]
  claim span.start < result <= span.end
  claim every minute in span.start..result { person.is_home(night.day, minute) }
  claim result == span.end or not person.is_home(night.day, result)

  var end = span.end
  for index, absence in night.absences[carer] {
    invariant every earlier in night.absences[carer][..index] {
      not (span.start < earlier.start < end)
    }

    if span.start < absence.start < end { end = absence.start }
  }

  end
}

// Each time that someone steps in under this rota: which logged night it's on, and when.
pub fn step_ins(night: Night, rota: Rota, carer: Size) -> List<(Size, Span)> {
  var found = List<(Size, Span)>()
  for index, log in night.family.logs {
    for waking in log {
      post = rota.post_at(waking.span.start)
      if night.can_answer(post, waking) { continue }
      for part in parts(night, post, waking) {
        if part.carer == carer and not is_planned(night, post, waking, part) {
          found.push((index, part.span))
        }
      }
    }
  }

  found
}

// Whether this part is its carer's by the rota, and not by stepping in.
fn is_planned(night: Night, post: Post, waking: Waking, part: Part) -> Bool {
  if part.span.start == waking.span.start {
    return part.carer == duty.first_called(post, waking.need)
  }

  part.span.start == night.family.feeding(waking).span.end
    and stays_to_settle(night, post.carer, waking)
}
