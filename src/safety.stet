// The specification of what's safe for the baby, minute by minute. None of it runs, and it knows
// nothing of nights off. duty.stet has the code that's proved to agree with it.
import ./clock { Day, Span, day_minutes }
import ./household { Household, Log, Need, Person, Waking }
import ./rota { Post, Rota, Shift }

pub spec fn stays_home(person: Person, day: Day, span: Span) -> Bool {
  every minute in span.start..span.end { person.is_home(day, minute) }
}

pub spec fn can_give(person: Person, need: Need) -> Bool {
  not (need == :breast_only and person.feeds == :bottle)
    and not (need == :bottle_only and person.feeds == :breast)
}

pub spec fn is_able(person: Person, day: Day, need: Need, minute: Int) -> Bool {
  0 <= minute < day_minutes and can_give(person, need) and person.is_home(day, minute)
}

pub spec fn takes_bottle(person: Person, need: Need) -> Bool {
  need == :bottle_only or (need == :feed and person.feeds == :bottle)
}

// In a settling shift, whoever is woken nurses each feeding that isn't bottle-only.
pub spec fn planned_feeder(post: Post, need: Need) -> Size {
  if post.wakes is some(woken) and need is :feed | :breast_only { woken } else { post.carer }
}

// Someone who can give it is home at this minute.
pub spec fn can_be_given(family: Household, day: Day, need: Need, minute: Int) -> Bool {
  any person in family.people { is_able(person, day, need, minute) }
}

pub spec fn is_on_hand(family: Household, day: Day, need: Need, span: Span) -> Bool {
  every minute in span.start..span.end { can_be_given(family, day, need, minute) }
}

// At every minute of a waking, someone is home who can give what the baby needs then.
pub spec fn is_answerable(family: Household, day: Day, waking: Waking) -> Bool {
  every minute in waking.span.start..waking.span.end {
    can_be_given(family, day, family.need_at(waking, minute), minute)
  }
}

// Only a family that tells feeding from settling has settling shifts. In one, someone who can't
// nurse wakes someone who can, and who is home for all of it.
spec fn wakes_rightly(family: Household, day: Day, shift: Shift) -> Bool {
  woken = shift.wakes else return true
  person = family.people.get(shift.carer) else return false
  nurse = family.people.get(woken) else return false
  family.feeding_takes is not none
    and person.feeds == :bottle
    and nurse.feeds != :bottle
    and stays_home(nurse, day, shift.span)
}

// The adult is home for the whole shift, and someone can answer every minute of each waking that
// starts in it.
pub spec fn is_safe_shift(family: Household, day: Day, shift: Shift) -> Bool {
  person = family.people.get(shift.carer) else return false
  stays_home(person, day, shift.span)
    and wakes_rightly(family, day, shift)
    and every log in family.logs {
      every waking in log {
        if shift.span.covers(waking.span.start) { is_answerable(family, day, waking) }
      }
    }
}

// The rota is safe if there are plenty of bottles.
pub spec fn is_covered(family: Household, day: Day, rota: Rota) -> Bool {
  rota.start == family.hours.start
    and rota.end == family.hours.end
    and every shift in rota.shifts { is_safe_shift(family, day, shift) }
}

// It starts with a bottle, or goes on to one because nobody who can nurse is home.
pub spec fn is_bottle_fed(family: Household, day: Day, shifts: [Shift], waking: Waking) -> Bool {
  (waking.need == :feed and not is_on_hand(family, day, :breast_only, family.feeding(waking).span))
    or any shift in shifts {
      shift.span.covers(waking.span.start)
        and family.people.get(planned_feeder(shift.post(), waking.need)) is some(person)
        and takes_bottle(person, waking.need)
    }
}

// The bottles would do for any logged night, and there's at least one if anyone who can't nurse
// has an ordinary shift. It may be gone before that's over, which `can_always_feed` and `runs_out`
// are about.
spec fn are_enough(bottles: Int, family: Household, day: Day, rota: Rota) -> Bool {
  covers_logs = every log in family.logs {
    log.count(waking => is_bottle_fed(family, day, rota.shifts, waking)) <= bottles
  }

  covers_logs and every shift in rota.shifts {
    if family.people.get(shift.carer) is some(person)
        and person.feeds == :bottle
        and shift.wakes is none {
      bottles >= 1
    }
  }
}

pub spec fn is_safe(family: Household, day: Day, rota: Rota, bottles: Int) -> Bool {
  is_covered(family, day, rota) and are_enough(bottles, family, day, rota)
}

// With `stock` bottles in the house as the night begins, at every minute of every logged night
// someone who can nurse is home or a bottle is left. A bottle is gone when its feeding ends.
pub spec fn can_always_feed(family: Household, day: Day, rota: Rota, stock: Int) -> Bool {
  every log in family.logs {
    every minute in family.hours.start..family.hours.end {
      can_be_given(family, day, :breast_only, minute)
        or gone_by(family, day, rota, log, minute) < stock
    }
  }
}

pub spec fn gone_by(family: Household, day: Day, rota: Rota, log: Log, minute: Int) -> Int {
  log.count(waking => {
    family.feeding(waking).span.end <= minute and is_bottle_fed(family, day, rota.shifts, waking)
  })
}

// A safe night never has to keep back more than one.
pub proof fn one_more_is_enough(family: Household, day: Day, rota: Rota, bottles: Size) {
  require is_safe(family, day, rota, bottles)
  claim can_always_feed(family, day, rota, bottles + 1)
}
