// Why choosing a minute at a time gives a safe rota that respects the nights off, with the fewest
// bottles.
part of fallback

spec fn during_minute(post: Post, minute: Minute) -> Shift {
  post.during(Span { start: minute, end: minute + 1 })
}

spec fn is_safe_at(night: Night, post: Post, minute: Int) -> Bool {
  night.family.hours.covers(minute)
    and safety.is_safe_shift(night.family, night.day, during_minute(post, minute))
}

spec fn is_safe_with_nights_off_at(night: Night, post: Post, minute: Int) -> Bool {
  is_safe_at(night, post, minute) and night.respects_nights_off(during_minute(post, minute))
}

// A night off never leaves a minute with nobody to take it.
proof fn nights_off_leave_a_post(night: Night, post: Post, minute: Minute) {
  claim if is_safe_at(night, post, minute) {
    any other: Post { is_safe_with_nights_off_at(night, other, minute) }
  }

  if is_safe_at(night, post, minute) and not is_safe_with_nights_off_at(night, post, minute) {
    prove every carer, person in night.family.people {
      if not night.keeps_night_off(carer) and person.is_home(night.day, minute) {
        is_safe_with_nights_off_at(night, Post { carer }, minute)
      }
    }
  }
}

// An ordinary shift of someone who can't nurse.
spec fn has_only_bottles(night: Night, post: Post) -> Bool {
  post.wakes is none and night.family.people.get(post.carer)?.feeds == :bottle
}

// `post` may have this minute, and has someone nurse unless no post that may have it does.
spec fn is_thrifty(night: Night, post: Post, minute: Int) -> Bool {
  is_safe_with_nights_off_at(night, post, minute) and every other: Post {
    if has_only_bottles(night, post) and is_safe_with_nights_off_at(night, other, minute) {
      has_only_bottles(night, other)
    }
  }
}

spec fn is_all_thrifty(night: Night, rota: Rota) -> Bool {
  every shift in rota.shifts {
    every minute in shift.span.start..shift.span.end { is_thrifty(night, shift.post(), minute) }
  }
}

// What holds of a whole rota holds of each of its minutes.
proof fn has_a_safe_post(night: Night, rota: Rota, minute: Minute) {
  require night.family.hours.covers(minute)
  claim if safety.is_covered(night.family, night.day, rota) {
    any shift in rota.shifts {
      shift.span.covers(minute) and is_safe_at(night, shift.post(), minute)
    }
  }

  claim if night.is_covered_with_nights_off(rota) {
    any shift in rota.shifts {
      shift.span.covers(minute) and is_safe_with_nights_off_at(night, shift.post(), minute)
    }
  }

  if safety.is_covered(night.family, night.day, rota) {
    prove any shift in rota.shifts { shift.span.covers(minute) }
  }
}

// Wherever a thrifty rota takes a bottle, so does any other.
proof fn feeds_no_more(night: Night, rota: Rota, other: Rota, waking: Waking) {
  require is_all_thrifty(night, rota) and night.is_covered_with_nights_off(other)
  require night.family.hours.covers(waking.span.start)
  claim if safety.is_bottle_fed(night.family, night.day, rota.shifts, waking) {
    safety.is_bottle_fed(night.family, night.day, other.shifts, waking)
  }

  has_a_safe_post(night, other, waking.span.start)
}

proof fn takes_no_more(night: Night, rota: Rota, other: Rota, bottles: Size) {
  require night.is_covered_with_nights_off(rota) and is_all_thrifty(night, rota)
  require night.is_safe_with_nights_off(other, bottles)
  claim night.is_safe_with_nights_off(rota, bottles)

  spec people = night.family.people
  prove every shift in rota.shifts {
    if people[shift.carer].feeds == :bottle and shift.wakes is none { bottles >= 1 }
  } by {
    has_a_safe_post(night, other, shift.span.start)
  }

  prove every log in night.family.logs {
    log.count(waking => safety.is_bottle_fed(night.family, night.day, rota.shifts, waking))
      <= bottles
  } by {
    prove every waking in log {
      if safety.is_bottle_fed(night.family, night.day, rota.shifts, waking) {
        safety.is_bottle_fed(night.family, night.day, other.shifts, waking)
      }
    } by {
      feeds_no_more(night, rota, other, waking)
    }
  }
}

proof fn is_safe_throughout(night: Night, shift: Shift) {
  require every minute in shift.span.start..shift.span.end {
    is_safe_with_nights_off_at(night, shift.post(), minute)
  }

  claim night.is_safe_shift_with_nights_off(shift)

  prove every log in night.family.logs {
    every waking in log {
      if shift.span.covers(waking.span.start) {
        safety.is_answerable(night.family, night.day, waking)
      }
    }
  } by {
    if shift.span.covers(waking.span.start) {
      prove is_safe_with_nights_off_at(night, shift.post(), waking.span.start)
    }
  }
}

proof fn thrifty_is_thriftiest(night: Night, rota: Rota) {
  require rota.start == night.family.hours.start and rota.end == night.family.hours.end
  require is_all_thrifty(night, rota)
  claim is_thriftiest(night, rota)

  prove every shift in rota.shifts { night.is_safe_shift_with_nights_off(shift) } by {
    is_safe_throughout(night, shift)
  }

  prove every other: Rota {
    every bottles: Size {
      if night.is_safe_with_nights_off(other, bottles) {
        night.is_safe_with_nights_off(rota, bottles)
      }
    }
  } by {
    takes_no_more(night, rota, other, bottles)
  }
}
