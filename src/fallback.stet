// Finds a safe rota whenever there is one. It respects the nights off, and has no other thought for
// anybody's sleep.
part proofs/fallback

import ./clock { Day, Minute, Span }
import ./duty { Night }
import ./household { Waking }
import ./rota { Post, Rota, Shift }
import ./safety

// Nobody can be on duty at this minute.
pub data Uncovered { day: Day, minute: Minute, obstacle: Obstacle }

// Nobody is home, or those who are can't answer a waking that starts then.
pub type Obstacle = nobody_home | waking

// That's so whatever the bottles, and whoever has the night off.
pub spec fn has_no_safe_rota(night: Night) -> Bool {
  every rota: Rota { not safety.is_covered(night.family, night.day, rota) }
}

// Of the safe rotas that respect the nights off, this one does with any number of bottles, set
// aside or in the house, that would do for another.
pub spec fn is_thriftiest(night: Night, rota: Rota) -> Bool {
  night.is_covered_with_nights_off(rota)
    and every other: Rota {
      every bottles: Size {
        if night.is_safe_with_nights_off(other, bottles) {
          night.is_safe_with_nights_off(rota, bottles)
        }
      }
    }
    and every other: Rota {
      every stock: Int {
        if night.is_covered_with_nights_off(other)
            and safety.can_always_feed(night.family, night.day, other, stock) {
          safety.can_always_feed(night.family, night.day, rota, stock)
        }
      }
    }
}

// Whether someone may be on duty at one minute doesn't depend on who has the others. So choosing
// minute by minute finds a rota if there is one, and preferring posts that have someone nurse takes
// the fewest bottles that any rota can.
pub fn thriftiest(night: Night) -> Rota {
  claim if succeeds { is_thriftiest(night, result) } else { has_no_safe_rota(night) }

  // It gives up only on a minute that nobody could safely take, even on their night off.
  claim if fails Uncovered { minute, .. } {
    night.family.hours.covers(minute) and every post: Post { not is_safe_at(night, post, minute) }
  }

  hours = night.family.hours
  var rota = Rota(hours.start)
  for minute in hours.start..hours.end {
    // Every minute so far went to someone who may have it, and who nurses if anyone could.
    invariant rota.start == hours.start and rota.end == minute and is_all_thrifty(night, rota)

    span = Span { start: minute, end: minute + 1 }
    chosen = thriftiest_post(night, span, rota.shifts.last()?.post(), may_step_in: true) else {
      prove every post: Post { not is_safe_at(night, post, minute) } by {
        nights_off_leave_a_post(night, post, minute)
      }

      prove every other: Rota { not safety.is_covered(night.family, night.day, other) } by {
        has_a_safe_post(night, other, minute)
      }

      fail Uncovered { day: night.day, minute, obstacle: obstacle_to(night, span) }
    }

    prove is_thrifty(night, chosen, minute)
    rota.extend(chosen, span.end)
  }

  proof thrifty_is_thriftiest(night, rota)
  rota
}

// The same, but with handovers only at `times`, which are in order and end with the night's end.
// Returns none if there's no such rota, or if each needs stepping in and that isn't allowed.
pub fn thriftiest_at(night: Night, times: [Minute], may_step_in: Bool) -> Rota? {
  var rota = Rota(night.family.hours.start)
  for end in times {
    if end <= rota.end { continue }
    span = Span { start: rota.end, end }
    post = try thriftiest_post(night, span, rota.shifts.last()?.post(), may_step_in)
    rota.extend(post, end)
  }

  rota
}

// Of the posts that can take all of `span`, prefers one that has someone nurse, and then the
// current one.
fn thriftiest_post(night: Night, span: Span, current: Post?, may_step_in: Bool) -> Post? {
  claim if may_step_in and result is none {
    every post: Post { not night.is_safe_shift_with_nights_off(post.during(span)) }
  }

  posts = night.posts()
  prove every post: Post {
    if safety.is_safe_shift(night.family, night.day, post.during(span)) { posts.has(post) }
  }

  able = posts.filter(post => night.can_take(post.during(span), may_step_in))
  try able.min_by(post => (night.relies_on_bottles(post), current != post))
}

// Why nobody can take this span.
fn obstacle_to(night: Night, span: Span) -> Obstacle {
  everyone = List.filled_by(night.family.people.size, carer => carer)
  if everyone.any(carer => night.is_home(carer, span)) { :waking } else { :nobody_home }
}
