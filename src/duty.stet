// Decides who can take a shift on one night, by the rules in safety.stet. Its parts add the nights
// off, and count a rota's bottles.
part duty/nights_off, duty/bottles

import ./clock { Day, Minute, Span, day_minutes }
import ./household { Feeds, Household, Need, Person, Waking }
import ./rota { Post, Rota, Shift }
import ./safety

// One night of the week that's being planned.
pub type Night {
  pub readonly family: Household,
  pub readonly day: Day,
  pub readonly absences: List<List<Span>>,  // For each person, worked out once for the search.

  // Those who asked for this night off, but are planned as if they hadn't.
  pub readonly parents_giving_up: List<Size>,

  // For each need, the times when nobody who can give it is home.
  gaps: List<List<Span>>,
}
  claim @absences.size == @family.people.size
  claim every index, person in @family.people {
    household.are_absences(@absences[index], person, @day)
  }

  claim @gaps.size == Need.all.size
  claim every need: Need { are_gaps(@gaps[Int(need)], @family, @day, need) }

pub fn Night.new(
  take family: Household,
  day: Day,
  take parents_giving_up: List<Size> = [],
) -> Night {
  claim result.family == old family
    and result.day == day
    and result.parents_giving_up == old parents_giving_up

  absences = family.people.map(person => person.absences(day))
  gaps = Need.all.map(need => gaps_in(family, day, need))
  Night { family, day, parents_giving_up, absences, gaps }
}

spec fn are_gaps(spans: [Span], family: Household, day: Day, need: Need) -> Bool {
  every minute in 0..day_minutes {
    safety.can_be_given(family, day, need, minute) == not spans.any(span => span.covers(minute))
  }
}

fn gaps_in(family: Household, day: Day, need: Need) -> List<Span> {
  claim are_gaps(result, family, day, need)

  clock.spans_where(minute => {
    not family.people.any(
      person => method(person.feeds, need) is not none and person.is_home(day, minute)
    )
  })
}

pub type Method = nurse | bottle | soothe

// How an adult answers a waking, or none if they can't. Nursing comes first, to save bottles.
pub table method(feeds: Feeds, need: Need) -> Method? {
  _                | :settle               => :soothe
  :breast or :both | :feed or :breast_only => :nurse
  :bottle or :both | :feed or :bottle_only => :bottle
  _                | _                     => none
}

// Whom a waking goes to first.
pub fn first_called(post: Post, need: Need) -> Size {
  claim result == safety.planned_feeder(post, need)

  if need is :bottle_only | :settle { post.carer } else { post.wakes else post.carer }
}

pub fn Night.is_home(self, carer: Size, span: Span) -> Bool {
  require carer < @family.people.size
  claim result == safety.stays_home(@family.people[carer], @day, span)

  clash = @absences[carer].first_where(absence => absence.overlaps(span)) else return true
  prove not @family.people[carer].is_home(@day, max(clash.start, span.start))
  false
}

// Whether a waking goes as this post plans it, even past the end of the shift, with nobody stepping
// in.
pub fn Night.can_answer(self, post: Post, waking: Waking) -> Bool {
  feeder = first_called(post, waking.need)
  feeding = @family.feeding(waking)
  method(@family.people[feeder].feeds, waking.need) is not none
    and @is_home(feeder, feeding.span)
    and (feeding.span.end == waking.span.end or @is_home(post.carer, waking.span))
}

fn Night.may_wake(self, carer: Size, woken: Size) -> Bool {
  @family.feeding_takes is not none
    and @family.people[carer].feeds == :bottle
    and woken < @family.people.size
    and @family.people[woken].feeds != :bottle
}

// Every post that the family could fill, with the ordinary ones first.
pub fn Night.posts(self) -> List<Post> {
  claim every carer in 0..@family.people.size { result.has(Post { carer }) }
  claim every carer in 0..@family.people.size {
    every woken in 0..@family.people.size {
      if @may_wake(carer, woken) { result.has(Post { carer, wakes: woken }) }
    }
  }

  everyone = List.filled_by(@family.people.size, carer => carer)
  settling = everyone.flat_map(carer => {
    everyone.filter(woken => @may_wake(carer, woken)).map(woken => Post { carer, wakes: woken })
  })

  everyone.map(carer => Post { carer }) + settling
}

fn Night.has_on_hand(self, need: Need, span: Span) -> Bool {
  claim result == safety.is_on_hand(@family, @day, need, span)

  gap = @gaps[Int(need)].first_where(gap => gap.overlaps(span)) else return true
  prove not safety.can_be_given(@family, @day, need, max(gap.start, span.start))
  false
}

fn Night.has_answer_to(self, waking: Waking) -> Bool {
  claim result == safety.is_answerable(@family, @day, waking)

  // Whoever can give the feeding can settle too, and the search asks this very often.
  if @has_on_hand(waking.need, waking.span) { return true }
  settling = @family.settling(waking) else return false
  @has_on_hand(waking.need, @family.feeding(waking).span) and @has_on_hand(:settle, settling.span)
}

// Whether the shift is safe and respects the nights off. Unless others may step in, each waking has
// to go as planned too.
pub fn Night.can_take(self, shift: Shift, may_step_in: Bool = true) -> Bool {
  claim if may_step_in { result == @is_safe_shift_with_nights_off(shift) }

  shift.carer < @family.people.size
    and @is_home(shift.carer, shift.span)
    and @respects_nights_off(shift)
    and (shift.wakes is not some(woken)
      or (@may_wake(shift.carer, woken) and @is_home(woken, shift.span)))
    and @family.logs.all(log => log.all(waking => {
      if not shift.span.covers(waking.span.start) { return true }
      if may_step_in { @has_answer_to(waking) } else { @can_answer(shift.post(), waking) }
    }))
}

// Whether, under a safe rota, anyone has to step in on any logged night.
pub fn Night.has_stepping_in(self, rota: Rota) -> Bool {
  not rota.shifts.all(shift => @can_take(shift, may_step_in: false))
}
