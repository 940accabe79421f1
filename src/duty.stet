// Decides whether a rota is safe for the baby, and how many bottles it takes.
import ./clock { Day, Minute, Span, day_minutes }
import ./household { Feeds, Household, Need, Person, Waking }
import ./rota { Post, Rota, Shift }
import ./safety

// One night of the week that's being planned.
pub type Night {
  pub readonly family: Household,
  pub readonly day: Day,
  // Planned as if they hadn't asked to have it off.
  pub readonly parents_giving_up: List<Size>,
  pub readonly absences: List<List<Span>>,  // For each person, worked out once for the search.

  // For each need, the times when nobody who can give it is home.
  gaps: List<List<Span>>,
}
  claim @absences.size == @family.people.size
  claim every index, person in @family.people {
    household.are_absences(@absences[index], person, @day)
  }

  claim @gaps.size == Need.all.size
  claim every need: Need { are_gaps(@gaps[Int(need)], @family, @day, need) }

pub fn Night.new(
  take family: Household,
  day: Day,
  take parents_giving_up: List<Size> = [],
) -> Night {
  claim result.family == old family
    and result.day == day
    and result.parents_giving_up == old parents_giving_up

  absences = family.people.map(person => person.absences(day))
  gaps = Need.all.map(need => gaps_in(family, day, need))
  Night { family, day, parents_giving_up, absences, gaps }
}

spec fn are_gaps(spans: [Span], family: Household, day: Day, need: Need) -> Bool {
  every minute in 0..day_minutes {
    safety.can_be_given(family, day, need, minute) == not spans.any(span => span.covers(minute))
  }
}

fn gaps_in(family: Household, day: Day, need: Need) -> List<Span> {
  claim are_gaps(result, family, day, need)

  clock.spans_where(minute => {
    not family.people.any(
      person => method(person.feeds, need) is not none and person.is_home(day, minute)
    )
  })
}

pub type Method = nurse | bottle | soothe

// How an adult answers a waking, or none if they can't. Nursing comes first, to save bottles.
pub table method(feeds: Feeds, need: Need) -> Method? {
  _                | :settle               => :soothe
  :breast or :both | :feed or :breast_only => :nurse
  :bottle or :both | :feed or :bottle_only => :bottle
  _                | _                     => none
}

// Whom a waking goes to first.
pub fn first_called(post: Post, need: Need) -> Size {
  claim result == safety.planned_feeder(post, need)

  if need is :bottle_only | :settle { post.carer } else { post.wakes else post.carer }
}

// These three are `is_safe_shift`, `is_covered` and `is_safe`, with the nights off respected too.
pub spec fn Night.is_safe_shift_with_nights_off(self, shift: Shift) -> Bool {
  safety.is_safe_shift(@family, @day, shift) and @respects_nights_off(shift)
}

pub spec fn Night.is_covered_with_nights_off(self, rota: Rota) -> Bool {
  safety.is_covered(@family, @day, rota)
    and every shift in rota.shifts { @respects_nights_off(shift) }
}

pub spec fn Night.is_safe_with_nights_off(self, rota: Rota, bottles: Int) -> Bool {
  safety.is_safe(@family, @day, rota, bottles)
    and every shift in rota.shifts { @respects_nights_off(shift) }
}

pub fn Night.is_home(self, carer: Size, span: Span) -> Bool {
  require carer < @family.people.size
  claim result == safety.stays_home(@family.people[carer], @day, span)

  clash = @absences[carer].first_where(absence => absence.overlaps(span)) else return true
  prove not @family.people[carer].is_home(@day, max(clash.start, span.start))
  false
}

// Whether this person asked for the night off, and it hasn't been given up.
pub fn Night.keeps_night_off(self, carer: Size) -> Bool {
  @family.people.get(carer) is some(person)
    and person.nights_off.has(@day)
    and not @parents_giving_up.has(carer)
}

// Whether anyone is home at this minute who doesn't keep the night off.
pub fn Night.has_someone_free(self, minute: Minute) -> Bool {
  any carer, person in @family.people {
    not @keeps_night_off(carer) and person.is_home(@day, minute)
  }
}

// Someone who keeps the night off may be on duty only while everyone who is home keeps it too.
pub fn Night.respects_nights_off(self, shift: Shift) -> Bool {
  not @keeps_night_off(shift.carer)
    or every minute in shift.span.start..shift.span.end { not @has_someone_free(minute) }
}

// Whether a waking goes as this post plans it, even past the end of the shift, with nobody stepping
// in.
pub fn Night.can_answer(self, post: Post, waking: Waking) -> Bool {
  feeder = first_called(post, waking.need)
  feeding = @family.feeding(waking)
  method(@family.people[feeder].feeds, waking.need) is not none
    and @is_home(feeder, feeding.span)
    and (feeding.span.end == waking.span.end or @is_home(post.carer, waking.span))
}

fn Night.may_wake(self, carer: Size, woken: Size) -> Bool {
  @family.feeding_takes is not none
    and @family.people[carer].feeds == :bottle
    and woken < @family.people.size
    and @family.people[woken].feeds != :bottle
}

// Every post that the family could fill, with the ordinary ones first.
pub fn Night.posts(self) -> List<Post> {
  claim every carer in 0..@family.people.size { result.has(Post { carer }) }
  claim every carer in 0..@family.people.size {
    every woken in 0..@family.people.size {
      if @may_wake(carer, woken) { result.has(Post { carer, wakes: woken }) }
    }
  }

  everyone = List.filled_by(@family.people.size, carer => carer)
  settling = everyone.flat_map(carer => {
    everyone.filter(woken => @may_wake(carer, woken)).map(woken => Post { carer, wakes: woken })
  })

  everyone.map(carer => Post { carer }) + settling
}

// Whether this post calls for a bottle at any feeding.
pub fn Night.relies_on_bottles(self, post: Post) -> Bool {
  post.wakes is none and @family.people[post.carer].feeds == :bottle
}

fn Night.has_on_hand(self, need: Need, span: Span) -> Bool {
  claim result == safety.is_on_hand(@family, @day, need, span)

  gap = @gaps[Int(need)].first_where(gap => gap.overlaps(span)) else return true
  prove not safety.can_be_given(@family, @day, need, max(gap.start, span.start))
  false
}

fn Night.has_answer_to(self, waking: Waking) -> Bool {
  claim result == safety.is_answerable(@family, @day, waking)

  // Whoever can give the feeding can settle too, and the search asks this very often.
  if @has_on_hand(waking.need, waking.span) { return true }
  settling = @family.settling(waking) else return false
  @has_on_hand(waking.need, @family.feeding(waking).span) and @has_on_hand(:settle, settling.span)
}

// Whether the shift is safe and respects the nights off. Unless others may step in, each waking has
// to go as planned too.
pub fn Night.can_take(self, shift: Shift, may_step_in: Bool = true) -> Bool {
  claim if may_step_in { result == @is_safe_shift_with_nights_off(shift) }

  shift.carer < @family.people.size
    and @is_home(shift.carer, shift.span)
    and @respects_nights_off(shift)
    and (shift.wakes is not some(woken)
      or (@may_wake(shift.carer, woken) and @is_home(woken, shift.span)))
    and @family.logs.all(log => log.all(waking => {
      if not shift.span.covers(waking.span.start) { return true }
      if may_step_in { @has_answer_to(waking) } else { @can_answer(shift.post(), waking) }
    }))
}

// Whether, under a safe rota, anyone has to step in on any logged night.
pub fn Night.has_stepping_in(self, rota: Rota) -> Bool {
  not rota.shifts.all(shift => @can_take(shift, may_step_in: false))
}

// Whoever steps in nurses if they can, so it doesn't matter here who that is.
fn Night.is_by_bottle(self, rota: Rota, waking: Waking) -> Bool {
  require rota.start <= waking.span.start < rota.end
  claim result == safety.is_bottle_fed(@family, @day, rota.shifts, waking)

  feeds = @family.people[first_called(rota.post_at(waking.span.start), waking.need)].feeds
  match waking.need {
    :bottle_only => true
    :feed => feeds == :bottle or not @has_on_hand(:breast_only, @family.feeding(waking).span)
    :breast_only | :settle => false
  }
}

// The bottles to set aside for this rota, or none if it's unsafe with any number of them, or
// breaks into a night off.
pub fn Night.bottles_needed(self, rota: Rota) -> Size? {
  claim (result is not none) == @is_covered_with_nights_off(rota)
  claim if result is some(bottles) { @is_safe_with_nights_off(rota, bottles) }

  // No rota is asked for more bottles than it needs.
  claim every enough: Size {
    if @is_safe_with_nights_off(rota, enough) { result is some(bottles) and bottles <= enough }
  }

  if rota.start != @family.hours.start or rota.end != @family.hours.end { return none }
  if not rota.shifts.all(shift => @can_take(shift)) { return none }

  // Even if no logged feeding fell in their shift, tonight's might.
  needs_spare = rota.shifts.any(shift => @relies_on_bottles(shift.post()))
  spare: Size = if needs_spare { 1 } else { 0 }
  counts = @family.logs.map(log => log.count(waking => @is_by_bottle(rota, waking)))
  max(spare, counts.max() else 0)
}

// The most bottles that are gone by this minute of any logged night.
fn Night.most_gone_by(self, rota: Rota, minute: Int) -> Size {
  require rota.start == @family.hours.start and rota.end == @family.hours.end
  claim every log in @family.logs { safety.gone_by(@family, @day, rota, log, minute) <= result }
  claim any log in @family.logs { safety.gone_by(@family, @day, rota, log, minute) == result }

  counts = @family.logs.map(
    log => log.count(
      waking => @family.feeding(waking).span.end <= minute and @is_by_bottle(rota, waking)
    )
  )
  counts.max() else panic("there's always a log")
}

// How many bottles the house needs beyond those set aside, so that the baby could always be fed.
pub fn Night.kept_back(self, rota: Rota, set_aside: Size) -> Size {
  require rota.start == @family.hours.start and rota.end == @family.hours.end
  claim every stock: Int {
    if stock >= set_aside {
      safety.can_always_feed(@family, @day, rota, stock) == (stock >= set_aside + result)
    }
  }

  // Bottles only go down, so the last minute with nobody to nurse is the one that matters.
  hours = @family.hours
  last = @gaps[Int(Need.breast_only)].filter(gap => gap.overlaps(hours)).max_by(gap => gap.end)
    else return 0
  max(@most_gone_by(rota, min(last.end, hours.end) - 1) + 1 - set_aside, 0)
}

// Whether, on some logged night, someone who can't nurse is still in an ordinary shift once all of
// `stock` has been given.
pub fn Night.runs_out(self, rota: Rota, carer: Size, stock: Int) -> Bool {
  last = rota.shifts.last_where(shift => shift.carer == carer and @relies_on_bottles(shift.post()))
    else return false
  stock <= @most_gone_by(rota, last.span.end - 1)
}
