// How many bottles a rota takes.
part of duty

// Whether this post calls for a bottle at any feeding.
pub fn Night.relies_on_bottles(self, post: Post) -> Bool {
  post.wakes is none and @family.people[post.carer].feeds == :bottle
}

// Whoever steps in nurses if they can, so it doesn't matter here who that is.
fn Night.is_by_bottle(self, rota: Rota, waking: Waking) -> Bool {
  require rota.start <= waking.span.start < rota.end
  claim result == safety.is_bottle_fed(@family, @day, rota.shifts, waking)

  feeds = @family.people[first_called(rota.post_at(waking.span.start), waking.need)].feeds
  match waking.need {
    :bottle_only => true
    :feed => feeds == :bottle or not @has_on_hand(:breast_only, @family.feeding(waking).span)
    :breast_only | :settle => false
  }
}

// The bottles to set aside for this rota, or none if it's unsafe with any number of them, or
// breaks into a night off.
pub fn Night.bottles_needed(self, rota: Rota) -> Size? {
  claim (result is not none) == @is_covered_with_nights_off(rota)
  claim if result is some(bottles) { @is_safe_with_nights_off(rota, bottles) }

  // No rota is asked for more bottles than it needs.
  claim every enough: Size {
    if @is_safe_with_nights_off(rota, enough) { result is some(bottles) and bottles <= enough }
  }

  if rota.start != @family.hours.start or rota.end != @family.hours.end { return none }
  if not rota.shifts.all(shift => @can_take(shift)) { return none }

  // Even if no logged feeding fell in their shift, tonight's might.
  needs_spare = rota.shifts.any(shift => @relies_on_bottles(shift.post()))
  spare: Size = if needs_spare { 1 } else { 0 }
  counts = @family.logs.map(log => log.count(waking => @is_by_bottle(rota, waking)))
  max(spare, counts.max() else 0)
}

// The most bottles that are gone by this minute of any logged night.
fn Night.most_gone_by(self, rota: Rota, minute: Int) -> Size {
  require rota.start == @family.hours.start and rota.end == @family.hours.end
  claim every log in @family.logs { safety.gone_by(@family, @day, rota, log, minute) <= result }
  claim any log in @family.logs { safety.gone_by(@family, @day, rota, log, minute) == result }

  counts = @family.logs.map(
    log => log.count(
      waking => @family.feeding(waking).span.end <= minute and @is_by_bottle(rota, waking)
    )
  )
  counts.max() else panic("there's always a log")
}

// How many bottles the house needs beyond those set aside, so that the baby could always be fed.
pub fn Night.kept_back(self, rota: Rota, set_aside: Size) -> Size {
  require rota.start == @family.hours.start and rota.end == @family.hours.end
  claim every stock: Int {
    if stock >= set_aside {
      safety.can_always_feed(@family, @day, rota, stock) == (stock >= set_aside + result)
    }
  }

  // Bottles only go down, so the last minute with nobody to nurse is the one that matters.
  hours = @family.hours
  last = @gaps[Int(Need.breast_only)].filter(gap => gap.overlaps(hours)).max_by(gap => gap.end)
    else return 0
  max(@most_gone_by(rota, min(last.end, hours.end) - 1) + 1 - set_aside, 0)
}

// Whether, on some logged night, someone who can't nurse is still in an ordinary shift once all of
// `stock` has been given.
pub fn Night.runs_out(self, rota: Rota, carer: Size, stock: Int) -> Bool {
  last = rota.shifts.last_where(shift => shift.carer == carer and @relies_on_bottles(shift.post()))
    else return false
  stock <= @most_gone_by(rota, last.span.end - 1)
}
