// Who is on duty when, through one night.
import ./clock { Minute, Span }

// Who is on duty, and in a settling shift, whom they wake to nurse. Both are positions in the
// household's list of people.
pub data Post { carer: Size, wakes: Size? = none }

pub data Shift { carer: Size, wakes: Size? = none, span: Span }

pub fn Post.during(self, span: Span) -> Shift { Shift { carer: @carer, wakes: @wakes, span } }

pub fn Shift.post(self) -> Post { Post { carer: @carer, wakes: @wakes } }

// The shifts from `start` to `end`, in order.
pub type Rota {
  pub readonly start: Minute,
  pub readonly end: Minute,
  pub readonly shifts: List<Shift>,
}
  claim @start <= @end
  claim every shift in @shifts { @start <= shift.span.start and shift.span.end <= @end }
  claim if @shifts.last() is some(last) { last.span.end == @end }

  // Exactly one adult is on duty at every minute.
  claim every minute in @start..@end { @shifts.count(shift => shift.span.covers(minute)) == 1 }

// A rota with no shifts yet.
pub fn Rota.new(start: Minute) -> Rota { Rota { start, end: start, shifts: [] } }

// Gives `post` the time from the rota's end to `until`, if there is any.
pub fn Rota.extend(edit self, post: Post, until: Minute) {
  if until <= @end { return }
  var start = @end
  if @shifts.last() is some(last) and last.post() == post {
    start = last.span.start
    _ = @shifts.pop()
  }

  @shifts.push(post.during(Span { start, end: until }))
  @end = until
}

// The same rota, but with `post` throughout `span`.
pub fn Rota.reassigned(self, span: Span, post: Post) -> Rota {
  var rota = Rota(@start)
  for shift in @shifts { rota.extend(shift.post(), min(shift.span.end, span.start)) }
  rota.extend(post, span.end)
  for shift in @shifts { rota.extend(shift.post(), shift.span.end) }
  rota
}

// The same rota, but with each of these two carers in the other's shifts.
pub fn Rota.swapped(self, one: Size, other: Size) -> Rota {
  require not @has_settling_shift()

  var rota = Rota(@start)
  for Shift { carer, span, .. } in @shifts {
    turned = if carer == one { other } else if carer == other { one } else { carer }
    rota.extend(Post { carer: turned }, span.end)
  }

  rota
}

pub fn Rota.has_settling_shift(self) -> Bool { @shifts.any(shift => shift.wakes is not none) }

pub fn Rota.spans_of(self, carer: Size) -> List<Span> {
  @shifts.filter(shift => shift.carer == carer).map(shift => shift.span)
}

pub fn Rota.post_at(self, minute: Minute) -> Post {
  require @start <= minute < @end
  claim every shift in @shifts {
    if shift.span.covers(minute) { shift.post() == result }
  }

  claim any shift in @shifts { shift.span.covers(minute) and shift.post() == result }

  shift = @shifts.first_where(shift => shift.span.covers(minute)) else panic("a rota has no gaps")
  shift.post()
}

pub fn Rota.carer_at(self, minute: Minute) -> Size { @post_at(minute).carer }
