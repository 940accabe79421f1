// Who is on duty when, through one night.
import ./clock { Minute, Span }

// `carer` is a position in the household's list of people.
pub data Shift { carer: Size, span: Span }

// The shifts from `start` to `end`, in order.
pub type Rota {
  pub readonly start: Minute,
  pub readonly end: Minute,
  pub readonly shifts: List<Shift>,
}
  claim @start <= @end
  claim every shift in @shifts { @start <= shift.span.start and shift.span.end <= @end }
  claim if @shifts.last() is some(last) { last.span.end == @end }

  // Exactly one adult is on duty at every minute.
  claim every minute in @start..@end { @shifts.count(shift => shift.span.covers(minute)) == 1 }

// A rota with no shifts yet.
pub fn Rota.new(start: Minute) -> Rota { Rota { start, end: start, shifts: [] } }

// Gives `carer` the time from the rota's end to `until`, if there is any.
pub fn Rota.extend(edit self, carer: Size, until: Minute) {
  if until <= @end { return }
  var start = @end
  if @shifts.last() is some(last) and last.carer == carer {
    start = last.span.start
    _ = @shifts.pop()
  }

  @shifts.push(Shift { carer, span: Span { start, end: until } })
  @end = until
}

// The same rota, but with `carer` on duty throughout `span`.
pub fn Rota.reassigned(self, span: Span, carer: Size) -> Rota {
  var rota = Rota(@start)
  for shift in @shifts { rota.extend(shift.carer, min(shift.span.end, span.start)) }
  rota.extend(carer, span.end)
  for shift in @shifts { rota.extend(shift.carer, shift.span.end) }
  rota
}

// The same rota, but with each of these two carers in the other's shifts.
pub fn Rota.swapped(self, one: Size, other: Size) -> Rota {
  var rota = Rota(@start)
  for Shift { carer, span } in @shifts {
    rota.extend(if carer == one { other } else if carer == other { one } else { carer }, span.end)
  }

  rota
}

pub fn Rota.spans_of(self, carer: Size) -> List<Span> {
  @shifts.filter(shift => shift.carer == carer).map(shift => shift.span)
}

pub fn Rota.carer_at(self, minute: Minute) -> Size {
  require @start <= minute < @end
  claim every shift in @shifts {
    if shift.span.covers(minute) { shift.carer == result }
  }

  claim any shift in @shifts { shift.span.covers(minute) and shift.carer == result }

  shift = @shifts.first_where(shift => shift.span.covers(minute)) else panic("a rota has no gaps")
  shift.carer
}
