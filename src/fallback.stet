// Finds a safe rota whenever there is one, with no thought for anybody's sleep.
import ./clock { Day, Minute, Span }
import ./duty { Night }
import ./rota { Rota, Shift }

// Nobody can be on duty at this minute.
pub data Uncovered { day: Day, minute: Minute, is_anyone_home: Bool }

// Whether someone may be on duty at one minute doesn't depend on who has the others. So choosing
// minute by minute finds a rota if there is one, and preferring those who nurse takes the fewest
// bottles that any rota can.
pub fn thriftiest(night: Night) -> Rota {
  // It gives up only on a minute that nobody could safely take.
  claim if fails Uncovered { minute, .. } {
    night.family.hours.covers(minute) and every carer in 0..night.family.people.size {
      not night.can_take(Shift { carer, span: Span { start: minute, end: minute + 1 } })
    }
  }

  hours = night.family.hours
  var rota = Rota(hours.start)
  for minute in hours.start..hours.end {
    span = Span { start: minute, end: minute + 1 }
    chosen = thriftiest_carer(night, span, rota.shifts.last()?.carer) else {
      is_anyone_home = any carer in 0..night.family.people.size { night.is_home(carer, span) }
      fail Uncovered { day: night.day, minute, is_anyone_home }
    }

    rota.extend(chosen, span.end)
  }

  rota
}

// The same, but with handovers only at `times`, which are in order and end with the night's end.
// Returns none if no such rota is safe.
pub fn thriftiest_at(night: Night, times: [Minute]) -> Rota? {
  var rota = Rota(night.family.hours.start)
  for end in times {
    if end <= rota.end { continue }
    span = Span { start: rota.end, end }
    rota.extend(try thriftiest_carer(night, span, rota.shifts.last()?.carer), end)
  }

  rota
}

// Of those who can take all of `span`, prefers someone who nurses, and then whoever is on duty.
fn thriftiest_carer(night: Night, span: Span, current: Size?) -> Size? {
  people = night.family.people
  everyone = List.filled_by(people.size, carer => carer)
  able = everyone.filter(carer => night.can_take(Shift { carer, span }))
  try able.min_by(carer => (people[carer].feeds == :bottle, current != carer))
}
