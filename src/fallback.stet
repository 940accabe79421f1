// Finds a safe rota whenever there is one, with no thought for anybody's sleep.
import ./clock { Day, Minute, Span }
import ./duty { Night }
import ./rota { Rota, Shift }

// Nobody can be on duty at this minute.
pub data Uncovered { day: Day, minute: Minute, is_anyone_home: Bool }

// Whether someone may be on duty at one minute doesn't depend on who has the others. So choosing
// minute by minute finds a rota if there is one, and preferring those who nurse takes the fewest
// bottles that any rota can.
pub fn thriftiest(night: Night) -> Rota {
  // It gives up only on a minute that nobody could safely take.
  claim if fails Uncovered { minute, .. } {
    night.family.hours.covers(minute) and every carer in 0..night.family.people.size {
      not night.can_take(Shift { carer, span: Span { start: minute, end: minute + 1 } })
    }
  }

  people = night.family.people
  hours = night.family.hours
  everyone = List.filled_by(people.size, carer => carer)

  var rota = Rota(hours.start)
  for minute in hours.start..hours.end {
    span = Span { start: minute, end: minute + 1 }
    able = everyone.filter(carer => night.can_take(Shift { carer, span }))
    current = rota.shifts.last()?.carer
    chosen = able.min_by(carer => (people[carer].feeds == :bottle, current != carer)) else {
      is_anyone_home = everyone.any(carer => night.is_home(carer, span))
      fail Uncovered { day: night.day, minute, is_anyone_home }
    }

    rota.extend(chosen, span.end)
  }

  rota
}
