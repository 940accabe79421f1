type Time = Int where 0 <= it <= 12
data Change { start: Time, end: Time, carer: Carer } where start < end
type Carer = Int where 0 <= it <= 2

test "reassigning agrees with a list of who has each minute" (changes: List<Change>) {
  var rota = Rota(0), model = List.filled(12, 0)
  rota.extend(0, 12)
  for Change { start, end, carer } in changes {
    rota = rota.reassigned(Span { start, end }, carer)
    for minute in start..end { model[minute] = carer }
  }

  expect List.filled_by(12, minute => Int(rota.carer_at(minute))) == model

  // Nobody hands over to themselves.
  model.dedup()
  expect rota.shifts.map(shift => Int(shift.carer)) == model
}
