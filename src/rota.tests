type Time = Int where 0 <= it <= 12
data Change { start: Time, end: Time, carer: Carer, wakes: Carer? } where start < end
type Carer = Int where 0 <= it <= 2

test "reassigning agrees with a list of who has each minute" (changes: List<Change>) {
  var rota = Rota(0), model = List.filled(12, Post { carer: 0 })
  rota.extend(Post { carer: 0 }, 12)
  for Change { start, end, carer, wakes } in changes {
    rota = rota.reassigned(Span { start, end }, Post { carer, wakes })
    for minute in start..end { model[minute] = Post { carer, wakes } }
  }

  expect List.filled_by(12, minute => rota.post_at(minute)) == model

  // Nobody hands over to themselves, except to change the kind of shift or who is woken.
  model.dedup()
  expect rota.shifts.map(shift => shift.post()) == model
}
