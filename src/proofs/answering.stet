// What follows from the baby's staying with whoever has it, a minute at a time.
part of answering

proof fn keeps_the_baby(
  night: Night,
  on_duty: Size,
  waking: Waking,
  carer: Size,
  start: Int,
  end: Int,
) {
  require waking.span.start <= start and answerer(night, on_duty, waking, start) == carer
  require every minute in start..end { is_able(night, carer, waking.need, minute) }
  claim every minute in start..end { answerer(night, on_duty, waking, minute) == carer }

  if start + 1 < end {
    keeps_the_baby(night, on_duty, waking, carer, start, end - 1)
    prove answerer(night, on_duty, waking, end - 2) == carer
    prove answerer(night, on_duty, waking, end - 1) == carer
  }
}

proof fn is_nursed_throughout(night: Night, on_duty: Size, waking: Waking, minute: Int) {
  require waking.need == :feed and waking.span.covers(minute)
  require night.family.people.get(on_duty) is some(person) and person.feeds != :bottle
  require duty.is_on_hand(night.family, night.day, :breast_only, waking.span)
  claim not has_bottle_at(night, on_duty, waking, minute)

  if minute > waking.span.start { is_nursed_throughout(night, on_duty, waking, minute - 1) }
  prove duty.can_be_given(night.family, night.day, :breast_only, minute)
}
