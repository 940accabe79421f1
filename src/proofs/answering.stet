// What follows from the baby's staying with whoever has it, a minute at a time.
part of answering

proof fn keeps_the_baby(
  night: Night,
  on_duty: Size,
  waking: Waking,
  carer: Size,
  start: Int,
  end: Int,
) {
  require waking.span.start <= start and answerer(night, on_duty, waking, start) == carer
  require every minute in start..end { is_able(night, carer, waking.need, minute) }
  claim every minute in start..end { answerer(night, on_duty, waking, minute) == carer }

  if start + 1 < end {
    keeps_the_baby(night, on_duty, waking, carer, start, end - 1)
  }
}
