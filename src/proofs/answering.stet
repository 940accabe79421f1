// What follows from the baby's staying with whoever has it, a minute at a time.
part of answering

proof fn keeps_the_baby(
  night: Night,
  first: Size,
  stage: Waking,
  carer: Size,
  start: Int,
  end: Int,
) {
  require stage.span.start <= start and holder(night, first, stage, start) == carer
  require every minute in start..end { is_able(night, carer, stage.need, minute) }
  claim every minute in start..end { holder(night, first, stage, minute) == carer }

  if start + 1 < end { keeps_the_baby(night, first, stage, carer, start, end - 1) }
}
