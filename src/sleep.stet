// How one person would have slept through one logged night, under a rota.
import ./clock { Length, Span }
import ./duty { Night }
import ./household { Log, Waking }
import ./pumping { Task }
import ./rota { Rota }

// The sleep ends before the person gets up, or begins once they've had time to drop off again.
spec fn is_clear_of(sleep: Span, up: Span, falls_asleep_in: Int) -> Bool {
  sleep.end <= up.start or up.end + falls_asleep_in <= sleep.start
}

// The unbroken stretches of sleep of someone who lies down for `bed`, and is up for each of `ups`.
pub fn stretches(bed: Span, ups: [Span], falls_asleep_in: Length) -> List<Span> {
  claim every sleep in result {
    bed.start + falls_asleep_in <= sleep.start and sleep.end <= bed.end
  }

  claim every sleep in result {
    every up in ups { is_clear_of(sleep, up, falls_asleep_in) }
  }

  in_order = ups.sorted_by(up => up.start)
  var found = List<Span>(), asleep_at = bed.start + falls_asleep_in
  for index, up in in_order {
    invariant asleep_at >= bed.start + falls_asleep_in
    invariant every past in in_order[..index] { past.end + falls_asleep_in <= asleep_at }

    woken_at = min(up.start, bed.end)
    if asleep_at < woken_at { found.push(Span { start: asleep_at, end: woken_at }) }
    asleep_at = max(asleep_at, up.end + falls_asleep_in)
  }

  if asleep_at < bed.end { found.push(Span { start: asleep_at, end: bed.end }) }
  found
}

pub data Rest { pumps: List<Span>, stretches: List<Span> }

pub fn Rest.longest(self) -> Span? {
  claim if result is some(sleep) { @stretches.has(sleep) } else { @stretches.is_empty() }
  claim if result is some(sleep) {
    every other in @stretches { other.length() <= sleep.length() }
  }

  try @stretches.max_by(sleep => sleep.length())
}

pub fn Rest.longest_minutes(self) -> Length { @longest()?.length() else 0 }

pub fn Rest.total_minutes(self) -> Int { @stretches.sum(sleep => sleep.length()) }

// Being on duty wakes nobody until the baby does, and whoever is off duty sleeps through.
pub fn rest(night: Night, rota: Rota, carer: Size, nap: Span?, log: Log) -> Rest {
  require carer < night.family.people.size

  // No stretch runs through a waking that this person answers, their pumping or their absence.
  spec delay = night.family.people[carer].falls_asleep_in
  claim every sleep in result.stretches {
    every waking in log {
      every shift in rota.shifts {
        if shift.carer == carer and shift.span.covers(waking.span.start) {
          is_clear_of(sleep, waking.span, delay)
        }
      }
    }
  }

  claim every sleep in result.stretches {
    every up in result.pumps + night.absences[carer] { is_clear_of(sleep, up, delay) }
  }

  person = night.family.people[carer]
  hours = night.family.hours
  answered = log.filter(waking => rota.carer_at(waking.span.start) == carer)
  pumps = pumping_times(night, rota, carer, answered)
  ups = answered.map(waking => waking.span) + pumps + night.absences[carer]

  var slept = List<Span>()
  if person.bed.within(hours) is some(bed) { slept = stretches(bed, ups, person.falls_asleep_in) }
  if nap is some(couch) { slept.append(stretches(couch, ups, person.falls_asleep_in)) }
  Rest { pumps, stretches: slept }
}

fn pumping_times(night: Night, rota: Rota, carer: Size, answered: [Waking]) -> List<Span> {
  person = night.family.people[carer]
  hours = night.family.hours
  routine = person.pumping else return []
  tasks = answered.map(waking => Task {
    span: waking.span,
    is_nursing: duty.method(person.feeds, waking.need) == :nurse,
  })

  bedtime = person.bed.start
  goes_to_bed_off_duty = hours.covers(bedtime) and rota.carer_at(bedtime) != carer
  pumping.sessions(routine, hours, tasks, if goes_to_bed_off_duty { bedtime } else { none })
}
