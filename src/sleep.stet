// How one person would have slept through one logged night, under a rota.
import ./clock { Length, Minute, Span }
import ./duty { Night }
import ./household { Log, Person, Pumping, Waking }
import ./pumping { Demands, Task }
import ./rota { Rota }

// The sleep ends before the person gets up, or begins once they've had time to drop off again.
spec fn is_clear_of(sleep: Span, up: Span, falls_asleep_in: Int) -> Bool {
  sleep.end <= up.start or up.end + falls_asleep_in <= sleep.start
}

pub spec fn is_inside(inner: Span, outer: Span) -> Bool {
  outer.start <= inner.start and inner.end <= outer.end
}

// The unbroken stretches of sleep of someone who lies down for `bed`, and is up for each of `ups`.
pub fn stretches(bed: Span, ups: [Span], falls_asleep_in: Length) -> List<Span> {
  claim every sleep in result {
    bed.start + falls_asleep_in <= sleep.start and sleep.end <= bed.end
  }

  claim every sleep in result {
    every up in ups { is_clear_of(sleep, up, falls_asleep_in) }
  }

  in_order = ups.sorted_by(up => up.start)
  var found = List<Span>(), asleep_at = bed.start + falls_asleep_in
  for index, up in in_order {
    invariant asleep_at >= bed.start + falls_asleep_in
    invariant every past in in_order[..index] { past.end + falls_asleep_in <= asleep_at }

    woken_at = min(up.start, bed.end)
    if asleep_at < woken_at { found.push(Span { start: asleep_at, end: woken_at }) }
    asleep_at = max(asleep_at, up.end + falls_asleep_in)
  }

  if asleep_at < bed.end { found.push(Span { start: asleep_at, end: bed.end }) }
  found
}

pub data Rest { pumps: List<Span>, stretches: List<Span> }

pub fn Rest.longest(self) -> Span? {
  claim if result is some(sleep) { @stretches.has(sleep) } else { @stretches.is_empty() }
  claim if result is some(sleep) {
    every other in @stretches { other.length() <= sleep.length() }
  }

  try @stretches.max_by(sleep => sleep.length())
}

pub fn Rest.longest_minutes(self) -> Length { @longest()?.length() else 0 }

pub fn Rest.total_minutes(self) -> Int { @stretches.sum(sleep => sleep.length()) }

spec fn answers(rota: Rota, carer: Size, waking: Waking) -> Bool {
  any shift in rota.shifts {
    shift.carer == carer and shift.span.covers(waking.span.start)
  }
}

// Whoever can nurse does, unless the feeding is bottle-only.
spec fn task_for(person: Person, waking: Waking) -> Task {
  Task {
    span: waking.span,
    is_nursing: person.feeds != :bottle and waking.need is :feed | :breast_only,
  }
}

spec fn demands_on(
  night: Night,
  rota: Rota,
  carer: Size,
  person: Person,
  routine: Pumping,
  log: Log,
) -> Demands {
  hours = night.family.hours
  tasks = log.filter(waking => answers(rota, carer, waking)).map(waking => task_for(person, waking))
  is_off_duty = any shift in rota.shifts {
    shift.carer != carer and shift.span.covers(person.bed.start)
  }

  bedtime: Minute? = if hours.covers(person.bed.start) and is_off_duty {
    person.bed.start
  } else {
    none
  }

  Demands { routine, hours, tasks, bedtime }
}

// `pumps` are just the sessions that fall due, given the wakings that this person answers.
spec fn are_pumps(pumps: [Span], night: Night, rota: Rota, carer: Size, log: Log) -> Bool {
  person = night.family.people.get(carer) else return false
  routine = person.pumping else return pumps.is_empty()
  pumping.is_schedule(demands_on(night, rota, carer, person, routine, log), pumps)
}

// Being on duty wakes nobody until the baby does, and whoever is off duty sleeps through.
pub fn rest(night: Night, rota: Rota, carer: Size, nap: Span?, log: Log) -> Rest {
  require carer < night.family.people.size
  proved require every waking in log { night.family.hours.covers(waking.span.start) }
  proved require if nap is some(couch) { is_inside(couch, night.family.hours) }
  claim are_pumps(result.pumps, night, rota, carer, log)

  // Nobody who pumps is promised a longer sleep than they can go without it.
  claim if night.family.people[carer].pumping is some(routine) {
    every sleep in result.stretches { sleep.length() <= routine.gap }
  }

  // No stretch runs through a waking that this person answers, their pumping or their absence.
  spec delay = night.family.people[carer].falls_asleep_in
  claim every sleep in result.stretches {
    every waking in log {
      every shift in rota.shifts {
        if shift.carer == carer and shift.span.covers(waking.span.start) {
          is_clear_of(sleep, waking.span, delay)
        }
      }
    }
  }

  claim every sleep in result.stretches {
    every up in result.pumps + night.absences[carer] { is_clear_of(sleep, up, delay) }
  }

  person = night.family.people[carer]
  hours = night.family.hours
  answered = log.filter(waking => rota.carer_at(waking.span.start) == carer)
  pumps = pumping_times(night, rota, carer, answered, proof_only(log))
  ups = answered.map(waking => waking.span) + pumps + night.absences[carer]

  var slept = List<Span>()
  if person.bed.within(hours) is some(bed) { slept = stretches(bed, ups, person.falls_asleep_in) }
  if nap is some(couch) { slept.append(stretches(couch, ups, person.falls_asleep_in)) }
  prove every sleep in slept {
    if person.pumping is some(routine) { sleep.length() <= routine.gap }
  } by {
    if person.pumping is some(routine) {
      pumping.breaks_long_sleep(demands_on(night, rota, carer, person, routine, log), pumps, sleep)
    }
  }

  Rest { pumps, stretches: slept }
}

fn pumping_times(
  night: Night,
  rota: Rota,
  carer: Size,
  answered: [Waking],
  log: ProofOnly<Log>,
) -> List<Span> {
  proved require every waking in log { night.family.hours.covers(waking.span.start) }
  proved require answered == log.filter(waking => answers(rota, carer, waking))
  claim are_pumps(result, night, rota, carer, log)

  person = night.family.people[carer]
  hours = night.family.hours
  routine = person.pumping else return []
  tasks = answered.map(waking => Task {
    span: waking.span,
    is_nursing: duty.method(person.feeds, waking.need) == :nurse,
  })

  bedtime = person.bed.start
  goes_to_bed_off_duty = hours.covers(bedtime) and rota.carer_at(bedtime) != carer
  pumping.sessions(Demands {
    routine,
    hours,
    tasks,
    bedtime: if goes_to_bed_off_duty { bedtime } else { none },
  })
}
