// How one person would have slept through one logged night, under a rota.
import ./answering
import ./clock { Length, Minute, Span }
import ./duty { Night }
import ./household { Log, Person, Waking }
import ./pumping { Demands, Task }
import ./replay { Replay, are_apart, are_separate, is_inside }
import ./rota { Rota }

// The sleep ends before the person gets up, or begins once they've had time to drop off again.
spec fn is_clear_of(sleep: Span, up: Span, falls_asleep_in: Int) -> Bool {
  sleep.end <= up.start or up.end + falls_asleep_in <= sleep.start
}

// The unbroken stretches of sleep of someone who lies down for `bed`, and is up for each of `ups`.
pub fn stretches(bed: Span, ups: [Span], falls_asleep_in: Length) -> List<Span> {
  claim every sleep in result {
    bed.start + falls_asleep_in <= sleep.start and sleep.end <= bed.end
  }

  claim every sleep in result {
    every up in ups { is_clear_of(sleep, up, falls_asleep_in) }
  }

  // No sleep goes uncounted.
  claim are_separate(result)
  claim every minute in bed.start + falls_asleep_in..bed.end {
    (any up in ups { up.start <= minute < up.end + falls_asleep_in })
      or any sleep in result { sleep.covers(minute) }
  }

  in_order = ups.sorted_by(up => up.start)
  var found = List<Span>(), asleep_at = bed.start + falls_asleep_in
  for index, up in in_order {
    invariant asleep_at >= bed.start + falls_asleep_in
    invariant every past in in_order[..index] { past.end + falls_asleep_in <= asleep_at }
    invariant are_separate(found) and every sleep in found { sleep.end < asleep_at }
    invariant every minute in bed.start + falls_asleep_in..min(asleep_at, bed.end) {
      (any past in ups { past.start <= minute < past.end + falls_asleep_in })
        or any sleep in found { sleep.covers(minute) }
    }

    woken_at = min(up.start, bed.end)
    if asleep_at < woken_at { found.push(Span { start: asleep_at, end: woken_at }) }
    asleep_at = max(asleep_at, up.end + falls_asleep_in)
  }

  if asleep_at < bed.end { found.push(Span { start: asleep_at, end: bed.end }) }
  found
}

pub data Rest { tasks: List<Task> = [], pumps: List<Span>, stretches: List<Span> }

pub fn Rest.longest(self) -> Span? {
  claim if result is some(sleep) { @stretches.has(sleep) } else { @stretches.is_empty() }
  claim if result is some(sleep) {
    every other in @stretches { other.length() <= sleep.length() }
  }

  try @stretches.max_by(sleep => sleep.length())
}

pub fn Rest.longest_minutes(self) -> Length {
  claim every sleep in @stretches { sleep.end - sleep.start <= result }
  claim result == 0 or any sleep in @stretches { sleep.end - sleep.start == result }

  @longest()?.length() else 0
}

pub fn Rest.total_minutes(self) -> Int { @stretches.sum(sleep => sleep.length()) }

// What gets one person up on one logged night, whether or not they nap. `spans` has all of it.
pub data Ups { tasks: List<Task>, pumps: List<Span>, spans: List<Span> }

// Being on duty wakes nobody until the baby does, and whoever is off duty sleeps through, unless
// they're woken to nurse or have to step in.
pub fn ups_of(night: Night, rota: Rota, carer: Size, log: Log) -> Ups {
  require carer < night.family.people.size
  proved require every waking in log { night.family.hours.covers(waking.span.start) }
  spec replay = Replay { night, rota, carer, log }
  claim replay.has_tasks(result.tasks) and replay.has_pumps(result.tasks, result.pumps)
  claim every minute in night.family.hours.start..night.family.hours.end {
    replay.is_up(result.pumps, minute) == any up in result.spans { up.covers(minute) }
  }

  claim every task in result.tasks { result.spans.has(task.span) }
  claim every up in result.pumps + night.absences[carer] { result.spans.has(up) }

  tasks = tasks_of(night, rota, carer, log)
  pumps = pumping_times(night, rota, carer, tasks, proof_only(replay))
  answered = tasks.map(task => task.span)
  attended = log.filter_map(waking => time_attending(night, rota, carer, waking))
  prove every minute in night.family.hours.start..night.family.hours.end {
    (any waking in log { replay.answers(waking, minute) })
      == any up in answered { up.covers(minute) }
  }

  prove every minute in night.family.hours.start..night.family.hours.end {
    (any waking in log { replay.attends(waking, minute) })
      == any up in attended { up.covers(minute) }
  }

  Ups { tasks, pumps, spans: answered + attended + pumps + night.absences[carer] }
}

fn time_attending(night: Night, rota: Rota, carer: Size, waking: Waking) -> Span? {
  if rota.carer_at(waking.span.start) != carer { return none }
  answering.attended(night, carer, waking)
}

// The rest that this leaves for `person`, in their sleeping hours and their nap.
pub fn Ups.rest(self, person: Person, hours: Span, nap: Span?) -> Rest {
  delay = person.falls_asleep_in
  var slept = List<Span>()
  if person.bed.within(hours) is some(bed) { slept = stretches(bed, @spans, delay) }
  if nap is some(couch) { slept.append(stretches(couch, @spans, delay)) }
  Rest { tasks: @tasks, pumps: @pumps, stretches: slept }
}

pub fn rest(night: Night, rota: Rota, carer: Size, nap: Span?, log: Log) -> Rest {
  require carer < night.family.people.size
  proved require every waking in log { night.family.hours.covers(waking.span.start) }
  proved require if nap is some(couch) {
    is_inside(couch, night.family.hours) and are_apart(couch, night.family.people[carer].bed)
  }

  spec replay = Replay { night, rota, carer, log }
  claim replay.gives(nap, result)

  // Sleep is counted only in the night, and only in this person's sleeping hours or their nap.
  claim every sleep in result.stretches {
    is_inside(sleep, night.family.hours)
      and (is_inside(sleep, night.family.people[carer].bed)
        or (nap is some(couch) and is_inside(sleep, couch)))
  }

  // Nobody who pumps is promised a longer sleep than they can go without it.
  claim if night.family.people[carer].pumping is some(routine) {
    every sleep in result.stretches { sleep.length() <= routine.gap }
  }

  // No stretch runs through a waking that this person is up for, their pumping or their absence.
  spec delay = night.family.people[carer].falls_asleep_in
  claim every sleep in result.stretches {
    every waking in log {
      every minute in sleep.start - delay..sleep.end { not replay.is_up_for(waking, minute) }
    }
  }

  claim every sleep in result.stretches {
    every up in result.pumps + night.absences[carer] { is_clear_of(sleep, up, delay) }
  }

  person = night.family.people[carer]
  ups = ups_of(night, rota, carer, log)
  found = ups.rest(person, night.family.hours, nap)
  spec tasks = found.tasks
  spec pumps = found.pumps
  spec slept = found.stretches
  prove every sleep in slept {
    if person.pumping is some(routine) { sleep.length() <= routine.gap }
  } by {
    if person.pumping is some(routine) {
      pumping.breaks_long_sleep(replay.demands(person, routine, tasks), pumps, sleep)
    }
  }

  // If `minute` wasn't counted, they weren't resting at one of the minutes that are named here.
  prove every minute in 0..clock.day_minutes {
    if replay.is_asleep(nap, pumps, minute) {
      any sleep in slept { sleep.covers(minute) }
    }
  } by {
    spec since = minute - delay
    prove replay.is_resting(nap, pumps, minute) and replay.is_resting(nap, pumps, since)
    if nap is some(couch) {
      prove replay.is_resting(nap, pumps, (couch.start - 1).clamp(since, minute))
    }

    prove every up in ups.spans { not (up.start <= minute < up.end + delay) } by {
      prove replay.is_resting(nap, pumps, (up.end - 1).clamp(since, minute))
    }
  }

  found
}

// This person's parts in the wakings of one logged night.
fn tasks_of(night: Night, rota: Rota, carer: Size, log: Log) -> List<Task> {
  proved require carer < night.family.people.size
  proved require every waking in log { night.family.hours.covers(waking.span.start) }
  spec replay = Replay { night, rota, carer, log }
  claim replay.has_tasks(result) and pumping.is_in_order(result, night.family.hours)

  var tasks = List<Task>()
  for index, waking in log {
    invariant every task in tasks {
      any earlier in log[..index] { replay.is_part_of(earlier, task) }
    }

    tasks.append(tasks_in(night, rota, carer, waking, proof_only(replay)))
  }

  tasks
}

// A part that starts after the night is over has no bearing on it.
fn tasks_in(
  night: Night,
  rota: Rota,
  carer: Size,
  waking: Waking,
  replay: ProofOnly<Replay>,
) -> List<Task> {
  proved require identical((replay.night, replay.rota, replay.carer), (night, rota, carer))
  proved require carer < night.family.people.size and night.family.hours.covers(waking.span.start)
  claim every task in result {
    replay.is_part_of(waking, task) and is_inside(task.span, waking.span)
  }

  claim replay.is_listed(waking, result) and pumping.is_in_order(result, night.family.hours)

  feeds = night.family.people[carer].feeds
  post = rota.post_at(waking.span.start)
  prove every minute in waking.span.start..waking.span.end {
    replay.answers(waking, minute) == (answering.answerer(night, post, waking, minute) == carer)
  }

  answering.parts(night, post, waking)
    .filter(part => part.carer == carer and part.span.start < night.family.hours.end)
    .map(part => Task { span: part.span, is_nursing: duty.method(feeds, part.need) == :nurse })
}

fn pumping_times(
  night: Night,
  rota: Rota,
  carer: Size,
  tasks: List<Task>,
  replay: ProofOnly<Replay>,
) -> List<Span> {
  proved require identical((replay.night, replay.rota, replay.carer), (night, rota, carer))
  proved require pumping.is_in_order(tasks, night.family.hours)
  claim replay.has_pumps(tasks, result)

  hours = night.family.hours
  routine = night.family.people[carer].pumping else return []
  pumping.sessions(Demands { routine, hours, tasks, bedtime: off_duty_bedtime(night, rota, carer) })
}

// This person's bedtime, if someone else is on duty then.
pub fn off_duty_bedtime(night: Night, rota: Rota, carer: Size) -> Minute? {
  bedtime = night.family.people[carer].bed.start
  is_off_duty = night.family.hours.covers(bedtime) and rota.carer_at(bedtime) != carer
  if is_off_duty { bedtime } else { none }
}
