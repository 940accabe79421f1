// The specification of one person's sleep through one logged night, minute by minute. It says
// nothing of how the sleep module works it out, and none of it is ever run.
import ./answering
import ./clock { Minute, Span }
import ./duty { Night }
import ./household { Log, Person, Pumping, Waking }
import ./pumping { Demands, Task }
import ./rota { Rota }
import ./sleep { Rest }

pub spec fn is_inside(inner: Span, outer: Span) -> Bool {
  outer.start <= inner.start and inner.end <= outer.end
}

pub spec fn are_apart(one: Span, other: Span) -> Bool {
  one.end < other.start or other.end < one.start
}

// No two overlap or even touch, so no stretch is counted twice or cut in two.
pub spec fn are_separate(spans: [Span]) -> Bool {
  every later, span in spans {
    every earlier in 0..later { are_apart(spans[earlier], span) }
  }
}

// One person's night under `rota`, if the baby wakes as in `log`.
pub spec data Replay { night: Night, rota: Rota, carer: Size, log: Log }

// Whether they have the baby at this minute of a waking.
pub spec fn Replay.answers(self, waking: Waking, minute: Int) -> Bool {
  waking.span.covers(minute) and any shift in @rota.shifts {
    shift.span.covers(waking.span.start)
      and answering.answerer(@night, shift.post(), waking, minute) == @carer
  }
}

// Whether they're up at this minute of a waking because they were on duty as it started.
pub spec fn Replay.attends(self, waking: Waking, minute: Int) -> Bool {
  answering.attends(@night, @carer, waking, minute) and any shift in @rota.shifts {
    shift.carer == @carer and shift.span.covers(waking.span.start)
  }
}

pub spec fn Replay.is_up_for(self, waking: Waking, minute: Int) -> Bool {
  @answers(waking, minute) or @attends(waking, minute)
}

// They have the baby throughout this task, which is marked as nursing exactly if they nurse.
pub spec fn Replay.is_part_of(self, waking: Waking, task: Task) -> Bool {
  person = @night.family.people.get(@carer) else return false
  every minute in task.span.start..task.span.end {
    @answers(waking, minute)
      and task.is_nursing == answering.nurses(person, @night.family.need_at(waking, minute))
  }
}

// `tasks` cover each minute of the night at which they answer this waking.
pub spec fn Replay.is_listed(self, waking: Waking, tasks: [Task]) -> Bool {
  every minute in waking.span.start..waking.span.end {
    if @night.family.hours.covers(minute) and @answers(waking, minute) {
      any task in tasks { task.span.covers(minute) }
    }
  }
}

// `tasks` are just their parts in the wakings.
pub spec fn Replay.has_tasks(self, tasks: [Task]) -> Bool {
  (every task in tasks {
    any waking in @log { @is_part_of(waking, task) }
  }) and every waking in @log { @is_listed(waking, tasks) }
}

pub spec fn Replay.demands(self, person: Person, routine: Pumping, tasks: List<Task>) -> Demands {
  hours = @night.family.hours
  is_off_duty = hours.covers(person.bed.start) and any shift in @rota.shifts {
    shift.carer != @carer and shift.span.covers(person.bed.start)
  }

  bedtime: Minute? = if is_off_duty { person.bed.start } else { none }
  Demands { routine, hours, tasks, bedtime }
}

// `pumps` are just the sessions that fall due, given these tasks.
pub spec fn Replay.has_pumps(self, tasks: List<Task>, pumps: [Span]) -> Bool {
  person = @night.family.people.get(@carer) else return false
  routine = person.pumping else return pumps.is_empty()
  pumping.is_schedule(@demands(person, routine, tasks), pumps)
}

// Whether they're away, up for a waking or pumping.
pub spec fn Replay.is_up(self, pumps: [Span], minute: Int) -> Bool {
  person = @night.family.people.get(@carer) else return false
  not (0 <= minute < clock.day_minutes and person.is_home(@night.day, minute))
    or (any waking in @log { @is_up_for(waking, minute) })
    or any session in pumps { session.covers(minute) }
}

// Whether they're lying down at this minute, with nothing to do.
pub spec fn Replay.is_resting(self, nap: Span?, pumps: [Span], minute: Int) -> Bool {
  person = @night.family.people.get(@carer) else return false
  @night.family.hours.covers(minute)
    and (person.bed.covers(minute) or (nap is some(couch) and couch.covers(minute)))
    and not @is_up(pumps, minute)
}

// They're asleep once they've been resting for as long as they take to drop off.
pub spec fn Replay.is_asleep(self, nap: Span?, pumps: [Span], minute: Int) -> Bool {
  person = @night.family.people.get(@carer) else return false
  every lately in minute - person.falls_asleep_in..minute + 1 { @is_resting(nap, pumps, lately) }
}

// `rest` is what they live through, with no minute of sleep or pumping added or lost.
pub spec fn Replay.gives(self, nap: Span?, rest: Rest) -> Bool {
  @has_tasks(rest.tasks)
    and @has_pumps(rest.tasks, rest.pumps)
    and are_separate(rest.stretches)
    and every minute in 0..clock.day_minutes {
      @is_asleep(nap, rest.pumps, minute) == any sleep in rest.stretches { sleep.covers(minute) }
    }
}
