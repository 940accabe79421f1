// The specification of one person's sleep through one logged night, minute by minute. It says
// nothing of how the sleep module works it out, and none of it is ever run.
import ./clock { Minute, Span }
import ./duty { Night }
import ./household { Log, Person, Pumping, Waking }
import ./pumping { Demands, Task }
import ./rota { Rota }
import ./sleep { Rest }

pub spec fn is_inside(inner: Span, outer: Span) -> Bool {
  outer.start <= inner.start and inner.end <= outer.end
}

pub spec fn are_apart(one: Span, other: Span) -> Bool {
  one.end < other.start or other.end < one.start
}

// No two overlap or even touch, so no stretch is counted twice or cut in two.
pub spec fn are_separate(spans: [Span]) -> Bool {
  every later, span in spans {
    every earlier in 0..later { are_apart(spans[earlier], span) }
  }
}

pub spec fn answers(rota: Rota, carer: Size, waking: Waking) -> Bool {
  any shift in rota.shifts {
    shift.carer == carer and shift.span.covers(waking.span.start)
  }
}

// Whoever can nurse does, unless the feeding is bottle-only.
spec fn task_for(person: Person, waking: Waking) -> Task {
  is_nursing = person.feeds != :bottle and waking.need is :feed | :breast_only
  Task { span: waking.span, is_nursing }
}

// One person's night under `rota`, if the baby wakes as in `log`.
pub spec data Replay { night: Night, rota: Rota, carer: Size, nap: Span?, log: Log }

pub spec fn Replay.demands(self, person: Person, routine: Pumping) -> Demands {
  hours = @night.family.hours
  answered = @log.filter(waking => answers(@rota, @carer, waking))
  is_off_duty = hours.covers(person.bed.start) and any shift in @rota.shifts {
    shift.carer != @carer and shift.span.covers(person.bed.start)
  }

  bedtime: Minute? = if is_off_duty { person.bed.start } else { none }
  Demands { routine, hours, tasks: answered.map(waking => task_for(person, waking)), bedtime }
}

// `pumps` are just the sessions that fall due, given the wakings that this person answers.
pub spec fn Replay.has_pumps(self, pumps: [Span]) -> Bool {
  person = @night.family.people.get(@carer) else return false
  routine = person.pumping else return pumps.is_empty()
  pumping.is_schedule(@demands(person, routine), pumps)
}

// Whether they're lying down at this minute, with nothing to do.
pub spec fn Replay.is_resting(self, pumps: [Span], minute: Int) -> Bool {
  person = @night.family.people.get(@carer) else return false
  @night.family.hours.covers(minute)
    and (person.bed.covers(minute) or (@nap is some(couch) and couch.covers(minute)))
    and person.is_home(@night.day, minute)
    and not (any waking in @log {
      answers(@rota, @carer, waking) and waking.span.covers(minute)
    })
    and not any session in pumps { session.covers(minute) }
}

// They're asleep once they've been resting for as long as they take to drop off.
pub spec fn Replay.is_asleep(self, pumps: [Span], minute: Int) -> Bool {
  person = @night.family.people.get(@carer) else return false
  every lately in minute - person.falls_asleep_in..minute + 1 { @is_resting(pumps, lately) }
}

// `rest` is what they live through, with no minute of sleep or pumping added or lost.
pub spec fn Replay.gives(self, rest: Rest) -> Bool {
  @has_pumps(rest.pumps) and are_separate(rest.stretches) and every minute in 0..clock.day_minutes {
    @is_asleep(rest.pumps, minute) == any sleep in rest.stretches { sleep.covers(minute) }
  }
}
