// When someone has to pump, given the wakings that they answer.
import ./clock { Minute, Span }
import ./household { Pumping }

// Someone who nursed or pumped this recently has no need to pump again before bed.
pub const recently = 60

// A waking that this person answers, or their part of one.
pub data Task { span: Span, is_nursing: Bool }

// All that decides when one person pumps. They nursed or pumped just before `hours` begin. With a
// `bedtime`, they also pump just before it, to put off the next session.
pub data Demands { routine: Pumping, hours: Span, tasks: List<Task>, bedtime: Minute? }

// The specification, minute by minute. It says nothing of how the functions below work.

pub spec fn is_in_order(tasks: [Task], hours: Span) -> Bool {
  every later, task in tasks {
    hours.covers(task.span.start)
      and every earlier in 0..later { tasks[earlier].span.end <= task.span.start }
  }
}

// Whether the night began, or they finished nursing or a whole session, after `since` and by `now`.
pub spec fn has_emptied(demands: Demands, sessions: [Span], since: Int, now: Int) -> Bool {
  since < demands.hours.start
    or (any task in demands.tasks { task.is_nursing and since < task.span.end <= now })
    or any session in sessions {
      session.end - session.start == demands.routine.length and since < session.end <= now
    }
}

pub spec fn is_due(demands: Demands, sessions: [Span], minute: Int) -> Bool {
  Pumping { length, gap } = demands.routine
  is_before_bed = demands.bedtime is some(bedtime)
    and bedtime - length <= minute
    and not has_emptied(demands, sessions, bedtime - length - 60, minute)

  is_before_bed or not has_emptied(demands, sessions, minute - gap, minute)
}

// They pump at this minute exactly if it's due and they don't have the baby.
pub spec fn is_right_at(demands: Demands, sessions: [Span], minute: Int) -> Bool {
  is_busy = any task in demands.tasks { task.span.covers(minute) }
  is_pumping = any session in sessions { session.covers(minute) }
  is_pumping == (is_due(demands, sessions, minute) and not is_busy)
}

// A session lasts its whole length, unless the baby or the end of the night cuts it short.
pub spec fn is_whole_or_cut(demands: Demands, session: Span) -> Bool {
  is_cut = session.end == demands.hours.end
    or any task in demands.tasks { task.span.start == session.end }

  length = session.end - session.start
  demands.hours.start <= session.start
    and session.end <= demands.hours.end
    and (length == demands.routine.length or (is_cut and length < demands.routine.length))
}

pub spec fn is_schedule(demands: Demands, sessions: [Span]) -> Bool {
  (every minute in demands.hours.start..demands.hours.end {
    is_right_at(demands, sessions, minute)
  })
    and (every session in sessions { is_whole_or_cut(demands, session) })
    and every later in 1..sessions.size { sessions[later - 1].end <= sessions[later].start }
}

// A schedule leaves no quiet time that's longer than the gap.
pub proof fn breaks_long_sleep(demands: Demands, sessions: [Span], quiet: Span) {
  require is_schedule(demands, sessions)
  require demands.hours.start <= quiet.start and quiet.end <= demands.hours.end
  require every task in demands.tasks { not task.span.overlaps(quiet) }
  require every session in sessions { not session.overlaps(quiet) }
  claim quiet.length() <= demands.routine.gap

  // If it were longer, a session would be due in its last minute.
  prove is_right_at(demands, sessions, quiet.end - 1)
}

// Follows one person through a night.
type Progress { emptied_at: Minute, free_at: Minute, sessions: List<Span> = [] }

// The schedule is right up to `free_at`, and `emptied_at` is the last emptying by then.
spec fn is_on_track(progress: Progress, demands: Demands) -> Bool {
  Progress { emptied_at, free_at, sessions } = progress
  demands.hours.start <= emptied_at <= free_at
    and has_emptied(demands, sessions, emptied_at - 1, emptied_at)
    and not has_emptied(demands, sessions, emptied_at, free_at)
    and (every minute in demands.hours.start..free_at { is_right_at(demands, sessions, minute) })
    and (every session in sessions { session.end <= free_at and is_whole_or_cut(demands, session) })
    and every later in 1..sessions.size { sessions[later - 1].end <= sessions[later].start }
}

// The times spent pumping.
pub fn sessions(demands: Demands) -> List<Span> {
  proved require is_in_order(demands.tasks, demands.hours)
  claim is_schedule(demands, result)

  var progress = Progress { emptied_at: demands.hours.start, free_at: demands.hours.start }
  for index, task in demands.tasks {
    // The schedule is right up to the end of the task before.
    invariant is_on_track(progress, demands)
    invariant progress.free_at
      == if index == 0 { demands.hours.start } else { demands.tasks[index - 1].span.end }

    progress.pump_until(task.span.start, demands)
    progress.free_at = task.span.end
    if task.is_nursing { progress.emptied_at = task.span.end }
  }

  progress.pump_until(demands.hours.end, demands)
  progress.sessions
}

fn Progress.next_due(self, demands: Demands) -> Int {
  overdue_at = @emptied_at + demands.routine.gap
  before_bed = (demands.bedtime else return overdue_at) - demands.routine.length
  if @emptied_at + recently <= before_bed { min(overdue_at, before_bed) } else { overdue_at }
}

// The baby never waits for the pump. A session that's cut short at `limit` is still due afterward.
fn Progress.pump_until(edit self, limit: Minute, demands: Demands) {
  proved require is_on_track(self, demands)
  proved require limit <= demands.hours.end
  proved require limit == demands.hours.end
    or any task in demands.tasks { task.span.start == limit }
  proved require every task in demands.tasks {
    task.span.end <= @free_at or limit <= task.span.start
  }

  claim is_on_track(self, demands) and @free_at == max(old @free_at, limit)

  while @free_at < limit {
    invariant is_on_track(self, demands)
    invariant old @free_at <= @free_at <= max(old @free_at, limit)

    start = max(@next_due(demands), @free_at)
    if start >= limit {
      @free_at = limit
      return
    }

    end = min(start + demands.routine.length, limit)
    @sessions.push(Span { start, end })
    @free_at = end
    if end - start == demands.routine.length { @emptied_at = end }
  }
}
