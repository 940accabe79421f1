// When someone has to pump, given the wakings that they answer.
import ./clock { Minute, Span }
import ./household { Pumping }

// Someone who nursed or pumped this recently has no need to pump again before bed.
const recently = 60

// A waking that this person answers.
pub data Task { span: Span, is_nursing: Bool }

// Follows one person through a night.
type Progress { emptied_at: Minute, free_at: Minute, sessions: List<Span> = [] }

// The times spent pumping, for someone who nursed or pumped just before `hours` begin. `tasks` are
// in order. With a `bedtime`, they also pump just before it, to put off the next session.
pub fn sessions(pumping: Pumping, hours: Span, tasks: [Task], bedtime: Minute?) -> List<Span> {
  var progress = Progress { emptied_at: hours.start, free_at: hours.start }
  for task in tasks {
    progress.pump_until(task.span.start, pumping, bedtime)
    progress.free_at = task.span.end
    if task.is_nursing { progress.emptied_at = task.span.end }
  }

  progress.pump_until(hours.end, pumping, bedtime)
  progress.sessions
}

fn Progress.next_due(self, pumping: Pumping, bedtime: Minute?) -> Int {
  overdue_at = @emptied_at + pumping.gap
  before_bed = (bedtime else return overdue_at) - pumping.length
  if @emptied_at + recently <= before_bed { min(overdue_at, before_bed) } else { overdue_at }
}

// The baby never waits for the pump. A session that's cut short at `limit` is still due afterward.
fn Progress.pump_until(edit self, limit: Minute, pumping: Pumping, bedtime: Minute?) {
  loop {
    start = max(@next_due(pumping, bedtime), @free_at)
    if start >= limit { return }

    end = min(start + pumping.length, limit)
    @sessions.push(Span { start, end })
    @free_at = end
    if end - start == pumping.length { @emptied_at = end }
  }
}
