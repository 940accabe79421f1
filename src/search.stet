// Looks for the most restful rotas for one night.
import ./answering
import ./clock { Minute, Span }
import ./duty { Night }
import ./fallback
import ./outlook
import ./rota { Post, Rota, Shift }

const handover_step = 30

// What each of these costs a night, in the outlook's units of weariness. A handover has to gain
// about 15m on a five-hour stretch, and a bottle only settles a tie.
const handover_cost = 15_000
const odd_time_cost = 3_000
const bottle_cost = 1

// How many handovers a rota may have, and how many of those may be ones that aren't free.
data Limit { handovers: Size, paid: Size }

// Each round tries every rota within its limit, and then improves on the best. Without the second,
// a helper's visit would use up both handovers.
const rounds: List<Limit> = [Limit { handovers: 2, paid: 2 }, Limit { handovers: 3, paid: 1 }]

// A rota that's safe and respects the nights off. A lower cost is better.
pub data Choice { rota: Rota, bottles: Size, kept_back: Size, has_stepping_in: Bool, cost: Int }

// What a shift asks of one person. It makes no difference to their sleep who the other one is.
type Job = ordinary | settling | woken

// All that a rota decides about one person's sleep.
data Lot { carer: Size, jobs: List<(Job, Span)>, step_ins: List<(Size, Span)> }

type Search {
  night: read Night,
  may_step_in: Bool,
  posts: List<Post>,
  times: List<Minute>,  // When a shift may start or end, in order.
  helpers_times: List<Minute>,  // Those of them at which a helper comes or goes.
  best: Map<(Size, Size), Choice> = Map(),  // By the bottles set aside and kept back.
  unexplored: List<Rota> = [],  // Rotas that were the best of their kind when they were found.

  // Many rotas give a parent the same lot, and replaying the logs is the slow part.
  weariness: Map<Lot, Int> = Map(),
}

// The best rota found for each number of bottles set aside and kept back. The search starts from
// the thriftiest rota, so even a week that's short of bottles has a choice that it can afford.
pub fn choices(night: Night, may_step_in: Bool) -> List<Choice> {
  times = natural_times(night)
  thriftiest = fallback.thriftiest_at(night, times, may_step_in) else return []
  var search = Search {
    night,
    may_step_in,
    posts: night.posts(),
    times,
    helpers_times: helpers_times(night),
  }

  search.consider(thriftiest)
  for limit in rounds {
    search.try_every_way_to_finish(Rota(night.family.hours.start), limit)
    search.improve()
  }

  // Of two that set aside as many, the one that keeps a bottle back goes first. If they cost the
  // same, it was also found first, and sharing the bottles gives a tie to the earlier in this list.
  search.best.values().sorted_by(choice => (choice.bottles, -choice.kept_back))
}

// The ends of the night, each half hour, and each time that someone comes or goes.
fn natural_times(night: Night) -> List<Minute> {
  hours = night.family.hours
  spans = night.absences.flat_map(absences => absences) + [hours]
  var times = List<Minute>()
  for time in hours.start..=hours.end {
    if time % handover_step == 0 or spans.any(span => time == span.start or time == span.end) {
      times.push(time)
    }
  }

  times
}

// Each time in the night that a helper comes or goes.
fn helpers_times(night: Night) -> List<Minute> {
  hours = night.family.hours
  var times = List<Minute>()
  for time in hours.start + 1..hours.end {
    if any carer in 0..night.family.people.size {
      is_helper_away(night, carer, time) != is_helper_away(night, carer, time - 1)
    } {
      times.push(time)
    }
  }

  times
}

// Considers each whole rota that begins as this one does, and stays within the limit.
fn Search.try_every_way_to_finish(edit self, rota: Rota, limit: Limit) {
  if rota.end == @night.family.hours.end { return @consider(rota) }
  for longer in @extensions(rota, limit) { @try_every_way_to_finish(longer, limit) }
}

// Every way to add one shift to the end of `rota`, within the limit.
fn Search.extensions(self, rota: Rota, limit: Limit) -> List<Rota> {
  paid_so_far =
    rota.shifts.count(shift => cost_to_begin(@night, rota, shift.carer, shift.span.start) > 0)
  var found = List<Rota>()
  for post in @posts {
    if rota.shifts.last()?.post() == post { continue }
    paid = paid_so_far + if cost_to_begin(@night, rota, post.carer, rota.end) > 0 { 1 } else { 0 }
    if paid > limit.paid { continue }
    left = Limit { handovers: limit.handovers - rota.shifts.size, paid: limit.paid - paid }
    for end in @times {
      if end <= rota.end or not @may_end_shift_at(end, left) { continue }

      // Whoever can't take a span can't take a longer one either.
      if not @night.can_take(post.during(Span { start: rota.end, end }), @may_step_in) { break }
      var longer = copy rota
      longer.extend(post, end)
      found.push(longer)
    }
  }

  found
}

// A shift that ends before the night does takes one of the handovers that are `left`. That can be
// free only as a helper comes or goes.
fn Search.may_end_shift_at(self, time: Minute, left: Limit) -> Bool {
  time == @night.family.hours.end
    or (left.handovers > 0 and (left.paid > 0 or @helpers_times.has(time)))
}

// Gives each span of a best rota to each post in turn, until that finds nothing better.
fn Search.improve(edit self) {
  times = copy @times
  while @unexplored.pop() is some(rota) {
    if not @best.any((_, choice) => choice.rota == rota) { continue }
    for index, start in times {
      // Stretching a span over time that's already the post's gives a rota that has been tried.
      var able = copy @posts
      if start > rota.start { able.retain(post => post != rota.post_at(start - 1)) }
      for end in times[index + 1..] {
        // Whoever can't take a span can't take a longer one either.
        span = Span { start, end }
        able.retain(post => @night.can_take(post.during(span), @may_step_in))
        for post in able {
          if post != rota.post_at(end - 1) { @consider(rota.reassigned(span, post)) }
        }
      }
    }
  }
}

// Keeps the rota if it's safe, respects the nights off, and is the best yet for its bottles.
fn Search.consider(edit self, rota: Rota) {
  bottles = @night.bottles_needed(rota) else return
  kept_back = @night.kept_back(rota, bottles)

  // It has to beat those that set aside as many bottles, and keep back no more. A night keeps back
  // at most one, so that's the best that keeps none, and the best that keeps as many as this.
  to_beat = [0, kept_back].filter_map(kept => @best.get((bottles, kept))?.cost).min()

  // If the handovers alone cost too much, there's no need to replay the logs.
  bother = @bother(rota, bottles)
  if to_beat is some(rival) and bother >= rival { return }
  cost = bother + @parents_weariness(rota)
  if to_beat is some(rival) and cost >= rival { return }
  has_stepping_in = @night.has_stepping_in(rota)
  @best[(bottles, kept_back)] = Choice { rota, bottles, kept_back, has_stepping_in, cost }
  @unexplored.push(rota)
}

// The cost of the handovers and the bottles, over all the logged nights.
fn Search.bother(self, rota: Rota, bottles: Size) -> Int {
  handovers = rota.shifts.sum(shift => cost_to_begin(@night, rota, shift.carer, shift.span.start))
  (handovers + bottles * bottle_cost) * @night.family.logs.size
}

// Helpers come in order to lose sleep, so only the parents' counts.
fn Search.parents_weariness(edit self, rota: Rota) -> Int {
  night = @night
  var cost = 0
  for carer, person in night.family.people {
    if person.role == :helper { continue }
    step_ins = if @may_step_in { answering.step_ins(night, rota, carer) } else { [] }
    cost += @weariness.get_or_insert_by(
      Lot { carer, jobs: jobs_of(rota, carer), step_ins },
      () => outlook.best(night, rota, carer).weariness,
    )
  }

  cost
}

fn jobs_of(rota: Rota, person: Size) -> List<(Job, Span)> {
  var jobs = List<(Job, Span)>()
  for Shift { carer, wakes, span } in rota.shifts {
    if carer != person and wakes != person { continue }
    job: Job = if wakes is none { :ordinary } else if carer == person { :settling } else { :woken }
    if edit jobs.last() is some(last) and last.0 == job and last.1.end == span.start {
      last.1.end = span.end
    } else {
      jobs.push((job, span))
    }
  }

  jobs
}

// The cost of handing over to `carer` at this time. It's free if it's to a helper as they arrive,
// or from one as they leave.
fn cost_to_begin(night: Night, rota: Rota, carer: Size, time: Minute) -> Int {
  if time == rota.start or is_helper_away(night, carer, time - 1) { return 0 }
  if is_helper_away(night, rota.carer_at(time - 1), time) { return 0 }
  if time % handover_step == 0 { handover_cost } else { handover_cost + odd_time_cost }
}

fn is_helper_away(night: Night, carer: Size, minute: Minute) -> Bool {
  night.family.people[carer].role == :helper
    and not night.is_home(carer, Span { start: minute, end: minute + 1 })
}
