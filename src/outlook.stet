// How well a rota treats one parent over all the logged nights, and when they should nap.
import ./clock { Span }
import ./duty { Night }
import ./replay
import ./rota { Rota }
import ./sleep { Rest, Ups }

const good_stretch = 6 * 60
const full_night = 8 * 60

// With less time than this between a nap and bed, the nap would just be an earlier bedtime.
const nap_margin = 30
const shortest_nap = 30
const nap_step = 30

// A nap has to be worth this much weariness a night, which is 15m more sleep for someone who gets
// 7h.
const nap_cost = 2_000

// Reaching a good stretch counts most, then a full night in total, and then a stretch beyond that.
fn weariness(rest: Rest) -> Int {
  longest = rest.longest_minutes()
  8 * shortfall(longest, good_stretch)
    + shortfall(rest.total_minutes(), full_night)
    + shortfall(longest, full_night) / 4
}

// It's squared, so that an hour is worth more to the parent who has less.
fn shortfall(minutes: Int, goal: Int) -> Int { max(goal - minutes, 0).pow(2) }

// `weariness` is a total over the logged nights.
pub data Outlook { nap: Span?, weariness: Int }

// A parent's nap lies in the night, at home and off duty. It's no longer than they can take, and is
// half an hour or more from their sleeping hours.
pub spec fn is_free(night: Night, rota: Rota, carer: Size, nap: Span) -> Bool {
  person = night.family.people.get(carer) else return false
  person.role == :parent
    and replay.is_inside(nap, night.family.hours)
    and nap.end - nap.start <= person.longest_nap
    and (nap.end + 30 <= person.bed.start or person.bed.end + 30 <= nap.start)
    and every minute in nap.start..nap.end {
      person.is_home(night.day, minute) and every shift in rota.shifts {
        if shift.span.covers(minute) { shift.carer != carer }
      }
    }
}

// Tries each nap that the rota leaves room for. Only this person's own shifts, those that wake them
// and the times that they step in affect the answer.
pub fn best(night: Night, rota: Rota, carer: Size) -> Outlook {
  require carer < night.family.people.size
  spec logged = logged_ups(night, rota, carer)
  claim if result.nap is some(nap) { is_free(night, rota, carer, nap) }
  claim result == with_nap(night, carer, logged, result.nap)

  // A nap is chosen only if it helps, and none of the others would help more.
  claim result.nap is none or result.weariness < with_nap(night, carer, logged, none).weariness
  claim every nap in possible_naps(night, rota, carer) {
    result.weariness <= with_nap(night, carer, logged, nap).weariness
  }

  ups = logged_ups(night, rota, carer)
  var found = with_nap(night, carer, ups, none)
  for nap in possible_naps(night, rota, carer) {
    tried = with_nap(night, carer, ups, nap)
    if tried.weariness < found.weariness { found = tried }
  }

  found
}

// This is the slow part of replaying the logs, and it's the same for every nap.
fn logged_ups(night: Night, rota: Rota, carer: Size) -> List<Ups> {
  night.family.logs.map(log => sleep.ups_of(night, rota, carer, log))
}

fn with_nap(night: Night, carer: Size, logged: [Ups], nap: Span?) -> Outlook {
  person = night.family.people[carer]
  bother = if nap is none { 0 } else { nap_cost }
  total = logged.sum(ups => weariness(ups.rest(person, night.family.hours, nap)) + bother)
  Outlook { nap, weariness: total }
}

fn possible_naps(night: Night, rota: Rota, carer: Size) -> List<Span> {
  require carer < night.family.people.size
  claim every nap in result { is_free(night, rota, carer, nap) }

  person = night.family.people[carer]
  if person.role == :helper or person.longest_nap == 0 { return [] }

  near_bed = Span {
    start: max(person.bed.start - nap_margin, 0),
    end: min(person.bed.end + nap_margin, clock.day_minutes),
  }

  taken = rota.spans_of(carer) + night.absences[carer] + [near_bed]
  sleep.stretches(night.family.hours, taken, 0).flat_map(free => naps_in(free, person.longest_nap))
}

fn naps_in(free: Span, longest: Int) -> List<Span> {
  require longest > 0
  claim every nap in result {
    free.start <= nap.start and nap.end <= free.end and nap.length() <= longest
  }

  var naps = List<Span>()
  for start in free.start..=free.end - min(shortest_nap, longest) by nap_step {
    naps.push(Span { start, end: min(start + longest, free.end) })
  }

  naps
}
