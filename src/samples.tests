// Short ways to write the values that tests need.
import ./clock { Day, Minute, Span }
import ./family_file
import ./duty { Night }
import ./rota { Post, Rota }
import ./household { Feeds, Need, Person, Waking, WeeklyHours }

pub fn at(time: Str) -> Minute { clock.parse_time(time) else panic("not a time") }

pub fn span(times: Str) -> Span { clock.parse_span(times) else panic("not a span") }

pub fn weekly(day: Day, from: Str, until: Str) -> WeeklyHours {
  WeeklyHours(day, at(from), at(until))
}

pub fn parent(name: Str, feeds: Feeds) -> Person { Person { name, role: :parent, feeds } }

pub fn waking(times: Str, need: Need = :feed) -> Waking { Waking { span: span(times), need } }

// Monday night, from 8pm to 8am, for the family that these lines describe. A ";" ends a line.
pub fn monday(lines: Str) -> Night {
  Night(family_file.parse("night 8pm-8am\n" + lines.replace(";", "\n")), :monday)
}

// A rota from 8pm, given each carer and the time at which they finish.
pub fn shifts(ends: [(Size, Str)]) -> Rota {
  var rota = Rota(at("8pm"))
  for (carer, until) in ends { rota.extend(Post { carer }, at(until)) }
  rota
}

// The same rota, with a settling shift at `times` in which `carer` wakes `woken`.
pub fn settling(rota: Rota, times: Str, carer: Size, woken: Size) -> Rota {
  rota.reassigned(span(times), Post { carer, wakes: woken })
}
