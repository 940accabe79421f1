// Short ways to write the values that tests need.
import ./clock { Day, Minute, Span }
import ./household { Feeds, Need, Person, Waking, WeeklyHours }

pub fn at(time: Str) -> Minute { clock.parse_time(time) else panic("not a time") }

pub fn span(times: Str) -> Span { clock.parse_span(times) else panic("not a span") }

pub fn weekly(day: Day, from: Str, until: Str) -> WeeklyHours {
  WeeklyHours(day, at(from), at(until))
}

pub fn parent(name: Str, feeds: Feeds) -> Person { Person { name, role: :parent, feeds } }

pub fn waking(times: Str, need: Need = :feed) -> Waking { Waking { span: span(times), need } }
