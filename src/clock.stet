// Days, times and lengths of time, and how people write them.

pub const day_minutes = 24 * 60
const half_day = day_minutes / 2

// A time in one night, in minutes since the noon before it, so that midnight needs no special case.
pub type Minute = Int where 0 <= it <= day_minutes

// A length of time, in minutes.
pub type Length = Int where 0 <= it <= day_minutes

// The minutes from `start` up to, but not including, `end`.
pub data Span { start: Minute, end: Minute } where start < end

pub fn Span.length(self) -> Length { @end - @start }

pub fn Span.covers(self, minute: Int) -> Bool { @start <= minute < @end }

pub fn Span.overlaps(self, other: Span) -> Bool { @start < other.end and other.start < @end }

// The part of this span that's inside `other`, if any.
pub fn Span.within(self, other: Span) -> Span? {
  if not @overlaps(other) { return none }
  Span { start: max(@start, other.start), end: min(@end, other.end) }
}

pub fn Span.text(self) -> Text { "{time_text(@start)}-{time_text(@end)}" }

// The times from one noon to the next at which something is so, earliest first.
pub fn spans_where(is_so: fn(Minute) -> Bool) -> List<Span> {
  claim every minute in 0..day_minutes { is_so(minute) == result.any(span => span.covers(minute)) }

  var spans = List<Span>(), since: Minute = 0
  for minute in 0..day_minutes {
    invariant since <= minute and every span in spans { span.end <= since }
    invariant every earlier in since..minute { is_so(earlier) }
    invariant every earlier in 0..since {
      is_so(earlier) == spans.any(span => span.covers(earlier))
    }

    if is_so(minute) { continue }
    if since < minute { spans.push(Span { start: since, end: minute }) }
    since = minute + 1
  }

  if since < day_minutes { spans.push(Span { start: since, end: day_minutes }) }
  spans
}

// A night is named for the day on which it begins.
pub table Day | title: Str {
  monday      | "Monday"
  tuesday     | "Tuesday"
  wednesday   | "Wednesday"
  thursday    | "Thursday"
  friday      | "Friday"
  saturday    | "Saturday"
  sunday      | "Sunday"
}

pub fn Day.short_title(self) -> Text { @title[..3] }

pub fn Day.plus(self, days: Size) -> Day { Day.all[(Int(self) + days) % 7] }

// Reads "mon", "tues" or "wednesday". All of this module's readers take lower case.
pub fn parse_day(word: Str) -> Day? {
  if word.size < 3 { return none }
  Day.all[try Day.all.find_where(day => day.name.starts_with(word))]
}

// Reads "wed", "daily", or a range such as "mon-fri" or "sat-tue".
pub fn parse_days(word: Str) -> List<Day>? {
  if word == "daily" { return Day.all.map(day => day) }
  (from, to) = word.cut('-')
  first = try parse_day(from)
  last = try parse_day(to else from)
  List.filled_by((Int(last) - Int(first)).floor_mod(7) + 1, offset => first.plus(offset))
}

// Reads "7pm", "7:30pm", "19:30", "noon" or "midnight". Noon is minute 0. It refuses "7:30", which
// people write for both morning and evening.
pub fn parse_time(word: Str) -> Minute? {
  if word == "noon" { return 0 }
  if word == "midnight" { return half_day }
  if word.strip_suffix("pm") is some(digits) { return parse_twelve_hour(digits) }
  if word.strip_suffix("am") is some(digits) { return half_day + try parse_twelve_hour(digits) }

  (hours, minutes) = word.cut(':')
  hour = try parse_two_digits(hours, below: 24)
  (hour + 12) % 24 * 60 + try parse_two_digits(try minutes, below: 60)
}

// Whether this is a time such as "10:30", which both the 12-hour and the 24-hour clock have.
pub fn is_on_both_clocks(word: Str) -> Bool {
  is_24_hour(word) and word.cut(':').0 is "10" | "11" | "12"
}

pub fn is_24_hour(word: Str) -> Bool {
  parse_time(word) is not none and not word.bytes.any(byte => byte.is_letter())
}

fn parse_twelve_hour(text: Str) -> Minute? {
  (hours, minutes) = text.cut(':')
  hour = try parse_count(hours)
  if hour < 1 or hour > 12 { return none }
  hour % 12 * 60 + try parse_two_digits(minutes else "00", below: 60)
}

fn parse_two_digits(text: Str, below: Int) -> Int? {
  number = try parse_count(text)
  if text.size == 2 and number < below { number } else { none }
}

fn parse_count(digits: Str) -> Length? { Length.of(try digits.parse_digits(10)) }

// Reads two times, such as "9pm-7am".
pub fn parse_times(word: Str) -> (Minute, Minute)? {
  (from, to) = word.cut('-')
  (try parse_time(from), try parse_time(try to))
}

// Reads two times that lie between one noon and the next.
pub fn parse_span(word: Str) -> Span? {
  (start, until) = try parse_times(word)
  end = if until == 0 { day_minutes } else { until }
  if start < end { Span { start, end } } else { none }
}

// Reads "20m", "20min", "2h", "1h30" or "1h30m".
pub fn parse_length(word: Str) -> Length? {
  minutes = word.strip_suffix("min") else word.strip_suffix("m")
  (hours, some(rest)) = (minutes else word).cut('h') else return parse_count(try minutes)
  extra = if word.ends_with("h") and rest.is_empty() { 0 } else { try parse_count(rest) }
  Length.of((try parse_count(hours)) * 60 + extra)
}

pub fn time_text(time: Minute) -> Text {
  if time % day_minutes == 0 { return "noon" }
  if time == half_day { return "midnight" }
  hour = (time / 60 + 11) % 12 + 1
  suffix = if time < half_day { "pm" } else { "am" }
  if time % 60 == 0 { "{hour}{suffix}" } else { "{hour}:{(time % 60).zero_pad(2)}{suffix}" }
}

pub fn length_text(length: Length) -> Text {
  if length < 60 { return "{length}m" }
  if length % 60 == 0 { "{length / 60}h" } else { "{length / 60}h{(length % 60).zero_pad(2)}" }
}
