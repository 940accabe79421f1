// Reads the phrases that the lines of a family's file are made of.
import ./clock { Length, Minute, Span, day_minutes }
import ./household { Feeds, Log, Need, Waking, WeeklyHours }

// Something that the family has to correct in its file.
pub data Mistake { message: Text, line: Int? = none }

// How long a waking is taken to last if the log doesn't say.
const usual_waking = 30

// Splits a phrase into lower-case words, keeping "9 pm - 7 am" together as "9pm-7am".
pub fn words(phrase: Str) -> List<Text> {
  var found = List<Text>()
  for word in phrase.lower_ascii().replace("–", "-").words() {
    joins = word is "am" | "pm" or ["-", "am-", "pm-"].any(start => word.starts_with(start))
    if edit found.last() is some(last) and (joins or last.ends_with("-")) {
      last.add(word)
    } else {
      found.push(word)
    }
  }

  found
}

pub fn expected(what: Str, found: Str) -> Mistake {
  Mistake { message: "expected {what}, but found \"{found}\"" }
}

// "10:30" is taken as a 24-hour time only beside one that can't be anything else, such as "22:00".
pub fn check_times(phrase: Str) {
  parts = words(phrase.replace(",", " ").replace("–", " ").replace("-", " "))
  if parts.any(part => clock.is_24_hour(part) and not clock.is_on_both_clocks(part)) { return }
  if parts.first_where(part => clock.is_on_both_clocks(part)) is some(unclear) {
    fail Mistake { message: "{unclear} could be day or night, so add am or pm" }
  }
}

pub fn length(word: Str) -> Length {
  clock.parse_length(word) else fail expected("a length of up to 24h, such as 20m or 1h30", word)
}

pub fn span(word: Str) -> Span {
  clock.parse_span(word) else fail expected("hours that don't cross noon, such as 9pm-7am", word)
}

// Reads days and ranges of them, which may overlap.
pub fn days(parts: [Text]) -> Set<clock.Day> {
  Set.of(parts.flat_map(part => {
    clock.parse_days(part) else fail expected("days such as Wed, Mon-Fri or daily", part)
  }))
}

pub fn bottles(word: Str) -> u32 {
  what = "a whole number of bottles"
  u32.of(word.parse_digits(10) else fail expected(what, word)) else fail expected(what, word)
}

// Reads "Mon-Wed, Fri 9am-5pm".
pub fn weekly_hours(phrase: Str) -> List<WeeklyHours> {
  var parts = words(phrase.replace(",", " "))
  what = "days and hours, such as Mon-Fri 8am-5:30pm"
  (from, until) = clock.parse_times(parts.pop() else "") else fail expected(what, phrase)
  if parts.is_empty() { fail expected(what, phrase) }
  days(parts).map(day => WeeklyHours(day, from, until))
}

pub fn feeds(phrase: Str) -> Feeds {
  match words(phrase.replace(",", " ")).filter(word => word != "and").sorted() {
    ["breast"] => :breast
    ["bottle"] => :bottle
    ["bottle", "breast"] => :both
    else => fail expected("breast, bottle or both of those words", phrase)
  }
}

data Entry { start: Minute, length: Length? = none, need: Need? = none }

// Reads "2:15am", and then a length and a need, in either order, if they're there.
fn entry(phrase: Str) -> Entry {
  parts = words(phrase)
  start = clock.parse_time(parts.first() else "")
    else fail expected("a time such as 2:15am or 02:15", phrase.trim())

  var found = Entry { start }
  for word in parts[1..] {
    if found.need is none and Need.all.find_where(need => need.word == word) is some(index) {
      found.need = Need.all[index]
    } else if found.length is none and clock.parse_length(word) is some(minutes) and minutes > 0 {
      found.length = minutes
    } else {
      fail expected("a length such as 20m, or one of breast-only, bottle-only and settle", word)
    }
  }

  found
}

// Reads one night's wakings, in any order, such as "11pm 25m, 2:15am, 4am 10m settle".
pub fn log(phrase: Str) -> Log {
  if words(phrase) is ["none"] { return [] }
  entries =
    phrase.trim_suffix(",").split(',').map(part => entry(part)).sorted_by(each => each.start)

  var wakings = List<Waking>()
  for index, Entry { start, length: minutes, need } in entries {
    next = entries.get(index + 1)?.start else day_minutes
    end = start + (minutes else min(usual_waking, next - start))
    if end == start or end > next {
      limit = if next == day_minutes { "noon" } else { "the one at {clock.time_text(next)}" }
      fail Mistake { message: "the waking at {clock.time_text(start)} runs into {limit}" }
    }

    wakings.push(Waking { span: Span { start, end }, need: need else :feed })
  }

  wakings
}
