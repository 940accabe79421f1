// Reads the file in which a family describes itself. example.txt shows every kind of line.
import unicode
import ./clock { Day, Span }
import ./household { Delivery, FeedingLength, Household, Log, Person, Pumping, Role }
import ./wording { Mistake }

// What the lines so far have said.
type Draft {
  hours: Span? = none,
  first_day: Day = :monday,
  people: List<Person> = [],
  bottles_on_hand: u32 = 0,
  deliveries: List<Delivery> = [],
  logs: List<(Int, Log)> = [],  // Each with its line number.
  feeding_takes: FeedingLength? = none,

  // The lines that may appear only once: whom each was about, if anyone, and its first word.
  seen: Set<(Text, Text)> = Set(),
}

// How each kind of line is written, for when it's written some other way.
table usage(keyword: Str) -> Str? {
  "night"   => "night 7pm-8am"
  "week"    => "week starts Mon"
  "bottles" => "bottles 5\" or \"bottles 2 more Thu"
  "feeding" => "feeding takes 20m"
  "sleeps"  => "sleeps 9pm-8am"
  "falls"   => "falls asleep in 20m"
  "pumps"   => "pumps 20m after 5h"
  "naps"    => "naps 90m\" or \"naps none"
  "off"     => "off Wed"
  else      => none
}

fn unreadable(keyword: Str) -> Mistake {
  if usage(keyword) is some(example) {
    return Mistake { message: "write this line like \"{example}\"" }
  }

  about_people = "parent, helper, feeds, sleeps, falls, pumps, naps, works, off, visits"
  wording.expected("night, week, bottles, {about_people}, feeding or log", keyword)
}

// Some editors start a new line at each of these, so what follows doesn't look like a comment.
fn hides_a_line(comment: Str) -> Bool {
  ["\r", "\u{b}", "\u{c}", "\u{85}", "\u{2028}", "\u{2029}"].any(line_break => {
    comment.cut_text(line_break).1 is some(rest) and not rest.is_blank()
  })
}

pub fn parse(text: Str) -> Household {
  var draft = Draft {}
  for index, whole_line in text.trim_prefix("\u{feff}").lines() {
    (before_comment, comment) = whole_line.cut('#')
    if comment is some(ignored) and hides_a_line(ignored) {
      message = "text follows an unusual line break in this comment, so retype the break"
      fail Mistake { message, line: index + 1 }
    }

    line = before_comment.trim()
    first_word = line.words().first() else continue
    draft.add_line(index + 1, first_word.lower_ascii(), line[first_word.size..].trim()) catch e {
      fail Mistake { ..e, line: index + 1 }
    }
  }

  draft.finish()
}

fn Draft.add_line(edit self, number: Int, keyword: Str, rest: Str) {
  if keyword is not "parent" | "helper" { wording.check_times(rest) }
  match keyword {
    "parent" => @add_person(rest, :parent)
    "helper" => @add_person(rest, :helper)
    "log" => @logs.push((number, wording.log(rest)))
    "feeds" | "sleeps" | "falls" | "pumps" | "naps" | "works" | "off" | "visits" => {
      edit person = @people.last()
        else fail Mistake { message: "this line has to come after a parent or helper line" }
      describe(edit person, keyword, rest)
      if keyword is not "works" | "off" | "visits" { @say_once(person.name, keyword) }
    }
    else => @add_setting(keyword, rest)
  }
}

fn Draft.say_once(edit self, about: Str, keyword: Str) {
  if not @seen.add((about, keyword)) {
    fail Mistake { message: "an earlier \"{keyword}\" line already says this" }
  }
}

fn Draft.add_setting(edit self, keyword: Str, rest: Str) {
  words = wording.words(rest.replace(",", " "))
  match (keyword, words[..]) {
    ("night", [hours]) => @hours = wording.span(hours)
    ("week", ["starts", day]) => {
      @first_day = clock.parse_day(day) else fail wording.expected("a day such as Mon", day)
    }
    ("bottles", [count]) => @bottles_on_hand = wording.bottles(count)
    ("bottles", [count, "more", _, ..]) => {
      bottles = wording.bottles(count)
      for day in wording.days(words[2..]) { @deliveries.push(Delivery { day, bottles }) }
      return
    }
    ("feeding", ["takes", length]) => {
      @feeding_takes = FeedingLength.of(wording.length(length)) else fail unreadable(keyword)
    }
    else => fail unreadable(keyword)
  }

  @say_once("", keyword)
}

fn Draft.add_person(edit self, name: Str, role: Role) {
  if name.is_empty() or name.char_list().any(char => char.is_unsafe_to_print()) {
    fail wording.expected("a name", name)
  }

  if @people.any(other => unicode.name_key(other.name) == unicode.name_key(name)) {
    fail Mistake { message: "there's already someone called {name}" }
  }

  // `finish` insists on a "feeds" line, which replaces this guess.
  @people.push(Person { name, role, feeds: :bottle })
}

fn describe(edit person: Person, keyword: Str, rest: Str) {
  match (keyword, wording.words(rest)[..]) {
    ("feeds", _) => person.feeds = wording.feeds(rest)
    ("sleeps", [hours]) => person.bed = wording.span(hours)
    ("falls", ["asleep", "in", length]) => person.falls_asleep_in = wording.length(length)
    ("pumps", [session, "after", wait]) => {
      length = wording.length(session)
      gap = wording.length(wait)
      if length == 0 or gap == 0 { fail unreadable(keyword) }
      person.pumping = Pumping { length, gap }
    }
    ("naps", _) | ("visits", _) if (keyword == "naps") != (person.role == :parent) => {
      fail Mistake { message: "a {person.role.name} can't have a \"{keyword}\" line" }
    }
    ("off", _) if person.role == :helper => {
      fail Mistake { message: "a helper can't have an \"off\" line" }
    }
    ("naps", ["none"]) => person.longest_nap = 0
    ("naps", [length]) => person.longest_nap = wording.length(length)
    ("works", _) => person.work.append(wording.weekly_hours(rest))
    ("off", _) => {
      days = wording.days(wording.words(rest.replace(",", " ")))
      if days.is_empty() { fail unreadable(keyword) }
      for day in days { person.nights_off.push_unique(day) }
    }
    ("visits", _) => person.visits.append(wording.weekly_hours(rest))
    else => fail unreadable(keyword)
  }
}

fn missing(what: Str, example: Str) -> Mistake {
  Mistake { message: "say {what}, in a line like \"{example}\"" }
}

fn Draft.finish(self) -> Household {
  hours = @hours else fail missing("which hours to plan", "night 7pm-8am")
  if not @people.any(person => person.role == :parent) {
    fail missing("who the parents are", "parent Ana")
  }

  for person in @people {
    if not @seen.has((person.name, "feeds")) {
      fail missing("how {person.name} can feed the baby", "feeds breast, bottle")
    }

    if person.role == :helper and person.visits.is_empty() {
      fail missing("when {person.name} is here", "visits Wed 7pm-8am")
    }
  }

  if @logs.is_empty() {
    fail missing("when the baby woke on a recent night", "log 11pm, 2:15am")
  }

  for (line, log) in @logs {
    if log.first_where(waking => not hours.covers(waking.span.start)) is some(stray) {
      time = clock.time_text(stray.span.start)
      fail Mistake { message: "the waking at {time} is outside the night, {hours.text()}", line }
    }
  }

  Household {
    hours,
    first_day: @first_day,
    people: @people,
    bottles_on_hand: @bottles_on_hand,
    deliveries: @deliveries,
    logs: @logs.map(((_, log)) => log),
    feeding_takes: @feeding_takes,
  }
}
