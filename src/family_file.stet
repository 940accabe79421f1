// Reads the file in which a family describes itself. example.txt shows every kind of line.
import unicode
import ./clock { Day, Span }
import ./household { Delivery, FeedingLength, Household, Log, Person, Pumping, Role }
import ./wording { Mistake }

// What the lines so far have said.
type Draft {
  hours: Span? = none,
  first_day: Day = :monday,
  people: List<Person> = [],
  bottles_on_hand: u32 = 0,
  deliveries: List<Delivery> = [],
  logs: List<(Int, Log)> = [],  // Each with its line number.
  feeding_takes: FeedingLength? = none,

  // The lines that may appear only once: whom each was about, if anyone, and its first word.
  seen: Set<(Text, Keyword)> = Set(),
}

// What a kind of line is about.
type Subject =
  | family
  | logged_night
  | new_person(Role)
  | anyone      // The person who was named last.
  | only(Role)  // The same, if they have this role.

// The word that begins each kind of line, and all that decides where the line may stand. `usage`
// shows how it's written, for when it's missing or written some other way.
table Keyword | subject: Subject     | may_repeat: Bool | usage: Str {
  night       | :family              | false            | "night 7pm-8am"
  week        | :family              | false            | "week starts Mon"
  bottles     | :family              | false            | "bottles 5\" or \"bottles 2 more Thu"
  parent      | :new_person(:parent) | true             | "parent Ana"
  helper      | :new_person(:helper) | true             | "helper Jo"
  feeds       | :anyone              | false            | "feeds breast, bottle"
  sleeps      | :anyone              | false            | "sleeps 9pm-8am"
  falls       | :anyone              | false            | "falls asleep in 20m"
  pumps       | :anyone              | false            | "pumps 20m after 5h"
  naps        | :only(:parent)       | false            | "naps 90m\" or \"naps none"
  works       | :anyone              | true             | "works Mon-Fri 7am-6pm"
  off         | :only(:parent)       | true             | "off Wed"
  visits      | :only(:helper)       | true             | "visits Wed 7pm-8am"
  feeding     | :family              | false            | "feeding takes 20m"
  log         | :logged_night        | true             | "log 11pm, 2:15am"
}

fn unknown_keyword(word: Str) -> Mistake {
  names = Keyword.all.map(keyword => keyword.name)
  wording.expected("{names[..names.size - 1].join(", ")} or {names[names.size - 1]}", word)
}

fn unreadable(keyword: Keyword) -> Mistake {
  Mistake { message: "write this line like \"{keyword.usage}\"" }
}

fn wrong_role(role: Role, keyword: Keyword) -> Mistake {
  article = if keyword.name[0] is 'a' | 'e' | 'i' | 'o' | 'u' { "an" } else { "a" }
  Mistake { message: "a {role.name} can't have {article} \"{keyword.name}\" line" }
}

fn missing(what: Str, keyword: Keyword) -> Mistake {
  Mistake { message: "say {what}, in a line like \"{keyword.usage}\"" }
}

// Some editors start a new line at each of these, so what follows doesn't look like a comment.
fn hides_a_line(comment: Str) -> Bool {
  ["\r", "\u{b}", "\u{c}", "\u{85}", "\u{2028}", "\u{2029}"].any(line_break => {
    comment.cut_text(line_break).1 is some(rest) and not rest.is_blank()
  })
}

pub fn parse(text: Str) -> Household {
  var draft = Draft {}
  for index, whole_line in text.trim_prefix("\u{feff}").lines() {
    (before_comment, comment) = whole_line.cut('#')
    if comment is some(ignored) and hides_a_line(ignored) {
      message = "text follows an unusual line break in this comment, so retype the break"
      fail Mistake { message, line: index + 1 }
    }

    line = before_comment.trim()
    first_word = line.words().first() else continue
    draft.add_line(index + 1, first_word.lower_ascii(), line[first_word.size..].trim()) catch e {
      fail Mistake { ..e, line: index + 1 }
    }
  }

  draft.finish()
}

fn Draft.add_line(edit self, number: Int, first_word: Str, rest: Str) {
  known = Keyword.from_name(first_word)
  if known?.subject is not some(:new_person(_)) { wording.check_times(rest) }
  keyword = known else fail unknown_keyword(first_word)
  match keyword.subject {
    :family => @add_setting(keyword, rest)
    :logged_night => @logs.push((number, wording.log(rest)))
    :new_person(role) => @add_person(rest, role)
    :anyone | :only(_) => {
      edit person = @people.last()
        else fail Mistake { message: "this line has to come after a parent or helper line" }
      if keyword.subject is :only(role) and role != person.role {
        fail wrong_role(person.role, keyword)
      }

      describe(edit person, keyword, rest)
      @count_line(person.name, keyword)
    }
  }
}

// Refuses a second line of this kind about the same person, or the family, unless it may repeat.
fn Draft.count_line(edit self, about: Str, keyword: Keyword) {
  if not keyword.may_repeat and not @seen.add((about, keyword)) {
    fail Mistake { message: "an earlier \"{keyword.name}\" line already says this" }
  }
}

fn Draft.add_setting(edit self, keyword: Keyword, rest: Str) {
  words = wording.words(rest.replace(",", " "))
  match (keyword, words[..]) {
    (:night, [hours]) => @hours = wording.span(hours)
    (:week, ["starts", day]) => {
      @first_day = clock.parse_day(day) else fail wording.expected("a day such as Mon", day)
    }
    (:bottles, [count]) => @bottles_on_hand = wording.bottles(count)
    (:bottles, [count, "more", _, ..]) => {
      bottles = wording.bottles(count)
      for day in wording.days(words[2..]) { @deliveries.push(Delivery { day, bottles }) }
      return  // Unlike the bottles on hand, these may be given again.
    }
    (:feeding, ["takes", length]) => {
      @feeding_takes = FeedingLength.of(wording.length(length)) else fail unreadable(keyword)
    }
    else => fail unreadable(keyword)
  }

  @count_line("", keyword)
}

fn Draft.add_person(edit self, name: Str, role: Role) {
  if name.is_empty() or name.char_list().any(char => char.is_unsafe_to_print()) {
    fail wording.expected("a name", name)
  }

  if @people.any(other => unicode.name_key(other.name) == unicode.name_key(name)) {
    fail Mistake { message: "there's already someone called {name}" }
  }

  // `finish` insists on a "feeds" line, which replaces this guess.
  @people.push(Person { name, role, feeds: :bottle })
}

fn describe(edit person: Person, keyword: Keyword, rest: Str) {
  match (keyword, wording.words(rest)[..]) {
    (:feeds, _) => person.feeds = wording.feeds(rest)
    (:sleeps, [hours]) => person.bed = wording.span(hours)
    (:falls, ["asleep", "in", length]) => person.falls_asleep_in = wording.length(length)
    (:pumps, [session, "after", wait]) => {
      length = wording.length(session)
      gap = wording.length(wait)
      if length == 0 or gap == 0 { fail unreadable(keyword) }
      person.pumping = Pumping { length, gap }
    }
    (:naps, ["none"]) => person.longest_nap = 0
    (:naps, [length]) => person.longest_nap = wording.length(length)
    (:works, _) => person.work.append(wording.weekly_hours(rest))
    (:off, _) => {
      days = wording.days(wording.words(rest.replace(",", " ")))
      if days.is_empty() { fail unreadable(keyword) }
      for day in days { person.nights_off.push_unique(day) }
    }
    (:visits, _) => person.visits.append(wording.weekly_hours(rest))
    else => fail unreadable(keyword)
  }
}

fn Draft.finish(self) -> Household {
  hours = @hours else fail missing("which hours to plan", :night)
  if not @people.any(person => person.role == :parent) {
    fail missing("who the parents are", :parent)
  }

  for person in @people {
    if not @seen.has((person.name, :feeds)) {
      fail missing("how {person.name} can feed the baby", :feeds)
    }

    if person.role == :helper and person.visits.is_empty() {
      fail missing("when {person.name} is here", :visits)
    }
  }

  if @logs.is_empty() { fail missing("when the baby woke on a recent night", :log) }

  for (line, log) in @logs {
    if log.first_where(waking => not hours.covers(waking.span.start)) is some(stray) {
      time = clock.time_text(stray.span.start)
      fail Mistake { message: "the waking at {time} is outside the night, {hours.text()}", line }
    }
  }

  Household {
    hours,
    first_day: @first_day,
    people: @people,
    bottles_on_hand: @bottles_on_hand,
    deliveries: @deliveries,
    logs: @logs.map(((_, log)) => log),
    feeding_takes: @feeding_takes,
  }
}
