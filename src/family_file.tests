import ./made_up
import ./samples { parent, span, waking, weekly }

const example: [u8] = embed "../example.txt"
const smallest = "night 8pm-8am\nlog 2am\nparent Ana\nfeeds breast\n"

fn complaint(text: Str) -> Text {
  _ = parse(text) catch e { return "{e.line else 0}: {e.message}" }
  "no complaint"
}

test "the smallest file gets the defaults" {
  expect parse(smallest) == Household {
    hours: span("8pm-8am"),
    people: [parent("Ana", :breast)],
    logs: [[waking("2am-2:30am")]],
  }
}

test "a file from another editor reads the same" {
  expect parse("\u{feff}" + smallest.replace("\n", "\r\n").replace(" ", "\t")) == parse(smallest)
}

test "capitals don't matter, except in a name" {
  expect parse("Night 8PM-8AM\nLOG 2AM\nParent Ana\nFeeds Breast") == parse(smallest)
}

test "bottles can arrive on a list of days" {
  family = parse(smallest + "bottles 2 more Tue, Thu-Fri\nbottles 1 more Tue")
  expect List.filled_by(7, night => family.bottles_by(night)) == [0, 3, 3, 5, 7, 7, 7]
}

test "the whole family's feedings take one length, which is given once, anywhere" {
  line = "feeding takes 20m\n"
  expect parse(smallest + line) == Household { ..parse(smallest), feeding_takes: 20 }
  expect parse(line + smallest) == parse(smallest + line)
  expect complaint(line + smallest + line) == "6: an earlier \"feeding\" line already says this"
}

test "a parent's nights off are written like other days, and each counts once" {
  family = parse(smallest + "off Wed\nOFF sat - Mon, Wednesday,Sun\nparent Ben\nfeeds bottle")
  expect family.people[0].nights_off == [:wednesday, :saturday, :sunday, :monday]
  expect family.people[1].nights_off.is_empty()
  expect parse(smallest + "off daily").people[0].nights_off.size == 7
}

test "only a parent has nights off" {
  expect complaint(smallest + "helper Jo\noff Wed") == "6: a helper can't have an \"off\" line"
  expect complaint("off Wed") == "1: this line has to come after a parent or helper line"
}

test "each line about a person is for a parent, a helper or both, and some may be repeated" {
  (line, refused_for, may_repeat) = each(
    ("feeds bottle", "", false),
    ("sleeps 10pm-6am", "", false),
    ("falls asleep in 5m", "", false),
    ("pumps 20m after 5h", "", false),
    ("naps 1h", "helper", false),
    ("works Mon 9am-5pm", "", true),
    ("off Wed", "helper", true),
    ("visits Sat 7pm-8am", "parent", true),
  )

  role = each("parent", "helper")
  keyword = line.cut(' ').0
  text = "{smallest}{role} Jo\n{line}\n{line}\n"
  if role == refused_for {
    article = if keyword == "off" { "an" } else { "a" }
    expect complaint(text) == "6: a {role} can't have {article} \"{keyword}\" line"
  } else if may_repeat {
    expect complaint(text).starts_with("0: say how Jo can feed")
  } else {
    expect complaint(text) == "7: an earlier \"{keyword}\" line already says this"
  }
}

test "a line that begins with an unknown word is told all the known ones" {
  about_people = "parent, helper, feeds, sleeps, falls, pumps, naps, works, off, visits"
  expect complaint("Baby Kit")
    == "1: expected night, week, bottles, {about_people}, feeding or log, but found \"baby\""
}

test "every kind of line in the example is read" {
  changed = example.utf8_lossy().replace("starts Mon", "starts Thu").replace("90m", "1h")
  family = parse(changed.replace("# off", "off"))
  expect family.first_day == :thursday and family.feeding_takes == 20
  expect family.bottles_by(0) == 6 and family.bottles_by(6) == 12
  expect family.logs.map(log => log.size) == [4, 5, 5, 5, 4]
  expect family.people[0] == Person {
    ..parent("Ana", :both),
    bed: span("10pm-7am"),
    falls_asleep_in: 20,
    longest_nap: 60,
    pumping: Pumping { length: 20, gap: 300 },
    nights_off: [:saturday],
  }

  expect family.people[1].work.size == 5
  expect family.people[2].name == "Grandma Jo"
  expect family.people[2].visits == [weekly(:wednesday, "7pm", "8am")]
}

test "a wrong line is named" {
  for (line, message) in [
    ("night 9pm-7am", "an earlier \"night\" line already says this"),
    ("feeds bottle", "an earlier \"feeds\" line already says this"),
    ("parent ANA", "there's already someone called ANA"),
    ("helper", "expected a name, but found \"\""),
    ("pumps 0m after 3h", "write this line like \"pumps 20m after 5h\""),
    ("pumps 20m after 0m", "write this line like \"pumps 20m after 5h\""),
    ("feeding takes 0m", "write this line like \"feeding takes 20m\""),
    ("feeding 20m", "write this line like \"feeding takes 20m\""),
    ("week starts soon", "expected a day such as Mon, but found \"soon\""),
    ("helper J\u{1b}o", "expected a name, but found \"J\u{1b}o\""),
    ("bottles 2 more", "write this line like \"bottles 5\" or \"bottles 2 more Thu\""),
    ("visits Wed 7pm-8am", "a parent can't have a \"visits\" line"),
    ("off", "write this line like \"off Wed\""),
    ("off ,", "write this line like \"off Wed\""),
    ("off Wed 9pm-2am", "expected days such as Wed, Mon-Fri or daily, but found \"9pm-2am\""),
    ("log 8am", "the waking at 8am is outside the night, 8pm-8am"),
  ] {
    expect complaint(smallest + line) == "5: {message}"
  }

  expect complaint("feeds bottle") == "1: this line has to come after a parent or helper line"
  expect complaint("baby Kit").starts_with("1: expected night, week,")
}

test "what's missing is asked for" {
  expect complaint("").starts_with("0: say which hours")
  expect complaint("night 8pm-8am").starts_with("0: say who the parents")
  expect complaint(smallest.replace("parent", "helper")).starts_with("0: say who the parents")
  expect complaint(smallest + "parent Ben").starts_with("0: say how Ben can feed")
  expect complaint(smallest + "helper Jo\nfeeds bottle").starts_with("0: say when Jo is here")
  expect complaint(smallest.replace("log 2am", "")).starts_with("0: say when the baby woke")
}

test "a damaged file is read or refused, without a panic" (position: u16, patch: Text) {
  cut = Int(position) % example.size
  _ = complaint(concat([example[..cut], patch, example[cut + 1..]]).utf8_lossy())
}

// Besides LF and CR LF, these are what Unicode says must end a line.
const unusual_breaks: List<Text> = ["\r", "\u{b}", "\u{c}", "\u{85}", "\u{2028}", "\u{2029}"]

test "whatever ends a line, the next is read, or else the file is refused there" {
  lines = example.utf8_lossy().lines().filter(line => not line.is_empty())
  meant = parse(lines.join("\n"))
  ending = each("", " # a note", "#") + each(unusual_breaks)
  for count in 1..lines.size {
    text = lines[..count].join("\n") + ending + lines[count..].join("\n")
    family = parse(text) catch e {
      expect e.line == count
      continue
    }

    expect family == meant
  }
}

test "a comment may hold anything but text after a line break" (before: Text, after: Text) {
  comment = "#{before}{each(unusual_breaks)}{after}".replace("\n", "")
  var has_broken = false, hides_text = false
  for char in comment.chars {
    if unusual_breaks.has("{char}") { has_broken = true }
    if has_broken and not "{char}".is_blank() { hides_text = true }
  }

  found = complaint("{smallest}{comment}{each("", "\n", "\r\n")}")
  expect if hides_text { found.starts_with("5: text follows") } else { found == "no complaint" }
}

test "a break at the end of a comment hides nothing" {
  ending = "# a note{each(unusual_breaks)}{each("", " \t", "\r", "\u{2028}\u{a0}")}\n"
  expect parse(smallest.replace("\n", ending)) == parse(smallest)
}

test "a time from 10:00 to 12:59 isn't guessed to be in the daytime" {
  unclear = "could be day or night, so add am or pm"
  expect complaint(smallest + "helper Jo\nfeeds bottle\nvisits Wed 6pm-10:30")
    == "7: 10:30 {unclear}"
  expect complaint(smallest + "sleeps 12:30-7am") == "5: 12:30 {unclear}"
  expect complaint(smallest + "works Mon 11:00-11:30pm") == "5: 11:00 {unclear}"
}

// How a time is written. `bare` is a 12-hour time whose am or pm was forgotten.
type Style = suffixed | bare | military

fn written(half_hours: Int, style: Style) -> Text {
  hour = half_hours / 2
  past = if half_hours % 2 == 0 { "00" } else { "30" }
  match style {
    :suffixed => written(half_hours, :bare) + if hour < 12 { "am" } else { "pm" }
    :bare => "{(hour + 11) % 12 + 1}:{past}"
    :military => "{hour.zero_pad(2)}:{past}"
  }
}

// Returns none if the file is refused.
fn read_with(line: Str, first: Str, second: Str) -> Household? {
  hours = if line.starts_with("night") { "" } else { "night noon-noon\n" }
  timed = line.replace("FIRST", first).replace("SECOND", second)
  parse("{hours}log none\nparent Ana\nfeeds breast\n{timed}") catch _ { none }
}

test "any two times on a line are read as they were meant, or refused if that's in doubt" {
  line = each(
    "night FIRST-SECOND",
    "sleeps FIRST - SECOND",
    "works Mon-Fri FIRST-SECOND",
    "helper Jo\nfeeds bottle\nvisits Wed, Sat FIRST-SECOND",
    "log FIRST 10m settle,SECOND",
  )

  for first in 0..48 {
    for second in 0..48 {
      for (one, other) in [(Style.bare, Style.bare), (:bare, :suffixed), (:suffixed, :bare)] {
        expect read_with(line, written(first, one), written(second, other)) is none
      }

      meant = read_with(line, written(first, :suffixed), written(second, :suffixed))
      is_in_doubt = [first, second].all(time => written(time, :military) == written(time, :bare))
      expect read_with(line, written(first, :military), written(second, :military))
        == if is_in_doubt { none } else { meant }
    }
  }
}

test "a night that's named twice on one line gets its bottles once" {
  expect parse(smallest + "bottles 1 more Mon-Fri, Wed").bottles_by(6) == 5
}

type Weekday = Int where 0 <= it <= 6

test "a line's bottles arrive once on each night that it names, and on no other" (
  first: (Weekday, Weekday),
  others: List<(Weekday, Weekday)>,
) {
  ranges = [first] + others
  names = ranges.map(((from, more)) => "{made_up.days[from]}-{made_up.days[(from + more) % 7]}")
  family = parse(smallest + "bottles 2 more {names.join(", ")}")

  var total = 0
  for night in 0..7 {
    if ranges.any(((from, more)) => (night + 7 - from) % 7 <= more) { total += 2 }
    expect family.bottles_by(night) == total
  }
}
