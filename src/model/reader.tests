// Reads a night back from the printed sheet, for the model to live through.
import ../made_up { Period, days }
import ./living { BeforeBed, Printed }
import ./rules { Watch }

const punctuation = ascii_set("?,.")

fn number(digits: Str) -> Int { digits.to_int() else panic("not a number") }

fn minute_of(time: Str, noon: Int) -> Int {
  if time == "noon" { return noon }
  if time == "midnight" { return 24 * 60 }
  (hour, rest) = time[..time.size - 2].cut(':')
  (number(hour) % 12 + if time.ends_with("pm") { 12 } else { 24 }) * 60 + number(rest else "0")
}

fn period_after(label: Str, note: Str) -> Period? {
  (from, to) = (try note.strip_prefix(label)).cut(',').0.cut('-')
  Period { from: minute_of(from, noon: 12 * 60), to: minute_of(try to, noon: 36 * 60) }
}

fn read_before_bed(who: Int, reminders: Str) -> BeforeBed? {
  line = try reminders.lines().first_where(line => line.starts_with("- P{who}: off duty at "))
  words = line.words().list()
  times = [words[5], words[8], words[14]].map(
    word => minute_of(word.trim_chars(punctuation), noon: 12 * 60)
  )
  BeforeBed { bedtime: times[0], start: times[1], since: times[2] }
}

pub fn read_night(day: Int, block: Str, reminders: Str) -> Printed {
  lines = block.lines()
  var shifts = List<(Watch, Period)>(), naps = List<Period?>.filled(3, none)
  var notes = List.filled(3, List<Text>())
  for line in lines {
    row = line.cut_text("  P").1 else continue
    who = number(row[..1])
    note = row[1..].trim()
    if period_after("naps ", note) is some(nap) { naps[who] = nap }
    if period_after("ON DUTY ", note) is some(time) {
      nurse = note.cut_text(", wakes P").1.map(rest => number(rest.trim_suffix(" to nurse")))
      shifts.push((Watch { who, nurse }, time))
    } else {
      notes[who].push(note)
    }
  }

  before_bed = List.filled_by(3, who => read_before_bed(who, reminders))
  bottles = number(lines[1].cut(' ').0)
  keeps_one_more =
    reminders.lines().any(line => line.starts_with("- Keep 1 more") and line.contains(days[day]))
  Printed { day, bottles, keeps_one_more, shifts, naps, notes, before_bed }
}
