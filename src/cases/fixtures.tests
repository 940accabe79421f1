// What the cases in this folder share. Each file here runs the real main on one subject.
import server/scenarios { CommandResult, run_command }
import ../clock { Day }
import ../main { with_tool }

pub const ana_and_ben = "parent Ana\nfeeds breast\nparent Ben\nfeeds bottle\n"
pub const split_night = "night 9pm-7am\nfeeding takes 20m\n"

pub const keep_one_all_week =
  "- Keep 1 more bottle in the house on Mon, Tue, Wed, Thu, Fri, Sat, Sun."

pub const woken_reminder =
  "- Woken to nurse? Go back to bed when the baby has fed. Whoever is on duty does the rest."

// One night's part of a sheet.
pub data Block { bottles: Text, rows: List<Text> }

pub fn night(bottles: Str, rows: [Text]) -> Block { Block { bottles, rows } }

// A whole sheet for a week. `nights` start over if there are too few, and `last` are the reminders
// after the four that every sheet has.
pub fn sheet(
  title: Str,
  nights: [Block],
  figures: [Text],
  last: [Text],
  first_day: Day = :monday,
) -> Text {
  var text = "WHO HAS THE BABY, {title}\n\n"
  for index in 0..7 {
    Block { bottles, rows } = nights[index % nights.size]
    margin: List<Text> = ["{first_day.plus(index).title} night", bottles]
    for line, row in rows { text += "{(margin.get(line) else "").pad_end(17)}{row}\n" }

    text += "\n"
  }

  text + """
    LIKELY LONGEST SLEEP
    {figures.join("\n")}

    REMEMBER
    - Feed the baby when the baby is hungry, whatever this sheet says.
    - On duty? Sleep when the baby does. Off duty? Sleep out of earshot.
    - Don't wake anyone just to hand over, and finish any feeding that you start.
    - Leaving the house? First make sure that someone at home can hear the baby.
    {last.join("\n")}

    """
}

pub fn expect_sheet(input: Str, stdout: Text) {
  with_tool(() => { expect run_command("", input) == CommandResult { stdout } })
}

pub const two_logs = "log 10:50pm, 2:20am, 5:30am\nlog 10:30pm, 1:40am, 4:30am\n"

// How Ana, and Ben who takes 20m to fall asleep, split a night with those logs.
pub fn ana_until_two() -> Block {
  night("2 bottles", [
    "Ana  ON DUTY 9pm-2am",
    "Ben  ON DUTY 2am-7am",
    "Ana  best sleep about 2:25am-7am",
    "Ben  best sleep about 9:20pm-2:20am",
  ])
}

pub fn ben_until_two() -> Block {
  night("2 bottles", [
    "Ben  ON DUTY 9pm-2am",
    "Ana  ON DUTY 2am-7am",
    "Ana  best sleep about 9:15pm-2:20am",
    "Ben  best sleep about 2:30am-7am",
  ])
}
