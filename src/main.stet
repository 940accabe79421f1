// nights [FILE]
//
// Reads a family's file, and prints a plan for its week of nights.
import cli
import io
import system
import ./clock
import ./fallback { Uncovered }
import ./family_file
import ./giving_way { TooFewBottles }
import ./last_check
import ./poster
import ./week
import ./wording { Mistake }

const example_file: [u8] = embed "../example.txt"

// Divides a week of night duty with a newborn, so that each parent gets an unbroken stretch of
// sleep. To begin, save the output of --example in a file, and change it to fit your family.
data Options {
  file: cli.File?,  // your family's file (standard input if left out)
  example: Bool,    // print a file to start from
} where not (example and file is not none), "--example takes no FILE"

Options is cli.Cli { file as "FILE" }

// No sheet is ever made of a week that hasn't passed the check.
claim before poster.text(family, planned) { last_check.is_sound(family, planned) }

const no_safe_plan: u8 = 1
const bad_input: u8 = 2
const output_lost: u8 = 3

fn read_plan(file: cli.File?) -> Text {
  bytes = io.reader_or_stdin(file?.path()).read_all()
  text = bytes.utf8() else fail Mistake { message: "save the file as plain text, in UTF-8" }
  family = family_file.parse(text)
  poster.text(family, week.plan(family))
}

fn mistake_text(mistake: Mistake) -> Text {
  if mistake.line is some(line) { "line {line}: {mistake.message}" } else { mistake.message }
}

fn uncovered_text(gap: Uncovered) -> Text {
  moment = "at {clock.time_text(gap.minute)} on {gap.day.title} night"
  match gap.obstacle {
    :nobody_home => "nobody is home {moment}"
    :waking =>
      "nobody who is home {moment} can both give what the log needs then and stay to finish"
  }
}

fn shortage_text(shortage: TooFewBottles) -> Text {
  needed = shortage.needed.with_noun("bottle", "bottles")
  "by {shortage.day.title} night you need {needed} in all, and have {shortage.available}"
}

fn report(exit_code: u8, message: Str) -> u8 {
  io.report(exit_code, "nights: {system.unquoted_line(message)}")
}

fn print(output: [u8]) -> u8 {
  io.with_stdout(add => add(output)) catch e {
    return report(output_lost, "the output is incomplete: {e.text()}")
  }

  0
}

fn main() -> u8 {
  options = cli.read<Options>("nights") catch e { return cli.report(e) }
  if options.example { return print(example_file) }

  plan = read_plan(options.file) catch e {
    return match e {
      io.Error(error) => report(bad_input, "{error}")
      Mistake(mistake) => report(bad_input, mistake_text(mistake))
      Uncovered(gap) => report(no_safe_plan, "no safe plan: {uncovered_text(gap)}")
      TooFewBottles(shortage) => report(no_safe_plan, "no safe plan: {shortage_text(shortage)}")
    }
  }

  print(plan)
}
