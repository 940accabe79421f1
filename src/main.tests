// These tests run the real main on a simulated machine. They cover the command line and the exit
// codes, and the files in cases/ cover the plans, a subject at a time.
import server/scenarios { CommandResult, run_command, start_command, write_file }

pub const alone = "night 9pm-7am\nlog 2am\nparent Ana\n"

pub fn with_tool(scene: fn()) {
  scenarios.run(main, autostart: false, files: [("family.txt", alone + "feeds breast")], scene)
}

pub fn refusal(exit_code: u8, message: Str) -> CommandResult {
  CommandResult { exit_code, stderr: "nights: {message}\n" }
}

test "a file and standard input give the same plan" with scenarios {
  with_tool(() => {
    result = run_command("family.txt")
    expect result.exit_code == 0 and result.stderr == ""
    expect result.stdout.count("Ana  ON DUTY 9pm-7am") == 7
    expect result.stdout.contains("Ana  4h45  4h45  4h45  4h45  4h45  4h45  4h45\n")
    expect run_command("", input: alone + "feeds breast") == result
  })
}

test "without a safe plan, there's a reason and no plan" with scenarios {
  with_tool(() => {
    expect run_command("", input: alone + "feeds breast\nworks Thu 6am-2pm")
      == refusal(1, "no safe plan: nobody is home at 6am on Wednesday night")
    expect run_command("", input: alone + "feeds breast\nworks Thu 6:15am-2pm")
      == refusal(1, "no safe plan: nobody is home at 6:15am on Wednesday night")
    expect run_command("", input: alone + "feeds bottle\nbottles 3")
      == refusal(1, "no safe plan: by Wednesday night you need 4 bottles in all, and have 3")

    reason = "can both give what the log needs then and stay to finish"
    expect run_command("", input: alone + "feeds breast\nlog 3am bottle-only")
      == refusal(1, "no safe plan: nobody who is home at 3am on Monday night {reason}")
  })
}

test "input that can't be used" with scenarios {
  with_tool(() => {
    expect run_command("x") == refusal(2, "\"x\": no such file or folder")
    expect run_command("", input: alone + "falls asleep in 20")
      == refusal(2, "line 4: expected a length of up to 24h, such as 20m or 1h30, but found \"20\"")

    write_file("latin.txt", concat(["parent Zo", [u8(0xeb)]]))
    expect run_command("latin.txt") == refusal(2, "save the file as plain text, in UTF-8")
    expect run_command("--example family.txt").exit_code == 2
  })
}

test "help and the example" with scenarios {
  with_tool(() => {
    expect run_command("--help").stdout.contains("--example")
    expect run_command("--example") == CommandResult { stdout: example_file.utf8_lossy() }
  })
}

test "a reader that goes away ends the tool with 141" with scenarios {
  with_tool(() => {
    process = start_command("family.txt")
    process.close_output()
    expect process.wait_for_exit(1m) == 141
  })
}
