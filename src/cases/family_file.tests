// How a family's file is read, and what's said of a mistake in it.
import server/scenarios { run_command }
import ../main { refusal, with_tool }

test "a feeding can't take no time" with scenarios {
  with_tool(() => {
    family = "night 9pm-7am\nfeeding takes 0m\nparent Ana\nfeeds breast\nlog 2am\n"
    expect run_command("", input: family)
      == refusal(2, "line 2: write this line like \"feeding takes 20m\"")
  })
}

test "a night off is a parent's, and is a whole night" with scenarios {
  with_tool(() => {
    ana = "night 9pm-7am\nparent Ana\nfeeds breast\n"
    jo = "helper Jo\nfeeds bottle\nvisits daily 9pm-7am\n"
    expect run_command("", input: "{ana}{jo}off Wed\nlog 2am\n")
      == refusal(2, "line 7: a helper can't have an \"off\" line")
    expect run_command("", input: "{ana}parent Ben\nfeeds bottle\noff Wed 9pm-2am\nlog 2am\n")
      == refusal(2, "line 6: expected days such as Wed, Mon-Fri or daily, but found \"9pm-2am\"")
  })
}

test "a line doesn't vanish into the comment before it" with scenarios {
  with_tool(() => {
    ben = "parent Ben\nfeeds bottle # formula\u{2028}works daily 9pm-7am\n"
    family =
      "night 9pm-7am\nbottles 30\nparent Ana\nfeeds breast\n{ben}log 10:30pm, 1:30am, 4:45am\n"
    expect run_command("", input: family) == refusal(
      2,
      "line 6: text follows an unusual line break in this comment, so retype the break",
    )
  })
}
