// How a family's file is read, and what's said of a mistake in it.
import server/scenarios { run_command }
import ../main { refusal, with_tool }
import ./fixtures { expect_sheet, night, sheet }

const with_ana = "night 9pm-7am\nparent Ana\nfeeds breast\n"

test "a file may have a byte order mark, CRLF, capitals and 24-hour times" with scenarios {
  family = """
    \u{feff}NIGHT 21:00 - 07:00 # our hours
    week starts Wednesday
    parent Ana
    Feeds Breast
    parent Ben
    feeds bottle
    works Wed 21:10-07:10
    log 01:30 40min
    log none

    """

  ana: List<Text> = ["Ana  ON DUTY 9pm-7am", "Ana  best sleep about 2:25am-7am"]
  var nights = List.filled(7, night("0 bottles", ana + ["Ben  best sleep about 9:15pm-7am"]))
  nights[0] = night("0 bottles", ana + ["Ben  likely no sleep in these hours"])

  figures: List<Text> = [
    "            Wed   Thu   Fri   Sat   Sun   Mon   Tue",
    "Ana         4h35  4h35  4h35  4h35  4h35  4h35  4h35",
    "  at worst  4h35  4h35  4h35  4h35  4h35  4h35  4h35",
    "Ben         0m    9h45  9h45  9h45  9h45  9h45  9h45",
    "  at worst  0m    9h45  9h45  9h45  9h45  9h45  9h45",
  ]

  title = "9pm-7am (tried against 2 logged nights)"
  last: List<Text> = ["- This plan sets aside 0 of the week's 0 bottles."]
  expect_sheet(
    family.replace("\n", "\r\n"),
    sheet(title, nights, figures, last, first_day: :wednesday),
  )
}

test "a time that could be day or night is refused" with scenarios {
  with_tool(() => {
    expect run_command("", input: "{with_ana}sleeps 10:30-7am\nlog 2am\n")
      == refusal(2, "line 4: 10:30 could be day or night, so add am or pm")
  })
}

test "wakings can't overlap" with scenarios {
  with_tool(() => {
    expect run_command("", input: "{with_ana}log 2am 40m, 2:25am\n")
      == refusal(2, "line 4: the waking at 2am runs into the one at 2:25am")
  })
}

test "a helper has no naps" with scenarios {
  with_tool(() => {
    jo = "helper Jo\nfeeds bottle\nvisits Wed 9pm-7am\n"
    expect run_command("", input: "{with_ana}{jo}naps 1h\nlog 2am\n")
      == refusal(2, "line 7: a helper can't have a \"naps\" line")
  })
}

test "a feeding can't take no time" with scenarios {
  with_tool(() => {
    family = "night 9pm-7am\nfeeding takes 0m\nparent Ana\nfeeds breast\nlog 2am\n"
    expect run_command("", input: family)
      == refusal(2, "line 2: write this line like \"feeding takes 20m\"")
  })
}

test "a night off is a parent's, and is a whole night" with scenarios {
  with_tool(() => {
    jo = "helper Jo\nfeeds bottle\nvisits daily 9pm-7am\n"
    expect run_command("", input: "{with_ana}{jo}off Wed\nlog 2am\n")
      == refusal(2, "line 7: a helper can't have an \"off\" line")
    expect run_command("", input: "{with_ana}parent Ben\nfeeds bottle\noff Wed 9pm-2am\nlog 2am\n")
      == refusal(2, "line 6: expected days such as Wed, Mon-Fri or daily, but found \"9pm-2am\"")
  })
}

test "a line doesn't vanish into the comment before it" with scenarios {
  with_tool(() => {
    ben = "parent Ben\nfeeds bottle # formula\u{2028}works daily 9pm-7am\n"
    family =
      "night 9pm-7am\nbottles 30\nparent Ana\nfeeds breast\n{ben}log 10:30pm, 1:30am, 4:45am\n"
    expect run_command("", input: family) == refusal(
      2,
      "line 6: text follows an unusual line break in this comment, so retype the break",
    )
  })
}
