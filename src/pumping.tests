import ./samples { at, span }

// From 8pm to 8am, for 20m after 4h.
fn pumped(tasks: [Task], bedtime: Minute? = none) -> Text {
  routine = Pumping { length: 20, gap: 240 }
  found = sessions(Demands { routine, hours: span("8pm-8am"), tasks, bedtime })
  found.map(session => session.text()).join(" ")
}

fn nursing(times: Str) -> Task { Task { span: span(times), is_nursing: true } }

fn settling(times: Str) -> Task { Task { span: span(times), is_nursing: false } }

test "pumping comes around when the gap has passed" {
  expect pumped([]) == "midnight-12:20am 4:20am-4:40am"
}

test "nursing puts it off, and other care doesn't" {
  expect pumped([nursing("11pm-11:30pm")]) == "3:30am-3:50am 7:50am-8am"
  expect pumped([settling("11pm-11:30pm")]) == pumped([])
}

test "the baby comes before the pump" {
  expect pumped([settling("11:50pm-12:30am")]) == "12:30am-12:50am 4:50am-5:10am"
  expect pumped([settling("12:10am-12:30am")]) == "midnight-12:10am 12:30am-12:50am 4:50am-5:10am"
  expect pumped([nursing("12:10am-12:30am")]) == "midnight-12:10am 4:30am-4:50am"
}

test "there's a session before bed, unless the baby has just nursed" {
  expect pumped([], at("10pm")) == "9:40pm-10pm 2am-2:20am 6:20am-6:40am"
  expect pumped([nursing("8:30pm-9pm")], at("10pm")) == "1am-1:20am 5:20am-5:40am"
}
