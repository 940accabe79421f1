import ./samples { monday, settling, shifts }

const ana = "parent Ana; feeds breast"
const ben = "parent Ben; feeds bottle"

test "the nursing parent has every minute that she's home" {
  night = monday("{ben}; {ana}; works Mon 11pm-1:10am; log 10:50pm, 3am")
  expect thriftiest(night) == shifts([(1, "11pm"), (0, "1:10am"), (1, "8am")])
}

test "on her night off she's woken instead, if the family has settling shifts" {
  family = "{ben}; {ana}; off Mon; works Mon 11pm-1:10am; log 3am"
  expect thriftiest(monday(family)) == shifts([(0, "8am")])
  expect thriftiest(monday("feeding takes 20m; {family}"))
    == settling(settling(shifts([(0, "8am")]), "8pm-11pm", 0, 1), "1:10am-8am", 0, 1)
}

test "a minute with nobody home is named" {
  night = monday("{ana}; works Tue 7am-3pm; {ben}; works Tue 6am-3pm; log 2am")
  expect thriftiest(night) fails Uncovered { minute: 1140, obstacle: :nobody_home, .. }
}

test "a feeding that nobody at home can give isn't dropped" {
  night = monday("{ana}; works Tue 1am-3am; {ben}; log 2am breast-only")
  expect thriftiest(night) fails Uncovered { minute: 840, obstacle: :waking, .. }
}

test "on her night off she has just the minutes that nobody else is home" {
  night = monday("{ana}; off Mon; {ben}; works Tue 6am-3pm; log 2am")
  expect thriftiest(night) == shifts([(1, "6am"), (0, "8am")])
}

test "a night off isn't blamed for a feeding that nobody at home can give" {
  night = monday("{ana}; off Mon; parent Kim; feeds breast; log 2am bottle-only")
  expect thriftiest(night) fails Uncovered { minute: 840, obstacle: :waking, .. }
}
