import ./samples { monday }
import ./week

const log = "log 11pm, 2am, 5am"

// Each night off that's given up, with whose it was.
fn given_up(lines: Str) -> Text {
  family = monday(lines).family
  week.plan(family)
    .flat_map(each => each.night.parents_giving_up.map(parent => {
      "{each.night.day.short_title()} {family.people[parent].name}"
    }))
    .join(", ")
}

test "a night off is given up only for want of bottles" {
  family = "parent Ana; feeds breast; off Sat; parent Ben; feeds bottle; {log}"
  expect given_up("{family}; bottles 3") == ""
  expect given_up("{family}; bottles 2") == "Sat Ana"
}

test "nights off are kept in the week's order, and then the file's" {
  family = "parent Ana; feeds breast; off Tue, Sat; parent Ben; feeds bottle; {log}; bottles 5"
  expect given_up(family) == "Sat Ana"
  expect given_up("{family}; week starts Thu") == "Tue Ana"

  nursing = "parent Kim; feeds breast; off Wed; parent Ana; feeds breast; off Wed"
  expect given_up("{nursing}; parent Ben; feeds bottle; {log}") == "Wed Ana"
}

// With both off, Ana may nurse on Saturday. With hers alone, Ben would need bottles.
test "a night that both ask for is taken one parent at a time, once the bottles fall short" {
  ben = "parent Ben; feeds bottle; off Sat"
  expect given_up("parent Ana; feeds breast; off Sat; {ben}; {log}") == ""
  expect given_up("parent Ana; feeds breast; off Sat, Sun; {ben}; {log}") == "Sat Ana, Sun Ana"
}
