# nights

`nights` is for parents of a newborn who both keep waking for every feeding. It divides a week of
night duty between the parents and any helpers, so that each parent gets one unbroken stretch of
sleep. You write a short file that says who you are and when the baby woke on recent nights. The
program tries handover times and naps against those nights, and prints one sheet for the
refrigerator door.

## Planning a week

Build the program, save its example file, and plan for that family:

    stet release -o out/nights
    out/nights --example > family.txt
    out/nights family.txt

That file is [example.txt](example.txt). Ana nurses and pumps, Ben gives bottles and works on
weekdays, and Grandma Jo stays over on Wednesday. These are parts of their sheet:

    Tuesday night    Ben         ON DUTY 7pm-2am
    2 bottles        Ana         ON DUTY 2am-8am
                     Ana         naps 7pm-8:30pm, best sleep about 10:20pm-2:45am
                     Ana         pumps around 9:40pm
                     Ben         best sleep about 12:30am-6:30am

    Wednesday night  Grandma Jo  ON DUTY 7pm-12:30am, wakes Ana to nurse
    1 bottle         Grandma Jo  ON DUTY 12:30am-3:30am
                     Grandma Jo  ON DUTY 3:30am-8am, wakes Ana to nurse
                     Ana         naps 7pm-8:30pm, best sleep about 11:55pm-4:35am
                     Ana         pumps around 4:35am
                     Ben         best sleep about 9:40pm-6:30am

    LIKELY LONGEST SLEEP
                Mon   Tue   Wed   Thu   Fri   Sat   Sun
    Ana         4h30  4h25  4h40  4h25  4h25  4h25  4h25
      at worst  3h25  3h40  4h40  3h40  3h40  3h40  3h40

Now change family.txt to fit your own family, and run the last command again. The baby hasn't read
your log, so feed the baby whenever the baby is hungry, whatever the sheet says.

If no plan is safe, the program says why and exits with 1. It exits with 2 for a mistake in the file
or the command line, and with 3 if the output couldn't be written.

## The file

These lines are about the whole family, and may stand anywhere in the file.

| Line | Meaning | If left out |
|-|-|-|
| `night 7pm-8am` | The hours to plan, between one noon and the next. The log has to cover them. | required |
| `log 11pm, 2am 20m breast-only` | One recent night, or `log none`. Each waking has a time, and may have a length. Breast or bottle will do for it, unless you add `breast-only`, `bottle-only`, or `settle` if it wasn't hunger. May be repeated. | at least one |
| `week starts Thu` | The first night. | Mon |
| `bottles 5` | Bottles on hand. A bottle is one feeding. | 0 |
| `bottles 2 more Wed, Sat` | Bottles that are ready before each of those nights. May be repeated. | none |
| `feeding takes 20m` | How much of a waking for food is the feeding. The rest is settling the baby, which anyone can do. | all of it |

A line such as `parent Ana` or `helper Jo` begins a person, and there has to be at least one parent.
These lines describe the person who was named last.

| Line | Meaning | If left out |
|-|-|-|
| `feeds breast, bottle` | `breast`, `bottle`, or the two together. | required |
| `sleeps 10pm-7am` | From the earliest bedtime to the latest time to get up. | 9pm-8am |
| `falls asleep in 20m` | At bedtime, and after each time up. | 15m |
| `pumps 20m after 5h` | Pumps once that long has passed without nursing or pumping. | doesn't pump |
| `works Mon-Fri 7am-6pm` | Time away, including getting ready and travel. May be repeated. | none |
| `naps 1h`, `naps none` | For a parent only: the longest nap that they can take. | 90m |
| `off Wed, Sat` | For a parent only: whole nights on which they'd like no shift. May be repeated. | none |
| `visits Wed 7pm-8am` | For a helper only: when they're here. May be repeated. | required |

A line can be given only once, unless its table says that it may be repeated.

Write times as `7:30pm`, `19:30`, `noon` or `midnight`, and days as `Wed`, `Mon-Fri` or `daily`.
A time from `10:00` to `12:59` needs its am or pm, unless its line also has a time like `19:30` or
`06:00`. A night is named for the day on which it begins, but work and visits go by the calendar, so
`visits Wed midnight-6am` is part of Tuesday night.

A `#` begins a comment, which runs to the next ordinary line break (LF or CRLF). Text after any
other kind of break in a comment is refused, since it may look like a line of its own.

## Reading the sheet

**Shifts.** Each `ON DUTY` row is a shift. In an ordinary shift, that person gets up when the baby
wakes, feeds the baby and settles the baby back to sleep, while the others sleep on. A change of
shift is a handover. Plans with fewer handovers are preferred, but it costs nothing to hand over to
a helper as they arrive, or from one as they leave.

**Settling shifts.** A row that ends "wakes Ana to nurse" is a settling shift. It lets someone who
can't nurse be on duty, even with no bottles. They wake Ana for each feeding that isn't bottle-only,
she goes back to bed when the baby has fed, and they do the settling. You get these shifts only if
your file has a `feeding takes` line.

**Stepping in.** Sometimes the one on duty can't give a feeding, or has to leave for work in the
middle of a waking. Someone else at home then has to get up and take the baby, which is called
stepping in. It's a last resort, and the sheet ends by saying who may have to, and on which nights.

**Bottles.** Under each night's name are the bottles to set aside for it. While nobody who can nurse
is home, the plan always leaves a bottle in the house. If that takes one more than the night's own,
the sheet says to keep one back. At other times the plan may use your last bottle while someone who
can't nurse still has an ordinary shift ahead, and the sheet then says who may run out, and when.

**Sleep.** The table gives each person's longest unbroken sleep. The "likely" figure comes from the
middle one of your logged nights under that plan, and "at worst" comes from the worst of them. Two
parents take turns with the worse night, where swapping their shifts costs little.

**Nights off.** A parent with a night off gets no shift on it, and earlier nights save the bottles
that this takes. They're still at home, so they may nap, pump, be woken to nurse or step in. A night
off is a wish, and it gives way in two cases. While everyone who is home has the night off, any of
them may be on duty. And if the bottles can't cover all the nights off, those that don't fit are
given up. The sheet lists each parent's nights off, and says who is needed after all, and why.

[NOTES.md](NOTES.md) has the finer rules.

## Limits

- Only the night that you name is planned, naps included. Sleep at other times isn't counted, so a
  parent who works nights can't enter `sleeps 9am-3pm`.
- Milk that's pumped at night isn't a bottle, unless you list it in a `bottles … more` line.
- A handover is counted as waking nobody. If someone has to get up to change rooms, or to be in
  earshot when the other leaves the house, the figures are too high.
- Only a parent who is off duty at bedtime pumps before bed. So a partner may get a shift, and a
  bottle, whose only use is to allow that session.
- The search tries every rota, which is one night's shifts, with up to two handovers, or with three
  if two are to a helper who arrives or from one who leaves. It then improves on the best, and may
  miss a more restful one with more handovers.
- The example takes under a second, but long nights with many wakings are slow, and more so with a
  `feeding takes` line. With that line, `night noon-noon` and ten wakings in each log, two parents
  wait about 15 seconds for seven logs, and two minutes for 60. Six adults with 60 such logs wait
  from one to five minutes. Nothing is printed meanwhile.

## How sure it is

The check and the proofs start from the family as it was read from the file. They stop at the rows
of the sheet, before those are put together and printed. They don't say that a run never crashes, or
how long it takes.

**Checked on every run.** A plan is "safe" if it keeps all of these rules. The check is proved to
pass no other, and if the search ever came up with one, the program would crash and print no plan.
- The shifts cover the whole night, and whoever is on duty is home.
- At every minute of each logged waking, someone is home who can give what the baby needs then.
- A settling shift goes only to someone who can't nurse, in a file with a `feeding takes` line. It
  names someone who can nurse, and who is home for all of it.
- At every minute of every logged night, someone who can nurse is home or a bottle is in the house.
- Each night's bottles would do for any logged night, and it has at least one if anyone who can't
  nurse has an ordinary shift. No night counts on a bottle that hasn't arrived or that an earlier
  night was given.

The same check sees that a parent has a shift on a night off only while everyone who is home has it
too, unless it was given up.

**Proved of the plan**
- Exactly one adult is on duty at each minute.
- You're told that no plan is safe only if none is, with any handovers, any sharing of bottles and
  no nights off. The rules above are strict, though: a night's shifts have to do for every logged
  night.
- A night off is given up only if no safe week has them all, and none has it along with those that
  were kept before it.
- Every minute of a logged waking is answered by someone at home, who is chosen by the rules in
  NOTES.md. Only the settling is ever left to someone who can't give the feeding.
- A feeding counts as one bottle if any part of it is by bottle, and otherwise as none.
- Whoever is woken to nurse is home, can nurse, and takes the baby as the feeding starts.
- A night's own bottles, and one more on the days picked for the reminder to keep one, are enough
  for the baby always to be fed.
- Each night that a parent asked for, and no other, is picked for one of their reminders about
  nights off. They have no shift on those that they "have off". On the others they have one, either
  because the night was given up, or only while nobody else is free.

**Proved of the sleep figures,** which come from replaying each logged night under the plan
- Sleep is counted only in the night, at home, and in a person's sleeping hours or nap. Within
  those, every minute counts, except while they're up for a waking, pumping or falling asleep.
- Being up for a waking or pumping always ends a stretch of sleep. A handover doesn't.
- Whoever has the baby is up. So is the one on duty as a waking starts, if they can't give what it
  needs. With a `feeding takes` line, the one on duty is instead up for every waking that starts in
  their shift, until they have to leave.
- Someone who pumps does so whenever it's due by the rules in NOTES.md, unless they have the baby,
  and at no other time. None of their stretches is longer than they can go without pumping.
- Only a parent gets a nap. It lies in the night, at least 30m from their sleeping hours, and is no
  longer than they can take. It's never in their own shift or time away.
- Each logged night gives a person one longest stretch, under the shifts and the nap that are shown.
  "Likely" is the middle one of those, and "at worst" is the shortest.

**Proved of the sheet's rows**
- A night's rows include its bottles, each shift with who has it and whom they wake, and the nap and
  best sleep of each parent who is there.
- The table has each person's own figures, in the order of the nights.

**Only tested.** The rest is tested by examples and against a slow model. The model's made-up
families have up to three adults and four logs, with any hours, first day, waking times, length of
feeding, pumping routine, naps and nights off. The tests check these things:
- The file is read rightly, and its work, visits and deliveries are put together into who and what
  is home each night. The proofs and the check on every run take those as given.
- The sheet says rightly who may run out of bottles and who may have to step in, and no night is
  told to keep a bottle that it doesn't need.
- The printed sheet has all of the rows above, and shows no other shifts.
- Times, lengths, pumping times, headings and reminders are written out rightly, including the
  reminders about pumping and nights off.
- With the same shifts, a night off changes nothing on the sheet but its reminders.
- A run finishes, with a plan whenever a safe one exists. When none does it gives the right reason,
  which no night off changes.
- Handovers fall only on the half hour or as someone comes or goes, and no safe week with such
  handovers and the same nights off has stepping in on fewer nights.
- Two parents' shifts are swapped just when the rules in NOTES.md say.

**How restful the plan is** is only tested. On made-up families, tests try every rota that Limits
says is tried, with and without stepping in and settling shifts, and every way to share the bottles
among the week's best ones. They find nothing that scores better than the week before any swaps, and
no night whose best rota would give the parents more rest if a helper had the whole of a visit. The
score itself, and which naps are tried, are tested by examples alone.

## Changing the program

Start with src/week.stet, which calls each stage of the planning in turn, and src/safety.stet, which
says what's safe. The tests in src/cases/ run the whole command, and src/model/ has the slow model.

A change has to pass `stet prove --thorough` and `stet test --thorough --scripts`. The largest
families take some minutes more, so run them with `stet build && sh slow/large.sh`.
