# nights

Divides a week of night duty with a newborn between parents and helpers, so that each parent gets
one unbroken stretch of sleep. It tries handover times and naps against your own log of recent
nights, and prints one sheet for the refrigerator door.

    stet release -o out/nights          # builds it
    out/nights --example > family.txt   # change this file to fit your family
    out/nights family.txt

Part of the sheet for [example.txt](example.txt):

    Tuesday night    Ben         ON DUTY 7pm-2am
    2 bottles        Ana         ON DUTY 2am-8am
                     Ana         naps 7pm-8:30pm, best sleep about 10:20pm-2:45am
                     Ana         pumps around 9:40pm
                     Ben         best sleep about 12:30am-6:30am

    Wednesday night  Grandma Jo  ON DUTY 7pm-12:30am, wakes Ana to nurse
    1 bottle         Grandma Jo  ON DUTY 12:30am-3:30am
                     Grandma Jo  ON DUTY 3:30am-8am, wakes Ana to nurse
                     Ana         naps 7pm-8:30pm, best sleep about 11:55pm-4:35am
                     Ana         pumps around 4:35am
                     Ben         best sleep about 9:40pm-6:30am

    LIKELY LONGEST SLEEP
                Mon   Tue   Wed   Thu   Fri   Sat   Sun
    Ana         4h30  4h25  4h40  4h25  4h25  4h25  4h25
      at worst  3h25  3h40  4h40  3h40  3h40  3h40  3h40

"Likely" is the middle one of your logged nights under that plan, and "at worst" is the worst of
them. The baby hasn't read the log, so feed the baby whenever the baby is hungry.

If the file says how long a feeding takes, the rest of each waking is settling, which the one on
duty does. Someone who can't nurse may then get a settling shift, even with no bottles: they wake
the adult who is named for each feeding that isn't bottle-only, and she goes back to bed when the
baby has fed.

A parent with a night off gets no shift on it, and earlier nights save the bottles that this takes.
They're off duty at home, so they may still nap, pump, be woken to nurse or step in. The sheet lists
each parent's nights off.

A night off is a wish, and never loses you the week. While everyone who is home has it, any of them
may be on duty. If the bottles can't cover them all, the earlier ones come first, and those that
don't fit are given up. The sheet says who is needed after all, on which nights, and why.

Plans with fewer handovers are preferred, but it costs nothing to hand over to a helper as they
arrive, or from one as they leave.

As a last resort, a plan has someone step in, when the one on duty can't give a feeding or has to
leave during a waking. The sheet ends by saying who may have to, and on which nights.

While nobody who can nurse is home, the plan always leaves a bottle in the house. If that takes
one more than a night's own, the sheet says on which nights to keep it. At other times the plan may
use your last one while someone who can't nurse still has an ordinary shift ahead. The sheet then
says who may run out, and on which nights.

Two parents take turns with the worse night, where swapping their shifts costs little. A night with
a settling shift isn't swapped, and nor is one that either of them asked to have off.

It exits with 1 and says why if no plan is safe, with 2 for a mistake in the file or the command
line, and with 3 if the output couldn't be written.

## The file

| Line | Meaning | If left out |
|-|-|-|
| `night 7pm-8am` | The hours to plan, between one noon and the next. The log has to cover them. | required |
| `log 11pm, 2am 20m breast-only` | One recent night, or `log none`. Each waking has a time, and may have a length and one of `breast-only`, `bottle-only` and `settle`. | at least one |
| `week starts Thu` | The first night. | Mon |
| `bottles 5` | Bottles on hand. A bottle is one feeding. | 0 |
| `bottles 2 more Wed, Sat` | Bottles that are ready before each of those nights. May be repeated. | none |
| `feeding takes 20m` | How much of a waking for food is the feeding. The rest is settling, which anyone can do. | all of it, and no settling shifts |
| `parent Ana`, `helper Jo` | Begins a person, whom the lines below describe. | one parent is required |
| `feeds breast, bottle` | `breast`, `bottle`, or the two together. | required |
| `sleeps 10pm-7am` | From the earliest bedtime to the latest time to get up. | 9pm-8am |
| `falls asleep in 20m` | At bedtime, and after each time up. | 15m |
| `pumps 20m after 5h` | Pumps once that long has passed without nursing or pumping. | doesn't pump |
| `naps 1h`, `naps none` | The longest nap that a parent can take. | 90m |
| `works Mon-Fri 7am-6pm` | Time away, including getting ready and travel. May be repeated. | none |
| `off Wed, Sat` | Whole nights on which a parent would like no shift, by the day on which they begin. May be repeated. | none |
| `visits Wed 7pm-8am` | When a helper is here. May be repeated. | required for a helper |

Write times as `7:30pm`, `19:30`, `noon` or `midnight`, and days as `Wed`, `Mon-Fri` or `daily`.
A time from `10:00` to `12:59` needs its am or pm, unless its line also has a time like `19:30` or
`06:00`. Work and visits go by the calendar, so `visits Wed midnight-6am` is part of Tuesday night.

A `#` begins a comment, which runs to the next ordinary line break (LF or CRLF). Text after any
other kind of break in a comment is refused, since it may look like a line of its own.

## Limits

- Only the night that you name is planned, naps included. Sleep at other times isn't counted, so a
  parent who works nights can't enter `sleeps 9am-3pm`.
- Milk that's pumped at night isn't a bottle, unless you list it in a `bottles … more` line.
- A handover is counted as waking nobody. If someone has to get up to change rooms, or to be in
  earshot when the other leaves the house, the figures are too high.
- Only a parent who is off duty at bedtime pumps before bed. So a partner may get a shift, and a
  bottle, whose only use is to allow that session.
- The search tries every rota with up to two handovers, or with three if two are to a helper who
  arrives or from one who leaves. It then improves on the best, and may miss a more restful one with
  more handovers.
- Settling shifts give the search more to try. Six adults with 60 whole-day logs can take about
  two minutes.

## How sure it is

The check and the proofs start from the family as it was read from the file. They stop at the rows
of the sheet, before those are put together and printed. They don't say that a run never crashes, or
how long it takes.

**Checked on every run.** A plan is "safe" if it keeps all of these rules. The check is proved to
pass no other, and if the search ever came up with one, the program would crash and print no plan.
- The shifts cover the whole night, and whoever is on duty is home.
- At every minute of each logged waking, someone is home who can give what the baby needs then.
- A settling shift goes only to someone who can't nurse, in a file with a `feeding takes` line. It
  names someone who can nurse, and who is home for all of it.
- At every minute of every logged night, someone who can nurse is home or a bottle is in the house.
- Each night's bottles would do for any logged night, and it has at least one if anyone who can't
  nurse has an ordinary shift. No night counts on a bottle that hasn't arrived or that an earlier
  night was given.

The same check sees that a parent has a shift on a night off only while everyone who is home has it
too, unless it was given up.

**Proved of the plan**
- Exactly one adult is on duty at each minute.
- You're told that no plan is safe only if none is, with any handovers, any sharing of bottles and
  no nights off. The rules above are strict, though: a night's shifts have to do for every logged
  night.
- A night off is given up only if no safe week has them all, and none has it along with those that
  were kept before it.
- Every minute of a logged waking is answered by someone at home, who is chosen by the rules in
  NOTES.md. Only the settling is ever left to someone who can't give the feeding.
- A feeding counts as one bottle if any part of it is by bottle, and otherwise as none.
- Whoever is woken to nurse is home, can nurse, and takes the baby as the feeding starts.
- A night's own bottles, and one more on the days picked for the reminder to keep one, are enough
  for the baby always to be fed.
- Each night that a parent asked for, and no other, is picked for one of their reminders about
  nights off. They have no shift on those that they "have off". On the others they have one, either
  because the night was given up, or only while nobody else is free.

**Proved of the sleep figures,** which come from replaying each logged night under the plan
- Sleep is counted only in the night, at home, and in a person's sleeping hours or nap. Within
  those, every minute counts, except while they're up for a waking, pumping or falling asleep.
- Being up for a waking or pumping always ends a stretch of sleep. A handover doesn't.
- Whoever has the baby is up. So is the one on duty as a waking starts, if they can't give what it
  needs. With a `feeding takes` line, the one on duty is instead up for every waking that starts in
  their shift, until they have to leave.
- Someone who pumps does so whenever it's due by the rules in NOTES.md, unless they have the baby,
  and at no other time. None of their stretches is longer than they can go without pumping.
- Only a parent gets a nap. It lies in the night, at least 30m from their sleeping hours, and is no
  longer than they can take. It's never in their own shift or time away.
- Each logged night gives a person one longest stretch, under the shifts and the nap that are shown.
  "Likely" is the middle one of those, and "at worst" is the shortest.

**Proved of the sheet's rows**
- A night's rows include its bottles, each shift with who has it and whom they wake, and the nap and
  best sleep of each parent who is there.
- The table has each person's own figures, in the order of the nights.

**Only tested,** by examples and against a slow model. The model's made-up families have up to
three adults and four logs, with any hours, first day, waking times, length of feeding, pumping
routine, naps and nights off.
- Reading the file, and putting its work, visits and deliveries together into who and what is home
  each night. The proofs and the check take those as given.
- The lines that say who may run out of bottles, and who may have to step in, and that no night is
  told to keep a bottle that it doesn't need.
- That the printed sheet has all of the rows above, and shows no other shifts.
- How times and lengths are written, the list of pumping times, the headings, and writing out the
  reminders, including those about pumping and nights off.
- That with the same shifts, a night off changes nothing on the sheet but its reminders.
- That a run finishes, with a plan whenever a safe one exists, and the reason given when none does,
  which no night off changes.
- That handovers fall only on the half hour or as someone comes or goes, and that no safe week with
  such handovers and the same nights off has stepping in on fewer nights.
- That two parents' shifts are swapped just when the rules in NOTES.md say.

**How restful the plan is** is only tested. On made-up families, tests try every rota that Limits
says is tried, with and without stepping in and settling shifts, and every way to share the bottles
among the week's best ones. They find nothing that scores better than the week before any swaps, and
no night whose best rota would give the parents more rest if a helper had the whole of a visit. The
score itself, and which naps are tried, are tested by examples alone.
