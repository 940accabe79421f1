# Reviews

## 2027-01-09, at 770940a

**No bug found.**

### What was tried
- 8,000 made-up families, against a separate model written for this review. They had up to six
  adults and 14 logs, with work, visits, deliveries, pumping, settling and nights off. All 4,440
  sheets agreed with it on safety, bottles, sleep figures, pumping times, nights off and warnings,
  and so did all 3,560 refusals. None crashed or took over 3 s.
- 1,240 printed nights, against every rota with at most one handover. None of those bettered both
  figures for both parents, or avoided stepping in where the sheet had it.
- Odd text: names that look alike or are in other scripts, Unicode spaces, CRLF, a byte order mark,
  UTF-16, extreme times, lengths and counts, and many ways to write `off`. Also an empty file, the
  same file twice, the sheet fed back in, a folder, and output to a full disk.
- Size: 365 logs took 3 s, ten helpers 5 s, and six adults with 60 whole-day logs and settling
  shifts 26 s. slow/settling.sh passes.

### For the owner to decide
Nothing in the spec or the notes rules these out, but each could hurt a family. The worst are first.
In the inputs, ` / ` starts a new line.

1. **A parent can be woken on a night off, though a helper is there and able.**
   `night 9pm-7am / bottles 30 / parent Ben / feeds bottle / off Wed / parent Ana / feeds breast /
   works Thu 5am-1pm / helper Jo / feeds bottle / visits Thu 5am-1pm / log 11pm, 2am, 4:50am`.
   Ana leaves at 5am during a feeding, as Jo arrives and goes on duty. Ben is first in the file, so
   he is the one to step in, and his sleep ends at 5am and not 7am. Should someone without the night
   off be picked first?
2. **Taking turns can cut two hours off a bad night.** A swap looks only at the likely figures.
   `night 9pm-7am / bottles 30 / parent Kim / feeds bottle / parent Lee / feeds bottle /
   sleeps 11pm-7am / log 11:30pm, 2:30am, 6:30am / log 9pm, 10pm, 12:30am / log 9pm, 10pm, 10:30pm`.
   On Monday, nobody's "at worst" is under 5h15. On the three swapped nights, Lee's is 3h15. Should
   the 30m limit cover "at worst" too?
3. **A refusal for bottles doesn't say that a night off caused it.**
   `night 9pm-7am / bottles 2 / parent Ana / feeds breast / off Sat / parent Ben / feeds bottle /
   log 10:30pm, 1:30am, 4:45am` gets no plan for any night, and "by Saturday night you need 3
   bottles in all, and have 2". Ana is home and could nurse, and adding `feeding takes 20m` or
   dropping `off Sat` gives a plan. Should the message say so?
4. **A line can vanish into the comment before it, with no warning.** It takes a line break that's a
   lone CR or U+2028, which some editors show like any other. With U+2028 between
   `feeds bottle # formula` and `works daily 9pm-7am`, that parent is put on duty while at work.
   Outside a comment, the same break is refused. Should it be refused there too?
5. **A time that was meant as evening can be read as morning.** `visits Mon 10:00-06:00` is read as
   starting at 10am, as README.md says. If 10pm was meant, a night that begins at 7pm can have
   the helper on duty three hours before she comes. The sheet doesn't repeat the hours that it read.
6. **A guessed length can rule out the week.** `night 7pm-8am / bottles 30 / parent Ana /
   feeds breast / works Mon-Fri 8am-5pm / log 11pm, 3am, 7:45am` is refused, because the last waking
   is taken to run to 8:15am, past the night. The message doesn't mention the assumed 30m.

These two were decided in an earlier ticket, and still hold:
- Someone who can't nurse may be on duty for hours after the last bottle, with only a warning, if
  someone who can nurse is home. That may now be a parent on her night off, who isn't warned that
  she'd have to get up.
- A handover wakes nobody, so a "best sleep" of 9:15pm-2am may span going on duty at 11:30pm.

## 2027-01-09, at aa7004b

**One bug found.** The review above checked that the sheet is safe and that its figures are right.
This one looked mostly at whether the plan is one that a family would want. In the inputs, ` / `
starts a new line.

### Bug: a night helper gets no shift, while a parent gets under six hours
Input: `night 7pm-8am / bottles 30 / parent Ana / feeds breast, bottle / parent Ben / feeds bottle /
helper Jo / feeds bottle / visits Wed 10pm-6am / log 10:30pm, 1:30am, 4:30am`.

- **The right answer** has Jo on duty for Wednesday's feedings, as in Ana 7pm-10pm, Jo 10pm-6am and
  Ana 6am-8am. All three fall in her visit, and there are bottles to spare. Both parents then sleep
  10h45, as the program agrees if the visit is 7pm-8am. SPEC.md divides the duty "between parents
  and helpers", and NOTES.md aims at six unbroken hours for each parent. It also prefers fewer
  handovers, but one more here gains Ana 5h and Ben 3h30, and no owner would want a helper to come
  for the night and sleep through it while both parents get up.
- **The program** gives Jo no shift, and doesn't say why. Wednesday is like every other night, with
  Ana 7pm-2am and Ben 2am-8am. The table shows Ana 5h45, Ben 7h15 and Jo 7h45, and the plan sets
  aside 7 of the 30 bottles. Adding `feeding takes 20m` changes nothing.
- **It's common.** Of 500 made-up couples with that helper's hours and three to five logs, she had
  no shift in 360. In 193 of those, a parent's likely sleep was under six hours, down to 4h55.
- **It happens to a lone parent too.** `night 9pm-7am / bottles 30 / parent Ana / feeds breast /
  helper Jo / feeds bottle / visits daily 10pm-6am / log 2:30am, 5:15am` never uses Jo all week.
  Ana gets 5h15 where she could have 9h45.

### What else was tried
- 5,000 made-up families at the edges: nights from one minute long, nights that touch noon, and
  people who come or go at the first or last minute of a feeding. Each was run again with its days
  rotated, its logs shuffled or doubled, and 24-hour times, and kept its shifts and figures. More
  bottles, another helper, no nights off or another order of people never brought a refusal or more
  nights of stepping in. None crashed.
- 8,000 files with one stray character put in, and example.txt cut short at every byte. None
  crashed, and no stray character was misread. Also a link, a pipe, and closed input or output.
- About 200 larger families, for time. See question 6.

### For the owner to decide
Nothing in the spec or the notes rules these out, but each could hurt a family. The worst are first.

1. **Following the sheet can leave nobody in earshot of the baby.** `night 9pm-7am / bottles 30 /
   parent Ana / feeds bottle / parent Ben / feeds bottle / works daily 5am-1pm / log 1am, 4:30am`.
   Ana is off duty from 1:30am, and is told to "sleep out of earshot". Ben leaves for work at 5am,
   and is told not to "wake anyone just to hand over". That a handover wakes nobody was decided for
   the figures. Should the reminder make an exception for someone who leaves the house?
2. **The sheet never mentions the bottle that's kept back.** `night 9pm-7am / bottles 8 /
   parent Ana / feeds breast / works daily 11pm-7am / parent Ben / feeds bottle / log 10:30pm, 3am`
   says only "This plan sets aside 7 of the week's 8 bottles." So the eighth looks free for the
   daytime, but with 7 the week is refused as unsafe. Should the sheet say to keep it?
3. **One parent can have every shift of the week, to save one handover a night.** `night 7pm-8am /
   bottles 30 / parent Ana / feeds breast / sleeps 7:30pm-7am / parent Ben / feeds bottle /
   log 1:15am, 4:30am` gives Ana 5h30 and Ben 10h45, seven times. With Ben on duty until 1:30am,
   they'd get 8h45 and 6h. Should six hours for both come before fewer handovers?
4. **A handover can fall just after a logged waking, with no margin.** `night 9pm-7am / bottles 30 /
   parent Ana / feeds breast / parent Ben / feeds bottle / log 11:25pm, 2:30am, 5:30am /
   log 11:15pm, 2:15am, 5:40am` hands over to Ana at 11:30pm, though any half hour up to 2am gives
   the same figures. If the baby wakes at 11:35pm, she gets 2h20, where "at worst" says 5h. Should
   such a tie go to the middle of the gap?
5. **A week can be refused for bottles that no logged night would use.** `night 9pm-7am /
   bottles 4 / parent Ana / feeds breast / works Mon-Fri 6:30am-3pm / parent Ben / feeds bottle /
   log 11pm, 2am, 5am` is told that it needs 5. Ben has to cover only 6:30am-7am, when the baby
   never woke, but his spare is counted as gone each time. Should it serve the next night too?
6. **Two parents can wait as long as README.md says that six adults do.** With `night noon-noon`,
   `feeding takes 20m`, one parent who nurses and pumps, one who can't nurse, and about ten wakings
   a log, 7 logs took 7 s, 30 took 53 s, 60 took 78 to 120 s and 90 took 170 s. Nothing is printed
   meanwhile. With `night 7pm-8am`, 60 logs took 6 s. Is that fast enough for whole days?
