# Reviews

## 2027-01-09, at 770940a

**No bug found.**

### What was tried
- 8,000 made-up families, against a separate model written for this review. They had up to six
  adults and 14 logs, with work, visits, deliveries, pumping, settling and nights off. All 4,440
  sheets agreed with it on safety, bottles, sleep figures, pumping times, nights off and warnings,
  and so did all 3,560 refusals. None crashed or took over 3 s.
- 1,240 printed nights, against every rota with at most one handover. None of those bettered both
  figures for both parents, or avoided stepping in where the sheet had it.
- Odd text: names that look alike or are in other scripts, Unicode spaces, CRLF, a byte order mark,
  UTF-16, extreme times, lengths and counts, and many ways to write `off`. Also an empty file, the
  same file twice, the sheet fed back in, a folder, and output to a full disk.
- Size: 365 logs took 3 s, ten helpers 5 s, and six adults with 60 whole-day logs and settling
  shifts 26 s. slow/settling.sh passes.

### For the owner to decide
Nothing in the spec or the notes rules these out, but each could hurt a family. The worst are first.
In the inputs, ` / ` starts a new line.

1. **A parent can be woken on a night off, though a helper is there and able.**
   `night 9pm-7am / bottles 30 / parent Ben / feeds bottle / off Wed / parent Ana / feeds breast /
   works Thu 5am-1pm / helper Jo / feeds bottle / visits Thu 5am-1pm / log 11pm, 2am, 4:50am`.
   Ana leaves at 5am during a feeding, as Jo arrives and goes on duty. Ben is first in the file, so
   he is the one to step in, and his sleep ends at 5am and not 7am. Should someone without the night
   off be picked first?
2. **Taking turns can cut two hours off a bad night.** A swap looks only at the likely figures.
   `night 9pm-7am / bottles 30 / parent Kim / feeds bottle / parent Lee / feeds bottle /
   sleeps 11pm-7am / log 11:30pm, 2:30am, 6:30am / log 9pm, 10pm, 12:30am / log 9pm, 10pm, 10:30pm`.
   On Monday, nobody's "at worst" is under 5h15. On the three swapped nights, Lee's is 3h15. Should
   the 30m limit cover "at worst" too?
3. **A refusal for bottles doesn't say that a night off caused it.**
   `night 9pm-7am / bottles 2 / parent Ana / feeds breast / off Sat / parent Ben / feeds bottle /
   log 10:30pm, 1:30am, 4:45am` gets no plan for any night, and "by Saturday night you need 3
   bottles in all, and have 2". Ana is home and could nurse, and adding `feeding takes 20m` or
   dropping `off Sat` gives a plan. Should the message say so?
4. **A line can vanish into the comment before it, with no warning.** It takes a line break that's a
   lone CR or U+2028, which some editors show like any other. With U+2028 between
   `feeds bottle # formula` and `works daily 9pm-7am`, that parent is put on duty while at work.
   Outside a comment, the same break is refused. Should it be refused there too?
5. **A time that was meant as evening can be read as morning.** `visits Mon 10:00-06:00` is read as
   starting at 10am, as README.md says. If 10pm was meant, a night that begins at 7pm can have
   the helper on duty three hours before she comes. The sheet doesn't repeat the hours that it read.
6. **A guessed length can rule out the week.** `night 7pm-8am / bottles 30 / parent Ana /
   feeds breast / works Mon-Fri 8am-5pm / log 11pm, 3am, 7:45am` is refused, because the last waking
   is taken to run to 8:15am, past the night. The message doesn't mention the assumed 30m.

These two were decided in an earlier ticket, and still hold:
- Someone who can't nurse may be on duty for hours after the last bottle, with only a warning, if
  someone who can nurse is home. That may now be a parent on her night off, who isn't warned that
  she'd have to get up.
- A handover wakes nobody, so a "best sleep" of 9:15pm-2am may span going on duty at 11:30pm.
