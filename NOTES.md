# Notes

## Open question
- Should a night that both parents ask for be taken as one, when the bottles fall short? Today it's
  taken a parent at a time, as the ticket says. Say that Ana nurses, Ben can't, and both ask for
  Saturday. If the bottles cover the week's nights off, they share that night as usual. But if any
  other night off falls short, one may be given all of Saturday off, and the other all of its duty.

## Rules that must always hold
1. At every minute of the night, exactly one of us is on duty and is at home, and the baby could be
   fed: on every logged night, someone who can nurse is home or a bottle is in the house.
2. Every logged waking is answered when it starts, for as long as it lasts, and only its settling is
   ever left to someone who can't give the feeding. No feeding is delayed or dropped, and nobody
   who's up for a waking is counted as asleep.
3. The plan never counts on a bottle that we won't have by that night, or that the sheet doesn't
   tell us of.
4. Sleep that a feeding or pumping interrupts is never counted as one stretch, and the time that it
   takes to fall asleep again isn't counted as sleep.
5. Nobody is told to nap while on duty or away, and the sheet gives every rule of pumping that its
   figures count on.
6. If there's a safe plan, we get one, whatever nights off we ask for. If there isn't, we're told
   why, and get no plan.
7. Nobody is told to wake someone who is away or can't nurse.
8. A parent gets no shift of either kind on a night off, unless it gives way as below, and the
   reminders about nights off agree with the sheet's rows.
9. A night off changes who has the shifts, and never what counts as sleep.

## Other rules that a user would notice
- A night is named for the day on which it begins, so "works Tue 6am-2pm" cuts Monday night short.
- Work and visits repeat weekly, and hours that end no later than they start run into the next day.
- A day that's named twice on one line counts once. Bottles on separate lines add up.
- A waking with no length lasts 30m, or until the next one. One with no kind is a feeding for which
  breast or bottle will do.
- Wakings that overlap, start outside the night or run past noon are mistakes in the file, as is a
  time like "7:30" that could be morning or evening.
- A line ends with LF or CRLF. If more text follows a lone CR, a vertical tab, a form feed, U+0085,
  U+2028 or U+2029 in a comment, that's a mistake on that line. White space alone isn't text.
- Each night's plan has to be safe for every logged night, and not just for most.
- Whoever starts on a waking finishes it, even past a handover, unless they have to leave. Then
  someone at home who can give it steps in, is up from then, and carries on by the same rule.
- If the one on duty can't give what a waking needs, someone at home who can steps in. Both are up
  for all of it.
- Of several who could step in, it's one who would nurse, and then the first in the file.
- Stepping in is used on as few nights as possible. On those, the rota is chosen for sleep as usual.
- A feeding takes one bottle if any part of it is by bottle.
- Whoever is on duty sleeps until the baby wakes, and the others sleep through unless they step in
  or are woken to nurse.
- Someone who can nurse does, unless the feeding is bottle-only.
- A night's bottles are counted as gone, even if a quieter night would leave some over.
- A bottle is gone when its feeding ends. One that's kept back for rule 1 isn't set aside, so it
  serves the next night too, but a refusal counts it among those needed.
- Just after the reminder on bottles set aside, another lists the nights that keep one back, in the
  week's order. It's left out if none does.
- Someone who can't nurse has only settling shifts on a night with no bottle set aside. They may
  have an ordinary shift after the last is gone if someone who can nurse is home, and the sheet then
  warns them.
- Every sheet's fourth reminder tells whoever leaves the house to make sure first that someone at
  home can hear the baby. The sleep figures don't count that as waking anyone.
- A parent who pumps is taken to have nursed or pumped just before the night begins. If off duty at
  bedtime, they pump just before it, unless they did either in the hour before that.
- A waking that they answer interrupts or puts off their pumping, which is still due afterward
  unless they nursed. Being up while someone else answers it doesn't.
- Only sleep inside the night's hours is counted, and only in a person's sleeping hours or nap.
- A parent gets at most one nap a night, at least 30m from their sleeping hours, and only if it
  helps. Helpers get none.
- The aim is six unbroken hours for each parent, and then eight in total, favoring whoever has less.
  Helpers' sleep is shown, but doesn't affect the plan.
- Fewer handovers are preferred. They fall only on the half hour, or as someone comes or goes.
- Handing over to a helper as they arrive, or from one as they leave, doesn't count against a plan,
  even off the half hour. That goes for a helper's own work too, and for either kind of shift. A
  change of who is woken to nurse still counts, even as a helper comes or goes.
- With exactly two parents, the nights are then taken in order. A parent is behind if their likely
  longest sleeps on the earlier nights add up to less, and a night away counts as none. The two
  parents' shifts are swapped, and naps chosen afresh, if all of these hold:
  - The night has no settling shift, and neither parent asked to have it off.
  - One is behind, and the swap lengthens their likely longest sleep.
  - Neither the longer nor the shorter of the night's two likely figures falls by more than 30m.
  - The week stays safe, the night takes no more bottles, and it has stepping in only if it did.
- Between plans that are otherwise equally good, the one with fewer bottles is chosen.
- With an even number of logged nights, the likely one is the worse of the middle two.

With a line such as `feeding takes 20m`:
- A length of 0, or a second such line, is a mistake in the file.
- The first 20m of a waking for food, or all of a shorter one, is the feeding. The rest is settling,
  which anyone can do. The rules above on who answers, stepping in and bottles are about the feeding
  alone, and after nursing, the wait until pumping runs from its end.
- Whoever is on duty as a waking begins is up for all of it, until they have to leave, and does the
  settling. Anyone else who fed the baby goes back to bed.
- If the one on duty has left by the end of the feeding, even if they're back, whoever finished it
  does the settling. If whoever should be settling leaves, the first in the file who is home takes
  over. Both are stepping in. If nobody is home, there's no safe plan.
- Settling interrupts or puts off pumping, as any waking that they answer does.
- Someone who can't nurse may have a settling shift, which names an adult who can. Both are home for
  all of it. She nurses each feeding that starts in it, except a bottle-only one, which the one on
  duty gives.
- Being woken to nurse isn't stepping in. If either of the two leaves during a waking, someone steps
  in only if there's some of that person's part left to do.
- Whoever is woken counts as off duty, for naps and pumping before bed. Being woken breaks a nap.
- A settling shift needs bottles only for the feedings that take one, and never brings the warning
  about running out.
- Settling shifts are chosen for sleep like any other. A change of kind, or of who is woken, is a
  handover and starts a new row.
- If the week has a settling shift, the sheet's fifth reminder is for whoever is woken to nurse.

With a line such as `off Wed`:
- Under a helper, with no days or with hours, it's a mistake in the file. A night that's named twice
  counts once, even on separate lines.
- The parent is off duty at home, apart from any hours of work. They may nap, pump, be woken to
  nurse or step in, and their sleep is shown and counts toward who is behind.
- A night off doesn't change who is picked to step in, even if someone without one is home.
- A night off comes before avoiding stepping in, and earlier nights save the bottles that it takes.
- At times when everyone who is home has the night off, any of them may have a shift, chosen as
  usual.
- If the bottles still fall short, the nights off are taken in the week's order, and then the
  file's. Each is kept if a safe week is possible with it and those already kept. Otherwise it's
  given up, and that night's shifts are chosen as if that parent hadn't asked. So they count as
  free, and take the shifts of anyone whose night off is kept.
- If there's no safe plan even so, the refusal is the one that we'd get without the `off` lines.
- Just before the reminder on bottles set aside, each such parent has up to three, in the file's
  order. They list, in the week's order, the nights asked for on which the parent has no shift, then
  those on which nobody else is free, and then those with a shift that were given up. One with no
  nights is left out, and a night that just happens to be free isn't listed.
