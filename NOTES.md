# Notes

## Rules that must always hold
1. At every minute of the night, exactly one of us is on duty and is at home, and the baby could be
   fed: on every logged night, someone who can nurse is home or a bottle is in the house.
2. Every logged waking is answered when it starts, for as long as it lasts, and only its settling is
   ever left to someone who can't give the feeding. No feeding is delayed or dropped, and nobody
   who's up for a waking is counted as asleep.
3. The plan never counts on a bottle that we won't have by that night, or that the sheet doesn't
   tell us of.
4. Sleep that a feeding or pumping interrupts is never counted as one stretch, and the time that it
   takes to fall asleep again isn't counted as sleep.
5. Nobody is told to nap while on duty or away, and the sheet gives every rule of pumping that its
   figures count on.
6. If there's a safe plan, we get one, whatever nights off we ask for. If there isn't, we get no
   plan, and are told the reason that we'd be told without the `off` lines.
7. Nobody is told to wake someone who is away or can't nurse.
8. A parent gets no shift of either kind on a night off, unless it gives way, and the reminders
   about nights off agree with the sheet's rows.
9. A night off changes who has the shifts, and never what counts as sleep.

## Other rules that a user would notice
These are the ones that SPEC.md and README.md don't give.

### The file
- Work and visits repeat weekly, and hours that end no later than they start run into the next day.
- A day that's named twice counts once, except that bottles on separate lines add up.
- A waking with no length lasts 30m, or until the next one.
- These are mistakes: wakings that overlap, start outside the night or run past noon; a time like
  "7:30" that could be morning or evening; `feeding takes 0m`; and `off` with no days or with hours.
- The unusual breaks in a comment are a lone CR, a vertical tab, a form feed, U+0085, U+2028 and
  U+2029. White space alone may follow one.

### Who has the baby
- Someone who can nurse does, unless the feeding is bottle-only. In a settling shift, the one on
  duty gives that feeding.
- With `feeding takes 20m`, the feeding is the first 20m of a waking for food, or all of a shorter
  one. Whoever is on duty as the waking begins is up for all of it, until they have to leave, and
  anyone else who fed the baby goes back to bed.
- Whoever starts on a waking finishes it, even past a handover, unless they have to leave.
- Someone at home steps in when the one who should have the baby can't give what it needs, or leaves
  with some of their part still to do. They're up from then, and carry on by the same rules. If the
  one on duty can't give the feeding, both are up for it.
- Whoever steps in is one who would nurse, and then the first in the file, even on their night off.
  But if the one on duty has left by the end of the feeding, even if they're back, whoever finished
  it steps in for the settling.

### Bottles
- A bottle is gone when its feeding ends, and a night's bottles are counted as gone even if a
  quieter night would leave some over.
- A bottle that's kept back for rule 1 isn't set aside, so it serves the next night too, but a
  refusal counts it among those needed.
- A settling shift needs bottles only for the feedings that take one, and never brings the warning
  about running out.

### Sleep and pumping
- Whoever is on duty sleeps until the baby wakes, and the others sleep through unless they step in
  or are woken to nurse.
- Whoever is woken to nurse counts as off duty, for naps and pumping before bed, and isn't stepping
  in. Being woken breaks a nap.
- A parent gets at most one nap a night, and only if it helps.
- Someone who pumps is taken to have nursed or pumped just before the night begins, and their wait
  runs from the end of the feeding. If off duty at bedtime, they pump just before it, unless they
  did either in the hour before that.
- Having the baby, to feed or to settle, interrupts or puts off their pumping, which is still due
  afterward unless they nursed. Being up while someone else has the baby doesn't.
- With an even number of logged nights, the likely one is the worse of the middle two.

### Choosing the plan
- Nights off come first, then stepping in on as few nights as possible, and then sleep. That holds
  for either kind of shift. Between plans that are otherwise equal, fewer bottles are better.
- The aim is six unbroken hours for each parent, and then eight in total, favoring whoever has less.
  Helpers' sleep is shown, but doesn't affect the plan.
- A change in the kind of shift, or in who is woken to nurse, is a handover and starts a new row.
- A handover to an arriving helper, or from a leaving one, is free even off the half hour, and even
  if it's their own work that they come from or go to. A change of who is woken never is.
- If the bottles fall short of the nights off, those are taken a parent at a time, in the week's
  order and then the file's, even on a night that both ask for. Each is kept if a safe week is
  possible with it and those already kept. A parent who gives one up counts as not having asked, and
  so takes the shifts of anyone who keeps that night off.
- With exactly two parents, the nights are then taken in order. A parent is behind if their likely
  longest sleeps on the earlier nights add up to less. A night off counts, and a night away counts
  as none. The two parents' shifts are swapped, and naps chosen afresh, if all of these hold:
  - The night has no settling shift, and neither parent asked to have it off.
  - One is behind, and the swap lengthens their likely longest sleep.
  - Neither the longer nor the shorter of the night's two likely figures falls by more than 30m.
  - The week stays safe, the night takes no more bottles, and it has stepping in only if it did.

### The reminders
They come in this order, with people in the file's order and nights in the week's. One that would
list no nights is left out.
1. Four that every sheet has. The last tells whoever leaves the house to make sure first that
   someone at home can hear the baby.
2. One for whoever is woken to nurse, if the week has a settling shift.
3. Each person's rules of pumping.
4. Up to three for each parent, about the nights that they asked to have off: those with no shift,
   those on which nobody else is free, and those with a shift that were given up.
5. The bottles that are set aside, and then the nights that keep one back.
6. Who may run out of bottles, and then who may have to step in.
