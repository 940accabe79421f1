# Notes

## Open questions for the owner
- **What makes an adult "capable"?** We took it that whoever is on duty needs nobody else for any
  logged waking. Someone who only gives bottles has no duty on a night with none, even just to
  settle the baby, so the nursing parent then has the whole night. But they may be on duty after
  the last bottle is gone, and the sheet only warns of that. Should a spare always be held back?
  Then a family with exactly enough would get no plan, and a lone bottle would seldom be used.
- **Does "every minute" include the day?** We took it as every minute of the night that the family
  names. Naps are planned inside those hours too, since the log says nothing about the others.
- **Does milk pumped at night count as a bottle?** No, since nobody knows how much there will be.
  A family that can count on it lists it among the bottles that arrive during the week.

## Rules that must always hold
1. At every minute of the night, exactly one of us is on duty, and is at home. They can nurse, or
   the night starts with a bottle. If the bottles could be gone while they're on duty, we're told.
2. Every logged waking is answered when it starts, for as long as it lasts, by someone who can give
   what it needs. No feeding is delayed or dropped.
3. The plan never counts on a bottle that we won't have by that night.
4. Sleep that a feeding or pumping interrupts is never counted as one stretch, and the time that it
   takes to fall asleep again isn't counted as sleep.
5. Nobody is told to nap while on duty or away, and the sheet gives every rule of pumping that its
   figures count on.
6. If there's a safe plan, we get one. If there isn't, we're told why, and get no plan.

## Other rules that a user would notice
- A night is named for the day on which it begins, so "works Tue 6am-2pm" cuts Monday night short.
- Work and visits repeat weekly, and hours that end no later than they start run into the next day.
- A day that's named twice on one line counts once. Bottles on separate lines add up.
- A waking with no length lasts 30m, or until the next one. One with no kind is a feeding for which
  breast or bottle will do.
- Wakings that overlap, start outside the night or run past noon are mistakes in the file, as is a
  time like "7:30" that could be morning or evening.
- Each night's plan has to be safe for every logged night, and not just for most.
- Whoever starts on a waking finishes it, even past a handover, and so can't be about to leave.
- A handover wakes nobody. Whoever is on duty sleeps until the baby wakes, and the others sleep
  through.
- Someone who can nurse does, unless the feeding is bottle-only.
- A night's bottles are counted as gone, even if a quieter night would leave some over.
- A parent who pumps is taken to have nursed or pumped just before the night begins. If off duty at
  bedtime, they pump just before it, unless they did either in the hour before that.
- A waking that they answer interrupts or puts off their pumping, which is still due afterward
  unless they nursed.
- Only sleep inside the night's hours is counted, and only in a person's sleeping hours or nap.
- A parent gets at most one nap a night, at least 30m from their sleeping hours, and only if it
  helps. Helpers get none.
- The aim is six unbroken hours for each parent, and then eight in total, favoring whoever has less.
  Helpers' sleep is shown, but doesn't affect the plan.
- Fewer handovers are preferred. One falls at an odd time, to catch a logged feeding, only if no
  safe week can do without.
- Between plans that are otherwise equally good, the one with fewer bottles is chosen.
- With an even number of logged nights, the likely one is the worse of the middle two.
