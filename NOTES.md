# Notes

## Open questions for the owner
- **What makes an adult "capable"?** We took the strict reading: whoever is on duty needs nobody
  else. So someone who only gives bottles is never on duty without one, even just to settle the
  baby. With no bottles, the nursing parent has the whole night.
- **Does "every minute" include the day?** We took it as every minute of the night that the family
  names. Naps are planned inside those hours too, since the log says nothing about the others.
- **Does milk pumped at night count as a bottle?** No, since nobody knows how much there will be.
  A family that can count on it lists it among the bottles that arrive during the week.

## Rules that must always hold
1. At every minute of the night, exactly one of us is on duty, is at home, and can feed the baby.
2. Every logged waking is answered when it starts, for as long as it lasts, by someone who can give
   what it needs. No feeding is delayed or dropped.
3. The plan never counts on a bottle that we won't have by that night.
4. Sleep that a feeding or pumping interrupts is never counted as one stretch, and the time that it
   takes to fall asleep again isn't counted as sleep.
5. Nobody is told to nap while on duty or away.
6. If there's a safe plan, we get one. If there isn't, we're told why, and get no plan.
