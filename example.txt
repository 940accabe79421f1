# Change this to fit your family. Anything after a # is ignored.

night 7pm-8am              # the hours to plan, which your log has to cover
week starts Mon
bottles 5                  # on hand now
bottles 1 more daily       # ready before each of those nights
feeding takes 20m          # the rest of a waking is settling, which anyone can do

parent Ana
  feeds breast, bottle
  sleeps 10pm-7am          # earliest to bed, latest up
  falls asleep in 20m
  pumps 20m after 5h       # once 5h pass without nursing or pumping
  naps 90m                 # at most, outside sleeping hours
  # off Sat                # no shift on the night that begins that day

parent Ben
  feeds bottle
  sleeps 9:30pm-7am
  falls asleep in 10m
  works Mon-Fri 6:30am-5:30pm   # from getting up for work until back home

helper Grandma Jo
  feeds bottle
  visits Wed 7pm-8am

# One line for each recent night. A waking is for food, and lasts 30m, unless you say otherwise.
# Add breast-only or bottle-only if nothing else would do, or settle if it wasn't hunger.
log 8:45pm, 11:40pm 25m, 2:30am 35m, 5:20am
log 9pm 25m, 12:10am, 1:30am 15m settle, 3am, 6am 25m
log 8:30pm 35m, 11:15pm, 2am 40m, 4:50am, 7:30am 20m breast-only
log 9:10pm, midnight 25m, 3:10am, 4:15am 20m settle, 5:45am
log 8:50pm, 11:50pm, 2:45am 25m, 5:30am 35m
