#!/bin/sh
# Plans for far more than a family would enter: whole days, two months of logs and six adults.
# An argument is a "feeding takes" line for the file.
set -eu

{
  echo 'night noon-noon'
  echo 'bottles 25'
  echo "${1-}"
  for name in Ana Bea; do
    printf 'parent %s\nfeeds breast, bottle\npumps 20m after 4h\nsleeps 10pm-7am\n' "$name"
  done
  for name in Cal Dee Eli Fay; do
    printf 'helper %s\nfeeds bottle\nvisits daily 1pm-11am\n' "$name"
  done
  awk 'BEGIN {
    for (night = 0; night < 60; night++) {
      line = "log"
      for (feed = 0; feed < 10; feed++) {
        minute = (720 + feed * 138 + (night * 37 + feed * 11) % 90) % 1440
        line = line sprintf(" %02d:%02d 25m,", minute / 60, minute % 60)
      }
      print line
    }
  }'
} > large.txt

timeout 120 "$PROGRAM" large.txt > out
grep -q 'tried against 60 logged nights' out
grep -q 'Sunday night' out

# The same, with nights off for each parent, and one for both, which the helpers stay all day for.
awk '{ print }
  /^parent Ana/ { print "off Wed-Sat" }
  /^parent Bea/ { print "off Sat-Tue" }
  /^helper/ { print "visits Sat noon-noon" }' large.txt > off.txt

timeout 120 "$PROGRAM" off.txt > out
grep -q 'Ana has the night off on Wed, Thu, Fri, Sat' out
grep -q 'Bea has the night off on Mon, Tue, Sat, Sun' out

# The first, but with parents who only nurse, and logs that disagree about who can give the first
# feeding. So every night has stepping in.
sed 's/breast, bottle/breast/; s/bottles 25/bottles 40/; s/1pm-11am/noon-noon/' large.txt |
  awk '/^log/ { sub(/25m/, NR % 2 ? "25m breast-only" : "25m bottle-only") } { print }' > mixed.txt

timeout 240 "$PROGRAM" mixed.txt > out
if [ $# = 0 ]; then
  grep -q 'may have to step in' out
  exit
fi

# With that line, settling shifts do away with the stepping in.
grep -q 'wakes Ana to nurse' out
[ "$(grep -c 'may have to step in' out)" = 0 ]

# It's back if Ana leaves during a feeding that only Bea, who has just come home, can finish.
awk '{ print }
  /^parent Ana/ { print "works daily 12:10pm-12:30pm" }
  /^parent Bea/ { print "works daily noon-12:10pm" }' mixed.txt > passing.txt

timeout 600 "$PROGRAM" passing.txt > out
grep -q 'Bea may have to step in' out

# The first, with every night off for both and too few bottles, so that each is tried in turn.
# It has no settling shifts, since with those a night off takes no bottles.
awk '!/^feeding/ { print } /^parent/ { print "off daily" }' large.txt > wishes.txt

timeout 240 "$PROGRAM" wishes.txt > out
grep -q 'Ana is needed on .* after all, as nobody else is free' out
grep -q 'Bea is needed on .* after all, as bottles are short' out
