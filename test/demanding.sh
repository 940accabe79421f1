#!/bin/sh
# Plans for two months of logs in which many feedings need one parent in particular.
set -eu

{
  printf 'night 7pm-8am\nbottles 6 more daily\n'
  printf 'parent Ana\nfeeds breast\nsleeps 10pm-7am\npumps 20m after 5h\n'
  printf 'parent Ben\nfeeds bottle\nsleeps 10pm-7am\n'
  printf 'helper Jo\nfeeds bottle\nvisits Wed, Sat 7pm-8am\n'
  # What a feeding needs depends only on its minute, so that the logs never contradict each other.
  awk 'BEGIN {
    for (night = 0; night < 60; night++) {
      line = "log"
      for (feed = 0; feed < 5; feed++) {
        minute = (1140 + feed * 150 + (night * 37 + feed * 11) % 120) % 1440
        need = minute * minute % 7
        line = line sprintf(" %02d:%02d 25m %s,", minute / 60, minute % 60,
          need == 1 ? "bottle-only" : need == 2 ? "breast-only" : "")
      }
      print line
    }
  }'
} > family.txt

timeout 20 "$PROGRAM" family.txt > out
grep -q 'Sunday night' out
