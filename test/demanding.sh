#!/bin/sh
# Plans for two months of logs in which some feedings need one parent in particular. That takes
# many handovers, which is what makes the search slow.
set -eu

# Takes the bottles that arrive each day, and patterns for the kinds of feeding that are bottle-only
# and breast-only. A feeding's kind (0, 1, 2 or 4) comes from its minute, so no two logs contradict.
# A fourth argument is one more line for the file.
family() {
  printf 'night 7pm-8am\nbottles %s more daily\n%s\n' "$1" "${4-}"
  printf 'parent Ana\nfeeds breast\nsleeps 10pm-7am\npumps 20m after 5h\n'
  printf 'parent Ben\nfeeds bottle\nsleeps 10pm-7am\n'
  printf 'helper Jo\nfeeds bottle\nvisits Wed, Sat 7pm-8am\n'
  awk -v bottle="$2" -v breast="$3" 'BEGIN {
    for (night = 0; night < 60; night++) {
      line = "log"
      for (feed = 0; feed < 5; feed++) {
        minute = (1140 + feed * 150 + (night * 37 + feed * 11) % 120) % 1440
        kind = minute * minute % 7
        line = line sprintf(" %02d:%02d 25m %s,", minute / 60, minute % 60,
          kind ~ bottle ? "bottle-only" : kind ~ breast ? "breast-only" : "")
      }
      print line
    }
  }'
}

# Takes the exit code that's expected, and then the arguments of `family`.
expect_in_time() {
  expected_code=$1
  shift
  family "$@" > family.txt
  code=0
  timeout 60 "$PROGRAM" family.txt > out 2> err || code=$?
  if [ "$code" != "$expected_code" ]; then
    echo "family $*: expected exit code $expected_code, but got $code: $(cat err)"
    exit 1
  fi

  if [ "$code" = 0 ]; then grep -q 'Sunday night' out; else grep -q 'no safe plan' err; fi
}

# Some of each, only one kind, few that are left free, and too few bottles.
expect_in_time 0 6 1 2
expect_in_time 0 6 1 none
expect_in_time 0 6 none 2
expect_in_time 0 6 1 '[24]'
expect_in_time 1 1 1 2

# The same, with settling shifts to choose from.
expect_in_time 0 6 1 2 'feeding takes 20m'
expect_in_time 0 6 1 '[24]' 'feeding takes 20m'
expect_in_time 0 0 none 2 'feeding takes 20m'
expect_in_time 1 1 1 2 'feeding takes 20m'
