# Far larger files than a family would enter: whole days, two months of logs and six adults. Each
# family is a function that prints its file. test/large.sh and slow/large.sh plan for them.

# Takes a name, how they feed, and any more lines about them.
parent() {
  printf 'parent %s\nfeeds %s\npumps 20m after 4h\nsleeps 10pm-7am\n' "$1" "$2"
  shift 2
  printf '%s\n' "$@"
}

# Four helpers, each with these lines.
helpers() {
  for name in Cal Dee Eli Fay; do printf '%s\n' "helper $name" 'feeds bottle' "$@"; done
}

# Sixty logs of ten wakings. Takes what the first waking needs in every other log, and in the rest.
logs() {
  echo 'night noon-noon'
  awk -v even="$1" -v odd="$2" 'BEGIN {
    for (night = 0; night < 60; night++) {
      line = "log"
      for (feed = 0; feed < 10; feed++) {
        minute = (720 + feed * 138 + (night * 37 + feed * 11) % 90) % 1440
        need = feed > 0 ? "feed" : night % 2 ? odd : even
        line = line sprintf(" %02d:%02d 25m %s,", minute / 60, minute % 60, need)
      }
      print line
    }
  }'
}

plain_family() {
  echo 'bottles 25'
  parent Ana 'breast, bottle'
  parent Bea 'breast, bottle'
  helpers 'visits daily 1pm-11am'
  logs feed feed
}

# Each parent has nights off, and both have Saturday, which the helpers stay all day for.
family_with_nights_off() {
  echo 'bottles 25'
  parent Ana 'breast, bottle' 'off Wed-Sat'
  parent Bea 'breast, bottle' 'off Sat-Tue'
  helpers 'visits daily 1pm-11am' 'visits Sat noon-noon'
  logs feed feed
}

# Both ask for every night, and the bottles are too few, so each night off is tried in turn.
family_with_too_many_nights_off() {
  echo 'bottles 25'
  parent Ana 'breast, bottle' 'off daily'
  parent Bea 'breast, bottle' 'off daily'
  helpers 'visits daily 1pm-11am'
  logs feed feed
}

# The parents only nurse, and the logs disagree about who can give the first feeding.
family_with_mixed_logs() {
  echo 'bottles 40'
  parent Ana breast
  parent Bea breast
  helpers 'visits daily noon-noon'
  logs bottle-only breast-only
}

# The logs disagree, and Ana leaves during a feeding that only Bea, just home, can finish.
family_with_passing_parents() {
  echo 'bottles 40'
  parent Ana breast 'works daily 12:10pm-12:30pm'
  parent Bea breast 'works daily noon-12:10pm'
  helpers 'visits daily noon-noon'
  logs bottle-only breast-only
}

# Takes a family, and prints its file with a line that allows settling shifts.
with_settling() {
  echo 'feeding takes 20m'
  "$1"
}

# Takes a time limit in seconds and a command that prints a file, and saves the sheet in `out`.
plan() {
  seconds=$1
  shift
  echo "planning $*"
  "$@" > family.txt
  timeout "$seconds" "$PROGRAM" family.txt > out
}
