#!/bin/sh
# Plans for the large families that are too slow for the gate: those with settling shifts, and one
# with too many nights off. It takes a few minutes. Run it as `stet build && sh slow/large.sh`.
set -eu

top=$(cd "$(dirname "$0")/.." && pwd)
PROGRAM=$top/tmp/main
. "$top/test/large_families.sh"
folder=$(mktemp -d)
trap 'rm -r "$folder"' EXIT
cd "$folder"

plan 120 with_settling plain_family
grep -q 'tried against 60 logged nights' out
grep -q 'Sunday night' out

plan 120 with_settling family_with_nights_off
grep -q 'Ana has the night off on Wed, Thu, Fri, Sat' out
grep -q 'Bea has the night off on Mon, Tue, Sat, Sun' out

# Settling shifts do away with the stepping in that these logs would take.
plan 240 with_settling family_with_mixed_logs
grep -q 'wakes Ana to nurse' out
[ "$(grep -c 'may have to step in' out)" = 0 ]

plan 600 with_settling family_with_passing_parents
grep -q 'Bea may have to step in' out

# This one has no settling shifts, since with those a night off takes no bottles.
plan 240 family_with_too_many_nights_off
grep -q 'Ana is needed on .* after all, as nobody else is free' out
grep -q 'Bea is needed on .* after all, as bottles are short' out
