#!/bin/sh
# Plans for the largest families that the gate has time for. slow/large.sh has the rest.
set -eu
. "$(dirname "$0")/large_families.sh"

plan 120 plain_family
grep -q 'tried against 60 logged nights' out
grep -q 'Sunday night' out

plan 120 family_with_nights_off
grep -q 'Ana has the night off on Wed, Thu, Fri, Sat' out
grep -q 'Bea has the night off on Mon, Tue, Sat, Sun' out

plan 240 family_with_mixed_logs
grep -q 'may have to step in' out
