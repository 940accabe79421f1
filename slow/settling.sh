#!/bin/sh
# Plans test/large.sh's families with settling shifts too, which takes a few minutes. Run it as
# `stet build && sh slow/settling.sh`.
set -eu

top=$(cd "$(dirname "$0")/.." && pwd)
folder=$(mktemp -d)
trap 'rm -r "$folder"' EXIT
cd "$folder"
PROGRAM=$top/tmp/main sh "$top/test/large.sh" 'feeding takes 20m'
