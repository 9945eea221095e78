#!/bin/sh
# Runs README.md's first example on the built program, $PROGRAM, and expects the lines that it shows.
set -eu
here=$(dirname "$0")
. "$here/helpers.sh"

# It's about noon in this zone, so midnight can't split the example's half hour.
export TZ="ZZZ$(($(date -u +%-H) - 12))"

mkdir bin empty
ln -s "$PROGRAM" bin/timesheet
export PATH="$PWD/bin:$PATH"

# On a busy machine, the watcher may need more than the example's two seconds to start.
sed -n '/^    mkdir Opera sheets/,/^$/p' "$here/../README.md" \
  | sed '/timesheet watch/a wait_for grep -q watching ../log' > example.sh
(cd empty; . ../example.sh) > out 2> log

at_any_time() { sed -E 's/[0-9]{4}-[0-9]{2}-[0-9]{2}/DATE/g; s/[0-9]{2}:[0-9]{2}/TIME/g'; }
at_any_time < out > printed
sed -n '/^With your own date/,/^## /s/^    //p' "$here/../README.md" | at_any_time > shown
grep -q '^All projects' shown
if grep -vxFf printed shown; then echo "the example didn't print those lines"; exit 1; fi
grep -q "isn't final" log
