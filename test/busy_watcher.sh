#!/bin/sh
# Runs the built program, $PROGRAM, to see that a long recalculation costs her no save.
set -eu
export TZ=UTC
. "$(dirname "$0")/helpers.sh"

# record_results DATE: adds 400,000 results to a day's journal.
record_results() {
  echo "$1" | record '{
    for (i = 0; i < 400000; i++) save($1, 25200 + int(i / 10), "Opera", "ir/seat_" i ".wav")
  }'
}

entry_for() { grep -hF "\"file\":\"$1\"" sheets/.timesheet/journal/* > entry; }

# Her save of a file has to be in the journal as a save, within three seconds of its date.
expect_save() {
  wait_for entry_for "$1"
  late=$(($(date -d "$(sed 's/.*"at":"\([^"]*\)".*/\1/' entry)" +%s) - $(stat -c %Y "Big Hall/$1")))
  if [ $late -gt 3 ] || ! grep -qF '"trace":"saved"' entry; then
    echo "recorded $late seconds late: $(cat entry)"
    exit 1
  fi
}

# The watcher starts with the last week that she worked. Thousands of corrections make that slow.
mkdir 'Big Hall'
record_results 2021-01-04
echo 'hands-on *.wav' > sheets/settings.txt
sheet=$("$PROGRAM" draft 2021-01-04 --sheets sheets)
yes '05:00-05:01 unbilled' | head -n 9000 > typed
sed -i '/^== Tuesday/r typed' "$sheet"
echo > sheets/settings.txt

"$PROGRAM" watch 'Big Hall' --sheets sheets 2> log &
watcher=$!
trap 'kill -KILL $watcher ${drafter:-} 2> /dev/null || true' EXIT
wait_for grep -q watching log

# She saves all through it, so no part of the work can hold up the watcher unseen.
saves=0
while grep -qm 1 '^|  *[0-9:]*  Opera' "$sheet"; do
  saves=$((saves + 1))
  test $saves -lt 300
  echo model > "Big Hall/model$saves.skp"
  sleep 1
done

for n in $(seq $saves); do expect_save model$n.skp; done

# Nor can a recalculation in another process, even if it's suspended as it reads today's journal.
today=$(date +%F)
(flock 9; record_results "$today") 9>> sheets/.timesheet/journal/$today.jsonl

# On a busy machine the command may be over before it's caught, and is then run again.
suspend_a_draft() {
  "$PROGRAM" draft "$today" --sheets sheets > /dev/null &
  drafter=$!
  until ls -l /proc/$drafter/fd 2> /dev/null | grep -q "$today.jsonl"; do
    test -e /proc/$drafter/fd/1 || return 1
    sleep 0.01
  done

  sleep 0.05
  kill -STOP $drafter
}

wait_for suspend_a_draft
for name in plan.skp section.skp; do
  echo model > "Big Hall/$name"
  expect_save $name
done

kill -CONT $drafter
wait $drafter
kill -TERM $watcher
wait $watcher || test $? = 143
