#!/bin/sh
# Runs the built program, $PROGRAM, on a large real download and on weeks of a million writes.
set -eu
export TZ=UTC
. "$(dirname "$0")/helpers.sh"

mkdir Opera download
printf '2021-01-0%d\n' 4 5 6 7 8 | record '{
  for (i = 0; i < 200000; i++) save($1, int(i * 0.4), "Opera", "rays/step_" i ".dat")
  save($1, 32640, "Opera", "report.odt"); save($1, 34000, "Opera", "report.odt")
  save($1, 35000, "Opera", "model.skp"); save($1, 35940, "Opera", "report.odt")
}'

"$PROGRAM" draft 2021-01-04 --sheets sheets > /dev/null
test "$(grep -c '^09:00-10:00 Opera$' sheets/2021-W01.txt)" = 5
grep -q '^|    5:00  Total$' sheets/2021-W01.txt
"$PROGRAM" bill 2021-01 --sheets sheets 2> /dev/null | grep -qx 'All projects     5:00'

# Each of 28 projects gets a result every 12 seconds, under a name that has no digits to go by.
printf '2021-02-0%d\n' 1 2 3 4 5 | record '{
  for (i = 0; i < 200000; i++) {
    save($1, int(i * 0.43), "Hall " i % 28, letters(NR * 200000 + i) ".wav")
  }
}'

"$PROGRAM" draft 2021-02-01 --sheets sheets > /dev/null
test "$(grep -c 'written all through the night' sheets/2021-W05.txt)" = $((5 * 28))
if grep '^[0-9]' sheets/2021-W05.txt; then echo "named results were billed"; exit 1; fi

# By day, each of 40 projects gets a file every 12 seconds, so only together are they a burst.
printf '2021-03-0%d\n' 1 2 3 4 5 | record '{
  for (i = 0; i < 200000; i++) {
    save($1, 25200 + int(i * 0.3), "Hall " i % 40, letters(NR * 200000 + i) ".pdf")
  }
}'

"$PROGRAM" draft 2021-03-01 --sheets sheets > /dev/null
test "$(grep -c 'a burst of many files' sheets/2021-W09.txt)" = $((5 * 40))
if grep '^[0-9]' sheets/2021-W09.txt; then echo "a sync across projects was billed"; exit 1; fi

# The files are copied with fresh dates into a folder that's already watched, so only their number
# and pace give them away. With no night, the hour at which this runs doesn't matter.
(cd download; seq 20000 | tr 0-9 a-j | while read -r name; do echo x > "$name"; done)
mkdir real
echo 'night 00:00-00:00' > real/settings.txt
"$PROGRAM" watch Opera --sheets real 2> log &
watcher=$!
trap 'kill $watcher 2> /dev/null || true' EXIT
wait_for grep -q watching log

cp -r download/. Opera
sleep 2
kill -TERM $watcher
wait $watcher || test $? = 143

"$PROGRAM" draft "$(date -d '1 hour ago' +%F)" --sheets real > /dev/null
"$PROGRAM" draft --sheets real > /dev/null
grep -q 'a burst of many files' real/2*.txt
if grep '^[0-9]' real/2*.txt; then echo "a copy was billed"; exit 1; fi
