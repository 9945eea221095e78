#!/bin/sh
# Runs the built program, $PROGRAM, on a large real download and on weeks of a million writes.
set -eu
export TZ=UTC

mkdir -p sheets/.timesheet/journal Opera download
for day in 4 5 6 7 8; do
  awk -v day=$day 'function write(t, file) {
    printf "{\"type\":\"write\",\"at\":\"2021-01-0%dT%02d:%02d:%02dZ\",", day, t / 3600, t / 60 % 60, t % 60
    printf "\"project\":\"Opera\",\"file\":\"%s\",\"trace\":\"saved\"}\n", file
  } BEGIN {
    for (i = 0; i < 200000; i++) write(int(i * 0.4), "rays/step_" i ".dat")
    write(32640, "report.odt"); write(34000, "report.odt"); write(35000, "model.skp")
    write(35940, "report.odt")
  }' > sheets/.timesheet/journal/2021-01-0$day.jsonl
done

"$PROGRAM" draft 2021-01-04 --sheets sheets > /dev/null
test "$(grep -c '^09:00-10:00 Opera$' sheets/2021-W01.txt)" = 5
grep -q '^|    5:00  Total$' sheets/2021-W01.txt
"$PROGRAM" bill 2021-01 --sheets sheets 2> /dev/null | grep -qx 'All projects     5:00'

# Each of 28 projects gets a result every 12 seconds, under a name that has no digits to go by.
for day in 1 2 3 4 5; do
  awk -v day=$day 'BEGIN {
    for (i = 0; i < 200000; i++) {
      t = int(i * 0.43); name = ""
      for (n = day * 200000 + i; n > 0; n = int(n / 26)) name = name sprintf("%c", 97 + n % 26)
      printf "{\"type\":\"write\",\"at\":\"2021-02-0%dT%02d:%02d:%02dZ\",", day, t / 3600, t / 60 % 60, t % 60
      printf "\"project\":\"Hall %d\",\"file\":\"%s.wav\",\"trace\":\"saved\"}\n", i % 28, name
    }
  }' > sheets/.timesheet/journal/2021-02-0$day.jsonl
done

"$PROGRAM" draft 2021-02-01 --sheets sheets > /dev/null
test "$(grep -c 'written all through the night' sheets/2021-W05.txt)" = $((5 * 28))
if grep '^[0-9]' sheets/2021-W05.txt; then echo "named results were billed"; exit 1; fi

# By day, each of 40 projects gets a file every 12 seconds, so only together are they a burst.
for day in 1 2 3 4 5; do
  awk -v day=$day 'BEGIN {
    for (i = 0; i < 200000; i++) {
      t = 25200 + int(i * 0.3); name = ""
      for (n = day * 200000 + i; n > 0; n = int(n / 26)) name = name sprintf("%c", 97 + n % 26)
      printf "{\"type\":\"write\",\"at\":\"2021-03-0%dT%02d:%02d:%02dZ\",", day, t / 3600, t / 60 % 60, t % 60
      printf "\"project\":\"Hall %d\",\"file\":\"%s.pdf\",\"trace\":\"saved\"}\n", i % 40, name
    }
  }' > sheets/.timesheet/journal/2021-03-0$day.jsonl
done

"$PROGRAM" draft 2021-03-01 --sheets sheets > /dev/null
test "$(grep -c 'a burst of many files' sheets/2021-W09.txt)" = $((5 * 40))
if grep '^[0-9]' sheets/2021-W09.txt; then echo "a sync across projects was billed"; exit 1; fi

# The files are copied with fresh dates into a folder that's already watched, so only their number
# and pace give them away. With no night, the hour at which this runs doesn't matter.
(cd download; seq 20000 | tr 0-9 a-j | while read -r name; do echo x > "$name"; done)
mkdir real
echo 'night 00:00-00:00' > real/settings.txt
"$PROGRAM" watch Opera --sheets real 2> log &
watcher=$!
trap 'kill $watcher 2> /dev/null || true' EXIT
for _ in $(seq 600); do
  if grep -q watching log; then break; fi
  sleep 0.1
done

cp -r download/. Opera
sleep 2
kill -TERM $watcher
wait $watcher || test $? = 143

"$PROGRAM" draft "$(date -d '1 hour ago' +%F)" --sheets real > /dev/null
"$PROGRAM" draft --sheets real > /dev/null
grep -q 'a burst of many files' real/2*.txt
if grep '^[0-9]' real/2*.txt; then echo "a copy was billed"; exit 1; fi
