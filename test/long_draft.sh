#!/bin/sh
# Runs the built program, $PROGRAM, on a draft that lists a million files, each on its own line.
set -eu
export TZ=UTC

mkdir -p sheets/.timesheet/journal
printf 'rate 100\nhands-on *.wav\n' > sheets/settings.txt
for day in 0 1 2 3 4; do
  awk -v day=$day 'BEGIN {
    for (i = 0; i < 200000; i++) {
      t = int(i * 0.432)
      printf "{\"type\":\"write\",\"at\":\"2021-01-0%dT%02d:%02d:%02dZ\",", 4 + day, t / 3600, t / 60 % 60, t % 60
      printf "\"project\":\"Opera\",\"file\":\"ir/seat_%d.wav\",\"trace\":\"saved\"}\n", day * 200000 + i
    }
  }' > sheets/.timesheet/journal/2021-01-0$((4 + day)).jsonl
done

# The limit follows the first draft's time, so that it suits any machine.
sheet=sheets/2021-W01.txt
start=$(date +%s)
"$PROGRAM" draft 2021-01-04 --sheets sheets > /dev/null
limit=$((5 * ($(date +%s) - start) + 10))
in_time() { timeout $limit "$PROGRAM" "$@" --sheets sheets || { echo "failed or too slow: $*" >&2; exit 1; }; }

test "$(wc -l < $sheet)" -gt 900000
first=$(cksum < $sheet)
in_time draft 2021-01-04 > /dev/null
test "$(cksum < $sheet)" = "$first"

sed -i '/^== End/d' $sheet
in_time bill 2021-01 > bill.txt 2> log
grep -qx 'All projects   114:00  *11400.00' bill.txt
test ! -s log
