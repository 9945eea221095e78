#!/bin/sh
# Runs the built program, $PROGRAM, on the longest period, with an hour on each of its days.
set -eu
export TZ=UTC
. "$(dirname "$0")/helpers.sh"

seq 0 3659 | sed 's/.*/2027-01-04 + & days/' | date -f - +%F | record '{
  for (i = split("4 31 59", minutes); i > 0; i--) {
    save($1, 9 * 3600 + minutes[i] * 60, "Hall " NR % 10, "report.odt")
  }
}'

echo 'rate 999999.99' > sheets/settings.txt
bill() { "$PROGRAM" bill 2027-01-04 2037-01-10 --sheets sheets > bill.txt 2> log; }

bill
grep -qx 'All projects  3660:00  *3659999963.40' bill.txt
test "$(grep -c "isn't final" log)" = 523

# She makes every week final, and in the same save shortens the days of one project.
sed -i '/^== End/d; s/^09:00-10:00 Hall 3$/09:00-09:30 hall 3  # short/' sheets/2*.txt
before=$(cat sheets/2*.txt | cksum)
bill
grep -qx 'All projects  3477:00  *3476999967.06' bill.txt
test "$(grep -c '500000.00  short$' bill.txt)" = 366
test "$(grep -c 'billed by its lines' log)" = 366
test "$(cat sheets/2*.txt | cksum)" = "$before"

# Each of the 121 months gets just its cap from each project, since a day's amount is over it.
for hall in $(seq 0 9); do echo "cap 100 Hall $hall"; done >> sheets/settings.txt
bill
grep -qx 'All projects  3477:00  *121000.00' bill.txt
test "$(grep -c 'monthly cap reached$' bill.txt)" = 3660

# By the 14th, each project has had a day, so the rest of the month is free.
"$PROGRAM" bill 2027-01-14 2027-01-31 --sheets sheets 2> log | grep -qx 'All projects  *17:00  *0.00'
test "$(cat sheets/2*.txt | cksum)" = "$before"

# A sheet that's still being written has no end line either.
exec 3>> sheets/2027-W01.txt
if bill; then echo "an unfinished sheet was billed"; exit 1; fi
grep -q '2027-W01.*another program' log
