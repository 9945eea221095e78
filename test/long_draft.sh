#!/bin/sh
# Runs the built program, $PROGRAM, on a draft that lists a million files, each on its own line.
set -eu
export TZ=UTC
. "$(dirname "$0")/helpers.sh"

printf '2021-01-0%d\n' 4 5 6 7 8 | record '{
  for (i = 0; i < 200000; i++) {
    save($1, int(i * 0.432), "Opera", "ir/seat_" ((NR - 1) * 200000 + i) ".wav")
  }
}'
printf 'rate 100\nhands-on *.wav\n' > sheets/settings.txt

# The limit follows the first draft's time, so that it suits any machine.
sheet=sheets/2021-W01.txt
start=$(date +%s)
"$PROGRAM" draft 2021-01-04 --sheets sheets > /dev/null
limit=$((5 * ($(date +%s) - start) + 10))
in_time() {
  timeout $limit "$PROGRAM" "$@" --sheets sheets > out 2> log && return
  echo "failed or too slow: $* ${change:-} ${state:-}"
  exit 1
}

test "$(wc -l < $sheet)" -gt 900000
first=$(cksum < $sheet)
in_time draft 2021-01-04
test "$(cksum < $sheet)" = "$first"

sed -i '/^== End/d' $sheet
in_time bill 2021-01
grep -qx 'All projects   114:00  *11400.00' out
test ! -s log

# Nor may anything that she does to all the lines of a day be slow, in a draft or a final sheet.
rm -r $sheet sheets/.timesheet/2021-W01.json sheets/.timesheet/journal/2021-01-0[4678].jsonl
in_time draft 2021-01-04
mv sheets drafted
for change in reverse delete retype copy no_pattern no_record; do
  for state in draft final; do
    rm -rf sheets
    cp -r drafted sheets
    hours=18:00
    case $change-$state in
      reverse-*) (sed '/seat_/,$d' drafted/2*.txt; grep seat_ drafted/2*.txt | tac
        tac drafted/2*.txt | sed '/seat_/,$d' | tac) > $sheet ;;
      delete-*) sed -i '/seat_/d' $sheet ;;
      retype-*) sed -i 's/seat_/row_/' $sheet ;;
      copy-*) sed -i '/seat_/p' $sheet ;;
      no_pattern-draft) echo 'rate 100' > sheets/settings.txt; hours= ;;
      no_record-final) rm sheets/.timesheet/2021-W01.json ;;
      *) continue ;;
    esac

    if [ $state = final ]; then sed -i '/^== End/d' $sheet; fi
    in_time bill 2021-01
    test "$(awk '/^All projects/ { print $3 }' out)" = "$hours"
  done
done
