#!/bin/sh
# Runs the built program, $PROGRAM, against the real kernel's notices. It starts in an empty folder.
set -eu
export TZ=UTC
. "$(dirname "$0")/helpers.sh"

journal_has() { cat sheets/.timesheet/journal/* 2> /dev/null | grep -qF -- "$1"; }
expect_write() { wait_for journal_has "\"file\":\"$1\",\"trace\":\"$2\""; }

mkdir sheets Opera 'Big Hall' outside outside/drawings
echo 'night 00:00-00:00' > sheets/settings.txt  # So the hour at which this runs doesn't matter.
"$PROGRAM" --sheets sheets watch Opera 'Big Hall' 2> log &
watcher=$!
trap 'kill $watcher 2> /dev/null || true' EXIT
wait_for journal_has '"Opera","event":"started"'
wait_for journal_has '"Big Hall","event":"started"'

echo text > Opera/report.odt
echo text > Opera/.tmp1; mv Opera/.tmp1 Opera/notes.txt
echo text > "$(printf 'Opera/odd\n\377name')"
echo data > outside/plan.pdf; touch -d '2020-01-01' outside/plan.pdf
tar -C outside -cf - plan.pdf | tar -C 'Big Hall' -xf -
echo data > outside/drawings/a.dwg; mv outside/drawings 'Big Hall'
echo data > 'Big Hall/x.zip.part'; mv 'Big Hall/x.zip.part' 'Big Hall/x.zip'
exec 3> 'Big Hall/solver.out'; echo step >&3

expect_write report.odt saved
expect_write notes.txt saved
wait_for journal_has '"file":"odd\n'
expect_write plan.pdf old_date
expect_write drawings/a.dwg with_folder
expect_write x.zip delivered

kill -TERM $watcher
status=0
wait $watcher || status=$?
test $status = 143
expect_write solver.out left_open
if journal_has .tmp1; then echo "a temporary file was recorded"; exit 1; fi

# The save is billed, and her correction to it stands, even on a laptop in another time zone.
day=$(grep -h '"report.odt"' sheets/.timesheet/journal/* | sed 's/.*"at":"\([0-9-]*\)T.*/\1/;q')
draft=$("$PROGRAM" --sheets sheets draft "$day")
grep -q '^[0-9:-]* Opera$' "$draft"
grep -q 'report.odt at' "$draft"
if grep -q '^[0-9:-]* Big Hall$' "$draft"; then echo "a copy was billed"; exit 1; fi

sed -i 's/^\([0-9:-]*\) Opera$/\1 big hall  # it was their report/' "$draft"
TZ=JST-9 "$PROGRAM" --sheets sheets draft "$day" > /dev/null
grep -q 'big hall  # it was their report$' "$draft"
grep -q '^| *0:00  Big Hall' "$draft"
if grep -q '^[0-9:-]* Opera$' "$draft"; then echo "the corrected block came back"; exit 1; fi

# No mistake at login stops the recording: a missing folder, a typo, or two folders of one name.
rm -r sheets
mkdir -p sheets Oslo/Opera
echo 'puase 45' > sheets/settings.txt
"$PROGRAM" --sheets sheets watch Dome Opera Oslo/Opera 2> log &
watcher=$!
wait_for grep -q '^watching Oslo/Opera' log
echo text > Oslo/Opera/brief.odt
expect_write brief.odt saved
wait_for grep -q 'settings.txt, line 1' log
grep -q "can't watch Dome" log
grep -qF 'Opera (Opera, Oslo/Opera)' log
if ls sheets/2*.txt 2> /dev/null; then echo "a draft was made with bad settings"; exit 1; fi

echo 'pause 45  # minutes' > sheets/settings.txt
for day in sheets/.timesheet/journal/*; do
  "$PROGRAM" --sheets sheets draft "$(basename "$day" .jsonl)" > /dev/null
done

grep -q 'missing folder of Dome' sheets/2*.txt
grep -qF 'Opera (Opera, Oslo/Opera)' sheets/2*.txt
kill -TERM $watcher
wait $watcher || test $? = 143
