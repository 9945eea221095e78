# Timesheet from my saves

This is a Linux program for a consultant who moves among several projects and forgets to note the
hours. It watches your project folders, and tells your own saves from downloads, syncs and the
output of simulations. From your saves it drafts a weekly timesheet, which you can correct in any
text editor, and from those sheets it makes a month's bill.

It's proved that a draft bills no minute twice, that its rounding adds up, and that a bill's amounts
follow from the hours, rates and caps that it's given. Telling your saves from a program's is a
judgment, which is mostly only tested and can be wrong, so read each draft.
[What's proved](#whats-proved) and [What's only tested](#whats-only-tested) say more.

## Try it

Build the program at the top of this repository, and put it on your path:

    stet release -o out/timesheet
    export PATH="$PWD/out:$PATH"

Then run these lines in an empty folder. They watch a project called Opera while one file is saved
there, and print the week's draft and the month's bill. The settings give an hourly rate, and make
that one save stand for half an hour, by day or by night.

    mkdir Opera sheets
    printf 'rate 120\nlead-in 30\nnight 00:00-00:00\n' > sheets/settings.txt
    timesheet watch Opera --sheets sheets &
    sleep 2
    echo 'First thoughts' > Opera/report.txt
    sleep 2
    kill $!; wait
    cat "$(timesheet draft --sheets sheets)"
    timesheet bill "$(date +%Y-%m)" --sheets sheets

With your own date and time, the draft has these lines under today's heading:

    09:43-10:13 Opera
      | 0:30 with 1 save
      |   report.txt at 10:12

The bill comes last, with a warning that the week isn't final yet:

    Bill for 2027-01-01 to 2027-01-31

    Opera
      Date          Hours       Rate         Amount
      2027-01-09     0:30     120.00          60.00
      Total          0:30                     60.00

    All projects     0:30                     60.00

## Use it every day

1. Run `timesheet watch FOLDER...` with a folder for each project. Leave it running, say from your
   desktop's startup programs, since saves are only seen while it runs. It keeps the drafts and
   settings.txt in ~/Timesheets, unless you give every command another folder with `--sheets`.
2. Read each week's draft, and [correct it](#correcting-a-draft). When the week is over, delete its
   `== End of draft` line. The sheet is then final, and is never changed again.
3. Put your rates in settings.txt, and [print a bill](#making-a-bill) with `timesheet bill 2027-01`.

The rest of this page has the fine points.

## Watching

Every 15 minutes, the watcher updates this week's draft and the one before. `timesheet draft`
updates this week's at once and prints its path, and `timesheet draft 2027-01-04` does so for that
date's week.

If a project's folder isn't there, the watcher warns, records the others and tries it again each
minute, and the draft says so. If settings.txt has a mistake, the recording goes on, but no draft is
updated until you mend it. `timesheet draft` gives the line's number. Two folders of the same name
are one project, so the watcher warns of that at each start, and in that day's draft. To bill them
apart, give one by a link that has another name.

settings.txt sets the pause that ends a session (30 minutes), the work that a first save stands for
(5), the rounding (15) and the night's hours. A setting may have a note after it, as in
`pause 45  # minutes`.

## Correcting a draft

A day of real work looks like this. Each line of time is a block, and the saves behind it follow.

    == Monday 2027-01-04 ==
    09:00-09:46 Opera
      | 0:46 with 4 saves
      |   report.odt at 09:04 09:15 09:39 09:45
    09:46-10:20 Big Hall
      | 0:34 with 2 saves
      |   model.skp at 09:58 10:19
      |
      | Not billed:
      |   10:30 to 13:40 Big Hall: a numbered series of files (rays/step_0.dat and 19 more)
      |
      | Billed:
      |    0:45  Opera  (0:46 unrounded)
      |    0:30  Big Hall  (0:34 unrounded)
      |    1:15  Total  (1:20 unrounded)

Change or delete a block's line, or type lines such as these under a day:

    14:00-15:30 Opera  # site visit
    12:00-12:45 unbilled
    # A note to myself

Your lines stay, and overrule the saves. Time that you delete from a block, or cut off a line of
your own, is written down as an `unbilled` line, and deleting that brings it back. A line that can't
be followed, such as a total that you typed over, is kept and marked CHECK.

A block gives way to any line of yours, and of two lines of yours, the lower counts. A line that
reads just like a block is told by its place: **it's the block if it's still above the same `|`
line, and anywhere else it's yours.** That's the block's own saves, or if you deleted those, the
day's next `|` line that you kept. So whatever you type at the foot of a day, below all its `|`
lines, is yours.

## Making a bill

1. Give your hourly rates in settings.txt. A day takes its project's latest rate that has begun, or
   else the latest that names no project. In a tie, the lower line counts. Rates apply to final
   weeks too, so when one changes, add a line with `from` and keep the old one.

       rate 95
       rate 120 Opera
       rate 135.50 from 2027-02-01 Opera

2. Run `timesheet bill` with a month, or with a first and a last date of up to 3,660 days. The
   watcher can keep running.

   A row has a day's rounded hours, and the notes on those of your lines that give it time, less the
   program's own `you took this out of ...`. A row with no rate has no amount, and nor has a total
   that includes it.

3. Read the warnings on standard error. They name each day with a CHECK, and each week in the bill
   that isn't final. Correct those drafts, print the bill again, and delete their end lines. Leave
   the end line on a week that isn't over, or its later saves won't be billed.

   Last come the rates and caps whose names match no project that has a row in the period, whatever
   `--project` says. Such a line changes nothing, so look for a mistake in it, such as a `from` date
   after the name. The line of a project that was just idle gets this warning too.

       settings.txt, line 2 names no project with hours in this period

4. Make each client's bill by adding `--project NAME`, and a copy for your books by adding `--csv`.
   Your notes are printed as you typed them, so read them before you send it.

A week that isn't final is recalculated first. If a week can't be recalculated or read, the command
names it and prints no bill.

### Final sheets

A final sheet is billed as printed, whatever the saves and settings now say. But if a day's lines of
time don't come to its printed unrounded hours, as when you correct it and delete the end line in
one save, the lines win. They're rounded at today's step, and a warning names the day. That can be
less than a recalculation gives, since the saves don't come back where you deleted or shortened a
line of yours. A warning also names a day where you typed two lines that overlap, or something that
the bill can't follow.

You can also type over the hours under "Billed:" as you make a sheet final:

- If a project's hours have an unrounded figure beside them, as in `0:45  Opera  (0:46 unrounded)`,
  and that figure still matches the day's lines, they're billed as you typed them, with no warning.
  You may change the day's total to match.
- If they have no unrounded figure, as when `1:00  Opera` becomes `1:15  Opera`, the lines win, and
  a warning names the day.
- A total that you type over never changes the bill. If it doesn't match, a warning names the day.

### A monthly cap

If a contract limits what you may charge in a month, give the amount and the project in
settings.txt:

    cap 200 Opera

The project's rows use up the cap in order of date, afresh in each calendar month, and a row that
would go over it is charged only what's left. Two days in Opera might then be billed like this:

    Opera
      Date          Hours       Rate         Amount
      2027-01-04     0:45     120.00          90.00
      2027-01-05     1:30     120.00         110.00  site visit; monthly cap reached
      Total          2:15                    200.00

A row with no rate uses none of the cap. Names that differ only in the case of A to Z share one, and
if a project has two, the one further down counts. Caps never show in a sheet. They apply to final
weeks too, and take no `from`, so a new cap also changes a past month's bill if you print it again.

A bill that starts partway through a month only gets what that month's earlier days have left of the
cap, so two half-month bills add up to the month's. It reads those days' weeks as it does its own,
but doesn't warn of them, so make them final first.

## Where the judgment goes wrong

The judgment is made from timing, names and dates. NOTES.md lists the signs that it goes by.

A project's files with the same ending, such as .wav, are taken for a program's if they go on
through four hours of the night (00:00-06:00 unless you change it) with no pause of over an hour.
That whole stretch is left out, with its evening and its morning, whatever the files are called.

**Some unattended output passes for your work.** Bursts, runs of one file or of numbered files, and
writes at night that carry on no session are found by other signs. Unless one of those finds it:

- Output is billed if it comes by day, or covers less than four hours of the night, such as 17:20 to
  03:40. That can bill a whole evening, with no CHECK. Tonight's output is in the draft too, until
  it has gone on that long.
- It's billed if it pauses for over an hour, or changes its ending (.001, .002 after different
  names), so that no one ending lasts four hours of the night. A time when the watcher was off is a
  pause too.
- If another sign finds part of a night's output, the rest is billed unless it lasts the four hours
  alone. Named results in the evening, followed by numbered ones, are an example. So is a burst that
  takes in one result, if the rest then pause for over an hour.
- A few files with another ending beside the results are billed, and so is a summary that comes over
  a minute after the last one.
- If a calculation removes each earlier file within five seconds, its last one is billed.

Have your calculations write to a folder of their own, and name it in settings.txt, as in
`automatic Opera/results/`. That settles all of these. For a single time, delete the block in the
draft, or type a line such as `17:00-24:00 unbilled`.

A copy, download or sync of fewer than eight files is billed too, if they get a fresh date and come
by no temporary name that gives them away, as with a plain `cp`. The eight may be in several
projects. But a few synced files in one project, beside a burst in another, are still billed, since
they look just like your saves.

**Some of your work passes for a program's,** and is listed under "Not billed":

- If you work through four hours of the night on files with one ending, that's left out, with all
  the unbroken work on such files before and after it.
- So is an unbroken day that touches two nights, since the four hours run from the first write at
  night to the last. With `night 22:00-07:00`, a day on .odt files from 06:50 to 22:19 can pass for
  all-night output.
- A night's named results take in your saves with the same ending in that project: while they're
  being written, and before and after them as far as a pause of over an hour. If the results are
  .wav, that can be your whole afternoon on other .wav files.
- A run's end takes in any save in that project, from ten seconds before it to a minute after.
- Work that starts at night is left out, even while a calculation is running.
- These all look like a program's work: an autosave on a timer, eight numbered files in a row, eight
  files saved at once (in all your projects together), six hours on one file with no pause of over
  20 minutes, and a file that your program holds open.
- A sync that brings a few files to each of several projects takes in a save within ten seconds of
  it.
- A slow sync takes in all your saves in that project while its files come every ten seconds or
  faster, even if they're known for copies by their dates.
- Four files that you save at once are a burst, if a calculation writes four more just then.
- While named results come every ten seconds or faster, they take in every save in that project,
  unless an `automatic` line names them.
- Files that you copy or download into the project are left out, if they're known for copies.

Type the time into the draft, as in `21:00-23:30 Opera`, which always overrules the judgment. Or
name your files in settings.txt, as in `hands-on measured*.wav`, which overrules every sign but a
copy and work that starts at night. Keep that pattern narrow, since `hands-on *.wav` bills the
results too. If you often work at night, change the `night` hours, but keep them well over four
hours long, or a night's output can't be found by its ending.

## Limits

**Some saves are missed.**

- A save isn't recorded if it's made through `mmap`, or below a link to a folder outside the
  project.
- A minute with saves in two projects goes to the first. If that happens to all of a project's
  saves, the draft doesn't mention the project at all.
- A lost folder is only shown in the draft for the day when it goes. If you rename a project's
  folder while the watcher runs, your work there isn't recorded, and later days and bills say
  nothing.
- Stop the watcher before you move the folder of timesheets. Otherwise it makes the old folder again
  and records there, with no warning.
- A very slow disk can make a save's time late, since the watcher reads no notices while it waits to
  add to the journal.

**A bill can be wrong, with no warning.**

- A final sheet is short of hours if you made it final before the week was over, or deleted an
  `unbilled` line and the end line in one save.
- A draft that was cut short below Sunday's heading passes for final.
- `bill` doesn't mention a CHECK above Monday's heading, as for a misplaced correction or a damaged
  journal.
- Hours that you type over in a final sheet can be far more than a day has.
  `45:00  Opera  (0:46 unrounded)` bills 45 hours.
- If you file a final sheet elsewhere, its week is drafted afresh without your corrections. A bill
  for the rest of that month can then take it over its cap.
- If you remove a day's file from the journal, in .timesheet/journal, that day's blocks go from a
  draft that isn't final.

**Some names and notes need care.**

- A # in a correction always starts a note, so `14:00-16:00 Studio #2` is billed to Studio. The
  folder `Studio #2` is the project `Studio 2`, which is how a correction or a pattern has to spell
  it.
- Rates, caps and `--project` only ignore the case of A to Z. In a week with no saves in `Élysée`, a
  line for `élysée` gets a CHECK, and misses that project's rate and cap.
- They also tell apart an accent that's a separate character, as in a folder from a Mac. A typed
  `Opéra` matches such a folder in a correction, but nowhere else.
- A file with a name such as `CHECK: levels.txt` makes `bill` warn that its day has a line to CHECK.
- `--csv` leaves a note such as `=1+1` or `-20% agreed` as it is, so a spreadsheet may take it for a
  formula.

**Some things grow large or slow.**

- Nothing clears the journal. Ten results a second for five days take 450 MB, and drafting them
  takes 2.1 GB of memory, even if they're named as `automatic`.
- A week's record in .timesheet grows with each revision of its draft. After 120 revisions of a
  draft that grew to 300,000 lines, it took 113 MB.
- Thousands of corrections in one day are slow. Recalculating 9,000 takes about 14 seconds.

## What's proved

These hold of a draft, for any record of saves (the journal), any settings and any lines of yours.
Reading those from their files, and turning the draft into text, are only tested. The proofs don't
rule out a crash.

- **No minute is billed twice.** A block shares no minute with another block or with a correction,
  and the week's days don't overlap (in the years up to 9997). A project's unrounded total for a day
  is just the minutes that its blocks and your lines give it.
- **Rounding.** A day's rounded project totals add up to its total, rounded to the nearest step, and
  none is moved by a whole step. The week's totals, for each project and in all, are the sums of its
  days'.
- **Automatic activity bills nothing.** If all that was judged automatic were taken out of the
  journal, each day would have the same blocks and totals. That's checked on every recalculation,
  which judges what's left again until it finds nothing more.
- **Blocks follow your saves.** Each minute of a block is followed by a hands-on save in its
  project, within the `pause` setting (or `lead-in`, if that's longer). The lead-in to a hands-on
  save is always in some project's block, unless you corrected it.
- **Your lines overrule the saves.** A recalculation keeps each line that it has no record of
  writing itself, to the letter, under the same day and in the same order. It also keeps each line
  at the foot of a day, even one that reads like a block. A minute that you corrected is billed as
  your line says, or if several cover it, as the one furthest down says. Keeping that record,
  telling your line from a block further up the day, and keeping time that you deleted off the bill
  are only tested.
- **A block shows its saves.** Below it is a line for each file that you saved in its project during
  the block. If midnight or a correction cut it off from the save that it leads up to, that save is
  shown too.
- **All-night output is left out, unless another sign finds part of it.** Take one project's writes
  with the same ending, less those that you named as `hands-on` or that another sign finds. If they
  go on through four hours of the night with no pause of over an hour, all of them are automatic.
  What the other signs find stays automatic. Which times are at night, which files a pattern names,
  and the grouping of files with no dot are only tested.
- The code that watches a project opens none of its files, and writes only to the journal.
- An error in watching one folder, or in updating a draft, isn't passed on to end the other watches.

These hold of a bill, given the hours from the sheets and the rates and caps from the settings.
Reading those, passing them all to the calculation, and printing the bill are only tested. Names
count as the same if they differ only in the case of A to Z, so `opera` is `Opera`, but `élysée`
isn't `Élysée`.

- **Rows.** Each project's day in the period that has time gets one row, and there are no others.
  With `--project`, the rows are just those of that name.
- **Rates.** A row has its project's latest rate that has begun, or else the latest that names no
  project, and never another project's. The choice among the rates that match is proved. Matching a
  rate's name and `from` date to the row, and which line wins a tie, are only tested.
- **Amounts.** Unless a cap lowers it, a row's amount is its hours times its rate, to the nearest
  cent, with a half rounding up. A total is the sum of its rows, and has no amount just when one of
  them has none. Which rows go into each total is only tested.
- **No bill charges a project more than its cap** for any one month. Of two caps for a project, the
  one further down in the settings counts.
- **A cap never raises an amount,** takes one below 0.00, changes a row's hours or rate, or changes
  a row of a project that it doesn't name.
- **A cap takes off no more than it has to.** A row is lowered only when it's more than the month's
  earlier rows have left, even those before the bill's first day, and is then charged what's left.
  This relies on a sheet giving each name one figure a day, which is only tested.
- **Adjoining bills** have exactly the rows of one bill for both, so their hours and amounts add up,
  even under a cap. That's if the sheets' hours and the settings don't change between them. That the
  later bill reads the month's earlier weeks is only tested.
- No bill is printed if one of its weeks can't be read or recalculated.
- A sheet is only replaced if it had its end line when it was read. That it's left alone if you
  delete that line during a recalculation is only tested.

## What's only tested

- **The judgment.** Tests cover the other signs of automatic activity, bursts across projects among
  them, and what's made of the system's notices. They check that your ordinary saves aren't taken
  for it, and that more automatic activity doesn't undo a verdict: a copy doesn't hide a run, and a
  run doesn't break up a burst that it has up to four files in. NOTES.md lists the exceptions.
- **The watcher.** Tests check that a missing folder or a mistake in the settings costs you no save
  elsewhere, and that a long recalculation, in the watcher or in another command, doesn't make a
  save late. They also cover which folders are refused, the warnings, and which weeks are updated.
- **Sessions.** Just which minutes between two saves are in a session, and which project gets them,
  is only tested.
- **Text.** Reading settings.txt and the journal, and reading and writing the draft, are only
  tested. So are the printed times and hours, the counts and times in a block's evidence, and the
  "Not billed" list.
- **Your corrections on the disk.** Tests check that they survive crashes, disk faults, an editor
  that saves an old version, and a save during a recalculation. If a crash and your save both fall
  in the instant when the draft is replaced, your version is put beside it, as WEEK.rescued-….txt.
  On a disk that can't swap two files, such as NFS, a save in that instant can be lost, so keep the
  drafts locally.
- **A bill's hours.** Tests check that a bill has the hours that the sheets print, and that a day
  corrected as it's made final is billed by its lines. They also cover reading the period and
  finding its weeks, the notes, the order of the rows and the warnings, and check that one project's
  bill shows nothing of another's.
- **Making a bill.** Tests check that it keeps your corrections and leaves a final sheet alone,
  through faults and through a save at any point in it.
- **Size.** A week of a million writes is drafted in 2 to 5 seconds and under 500 MB. If they're all
  `hands-on`, each with its own line, drafting, recalculating or billing it takes as long, and 700
  MB. A bill for 3,660 ordinary days takes a second or two, with or without caps.

That the program writes nowhere but the folder of timesheets is checked at run time.
