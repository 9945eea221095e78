# Notes

## Rules that must always hold
1. No minute is billed to two projects.
2. A day's rounded project hours add up to that day's rounded total, and rounding moves no project
   by a whole step.
3. Activity judged to be automatic never starts or extends a session. In particular, the sessions
   are the same with all of it gone from the journal.
4. My corrections always survive a recalculation, whether it's for a draft or for a bill: my lines
   stay in the draft, and they overrule whatever the saves say. That goes for a line that reads like
   a block that I took out, unless it's in that block's place.
5. Every drafted block shows the saves behind it.
6. The watcher never changes my project files, and never reads what's in them.
7. Output that goes on all night isn't billed, whatever its files are called before their ending.
   The exception is output that another sign finds in part, as README.md describes.
8. One project's missing folder, a mistake in the settings, or a recalculation of any length never
   costs me a save in a folder that's there. A save that I make meanwhile is still mine, at its own
   time.
9. A burst or a run that's found in one project alone never takes in my save in another.
10. A bill has just the hours that my sheets give its days, so the rows of bills for adjoining
    periods are exactly those of one bill for both, and their hours and amounts add up.
11. A final sheet is never changed, even by making a bill.
12. What's printed for one project shows no other project's name, hours, rate or notes. But my own
    note is printed as I typed it, even if it names another project. The program's own note, which
    does name one, is never printed.
13. No bill charges a project more than its cap for any one month, and the month's earlier days use
    it up first, whether or not I billed them. A cap never raises an amount, or changes a row of a
    project that it doesn't name.

## Other rules
### What counts as a write
- Hidden files, empty files, links, and lock, backup and temporary names are never recorded. Nor is
  opening, renaming or removing a file. A renamed folder's files are listed as having come with it,
  and so is a save in it during the five seconds before.
- Changes to one name within five seconds are one write, even if they replace the file. A file
  that's gone by then isn't recorded.
- Changes that another machine makes on a network disk aren't seen.

### What's automatic
- Doubt falls toward not billing. Linux says that a file changed, but not who changed it, so where
  timing, names and dates look like a machine's, the time is left unbilled and listed in the draft.
- A copy: a file dated more than a minute from when it appeared (three seconds, if it was moved in),
  one that came with its folder, or one renamed from a download's or a sync program's temporary
  name.
- A file that stays open for writing for a minute or more, from when it's made or first written to.
- A burst: eight or more files of one project, with no pause of over ten seconds between them. Four
  of the eight may be a run's, so a save of up to three files beside a simulation is still mine.
  Files named as `automatic` count as a run's here, if they aren't copies and keep coming for a
  minute with no pause of over 30 seconds.
- A run, among files whose paths differ only in their digits. Writes within two seconds are one
  step, and a pause of over three hours ends a run. Any of these makes one, with or without the
  copies and held-open files among them:
  - eight steps in a row to different files, or five at an exact rhythm (2%), or nine at a rough one
    (25%), over at least a minute. An autosave on a timer is such a run;
  - five minutes with no pause of over 30 seconds, or six hours with none of over 20 minutes;
  - four hours of the night with no pause of over an hour. So a night spent on one file is left out
    too, with the unbroken work on that file before it.
- Up to four more writes to a run's files on either side of it, and anything else in that project
  from ten seconds before its end to a minute after.
- Of the writes that none of those signs finds, and that aren't named as `hands-on`: all-night
  output with one ending, as README.md describes. It's listed as written all through the night.
  - The ending follows the last dot of the file's own name, ignoring the case of ASCII letters.
    Files with no dot belong together, apart from those whose name ends in a dot.
  - Files that only make a burst with a run's take part too.
  - Its end takes in other writes as a run's does, if they would otherwise be mine.
- A write at night, unless it carries on a session.
- Whatever these signs find once the automatic writes are taken away, until they find no more.
- Only then, a burst across projects: eight or more different files among the writes that are still
  mine, in all projects together, with no pause of over ten seconds. It's listed for each project,
  and what's left is judged again.
  - Files in different projects are different files.
  - Files named as `hands-on` count toward the eight, but stay mine. If they're a burst or a run in
    their own project alone, they count only for saves in that project, because of rule 9.
- `hands-on` overrules `automatic`. Hands-on files can still make a burst or a run's end that takes
  in another save beside them.

### When more automatic writes give a save back
These may go from automatic to mine:
- a save just after a run's latest step, when that turns out not to be its last;
- up to three files at a time from a burst, when the rest turn out to be a run's;
- what's left of a night's output, when another sign comes to find part of it;
- what's left of a run, if a burst rewrites its files, and the steps outside that burst are too few
  to be a run;
- what's left of a burst across projects, when one project's share comes to be found by another
  sign, and the rest are too few.

### Settings
- On any line, a # starts a note if it has a space or a tab before it, and a space, a tab or the
  line's end after it. A line that begins with # is a note too.
- A pattern is the rest of its line, up to any note, and any other # is part of it. It ignores the
  case of ASCII letters, and isn't reported if it matches nothing.
- New settings apply to any draft that's recalculated, last week's included.
- While settings.txt has a mistake or can't be read, `draft` and `bill` fail, and the watcher warns
  at its start and at each recalculation.

### Sessions and rounding
- The time between a save in one project and a save in another goes to the later save's project.
- A session ends with the minute of its last save. Of two saves at the same instant, the one that
  was recorded first gets the minute.
- Days are split at local midnight, and weeks start on Monday. The hour that repeats when the clocks
  go back is written with a star, as in 02:30*.
- The time zone is the machine's when the folder of timesheets is first used, so travel doesn't move
  blocks. Removing .timesheet/zone takes up the machine's again.
- Half a step rounds up. Spare steps go to the projects that lost most, and in a tie to the one
  worked on first. Corrected time is rounded with the rest, and a week is the sum of its rounded
  days.
- After weeks away, the last week that I worked is recalculated too. Older drafts wait for
  `timesheet draft DATE`.

### Corrections
- A correction may name a project in any case, if the journal has that project in the week or within
  two days of it. Any other name is billed just as it's spelled, and marked CHECK.
- If two of my corrections claim the same minute, the upper one is marked CHECK.
- A `|` line that its day has twice, such as `| 0:05 with 1 save`, doesn't mark a block's place. Of
  two lines that read like a block in its place, the lower is the block. If I delete all the `|`
  lines below a block, its line is mine.
- If I shorten a line of mine, only the minutes that the saves would give back to its project are
  written down as unbilled. Deleting my line, giving it to another project, or moving it clear of
  its old times takes it back, and the saves count there again.
- Blank lines, and changes to the spacing of the program's lines, aren't kept.
- A sheet can't be recalculated or billed if a day's heading is missing or repeated, it isn't UTF-8,
  or its record in .timesheet is damaged. It's left as it is, with an error. So is a draft whose
  record is gone. Removing a draft starts that week afresh.

### Projects and the watcher
- A project has its folder's name as given, less any #. A name can't begin with the word "unbilled".
- The warning of folders of the same name has them as I gave them, even if one is missing.
- A project can't be inside another or hold the timesheets, and one watcher at a time may use a
  folder of timesheets.
- A path that isn't a folder, can't be watched or goes away is tried again as a missing one is. Its
  warning is repeated only if the reason changes.
- Only a folder that's there can be refused at the start, for its name or its place. One that turns
  up or comes back later is checked then, against all the given folders that are there. If it would
  have been refused, it gets a warning and isn't watched. So if two turn up together, one inside the
  other, neither is watched.
- The draft shows when the watcher started, stopped, lost a folder, found one missing, couldn't
  watch one or may have missed saves.
- Commands exit with 1 if they fail, and with 2 for a wrong command line.

### Rates and caps
- An amount is digits, with a point and one or two more if it has decimals, from 0 to 999999.99.
- The rest of the line, after a rate's `from DATE`, is the project's name. It's read like a folder's
  name, less any #, and so is the name after `--project`.
- A cap's name, once any # is gone, can't be empty or begin with the word `from`. Only lower case is
  refused, so a project called "from Oslo" is capped as `From Oslo`.
- The warning of a rate or a cap that names no project goes by the name alone, whether or not the
  line is in force. A project whose time is all rounded away has no row, so its line gets the
  warning.
- A row whose amount is 0.00 anyway isn't lowered, even after the cap is reached.
- A month's earlier weeks are only read if a capped project has a row in the bill's first month.

### Bills
- A week has nothing in it if it has no draft, and a new one would have no line under any day.
- The program's own note is left off a bill from the words "you took this out of" up to the next #
  or the line's end, wherever they are in my note. So what I type after the name needs a # of its
  own.
- With `--project`, standard error still names all the period's days that need a look.
- With no rows, `--csv` prints just its header.

### Final sheets
- One can't be billed while another program has it open for writing.
- The program's lines are those of the recorded draft that has the most of the sheet's lines. If the
  record is gone, a block is a line that has no note, and has its own length printed right below it.
  A `|` line is then mine only if it reads as a correction, or is a total that's neither the sum of
  the rounded hours nor the unrounded ones at today's step.
- My lines are read as in a draft, with three differences:
  - Hours that are billed as typed get no CHECK, and nor does a total that matches them, with or
    without its unrounded figure. Any other `|` line that I typed or changed can't be followed.
  - A name is first matched to the sheet's own projects, and the journal is only asked if the day
    then doesn't come to its printed hours.
  - A line that was below the end line, and is still marked CHECK for it, isn't billed to Sunday.
