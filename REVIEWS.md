# Reviews

## 2027-01-08, of 65e4f09

### What I tried
All of it was on the built program.

- **Bills:** 400 random fortnights in five time zones, across the ends of months and changes of the
  clocks, with corrections and with projects such as `Total`, `| x` and `Ré, "x"`. Amounts and caps
  matched a separate model. Split bills and `--project` matched the whole bill, and a sheet whose
  blocks were corrected as it was made final matched a recalculated one. Also a cap of 0, one met
  exactly and one a cent short, the years 0 and 9999, and six bills at once beside the watcher.
- **Files:** sheets and journals cut short, CR LF, a byte order mark, a block of 100,000 files, and
  links to a sheet, to the settings and to their folder.
- **The watcher:** 200 projects, nested ones, folders that move, are replaced or turn up late,
  several editors' ways of saving, a second watcher, and a restart after `kill -9`.

I found no lost correction, no panic and no wrong sum.

The cases below are in UTC, with `rate 100`. "Monday" is 2027-01-04 as README.md shows it, drafted as
`09:00-09:46 Opera` and `09:46-10:20 Big Hall`.

### Bugs
**1. The program's own note puts another client's name on a bill.**
- Input: delete Monday's Opera block, and run `draft 2027-01-04`, which writes
  `09:00-09:46 unbilled  # you took this out of Opera`. Replace the word `unbilled` with
  `Big Hall  # phone call`, and run `bill 2027-01 --project "big hall"`.
- Right: the note is `phone call`. NOTES.md says that "you took this out of ..." is never on a bill,
  because of rule 12. That rule's exception is for what she typed, and she never typed "Opera".
- Seen: Big Hall's row ends with `phone call  # you took this out of Opera`.
- If she puts her note last, as in `09:00-09:46 Big Hall  # you took this out of Opera  # phone call`,
  the row has no note at all. It should have `phone call` there too.

**2. A total that's typed over as the sheet is made final is ignored with no warning.**
- Input: in one save, change Monday's `1:15  Total` to `2:00  Total` and delete the end line. Run
  `bill 2027-01`.
- Right: standard error says `2027-01-04 has a line to CHECK`, as it does if the end line is kept.
  README.md gives a typed-over total as a line that can't be followed, and NOTES.md says that a final
  day with such a line is named "as it would be in a draft".
- Seen: the bill has 1:15 where the final sheet says 2:00, and standard error is empty.
- So it is for a correction typed after a bar, as `  | 14:00-15:30 Opera`. Its 1:30 isn't billed, and
  nothing says so.

### Gaps for the owner to decide
These are as the documents say or allow, but could cost her or a client. I saw each one.

1. **A cap or a rate whose name matches nothing is silent.** `cap 50 Opera #contract`,
   `cap 50 EUR Opera` and `cap 50 Opera from 2027-01-01` are all accepted, and Monday's Opera is
   charged 75.00. `rate 120 Opera from 2027-01-01` leaves it at 100.
2. **Filing a final sheet elsewhere can take a month over its cap.** With `cap 300 Opera`, a final
   week that she corrected to 3:00 bills 300.00 for 1 to 15 January. Move that sheet out of the
   folder, and the bill for 16 to 31 January charges 100.00 more, where it charged 0.00. The week is
   drafted afresh without her corrections, and no warning names it, since it's before the period.
3. **Unattended output can bill a whole evening.** After an hour's work, named results every 20
   minutes from 17:20 to 03:40 make a bill of 11:45, with no CHECK.
4. **A final sheet can be short of hours, with no warning from `bill`,** when:
   - she deletes an `unbilled` line and the end line in one save, so the time doesn't come back;
   - it was made final before the week was over, and the journal has later saves;
   - it has a CHECK above Monday's heading, for a misplaced correction or a damaged journal;
   - it's a draft that was cut short just below Sunday's heading, and so passes for final.
5. **Hours typed over in a final sheet have no sensible limit.** `45:00  Opera  (0:46 unrounded)` bills
   4500.00 for one day, with no warning.
6. **A cap ignores only the case of A to Z, but a correction ignores any case.** With
   `cap 200 Élysée`, a line for `élysée` is capped in a week that has saves there. In a week with none
   it gets the general rate and no cap, and the month comes to 350.00. That day does have a CHECK.
7. **Some work is left out.** Five saves exactly ten minutes apart, as from an autosave, bill nothing,
   though they're listed. A save below a link to a folder outside the project, or one made through
   `mmap`, isn't even listed.

## 2027-01-09, of 6ff3d95

The code is as it was for the review above, so its bugs and gaps still stand.

### What I tried
All of it was on the built program, where that review didn't look.

- **Corrections:** lines that are moved, copied or retyped. Also 9,600 saves of a draft, in place, by
  renaming and as vim does, while `draft` and `bill` ran in a loop. None of those saves was lost.
- **The watcher:** odd file names, subfolders that move between projects or swap names, an overflow
  of the kernel's queue, `nohup`, programs that only read, a held-open log whose folder is renamed,
  a slow sync, and the timesheets put inside a project by a link or by `..`.
- **Settings:** nine patterns, seven forms of `TZ`, and names with a # or an accent.
- **Size:** up to 4.3 million writes in a week, 30 patterns, 1,440 corrections in a day, and
  recalculating a draft that's already very long.

I saw no panic. The cases below are in UTC, with `rate 100`, and "Monday" is as above.

### Bugs
**1. Her line is dropped if it reads the same as a block that she took out.**
- Input: in one save, delete Monday's `09:00-09:46 Opera`, and type these at the foot of the day.
  Run `draft 2027-01-04`.

      08:00-17:00 Big Hall
      09:00-09:46 Opera

- Right: both lines stay and the lower one counts, so Big Hall has 8:15 and Opera 0:45, with a CHECK.
  That's rule 4, and it's what happens if she leaves the block's line where it was.
- Seen: the Opera line is gone from the draft, and there's no CHECK. Big Hall is billed 900.00 for
  9:00, and Opera nothing.
- With `00:00-24:00 unbilled` as the upper line, her Opera line goes too, and the day bills nothing.

**2. Recalculating a very long draft takes minutes, and costs her the saves made meanwhile.**
- Input: `hands-on *.wav`, and a week's journal with writes to `ir/seat_N.wav`, each with its own N,
  spread evenly over Monday to Friday. README.md warns that this pattern bills the results, but not
  of any other harm. Run `draft 2027-01-04` twice.
- Right: the second run takes seconds, as the first does. README.md gives 2 to 5 seconds for a
  million writes.
- Seen: for a million writes, the first took 6 seconds and the second 586. For 300,000, with the
  pattern taken out again in between, they took 2 and 47. If that sheet is made final instead, a
  `bill` that reads it takes 45.
- Input: with such a draft of 500,000 writes for the current week, take the pattern out, start the
  watcher on Big Hall, and 15 seconds later save `model.skp` there.
- Right: the save is hers, at the time when she made it.
- Seen: it was recorded two minutes late, when the recalculation ended, and is listed under
  "Not billed" as `copied in with an old date`. The journal has it so, and no setting brings it back.

**3. A file's name can raise a false warning.** This is a small one.
- Input: saves of `CHECK: levels.txt` on Monday, and then `bill 2027-01`.
- Right: no day is named, since the draft has no line to check.
- Seen: `2027-01-04 has a line to CHECK`.

### Gaps for the owner to decide
These are as the documents say or allow, but could cost her or a client. I saw each one.

1. **A lost folder is only shown on the day when it goes.** If she renames a project's folder and
   leaves the watcher running, later days and the next week's draft say nothing, and nor does `bill`.
   Her work there isn't recorded.
2. **Moving the folder of timesheets splits the journal, with no warning.** A running watcher makes
   the old folder again, with no settings, and records there. A bill from the moved one lacks those
   saves.
3. **A correction that gives a folder's real name can bill another client.** With the folders
   `Studio` and `Studio #2`, `14:00-16:00 Studio #2` is billed to Studio with the note `2`, and no
   CHECK. A rate takes that spelling for the second project. `automatic Hall #2/results/` silently
   matches nothing in the folder `Hall #2`.
4. **Names that look the same can miss a rate and a cap.** If the folder `Opéra` has its accent as a
   separate character, as one from a Mac may, a typed `Opéra` matches it in a correction but nowhere
   else. With `rate 150 Opéra` and `cap 50 Opéra`, 3:15 was billed as 325.00, and `--project Opéra`
   had no rows.
5. **An overlap that's typed as the sheet is made final has no warning.** Type `09:00-09:46 Big Hall`
   right under Monday's heading, above an `unbilled` line for that time, and delete the end line. It
   isn't billed, and standard error is empty. In a draft it gets a CHECK.
6. **A project's saves can be missing from the draft altogether.** Six times in two hours, she saves
   a note in Opera, and 35 seconds later in the same minute her model in Big Hall. Opera gets 2:00,
   and Big Hall isn't mentioned, even under "Not billed".
7. **A slow sync takes in all her saves in that project,** even if its files are known for copies by
   their dates. With a photo arriving every four seconds, each save of report.odt was "a burst".
   README.md's list of such cases doesn't have this one.
8. **If a day's journal file is removed, `bill` empties that day** in a draft that isn't final, and
   says nothing. She may want to remove them, since nothing else does: ten results a second for five
   days take 450 MB, and drafting them takes 2.1 GB of memory, even if they're named as `automatic`.
9. **`--csv` leaves a note such as `=1+1` or `-20% agreed` as it is,** so a spreadsheet may take it
   for a formula.
