# Reviews

## 2027-01-08, of 65e4f09

### What I tried
All of it was on the built program.

- **Bills:** 400 random fortnights in five time zones, across the ends of months and changes of the
  clocks, with corrections and with projects such as `Total`, `| x` and `Ré, "x"`. Amounts and caps
  matched a separate model. Split bills and `--project` matched the whole bill, and a sheet whose
  blocks were corrected as it was made final matched a recalculated one. Also a cap of 0, one met
  exactly and one a cent short, the years 0 and 9999, and six bills at once beside the watcher.
- **Files:** sheets and journals cut short, CR LF, a byte order mark, a block of 100,000 files, and
  links to a sheet, to the settings and to their folder.
- **The watcher:** 200 projects, nested ones, folders that move, are replaced or turn up late,
  several editors' ways of saving, a second watcher, and a restart after `kill -9`.

I found no lost correction, no panic and no wrong sum.

The cases below are in UTC, with `rate 100`. "Monday" is 2027-01-04 as README.md shows it, drafted as
`09:00-09:46 Opera` and `09:46-10:20 Big Hall`.

### Bugs
**1. The program's own note puts another client's name on a bill.**
- Input: delete Monday's Opera block, and run `draft 2027-01-04`, which writes
  `09:00-09:46 unbilled  # you took this out of Opera`. Replace the word `unbilled` with
  `Big Hall  # phone call`, and run `bill 2027-01 --project "big hall"`.
- Right: the note is `phone call`. NOTES.md says that "you took this out of ..." is never on a bill,
  because of rule 12. That rule's exception is for what she typed, and she never typed "Opera".
- Seen: Big Hall's row ends with `phone call  # you took this out of Opera`.
- If she puts her note last, as in `09:00-09:46 Big Hall  # you took this out of Opera  # phone call`,
  the row has no note at all. It should have `phone call` there too.

**2. A total that's typed over as the sheet is made final is ignored with no warning.**
- Input: in one save, change Monday's `1:15  Total` to `2:00  Total` and delete the end line. Run
  `bill 2027-01`.
- Right: standard error says `2027-01-04 has a line to CHECK`, as it does if the end line is kept.
  README.md gives a typed-over total as a line that can't be followed, and NOTES.md says that a final
  day with such a line is named "as it would be in a draft".
- Seen: the bill has 1:15 where the final sheet says 2:00, and standard error is empty.
- So it is for a correction typed after a bar, as `  | 14:00-15:30 Opera`. Its 1:30 isn't billed, and
  nothing says so.

### Gaps for the owner to decide
These are as the documents say or allow, but could cost her or a client. I saw each one.

1. **A cap or a rate whose name matches nothing is silent.** `cap 50 Opera #contract`,
   `cap 50 EUR Opera` and `cap 50 Opera from 2027-01-01` are all accepted, and Monday's Opera is
   charged 75.00. `rate 120 Opera from 2027-01-01` leaves it at 100.
2. **Filing a final sheet elsewhere can take a month over its cap.** With `cap 300 Opera`, a final
   week that she corrected to 3:00 bills 300.00 for 1 to 15 January. Move that sheet out of the
   folder, and the bill for 16 to 31 January charges 100.00 more, where it charged 0.00. The week is
   drafted afresh without her corrections, and no warning names it, since it's before the period.
3. **Unattended output can bill a whole evening.** After an hour's work, named results every 20
   minutes from 17:20 to 03:40 make a bill of 11:45, with no CHECK.
4. **A final sheet can be short of hours, with no warning from `bill`,** when:
   - she deletes an `unbilled` line and the end line in one save, so the time doesn't come back;
   - it was made final before the week was over, and the journal has later saves;
   - it has a CHECK above Monday's heading, for a misplaced correction or a damaged journal;
   - it's a draft that was cut short just below Sunday's heading, and so passes for final.
5. **Hours typed over in a final sheet have no sensible limit.** `45:00  Opera  (0:46 unrounded)` bills
   4500.00 for one day, with no warning.
6. **A cap ignores only the case of A to Z, but a correction ignores any case.** With
   `cap 200 Élysée`, a line for `élysée` is capped in a week that has saves there. In a week with none
   it gets the general rate and no cap, and the month comes to 350.00. That day does have a CHECK.
7. **Some work is left out.** Five saves exactly ten minutes apart, as from an autosave, bill nothing,
   though they're listed. A save below a link to a folder outside the project, or one made through
   `mmap`, isn't even listed.
