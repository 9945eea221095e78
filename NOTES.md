# Notes

## Open questions
- **Which way should doubt fall?** Linux says that a file changed, but not who changed it, so the
  judgment rests on timing, names and dates. Where those look like a machine, the time is left
  unbilled and listed in the draft, since overcharging a client is the worse mistake.
- **Whose is the time between a save in one project and a save in another?** The spec doesn't say.
  It goes to the later save's project, because work comes before its save.
- **What if two of her corrections claim the same minute?** Both can't be billed. Both lines are
  kept, the lower one counts, and the draft says so.

## Rules that must always hold
1. No minute is billed to two projects.
2. A day's rounded project hours add up to that day's rounded total, and rounding moves no project
   by a whole step.
3. Activity judged to be automatic never starts or extends a session.
4. My corrections always survive a recalculation: my lines stay in the draft, and they overrule
   whatever the saves say.
5. Every drafted block shows the saves behind it.
6. The watcher never changes my project files, and never reads what's in them.
