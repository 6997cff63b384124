# Notes

## Open questions
SPEC.md is a short brief, so these were decided without the owner.

- **Is a step that fails as uncertain as one that crashes?** It's taken to be, since many databases
  keep the first half of a failed script. The user can name exit codes that mean "rolled back".
- **What if the saved undo instructions are wrong?** They're still the only ones that are run. The
  user undoes the script by hand, and says so.
- **Has every script vanished if the folder has?** No: a missing folder changes nothing. But an
  empty one undoes everything, with the usual pauses.

## Rules that always hold
1. My script is undone with the instructions that were saved when it was applied, whatever has
   happened to its file since.
2. A script is never undone while a later one that depends on it is still applied.
3. A step that's marked as losing data never runs until I've approved that very step, and one
   approval is good for one run.
4. If a step may have been cut short, it's marked uncertain, and nothing runs until I've said what
   the database has.
5. When I'm told that the database is in step, it has exactly the folder's scripts, and those that
   share a table went in in the folder's order.
6. A script that I didn't touch is left alone, unless it shares a table with one that has to move.
7. Nothing runs while the folder is still changing, or while a script in it is malformed.
