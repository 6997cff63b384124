# Notes

## Open questions
- Should a file named `instructions` at the top of the state folder ever be taken for the user's? It
  isn't: nothing tells it from the previous version's copy of a step, which git mustn't be offered
  (rule 14). So the name is still reserved, and `watch` and `sync` remove the file.

## Rules that always hold
1. My script is undone with the instructions that were saved when it was applied, whatever has
   happened to its file since.
2. A script is never undone while a later one that depends on it is still applied.
3. A step that's marked as losing data never runs until I've approved that very step, alone or
   in its plan, and one approval is good for one run. Once instep has planned from a folder that
   marks an applied script's undo, that undo is such a step.
4. If a step may have been cut short, it's marked uncertain, and nothing runs until I've said what
   the database has.
5. When I'm told that the database is in step, it has exactly the folder's scripts, apart from their
   marks, and those that share a table went in in the folder's order.
6. A script that I didn't touch is left alone, unless it shares a table with one that has to move.
   Changing only marks never undoes or applies anything.
7. Nothing runs while a script is still changing or is malformed.
8. Other users can't read my scripts through the state folder.
9. With `--ask-first`, no step of a plan that loses data runs until I've approved that very plan.
10. A plan's approval allows only the steps that I was shown, in that order, once each.
11. `plan` never changes anything.
12. A step that has succeeded is never retried.
13. No step is retried more than `--retries` times in a row.
14. instep never hides a file of mine from git, and never offers git a copy of a script.
15. Once a step has used up its tries, the watcher doesn't run it again until I've saved or removed a
    script, approved or resolved since its first try began.
16. A failure without a `--rolled-back` code is never retried, so `--retries` does nothing alone.
17. An approval never covers a retry. So a step that loses data is never retried, and nor is any step
    of an approved plan, even a harmless one.
18. A change to the scripts ends a step's retries. They don't resume once the scripts have settled,
    even if the step is still called for, so an undo is left for me to resolve.

## Other rules
- Any change to a script's instructions or tables is an edit, even to its spacing or line endings. A
  change to its marks, or to the comments above `--! up`, isn't. A renamed script has vanished, and is
  also new.
- A script that arrives in the middle of the order has the later ones that depend on it redone. Scripts
  that an earlier instep applied in another order are also redone where today's requires it.
- Table names are compared without their case, quotes or schema. A name has only letters, digits,
  `_`, `$` and single hyphens inside it. Anything else after `--! tables`, such as `orders(id)` or
  `public.*`, makes the script malformed. If an earlier version applied such a script, its saved
  original counts as declaring no tables.
- `users.id` is the table `id` in the schema `users`, and not a column.
- A missing folder changes nothing. An empty one undoes everything, with the usual pauses.
- instep doesn't wait for git, but only for `--settle`.
- Hidden files and what's in subfolders are ignored, so a script that's moved into one has vanished.
- A script is malformed if it isn't a regular UTF-8 file (a link isn't, nor is a folder named x.sql),
  has an unknown `--!` line or a merge conflict, has anything but comments above `--! up`, or has a
  missing or blank section. A section with nothing to do needs a comment.
- The folder isn't read while any program has a script open for writing. Linux can tell that for the
  user's own files on a local disk.
- Where it can't, events decide: a script is open from a write that inotify reports until it's closed
  or `touch`ed, even through a rename in the folder. That leaves out writes from before the folder was
  watched or from another machine, and a file that's moved in from another folder, hard-linked or
  swapped while it's open. After lost events or a `touch -c -m`, a closed script may need a `touch`.
- A change that inotify doesn't report, as from another machine, may take a second to be noticed, and
  steps go on meanwhile. It's noticed before the database is said to be in step, if it shows in a
  listing. A folder that's replaced is noticed before the next step.
- A change during a step lets the step finish, and the rest is planned again.
- An undo pauses if its saved section is marked as losing data. Before any step, `watch` and `sync`
  add that mark if the folder marks the undo of a script with the same name, or with the same undo
  instructions, whatever else was edited. The pause, its code and `show` are then as if the script had
  been applied with it. `status` and `plan` save nothing, but show that mark.
- No mark is saved while there's no plan, as when a step is uncertain or a script is malformed.
- A script that has yet to be applied goes by its file. Changing its marks gives its pause another
  code, and removing the one on `up` ends the pause.
- Without `--ask-first`, the steps that come before a pause are run without asking, even if a plan
  was paused and hasn't been approved.
- A step's approval lapses unless that step is the very next thing that's done, and always lapses
  under `--ask-first`. A pause ends by itself when `watch` or `sync` finds that the folder no longer
  calls for its step or its plan.
- A plan's code is the first eight hex digits of the SHA-256 of all its steps' codes, in order. While
  it's paused, no other code is accepted, even that of its only step.
- A plan's approval lapses for good if the watcher or the next `sync` plans anything else, or can't
  plan because the folder is unreadable, a step is uncertain or a record is damaged. A change to
  marks alone makes it another plan, if it changes a step's code. A `sync` that ends before it has
  read the records, as when it's stopped while the folder settles, leaves the approval waiting.
- A plan's approval is spent before its first step. After a failure, a stop, a crash or any change to
  the folder, what remains needs a new one if it loses data.
- `depends on X` only names a script that shares a table with the one that's undone, and not one that
  it depends on through another.
- A step that fails is uncertain, like one that crashes, unless it's an apply that exits with a
  `--rolled-back` code. A failed undo is uncertain even then, unless it's retried. Those codes go from
  1 to 127.
- With `--retries N`, an apply or an undo that exits with a `--rolled-back` code is run again after a
  second, up to N times, unless it ran on an approval. Each time that a step is planned, it has all N.
- When a signal or a change to the folder ends the retries, during a try or a wait, the step ends as
  its last try did. So `sync` exits, and a watcher only plans again if the change was a save.
- A crash during the wait for a retry also leaves the step as its last try did: an apply has changed
  nothing, and an undo is uncertain.
- Only the saved undo instructions are ever run, even if they're wrong. The user then undoes the
  script by hand, and says so with `resolve`.
- A command that can't be started changes nothing, and leaves nothing uncertain.
- A process that the command leaves running is killed after 2 seconds, and the step is uncertain,
  whatever the exit code.
- Only one `watch` or `sync` can use a state folder at a time. While steps are running or waiting
  for a retry, the other commands wait for 5 seconds and then give up.
- A watcher carries on after a problem with the scripts or a step, but exits if its state folder is
  removed, is damaged or can't be written. If it's removed during a step, the step isn't recorded.
- Every file and folder that instep makes is private to the user, including a new state folder and any
  missing ones above it. So other users can't run `status` or `show` on it.
- As they start, `watch` and `sync` make the records, the pause, the command's input and any temporary
  file of theirs private. If one can't be, as when it's another user's, that's an error and nothing runs.
- A `pause.json` that an old instep left at the top of the state folder is left alone, since it could
  be the user's.
- As they start, `watch` and `sync` remove what the previous version left at the top of the state
  folder: the file `instructions` and its drafts, and an empty `watcher.lock` with any empty `wake` or
  `.marker-N` beside it.
- While a watcher of the previous version runs, `watch` and `sync` are refused, and `approve` and
  `resolve` still wake it. That version's own commands don't notice a newer watcher.
- A state folder that has two records of one script's name is damaged.
- In records/, these names are instep's: `.gitignore`, `.pause.json`, `.instep-*`, `.*.saving~`, and 6
  to 10 digits before `.json`.
- If records/ already has a .gitignore that lacks both instep's lines and `*`, or that has a `!` line
  for anything but itself, it's refused as damaged and nothing runs.
