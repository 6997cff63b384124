# Notes
There are no open questions. A *mark* is the words `loses data` on a script's section.

## Rules that always hold
1. **Originals.** My script is undone with the instructions that were saved when it was applied,
   whatever has happened to its file since.
2. **Dependents.** A script is never undone while a later one that depends on it is still applied.
3. **Approvals.** A marked step never runs until I've approved that very step, alone or in its plan.
   With `--ask-first`, no step of its plan runs until I've approved that very plan. An approval allows
   only the steps that I was shown, in that order, once each. Once instep has planned from a folder
   that marks an applied script's undo, that undo is a marked step.
4. **Uncertain steps.** If a step may have been cut short, it's uncertain, and nothing runs until I've
   said what the database has.
5. **In step.** When I'm told that the database is in step, it has exactly the folder's scripts, apart
   from their marks, and those that share a table went in in the folder's order.
6. **Sparing.** A script that I didn't touch is left alone, unless it shares a table with one that has
   to move. Changing only marks never undoes or applies anything.
7. **Settling.** Nothing runs while a script is still changing or is malformed.
8. **Retries.** A step is only retried after it has failed with a `--rolled-back` code, and at most
   `--retries` times each time that it's planned. An approval never covers a retry, even of a harmless
   step in an approved plan. A signal, a change to the scripts or a crash during the wait ends the
   retries for good, and leaves the step as its last try did: an apply has changed nothing, and an undo
   is uncertain. Once its tries have ended, the watcher doesn't run it again until I've saved or removed
   a script, approved or resolved since its first try began.
9. **Looking.** `plan` never changes anything.
10. **Privacy.** Other users can't read my scripts through the state folder.
11. **Git.** instep never hides a file of mine from git, and never offers git a copy of a script.

## Other rules
### Scripts
- Any change to a script's instructions or tables is an edit, even to its spacing or line endings. A
  change to the comments above `--! up` isn't. A renamed script has vanished, and is also new.
- Hidden files are ignored, so a script that's renamed to one has vanished.
- A script is malformed if it isn't a regular UTF-8 file (a link isn't, nor is a folder named x.sql),
  has an unknown `--!` line, has anything but comments above `--! up`, or has a missing or blank
  section. A section with nothing to do needs a comment.
- Table names are compared without their case, quotes or schema. A name has only letters, digits,
  `_`, `$` and single hyphens inside it. Anything else after `--! tables`, such as `orders(id)` or
  `public.*`, makes the script malformed. A saved original that has such a word counts as declaring
  no tables.
- `depends on X` only names a script that shares a table with the one that's undone, and not one that
  it depends on through another.

### Noticing changes
- The folder isn't read while any program has a script open for writing. Linux can tell that for the
  user's own files on a local disk. Where it can't, a script is open from a write that inotify reports
  until it's closed or `touch`ed, even through a rename in the folder. That leaves out writes from
  before the folder was watched or from another machine, and a file that's moved in from another
  folder, hard-linked or swapped while it's open. After lost events or a `touch -c -m`, a closed script
  may need a `touch`.
- Steps go on until a change that inotify doesn't report is noticed. It's noticed before the database
  is said to be in step, if it shows in a listing. A folder that's replaced is noticed before the next
  step.
- A change during a step lets the step finish, and the rest is planned again.

### Marks and approvals
- A saved undo gains a mark if the folder marks the undo of a script with the same name, or with the
  same undo instructions, whatever else was edited. Its pause and code are then as if the script had
  been applied with it. `status` and `plan` save nothing, but show that mark.
- A script that has yet to be applied goes by its file. Changing its marks gives its pause another
  code, and removing the one on `up` ends the pause.
- Without `--ask-first`, the steps that come before a pause are run without asking, even if a plan
  was paused and hasn't been approved.
- A plan's code is the first eight hex digits of the SHA-256 of all its steps' codes, in order. While
  it's paused, no other code is accepted, even that of its only step.
- A pause ends by itself when `watch` or `sync` finds that the folder no longer calls for it.
- The first `watch` or `sync` to read the records spends any approval, before it runs a step. One that
  ends sooner, as when it's stopped while the folder settles, leaves it waiting. A step's approval then
  only counts if that step is the very next thing that's done, and never under `--ask-first`. A plan's
  only counts if all the steps' codes are the same, which a change to marks can alter. A plan's also
  lapses if nothing can be planned, because the scripts are unreadable, a step is uncertain or the
  state folder is damaged.

### The command
- `--rolled-back` codes go from 1 to 127.
- A command that can't be started changes nothing, and leaves nothing uncertain.

### The state folder
- Only one `watch` or `sync` can use a state folder at a time. While steps are running or waiting
  for a retry, the other commands wait for 5 seconds and then give up.
- A watcher carries on after a problem with the scripts or a step, but exits if its state folder is
  removed, is damaged or can't be written. If it's removed during a step, the step isn't recorded.
- It's damaged if it has two records of one script's name, or a records/.gitignore that lacks both
  instep's lines and `*`, or has a `!` line for anything but itself.
- In records/, these names are instep's: `.gitignore`, `.pause.json`, `.instep-*`, `.*.saving~`, and 6
  to 10 digits before `.json`.
- Every file and folder that instep makes is private to the user, including a new state folder and any
  missing ones above it. So other users can't run `status` or `show` on it. If a copy of a script that
  was already there can't be made private, as when it's another user's, nothing runs.
- The name `instructions` is reserved at the top of the state folder, as README.md warns. `watch` and
  `sync` also remove that file's drafts, and an empty `watcher.lock` with any empty `wake` or
  `.marker-N` beside it. They leave a `pause.json` there alone.
- While a watcher with the flat layout holds that `watcher.lock`, `watch` and `sync` are refused, and
  `approve` and `resolve` still wake it. That version's own commands don't notice a newer watcher.
