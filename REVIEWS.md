# Reviews
Since mended: the first review's bugs 1 to 4 and its gap 5, and the second's bugs 1 and 2. The owner
has decided that the other findings need no change.

## 2027-01-09, at 875bfdc
Four bugs, each seen in the built program. None undid a script with the wrong instructions, or ran a
step that's marked as losing data without an approval.

**Tried, and found right:** odd option values, arguments and file names; a pipe or a link as a script;
10,000 scripts (18 s to apply, 0.5 s to plan); a 205 MB script with control characters; about 870 random
saves, slow writes, removals, folder swaps and `plan`s under a watcher, checked against the SQLite
database; a state folder that's moved or replaced; a closed terminal, `nohup`, an ignored SIGCHLD and a
full output; and retries while an app holds SQLite's write lock. No database server was tried.

Below, `SQLITE` is README.md's `sqlite3 -bail dev.db BEGIN '.read /dev/stdin' COMMIT` (SQLite 3.40).

### Bugs
**1. A watcher runs a failing step forever if the database is in the state or the scripts folder.**

```sh
sqlite3 dev.db "CREATE TABLE users (id INTEGER PRIMARY KEY, email TEXT);
  WITH RECURSIVE c(x) AS (SELECT 1 UNION ALL SELECT x + 1 FROM c WHERE x < 1000000)
  INSERT INTO users SELECT x, hex(randomblob(16)) FROM c; CREATE INDEX e ON users (email)"
mkdir migrations
cat > migrations/1.sql <<'END'
--! up
UPDATE users SET email = lower(email); SELECT typo FROM users;
--! down
-- nothing
END
instep watch --state . --rolled-back 1 sqlite3 -bail dev.db BEGIN '.read /dev/stdin' COMMIT
```

- Right: one try, and the next "when you next save a script" (README.md, rule 13). That's what happens
  without `--state .`.
- Seen: 11 tries in 60 s with no script touched, and still going when it was stopped. Each rewrites the
  80 MB database under its write lock. It also happens with .instep/dev.db or migrations/dev.db. With
  `--retries 2` there were 11 tries too, and no `retry` line. 200,000 rows were too few to show it.
- With the typo taken out, a 2.sql marked `up loses data`, and `sync --state . --ask-first`, the
  approved plan stopped after 1.sql and asked again. README.md says that it runs with no more pauses.
- NOTES.md counts lost events as a change, but here the step's own writes bring that about every time.

**2. With README.md's SQLite command, an app that's reading defeats `--retries`.**
- Input: an app runs `BEGIN; SELECT * FROM t;` on dev.db, and holds that for two seconds. Meanwhile run
  `instep sync --rolled-back 1 --retries 5 SQLITE`, with a new script that creates a table.
- Right: it's retried and succeeds. This is the ticket's own case: "database is locked" for two
  seconds, with nothing changed.
- Seen: `database is locked (5)`, then `uncertain: apply 1.sql: the command exited with 5`, exit code 4
  and no retry. It has to be resolved by hand, and so does an undo. instep keeps its rule here, but the
  one command line that README.md offers doesn't do the job. Adding `--rolled-back 5` got the apply
  through.

**3. An `approve` or a `resolve` just after a save gives a step more than its N retries.**
- Input: 1.sql is marked `up loses data` and runs `true`, and 2.sql runs `exit 1`. Start
  `instep watch --ask-first --rolled-back 1 --retries 2 sh`. At the pause, run
  `touch migrations/2.sql; instep approve CODE`.
- Right: 2.sql runs once, since no step of an approved plan is retried, and in any case at most 3 times
  (rule 13). Without the `touch`, it runs once.
- Seen: it ran 4 times in a row, with no save after the first.
- Without `--retries`, let 1.sql be unmarked and run `exit 2`, and answer with
  `touch migrations/2.sql; instep resolve 1.sql applied`. 2.sql runs twice, where rule 13 allows once.

**4. A file of the user's named `wake` in the state folder is emptied.**
- Input: `mkdir db; echo precious > db/wake`, pause a step with `--state db`, and approve it.
- Right: the file is kept, or the command refuses. README.md allows for the user's own files there, and
  NOTES.md reserves only the name `instructions`.
- Seen: db/wake has 0 bytes, with no warning. Likewise, a db/records/ of the user's gains a .gitignore
  of `*` before instep refuses it as damaged, and that file stays.

### For the owner to decide
These follow from what README.md or NOTES.md says, but each could hurt a user. All were seen.
1. **A marked undo can run unasked.** Mark an applied script's undo while another script is malformed
   (an empty new file will do), run `sync`, and then remove both. The table is dropped with no pause. So
   it is if a script is renamed and marked at once, and its undo also gains a blank line. Should a mark
   be saved even when there's no plan, and should spacing count in matching it?
2. **Retries multiply the harm of a script's own `COMMIT`.** With `--rolled-back 1 --retries 3 SQLITE`,
   `INSERT INTO t VALUES (1); COMMIT;` left four rows, and instep said "changed nothing". Can README.md
   offer a command that's safe against that?
3. **A slip in `--! tables` loses a dependent silently.** An index's script that declares `users.id`
   stays "applied" when `users` is dropped and made again, so instep says "in step" with the index gone.
   `--! tables a,` with `--   b` on the next line is accepted too, and declares only `a`. Should a dot or
   a trailing comma get a warning?
4. **A step can be resolved while it's still running.** `kill -9` both instep and its `stet-exec`
   helper, which are what `pidof` gives for instep's full path. If the command is a wrapper that closes
   inherited files, as Python's `subprocess` does, its child lives on without the lock. `resolve … undone`
   was accepted at once, and the child made its change afterward. Should README.md warn of that?
5. **Git doesn't ignore all of the state in a folder that was already there.** With `--state db`, git
   lists db/instructions, a copy of the last step and any secret in it, as a file to add. `git stash -u`
   takes db/watcher.lock, and the watcher exits with "it's no longer known what's applied", though the
   records are whole. Should those files be with the records?
6. **A script that's missing for longer than `--settle` is undone,** as in a stalled checkout, and
   unasked unless it's marked. Is 500 ms long enough as the default?
7. **`--retries` without `--rolled-back` is accepted, and does nothing.** Should it be refused?

## 2027-01-09, at 47c61c1
A second look at the same code, where the first didn't look. Five more bugs, each seen in the built
program. The first can lose a user's script, and the last two are small. Those above still stand.

**Tried, and found right:** 600 signals and kills at random moments of a plan (none of the 450 signals
left a step uncertain, and no kill left one unrecorded); two signals in a row, `timeout`, and Ctrl-Z;
the command's arguments and environment; records and a pause that are cut short; linked folders, and
links that are switched under a watcher; moving the project during a step; replacing instep's binary
while it runs; the state and the watchers of two older versions (3e1822b and e7ac816); `show` fed back
as the script, with thousands of Unicode table names; file times in 1901 and 2400; and 3,000 scripts of
15 tables each, half of them edited (3 s to plan). Still no database server: Postgres doesn't run as
root, and the review couldn't be another user.

### Bugs
**1. If instep makes a state folder that's also to hold the scripts, git ignores them, and a checkout
can destroy one.** Start on a branch with no scripts yet, and so no migrations/, since git keeps no
empty folder. Let the branch `theirs` have a migrations/1.sql.

```sh
instep watch --state migrations sh &
sleep 1; printf -- '--! up\necho mine\n--! down\ntrue\n' > migrations/1.sql
sleep 1; git status --short
git checkout theirs
```

- Right: git lists the new script, and refuses to overwrite it. That's what happens if migrations/ was
  there before instep started. Keeping the state among the scripts is allowed, and has a test.
- Seen: git lists nothing, and the checkout replaces 1.sql with no warning. The watcher then undoes my
  script and removes its record, so no copy of it is left anywhere.
- It's the same with `--state db --scripts db/migrations` when there's no db/ yet. There, `git add -A`
  added nothing, and git said "working tree clean", so the scripts would never reach the team.
- NOTES.md says that a state folder that instep makes gets a .gitignore, but that's to hide the records.

**2. A merge conflict is applied and saved if git's markers are longer than seven characters.**
- Input: put `*.sql conflict-marker-size=10` in .gitattributes, and apply 1.sql. Merge a branch whose
  edit of its `--! down` section conflicts with this one's. Then run
  `instep sync --rolled-back 1 SQLITE`.
- Right: "there's an unresolved merge conflict", and nothing runs (NOTES.md, and rule 7).
- Seen: `undo 1.sql`, `apply 1.sql` and `in step`. The saved undo begins `<<<<<<<<<< HEAD`. Once the
  conflict is settled, that undo fails with a syntax error, and has to be done and resolved by hand.

**3. A linked scripts folder is refused if the link is inside the state folder.**
- Input: `mkdir db; ln -s ../../shared/migrations db/migrations`, where that folder has a script. Then
  `instep sync --state db --scripts db/migrations sh`.
- Right: it's applied, as it is without `--state db`. Nothing rules out the link or that state folder.
- Seen: exit code 1, `db/migrations: access is denied`, and a paragraph that tells the user to edit
  package.stet. `plan` fails too, and so does `--state .` with a linked migrations/.

**4. `show` doesn't print the script as it was.**
- Input: apply a script that begins with `-- Ticket 42: run after hours` and
  `--! tables Sales.Orders, "Order Items"`. Then `instep show 1.sql`.
- Right: those two lines. README.md says that it prints a script "as it was when it was applied", and
  that "all of it" is in the record. That matters to someone who's getting a vanished file back.
- Seen: the comment is gone, and the tables are `--! tables items, order, orders`. Both sections are exact.

**5. A scripts folder that becomes a looping link ends the watcher.**
- Input: under a watcher, `mv migrations m; ln -s migrations migrations`, a usual slip with `ln`.
- Right: it complains and carries on (NOTES.md), as it does if migrations is missing or is a file.
- Seen: `migrations: the path or the operation is invalid`, and it exits with 1.

### For the owner to decide
These follow from what README.md or NOTES.md says, and aren't in the list above. All were seen.
1. **The state isn't tied to a database or a scripts folder.** After a sync of dev.db, a sync of an empty
   test.db says "in step". After an edit, a sync of other.db ran dev.db's unmarked undo there, and
   dropped a table with its rows. A slip such as `--scripts db`, a folder with no scripts, undid every
   unmarked script. Should instep ask when the command or the folder isn't the last one?
2. **An editor's autosave runs half-written SQL.** Saving `DELETE FROM t`, and a second later
   `DELETE FROM t WHERE a = 1;`, emptied the table and ended "in step". Should README.md warn of that?
3. **README.md's SQLite command makes `PRAGMA foreign_keys=ON` do nothing,** since it's in a
   transaction. A script with that and a `DELETE` skipped its `ON DELETE CASCADE`, left an orphan row,
   and was "in step". Plain `sqlite3` removes the row. Should README.md warn of that too?
4. **A step's approval can wait for any time, and outlive its reason.** Approve the undo of a vanished
   script with no watcher running, and put the file back, so that `plan` says `nothing to do`. After
   a later edit of that script, the next `sync` ran the marked undo with no pause. Should it expire?
5. **Under `--ask-first`, `status` shows codes that `approve` refuses,** and neither it nor `plan` shows
   the one that works. Should `status` show what's paused?
6. **A command that starts a background process, or uses the terminal, makes its step uncertain.** A
   wrapper's detached process is killed, though the step succeeded. So is a command that pipes to
   `more`, or that only prints under `stty tostop`. Should README.md say so?
