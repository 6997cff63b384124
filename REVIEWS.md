# Reviews

## 2027-01-09, at 875bfdc
Four bugs, each seen in the built program. None undid a script with the wrong instructions, or ran a
step that's marked as losing data without an approval.

**Tried, and found right:** odd option values, arguments and file names; a pipe or a link as a script;
10,000 scripts (18 s to apply, 0.5 s to plan); a 205 MB script with control characters; about 870 random
saves, slow writes, removals, folder swaps and `plan`s under a watcher, checked against the SQLite
database; a state folder that's moved or replaced; a closed terminal, `nohup`, an ignored SIGCHLD and a
full output; and retries while an app holds SQLite's write lock. No database server was tried.

Below, `SQLITE` is README.md's `sqlite3 -bail dev.db BEGIN '.read /dev/stdin' COMMIT` (SQLite 3.40).

### Bugs
**1. A watcher runs a failing step forever if the database is in the state or the scripts folder.**

```sh
sqlite3 dev.db "CREATE TABLE users (id INTEGER PRIMARY KEY, email TEXT);
  WITH RECURSIVE c(x) AS (SELECT 1 UNION ALL SELECT x + 1 FROM c WHERE x < 1000000)
  INSERT INTO users SELECT x, hex(randomblob(16)) FROM c; CREATE INDEX e ON users (email)"
mkdir migrations
cat > migrations/1.sql <<'END'
--! up
UPDATE users SET email = lower(email); SELECT typo FROM users;
--! down
-- nothing
END
instep watch --state . --rolled-back 1 sqlite3 -bail dev.db BEGIN '.read /dev/stdin' COMMIT
```

- Right: one try, and the next "when you next save a script" (README.md, rule 13). That's what happens
  without `--state .`.
- Seen: 11 tries in 60 s with no script touched, and still going when it was stopped. Each rewrites the
  80 MB database under its write lock. It also happens with .instep/dev.db or migrations/dev.db. With
  `--retries 2` there were 11 tries too, and no `retry` line. 200,000 rows were too few to show it.
- With the typo taken out, a 2.sql marked `up loses data`, and `sync --state . --ask-first`, the
  approved plan stopped after 1.sql and asked again. README.md says that it runs with no more pauses.
- NOTES.md counts lost events as a change, but here the step's own writes bring that about every time.

**2. With README.md's SQLite command, an app that's reading defeats `--retries`.**
- Input: an app runs `BEGIN; SELECT * FROM t;` on dev.db, and holds that for two seconds. Meanwhile run
  `instep sync --rolled-back 1 --retries 5 SQLITE`, with a new script that creates a table.
- Right: it's retried and succeeds. This is the ticket's own case: "database is locked" for two
  seconds, with nothing changed.
- Seen: `database is locked (5)`, then `uncertain: apply 1.sql: the command exited with 5`, exit code 4
  and no retry. It has to be resolved by hand, and so does an undo. instep keeps its rule here, but the
  one command line that README.md offers doesn't do the job. Adding `--rolled-back 5` got the apply
  through.

**3. An `approve` or a `resolve` just after a save gives a step more than its N retries.**
- Input: 1.sql is marked `up loses data` and runs `true`, and 2.sql runs `exit 1`. Start
  `instep watch --ask-first --rolled-back 1 --retries 2 sh`. At the pause, run
  `touch migrations/2.sql; instep approve CODE`.
- Right: 2.sql runs once, since no step of an approved plan is retried, and in any case at most 3 times
  (rule 13). Without the `touch`, it runs once.
- Seen: it ran 4 times in a row, with no save after the first.
- Without `--retries`, let 1.sql be unmarked and run `exit 2`, and answer with
  `touch migrations/2.sql; instep resolve 1.sql applied`. 2.sql runs twice, where rule 13 allows once.

**4. A file of the user's named `wake` in the state folder is emptied.**
- Input: `mkdir db; echo precious > db/wake`, pause a step with `--state db`, and approve it.
- Right: the file is kept, or the command refuses. README.md allows for the user's own files there, and
  NOTES.md reserves only the name `instructions`.
- Seen: db/wake has 0 bytes, with no warning. Likewise, a db/records/ of the user's gains a .gitignore
  of `*` before instep refuses it as damaged, and that file stays.

### For the owner to decide
These follow from what README.md or NOTES.md says, but each could hurt a user. All were seen.
1. **A marked undo can run unasked.** Mark an applied script's undo while another script is malformed
   (an empty new file will do), run `sync`, and then remove both. The table is dropped with no pause. So
   it is if a script is renamed and marked at once, and its undo also gains a blank line. Should a mark
   be saved even when there's no plan, and should spacing count in matching it?
2. **Retries multiply the harm of a script's own `COMMIT`.** With `--rolled-back 1 --retries 3 SQLITE`,
   `INSERT INTO t VALUES (1); COMMIT;` left four rows, and instep said "changed nothing". Can README.md
   offer a command that's safe against that?
3. **A slip in `--! tables` loses a dependent silently.** An index's script that declares `users.id`
   stays "applied" when `users` is dropped and made again, so instep says "in step" with the index gone.
   `--! tables a,` with `--   b` on the next line is accepted too, and declares only `a`. Should a dot or
   a trailing comma get a warning?
4. **A step can be resolved while it's still running.** `kill -9` both instep and its `stet-exec`
   helper, which are what `pidof` gives for instep's full path. If the command is a wrapper that closes
   inherited files, as Python's `subprocess` does, its child lives on without the lock. `resolve … undone`
   was accepted at once, and the child made its change afterward. Should README.md warn of that?
5. **Git doesn't ignore all of the state in a folder that was already there.** With `--state db`, git
   lists db/instructions, a copy of the last step and any secret in it, as a file to add. `git stash -u`
   takes db/watcher.lock, and the watcher exits with "it's no longer known what's applied", though the
   records are whole. Should those files be with the records?
6. **A script that's missing for longer than `--settle` is undone,** as in a stalled checkout, and
   unasked unless it's marked. Is 500 ms long enough as the default?
7. **`--retries` without `--rolled-back` is accepted, and does nothing.** Should it be refused?
