#!/bin/sh
# Tests the built program, $PROGRAM, with real files and processes. It runs in an empty folder.
set -eu

# expect_exit CODE ARGUMENT...: runs instep, and leaves what it printed in the file out.
expect_exit() {
  expected=$1
  shift
  code=0
  "$PROGRAM" "$@" > out 2>&1 || code=$?
  [ "$code" = "$expected" ] || { echo "$*: exited with $code, not $expected: $(cat out)"; exit 1; }
}

expect_text() {
  grep -qF -- "$2" "$1" || { echo "expected '$2' in $1, but got: $(cat "$1")"; exit 1; }
}

# script NAME UP DOWN: the database is a folder, and the instructions are for sh.
script() { printf '%s\n' '--! up' "$2" '--! down' "$3" > "migrations/$1.sql"; }

mkdir migrations db
script 1 'echo "$INSTEP_DIRECTION $INSTEP_SCRIPT" > db/one' 'rm db/one'

# A command that can't be started leaves nothing uncertain.
expect_exit 1 sync no-such-program
expect_text out "changed nothing: can't run no-such-program"
expect_exit 0 sync sh -e
expect_text db/one 'apply 1.sql'

# A command that leaves its work running in the background hasn't finished the step.
script 2 'sleep 60 &' 'true'
expect_exit 4 sync sh -e
expect_text out 'left a process running'
expect_exit 0 resolve 2.sql undone

# Nor has it rolled that work back, whatever its exit code says.
script 2 'sleep 60 & exit 1' 'true'
expect_exit 4 sync --rolled-back 1 sh -e
expect_text out 'left a process running'
expect_exit 0 resolve 2.sql undone

# wait_for TEST...: waits up to twenty seconds for the test to pass.
wait_for() {
  for _ in $(seq 200); do
    if "$@"; then return; fi
    sleep 0.1
  done
  echo "still not true: $*"
  exit 1
}

# When instep is killed, so is all that its command started, before the step can be resolved.
script 2 'setsid sleep 60 & echo $! > db/pid; wait' 'true'
"$PROGRAM" sync sh -e > log &
instep=$!
wait_for test -s db/pid
kill -KILL $instep
expect_exit 4 sync sh -e
expect_text out 'uncertain: apply 2.sql: it was interrupted'
if kill -0 "$(cat db/pid)" 2> /dev/null; then echo "the command outlived instep"; exit 1; fi
expect_exit 0 resolve 2.sql applied
expect_exit 0 sync sh -e

is_watching() { [ "$(cat "/proc/$instep/fdinfo/"* 2> /dev/null | grep -c '^inotify wd')" = 2 ]; }

# stall DRAFT NAME: a script that's still open for writing isn't read, however long its writer
# stalls, even if it was begun under another name.
stall() {
  "$PROGRAM" sync --settle 2s sh -e > log &
  instep=$!
  wait_for is_watching
  exec 3> "migrations/$1"
  printf '%s\n' '--! up' "touch db/$2" '--! down' 'true' >&3
  [ "$1" = "$2" ] || mv "migrations/$1" "migrations/$2"
  wait_for grep -q "still being written: $2" log
  test ! -e "db/$2"
  echo "rm db/$2" >&3
  exec 3>&-
  wait $instep
  expect_exit 0 show "$2"
  expect_text out "rm db/$2"
}

stall 3.sql 3.sql
stall .draft 4.sql

# Nor is one read that was opened before instep started.
exec 3> migrations/5.sql
printf '%s\n' '--! up' 'touch db/5.sql' '--! down' 'true' >&3
"$PROGRAM" sync sh -e > log 3>&- &
instep=$!
wait_for grep -q -e 'still being written: 5.sql' -e 'in step' log
[ ! -e db/5.sql ] || { echo "half a script was applied"; exit 1; }
echo 'rm db/5.sql' >&3
exec 3>&-
wait $instep
expect_exit 0 show 5.sql
expect_text out 'rm db/5.sql'

# inotify reports a new modification time as a write, though no closing will follow.
"$PROGRAM" sync --settle 2s sh -e > log &
instep=$!
wait_for is_watching
touch -c -m migrations/5.sql
wait_for grep -q -e 'still being written' -e 'in step' log
grep -q 'in step' log || { kill $instep; echo "it waited for a script that's closed"; exit 1; }
wait $instep

# A suggested command can be pasted, whatever the script and the state folder are called.
instep() { "$PROGRAM" "$@"; }

# fail_and_paste SCRIPT STATE: has the script fail, and resolves it as instep says to.
fail_and_paste() {
  rm -rf odd
  mkdir odd
  printf '%s\n' '--! up' 'false' '--! down' 'true' > "odd/$1.sql"
  expect_exit 4 --scripts odd --state "$2" sync sh -e
  eval "$(sed -n 's/.*none of them, run: //p' out)" > out
  expect_text out '.sql is undone'
}

fail_and_paste "-it's \$HOME" 'my state'
expect_text out "resolved: -it's \$HOME.sql is undone"

# A right-to-left mark and a Latin-1 letter aren't printed as they are.
fail_and_paste "$(printf '1_\327\251\342\200\217')" "$(printf 'caf\351')"

# Between them, these names have every byte that a name can.
for range in '1, 128' '128, 256'; do
  name=$(python3 -c "import os; os.write(1, b'-' + bytes(range($range)).replace(b'/', b''))")
  fail_and_paste "$name" "./$name"
done

# A change isn't missed behind other events, whether or not they overflow inotify's queue.
cat > noise.py <<'END'
import os, sys
for number in range(int(sys.argv[1])):
    with open(f"noisy/.{'x' * 100}{number % 2}", "a") as file:
        file.write("x")
os.remove("noisy/2.sql")
END
mkdir noisy
for count in 1000 10000; do
  printf '%s\n' '--! up' "python3 noise.py $count" '--! down' 'true' > noisy/1.sql
  printf '%s\n' '--! up' 'touch db/removed' '--! down' 'true' > noisy/2.sql
  expect_exit 0 --scripts noisy --state "state$count" sync sh -e
  expect_text out 'in step: 1 script applied'
  test ! -e db/removed
done

# Nor is one that keeps the file's size and time, and so doesn't show in a listing.
sed 's/^os.remove.*/os.system("cp -p edited.sql noisy\/2.sql; sleep 1")/' noise.py > edit.py
printf '%s\n' '--! up' 'python3 edit.py 1000' '--! down' 'true' > noisy/1.sql
printf '%s\n' '--! up' 'touch db/old' '--! down' 'true' > noisy/2.sql
sed s/old/new/ noisy/2.sql > edited.sql
touch -r noisy/2.sql edited.sql
expect_exit 0 --scripts noisy --state state-edited sync sh -e
[ ! -e db/old ] || { echo "a script was applied after it was edited"; exit 1; }
test -e db/new

# inotify doesn't report that a link leads to another folder, or a write through a hard link.
mkdir first second
ln -s first current
printf '%s\n' '--! up' 'ln -sfn second current' '--! down' 'true' > first/1.sql
printf '%s\n' '--! up' 'touch db/stale' '--! down' 'true' > first/2.sql
printf '%s\n' '--! up' 'echo true >> other-name' '--! down' 'true' > second/1.sql
printf '%s\n' '--! up' 'true' '--! down' 'true' > second/2.sql
ln second/2.sql other-name
expect_exit 0 --scripts current --state state-linked sync sh -e
[ ! -e db/stale ] || { echo "a script from the previous folder was applied"; exit 1; }
expect_exit 0 --scripts current --state state-linked status
if grep planned out; then echo "it wasn't in step"; exit 1; fi

# Git doesn't switch the records along with the scripts, even if their folder was already there.
if command -v git > /dev/null; then
  git init -q -b main project
  cd project
  mkdir migrations .instep
  commit() { git add -A && git -c user.name=test -c user.email=test@example.com commit -qm "$1"; }
  echo out > .gitignore
  script 1 'true' 'true'
  expect_exit 0 sync sh -e
  commit main
  git switch -qc other
  script 2 'touch ../db/other' 'rm ../db/other'
  expect_exit 0 sync sh -e
  commit other
  git switch -q main
  expect_exit 0 sync sh -e
  expect_text out 'undo 2.sql'
  test ! -e ../db/other

  # Nor can it bring back an approval that has been used.
  printf '%s\n' '--! up loses data' 'true' '--! down' 'true' > migrations/2.sql
  expect_exit 3 sync sh -e
  expect_exit 0 approve "$(sed -n 's/.*instep approve //p' out)"
  commit approved
  expect_exit 0 sync sh -e
  rm migrations/2.sql
  expect_exit 0 sync sh -e
  git checkout -q .
  expect_exit 3 sync sh -e
fi
