#!/bin/sh
# Tests the built program, $PROGRAM, with real files and processes. It runs in an empty folder.
set -eu

# expect_exit CODE ARGUMENT...: runs instep, and leaves what it printed in the file out.
expect_exit() {
  expected=$1
  shift
  code=0
  "$PROGRAM" "$@" > out 2>&1 || code=$?
  [ "$code" = "$expected" ] || { echo "$*: exited with $code, not $expected: $(cat out)"; exit 1; }
}

expect_text() {
  grep -qF -- "$2" "$1" || { echo "expected '$2' in $1, but got: $(cat "$1")"; exit 1; }
}

# script NAME UP DOWN: the database is a folder, and the instructions are for sh.
script() { printf '%s\n' '--! up' "$2" '--! down' "$3" > "migrations/$1.sql"; }

mkdir db

# A change isn't missed behind other events, whether or not they overflow inotify's queue.
cat > noise.py <<'END'
import os, sys
for number in range(int(sys.argv[1])):
    with open(f"noisy/.{'x' * 100}{number % 2}", "a") as file:
        file.write("x")
os.remove("noisy/2.sql")
END
mkdir noisy
for count in 1000 10000; do
  printf '%s\n' '--! up' "python3 noise.py $count" '--! down' 'true' > noisy/1.sql
  printf '%s\n' '--! up' 'touch db/removed' '--! down' 'true' > noisy/2.sql
  expect_exit 0 --scripts noisy --state "state$count" sync sh -e
  expect_text out 'in step: 1 script applied'
  test ! -e db/removed
done

# Nor is one that keeps the file's size and time, and so doesn't show in a listing.
sed 's/^os.remove.*/os.system("cp -p edited.sql noisy\/2.sql; sleep 1")/' noise.py > edit.py
printf '%s\n' '--! up' 'python3 edit.py 1000' '--! down' 'true' > noisy/1.sql
printf '%s\n' '--! up' 'touch db/old' '--! down' 'true' > noisy/2.sql
sed s/old/new/ noisy/2.sql > edited.sql
touch -r noisy/2.sql edited.sql
expect_exit 0 --scripts noisy --state state-edited sync sh -e
[ ! -e db/old ] || { echo "a script was applied after it was edited"; exit 1; }
test -e db/new

# Git doesn't switch the records along with the scripts, even if their folder was already there.
if command -v git > /dev/null; then
  git init -q -b main project
  cd project
  mkdir migrations .instep
  commit() { git add -A && git -c user.name=test -c user.email=test@example.com commit -qm "$1"; }
  echo out > .gitignore
  script 1 'true' 'true'
  expect_exit 0 sync sh -e
  commit main
  git switch -qc other
  script 2 'touch ../db/other' 'rm ../db/other'
  expect_exit 0 sync sh -e
  commit other
  git switch -q main
  expect_exit 0 sync sh -e
  expect_text out 'undo 2.sql'
  test ! -e ../db/other

  # Nor can it bring back an approval that has been used.
  printf '%s\n' '--! up loses data' 'true' '--! down' 'true' > migrations/2.sql
  expect_exit 3 sync sh -e
  expect_exit 0 approve "$(sed -n 's/.*instep approve //p' out)"
  commit approved
  expect_exit 0 sync sh -e
  rm migrations/2.sql
  expect_exit 0 sync sh -e
  git checkout -q .
  expect_exit 3 sync sh -e
fi
