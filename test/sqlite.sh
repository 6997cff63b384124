#!/bin/sh
# Has the built program, $PROGRAM, follow git's switches with a real SQLite database.
set -eu

if ! command -v git > /dev/null || ! command -v sqlite3 > /dev/null; then
  echo "this needs git and sqlite3" > "$SKIP_FILE"
  exit 0
fi

wait_for() {
  for _ in $(seq 200); do
    if "$@"; then return; fi
    sleep 0.1
  done
  echo "still not true: $*"
  cat log
  exit 1
}

# The watcher's last line begins with this.
says() { tail -n 1 log | grep -q "^$1"; }

columns_are() {
  [ "$(sqlite3 -cmd '.timeout 5000' dev.db \
    "SELECT group_concat(name) FROM pragma_table_info('$1')")" = "$2" ]
}

# script NAME TABLE UP DOWN [MARK]
script() {
  mkdir -p migrations
  printf '%s\n' "--! tables $2" '--! up' "$3;" "--! down ${5-}" "$4;" > "migrations/$1.sql"
}

commit() {
  git add -A migrations
  git -c user.name=test -c user.email=test@example.com commit -qm "$1"
}

git init -q -b main .
script 1_users users 'CREATE TABLE users (id)' 'DROP TABLE users' 'loses data'
script 2_email users 'ALTER TABLE users ADD email' 'ALTER TABLE users DROP email'
script 3_stock stock 'CREATE TABLE stock (item)' 'DROP TABLE stock' 'loses data'
script 4_name users 'ALTER TABLE users ADD name' 'ALTER TABLE users DROP name'
commit main
git switch -qc phones
rm migrations/2_email.sql
script 2_phone users 'ALTER TABLE users ADD phone' 'ALTER TABLE users DROP phone'
commit phones
git switch -qc bare
rm -r migrations
commit bare
git switch -q main

"$PROGRAM" watch --rolled-back 1 \
  sqlite3 -bail dev.db '.timeout 5000' BEGIN '.read /dev/stdin' COMMIT > log 2>&1 &
instep=$!
trap 'kill $instep 2> /dev/null || true' EXIT
wait_for says 'in step: 4'
sqlite3 dev.db "INSERT INTO stock VALUES ('bolt')"
if git status --porcelain | grep instep; then echo "git sees the state"; exit 1; fi

# The script that depends on the replaced one is redone, and the unrelated table keeps its rows.
git switch -q phones
wait_for columns_are users id,phone,name
test "$(sqlite3 -cmd '.timeout 5000' dev.db 'SELECT * FROM stock')" = bolt

# Git removes the folder on a branch that has no scripts, and makes another afterward.
git switch -q bare
wait_for says 'instep: migrations: no such file'
columns_are users id,phone,name
git switch -q main
wait_for columns_are users id,email,name

# A mistake is rolled back, and the mended script is picked up.
script 5_notes notes 'CREATE TABLE notes (id); CRAETE INDEX' 'DROP TABLE notes'
wait_for says 'instep: apply 5_notes.sql changed nothing'
script 5_notes notes 'CREATE TABLE notes (id)' 'DROP TABLE notes'
wait_for says 'in step: 5'

# The folder is swapped for one that lacks a script whose undoing loses data.
cp -r migrations next
rm next/3_stock.sql
mv migrations previous
mv next migrations
wait_for says '  To go on'
columns_are stock item
"$PROGRAM" approve "$(tail -n 1 log | sed 's/.* //')"
wait_for says 'in step: 4'
columns_are stock ''

# Removing the state stops the watcher, which would otherwise apply everything again.
rm -r .instep
wait_for says 'instep: the state folder was removed'
