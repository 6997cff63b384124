#!/bin/sh
# Tests the built program, $PROGRAM. It runs in an empty folder.
set -eu

mkdir migrations
printf '%s\n' '--! up' 'A' '--! down' 'B' > migrations/1.sql
test "$("$PROGRAM" status)" = "apply 1.sql"
