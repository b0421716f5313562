#!/bin/sh
# Runs the built program, $PROGRAM, on the school in example/.
set -eu
example=$(dirname "$0")/../example

"$PROGRAM" solve "$example"/*.txt --time 30s --out week
"$PROGRAM" check "$example"/*.txt --timetable week
"$PROGRAM" show "$example"/*.txt --timetable week --by teacher > teachers
test "$(grep -c '^Teacher ' teachers)" = 6
"$PROGRAM" show "$example"/*.txt --timetable week --name Ada > ada
test "$(grep -o 'Art' ada | wc -l)" -eq 3

echo 'pin Assembly #1; at Mon 1' > pins
"$PROGRAM" solve "$example"/*.txt pins --from week --out week 2> changes
grep -qF "Kept 26, moved 5, changed room 0, added 0, dropped 0." changes
"$PROGRAM" check "$example"/*.txt pins --timetable week

echo 'lessons 9A Science; doubles 5; needs lab' > more
code=0
"$PROGRAM" solve "$example"/*.txt more 2> why || code=$?
test "$code" = 1
grep -qF "The lessons need 18 periods, but there's only space for 13." why
