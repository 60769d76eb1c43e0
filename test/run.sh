#!/bin/sh
# Checks the output and the exit codes of the built program, $PROGRAM.
set -eu

# Runs the program, saves what it prints in the files out and err, and checks its exit code.
run() {
  expected=$1
  shift
  code=0
  "$PROGRAM" "$@" > out 2> err || code=$?
  [ "$code" = "$expected" ] || { echo "$*: exited with $code, not $expected"; cat err; exit 1; }
}

run 0 --length "18' 0\"" --width "10'" --pitch 6/12 --north 9:12 --east 12 --overhang 1ft6in --hip 3
diff "$(dirname "$0")/unequal.txt" out

run 1 --length 30ft --width 20ft --pitch 1 --east 24
grep -q "can't be framed" err
[ ! -s out ]

run 2 --length 30ft --width 20ft --pitch 0
grep -q "too flat" err
[ ! -s out ]

run 0 --help
grep -q -- --overhang out

# A list that couldn't be written mustn't pass for a whole one.
if [ -c /dev/full ]; then
  code=0
  "$PROGRAM" --length 30ft --width 20ft --pitch 6 > /dev/full 2> err || code=$?
  [ "$code" = 3 ]
fi
