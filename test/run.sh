#!/bin/sh
# Runs the built program, $PROGRAM, in an empty folder.
set -e

"$PROGRAM" --seed 7 > printed.svg
"$PROGRAM" --seed 7 --out saved.svg
cmp printed.svg saved.svg
"$PROGRAM" --help | grep -q usage

# The key can't go to the file that the sheet is being printed to.
status=0
"$PROGRAM" --seed 7 --key both.svg > both.svg || status=$?
test $status = 2

# Either page can go down a pipe of its own, as with `--out >(lp)`.
"$PROGRAM" --seed 7 --key key.svg --out /dev/fd/3 3>&1 > /dev/null | cmp - printed.svg
"$PROGRAM" --seed 7 --key /dev/fd/3 3>&1 > /dev/null | cmp - key.svg
