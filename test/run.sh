#!/bin/sh
# Runs the built program, $PROGRAM, in an empty folder.
set -e

"$PROGRAM" --seed 7 > printed.svg
"$PROGRAM" --seed 7 --out saved.svg
cmp printed.svg saved.svg
"$PROGRAM" --help | grep -q usage
