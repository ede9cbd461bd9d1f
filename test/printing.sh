#!/bin/sh
# Checks what the program prints: a page that's printed or piped is the one that it would save, and
# --help gives the usage.
set -e

"$PROGRAM" --seed 7 > printed.svg
"$PROGRAM" --seed 7 --out saved.svg
cmp printed.svg saved.svg
"$PROGRAM" --help | grep -q usage

# Either page can go down a pipe of its own, as with `--out >(lp)`.
"$PROGRAM" --seed 7 --key key.svg --out /dev/fd/3 3>&1 > /dev/null | cmp - printed.svg
"$PROGRAM" --seed 7 --key /dev/fd/3 3>&1 > /dev/null | cmp - key.svg
