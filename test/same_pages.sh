#!/bin/sh
# Checks that pages without --labels heavy are byte for byte what they were before that option. Only
# a ticket that changes how the pages look may change these sums.
set -e

check() {
  "$PROGRAM" $2 --out sheet.svg --key key.svg
  test "$(cat sheet.svg key.svg | cksum)" = "$1" || { echo "the pages of $2 have changed"; exit 1; }
}

check "394882574 475326" "--seed 1"
check "2295228391 258534" "--seed 1 --trails 2 --decoys 0"
check "622232728 657486" "--seed 1 --trails 5 --decoys 10"
check "1869900879 554367" "--seed 6 --difficulty easy"
check "4235043517 496133" "--seed 10 --difficulty hard"
