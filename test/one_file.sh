#!/bin/sh
# Sends the sheet and the key to one file, by every pair of ways to reach it. Each run has to be
# refused, since one page would replace the other or be joined to it.

# Its arguments are shell words, for the sheet and for the key.
expect_refusal() {
  rm -rf page.svg link.svg folder here
  mkdir folder
  ln -s page.svg link.svg
  ln -s . here
  if [ "$page" = exists ]; then echo earlier > page.svg; fi
  eval "\"\$PROGRAM\" --seed 7 --trails 2 $1 $2" 2> errors
  if [ $? != 2 ] || ! grep -q "the same file" errors; then
    echo "not refused, where the file $page: $1 $2"
    status=1
  fi
}

status=0
names="page.svg ./page.svg folder/../page.svg here/page.svg link.svg"
for page in exists "is missing"; do
  for sheet in $names; do
    for key in $names; do
      expect_refusal "--out $sheet" "--key $key"
      expect_refusal "> $sheet" "--key $key"
    done
    expect_refusal "> $sheet" "--key /dev/stdout"
    expect_refusal "--out $sheet" "--key /dev/stdout > page.svg"
  done
done

if [ -n "$("$PROGRAM" --seed 7 --key /dev/stdout 2> errors)" ]; then
  echo "not refused: both down one pipe"
  status=1
fi

exit $status
