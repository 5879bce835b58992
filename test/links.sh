#!/bin/sh
# Tries the built program, $PROGRAM, on paths that go through links. It runs in an empty folder.
set -eu

mkdir -p home/sub disk/inner
seq 100 > disk/numbers.txt
"$PROGRAM" encode disk/numbers.txt > disk/block.txt
cd home
ln -s ../disk docs
ln -s ../disk/numbers.txt numbers.txt

"$PROGRAM" encode docs/numbers.txt | cmp - ../disk/block.txt
"$PROGRAM" encode numbers.txt | cmp - ../disk/block.txt
test "$("$PROGRAM" decode docs/block.txt --into got)" = 'whole: numbers.txt'
cmp got/numbers.txt ../disk/numbers.txt

# Expects decode to refuse this folder, to say what to do about it, and to make nothing.
is_refused() {
  names=$(ls -AR ..)
  code=0
  complaint=$("$PROGRAM" decode ../disk/block.txt --into "$1" 2>&1) || code=$?
  case "$code $complaint" in
    2*"give the folder's real path") test "$(ls -AR ..)" = "$names" ;;
    *) echo "--into $1: exit code $code, and $complaint"; exit 1 ;;
  esac
}

is_refused docs
