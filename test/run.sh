#!/bin/sh
# Tries the built program, $PROGRAM, with the usual text tools. It runs in an empty folder.
set -eu

head -c 5000 /dev/urandom > photo.jpg
"$PROGRAM" encode photo.jpg > block
test "$(grep -cE '^\{[0-9]+,[0-9A-Za-z,?]+\}$' block)" = 126
