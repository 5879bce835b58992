#!/bin/sh
# Runs a 100 MB file, and some hostile text, through the built program, $PROGRAM.
set -eu

head -c 100000000 /dev/urandom > large
"$PROGRAM" encode large | fold -w 60 | sed 's/^/Ann> /' | "$PROGRAM" decode --into out > report
test "$(cat report)" = 'whole: large'
cmp large out/large

# It has the same lines if it's piped.
test "$(cat large | "$PROGRAM" encode - --name large | cksum)" = "$("$PROGRAM" encode large | cksum)"

# Every line is out of order.
head -c 10000000 large > medium
"$PROGRAM" encode medium | tac | "$PROGRAM" decode --into out > report
cmp medium out/medium

# One line in 500 is lost from the large file, and a fifth of the lines from the medium one.
rm -rf out
"$PROGRAM" encode large --spare 2 | awk 'NR % 500' | "$PROGRAM" decode --into out > report
grep -q '^whole: large: rebuilt sections 493, 987, ' report
cmp large out/large
"$PROGRAM" encode medium --spare 50 | awk '!/^\{s?[0-9]*[16],/' | tac |
  "$PROGRAM" decode --into out > report
grep -q '^whole: medium: rebuilt sections 1, 6, 11, ' report
cmp medium out/medium

# A long list is resent.
test "$("$PROGRAM" encode large --only "$(seq -s , 2500000 -200 1)" | wc -l)" = 12500

# Two blocks have their lines alternating, and each is doubled.
tail -c 10000000 large > other
"$PROGRAM" encode other > other.txt
rm -rf out
"$PROGRAM" encode medium | paste -d '\n' - other.txt | sed p | "$PROGRAM" decode --into out > report
cmp medium out/medium
cmp other out/other

# One endless line, after a section has begun, doesn't hide the block that follows.
head -c 1000 large > small
for filler in '{' '}' '>' 'a' '0'; do
  rm -rf out
  { printf '{1,'; head -c 10000000 /dev/zero | tr '\0' "$filler"; "$PROGRAM" encode small; } |
    "$PROGRAM" decode --into out > report
  cmp small out/small
done

# Nor does a reply of 50 MB inside a cut line, though all of it is then quoted with a closing brace.
rm -rf out
"$PROGRAM" encode small | sed 's/^/> /' | fold -w 30 > pieces
{ head -n 4 pieces; yes 'What is this?' | head -n 3500000; echo Bob; tail -n +5 pieces; } |
  sed 's/^/} /' | "$PROGRAM" decode --into out > report
cmp small out/small

# Nor do 1 MB of lost sections that each suggest as many replies as they can.
rm -rf out
{ yes "$(printf '{1,abcdefghij\n'; yes k | head -n 500; echo 'x}')" | head -n 500000; cat pieces; } |
  "$PROGRAM" decode --into out > report
cmp small out/small

# Nor do 4 MB of lost sections that each suggest as many prefixes as they can.
a60=$(head -c 60 /dev/zero | tr '\0' a)
rm -rf out
{ yes "${a60}b{1,${a60}b$a60$a60$a60$a60$a60}" | head -n 10000; "$PROGRAM" encode small; } |
  "$PROGRAM" decode --into out > report
cmp small out/small
