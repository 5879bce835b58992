#!/bin/sh
# Tries the built program, $PROGRAM, with the usual text tools. It runs in an empty folder.
set -eu

head -c 5000 /dev/urandom > photo.jpg
"$PROGRAM" encode photo.jpg > block
test "$(grep -cE '^\{[0-9]+,[0-9A-Za-z,?]+\}$' block)" = 126

# Passes the block through a shell pipeline, and expects this exit code and report.
decode_after() {
  rm -rf out
  code=0
  { echo 'Here it is {at last}:'; cat block; echo 'Love, Ann'; } | sh -c "$1" > message
  "$PROGRAM" decode --into out < message > report || code=$?
  if [ "$code" != "$2" ] || [ "$(cat report)" != "$3" ]; then
    echo "after $1: exit code $code, and $(cat report)"
    exit 1
  fi
}

survives() {
  decode_after "$1" 0 'whole: photo.jpg'
  cmp photo.jpg out/photo.jpg
  test "$(ls -A out)" = photo.jpg
}

is_damaged() {
  decode_after "$1" 1 "damaged: photo.jpg: $2"
  test -z "$(ls -A out)"
}

survives cat
survives "sed 's/^/> > /' | fmt -w 200"
survives "sed 's/^/> /' | fold -w 50 | sed 's/^/> /' | fold -w 45 | tr -d '\n' | fold -w 1"
survives "fold -w 30 | sed 's/^/Ann> /' | fmt -w 70 | sed 's/^/Bo> /'"
survives "fold -w 40 | sed 's/^/[12:03] <ann> /' | sed '20i [12:04] <bo> what is all this'"
survives "fold -w 40 | cat -n"
survives "fold -w 40 | sed 's/^/X/'"
survives "fold -w 40 | sed 's/\$/=/; s/^/X/' | cat -n"
survives "tr '\n' ' ' | fold -w 60 | sed 's/^/X/'"
survives "fold -w 40 | sed 's/\$/=/; s/^/Ann> /'"
survives "fold -w 30 | sed 's/\$/=/; s/^/Ann> /' | fmt -w 70 | sed 's/^/Bo> /'"
survives "fold -w 40 | sed 's/^/Ann Lee> /' | fmt | sed 's/^/> /'"
survives "fold -w 40 | sed 's/^/Ann> /' | tr -d '\n' | fold -w 70"
survives "sed 's/^/> /' | fold -w 40 | sed 's/^/12:03 /' | fmt"
survives "fold -w 40 | sed 's/^/Ann Lee> /' | fmt | sed 's/^/} /'"
survives "sed 's/^/> /' | fold -w 60 | sed '/{1,/a What is this?\nBob'"
survives "sed 's/^/> /' | fold -w 20 | sed 'a What is this?\nBob' | sed 's/^/} /; s/\$/\r/'"
survives "fold -w 40 | sed 's/^/Ann Lee> /' | fmt | sed 'a What is this?\nBob'"
survives "sed 's/\$/\r/' | sort -r"
survives "sed 'a Nice one'"
is_damaged "sed '/^{3,/d; /^{7,/,/^{9,/d'" 'missing sections 3, 7-9'
is_damaged 'head -n 102' 'missing sections 101-125'
is_damaged "sed 's/^{50,/&x/'" 'missing section 50'

# A quote mark loses nothing from a longer block, whose data often looks like a short prefix.
seq 20000 > numbers.txt
for edit in "fold -w 40 | sed 's/^/2027-01-06 12:03:44 /' | fmt | sed 's/^/> /'" \
  "fold -w 60 | sed 's/^/Bo> /' | tr -d '\n' | fold -w 50 | sed 's/^/> /'" \
  "fold -w 60 | sed 's/^/Bo> /' | tr -d '\n' | fold -w 50 | sed 's/^/> /' | fmt"; do
  rm -rf out
  "$PROGRAM" encode numbers.txt | sh -c "$edit" | "$PROGRAM" decode --into out > report || true
  if [ "$(cat report)" != 'whole: numbers.txt' ]; then
    echo "after $edit: $(cut -c -200 report)"
    exit 1
  fi
  cmp numbers.txt out/numbers.txt
done

# The lines that a report lists are resent, and mend the block.
rm -rf out
sed '/^{3,/d; /^{7,/,/^{9,/d' block > message
list=$("$PROGRAM" decode message --into out | sed 's/.*missing sections //')
"$PROGRAM" encode photo.jpg --only "$list" > resent
test "$(wc -l < resent)" = 4
test "$("$PROGRAM" decode message resent --into out)" = 'whole: photo.jpg'

# Spare lines mend as many losses as there are of them, through the same edits.
"$PROGRAM" encode photo.jpg --spare 3 > block
for edit in cat 'sort -r' 'sed p' "fold -w 40 | cat -n" "fold -w 40 | sed 's/^/s/'" \
  "fold -w 40 | sed 's/^/Ann Lee> /' | fmt | sed 's/^/> /'"; do
  decode_after "sed '/^{[34],/d; s/^{125,/&x/' | $edit" 0 \
    'whole: photo.jpg: rebuilt sections 3-4, 125'
  cmp photo.jpg out/photo.jpg
done
is_damaged "sed '/^{[345],/d; /^{s2,/d'" 'missing sections 3-5'

# Output that can't be written is trouble like any other.
for command in 'encode photo.jpg' 'decode block --into out'; do
  code=0
  "$PROGRAM" $command > /dev/full 2> complaint || code=$?
  if [ "$code" != 2 ] || ! grep -q '^armor: .*the disk is full$' complaint; then
    echo "$command, onto a full disk: exit code $code, and $(cat complaint)"
    exit 1
  fi
done

# A pipe gives a file's lines, though it comes a byte at a time, and in a folder that's read-only.
"$PROGRAM" encode photo.jpg > block
names=$(ls -A)
dd if=photo.jpg bs=1 2> /dev/null | "$PROGRAM" encode - --name photo.jpg | cmp - block
(cd /proc && "$PROGRAM" encode - --name photo.jpg) < photo.jpg | cmp - block
test "$(ls -A)" = "$names"

# A redirected file is read to its end, though it says that it's empty. A name needn't be UTF-8.
name=$(printf 'caf\351')
cat /proc/version > "$name"
test "$("$PROGRAM" encode - --name "$name" < /proc/version)" = "$("$PROGRAM" encode "$name")"

# Input that can't be read is refused, and so is a pipe by any other name than -.
mkfifo fifo
for input in '- <&-' '- < .' '- 0> /dev/null' fifo; do
  code=0
  sh -c "\"\$PROGRAM\" encode $input" > printed 2> complaint || code=$?
  if [ "$code" != 2 ] || [ -s printed ] || ! grep -q '^armor: ' complaint; then
    echo "encode $input: exit code $code, and $(cat printed complaint)"
    exit 1
  fi
done
