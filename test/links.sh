#!/bin/sh
# Tries the built program, $PROGRAM, on paths that go through links. It runs in an empty folder.
set -eu

mkdir -p home/sub disk/inner
seq 100 > disk/numbers.txt
"$PROGRAM" encode disk/numbers.txt > disk/block.txt
cd home
ln -s ../disk docs
ln -s ../disk/numbers.txt numbers.txt

"$PROGRAM" encode docs/numbers.txt | cmp - ../disk/block.txt
"$PROGRAM" encode numbers.txt | cmp - ../disk/block.txt
test "$("$PROGRAM" decode docs/block.txt --into got)" = 'whole: numbers.txt'
cmp got/numbers.txt ../disk/numbers.txt

# Expects decode to refuse this folder, to say what to do about it, and to make nothing.
is_refused() {
  names=$(ls -AR ..)
  code=0
  complaint=$("$PROGRAM" decode ../disk/block.txt --into "$1" 2>&1) || code=$?
  case "$code $complaint" in
    2*"give the folder's real path") test "$(ls -AR ..)" = "$names" ;;
    *) echo "--into $1: exit code $code, and $complaint"; exit 1 ;;
  esac
}

is_refused docs

# However a path reaches the disk, it's read as the real one is. It's written to as well, unless a
# link leads it out of the current folder.
ln -s "$PWD/../disk" absolute
ln -s ../../disk sub/deep
ln -s docs twice
ln -s sub near
ln -s disk ../outer
ln -s home ../back
ln -s home/docs ../through
odd=$(printf 'caf\351')
ln -s ../disk "$odd"
for way in docs docs/ ./docs/. "$PWD/docs" absolute sub/deep twice near/deep near/../../disk \
  docs/inner/.. ../back/docs ../through "$odd" ../outer ../disk; do
  "$PROGRAM" encode "$way/numbers.txt" | cmp - ../disk/block.txt
  rm -r got
  test "$("$PROGRAM" decode "$way/block.txt" --into got)" = 'whole: numbers.txt'
  for below in '' /inner /new/newer; do
    case "$way" in
      ../outer | ../disk)
        test "$("$PROGRAM" decode docs/block.txt --into "$way$below")" = 'whole: numbers.txt'
        cmp "../disk$below/numbers.txt" ../disk/numbers.txt
        rm -rf ../disk/new ../disk/inner/numbers.txt
        ;;
      *) is_refused "$way$below" ;;
    esac
  done
done

# A link that stays in the current folder, or comes back to it, may be written through.
for way in near ../back/sub docs/../home/sub; do
  test "$("$PROGRAM" decode docs/block.txt --into "$way")" = 'whole: numbers.txt'
  rm sub/numbers.txt
done

# The refusal is all that's said, with no advice about package.stet.
test "$("$PROGRAM" decode docs/block.txt --into docs 2>&1 | wc -l)" = 1

# A link in the folder is never followed, whether it leads to the same file, another or none.
echo mine > ../disk/mine
for target in numbers.txt mine missing inner; do
  for folder in . sub; do
    ln -sfn "$PWD/../disk/$target" "$folder/numbers.txt"
    disk=$(ls -AR ../disk; cat ../disk/mine)
    test "$("$PROGRAM" decode docs/block.txt --into "$folder")" = \
      'whole: numbers.txt: saved as 375a7724-numbers.txt'
    test -L "$folder/numbers.txt"
    test "$(ls -AR ../disk; cat ../disk/mine)" = "$disk"
    rm "$folder/375a7724-numbers.txt"
  done
done

# Nor is a relative one.
mkdir out
ln -s ../victim out/numbers.txt
"$PROGRAM" decode docs/block.txt --into out | grep -q '^whole: numbers.txt: saved as '
test ! -e victim

# Piped bytes may wait in /tmp, but that doesn't stop a link there from being followed.
links=$(mktemp -d /tmp/armor.XXXXXX)
trap 'rm -r "$links"' EXIT
ln -s /proc "$links/away"
code=0
"$PROGRAM" decode "$links/away/version" 2> complaint || code=$?
test "$code $(cat complaint)" = '1 armor: no block was found'
