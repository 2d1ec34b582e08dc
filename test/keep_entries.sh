#!/bin/sh
# Gives --mark and -o every pair of names for one file, on a real disk, which has links and streams.
set -eu

echo 'Card 1: S' > post.txt
cp post.txt copy.txt
mkdir -p year/week
ln post.txt hard.txt
ln -s post.txt soft.txt
ln -s ../soft.txt year/chain.txt
ln -s year/week latest
set -- post.txt ./post.txt "$PWD/post.txt" year/../post.txt latest/../../post.txt \
  hard.txt soft.txt year/chain.txt /dev/stdin

for entries in "$@"; do
  for marks in "$@" /dev/stdout; do
    code=0
    "$PROGRAM" 85 -s small --mark "$entries" -o "$marks" < post.txt >> post.txt 2> error || code=$?
    if [ $code != 2 ] || ! cmp post.txt copy.txt || ! grep -q 'same file' error; then
      echo "--mark $entries -o $marks should be refused, and exited with $code"
      exit 1
    fi
  done
done

# Any other file gets the marks, even by a name that looks as if it leads to the entries.
"$PROGRAM" 85 -s small --mark post.txt > marks.txt
ln -s copy.txt other.txt
for marks in other.txt latest/../post.txt; do
  "$PROGRAM" 85 -s small --mark post.txt -o $marks
  cmp $marks marks.txt
done

"$PROGRAM" 85 -s small --mark /dev/stdin -o /dev/stdout < post.txt | cmp - marks.txt
echo 'Card 1: S' | cmp - post.txt
