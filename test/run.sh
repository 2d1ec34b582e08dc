#!/bin/sh
# Tries the built program, $PROGRAM, in an empty folder.
set -eu

"$PROGRAM" --help | grep -q usage

# A second run gives the very same picture, and saving it gives the same as printing it.
"$PROGRAM" 42 > printed.svg
"$PROGRAM" 42 --out saved.svg
cmp printed.svg saved.svg
grep -q 'No. 42 ' saved.svg

"$PROGRAM" -42 --size large | grep -c 'No. -42 ' > /dev/null
