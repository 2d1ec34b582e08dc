#!/bin/sh
# Tries the built program, $PROGRAM, in an empty folder.
set -eu

"$PROGRAM" --help | grep -q usage

# A second run gives the very same picture, and saving it gives the same as printing it.
"$PROGRAM" 42 > printed.svg
"$PROGRAM" 42 --out saved.svg
cmp printed.svg saved.svg

# With no --size, a town is medium. The towns themselves are pinned in same_towns.stet.
grep -qF 'No. 42 (9 × 9) · Can you cross the town in 85 steps?' saved.svg

"$PROGRAM" -42 --size large | grep -cF 'No. -42 (12 × 12)' > /dev/null
