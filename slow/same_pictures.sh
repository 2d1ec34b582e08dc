#!/bin/sh
# Pins the puzzles and keys of the first 100 small towns, 150 medium ones and 20 large ones.
# Usage: PROGRAM=tmp/main slow/same_pictures.sh
set -eu

here=$(dirname "$0")
"$here/../test/same_pictures.py" "$here/pictures.txt"
