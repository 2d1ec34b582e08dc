# Notes

## Open questions about the spec
- Should marking also refuse to print into the entries, as with `--mark post.txt >> post.txt`? Rule
  12 is kept for `-o`, but the shell's `>>` still adds the marks to that file. Its `>` empties the
  file before the program starts, which nothing here can prevent.

## Rules that must always hold
1. The key never goes through a wall, or passes a gate at the wrong hour.
2. The key's step count is the true minimum: no reader can write in with a shorter walk.
3. Nobody can cross a printed town without ringing a bell.
4. However a reader crosses a printed town in the fewest steps, and at whichever hour they leave,
   they double back at least three times. The key does so 3, 4 or 6 times or more, by its size.
5. The pictures show the town and the walk that were solved, and where day and night share an
   alley, neither hides the other.
6. I can tell sun gates from moon gates in a black and white newspaper.
7. The same seed and size give me the same town, with the same roofs, trees and bends, so next
   week's key fits this week's puzzle.
8. An entry is marked perfect exactly when it crosses the town by the printed rules in the fewest
   steps, whether or not it's the key's walk.
9. The key in words is the walk that the key draws, and its moves, sent in as an entry, are marked
   perfect.
10. No entry, however long or garbled, stops the marking or changes another's mark.
11. With `--open`, the target, the key, the words and the marks are all those of the town without
    that gate, and nothing else on the map changes.
12. Marking never changes the file of entries, and never silently skips a file that I named.
13. Every output says which town it's for, and its fewest steps.
14. The same entries get the same marks, in UTF-8 or UTF-16, and with any of the three line endings.
15. With `--open`, I'm warned exactly when the old key would be a perfect entry.

## Other rules
- A tower stands on a square, and its bell rings at every step onto it. The walker may turn back
  there, as anywhere else.
- A walk doubles back when, between one bell and the next bell or the exit, it takes three or more
  steps along alleys that it has already walked.
- A seed is any whole number that fits in 64 signed bits.
- The entrance is in the north wall and the exit in the south. The walker may leave at either hour.
- Steps are counted from the square inside the entrance to the square inside the exit.
- The puzzle prints the fewest steps as a target. Other walks may tie with the key's.
- A town has as many sun gates as moon gates, until `--open` takes one out. Some gates and bells are
  only decoys.
- No gate stands beside a tower, and no tower beside another, the entrance or the exit.
- `--out` replaces a file that's already there, unless it's the one being marked.
- With `--open`, if the first shortest walk that's found won't do as the key, one that ties with it
  is used.
- `--open` refuses a gate that breaks rule 3, 4 or 5. It does so for every output, so no puzzle is
  printed without a key, and gives no warning about the old key.
- The numbers in `--open` may have zeros in front, but no signs or spaces.
- A flag, such as `--key`, may be given twice, since nothing is lost by it.
- The contest's compass and note go below the rules, and are the same for every town.
- No town is known to strand a walker. If one did, that entry's mark would be
  `ends with no way to OUT`.
- A count may have zeros in front, so `03W` is `3W`.
- A line of entries is blank if it has only spaces, no-break spaces and tabs. One byte order mark at
  the top of the file is ignored, and any other is an ordinary character.
- A label is printed as it was written, but with � for bytes that aren't UTF-8, and for the control
  characters that could make a terminal redraw other marks: escape, shift out and U+0080 to U+009F.
