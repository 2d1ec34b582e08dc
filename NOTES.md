# Notes

## Rules that must always hold
1. The key never goes through a wall, or passes a gate at the wrong hour, and no reader can write in
   with a shorter walk. It's the same walk in words as in its picture.
2. Nobody can cross a printed town without ringing a bell.
3. However a reader crosses a printed town in the fewest steps, and at whichever hour they leave,
   they double back at least three times. The key does so 3, 4 or 6 times or more, by its size.
4. The pictures show the town and the walk that were solved. Where day and night share an alley,
   neither hides the other, and I can tell sun gates from moon gates in a black and white newspaper.
5. The same seed and size give me the same town, with the same roofs, trees and bends, so next
   week's key fits this week's puzzle.
6. Every output says which town it's for, and its fewest steps. With `--open`, each is for the town
   without that gate, and nothing else on the map changes.
7. An entry is marked perfect exactly when it crosses the town by the printed rules in the fewest
   steps, as the key in words and every walk that ties with it do.
8. An entry gets the same mark in UTF-8 or UTF-16, with any of the three line endings, and whatever
   the other entries are. None of them, however long or garbled, stops the marking.
9. Marking never changes the file of entries, and never silently skips a file that I named.
10. With `--open`, I'm warned exactly when the old key would be a perfect entry.

## Other rules

### Towns and walks
- A seed is any whole number that fits in 64 signed bits.
- The entrance is in the north wall and the exit in the south. Steps are counted from the square
  inside the one to the square inside the other.
- A tower stands on a square, and its bell rings at every step onto it. The walker may turn back
  there, as anywhere else, and may leave the town at either hour.
- A walk doubles back when, between one bell and the next bell or the exit, it takes three or more
  steps along alleys that it has already walked.
- A town has as many sun gates as moon gates, until `--open` takes one out. Some gates and bells are
  only decoys.
- No gate stands beside a tower, and no tower beside another, the entrance or the exit.

### The command line
- A flag, such as `--key`, may be given twice, since nothing is lost by it.
- `--out` replaces a file that's already there, unless it's the one being marked.
- The numbers in `--open`, and a count in a walk, may have zeros in front, so `03W` is `3W`. They
  can't have signs or spaces.
- With `--open`, if the first shortest walk that's found won't do as the key, one that ties with it
  is used.
- A gate that `--open` refuses is refused for every output, so no puzzle is printed without a key.
  It gets no warning about the old key.

### Marks
- A line of entries is blank if it has only spaces, no-break spaces and tabs. One byte order mark at
  the top of the file is ignored, and any other is an ordinary character.
- A label is printed as it was written, but with � for bytes that aren't UTF-8, and for the control
  characters that could make a terminal redraw other marks: escape, shift out and U+0080 to U+009F.
- No town is known to strand a walker. If one did, that entry's mark would be
  `ends with no way to OUT`.
