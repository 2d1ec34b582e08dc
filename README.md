# Alleys That Change at Dusk

This program makes mazes for a puzzle column. From a seed, it lays out an old town with sun gates,
moon gates and bell towers, and draws the puzzle or its key as SVG. It can also write the key in
words, and mark the answers that readers send in.

The walker enters by day. Sun gates open only by day and moon gates only by night, and stepping onto
a bell tower swaps the two. The program moves gates about until the shortest walk has more steps
than the town has squares, and doubles back several times. Other walks may tie with it, but each of
them doubles back at least three times too.

## An example

Run these commands from the top of the project. The first builds the program as tmp/main. The other
two save the puzzle and the key of the small town whose seed is 85, and print nothing.

```sh
stet build
tmp/main 85 --size small -o tmp/puzzle.svg
tmp/main 85 --size small --key -o tmp/key.svg
```

Open the two pictures in a browser. The key draws day as a light line and night as a dark one, side
by side where they share an alley, and numbers the stretches in order. You can have the same key in
words, with the number of walks that cross the town in the fewest steps:

```sh
tmp/main 85 --size small --words
```

```text
No. 85 (7 × 7): 52 steps
1. By day: S E 2S W N W
2. By night: E S E 2N W N 4W S W N
3. By day: S E N 2E 2S W S
4. By night: N W 2S W 2S 2E 2N E
5. By day: 3W 2S 5E
Perfect walks: 1
```

When readers write in, put their entries in a file, one to a line, and have them marked:

```sh
cat > tmp/post.txt <<'END'
Ann: S E 2S W N W E S E 2N W N 4W S W N S E N 2E 2S W S N W 2S W 2S 2E 2N E 3W 2S 5E
Bo: S N S E 2S W N W E S E 2N W N 4W S W N S E N 2E 2S W S N W 2S W 2S 2E 2N E 3W 2S 5E
Cy: S E 2S W N W E S E 2N N
Di: S E 2S W N W
Ed: S E two S
END
tmp/main 85 --size small --mark tmp/post.txt
```

```text
No. 85 (7 × 7): 52 steps
Ann: perfect, 52 steps
Bo: 54 steps, 2 too many, astray at step 2
Cy: blocked at step 13 by a sun gate
Di: ends 45 steps from OUT
Line 5: can't be read
Perfect: 1 of 5
```

## The command line

The same seed and size always give the same town. There are three sizes:

| `--size` or `-s` | Squares | Bells | Gates | The key doubles back | Typical walk | Typical time to make |
|-|-|-|-|-|-|-|
| small | 7 × 7 | 5 | 20 | 3 or more times | 58 steps | 0.1 s |
| medium (default) | 9 × 9 | 7 | 34 | 4 or more times | 96 steps | 0.2 s |
| large | 12 × 12 | 10 | 60 | 6 or more times | 174 steps | 0.7 s |

The program draws the puzzle, unless you give one of these options. You can't give two of them.

| Option | What you get |
|-|-|
| `--key` or `-k` | The key, as a picture |
| `--contest` | The puzzle, with a compass and a note on how to write a walk |
| `--words` | The key in words, and the number of perfect walks |
| `--mark FILE` | A mark for each entry in the file, and the tally |

The result is printed, unless `--out FILE` or `-o FILE` says where to save it. Giving `--size`,
`--open`, `--mark` or `--out` twice is a wrong command line, in either spelling, and even with the
same value.

The program exits with 2 for a wrong command line, with 3 if a file can't be read or written, and
with 1 if there's no good puzzle. That means that `--open` would spoil it, or that two hundred
layouts in a row failed, which no seed has been seen to do.

## Marking a contest

Each line of the file is a label, a colon and a walk. The walk may be empty, labels may repeat, and
blank lines are skipped.

A walk starts at IN's dot, by day. N, E, S and W, in either case, are each one step, and N is up the
page. A count from 1 to 99, directly before a letter, repeats it, so `3W` is `WWW`. Spaces, tabs,
commas and full stops between moves mean nothing, so `S. E. 2S.` is read, but `2.S` isn't. A very
last step S from OUT's dot, through the gap, is allowed and isn't counted. Any other step out of the
town meets a wall.

The marks begin with the town's name and its fewest steps, even for an empty file. They end with the
tally, which includes the lines that can't be read. Steps are numbered from 1, with counts spelled
out.

| Mark | Meaning |
|-|-|
| `perfect, 52 steps` | The walk ends at OUT in the fewest steps, whether or not it's the key's. |
| `54 steps, 2 too many, astray at step 2` | It ends at OUT, but after that step it could no longer be perfect. |
| `blocked at step 13 by a sun gate` | That's its first forbidden step. It may also meet `a wall` or `a moon gate`. |
| `ends 45 steps from OUT` | That's the fewest that would finish it, from its last square and hour. |
| `Line 5: can't be read` | That line of the file has no colon, no label, or a stray character in its walk. |

The exit code is 0 whatever the marks. Ten thousand entries add about 0.1 s to the run.

An `-o` that leads to the file being marked, by any path or link, is a wrong command line, and
nothing is printed or saved. The shell's `>` and `>>` aren't checked, so save the marks with `-o`.

### How the file is read

A line ends with a line feed, a carriage return, or a carriage return and then a line feed. A file
that begins with a UTF-16 byte order mark, in either order, is read as UTF-16. A broken character,
or an odd last byte, counts as �, and touches only its own line. Nothing else is guessed at:

- Other files are taken as UTF-8.
- A label can't hold a colon, so `Mon 10:30 Ann: S E` can't be read.
- Every line that isn't blank counts as an entry, even a mail header.

A no-break space (U+00A0) is like a space between moves, around a label and in a blank line, and is
kept inside a label.

The file and all its marks have to fit in memory, with about twice its longest entry to spare. A
file in UTF-16 needs about three times its size.

## Taking out one gate

You can make a second puzzle from a town by taking out one of its gates. This works with `--key`,
`--contest`, `--words` and `--mark` too.

```sh
tmp/main 85 --size small --open 6,3,S -o tmp/again.svg
```

`--open ROW,COLUMN,SIDE` names a gate by a square and a side of it. Rows count from 1 at the top, and
columns from 1 at the left. The side is N, E, S or W, in either case, so `7,3,n` is the same gate.
The town's name uses its E or S form, as in `No. 85 (7 × 7, open 6,3,S)`.

That alley is then open at both hours, and the rest of the map stays as it is. The target, the key,
the words and the marks are all those of the new town. The fewest steps may stay the same or fall,
even below the number of squares.

If they stay the same, a reader can copy out last week's key and win. The output is still printed or
saved, with exit code 0, but there's a warning on standard error:

    alleys: No. 85 (7 × 7, open 1,7,S) is still 52 steps, so the old key is perfect

A malformed value, a square outside the town, or a side with no gate is a wrong command line.

**Not every gate can go.** A gate is refused, with the reason and exit code 1, if without it:

- the town could be crossed without ringing a bell, or
- some shortest walk would double back fewer than three times, or
- no shortest walk would do as the key. A key doubles back 3, 4 or 6 times or more, by its size, and
  never takes an alley twice at the same hour, where it would hide its own line.

Nothing is then printed or saved, so try another gate. In a survey of 1,050 towns, 42% of the small
ones' gates could go, 56% of the medium ones' and 63% of the large ones'. One small town had none.

## What's proved

`stet prove` proves these for every town, by the rules in src/walking.stet. The proofs don't cover
what's read or printed.

### The puzzle and its key

- The key goes from the entrance to the exit, a square at a time. It never goes through a wall, or
  passes a gate at the wrong hour.
- Its step count is the true minimum.
- A town that can be crossed without ringing a bell is rejected. One that can be crossed only by
  ringing a bell passes that test.
- The key's stretches of day and night have all of its steps, in order and at the right hours.
- Where day and night share an alley in the key, they're given opposite sides of it.
- The list of walls and gates that the map is drawn from misses none.
- A walk's double backs are counted rightly, as NOTES.md defines them.
- If any shortest walk doubles back fewer than three times, the program finds one that does. It
  raises no false alarm.

### The contest

- An entry's moves are marked perfect exactly when they cross the town in the fewest steps.
- Any other mark is true of those moves too: the first forbidden step and what forbids it, the steps
  too many and where they went astray, or the distance from OUT.
- The moves for the key in words are the key's own steps, in order, and they're marked perfect.
- The marks are saved only after the system has said that `-o` isn't the file being marked, and the
  program writes no other file.

### Taking out a gate

- `--open` never takes out a wall. It opens the gate's alley and changes nothing else in the maze, so
  every walk that crossed the town still does.
- The old key is a shortest walk of the new town exactly when the fewest steps stay the same.
- When a gate is refused for spoiling the puzzle, the reason is true of the town without it.

## What's checked on every run

- The key doubles back often enough, has more steps than the town has squares, and never takes an
  alley twice at the same hour.
- Every walk that crosses the town in the fewest steps doubles back at least three times.

A town that fails one of these is dropped, and the seed goes on to its next layout. It's proved that
the designer returns no puzzle that fails them.

With `--open`, they're all checked again but for the number of steps, and it's proved that no opened
puzzle is returned that fails them.

## What's only tested

`stet test --scripts` runs the tests in src/ and the scripts in test/.

### Towns

- A seed yields a puzzle at all, and the same town as it always has. test/towns/ has a whole town of
  each size, and test/same_towns.stet has fingerprints of 77.
- The walker can't be stranded by a wrong turn.
- Every output gives the town's name and its fewest steps.

### Pictures and words

- The pictures show the town and the walk that were solved, with the right numbers. Two scripts look
  at three towns of each size in gray, and ignore class names.
  - test/read_puzzle.py learns the signs from the legend, finds them on the map, and solves the maze.
    It checks the walls, the rampart, every printed word, and each shortest walk's double backs.
  - test/read_key.py follows the numbered lines through that maze. It checks their shades, arrows and
    numbers, the list below the map, and that neither line hides the other in a shared alley.
    Every stretch must have an arrow, and no sign may hide one.
- The key in words has a line for each stretch of the picture, and counts the perfect walks rightly.
  test/read_key.py checks both.
- Sun and moon gates differ without color: one is light and spiky, and the other dark and round.
- A contest's sheet has the whole puzzle, and below it a compass and a note that are the same for
  every town (test/read_contest.py).
- The words fit on the page, for seeds of every length, with and without `--open`. The reader's
  machine picks the font, so test/text_fits.py measures them in a wide one, DejaVu Serif. A still
  wider font may not fit.
- A seed gives the same roofs, trees and bends as it always has. src/sheet.tests pins the looks of 98
  seeds in each size. test/same_pictures.py pins 18 puzzles and their keys byte for byte, and
  slow/same_pictures.sh, which is run by hand, pins 270.

### The contest

- An entry is read into the right moves, and N, E, S and W point the right ways.
- The printed marks and the tally are right. test/mark_entries.py reads two towns of each size from
  their sheets, and marks ten thousand entries for each by itself.
- The same entries get the same marks in UTF-8 and UTF-16, and with each line ending. That's tried
  with generated files.
- No entry stops the marking or changes another's mark. That's tried with random bytes, and with
  entries of 10 MB.
- The system knows the file of entries by each of its paths and links (test/keep_entries.sh).

### Taking out a gate

- A name such as `6,3,S` means the right gate, or none, and each output uses the opened town.
- The puzzle's map loses just that gate's bar and sign (test/read_opened.py). The keys of five opened
  towns are followed too, and the marks of two are checked.
- The warning is printed exactly when the old key would win. test/old_key.py tries each gate of three
  towns.

## Where things are

| In src/ | What |
|-|-|
| main | The command line, its messages and its exit codes |
| town, walking | The map and its compass, and the rules of walking it |
| solver, puzzle | The search over place and hour, and a town that it accepts, with its key and its name |
| route, ties, quality | Measuring a walk and those that tie with it, and what makes a puzzle good |
| layout, designer | Laying out alleys, and moving gates until the puzzle is good |
| gates, opening | `--open`: a gate's name, and the puzzle without that gate |
| moves, distances, marking, entries, words | The contest: a written walk, the way out from each stop, the marks, and the key in words |
| lines, blanks | The lines of a file of entries, in any of its encodings, and the spacing in them |
| plan, palette, scenery, symbols, lanes, sheet | The pictures |

Each module's tests are beside it. They share sketches.tests, which makes little towns, keys.tests,
which has the keys of two real ones, and reader.tests, which is a slow model of a reader. The Python
scripts in test/ run the built program through program.py.

NOTES.md has the rules that must always hold, and the finer ones that aren't given here.
