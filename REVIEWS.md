# Reviews

## 2027-01-07, at 1c9857a: no bug found

### What I tried
- A separate solver and marker, which read each town from its SVG, on 873 towns of all sizes with
  seeds from the whole range. In 113 of them I took out every gate in turn, 2,930 in all. Each target,
  key in words, count of perfect walks and refusal agreed, and so did 46,200 marks in opened towns.
  No town stranded a walker. In 208 opened contest sheets, the maze had lost only that gate.
- The checks of test/read_key.py on 324 more opened towns, choosing a gate where only some ties will
  do as the key, or else the one with the shortest walk. I also looked at three sheets in a browser,
  one in gray with the longest heading.
- Odd values for `--open` and the seed: empty, signed, huge, spaced, not ASCII, and on the rampart.
- Entries that are cut short, joined, wrapped, in other encodings, full of control characters, behind
  a link or a slow pipe, and the program's own marks. One entry of 300 MB took 6 s.
- Saving to a link, a folder, a missing folder and one file from four runs at once, and printing to a
  full disk. A failed run left the file at `-o` alone.

### For the owner to decide
These follow from README.md or NOTES.md, so I don't count them as bugs, but each could hurt.

1. **Many gates can't be taken out.** The ticket names no such refusal, but the older rules still
   apply. I saw 61% of the gates refused in small towns, 46% in medium and 37% in large.
   `85 -s small --open 2,2,E` exits with 1, as its 50-step walk doubles back only twice.
   `1 --open 6,7,E` does too, though every shortest walk has 92 steps and doubles back three times,
   because a medium key needs four. That reason covers a third of the medium refusals and three
   quarters of the large ones, so lifting it alone would free many gates. This is the open question
   in NOTES.md.
2. **Another name for the entries still loses them.** `--mark post.txt -o ./post.txt`, or `-o` with a
   link to that file, replaces the entries with the marks and exits with 0. The ticket allows this.
3. **A repeated option drops the earlier one without a word.** `--mark mon.txt --mark tue.txt` marks
   and tallies only Tuesday's. Add `-o mon.txt`, and Monday's entries are replaced, unmarked, with
   exit code 0, although `--mark` and `-o` were given the very same name. Two `--open`s take out only
   the second gate, though there the heading shows it. Should a repeat be a wrong command line?
4. **Some files of right answers get no credit.** A file in UTF-16, or with only carriage returns
   between its lines, gives `can't be read` and a tally of no perfect entries. So does a line with a
   no-break space or a final period in its walk. The marks show it, but don't say why.

### What README.md calls proved
Each rule has a claim that bears it out. But the list of what the proofs leave out missed the number
of perfect walks and the words' division into stretches, and it ran on from the last rule as if it
applied to that alone. The note on memory left out the marks: 10 MB of short lines took 277 MB.

## 2027-01-07, a second review, at fcc8ad1: no bug found

### What I tried
- The first 4,094 small and medium seeds, and the first 2,047 large ones. Each gave a puzzle, and no
  two had the same key. The typical walks are as README.md says.
- The checks of test/read_key.py and test/read_words.py on 437 towns with no gate out. They include
  those with the longest and shortest walks and stretches, the most stretches, and the most ties. I
  looked at three keys and a contest's sheet in a browser.
- Every gate of the eight towns with the most ties, in case the search among ties blows up. Large
  No. 1912 has 9,600 perfect walks, and one opened town has 19,200. No run took over 6 s.
- The program as it was before `--open`, on 90 towns in all five outputs. Every byte was the same.
- 200,000 entries, most with a byte or two changed or added, against a reader written from the
  contest's ticket. They had every byte value, and counts such as 256 and 2^64 + 1. All agreed.
- Entries that are swapped for another file during the marking, a kill at any point in a long run,
  and a save that meets a limit on file size. No marks were mixed, and no file was left half written.
- Options that are joined, shortened or out of order, odd file names, pipes, and closed streams.

### For the owner to decide
The first review's four still stand. These three follow the tickets, so I don't count them as bugs.

5. **The marks don't say which town they're for.** Mark the second week's entries for
   `85 -s small --open 6,3,S`, but forget `--open`. The right answer, of 48 steps, then gets
   `blocked at step 45 by a moon gate`, and last week's gets `perfect, 52 steps`. The tally looks
   plausible, and names the wrong winners. Should the town's name go to standard error, which would
   leave the marks byte for byte as they are?
6. **Last week's key can win this week's contest.** Of 1,361 gates that could be taken out of 98
   towns, 367 left the fewest steps the same, as `85 -s small --open 1,7,S` does. A reader can then
   copy out the old key and be marked perfect. The only sign is that the target hasn't changed. Each
   of those towns had another gate that did shorten the walk.
7. **A colon in a label costs a right answer its credit.** `Mon 10:30 Ann: ` and a perfect walk gives
   `can't be read`, as does a whole line in a spreadsheet's quotes. And a stray mail header counts in
   the tally, sometimes as a walk: `From: Wes` gives `From: blocked at step 1 by a moon gate`.
