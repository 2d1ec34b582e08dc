# Reviews

## 2027-01-07, at 1c9857a: no bug found

### What I tried
- A separate solver and marker, which read each town from its SVG, on 873 towns of all sizes with
  seeds from the whole range. In 113 of them I took out every gate in turn, 2,930 in all. Each target,
  key in words, count of perfect walks and refusal agreed, and so did 46,200 marks in opened towns.
  No town stranded a walker. In 208 opened contest sheets, the maze had lost only that gate.
- The checks of test/read_key.py on 324 more opened towns, choosing a gate where only some ties will
  do as the key, or else the one with the shortest walk. I also looked at three sheets in a browser,
  one in gray with the longest heading.
- Odd values for `--open` and the seed: empty, signed, huge, spaced, not ASCII, and on the rampart.
- Entries that are cut short, joined, wrapped, in other encodings, full of control characters, behind
  a link or a slow pipe, and the program's own marks. One entry of 300 MB took 6 s.
- Saving to a link, a folder, a missing folder and one file from four runs at once, and printing to a
  full disk. A failed run left the file at `-o` alone.

### For the owner to decide
These follow from README.md or NOTES.md, so I don't count them as bugs, but each could hurt.

1. **Many gates can't be taken out.** The ticket names no such refusal, but the older rules still
   apply. I saw 61% of the gates refused in small towns, 46% in medium and 37% in large.
   `85 -s small --open 2,2,E` exits with 1, as its 50-step walk doubles back only twice.
   `1 --open 6,7,E` does too, though every shortest walk has 92 steps and doubles back three times,
   because a medium key needs four. That reason covers a third of the medium refusals and three
   quarters of the large ones, so lifting it alone would free many gates. This is the open question
   in NOTES.md.
2. **Another name for the entries still loses them.** `--mark post.txt -o ./post.txt`, or `-o` with a
   link to that file, replaces the entries with the marks and exits with 0. The ticket allows this.
3. **A repeated option drops the earlier one without a word.** `--mark mon.txt --mark tue.txt` marks
   and tallies only Tuesday's. Add `-o mon.txt`, and Monday's entries are replaced, unmarked, with
   exit code 0, although `--mark` and `-o` were given the very same name. Two `--open`s take out only
   the second gate, though there the heading shows it. Should a repeat be a wrong command line?
4. **Some files of right answers get no credit.** A file in UTF-16, or with only carriage returns
   between its lines, gives `can't be read` and a tally of no perfect entries. So does a line with a
   no-break space or a final period in its walk. The marks show it, but don't say why.

### What README.md calls proved
Each rule has a claim that bears it out. But the list of what the proofs leave out missed the number
of perfect walks and the words' division into stretches, and it ran on from the last rule as if it
applied to that alone. The note on memory left out the marks: 10 MB of short lines took 277 MB.
