# Reviews

## 2027-01-08, after intrusive finds (65fc5f1)

No bug was found.

Tried, on the built program:
- 1,500 random sites of up to 135 layers, against a new model written apart from the project's own:
  cards, `compare`, circles, the whole listing of dates, and clashes. They had ties, years around
  1 BC, intrusive finds, names such as `above` and `find`, all three line ends and byte-order marks.
- Bad years, a misplaced or doubled `intrusive`, UTF-16 and Latin-1, the two files swapped, slow and
  named pipes, and the program's output as its input.
- `--out` through links, `..` and /dev/fd, on a full device, with files renamed onto it during a
  run, two runs at once, and kills. The card file was always the old one or the new one.
- Chains, stars and dense sites of up to a million observations, 50,000 circles, a clash 50,000
  layers long, and 500,000 finds in one layer: each under 3 s. A chain of 100,000 layers took 17 s
  and 3 GB, as README.md says.

For the owner to decide. Each follows README.md or NOTES.md, but could hurt:
1. A mistyped layer bends the sequence without a warning. `1 above 2`, `2 above 10`, `1O above 3`
   (with the letter O) gives five layers, and 3 is no longer below 1, 2 or 10.
2. A file that's cut short is read as whole if its last line still fits a form, since that line
   needs no ending. `find SF7 in 2 made 1912 intrusive`, cut after `1912`, dates layer 2 and all
   above it to 1912. `made 2500 BC`, cut after `2500`, is AD 2500.
3. A line that begins with a layer written as `#12` is a comment, so `#12 above #13` is dropped
   without a word.
4. Finds aren't checked for twins as layers are, so `SF1` and `sf01` are both listed, even in
   different layers.
5. The dates print a find's name with its control characters. One with ESC `[2J` in it is passed to
   the terminal, where it would clear the listing. That matters if the evidence comes from others.
6. A file that's moved to `--out` while the old card file is being checked is replaced, whatever it
   holds, and the exit code is 0. This was seen with a card file of 490 MB. With one of 40,000
   layers, the whole check is under 0.05 s.

## 2027-01-08, a second look at the same code (24be397)

No bug was found.

Tried, on the built program, where the review above didn't look:
- 20,000 good files with a little damage each (stray words, `#`, NUL, odd spaces and line breaks),
  against a new model of README.md's rules. About 17,400 were refused, each at the right line. The
  rest got the right dates or exit code 1, and `compare` counted the right pairs.
- The call to Python: modules of the same names in the folder or on PYTHONPATH, an empty environment,
  the program moved or linked, closed standard streams, signals to either process, a pause, and
  Python out of memory. Each run gave the right cards or kept the old ones, and the signals left no
  process behind.
- Extra arguments, file names that are long or not UTF-8, observations from /dev/stdin with `--out`
  naming their file, and a card file's mode and owner, which are kept.
- All three commands on 11 shapes of site, of up to 40,000 layers, such as huge groups, correlated
  trenches, a grid and shuffled names: each under 16 s. A chain of 140,000 layers got its cards in
  77 s. One of 100,000 took 37 s here, or 44 s with its names shuffled, where README.md says 20.
- The old programs by themselves, the same content twice, and the first and last years allowed.

More for the owner to decide. None breaks README.md or NOTES.md, but each could hurt:

7. `--out` only looks at what's in a line's first 16 columns. So a finds register of 80-column lines
   such as `SF1     10      Bronze coin of Constantine, box 4` passes for cards, and is replaced with
   exit code 0. So is another trench's card file, though it shares no layer with the new one.
8. A number written as `#14` in a find's line hides the rest of it, as in gap 3.
   `find SF7 in 2 made 1912 #14 intrusive` dates layer 2 and all above it to 1912, and
   `find coin in 2 #14 made 330` is undated.
9. Any short word on a line by itself is a layer. The headings `Trench1` and `END` get cards, and so
   does `2above3`, whose link is lost without a warning.
10. The old reader takes a card file that has lost whole lines, even if its cards name layers that
    have none. The first three cards of examples/trench.txt give 6 of the 32 pairs, with no warning.
    No command checks a saved card file against the observations.
