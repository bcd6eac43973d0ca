# Reviews

## 2027-01-08, after intrusive finds (65fc5f1)

No bug was found.

Tried, on the built program:
- 1,500 random sites of up to 135 layers, against a new model written apart from the project's own:
  cards, `compare`, circles, the whole listing of dates, and clashes. They had ties, years around
  1 BC, intrusive finds, names such as `above` and `find`, all three line ends and byte-order marks.
- Bad years, a misplaced or doubled `intrusive`, UTF-16 and Latin-1, the two files swapped, slow and
  named pipes, and the program's output as its input.
- `--out` through links, `..` and /dev/fd, on a full device, with files renamed onto it during a
  run, two runs at once, and kills. The card file was always the old one or the new one.
- Chains, stars and dense sites of up to a million observations, 50,000 circles, a clash 50,000
  layers long, and 500,000 finds in one layer: each under 3 s. A chain of 100,000 layers took 17 s
  and 3 GB, as README.md says.

For the owner to decide. Each follows README.md or NOTES.md, but could hurt:
1. A mistyped layer bends the sequence without a warning. `1 above 2`, `2 above 10`, `1O above 3`
   (with the letter O) gives five layers, and 3 is no longer below 1, 2 or 10.
2. A file that's cut short is read as whole if its last line still fits a form, since that line
   needs no ending. `find SF7 in 2 made 1912 intrusive`, cut after `1912`, dates layer 2 and all
   above it to 1912. `made 2500 BC`, cut after `2500`, is AD 2500.
3. A line that begins with a layer written as `#12` is a comment, so `#12 above #13` is dropped
   without a word.
4. Finds aren't checked for twins as layers are, so `SF1` and `sf01` are both listed, even in
   different layers.
5. The dates print a find's name with its control characters. One with ESC `[2J` in it is passed to
   the terminal, where it would clear the listing. That matters if the evidence comes from others.
6. A file that's moved to `--out` while the old card file is being checked is replaced, whatever it
   holds, and the exit code is 0. This was seen with a card file of 490 MB. With one of 40,000
   layers, the whole check is under 0.05 s.
