# layer-cards

layer-cards turns what was observed on a dig, such as which soil layer lies above which, into the
fixed-width layer cards that a finds registrar keeps. It replaces an older Python writer, which
drops links when a card is full. This one loses none of the sequence, and the old reader still reads
its cards. It can also compare the two writers, and date the layers and their finds.

## A first run

The file examples/postholes.txt has these observations:

    # The floor 10 lies under the topsoil, and seals the fills of four postholes.
    1 above 10
    10 above 11
    10 above 12
    10 above 13
    14 below 10
    1 above 14
    14 same as 114

Build the program, which needs Python 3.11 or later and a C compiler, and give it that file:

    stet build
    tmp/main write examples/postholes.txt

It prints these cards:

    1       1       10
    10      1       11      12      13      1
    10      2       14
    11      1                               10
    12      1                               10
    13      1                               10
    14      1                               10                      114
    114     1                                                       14

A card is a line of ten fields, each eight columns wide: a layer, the card's number, three slots for
the layers that it's above, three for those that it's below, and two for those that it's the same
as. Layer 10 is above four others, so it gets a second card, which is called a continuation card.
`1 above 14` gets no slot, since the other observations imply it.

To save the cards instead of printing them, add `--out tmp/cards.txt`. If you move the program, keep
the folder tmp/main.foreign beside it.

## Observations

Each line of an observations file is `A above B`, `A below B`, `A same as B`, or a layer by itself.
The upper layer is the later one. A word that begins with `#` starts a comment. A layer's name has
one to eight of `A-Z a-z 0-9 . - _ /`, and begins and ends with a letter or a digit. Every command
refuses a file that names no layer.

If the `#` that would start a line's comment has a digit (0 to 9) straight after it, as in
`#12 above #13`, the line is refused, before any other mistake on it. Drop the `#`, or put a space
after it for a comment. `# 12`, `##12` and `# see #14` are comments.

Two names are twins if they match once capitals are ignored and the leading zeros of each run of
digits are dropped, as `7` and `007` do, or `A1` and `a01`, but not `1.2` and `1.20`. They could be
one layer or two, so the line where the second spelling first appears is refused. Comments don't
count, and a site that always writes `007` keeps that spelling on its cards.

Every command refuses a circular sequence:

    layer-cards: the sequence is circular. At least one observation in each circle is wrong.
    Circle 1:
      line 1: 1 above 2
      line 3: 3 same as 2
      line 4: 1 below 3

## Saving the cards

`--out` only replaces an ordinary file if it's empty or a card file. In a card file every line has
80 characters, with one word in columns 1 to 8 and a whole number in columns 9 to 16, each starting
in its first column and padded with spaces. Each of the eight slots after them is all spaces, or
exactly the same as columns 1 to 8 of some line in the file. Lines end in LF or CR LF, and the last
needs no ending. Any other file is left as it was, with exit code 2, or 3 if it can't be read.
Devices and pipes are written to, and never read.

Every file that either writer makes passes, but not one that names a layer whose cards are lost.

## Comparing the writers

`compare` runs both writers, and has the old reader read the cards of each. For example,
`tmp/main compare examples/trench.txt` prints this:

    The observations imply 32 earlier-and-later pairs.
    Old writer: 10 cards, 29 pairs recovered, 3 lost, 0 invented
    New writer: 11 cards, 32 pairs recovered, 0 lost, 0 invented

    Recovered only from the new cards:
      10 is later than 14, 20, 120

The old programs also run by themselves:

    python3 legacy/card_writer.py examples/trench.txt
    python3 legacy/sequence_reader.py tmp/cards.txt

## Evidence and dates

`date` takes the observations and a file of evidence, and prints the years of each layer and find:

    tmp/main date examples/trench.txt examples/finds.txt

An evidence file has the line ends, spacing and comments of observations, and may be empty. Its
forms are:

    find SF1 in 10 made 330 to 335
    find SF2 in 10 made 55 BC
    find SF3 in 10
    find SF7 in 10 made 1912 intrusive
    10 not before 300
    10 not after 410

A year is one to six digits, the first not 0, and then the word `BC` if it's BC. There's no year 0.
The first line that fits no form, names a layer that the observations don't, has a range that runs
backwards or has a bad name for its find is refused, with exit code 2.

A find's name is any word with no control character (U+0000 to U+001F, or U+007F to U+009F). It
can't be an earlier find's name, or its twin, as `sf01` is of `SF1`, even if both are in one layer
or either is intrusive. Only the capitals A to Z are ignored, so `é` and `É` are two finds. A find's
name may be a twin of a layer's, and is listed as it was spelled.

A layer was laid in the same year as its equivalents, no earlier than the layers below it, and no
earlier than its finds were made (except intrusive ones, below). So `not before` years and finds'
first years are carried up the sequence, and `not after` years down it. `date` lists the layers in
filing order, each with its own finds in the file's order:

    10: not before 330 (SF1 in 10), not after 410 (line 5)
      SF1: made 330 to 335
      SF2: made 55 BC, at least 384 years old when buried
      SF3: made 410 or earlier

The brackets give the first find or line that sets the year. An unknown half is left out, and a
layer or a find with neither is `undated`. A find's last year is capped at its layer's latest, and
never limits a layer. If it's before the layer's earliest, the find's least age is added.

Any find's line may end with `intrusive`, once and in small letters, if the find got in after its
layer was laid, in the same year or long afterwards. Such a find sets no layer's year and causes no
clash. It's listed in its place, with any least age, but its layer's latest year doesn't cap it. In
the same layer:

      SF7: made 1912, intrusive
      SF8: made 55 BC to 14, at least 316 years old when buried, intrusive
      SF9: undated, intrusive

If no dating fits, there are no dates. The message quotes the first `not after` line that's too
early for its layer, the line that sets that layer's earliest year, and a shortest chain of
observations between the two:

    layer-cards: the dates clash. At least one of these lines is wrong.
      finds.txt: line 2: 1 not after 329
      finds.txt: line 1: find SF1 in 2 made 330 to 335
      site.txt: line 1: 1 above 2

## Exit codes

The exit code is 0 for success (even if the writers differ), 1 for a circle or dates that clash, 2
for bad input or a missing tmp/main.foreign, 3 if the output can't be written, and 4 if an old
program fails or misreads the new cards.

## Limits

The program gives no warning of these:
- A misspelled layer is a new layer, unless it's a twin. That goes for `1O` in place of `10`, and
  for `T1-5` in place of `T1/5`.
- A heading such as `Trench1`, on a line by itself, is a layer and gets a card.
- A file that's cut short is read as whole if its last line still fits a form.
- `#A12` starts a comment, so it hides the rest of its line.
- `#12` after a rare line break inside a comment, such as U+2028, is still part of that comment,
  though an editor may show it on a line of its own.
- `--out` replaces any file that passes for cards, even another trench's. It may also replace a file
  that's put there during its check or its save.

`write` and `compare` check every pair of layers, so their time and memory grow with the square of
the number of layers. Writing one sequence of 10,000 layers takes about 0.3 s and 40 MB, and one of
100,000 takes 20 s and 3 GB. Those sizes are the larger process's, as Python has its own. `compare`
takes twice as much. `date` doesn't go through every pair. It takes about 0.5 s and 90 MB for 50,000
layers with 200,000 finds.

## What's proved and what's only tested

`stet prove` proves the rules in the first list for every input. The proofs begin with the
observations and the evidence once they've been read. They rely on Stet's own libraries, on the
checks in the second list, and on some of the jobs in the third, which `stet test --scripts` only
tries on examples.

A dating gives a year to every layer and find, and fits if it agrees with all the observations and
evidence. src/dating.stet defines that, and src/sequence.stet the pairs that observations imply.

### Proved

Of any cards that are given out:
- They imply exactly the earlier-and-later pairs that the observations do, and make the same layers
  equivalent. Those are the pairs that `compare` starts from, and that the old reader is held to.
- Every link has one slot at each end, so every above link has its matching below link.
- Every above or below link was observed, and isn't implied by the others.
- Every layer has a card. A continuation card is never empty, and only holds links that had no slot
  on the card before it.
- Each card is an 80-column line, with every slot in its own columns.
- No two layers have the same name, or names that are twins.

Of the dates as they're worked out, before they're listed:
- No dating that fits falls outside the years of a layer or a find, or makes a find younger than its
  least age. Each of those years and ages is reached by some dating that fits.
- A layer's year comes from the first line that sets it. A layer or a find only lacks a year if no
  line gives it one.
- The dates are refused as clashing exactly when no dating fits.
- Adding an intrusive find anywhere in the evidence changes no layer's years, nor which finds or
  lines set them, nor any other find's years or least age. It neither causes a clash nor hides one.
- A layer's `not after` year doesn't limit an intrusive find, whose last year is only its own.

Of refusals and output:
- A site is only refused as circular if no order of its layers makes all its observations true. Each
  circle is made of the site's own observations, and they can't all be true.
- A site with no layers gets no cards, comparison or dates.
- A run that's refused, or that compares or dates, saves nothing.
- Cards are only saved to `--out` if, once they were ready, it was found to be neither the
  observations nor a file that isn't cards.
- No listing of dates is made from two finds with the same name, or names that are twins.

### Checked on every run

It's proved that no card is given out before these three checks pass, and no date before the first
two do:
- The layers are grouped in an order that fits every observation, so no circle gets through.
- Layers share a group only if they were observed to be the same, directly or through others.
- The old reader recovers from the finished text exactly the pairs that the observations imply.

The program also checks that a circle's steps join up, and that no find's name has a control
character. Given that check, it's proved that a listing of dates has none but its line ends.

### Only tested

- A run finishes, so that a good site does get its cards or its dates.
- Both files are read correctly, with their `intrusive` marks and BC years. Bad lines are refused,
  such as one with a number written with `#` or a control character in a find's name.
- The right names are taken for twins.
- Names are in filing order, and the right one of several links between two groups stays.
- Circles are found, chosen and listed by line.
- `--out` recognizes the observations after a rename, and tells a card file, a device or a pipe from
  any other file. The text is written out safely, even through simulated crashes.
- All the Python works, and the old reader's answer is turned into the right pairs of layers.
- The counts and lists of `compare` are right, and so are the exit codes.
- The listing dates each find by its own layer, leaves no year out, and names the right find or line
  in brackets. Its words, BC years and order are right, and a clash quotes the right lines.

The cards, circles, comparison, dates and clashes are tested against plain models, on generated
sites of up to 140 layers, and the years against every possible dating of three layers. The scripts
in test/ run the built program on 10,000 layers, and `date` on 50,000 layers with 200,000 finds.
