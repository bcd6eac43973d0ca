# layer-cards

Writes a dig's layer cards without losing any of the sequence. It replaces an older Python writer,
which drops links when a card is full. It groups equivalent layers, removes the links that others
imply, and adds continuation cards where the slots still run out. The old reader reads its cards.
It also dates the layers and their finds.

## Running it

Build it with `stet build`, which needs Python 3.11 or later and a C compiler. That makes tmp/main
and the folder tmp/main.foreign, which has to stay beside it.

    tmp/main write examples/trench.txt                       # prints the cards
    tmp/main write examples/trench.txt --out tmp/cards.txt   # saves them
    tmp/main compare examples/trench.txt
    tmp/main date examples/trench.txt examples/finds.txt     # prints the dates

`--out` only replaces an ordinary file if it's empty or a card file. In a card file every line has
80 characters, with one word in columns 1 to 8 and a whole number in columns 9 to 16, each starting
in its first column and padded with spaces. Each of the eight slots after them is all spaces, or
exactly the same as columns 1 to 8 of some line in the file. Lines end in LF or CR LF, and the last
needs no ending. Any other file is left as it was, with exit code 2, or 3 if it can't be read.
Devices and pipes are written to, and never read.

Every file that either writer makes passes, but not one that names a layer whose cards are lost. Any
file that passes is replaced, even another trench's cards.

`compare` runs both writers, and has the old reader read the cards of each:

    The observations imply 32 earlier-and-later pairs.
    Old writer: 10 cards, 29 pairs recovered, 3 lost, 0 invented
    New writer: 11 cards, 32 pairs recovered, 0 lost, 0 invented

    Recovered only from the new cards:
      10 is later than 14, 20, 120

Every command refuses a circular sequence:

    layer-cards: the sequence is circular. At least one observation in each circle is wrong.
    Circle 1:
      line 1: 1 above 2
      line 3: 3 same as 2
      line 4: 1 below 3

The exit code is 0 for success (even if the writers differ), 1 for a circle or dates that clash, 2
for bad input or a missing tmp/main.foreign, 3 if the output can't be written, and 4 if an old
program fails or misreads the new cards.

The old programs also run by themselves:

    python3 legacy/card_writer.py examples/trench.txt
    python3 legacy/sequence_reader.py tmp/cards.txt

## Observations and cards

Each line of an observations file is `A above B`, `A below B`, `A same as B`, or a layer by itself.
The upper layer is the later one. A word that begins with `#` starts a comment. A layer's name has
one to eight of `A-Z a-z 0-9 . - _ /`, and begins and ends with a letter or a digit. Every command
refuses a file that names no layer.

If the `#` that would start a line's comment has a digit (0 to 9) straight after it, as in
`#12 above #13`, the line is refused, before any other mistake on it. Drop the `#`, or put a space
after it for a comment. `# 12`, `##12` and `# see #14` are comments. `#A12` starts a comment too, so
it hides the rest of its line without a warning.

Two names are twins if they match once capitals are ignored and the leading zeros of each run of
digits are dropped, as `7` and `007` do, or `A1` and `a01`, but not `1.2` and `1.20`. They could be
one layer or two, so the line where the second spelling first appears is refused. Comments don't
count, and a site that always writes `007` keeps that spelling on its cards. No other misspelling is
noticed: `1O` for `10`, or `T1-5` for `T1/5`, makes a new layer without a warning.

A card is a line of ten fields, each eight columns wide. Here 10 is above 11 to 14 and below 3, and
its card 2 is a continuation. The heading isn't in the file.

    layer   card    is above                is below                is the same as
    10      1       11      12      13      3
    10      2       14

Every pair is checked, so time and memory grow with the square of the number of layers. Writing one
sequence of 10,000 layers takes about 0.3 s and 40 MB, and one of 100,000 takes 20 s and 3 GB. Those
sizes are the larger process's, as Python has its own. `compare` takes twice as much.

## Evidence and dates

An evidence file has the line ends, spacing and comments of observations, and may be empty. Its
forms are:

    find SF1 in 10 made 330 to 335
    find SF2 in 10 made 55 BC
    find SF3 in 10
    find SF7 in 10 made 1912 intrusive
    10 not before 300
    10 not after 410

A year is one to six digits, the first not 0, and then the word `BC` if it's BC. There's no year 0.
The first line that fits no form, names a layer that the observations don't, has a range that runs
backwards or has a bad name for its find is refused, with exit code 2.

A find's name is any word with no control character (U+0000 to U+001F, or U+007F to U+009F). It
can't be an earlier find's name, or its twin, as `sf01` is of `SF1`, even if both are in one layer
or either is intrusive. Only the capitals A to Z are ignored, so `é` and `É` are two finds. A find's
name may be a twin of a layer's, and is listed as it was spelled.

A layer was laid in the same year as its equivalents, no earlier than the layers below it, and no
earlier than its finds were made (except intrusive ones, below). So `not before` years and finds'
first years are carried up the sequence, and `not after` years down it. `date` lists the layers in
filing order, each with its own finds in the file's order:

    10: not before 330 (SF1 in 10), not after 410 (line 5)
      SF1: made 330 to 335
      SF2: made 55 BC, at least 384 years old when buried
      SF3: made 410 or earlier

The brackets give the first find or line that sets the year. An unknown half is left out, and a layer
or a find with neither is `undated`. A find's last year is capped at its layer's latest, and never
limits a layer. If it's before the layer's earliest, the find's least age is added.

Any find's line may end with `intrusive`, once and in small letters, if the find got in after its
layer was laid, in the same year or long afterwards. Such a find sets no layer's year and causes no
clash. It's listed in its place, with any least age, but its layer's latest year doesn't cap it. In
the same layer:

      SF7: made 1912, intrusive
      SF8: made 55 BC to 14, at least 316 years old when buried, intrusive
      SF9: undated, intrusive

If no dating fits, there are no dates. The message quotes the first `not after` line that's too
early for its layer, the line that sets that layer's earliest year, and a shortest chain of
observations between the two:

    layer-cards: the dates clash. At least one of these lines is wrong.
      finds.txt: line 2: 1 not after 329
      finds.txt: line 1: find SF1 in 2 made 330 to 335
      site.txt: line 1: 1 above 2

`date` doesn't go through every pair. It takes about 0.5 s and 90 MB for 50,000 layers with 200,000
finds.

## What's proved, checked and tested

The proofs begin with the observations and the evidence once they've been read. They end with the
text of the cards, and with the dates as they're worked out, before they're listed. Two rules about
finds' names and control characters reach the listing too. The proofs rely on Stet's own libraries,
and on two checks of the grouping that every run makes (below). They don't say that a run finishes:
that a good site does get its cards or its dates is only tested.

A dating gives a year to every layer and find, and fits if it agrees with all the observations and
evidence. src/dating.stet defines that, and src/sequence.stet the pairs that observations imply.

Proved, of any cards that are given out:
- Their slots imply exactly the earlier-and-later pairs that the observations do, and make the same
  layers equivalent.
- Every above link has its matching below link, and a same as link has one slot at each end too.
- Every above or below link was observed, isn't implied by the others, and has one slot at each end.
- Every layer has a card. A continuation card is never empty, and only holds links that had no slot
  on the card before it.
- The text has an 80-column line for each card, with every slot in its own columns. No two layers
  have the same name, or names that are twins. Telling which names are twins is only tested.

Proved of the dates that are worked out:
- No dating that fits falls outside the years of a layer or a find, or makes a find younger than its
  least age. Each of those years and ages is reached by some dating that fits.
- A layer's year comes from the first line that sets it. A layer or a find only lacks a year if no
  line gives it one.
- The dates are refused as clashing exactly when no dating fits.
- Adding an intrusive find anywhere in the evidence changes no layer's years, nor which finds or
  lines set them, nor any other find's years or least age. It neither causes a clash nor hides one.
- A layer's `not after` year doesn't limit an intrusive find, whose last year is only its own.

Proved of the listing of those dates:
- No two of the finds that it's made from have the same name, or names that are twins. Telling which
  names are twins is only tested.
- It has no control character but its line ends. That rests on a check of each find's name on every
  run. That a name which fails the check is refused as a bad line is only tested.

The rest of the listing is only tested: that it dates each find by its own layer, leaves no year
out and names the right find or line in brackets, as well as its words and order.

Also proved:
- The pairs that the old reader's answer is checked against, and that `compare` starts from, are
  exactly those that the observations imply.
- A site is only refused as circular if no order of its layers makes all its observations true.
- Each circle that's found is made of the site's own observations, and they can't all be true. That
  its steps join up is checked on every run. Listing it by line is only tested.
- A site with no layers gets no cards, comparison or dates, so no run saves an empty set of cards.
- A run that's refused, or that compares or dates, saves nothing.
- `--out` is checked after the cards are ready and before they're saved, so that it replaces neither
  the observations nor a file that isn't cards. Recognizing the observations after a rename, and
  telling a card file, a device or a pipe from any other file, are only tested. A file that's put
  there during the check or the save may be replaced unnoticed.

Checked on every run, before any card is given out. `date` makes the first two checks too. It's
proved that they're made:
- The grouping puts the layers in an order that fits every observation, so no circle gets through.
- Layers share a group only if they were observed to be the same, directly or through others.
- The old reader recovers from the finished text exactly the pairs that the observations imply.
  Turning its answer into pairs of the site's layers is only tested.

Also only tested: reading the observations, refusing a number written with `#`, the filing order of
names, which of several links between two groups stays, finding circles and choosing which to list,
the counts and lists of `compare`, exit codes, writing the text out (through simulated crashes), and
all the Python. For `date`, so are reading the evidence and its `intrusive` marks, turning BC years
into numbers and back, and which lines and observations a clash quotes.

Reading, grouping, circles, the pairs, the whole card file and the whole comparison are tested
against a plain model, on generated sites of up to 140 layers with full cards and names of up to
eight characters. That `--out` may replace either writer's cards is tested on those sites
too. test/large.py runs the built program on sites of 10,000 layers.

The listing of dates and the message for a clash are tested against a plain model on those generated
sites too, and the years against every possible dating of three layers. On the generated sites,
adding intrusive finds is tested to change no other line of the listing or of a clash. That unmarked
evidence gets what it did before there were marks is only tested, against the model.
test/large_dates.py runs the built program on 50,000 layers with 200,000 finds, and with 50,000
intrusive ones added.
