# layer-cards

Writes a dig's layer cards without losing any of the sequence. It replaces an older Python writer,
which drops links when a card is full. It groups equivalent layers, removes the links that others
imply, and adds continuation cards where the slots still run out. The old reader reads its cards.

## Running it

Build it with `stet build`, which needs Python 3.11 or later and a C compiler. That makes tmp/main
and the folder tmp/main.foreign, which has to stay beside it.

    tmp/main write examples/trench.txt                       # prints the cards
    tmp/main write examples/trench.txt --out tmp/cards.txt   # saves them
    tmp/main compare examples/trench.txt

`compare` runs both writers, and has the old reader read the cards of each:

    The observations imply 32 earlier-and-later pairs.
    Old writer: 10 cards, 29 pairs recovered, 3 lost, 0 invented
    New writer: 11 cards, 32 pairs recovered, 0 lost, 0 invented

    Recovered only from the new cards:
      10 is later than 14, 20, 120

Both commands refuse a circular sequence:

    layer-cards: the sequence is circular. At least one observation in each circle is wrong.
    Circle 1:
      line 1: 1 above 2
      line 3: 3 same as 2
      line 4: 1 below 3

The exit code is 0 for success (even if the writers differ), 1 for a circle, 2 for bad input, 3 if
the output can't be written, and 4 if an old program fails or misreads the new cards.

The old programs also run by themselves:

    python3 legacy/card_writer.py examples/trench.txt
    python3 legacy/sequence_reader.py tmp/cards.txt

## Observations and cards

Each line of an observations file is `A above B`, `A below B`, `A same as B`, or a layer by itself.
The upper layer is the later one. A word that begins with `#` starts a comment. A layer's name has
one to eight of `A-Z a-z 0-9 . - _ /`.

A card is a line of ten fields, each eight columns wide. Here 10 is above 11 to 14 and below 3, and
its card 2 is a continuation. The heading isn't in the file.

    layer   card    is above                is below                is the same as
    10      1       11      12      13      3
    10      2       14

Every pair is checked, so time and memory grow with the square of the number of layers. Writing one
sequence of 10,000 layers takes about 0.3 s and 40 MB, and one of 100,000 takes 20 s and 3 GB. Those
sizes are the larger process's, as Python has its own. `compare` takes twice as much.

## What's proved, checked and tested

Proved:
- Removing implied links keeps exactly the same order between groups, and leaves no link that the
  others imply.
- Every link that's kept gets a slot, and every above link has its matching below link. Given a
  layer's links, no more cards are made than they need. Printing the cards in columns is only tested.
- A circle that's reported is made of the site's own observations, and no dating of the layers makes
  them all true. That rests on a check, on every run, that its steps join up.

Checked on every run, before any card is given out:
- The layers have an order that fits every observation, so no circle gets through.
- The old reader recovers from the finished text exactly the pairs that the observations imply.
  Working out those implied pairs is only tested.

Only tested: reading the observations, grouping layers and their same as links, finding circles, the
comparison, saving (through simulated crashes), and all the Python. Grouping, circles, cards and pairs
are tested against a plain model on generated sites.
