# Notes

## Rules that must always hold
1. The old reader gets exactly the earlier-and-later pairs from my cards that my observations imply.
   None is lost, and none is made up.
2. Every above link has its matching below link.
3. A circular sequence gets no cards, and I'm shown the observations that form the circle.
4. I'm never sent to resolve a contradiction that isn't there.
5. No slot is spent on a link that the others imply, and a layer only gets a continuation card when
   its slots have run out.
6. `--out` never replaces my observations or any file that holds anything but cards, and never takes
   a file that either writer made for anything else. A refused run leaves my card file as it was,
   and no run leaves it half written.
7. No card file that I'm given has two spellings of one layer's name in it, and no listing of dates
   has two spellings of one find's name.
8. No dating that fits my observations and evidence falls outside the years that I'm given, and each
   of those years is reached by one that fits.
9. I'm told that the dates clash exactly when no dating fits.
10. Adding an intrusive find changes nothing that I'm told of any layer's years or of any other
    find, except that the lines after it are renumbered.
11. A layer's `not after` year doesn't limit an intrusive find, whose last year is only its own.
12. A listing of dates has no control character but its line ends.

## Other rules
### Reading either file
- The file is UTF-8, with lines that end in LF, CR LF or CR. Only its first bad line is reported.
- A comment is refused if it has any other line break (vertical tab, form feed, NEL, U+2028 or
  U+2029) with more text after it, unless that text begins with `#` too.
- Of several mistakes on an observation's line, the first of these is reported: a number written
  with `#`, no form and a character outside ASCII, a line break after any `#`, no form, a bad name,
  and a twin.
- Of several on an evidence line, it's the first of these: a number written with `#`, no form, an
  unknown layer, a backwards range, a bad name for its find, and a line break in its comment.
- The message for a layer's bad name, an unknown layer or a line that fits no form gives the code of
  its first character outside ASCII, as `U+FEFF`. One in a comment doesn't count.
- A run of zeros is the number 0, so `A0` and `A00` are twins, but `A0` and `A` aren't.

### Cards and circles
- The old reader pools all the cards of one layer. Continuation cards depend on that.
- Layers are filed by name, with numbers in order of value: 9, 10, A9, A10.
- An above or below link stays on the two layers that it was observed between, even if moving it to
  an equivalent layer would save a card. Of several between the same two groups, the first in filing
  order stays.
- Equivalent layers are chained in filing order: each card's same as slots name the member before it
  and the one after it, whichever pairs were observed.
- The order of the observations doesn't change the cards.
- A layer that's above itself, or above one that it's the same as, is a circle.
- Where circles share layers, only one is listed: the shortest through the first above or below line
  among them. Mending it may bring another to light.

### `--out`
- It's checked once the cards are ready, so a bad line or a circle is reported first. The refusal
  for the run's own observations comes before the one for a file that isn't a card file.
- A card file is UTF-8. A blank line, a CR with no LF, or a byte-order mark that makes a line 81
  characters long means that it isn't one. A card's number is just digits.
- Even an empty file isn't replaced if it can't be read.
- It adds to /dev/stdout, /dev/stderr, /dev/fd/1 and /dev/fd/2 even if the shell has sent them to a
  file. Under any other name, that file is checked like the rest.

### Evidence and dates
- `date` doesn't open the evidence until the observations have passed.
- The words of the evidence's forms are in small letters, and `BC` in capitals. `BC` belongs to one
  year, so `100 to 50 BC` runs backwards.
- A line fits no form if it has a bad year, or `intrusive` where its layer should be.
- The dates give a find's name just as it was written, even with a direction mark, U+2028 or U+2029
  in it. Messages replace those, and control characters.
- A find's least age doesn't count a year 0, and has no commas.
- A clash quotes each line with single spaces and without its comment.
