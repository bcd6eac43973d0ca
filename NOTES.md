# Notes

## Open questions
- Should `#12` also be refused after a line break that isn't LF or CR, inside a comment? An editor
  may show `# note`, U+2028, `#12 above #13` as two lines, and the second is dropped without a
  warning. It's still read as one comment, since only the `#` that starts a comment was to be
  checked, and rule 12 gives way to nothing else.

## Rules that must always hold
1. The old reader gets exactly the earlier-and-later pairs from my cards that my observations imply.
   None is lost, and none is made up.
2. Every above link has its matching below link.
3. A circular sequence gets no cards, and I'm shown the observations that form the circle.
4. I'm never sent to resolve a contradiction that isn't there.
5. No slot is spent on a link that the others imply, and a layer only gets a continuation card when
   its slots have run out.
6. A refused run leaves my card file as it was, no run leaves it half written, and `--out` never
   overwrites my observations.
7. `--out` never replaces a file that holds anything but cards, and never takes a file that either
   writer made for anything else.
8. No card file that I'm given has two spellings of one name in it.
9. No dating that fits my observations and evidence falls outside the years that I'm given, and each
   of those years is reached by one that fits.
10. I'm told that the dates clash exactly when no dating fits.
11. Adding an intrusive find changes nothing that I'm told of any layer's years or of any other find.
12. Evidence with no find marked gets the same dates and clashes as before finds could be marked,
    unless the run is refused for a number written with `#`, twin finds, or a control character in a
    find's name.
13. No listing of dates has two spellings of one find's name in it.
14. A listing of dates has no control character but its line ends.
15. A layer's `not after` year doesn't limit an intrusive find.

## Other rules
- A card has 80 columns, with three slots for above, three for below and two for same as. Its above
  slots hold the layers that its layer is above.
- The old reader pools all the cards of one layer. Continuation cards depend on that.
- A run of zeros is the number 0, so `A0` and `A00` are twins, but `A0` and `A` aren't.
- Layers are filed by name, with numbers in order of value: 9, 10, A9, A10.
- The observations file is UTF-8, with lines that end in LF, CR LF or CR. Only its first bad line is
  reported.
- If a bad name has characters outside ASCII, the message gives the first one's code, as `U+FEFF`.
  So does the message for a layer in the evidence that the observations don't name.
- In either file, if a line fits no form and has a character outside ASCII before any comment, the
  message gives the first one's code, whatever else is wrong with the line, except a number written
  with `#`.
- A comment is refused if it has any other line break (vertical tab, form feed, NEL, U+2028 or
  U+2029) with more text after it, unless that text begins with `#` too.
- A layer that's above itself, or above one that it's the same as, is a circle.
- Where circles share layers, only one is listed: the shortest through the first above or below line
  among them. Mending it may bring another to light.
- An above or below link stays on the two layers that it was observed between, even if moving it to
  an equivalent layer would save a card. Of several between the same two groups, the first in filing
  order stays.
- Equivalent layers are chained in filing order: each card's same as slots name the member before it
  and the one after it, whichever pairs were observed.
- The order of the observations doesn't change the cards.
- `--out` is checked once the cards are ready, so a bad line or a circle is reported first. The
  refusal for the run's own observations comes before the one for a file that isn't a card file.
- A card file is UTF-8. A blank line, a CR with no LF, or a byte-order mark that makes a line 81
  characters long means that it isn't one. A card's number is just digits.
- An ordinary file that can't be read isn't replaced, even if it's empty.
- `--out` adds to /dev/stdout, /dev/stderr, /dev/fd/1 and /dev/fd/2 even if the shell has sent them
  to a file. Under any other name, that file is checked like the rest.
- `date` doesn't open the evidence until the observations have passed.
- A `#` inside a find's name starts no comment.
- The dates give a find's name just as it was written, even with a direction mark, U+2028 or U+2029
  in it. Messages replace those, and control characters.
- The words of the evidence's forms are in small letters, and `BC` in capitals. `BC` belongs to one
  year, so `100 to 50 BC` runs backwards. A line with a bad year fits no form.
- Of several mistakes on an evidence line, the first of these is reported: a number written with
  `#`, no form, an unknown layer, a backwards range, a bad name for its find, and a line break in
  its comment.
- A find's least age doesn't count a year 0, and has no commas.
- A clash quotes each line with single spaces and without its comment.
- An intrusive find got in no earlier than its layer was laid, and any time after. So it has a least
  age like any other find, and its last year is only its own.
- A line with `intrusive` where its layer should be fits no form, as no layer has so long a name.
- An intrusive find's line is counted like any other, so adding one renumbers the lines after it, in
  brackets too.
