# Notes

## Open questions
- A character's code is only given for a bad name. If the second of two joined Windows files begins
  with a comment of several words, its byte-order mark makes that line "expected A above B…", with
  nothing wrong to see. So does a no-break space beside `above`. Should that message give the code
  too?

## Rules that must always hold
1. The old reader gets exactly the earlier-and-later pairs from my cards that my observations imply.
   None is lost, and none is made up.
2. Every above link has its matching below link.
3. A circular sequence gets no cards, and I'm shown the observations that form the circle.
4. I'm never sent to resolve a contradiction that isn't there.
5. No slot is spent on a link that the others imply, and a layer only gets a continuation card when
   its slots have run out.
6. A refused run leaves my card file as it was, no run leaves it half written, and `--out` never
   overwrites my observations.
7. `--out` never replaces a file that holds anything but cards.
8. No card file that I'm given has two spellings of one name in it.

## Other rules
- A card has 80 columns, with three slots for above, three for below and two for same as. Its above
  slots hold the layers that its layer is above.
- The old reader pools all the cards of one layer. Continuation cards depend on that.
- A run of zeros is the number 0, so `A0` and `A00` are twins, but `A0` and `A` aren't.
- Layers are filed by name, with numbers in order of value: 9, 10, A9, A10.
- The observations file is UTF-8, with lines that end in LF, CR LF or CR. Only its first bad line is
  reported.
- If a bad name has characters outside ASCII, the message gives the first one's code, as `U+FEFF`.
- A comment is refused if it has any other line break (vertical tab, form feed, NEL, U+2028 or
  U+2029) with more text after it, unless that text begins with `#` too.
- A layer that's above itself, or above one that it's the same as, is a circle.
- Where circles share layers, only one is listed: the shortest through the first above or below line
  among them. Mending it may bring another to light.
- An above or below link stays on the two layers that it was observed between, even if moving it to
  an equivalent layer would save a card. Of several between the same two groups, the first in filing
  order stays.
- Equivalent layers are chained in filing order: each card's same as slots name the member before it
  and the one after it, whichever pairs were observed.
- The order of the observations doesn't change the cards.
- `--out` is checked once the cards are ready, so a bad line or a circle is reported first. The
  refusal for the run's own observations comes before the one for a file that isn't a card file.
- A card file is UTF-8. A blank line, a CR with no LF, or a byte-order mark that makes a line 81
  characters long means that it isn't one. A card's number is just digits.
- An ordinary file that can't be read isn't replaced, even if it's empty.
- `--out` adds to /dev/stdout, /dev/stderr, /dev/fd/1 and /dev/fd/2 even if the shell has sent them
  to a file. Under any other name, that file is checked like the rest.
