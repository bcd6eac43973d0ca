"""The older card writer. Usage: python3 card_writer.py OBSERVATIONS

It writes one card for each layer, and copies each observation to the cards of both its layers. A
link that finds no free slot is dropped without a word, which is why this writer is being replaced.
"""

import re
import sys
from itertools import takewhile

from card_layout import SLOTS, format_card

OPPOSITE = {"above": "below", "below": "above", "same as": "same as"}


def write_cards(observations):
    """Returns the text of a card file, given the text of an observations file."""
    cards = {}

    def card_of(layer):
        return cards.setdefault(layer, {relation: [] for relation in SLOTS})

    def record(layer, relation, other):
        slots = card_of(layer)[relation]
        if other not in slots and len(slots) < SLOTS[relation]:
            slots.append(other)

    lines = re.split(r"\r\n|\r|\n", observations.removeprefix("\ufeff"))
    for number, line in enumerate(lines, 1):
        words = list(takewhile(lambda word: not word.startswith("#"), line.split()))
        relation = " ".join(words[1:-1])
        if relation in SLOTS:
            record(words[0], relation, words[-1])
            record(words[-1], OPPOSITE[relation], words[0])
        elif len(words) == 1:
            card_of(words[0])
        elif words:
            raise ValueError(f"line {number} isn't an observation")

    return "".join(format_card(layer, 1, links) + "\n" for layer, links in cards.items())


if __name__ == "__main__":
    if len(sys.argv) != 2:
        sys.exit(__doc__)
    with open(sys.argv[1], encoding="utf-8") as file:
        sys.stdout.write(write_cards(file.read()))
