"""The older sequence reader. Usage: python3 sequence_reader.py CARDS

It prints every earlier-and-later pair that the cards imply. All the cards of a layer count alike,
and so does a link that's written on only one of its two layers' cards.
"""

import sys
from graphlib import CycleError, TopologicalSorter

from card_layout import SLOTS, parse_card


class Sequence:
    """Bit j of earlier[i] is set if layers[j] is earlier than layers[i]."""

    def __init__(self, layers, earlier):
        self.layers = layers
        self.earlier = earlier

    def pairs(self):
        """Yields each (earlier, later) pair of names."""
        for later, bits in zip(self.layers, self.earlier):
            for layer, bit in zip(self.layers, reversed(f"{bits:b}")):
                if bit == "1":
                    yield layer, later


def read_links(cards):
    """Returns the layers' names, and for each relation the pairs of positions that it links."""
    positions = {}
    links = {relation: [] for relation in SLOTS}
    for line in cards.splitlines():
        layer, slots = parse_card(line)
        position = positions.setdefault(layer, len(positions))
        for relation, others in slots.items():
            for other in others:
                links[relation].append((position, positions.setdefault(other, len(positions))))
    return list(positions), links


def find_heads(count, same):
    """Returns, for each layer, the one that stands for all those that are the same as it."""
    parents = list(range(count))

    def head(layer):
        while parents[layer] != layer:
            parents[layer] = parents[parents[layer]]
            layer = parents[layer]
        return layer

    for layer, other in same:
        parents[head(layer)] = head(other)
    return [head(layer) for layer in range(count)]


def read_sequence(cards):
    """Returns the Sequence in a card file's text. Raises ValueError if it's damaged or circular."""
    layers, links = read_links(cards)
    heads = find_heads(len(layers), links["same as"])

    members = dict.fromkeys(heads, 0)
    for layer, head in enumerate(heads):
        members[head] |= 1 << layer

    beneath = {head: set() for head in members}
    for upper, lower in links["above"] + [(upper, lower) for lower, upper in links["below"]]:
        beneath[heads[upper]].add(heads[lower])

    earlier = dict.fromkeys(members, 0)
    try:
        for upper in TopologicalSorter(beneath).static_order():
            for lower in beneath[upper]:
                earlier[upper] |= earlier[lower] | members[lower]
    except CycleError:
        raise ValueError("the cards go round in a circle") from None

    return Sequence(layers, [earlier[head] for head in heads])


if __name__ == "__main__":
    if len(sys.argv) != 2:
        sys.exit(__doc__)
    with open(sys.argv[1], encoding="utf-8") as file:
        for first, second in read_sequence(file.read()).pairs():
            print(f"{first} is earlier than {second}")
