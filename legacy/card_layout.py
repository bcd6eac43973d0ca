"""The layer card: one line of ten fields, each eight columns wide and padded with spaces.

    layer, card number, above x 3, below x 3, same as x 2
"""

FIELD_WIDTH = 8
SLOTS = {"above": 3, "below": 3, "same as": 2}
CARD_WIDTH = FIELD_WIDTH * (2 + sum(SLOTS.values()))


def format_card(layer, number, links):
    """Returns a card's line. `links` has a list of layers for each relation in SLOTS."""
    fields = [layer, str(number)]
    for relation, count in SLOTS.items():
        fields += links[relation] + [""] * (count - len(links[relation]))
    line = "".join(field.ljust(FIELD_WIDTH) for field in fields)
    if len(line) != CARD_WIDTH:
        raise ValueError(f"the card of {layer} doesn't fit in {CARD_WIDTH} columns")
    return line


def parse_card(line):
    """Returns a card's layer and its links, in the form that format_card takes."""
    if len(line) != CARD_WIDTH:
        raise ValueError(f"a card has {len(line)} columns instead of {CARD_WIDTH}")
    layer, _number, *slots = (
        line[at : at + FIELD_WIDTH].strip() for at in range(0, CARD_WIDTH, FIELD_WIDTH)
    )
    if not layer:
        raise ValueError("a card has no layer")
    links = {}
    for relation, count in SLOTS.items():
        links[relation] = [name for name in slots[:count] if name]
        slots = slots[count:]
    return layer, links
