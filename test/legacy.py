#!/usr/bin/env python3
"""Tests the older writer and reader by themselves."""

import sys
import unittest
from pathlib import Path

sys.dont_write_bytecode = True
sys.path.insert(0, str(Path(__file__).resolve().parent.parent / "legacy"))

from card_writer import write_cards
from sequence_reader import read_sequence


def deck(*lines):
    return "".join(line.ljust(80) + "\n" for line in lines)


def pairs(cards):
    return sorted(earlier + later for earlier, later in read_sequence(cards).pairs())


class Writer(unittest.TestCase):
    def test_an_observation_goes_on_both_cards(self):
        self.assertEqual(
            write_cards("a above b  # a floor\n\nc same as b\nd\n"),
            deck(
                "a       1       b",
                "b       1                               a                       c",
                "c       1                                                       b",
                "d       1",
            ),
        )

    def test_a_link_is_lost_when_both_cards_are_full(self):
        cards = write_cards("".join(f"{up} above {down}\n" for up in "abcd" for down in "wxyz"))
        self.assertEqual(len(pairs(cards)), 15)
        self.assertNotIn("zd", pairs(cards))

    def test_a_bad_line_is_refused(self):
        for line in ["a beside b", "a above 123456789"]:
            self.assertRaises(ValueError, write_cards, line)


class Reader(unittest.TestCase):
    def test_order_passes_through_links_and_equivalent_layers(self):
        cards = write_cards("a above b\nb same as c\nd below c\n")
        self.assertEqual(pairs(cards), ["ba", "ca", "da", "db", "dc"])

    def test_the_cards_of_one_layer_are_pooled(self):
        self.assertEqual(pairs(deck("a       1       b", "a       2       c")), ["ba", "ca"])

    def test_damaged_or_circular_cards_are_refused(self):
        for cards in ["a       1\n", deck(""), deck("a       1       b", "b       1       a")]:
            self.assertRaises(ValueError, read_sequence, cards)


unittest.main()
