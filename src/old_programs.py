"""The Python side of old_programs.stet."""

import card_writer
import sequence_reader
from stet import Recovered


def write_cards(observations):
    return card_writer.write_cards(observations)


def read_sequence(cards):
    sequence = sequence_reader.read_sequence(cards)
    earlier = [bits.to_bytes((bits.bit_length() + 63) // 64 * 8, "little") for bits in sequence.earlier]
    return Recovered(sequence.layers, earlier)
