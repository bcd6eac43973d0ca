# files: legacy/card_layout.py legacy/card_writer.py legacy/sequence_reader.py
