#!/usr/bin/env python3
"""Runs write and compare on large sites whose pairs can be counted by hand.

LAYERS sets their size.
"""

import os
import subprocess

LAYERS = int(os.environ.get("LAYERS", 10_000))


def run(command, lines, exit_code=0):
    with open("site", "w") as file:
        file.write("\n".join(lines))
    done = subprocess.run([os.environ["PROGRAM"], command, "site"], capture_output=True, text=True)
    assert done.returncode == exit_code, done.stderr
    return done


def links_in(text, start, end):
    """Returns the (layer, other) pairs in some columns of the cards."""
    columns = range(start, end, 8)
    slots = ((card[:8], card[at : at + 8]) for card in text.splitlines() for at in columns)
    return sorted((layer, other) for layer, other in slots if other.strip())


def turned(links):
    return sorted((other, layer) for layer, other in links)


def check(lines, cards, pairs, lost_by_old):
    text = run("write", lines).stdout
    assert text.count("\n") == cards

    # The old reader doesn't mind a link that's on only one of its cards, so look at both.
    assert links_in(text, 16, 40) == turned(links_in(text, 40, 64))
    assert links_in(text, 64, 80) == turned(links_in(text, 64, 80))

    old, new = run("compare", lines).stdout.splitlines()[1:3]
    assert new == f"New writer: {cards:,} cards, {pairs:,} pairs recovered, 0 lost, 0 invented", new
    assert old.endswith(f", {lost_by_old:,} lost, 0 invented"), old


# One deep sequence, with shortcuts that have to be removed.
chain = [f"{n} above {n + gap}" for gap in range(1, 6) for n in range(LAYERS - gap)]
check(chain, cards=LAYERS, pairs=LAYERS * (LAYERS - 1) // 2, lost_by_old=0)

# Topsoil on everything.
spread = [f"topsoil above {n}" for n in range(LAYERS)]
check(spread, cards=LAYERS + (LAYERS + 2) // 3, pairs=LAYERS, lost_by_old=0)

# Everything on the natural.
bedded = [f"natural below {n}" for n in range(LAYERS)]
check(bedded, cards=LAYERS + (LAYERS + 2) // 3, pairs=LAYERS, lost_by_old=0)

# One huge group, with a single link out of it.
group = [f"0 same as {n}" for n in range(LAYERS)] + ["0 above natural"]
check(group, cards=LAYERS + 1, pairs=LAYERS, lost_by_old=0)

# Phases of four layers, each on all four of the next. The old writer loses a pair at each join.
count = LAYERS // 4
phases = [f"{n}{a} above {n + 1}{b}" for n in range(count - 1) for a in "abcd" for b in "abcd"]
check(phases, cards=8 * count, pairs=16 * count * (count - 1) // 2, lost_by_old=count - 1)

# Two separate sequences under the topsoil. Each layer was numbered twice, and the sequence only
# goes on from its second number.
renumbered = [f"{n}{side} same as {n}{side}2" for n in range(count) for side in "EW"]
renumbered += [f"{n}{side}2 above {n + 1}{side}" for n in range(count - 1) for side in "EW"]
renumbered += ["topsoil above 0E", "topsoil above 0W"]
check(renumbered, cards=4 * count + 1, pairs=4 * count * count, lost_by_old=0)

# A circle through every layer, and then as many separate circles as there's room for.
ring = [f"{n} above {(n + 1) % LAYERS}" for n in range(LAYERS)]
assert run("write", ring, exit_code=1).stderr.count("  line ") == LAYERS
knots = [f"{n} above {n ^ 1}" for n in range(LAYERS)]
assert run("write", knots, exit_code=1).stderr.count("Circle ") == LAYERS // 2

# The second spelling of the first name comes after all the others.
refusal = run("write", chain + ["00"], exit_code=2).stderr
assert f'line {len(chain) + 1}: "00"' in refusal and refusal.endswith(" line 1\n"), refusal


def save_over_old_file():
    with open("site", "w") as file:
        file.write("1 above 2")
    return subprocess.run([os.environ["PROGRAM"], "write", "site", "--out", "old"]).returncode


# A large card file is replaced, but not if there's a note at its very end, or if it has lost the
# last card, which only the first one names.
last = 10 * LAYERS
old_cards = "".join(f"{n:<8}{1:<8}{(n - 1) % (last + 1):<64}\n" for n in range(last + 1))
for old_text, exit_code in [(old_cards, 0), (old_cards + "1 above 2\n", 2), (old_cards[:-81], 2)]:
    with open("old", "w") as file:
        file.write(old_text)
    assert save_over_old_file() == exit_code
    assert os.path.getsize("old") == (len(old_text) if exit_code else 2 * 81)

# A file that's too large for memory is refused without being read whole. It takes no disk space.
os.truncate("old", 0)
os.truncate("old", 2**37)
assert save_over_old_file() == 2 and os.path.getsize("old") == 2**37
os.remove("old")
