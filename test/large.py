#!/usr/bin/env python3
"""Runs both commands on large sites whose pairs can be counted by hand. LAYERS sets their size."""

import os
import subprocess

LAYERS = int(os.environ.get("LAYERS", 10_000))


def run(command, lines, exit_code=0):
    with open("site", "w") as file:
        file.write("\n".join(lines))
    done = subprocess.run([os.environ["PROGRAM"], command, "site"], capture_output=True, text=True)
    assert done.returncode == exit_code, done.stderr
    return done


def check(lines, cards, pairs, lost_by_old):
    assert run("write", lines).stdout.count("\n") == cards
    old, new = run("compare", lines).stdout.splitlines()[1:3]
    assert new == f"New writer: {cards:,} cards, {pairs:,} pairs recovered, 0 lost, 0 invented", new
    assert old.endswith(f", {lost_by_old:,} lost, 0 invented"), old


# One deep sequence, with shortcuts that have to be removed.
chain = [f"{n} above {n + gap}" for gap in range(1, 6) for n in range(LAYERS - gap)]
check(chain, cards=LAYERS, pairs=LAYERS * (LAYERS - 1) // 2, lost_by_old=0)

# Topsoil on everything.
spread = [f"topsoil above {n}" for n in range(LAYERS)]
check(spread, cards=LAYERS + (LAYERS + 2) // 3, pairs=LAYERS, lost_by_old=0)

# One huge group, with a single link out of it.
group = [f"0 same as {n}" for n in range(LAYERS)] + ["0 above natural"]
check(group, cards=LAYERS + 1, pairs=LAYERS, lost_by_old=0)

# Phases of four layers, each on all four of the next. The old writer loses a pair at each join.
count = LAYERS // 4
phases = [f"{n}{a} above {n + 1}{b}" for n in range(count - 1) for a in "abcd" for b in "abcd"]
check(phases, cards=8 * count, pairs=16 * count * (count - 1) // 2, lost_by_old=count - 1)

# A circle through every layer, and then as many separate circles as there's room for.
ring = [f"{n} above {(n + 1) % LAYERS}" for n in range(LAYERS)]
assert run("write", ring, exit_code=1).stderr.count("  line ") == LAYERS
knots = [f"{n} above {n ^ 1}" for n in range(LAYERS)]
assert run("write", knots, exit_code=1).stderr.count("Circle ") == LAYERS // 2
