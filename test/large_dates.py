#!/usr/bin/env python3
"""Dates large sites, with four finds for each layer. LAYERS sets their size."""

import os
import subprocess

LAYERS = int(os.environ.get("LAYERS", 50_000))
COMMAND = [os.environ["PROGRAM"], "date", "site", "finds"]
numbers = range(1, LAYERS + 1)


def run(observations, evidence, exit_code=0):
    for name, lines in [("site", observations), ("finds", evidence)]:
        with open(name, "w") as file:
            file.write("\n".join(lines))
    done = subprocess.run(COMMAND, capture_output=True, text=True, timeout=60)
    assert done.returncode == exit_code, done.stderr
    assert (done.stdout == "") == (exit_code != 0)
    return (done.stdout + done.stderr).splitlines()


# Every layer's years come from the two ends of the site.
finds = [f"find {n}{letter} in {n} made 55 BC" for letter in "dcba" for n in reversed(numbers)]
evidence = [f"{LAYERS} not after 410", "1 not before 330"] + finds
expected = []
for n in numbers:
    expected.append(f"{n}: not before 330 (line 2), not after 410 (line 1)")
    for letter in "dcba":
        expected.append(f"  {n}{letter}: made 55 BC, at least 384 years old when buried")

chain = [f"{n + 1} above {n}" for n in numbers[:-1]]
shortcuts = [f"{n} below {n + gap}" for gap in range(5, 0, -1) for n in reversed(numbers[:-gap])]
group = [f"{n} same as {n + 1}" for n in numbers[:-1]]
fan = [line for n in numbers[1:-1] for line in [f"{LAYERS} above {n}", f"{n} above 1"]]
for observations in [chain, shortcuts, group, fan]:
    assert run(observations, evidence) == expected

# A penny in every layer, each later than the whole site, changes no other line.
pennies = [f"find {n}p in {n} made 1912 intrusive" for n in numbers]
listing = run(chain, evidence + pennies)
assert listing[5::6] == [f"  {n}p: made 1912, intrusive" for n in numbers]
del listing[5::6]
assert listing == expected

# A reader that stops early has lost some of the output.
with subprocess.Popen(COMMAND, stdout=subprocess.PIPE, stderr=subprocess.DEVNULL) as process:
    process.stdout.readline()
    process.stdout.close()
    assert process.wait() == 3

# A clash that takes every observation to explain, and a layer's or a find's twin on the last line.
clash = run(chain, evidence + ["find coin in 1 made 411"], exit_code=1)
assert clash[3:] == [f"  site: line {n}: {n + 1} above {n}" for n in reversed(numbers[:-1])]
[refusal] = run(chain, evidence + [f"find coin in 0{LAYERS}"], exit_code=2)
assert f"line {len(evidence) + 1}: " in refusal and refusal.endswith(f'of "{LAYERS}"'), refusal
[refusal] = run(chain, evidence + [f"find 0{LAYERS}D in 1"], exit_code=2)
assert f"line {len(evidence) + 1}: " in refusal and refusal.endswith('d", on line 3'), refusal
