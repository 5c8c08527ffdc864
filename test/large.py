#!/usr/bin/env python3
"""Prints sketches that are far larger than anyone draws by hand, and checks their captions."""
import json
import os
import random
import re
import subprocess


def captions(molecules, *options):
    """Each molecule is a number of carbons and a list of bonds. Its atoms are placed at random.

    A bond is single, unless it has a third item that gives its order.
    """
    rng = random.Random(1)
    places = list(range(sum(size for size, _ in molecules)))
    rng.shuffle(places)
    atoms = [{"element": "carbon", "x": place % 100, "y": place // 100} for place in places]
    bonds, first = [], 0
    for size, pairs in molecules:
        indexes = rng.sample(range(first, first + size), size)
        for a, b, *order in pairs:
            bonds.append({"from": indexes[a], "to": indexes[b], "order": (order or ["single"])[0]})
        first += size

    with open("large.json", "w") as file:
        json.dump({"kind": "sketch", "atoms": atoms, "bonds": bonds}, file)
    command = [os.environ["PROGRAM"], "large.json", "--print", *options]
    page = subprocess.check_output(command, timeout=60).decode()
    assert page.count("<circle" if "--skeletal" in options else "<text") == len(atoms)
    found = re.findall("<figcaption><b>(.*?)</b>(.*?)</figcaption>", page)
    return [(heading + likeness).strip() for heading, likeness in found]


def branched_chain(branch):
    return 2000, [(at, at + 1) for at in range(1998)] + [(branch, 1999)]


def honeycomb(side):
    """It wraps around at its edges, so that every atom looks the same."""
    pairs = []
    for row in range(side):
        for column in range(side):
            pairs.append((row * side + column, row * side + (column + 1) % side))
            if (row + column) % 2 == 0:
                pairs.append((row * side + column, (row + 1) % side * side + column))
    return side * side, pairs


def alternated(molecule, is_double):
    size, pairs = molecule
    return size, [(a, b, "double" if is_double(a, b) else "single") for a, b in pairs]


chains = [branched_chain(998), branched_chain(1000), branched_chain(999)]
assert captions(chains) == [
    "#1 C₂₀₀₀H₄₀₀₂",
    "#2 C₂₀₀₀H₄₀₀₂ same as #1",
    "#3 C₂₀₀₀H₄₀₀₂ isomer of #1",
]

assert captions([honeycomb(40)] * 2) == ["#1 C₁₆₀₀H₁₆₀₀", "#2 C₁₆₀₀H₁₆₀₀ same as #1"]

across = alternated(honeycomb(40), lambda a, b: a % 2 == 0 and b == a + 1)
down = alternated(honeycomb(40), lambda a, b: a // 40 != b // 40)
assert captions([across, down, down]) == ["#1 C₁₆₀₀", "#2 C₁₆₀₀ resonance of #1", "#3 C₁₆₀₀ same as #2"]

ring = 2002, [(at, (at + 1) % 2000) for at in range(2000)] + [(0, 2000), (1, 2001)]
forms = [alternated(ring, lambda a, b: b < 2000 and a % 2 == parity) for parity in (0, 1)]
assert captions(forms) == ["#1 C₂₀₀₂H₂₀₀₄", "#2 C₂₀₀₂H₂₀₀₄ resonance of #1"]

tree = 1093, [((at - 1) // 3, at) for at in range(1, 1093)]
assert captions([tree] * 2) == ["#1 C₁₀₉₃H₂₁₈₈", "#2 C₁₀₉₃H₂₁₈₈ same as #1"]
assert captions([tree] * 2, "--skeletal") == ["#1 C₁₀₉₃H₂₁₈₈", "#2 C₁₀₉₃H₂₁₈₈ same as #1"]

assert captions([(2, [(0, 1)])] * 3000)[-1] == "#3000 C₂H₆ same as #1"
