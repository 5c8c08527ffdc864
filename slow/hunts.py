#!/usr/bin/env python3
"""Runs test/hunts.py's checks on every formula with up to 10 atoms besides hydrogen.

    stet build -o tmp/molsketch && PROGRAM=tmp/molsketch slow/hunts.py

It takes a few minutes. Swapping two elements of one valence, such as O and S, changes nothing in the
search or the layouts but their names, so only one of those formulas is tried.
"""
import itertools
import multiprocessing
import os
import sys

sys.path.insert(0, os.path.join(os.path.dirname(__file__), "..", "test"))
from hunts import hunt

VALENCES = {"C": 4, "N": 3, "P": 3, "O": 2, "S": 2, "F": 1, "Cl": 1, "Br": 1, "I": 1}
SWAPPABLE = [("N", "P"), ("O", "S"), ("F", "Cl"), ("Cl", "Br"), ("Br", "I")]


def formulas():
    for size in range(11):
        for atoms in itertools.combinations_with_replacement(VALENCES, size):
            if all(atoms.count(first) >= atoms.count(second) for first, second in SWAPPABLE):
                # Any other number of hydrogens is refused without a search.
                for hydrogens in range(2 + sum(VALENCES[atom] - 2 for atom in atoms), -1, -2):
                    if atoms or hydrogens:
                        yield "".join(atoms) + "H" * hydrogens


if __name__ == "__main__":
    tried = list(formulas())
    with multiprocessing.Pool() as pool:
        results = pool.map(hunt, tried, chunksize=20)
    counts = [answer for answer, _ in results if isinstance(answer, int)]
    seconds, slowest = max((seconds, formula) for formula, (_, seconds) in zip(tried, results))
    print(f"{len(tried)} formulas gave {len(counts)} hunts, with {sum(counts)} targets.")
    print(f"The slowest was {slowest}, at {seconds:.2f} s.")
