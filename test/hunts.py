#!/usr/bin/env python3
"""Prints the keys of the hunts that take longest, and checks their times and their drawings."""
import itertools
import os
import re
import resource
import subprocess

STEP, MARGIN = 58, 42  # in pixels
REFUSALS = ["fits no molecule", "more than 250 isomers"]


def side(start, end, point):
    return (end[0] - start[0]) * (point[1] - start[1]) - (end[1] - start[1]) * (point[0] - start[0])


def cross(one, other):
    return all(side(*a, b[0]) * side(*a, b[1]) < 0 for a, b in [(one, other), (other, one)])


def point_at(x, y):
    return round((x - MARGIN) / STEP), round((y - MARGIN) / STEP)


def rings_in(figure):
    """Checks one drawing, and returns how many rings it has."""
    labels = {}
    for box in re.findall(r"<rect x='(\d+)' y='(\d+)' width='(\d+)' height='(\d+)'", figure):
        left, top, width, height = map(int, box)
        corners = [(left, top), (left + width, top + height), (left + width, top), (left, top + height)]
        labels[point_at(left, top + height / 2)] = [corners[:2], corners[2:]]
    assert all(x < 15 and y < 11 for x, y in labels), "it's too large for 80 by 24"

    bonds = set()
    for path in re.findall("<path d='(.*?)'", figure):
        assert path.count("Q") == 1, "a bond is curved"
        x, y, _, _, end_x, end_y = map(float, re.findall(r"[-\d.]+", path))
        ends = point_at(x, y), point_at(end_x, end_y)
        bonds.add(ends)
        for point, diagonals in labels.items():
            is_under = any(cross([(x, y), (end_x, end_y)], diagonal) for diagonal in diagonals)
            assert point in ends or not is_under, "a bond is under a label"

    rings = len(bonds) - len(labels) + 1
    assert rings > 1 or not any(cross(*pair) for pair in itertools.combinations(bonds, 2))
    return rings


def processor_time():
    usage = resource.getrusage(resource.RUSAGE_CHILDREN)
    return usage.ru_utime + usage.ru_stime


def hunt(formula):
    """Returns the number of targets or the refusal, and how many seconds that took."""
    start = processor_time()
    command = [os.environ["PROGRAM"], "--isomers", formula, "--print"]
    result = subprocess.run(command, capture_output=True, encoding="utf-8", timeout=60)
    seconds = processor_time() - start
    assert seconds < 5, f"{formula} took {seconds} s"
    if result.returncode != 0:
        reasons = [reason for reason in REFUSALS if reason in result.stderr]
        assert result.returncode == 1 and result.stdout == "" and reasons, (formula, result.stderr)
        return reasons[0], seconds

    rings = [rings_in(figure) for figure in re.findall("<figure>.*?</figure>", result.stdout)]
    assert rings == sorted(rings), formula
    return len(rings), seconds


if __name__ == "__main__":
    for formula in ["C8", "C3N4", "N6P2", "N10", "C3O7", "C3O4S", "C6F4", "C6H6", "C10H22"]:
        assert hunt(formula)[0] in range(1, 251), formula
    for formula in ["C9", "C10", "C10H8", "NPO6S2", "N2O5S3", "CNPOSFClBrIH2"]:
        assert hunt(formula)[0] == "more than 250 isomers", formula
