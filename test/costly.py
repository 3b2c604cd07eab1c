#!/usr/bin/env python3
"""Grades outputs that would hold up a whole class if the work grew as the square of their size.

Each should take a few seconds at most. At that square, it would take minutes.
"""
import random
import subprocess
import sys

import exercise

LINES, SECONDS = 200_000, 30
POLICY = "ignore line order\nabsolute error 0.001\n"


def long_numbers():
    yield "one long number", [f"{row}.5" for row in range(LINES)], ["1." + "3" * LINES], "FAIL"

    # Each part of a number can be long. It may be compared with the answer's or the output's others.
    zeros = "0" * LINES
    for part, number, is_close in [
        ("whole part", f"1{zeros}1", False),
        ("leading zeros", f"{zeros}1.0000000000000000000001", True),
        ("fraction", f"1.{zeros}1", True),
        ("fraction just within the limit", "1.000" + "9" * LINES, True),
        ("fraction just over the limit", f"1.001{zeros}1", False),
        ("trailing zeros", f"1.0000000000000000000001{zeros}", True),
        ("exponent", f"1e-{zeros}30", False),
    ]:
        yield f"long {part}, alone", ["1.0"] * LINES, [number], "FAIL"
        output = [number] + ["1.00"] * (LINES - 1)
        yield f"long {part}, among others", ["1.0"] * LINES, output, "pass" if is_close else "FAIL"


def sparse_table(columns, share, noise):
    """Returns an answer in which only this share of the numbers aren't 0, and a right output."""
    rng = random.Random(1)
    rows = [
        [rng.randrange(-LINES, LINES) if rng.random() < share else 0 for _ in range(columns)]
        for _ in range(LINES)
    ]
    answer = [" ".join(f"{value}.0" for value in row) for row in rows]
    rng.shuffle(rows)
    return answer, [" ".join(f"{value + noise * rng.random():.9f}" for value in row) for row in rows]


def sparse_tables():
    for columns, share in [(10, 0.05), (8, 0.03)]:
        for noise in [0, 0.0005]:
            name = f"{columns} columns of mostly zeros, with errors of up to {noise}"
            yield name, *sparse_table(columns, share, noise), "pass"


def verdict(answer, output):
    try:
        return exercise.check("\n".join(answer), POLICY, "\n".join(output), SECONDS)[:4]
    except subprocess.TimeoutExpired:
        return f"nothing in {SECONDS} seconds"


def main():
    failures = 0
    for cases in [long_numbers, sparse_tables]:
        for name, answer, output, wanted in cases():
            if (found := verdict(answer, output)) != wanted:
                print(f"{name}: expected {wanted}, but got {found}", flush=True)
                failures += 1
    sys.exit(failures > 0)


main()
