#!/usr/bin/env python3
"""Grades outputs that would hold up a whole class if the work grew as the square of their size.

Each should take a second or two at most. At that square, it would take minutes.
"""
import os
import subprocess
import sys
import tempfile
from pathlib import Path

LINES, SECONDS = 200_000, 20
POLICY = "ignore line order\nabsolute error 0.001\n"


def long_numbers():
    yield "one long number", [f"{row}.5" for row in range(LINES)], ["1." + "3" * LINES], "FAIL"


def verdict(answer, output):
    with tempfile.TemporaryDirectory() as folder:
        Path(folder, "x.out").write_text("\n".join(answer))
        Path(folder, "x.policy").write_text(POLICY)
        command, text = [os.environ["PROGRAM"], "check", folder, "x"], "\n".join(output).encode()
        try:
            done = subprocess.run(command, input=text, stdout=subprocess.PIPE, timeout=SECONDS)
        except subprocess.TimeoutExpired:
            return f"nothing in {SECONDS} seconds"
        return done.stdout[:4].decode()


def main():
    failures = 0
    for cases in [long_numbers]:
        for name, answer, output, wanted in cases():
            if (found := verdict(answer, output)) != wanted:
                print(f"{name}: expected {wanted}, but got {found}", flush=True)
                failures += 1
    sys.exit(failures > 0)


main()
