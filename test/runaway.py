#!/usr/bin/env python3
"""Grades the outputs of programs that are stuck in a loop, which reach the memory limit."""
import os
import subprocess
import sys
from pathlib import Path

PROGRAM = os.environ["PROGRAM"]
ANSWER, POLICY, OUTPUT = Path("answers/x.out"), Path("answers/x.policy"), Path("class/ann/x.out")
FRUIT = b"apple 1.5\npear 2.5\n"
ANY_ORDER, ERROR = "ignore line order\n", "absolute error 0.01\n"
EXTRA = "FAIL  too large to compare, and has extra tokens"
MISSING = "FAIL  too large to compare, and has tokens missing"
UNGRADED = "UNGRADED  it needs more than --memory-mb allows"


def by_class(options):
    done = subprocess.run([PROGRAM, "class", *options, "answers", "class"], capture_output=True)
    report = done.stdout.decode()
    verdict = report.split("\n")[1].removeprefix("  ann  ")
    assert ("First went wrong" in report) == (verdict not in ["pass", EXTRA, MISSING, UNGRADED])
    return done.returncode, verdict


def by_check(line, options):
    """Runs a shell's line, in which "$@" is the command, without its output's name."""
    command = ["sh", "-c", line, "sh", "timeout", "120", PROGRAM, "check", *options, "answers", "x"]
    done = subprocess.run(command, capture_output=True)
    return done.returncode, done.stdout.decode().removesuffix("\n")


def expect(name, found, verdict):
    if found != (int(verdict != "pass"), verdict):
        sys.exit(f"{name}: expected {verdict!r}, but got {found}")


def grade(answer, policy, output, megabytes, verdict, if_piped=None):
    ANSWER.write_bytes(answer)
    POLICY.write_text(policy)
    OUTPUT.write_bytes(output)
    options = ["--memory-mb", str(megabytes)]
    expect((policy, output[:40]), by_class(options), verdict)
    for line in [f'"$@" {OUTPUT}', f'"$@" < {OUTPUT}', f'cat {OUTPUT} | "$@"']:
        wanted = (if_piped or verdict) if "|" in line else verdict
        expect((line, policy, output[:40]), by_check(line, options), wanted)


def runaway_outputs():
    grade(FRUIT, ANY_ORDER + ERROR, b"apple 1.5\n" * 40_000_000, 64, EXTRA)
    grade(FRUIT, "", b"Enter a number: " * 1_250_000, 8, EXTRA)
    grade(FRUIT, "", b"*" * 20_000_000, 8, MISSING)
    grade(FRUIT, "", FRUIT.replace(b" ", b" " * 20_000_000, 1), 8, UNGRADED)

    # This one is larger than the limit, but a file needn't be held. A pipe might never end.
    hint = 'FAIL  line 2: "pear 2.5" is missing, and "apple 1.5" is left over [output line 2]'
    grade(FRUIT, ANY_ORDER, b"apple 1.5\n" * 2_000_000, 8, hint, if_piped=EXTRA)


def endless_outputs():
    ANSWER.write_bytes(FRUIT)
    POLICY.write_text(ANY_ORDER)
    expect("yes", by_check("""yes 'apple 1.5' | "$@" """, ["--memory-mb", "8"]), EXTRA)


ANSWER.parent.mkdir()
OUTPUT.parent.mkdir(parents=True)
runaway_outputs()
endless_outputs()
