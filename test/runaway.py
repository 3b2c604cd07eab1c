#!/usr/bin/env python3
"""Grades the outputs of programs that are stuck in a loop, which reach the memory limit."""
import os
import random
import subprocess
import sys
from itertools import product
from pathlib import Path

PROGRAM = os.environ["PROGRAM"]
ANSWER, POLICY, OUTPUT = Path("answers/x.out"), Path("answers/x.policy"), Path("class/ann/x.out")
FRUIT = b"apple 1.5\npear 2.5\n"
ANY_ORDER, ERROR = "ignore line order\n", "absolute error 0.01\n"
SPLIT = "split punctuation\n"
RULES = [ANY_ORDER, ERROR, SPLIT, "ignore case\n", "ignore spacing\n"]
POLICIES = ["".join(rules) for rules in product(*[["", rule] for rule in RULES])]
EXTRA = "FAIL  too large to compare, and has extra tokens"
MISSING = "FAIL  too large to compare, and has tokens missing"
UNGRADED = "UNGRADED  it needs more than --memory-mb allows"


def by_class(options):
    done = subprocess.run([PROGRAM, "class", *options, "answers", "class"], capture_output=True)
    report = done.stdout.decode()
    verdict = report.split("\n")[1].removeprefix("  ann  ")
    assert ("First went wrong" in report) == (verdict not in ["pass", EXTRA, MISSING, UNGRADED])
    return done.returncode, verdict


def by_check(line, options):
    """Runs a shell's line, in which "$@" is the command, without its output's name."""
    command = ["sh", "-c", line, "sh", "timeout", "120", PROGRAM, "check", *options, "answers", "x"]
    done = subprocess.run(command, capture_output=True)
    return done.returncode, done.stdout.decode().removesuffix("\n")


def expect(name, found, verdict):
    if found != (int(verdict != "pass"), verdict):
        sys.exit(f"{name}: expected {verdict!r}, but got {found}")


def grade(answer, policy, output, megabytes, verdict, if_piped=None):
    ANSWER.write_bytes(answer)
    POLICY.write_text(policy)
    OUTPUT.write_bytes(output)
    options = ["--memory-mb", str(megabytes)]
    expect((policy, output[:40]), by_class(options), verdict)
    pipe = f'cat {OUTPUT} | "$@"'
    for line in [f'"$@" {OUTPUT}', f'"$@" < {OUTPUT}', pipe, f"{pipe} /dev/fd/3 3<&0 < /dev/null"]:
        wanted = (if_piped or verdict) if "|" in line else verdict
        expect((line, policy, output[:40]), by_check(line, options), wanted)


def runaway_outputs():
    grade(FRUIT, ANY_ORDER + ERROR, b"apple 1.5\n" * 2_000_000, 8, EXTRA)
    grade(FRUIT, "", b"Enter a number: " * 1_250_000, 8, EXTRA)
    grade(FRUIT, "", b"*" * 20_000_000, 8, MISSING)
    grade(FRUIT, "", FRUIT.replace(b" ", b" " * 20_000_000, 1), 8, UNGRADED)

    # This one is larger than the limit, but a file needn't be held. A pipe might never end.
    hint = 'FAIL  line 2: "pear 2.5" is missing, and "apple 1.5" is left over [output line 2]'
    grade(FRUIT, ANY_ORDER, b"apple 1.5\n" * 2_000_000, 8, hint, if_piped=EXTRA)


def split_outputs():
    """The count is of the finer tokens, even where one piece is too long to hold."""
    long = 10_000_000
    for policy, (output, verdict) in product([SPLIT, SPLIT + ANY_ORDER], [
        (b"*" * long, EXTRA),
        (b"." * long, EXTRA),
        (b"." * long + b"x", MISSING),
        (b"x=" + b"7" * long + b"cm", UNGRADED),
        (b"x=" + b"7" * long + b"cm.", EXTRA),
        (b"x=7" + b"m" * long + b"2", MISSING),
    ]):
        grade(FRUIT, policy, output, 1, verdict)

    for policy, mark in product([SPLIT, SPLIT + ANY_ORDER], "*-€"):
        POLICY.write_text(policy)
        line = f"yes -- '{mark}' | tr -d '\\n' | \"$@\""
        expect((policy, mark), by_check(line, ["--memory-mb", "1"]), EXTRA)

    # Splitting doubles this line's size, and there has to be room for that.
    answer = b"x" + b"*" * 4_200_000 + b"\n"
    grade(answer * 2, SPLIT + "ignore case\n", answer.upper() * 2, 1, "pass")


def endless_outputs():
    ANSWER.write_bytes(FRUIT)
    for policy, source in product(POLICIES, [
        "yes 'apple 1.5'",
        "yes 'Enter a number: ' | tr -d '\\n'",
        "seq inf",
        f"(cat {ANSWER}; yes)",
        "(yes '' | head -c 3000000; yes)",
    ]):
        POLICY.write_text(policy)
        code, verdict = by_check(f'{source} | "$@"', ["--memory-mb", "1"])
        expect((policy, source), (code, verdict[:4]), "FAIL")


def output_that_hangs():
    ANSWER.write_bytes(FRUIT)
    POLICY.write_text("")
    command = [PROGRAM, "check", "answers", "x"]
    with subprocess.Popen(command, stdin=subprocess.PIPE, stdout=subprocess.PIPE) as check:
        os.write(check.stdin.fileno(), b"plum 1.5\n")
        assert check.wait(120) == 1


def outputs_near_the_count():
    """No token may be lost or counted twice, wherever the limit stops the comparison."""
    rng = random.Random(1)
    for policy, (surplus, verdict) in product(POLICIES, [(-1, MISSING), (0, UNGRADED), (1, EXTRA)]):
        lines = [b"%d\n" % number for number in range(rng.choice([2, 50_000]))]
        at, words = rng.randrange(len(lines)), rng.choice([3, 2_000])
        start, end = b"".join(lines[:at]), b"\n" + b"".join(lines[at:])
        size = 4_000_000 // words
        word = rng.choice([b"w" * size + b" ", b"w" + b" " * size])
        grade(start + b"w " * words + end, policy, start + word * (words + surplus) + end, 1, verdict)


def right_outputs():
    """These are larger than the limit, but needn't be held, even if they come through a pipe."""
    lines = [b"row %d %d.5\n" % (row, row) for row in range(150_000)]
    answer = b"".join(lines)
    for policy in POLICIES:
        grade(answer, policy, answer, 1, "pass")
    for policy, in_place in product([ANY_ORDER, ANY_ORDER + ERROR], [0, 100_000]):
        grade(answer, policy, b"".join(lines[:in_place] + lines[in_place:][::-1]), 1, "pass")


ANSWER.parent.mkdir()
OUTPUT.parent.mkdir(parents=True)
runaway_outputs()
split_outputs()
endless_outputs()
output_that_hangs()
outputs_near_the_count()
right_outputs()
