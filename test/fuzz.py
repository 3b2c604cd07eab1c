#!/usr/bin/env python3
"""Grades generated classes with the built program, and checks its reports against a plain grader.

This runs the real vector code, on outputs of many batches. The plain grader shares nothing with the
program, and uses fractions for numbers. It doesn't word hints, which src/main.tests compares.

    PROGRAM=tmp/grader test/fuzz.py [FIRST_SEED [CLASSES]]

With REFERENCE set to another build, their reports also have to be the same, byte for byte.
"""
import functools
import itertools
import os
import random
import re
import string
import subprocess
import sys
import tempfile
from collections import defaultdict, namedtuple
from concurrent.futures import ProcessPoolExecutor
from decimal import Decimal, getcontext
from fractions import Fraction
from pathlib import Path

getcontext().prec = 1000
sys.setrecursionlimit(10_000)

Policy = namedtuple("Policy", "spacing case order errors split rounded")
NUMBER = re.compile(rb"[+-]?(\d+\.?\d*|\.\d+)([eE][+-]?\d+)?")
WHOLE = re.compile(rb"[+-]?\d+\.?")
UNIT = re.compile(rb"(%s)(?P<letters>[A-Za-z\x80-\xff]+)" % NUMBER.pattern)
MARKS = {mark.encode() for mark in string.punctuation + "€£"} - {b"."}
NUMERIC = {char.encode() for char in string.digits + "."}
EXERCISES, STUDENTS = 15, 8


# The plain grader

@functools.lru_cache(maxsize=1 << 16)
def value(token):
    return Fraction(Decimal(token.decode())) if NUMBER.fullmatch(token) else None


def half_unit(number):
    return Decimal(5).scaleb(number.as_tuple().exponent - 1)


def folded(token, policy):
    try:
        return token.decode().lower().encode() if policy.case else token
    except UnicodeDecodeError:
        return token.lower()


@functools.lru_cache(maxsize=1 << 16)
def matches(wanted, token, policy):
    if folded(wanted, policy) == folded(token, policy):
        return True
    if not (policy.errors or policy.rounded) or value(wanted) is None or value(token) is None:
        return False
    absolute, relative = (value(limit.encode()) for limit in policy.errors or ("0", "0"))
    rounding = Fraction(half_unit(Decimal(wanted.decode()))) if policy.rounded else 0
    limit = 0 if WHOLE.fullmatch(wanted) else max(absolute, relative * abs(value(wanted)), rounding)
    return abs(value(wanted) - value(token)) <= limit


def cut_piece(piece):
    if piece.endswith(b".") and not NUMBER.fullmatch(piece):
        return cut_piece(piece[:-1]) + [b"."]
    if unit := UNIT.fullmatch(piece):
        return [unit[1], unit["letters"]]
    return [piece] if piece else []


@functools.lru_cache(maxsize=1 << 16)
def cut_run(run):
    chars = [b" ", b" "] + re.findall("€|£|.".encode(), run) + [b" "]
    tokens, piece, follows_mark = [], b"", False
    for second_last, last, char, following in zip(chars, chars[1:], chars[2:], chars[3:]):
        may_sign = last == b" " or follows_mark or (last in [b"e", b"E"] and second_last in NUMERIC)
        is_sign = char in [b"+", b"-"] and following in NUMERIC and may_sign
        follows_mark = char in MARKS and not is_sign
        if follows_mark:
            tokens, piece = tokens + cut_piece(piece) + [char], b""
        else:
            piece += char
    return tokens + cut_piece(piece)


def steps_of(line, policy):
    """Each step is some white space and a token. The last one's token is empty."""
    for gap, run in re.findall(rb"(\s*)(\S*)", line):
        for token in cut_run(run) if policy.split and run else [run]:
            yield gap, token
            gap = b""


def first_bad_token(wanted, found, policy):
    steps = zip(steps_of(wanted, policy), steps_of(found, policy))
    for number, ((gap, token), (found_gap, found_token)) in enumerate(steps, 1):
        if not (policy.spacing or gap == found_gap) or not matches(token, found_token, policy):
            return number
    return None


def numbered_lines(text, policy):
    lines = re.findall(rb"[^\n]*\n|[^\n]+", text)
    return [(at, line) for at, line in enumerate(lines, 1) if line.strip() or not policy.spacing]


def place_in_order(answer, output, policy):
    wanted, found = numbered_lines(answer, policy), numbered_lines(output, policy)
    for (number, line), (_, other) in zip(wanted, found + [(0, b"")]):
        if token := first_bad_token(line, other, policy):
            return f"line {number}, token {token}"
    return None if len(found) == len(wanted) else "after the last line"


def passes_in_any_order(answer, output, policy):
    def shape(line):
        tokens = [token for _, token in steps_of(line, policy) if token]
        return tuple(folded(token, policy) for token in tokens if value(token) is None)

    def assign(line, tried):
        fits = [at for at in by_shape[shape(line)] if not first_bad_token(line, found[at], policy)]
        for at in sorted(fits, key=lambda at: at in owners):
            if at not in tried:
                tried.add(at)
                if at not in owners or assign(owners[at], tried):
                    owners[at] = line
                    return True
        return False

    if not policy.spacing and answer.endswith(b"\n") != output.endswith(b"\n"):
        return False
    wanted = [line.rstrip(b"\n") for _, line in numbered_lines(answer, policy)]
    found = [line.rstrip(b"\n") for _, line in numbered_lines(output, policy)]
    by_shape, owners = defaultdict(list), {}
    for at, line in enumerate(found):
        by_shape[shape(line)].append(at)
    return len(wanted) == len(found) and all(assign(line, set()) for line in wanted)


def place_pattern(answer, output, policy):
    """Returns None for a pass. In any order, rival lines leave a choice of which one is named."""
    if not policy.order:
        return place_in_order(answer, output, policy)
    return None if passes_in_any_order(answer, output, policy) else r"line \d+|after the last line"


# The generator. Its texts are strings, in which a surrogate stands for a byte that isn't UTF-8.

WORDS = ["ann", "Yes", "k", "école", "end.", "1.2.x", "2nd", "-", ".", "1.5,", "é\udcffa", "w" * 70]
STRAYS = ["oops", "8", "7.5", ".", "-.", "1.0x", "1.5e300", "nan", "\0", "\x1b[2J"]
FRAMES = ["%s", "%s", "x=%s,", "(%s)", "%s°C", "€%s", "[£%s]...", "5-%s", "%s.", "%s;\udca3"]
ERRORS = [None, None, ("0", "0"), ("1e-4", "0"), ("0", "1e-6"), ("0.5", "1e-9"), ("0", "3")]


def any_token(rng, column, row):
    if column == "label":
        return f"r{row}"
    if column == "word":
        return rng.choice(WORDS)
    if column == "whole":
        return str(rng.randrange(-5, 10 ** rng.choice([1, 1, 9, 18, 19, 40])))
    if column == "stopped":
        return any_token(rng, "whole", row) + "."
    if column == "crowded":
        return f"1.{rng.randrange(4):04}"
    if column == "scientific":
        return f"{rng.uniform(-9, 9):.6f}e{rng.choice([-210, -20, -3, 0, 9, 17, 34, 49, 50, 90])}"
    return f"{rng.uniform(-1, 1) * 10 ** rng.randrange(10):.{rng.choice([1, 6, 7, 8, 15, 23])}f}"


def moved(rng, token, policy, fractions):
    """Changes a number by one of these fractions of its allowed error. Above 1, that's too much."""
    number, fraction = Decimal(token), Decimal(rng.choice(fractions))
    absolute, relative = map(Decimal, policy.errors or ("0", "0"))
    rounding = half_unit(number) if policy.rounded else 0
    limit = max(absolute, relative * abs(number), rounding) if "." in token[:-1] else 0
    error = limit * fraction if limit or fraction <= 1 else Decimal(rng.choice(["1", "1e-20"]))
    return format(number + rng.choice([-1, 1]) * error, "e" if "e" in token else "f")


def is_number(token):
    return token.isascii() and NUMBER.fullmatch(token.encode())


def excused(rng, token, policy, fractions):
    by_value = policy.errors or policy.rounded
    if by_value and is_number(token) and ("." in token or rng.random() < 0.001):
        return moved(rng, token, policy, fractions)
    if policy.case and "\udcff" not in token and (token.isascii() or len(fractions) > 1):
        return token.upper()
    return token


def framed(line, frames):
    return [frame % token for frame, token in zip(itertools.cycle(frames), line)]


def any_output(rng, rows, frames, policy):
    fractions = rng.choice([["0.3"], ["0.3"], ["0", "0.5", "1", "0.99999999999999999999"]])
    lines = [[excused(rng, token, policy, fractions) for token in row] for row in rows]
    at = rng.choice([rng.randrange(len(rows)), rng.randrange(len(rows)), len(rows) - 1])
    column, slip = rng.randrange(len(rows[at])), rng.randrange(16)
    if slip == 0:
        del lines[at]
    elif slip == 1:
        lines.insert(at, rng.choice(lines))
    elif slip == 2:
        lines[at] = rng.choice(lines)
    elif slip == 3:
        del lines[at][column]
    elif slip == 4:
        lines[at].insert(column, rng.choice(STRAYS + ["", "\n"]))
    elif slip == 5:
        lines[at][column] = rng.choice(STRAYS + [rows[at][column].upper()])
    elif slip < 10 and is_number(rows[at][column]):
        lines[at][column] = moved(rng, rows[at][column], policy, ["1.00000000000000000001", "1.01"])
    if policy.order:
        rng.shuffle(lines)
    gap, ending = " ", "\n"
    if policy.spacing:
        gap, ending = rng.choice([" ", "\t ", "\v", " " * 70]), rng.choice(["\n", "\r\n", " \n\n "])
    if policy.split and policy.spacing and rng.random() < 0.5:
        frames = [re.sub("[=,()€£]", r" \g<0> ", frame) for frame in frames]
    text = "".join(gap.join(framed(line, frames)) + ending for line in lines)
    return text[:-1] if slip == 10 else text


def any_exercise(rng, split, rounded):
    ignored = [rng.random() < share for share in [0.7, 0.5, 0.5]]
    policy = Policy(*ignored, rng.choice(ERRORS), split, rounded)
    size = rng.choice([1, 5, 30, 1500])
    kinds = ["word", "whole", "stopped", "crowded", "scientific", "decimal", "decimal"]
    columns = rng.choices(kinds, k=rng.randint(1, 6))
    if size > 30:
        columns.insert(rng.randrange(len(columns)), "label")  # This keeps the plain pairing quick.
    rows = [[any_token(rng, column, row) for column in columns] for row in range(size)]
    frames = [rng.choice(FRAMES) if split else "%s" for _ in columns]
    answer = "\n".join(" ".join(framed(row, frames)) for row in rows)
    answer += rng.choice(["\n", "\n", "\n", ""])
    outputs = [answer] + [any_output(rng, rows, frames, policy) for _ in range(STUDENTS - 1)]
    return policy, [text.encode(errors="surrogateescape") for text in outputs]


def policy_text(policy):
    names = ["spacing", "case", "line order"]
    rules = [f"ignore {name}" for name, is_ignored in zip(names, policy) if is_ignored]
    if policy.errors:
        rules += [f"absolute error {policy.errors[0]}", f"relative error {policy.errors[1]}"]
    if policy.split:
        rules.append("split punctuation")
    if policy.rounded:
        rules.append("rounded answer")
    return "\n".join(rules)


# The comparison

# A development build prints this, with its callers, if the machine is busy. Other builds don't.
SLOW_TASK_NOTE = re.compile(
    r"A task has held its core .*\n(  .*\n|in a task whose parent is at\n)*"
    r"|It kept that core for \d+ ms in all\.\n"
)


def write(path, contents):
    path.parent.mkdir(parents=True, exist_ok=True)
    path.write_bytes(contents)


def run(program, folder):
    command = [os.path.abspath(program), "class", "answers", "class"]
    done = subprocess.run(command, cwd=folder, capture_output=True, timeout=60)
    return done.returncode, done.stdout.decode(), SLOW_TASK_NOTE.sub("", done.stderr.decode())


def check_section(lines, exercise, patterns):
    """Takes the exercise's section from the report's lines."""
    assert next(lines) == f"e{exercise:02}: {patterns.count(None)} of {STUDENTS} passed", exercise
    groups = defaultdict(list)
    for student, pattern in enumerate(patterns):
        line = next(lines)
        row = re.fullmatch(f"s{student} " + (f"FAIL ({pattern}): .+" if pattern else "pass"), line)
        assert row, (exercise, line, pattern)
        if pattern:
            groups[row[1]].append(f"s{student}")

    def rank(place):
        return -len(groups[place]), [int(part) for part in re.findall(r"\d+", place)] or [1 << 63]

    assert not groups or next(lines) == "First went wrong"
    for place in sorted(groups, key=rank):
        names = groups[place]
        noun = "student" if len(names) == 1 else "students"
        assert next(lines) == f"{place} {len(names)} {noun} {', '.join(names)}", (exercise, place)


def check_class(seed, folder):
    """Returns how many outputs passed."""
    rng, verdicts = random.Random(seed), []
    for exercise in range(EXERCISES):
        split = 8 <= exercise <= 12
        rounded = exercise >= 12
        policy, outputs = any_exercise(rng, split, rounded)
        write(folder / f"answers/e{exercise:02}.out", outputs[0])
        write(folder / f"answers/e{exercise:02}.policy", policy_text(policy).encode())
        for student, output in enumerate(outputs):
            write(folder / f"class/s{student}/e{exercise:02}.out", output)
        verdicts.append([place_pattern(outputs[0], output, policy) for output in outputs])

    passes = [column.count(None) for column in zip(*verdicts)]
    code, report, errors = run(os.environ["PROGRAM"], folder)
    assert (code, errors) == (int(sum(passes) < EXERCISES * STUDENTS), ""), (code, errors)
    assert report.replace("\n", "").isprintable()
    if "REFERENCE" in os.environ:
        assert run(os.environ["REFERENCE"], folder) == (code, report, errors)
    lines = (" ".join(line.split()) for line in report.split("\n") if line)
    for exercise, patterns in enumerate(verdicts):
        check_section(lines, exercise, patterns)
    totals = [f"s{student} {count} of {EXERCISES}" for student, count in enumerate(passes)]
    assert list(lines) == ["Exercises passed"] + totals
    return sum(passes)


def check_seed(seed):
    with tempfile.TemporaryDirectory() as folder:
        try:
            return check_class(seed, Path(folder))
        except Exception as error:
            raise AssertionError(f"seed {seed} failed") from error


def main(first_seed=0, classes=20):
    with ProcessPoolExecutor(4) as pool:
        passes = sum(pool.map(check_seed, range(first_seed, first_seed + classes)))
    outputs = classes * EXERCISES * STUDENTS
    print(f"{passes} of {outputs} outputs passed")
    assert classes < 10 or 0.3 < passes / outputs < 0.7, "the generator should give both verdicts"


if __name__ == "__main__":
    main(*map(int, sys.argv[1:]))
