#!/usr/bin/env python3
"""Grades 200,000 shuffled points, each of which is within the allowed error of many others."""
import random
import resource

import exercise

LINES, STUDENTS, SECONDS = 200_000, 30, 120
rng = random.Random(1)
points = [(rng.random(), rng.random()) for _ in range(LINES)]
answer = ["%.3f %.3f\n" % point for point in points]
right = ["%.6f %.6f\n" % point for point in rng.sample(points, LINES)]


def grade(rules, outputs):
    """Returns each student's verdict."""
    texts = ["".join(output) for output in outputs]
    return exercise.grade_class("".join(answer), f"ignore line order\n{rules}\n", texts, SECONDS)


def right_class():
    """This should take seconds, and not minutes."""
    verdicts = grade("rounded answer\nabsolute error 0.005", [right] * STUDENTS)
    assert verdicts == ["pass"] * STUDENTS, verdicts


def timed(rules, outputs):
    """Returns the start of each verdict, and the processor's time."""
    before = resource.getrusage(resource.RUSAGE_CHILDREN).ru_utime
    verdicts = [verdict[:4] for verdict in grade(rules, outputs)]
    return verdicts, resource.getrusage(resource.RUSAGE_CHILDREN).ru_utime - before


def errors_cost_little():
    """If nearly every line rounds to the answer's, no allowed error should add much to the time."""
    copies = rng.sample(answer, LINES)
    outputs = [
        right,
        ["%.4f %.4f\n" % point for point in rng.sample(points, LINES)],
        ["%.4f %.4f\n" % tuple(map(float, copies[0].split()))] + copies[1:],
        right[1:],
        right[:1] + right,
        ["-" + right[0]] + right[1:],
    ]
    wanted = ["pass"] * 3 + ["FAIL"] * 3
    verdicts, usual = timed("rounded answer", outputs)
    assert verdicts == wanted, verdicts
    for rules, verdicts in [
        ("rounded answer\nabsolute error 0.005", wanted),
        ("rounded answer\nrelative error 0.01", wanted),
        ("absolute error 0.005", wanted),
        ("absolute error 0.02", wanted),
        # Near 0, this allows less than rounding takes.
        ("relative error 0.01", ["FAIL", "FAIL", "pass", "FAIL", "FAIL", "FAIL"]),
    ]:
        found, seconds = timed(rules, outputs)
        assert found == verdicts, (rules, found)
        assert seconds < 6 * usual, f"{rules!r} took {seconds / usual:.0f} times as long"


errors_cost_little()
right_class()
