#!/usr/bin/env python3
"""Grades classes of 30 outputs of 200,000 lines against rounded answers, in order and shuffled.

Each class should take seconds, and not minutes.
"""
import random

import exercise

LINES, STUDENTS, SECONDS = 200_000, 30, 60
rng = random.Random(1)


def check_class(answer, output, policy, options):
    outputs = ["".join(output)] * STUDENTS
    verdicts = exercise.grade_class("".join(answer), policy, outputs, SECONDS, options)
    assert verdicts == ["pass"] * STUDENTS, (policy, verdicts)


def check_both_orders(answer, output, *options):
    check_class(answer, output, "rounded answer\n", options)
    check_class(answer, rng.sample(output, LINES), "rounded answer\nignore line order\n", options)


def crowded_points():
    """With one more digit, a tenth of the numbers fit two of the answer's, and 0.5 covers 0.46."""
    rows = [(rng.random(), rng.random()) for _ in range(LINES)]
    answer = [f"{round(x, 2)} {round(y, 2)}\n" for x, y in rows]
    check_both_orders(answer, [f"{x:.3f} {y:.3f}\n" for x, y in rows])


def labeled_rows():
    """No output fits in this limit, so they have to be streamed."""
    rows = [(row, rng.uniform(0, 10), rng.random(), rng.uniform(0, 5000)) for row in range(LINES)]
    answer = ["item %d %.2f %.4f %.1f\n" % row for row in rows]
    output = ["item %d %.3f %.22f %.6f\n" % row for row in rows]
    check_both_orders(answer, output, "--memory-mb", "4")


crowded_points()
labeled_rows()
