#!/usr/bin/env python3
"""Grades 200,000 shuffled points, each of which is within the allowed error of many others."""
import os
import random
import subprocess
import tempfile
from pathlib import Path

LINES, STUDENTS, SECONDS = 200_000, 30, 120
rng = random.Random(1)
points = [(rng.random(), rng.random()) for _ in range(LINES)]
answer = ["%.3f %.3f\n" % point for point in points]
right = ["%.6f %.6f\n" % point for point in rng.sample(points, LINES)]


def grade(rules, outputs):
    """Returns each student's verdict."""
    with tempfile.TemporaryDirectory() as folder:
        answers, students = Path(folder, "answers"), Path(folder, "class")
        answers.mkdir()
        (answers / "x.out").write_text("".join(answer))
        (answers / "x.policy").write_text(f"ignore line order\n{rules}\n")
        for student, output in enumerate(outputs):
            (students / f"s{student:02}").mkdir(parents=True)
            (students / f"s{student:02}/x.out").write_text("".join(output))
        command = [os.environ["PROGRAM"], "class", answers, students]
        report = subprocess.run(command, stdout=subprocess.PIPE, text=True, timeout=SECONDS).stdout
        return [row.split(maxsplit=1)[1] for row in report.splitlines()[1 : 1 + len(outputs)]]


def right_class():
    """This should take seconds, and not minutes."""
    verdicts = grade("rounded answer\nabsolute error 0.005", [right] * STUDENTS)
    assert verdicts == ["pass"] * STUDENTS, verdicts


right_class()
