"""Lays out one exercise and its class, and runs the built program on them. Scripts import this."""
import contextlib
import os
import subprocess
import tempfile
from pathlib import Path


@contextlib.contextmanager
def laid_out(answer, policy):
    """Gives a temporary folder, in which answers/ has the exercise x."""
    with tempfile.TemporaryDirectory() as folder:
        Path(folder, "answers").mkdir()
        Path(folder, "answers/x.out").write_text(answer)
        Path(folder, "answers/x.policy").write_text(policy)
        yield Path(folder)


def run(folder, arguments, seconds, piped=""):
    """Returns the exit code and the lines that were printed, or raises TimeoutExpired."""
    command = [os.path.abspath(os.environ["PROGRAM"]), *arguments]
    done = subprocess.run(
        command, cwd=folder, input=piped, stdout=subprocess.PIPE, text=True, timeout=seconds
    )
    return done.returncode, done.stdout.splitlines()


def check(answer, policy, output, seconds):
    """Pipes the output into `check`, and returns its verdict."""
    with laid_out(answer, policy) as folder:
        code, [verdict] = run(folder, ["check", "answers", "x"], seconds, output)
    assert code == int(verdict != "pass"), (code, verdict)
    return verdict


def grade_class(answer, policy, outputs, seconds, options=()):
    """Returns each output's verdict from `class`. Equal outputs share a file, to save room."""
    with laid_out(answer, policy) as folder:
        written = {}
        for student, output in enumerate(outputs):
            path = folder / f"class/s{student:02}/x.out"
            path.parent.mkdir(parents=True)
            if output in written:
                os.link(written[output], path)
            else:
                path.write_text(output)
                written[output] = path
        code, report = run(folder, ["class", "answers", "class", *options], seconds)
    verdicts = [row.split(maxsplit=1)[1] for row in report[1 : 1 + len(outputs)]]
    assert code == int(verdicts != ["pass"] * len(outputs)), (code, verdicts)
    return verdicts
