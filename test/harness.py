"""Makes reviews and runs the built program, for the scripts in this folder.

It works out no answers, so each script's arithmetic stays its own.
"""
import collections
import json
import os
import pathlib
import subprocess
import sys
import time

GENERATOR = pathlib.Path(__file__).resolve().parent.parent / "bench" / "make_reviews.py"

Run = collections.namedtuple("Run", "stdout stderr seconds")


def make_reviews(*arguments):
    """Takes the generator's arguments, and returns the bytes of a CSV file."""
    return subprocess.check_output([sys.executable, GENERATOR, *arguments])


def run(reviews, *options, cores=None, exit_code=0):
    """Gives the program the reviews on standard input, and checks its exit code."""
    env = os.environ if cores is None else {**os.environ, "STET_CORES": str(cores)}
    start = time.monotonic()
    done = subprocess.run(
        [os.environ["PROGRAM"], *options], input=reviews, env=env, capture_output=True
    )
    assert done.returncode == exit_code, (done.returncode, done.stderr)
    return Run(done.stdout, done.stderr, time.monotonic() - start)


def run_json(reviews, *options, cores=None):
    """Returns the report, and the seconds that it took."""
    done = run(reviews, "--json", *options, cores=cores)
    return json.loads(done.stdout), done.seconds
