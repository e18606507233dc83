#!/usr/bin/env python3
"""Runs the built program on 100,000 reviews, keeping quotes that were approved from the first half."""
import json
import os
import pathlib
import subprocess
import sys
import time

GENERATOR = pathlib.Path(__file__).resolve().parent.parent / "bench" / "make_reviews.py"
SIDES = ("praise", "complaints")

everything = subprocess.check_output([sys.executable, GENERATOR, "100000"])
first_half = b"".join(everything.splitlines(keepends=True)[:50_001])


def run(data, kept, *options):
    keeps = [part for text in kept for part in ("--keep", text)]
    command = [os.environ["PROGRAM"], "--json", *options, *keeps]
    return subprocess.run(command, input=data, capture_output=True)


def report_of(data, kept, *options):
    done = run(data, kept, *options)
    assert done.returncode == 0, done.stderr
    return json.loads(done.stdout)


def texts(report, sides=SIDES):
    return [quote["text"] for side in sides for quote in report[side]["quotes"]]


# Many approved quotes drop out when reviews are added, unless they're kept. They were chosen under
# a lower similarity limit, since new reviews change every word's rarity.
approved = report_of(first_half, [], "-w", "1000", "--max-similarity", "0.1")
unkept = report_of(everything, [], "-w", "2000")
assert len(set(texts(approved)) - set(texts(unkept))) > 64

kept = texts(approved)[::-1]
start = time.monotonic()
report = report_of(everything, kept, "-w", "2000")
elapsed = time.monotonic() - start
for side in SIDES:
    own = texts(approved, [side])[::-1]
    assert texts(report, [side])[: len(own)] == own and len(texts(report, [side])) > len(own), side

assert 1990 <= sum(len(text.split()) for text in texts(report)) == report["words"] <= 2000

# Keeping what would be picked anyway changes nothing, down to each quote's support.
assert report_of(everything, texts(unkept), "-w", "2000") == unkept

refused = run(everything, kept, "-w", str(approved["words"] - 1))
assert (refused.returncode, refused.stdout) == (2, b""), refused
assert refused.stderr.endswith(f"need --words {approved['words']}\n".encode()), refused.stderr
print(f"{elapsed:.2f} s with {len(kept)} kept sentences")
