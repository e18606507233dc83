#!/usr/bin/env python3
"""Runs the built program on made-up reviews in four styles, and checks that no report has changed.

Each report's digest is from the program as it was before tuning (d635f96), which compared every
pair, built with today's plain_sentences.tests and plain_keywords.tests as its sentences.stet and
keywords.stet, and with its scores worked out in F64 and then rounded to F32. The plain version in
src/plain.tests says what the answers are, but is too slow for files this large.
"""
import hashlib

from harness import make_reviews, run

# The generator's arguments, the program's options, and the digests of the reviews and the report.
CASES = [
    ("100000", "", "6c7fd3c899318e15", "c33eb83d2e628769"),
    ("10000 messy", "--json -w 20000 --max-similarity 0.6", "b8256d9a4116dcc6", "5a741a0d5616ab65"),
    ("10000 anonymous", "-w 2000", "76920972efc5fd48", "71912bbaaf975044"),
    ("10000 close", "--similar 0.1 -w 2000", "22d9bbd835f9d3d4", "63862c3de81de6b5"),
]


def digest(data):
    return hashlib.sha256(data).hexdigest()[:16]


for load, options, reviews_digest, report_digest in CASES:
    reviews = make_reviews(*load.split())
    assert digest(reviews) == reviews_digest, f"the generator's output for {load} has changed"
    for cores in (1, 3, 4):
        done = run(reviews, *options.split(), cores=cores)
        assert digest(done.stdout) == report_digest, (load, options, cores)
    print(f"{load} {options}: {done.seconds:.2f} s")
