#!/usr/bin/env python3
"""Runs the built program on 100,000 reviews, keeping quotes that were approved from the first half."""
from harness import make_reviews, run, run_json

SIDES = ("praise", "complaints")

everything = make_reviews("100000")
first_half = b"".join(everything.splitlines(keepends=True)[:50_001])


def keeping(kept):
    return [part for text in kept for part in ("--keep", text)]


def texts(report, sides=SIDES):
    return [quote["text"] for side in sides for quote in report[side]["quotes"]]


# Many approved quotes drop out when reviews are added, unless they're kept. They were chosen under
# a lower similarity limit, since new reviews change every word's rarity.
approved, _ = run_json(first_half, "-w", "1000", "--max-similarity", "0.1")
unkept, _ = run_json(everything, "-w", "2000")
assert len(set(texts(approved)) - set(texts(unkept))) > 64

kept = texts(approved)[::-1]
report, elapsed = run_json(everything, "-w", "2000", *keeping(kept))
for side in SIDES:
    own = texts(approved, [side])[::-1]
    assert texts(report, [side])[: len(own)] == own and len(texts(report, [side])) > len(own), side

assert 1990 <= sum(len(text.split()) for text in texts(report)) == report["words"] <= 2000

# Keeping what would be picked anyway changes nothing, down to each quote's support.
assert run_json(everything, "-w", "2000", *keeping(texts(unkept)))[0] == unkept

refused = run(everything, "--json", "-w", str(approved["words"] - 1), *keeping(kept), exit_code=2)
assert refused.stdout == b"", refused
assert refused.stderr.endswith(f"need --words {approved['words']}\n".encode()), refused.stderr
print(f"{elapsed:.2f} s with {len(kept)} kept sentences")
